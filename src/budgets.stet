// The effort that one job, such as a plan or a stage of the report, may spend on its searches. It's
// counted in work and not in time, so the same manual always gets the same answers.
//
// Each unit of it is either spare, or held back in one goal's purse. Only this module moves it.

// The spare effort may go below zero, since every search gets at least the least share.
pub type Budget { pub readonly spare: Int }

pub type Purse { held: Int = 0 }

// The least is enough for an easy goal, so hard ones that use up a budget can't hide it. The
// greatest keeps any one goal from holding a request up.
pub const least_share = 2_000
const greatest_share = 250_000

pub fn Budget.new(effort: Int) -> Budget { Budget { spare: effort } }

pub fn Purse.empty() -> Purse { Purse {} }

pub fn Purse.is_empty(self) -> Bool { @held == 0 }

// What one search may spend on the goal that has this purse. It's an eighth of all that the goal
// could draw on, which leaves some for those behind it, or its whole purse if that's more.
pub fn Budget.share(self, purse: Purse) -> Int {
  max((@spare + purse.held) / 8, purse.held).clamp(least_share, greatest_share)
}

// Lets `work` have up to `limit`. What it uses comes out of the purse, and then out of the spare.
pub inline fn Budget.spend<T>(
  edit self,
  edit purse: Purse,
  limit: Int,
  work: fn(edit Int) -> T,
) -> T {
  var unspent = limit
  outcome = work(edit unspent)
  used = limit - max(unspent, 0)
  from_purse = min(used, purse.held)
  purse.held -= from_purse
  @spare -= used - from_purse
  outcome
}

pub fn Budget.charge(edit self, cost: Int) { @spare -= cost }

// Charges for work that several goals have a use for, and returns what to `collect` from each.
// That's nothing while there's effort to spare.
pub fn Budget.charge_jointly(edit self, cost: Int, goal_count: Int) -> Int {
  owed = if @spare > 0 { 0 } else { cost.ceil_div(goal_count) }
  @charge(cost)
  owed
}

// Holds back half of the spare effort in equal parts, and returns the purse that each goal gets.
pub fn Budget.hold_back(edit self, goal_count: Int) -> Purse {
  held = @spare.ceil_div(2 * goal_count)
  @spare -= held * goal_count
  Purse { held }
}

// Takes what a goal owes from its purse, as far as that goes.
pub fn Budget.collect(edit self, edit purse: Purse, owed: Int) {
  moved = min(owed, purse.held)
  purse.held -= moved
  @spare += moved
}

// Takes back all that a goal has left, once it needs no more searches.
pub fn Budget.close(edit self, purse: Purse) { @spare += purse.held }
