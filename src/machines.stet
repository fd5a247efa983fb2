// A volunteer's machine, and what's known to be true of it.
import server/store
import ./chains { Step, can_follow }
import ./facts { Fact }

pub type Name = Text where 1 <= it.size <= 200
pub type Description = List<Fact> where it.size <= 200

// For this long after a volunteer was last heard from, they're expected to finish their chain.
pub const active_for = 24h

pub type Machine {
  pub readonly name: Name,
  pub readonly described: Description,  // What its owner last said it had.
  pub readonly facts: Set<Text>,        // What it has now.
  pub readonly active_at: Moment,
  pub readonly chain: List<Step> = [],  // The steps that are still to do.
  // The number of the chain's first step. No two steps get the same one, so a result that's late or
  // repeated can't be taken for another page's.
  pub readonly next_step: Int = 1,
}
  claim can_follow(@facts, @chain)

pub Machine is store.Row

pub fn Machine.new(take name: Name, described: Description, now: Moment) -> Machine {
  Machine { name, described, facts: Set.of(described), active_at: now }
}

// Starts afresh from its owner's word, as after they've reset or repaired it.
pub fn Machine.describe(edit self, take name: Name, described: Description, now: Moment) {
  self = Machine { ..Machine(name, described, now), next_step: @next_step + @chain.size }
}

// Replaces what's left of the chain.
pub fn Machine.assign(edit self, take steps: List<Step>, now: Moment) {
  if not can_follow(@facts, steps) { panic("the planner made a chain that can't be followed") }
  @next_step += @chain.size
  @chain = steps
  @active_at = now
}

pub fn Machine.mark_active(edit self, now: Moment) { @active_at = now }
