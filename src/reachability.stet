// Works out, for each page that awaits a test, whether any known machine can get to it, and if not,
// whether that's only because of other pages' failures.
import ./budgets { Budget, Purse }
import ./facts { Platform }
import ./manuals { Manual, max_chain }
import ./pages { Status }
import ./search { Graph, Route }

pub type Prospect =
  | reachable
  | blocked(behind: List<Text>)  // It could be reached if these failed pages worked.
  // These are its needs that no machine has and no page creates.
  | unreachable(missing: List<Text>)
  | undecided  // The search gave up.

// Each of the three stages has this much effort, which takes about a second to spend.
const stage_effort = 200_000_000

// The facts of each platform's machines, from `Graph.numbers_of`.
pub type Machines = Map<Platform?, Set<List<Int>>>

// Whether each page that it's behind has failed on one of these machines' platforms.
pub spec fn names_only_failures(manual: Manual, machines: Machines, prospect: Prospect) -> Bool {
  if prospect is :blocked(behind) {
    every slug in behind {
      any entry in manual.entries {
        entry.slug == slug
          and any platform, _ in machines { entry.page.status_on(platform) == :failed }
      }
    }
  }
}

// The result is by position in the manual.
pub fn survey(
  manual: Manual,
  machines: Machines,
  max_effort: Int = stage_effort,
) -> Map<Int, Prospect> {
  claim every _, prospect in result { names_only_failures(manual, machines, prospect) }

  graph = manual.graph
  fleets = machines
    .map((platform, starts) => Fleet(manual, platform, copy starts))
    .sorted_by(fleet => -fleet.starts[0].size)
  goals = manual.positions(entry => entry.status.awaits_test())

  var prospects = Map<Int, Prospect>(), cut_off = List<Int>()
  for goal, attempt in try_fleets(graph, fleets, goals, is_mended: _ => false, max_effort) {
    match attempt.route {
      :found(_) => prospects[goal] = :reachable
      :gave_up => prospects[goal] = :undecided
      :impossible => cut_off.push(goal)
    }
  }

  held_anywhere = pool(fleets.flat_map(fleet => fleet.starts))
  var budget = Budget(max_effort)
  for goal, attempt in try_fleets(graph, fleets, cut_off, is_mended: _ => true, max_effort) {
    prospects[goal] = match attempt.route {
      :found(route) => {
        failures = needed_failures(graph, fleets[attempt.fleet], attempt.start, route, edit budget)
        :blocked(failures.map(at => manual.entries[at].slug).sorted())
      }
      :gave_up => :undecided
      :impossible => :unreachable(graph.needs_without_source(goal, held_anywhere))
    }
  }

  prospects
}

// One platform's machines, and the status that they go by for each page of the manual.
data Fleet { starts: List<List<Int>>, statuses: List<Status?> }

fn Fleet.new(manual: Manual, platform: Platform?, take starts: Set<List<Int>>) -> Fleet {
  Fleet {
    starts: in_search_order(starts),
    statuses: manual.entries.map(entry => entry.page.status_on(platform)),
  }
}

// Which pages these machines could use, if some of those that have failed were mended.
fn Fleet.usable_pages(self, is_mended: fn(Int) -> Bool) -> List<Bool> {
  List.filled_by(@statuses.size, at => match @statuses[at] {
    none => false
    some(:failed) => is_mended(at)
    some(_) => true
  })
}

// The best equipped come first, since they settle the most pages. A bare machine is always among
// them, so that a page which needs nothing is reachable before anyone has volunteered.
fn in_search_order(take starts: Set<List<Int>>) -> List<List<Int>> {
  starts.put([])
  starts.keys().sorted_by(start => -start.size)
}

fn pool(starts: [List<Int>]) -> Set<Int> {
  var pooled = Set<Int>()
  for start in starts { pooled.extend(start) }
  pooled
}

// If a route was found, `fleet` and `start` say which machine it's for.
data Attempt { route: Route, fleet: Int = 0, start: Int = 0 }

// A goal's way through one fleet's machines. `purse` is the effort that's held back for it.
data Trial { goal: Int, next_start: Int = 0, purse: Purse = Purse.empty() }

// Looks for a route to each goal from any machine for which it awaits a test.
fn try_fleets(
  graph: Graph,
  fleets: [Fleet],
  goals: [Int],
  is_mended: fn(Int) -> Bool,
  max_effort: Int,
) -> Map<Int, Attempt> {
  var attempts = Map.of(goals, goal => (goal, Attempt { route: :impossible }))
  usable = fleets.map(fleet => fleet.usable_pages(is_mended))
  var trials = List.filled_by(fleets.size, at => {
    // What can't be reached with all the machines' facts together needn't be tried on each.
    pooled = graph.reach(pool(fleets[at].starts).keys(), usable[at])
    goals
      .filter(
        goal => fleets[at].statuses[goal]?.awaits_test() == true
          and pooled.may_lead_to(goal, max_chain)
      )
      .map(goal => Trial { goal })
  })

  // In each round, half of the effort that's left is held back in equal parts, and a trial that has
  // spent its part waits for the next. So hard pages can't use up what the easy ones need.
  var budget = Budget(max_effort)
  while budget.spare > 0 and trials.any(pending => not pending.is_empty()) {
    purse = budget.hold_back(trials.sum(pending => Int(pending.size)))
    for at, fleet in fleets {
      funded = trials[at].map(trial => Trial { ..trial, purse })
      trials[at] = try_each(graph, at, fleet.starts, usable[at], funded, edit attempts, edit budget)
    }
  }

  for Trial { goal, .. } in trials.flat_map(pending => pending) {
    if attempts[goal].route is :impossible { attempts[goal] = Attempt { route: :gave_up } }
  }

  attempts
}

// Takes each trial on through the fleet's machines, and returns those whose purses run out first.
fn try_each(
  graph: Graph,
  fleet: Int,
  starts: [List<Int>],
  is_usable: [Bool],
  trials: [Trial],
  edit attempts: Map<Int, Attempt>,
  edit budget: Budget,
) -> List<Trial> {
  var joining = Map<Int, List<Trial>>(), due = List<Trial>(), unfinished = List<Trial>()
  for trial in trials {
    if attempts[trial.goal].route is :found(_) {
      budget.close(trial.purse)
    } else {
      joining.get_or_insert(trial.next_start, []).push(trial)
    }
  }

  for at, start in starts {
    due += joining.swap_remove(at) else []
    if due.is_empty() { continue }

    reach = graph.reach(start, is_usable)
    owed = budget.charge_jointly(reach.work + due.size, due.size)
    var turn = replace(edit due, [])
    for edit trial in turn {
      route = graph.route(reach, trial.goal, max_chain, edit budget, edit trial.purse)
      if route is not :impossible { attempts[trial.goal] = Attempt { route, fleet, start: at } }
      budget.refund(edit trial.purse, owed)
      trial.next_start = at + 1
      if route is :found(_) or trial.next_start == starts.size {
        budget.close(trial.purse)
      } else if trial.purse.is_empty() {
        unfinished.push(trial)
      } else {
        due.push(trial)
      }
    }
  }

  unfinished
}

// Returns the failed pages on the route, without any that there's a way around.
fn needed_failures(
  graph: Graph,
  fleet: Fleet,
  start: Int,
  route: [Int],
  edit budget: Budget,
) -> List<Int> {
  claim every at in result { fleet.statuses.get(at) is some(some(:failed)) }

  goal = route[route.size - 1]
  suspects = Set.of(route.filter(at => fleet.statuses[at] == :failed)).keys()
  var needed = copy suspects, purse = Purse.empty()
  for suspect in suspects {
    // It's already known that there's no way around them all.
    if needed.size <= 1 or budget.spare < 0 { break }

    others = needed.filter(at => at != suspect)
    reach = graph.reach(fleet.starts[start], fleet.usable_pages(at => others.has(at)))
    budget.charge(reach.work)
    if graph.route(reach, goal, max_chain, edit budget, edit purse) is :found(_) { needed = others }
  }

  needed
}
