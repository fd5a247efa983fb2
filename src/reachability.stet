// Works out, for each page that awaits a test, whether any known machine can get to it, and if not,
// whether that's only because of other pages' failures.
import ./manuals { Manual, max_chain }
import ./search { Graph, Route }

pub type Prospect =
  | reachable
  | blocked(behind: List<Text>)  // It could be reached if these failed pages worked.
  // These are its needs that no machine has and no page creates.
  | unreachable(missing: List<Text>)
  | undecided  // The search gave up.

// Each of the three stages has this much effort, which takes about a second to spend.
const stage_effort = 200_000_000

pub spec fn names_only_failures(manual: Manual, prospect: Prospect) -> Bool {
  if prospect is :blocked(behind) {
    every slug in behind {
      any entry in manual.entries { entry.slug == slug and entry.status is :failed }
    }
  }
}

// `machines` has each machine's facts, from `Graph.numbers_of`. The result is by position in the
// manual.
pub fn survey(
  manual: Manual,
  take machines: Set<List<Int>>,
  max_effort: Int = stage_effort,
) -> Map<Int, Prospect> {
  claim every _, prospect in result { names_only_failures(manual, prospect) }

  graph = manual.graph
  starts = in_search_order(machines)
  is_working = manual.entries.map(entry => entry.status is not :failed)
  goals = manual.positions(entry => entry.status.awaits_test())

  var prospects = Map<Int, Prospect>(), cut_off = List<Int>()
  for goal, attempt in try_each(graph, starts, goals, is_working, max_effort) {
    match attempt.route {
      :found(_) => prospects[goal] = :reachable
      :gave_up => prospects[goal] = :undecided
      :impossible => cut_off.push(goal)
    }
  }

  held_anywhere = pool(starts)
  var effort = max_effort
  for goal, attempt in try_each(graph, starts, cut_off, is_working.map(_ => true), max_effort) {
    prospects[goal] = match attempt.route {
      :found(route) => {
        failures = needed_failures(graph, starts[attempt.start], route, is_working, edit effort)
        :blocked(failures.map(at => manual.entries[at].slug).sorted())
      }
      :gave_up => :undecided
      :impossible => :unreachable(graph.needs_without_source(goal, held_anywhere))
    }
  }

  prospects
}

// The best equipped come first, since they settle the most pages. A bare machine is always among
// them, so that a page which needs nothing is reachable before anyone has volunteered.
fn in_search_order(take starts: Set<List<Int>>) -> List<List<Int>> {
  starts.put([])
  starts.keys().sorted_by(start => -start.size)
}

fn pool(starts: [List<Int>]) -> Set<Int> {
  var pooled = Set<Int>()
  for start in starts { pooled.extend(start) }
  pooled
}

// If a route was found, `start` says which machine it's for.
data Attempt { route: Route, start: Int = 0 }

// Looks for a route to each goal from any one of the starts.
fn try_each(
  graph: Graph,
  starts: [List<Int>],
  goals: [Int],
  is_usable: [Bool],
  max_effort: Int = stage_effort,
) -> Map<Int, Attempt> {
  var attempts = Map.of(goals, goal => (goal, Attempt { route: :impossible }))
  var effort = max_effort

  // What can't be reached with all the machines' facts together needn't be tried on each.
  pooled = graph.reach(pool(starts).keys(), is_usable)
  var pending = goals.filter(goal => pooled.may_lead_to(goal, max_chain))

  for at, start in starts {
    if pending.is_empty() { break }
    if effort < 0 {
      for goal in pending { attempts[goal] = Attempt { route: :gave_up } }
      break
    }

    reach = graph.reach(start, is_usable)
    effort -= reach.work + pending.size

    // Half of the effort is held back in equal parts, so that the first pages can't use it all.
    reserved = max(effort, 0) / 2 / pending.size
    effort -= reserved * pending.size
    pending.retain(goal => {
      effort += reserved
      route = graph.route(reach, goal, max_chain, edit effort, reserved)
      if route is not :impossible { attempts[goal] = Attempt { route, start: at } }
      route is not :found(_)
    })
  }

  attempts
}

// Returns the failed pages on the route, without any that there's a way around.
fn needed_failures(
  graph: Graph,
  start: [Int],
  route: [Int],
  is_working: [Bool],
  edit effort: Int,
) -> List<Int> {
  claim every at in result { is_working.get(at) == false }

  goal = route[route.size - 1]
  suspects = Set.of(route.filter(at => not is_working[at])).keys()
  var needed = copy suspects
  for suspect in suspects {
    // It's already known that there's no way around them all.
    if needed.size <= 1 or effort < 0 { break }

    others = needed.filter(at => at != suspect)
    var is_usable = copy is_working
    for at in others { is_usable[at] = true }
    reach = graph.reach(start, is_usable)
    effort -= reach.work
    if graph.route(reach, goal, max_chain, edit effort) is :found(_) { needed = others }
  }

  needed
}
