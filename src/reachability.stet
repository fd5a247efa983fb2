// Works out, for each page that awaits a test, whether any known machine can get to it, and if not,
// whether that's only because of other pages' failures.
import ./manuals { Manual, max_chain }
import ./search { Graph, Route }

pub type Prospect =
  | reachable
  | blocked(behind: List<Text>)  // It could be reached if these failed pages worked.
  // These are its needs that no machine has and no page creates.
  | unreachable(missing: List<Text>)
  | undecided  // The search gave up.

// Each of the three stages has this much effort, which takes a second or two to spend.
const stage_effort = 50_000_000

// `machines` has each machine's facts. The result is by position in the manual.
pub fn survey(manual: Manual, machines: [List<Text>]) -> Map<Int, Prospect> {
  graph = manual.graph
  starts = distinct_starts(graph, machines)
  is_working = manual.entries.map(entry => not entry.page.is_broken())
  goals = manual.positions(entry => entry.page.awaits_test())

  var prospects = Map<Int, Prospect>(), cut_off = List<Int>()
  for goal, attempt in try_each(graph, starts, goals, is_working) {
    match attempt.route {
      :found(_) => prospects[goal] = :reachable
      :gave_up => prospects[goal] = :undecided
      :impossible => cut_off.push(goal)
    }
  }

  var on_offer = Set<Text>(), effort = stage_effort
  for held in machines { on_offer.extend(held) }
  for entry in manual.entries { on_offer.extend(entry.page.effects.creates) }

  for goal, attempt in try_each(graph, starts, cut_off, is_working.map(_ => true)) {
    prospects[goal] = match attempt.route {
      :found(route) => {
        failures = needed_failures(graph, starts[attempt.start], route, is_working, edit effort)
        :blocked(failures.map(at => manual.entries[at].slug).sorted())
      }
      :gave_up => :undecided
      :impossible => {
        needs: [Text] = manual.entries[goal].page.effects.needs
        :unreachable(needs.filter(need => not on_offer.has(need)))
      }
    }
  }

  prospects
}

// The best equipped come first, since they settle the most pages. A bare machine is always among
// them, so that a page which needs nothing is reachable before anyone has volunteered.
fn distinct_starts(graph: Graph, machines: [List<Text>]) -> List<List<Int>> {
  var starts = Set.of(machines.map(held => graph.start(held)))
  starts.put([])
  starts.keys().sorted_by(start => -start.size)
}

// If a route was found, `start` says which machine it's for.
data Attempt { route: Route, start: Int = 0 }

// Looks for a route to each goal from any one of the starts.
fn try_each(
  graph: Graph,
  starts: [List<Int>],
  goals: [Int],
  is_usable: [Bool],
) -> Map<Int, Attempt> {
  var attempts = Map.of(goals, goal => (goal, Attempt { route: :impossible }))
  var effort = stage_effort

  // What can't be reached with all the machines' facts together needn't be tried on each.
  pooled = graph.reach(Set.of(starts.flat_map(start => start)).keys(), is_usable)
  var pending = goals.filter(goal => pooled.may_lead_to(goal, max_chain))

  for at, start in starts {
    if pending.is_empty() { break }
    if effort < 0 {
      for goal in pending { attempts[goal] = Attempt { route: :gave_up } }
      break
    }

    reach = graph.reach(start, is_usable)
    effort -= reach.work + pending.size
    pending.retain(goal => {
      route = graph.route(reach, goal, max_chain, edit effort)
      if route is not :impossible { attempts[goal] = Attempt { route, start: at } }
      route is not :found(_)
    })
  }

  attempts
}

// Returns the failed pages on the route, without any that there's a way around.
fn needed_failures(
  graph: Graph,
  start: [Int],
  route: [Int],
  is_working: [Bool],
  edit effort: Int,
) -> List<Int> {
  goal = route[route.size - 1]
  suspects = Set.of(route.filter(at => not is_working[at])).keys()
  var needed = copy suspects
  for suspect in suspects {
    // It's already known that there's no way around them all.
    if needed.size <= 1 or effort < 0 { break }

    others = needed.filter(at => at != suspect)
    var is_usable = copy is_working
    for at in others { is_usable[at] = true }
    reach = graph.reach(start, is_usable)
    effort -= reach.work
    if graph.route(reach, goal, max_chain, edit effort) is :found(_) { needed = others }
  }

  needed
}
