// Works out, for each page that awaits a test, whether any known machine can get to it, and if not,
// whether that's only because of other pages' failures.
import ./budgets { Budget, Purse }
import ./facts { Platform }
import ./manuals { Manual, max_chain }
import ./pages { Status }
import ./search { Graph }

pub type Prospect =
  | reachable
  | blocked(behind: List<Text>)  // It could be reached if these failed pages worked.
  // These are its needs that no machine has and no page creates.
  | unreachable(missing: List<Text>)
  | undecided  // The search gave up.

// A survey has three stages. It finds the pages that can be reached, then those that could be if
// the failed pages worked, and then which failures each of those is behind. Each stage has this
// much effort. Only hard pages use it all, and a stage then takes several seconds (see README.md).
const stage_effort = 200_000_000

// The facts of each platform's machines, from `Graph.numbers_of`.
pub type Machines = Map<Platform?, Set<List<Int>>>

// Whether each page that it's behind has failed on one of these machines' platforms.
pub spec fn names_only_failures(manual: Manual, machines: Machines, prospect: Prospect) -> Bool {
  if prospect is :blocked(behind) {
    every slug in behind {
      any entry in manual.entries {
        entry.slug == slug
          and any platform, _ in machines { entry.page.status_on(platform) == :failed }
      }
    }
  }
}

// The result is by position in the manual.
pub fn survey(
  manual: Manual,
  machines: Machines,
  max_effort: Int = stage_effort,
) -> Map<Int, Prospect> {
  claim every _, prospect in result { names_only_failures(manual, machines, prospect) }

  graph = manual.graph
  fleets = machines
    .map((platform, starts) => Fleet(manual, platform, copy starts))
    .sorted_by(fleet => -fleet.starts[0].size)
  goals = manual.positions(entry => entry.status.awaits_test())

  var prospects = Map<Int, Prospect>(), cut_off = List<Int>()
  for goal, answer in search_fleets(graph, fleets, goals, is_mended: _ => false, max_effort) {
    match answer {
      :found(_) => prospects[goal] = :reachable
      :gave_up => prospects[goal] = :undecided
      :impossible => cut_off.push(goal)
    }
  }

  held_anywhere = pool(fleets.flat_map(fleet => fleet.starts))
  var budget = Budget(max_effort)
  for goal, answer in search_fleets(graph, fleets, cut_off, is_mended: _ => true, max_effort) {
    prospects[goal] = match answer {
      :found(Way { fleet, start, route }) => {
        failures = needed_failures(graph, fleets[fleet], start, route, edit budget)
        :blocked(failures.map(at => manual.entries[at].slug).sorted())
      }
      :gave_up => :undecided
      :impossible => :unreachable(graph.needs_without_source(goal, held_anywhere))
    }
  }

  prospects
}

// One platform's machines, and the status that they go by for each page of the manual.
data Fleet { starts: List<List<Int>>, statuses: List<Status?> }

fn Fleet.new(manual: Manual, platform: Platform?, take starts: Set<List<Int>>) -> Fleet {
  Fleet {
    starts: in_search_order(starts),
    statuses: manual.entries.map(entry => entry.page.status_on(platform)),
  }
}

// Which pages these machines could use, if some of those that have failed were mended.
fn Fleet.usable_pages(self, is_mended: fn(Int) -> Bool) -> List<Bool> {
  List.filled_by(@statuses.size, at => match @statuses[at] {
    none => false
    some(:failed) => is_mended(at)
    some(_) => true
  })
}

// The best equipped come first, since they settle the most pages. A bare machine is always among
// them, so that a page which needs nothing is reachable before anyone has volunteered.
fn in_search_order(take starts: Set<List<Int>>) -> List<List<Int>> {
  starts.put([])
  starts.keys().sorted_by(start => -start.size)
}

fn pool(starts: [List<Int>]) -> Set<Int> {
  var pooled = Set<Int>()
  for start in starts { pooled.extend(start) }
  pooled
}

// A route, and the positions of the fleet and the start that it's from.
data Way { fleet: Int, start: Int, route: List<Int> }

// What the machines that have been tried show about a goal. It's `impossible` if it is on them all.
type Answer = found(Way) | impossible | gave_up

// A goal that has still to be tried on one fleet's machines, from `next_start` on.
data OpenGoal { goal: Int, next_start: Int = 0, purse: Purse = Purse.empty() }

// Looks for a route to each goal from any machine for which it awaits a test.
fn search_fleets(
  graph: Graph,
  fleets: [Fleet],
  goals: [Int],
  is_mended: fn(Int) -> Bool,
  max_effort: Int,
) -> Map<Int, Answer> {
  var answers = Map.of(goals, goal => (goal, Answer.impossible)), budget = Budget(max_effort)
  var searches = List.filled_by(fleets.size, at => FleetSearch(graph, fleets, at, goals, is_mended))

  // In each round, every open goal gets an equal purse, and one that has spent it waits for the
  // next. So hard pages can't use up what the easy ones need.
  while budget.spare > 0 and searches.any(it => not it.open.is_empty()) {
    purse = budget.hold_back(searches.sum(it => Int(it.open.size)))
    for edit fleet in searches { fleet.run_round(graph, purse, edit budget, edit answers) }
  }

  // A goal that's still open may yet have a route, on a machine that it wasn't tried on.
  for OpenGoal { goal, .. } in searches.flat_map(it => it.open) {
    if answers[goal] is :impossible { answers[goal] = :gave_up }
  }

  answers
}

// How far one stage has got with one fleet.
data FleetSearch { fleet: Int, starts: [List<Int>], is_usable: List<Bool>, open: List<OpenGoal> }

fn FleetSearch.new(
  graph: Graph,
  fleets: [Fleet],
  fleet: Int,
  goals: [Int],
  is_mended: fn(Int) -> Bool,
) -> FleetSearch {
  Fleet { starts, statuses } = fleets[fleet]
  is_usable = fleets[fleet].usable_pages(is_mended)

  // What can't be reached with all the machines' facts together needn't be tried on each.
  pooled = graph.reach(pool(starts).keys(), is_usable)
  open = goals
    .filter(goal => statuses[goal]?.awaits_test() == true and pooled.may_lead_to(goal, max_chain))
    .map(goal => OpenGoal { goal })
  FleetSearch { fleet, starts, is_usable, open }
}

// Gives each open goal this purse, and takes it on through the machines. Only those whose purses
// run out first stay open. It goes machine by machine, so that the goals can share each one's
// reach.
fn FleetSearch.run_round(
  edit self,
  graph: Graph,
  purse: Purse,
  edit budget: Budget,
  edit answers: Map<Int, Answer>,
) {
  var joining = Map<Int, List<OpenGoal>>()  // By the start where each left off.
  for open in replace(edit @open, []) {
    if answers[open.goal] is :found(_) {
      budget.close(purse)  // Another fleet has settled it.
    } else {
      joining.get_or_insert(open.next_start, []).push(OpenGoal { ..open, purse })
    }
  }

  var going_on = List<OpenGoal>()
  for at, start in @starts {
    var due = replace(edit going_on, [])
    due += joining.swap_remove(at) else []
    if due.is_empty() { continue }

    reach = graph.reach(start, @is_usable)
    owed = budget.charge_jointly(reach.work + due.size, due.size)
    for edit open in due {
      outcome = graph.route(reach, open.goal, max_chain, edit budget, edit open.purse)
      match outcome {
        :found(route) => answers[open.goal] = :found(Way { fleet: @fleet, start: at, route })
        :gave_up => answers[open.goal] = :gave_up
        :impossible => {}
      }

      budget.collect(edit open.purse, owed)
      open.next_start = at + 1
      if outcome is :found(_) or open.next_start == @starts.size {
        budget.close(open.purse)
      } else if open.purse.is_empty() {
        @open.push(open)
      } else {
        going_on.push(open)
      }
    }
  }
}

// Returns the failed pages on the route, without any that there's a way around.
fn needed_failures(
  graph: Graph,
  fleet: Fleet,
  start: Int,
  route: [Int],
  edit budget: Budget,
) -> List<Int> {
  claim every at in result { fleet.statuses.get(at) is some(some(:failed)) }

  goal = route[route.size - 1]
  suspects = Set.of(route.filter(at => fleet.statuses[at] == :failed)).keys()
  var needed = copy suspects, purse = Purse.empty()
  for suspect in suspects {
    // It's already known that there's no way around them all.
    if needed.size <= 1 or budget.spare < 0 { break }

    others = needed.filter(at => at != suspect)
    reach = graph.reach(fleet.starts[start], fleet.usable_pages(at => others.has(at)))
    budget.charge(reach.work)
    if graph.route(reach, goal, max_chain, edit budget, edit purse) is :found(_) { needed = others }
  }

  needed
}
