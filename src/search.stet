// Finds a run of pages that gets a machine ready for a given page. Pages are known here by their
// positions in a list.
//
// Pages destroy facts as well as creating them, so this is a planning problem, and it can take
// exponential time. So each search has a limit on its effort, and `Graph.route` tries several.
// backward.stet has the search itself. It runs on the whole manual, which is in graph.stet, or on a
// focus, which narrowing.stet chooses and focus.stet builds.
part backward, focus, graph, narrowing

import ./budgets { Budget, Purse, least_share }
import ./facts { Effects }

// A route that's found ends with its goal. `impossible` means that none is short enough.
pub type Route = found(List<Int>) | impossible | gave_up

pub spec fn Route.is_allowed_by(self, reach: Reach) -> Bool {
  if self is :found(route) {
    every page in route { reach.allows(page) }
  }
}

// Each turn on the whole manual starts over, with this many times the effort of the last. So little
// work is repeated, and it takes just four turns to go from the least share to the greatest.
const turn_growth = 8

// Widening searches twice in each round, with the outsiders and then without them.
const widening_shares = 2

// A focus that isn't finished is of no use, so it risks only half of what the next search may
// spend.
fn focus_limit(search_limit: Int) -> Int { search_limit / 2 }

// Looks for a route of at most `max_size` pages. It tries these in order, until one settles it:
//
//   Search                      May spend
//   1. The whole manual         Turns that grow to one share, and half as much to build a focus
//   2. The goal's own facts     One share
//   3. A few outsiders as well  Two shares
//   4. Every outsider           Half a share to build the focus, and one to search it
//
// That's under seven shares in all. narrowing.stet explains own facts and outsiders.
pub fn Graph.route(
  self,
  reach: Reach,
  goal: Int,
  max_size: Int,
  edit budget: Budget,
  edit purse: Purse,
) -> Route {
  require max_size <= out_of_reach

  claim result.is_allowed_by(reach)

  problem = Problem { graph: self, reach, goal, max_size }
  share = budget.share(purse)
  own = match problem.search_until_focused(share, edit budget, edit purse) {
    :ended(outcome) => return outcome
    :focused(focus) => focus
  }

  among_own = budget.spend(edit purse, share, it => problem.search(own, edit it))
  if among_own is :found(_) or not own.is_partial { return among_own }

  // Widening copes with a crowd of outsiders that are alike, and the last search with a few that
  // all differ. Their share is of what the first two have left.
  later_share = budget.share(purse)
  widened = budget.spend(
    edit purse,
    widening_shares * later_share,
    it => problem.widen(copy own.facts, edit it),
  )
  if widened is not :gave_up { return widened }

  problem.search_with_every_outsider(later_share, edit budget, edit purse)
}

type Opening = ended(Route) | focused(Focus)

// Some goals are settled for less than it would cost to focus on them, and others only with a
// focus. There's no telling which, so searching the whole manual and building a focus take turns.
// If a turn with the full share gives up, and there's still no focus, that ends it.
fn Problem.search_until_focused(
  self,
  share: Int,
  edit budget: Budget,
  edit purse: Purse,
) -> Opening {
  claim if result is :ended(outcome) { outcome.is_allowed_by(@reach) }

  var limit = least_share
  loop {
    outcome = budget.spend(edit purse, limit, it => @search(@whole(), edit it))
    if outcome is not :gave_up or limit >= share { return :ended(outcome) }

    limit = min(limit * turn_growth, share)
    own = budget.spend(edit purse, focus_limit(limit), it => @own_focus(@goal_needs(), edit it))
    if take own is some(focus) { return :focused(focus) }
  }
}

// Sketches a route as if outsiders needed nothing more, and takes in just those on the sketch,
// until it finds a route that works. If there's no sketch, the rest can't help, however many they
// are.
fn Problem.widen(self, take facts: Set<Int>, edit effort: Int) -> Route {
  claim result.is_allowed_by(@reach)

  loop {
    loose = @loose_focus(facts, edit effort) else return :gave_up
    sketch = @search(loose, edit effort)
    :found(pages) = sketch else return sketch

    for page in pages { facts.extend(@graph.nodes[page].needs) }
    own = @own_focus(facts, edit effort) else return :gave_up
    outcome = @search(own, edit effort)
    if outcome is not :impossible { return outcome }
    facts = own.facts
  }
}

// If the focus costs too much to build, the whole manual gets another turn.
fn Problem.search_with_every_outsider(
  self,
  share: Int,
  edit budget: Budget,
  edit purse: Purse,
) -> Route {
  claim result.is_allowed_by(@reach)

  match budget.spend(edit purse, focus_limit(share), it => @full_focus(edit it)) {
    some(full) => budget.spend(edit purse, share, it => @search(full, edit it))
    none => budget.spend(edit purse, share, it => @search(@whole(), edit it))
  }
}

// The search makes for a route quickly, and may pass a shorter one by. This goes on looking until
// it's sure that there's none, or gives up on it. Each try is a `route`, with shares of its own.
pub fn Graph.shortest_route(
  self,
  reach: Reach,
  goal: Int,
  max_size: Int,
  edit budget: Budget,
) -> Route {
  require max_size <= out_of_reach

  claim result.is_allowed_by(reach)

  var purse = Purse.empty()
  var best = @route(reach, goal, max_size, edit budget, edit purse), room = max_size
  while best is :found(route) {
    room = min(room, route.size) - 1
    shorter = @route(reach, goal, room, edit budget, edit purse)
    if shorter is not :found(_) { break }
    best = shorter
  }

  best
}
