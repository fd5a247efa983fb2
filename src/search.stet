// Finds a run of pages that gets a machine ready for a given page. Pages are known here by their
// positions in a list.
//
// Pages destroy facts as well as creating them, so this is a planning problem, and it can take
// exponential time. So each search has a limit on its effort, and `Graph.route` tries several.
// backward.stet has the search itself. It runs on the whole manual, which is in graph.stet, or on a
// focus, which narrowing.stet chooses and focus.stet builds.
part backward, focus, graph, narrowing

import ./facts { Effects }

// A route that's found ends with its goal. `impossible` means that none is short enough.
pub type Route = found(List<Int>) | impossible | gave_up

pub spec fn Route.is_allowed_by(self, reach: Reach) -> Bool {
  if self is :found(route) {
    every page in route { reach.allows(page) }
  }
}

const least_share = 2_000
const greatest_share = 250_000

// A share is an eighth of the job's effort that's left, so that a hard goal leaves some for the
// next. A goal still gets a little once that's gone, or what was `reserved` for it.
fn share_of(effort: Int, reserved: Int) -> Int {
  max(effort / 8, reserved).clamp(least_share, greatest_share)
}

// Each turn on the whole manual starts over, with this many times the effort of the last. So little
// work is repeated, and it takes just four turns to go from the least share to the greatest.
const turn_growth = 8

// Widening searches twice in each round, with the outsiders and then without them.
const widening_shares = 2

// A focus that isn't finished is of no use, so it risks only half of what the next search may
// spend.
fn focus_limit(search_limit: Int) -> Int { search_limit / 2 }

// Looks for a route of at most `max_size` pages. It tries these in order, until one settles it:
//
//   Search                      May spend
//   1. The whole manual         Turns that grow to one share, and half as much to build a focus
//   2. The goal's own facts     One share
//   3. A few outsiders as well  Two shares
//   4. Every outsider           Half a share to build the focus, and one to search it
//
// That's under seven shares in all. narrowing.stet explains own facts and outsiders.
pub fn Graph.route(
  self,
  reach: Reach,
  goal: Int,
  max_size: Int,
  edit effort: Int,
  reserved: Int = 0,
) -> Route {
  require max_size <= out_of_reach

  claim result.is_allowed_by(reach)

  problem = Problem { graph: self, reach, goal, max_size }
  (share, before) = (share_of(effort, reserved), effort)
  own = match problem.search_until_focused(share, edit effort) {
    :ended(outcome) => return outcome
    :focused(focus) => focus
  }

  among_own = spend(edit effort, share, it => problem.search(own, edit it))
  if among_own is :found(_) or not own.is_partial { return among_own }

  // Widening copes with a crowd of outsiders that are alike, and the last search with a few that
  // all differ. Their share is of what the first two have left.
  later_share = share_of(effort, reserved - (before - effort))
  widened =
    spend(edit effort, widening_shares * later_share, it => problem.widen(copy own.facts, edit it))
  if widened is not :gave_up { return widened }

  problem.search_with_every_outsider(later_share, edit effort)
}

type Opening = ended(Route) | focused(Focus)

// Some goals are settled for less than it would cost to focus on them, and others only with a
// focus. There's no telling which, so searching the whole manual and building a focus take turns.
// If a turn with the full share gives up, and there's still no focus, that ends it.
fn Problem.search_until_focused(self, share: Int, edit effort: Int) -> Opening {
  claim if result is :ended(outcome) { outcome.is_allowed_by(@reach) }

  var limit = least_share
  loop {
    outcome = spend(edit effort, limit, it => @search(@whole(), edit it))
    if outcome is not :gave_up or limit >= share { return :ended(outcome) }

    limit = min(limit * turn_growth, share)
    own = spend(edit effort, focus_limit(limit), it => @own_focus(@goal_needs(), edit it))
    if take own is some(focus) { return :focused(focus) }
  }
}

// Sketches a route as if outsiders needed nothing more, and takes in just those on the sketch,
// until it finds a route that works. If there's no sketch, the rest can't help, however many they
// are.
fn Problem.widen(self, take facts: Set<Int>, edit effort: Int) -> Route {
  claim result.is_allowed_by(@reach)

  loop {
    loose = @loose_focus(facts, edit effort) else return :gave_up
    sketch = @search(loose, edit effort)
    :found(pages) = sketch else return sketch

    for page in pages { facts.extend(@graph.nodes[page].needs) }
    own = @own_focus(facts, edit effort) else return :gave_up
    outcome = @search(own, edit effort)
    if outcome is not :impossible { return outcome }
    facts = own.facts
  }
}

// If the focus costs too much to build, the whole manual gets another turn.
fn Problem.search_with_every_outsider(self, share: Int, edit effort: Int) -> Route {
  claim result.is_allowed_by(@reach)

  match spend(edit effort, focus_limit(share), it => @full_focus(edit it)) {
    some(full) => spend(edit effort, share, it => @search(full, edit it))
    none => spend(edit effort, share, it => @search(@whole(), edit it))
  }
}

// The search makes for a route quickly, and may pass a shorter one by. This goes on looking until
// it's sure that there's none, or gives up on it. Each try is a `route`, with shares of its own.
pub fn Graph.shortest_route(
  self,
  reach: Reach,
  goal: Int,
  max_size: Int,
  edit effort: Int,
) -> Route {
  require max_size <= out_of_reach

  claim result.is_allowed_by(reach)

  var best = @route(reach, goal, max_size, edit effort), room = max_size
  while best is :found(route) {
    room = min(room, route.size) - 1
    shorter = @route(reach, goal, room, edit effort)
    if shorter is not :found(_) { break }
    best = shorter
  }

  best
}

// Lets `work` have up to `limit` of the effort.
inline fn spend<T>(edit effort: Int, limit: Int, work: fn(edit Int) -> T) -> T {
  var unspent = limit
  outcome = work(edit unspent)
  effort -= limit - max(unspent, 0)
  outcome
}
