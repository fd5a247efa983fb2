// Finds a run of pages that gets a machine ready for a given page. Pages are known here by their
// positions in a list.
//
// Pages destroy facts as well as creating them, so this is a planning problem, and it can take
// exponential time. backward.stet has the search itself, and focus.stet narrows it for a hard goal.
part backward, focus, graph, narrowing

import ./facts { Effects }

// A route that's found ends with its goal. `impossible` means that none is short enough.
pub type Route = found(List<Int>) | impossible | gave_up

pub spec fn Route.is_allowed_by(self, reach: Reach) -> Bool {
  if self is :found(route) {
    every page in route { reach.allows(page) }
  }
}

const least_share = 2_000
const greatest_share = 250_000

// Looks for a route of at most `max_size` pages, on a share of the effort that's left for a whole
// job. It still gets a little once that's gone, or what was `reserved` for it, so that hard pages
// can't hide the easy ones.
pub fn Graph.route(
  self,
  reach: Reach,
  goal: Int,
  max_size: Int,
  edit effort: Int,
  reserved: Int = 0,
) -> Route {
  require max_size <= out_of_reach

  claim result.is_allowed_by(reach)

  // Some goals are settled for less than it would cost to focus on them, and others only with a
  // focus. There's no telling which, so the two take turns, with more effort each time.
  problem = Problem { graph: self, reach, goal, max_size }
  (share, before) = (share_of(effort, reserved), effort)
  var limit = least_share, focus: Focus? = none
  loop {
    outcome = spend(edit effort, limit, it => match focus {
      some(own) => problem.search(own, edit it)
      none => problem.search(problem.whole(), edit it)
    })

    if outcome is not :found(_) and focus is some(own) and own.is_partial {
      left = share_of(effort, reserved - (before - effort))
      return problem.route_with_outsiders(own.facts, left, edit effort)
    }

    if outcome is not :gave_up or limit >= share { return outcome }

    limit = min(limit * 8, share)
    if focus is none {
      focus = spend(edit effort, limit / 2, it => problem.own_focus(problem.goal_needs(), edit it))
    }

    if focus is not none { limit = share }
  }
}

fn share_of(effort: Int, reserved: Int) -> Int {
  max(effort / 8, reserved).clamp(least_share, greatest_share)
}

// Looks further, when no route was found among the goal's own facts. Widening copes with a crowd of
// pages that are alike, and following every outsider copes with a few that all differ.
fn Problem.route_with_outsiders(self, own: Set<Int>, share: Int, edit effort: Int) -> Route {
  claim result.is_allowed_by(@reach)

  outcome = spend(edit effort, 2 * share, it => @widen(copy own, edit it))
  if outcome is not :gave_up { return outcome }

  whole = spend(edit effort, share / 2, it => @full_focus(edit it))
  match whole {
    some(focus) => spend(edit effort, share, it => @search(focus, edit it))
    none => spend(edit effort, share, it => @search(@whole(), edit it))
  }
}

// Takes in only the outsiders on a route that would work if they were excused, until it finds one
// that does work. If there's no route even so, the rest can't help, however many they are.
fn Problem.widen(self, take facts: Set<Int>, edit effort: Int) -> Route {
  claim result.is_allowed_by(@reach)

  loop {
    loose = @loose_focus(facts, edit effort) else return :gave_up
    sketch = @search(loose, edit effort)
    :found(pages) = sketch else return sketch

    for page in pages { facts.extend(@graph.nodes[page].needs) }
    own = @own_focus(facts, edit effort) else return :gave_up
    outcome = @search(own, edit effort)
    if outcome is not :impossible { return outcome }
    facts = own.facts
  }
}

// The search makes for a route quickly, and may pass a shorter one by. This goes on looking until
// it's sure that there's none, or gives up on it.
pub fn Graph.shortest_route(
  self,
  reach: Reach,
  goal: Int,
  max_size: Int,
  edit effort: Int,
) -> Route {
  require max_size <= out_of_reach

  claim result.is_allowed_by(reach)

  var best = @route(reach, goal, max_size, edit effort), room = max_size
  while best is :found(route) {
    room = min(room, route.size) - 1
    shorter = @route(reach, goal, room, edit effort)
    if shorter is not :found(_) { break }
    best = shorter
  }

  best
}

// Lets `work` have up to `limit` of the effort.
inline fn spend<T>(edit effort: Int, limit: Int, work: fn(edit Int) -> T) -> T {
  var unspent = limit
  outcome = work(edit unspent)
  effort -= limit - max(unspent, 0)
  outcome
}
