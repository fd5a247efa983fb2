// Finds a run of pages that gets a machine ready for a given page. Pages are known here by their
// positions in a list.
//
// Pages destroy facts as well as creating them, so this is a planning problem, and it can take
// exponential time. backward.stet has the search itself, and focus.stet narrows it for a hard goal.
part backward, focus, graph

import ./facts { Effects }

// A route that's found ends with its goal. `impossible` means that none is short enough.
pub type Route = found(List<Int>) | impossible | gave_up

pub spec fn Route.is_allowed_by(self, reach: Reach) -> Bool {
  if self is :found(route) {
    every page in route { reach.allows(page) }
  }
}

const least_share = 2_000
const greatest_share = 250_000

// Looks for a route of at most `max_size` pages, on a share of the effort that's left for a whole
// job. It still gets a little once that's gone, or what was `reserved` for it, so that hard pages
// can't hide the easy ones.
pub fn Graph.route(
  self,
  reach: Reach,
  goal: Int,
  max_size: Int,
  edit effort: Int,
  reserved: Int = 0,
) -> Route {
  require max_size <= out_of_reach

  claim result.is_allowed_by(reach)

  // Some goals are settled for less than it would cost to focus on them, and others only with a
  // focus. There's no telling which, so the two take turns, with more effort each time.
  problem = Problem { graph: self, reach, goal, max_size }
  (share, before) = (share_of(effort, reserved), effort)
  var limit = least_share, focus: Focus? = none
  loop {
    outcome = spend(edit effort, limit, it => match focus {
      some(own) => problem.search(own, edit it)
      none => problem.search(problem.whole(), edit it)
    })

    if outcome is not :found(_) and focus is some(own) and own.is_partial {
      left = share_of(effort, reserved - (before - effort))
      return problem.route_with_outsiders(own.facts, left, edit effort)
    }

    if outcome is not :gave_up or limit >= share { return outcome }

    limit = min(limit * 8, share)
    if focus is none {
      needs = Set.of(@nodes[goal].needs)
      focus = spend(edit effort, limit / 2, it => problem.own_focus(needs, edit it))
    }

    if focus is not none { limit = share }
  }
}

fn share_of(effort: Int, reserved: Int) -> Int {
  max(effort / 8, reserved).clamp(least_share, greatest_share)
}

// The search makes for a route quickly, and may pass a shorter one by. This goes on looking until
// it's sure that there's none, or gives up on it.
pub fn Graph.shortest_route(
  self,
  reach: Reach,
  goal: Int,
  max_size: Int,
  edit effort: Int,
) -> Route {
  require max_size <= out_of_reach

  claim result.is_allowed_by(reach)

  var best = @route(reach, goal, max_size, edit effort), room = max_size
  while best is :found(route) {
    room = min(room, route.size) - 1
    shorter = @route(reach, goal, room, edit effort)
    if shorter is not :found(_) { break }
    best = shorter
  }

  best
}

// Lets `work` have up to `limit` of the effort.
inline fn spend<T>(edit effort: Int, limit: Int, work: fn(edit Int) -> T) -> T {
  var unspent = limit
  outcome = work(edit unspent)
  effort -= limit - max(unspent, 0)
  outcome
}
