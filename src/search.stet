// Finds a run of pages that gets a machine ready for a given page. Pages are known here by their
// positions in a list.
//
// Pages destroy facts as well as creating them, so this is a planning problem, and it can take
// exponential time. The search works back from the goal's needs. It's guided by how soon each fact
// could be had if nothing were ever destroyed, and it gives up once it has spent its effort.
// focus.stet narrows the search for a hard goal.
part focus

import ./facts { Effects }

// Facts are numbered, and each of these lists is sorted.
data Node { needs: List<Int>, creates: List<Int>, destroys: List<Int> }

pub type Graph {
  numbers: Set<Text> = Set(),  // A fact's number is its position here.
  nodes: List<Node> = [],
  creators: List<List<Int>> = [],  // For each fact, the pages that create it.
  needers: List<List<Int>> = [],   // For each fact, the pages that need it.
}

pub fn Graph.new() -> Graph { Graph {} }

// Of two pages that serve equally well, the search prefers the one that was added first.
pub fn Graph.add(edit self, effects: Effects) {
  node = Node {
    needs: @add_facts(effects.needs),
    creates: @add_facts(effects.creates),
    destroys: @add_facts(effects.destroys),
  }

  for fact in node.needs { @needers[fact].push(@nodes.size) }
  for fact in node.creates { @creators[fact].push(@nodes.size) }
  @nodes.push(node)
}

fn Graph.add_facts(edit self, listed: [Text]) -> List<Int> {
  @numbers.extend(listed)
  @creators.grow_to(@numbers.size, [])
  @needers.grow_to(@numbers.size, [])
  @numbers_of(listed)
}

fn as_set(take numbers: List<Int>) -> List<Int> {
  numbers.sort()
  numbers.dedup()
  numbers
}

// Leaves out any fact that no page mentions.
pub fn Graph.numbers_of(self, held: [Text]) -> List<Int> {
  as_set(held.filter_map(fact => @numbers.position(fact)))
}

// The names of the page's needs that no page creates and that aren't among `held`.
pub fn Graph.needs_without_source(self, page: Int, held: Set<Int>) -> List<Text> {
  lacking = @nodes[page].needs.filter(fact => @creators[fact].is_empty() and not held.has(fact))
  lacking.map(fact => copy @numbers.key_at(fact)).sorted()
}

const out_of_reach = 1 << 40

// Lower bounds on how many pages a machine has to go through to have each fact, and to be ready for
// each page. A page that it may not use is out of reach.
pub type Reach {
  to_fact: List<Int>,
  to_page: List<Int>,
  pub readonly work: Int,  // The effort that it took to work these out.
}

// If this is false, no route to the page is short enough.
pub fn Reach.may_lead_to(self, page: Int, max_size: Int) -> Bool { @to_page[page] < max_size }

// Whether a route may go through the page at all.
pub spec fn Reach.allows(self, page: Int) -> Bool {
  0 <= page < @to_page.size and @to_page[page] < out_of_reach
}

// Keeps routes from going through the page. The other bounds still hold.
pub fn Reach.exclude(edit self, page: Int) {
  claim every other: Int {
    if @allows(other) { (old self).allows(other) }
  }

  @to_page[page] = out_of_reach
}

pub fn Graph.reach(self, start: [Int], is_usable: [Bool]) -> Reach {
  claim every page: Int {
    if result.allows(page) { is_usable.get(page) == true }
  }

  var to_fact = List.filled(@creators.size, out_of_reach)
  var to_page = List.filled(@nodes.size, out_of_reach)
  var unmet = @nodes.map(node => Int(node.needs.size))
  var ready = List<Int>(), gained = copy start, distance = 0
  var touched = to_fact.size + to_page.size
  for page, count in unmet {
    if count == 0 and is_usable[page] { ready.push(page) }
  }

  for fact in start { to_fact[fact] = 0 }
  loop {
    invariant every at in ready { is_usable.get(at) == true }

    for fact in gained {
      touched += @needers[fact].size
      for page in @needers[fact] {
        unmet[page] -= 1
        if unmet[page] == 0 and is_usable[page] { ready.push(page) }
      }
    }

    // A fact costs about a sixteenth as much here as it does in a search.
    if ready.is_empty() { return Reach { to_fact, to_page, work: touched / 16 } }
    gained.clear()
    for page in ready {
      to_page[page] = distance
      touched += @nodes[page].creates.size
      for fact in @nodes[page].creates {
        if to_fact[fact] == out_of_reach {
          to_fact[fact] = distance + 1
          gained.push(fact)
        }
      }
    }

    ready.clear()
    distance += 1
  }
}

// A route that's found ends with its goal. `impossible` means that none is short enough.
pub type Route = found(List<Int>) | impossible | gave_up

// The end of a route: its first page, what has to be true before that, and where it goes on.
data Tail { page: Int, needs: List<Int>, size: Int, rest: Int? }

const least_share = 2_000
const greatest_share = 250_000

// Looks for a route of at most `max_size` pages, on a share of the effort that's left for a whole
// job. It still gets a little once that's gone, or what was `reserved` for it, so that hard pages
// can't hide the easy ones.
pub fn Graph.route(
  self,
  reach: Reach,
  goal: Int,
  max_size: Int,
  edit effort: Int,
  reserved: Int = 0,
) -> Route {
  require max_size <= out_of_reach

  claim if result is :found(route) {
    every page in route { reach.allows(page) }
  }

  // Some goals are settled for less than it would cost to focus on them, and others only with a
  // focus. There's no telling which, so the two take turns, with more effort each time.
  (share, before) = (share_of(effort, reserved), effort)
  var limit = least_share, focus: Focus? = none
  loop {
    outcome = spend(edit effort, limit, it => @search(reach, goal, max_size, focus, edit it))
    if outcome is not :found(_) and focus is some(own) and own.is_partial {
      left = share_of(effort, reserved - (before - effort))
      return @route_with_outsiders(reach, goal, max_size, own.facts, left, edit effort)
    }

    if outcome is not :gave_up or limit >= share { return outcome }

    limit = min(limit * 8, share)
    if focus is none {
      needs = Set.of(@nodes[goal].needs)
      focus = spend(edit effort, limit / 2, it => @own_focus(reach, goal, max_size, needs, edit it))
    }

    if focus is not none { limit = share }
  }
}

fn share_of(effort: Int, reserved: Int) -> Int {
  max(effort / 8, reserved).clamp(least_share, greatest_share)
}

// The search makes for a route quickly, and may pass a shorter one by. This goes on looking until
// it's sure that there's none, or gives up on it.
pub fn Graph.shortest_route(
  self,
  reach: Reach,
  goal: Int,
  max_size: Int,
  edit effort: Int,
) -> Route {
  require max_size <= out_of_reach

  claim if result is :found(route) {
    every page in route { reach.allows(page) }
  }

  var best = @route(reach, goal, max_size, edit effort), room = max_size
  while best is :found(route) {
    room = min(room, route.size) - 1
    shorter = @route(reach, goal, room, edit effort)
    if shorter is not :found(_) { break }
    best = shorter
  }

  best
}

// Lets `work` have up to `limit` of the effort.
inline fn spend<T>(edit effort: Int, limit: Int, work: fn(edit Int) -> T) -> T {
  var unspent = limit
  outcome = work(edit unspent)
  effort -= limit - max(unspent, 0)
  outcome
}

// A focus has its own numbers for facts.
fn Graph.node_of(self, page: Int, focus: Focus?) -> read Node {
  narrowed = focus else return @nodes[page]
  narrowed.nodes.get(page) else panic("a focus has its goal and its creators")
}

// `effort` goes down by about one for each fact that's handled, and this gives up if it runs out.
fn Graph.search(
  self,
  reach: Reach,
  goal: Int,
  max_size: Int,
  focus: Focus?,
  edit effort: Int,
) -> Route {
  require max_size <= out_of_reach

  claim if result is :found(route) {
    every page in route { reach.allows(page) }
  }

  if not reach.may_lead_to(goal, max_size) { return :impossible }
  if reach.to_page[goal] == 0 { return :found([goal]) }

  creators = if focus is some(narrowed) { narrowed.creators[..] } else { @creators[..] }
  to_fact = if focus is some(narrowed) { narrowed.to_fact[..] } else { reach.to_fact[..] }
  goal_needs = @node_of(goal, focus).needs
  if focus is some(narrowed) and not narrowed.may_hold(goal_needs, goal_needs) {
    return :impossible
  }

  var tails: List<Tail> = [Tail { page: goal, needs: goal_needs, size: 1, rest: none }]
  var shortest = Map<List<Int>, Int>()  // The size of the shortest tail that has these needs.
  var open = Heap.of([(0, 0, 0)], (a, b) => a < b)  // A route's likely size, what's left, its tail.
  var needs = List<Int>()  // Most are turned down, so this is reused.
  while open.pop((a, b) => a < b) is some((_, _, at)) {
    invariant every tail in tails { tail.size >= 1 and reach.allows(tail.page) }

    Tail { needs: wanted, size, .. } = copy tails[at]
    effort -= wanted.sum(fact => Int(creators[fact].size))
    if effort < 0 { return :gave_up }

    for page in as_set(wanted.flat_map(fact => creators[fact])) {
      if page == goal or reach.to_page[page] + size >= max_size { continue }
      node = @node_of(page, focus)
      effort -= wanted.size + node.needs.size
      if effort < 0 { return :gave_up }

      if not node.find_needs_before(wanted, edit needs) { continue }
      if needs.any(fact => to_fact[fact] + size >= max_size) { continue }
      if focus is some(narrowed) and not narrowed.may_hold(needs, node.needs) { continue }
      if shortest.get(needs) is some(known) and known <= size + 1 { continue }
      shortest[needs] = size + 1

      left = needs.sum(fact => to_fact[fact])
      tails.push(Tail { page, needs, size: size + 1, rest: at })
      if left == 0 { return :found(pages_of_last(tails)) }
      open.push((size + left, left, tails.size - 1), (a, b) => a < b)
    }
  }

  :impossible
}

// Sets `before` to what has to be true before this page for `wanted` to be true after it. Returns
// false if the page leaves one of those destroyed.
fn Node.find_needs_before(self, wanted: [Int], edit before: List<Int>) -> Bool {
  // A search spends most of its time here, so this merges the two sorted lists in one pass.
  before.clear()
  var next = 0
  for fact in wanted {
    if @creates.has(fact) { continue }
    if @destroys.has(fact) { return false }
    while next < @needs.size and @needs[next] <= fact {
      if @needs[next] < fact { before.push(@needs[next]) }
      next += 1
    }

    before.push(fact)
  }

  before.extend(@needs[next..])
  true
}

fn pages_of_last(tails: [Tail]) -> List<Int> {
  claim every page in result {
    any tail in tails { tail.page == page }
  }

  var route = List<Int>(), next: Int? = tails.size - 1
  while next is some(at) {
    route.push(tails[at].page)
    next = tails[at].rest
  }

  route
}
