// One search, which works back from the goal's needs. It's guided by how soon each fact could be
// had if nothing were ever destroyed, and it gives up once it has spent its effort.
part of search

// The end of a route: its first page, what has to be true before that, and where it goes on.
data Tail { page: Int, needs: List<Int>, size: Int, rest: Int? }

// A focus has its own numbers for facts.
fn Graph.node_of(self, page: Int, focus: Focus?) -> read Node {
  narrowed = focus else return @nodes[page]
  narrowed.nodes.get(page) else panic("a focus has its goal and its creators")
}

// `effort` goes down by about one for each fact that's handled, and this gives up if it runs out.
fn Graph.search(
  self,
  reach: Reach,
  goal: Int,
  max_size: Int,
  focus: Focus?,
  edit effort: Int,
) -> Route {
  require max_size <= out_of_reach

  claim if result is :found(route) {
    every page in route { reach.allows(page) }
  }

  if not reach.may_lead_to(goal, max_size) { return :impossible }
  if reach.to_page[goal] == 0 { return :found([goal]) }

  creators = if focus is some(narrowed) { narrowed.creators[..] } else { @creators[..] }
  to_fact = if focus is some(narrowed) { narrowed.to_fact[..] } else { reach.to_fact[..] }
  goal_needs = @node_of(goal, focus).needs
  if focus is some(narrowed) and not narrowed.may_hold(goal_needs, goal_needs) {
    return :impossible
  }

  var tails: List<Tail> = [Tail { page: goal, needs: goal_needs, size: 1, rest: none }]
  var shortest = Map<List<Int>, Int>()  // The size of the shortest tail that has these needs.
  var open = Heap.of([(0, 0, 0)], (a, b) => a < b)  // A route's likely size, what's left, its tail.
  var needs = List<Int>()  // Most are turned down, so this is reused.
  while open.pop((a, b) => a < b) is some((_, _, at)) {
    invariant every tail in tails { tail.size >= 1 and reach.allows(tail.page) }

    Tail { needs: wanted, size, .. } = copy tails[at]
    effort -= wanted.sum(fact => Int(creators[fact].size))
    if effort < 0 { return :gave_up }

    for page in as_set(wanted.flat_map(fact => creators[fact])) {
      if page == goal or reach.to_page[page] + size >= max_size { continue }
      node = @node_of(page, focus)
      effort -= wanted.size + node.needs.size
      if effort < 0 { return :gave_up }

      if not node.find_needs_before(wanted, edit needs) { continue }
      if needs.any(fact => to_fact[fact] + size >= max_size) { continue }
      if focus is some(narrowed) and not narrowed.may_hold(needs, node.needs) { continue }
      if shortest.get(needs) is some(known) and known <= size + 1 { continue }
      shortest[needs] = size + 1

      left = needs.sum(fact => to_fact[fact])
      tails.push(Tail { page, needs, size: size + 1, rest: at })
      if left == 0 { return :found(pages_of_last(tails)) }
      open.push((size + left, left, tails.size - 1), (a, b) => a < b)
    }
  }

  :impossible
}

// Sets `before` to what has to be true before this page for `wanted` to be true after it. Returns
// false if the page leaves one of those destroyed.
fn Node.find_needs_before(self, wanted: [Int], edit before: List<Int>) -> Bool {
  // A search spends most of its time here, so this merges the two sorted lists in one pass.
  before.clear()
  var next = 0
  for fact in wanted {
    if @creates.has(fact) { continue }
    if @destroys.has(fact) { return false }
    while next < @needs.size and @needs[next] <= fact {
      if @needs[next] < fact { before.push(@needs[next]) }
      next += 1
    }

    before.push(fact)
  }

  before.extend(@needs[next..])
  true
}

fn pages_of_last(tails: [Tail]) -> List<Int> {
  claim every page in result {
    any tail in tails { tail.page == page }
  }

  var route = List<Int>(), next: Int? = tails.size - 1
  while next is some(at) {
    route.push(tails[at].page)
    next = tails[at].rest
  }

  route
}
