// One search, which works back from the goal's needs. It's guided by how soon each fact could be
// had if nothing were ever destroyed, and it gives up once it has spent its effort.
part of search

// What's wanted: a route to `goal` of at most `max_size` pages, from the machine that has `reach`.
data Problem { graph: read Graph, reach: read Reach, goal: Int, max_size: Int }
  where max_size <= out_of_reach

// The pages that one search may try. Each view has its own numbers for facts, so a search gets all
// its facts from its view, and none from the graph. Pages have the same positions in every view.
trait View {
  node(self, page: Int) -> read Node
  creators_of(self, fact: Int) -> [Int]

  // A lower bound on how many pages the machine has to go through to have the fact.
  distance_to(self, fact: Int) -> Int

  // If this is false, no run of pages leaves all the wanted facts true. It need only test the pairs
  // that have one which was just `added`, since the search has tested the others.
  may_hold(self, wanted: [Int], added: [Int]) -> Bool
}

// The whole manual, with the graph's own numbers. Unlike a Focus, it costs nothing to make.
data Whole { graph: read Graph, reach: read Reach }

Whole is View {
  fn node(self, page: Int) -> read Node { @graph.nodes[page] }
  fn creators_of(self, fact: Int) -> [Int] { @graph.creators[fact] }
  fn distance_to(self, fact: Int) -> Int { @reach.to_fact[fact] }
  fn may_hold(self, _wanted: [Int], _added: [Int]) -> Bool { true }
}

fn Problem.whole(self) -> Whole { Whole { graph: @graph, reach: @reach } }

// The end of a route: its first page, what has to be true before that, and where it goes on.
data Tail { page: Int, needs: List<Int>, size: Int, rest: Int? }

// `effort` goes down by about one for each fact that's handled, and this gives up if it runs out.
fn Problem.search(self, view: any View, edit effort: Int) -> Route {
  claim result.is_allowed_by(@reach)

  Problem { reach, goal, max_size, .. } = self
  if not reach.may_lead_to(goal, max_size) { return :impossible }
  if reach.to_page[goal] == 0 { return :found([goal]) }

  goal_needs = view.node(goal).needs
  if not view.may_hold(goal_needs, goal_needs) { return :impossible }

  var tails: List<Tail> = [Tail { page: goal, needs: goal_needs, size: 1, rest: none }]
  var shortest = Map<List<Int>, Int>()  // The size of the shortest tail that has these needs.
  var open = Heap.of([(0, 0, 0)], (a, b) => a < b)  // A route's likely size, what's left, its tail.
  var needs = List<Int>()  // Most are turned down, so this is reused.
  while open.pop((a, b) => a < b) is some((_, _, at)) {
    invariant every tail in tails { tail.size >= 1 and reach.allows(tail.page) }

    Tail { needs: wanted, size, .. } = copy tails[at]
    count = wanted.sum(fact => Int(view.creators_of(fact).size))
    effort -= count
    if effort < 0 { return :gave_up }

    for page in creators_of_any(view, wanted, count) {
      if page == goal or reach.to_page[page] + size >= max_size { continue }
      node = view.node(page)
      effort -= wanted.size + node.needs.size
      if effort < 0 { return :gave_up }

      if not node.find_needs_before(wanted, edit needs) { continue }
      if needs.any(fact => view.distance_to(fact) + size >= max_size) { continue }
      if not view.may_hold(needs, node.needs) { continue }
      if shortest.get(needs) is some(known) and known <= size + 1 { continue }
      shortest[needs] = size + 1

      left = needs.sum(fact => view.distance_to(fact))
      tails.push(Tail { page, needs, size: size + 1, rest: at })
      if left == 0 { return :found(pages_of_last(tails)) }
      open.push((size + left, left, tails.size - 1), (a, b) => a < b)
    }
  }

  :impossible
}

// `count` is how many there are, with repeats.
fn creators_of_any(view: any View, facts: [Int], count: Int) -> List<Int> {
  var pages = List<Int>()
  pages.reserve(count)
  for fact in facts { pages.extend(view.creators_of(fact)) }
  as_set(pages)
}

// Sets `before` to what has to be true before this page for `wanted` to be true after it. Returns
// false if the page leaves one of those destroyed.
inline fn Node.find_needs_before(self, wanted: [Int], edit before: List<Int>) -> Bool {
  // A search spends most of its time here, so it's inline, and merges the sorted lists in one pass.
  before.clear()
  var next = 0
  for fact in wanted {
    if @creates.has(fact) { continue }
    if @destroys.has(fact) { return false }
    while next < @needs.size and @needs[next] <= fact {
      if @needs[next] < fact { before.push(@needs[next]) }
      next += 1
    }

    before.push(fact)
  }

  before.extend(@needs[next..])
  true
}

fn pages_of_last(tails: [Tail]) -> List<Int> {
  claim every page in result {
    any tail in tails { tail.page == page }
  }

  var route = List<Int>(), next: Int? = tails.size - 1
  while next is some(at) {
    route.push(tails[at].page)
    next = tails[at].rest
  }

  route
}
