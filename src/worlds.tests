// Small made-up manuals for tests, and a slow model of what a machine can do with one. The model
// keeps facts as bits, and shares nothing with the real code.
import random
import ./facts { Effects, Fact }

pub data ModelPage { needs: Int = 0, creates: Int = 0, destroys: Int = 0 }
pub data World { start: Int, pages: List<ModelPage> }

const fact_count = 7

fn some_facts(edit rng: random.Rng, at_most: Int) -> Int {
  var bits = 0
  for _ in 0..rng.below(at_most + 1) { bits |= 1 << rng.below(fact_count) }
  bits
}

pub fn World.new(edit rng: random.Rng) -> World {
  pages = List.filled_by(3 + rng.below(10), _ => ModelPage {
    needs: some_facts(edit rng, 3),
    creates: some_facts(edit rng, 1) | (1 << rng.below(fact_count)),
    destroys: some_facts(edit rng, 2),
  })

  World { start: some_facts(edit rng, 3), pages }
}

pub fn facts_in(bits: Int) -> List<Fact> {
  var found = List<Fact>()
  for bit in 0..bits.bit_width() {
    if ((bits >> bit) & 1) == 1 { found.push("f{bit}") }
  }

  found
}

// A test gives each of a world's pages its position for a slug.
pub fn position_of(slug: Str) -> Int { slug.to_int() else panic("a slug here is a number") }

pub fn ModelPage.effects(self) -> Effects {
  Effects { needs: facts_in(@needs), creates: facts_in(@creates), destroys: facts_in(@destroys) }
}

// Returns the facts after the page, or none if its needs aren't met.
pub fn ModelPage.run(self, held: Int) -> Int? {
  if (held & @needs) == @needs { (held & ~@destroys) | @creates } else { none }
}

// The size of the shortest route to `goal`, found by trying every run of usable pages.
pub fn World.shortest(self, held: Int, goal: Int, is_usable: [Bool]) -> Int? {
  var seen = Set.of([held]), latest: List<Int> = [held], size = 1
  while is_usable[goal] and not latest.is_empty() {
    var next = List<Int>()
    for before in latest {
      for at, page in @pages {
        after = page.run(before) else continue
        if at == goal { return size }
        if is_usable[at] and seen.add(after) { next.push(after) }
      }
    }

    latest = next
    size += 1
  }

  none
}

// A run of pages, and the facts that it leaves.
data Way { pages: List<Int>, held: Int }

// Every shortest route to `goal`, if that takes no more than `room` pages.
fn World.ways(self, held: Int, goal: Int, room: Int, is_usable: [Bool]) -> List<Way> {
  size = @shortest(held, goal, is_usable) else return []
  if size > room { return [] }
  var found = List<Way>()
  for at, page in @pages {
    after = page.run(held) else continue
    if at == goal { return [Way { pages: [at], held: after }] }
    if not is_usable[at] { continue }
    for way in @ways(after, goal, size - 1, is_usable) {
      found.push(Way { pages: [Int(at)] + way.pages, held: way.held })
    }
  }

  found
}

// How many goals a chain keeps by taking them in this order, whichever shortest ways it takes.
fn World.sure_to_keep(self, held: Int, order: [Int], room: Int, is_usable: [Bool]) -> Int {
  goal = order.first() else return 0
  counts = @ways(held, goal, room, is_usable).map(way => {
    rest = order.filter(other => not way.pages.has(other))
    order.size - rest.size + @sure_to_keep(way.held, rest, room - way.pages.size, is_usable)
  })

  counts.min() else @sure_to_keep(held, order[1..], room, is_usable)
}

// Whether the chain takes a shortest way to each goal that it can after the ones before, and does
// no more.
fn World.is_in_order(
  self,
  held: Int,
  order: [Int],
  chain: [Int],
  room: Int,
  is_usable: [Bool],
) -> Bool {
  goal = order.first() else return chain.is_empty()
  ways = @ways(held, goal, room, is_usable)
  if ways.is_empty() {
    return @is_in_order(held, order[1..], chain, room, is_usable)
  }

  way = ways.first_where(it => it.pages == chain.first_items(it.pages.size)) else return false
  rest = order.filter(other => not way.pages.has(other))
  @is_in_order(way.held, rest, chain[way.pages.size..], room - way.pages.size, is_usable)
}

fn orders_of(goals: [Int]) -> List<List<Int>> {
  if goals.is_empty() { return [[]] }
  goals.flat_map(first => {
    orders_of(goals.filter(goal => goal != first)).map(rest => [first] + rest)
  })
}

pub fn World.check_detour(
  self,
  held: Int,
  goals: [Int],
  chain: [Int],
  is_usable: [Bool],
  room: Int = 24,
) {
  (orders, kept) = (orders_of(goals), goals.count(goal => chain.has(goal)))
  expect orders.any(order => @is_in_order(held, order, chain, room, is_usable))
  for order in orders { expect kept >= @sure_to_keep(held, order, room, is_usable) }
  expect @is_in_order(held, goals, chain, room, is_usable)
    or kept > @sure_to_keep(held, goals, room, is_usable)
}
