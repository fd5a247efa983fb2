// Small made-up manuals for tests, and a slow model of what a machine can do with one. The model
// keeps facts as bits, and shares nothing with the real code.
import random
import ./facts { Effects, Fact }

pub data ModelPage { needs: Int, creates: Int, destroys: Int }
pub data World { start: Int, pages: List<ModelPage> }

const fact_count = 7

fn some_facts(edit rng: random.Rng, at_most: Int) -> Int {
  var bits = 0
  for _ in 0..rng.below(at_most + 1) { bits |= 1 << rng.below(fact_count) }
  bits
}

pub fn World.new(edit rng: random.Rng) -> World {
  pages = List.filled_by(3 + rng.below(10), _ => ModelPage {
    needs: some_facts(edit rng, 3),
    creates: some_facts(edit rng, 1) | (1 << rng.below(fact_count)),
    destroys: some_facts(edit rng, 2),
  })

  World { start: some_facts(edit rng, 3), pages }
}

pub fn facts_in(bits: Int) -> List<Fact> {
  var found = List<Fact>()
  for bit in 0..bits.bit_width() {
    if ((bits >> bit) & 1) == 1 { found.push("f{bit}") }
  }

  found
}

pub fn ModelPage.effects(self) -> Effects {
  Effects { needs: facts_in(@needs), creates: facts_in(@creates), destroys: facts_in(@destroys) }
}

// Returns the facts after the page, or none if its needs aren't met.
pub fn ModelPage.run(self, held: Int) -> Int? {
  if (held & @needs) == @needs { (held & ~@destroys) | @creates } else { none }
}

// The size of the shortest route to `goal`, found by trying every run of usable pages.
pub fn World.shortest(self, held: Int, goal: Int, is_usable: [Bool]) -> Int? {
  var seen = Set.of([held]), latest: List<Int> = [held], size = 1
  while is_usable[goal] and not latest.is_empty() {
    var next = List<Int>()
    for before in latest {
      for at, page in @pages {
        after = page.run(before) else continue
        if at == goal { return size }
        if is_usable[at] and seen.add(after) { next.push(after) }
      }
    }

    latest = next
    size += 1
  }

  none
}
