// Narrows the manual to what matters for one goal, for when a search of all of it is going nowhere.
// Working back from a goal has two ways to waste its effort. It tries each of the many pages that
// happen to create a common fact, and it pursues needs that can't hold together, such as a server
// that's both running and stopped. A Focus rules out both, and still leaves a shortest route.
part of search

import bitset { BitSet }

type Focus {
  facts: Set<Int>,  // Those that a route could need. Each has the same position in the lists below.
  creators: List<List<Int>>,  // The pages that are worth trying for it.
  companions: List<BitSet>,  // The positions of the facts that may hold at the same time as it.
}

// Returns none if that would take more than `effort`.
fn Graph.focus(self, reach: Reach, goal: Int, max_size: Int, edit effort: Int) -> Focus? {
  var facts = Set.of(@nodes[goal].needs), pages = Set<Int>(), done = 0
  while done < facts.size {
    all_creators = @creators[facts.key_at(done)]
    effort -= all_creators.size
    candidates = all_creators.filter(page => page != goal and reach.may_lead_to(page, max_size - 1))

    // A page that's passed over is looked at again if another fact that it creates is needed.
    var kept = List<Int>()
    for page in candidates.sorted_by(page => @nodes[page].needs.size) {
      node = @nodes[page]
      effort -= (1 + kept.size) * node.fact_count()
      if effort < 0 { return none }
      if kept.any(other => @nodes[other].can_replace(node, facts)) { continue }
      kept.push(page)
      if pages.add(page) { facts.extend(node.needs) }
    }

    done += 1
  }

  nodes = pages.map(page => @nodes[page].renumbered(facts))
  var creators = List.filled(facts.size, List<Int>())
  for at, node in nodes {
    for fact in node.creates { creators[fact].push(pages.key_at(at)) }
  }

  start = positions_in(facts, facts.keys().filter(fact => reach.to_fact[fact] == 0))
  companions = try find_companions(nodes, start, facts.size, edit effort)
  Focus { facts, creators, companions }
}

fn Node.fact_count(self) -> Int { @needs.size + @creates.size + @destroys.size }

// Whether a route that uses `other`, and needs only these facts, would work with this page instead.
fn Node.can_replace(self, other: Node, facts: Set<Int>) -> Bool {
  @needs.all(fact => other.needs.has(fact))
    and @destroys.all(fact => other.destroys.has(fact))
    and other.creates.all(fact => @creates.has(fact) or not facts.has(fact))
}

fn positions_in(facts: Set<Int>, listed: [Int]) -> List<Int> {
  listed.filter_map(fact => facts.position(fact))
}

fn Node.renumbered(self, facts: Set<Int>) -> Node {
  Node {
    needs: as_set(positions_in(facts, @needs)),
    creates: as_set(positions_in(facts, @creates)),
    destroys: as_set(positions_in(facts, @destroys)),
  }
}

fn bits_of(listed: [Int]) -> BitSet {
  var bits = BitSet()
  for fact in listed { bits.add(fact) }
  bits
}

// For each fact, returns every fact that some run of these pages leaves true along with it, and
// perhaps others. Returns none if that would take more than `effort`.
fn find_companions(
  nodes: [Node],
  start: [Int],
  fact_count: Int,
  edit effort: Int,
) -> List<BitSet>? {
  // The table is paid for before it's made, which bounds its memory.
  row_size = 1 + fact_count / 64
  if fact_count * row_size > effort { return none }
  effort -= fact_count * row_size

  var companions = List.filled(fact_count, BitSet()), possible = bits_of(start)
  for fact in start { companions[fact] = possible }
  loop {
    var has_grown = false

    // The pages were found from the goal backward, so this order takes fewer rounds.
    for _, node in reverse nodes {
      effort -= (1 + node.fact_count()) * row_size
      if effort < 0 { return none }

      // What may be true along with the page's needs, and then after it.
      var beside = copy possible
      for need in node.needs { beside.retain_all(companions[need]) }
      if not node.needs.all(need => beside.has(need)) { continue }
      for fact in node.destroys { beside.remove(fact) }
      for fact in node.creates { beside.add(fact) }

      for fact in node.creates {
        if companions[fact].has_all(beside) { continue }
        has_grown = true
        possible.add(fact)
        var gained = copy beside
        gained.remove_all(companions[fact])
        companions[fact].add_all(gained)
        effort -= gained.count()
        for other in gained.iter() { companions[other].add(fact) }
      }
    }

    if not has_grown { return companions }
  }
}

fn Focus.position(self, fact: Int) -> Int {
  @facts.position(fact) else panic("a focus has every need of its pages")
}

// If this is false, no run of the pages leaves all these facts true.
fn Focus.may_hold(self, wanted: [Int]) -> Bool {
  positions = wanted.map(fact => @position(fact))
  together = bits_of(positions)
  positions.all(at => @companions[at].has_all(together))
}
