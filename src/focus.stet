// Narrows the manual to what matters for one goal, for when a search of all of it is going nowhere.
// Working back from a goal has two ways to waste its effort. It tries each of the many pages that
// happen to create a common fact, and it pursues needs that can't hold together, such as a server
// that's both running and stopped. A Focus rules out both.
part of search

import bitset { BitSet }

type Focus {
  // The graph's numbers for the facts that a route could need. The other fields number each fact by
  // its position here.
  facts: Set<Int>,
  nodes: Map<Int, Node>,  // The goal and the pages that are worth trying, with only those facts.
  creators: List<List<Int>>,
  to_fact: List<Int>,
  companions: List<BitSet>,  // For each fact, those that may hold at the same time.
  is_partial: Bool,          // Whether a route could need a page that was left out.
}

Focus is View {
  fn node(self, page: Int) -> read Node {
    @nodes.get(page) else panic("a focus has its goal and its creators")
  }

  fn creators_of(self, fact: Int) -> [Int] { @creators[fact] }
  fn distance_to(self, fact: Int) -> Int { @to_fact[fact] }

  fn may_hold(self, wanted: [Int], added: [Int]) -> Bool {
    added.all(fact => wanted.all(other => @companions[fact].has(other)))
  }
}

// Builds the tables for a search among these facts and pages, which narrowing.stet chooses. This is
// the only place where the graph's numbers for facts are turned into a focus's. `facts` has at
// least the goal's needs. Returns none if this would take more than `effort`.
fn Problem.focus_on(
  self,
  take facts: Set<Int>,
  pages: Set<Int>,
  edit effort: Int,
  is_partial: Bool = false,
) -> Focus? {
  nodes = pages.map(page => @graph.nodes[page].renumbered(facts))
  var creators = List.filled(facts.size, List<Int>())
  for at, node in nodes {
    for fact in node.creates { creators[fact].push(pages.key_at(at)) }
  }

  start = positions_in(facts, facts.keys().filter(fact => @reach.to_fact[fact] == 0))
  companions = try find_companions(nodes, start, facts.size, edit effort)
  var by_page = Map.of_pairs([(@goal, @graph.nodes[@goal].renumbered(facts))])
  for at, node in take nodes { by_page[pages.key_at(at)] = node }
  to_fact = facts.map(fact => @reach.to_fact[fact])
  Focus { facts, nodes: by_page, creators, to_fact, companions, is_partial }
}

fn Node.fact_count(self) -> Int { @needs.size + @creates.size + @destroys.size }

fn positions_in(facts: Set<Int>, listed: [Int]) -> List<Int> {
  listed.filter_map(fact => facts.position(fact))
}

fn Node.renumbered(self, facts: Set<Int>) -> Node {
  Node {
    needs: as_set(positions_in(facts, @needs)),
    creates: as_set(positions_in(facts, @creates)),
    destroys: as_set(positions_in(facts, @destroys)),
  }
}

fn bits_of(listed: [Int]) -> BitSet {
  var bits = BitSet()
  for fact in listed { bits.add(fact) }
  bits
}

// For each fact, returns every fact that some run of these pages leaves true along with it, and
// perhaps others. Returns none if that would take more than `effort`.
fn find_companions(
  nodes: [Node],
  start: [Int],
  fact_count: Int,
  edit effort: Int,
) -> List<BitSet>? {
  // The table is paid for before it's made, which bounds its memory.
  row_size = 1 + fact_count / 64
  if fact_count * row_size > effort { return none }
  effort -= fact_count * row_size

  var companions = List.filled(fact_count, BitSet()), possible = bits_of(start)
  for fact in start { companions[fact] = possible }
  loop {
    var has_grown = false

    // The pages were found from the goal backward, so this order takes fewer rounds.
    for _, node in reverse nodes {
      effort -= (1 + node.fact_count()) * row_size
      if effort < 0 { return none }

      // What may be true along with the page's needs, and then after it.
      var beside = copy possible
      for need in node.needs { beside.retain_all(companions[need]) }
      if not node.needs.all(need => beside.has(need)) { continue }
      for fact in node.destroys { beside.remove(fact) }
      for fact in node.creates { beside.add(fact) }

      for fact in node.creates {
        if companions[fact].has_all(beside) { continue }
        has_grown = true
        possible.add(fact)
        var gained = copy beside
        gained.remove_all(companions[fact])
        companions[fact].add_all(gained)
        effort -= gained.count()
        for other in gained.iter() { companions[other].add(fact) }
      }
    }

    if not has_grown { return companions }
  }
}
