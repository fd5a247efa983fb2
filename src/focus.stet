// Narrows the manual to what matters for one goal, for when a search of all of it is going nowhere.
// Working back from a goal has two ways to waste its effort. It tries each of the many pages that
// happen to create a common fact, and it pursues needs that can't hold together, such as a server
// that's both running and stopped. A Focus rules out both.
part of search

import bitset { BitSet }

// What a focus does with a page that needs more than the facts that it's about. A plugin that
// starts the server is such a page, since it needs its own download, and there may be thousands.
type Outsiders =
  | left_out  // Every route that's found works, but some may be missed.
  | excused   // Its other needs are ignored. No route is missed, but one that's found may not work.
  | followed  // Its other needs join the facts. That's exact, but may take in the whole manual.

type Focus {
  facts: Set<Int>,  // Those that a route could need. The other fields number them by position here.
  nodes: Map<Int, Node>,  // The goal and the pages that are worth trying, with only those facts.
  creators: List<List<Int>>,
  to_fact: List<Int>,
  companions: List<BitSet>,  // For each fact, those that may hold at the same time.
  is_partial: Bool,          // Whether any outsider was left out.
}

Focus is View {
  fn node(self, page: Int) -> read Node {
    @nodes.get(page) else panic("a focus has its goal and its creators")
  }

  fn creators_of(self, fact: Int) -> [Int] { @creators[fact] }
  fn distance_to(self, fact: Int) -> Int { @to_fact[fact] }

  fn may_hold(self, wanted: [Int], added: [Int]) -> Bool {
    added.all(fact => wanted.all(other => @companions[fact].has(other)))
  }
}

// A focus on the goal's own facts. They're these, the needs of the easiest page that creates each,
// and theirs in turn. Returns none if that would take more than `effort`.
fn Problem.own_focus(self, take facts: Set<Int>, edit effort: Int) -> Focus? {
  var done = 0
  while done < facts.size {
    candidates = @candidates(facts.key_at(done), edit effort)
    if effort < 0 { return none }
    if candidates.min_by(page => (@reach.to_page[page], @graph.nodes[page].needs.size))
        is some(easiest) {
      effort -= @graph.nodes[easiest].needs.size
      facts.extend(@graph.nodes[easiest].needs)
    }

    done += 1
  }

  @focus(facts, :left_out, edit effort)
}

// The pages that could create the fact on a route to the goal.
fn Problem.candidates(self, fact: Int, edit effort: Int) -> List<Int> {
  effort -= @graph.creators[fact].size
  @graph.creators[fact].filter(page => page != @goal and @reach.may_lead_to(page, @max_size - 1))
}

// `facts` has at least the goal's needs. Returns none if this would take more than `effort`.
fn Problem.focus(self, take facts: Set<Int>, outsiders: Outsiders, edit effort: Int) -> Focus? {
  given = bits_of(facts.keys())
  var pages = Set<Int>(), done = 0, is_partial = false
  while done < facts.size {
    var candidates = @candidates(facts.key_at(done), edit effort)
    if outsiders is :left_out {
      count = candidates.size
      candidates.retain(page => @graph.nodes[page].needs.all(fact => given.has(fact)))
      if candidates.size < count { is_partial = true }
    }

    // The nearest come first, so that no page is replaced by one that's too far for the search.
    ranked = candidates.map(page => (@remoteness(page), page)).sorted()

    // A page that's passed over is looked at again if another fact that it creates is needed.
    var kept = List<Int>()
    for (_, page) in ranked {
      node = @graph.nodes[page]
      effort -= (1 + kept.size) * node.fact_count()
      if effort < 0 { return none }
      if kept.any(other => @graph.nodes[other].can_replace(node, facts, outsiders)) { continue }
      kept.push(page)
      if pages.add(page) and outsiders is :followed { facts.extend(node.needs) }
    }

    done += 1
  }

  nodes = pages.map(page => @graph.nodes[page].renumbered(facts))
  var creators = List.filled(facts.size, List<Int>())
  for at, node in nodes {
    for fact in node.creates { creators[fact].push(pages.key_at(at)) }
  }

  start = positions_in(facts, facts.keys().filter(fact => @reach.to_fact[fact] == 0))
  companions = try find_companions(nodes, start, facts.size, edit effort)
  var by_page = Map.of_pairs([(@goal, @graph.nodes[@goal].renumbered(facts))])
  for at, node in take nodes { by_page[pages.key_at(at)] = node }
  to_fact = facts.map(fact => @reach.to_fact[fact])
  Focus { facts, nodes: by_page, creators, to_fact, companions, is_partial }
}

fn Problem.remoteness(self, page: Int) -> (Int, Int, Int) {
  needs = @graph.nodes[page].needs
  (@reach.to_page[page], needs.sum(fact => @reach.to_fact[fact]), needs.size)
}

fn Node.fact_count(self) -> Int { @needs.size + @creates.size + @destroys.size }

// Whether a route that uses `other`, and needs only these facts, would work with this page instead.
// If outsiders are followed, any fact may yet become one of them.
fn Node.can_replace(self, other: Node, facts: Set<Int>, outsiders: Outsiders) -> Bool {
  @needs.all(fact => other.needs.has(fact) or not facts.has(fact))
    and @destroys.all(
      fact => other.destroys.has(fact) or (outsiders is not :followed and not facts.has(fact))
    )
    and other.creates.all(fact => @creates.has(fact) or not facts.has(fact))
}

fn positions_in(facts: Set<Int>, listed: [Int]) -> List<Int> {
  listed.filter_map(fact => facts.position(fact))
}

fn Node.renumbered(self, facts: Set<Int>) -> Node {
  Node {
    needs: as_set(positions_in(facts, @needs)),
    creates: as_set(positions_in(facts, @creates)),
    destroys: as_set(positions_in(facts, @destroys)),
  }
}

fn bits_of(listed: [Int]) -> BitSet {
  var bits = BitSet()
  for fact in listed { bits.add(fact) }
  bits
}

// For each fact, returns every fact that some run of these pages leaves true along with it, and
// perhaps others. Returns none if that would take more than `effort`.
fn find_companions(
  nodes: [Node],
  start: [Int],
  fact_count: Int,
  edit effort: Int,
) -> List<BitSet>? {
  // The table is paid for before it's made, which bounds its memory.
  row_size = 1 + fact_count / 64
  if fact_count * row_size > effort { return none }
  effort -= fact_count * row_size

  var companions = List.filled(fact_count, BitSet()), possible = bits_of(start)
  for fact in start { companions[fact] = possible }
  loop {
    var has_grown = false

    // The pages were found from the goal backward, so this order takes fewer rounds.
    for _, node in reverse nodes {
      effort -= (1 + node.fact_count()) * row_size
      if effort < 0 { return none }

      // What may be true along with the page's needs, and then after it.
      var beside = copy possible
      for need in node.needs { beside.retain_all(companions[need]) }
      if not node.needs.all(need => beside.has(need)) { continue }
      for fact in node.destroys { beside.remove(fact) }
      for fact in node.creates { beside.add(fact) }

      for fact in node.creates {
        if companions[fact].has_all(beside) { continue }
        has_grown = true
        possible.add(fact)
        var gained = copy beside
        gained.remove_all(companions[fact])
        companions[fact].add_all(gained)
        effort -= gained.count()
        for other in gained.iter() { companions[other].add(fact) }
      }
    }

    if not has_grown { return companions }
  }
}

// Looks further, when no route was found among the goal's own facts. Widening copes with a crowd of
// pages that are alike, and following every outsider copes with a few that all differ.
fn Problem.route_with_outsiders(self, own: Set<Int>, share: Int, edit effort: Int) -> Route {
  claim result.is_allowed_by(@reach)

  outcome = spend(edit effort, 2 * share, it => @widen(copy own, edit it))
  if outcome is not :gave_up { return outcome }

  needs = Set.of(@graph.nodes[@goal].needs)
  whole = spend(edit effort, share / 2, it => @focus(needs, :followed, edit it))
  match whole {
    some(focus) => spend(edit effort, share, it => @search(focus, edit it))
    none => spend(edit effort, share, it => @search(@whole(), edit it))
  }
}

// Takes in only the outsiders on a route that would work if they were excused, until it finds one
// that does work. If there's no route even so, the rest can't help, however many they are.
fn Problem.widen(self, take facts: Set<Int>, edit effort: Int) -> Route {
  claim result.is_allowed_by(@reach)

  loop {
    loose = @focus(facts, :excused, edit effort) else return :gave_up
    sketch = @search(loose, edit effort)
    :found(pages) = sketch else return sketch

    for page in pages { facts.extend(@graph.nodes[page].needs) }
    own = @own_focus(facts, edit effort) else return :gave_up
    outcome = @search(own, edit effort)
    if outcome is not :impossible { return outcome }
    facts = own.facts
  }
}
