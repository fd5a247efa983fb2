// The manual as a search sees it, and how far a machine is from each of its facts and pages.
part of search

// Facts are numbered, and each of these lists is sorted.
data Node { needs: List<Int>, creates: List<Int>, destroys: List<Int> }

pub type Graph {
  numbers: Set<Text> = Set(),  // A fact's number is its position here.
  nodes: List<Node> = [],
  creators: List<List<Int>> = [],  // For each fact, the pages that create it.
  needers: List<List<Int>> = [],   // For each fact, the pages that need it.
}

pub fn Graph.new() -> Graph { Graph {} }

// Of two pages that serve equally well, the search prefers the one that was added first.
pub fn Graph.add(edit self, effects: Effects) {
  node = Node {
    needs: @add_facts(effects.needs),
    creates: @add_facts(effects.creates),
    destroys: @add_facts(effects.destroys),
  }

  for fact in node.needs { @needers[fact].push(@nodes.size) }
  for fact in node.creates { @creators[fact].push(@nodes.size) }
  @nodes.push(node)
}

fn Graph.add_facts(edit self, listed: [Text]) -> List<Int> {
  @numbers.extend(listed)
  @creators.grow_to(@numbers.size, [])
  @needers.grow_to(@numbers.size, [])
  @numbers_of(listed)
}

fn as_set(take numbers: List<Int>) -> List<Int> {
  numbers.sort()
  numbers.dedup()
  numbers
}

// Leaves out any fact that no page mentions.
pub fn Graph.numbers_of(self, held: [Text]) -> List<Int> {
  as_set(held.filter_map(fact => @numbers.position(fact)))
}

// The names of the page's needs that no page creates and that aren't among `held`.
pub fn Graph.needs_without_source(self, page: Int, held: Set<Int>) -> List<Text> {
  lacking = @nodes[page].needs.filter(fact => @creators[fact].is_empty() and not held.has(fact))
  lacking.map(fact => copy @numbers.key_at(fact)).sorted()
}

const out_of_reach = 1 << 40

// Lower bounds on how many pages a machine has to go through to have each fact, and to be ready for
// each page. A page that it may not use is out of reach.
pub type Reach {
  to_fact: List<Int>,
  to_page: List<Int>,
  pub readonly work: Int,  // The effort that it took to work these out.
}

// If this is false, no route to the page is short enough.
pub fn Reach.may_lead_to(self, page: Int, max_size: Int) -> Bool { @to_page[page] < max_size }

// Whether a route may go through the page at all.
pub spec fn Reach.allows(self, page: Int) -> Bool {
  0 <= page < @to_page.size and @to_page[page] < out_of_reach
}

// Keeps routes from going through the page. The other bounds still hold.
pub fn Reach.exclude(edit self, page: Int) {
  claim every other: Int {
    if @allows(other) { (old self).allows(other) }
  }

  @to_page[page] = out_of_reach
}

pub fn Graph.reach(self, start: [Int], is_usable: [Bool]) -> Reach {
  claim every page: Int {
    if result.allows(page) { is_usable.get(page) == true }
  }

  var to_fact = List.filled(@creators.size, out_of_reach)
  var to_page = List.filled(@nodes.size, out_of_reach)
  var unmet = @nodes.map(node => Int(node.needs.size))
  var ready = List<Int>(), gained = copy start, distance = 0
  var touched = to_fact.size + to_page.size
  for page, count in unmet {
    if count == 0 and is_usable[page] { ready.push(page) }
  }

  for fact in start { to_fact[fact] = 0 }
  loop {
    invariant every at in ready { is_usable.get(at) == true }

    for fact in gained {
      touched += @needers[fact].size
      for page in @needers[fact] {
        unmet[page] -= 1
        if unmet[page] == 0 and is_usable[page] { ready.push(page) }
      }
    }

    // A fact costs about a sixteenth as much here as it does in a search.
    if ready.is_empty() { return Reach { to_fact, to_page, work: touched / 16 } }
    gained.clear()
    for page in ready {
      to_page[page] = distance
      touched += @nodes[page].creates.size
      for fact in @nodes[page].creates {
        if to_fact[fact] == out_of_reach {
          to_fact[fact] = distance + 1
          gained.push(fact)
        }
      }
    }

    ready.clear()
    distance += 1
  }
}
