// Chooses the facts and the pages for a Focus, in the graph's numbers.
//
// A goal's *own facts* are its needs, the needs of the easiest page that creates each, and theirs
// in turn. An *outsider* is a page that creates one of those, but needs some other fact. A plugin
// that starts the server is one, since it needs its own download, and there may be thousands. The
// three kinds of focus differ in what they do with outsiders.
part of search

fn Problem.goal_needs(self) -> Set<Int> { Set.of(@graph.nodes[@goal].needs) }

// Leaves the outsiders out, so every route that's found works, but some may be missed. The facts in
// `seed` count as the goal's own. Like the other two, it returns none if `effort` runs out.
fn Problem.own_focus(self, take seed: Set<Int>, edit effort: Int) -> Focus? {
  facts = try @own_facts(seed, edit effort)
  own = bits_of(facts.keys())
  var pages = Set<Int>(), has_left_out = false
  for fact in facts {
    var candidates = @candidates(fact, edit effort)
    count = candidates.size
    candidates.retain(page => @graph.nodes[page].needs.all(need => own.has(need)))
    if candidates.size < count { has_left_out = true }
    pages.extend(try @shortlist(candidates, facts, edit effort))
  }

  @focus_on(facts, pages, edit effort, is_partial: has_left_out)
}

// Lets the outsiders in, and ignores their other needs. So no route is missed, but one that's found
// may not work.
fn Problem.loose_focus(self, take facts: Set<Int>, edit effort: Int) -> Focus? {
  var pages = Set<Int>()
  for fact in facts {
    candidates = @candidates(fact, edit effort)
    pages.extend(try @shortlist(candidates, facts, edit effort))
  }

  @focus_on(facts, pages, edit effort)
}

// Lets the outsiders in, and follows their needs too. That's exact, but may take in the whole
// manual.
fn Problem.full_focus(self, edit effort: Int) -> Focus? {
  var facts = @goal_needs(), pages = Set<Int>(), done = 0
  while done < facts.size {
    // This isn't a `shortlist`, since the facts grow as each page is kept. Any fact may yet be one
    // of them, so a page can't replace another if it destroys anything more.
    var kept = List<Int>()
    for page in @nearest_first(@candidates(facts.key_at(done), edit effort)) {
      node = @graph.nodes[page]
      effort -= node.cost_to_compare_with(kept)
      if effort < 0 { return none }
      is_replaced = kept.any(other => {
        @graph.nodes[other].destroys_no_more_than(node)
          and @graph.nodes[other].can_replace(node, facts)
      })

      if is_replaced { continue }
      kept.push(page)
      if pages.add(page) { facts.extend(node.needs) }
    }

    done += 1
  }

  @focus_on(facts, pages, edit effort)
}

// Adds the needs of the easiest page that creates each fact, and theirs in turn.
fn Problem.own_facts(self, take facts: Set<Int>, edit effort: Int) -> Set<Int>? {
  var done = 0
  while done < facts.size {
    candidates = @candidates(facts.key_at(done), edit effort)
    if effort < 0 { return none }
    easiest = candidates.min_by(page => (@reach.to_page[page], @graph.nodes[page].needs.size))
    if easiest is some(page) {
      effort -= @graph.nodes[page].needs.size
      facts.extend(@graph.nodes[page].needs)
    }

    done += 1
  }

  facts
}

// The pages that could create the fact on a route to the goal.
fn Problem.candidates(self, fact: Int, edit effort: Int) -> List<Int> {
  effort -= @graph.creators[fact].size
  @graph.creators[fact].filter(page => page != @goal and @reach.may_lead_to(page, @max_size - 1))
}

// Returns one fact's candidates, without those that another of them can replace. A page that's
// dropped here is looked at again for each other fact that it creates.
fn Problem.shortlist(self, candidates: [Int], facts: Set<Int>, edit effort: Int) -> List<Int>? {
  var kept = List<Int>()
  for page in @nearest_first(candidates) {
    node = @graph.nodes[page]
    effort -= node.cost_to_compare_with(kept)
    if effort < 0 { return none }
    if not kept.any(other => @graph.nodes[other].can_replace(node, facts)) { kept.push(page) }
  }

  kept
}

// In this order, no page is replaced by one that's too far for the search.
fn Problem.nearest_first(self, pages: [Int]) -> List<Int> {
  pages.map(page => (@remoteness(page), page)).sorted().map(((_, page)) => page)
}

fn Problem.remoteness(self, page: Int) -> (Int, Int, Int) {
  needs = @graph.nodes[page].needs
  (@reach.to_page[page], needs.sum(fact => @reach.to_fact[fact]), needs.size)
}

fn Node.cost_to_compare_with(self, others: [Int]) -> Int { (1 + others.size) * @fact_count() }

// Whether a route that uses `other`, and needs only these facts, would work with this page instead.
fn Node.can_replace(self, other: Node, facts: Set<Int>) -> Bool {
  @needs.all(fact => other.needs.has(fact) or not facts.has(fact))
    and @destroys.all(fact => other.destroys.has(fact) or not facts.has(fact))
    and other.creates.all(fact => @creates.has(fact) or not facts.has(fact))
}

fn Node.destroys_no_more_than(self, other: Node) -> Bool {
  @destroys.all(fact => other.destroys.has(fact))
}
