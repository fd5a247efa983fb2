// Works out whether a page that failed may have been let down by the pages that ran before it.
part of state

// Whether the page is a stale step among those that gave a machine the fact. They're the last of
// these passes to create it, and in turn those that gave it that one's needs.
spec fn State.is_doubted_for(
  self,
  passes: [Pass],
  platform: Platform?,
  fact: Fact,
  slug: Text,
) -> Bool {
  last = passes.last() else return false
  earlier = passes[..passes.size - 1]
  content = @revisions.row((last.page, last.revision)) else return false
  if not content.effects.creates.has(fact) { return @is_doubted_for(earlier, platform, fact, slug) }
  (last.page == slug and @is_stale(last.page, last.revision, platform))
    or any need in content.effects.needs { @is_doubted_for(earlier, platform, need, slug) }
}

spec fn State.is_doubted_for_any(
  self,
  passes: [Pass],
  platform: Platform?,
  facts: Set<Fact>,
  slug: Text,
) -> Bool {
  any fact: Fact {
    facts.has(fact) and @is_doubted_for(passes, platform, fact, slug)
  }
}

// Whether the page is now known to have left the fact destroyed. One of these passes is for an
// earlier revision of it, and none after that one created the fact.
spec fn State.has_destroyed(self, passes: [Pass], fact: Fact, slug: Text) -> Bool {
  latest = @revisions.count_under(slug)
  content = @revisions.row((slug, latest)) else return false
  content.effects.destroys.has(fact)
    and not content.effects.creates.has(fact)
    and any at, pass in passes {
      pass.page == slug and pass.revision < latest and not @any_creates(passes[at + 1..], fact)
    }
}

spec fn State.any_creates(self, passes: [Pass], fact: Fact) -> Bool {
  any pass in passes {
    @revisions.row((pass.page, pass.revision)) is some(content)
      and content.effects.creates.has(fact)
  }
}

// The pages that keep a step from being blamed, if it has these needs and comes after these passes.
fn State.doubted_setup(self, passes: [Pass], platform: Platform?, needs: [Fact]) -> List<Text> {
  claim every slug: Text {
    result.has(slug) == any need in needs {
      @is_doubted_for(passes, platform, need, slug) or @has_destroyed(passes, need, slug)
    }
  }

  var doubted = @stale_setup(passes, platform, needs)
  doubted.add_all(@destroyers(passes, needs))
  doubted.keys().sorted()
}

fn State.destroyers(self, passes: [Pass], needs: [Fact]) -> Set<Text> {
  claim every slug: Text {
    result.has(slug) == any need in needs { @has_destroyed(passes, need, slug) }
  }

  var exposed = Set<Fact>.of(needs), found = Set<Text>()  // No later pass created what's exposed.
  for at, Pass { page, revision } in reverse passes {
    invariant every fact: Fact {
      exposed.has(fact) == (needs.has(fact) and not @any_creates(passes[at..], fact))
    }

    invariant every slug: Text {
      found.has(slug) == any need in needs { @has_destroyed(passes[at..], need, slug) }
    }

    // A deleted page still has its latest revision.
    latest = @revisions.count_under(page)
    if revision < latest {
      Effects { creates, destroys, .. } = @effects_of(page, latest)
      if destroys.any(fact => exposed.has(fact) and not creates.has(fact)) { found.add(page) }
    }

    created = @effects_of(page, revision).creates
    exposed.retain(fact => not created.has(fact))
  }

  found
}

fn State.effects_of(self, slug: Str, revision: Int) -> Effects {
  @revisions.read((slug, revision), content => content.effects)
    else panic("revisions are kept for good")
}

fn State.stale_setup(self, passes: [Pass], platform: Platform?, needs: [Fact]) -> Set<Text> {
  claim every slug: Text {
    result.has(slug) == any need in needs { @is_doubted_for(passes, platform, need, slug) }
  }

  var wanted = Set<Fact>.of(needs), doubted = Set<Text>()
  for at, _ in reverse passes {
    invariant every slug: Text {
      (any need in needs { @is_doubted_for(passes, platform, need, slug) })
        == (doubted.has(slug) or @is_doubted_for_any(passes[..at], platform, wanted, slug))
    }

    if @trace_back(passes[..at + 1], platform, edit wanted) is some(page) { doubted.add(page) }
  }

  doubted
}

// If the last of the passes created any wanted facts, trades them for its needs, and returns its
// page if that's stale.
fn State.trace_back(self, passes: [Pass], platform: Platform?, edit wanted: Set<Fact>) -> Text? {
  require not passes.is_empty()

  claim every slug: Text {
    @is_doubted_for_any(passes, platform, old wanted, slug)
      == (result == slug or @is_doubted_for_any(passes[..passes.size - 1], platform, wanted, slug))
  }

  Pass { page, revision } = passes[passes.size - 1]
  effects = @effects_of(page, revision)
  if not effects.creates.any(fact => wanted.has(fact)) { return none }
  Effects { destroys: effects.creates, creates: effects.needs }.apply(edit wanted)
  if @is_stale(page, revision, platform) { page } else { none }
}

// A result doesn't name its machine. So for a machine that has no list of its own, this takes every
// pass that its owner has sent from one with the same description.
fn State.passes_on(self, machine: Machine, owner: Str) -> List<Pass> {
  claim if machine.passes is some(passes) { result == passes }

  if machine.passes is some(passes) { return passes }
  var sent = List<(Text, Pass)>()
  for row in @results.all_by(it => it.tester).under(owner) {
    ((page, id), found) = (row.key(), row.value())
    if found.verdict is :passed
        and found.described == machine.described
        and found.platform == machine.platform {
      sent.push((id, Pass { page, revision: found.revision }))
    }
  }

  sent.sorted_by(((id, _)) => id[..]).map(((_, pass)) => pass)
}
