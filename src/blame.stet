// Decides a step's verdict, and so whether a page is blamed for failing. It isn't if something had
// already failed on that machine, or if an earlier page may have let it down.
part of state

// A step that's skipped has no verdict. `doubted_setup` is the API's name for the `doubted_pages`.
pub data Judgment { verdict: Verdict?, doubted_setup: List<Text> = [] }

// Whether this is the right judgment on the machine's next step, for this outcome.
spec fn State.is_fair(self, judgment: Judgment, machine: Machine, outcome: Outcome) -> Bool {
  // Only a machine's first failure is blamed on its page, and only if no page is in doubt.
  is_blamed = machine.first_failure is none and judgment.doubted_setup.is_empty()
  has_verdict = judgment.verdict == match outcome {
    :passed => some(Verdict.passed)
    :failed => some(if is_blamed { Verdict.failed } else { :inconclusive })
    :skipped => none
  }

  // A failure names just the pages of its setup that are stale, and those that are known to have
  // left one of its needs destroyed.
  has_doubts = if outcome is not :failed {
    judgment.doubted_setup.is_empty()
  } else if machine.passes is some(passes) {
    every slug: Text {
      judgment.doubted_setup.has(slug) == any need in machine.chain[0].effects.needs {
        @is_stale_setup_for(passes, machine.platform, need, slug)
          or @has_destroyed(passes, need, slug)
      }
    }
  } else {
    true
  }

  has_verdict and has_doubts
}

// `machine` is as it was when its next step began.
fn State.judge(self, machine: Machine, owner: Str, outcome: Outcome) -> Judgment {
  require not machine.chain.is_empty()

  claim @is_fair(result, machine, outcome)

  match outcome {
    :passed => Judgment { verdict: :passed }
    :skipped => Judgment { verdict: none }
    :failed => {
      needs = machine.chain[0].effects.needs
      doubted = @doubted_pages(@passes_on(machine, owner), machine.platform, needs)
      is_excused = machine.first_failure is not none or not doubted.is_empty()
      Judgment { verdict: if is_excused { :inconclusive } else { :failed }, doubted_setup: doubted }
    }
  }
}

// Whether the page is a stale step among those that gave a machine the fact. They're the last of
// these passes to create it, and in turn those that gave it that one's needs.
spec fn State.is_stale_setup_for(
  self,
  passes: [Pass],
  platform: Platform?,
  fact: Fact,
  slug: Text,
) -> Bool {
  last = passes.last() else return false
  earlier = passes[..passes.size - 1]
  content = @revisions.row((last.page, last.revision)) else return false
  if not content.effects.creates.has(fact) {
    return @is_stale_setup_for(earlier, platform, fact, slug)
  }

  (last.page == slug and @is_stale(last.page, last.revision, platform))
    or any need in content.effects.needs { @is_stale_setup_for(earlier, platform, need, slug) }
}

spec fn State.is_stale_setup_for_any(
  self,
  passes: [Pass],
  platform: Platform?,
  facts: Set<Fact>,
  slug: Text,
) -> Bool {
  any fact: Fact {
    facts.has(fact) and @is_stale_setup_for(passes, platform, fact, slug)
  }
}

// Whether the page is now known to have left the fact destroyed. One of these passes is for an
// earlier revision of it, and none after that one created the fact.
spec fn State.has_destroyed(self, passes: [Pass], fact: Fact, slug: Text) -> Bool {
  latest = @revisions.count_under(slug)
  content = @revisions.row((slug, latest)) else return false
  content.effects.destroys.has(fact)
    and not content.effects.creates.has(fact)
    and any at, pass in passes {
      pass.page == slug and pass.revision < latest and not @any_creates(passes[at + 1..], fact)
    }
}

spec fn State.any_creates(self, passes: [Pass], fact: Fact) -> Bool {
  any pass in passes {
    @revisions.row((pass.page, pass.revision)) is some(content)
      and content.effects.creates.has(fact)
  }
}

// The pages that keep a step from being blamed, if it has these needs and comes after these passes.
// They're the stale ones in its setup, and any, in its setup or not, that destroyed one of its
// needs.
fn State.doubted_pages(self, passes: [Pass], platform: Platform?, needs: [Fact]) -> List<Text> {
  claim every slug: Text {
    result.has(slug) == any need in needs {
      @is_stale_setup_for(passes, platform, need, slug) or @has_destroyed(passes, need, slug)
    }
  }

  var doubted = @stale_setup(passes, platform, needs)
  doubted.add_all(@destroyers(passes, needs))
  doubted.keys().sorted()
}

fn State.destroyers(self, passes: [Pass], needs: [Fact]) -> Set<Text> {
  claim every slug: Text {
    result.has(slug) == any need in needs { @has_destroyed(passes, need, slug) }
  }

  var exposed = Set<Fact>.of(needs), found = Set<Text>()  // No later pass created what's exposed.
  for at, Pass { page, revision } in reverse passes {
    invariant every fact: Fact {
      exposed.has(fact) == (needs.has(fact) and not @any_creates(passes[at..], fact))
    }

    invariant every slug: Text {
      found.has(slug) == any need in needs { @has_destroyed(passes[at..], need, slug) }
    }

    // A deleted page still has its latest revision.
    latest = @revisions.count_under(page)
    if revision < latest {
      Effects { creates, destroys, .. } = @effects_of(page, latest)
      if destroys.any(fact => exposed.has(fact) and not creates.has(fact)) { found.add(page) }
    }

    created = @effects_of(page, revision).creates
    exposed.retain(fact => not created.has(fact))
  }

  found
}

fn State.effects_of(self, slug: Str, revision: Int) -> Effects {
  @revisions.read((slug, revision), content => content.effects)
    else panic("revisions are kept for good")
}

fn State.stale_setup(self, passes: [Pass], platform: Platform?, needs: [Fact]) -> Set<Text> {
  claim every slug: Text {
    result.has(slug) == any need in needs { @is_stale_setup_for(passes, platform, need, slug) }
  }

  var wanted = Set<Fact>.of(needs), doubted = Set<Text>()
  for at, _ in reverse passes {
    invariant every slug: Text {
      (any need in needs { @is_stale_setup_for(passes, platform, need, slug) })
        == (doubted.has(slug) or @is_stale_setup_for_any(passes[..at], platform, wanted, slug))
    }

    if @trace_back(passes[..at + 1], platform, edit wanted) is some(page) { doubted.add(page) }
  }

  doubted
}

// If the last of the passes created any wanted facts, trades them for its needs, and returns its
// page if that's stale.
fn State.trace_back(self, passes: [Pass], platform: Platform?, edit wanted: Set<Fact>) -> Text? {
  require not passes.is_empty()

  claim every slug: Text {
    @is_stale_setup_for_any(passes, platform, old wanted, slug)
      == (result == slug
        or @is_stale_setup_for_any(passes[..passes.size - 1], platform, wanted, slug))
  }

  Pass { page, revision } = passes[passes.size - 1]
  effects = @effects_of(page, revision)
  if not effects.creates.any(fact => wanted.has(fact)) { return none }
  effects.trade_for_needs(edit wanted)
  if @is_stale(page, revision, platform) { page } else { none }
}

// A result doesn't name its machine. So for a machine that has no list of its own, this takes every
// pass that its owner has sent from one with the same description.
fn State.passes_on(self, machine: Machine, owner: Str) -> List<Pass> {
  claim if machine.passes is some(passes) { result == passes }

  if machine.passes is some(passes) { return passes }
  var sent = List<(Text, Pass)>()
  for row in @results.all_by(it => it.tester).under(owner) {
    ((page, id), found) = (row.key(), row.value())
    if found.verdict is :passed
        and found.described == machine.described
        and found.platform == machine.platform {
      sent.push((id, Pass { page, revision: found.revision }))
    }
  }

  sent.sorted_by(((id, _)) => id[..]).map(((_, pass)) => pass)
}
