// Works out whether a page that failed may have been let down by the pages that set it up.
part of state

// Whether the page is a stale step among those that gave a machine the fact. They're the last of
// these passes to create it, and in turn those that gave it that one's needs.
spec fn State.is_doubted_for(self, passes: [Pass], fact: Text, slug: Text) -> Bool {
  last = passes.last() else return false
  earlier = passes[..passes.size - 1]
  content = @revisions.row((last.page, last.revision)) else return false
  if not content.effects.creates.has(fact) { return @is_doubted_for(earlier, fact, slug) }
  (last.page == slug and @is_stale(last.page, last.revision))
    or any need in content.effects.needs { @is_doubted_for(earlier, need, slug) }
}

// The stale pages in the setup of a step that has these needs, and that comes after these passes.
fn State.doubted_setup(self, passes: [Pass], needs: [Fact]) -> List<Text> {
  claim every slug: Text {
    result.has(slug) == any need in needs { @is_doubted_for(passes, need, slug) }
  }

  var wanted = Set<Fact>.of(needs), doubted = Set<Text>()
  for at, Pass { page, revision } in reverse passes {
    invariant every slug: Text {
      (any need in needs { @is_doubted_for(passes, need, slug) })
        == (doubted.has(slug) or any fact in wanted { @is_doubted_for(passes[..at], fact, slug) })
    }

    effects = @revisions.read((page, revision), content => content.effects)
      else panic("revisions are kept for good")
    if not effects.creates.any(fact => wanted.has(fact)) { continue }
    for fact in effects.creates { wanted.swap_remove(fact) }
    wanted.extend(effects.needs)
    if @is_stale(page, revision) { doubted.add(page) }
  }

  doubted.keys().sorted()
}

// A result doesn't name its machine. So for a machine that has no list of its own, this takes every
// pass that its owner has sent from one with the same description.
fn State.passes_on(self, machine: Machine, owner: Str) -> List<Pass> {
  claim if machine.passes is some(passes) { result == passes }

  if machine.passes is some(passes) { return passes }
  var sent = List<(Text, Pass)>()
  for row in @results.all_by(it => it.tester).under(owner) {
    ((page, id), found) = (row.key(), row.value())
    if found.verdict is :passed and found.described == machine.described {
      sent.push((id, Pass { page, revision: found.revision }))
    }
  }

  sent.sorted_by(((id, _)) => id[..]).map(((_, pass)) => pass)
}
