// Takes back everything that a member has sent so far. The results themselves stay as they are.
// One that hasn't been withdrawn is *live*.
part of state

// Ids sort in the order that they were made.
pub fn State.is_withdrawn(self, tester: Str, id: Str) -> Bool {
  @withdrawals.read(tester, last => id <= last) else false
}

// Whether this is one of the page's results, and hasn't been withdrawn.
spec fn State.is_live(self, slug: Text, finding: Finding) -> Bool {
  @results.row((slug, finding.id)) is some(found)
    and (found.revision, found.verdict) == (finding.revision, finding.verdict)
    and found.platform == finding.platform
    and not @is_withdrawn(found.tester, finding.id)
}

// Whether the page has just the failures and the last passes that it gets from the results that it
// rested on and that are live.
spec fn State.is_recounted(self, slug: Text, was: Page, page: Page) -> Bool {
  keeps_failures = every platform: Platform? {
    page.failures.has(platform) == any it: Finding {
      @is_live(slug, it) and was.rests_on(it) and it.verdict is :failed and it.platform == platform
    }
  }

  keeps_passes = every it: Finding {
    if @is_live(slug, it) and was.rests_on(it) and it.verdict is :passed {
      page.pooled.last_pass is some(newest) and newest >= it.revision
    }
  }

  pass_has_result = if page.pooled.last_pass is some(newest) {
    any it: Finding {
      @is_live(slug, it) and was.rests_on(it) and it.verdict is :passed and it.revision == newest
    }
  }

  keeps_failures and keeps_passes and pass_has_result and every name, _ in page.platforms {
    page.has_passes_of(name, it => @is_live(slug, it) and was.rests_on(it))
  }
}

spec fn State.has_live_result(self, slug: Text, tester: Str) -> Bool {
  any id: Text {
    @results.row((slug, id))?.tester == tester and not @is_withdrawn(tester, id)
  }
}

// Returns how many results are newly withdrawn.
pub fn State.withdraw(edit self, tester: Str) -> Int {
  // It withdraws all of this tester's results, and nobody else's. No machine or result changes.
  claim every slug: Text { not @has_live_result(slug, tester) }
  claim @withdrawals.differs_only_at(old @withdrawals, tester)
  claim identical(self, State { ..old self, pages: @pages, withdrawals: @withdrawals })

  // Each page that loses a result is recounted, and the others are left alone.
  claim every slug: Text {
    if (old self).has_live_result(slug, tester) and (old @pages).row(slug) is some(was) {
      @pages.row(slug) is some(page) and @is_recounted(slug, was, page)
    } else {
      identical(@pages.row(slug), (old @pages).row(slug))
    }
  }

  claim if (old self).is_backed() { @is_backed() }

  keys = @live_results(tester)
  last = keys.map(((_, id)) => copy id).max() else return 0
  slugs = Set.of(keys.map(((slug, _)) => copy slug))
  prove every key in keys { key.1 <= last and slugs.has(key.0) }
  prove every slug: Text { slugs.has(slug) == @has_live_result(slug, tester) }
  @withdrawals.put(tester, last)
  @recount(slugs)
  keys.size
}

// The keys of the tester's results that haven't been withdrawn.
fn State.live_results(self, tester: Str) -> List<(Text, Text)> {
  claim every key: (Text, Text) {
    result.has(key) == (@results.row(key)?.tester == tester and not @is_withdrawn(tester, key.1))
  }

  keys = @results.all_by(it => it.tester).under(tester).keys()
  keys.filter(((_, id)) => not @is_withdrawn(tester, id))
}

fn State.recount(edit self, slugs: Set<Text>) {
  claim identical(self, State { ..old self, pages: @pages })
  claim every slug: Text {
    if slugs.has(slug) and (old @pages).row(slug) is some(was) {
      @pages.row(slug) is some(page)
        and page.differs_only_in_results(was)
        and (old self).is_recounted(slug, was, page)
    } else {
      identical(@pages.row(slug), (old @pages).row(slug))
    }
  }

  for slug in slugs {
    live = @live_findings(slug)
    _ = @pages.update(slug, page => page.recount(live))
    prove if (old @pages).row(slug) is some(was) {
      @pages.row(slug) is some(page) and (old self).is_recounted(slug, was, page)
    }
  }
}

// What the page's results show, apart from those that are withdrawn.
fn State.live_findings(self, slug: Str) -> List<Finding> {
  claim every it: Finding { result.has(it) == @is_live(slug, it) }

  var live = List<Finding>()
  for row in @results.all().under(slug) {
    invariant every it in live { @is_live(slug, it) }
    invariant every it: Finding {
      if @is_live(slug, it) { live.has(it) or _rest.rows_left().has((slug, it.id)) }
    }

    ((_, id), found) = (row.key(), row.value())
    if not @is_withdrawn(found.tester, id) {
      live.push(Finding {
        id,
        revision: found.revision,
        verdict: found.verdict,
        platform: found.platform,
      })
    }
  }

  live
}
