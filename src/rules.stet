// The rules that every change to the stored data follows. Each is checked on every write, and one
// with a `proved require` is also proved for every route. limits.stet has the limits.
part of state

pub State is saved_state.Stored {
  keeps_members = true

  // This runs after every change, whichever route made it. If a rule is broken, nothing is saved.
  fn rules(before: State, after: State, edit tx: Tx) {
    // A new table won't compile until it's listed here.
    State { pages: _, revisions: _, machines: _, results: _, withdrawals: _ } = after
    (member, role) = (tx.user_id, tx.role)

    // Pages. A `proved require` has to be in this function, to be proved of each route.
    var holds =
      tx.keeps_rule("only a writer edits a page", only_writers_edit_pages(before, after, role))
    proved require holds

    holds = tx.keeps_rule("an edit outdates a page's passes", edits_outdate_passes(before, after))
    proved require holds

    holds = tx.keeps_rule(
      "a page is blamed only by its tester, on a machine where nothing had failed",
      only_clean_machines_blame(before, after, member),
    )
    proved require holds

    holds = tx.keeps_rule(
      "a page passes or fails only by a new result",
      statuses_follow_results(before, after),
    )
    proved require holds

    holds = tx.keeps_rule(
      "only a writer clears a failure",
      only_writers_clear_failures(before, after, role),
    )
    proved require holds

    // Revisions, results and withdrawals.
    holds = tx.keeps_rule("a revision never changes", revisions_never_change(before, after))
    proved require holds

    holds = tx.keeps_rule(
      "a result is for its tester's next step, and uses it up",
      results_finish_steps(before, after, member),
    )
    proved require holds

    holds = tx.keeps_rule("a result never changes", results_never_change(before, after))
    proved require holds

    holds = tx.keeps_rule(
      "only an admin withdraws results, and that's final",
      only_admins_withdraw(before, after, role),
    )
    proved require holds

    // New ids sort after all earlier ones, which a proof doesn't know. So this is only checked.
    are_results_live = new_results_are_live(before, after)
    tx.guard_rule("a new result isn't withdrawn already", are_results_live)
    if not tx.skips_proof {
      proved require if before.is_backed() and are_results_live { after.is_backed() }
    }

    // Machines and their chains.
    holds = tx.keeps_rule(
      "only its owner changes a machine",
      only_owners_change_machines(before, after, member),
    )
    proved require holds

    holds = tx.keeps_rule(
      "a chain changes only to current, working pages",
      chains_avoid_failures(before, after),
    )
    proved require holds

    holds = tx.keeps_rule(
      "a step's number is never used for another",
      step_numbers_stay_unique(before, after),
    )
    proved require holds

    // A step is copied from its page's row, so this proof needs that row to match its revision.
    do_steps_match = steps_match_revisions(before, after)
    tx.guard_rule("a step declares what its revision does", do_steps_match)
    if not tx.skips_proof {
      proved require if before.is_consistent() { after.is_consistent() }
      proved require if before.is_consistent() { do_steps_match }
    }

    check_limits(before, after, edit tx)
  }
}

fn only_writers_edit_pages(before: State, after: State, role: Int) -> Bool {
  role >= Role.writer.rank or after.pages.all_changes(before.pages, (_, was, now) => {
    (was, now) is (some(old_page), some(page)) and page.differs_only_in_results(old_page)
  })
}

// A page's words and declarations change only by a new revision, which nobody has passed or failed.
fn edits_outdate_passes(before: State, after: State) -> Bool {
  are_in_use = after.revisions.all_changes(before.revisions, ((slug, number), _, _) => {
    after.pages.read(slug, page => page.revision) == number
  })

  are_in_use and after.pages.all_changes(before.pages, (slug, was, now) => {
    page = now else return true
    if was is some(old_page) and old_page.revision >= page.revision {
      return old_page.revision == page.revision
        and old_page.title == page.title
        and old_page.effects == page.effects
    }

    key = (slug, page.revision)
    not before.revisions.has(key)
      and after.revisions.read(key, it => it.title == page.title and it.effects == page.effects)
        == true
      and page.pooled.last_pass == was?.pooled.last_pass
      and page.is_as_edited()
  })
}

// A page gains a failure only if it's the next step on one of the tester's machines, which is on
// that platform and has had no failure.
fn only_clean_machines_blame(before: State, after: State, tester: Str) -> Bool {
  after.pages.all_changes(before.pages, (slug, was, now) => {
    page = now else return true
    page.failures.all((platform, _) => {
      has_failure(was, platform) or before.machines.all().under(tester).values().any(machine => {
        machine.first_failure is none
          and machine.platform == platform
          and machine.chain.first() is some(step)
          and (step.page, step.revision) == (slug, page.revision)
      })
    })
  })
}

// This tests `last_pass`, since a pass also has to be earned while a failure or an edit hides it.
fn statuses_follow_results(before: State, after: State) -> Bool {
  is_withdrawal = not after.withdrawals.all_changes(before.withdrawals, (_, _, _) => false)
  after.pages.all_changes(before.pages, (slug, was, now) => {
    page = now else return true
    (old_pass, last_pass) = (was?.pooled.last_pass, page.pooled.last_pass)
    pooled_pass_has_result = last_pass == old_pass
      or (is_withdrawal and loses_pass(old_pass, last_pass))
      or adds_result(before, after, slug, it => it.verdict is :passed and it.revision == last_pass)

    // A withdrawal or a new listing counts a platform's earlier results. `is_backed` covers those.
    platform_passes_have_results = is_withdrawal or page.platforms.all((name, standing) => {
      old_standing = was?.platforms.get(name) else return true
      standing.last_pass == old_standing.last_pass or adds_result(before, after, slug, it => {
        it.verdict is :passed and it.revision == standing.last_pass and it.platform == name
      })
    })

    failures_have_results = page.failures.all((platform, _) => {
      has_failure(was, platform) or adds_result(before, after, slug, it => {
        (it.revision, it.verdict) == (page.revision, :failed) and it.platform == platform
      })
    })

    pooled_pass_has_result and platform_passes_have_results and failures_have_results
  })
}

fn only_writers_clear_failures(before: State, after: State, role: Int) -> Bool {
  role >= Role.writer.rank or after.pages.all_changes(before.pages, (_, was, now) => {
    old_page = was else return true
    old_page.failures.all((platform, _) => has_failure(now, platform))
  })
}

fn has_failure(page: Page?, platform: Platform?) -> Bool { page?.failures.has(platform) == true }

fn loses_pass(was: Int?, now: Int?) -> Bool {
  remaining = now else return true
  was is some(newest) and remaining < newest
}

// `not all_changes(… not …)` asks whether any changed row matches, without reading the others.
fn adds_result(before: State, after: State, slug: Str, test: fn(TestResult) -> Bool) -> Bool {
  not after.results.all_changes(before.results, ((page, _), _, now) => {
    not (page == slug and now is some(found) and test(found))
  })
}

fn revisions_never_change(before: State, after: State) -> Bool {
  after.revisions.all_old_rows(before.revisions, _ => false)
}

// A change saves at most one result, and moves one of the tester's machines past that step.
fn results_finish_steps(before: State, after: State, tester: Str) -> Bool {
  after.results.size() <= before.results.size() + 1
    and after.results.all_changes(before.results, ((slug, _), _, now) => {
      found = now else return true
      found.tester == tester
        and not after.machines.all_changes(before.machines, (_, was, moved) => {
          not ((was, moved) is (some(old_machine), some(machine))
            and is_outcome_of_step(slug, found, old_machine, machine))
        })
    })
}

fn is_outcome_of_step(slug: Str, found: TestResult, was: Machine, now: Machine) -> Bool {
  step = was.chain.first() else return false
  is_clean = was.first_failure is none and found.doubted_setup.is_empty()
  (step.page, step.revision) == (slug, found.revision)
    and found.platform == was.platform
    and now.next_step() > step.number
    and match found.verdict {
      :passed => true
      :failed => is_clean and now.first_failure is not none
      :inconclusive => not is_clean and now.first_failure is not none
    }
}

fn results_never_change(before: State, after: State) -> Bool {
  after.results.all_old_rows(before.results, _ => false)
}

// A withdrawal is never removed, or moved back to an earlier result.
fn only_admins_withdraw(before: State, after: State, role: Int) -> Bool {
  after.withdrawals.all_changes(before.withdrawals, (_, was, now) => {
    role >= Role.admin.rank and now is some(last) and last >= (was else "")
  })
}

fn new_results_are_live(before: State, after: State) -> Bool {
  after.results.all_changes(before.results, ((_, id), _, now) => {
    found = now else return true
    not after.is_withdrawn(found.tester, id)
  })
}

fn only_owners_change_machines(before: State, after: State, member: Str) -> Bool {
  after.machines.all_changes(before.machines, ((owner, _), _, _) => owner == member)
}

// Until a chain moves on, it may keep the steps that it had, since its owner may be partway through
// a page.
fn chains_avoid_failures(before: State, after: State) -> Bool {
  after.machines.all_changes(before.machines, (_, was, now) => {
    machine = now else return true
    machine.chain.all(step => {
      is_kept = was is some(old_machine)
        and old_machine.next_step() == machine.next_step()
        and old_machine.platform == machine.platform
        and old_machine.chain.has(step)

      is_kept
        or after.pages.read(
          step.page,
          page => page.revision == step.revision and page.works_on(machine.platform),
        ) == true
    })
  })
}

// Each step is either as it was, or has a number that none has had.
fn step_numbers_stay_unique(before: State, after: State) -> Bool {
  after.machines.all_changes(before.machines, (_, was, now) => {
    (old_machine, machine) = (was else return true, now else return true)
    first_unused = old_machine.fresh_number
    machine.fresh_number >= first_unused
      and machine.chain.all(step => old_machine.chain.has(step) or step.number >= first_unused)
  })
}

fn steps_match_revisions(before: State, after: State) -> Bool {
  after.machines.all_changes(before.machines, (_, _, now) => {
    machine = now else return true
    machine.chain.all(step => {
      after.revisions.read((step.page, step.revision), it => it.effects == step.effects) == true
    })
  })
}

// Every page, and every step of every chain, has the needs, creates and destroys of the revision
// that it names. So a chain that can be followed can be followed as the volunteer reads it.
spec fn State.is_consistent(self) -> Bool {
  pages_match = every slug: Text {
    if @pages.row(slug) is some(page) { @declares(slug, page.revision, page.effects) }
  }

  pages_match and every key: (Text, Text) {
    if @machines.row(key) is some(machine) {
      every step in machine.chain { @declares(step.page, step.revision, step.effects) }
    }
  }
}

spec fn State.declares(self, slug: Text, revision: Int, effects: Effects) -> Bool {
  @revisions.row((slug, revision))?.effects == effects
}

pub proof fn new_state_is_consistent() { claim State {}.is_consistent() }

// Every page's last pass on each of its platforms is a result from there that isn't withdrawn.
spec fn State.is_backed(self) -> Bool {
  every slug: Text {
    if @pages.row(slug) is some(page) {
      every name, standing in page.platforms {
        if standing.last_pass is some(revision) { @has_pass(slug, revision, name) }
      }
    }
  }
}

spec fn State.adds_live_results(self, was: State) -> Bool {
  every key: (Text, Text) {
    if was.results.row(key) is none and @results.row(key) is some(found) {
      not @is_withdrawn(found.tester, key.1)
    }
  }
}

spec fn State.has_pass(self, slug: Text, revision: Int, name: Platform) -> Bool {
  any id: Text {
    @results.row((slug, id)) is some(found)
      and (found.revision, found.verdict) == (revision, :passed)
      and found.platform == name
      and not @is_withdrawn(found.tester, id)
  }
}

// That's true of a new store, and of one from before pages had lists.
pub proof fn state_without_lists_is_backed(state: State) {
  require every slug: Text {
    if state.pages.row(slug) is some(page) { page.platforms.is_empty() }
  }

  claim state.is_backed()
}

pub proof fn passed_only_where_it_passed(state: State, slug: Text, name: Platform) {
  require state.is_backed()

  claim if state.pages.row(slug) is some(page)
      and not page.platforms.is_empty()
      and page.status_on(name) == :passed {
    state.has_pass(slug, page.revision, name)
  }
}
