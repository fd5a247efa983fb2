// Takes in what a volunteer says about a step. blame.stet decides the verdict, and this saves it
// and keeps the rest of the chain good.
part of state

// The next step's outcome is always taken, and no other's is.
pub fn State.take_outcome(
  edit self,
  edit tx: Tx,
  edit machine: Machine,
  number: Int,
  outcome: Outcome,
  take note: Note,
) -> Judgment {
  claim fails == ((old machine).chain.is_empty() or number != (old machine).next_step())
  claim if fails {
    identical(self, old self) and identical(machine, old machine)
  }

  // The verdict.
  claim if succeeds { (old self).is_fair(result, old machine, outcome) }

  // What's saved. The proofs of the stored rules need the last two.
  claim if succeeds { @records(old self, old machine, result) }
  claim @spares_other_platforms(old self, machine.platform)
  claim if (old self).is_consistent() { @is_consistent() }
  claim if (old self).is_backed() and @adds_live_results(old self) { @is_backed() }

  // The machine, and the rest of its chain.
  claim if succeeds { machine.next_step() > number and machine.active_at == tx.now }
  claim if succeeds { follows_outcome(machine, old machine, outcome) }
  claim if succeeds { @is_on_course(machine, old machine, outcome) }

  before = copy machine
  machine.finish_step(number, outcome, tx.now)
  judgment = @judge(before, tx.user_id, outcome)
  @save_result(edit tx, before, judgment, note)
  @reroute_if_needed(edit machine, before.chain[1..], outcome, tx.now)
  judgment
}

// `machine` is as it was when the step began. A step that was skipped leaves no result.
fn State.save_result(
  edit self,
  edit tx: Tx,
  machine: Machine,
  judgment: Judgment,
  take note: Note,
) {
  claim if (old self).is_backed() and @adds_live_results(old self) { @is_backed() }

  verdict = judgment.verdict else return
  (step, id) = (machine.chain[0], tx.new_id())

  // If the page has been deleted, only the result is left to save.
  _ = @pages.update(step.page, page => page.record(step.revision, verdict, id, machine.platform))
  @results.insert((step.page, id), TestResult {
    revision: step.revision,
    verdict,
    note,
    tester: tx.user_id,
    described: machine.described,
    platform: machine.platform,
    earlier_failure: machine.first_failure,
    doubted_setup: judgment.doubted_setup,
    at: tx.now,
  })
}

// `unfinished` is what came after the step. Those steps counted on a pass, and on their own pages.
fn State.reroute_if_needed(
  self,
  edit machine: Machine,
  unfinished: [Step],
  outcome: Outcome,
  now: Moment,
) {
  is_off_course = outcome is not :passed
    or unfinished.any(step => @is_stale(step.page, step.revision, machine.platform))
  if is_off_course and not unfinished.is_empty() {
    detour = planner.reroute(@manual(:on(machine.platform), now), machine, unfinished)
    machine.assign(detour, now)
  }
}

// Whether this is `was` with one more result, which gives this judgment to the page and the
// revision of the machine's next step, and to no other. If there's no verdict, nothing has changed.
spec fn State.records(self, was: State, machine: Machine, judgment: Judgment) -> Bool {
  verdict = judgment.verdict else return identical(self, was)
  (step, platform) = (machine.chain[0], machine.platform)
  is_saved = any id: Text {
    was.results.row((step.page, id)) is none
      and @results.differs_only_at(was.results, (step.page, id))
      and @results.row((step.page, id)) is some(found)
      and (found.revision, found.verdict) == (step.revision, verdict)
      and found.platform == platform
      and found.doubted_setup == judgment.doubted_setup
  }

  is_shown = match (was.pages.row(step.page), @pages.row(step.page)) {
    (some(old_page), some(page)) => page.revision == old_page.revision
      and page.shows(old_page, step.revision, verdict, platform)
      and (verdict is not :passed or page.pooled.last_pass is not none)
    (none, none) => true
    else => false
  }

  is_saved and is_shown and @pages.differs_only_at(was.pages, step.page)
}

// If a page lists platforms, a result from one never keeps it from another, or puts a setup there
// in doubt.
spec fn State.spares_other_platforms(self, was: State, source: Platform?) -> Bool {
  every slug: Text, other: Platform? {
    if was.pages.row(slug) is some(page)
        and not page.platforms.is_empty()
        and source is not none
        and source != other {
      @is_stale(slug, page.revision, other) == was.is_stale(slug, page.revision, other)
    }
  }
}

// The machine's facts follow the outcome, however it's rerouted, and it remembers a failure.
spec fn follows_outcome(machine: Machine, was: Machine, outcome: Outcome) -> Bool {
  has_facts = every fact: Fact {
    Effects { creates, destroys, .. } = was.chain[0].effects
    had = was.facts.has(fact)
    machine.facts.has(fact) == match outcome {
      :passed => creates.has(fact) or (had and not destroys.has(fact))
      :failed => had and not creates.has(fact) and not destroys.has(fact)
      :skipped => had
    }
  }

  has_facts
    and (machine.first_failure is none) == (was.first_failure is none and outcome is not :failed)
}

spec fn State.is_on_course(self, machine: Machine, was: Machine, outcome: Outcome) -> Bool {
  // No page that's left in the chain has been edited, deleted or found broken, or isn't for the
  // machine.
  is_good = every step in machine.chain {
    @is_current(step, machine.platform) and (@copies_page(step) or was.chain.has(step))
  }

  // After a pass, a chain that's still good goes on as it was.
  is_good
    and if outcome is :passed
        and every step in was.chain[1..] { @is_current(step, machine.platform) } {
          machine.chain == was.chain[1..]
        }
}
