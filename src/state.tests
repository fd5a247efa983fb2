// These tests break each rule in `State.rules` on purpose. The routes never do, so nothing else
// would notice if a rule were weakened or removed.
import ./chains { Step }
import ./facts { Effects }

const now = Moment.epoch()
const content = Revision { title: "Install", text: "Run it.", effects: Effects {} }

// Returns whether the rules let Ann, who has this role, make the edit. There's one page.
fn is_allowed(role: Role, make_edit: fn(edit State)) -> Bool {
  is_allowed_after(one_page(), role, make_edit)
}

fn one_page() -> State {
  var state = State {}
  state.publish("install", content, now)
  state
}

fn is_allowed_after(before: State, role: Role, make_edit: fn(edit State)) -> Bool {
  refusal(before, role, make_edit) is none
}

// The first rule that the edit breaks. Where rules overlap, a test names the one that it's about.
fn refusal(before: State, role: Role, make_edit: fn(edit State)) -> Text? {
  var after = copy before, tx = saved_state.fake_tx("ann", now, role: role.rank)
  make_edit(edit after)
  saved_state.run_rules(before, after, edit tx)
  tx.broken_rule.map(broken => "{broken.text()}")
}

test "only a writer edits a page" {
  role = each(Role.all)
  expect is_allowed(role, state => state.publish("backup", content, now))
    == (role is not :volunteer)
  expect is_allowed(role, state => _ = state.pages.update("install", page => page.views = 9))
    == (role is not :volunteer)
  expect is_allowed(role, state => state.set_platforms("install", ["mac"]))
    == (role is not :volunteer)
  expect is_allowed(role, state => state.pages.remove("install")) == (role is not :volunteer)
}

test "a revision never changes" {
  reworded = Revision { ..content, text: "Walk it." }
  expect is_allowed(:writer, state => state.publish("install", reworded, now))
  expect not is_allowed(:writer, state => state.revisions.put(("install", 1), reworded))
  expect not is_allowed(:writer, state => state.revisions.remove(("install", 1)))
}

type BadEdit =
  | words_only
  | page_only
  | same_number
  | other_declarations
  | carried_pass
  | forgotten_pass

test "an edit outdates a page's passes" {
  var before = one_page()
  mark(edit before, :passed)
  edited = Revision { ..content, effects: Effects { needs: ["linux"] } }
  expect is_allowed_after(before, :writer, state => state.publish("install", edited, now))

  broken = refusal(before, :writer, state => match each(BadEdit.all) {
    :words_only => state.revisions.put(("install", 2), edited)
    :page_only => _ = state.pages.update("install", page => page.revise(edited, now))
    :same_number => state.pages.put("install", Page(1, edited, now))
    :other_declarations => {
      state.revisions.put(("install", 2), edited)
      _ = state.pages.update("install", page => page.revise(content, now))
    }
    :carried_pass => {
      state.publish("install", edited, now)
      _ = state.pages.update("install", page => page.record(2, :passed, "0"))
    }
    :forgotten_pass => {
      state.pages.remove("install")
      state.publish("install", edited, now)
    }
  })

  expect broken == "an edit outdates a page's passes"
}

test "a page can't go back to an earlier revision, even after it's deleted" {
  var before = one_page()
  before.publish("install", Revision { ..content, text: "Walk it." }, now)
  if each(false, true) { before.pages.remove("install") }
  expect not is_allowed_after(
    before,
    :writer,
    state => state.pages.put("install", Page(1, content, now)),
  )
}

test "there are at most 5,000 pages" {
  expect is_allowed(:writer, state => for i in 1..5_000 { state.publish("p{i}", content, now) })
  expect not is_allowed(:writer, state => for i in 0..5_000 { state.publish("p{i}", content, now) })
}

fn add_machine(edit state: State, owner: Str, number: Int) {
  state.machines.put((owner, "{number}"), Machine("laptop", [], now))
}

test "only its owner changes a machine" {
  expect is_allowed(:volunteer, state => add_machine(edit state, "ann", 1))
  expect not is_allowed(:admin, state => add_machine(edit state, "bo", 1))
}

test "a member has at most 50 machines" {
  expect is_allowed(:volunteer, state => for i in 0..50 { add_machine(edit state, "ann", i) })
  expect not is_allowed(:volunteer, state => for i in 0..51 { add_machine(edit state, "ann", i) })
}

test "a removed member's machines are deleted, and nobody else's are" {
  var state = State {}, tx = saved_state.fake_tx("ann", now)
  for owner in ["ann", "bo"] { add_machine(edit state, owner, 0) }
  state.remove_member(edit tx, "ann")
  expect state.machines.all().keys() == [("bo", "0")]
}

// There's one page, and it's the next step on one machine, whose id is "1".
fn handed_out(owner: Str = "ann", has_failed: Bool = false) -> State {
  var state = one_page(), machine = Machine("laptop", [], now)
  if has_failed {
    machine.assign([Step { page: "other", revision: 1, effects: Effects {}, is_goal: true }], now)
    machine.finish_step(1, :failed, now)
  }

  state.find_work(edit machine, now)
  state.machines.put((owner, "1"), machine)
  state
}

// Does what the route does with Ann's outcome.
fn report(edit state: State, outcome: Outcome) {
  var tx = saved_state.fake_tx("ann", now)
  var machine = state.machines.get(("ann", "1")) else panic("Ann has no machine")
  _ = state.take_outcome(edit tx, edit machine, machine.next_step(), outcome, "")
  state.machines.put(("ann", "1"), machine)
}

fn mark(edit state: State, verdict: Verdict, platform: Platform? = none) {
  _ = state.pages.update("install", page => page.record(1, verdict, "0", platform))
}

test "a tester may report any outcome" {
  before = handed_out(has_failed: each(false, true))
  expect is_allowed_after(before, :volunteer, state => report(edit state, each(Outcome.all)))
}

test "a page is blamed only by its tester, on a machine where nothing had failed" {
  (owner, has_failed) = (each("ann", "bo"), each(false, true))
  broken = refusal(handed_out(owner, has_failed), :volunteer, state => {
    if owner == "ann" { report(edit state, :failed) }
    mark(edit state, :failed)
  })

  if owner == "ann" and not has_failed {
    expect broken is none
  } else {
    expect broken == "a page is blamed only by its tester, on a machine where nothing had failed"
  }
}

test "a page passes or fails only by a new result" {
  (verdict, other_outcome) =
    each((Verdict.passed, Outcome.failed), (Verdict.failed, Outcome.passed))
  broken = refusal(handed_out(), each(Role.all), state => {
    report(edit state, each(Outcome.skipped, other_outcome))
    mark(edit state, verdict)
  })

  expect broken == "a page passes or fails only by a new result"
}

test "a pass of an earlier revision or another page doesn't count for this one" {
  var before = handed_out()
  (slug, revision) = each(("install", 2), ("backup", 1))
  before.publish(slug, Revision { ..content, text: "Walk it." }, now)
  broken = refusal(before, :volunteer, state => {
    report(edit state, :passed)
    _ = state.pages.update(slug, page => page.record(revision, :passed, "0"))
  })

  expect broken == "a page passes or fails only by a new result"
}

test "a pass on one platform doesn't count for another" {
  var before = one_page(), machine = Machine("laptop", [], now, "linux")
  before.set_platforms("install", ["linux", "mac"])
  before.find_work(edit machine, now)
  before.machines.put(("ann", "1"), machine)
  expect is_allowed_after(before, :volunteer, state => report(edit state, :passed))
  expect refusal(before, :volunteer, state => {
    report(edit state, :passed)
    mark(edit state, :passed, "mac")
  }) == "a page passes or fails only by a new result"
}

test "only a writer clears a failure" {
  var before = one_page()
  mark(edit before, :failed)
  role = each(Role.all)
  broken = refusal(before, role, state => {
    _ = state.pages.update("install", page => page.dismiss_failure())
  })

  expect broken == if role is :volunteer { some("only a writer clears a failure") } else { none }
}

test "a failure counts only for the platform that it came from, and a volunteer can't clear it" {
  var before = handed_out()
  expect refusal(before, :volunteer, state => {
    report(edit state, :failed)
    mark(edit state, :failed, "mac")
  }) == "a page is blamed only by its tester, on a machine where nothing had failed"

  // She has the page on a Mac too, but that's not where she failed it.
  var mac = Machine("desktop", [], now, "mac")
  before.find_work(edit mac, now)
  before.machines.put(("ann", "2"), mac)
  expect refusal(before, :volunteer, state => {
    report(edit state, :failed)
    mark(edit state, :failed, "mac")
  }) == "a page passes or fails only by a new result"

  mark(edit before, :failed, "linux")
  mark(edit before, :failed, "mac")
  expect refusal(before, :volunteer, state => {
    _ = state.pages.update("install", page => page.dismiss_failure("mac"))
  }) == "only a writer clears a failure"
}

const a_pass = TestResult {
  revision: 1,
  verdict: :passed,
  note: "",
  tester: "ann",
  described: [],
  earlier_failure: none,
  at: now,
}

const result_rule = "a result is for its tester's next step, and uses it up"

// Moves Ann's machine past its step, and saves these results for it.
fn finish_with(edit state: State, outcome: Outcome, saved: [(Text, TestResult)]) {
  _ = state.machines.update(("ann", "1"), it => it.finish_step(it.next_step(), outcome, now))
  for at, (slug, found) in saved { state.results.put((slug, "{at}"), found) }
}

test "a result is for its tester's next step, and uses it up" {
  before = handed_out()
  good: (Text, TestResult) = ("install", a_pass)
  expect is_allowed_after(before, :volunteer, state => finish_with(edit state, :passed, [good]))
  expect refusal(before, :admin, state => state.results.put(("install", "0"), a_pass))
    == result_rule

  saved = each<List<(Text, TestResult)>>(
    [good, good],
    [("backup", a_pass)],
    [("install", TestResult { ..a_pass, revision: 2 })],
    [("install", TestResult { ..a_pass, tester: "bo" })],
    [("install", TestResult { ..a_pass, platform: "mac" })],
  )
  expect refusal(before, :admin, state => finish_with(edit state, :passed, saved)) == result_rule
}

test "a result is a failure only if it's the machine's first, and the machine remembers it" {
  (has_failed, outcome, verdict) = each(
    (true, Outcome.failed, Verdict.failed),
    (false, Outcome.failed, Verdict.inconclusive),
    (false, Outcome.skipped, Verdict.failed),
  )

  broken = refusal(handed_out(has_failed: has_failed), :volunteer, state => {
    finish_with(edit state, outcome, [("install", TestResult { ..a_pass, verdict })])
  })

  expect broken == result_rule
}

test "a result isn't a failure if it doubts its setup" {
  verdict = each(Verdict.failed, Verdict.inconclusive)
  found = TestResult { ..a_pass, verdict, doubted_setup: ["other"] }
  broken = refusal(handed_out(), :volunteer, state => {
    finish_with(edit state, :failed, [("install", found)])
  })

  expect broken == if verdict is :failed { some(result_rule) } else { none }
}

fn add_results(edit state: State, count: Int, at: Moment) {
  for i in 0..count {
    state.results.put(("install", "{at} {i}"), TestResult { ..a_pass, at })
  }
}

test "results never change, and a member sends at most 2,000 a day" {
  var before = handed_out()
  add_results(edit before, 5, now - 25h)
  expect refusal(before, :admin, state => state.results.clear()) == "a result never changes"
  add_results(edit before, 1_999, now)
  expect is_allowed_after(before, :volunteer, state => report(edit state, :passed))
  add_results(edit before, 2_000, now)
  expect refusal(before, :volunteer, state => report(edit state, :passed))
    == "You have sent too many results today."
}

test "only an admin withdraws results, and that's final" {
  var before = handed_out()
  report(edit before, each(Outcome.passed, Outcome.failed))
  role = each(Role.all)
  expect is_allowed_after(before, role, state => _ = state.withdraw("ann")) == (role is :admin)

  rule = "only an admin withdraws results, and that's final"
  expect refusal(before, :writer, state => state.withdrawals.put("ann", "z")) == rule
  _ = before.withdraw("ann")
  expect refusal(before, :admin, state => state.withdrawals.put("ann", "")) == rule
  expect refusal(before, :admin, state => state.withdrawals.remove("ann")) == rule
}

test "a new result isn't withdrawn already" {
  var before = handed_out()
  before.withdrawals.put("ann", "z")
  expect refusal(before, :volunteer, state => report(edit state, :passed))
    == "a new result isn't withdrawn already"
}

test "a page loses its pass only in a withdrawal, and gains nothing by one" {
  var before = handed_out()
  rule = "a page passes or fails only by a new result"
  expect refusal(before, :admin, state => {
    state.withdrawals.put("bo", "z")
    mark(edit state, :passed)
  }) == rule

  report(edit before, :passed)
  expect refusal(before, :admin, state => _ = state.pages.update("install", it => it.recount([])))
    == rule
}

const install = Step { page: "install", revision: 1, effects: Effects {}, is_goal: true }

fn hand_out(edit state: State, take steps: List<Step>) {
  var machine = state.machines.get(("ann", "1")) else Machine("laptop", [], now)
  machine.assign(steps, now)
  state.machines.put(("ann", "1"), machine)
}

type Mishap = broken | edited | deleted | listed_elsewhere

fn befall(edit state: State, mishap: Mishap) {
  match mishap {
    :broken => mark(edit state, :failed)
    :edited => state.publish("install", Revision { ..content, text: "Walk it." }, now)
    :deleted => state.pages.remove("install")
    :listed_elsewhere => state.set_platforms("install", ["mac"])
  }
}

test "a chain changes only to current, working pages" {
  var before = one_page()
  expect is_allowed_after(before, :volunteer, state => hand_out(edit state, [install]))
  hand_out(edit before, [install, install])
  befall(edit before, each(Mishap.all))

  rule = "a chain changes only to current, working pages"
  expect refusal(before, :volunteer, state => hand_out(edit state, [install, install])) == rule
  expect refusal(before, :volunteer, state => finish_with(edit state, :passed, [])) == rule
  expect is_allowed_after(before, :volunteer, state => report(edit state, each(Outcome.all)))
  expect is_allowed_after(before, :volunteer, state => {
    _ = state.machines.update(("ann", "1"), machine => machine.mark_active(now + 1h))
  })
}

test "a step that's added behind a stale one has to be current" {
  var before = handed_out()
  before.publish("other", content, now)
  befall(edit before, each(Mishap.all))
  added = each(install, Step { ..install, page: "other" })
  expect refusal(before, :volunteer, state => {
    _ = state.machines.update(("ann", "1"), machine => machine.extend([added]))
  }) == if added == install { some("a chain changes only to current, working pages") } else { none }
}

test "a step's number is never used for another" {
  var before = handed_out()
  if each(false, true) { report(edit before, :passed) }
  expect refusal(before, :volunteer, state => add_machine(edit state, "ann", 1))
    == "a step's number is never used for another"
}

test "a step declares what its revision does" {
  effects = each(Effects { creates: ["app"] }, Effects { destroys: ["app"] })
  broken =
    refusal(one_page(), :volunteer, state => hand_out(edit state, [Step { ..install, effects }]))
  expect broken == "a step declares what its revision does"

  var before = State {}
  before.publish("install", Revision { ..content, effects: Effects { needs: ["linux"] } }, now)
  expect refusal(before, :volunteer, state => hand_out(edit state, [install])) == broken
}

fn fail_at(edit machine: Machine, page: Str) -> Verdict? {
  var state = State {}, tx = saved_state.fake_tx("ann", now)
  machine.assign([Step { ..install, page }], now)
  state.take_outcome(edit tx, edit machine, machine.next_step(), :failed, "").verdict
}

test "only the first failure since the machine was described is blamed on its page" {
  var machine = Machine("laptop", [], now)
  expect fail_at(edit machine, "a") == :failed
  expect fail_at(edit machine, "b") == :inconclusive
  machine.describe("laptop", [], now)
  expect fail_at(edit machine, "b") == :failed
}

test "a machine from before setups were tracked is judged by its owner's passes" {
  var state = State {}, tx = saved_state.fake_tx("ann", now)
  install_app = Revision { ..content, effects: Effects { creates: ["app"] } }
  state.publish("install", install_app, now)
  state.publish("use", Revision { ..content, effects: Effects { needs: ["app"] } }, now)

  // She passes `install` on one machine, and may go on to use one that came with the app.
  var machine = machines.without_passes(Machine("laptop", [], now))
  state.find_work(edit machine, now)
  _ = state.take_outcome(edit tx, edit machine, 1, :passed, "")
  (is_other, is_edited) = (each(false, true), each(false, true))
  if is_other {
    machine = machines.without_passes(Machine("desktop", ["app"], now))
    state.find_work(edit machine, now)
  }

  // A correction neither loses her pass nor credits the other machine with it.
  correction = each(Correction {}, Correction { add: ["docker"] })
  state.take_correction("ann", edit machine, correction, now)

  if is_edited {
    state.publish("install", Revision { ..install_app, text: "Walk it." }, now)
  }

  judgment = state.take_outcome(edit tx, edit machine, machine.next_step(), :failed, "")
  expect judgment
    == if is_edited and not is_other {
      Judgment { verdict: :inconclusive, doubted_setup: ["install"] }
    } else {
      Judgment { verdict: :failed }
    }
}

test "a machine from before setups were tracked isn't credited with a pass on a platform" {
  var state = one_page()
  state.results.put(("install", "0"), TestResult { ..a_pass, platform: "mac" })
  expect state.passes_on(machines.without_passes(Machine("laptop", [], now)), "ann").is_empty()
}
