// These tests break each rule in `State.rules` on purpose. The routes never do, so nothing else
// would notice if a rule were weakened or removed.
import ./chains { Step }
import ./facts { Effects }

const now = Moment.epoch()
const content = Revision { title: "Install", text: "Run it.", effects: Effects {} }

// Returns whether the rules let Ann, who has this role, make the edit. There's one page.
fn is_allowed(role: Role, make_edit: fn(edit State)) -> Bool {
  is_allowed_after(one_page(), role, make_edit)
}

fn one_page() -> State {
  var state = State {}
  state.publish("install", content, now)
  state
}

fn is_allowed_after(before: State, role: Role, make_edit: fn(edit State)) -> Bool {
  var after = copy before, tx = saved_state.fake_tx("ann", now, role: role.rank)
  make_edit(edit after)
  saved_state.run_rules(before, after, edit tx)
  tx.broken_rule is none
}

test "only a writer edits a page" {
  role = each(Role.all)
  expect is_allowed(role, state => state.publish("backup", content, now))
    == (role is not :volunteer)
  expect is_allowed(role, state => _ = state.pages.update("install", page => page.views = 9))
    == (role is not :volunteer)
  expect is_allowed(role, state => state.pages.remove("install")) == (role is not :volunteer)
}

test "a revision never changes" {
  reworded = Revision { ..content, text: "Walk it." }
  expect is_allowed(:writer, state => state.publish("install", reworded, now))
  expect not is_allowed(:writer, state => state.revisions.put(("install", 1), reworded))
  expect not is_allowed(:writer, state => state.revisions.remove(("install", 1)))
}

type BadEdit =
  | words_only
  | page_only
  | same_number
  | other_declarations
  | carried_pass
  | forgotten_pass

test "an edit outdates a page's passes" {
  var before = one_page()
  _ = before.pages.update("install", page => page.record(1, :passed))
  edited = Revision { ..content, effects: Effects { needs: ["linux"] } }
  expect is_allowed_after(before, :writer, state => state.publish("install", edited, now))

  expect not is_allowed_after(before, :writer, state => match each(BadEdit.all) {
    :words_only => state.revisions.put(("install", 2), edited)
    :page_only => _ = state.pages.update("install", page => page.revise(edited, now))
    :same_number => state.pages.put("install", Page(1, edited, now))
    :other_declarations => {
      state.revisions.put(("install", 2), edited)
      _ = state.pages.update("install", page => page.revise(content, now))
    }
    :carried_pass => {
      state.publish("install", edited, now)
      _ = state.pages.update("install", page => page.record(2, :passed))
    }
    :forgotten_pass => {
      state.pages.remove("install")
      state.publish("install", edited, now)
    }
  })
}

test "a page can't go back to an earlier revision, even after it's deleted" {
  var before = one_page()
  before.publish("install", Revision { ..content, text: "Walk it." }, now)
  if each(false, true) { before.pages.remove("install") }
  expect not is_allowed_after(
    before,
    :writer,
    state => state.pages.put("install", Page(1, content, now)),
  )
}

test "there are at most 5,000 pages" {
  expect is_allowed(:writer, state => for i in 1..5_000 { state.publish("p{i}", content, now) })
  expect not is_allowed(:writer, state => for i in 0..5_000 { state.publish("p{i}", content, now) })
}

fn add_machine(edit state: State, owner: Str, number: Int) {
  state.machines.put((owner, "{number}"), Machine("laptop", [], now))
}

test "only its owner changes a machine" {
  expect is_allowed(:volunteer, state => add_machine(edit state, "ann", 1))
  expect not is_allowed(:admin, state => add_machine(edit state, "bo", 1))
}

test "a member has at most 50 machines" {
  expect is_allowed(:volunteer, state => for i in 0..50 { add_machine(edit state, "ann", i) })
  expect not is_allowed(:volunteer, state => for i in 0..51 { add_machine(edit state, "ann", i) })
}

test "a removed member's machines are deleted, and nobody else's are" {
  var state = State {}, tx = saved_state.fake_tx("ann", now)
  for owner in ["ann", "bo"] { add_machine(edit state, owner, 0) }
  state.remove_member(edit tx, "ann")
  expect state.machines.all().keys() == [("bo", "0")]
}

test "a page is blamed only by its tester, on a machine where nothing had failed" {
  (owner, has_failed) = (each("ann", "bo"), each(false, true))
  var before = one_page(), machine = Machine("laptop", [], now)
  if has_failed {
    machine.assign([Step { page: "other", revision: 1, effects: Effects {}, is_goal: true }], now)
    _ = machine.finish_step(1, :failed, now)
  }

  before.find_work(edit machine, now)
  before.machines.put((owner, "1"), machine)
  may_blame = is_allowed_after(before, :volunteer, state => {
    _ = state.pages.update("install", page => page.record(1, :failed))
  })

  expect may_blame == (owner == "ann" and not has_failed)
}

fn add_results(edit state: State, count: Int, at: Moment) {
  found = TestResult {
    revision: 1,
    verdict: :passed,
    note: "",
    tester: "ann",
    described: [],
    earlier_failure: none,
    at,
  }

  for i in 0..count { state.results.put(("install", "{at} {i}"), found) }
}

test "results never change, and a member sends at most 2,000 a day" {
  var before = one_page()
  add_results(edit before, 5, now - 25h)
  expect not is_allowed_after(before, :admin, state => state.results.clear())
  expect is_allowed_after(before, :volunteer, state => add_results(edit state, 2_000, now))
  expect not is_allowed_after(before, :volunteer, state => add_results(edit state, 2_001, now))
}
