import ./facts { Effects }

const now = Moment.epoch()

fn step(page: Str, take effects: Effects = Effects {}) -> Step {
  Step { page, revision: 1, effects, is_goal: true }
}

test "the machine's facts follow each outcome" {
  (outcome, facts_after, steps_left) = each(
    (Outcome.passed, "config linux v2", 1),
    (Outcome.failed, "linux", 0),
    (Outcome.skipped, "config linux v1", 0),
  )

  var machine = Machine("laptop", ["config", "linux", "v1"], now)
  upgrade = Effects { needs: ["linux", "v1"], creates: ["config", "v2"], destroys: ["v1"] }
  machine.assign([step("upgrade", upgrade), step("use", Effects { needs: ["v2"] })], now)
  machine.finish_step(1, outcome, now)
  expect machine.facts.keys().sorted().join(" ") == facts_after and machine.chain.size == steps_left
}

test "a step that's out of turn, repeated or from an abandoned chain is refused" {
  var machine = Machine("laptop", [], now)
  machine.assign([step("a"), step("b"), step("c")], now)
  expect machine.finish_step(2, :passed, now) fails NotTheNextStep {}
  machine.finish_step(1, :passed, now)
  expect machine.next_step() == 2
  machine.describe("laptop", [], now)
  machine.assign([step("d")], now)
  expect machine.finish_step(each(1, 2, 3), :passed, now) fails NotTheNextStep {}
}

// Returns the machine as a release that didn't list its passes would have saved it.
pub fn without_passes(machine: Machine) -> Machine { Machine { ..machine, passes: none } }

test "a machine that was saved before steps had numbers keeps them" {
  saved = MachineV1 {
    name: "laptop",
    described: [],
    facts: Set(),
    active_at: now,
    chain: [step("a"), step("b")],
    next_step: 7,
  }

  var machine = Machine.upgrade(saved)
  machine.extend([step("c")])
  expect machine.chain.map(it => (it.number, it.page)) == [(7, "a"), (8, "b"), (9, "c")]
}
