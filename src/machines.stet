// A volunteer's machine, and what's known to be true of it.
import json { Json }
import server/store
import ./chains { Step, can_follow, holds_after, numbered }
import ./facts { Fact, Platform, tidy }
import ./sweeps { Sweep }

pub type Name = Text where 1 <= it.size <= 200
pub type Description = List<Fact> where it.size <= 200

// For this long after a volunteer was last heard from, they're expected to finish their chain.
pub const active_for = 24h

pub data Pass { page: Text, revision: Int }

pub type Machine {
  pub readonly name: Name,
  pub readonly platform: Platform? = none,
  pub readonly described: Description,  // What its owner last said it had.
  pub readonly facts: Set<Fact>,        // What it has now.
  pub readonly active_at: Moment,
  pub readonly chain: List<Step> = [],  // The steps that are still to do.
  // The numbers from here up have never been given to a step. No two steps get the same one, so a
  // result that's late or repeated can't be taken for another page's.
  pub readonly fresh_number: Int = 1,
  // The first page to have failed here since the machine was described.
  pub readonly first_failure: Text? = none,
  // The revision of each page that has failed or been skipped here since then.
  pub readonly set_aside: Map<Text, Int> = Map(),
  // The steps that have passed here since then, in order. This is none if it was last described
  // under a release that didn't list them, and its description hasn't been corrected.
  pub readonly passes: List<Pass>? = none,
  pub sweep: Sweep = Sweep {},  // This is blank while it has a chain.
}
  claim can_follow(@facts, @chain)
  claim every step in @chain { step.number < @fresh_number }
  // allow(slow-guard): a chain has at most 24 steps.
  claim every at, step in @chain {
    every earlier in @chain[..at] { earlier.number < step.number }
  }
  claim every method { @fresh_number >= old @fresh_number }
  claim every method {
    every step in @chain { (old @chain).has(step) or step.number >= old @fresh_number }
  }
  claim every method except [describe, finish_step, set_passes] { @passes == old @passes }
  claim every method except [describe] { @platform == old @platform }
  claim every method except [describe] {
    if (old @first_failure) is not none { @first_failure is not none }
  }
  // Its owner may be partway through the next step, so that stays while its needs are met.
  claim every method except [describe, finish_step, assign] {
    if (old @chain).first() is some(next)
        and every need in next.effects.needs { @facts.has(need) } {
      @chain.first() == next
    }
  }

pub Machine is store.Row {
  version = 2

  fn upgrade(take old: MachineV1) -> Machine {
    Machine {
      name: old.name,
      platform: old.platform,
      described: old.described,
      facts: old.facts,
      active_at: old.active_at,
      chain: numbered(old.chain, old.next_step),
      fresh_number: old.next_step + old.chain.size,
      first_failure: old.first_failure,
      set_aside: old.set_aside,
      passes: old.passes,
      sweep: old.sweep,
    }
  }
}

// A machine as it was saved when its steps had no numbers of their own, and were counted from
// `next_step`. That went up by one for each step, so it can't have come near its bound.
type MachineV1 {
  name: Name,
  platform: Platform? = none,
  described: Description,
  facts: Set<Fact>,
  active_at: Moment,
  chain: List<Step> = [],
  next_step: Int = 1,
  first_failure: Text? = none,
  set_aside: Map<Text, Int> = Map(),
  passes: List<Pass>? = none,
  sweep: Sweep = Sweep {},
} where next_step <= 1 << 62
  claim can_follow(@facts, @chain)

pub MachineV1 is store.Row

pub fn Machine.new(
  take name: Name,
  described: Description,
  now: Moment,
  take platform: Platform? = none,
) -> Machine {
  claim result.passes is some(passes) and passes.is_empty()

  Machine { name, platform, described, facts: Set.of(described), active_at: now, passes: some([]) }
}

// The number of the step that a result is expected for next.
pub fn Machine.next_step(self) -> Int { @chain.first()?.number else @fresh_number }

// Starts afresh from its owner's word, as after they've reset or repaired it.
pub fn Machine.describe(
  edit self,
  take name: Name,
  described: Description,
  now: Moment,
  take platform: Platform? = none,
) {
  claim @facts == Set.of(described) and @chain.is_empty() and @first_failure is none
  claim @passes is some(passes) and passes.is_empty()

  self = Machine { ..Machine(name, described, now, platform), fresh_number: @fresh_number }
}

// What an owner may put right without describing the machine again.
pub data Correction { name: Name? = none, add: Description = [], remove: Description = [] }
  where not add.any(fact => remove.has(fact)), "can't both add and remove a fact"

pub Correction is Json { null_is_none = false }

pub data TooManyFacts {}

// Whether this is `was` with just the name and the facts that the correction gives. It keeps as
// much of its chain as it's still ready for, and any other step has a new number.
pub spec fn Machine.is_corrected(self, was: Machine, correction: Correction) -> Bool {
  has_facts = every fact: Fact {
    if correction.add.has(fact) {
      @facts.has(fact) and @described.has(fact)
    } else if correction.remove.has(fact) {
      not @facts.has(fact) and not @described.has(fact)
    } else {
      @facts.has(fact) == was.facts.has(fact) and @described.has(fact) == was.described.has(fact)
    }
  }

  keeps_steps = every size in 0..=was.chain.size {
    if can_follow(@facts, was.chain[..size]) { @chain.first_items(size) == was.chain[..size] }
  }

  has_chain = if can_follow(@facts, was.chain) {
    @chain == was.chain and @fresh_number == was.fresh_number
  } else {
    @fresh_number >= was.fresh_number and every at, step in @chain {
      step.number >= was.fresh_number or @chain[..at + 1] == was.chain.first_items(at + 1)
    }
  }

  has_facts
    and keeps_steps
    and has_chain
    and @name == (correction.name else was.name)
    and (@platform, @first_failure, @active_at) == (was.platform, was.first_failure, was.active_at)
    and @set_aside == was.set_aside
    and (was.passes is none or @passes == was.passes)
}

// The chain is cut short at the first step that the machine is no longer ready for.
pub fn Machine.correct(edit self, correction: Correction) {
  claim if fails { identical(self, old self) } else { @is_corrected(old self, correction) }
  claim if (old @described).size + correction.add.size <= 200 { succeeds }
  claim @chain == (old @chain).first_items(@chain.size)

  Correction { name, add, remove } = correction
  described = tidy(@described.filter(fact => not remove.has(fact)) + add)
  @described = Description.of(described) else fail TooManyFacts {}
  if name is some(given) { @name = given }

  // What a search for work has ruled out holds only for the facts that it started from.
  if remove.any(fact => @facts.has(fact)) or add.any(fact => not @facts.has(fact)) {
    @sweep = Sweep {}
  }

  @facts.retain(fact => not remove.has(fact))
  @facts.extend(add)
  while not can_follow(@facts, @chain) { _ = @chain.pop() }
}

// Gives a machine that has no list of passes the ones that it's taken to have.
pub fn Machine.set_passes(edit self, take passes: List<Pass>) {
  require @passes is none

  claim identical(self, Machine { ..old self, passes: some(old passes) })

  @passes = passes
}

// Adds steps to the end of the chain.
pub fn Machine.extend(edit self, steps: [Step]) {
  claim @chain == old @chain + numbered(steps, old @fresh_number) and @facts == old @facts

  @chain += numbered(steps, @fresh_number)
  @fresh_number += steps.size
  if not can_follow(@facts, @chain) { panic("the planner made a chain that can't be followed") }
}

// Replaces what's left of the chain.
pub fn Machine.assign(edit self, steps: [Step], now: Moment) {
  claim @chain == numbered(steps, old @fresh_number) and @facts == old @facts

  @chain.clear()
  @extend(steps)
  @active_at = now
}

pub fn Machine.mark_active(edit self, now: Moment) {
  claim identical(self, Machine { ..old self, active_at: now })

  @active_at = now
}

// What a volunteer says about a step. `skipped` means that they didn't start it.
pub type Outcome = passed | failed | skipped

pub data NotTheNextStep {}

// Takes in the outcome of the chain's first step. The rest of the chain is kept only after a pass,
// since it counted on one. What the outcome shows about the page is for `State.judge` to say.
pub fn Machine.finish_step(edit self, number: Int, outcome: Outcome, now: Moment) {
  claim fails == ((old @chain).is_empty() or number != (old self).next_step())
  claim if fails { identical(self, old self) } else { @next_step() > number }
  claim if succeeds {
    @chain == if outcome is :passed { (old @chain)[1..] } else { [] }
  }

  claim if succeeds {
    every need in (old @chain)[0].effects.needs { (old @facts).has(need) }
  }

  claim if succeeds {
    (@first_failure is none) == ((old @first_failure) is none and outcome is not :failed)
  }

  // A pass is added to the end of the list, and nothing else is.
  claim if succeeds and (old @passes) is some(earlier) {
    Step { page, revision, .. } = (old @chain)[0]
    @passes == if outcome is :passed { earlier + [Pass { page, revision }] } else { earlier }
  }

  // The machine's facts follow the outcome.
  claim if succeeds {
    every fact: Fact {
      @facts.has(fact) == match outcome {
        :passed => holds_after(old @facts, (old @chain)[..1], fact)
        :failed => (old @facts).has(fact) and not (old @chain)[0].effects.touches(fact)
        :skipped => (old @facts).has(fact)
      }
    }
  }

  if @chain.is_empty() or number != @next_step() { fail NotTheNextStep {} }
  @active_at = now
  step = @chain.remove(0)
  if outcome is :passed {
    step.effects.apply(edit @facts)
    if edit @passes is some(passes) {
      passes.push(Pass { page: step.page, revision: step.revision })
    }

    return
  }

  @chain.clear()
  @set_aside[step.page] = step.revision
  if outcome is :skipped { return }

  step.effects.spoil(edit @facts)
  if @first_failure is none { @first_failure = step.page }
}
