// A chain of pages, and what it takes for a machine to be able to follow one.
import ./facts { Effects, Fact }

// A page as it was when it was handed out. One that isn't a goal is there to set up for a later
// one.
pub data Step {
  page: Text,
  revision: Int,
  effects: Effects,
  is_goal: Bool,
  number: Int = 0,  // It's given one as it joins a machine's chain.
}

pub fn numbered(steps: [Step], first: Int) -> List<Step> {
  List.filled_by(steps.size, at => Step { ..steps[at], number: first + at })
}

// Whether a machine that starts with `start` has the fact once these steps have passed. The last
// step that creates or destroys it decides.
pub fn holds_after(start: Set<Fact>, steps: [Step], fact: Fact) -> Bool {
  last = steps.find_last_where(step => step.effects.touches(fact)) else return start.has(fact)
  steps[last].effects.creates.has(fact)
}

// Whether every step has its needs met by the starting machine and the steps before it.
pub fn can_follow(start: Set<Fact>, steps: [Step]) -> Bool {
  every at in 0..steps.size {
    steps[at].effects.needs.all(need => holds_after(start, steps[..at], need))
  }
}
