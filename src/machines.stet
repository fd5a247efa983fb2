// A volunteer's machine, and what's known to be true of it.
import server/store
import ./facts { Fact }

pub type Name = Text where 1 <= it.size <= 200
pub type Description = List<Fact> where it.size <= 200

pub type Machine {
  pub readonly name: Name,
  pub readonly described: Description,  // What its owner last said it had.
  pub readonly facts: Set<Text>,        // What it has now.
  pub readonly active_at: Moment,
}

pub Machine is store.Row

pub fn Machine.new(take name: Name, described: Description, now: Moment) -> Machine {
  Machine { name, described, facts: Set.of(described), active_at: now }
}

// Starts afresh from its owner's word, as after they've reset or repaired it.
pub fn Machine.describe(edit self, take name: Name, described: Description, now: Moment) {
  self = Machine(name, described, now)
}
