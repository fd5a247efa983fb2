// Facts about a machine, and what a page does to them.

// Names have one spelling, so that a writer's "Linux" can't miss a volunteer's "linux".
pub fn is_name(text: Str) -> Bool {
  1 <= text.size <= 64
    and (text[0] is 'a'..='z' | '0'..='9')
    and text.bytes.all(byte => byte is 'a'..='z' | '0'..='9' | '-' | '_' | '.' | ':')
}

// Something that's true of a machine, such as "os:linux", "installed" or "backup".
pub type Fact = Text
  where is_name(it), "must be 1 to 64 of a-z 0-9 - _ . : and start with a-z or 0-9"

// What a machine runs on, such as "mac". It's spelled like a fact, but meets no need.
pub type Platform = Text
  where is_name(it), "must be 1 to 64 of a-z 0-9 - _ . : and start with a-z or 0-9"

pub type Declared = List<Fact> where it.size <= 32

// A page destroys before it creates, so a fact that's in both lists is replaced.
pub data Effects { needs: Declared = [], creates: Declared = [], destroys: Declared = [] }

pub fn Effects.touches(self, fact: Fact) -> Bool { @creates.has(fact) or @destroys.has(fact) }

// Changes a machine's facts as the page does when it works.
pub fn Effects.apply(self, edit held: Set<Fact>) {
  claim every fact: Fact {
    held.has(fact) == (@creates.has(fact) or ((old held).has(fact) and not @destroys.has(fact)))
  }

  for fact in @destroys { held.swap_remove(fact) }
  for fact in @creates { held.add(fact) }
}

// Changes them for a page that stopped partway, so that nothing it creates or destroys is relied
// on.
pub fn Effects.spoil(self, edit held: Set<Fact>) {
  claim every fact: Fact {
    held.has(fact) == ((old held).has(fact) and not @creates.has(fact) and not @destroys.has(fact))
  }

  held.retain(fact => not @touches(fact))
}

// Works back through a page that has run. What it created is accounted for, and what it needed has
// to have come from earlier, even if it created that again.
pub fn Effects.trade_for_needs(self, edit wanted: Set<Fact>) {
  claim every fact: Fact {
    wanted.has(fact) == (@needs.has(fact) or ((old wanted).has(fact) and not @creates.has(fact)))
  }

  for fact in @creates { wanted.swap_remove(fact) }
  for fact in @needs { wanted.add(fact) }
}

// Sorts the names and drops repeats, so that two lists that mean the same are equal.
pub fn tidy<T: Ordered + Copy>(listed: [T]) -> List<T> {
  var sorted = listed.sorted()
  sorted.dedup()
  sorted
}

expect is_name("os:linux") and is_name("postgres-16.2")
expect not is_name(each("", "Linux", "a b", "..", "a/b", "é"))
expect tidy(["b", "a", "b"]) == ["a", "b"]
