// The record of one attempt at a page, for its writers to read.
import ./facts { Platform }
import ./machines { Description }
import ./pages { Verdict }

pub type Note = Text where it.size <= 4_000

pub data TestResult {
  revision: Int,
  verdict: Verdict,
  note: Note,
  tester: Text,                    // A member's id.
  described: Description,          // The machine's description, at the time.
  platform: Platform? = none,      // The machine's, at the time.
  earlier_failure: Text?,          // A page that had already failed on it.
  doubted_setup: List<Text> = [],  // If it failed, the earlier pages that may have let it down.
  at: Moment,
}
