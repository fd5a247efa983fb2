// What a machine's search for work has learned, so that its next request can go on from there. This
// isn't a position in the queue, since the queue's order can change between two requests.
import xxh
import ./facts { Effects, Fact }
import ./manuals { Manual }

pub data Sweep {
  is_unfinished: Bool = false,
  // A digest of each list of needs that the machine wasn't found to be able to meet.
  ruled_out: Set<u64> = Set(),
  // The `digest_of_ways` for which they were ruled out, or none if it changed partway through.
  ways: u64? = none,
}

// If the ways have changed, a sweep that's under way still goes on to the end before it starts
// over. Otherwise a busy writer could keep it from ever getting past the head of the queue.
pub fn Sweep.resume(edit self, ways: u64) {
  if @ways == ways { return }
  if @is_unfinished { @ways = none } else { self = Sweep { ways } }
}

// Only writers choose what's hashed, so it needn't stand up to an attacker.
pub fn digest_of(listed: [Fact], seed: u64 = 0) -> u64 { xxh.xxh64(listed.join(" "), seed) }

// A digest of what the pages that pass the test can do to set up for others, whatever their order.
pub fn digest_of_ways(manual: Manual, is_open: fn(Int) -> Bool) -> u64 {
  var sum: u64 = 0
  for at, entry in manual.entries {
    Effects { needs, creates, destroys } = entry.page.effects
    if creates.is_empty() or not is_open(at) { continue }
    sum = sum +% digest_of(needs, digest_of(creates, digest_of(destroys)))
  }

  sum
}
