// Knows which brands and categories the shop is failing to answer for. One of them may be in every
// batch of a fill, and each batch would otherwise take its time to find that out again.
import ./drafts
import ./records { Key }

// A record that's being read, and has been without an answer since that time.
type Wait { reads: Size, since: MonotonicTime }

pub type Stalls { waits: Map<Key, Wait> = Map() }

pub fn Stalls.new() -> Stalls { Stalls {} }

// A stall ends with the last of its reads, or an entry that keeps changing might never get to ask.
pub fn Stalls.has(self, key: Key, now: MonotonicTime) -> Bool {
  @waits.get(key) is some(wait) and now - wait.since >= drafts.patience
}

// A product is left out, since no other entry needs it.
pub fn Stalls.start_read(edit self, key: Key, now: MonotonicTime) {
  if key.kind is not :product {
    @waits.get_or_insert(key, Wait { reads: 0, since: now }).reads += 1
  }
}

pub fn Stalls.finish_read(edit self, key: Key, is_answered: Bool, now: MonotonicTime) {
  edit wait = @waits.get(key) else return
  wait.reads -= 1
  if is_answered { wait.since = now }
  if wait.reads == 0 { @waits.swap_remove(key) }
}
