// Knows which brands and categories the shop is failing to answer for. One of them may be in every
// batch of a fill, and each batch would otherwise take its time to find that out again.
import ./drafts
import ./records { Key }

pub type Stalls { unanswered_since: Map<Key, MonotonicTime> = Map() }

pub fn Stalls.new() -> Stalls { Stalls {} }

// Whether a read of the record has been overdue, and none has been answered since.
pub fn Stalls.has(self, key: Key, now: MonotonicTime) -> Bool {
  @unanswered_since.get(key) is some(start) and now - start >= drafts.patience
}

// A product is left out, since no other entry needs it.
pub fn Stalls.start_read(edit self, key: Key, now: MonotonicTime) {
  if key.kind is not :product { _ = @unanswered_since.get_or_insert(key, now) }
}

// A read that fails promptly has held nothing up.
pub fn Stalls.finish_read(edit self, key: Key, is_answered: Bool, now: MonotonicTime) {
  if is_answered or not @has(key, now) { @unanswered_since.swap_remove(key) }
}
