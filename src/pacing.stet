// Decides how the worker waits for a service that's slow or busy, so that other work doesn't wait
// with it. What becomes of an item once it has failed is for retries.stet.
import error
import ./records { Key }

// ## A slow shop

// A call that has had no answer for this long is overdue. It goes on, but whatever doesn't need it
// stops waiting: the other entries of its batch, its task's next lookup, and first tries that would
// ask for the same record. An edit may meet this delay once for a task and again in its batch, and
// has 3 s in all.
pub const overdue_after = 750ms

pub fn is_overdue(start: MonotonicTime, now: MonotonicTime) -> Bool { now - start >= overdue_after }

// The lookup that a task began last, unless it has ended. A task makes one at a time, but doesn't
// wait for one that's overdue.
pub type LatestLookup { running: (Key, MonotonicTime)? = none }

pub fn LatestLookup.new() -> LatestLookup { LatestLookup {} }

pub fn LatestLookup.allows_another(self, now: MonotonicTime) -> Bool {
  (_, start) = @running else return true
  is_overdue(start, now)
}

pub fn LatestLookup.begin(edit self, changed: Key, now: MonotonicTime) { @running = (changed, now) }

pub fn LatestLookup.end(edit self, changed: Key) {
  if @running is some((latest, _)) and latest == changed { @running = none }
}

// A record that's being read, and has been without an answer since that time.
type Wait { reads: Size, since: MonotonicTime }

// The brands and categories that the shop is failing to answer for. One of them may be in every
// batch of a fill, and each batch would otherwise take its time to find that out again.
pub type Stalls { waits: Map<Key, Wait> = Map() }

pub fn Stalls.new() -> Stalls { Stalls {} }

// A stall ends with the last of its reads, or an entry that keeps changing might never get to ask.
pub fn Stalls.has(self, key: Key, now: MonotonicTime) -> Bool {
  @waits.get(key) is some(wait) and is_overdue(wait.since, now)
}

// A product is left out, since no other entry needs it.
pub fn Stalls.start_read(edit self, key: Key, now: MonotonicTime) {
  if key.kind is not :product {
    @waits.get_or_insert(key, Wait { reads: 0, since: now }).reads += 1
  }
}

pub fn Stalls.finish_read(edit self, key: Key, is_answered: Bool, now: MonotonicTime) {
  edit wait = @waits.get(key) else return
  wait.reads -= 1
  if is_answered { wait.since = now }
  if wait.reads == 0 { @waits.swap_remove(key) }
}

// ## A busy service

// Whether a service turned the call away with a 429.
pub fn is_throttled(failure: error.Error) -> Bool { failure.code == "429" }

const longest_index_pause = 600ms

// How long a task leaves the index alone, when it has turned away so many of a call's entries.
pub fn index_pause(turned_away: Size, sent: Size) -> Duration {
  longest_index_pause * turned_away / sent
}

const lull_length = 400ms

// Background work uses up whatever a rate-limited shop allows. So when an edit's read is throttled,
// the background stops reading for long enough that the edit's retry finds room.
pub type Lull { end: MonotonicTime = MonotonicTime.distant_past() }

pub fn Lull.new() -> Lull { Lull {} }

pub fn Lull.is_on(self, now: MonotonicTime) -> Bool { now < @end }

pub fn Lull.request(edit self, now: MonotonicTime) {
  // However often edits are throttled, the background keeps half of the time.
  claim @end == old @end or (now - old @end >= lull_length and @end <= now + lull_length)

  if now - @end >= lull_length { @end = now + lull_length }
}
