// Decides how the worker waits for a service that's slow or busy, so that other work doesn't wait
// with it. What becomes of an item once it has failed is for retries.stet.
import error
import ./records { Key }

// ## A slow shop

// A call that has had no answer for this long is overdue. It goes on, but whatever doesn't need it
// stops waiting: the other entries of its batch, its task's next lookup, and first tries that would
// ask for the same record. An edit may meet this delay once for a task and again in its batch, and
// has 3 s in all.
pub const overdue_after = 750ms

pub fn is_overdue(start: MonotonicTime, now: MonotonicTime) -> Bool { now - start >= overdue_after }

// How long a batch that's held up, by overdue reads or by a rate limit, may keep its entries. An
// edit to one of them has to wait for the batch, so this comes out of the same 3 s.
const max_handover_gap = 750ms

pub fn is_handover_due(last_handover: MonotonicTime, now: MonotonicTime) -> Bool {
  now - last_handover >= max_handover_gap
}

// Each read takes a connection. So a batch only makes up for this many that are overdue, and a task
// that has more starts no other batch.
pub const max_overdue_reads = 50

// The reads that a batch has running, and when each began.
pub type OpenReads { starts: Map<Key, MonotonicTime> = Map() }

pub fn OpenReads.new() -> OpenReads { OpenReads {} }

pub fn OpenReads.count(self) -> Size { @starts.size }

pub fn OpenReads.count_overdue(self, now: MonotonicTime) -> Int {
  @starts.count((_, start) => is_overdue(start, now))
}

// Overdue reads don't count toward `max_fetches`.
pub fn OpenReads.allows_another(self, max_fetches: Int, now: MonotonicTime) -> Bool {
  @count() - min(@count_overdue(now), max_overdue_reads) < max_fetches
}

pub fn OpenReads.begin(edit self, key: Key, now: MonotonicTime) { @starts[key] = now }

pub fn OpenReads.end(edit self, key: Key) {
  _ = @starts.swap_remove(key) else panic("a read only ends once")
}

// The lookup that a task began last, unless it has ended. A task makes one at a time, but doesn't
// wait for one that's overdue.
pub type LatestLookup { running: (Key, MonotonicTime)? = none }

pub fn LatestLookup.new() -> LatestLookup { LatestLookup {} }

pub fn LatestLookup.allows_another(self, now: MonotonicTime) -> Bool {
  (_, start) = @running else return true
  is_overdue(start, now)
}

pub fn LatestLookup.begin(edit self, changed: Key, now: MonotonicTime) { @running = (changed, now) }

pub fn LatestLookup.end(edit self, changed: Key) {
  if @running is some((latest, _)) and latest == changed { @running = none }
}

// A record that's being read, and has been without an answer since that time.
type Wait { reads: Size, since: MonotonicTime }

// The brands and categories that the shop is failing to answer for. One of them may be in every
// batch of a fill, and each batch would otherwise take its time to find that out again.
pub type Stalls { waits: Map<Key, Wait> = Map() }

pub fn Stalls.new() -> Stalls { Stalls {} }

// A stall ends with the last of its reads, or an entry that keeps changing might never get to ask.
pub fn Stalls.has(self, key: Key, now: MonotonicTime) -> Bool {
  @waits.get(key) is some(wait) and is_overdue(wait.since, now)
}

// A product is left out, since no other entry needs it.
pub fn Stalls.start_read(edit self, key: Key, now: MonotonicTime) {
  if key.kind is not :product {
    @waits.get_or_insert(key, Wait { reads: 0, since: now }).reads += 1
  }
}

pub fn Stalls.finish_read(edit self, key: Key, is_answered: Bool, now: MonotonicTime) {
  edit wait = @waits.get(key) else return
  wait.reads -= 1
  if is_answered { wait.since = now }
  if wait.reads == 0 { @waits.swap_remove(key) }
}

// ## A busy service

// Whether a service turned the call away with a 429.
pub fn is_throttled(failure: error.Error) -> Bool { failure.code == "429" }

// So many 429s in a row are a rate limit, where fewer may be about those records. The pause lets
// the shop's allowance build up again, so most of the time there's some for edits and the feed.
const throttles_before_pause = 4
pub const shop_pause = 150ms

// One batch's answer to the shop's 429s.
pub type Throttle {
  pub readonly reads: Map<Key, Text> = Map(),  // those that got one, and each one's reason
  in_a_row: Size = 0,
  pub readonly paused_until: MonotonicTime? = none,  // It stays set until `end_pause`.
  has_new_answer: Bool = false,
}

pub fn Throttle.new() -> Throttle { Throttle {} }

pub fn Throttle.note_answer(edit self) {
  @in_a_row = 0
  @has_new_answer = true
}

pub fn Throttle.note_throttled(edit self, key: Key, take reason: Text, now: MonotonicTime) {
  @reads[key] = reason
  @in_a_row += 1
  if @in_a_row >= throttles_before_pause and @paused_until is none {
    @paused_until = now + shop_pause
  }
}

// Returns the reads to try again. There's no second try unless the shop has answered some other
// read, or a shop that refuses everything would be asked without end.
pub fn Throttle.end_pause(edit self) -> List<Key>? {
  @paused_until = none
  @in_a_row = 0
  if replace(edit @has_new_answer, false) { @take_reads().keys() } else { none }
}

pub fn Throttle.take_reads(edit self) -> Map<Key, Text> { replace(edit @reads, Map()) }

const longest_index_pause = 600ms

// How long a task leaves the index alone, when it has turned away so many of a call's entries.
pub fn index_pause(turned_away: Size, sent: Size) -> Duration {
  longest_index_pause * turned_away / sent
}

const lull_length = 400ms

// Background work uses up whatever a rate-limited shop allows. So when an edit's read is throttled,
// the background stops reading for long enough that the edit's retry finds room.
pub type Lull { end: MonotonicTime = MonotonicTime.distant_past() }

pub fn Lull.new() -> Lull { Lull {} }

pub fn Lull.is_on(self, now: MonotonicTime) -> Bool { now < @end }

pub fn Lull.request(edit self, now: MonotonicTime) {
  // However often edits are throttled, the background keeps half of the time.
  claim @end == old @end or (now - old @end >= lull_length and @end <= now + lull_length)

  if now - @end >= lull_length { @end = now + lull_length }
}
