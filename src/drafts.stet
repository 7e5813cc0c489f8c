// Decides which records one task reads next, and when an entry has all of its parts.
//
// A batch's entries usually go to the index together. But once a read is overdue, only those that
// need it go on waiting: the others go ahead, and the task can start another batch. The read isn't
// given up, so a record that's only slow is still read just once.
import ./entries { Part, Parts }
import ./index { Write }
import ./pacing
import ./planner { Batch, Count }
import ./records { Key, Position }

// Each read takes a connection. So a batch only makes up for this many that are overdue, and a task
// that has more starts no other batch.
const max_overdue_reads = 50

// So many 429s in a row are a rate limit, where fewer may be about those records. The pause lets
// the shop's allowance build up again, so most of the time there's some for edits and the feed.
const refusals_before_pause = 4
const pause_for_busy_shop = 150ms

// A record is `skipped` if it's known to be slow. Its entries are then left to a retry.
pub type Fetch = fetched(Part) | throttled(reason: Text) | failed(reason: Text) | skipped

type DraftId = Int

// A record to read for a batch. The answer has to show every change up to `version`.
pub data Job { draft: DraftId, key: Key, version: Position }

// Some of a batch's entries, with a write for each of them whose parts could all be read.
// `failures` has the batch's failed reads that no earlier one of these had.
pub data Ready {
  batch: Batch,
  writes: List<Write>,
  refused: List<Text>,  // the entries with a part that the shop was too busy for
  failures: List<(Key, Text)>,
}

// A batch whose parts are being read.
type Draft {
  version: Position,
  ids: List<Text>,  // the entries that haven't gone ahead
  parts: Parts = Map(),
  failures: List<(Key, Text)> = [],

  // Each record is read once, unless it's refused. It's pending while it's wanted or running.
  known: Set<Key>,
  pending: Set<Key>,
  wanted: Deque<Key>,
  running: Map<Key, MonotonicTime> = Map(),  // when each began

  // A refused read is only tried again after a pause, and if the shop has answered some other one.
  refused: Map<Key, Text> = Map(),
  refusals_in_a_row: Size = 0,
  paused_until: MonotonicTime? = none,
  has_new_answer: Bool = false,

  last_handover: MonotonicTime,
}

fn Draft.want_next(edit self, keys: [Key]) {
  for key in reverse keys {
    @pending.add(key)
    @wanted.push_front(key)
  }
}

fn Draft.wants_read(self) -> Bool { not @wanted.is_empty() or @paused_until is not none }

fn Draft.end_pause(edit self, now: MonotonicTime) {
  @paused_until = none
  @refusals_in_a_row = 0
  if not replace(edit @has_new_answer, false) { return }
  @want_next(replace(edit @refused, Map()).keys())
  if not pacing.is_overdue(@last_handover, now) { return }

  // An edit to one of these entries has to wait for the batch, so those not begun are left for
  // later.
  for key in @wanted {
    if key.kind is not :product { continue }
    @pending.swap_remove(key)
    @refused[key] = "the shop is too busy"
  }

  @wanted.retain(key => key.kind is not :product)
}

fn Draft.overdue_reads(self, now: MonotonicTime) -> Int {
  @running.count((_, start) => pacing.is_overdue(start, now))
}

// Whether all that's left is to wait for overdue reads, if there are any.
fn Draft.is_quiet(self, now: MonotonicTime) -> Bool {
  not @wants_read() and @overdue_reads(now) == @running.size
}

// A batch with many hung reads takes long to become quiet, so it hands entries over as it goes.
fn Draft.is_due(self, now: MonotonicTime) -> Bool {
  @is_quiet(now)
    or (@paused_until is none
      and @overdue_reads(now) > 0
      and pacing.is_overdue(@last_handover, now))
}

fn Draft.is_waiting(self, id: Str) -> Bool {
  not @pending.is_empty() and entries.needed(id, @parts).any(key => @pending.has(key))
}

fn Draft.needs_refused(self, id: Str) -> Bool {
  not @refused.is_empty() and entries.needed(id, @parts).any(key => @refused.has(key))
}

fn Draft.take_ready(edit self, now: MonotonicTime) -> Ready? {
  // No entry is dropped or handed over twice, and each keeps its batch's version.
  claim @version == old @version
  claim if result is some(ready) { ready.batch.version == @version }
  claim every id: Text {
    is_handed_over = result is some(ready) and ready.batch.ids.has(id)
    (old @ids).has(id) == (@ids.has(id) or is_handed_over) and not (@ids.has(id) and is_handed_over)
  }

  ids = @ids.filter(id => not @is_waiting(id))
  if ids.is_empty() { return none }
  @ids = @ids.filter(id => @is_waiting(id))
  @last_handover = now
  writes = ids.filter_map(id => Write { id, update: try entries.assemble(id, @parts) })
  refused = ids.filter(id => @needs_refused(id))
  failures =
    replace(edit @failures, []) + replace(edit @refused, Map()).map((key, reason) => (key, reason))
  Ready { batch: Batch { version: @version, ids }, writes, refused, failures }
}

pub type Drafts { max_fetches: Count, open: Map<DraftId, Draft> = Map(), next_id: DraftId = 0 }
  claim every id, _ in @open { id < @next_id }

  // A batch's parts are read for the version at which its entries are written.
  claim every method {
    every id, draft in @open {
      not (old @open).has(id) or draft.version == (old @open)[id].version
    }
  }

pub fn Drafts.new(max_fetches: Count) -> Drafts { Drafts { max_fetches } }

// Whether the task is free for another batch.
pub fn Drafts.has_room(self, now: MonotonicTime) -> Bool {
  @open.all((_, draft) => draft.is_quiet(now))
    and @open.map((_, draft) => draft.running.size).sum() <= max_overdue_reads
}

pub fn Drafts.add(edit self, take batch: Batch, now: MonotonicTime) {
  claim @open[old @next_id].version == (old batch).version

  keys = batch.ids.map(id => records.product(id))
  @open[@next_id] = Draft {
    version: batch.version,
    ids: batch.ids,
    known: Set.of(keys),
    pending: Set.of(keys),
    wanted: Deque.of(keys),
    last_handover: now,
  }

  @next_id += 1
}

// Whether a read is waiting for its turn, which may come just because time has passed.
pub fn Drafts.wants_read(self) -> Bool { @open.any((_, draft) => draft.wants_read()) }

// Returns a record to read now. Overdue reads don't count toward a batch's `max_fetches`.
pub fn Drafts.start_read(edit self, now: MonotonicTime) -> Job? {
  claim if result is some(job) { job.version == @open[job.draft].version }

  for id, edit draft in @open {
    if draft.paused_until is some(until) {
      if now < until { continue }
      draft.end_pause(now)
    }

    places_freed = min(draft.overdue_reads(now), max_overdue_reads)
    if draft.running.size - places_freed >= @max_fetches { continue }
    key = draft.wanted.pop_front() else continue
    draft.running[key] = now
    return Job { draft: id, key, version: draft.version }
  }

  none
}

// Returns whether that leaves the job's batch with nothing to do but wait for overdue reads.
pub fn Drafts.finish_read(edit self, job: Job, take fetch: Fetch, now: MonotonicTime) -> Bool {
  edit draft = @open[job.draft]
  _ = draft.running.swap_remove(job.key) else panic("a read only ends once")
  draft.pending.swap_remove(job.key)
  match take fetch {
    :fetched(part) => {
      // These go first, so that an entry doesn't wait for the later products of its batch.
      if part is :found(record) {
        for key in reverse record.references {
          if draft.known.add(key) { draft.want_next([key]) }
        }
      }

      draft.parts[job.key] = part
      draft.refusals_in_a_row = 0
      draft.has_new_answer = true
    }
    :throttled(reason) => {
      draft.refused[job.key] = reason
      draft.refusals_in_a_row += 1
      if draft.refusals_in_a_row >= refusals_before_pause and draft.paused_until is none {
        draft.paused_until = now + pause_for_busy_shop
      }
    }
    :failed(reason) => draft.failures.push((job.key, reason))
    :skipped => {}
  }

  draft.is_quiet(now)
}

// Returns entries that shouldn't wait any longer for the rest of their batch.
pub fn Drafts.take_ready(edit self, now: MonotonicTime) -> Ready? {
  claim if result is some(ready) {
    any _, draft in old @open {
      draft.version == ready.batch.version and every id in ready.batch.ids { draft.ids.has(id) }
    }
  }

  for id in @open.keys() {
    invariant every other, draft in @open {
      (old @open).get(other) is some(was)
        and draft.version == was.version
        and every entry in draft.ids { was.ids.has(entry) }
    }

    if not @open[id].is_due(now) { continue }
    ready = @open[id].take_ready(now) else continue
    if @open[id].ids.is_empty() { @open.retain((other, _) => other != id) }
    return ready
  }

  none
}
