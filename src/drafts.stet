// Decides which records one task reads next, and when an entry has all of its parts.
//
// A batch's entries usually go to the index together. But once a read is overdue, only those that
// need it go on waiting: the others go ahead, and the task can start another batch. The read isn't
// given up, so a record that's only slow is still read just once. pacing.stet has the limits on
// that, and on reads that get a 429.
import ./entries { Part, Parts }
import ./index { Write }
import ./pacing { OpenReads, Throttle }
import ./planner { Batch, Count }
import ./records { Key, Position }

// A record is `skipped` if it's known to be slow. Its entries are then left to a retry.
pub type Fetch = fetched(Part) | throttled(reason: Text) | failed(reason: Text) | skipped

type DraftId = Int

// A record to read for a batch. The answer has to show every change up to `version`.
pub data Job { draft: DraftId, key: Key, version: Position }

// Some of a batch's entries, with a write for each of them whose parts could all be read.
// `failures` has the batch's failed reads that no earlier one of these had.
pub data Ready {
  batch: Batch,
  writes: List<Write>,
  crowded_out: List<Text>,  // the entries that the shop's rate limit kept from being read
  failures: List<(Key, Text)>,
}

// The records that a batch needs. Each is read once, unless it's throttled.
type Needs {
  known: Set<Key>,
  pending: Set<Key>,  // those that are wanted or being read
  wanted: Deque<Key>,
}

fn Needs.new(keys: [Key]) -> Needs {
  Needs { known: Set.of(keys), pending: Set.of(keys), wanted: Deque.of(keys) }
}

fn Needs.want_next(edit self, key: Key) {
  @pending.add(key)
  @wanted.push_front(key)
}

// These go first, so that an entry doesn't wait for the later products of its batch.
fn Needs.add_references(edit self, references: [Key]) {
  for key in reverse references {
    if @known.add(key) { @want_next(key) }
  }
}

// Stops wanting any product, and returns the ids of those that were wanted.
fn Needs.drop_products(edit self) -> List<Text> {
  products = @wanted.filter(key => key.kind is :product)
  for key in products { @pending.swap_remove(key) }
  @wanted.retain(key => key.kind is not :product)
  products.map(key => copy key.id)
}

// A batch whose parts are being read.
type Draft {
  version: Position,
  ids: List<Text>,  // the entries that haven't gone ahead
  last_handover: MonotonicTime,

  needs: Needs,
  parts: Parts = Map(),
  failures: List<(Key, Text)> = [],
  postponed: Set<Text> = Set(),  // the entries that it has left to a retry, with no product read

  open_reads: OpenReads = OpenReads(),
  throttle: Throttle = Throttle(),
}

fn Draft.is_paused(self) -> Bool { @throttle.paused_until is not none }

fn Draft.wants_read(self) -> Bool { not @needs.wanted.is_empty() or @is_paused() }

fn Draft.start_read(edit self, max_fetches: Count, now: MonotonicTime) -> Key? {
  if @throttle.paused_until is some(until) {
    if now < until { return none }
    if @throttle.end_pause() is some(throttled) {
      for key in reverse throttled { @needs.want_next(key) }
      @postpone_if_late(now)
    }
  }

  if not @open_reads.allows_another(max_fetches, now) { return none }
  key = try @needs.wanted.pop_front()
  @open_reads.begin(key, now)
  key
}

// An edit to one of its entries has to wait for the batch. So one that a rate limit has held up
// only finishes the entries that it has begun.
fn Draft.postpone_if_late(edit self, now: MonotonicTime) {
  if pacing.is_handover_due(@last_handover, now) { @postponed.extend(@needs.drop_products()) }
}

fn Draft.finish_read(edit self, key: Key, take fetch: Fetch, now: MonotonicTime) {
  @open_reads.end(key)
  @needs.pending.swap_remove(key)
  match take fetch {
    :fetched(part) => {
      if part is :found(record) { @needs.add_references(record.references) }
      @parts[key] = part
      @throttle.note_answer()
    }
    :throttled(reason) => @throttle.note_throttled(key, reason, now)
    :failed(reason) => @failures.push((key, reason))
    :skipped => {}
  }
}

// Whether all that's left is to wait for overdue reads, if there are any.
fn Draft.is_quiet(self, now: MonotonicTime) -> Bool {
  not @wants_read() and @open_reads.count_overdue(now) == @open_reads.count()
}

// A batch with many hung reads takes long to become quiet, so it hands entries over as it goes.
fn Draft.is_due(self, now: MonotonicTime) -> Bool {
  @is_quiet(now)
    or (not @is_paused()
      and @open_reads.count_overdue(now) > 0
      and pacing.is_handover_due(@last_handover, now))
}

fn Draft.is_waiting(self, id: Str) -> Bool {
  not @needs.pending.is_empty() and entries.needed(id, @parts).any(key => @needs.pending.has(key))
}

fn Draft.is_crowded_out(self, id: Str) -> Bool {
  @postponed.has(id)
    or (not @throttle.reads.is_empty()
      and entries.needed(id, @parts).any(key => @throttle.reads.has(key)))
}

// Returns each record that it has given up on since the last call, with the reason.
fn Draft.take_failures(edit self) -> List<(Key, Text)> {
  var failures = replace(edit @failures, [])
  for id in replace(edit @postponed, Set()) {
    failures.push((records.product(id), "the shop is too busy"))
  }

  for key, reason in @throttle.take_reads() { failures.push((key, reason)) }
  failures
}

fn Draft.take_ready(edit self, now: MonotonicTime) -> Ready? {
  // No entry is dropped or handed over twice, and each keeps its batch's version.
  claim @version == old @version
  claim if result is some(ready) { ready.batch.version == @version }
  claim every id: Text {
    is_handed_over = result is some(ready) and ready.batch.ids.has(id)
    (old @ids).has(id) == (@ids.has(id) or is_handed_over) and not (@ids.has(id) and is_handed_over)
  }

  ids = @ids.filter(id => not @is_waiting(id))
  if ids.is_empty() { return none }
  @ids = @ids.filter(id => @is_waiting(id))
  @last_handover = now
  writes = ids.filter_map(id => Write { id, update: try entries.assemble(id, @parts) })
  crowded_out = ids.filter(id => @is_crowded_out(id))
  Ready { batch: Batch { version: @version, ids }, writes, crowded_out, failures: @take_failures() }
}

pub type Drafts { max_fetches: Count, open: Map<DraftId, Draft> = Map(), next_id: DraftId = 0 }
  claim every id, _ in @open { id < @next_id }

  // A batch's parts are read for the version at which its entries are written.
  claim every method {
    every id, draft in @open {
      not (old @open).has(id) or draft.version == (old @open)[id].version
    }
  }

pub fn Drafts.new(max_fetches: Count) -> Drafts { Drafts { max_fetches } }

// Whether the task is free for another batch.
pub fn Drafts.has_room(self, now: MonotonicTime) -> Bool {
  @open.all((_, draft) => draft.is_quiet(now))
    and @open.map((_, draft) => draft.open_reads.count()).sum() <= pacing.max_overdue_reads
}

pub fn Drafts.add(edit self, take batch: Batch, now: MonotonicTime) {
  claim @open[old @next_id].version == (old batch).version

  needs = Needs(batch.ids.map(id => records.product(id)))
  @open[@next_id] = Draft { version: batch.version, ids: batch.ids, last_handover: now, needs }
  @next_id += 1
}

// Whether a read is waiting to start, which it may be able to just because time has passed.
pub fn Drafts.wants_read(self) -> Bool { @open.any((_, draft) => draft.wants_read()) }

// Returns a record to read now.
pub fn Drafts.start_read(edit self, now: MonotonicTime) -> Job? {
  claim if result is some(job) { job.version == @open[job.draft].version }

  for id, edit draft in @open {
    key = draft.start_read(@max_fetches, now) else continue
    return Job { draft: id, key, version: draft.version }
  }

  none
}

// Returns whether that leaves the job's batch with nothing to do but wait for overdue reads.
pub fn Drafts.finish_read(edit self, job: Job, take fetch: Fetch, now: MonotonicTime) -> Bool {
  edit draft = @open[job.draft]
  draft.finish_read(job.key, fetch, now)
  draft.is_quiet(now)
}

// Returns entries that shouldn't wait any longer for the rest of their batch.
pub fn Drafts.take_ready(edit self, now: MonotonicTime) -> Ready? {
  claim if result is some(ready) {
    any _, draft in old @open {
      draft.version == ready.batch.version and every id in ready.batch.ids { draft.ids.has(id) }
    }
  }

  for id in @open.keys() {
    invariant every other, draft in @open {
      (old @open).get(other) is some(was)
        and draft.version == was.version
        and every entry in draft.ids { was.ids.has(entry) }
    }

    if not @open[id].is_due(now) { continue }
    ready = @open[id].take_ready(now) else continue
    if @open[id].ids.is_empty() { @open.retain((other, _) => other != id) }
    return ready
  }

  none
}
