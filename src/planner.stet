// The worker's state for one index, and its decisions. The tasks in worker/ ask it for work and
// tell it what happened. It uses no ports, and keeps nothing on disk: after a restart, the shop
// delivers the changes that weren't acknowledged.
import ./agenda { Agenda, Lane }
import ./bursts { Burst }
import ./fill { Fill, Listing, ProductPage, Progress }
import ./gate { Gate }
import ./ledger { Ledger, Receipt }
import ./records { Key, Position }
import ./retries { Attempt, Company, Setback }
import ./traces { Lookup, Page, Trace }

// The feed isn't read while this many records wait for the foreground or in imports, so that a long
// backlog stays in the shop and not in memory. It has to be read behind an import of 200,000, and
// the entries that its cascades find are counted too.
const max_backlog = 10_000
const max_import_backlog = 250_000

// A lane's cascades wait while it has this many batches queued. So a cascade is only followed as
// fast as it's rebuilt, and never builds up a long queue for later work to wait behind.
const batches_ahead = 4

// Edits may keep a queue that long for ever. So its cascades also go on once it has started this
// many entries for each that they found, which leaves at least half of the lane to the edits.
const starts_per_find = 2

pub type Count = Int where it >= 1

pub data Policy {
  timing: bursts.Timing,
  batch_size: Count,
  cascade_size: Size,  // A cascade that reaches more records than this moves to the background.
  import_size: Size,   // A burst that changes more records than this is an import.
}

// The lane in which a burst's work starts.
fn Policy.lane_for_burst(self, record_count: Size) -> Lane {
  if record_count > @import_size { :imports } else { :foreground }
}

// `record` is none for a type of record that entries aren't made from.
pub data Change { position: Position, record: Key? }

// `head` is the position of the shop's latest change, which may be beyond this page.
pub data FeedPage { changes: List<Change>, head: Position }

// Entries to rebuild. Their parts must show every change up to `version`, and be no older than
// those of any batch that has finished.
pub data Batch { version: Position, ids: List<Text> }

// The search for the entries that refer to a changed brand or category. If the record changes
// again, those changes are `deferred` until the search ends, so a busy record doesn't pile up
// searches.
type Cascade {
  job: Position,
  trace: Trace,
  start: Position? = none,  // the feed's head when its first lookup was handed out
  deferred: List<Position> = [],
  origin: Lane,  // the lane of the burst that it serves, or of the most urgent one
  deferred_origin: Lane = :imports,  // the same for just the deferred changes
}

// An import's cascades stay in its lane whatever their size, or they'd crowd out a large cascade.
fn Cascade.lane(self, policy: Policy) -> Lane {
  if @origin is :foreground and @trace.reach > policy.cascade_size { :cascades } else { @origin }
}

pub type Planner {
  policy: Policy,
  cursor: Position = 0,  // the last change that was read
  head: Position = 0,
  has_read_feed: Bool = false,  // Until then, the head isn't the shop's.
  released: Position = 0,       // the last change that has left the burst
  forgotten_before: Position = 0,
  burst: Burst = Burst(),
  ledger: Ledger = Ledger(),
  gate: Gate = Gate(),
  cascades: Map<Key, Cascade> = Map(),
  fill: Fill = Fill(),         // It stays empty unless a task asks for its listings.
  lookups: Agenda = Agenda(),  // has the keys of `cascades`
  rebuilds: Agenda = Agenda(),
  starts_owed: [Size; 4] = [0; 4],  // by lane: see `starts_per_find`
}
  // The head never goes back, so neither do the versions that are taken from it.
  claim every method { @head >= old @head }
  claim every method except [receive] { @head == old @head }

  // No change is skipped, lost or made up.
  claim every method except [receive] { @cursor == old @cursor }
  claim every method except [receive, release] {
    every key: Key?, change: Position { @has(key, change) == (old self).has(key, change) }
  }

  // Whatever a job waits for is queued, running or resting: each of its stale entries, and the next
  // lookup if it has more to find. So is each entry that the fill waits for, and nothing else is.
  claim rebuilds_the_stale(@rebuilds, @ledger, @fill)
  claim every record: Key { @lookups.has(record) == @cascades.has(record) }
  claim every job: Position, key: Key? {
    if @ledger.is_marking(job, key) {
      key is some(record) and @cascades.get(record) is some(cascade) and cascade.job == job
    }
  }
  claim every record, cascade in @cascades {
    record.kind is not :product
      and @ledger.is_marking(cascade.job, record)
      and not cascade.trace.is_done()
  }

  // A cascade has marked exactly the products that its pages have listed.
  claim every record, cascade in @cascades {
    cascade.trace.changed == record and every id: Text {
      @ledger.has_marked(cascade.job, id) == traces.lists_product(cascade.trace.answers, id)
    }
  }

  // The fill only starts once the head is the shop's, and takes only the index's word for an entry.
  claim @has_read_feed or @fill.answers.is_empty()
  claim every method except [receive] { @has_read_feed == old @has_read_feed }
  claim every method except [finish_listing] { identical(@fill.answers, old @fill.answers) }
  claim every id in @fill.confirmed {
    any receipt in @ledger.receipts { receipt.id == id }
  }

  // The gate is told of exactly the changes that the ledger has given up as finished.
  claim @gate.finished == @ledger.taken

  // Only the end of a batch confirms an entry, and only `take_due` gives up a change that's due.
  claim every method except [finish_batch] { @ledger.receipts == old @ledger.receipts }
  claim every method except [take_due] { @gate.handed_over == old @gate.handed_over }

// Whether the change is in the burst, is deferred for its record's next cascade, or has had a job.
spec fn Planner.has(self, key: Key?, change: Position) -> Bool {
  @ledger.has(key, change)
    or (key is some(record) and @burst.has(record, change))
    or (key is some(record)
      and @cascades.get(record) is some(cascade)
      and cascade.deferred.has(change))
}

spec fn rebuilds_the_stale(rebuilds: Agenda, ledger: Ledger, fill: Fill) -> Bool {
  every entry: Key {
    rebuilds.has(entry)
      == (entry.kind is :product and (ledger.is_stale(entry.id) or fill.is_waiting(entry.id)))
  }
}

pub fn Planner.new(policy: Policy) -> Planner { Planner { policy } }

// ## Changes

// Returns the position to read the feed on from, or none if there's enough to do. The read has to
// start after this call.
pub fn Planner.start_feed_read(edit self) -> Position? {
  claim result is none or result == @cursor

  // A burst only counts once it's an import, or the pause could keep it from becoming one.
  burst_size = @burst.record_count()
  var imported = @rebuilds.backlog(:imports) + @lookups.backlog(:imports)
  if @policy.lane_for_burst(burst_size) is :imports { imported += burst_size }
  if @rebuilds.backlog(:foreground) >= max_backlog or imported >= max_import_backlog { return none }

  @gate.start_feed_read()
  @cursor
}

// Takes the page that follows `start_feed_read`. Returns false, and ignores the page, if the feed
// has gone backward or is out of order, since versions that came from it could put old contents
// over new.
pub fn Planner.receive(edit self, page: FeedPage, now: MonotonicTime) -> Bool {
  claim result == (page.head >= old @head and is_in_order(page, old @cursor))
  claim @head == if result { page.head } else { old @head }
  claim @has_read_feed == (result or old @has_read_feed)
  claim @cursor
    == if result and page.changes.last() is some(last) { last.position } else { old @cursor }
  claim every key: Key?, position: Position {
    @has(key, position)
      == ((old self).has(key, position)
        or (result and page.changes.has(Change { position, record: key })))
  }

  claim every change in page.changes {
    if result and change.record is some(record) { @gate.has_noted(record, change.position) }
  }

  if page.head < @head or not is_in_order(page, @cursor) { return false }
  @head = page.head
  @has_read_feed = true
  @gate.finish_feed_read(page.head)
  for at, change in page.changes {
    invariant every key: Key?, position: Position {
      @has(key, position)
        == ((old self).has(key, position)
          or page.changes[..at].has(Change { position, record: key }))
    }

    @cursor = change.position
    if change.record is some(record) {
      @burst.add(record, change.position, now)
      @gate.add(record, change.position)
    } else {
      @ledger.finish_marking(@ledger.open(none, [change.position]))
    }
  }

  true
}

fn is_in_order(page: FeedPage, after: Position) -> Bool {
  spec positions = [after] + page.changes.map(change => change.position)
  claim result
    == (positions[page.changes.size] <= page.head
      and every i in 0..page.changes.size { positions[i] < positions[i + 1] })

  var previous = after
  for change in page.changes {
    if change.position <= previous { return false }
    previous = change.position
  }

  previous <= page.head
}

// Does whatever was waiting for time to pass.
pub fn Planner.tick(edit self, now: MonotonicTime) {
  claim not @burst.is_over(@policy.timing, now)
  claim not @lookups.has_overslept(now) and not @rebuilds.has_overslept(now)

  if @burst.take_if_over(@policy.timing, now) is some(changes) {
    lane = @policy.lane_for_burst(changes.size)
    for record, positions in changes {
      invariant every key: Key?, change: Position {
        (old self).has(key, change)
          == (@has(key, change)
            or (key is some(later) and _rest.has(later) and _rest[later].has(change)))
      }

      @release(record, positions, lane)
    }

    @released = @cursor
  }

  @lookups.wake(now)
  @rebuilds.wake(now)
  @gate.close_windows(@cursor)
  @forget_old_versions()
}

fn Planner.release(edit self, record: Key, take changes: List<Position>, lane: Lane) {
  claim every key: Key?, change: Position {
    @has(key, change) == ((old self).has(key, change) or (key == record and changes.has(change)))
  }

  if record.kind is :product {
    job = @ledger.open(record, changes)
    mark(edit @ledger, edit @rebuilds, @fill, job, [record.id], lane)
    @ledger.finish_marking(job)
  } else if edit @cascades.get(record) is some(cascade) {
    cascade.deferred.append(changes)
    if lane is :imports { return }

    // These changes mustn't wait for an import, so the cascade that defers them leaves it.
    cascade.deferred_origin = lane
    if replace(edit cascade.origin, lane) is :imports {
      @lookups.add(record, cascade.lane(@policy))
    }
  } else {
    job = @ledger.open(record, changes)
    @cascades[record] = Cascade { job, trace: Trace(record), origin: lane }
    @lookups.add(record, lane)
  }
}

// Only the proof reads `fill`.
fn mark(
  edit ledger: Ledger,
  edit rebuilds: Agenda,
  fill: Fill,
  job: Position,
  ids: [Text],
  lane: Lane,
) {
  proved require rebuilds_the_stale(rebuilds, ledger, fill)
  proved require any record: Key? { ledger.is_marking(job, record) }
  claim rebuilds_the_stale(rebuilds, ledger, fill)
  claim every other: Position, id: Text {
    ledger.has_marked(other, id)
      == ((old ledger).has_marked(other, id) or (other == job and ids.has(id)))
  }

  claim ledger.receipts == old ledger.receipts and ledger.taken == old ledger.taken
  claim every key: Key?, change: Position {
    ledger.has(key, change) == (old ledger).has(key, change)
  }

  claim every other: Position, key: Key? {
    ledger.is_marking(other, key) == (old ledger).is_marking(other, key)
  }

  for id in ids {
    if ledger.mark(job, id) { rebuilds.add(records.product(id), lane) }
  }
}

// No job before `oldest` will mark another entry.
fn Planner.forget_old_versions(edit self) {
  var oldest = @released
  for _, cascade in @cascades { oldest = min(oldest, cascade.job) }
  if oldest == @forgotten_before { return }
  @ledger.forget_versions_before(oldest)
  @forgotten_before = oldest
}

// ## Following references

// Returns a changed record, and the next question to ask the shop for its cascade.
pub fn Planner.start_lookup(edit self, lane: Lane, attempt: Attempt) -> (Key, Lookup)? {
  claim if result is some((record, lookup)) { lookup == @cascades[record].trace.lookup() }

  is_queue_long = @rebuilds.backlog(lane) / @policy.batch_size >= batches_ahead
  if is_queue_long and @starts_owed[Int(lane)] > 0 { return none }
  changed = try @lookups.start(lane, attempt)
  edit cascade = @cascades[changed]
  if cascade.start is none { cascade.start = @head }
  (changed, cascade.trace.lookup())
}

// `answer` is none if the lookup failed.
pub fn Planner.finish_lookup(edit self, changed: Key, answer: Page?, now: MonotonicTime) {
  // A trace moves on by the page that the shop sent for it, and never by a failure.
  claim before Trace.advance(trace, given) {
    answer == given and (old @cascades).get(changed) is some(was) and identical(trace, was.trace)
  }

  claim Trace.advance.calls.size == if answer is none { 0 } else { 1 }

  page = answer else return @lookups.rest(changed, now)
  @lookups.finish(changed)

  var cascade = @cascades.swap_remove(changed) else panic("a lookup belongs to a cascade")
  products = cascade.trace.advance(page)
  lane = cascade.lane(@policy)
  mark(edit @ledger, edit @rebuilds, @fill, cascade.job, products, lane)
  edit owed = @starts_owed[Int(lane)]
  owed = min(owed + starts_per_find * products.size, @rebuilds.backlog(lane))

  if cascade.trace.is_done() {
    if changed.kind is :category {
      start = cascade.start else panic("its first lookup was handed out")
      @gate.end_search(@ledger.changes_in(cascade.job), start)
    }

    @ledger.finish_marking(cascade.job, cascade.trace)
    if not cascade.deferred.is_empty() {
      @release(changed, cascade.deferred, cascade.deferred_origin)
    }
  } else {
    @cascades[changed] = cascade
    @lookups.add(changed, lane)
  }
}

// ## Filling

// Returns the next page of products to ask the shop for, or none if that has to wait.
pub fn Planner.next_listing(self) -> Listing? {
  claim result is none or (@has_read_feed and result == @fill.listing)

  // The index would refuse a version below the shop's head, and keep an older entry.
  if not @has_read_feed { return none }

  // The lane's own backlog won't do, as entries that imports keep changing may stay in it for ever.
  if @fill.backlog() / @policy.batch_size >= batches_ahead { return none }
  @fill.listing
}

// Takes the answer to `next_listing`.
pub fn Planner.finish_listing(edit self, page: ProductPage) {
  require @has_read_feed
  claim (old @fill).listing is some(listing)
    and @fill.answers == (old @fill).answers + [fill.Answer { listing, page }]

  ids = @fill.advance(page)
  for at, id in ids {
    invariant every entry: Key {
      @rebuilds.has(entry)
        == ((old @rebuilds).has(entry) or (entry.kind is :product and ids[..at].has(entry.id)))
    }

    @rebuilds.add(records.product(id), :fill)
  }
}

pub fn Planner.fill_progress(self) -> Progress {
  // It's never complete while the index lacks a product that the shop listed, or could yet list.
  claim if result.is_complete {
    @fill.answers.last() is some(last) and last.page.next is none and every id: Text {
      not @fill.has_listed(id) or any receipt in @ledger.receipts { receipt.id == id }
    }
  }

  @fill.progress()
}

// ## Rebuilding

spec fn has_started(before: Agenda, after: Agenda, id: Text) -> Bool {
  entry = Key { kind: :product, id }
  after.is_running(entry) and not before.is_running(entry)
}

pub fn Planner.start_batch(edit self, lane: Lane, attempt: Attempt) -> Batch? {
  claim if result is some(batch) { batch.version == @head }

  // The entries of a lost call are never put in a larger batch than their group allows.
  claim if result is some(batch) {
    every id in batch.ids {
      if @rebuilds.group_of(Key { kind: :product, id }) is some(group) {
        batch.ids.size <= group.size
      }
    }
  }

  // A batch has exactly the entries that it starts, and there is one if any is in its queue.
  claim every id: Text {
    (result is some(batch) and batch.ids.has(id)) == has_started(old @rebuilds, @rebuilds, id)
  }

  claim result is not none
    or every entry: Key { not (old @rebuilds).is_queued(entry, lane, attempt) }

  var ids = List<Text>(), company = Company(@policy.batch_size)
  while not company.is_full() and @rebuilds.start(lane, attempt, company) is some(entry) {
    invariant every key: Key {
      if (old @rebuilds).is_running(key) { @rebuilds.is_running(key) }
    }

    invariant not ids.is_empty() or identical(@rebuilds, old @rebuilds)
    invariant ids.size == company.size <= company.limit and every id in ids {
      if @rebuilds.group_of(Key { kind: :product, id }) is some(group) {
        company.limit <= group.size
      }
    }

    ids.push(entry.id)
    company.add(@rebuilds.group_of(entry))
  }

  edit owed = @starts_owed[Int(lane)]
  if attempt is :first { owed = max(owed - ids.size, 0) }
  if ids.is_empty() { none } else { Batch { version: @head, ids } }
}

spec fn receipts_for(ids: [Text], confirmed: Set<Text>, version: Position) -> [Receipt] {
  ids.filter(id => confirmed.has(id)).map(id => Receipt { id, version })
}

// `confirmed` has the entries that the index now holds at the batch's version, and `setbacks` says
// why the others failed. One that's in neither couldn't be read.
pub fn Planner.finish_batch(
  edit self,
  batch: Batch,
  confirmed: Set<Text>,
  now: MonotonicTime,
  setbacks: Map<Text, Setback> = Map(),
) {
  claim @ledger.receipts == old @ledger.receipts + receipts_for(batch.ids, confirmed, batch.version)

  for at, id in batch.ids {
    invariant @ledger.receipts
      == old @ledger.receipts + receipts_for(batch.ids[..at], confirmed, batch.version)

    entry = records.product(id)
    if not confirmed.has(id) {
      @fill.note_failure(id)
      @rebuilds.rest(entry, now, setbacks.get(id) else :unread)
      continue
    }

    @fill.confirm(id)
    @ledger.confirm(id, batch.version)
    if @ledger.is_stale(id) { @rebuilds.requeue(entry) } else { @rebuilds.finish(entry) }
  }
}

// ## Handing over

// Gives up the changes that are due for this index. The tally keeps them from then on, until
// they're acknowledged.
pub fn Planner.take_due(edit self) -> List<Position> {
  claim @ledger.finished.is_empty() and @gate.due.is_empty()
  claim @gate.handed_over == old @gate.handed_over + result
  claim every change in result { @gate.finished.has(change) }

  @gate.finish(@ledger.take_finished())
  @gate.take_due()
}
