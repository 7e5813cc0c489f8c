// All of the worker's state, and its decisions. The tasks in worker.stet ask it for work and tell
// it what happened. It uses no ports, and keeps nothing on disk: after a restart, the shop delivers
// the changes that weren't acknowledged.
import ./agenda { Agenda, Lane }
import ./bursts { Burst }
import ./ledger { Ledger }
import ./records { Key, Position }

// The feed isn't read while this many records wait for the foreground, so that a long backlog stays
// in the shop and not in memory.
const max_backlog = 10_000

pub type Count = Int where it >= 1

pub data Policy { timing: bursts.Timing, batch_size: Count }

// `record` is none for a type of record that entries aren't made from.
pub data Change { position: Position, record: Key? }

// `head` is the position of the shop's latest change, which may be beyond this page.
pub data FeedPage { changes: List<Change>, head: Position }

// Entries to rebuild. Their parts must all be read after the batch was handed out.
pub data Batch { version: Position, ids: List<Text> }

pub type Planner {
  policy: Policy,
  cursor: Position = 0,  // the last change that was read
  head: Position = 0,
  released: Position = 0,  // the last change that has left the burst
  forgotten_before: Position = 0,
  burst: Burst = Burst(),
  ledger: Ledger = Ledger(),
  rebuilds: Agenda = Agenda(),
}

pub fn Planner.new(policy: Policy) -> Planner { Planner { policy } }

// ## Changes

// Returns the position to read on from, or none if there's enough to do.
pub fn Planner.next_read(self) -> Position? {
  backlog = @burst.record_count() + @rebuilds.backlog(:foreground)
  if backlog < max_backlog { @cursor } else { none }
}

// Takes the page that follows `next_read`. Returns false, and ignores the page, if the feed has
// gone backward or is out of order, since versions that came from it could put old contents over
// new.
pub fn Planner.receive(edit self, page: FeedPage, now: MonotonicTime) -> Bool {
  if page.head < @head or not is_in_order(page, @cursor) { return false }
  @head = page.head
  for change in page.changes {
    @cursor = change.position
    if change.record is some(record) {
      @burst.add(record, change.position, now)
    } else {
      @ledger.finish_marking(@ledger.open([change.position]))
    }
  }

  true
}

fn is_in_order(page: FeedPage, after: Position) -> Bool {
  var previous = after
  for change in page.changes {
    if change.position <= previous { return false }
    previous = change.position
  }

  previous <= page.head
}

// Does whatever was waiting for time to pass.
pub fn Planner.tick(edit self, now: MonotonicTime) {
  if @burst.take_if_over(@policy.timing, now) is some(changes) {
    for record, positions in changes { @release(record, positions) }
    @released = @cursor
  }

  @rebuilds.wake(now)
  @forget_old_versions()
}

fn Planner.release(edit self, record: Key, take changes: List<Position>) {
  job = @ledger.open(changes)
  if record.kind is :product { @mark(job, record.id, :foreground) }
  @ledger.finish_marking(job)
}

fn Planner.mark(edit self, job: Position, id: Str, lane: Lane) {
  if @ledger.mark(job, id) { @rebuilds.add(records.product(id), lane) }
}

// No job before `oldest` will mark another entry.
fn Planner.forget_old_versions(edit self) {
  oldest = @released
  if oldest == @forgotten_before { return }
  @ledger.forget_versions_before(oldest)
  @forgotten_before = oldest
}

// ## Rebuilding

pub fn Planner.start_batch(edit self, lane: Lane) -> Batch? {
  var ids = List<Text>()
  while ids.size < @policy.batch_size and @rebuilds.start(lane) is some(entry) {
    ids.push(entry.id)
  }

  if ids.is_empty() { none } else { Batch { version: @head, ids } }
}

// `confirmed` has the entries that the index now holds at the batch's version or a later one.
pub fn Planner.finish_batch(edit self, batch: Batch, confirmed: Set<Text>, now: MonotonicTime) {
  for id in batch.ids {
    entry = records.product(id)
    if not confirmed.has(id) {
      @rebuilds.rest(entry, now)
      continue
    }

    @ledger.confirm(id, batch.version)
    if @ledger.is_stale(id) { @rebuilds.requeue(entry) } else { @rebuilds.finish(entry) }
  }
}

// ## Acknowledging

// Returns the first changes that may be acknowledged, and keeps them until `finish_acks`.
pub fn Planner.next_acks(self, max_count: Count) -> List<Position>? {
  if @ledger.due.is_empty() { return none }
  List.filled_by(min(max_count, @ledger.due.size), at => @ledger.due[at])
}

pub fn Planner.finish_acks(edit self, count: Size) { @ledger.forget_due(count) }
