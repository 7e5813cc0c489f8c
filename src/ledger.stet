// Keeps track of which entries each change is waiting for, and so decides when to acknowledge it.
//
// An entry's version is the head of the feed from before any of its parts were read. So version v
// includes every change up to position v, and perhaps none after it.
import ./records { Position }

// The changes that one record had in a burst. A job is known by the last of them.
type Job {
  changes: List<Position>,
  is_traced: Bool = false,  // All of its entries have been marked.
  stale: Set<Text> = Set(),
  marked: ProofOnly<List<Text>> = proof_only([]),  // every entry that was ever marked for it
}

// The index's word that it has this version of an entry, or a later one.
data Receipt { id: Text, version: Position }

spec fn is_confirmed(receipts: [Receipt], id: Str, position: Int) -> Bool {
  any receipt in receipts { receipt.id == id and receipt.version >= position }
}

spec fn is_complete(job: Job, receipts: [Receipt]) -> Bool {
  job.is_traced
    and every change in job.changes, id in job.marked { is_confirmed(receipts, id, change) }
}

pub type Ledger {
  jobs: Map<Position, Job> = Map(),

  // For each stale entry, the jobs that wait for it.
  waiting: Map<Text, List<Position>> = Map(),

  // The versions that the index confirmed lately. They spare an entry a second rebuild when another
  // change of the same burst reaches it later.
  indexed: Map<Text, Position> = Map(),

  // The changes that may be acknowledged, in the order that they became so.
  pub readonly due: Deque<Position> = Deque(),

  receipts: ProofOnly<List<Receipt>> = proof_only([]),  // every call of `confirm`
  closed: ProofOnly<List<Job>> = proof_only([]),
}
  // A change is only due when its job has found all of its entries, and the index has confirmed
  // each of them at a version that includes the change.
  claim every change in @due {
    any job in @closed { job.changes.has(change) }
  }
  claim every job in @closed { is_complete(job, @receipts) }

  // Until then, the job waits for each entry that hasn't been confirmed at such a version.
  claim every position, job in @jobs {
    every id in job.marked { job.stale.has(id) or is_confirmed(@receipts, id, position) }
  }

  claim every position, job in @jobs {
    every change in job.changes { change <= position }
  }
  claim every id, version in @indexed { is_confirmed(@receipts, id, version) }

pub fn Ledger.new() -> Ledger { Ledger {} }

// Starts a job for these changes, and returns its position.
pub fn Ledger.open(edit self, take changes: List<Position>) -> Position {
  position = changes.max() else panic("a job has a change")
  if @jobs.has(position) { panic("a change is in only one job") }
  @jobs[position] = Job { changes }
  position
}

// Notes that the job touches this entry. Returns whether the entry has to be rebuilt for it.
pub fn Ledger.mark(edit self, position: Position, id: Str) -> Bool {
  claim @jobs[position].marked.has(id)

  @jobs[position].marked = proof_only(@jobs[position].marked + [id])
  if @indexed.get(id) is some(version) and version >= position { return false }
  if not @jobs[position].stale.add(id) { return false }
  @waiting.get_or_insert(id, []).push(position)
  true
}

pub fn Ledger.finish_marking(edit self, position: Position) {
  @jobs[position].is_traced = true
  @close_if_done(position)
}

// Notes that the index has this version of the entry, or a later one.
pub fn Ledger.confirm(edit self, id: Str, version: Position) {
  claim @receipts == old @receipts + [Receipt { id, version }]

  @receipts = proof_only(@receipts + [Receipt { id, version }])
  @indexed[id] = version
  positions = @waiting.swap_remove(id) else return
  later = positions.filter(position => position > version)
  if not later.is_empty() { @waiting[id] = later }

  for position in positions {
    if position <= version {
      @jobs[position].stale.swap_remove(id)
      @close_if_done(position)
    }
  }
}

pub fn Ledger.is_stale(self, id: Str) -> Bool { @waiting.has(id) }

fn Ledger.close_if_done(edit self, position: Position) {
  if not @jobs[position].is_traced or not @jobs[position].stale.is_empty() { return }
  @closed = proof_only(@closed + [@jobs[position]])
  for change in @jobs[position].changes { @due.push_back(change) }
  @jobs.swap_remove(position)
}

// Drops the first changes in `due`, once the shop has their acknowledgment.
pub fn Ledger.forget_due(edit self, count: Size) {
  require count <= @due.size

  for _ in 0..count { @due.pop_front() }
}

// Frees the versions that can't spare a rebuild for any job at `position` or later.
pub fn Ledger.forget_versions_before(edit self, position: Int) {
  @indexed.retain((_, version) => version >= position)
}

pub fn Ledger.remembered_versions(self) -> Size { @indexed.size }
