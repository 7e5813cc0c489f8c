// Keeps track of which entries each change is waiting for, and so says when it's finished.
//
// An entry's version is the head of the feed from before any of its parts were read or recalled.
// Version v includes every change up to position v, and perhaps none after it.
import ./records { Key, Position }
import ./traces { Answer, Trace }

// The changes that one record had in a burst. A job is known by the last of them.
type Job {
  record: ProofOnly<Key?>,
  changes: List<Position>,
  is_traced: Bool = false,  // All of its entries have been marked.
  stale: Set<Text> = Set(),
  marked: ProofOnly<List<Text>> = proof_only([]),     // every entry that was ever marked for it
  answers: ProofOnly<List<Answer>> = proof_only([]),  // the pages that were read to find those
}

spec fn answers_of(trace: Trace?) -> [Answer] {
  if trace is some(search) { search.answers } else { [] }
}

// A product's only entry is its own. Those of a brand or a category are the ones that the shop
// listed.
spec fn is_entry_of(record: Key?, answers: [Answer], id: Str) -> Bool {
  record is some(key)
    and if key.kind is :product { key.id == id } else { traces.lists_product(answers, id) }
}

spec fn is_search_over(record: Key?, answers: [Answer]) -> Bool {
  if record is some(key) and key.kind is not :product {
    traces.is_exhaustive(answers, key)
  } else {
    true
  }
}

spec fn are_all_entries(record: Key?, answers: [Answer], marked: [Text]) -> Bool {
  opaque
  is_search_over(record, answers)
    and every id: Text { marked.has(id) == is_entry_of(record, answers, id) }
}

// The index's word that it has this version of an entry.
pub data Receipt { id: Text, version: Position }

spec fn is_confirmed(receipts: [Receipt], id: Str, position: Int) -> Bool {
  any receipt in receipts { receipt.id == id and receipt.version >= position }
}

spec fn is_complete(job: Job, receipts: [Receipt]) -> Bool {
  job.is_traced
    and every change in job.changes, id in job.marked { is_confirmed(receipts, id, change) }
}

spec fn waits_for_the_rest(job: Job, position: Int, receipts: [Receipt]) -> Bool {
  every id in job.marked { job.stale.has(id) or is_confirmed(receipts, id, position) }
}

spec fn is_closed(closed: [Job], change: Position) -> Bool {
  any job in closed { job.changes.has(change) }
}

pub type Ledger {
  jobs: Map<Position, Job> = Map(),

  // For each stale entry, the jobs that wait for it.
  waiting: Map<Text, List<Position>> = Map(),

  // The versions that the index confirmed lately. They spare an entry a second rebuild when another
  // change of the same burst reaches it later. Entries that only a fill wanted are left out, or it
  // would take twice the memory.
  indexed: Map<Text, Position> = Map(),

  // The changes whose entries are all current, in the order that they became so.
  pub readonly finished: List<Position> = [],

  pub readonly receipts: ProofOnly<List<Receipt>> = proof_only([]),  // every call of `confirm`
  closed: ProofOnly<List<Job>> = proof_only([]),
  pub readonly taken: ProofOnly<List<Position>> = proof_only([]),  // all that has left `finished`
}
  // A change is only finished when its job has found all of its entries, and the index has
  // confirmed each of them at a version that includes the change.
  claim every change in @finished { is_closed(@closed, change) }
  claim every change in @taken { is_closed(@closed, change) }
  claim every job in @closed { is_complete(job, @receipts) }
  claim every job in @closed { are_all_entries(job.record, job.answers, job.marked) }
  claim every _, job in @jobs {
    not job.is_traced or are_all_entries(job.record, job.answers, job.marked)
  }

  // Until then, the job waits for each entry that hasn't been confirmed at such a version.
  claim every position, job in @jobs { waits_for_the_rest(job, position, @receipts) }
  claim every position, job in @jobs {
    every change in job.changes { change <= position }
  }
  claim every id, version in @indexed { is_confirmed(@receipts, id, version) }

  // No job is stuck. Once it has found its entries, it's only open while one of them is stale, and
  // it's listed under each of those. Once it's closed, its changes are kept until they're taken.
  claim every _, job in @jobs { not job.is_traced or not job.stale.is_empty() }
  claim every position, job in @jobs {
    every id in job.stale {
      @waiting.get(id) is some(positions) and positions.has(position)
    }
  }
  claim every job in @closed, change in job.changes { @finished.has(change) or @taken.has(change) }

  // No change is lost or made up, and only `take_finished` drops one that's finished.
  claim every method except [open] {
    every record: Key?, change: Position { @has(record, change) == (old self).has(record, change) }
  }
  claim every method except [take_finished] { @taken == old @taken }

  // What each method leaves alone.
  claim every method except [open, finish_marking] {
    every job: Position, record: Key? {
      @is_marking(job, record) == (old self).is_marking(job, record)
    }
  }
  claim every method except [confirm] { @receipts == old @receipts }
  claim every method except [mark, finish_marking] {
    every job: Position, entry: Text {
      @has_marked(job, entry) == (old self).has_marked(job, entry)
    }
  }
  claim every method except [mark, confirm] {
    every entry: Text { @is_stale(entry) == (old self).is_stale(entry) }
  }

// Whether there's a job for this record at this position, which may yet mark more entries.
pub spec fn Ledger.is_marking(self, position: Position, record: Key?) -> Bool {
  @jobs.get(position) is some(job) and not job.is_traced and job.record == record
}

// Whether a job that's still marking has marked this entry.
pub spec fn Ledger.has_marked(self, position: Position, id: Str) -> Bool {
  @jobs.get(position) is some(job) and not job.is_traced and job.marked.has(id)
}

// Whether a job, open or closed, has this change to this record.
pub spec fn Ledger.has(self, record: Key?, change: Position) -> Bool {
  is_in_a_job(@jobs, @closed, record, change)
}

spec fn is_in_a_job(
  jobs: Map<Position, Job>,
  closed: [Job],
  record: Key?,
  change: Position,
) -> Bool {
  (any _, job in jobs { job.record == record and job.changes.has(change) })
    or any job in closed { job.record == record and job.changes.has(change) }
}

pub fn Ledger.new() -> Ledger { Ledger {} }

// Starts a job for these changes, and returns its position.
pub fn Ledger.open(edit self, record: Key?, take changes: List<Position>) -> Position {
  claim every key: Key?, change: Position {
    @has(key, change) == ((old self).has(key, change) or (key == record and changes.has(change)))
  }

  claim every job: Position, key: Key? {
    @is_marking(job, key) == ((old self).is_marking(job, key) or (job == result and key == record))
  }

  claim every key: Key? { not (old self).is_marking(result, key) }

  position = changes.max() else panic("a job has a change")
  if @jobs.has(position) { panic("a change is in only one job") }
  @jobs[position] = Job { record: proof_only(record), changes }
  position
}

// Notes that the job touches this entry. Returns whether the entry has to be rebuilt for it.
pub fn Ledger.mark(edit self, position: Position, id: Str) -> Bool {
  proved require any record: Key? { @is_marking(position, record) }
  claim @jobs[position].marked.has(id)
  claim every job: Position, entry: Text {
    @has_marked(job, entry)
      == ((old self).has_marked(job, entry) or (job == position and entry == id))
  }

  claim every other: Text {
    @is_stale(other) == ((old self).is_stale(other) or (result and other == id))
  }

  @jobs[position].marked = proof_only(@jobs[position].marked + [id])
  if @indexed.get(id) is some(version) and version >= position { return false }
  if not @jobs[position].stale.add(id) { return false }
  @waiting.get_or_insert(id, []).push(position)
  true
}

// `trace` is the search that found the entries of a brand or a category. Only the proof reads it.
pub fn Ledger.finish_marking(edit self, position: Position, trace: Trace? = none) {
  // Marking only ends after the last page, and with exactly the record's entries marked.
  proved require any record: Key? {
    @is_marking(position, record) and is_search_over(record, answers_of(trace)) and every id: Text {
      @has_marked(position, id) == is_entry_of(record, answers_of(trace), id)
    }
  }

  claim every job: Position, record: Key? {
    @is_marking(job, record) == (job != position and (old self).is_marking(job, record))
  }

  claim every job: Position, id: Text {
    @has_marked(job, id) == (job != position and (old self).has_marked(job, id))
  }

  @jobs[position].answers = proof_only(answers_of(trace))
  @jobs[position].is_traced = true
  close_if_done(edit @jobs, edit @finished, edit @closed, position)
}

// Notes that the index has this version of the entry.
pub fn Ledger.confirm(edit self, id: Str, version: Position) {
  claim @receipts == old @receipts + [Receipt { id, version }]
  claim every position, job in @jobs { position > version or not job.stale.has(id) }
  claim every other: Text {
    other == id or @is_stale(other) == (old self).is_stale(other)
  }

  @receipts = proof_only(@receipts + [Receipt { id, version }])
  positions = @waiting.swap_remove(id) else return
  @indexed[id] = version
  later = positions.filter(position => position > version)
  if not later.is_empty() { @waiting[id] = later }

  for at, position in positions {
    invariant every change in @finished { is_closed(@closed, change) }
    invariant every change in @taken { is_closed(@closed, change) }
    invariant every job in @closed { is_complete(job, @receipts) }
    invariant every job in @closed { are_all_entries(job.record, job.answers, job.marked) }
    invariant every _, job in @jobs {
      not job.is_traced or are_all_entries(job.record, job.answers, job.marked)
    }

    invariant every open, job in @jobs { waits_for_the_rest(job, open, @receipts) }
    invariant every open, job in @jobs {
      every change in job.changes { change <= open }
    }

    invariant every record: Key?, change: Position {
      @has(record, change) == (old self).has(record, change)
    }

    invariant every open, job in @jobs {
      every other in job.stale {
        (@waiting.get(other) is some(listed) and listed.has(open))
          or (other == id and open <= version and positions[at..].has(open))
      }
    }

    if position <= version {
      @jobs[position].stale.swap_remove(id)
      close_if_done(edit @jobs, edit @finished, edit @closed, position)
    }
  }
}

pub fn Ledger.changes_in(self, position: Position) -> List<Position> { @jobs[position].changes }

pub fn Ledger.is_stale(self, id: Str) -> Bool { @waiting.has(id) }

fn close_if_done(
  edit jobs: Map<Position, Job>,
  edit finished: List<Position>,
  edit closed: ProofOnly<List<Job>>,
  position: Position,
) {
  spec job = (old jobs)[position]
  claim if job.is_traced and job.stale.is_empty() {
    not jobs.has(position)
      and identical(closed, old closed + [job])
      and finished == old finished + job.changes
  } else {
    identical(jobs, old jobs)
      and identical(closed, old closed)
      and identical(finished, old finished)
  }

  claim every other: Position {
    other == position or identical(jobs.get(other), (old jobs).get(other))
  }

  claim every record: Key?, change: Position {
    is_in_a_job(jobs, closed, record, change) == is_in_a_job(old jobs, old closed, record, change)
  }

  claim every change in finished { (old finished).has(change) or is_closed(closed, change) }
  claim every change: Position {
    if is_closed(old closed, change) { is_closed(closed, change) }
  }

  if not jobs[position].is_traced or not jobs[position].stale.is_empty() { return }
  closed = proof_only(closed + [jobs[position]])
  finished.extend(jobs[position].changes)
  jobs.swap_remove(position)
}

pub fn Ledger.take_finished(edit self) -> List<Position> {
  claim result == old @finished and @finished.is_empty() and @taken == old @taken + result

  @taken = proof_only(@taken + @finished)
  replace(edit @finished, [])
}

// Frees the versions that can't spare a rebuild for any job at `position` or later.
pub fn Ledger.forget_versions_before(edit self, position: Int) {
  @indexed.retain((_, version) => version >= position)
}

pub fn Ledger.remembered_versions(self) -> Size { @indexed.size }
