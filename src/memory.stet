// Remembers the brands and categories that were read for one index, so that later batches needn't
// ask the shop again. What it gives a batch has to be as good as a new read, in two ways.
//
// It shows every change up to the batch's version. That's the feed's head, which may be far beyond
// the last change that was read, so it isn't enough to forget a record when its change comes.
//
// It's no older than any answer that an earlier batch had, or an entry could go back to older
// contents at a higher version. Of two reads that overlap, either may have the newer answer.
import lru { Lru }
import ./entries { Part }
import ./planner { Change, FeedPage }
import ./records { Key, Position }

// `as_of` is the feed's head from before the read began, so the part shows every change up to it.
data Remembered { part: Part, as_of: Position }

// A read that the shop hasn't answered yet.
data Read {
  key: Key,
  as_of: Position,
  rival: Part? = none,        // the answer to another read of the record, if one ended meanwhile
  is_in_doubt: Bool = false,  // Whatever its answer is, there may be a newer one.
}

// Reads are numbered in the order that they begin.
pub type ReadId = Int

// What the shop said to a read. It ended before the read `next_id` began, or any later one.
data Answer { id: ReadId, key: Key, as_of: Position, part: Part, next_id: ReadId }

spec fn is_unchanged_since(changes: [Change], key: Key, as_of: Position) -> Bool {
  every change in changes { change.record != key or change.position <= as_of }
}

// Whether each answer that differs from this one had come before its read began.
spec fn is_newest(answer: Answer, answers: [Answer]) -> Bool {
  every other in answers {
    other.key != answer.key or other.part == answer.part or other.next_id <= answer.id
  }
}

// Whether the feed has given each position from the read up to `version`, all for other records.
spec fn is_current(answer: Answer, changes: [Change], version: Position) -> Bool {
  every position in answer.as_of..version {
    any change in changes {
      change.position == position + 1 and change.record != answer.key
    }
  }
}

pub type Memory {
  limit: Size,
  parts: Lru<Key, Remembered>,
  reads: Map<ReadId, Read> = Map(),
  next_id: ReadId = 0,
  head: Position = 0,

  // The feed has given every position after `skipped`, up to and including `cursor`.
  skipped: Position = 0,
  cursor: Position = 0,

  changes: ProofOnly<List<Change>> = proof_only([]),  // all that `follow` was given
  answers: ProofOnly<List<Answer>> = proof_only([]),  // all that `finish_read` was given
}
  // It never has more records than its limit, or a product.
  claim @parts.size() <= @limit
  claim every method { @limit == old @limit }
  claim lru.is_well_formed(@parts) and lru.is_within_limits(@parts)
  claim @parts.max_entries == max(@limit, 1)
  claim every entry in @parts.entries { lru.never_expires(entry) }
  claim every id, read in @reads {
    @limit > 0 and read.key.kind is not :product and id < @next_id
  }
  claim every answer in @answers {
    answer.key.kind is not :product and answer.next_id <= @next_id
  }

  // Each record is the shop's newest answer, and the feed has given no change to it since.
  claim every key: Key {
    if lru.value_of(@parts, key) is some(known) {
      is_unchanged_since(@changes, key, known.as_of) and any answer in @answers {
        answer.key == key
          and answer.as_of == known.as_of
          and answer.part == known.part
          and is_newest(answer, @answers)
      }
    }
  }

  // A read that isn't in doubt has missed no change, and knows every answer that came meanwhile.
  claim every _, read in @reads {
    read.is_in_doubt or is_unchanged_since(@changes, read.key, read.as_of)
  }
  claim every id, read in @reads {
    read.is_in_doubt or every answer in @answers {
      answer.key != read.key or answer.next_id <= id or read.rival == answer.part
    }
  }

  claim every change in @changes { change.position <= @head }
  claim every position in @skipped..@cursor {
    any change in @changes { change.position == position + 1 }
  }
  claim every method except [follow] { @head == old @head }
  claim every method except [finish_read] { @answers == old @answers }

pub fn Memory.new(limit: Size) -> Memory {
  claim result.limit == limit

  Memory { limit, parts: Lru.new(max_entries: limit, max_weight: 0) }
}

// Takes a page of the feed that the planner has accepted, and forgets what it makes stale.
pub fn Memory.follow(edit self, page: FeedPage) {
  require page.head >= @head, page.changes.all(change => change.position <= page.head)
  claim @head == page.head and @changes == old @changes + page.changes

  @head = page.head
  for change in page.changes {
    if change.record is some(key) and key.kind is not :product { @forget(key, change.position) }

    // The feed leaves out acknowledged changes, and those may have been to any record.
    if change.position - 1 != @cursor { @skipped = max(@skipped, change.position - 1) }
    @cursor = change.position
    @changes = proof_only(@changes + [change])
  }
}

// Forgets the record, and doubts its reads, unless they began late enough to show this change.
fn Memory.forget(edit self, key: Key, change: Position) {
  claim if lru.value_of(@parts, key) is some(known) { known.as_of >= change }
  claim every _, read in @reads { read.key != key or read.as_of >= change or read.is_in_doubt }

  if @parts.peek_index(key) is some(at) and @parts.value(at).as_of < change { @parts.remove(key) }
  for _, edit read in @reads {
    if read.key == key and read.as_of < change { read.is_in_doubt = true }
  }
}

// Returns the record if it's remembered, and is sure to show every change up to `version`.
pub fn Memory.recall(edit self, key: Key, version: Position) -> Part? {
  claim if result is some(part) {
    key.kind is not :product and any answer in @answers {
      answer.key == key
        and answer.part == part
        and is_current(answer, @changes, version)
        and is_newest(answer, @answers)
    }
  }

  known = try @parts.get(key)
  has_seen_changes_since = @skipped <= known.as_of and version <= @cursor
  if version <= known.as_of or has_seen_changes_since { known.part } else { none }
}

// Call this before asking the shop for a record. Returns none if the answer won't be remembered.
pub fn Memory.start_read(edit self, key: Key) -> ReadId? {
  claim (result is none) == (key.kind is :product or @limit == 0)
  claim if result is some(id) { @reads[id].key == key and @reads[id].as_of == @head }

  if key.kind is :product or @limit == 0 { return none }
  id = @next_id
  @next_id += 1
  @reads[id] = Read { key, as_of: @head }
  id
}

// `answer` is none if the read failed.
pub fn Memory.finish_read(edit self, id: ReadId, answer: Part?) {
  read = @reads.swap_remove(id) else panic("a read only ends once")
  part = answer else return
  @answers = proof_only(
    @answers + [Answer { id, key: read.key, as_of: read.as_of, part, next_id: @next_id }]
  )

  for _, edit other in @reads {
    if other.key == read.key {
      if not other.can_keep(part) { other.is_in_doubt = true }
      other.rival = part
    }
  }

  if read.can_keep(part) {
    _ = @parts.put(read.key, Remembered { part, as_of: read.as_of }, weight: 0)
  } else {
    @parts.remove(read.key)  // This answer goes into entries, and it may be the newer one.
  }
}

// Overlapping reads that agree don't put each other in doubt, or a record that busy tasks keep
// reading might never be remembered.
fn Read.can_keep(self, answer: Part) -> Bool {
  not @is_in_doubt and (@rival is none or @rival == answer)
}
