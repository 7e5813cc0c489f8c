// Remembers the brands and categories that were read for one index, so that later batches needn't
// ask the shop again. What it gives a batch has to be as good as a new read, in two ways.
//
// It shows every change up to the batch's version. That's the feed's head, which may be far beyond
// the last change that was read, so it isn't enough to forget a record when its change comes.
//
// It's no older than any answer that an earlier batch had, or an entry could go back to older
// contents at a higher version. Of two reads that overlap, either may have the newer answer.
import lru { Lru }
import ./entries { Part }
import ./planner { FeedPage }
import ./records { Key, Position }

// `as_of` is the feed's head from before the read began, so the part shows every change up to it.
data Remembered { part: Part, as_of: Position }

// A read that the shop hasn't answered yet.
data Read {
  key: Key,
  as_of: Position,
  rival: Part? = none,        // the answer to another read of the record, if one ended meanwhile
  is_in_doubt: Bool = false,  // Whatever its answer is, there may be a newer one.
}

pub type ReadId = Int

pub type Memory {
  limit: Size,
  parts: Lru<Key, Remembered>,
  reads: Map<ReadId, Read> = Map(),
  next_id: ReadId = 0,
  head: Position = 0,

  // The feed has given every position after `skipped`, up to and including `cursor`.
  skipped: Position = 0,
  cursor: Position = 0,
}

pub fn Memory.new(limit: Size) -> Memory {
  Memory { limit, parts: Lru.new(max_entries: limit, max_weight: 0) }
}

// Takes a page of the feed that the planner has accepted, and forgets what it makes stale.
pub fn Memory.follow(edit self, page: FeedPage) {
  require page.head >= @head, page.changes.all(change => change.position <= page.head)

  @head = page.head
  for change in page.changes {
    // The feed leaves out acknowledged changes, and those may have been to any record.
    if change.position - 1 != @cursor { @skipped = max(@skipped, change.position - 1) }
    @cursor = change.position
    if change.record is some(key) and key.kind is not :product { @forget(key, change.position) }
  }
}

// Forgets the record, and doubts its reads, unless they began late enough to show this change.
fn Memory.forget(edit self, key: Key, change: Position) {
  if @parts.peek_index(key) is some(at) and @parts.value(at).as_of < change { @parts.remove(key) }
  for _, edit read in @reads {
    if read.key == key and read.as_of < change { read.is_in_doubt = true }
  }
}

// Returns the record if it's remembered, and is sure to show every change up to `version`.
pub fn Memory.recall(edit self, key: Key, version: Position) -> Part? {
  known = try @parts.get(key)
  has_seen_changes_since = @skipped <= known.as_of and version <= @cursor
  if version <= known.as_of or has_seen_changes_since { known.part } else { none }
}

// Call this before asking the shop for a record. Returns none if the answer won't be remembered.
pub fn Memory.start_read(edit self, key: Key) -> ReadId? {
  if key.kind is :product or @limit == 0 { return none }
  id = @next_id
  @next_id += 1
  @reads[id] = Read { key, as_of: @head }
  id
}

// `answer` is none if the read failed.
pub fn Memory.finish_read(edit self, id: ReadId, answer: Part?) {
  read = @reads.swap_remove(id) else panic("a read only ends once")
  part = answer else return
  for _, edit other in @reads {
    if other.key == read.key {
      if not other.can_keep(part) { other.is_in_doubt = true }
      other.rival = part
    }
  }

  if read.can_keep(part) {
    _ = @parts.put(read.key, Remembered { part, as_of: read.as_of }, weight: 0)
  } else {
    @parts.remove(read.key)  // This answer goes into entries, and it may be the newer one.
  }
}

// Overlapping reads that agree don't put each other in doubt, or a record that busy tasks keep
// reading might never be remembered.
fn Read.can_keep(self, answer: Part) -> Bool {
  not @is_in_doubt and (@rival is none or @rival == answer)
}
