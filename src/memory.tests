import json
import random
import ./planner { Change }
import ./records { Record, brand, category, product }

const acme = brand("acme")

fn revision(number: Int) -> Part {
  :found(Record { contents: json.encode_raw(number), references: [] })
}

fn Memory.begin(edit self, key: Key) -> ReadId { @start_read(key) else panic("it's remembered") }

fn Memory.learn(edit self, key: Key, part: Part) { @finish_read(@begin(key), part) }

fn Memory.hear(edit self, position: Position, record: Key?, head: Position) {
  @follow(FeedPage { changes: [Change { position, record }], head })
}

test "a brand or a category is remembered, even as absent, until it changes" {
  (key, namesake) = each((brand("a"), category("a")), (category("a"), brand("a")))
  part = each(revision(0), Part.absent)
  var memory = Memory(10)
  expect memory.recall(key, 0) is none
  memory.learn(key, part)
  memory.hear(1, each(some(namesake), some(product("a")), none), head: 1)
  expect memory.recall(key, 1) == part and memory.recall(namesake, 1) is none

  memory.hear(2, key, head: 2)
  expect memory.recall(key, 2) is none
}

test "a product or a failed read isn't remembered, and nothing is with a limit of 0" {
  var memory = Memory(10), empty = Memory(0)
  expect memory.start_read(product("kettle")) is none and empty.start_read(acme) is none
  memory.finish_read(memory.begin(acme), none)
  expect memory.recall(acme, 0) is none and memory.reads.is_empty()
}

test "the record that was used longest ago makes room" (uses: List<u8>) {
  limit = each(1, 2, 5)
  var memory = Memory(limit), latest = List<Key>()
  for use in uses {
    key = if use % 2 == 0 { brand("{use % 7}") } else { category("{use % 3}") }
    expect (memory.recall(key, 0) is not none) == latest.last_items(limit).has(key)
    if not latest.last_items(limit).has(key) { memory.learn(key, :absent) }
    latest.retain(other => other != key)
    latest.push(key)
    expect memory.parts.size() == min(latest.size, limit)
  }
}

test "a record isn't used for a version that may have an unread change to it" {
  var memory = Memory(10)
  memory.learn(acme, revision(0))
  memory.hear(1, product("kettle"), head: 3)
  expect memory.recall(acme, 1) == revision(0) and memory.recall(acme, 3) is none

  memory.hear(2, product("kettle"), head: 3)
  memory.hear(3, product("kettle"), head: 3)
  expect memory.recall(acme, 3) == revision(0)
}

test "a record that was read after a change outlasts it, however late the feed gives that" {
  var memory = Memory(10)
  memory.hear(1, product("kettle"), head: 3)
  memory.learn(acme, revision(2))
  expect memory.recall(acme, 3) == revision(2)
  memory.hear(2, acme, head: 3)
  expect memory.recall(acme, 3) == revision(2)
}

test "a skipped position only casts doubt on what was read before it" {
  var memory = Memory(10)
  memory.follow(FeedPage { changes: [], head: 57 })
  memory.learn(acme, revision(0))
  expect memory.recall(acme, 57) == revision(0)
  memory.hear(58, product("kettle"), head: 58)
  expect memory.recall(acme, 58) == revision(0)

  memory.hear(60, product("kettle"), head: 60)
  expect memory.recall(acme, 60) is none
}

test "a read isn't remembered if its record's change overtakes it" {
  var memory = Memory(10)
  slow = memory.begin(acme)
  memory.hear(1, acme, head: 1)
  memory.finish_read(slow, revision(0))
  expect memory.recall(acme, 1) is none
}

test "reads that overlap are only remembered if they agree" {
  var memory = Memory(1)
  reads = List.filled_by(3, _ => memory.begin(acme))
  answers = List.filled_by(3, _ => revision(each(0, 1)))
  is_crowded_out = each(false, true)
  for at, read in reads {
    if is_crowded_out { memory.learn(brand("other"), :absent) }
    memory.finish_read(read, answers[at])
    do_agree = answers[..at].all(earlier => earlier == answers[at])
    expect memory.recall(acme, 0) == if do_agree { some(answers[at]) } else { none }
  }
}

test "a changed record is remembered again, though its reads never stop overlapping" {
  var memory = Memory(10)
  first = memory.begin(acme)
  memory.hear(1, acme, head: 1)
  second = memory.begin(acme)
  memory.finish_read(first, revision(0))
  third = memory.begin(acme)
  memory.finish_read(second, revision(1))
  _ = memory.begin(acme)
  memory.finish_read(third, revision(1))
  expect memory.recall(acme, 1) == revision(1)
}

// `answer` is the revision that the shop has sent, once it has.
data Call { id: ReadId, key: Key, answer: Int? = none }

// A record's revision is the position of its last change.
fn last_change(history: [Key], key: Key) -> Int {
  (history.find_last_where(changed => changed == key) else -1) + 1
}

test "what's recalled is as new as the version and as every earlier answer" (seed: u64) {
  keys: List<Key> = [acme, brand("delve"), category("tea")]
  var rng = random.new(seed), memory = Memory(1 + rng.below(3))
  var history = List<Key>(), calls = List<Call>(), newest = Map<Key, Int>()
  var page: FeedPage? = none, cursor = 0, head = 0
  for _ in 0..2000 {
    key = keys[rng.below(keys.size)]
    match rng.below(12) {
      0 => history.push(key)
      1 | 2 => if page.take() is some(sent) {
        memory.follow(sent)
        head = sent.head
        cursor = sent.changes.last()?.position else cursor
      } else {
        // A page may stop short of the head, and leaves out what someone else has acknowledged.
        var changes = List<Change>()
        for at in cursor..min(cursor + rng.below(4), history.size) {
          if rng.below(10) > 0 {
            changes.push(Change { position: at + 1, record: history[at] })
          }
        }

        page = FeedPage { changes, head: history.size }
      }
      3 | 4 => calls.push(Call { id: memory.begin(key), key })
      else => if not calls.is_empty() {
        call = calls.swap_remove(rng.below(calls.size))
        if call.answer is some(answer) {
          memory.finish_read(call.id, revision(answer))
          newest[call.key] = max(answer, newest.get(call.key) else 0)
        } else if rng.below(10) == 0 {
          memory.finish_read(call.id, none)
        } else {
          calls.push(Call { ..call, answer: last_change(history, call.key) })
        }
      }
    }

    version = max(head - rng.below(3), 0)
    if memory.recall(key, version) is some(:found(record)) {
      shown = record.contents.decode<Int>()
      expect shown >= last_change(history[..version], key) and shown == newest[key]
    }
  }
}
