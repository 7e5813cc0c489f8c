import json
import ./records { Record, brand, product }

fn found(references: List<Key> = []) -> Fetch {
  :fetched(:found(Record { contents: json.encode_raw(0), references }))
}

fn Drafts.start_all(edit self, now: MonotonicTime) -> List<Job> {
  var jobs = List<Job>()
  while @start_read(now) is some(job) { jobs.push(job) }
  jobs
}

// Answers each read that can start now, unless the answer is none. Returns those that are left.
fn Drafts.answer_all(edit self, now: MonotonicTime, answer: fn(Key) -> Fetch?) -> List<Job> {
  var left = List<Job>()
  while @start_read(now) is some(job) {
    if answer(job.key) is some(fetch) { _ = @finish_read(job, fetch, now) } else { left.push(job) }
  }

  left
}

fn Ready.written(self) -> List<Text> { @writes.map(write => copy write.id) }

test "a batch's entries are ready together, and a shared part is read once" {
  now = Clock.monotonic()
  var drafts = Drafts(2)
  drafts.add(Batch { version: 3, ids: ["a", "b", "c"] }, now)
  [first, second] = drafts.start_all(now) else panic("two reads start")
  for job in [first, second] { _ = drafts.finish_read(job, found([brand("acme")]), now) }

  jobs = drafts.start_all(now)
  expect jobs.map(job => (copy job.key, job.version)) == [(brand("acme"), 3), (product("c"), 3)]
  expect not drafts.finish_read(jobs[0], found(), now)
  expect drafts.take_ready(now) is none and not drafts.has_room(now)

  expect drafts.finish_read(jobs[1], :failed("no"), now)
  ready = drafts.take_ready(now) else panic("all have been read")
  expect ready.batch == Batch { version: 3, ids: ["a", "b", "c"] } and ready.written() == ["a", "b"]
  expect ready.failures == [(product("c"), "no")] and drafts.open.is_empty()
}

test "an overdue read holds back only the entries that need it" {
  start = Clock.monotonic()
  var drafts = Drafts(8)
  drafts.add(Batch { version: 3, ids: ["a", "b"] }, start)
  late = drafts.answer_all(start, key => match key.id {
    "a" => found([brand("slow")])
    "b" => found()
    else => none
  })

  now = start + pacing.overdue_after
  expect drafts.take_ready(now - 1ms) is none and not drafts.has_room(now - 1ms)
  expect drafts.take_ready(now)?.written() == ["b"] and drafts.has_room(now)

  drafts.add(Batch { version: 4, ids: ["c"] }, now)
  expect drafts.finish_read(late[0], found(), now)
  expect drafts.take_ready(now)?.batch == Batch { version: 3, ids: ["a"] }
}

test "overdue reads make room for others, up to a limit" {
  var drafts = Drafts(8), now = Clock.monotonic(), started = List<Int>()
  drafts.add(Batch { version: 0, ids: List.filled_by(100, i => "{i}") }, now)
  for _ in 0..9 {
    started.push(drafts.start_all(now).size)
    now = now + pacing.overdue_after
  }

  expect started == [8, 8, 8, 8, 8, 8, 8, 2, 0] and not drafts.has_room(now)
}

type Step = add(size: u8) | wait | answer(which: u8, brand: u8) | fail_read(which: u8) | hand_over

test "each entry is handed over once, at its batch's version" (steps: List<Step>) {
  var drafts = Drafts(2), now = Clock.monotonic(), running = List<Job>()
  var added = List<(Text, Position)>(), handed = List<(Text, Position)>()
  for version, step in steps + List.filled(8 * steps.size, Step.hand_over) {
    running.append(drafts.start_all(now))
    match step {
      :add(size) => {
        ids = List.filled_by(Int(size % 3) + 1, i => "{version}-{i}")
        for id in ids { added.push((id, version)) }
        drafts.add(Batch { version, ids }, now)
      }
      :wait => now = now + pacing.overdue_after
      :answer(which, _) | :fail_read(which) => if not running.is_empty() {
        job = running.remove(Int(which) % running.size)
        fetch: Fetch = match step {
          :answer(_, id) => found(if job.key.kind is :product { [brand("{id % 2}")] } else { [] })
          else => :failed("no")
        }

        _ = drafts.finish_read(job, fetch, now)
      }
      :hand_over => {
        // The last steps also answer whatever is left.
        if version >= steps.size and running.pop() is some(job) {
          _ = drafts.finish_read(job, found(), now)
        }

        ready = drafts.take_ready(now) else continue
        for id in ready.batch.ids { handed.push((id, ready.batch.version)) }
      }
    }
  }

  expect handed.sorted() == added.sorted() and drafts.open.is_empty()
}

test "a run of 429s pauses a batch, which asks again only if the shop has answered meanwhile" {
  start = Clock.monotonic()
  var drafts = Drafts(1)
  drafts.add(Batch { version: 0, ids: ["ok", "a", "b", "c", "d"] }, start)
  _ = drafts.answer_all(start, key => if key.id == "ok" { found() } else { :throttled("429") })

  var now = start + pacing.shop_pause
  expect drafts.start_read(now - 1ms) is none and drafts.take_ready(now - 1ms) is none
  is_still_busy = each(false, true)
  _ = drafts.answer_all(now, _ => if is_still_busy { :throttled("429") } else { found() })

  now = now + pacing.shop_pause
  expect drafts.start_read(now) is none
  ready = drafts.take_ready(now) else panic("it has given up on any that were throttled")
  expect ready.crowded_out.size == ready.failures.size == if is_still_busy { 4 } else { 0 }
  expect ready.writes.size + ready.crowded_out.size == 5
}

test "a batch that a rate limit holds up leaves the entries that it hasn't begun for later" {
  var drafts = Drafts(1), now = Clock.monotonic()
  drafts.add(Batch { version: 0, ids: List.filled_by(100, i => "{i}") }, now)
  for _ in 0..6 {
    var allowance = 2
    _ = drafts.answer_all(now, _ => {
      allowance -= 1
      if allowance >= 0 { found() } else { :throttled("429") }
    })

    now = now + pacing.shop_pause
  }

  ready = drafts.take_ready(now) else panic("it has gone on for long enough")
  expect ready.writes.size == 10 and ready.crowded_out.size == 90
  expect ready.failures
    == List.filled_by(90, i => (product("{i + 10}"), copy "the shop is too busy"))
}
