import ./retries { Loss }

const a = records.product("a")
const b = records.product("b")
const c = records.product("c")
const d = records.product("d")

fn Agenda.start_all(edit self, lane: Lane) -> List<Key> {
  var items = List<Key>()
  while @start(lane, :first) is some(item) { items.push(item) }
  items
}

test "each lane runs its own items in order, once each" {
  var agenda = Agenda()
  for item in [a, b, a] { agenda.add(item, :cascades) }
  for item in [c, d, c] { agenda.add(item, :foreground) }
  expect agenda.start_all(:foreground) == [c, d]
  expect agenda.start_all(:cascades) == [a, b]
}

test "an item that two lanes ask for runs in the earlier one" {
  var agenda = Agenda()
  (earlier, later): (Lane, Lane) = each(
    (:foreground, :cascades),
    (:foreground, :imports),
    (:cascades, :imports),
    (:foreground, :fill),
    (:cascades, :fill),
    (:fill, :imports),
  )
  for lane in each([earlier, later], [later, earlier]) { agenda.add(a, lane) }
  expect agenda.start_all(later).is_empty()
  expect agenda.start_all(earlier) == [a]
}

test "a running item isn't started again until it's requeued" {
  var agenda = Agenda()
  agenda.add(a, :cascades)
  expect agenda.start(:cascades, :first) == a
  agenda.add(a, :foreground)
  expect agenda.start(each(Lane.all), each(Attempt.all)) is none
  agenda.requeue(a)
  expect agenda.start(:foreground, :first) == a
  agenda.finish(a)
  expect agenda.slots.is_empty()
}

test "an item rests for longer after each failure, up to half a minute" {
  var agenda = Agenda(), now = Clock.monotonic()
  agenda.add(a, :foreground)
  expect agenda.start(:foreground, :first) == a
  for rest in [250ms, 500ms, 1s, 2s, 4s, 8s, 16s, 30s, 30s] {
    agenda.rest(a, now)
    now = now + rest
    agenda.wake(now - 1ms)
    for attempt in Attempt.all { expect agenda.start(:foreground, attempt) is none }
    agenda.wake(now)
    expect agenda.start(:foreground, :retry) == a
  }
}

test "asking for a resting item wakes it, and its old alarm doesn't start it twice" {
  var agenda = Agenda()
  now = Clock.monotonic()
  agenda.add(a, :foreground)
  expect agenda.start(:foreground, :first) == a
  agenda.rest(a, now)
  agenda.add(a, :foreground)
  expect agenda.start(:foreground, :first) == a
  agenda.wake(now + 1m)
  expect agenda.start(:foreground, each(Attempt.all)) is none
}

test "the background wakes an item that failed in the foreground, but only as a retry" {
  var agenda = Agenda()
  agenda.add(a, :foreground)
  expect agenda.start(:foreground, :first) == a
  agenda.rest(a, Clock.monotonic())
  agenda.add(a, :cascades)
  expect agenda.start(each(Lane.all), :first) is none
  expect agenda.start(:foreground, :retry) == a
}

test "whenever a failing item is asked for, it then runs without a rest" {
  var agenda = Agenda(), now = Clock.monotonic()
  failed_in = each(Lane.all)
  asked_in = each(Lane.all)
  agenda.add(a, failed_in)

  // It's queued, running and resting in turn.
  steps = each(2..9)
  for step in 0..steps {
    match step % 3 {
      0 => expect agenda.start(failed_in, if step == 0 { :first } else { :retry }) == a
      1 => agenda.rest(a, now)
      else => {
        now = now + 1m
        agenda.wake(now)
      }
    }
  }

  agenda.add(a, asked_in)
  if agenda.is_running(a) { agenda.rest(a, now) }
  (lane, attempt): (Lane, Attempt) = match (failed_in, asked_in) {
    (:foreground, :cascades | :fill | :imports) => (failed_in, :retry)
    (:cascades, :fill | :imports) | (:fill, :imports) => (failed_in, :retry)
    else => (asked_in, :first)
  }

  expect agenda.start(lane, attempt) == a

  // That only spares it one rest.
  agenda.rest(a, now)
  for next in Attempt.all { expect agenda.start(lane, next) is none }
}

test "the items of a lost call are halved after three tries, or one that times out" {
  var agenda = Agenda(), now = Clock.monotonic()
  (loss, sizes): (Loss, List<Int>) =
    each((:timed_out, [2, 1, 1]), (:failed, [3, 3, 2, 2, 2, 1]), (:throttled, [3, 3, 2, 2, 2, 1]))
  agenda.add(a, :foreground)
  var size = 3
  for at, expected in sizes {
    expect agenda.start(:foreground, if at == 0 { :first } else { :retry }) == a
    agenda.rest(a, now, :lost_call(size, loss))
    agenda.add(a, :foreground)  // A new change ends its rest, but it stays in its group.
    size = agenda.group_of(a)?.size else panic("it's in a group")
    expect size == expected
  }

  expect agenda.start(:foreground, :retry) == a
  agenda.rest(a, now, :rejected)
  expect agenda.group_of(a) is none
}

fn company_of(groups: [Group?]) -> Company {
  var company = Company(100)
  for group in groups { company.add(group) }
  company
}

test "an item of a lost call only joins others like it, and no more than its group allows" {
  var agenda = Agenda()
  now = Clock.monotonic()
  for item in [a, b, c] { agenda.add(item, :foreground) }
  _ = agenda.start_all(:foreground)
  agenda.rest(a, now, :rejected)
  for at, item in [b, c] {
    agenda.rest(item, now + 1ms * (at + 1), :lost_call(2, :failed))
  }

  agenda.wake(now + 1s)
  large = Group { size: 9, suspicion: 0 }
  expect agenda.start(:foreground, :retry) == a
  expect agenda.start(:foreground, :retry, company_of([none])) is none
  expect agenda.start(:foreground, :retry) == b
  expect agenda.start(:foreground, :retry, company_of([large, large])) is none
  expect agenda.start(:foreground, :retry, company_of([large])) == c
}

test "a rest only shortens again if the item may be blameless, and another retry succeeded" {
  var agenda = Agenda(), now = Clock.monotonic()
  (setback, may_be_blameless): (Setback, Bool) = each(
    (:busy, true),
    (:lost_call(2, :failed), true),
    (:lost_call(1, :failed), false),
    (:lost_call(1, :throttled), true),
    (:rejected, false),
    (:unread, false),
  )
  for item in [a, b] { agenda.add(item, :foreground) }
  for at, item in agenda.start_all(:foreground) { agenda.rest(item, now + 1ms * at, setback) }
  now = now + 1s
  agenda.wake(now)
  for item in [a, b] { expect agenda.start(:foreground, :retry) == item }

  has_succeeded = each(false, true)
  if has_succeeded { agenda.finish(b) }
  agenda.rest(a, now, setback)
  agenda.wake(now + 250ms)
  expect (agenda.start(:foreground, :retry) == a) == (may_be_blameless and has_succeeded)
}
