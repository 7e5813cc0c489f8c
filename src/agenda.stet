// Decides what to work on next. An item waits in one of two lanes, which have their own workers. It
// runs in one place at a time, and rests for a while after a failure.
import backoff
import ./records { Key }

pub type Lane = foreground | background

const first_rest = 250ms
const longest_rest = 30s

type Phase = queued | running | resting(until: MonotonicTime)
type Slot { lane: Lane, phase: Phase = :queued, failures: Size = 0 }
type Alarm { at: MonotonicTime, item: Key }

fn is_earlier(one: Alarm, other: Alarm) -> Bool { one.at < other.at }

// `slots` says where each item is. The queues and alarms may still name an item that has since
// moved, and those are skipped as they come up.
pub type Agenda { slots: Map<Key, Slot>, queues: [Deque<Key>; 2], alarms: Heap<Alarm> }
  // No item is stranded. One that isn't running is in its lane's queue, or has an alarm set.
  claim every item, slot in @slots {
    if slot.phase is :queued { @queues[Int(slot.lane)].has(item) }
  }
  claim every item, slot in @slots {
    if slot.phase is :resting(until) { @alarms.items().has(Alarm { at: until, item }) }
  }
  claim is_heap(@alarms.items(), is_earlier)

// Whether the item is queued, running or resting.
pub spec fn Agenda.has(self, item: Key) -> Bool { @slots.has(item) }

pub spec fn Agenda.is_in(self, item: Key, lane: Lane) -> Bool {
  @slots.get(item) is some(slot) and slot.lane == lane
}

pub spec fn Agenda.is_queued(self, item: Key, lane: Lane) -> Bool {
  @slots.get(item) is some(slot) and slot.lane == lane and slot.phase is :queued
}

pub spec fn Agenda.has_overslept(self, now: MonotonicTime) -> Bool {
  any _, slot in @slots { slot.phase is :resting(until) and until <= now }
}

pub fn Agenda.new() -> Agenda {
  claim every key: Key { not result.has(key) }

  Agenda { slots: Map(), queues: [Deque(), Deque()], alarms: Heap() }
}

// At least as many as the items that are queued in the lane.
pub fn Agenda.backlog(self, lane: Lane) -> Size { @queues[Int(lane)].size }

// Asks for an item to be run. The foreground wins if it was asked for in both lanes. An item that's
// resting is woken, since whatever asks for it may have mended it.
pub fn Agenda.add(edit self, item: Key, lane: Lane) {
  claim every key: Key { @has(key) == (key == item or (old self).has(key)) }
  claim every key: Key {
    @is_in(key, :foreground)
      == ((key == item and lane is :foreground) or (old self).is_in(key, :foreground))
  }

  claim every key: Key { @is_running(key) == (old self).is_running(key) }

  edit slot = @slots.get(item) else {
    @slots[item] = Slot { lane }
    return @queues[Int(lane)].push_back(item)
  }

  is_promoted = lane is :foreground and slot.lane is :background
  if is_promoted { slot.lane = :foreground }
  match slot.phase {
    :running => {}
    :queued => if is_promoted { enqueue(edit @queues, edit slot, item) }
    :resting(_) => enqueue(edit @queues, edit slot, item)
  }
}

fn enqueue(edit queues: [Deque<Key>; 2], edit slot: Slot, item: Key) {
  slot.phase = :queued
  queues[Int(slot.lane)].push_back(item)
}

pub fn Agenda.is_running(self, item: Key) -> Bool {
  @slots.get(item) is some(slot) and slot.phase is :running
}

// Returns the lane's next item, which then runs until `finish`, `requeue` or `rest` is called.
pub fn Agenda.start(edit self, lane: Lane) -> Key? {
  // An item is never given to a second worker while the first still has it.
  claim if result is some(item) { not (old self).is_running(item) and @is_running(item) }
  claim every key: Key {
    result == key or @is_running(key) == (old self).is_running(key)
  }

  // A lane only goes idle when nothing is queued in it, whatever the other lane holds.
  claim if result is some(item) {
    (old self).is_queued(item, lane)
  } else {
    every key: Key { not (old self).is_queued(key, lane) }
  }

  claim every key: Key { @has(key) == (old self).has(key) }

  while @queues[Int(lane)].pop_front() is some(item) {
    if edit @slots.get(item) is some(slot) and slot.phase is :queued and slot.lane == lane {
      slot.phase = :running
      return item
    }
  }

  none
}

pub fn Agenda.finish(edit self, item: Key) {
  require @is_running(item)
  claim every key: Key {
    @is_running(key) == (key != item and (old self).is_running(key))
  }

  claim every key: Key { @has(key) == (key != item and (old self).has(key)) }

  @slots.swap_remove(item)
}

// Sends an item that made progress, but has more to do, to the back of its lane.
pub fn Agenda.requeue(edit self, item: Key) {
  require @is_running(item)
  claim every key: Key {
    @is_running(key) == (key != item and (old self).is_running(key))
  }

  claim every key: Key { @has(key) == (old self).has(key) }

  edit slot = @slots[item]
  slot.failures = 0
  enqueue(edit @queues, edit slot, item)
}

// Sets aside an item that failed, for longer each time.
pub fn Agenda.rest(edit self, item: Key, now: MonotonicTime) {
  require @is_running(item)
  claim every key: Key {
    @is_running(key) == (key != item and (old self).is_running(key))
  }

  claim every key: Key { @has(key) == (old self).has(key) }

  edit slot = @slots[item]
  slot.failures += 1
  until = now + backoff.delay_after(slot.failures, first_rest, longest_rest)
  slot.phase = :resting(until)
  @alarms.push(Alarm { at: until, item }, is_earlier)
}

// Queues the items whose rest is over.
pub fn Agenda.wake(edit self, now: MonotonicTime) {
  claim every key: Key { @is_running(key) == (old self).is_running(key) }
  claim every key: Key { @has(key) == (old self).has(key) }
  claim not @has_overslept(now)

  while @alarms.peek() is some(next) and next.at <= now {
    alarm = @alarms.pop(is_earlier) else panic("the heap has an alarm")
    if edit @slots.get(alarm.item) is some(slot) and slot.phase == :resting(alarm.at) {
      enqueue(edit @queues, edit slot, alarm.item)
    }
  }
}
