// Decides what to work on next. An item waits in one of four lanes. It runs in one place at a
// time, and rests for a while after a failure. Each lane's retries have a queue of their own, with
// other workers, so that work which keeps failing can't crowd out the rest.
import ./records { Key }
import ./retries { Attempt, Company, Group, History, RetryPolicy, Setback }

// The last three are the background. An item that several lanes ask for goes in the first of them.
// So nothing else waits in the queue of imports, which is the only long one.
pub type Lane = foreground | cascades | fill | imports

type Phase = queued | running(is_asked_again: Bool) | resting(until: MonotonicTime)

type Slot { lane: Lane, phase: Phase = :queued, history: History = History() }

type Alarm { at: MonotonicTime, item: Key }

type Queues = [[Deque<Key>; 2]; 4]  // by lane, and then by attempt

fn Slot.attempt(self) -> Attempt { @history.attempt() }

fn Slot.is_queued(self, lane: Lane, attempt: Attempt) -> Bool {
  @phase is :queued and @lane == lane and @attempt() == attempt
}

fn is_earlier(one: Alarm, other: Alarm) -> Bool { one.at < other.at }

// `slots` says where each item is. The queues and alarms may still name an item that has since
// moved, and those are skipped as they come up.
pub type Agenda {
  slots: Map<Key, Slot>,
  queues: Queues,
  alarms: Heap<Alarm>,
  policy: RetryPolicy = RetryPolicy(),
}
  // No item is stranded. One that isn't running is in its queue, or has an alarm set.
  claim every item, slot in @slots {
    if slot.phase is :queued { @queues[Int(slot.lane)][Int(slot.attempt())].has(item) }
  }
  claim every item, slot in @slots {
    if slot.phase is :resting(until) { @alarms.items().has(Alarm { at: until, item }) }
  }
  claim is_heap(@alarms.items(), is_earlier)

  // An item's group only changes when its own run ends.
  claim every method except [finish, requeue, rest] {
    every key: Key { @group_of(key) == (old self).group_of(key) }
  }

// Whether the item is queued, running or resting.
pub spec fn Agenda.has(self, item: Key) -> Bool { @slots.has(item) }

// Whether the item is in this lane or an earlier one.
pub spec fn Agenda.is_within(self, item: Key, last: Lane) -> Bool {
  @slots.get(item) is some(slot) and Int(slot.lane) <= Int(last)
}

pub spec fn Agenda.is_queued(self, item: Key, lane: Lane, attempt: Attempt) -> Bool {
  @slots.get(item) is some(slot) and slot.is_queued(lane, attempt)
}

spec fn Agenda.is_failing(self, item: Key) -> Bool {
  @slots.get(item) is some(slot)
    and (slot.history.last_rest != 0s or slot.history.group is not none)
}

pub fn Agenda.group_of(self, item: Key) -> Group? { try @slots.get(item)?.history.group }

pub spec fn Agenda.has_overslept(self, now: MonotonicTime) -> Bool {
  any _, slot in @slots { slot.phase is :resting(until) and until <= now }
}

pub fn Agenda.new() -> Agenda {
  claim every key: Key { not result.has(key) }

  Agenda {
    slots: Map(),
    queues: [[Deque(), Deque()], [Deque(), Deque()], [Deque(), Deque()], [Deque(), Deque()]],
    alarms: Heap(),
  }
}

// At least as many as the items that are queued in the lane for a first attempt. Retries aren't
// counted, since they may never end.
pub fn Agenda.backlog(self, lane: Lane) -> Size { @queues[Int(lane)][Int(Attempt.first)].size }

// Asks for an item to be run. An item that's resting is woken, since whatever asks for it may have
// mended it. A later lane than its own can't give it a first attempt again, or a large cascade
// could fill the foreground with items that failed there.
pub fn Agenda.add(edit self, item: Key, lane: Lane) {
  claim every key: Key { @has(key) == (key == item or (old self).has(key)) }
  claim every key: Key, last: Lane {
    @is_within(key, last)
      == ((key == item and Int(lane) <= Int(last)) or (old self).is_within(key, last))
  }

  claim every key: Key { @is_running(key) == (old self).is_running(key) }

  edit slot = @slots.get(item) else {
    @slots[item] = Slot { lane }
    return @queues[Int(lane)][Int(Attempt.first)].push_back(item)
  }

  before = slot
  if Int(lane) < Int(slot.lane) { slot.lane = lane }
  if lane == slot.lane { slot.history.start_afresh() }
  match slot.phase {
    :running(_) => slot.phase = :running(is_asked_again: true)
    :queued => if slot != before { enqueue(edit @queues, edit slot, item) }
    :resting(_) => enqueue(edit @queues, edit slot, item)
  }
}

fn enqueue(edit queues: Queues, edit slot: Slot, item: Key) {
  slot.phase = :queued
  queues[Int(slot.lane)][Int(slot.attempt())].push_back(item)
}

pub fn Agenda.is_running(self, item: Key) -> Bool {
  @slots.get(item) is some(slot) and slot.phase is :running(_)
}

// Returns a queue's next item, which then runs until `finish`, `requeue` or `rest` is called. It's
// left in the queue if it can't join the `company` that it would run in.
pub fn Agenda.start(
  edit self,
  lane: Lane,
  attempt: Attempt,
  company: Company = Company(1),
) -> Key? {
  claim if result is some(item) { company.admits(@group_of(item)) }

  // An item is never given to a second worker while the first still has it.
  claim if result is some(item) { not (old self).is_running(item) and @is_running(item) }
  claim every key: Key {
    result == key or @is_running(key) == (old self).is_running(key)
  }

  // An item that keeps failing never takes a worker from those that haven't failed.
  claim if result is some(item) { (old self).is_failing(item) == (attempt is :retry) }

  // A worker only goes idle when nothing is in its queue, whatever the others hold.
  claim if result is some(item) {
    (old self).is_queued(item, lane, attempt)
  } else {
    company.size > 0 or every key: Key { not (old self).is_queued(key, lane, attempt) }
  }

  claim every key: Key { @has(key) == (old self).has(key) }

  edit queue = @queues[Int(lane)][Int(attempt)]
  while queue.pop_front() is some(item) {
    if edit @slots.get(item) is some(slot) and slot.is_queued(lane, attempt) {
      if not company.admits(slot.history.group) {
        queue.push_front(item)
        return none
      }

      slot.phase = :running(is_asked_again: false)
      return item
    }
  }

  none
}

pub fn Agenda.finish(edit self, item: Key) {
  require @is_running(item)
  claim every key: Key {
    @is_running(key) == (key != item and (old self).is_running(key))
  }

  claim every key: Key { @has(key) == (key != item and (old self).has(key)) }
  claim every key: Key { key == item or @group_of(key) == (old self).group_of(key) }

  @policy.note_success(edit @slots[item].history)
  @slots.swap_remove(item)
}

// Sends an item that made progress, but has more to do, to the back of its lane.
pub fn Agenda.requeue(edit self, item: Key) {
  require @is_running(item)
  claim every key: Key {
    @is_running(key) == (key != item and (old self).is_running(key))
  }

  claim every key: Key { @has(key) == (old self).has(key) }
  claim every key: Key { key == item or @group_of(key) == (old self).group_of(key) }

  edit slot = @slots[item]
  @policy.note_success(edit slot.history)
  enqueue(edit @queues, edit slot, item)
}

// Sets aside an item that failed, for longer each time. One that was asked for while it ran may
// have been mended, so it's queued at once.
pub fn Agenda.rest(edit self, item: Key, now: MonotonicTime, setback: Setback = :unread) {
  require @is_running(item)

  // Each lost call brings an item closer to running alone, and only a rejection of its own undoes
  // that. So no item can share another's failures for ever.
  claim match setback {
    :lost_call(_, _) => {
      @group_of(item) is some(group) and retries.is_narrower(group, (old self).group_of(item))
    }
    :rejected => @group_of(item) is none
    :unread | :busy => @group_of(item) == (old self).group_of(item)
  }

  claim every key: Key { key == item or @group_of(key) == (old self).group_of(key) }
  claim every key: Key {
    @is_running(key) == (key != item and (old self).is_running(key))
  }

  claim every key: Key { @has(key) == (old self).has(key) }

  edit slot = @slots[item]
  may_be_mended = slot.phase is :running(true)
  rest = @policy.note_failure(edit slot.history, setback, may_be_mended)
    else return enqueue(edit @queues, edit slot, item)
  until = now + rest
  slot.phase = :resting(until)
  @alarms.push(Alarm { at: until, item }, is_earlier)
}

// Queues the items whose rest is over.
pub fn Agenda.wake(edit self, now: MonotonicTime) {
  claim every key: Key { @is_running(key) == (old self).is_running(key) }
  claim every key: Key { @has(key) == (old self).has(key) }
  claim not @has_overslept(now)

  while @alarms.peek() is some(next) and next.at <= now {
    alarm = @alarms.pop(is_earlier) else panic("the heap has an alarm")
    if edit @slots.get(alarm.item) is some(slot) and slot.phase == :resting(alarm.at) {
      enqueue(edit @queues, edit slot, alarm.item)
    }
  }
}
