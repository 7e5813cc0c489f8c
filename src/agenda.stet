// Decides what to work on next. An item waits in one of four lanes. It runs in one place at a
// time, and rests for a while after a failure. Each lane's retries have a queue of their own, with
// other workers, so that work which keeps failing can't crowd out the rest.
import backoff
import ./records { Key }

// The last three are the background. An item that several lanes ask for goes in the first of them.
// So nothing else waits in the queue of imports, which is the only long one.
pub type Lane = foreground | cascades | fill | imports

pub type Attempt = first | retry

const first_rest = 250ms
const longest_rest = 30s

// How a call came to give no verdicts. It's `refused` by a 429.
pub type Loss = refused | failed | timed_out

// Why an item failed. `size` is how many items were in the call.
pub type Setback = unread | rejected | busy | lost_call(size: Size, loss: Loss)

fn Setback.may_be_blameless(self) -> Bool {
  match self {
    :unread | :rejected => false
    :busy => true
    :lost_call(size, loss) => size > 1 or loss is :refused
  }
}

// The items of a lost call. Any of them may be at fault, so they run at most `size` at a time,
// until the index accepts or rejects them. Nothing that happens to other items can undo that. The
// size is halved when the suspicion reaches its limit.
pub data Group { size: Int, suspicion: Size } where size >= 1 and suspicion < max_suspicion

const max_suspicion = 9

// An outage or a limit on calls fails them too, and mustn't be met with ever more of them. A limit
// is likeliest if other retries are getting through. A call that times out is too slow to repeat.
table suspicion_from(loss: Loss, are_others_succeeding: Bool) -> Size {
  :refused   | true => 1
  :timed_out | _    => max_suspicion
  _          | _    => 3
}

// Whether an item has come closer to running alone, or does already.
spec fn is_narrower(after: Group, before: Group?) -> Bool {
  was = before else return true
  after.size == 1
    or after.size < was.size
    or (after.size == was.size and after.suspicion > was.suspicion)
}

fn narrow(group: Group?, call_size: Size, added_suspicion: Size) -> Group {
  require call_size >= 1, added_suspicion >= 1
  claim is_narrower(result, group)

  size = min(call_size, group?.size else call_size)
  suspicion = (group?.suspicion else 0) + added_suspicion
  if suspicion < max_suspicion { return Group { size, suspicion } }
  Group { size: size.ceil_div(2), suspicion: 0 }
}

// The items that a batch has so far. Either all of them are in groups, or none is.
pub data Company { size: Size, is_grouped: Bool }

fn Company.admits(self, group: Group?) -> Bool {
  if group is some(limit) { @is_grouped and @size < limit.size } else { not @is_grouped }
}

type Phase = queued | running(is_asked_again: Bool) | resting(until: MonotonicTime)

type Slot {
  lane: Lane,
  phase: Phase = :queued,
  failures: Size = 0,
  group: Group? = none,
  recoveries: Size = 0,  // the agenda's count when this last failed
}

type Alarm { at: MonotonicTime, item: Key }

type Queues = [[Deque<Key>; 2]; 4]  // by lane, and then by attempt

fn Slot.attempt(self) -> Attempt {
  if @failures == 0 and @group is none { :first } else { :retry }
}

fn Slot.is_queued(self, lane: Lane, attempt: Attempt) -> Bool {
  @phase is :queued and @lane == lane and @attempt() == attempt
}

fn is_earlier(one: Alarm, other: Alarm) -> Bool { one.at < other.at }

// `slots` says where each item is. The queues and alarms may still name an item that has since
// moved, and those are skipped as they come up.
pub type Agenda {
  slots: Map<Key, Slot>,
  queues: Queues,
  alarms: Heap<Alarm>,
  recoveries: Size = 0,  // how many retries have succeeded
}
  // No item is stranded. One that isn't running is in its queue, or has an alarm set.
  claim every item, slot in @slots {
    if slot.phase is :queued { @queues[Int(slot.lane)][Int(slot.attempt())].has(item) }
  }
  claim every item, slot in @slots {
    if slot.phase is :resting(until) { @alarms.items().has(Alarm { at: until, item }) }
  }
  claim is_heap(@alarms.items(), is_earlier)

  // An item's group only changes when its own run ends.
  claim every method except [finish, requeue, rest] {
    every key: Key { @group_of(key) == (old self).group_of(key) }
  }

// Whether the item is queued, running or resting.
pub spec fn Agenda.has(self, item: Key) -> Bool { @slots.has(item) }

// Whether the item is in this lane or an earlier one.
pub spec fn Agenda.is_within(self, item: Key, last: Lane) -> Bool {
  @slots.get(item) is some(slot) and Int(slot.lane) <= Int(last)
}

pub spec fn Agenda.is_queued(self, item: Key, lane: Lane, attempt: Attempt) -> Bool {
  @slots.get(item) is some(slot) and slot.is_queued(lane, attempt)
}

spec fn Agenda.is_failing(self, item: Key) -> Bool {
  @slots.get(item) is some(slot) and (slot.failures > 0 or slot.group is not none)
}

pub fn Agenda.group_of(self, item: Key) -> Group? { try @slots.get(item)?.group }

pub spec fn Agenda.has_overslept(self, now: MonotonicTime) -> Bool {
  any _, slot in @slots { slot.phase is :resting(until) and until <= now }
}

pub fn Agenda.new() -> Agenda {
  claim every key: Key { not result.has(key) }

  Agenda {
    slots: Map(),
    queues: [[Deque(), Deque()], [Deque(), Deque()], [Deque(), Deque()], [Deque(), Deque()]],
    alarms: Heap(),
  }
}

// At least as many as the items that are queued in the lane for a first attempt. Retries aren't
// counted, since they may never end.
pub fn Agenda.backlog(self, lane: Lane) -> Size { @queues[Int(lane)][Int(Attempt.first)].size }

// Asks for an item to be run. An item that's resting is woken, since whatever asks for it may have
// mended it. A later lane than its own can't give it a first attempt again, or a large cascade
// could fill the foreground with items that failed there. Nor does it leave its group, or items
// that keep changing together would never be parted.
pub fn Agenda.add(edit self, item: Key, lane: Lane) {
  claim every key: Key { @has(key) == (key == item or (old self).has(key)) }
  claim every key: Key, last: Lane {
    @is_within(key, last)
      == ((key == item and Int(lane) <= Int(last)) or (old self).is_within(key, last))
  }

  claim every key: Key { @is_running(key) == (old self).is_running(key) }

  edit slot = @slots.get(item) else {
    @slots[item] = Slot { lane }
    return @queues[Int(lane)][Int(Attempt.first)].push_back(item)
  }

  before = slot
  if Int(lane) < Int(slot.lane) { slot.lane = lane }
  if lane == slot.lane { slot.failures = 0 }
  match slot.phase {
    :running(_) => slot.phase = :running(is_asked_again: true)
    :queued => if slot != before { enqueue(edit @queues, edit slot, item) }
    :resting(_) => enqueue(edit @queues, edit slot, item)
  }
}

fn enqueue(edit queues: Queues, edit slot: Slot, item: Key) {
  slot.phase = :queued
  queues[Int(slot.lane)][Int(slot.attempt())].push_back(item)
}

pub fn Agenda.is_running(self, item: Key) -> Bool {
  @slots.get(item) is some(slot) and slot.phase is :running(_)
}

// Returns a queue's next item, which then runs until `finish`, `requeue` or `rest` is called. It's
// left in the queue if it can't join the `company` that it would run in.
pub fn Agenda.start(edit self, lane: Lane, attempt: Attempt, company: Company? = none) -> Key? {
  claim if result is some(item) and company is some(others) { others.admits(@group_of(item)) }

  // An item is never given to a second worker while the first still has it.
  claim if result is some(item) { not (old self).is_running(item) and @is_running(item) }
  claim every key: Key {
    result == key or @is_running(key) == (old self).is_running(key)
  }

  // An item that keeps failing never takes a worker from those that haven't failed.
  claim if result is some(item) { (old self).is_failing(item) == (attempt is :retry) }

  // A worker only goes idle when nothing is in its queue, whatever the others hold.
  claim if result is some(item) {
    (old self).is_queued(item, lane, attempt)
  } else {
    company is not none or every key: Key { not (old self).is_queued(key, lane, attempt) }
  }

  claim every key: Key { @has(key) == (old self).has(key) }

  edit queue = @queues[Int(lane)][Int(attempt)]
  while queue.pop_front() is some(item) {
    if edit @slots.get(item) is some(slot) and slot.is_queued(lane, attempt) {
      if company is some(others) and not others.admits(slot.group) {
        queue.push_front(item)
        return none
      }

      slot.phase = :running(is_asked_again: false)
      return item
    }
  }

  none
}

pub fn Agenda.finish(edit self, item: Key) {
  require @is_running(item)
  claim every key: Key {
    @is_running(key) == (key != item and (old self).is_running(key))
  }

  claim every key: Key { @has(key) == (key != item and (old self).has(key)) }
  claim every key: Key { key == item or @group_of(key) == (old self).group_of(key) }

  if @slots[item].attempt() is :retry { @recoveries += 1 }
  @slots.swap_remove(item)
}

// Sends an item that made progress, but has more to do, to the back of its lane.
pub fn Agenda.requeue(edit self, item: Key) {
  require @is_running(item)
  claim every key: Key {
    @is_running(key) == (key != item and (old self).is_running(key))
  }

  claim every key: Key { @has(key) == (old self).has(key) }
  claim every key: Key { key == item or @group_of(key) == (old self).group_of(key) }

  edit slot = @slots[item]
  if slot.attempt() is :retry { @recoveries += 1 }
  slot.failures = 0
  slot.group = none
  enqueue(edit @queues, edit slot, item)
}

// Sets aside an item that failed, for longer each time. One that was asked for while it ran may
// have been mended, so it's queued at once.
pub fn Agenda.rest(edit self, item: Key, now: MonotonicTime, setback: Setback = :unread) {
  require @is_running(item)

  // Each lost call brings an item closer to running alone, and only a rejection of its own undoes
  // that. So no item can share another's failures for ever.
  claim match setback {
    :lost_call(_, _) => {
      @group_of(item) is some(group) and is_narrower(group, (old self).group_of(item))
    }
    :rejected => @group_of(item) is none
    :unread | :busy => @group_of(item) == (old self).group_of(item)
  }

  claim every key: Key { key == item or @group_of(key) == (old self).group_of(key) }
  claim every key: Key {
    @is_running(key) == (key != item and (old self).is_running(key))
  }

  claim every key: Key { @has(key) == (old self).has(key) }

  edit slot = @slots[item]
  are_others_succeeding = replace(edit slot.recoveries, @recoveries) < @recoveries
  match setback {
    :unread | :busy => {}
    :rejected => slot.group = none
    :lost_call(size, loss) => {
      slot.group = narrow(slot.group, size, suspicion_from(loss, are_others_succeeding))
    }
  }

  if slot.phase is :running(true) { return enqueue(edit @queues, edit slot, item) }

  // While other retries get through there's no outage, so a longer rest wouldn't help.
  if setback.may_be_blameless() and are_others_succeeding { slot.failures = 0 }

  // A service that stays too busy for everything is given more room.
  slot.failures += if setback is :busy and slot.failures > 0 { 2 } else { 1 }
  until = now + backoff.delay_after(slot.failures, first_rest, longest_rest)
  slot.phase = :resting(until)
  @alarms.push(Alarm { at: until, item }, is_earlier)
}

// Queues the items whose rest is over.
pub fn Agenda.wake(edit self, now: MonotonicTime) {
  claim every key: Key { @is_running(key) == (old self).is_running(key) }
  claim every key: Key { @has(key) == (old self).has(key) }
  claim not @has_overslept(now)

  while @alarms.peek() is some(next) and next.at <= now {
    alarm = @alarms.pop(is_earlier) else panic("the heap has an alarm")
    if edit @slots.get(alarm.item) is some(slot) and slot.phase == :resting(alarm.at) {
      enqueue(edit @queues, edit slot, alarm.item)
    }
  }
}
