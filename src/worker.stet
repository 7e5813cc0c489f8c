// The tasks that run side by side. Each one asks the planner for work, calls a service, and tells
// the planner what happened. None of them gives up, so they run until the process ends, or a fill's
// until their work is done.
import backoff
import io
import tasks
import ./agenda { Lane }
import ./builder { Builder, Recall, Stalled }
import ./drafts { Drafts, Job, Ready }
import ./index { Index, Role }
import ./journal { Allowances, Journal }
import ./memory { Memory }
import ./pacing { LatestLookup, Lull, Stalls }
import ./planner { Batch, Count, Planner, Policy }
import ./records { Key }
import ./retries { Attempt }
import ./shop { Shop }
import ./tally { Tally }
import ./traces { Lookup, Trace }

const poll_interval = 100ms
const tick_interval = 50ms
const longest_retry_delay = 5s
const report_interval = 5s
const max_acks_per_call = 1000

// For each task, the lanes that it takes work from, in the order that it tries them. The foreground
// never waits for the background to free a task, and has two so that one slow call doesn't stop it.
// Large cascades and imports have one each, which helps the other when it has nothing else to do.
// A fill shares both: see `in_turn`.
const task_lanes: List<List<Lane>> = [
  [:foreground],
  [:foreground],
  [:cascades, :imports, :fill],
  [:imports, :cascades, :fill],
]

shared port Plan = Planner {
  start_feed_read,
  receive,
  tick,
  start_lookup,
  finish_lookup,
  next_listing,
  finish_listing,
  fill_progress,
  start_batch,
  finish_batch,
  take_due,
}

// Each task that follows references has its own.
shared port Latest = LatestLookup { allows_another, begin, end }

// Each task that rebuilds entries has its own.
shared port Drafting = Drafts { has_room, add, wants_read, start_read, finish_read, take_ready }

shared port Acks = Tally { add, first_due, forget_due }

// There's one for both indexes, as they share the shop.
shared port Lulls = Lull { is_on, request }

// Woken whenever a plan may have new work.
const replanned = tasks.Notify.new()

// Woken whenever a change may have become due for every index.
const tallied = tasks.Notify.new()

// How many records each batch may fetch at once, and each index may remember.
pub data Limits { max_fetches: Count, max_remembered: Size }

pub fn run(live: Builder, next: Builder?, policy: Policy, limits: Limits, should_fill: Bool) {
  // The claims on these functions can't be bypassed.
  claim never uses Shop.acknowledge except [acknowledge_changes]
  claim never uses Index.submit except [Builder.submit]
  claim never uses Trace.advance except [Planner.finish_lookup]
  claim never uses Plan.take_due except [tally_due]
  claim never uses Shop.fetch except [Builder.fetch]
  claim never uses Shop.products except [list_products]
  claim never uses Log except [journal.write, Http]  // main's pool of connections is quiet.

  // Without --fill, the shop is never asked for its products.
  claim should_fill or list_products never called

  with Acks = Tally(has_next_index: next is not none), Lulls = Lull(), Journal = Allowances() {
    _ = tasks.all(
      () => keep_current(live, policy, limits, should_fill and next is none),
      () => if next is some(builder) { keep_current(builder, policy, limits, should_fill) },
      () => acknowledge_changes(live.shop),
    )
  }
}

// The indexes share no task and no queue, so trouble with one can't hold up the other. Each even
// reads the feed for itself, since a backlog pauses that, and so has a memory of its own.
fn keep_current(builder: Builder, policy: Policy, limits: Limits, should_fill: Bool) {
  with Plan = Planner(policy), Recall = Memory(limits.max_remembered), Stalled = Stalls() {
    _ = tasks.all(
      () => read_feed(builder.shop),
      () => keep_time(builder.index.role),
      () => for_each_task((lanes, attempt) => follow_references(builder.shop, lanes, attempt)),
      () => for_each_task((lanes, attempt) => {
        rebuild_entries(builder, lanes, attempt, limits.max_fetches)
      }),
      () => tally_changes(builder.index.role),
      () => if should_fill { list_products(builder.shop) },
      () => if should_fill { report_fill() },
    )
  }
}

// Retries have a second set of tasks, so a first attempt never waits for one.
fn for_each_task(work: concurrent fn([Lane], Attempt)) {
  tasks.each_index(task_lanes.size * Attempt.all.size, task => {
    work(task_lanes[task / Attempt.all.size], Attempt.all[task % Attempt.all.size])
  })
}

// A fill goes first for every other batch, so it has half of the background while that's busy.
fn in_turn(lanes: [Lane], is_fills_turn: Bool) -> List<Lane> {
  if is_fills_turn { lanes.sorted_by(lane => lane is not :fill) } else { lanes }
}

fn first_work<T: Owned>(lanes: [Lane], start: fn(Lane) -> T?) -> T? {
  for lane in lanes {
    if start(lane) is some(work) { return work }
  }

  none
}

// Spaces out the tries of a task that has only one call to make, and so repeats it until it works.
unique type Retrier { delays: backoff.Backoff }

fn Retrier.new() -> Retrier {
  Retrier { delays: backoff.Backoff.new(max_delay: longest_retry_delay) }
}

fn Retrier.log_and_wait(edit self, failure: LogLine) {
  journal.write(failure)
  _ = tasks.sleep(@delays.next_delay())
}

fn Retrier.reset(edit self) { @delays.reset() }

fn read_feed(shop: Shop) {
  // The feed is read from where the planner asked, and the planner is given the shop's page.
  claim before Shop.changes_after(_, asked) {
    any Plan.start_feed_read() returned wanted { wanted == asked }
  }

  claim before Plan.receive(given, _) { last Shop.changes_after returned sent and given == sent }

  // The memory is only given pages that the planner has taken.
  claim before Recall.follow(given) {
    last Plan.receive(taken, _) returned is_taken and is_taken and taken == given
  }

  var retrier = Retrier()
  while replanned.wait_for_item(() => Plan.start_feed_read()) is :ok(position) {
    page = shop.changes_after(position) catch e {
      retrier.log_and_wait("can't read the feed: {e}")
      continue
    }

    if not Plan.receive(page, Clock.monotonic()) {
      retrier.log_and_wait("the feed after {position} is out of order or has gone backward")
      continue
    }

    Recall.follow(page)
    retrier.reset()
    has_more = page.changes.last() is some(last) and last.position < page.head
    if not has_more { _ = tasks.sleep(poll_interval) }
  }
}

fn keep_time(role: Role) {
  while tasks.sleep(tick_interval) is :woke {
    Plan.tick(Clock.monotonic())
    journal.report_left_out(role)
    replanned.wake_all()
  }
}

// A pool outlasts a panic in one of its tasks, but that task's work would then be lost for good.
unique type QuitOnPanic {} cleanup tasks.quit(101)

fn follow_references(shop: Shop, lanes: [Lane], attempt: Attempt) {
  // The shop is asked what the planner wanted.
  claim before Shop.referrers(_, asked) {
    any Plan.start_lookup(_, _) returned work { work is some((_, wanted)) and wanted == asked }
  }

  with Latest = LatestLookup() {
    tasks.workers(
      max_tasks: tasks.unlimited,
      () => replanned.wait_for_item(() => next_lookup(lanes, attempt)),
      ((changed, lookup)) => look_up(shop, changed, lookup),
    )
  }
}

fn next_lookup(lanes: [Lane], attempt: Attempt) -> (Key, Lookup)? {
  now = Clock.monotonic()
  if not Latest.allows_another(now) { return none }
  (changed, lookup) = try first_work(lanes, lane => Plan.start_lookup(lane, attempt))
  Latest.begin(changed, now)
  (changed, lookup)
}

fn look_up(shop: Shop, changed: Key, lookup: Lookup) {
  // The planner is given the shop's answer.
  claim before Plan.finish_lookup(_, answer, _) {
    answer is none or (last Shop.referrers returned sent and answer == sent)
  }

  guard = QuitOnPanic {}
  page = some(shop.referrers(lookup)) catch e {
    journal.write("can't find what refers to {lookup.target.kind} {lookup.target.id}: {e}")
    none
  }

  guard.cancel_cleanup()
  Latest.end(changed)
  Plan.finish_lookup(changed, page, Clock.monotonic())
  replanned.wake_all()
}

fn list_products(shop: Shop) {
  // The shop is asked what the planner wanted, and the planner is given the shop's page.
  claim before Shop.products(_, asked) {
    any Plan.next_listing() returned wanted { wanted == asked }
  }

  claim before Plan.finish_listing(given) { last Shop.products returned sent and given == sent }

  var retrier = Retrier()
  while replanned.wait_for_item(() => Plan.next_listing()) is :ok(listing) {
    page = shop.products(listing) catch e {
      retrier.log_and_wait("can't list the products: {e}")
      continue
    }

    retrier.reset()
    Plan.finish_listing(page)
    replanned.wake_all()
    if page.next is none { return }
  }
}

fn report_fill() {
  // The fill is only reported complete, and with that count, on the planner's word.
  claim before report_complete(count) {
    last Plan.fill_progress() returned told and told.is_complete and told.done == count
  }

  claim report_complete.calls.size <= 1

  while not tasks.is_canceled() {
    _ = replanned.wait_until(report_interval, () => Plan.fill_progress().is_complete)
    progress = Plan.fill_progress()
    if progress.is_complete { return report_complete(progress.done) }
    _ = print_report("fill: {progress.done} done, {progress.failing} failing")
  }
}

// The owner is waiting for this line, so a disk that's full for a while mustn't lose it.
fn report_complete(count: Size) {
  while print_report("fill complete: {count} products") is :failed {
    if tasks.sleep(report_interval) is not :woke { return }
  }
}

type Printing = printed | closed | failed

// Unlike a plain print, this is never buffered, and a slow or closed pipe can't stop other tasks.
fn print_report(line: Str) -> Printing {
  io.write_stdout("{line}\n") catch e {
    journal.write("can't print {line}: {e}")
    return if e.reason is :closed { :closed } else { :failed }
  }

  :printed
}

fn rebuild_entries(builder: Builder, lanes: [Lane], attempt: Attempt, max_fetches: Count) {
  // Woken whenever this task may have another record to read.
  wanted = tasks.Notify.new()
  with Drafting = Drafts(max_fetches) {
    _ = tasks.all(
      () => write_entries(builder, lanes, attempt, wanted),
      () => tasks.workers(
        max_tasks: tasks.unlimited,
        () => next_record(wanted, is_background: not lanes.has(:foreground)),
        job => read_part(builder, job, attempt, wanted),
      ),
    )
  }
}

fn next_record(wanted: tasks.Notify, is_background: Bool) -> tasks.Next<Job> {
  while not tasks.is_canceled() {
    now = Clock.monotonic()
    may_read = not (is_background and Lulls.is_on(now))
    if may_read and Drafting.start_read(now) is some(job) { return :ok(job) }
    _ = wanted.wait(if Drafting.wants_read() { tick_interval } else { forever })
  }

  :done
}

fn read_part(builder: Builder, job: Job, attempt: Attempt, wanted: tasks.Notify) {
  // A batch is given the part that it asked for, as of its own version.
  claim before Drafting.finish_read(finished, given, _) {
    finished == job
      and last Builder.fetch(_, key, version, _) returned fetched
      and key == job.key
      and version == job.version
      and fetched == given
  }

  guard = QuitOnPanic {}
  fetch = builder.fetch(job.key, job.version, attempt)
  guard.cancel_cleanup()
  if Drafting.finish_read(job, fetch, Clock.monotonic()) { replanned.wake_all() }
  wanted.wake_all()
}

type Step = start(Batch) | submit(Ready)

fn next_step(lanes: [Lane], attempt: Attempt) -> Step? {
  now = Clock.monotonic()
  if Drafting.take_ready(now) is some(ready) { return :submit(ready) }
  if not Drafting.has_room(now) { return none }
  :start(try first_work(lanes, lane => Plan.start_batch(lane, attempt)))
}

fn write_entries(builder: Builder, lanes: [Lane], attempt: Attempt, wanted: tasks.Notify) {
  var is_fills_turn = false
  while replanned.wait_for_item(() => next_step(in_turn(lanes, is_fills_turn), attempt))
      is :ok(step) {
    match take step {
      :start(batch) => {
        is_fills_turn = not is_fills_turn
        Drafting.add(batch, Clock.monotonic())
        wanted.wake_all()
        replanned.wake_all()  // The shorter queue may let a cascade or the feed go on.
      }
      :submit(ready) => {
        if lanes.has(:foreground) and not ready.crowded_out.is_empty() {
          Lulls.request(Clock.monotonic())
        }

        submit(builder, ready)
      }
    }
  }
}

fn submit(builder: Builder, ready: Ready) {
  // The planner is only told of the entries that this batch's own call confirmed.
  claim before Plan.finish_batch(finished, confirmed, _, _) {
    last Builder.submit(_, sent) returned outcome
      and sent.batch == finished
      and identical(outcome.confirmed, confirmed)
  }

  report = builder.submit(ready)
  Plan.finish_batch(ready.batch, report.confirmed, Clock.monotonic(), report.setbacks)
  replanned.wake_all()
  if report.pause > 0s { _ = tasks.sleep(report.pause) }
}

fn tally_changes(role: Role) {
  while replanned.wait_for_item(() => tally_due(role)) is :ok(_) { tallied.wake_all() }
}

// Moves the changes that are due for this index to the tally. Returns how many, if there were any.
fn tally_due(role: Role) -> Size? {
  // The tally is given just the changes that the planner has made due, and all of them.
  claim before Acks.add(counted, given) {
    counted == role and last Plan.take_due() returned due and due == given
  }

  claim after Plan.take_due() returned due { due.is_empty() or Acks.add(role, due) returned _ }

  positions = Plan.take_due()
  if positions.is_empty() { return none }
  Acks.add(role, positions)
  positions.size
}

fn acknowledge_changes(shop: Shop) {
  // Only changes that are due are acknowledged, and they're kept until the shop has answered.
  claim before Shop.acknowledge(_, sent) {
    any Acks.first_due(_) returned due { due is some(listed) and listed == sent }
  }

  claim before Acks.forget_due(count) {
    last Shop.acknowledge(_, sent) returned _ and sent.size == count
  }

  var retrier = Retrier()
  while tallied.wait_for_item(() => Acks.first_due(max_acks_per_call)) is :ok(positions) {
    shop.acknowledge(positions) catch e {
      retrier.log_and_wait("can't acknowledge {positions.size.with_noun("change", "changes")}: {e}")
      continue
    }

    retrier.reset()
    Acks.forget_due(positions.size)
  }
}
