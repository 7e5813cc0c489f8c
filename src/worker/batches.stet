// The tasks that rebuild entries. Each takes batches from the planner, reads their parts side by
// side, and submits the entries that are ready.
import tasks
import ../agenda { Lane }
import ../builder { Builder }
import ../drafts { Drafts, Job, Ready }
import ../pacing { Lull }
import ../planner { Batch, Count }
import ../retries { Attempt }
import ./common { Plan, QuitOnPanic, first_work, replanned, tick_interval }

// Each task that rebuilds entries has its own.
shared port Drafting = Drafts { has_room, add, wants_read, start_read, finish_read, take_ready }

// There's one for both indexes, as they share the shop.
pub shared port Lulls = Lull { is_on, request }

pub fn rebuild_entries(builder: Builder, lanes: [Lane], attempt: Attempt, max_fetches: Count) {
  // Woken whenever this task may have another record to read.
  wanted = tasks.Notify.new()
  with Drafting = Drafts(max_fetches) {
    _ = tasks.all(
      () => write_entries(builder, lanes, attempt, wanted),
      () => tasks.workers(
        max_tasks: tasks.unlimited,
        () => next_record(wanted, is_background: not lanes.has(:foreground)),
        job => read_part(builder, job, attempt, wanted),
      ),
    )
  }
}

fn next_record(wanted: tasks.Notify, is_background: Bool) -> tasks.Next<Job> {
  while not tasks.is_canceled() {
    now = Clock.monotonic()
    may_read = not (is_background and Lulls.is_on(now))
    if may_read and Drafting.start_read(now) is some(job) { return :ok(job) }
    _ = wanted.wait(if Drafting.wants_read() { tick_interval } else { forever })
  }

  :done
}

fn read_part(builder: Builder, job: Job, attempt: Attempt, wanted: tasks.Notify) {
  // A batch is given the part that it asked for, as of its own version.
  claim before Drafting.finish_read(finished, given, _) {
    finished == job
      and last Builder.fetch(_, key, version, _) returned fetched
      and key == job.key
      and version == job.version
      and fetched == given
  }

  guard = QuitOnPanic()
  fetch = builder.fetch(job.key, job.version, attempt)
  guard.dismiss()
  if Drafting.finish_read(job, fetch, Clock.monotonic()) { replanned.wake_all() }
  wanted.wake_all()
}

type Step = start(Batch) | submit(Ready)

fn next_step(lanes: [Lane], attempt: Attempt) -> Step? {
  now = Clock.monotonic()
  if Drafting.take_ready(now) is some(ready) { return :submit(ready) }
  if not Drafting.has_room(now) { return none }
  :start(try first_work(lanes, lane => Plan.start_batch(lane, attempt)))
}

// A fill goes first for every other batch, so it has half of the background while that's busy.
fn in_turn(lanes: [Lane], is_fills_turn: Bool) -> List<Lane> {
  if is_fills_turn { lanes.sorted_by(lane => lane is not :fill) } else { lanes }
}

fn write_entries(builder: Builder, lanes: [Lane], attempt: Attempt, wanted: tasks.Notify) {
  var is_fills_turn = false
  while replanned.wait_for_item(() => next_step(in_turn(lanes, is_fills_turn), attempt))
      is :ok(step) {
    match take step {
      :start(batch) => {
        is_fills_turn = not is_fills_turn
        Drafting.add(batch, Clock.monotonic())
        wanted.wake_all()
        replanned.wake_all()  // The shorter queue may let a cascade or the feed go on.
      }
      :submit(ready) => {
        if lanes.has(:foreground) and not ready.crowded_out.is_empty() {
          Lulls.request(Clock.monotonic())
        }

        submit(builder, ready)
      }
    }
  }
}

fn submit(builder: Builder, ready: Ready) {
  // The planner is only told of the entries that this batch's own call confirmed.
  claim before Plan.finish_batch(finished, confirmed, _, _) {
    last Builder.submit(_, sent) returned outcome
      and sent.batch == finished
      and identical(outcome.confirmed, confirmed)
  }

  report = builder.submit(ready)
  Plan.finish_batch(ready.batch, report.confirmed, Clock.monotonic(), report.setbacks)
  replanned.wake_all()
  if report.pause > 0s { _ = tasks.sleep(report.pause) }
}
