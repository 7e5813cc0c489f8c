// What the worker's tasks have in common.
import backoff
import tasks
import ../agenda { Lane }
import ../journal
import ../planner { Planner }

// How often a task looks for work that only the passing of time has made due.
pub const tick_interval = 50ms

const longest_retry_delay = 5s

// Each index has its own.
pub shared port Plan = Planner {
  start_feed_read,
  receive,
  tick,
  start_lookup,
  finish_lookup,
  next_listing,
  finish_listing,
  fill_progress,
  start_batch,
  finish_batch,
  take_due,
}

// Woken whenever a plan may have new work.
pub const replanned = tasks.Notify.new()

pub fn first_work<T: Owned>(lanes: [Lane], start: fn(Lane) -> T?) -> T? {
  for lane in lanes {
    if start(lane) is some(work) { return work }
  }

  none
}

// A pool outlasts a panic in one of its tasks, but that task's work would then be lost for good.
pub unique type QuitOnPanic {} cleanup tasks.quit(101)

pub fn QuitOnPanic.new() -> QuitOnPanic { QuitOnPanic {} }

pub fn QuitOnPanic.dismiss(take self) { @cancel_cleanup() }

// Spaces out the tries of a task that has only one call to make, and so repeats it until it works.
pub unique type Retrier { delays: backoff.Backoff }

pub fn Retrier.new() -> Retrier {
  Retrier { delays: backoff.Backoff.new(max_delay: longest_retry_delay) }
}

pub fn Retrier.log_and_wait(edit self, failure: LogLine) {
  journal.write(failure)
  _ = tasks.sleep(@delays.next_delay())
}

pub fn Retrier.reset(edit self) { @delays.reset() }
