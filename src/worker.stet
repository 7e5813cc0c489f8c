// Starts the tasks that run side by side, which are in worker/. Each one asks the planner for work,
// calls a service, and tells the planner what happened. None of them gives up, so they run until
// the process ends, or a fill's until their work is done.
import tasks
import ./agenda { Lane }
import ./builder { Builder, Recall, Stalled }
import ./index { Index, Role }
import ./journal { Allowances, Journal }
import ./memory { Memory }
import ./pacing { Lull, Stalls }
import ./planner { Count, Planner, Policy }
import ./retries { Attempt }
import ./shop { Shop }
import ./tally { Tally }
import ./traces { Trace }
import ./worker/acks { Acks, acknowledge_changes, tally_changes }
import ./worker/batches { Lulls, rebuild_entries }
import ./worker/common { Plan, replanned, tick_interval }
import ./worker/feed { read_feed }
import ./worker/filling { list_products, report_fill }
import ./worker/lookups { follow_references }

// For each task, the lanes that it takes work from, in the order that it tries them. The foreground
// never waits for the background to free a task, and has two so that one slow call doesn't stop it.
// Large cascades and imports have one each, which helps the other when it has nothing else to do.
// A fill shares both: see `batches.in_turn`.
const task_lanes: List<List<Lane>> = [
  [:foreground],
  [:foreground],
  [:cascades, :imports, :fill],
  [:imports, :cascades, :fill],
]

// How many records each batch may fetch at once, and each index may remember.
pub data Limits { max_fetches: Count, max_remembered: Size }

pub fn run(live: Builder, next: Builder?, policy: Policy, limits: Limits, should_fill: Bool) {
  // The claims on these functions can't be bypassed.
  claim never uses Shop.acknowledge except [acknowledge_changes]
  claim never uses Index.submit except [Builder.submit]
  claim never uses Trace.advance except [Planner.finish_lookup]
  claim never uses Plan.take_due except [acks.tally_due]
  claim never uses Shop.fetch except [Builder.fetch]
  claim never uses Shop.products except [list_products]
  claim never uses Log except [journal.write, Http]  // main's pool of connections is quiet.

  // Without --fill, the shop is never asked for its products.
  claim should_fill or list_products never called

  with Acks = Tally(has_next_index: next is not none), Lulls = Lull(), Journal = Allowances() {
    _ = tasks.all(
      () => keep_current(live, policy, limits, should_fill and next is none),
      () => if next is some(builder) { keep_current(builder, policy, limits, should_fill) },
      () => acknowledge_changes(live.shop),
    )
  }
}

// The indexes share no task and no queue, so trouble with one can't hold up the other. Each even
// reads the feed for itself, since a backlog pauses that, and so has a memory of its own.
fn keep_current(builder: Builder, policy: Policy, limits: Limits, should_fill: Bool) {
  with Plan = Planner(policy), Recall = Memory(limits.max_remembered), Stalled = Stalls() {
    _ = tasks.all(
      () => read_feed(builder.shop),
      () => keep_time(builder.index.role),
      () => for_each_task((lanes, attempt) => follow_references(builder.shop, lanes, attempt)),
      () => for_each_task((lanes, attempt) => {
        rebuild_entries(builder, lanes, attempt, limits.max_fetches)
      }),
      () => tally_changes(builder.index.role),
      () => if should_fill { list_products(builder.shop) },
      () => if should_fill { report_fill() },
    )
  }
}

// Retries have a second set of tasks, so a first attempt never waits for one.
fn for_each_task(work: concurrent fn([Lane], Attempt)) {
  tasks.each_index(task_lanes.size * Attempt.all.size, task => {
    work(task_lanes[task / Attempt.all.size], Attempt.all[task % Attempt.all.size])
  })
}

fn keep_time(role: Role) {
  while tasks.sleep(tick_interval) is :woke {
    Plan.tick(Clock.monotonic())
    journal.report_left_out(role)
    replanned.wake_all()
  }
}
