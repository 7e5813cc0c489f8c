// The tasks that ask the shop what refers to a changed brand or category.
import tasks
import ../agenda { Lane }
import ../journal
import ../pacing { LatestLookup }
import ../records { Key }
import ../retries { Attempt }
import ../shop { Shop }
import ../traces { Lookup }
import ./common { Plan, QuitOnPanic, first_work, replanned }

// Each task that follows references has its own.
shared port Latest = LatestLookup { allows_another, begin, end }

pub fn follow_references(shop: Shop, lanes: [Lane], attempt: Attempt) {
  // The shop is asked what the planner wanted.
  claim before Shop.referrers(_, asked) {
    any Plan.start_lookup(_, _) returned work { work is some((_, wanted)) and wanted == asked }
  }

  with Latest = LatestLookup() {
    tasks.workers(
      max_tasks: tasks.unlimited,
      () => replanned.wait_for_item(() => next_lookup(lanes, attempt)),
      ((changed, lookup)) => look_up(shop, changed, lookup),
    )
  }
}

fn next_lookup(lanes: [Lane], attempt: Attempt) -> (Key, Lookup)? {
  now = Clock.monotonic()
  if not Latest.allows_another(now) { return none }
  (changed, lookup) = try first_work(lanes, lane => Plan.start_lookup(lane, attempt))
  Latest.begin(changed, now)
  (changed, lookup)
}

fn look_up(shop: Shop, changed: Key, lookup: Lookup) {
  // The planner is given the shop's answer.
  claim before Plan.finish_lookup(_, answer, _) {
    answer is none or (last Shop.referrers returned sent and answer == sent)
  }

  guard = QuitOnPanic()
  page = some(shop.referrers(lookup)) catch e {
    journal.write("can't find what refers to {lookup.target.kind} {lookup.target.id}: {e}")
    none
  }

  guard.dismiss()
  Latest.end(changed)
  Plan.finish_lookup(changed, page, Clock.monotonic())
  replanned.wake_all()
}
