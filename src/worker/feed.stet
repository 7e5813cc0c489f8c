// The task that reads the shop's changes for one index.
import tasks
import ../builder { Recall }
import ../shop { Shop }
import ./common { Plan, Retrier, replanned }

const poll_interval = 100ms

pub fn read_feed(shop: Shop) {
  // The feed is read from where the planner asked, and the planner is given the shop's page.
  claim before Shop.changes_after(_, asked) {
    any Plan.start_feed_read() returned wanted { wanted == asked }
  }

  claim before Plan.receive(given, _) { last Shop.changes_after returned sent and given == sent }

  // The memory is only given pages that the planner has taken.
  claim before Recall.follow(given) {
    last Plan.receive(taken, _) returned is_taken and is_taken and taken == given
  }

  var retrier = Retrier()
  while replanned.wait_for_item(() => Plan.start_feed_read()) is :ok(position) {
    page = shop.changes_after(position) catch e {
      retrier.log_and_wait("can't read the feed: {e}")
      continue
    }

    if not Plan.receive(page, Clock.monotonic()) {
      retrier.log_and_wait("the feed after {position} is out of order or has gone backward")
      continue
    }

    Recall.follow(page)
    retrier.reset()
    has_more = page.changes.last() is some(last) and last.position < page.head
    if not has_more { _ = tasks.sleep(poll_interval) }
  }
}
