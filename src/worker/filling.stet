// A fill's two tasks: one lists the shop's products, and the other prints the reports.
import io
import tasks
import ../journal
import ../shop { Shop }
import ./common { Plan, Retrier, replanned }

const report_interval = 5s

pub fn list_products(shop: Shop) {
  // The shop is asked what the planner wanted, and the planner is given the shop's page.
  claim before Shop.products(_, asked) {
    any Plan.next_listing() returned wanted { wanted == asked }
  }

  claim before Plan.finish_listing(given) { last Shop.products returned sent and given == sent }

  var retrier = Retrier()
  while replanned.wait_for_item(() => Plan.next_listing()) is :ok(listing) {
    page = shop.products(listing) catch e {
      retrier.log_and_wait("can't list the products: {e}")
      continue
    }

    retrier.reset()
    Plan.finish_listing(page)
    replanned.wake_all()
    if page.next is none { return }
  }
}

pub fn report_fill() {
  // The fill is only reported complete, and with that count, on the planner's word.
  claim before report_complete(count) {
    last Plan.fill_progress() returned told and told.is_complete and told.done == count
  }

  claim report_complete.calls.size <= 1

  while not tasks.is_canceled() {
    _ = replanned.wait_until(report_interval, () => Plan.fill_progress().is_complete)
    progress = Plan.fill_progress()
    if progress.is_complete { return report_complete(progress.done) }
    _ = print_report("fill: {progress.done} done, {progress.failing} failing")
  }
}

// The owner is waiting for this line, so a disk that's full for a while mustn't lose it.
fn report_complete(count: Size) {
  while print_report("fill complete: {count} products") is :failed {
    if tasks.sleep(report_interval) is not :woke { return }
  }
}

type Printing = printed | closed | failed

// Unlike a plain print, this is never buffered, and a slow or closed pipe can't stop other tasks.
fn print_report(line: Str) -> Printing {
  io.write_stdout("{line}\n") catch e {
    journal.write("can't print {line}: {e}")
    return if e.reason is :closed { :closed } else { :failed }
  }

  :printed
}
