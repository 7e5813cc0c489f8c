// The tasks that gather each index's due changes in the tally, and the one that acknowledges them.
import tasks
import ../index { Role }
import ../shop { Shop }
import ../tally { Tally }
import ./common { Plan, Retrier, replanned }

const max_acks_per_call = 1000

// There's one for both indexes.
pub shared port Acks = Tally { add, first_due, forget_due }

// Woken whenever a change may have become due for every index.
const tallied = tasks.Notify.new()

pub fn tally_changes(role: Role) {
  while replanned.wait_for_item(() => tally_due(role)) is :ok(_) { tallied.wake_all() }
}

// Moves the changes that are due for this index to the tally. Returns how many, if there were any.
fn tally_due(role: Role) -> Size? {
  // The tally is given just the changes that the planner has made due, and all of them.
  claim before Acks.add(counted, given) {
    counted == role and last Plan.take_due() returned due and due == given
  }

  claim after Plan.take_due() returned due { due.is_empty() or Acks.add(role, due) returned _ }

  positions = Plan.take_due()
  if positions.is_empty() { return none }
  Acks.add(role, positions)
  positions.size
}

pub fn acknowledge_changes(shop: Shop) {
  // Only changes that are due are acknowledged, and they're kept until the shop has answered.
  claim before Shop.acknowledge(_, sent) {
    any Acks.first_due(_) returned due { due is some(listed) and listed == sent }
  }

  claim before Acks.forget_due(count) {
    last Shop.acknowledge(_, sent) returned _ and sent.size == count
  }

  var retrier = Retrier()
  while tallied.wait_for_item(() => Acks.first_due(max_acks_per_call)) is :ok(positions) {
    shop.acknowledge(positions) catch e {
      retrier.log_and_wait("can't acknowledge {positions.size.with_noun("change", "changes")}: {e}")
      continue
    }

    retrier.reset()
    Acks.forget_due(positions.size)
  }
}
