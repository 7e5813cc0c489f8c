// Decides how an item that failed is tried again: how long it rests first, and how many others may
// share its call. The agenda keeps each item's history, and does the queuing.

pub type Attempt = first | retry

// How a call came to give no verdicts. It's `throttled` by a 429.
pub type Loss = throttled | failed | timed_out

// Why an item failed. `size` is how many items were in the call.
pub type Setback = unread | rejected | busy | lost_call(size: Size, loss: Loss)

// What an item's failures have led to.
pub type History {
  pub readonly last_rest: Duration = 0s,  // 0s if it hasn't rested since its last fresh start
  pub readonly group: Group? = none,
  recoveries: Size = 0,  // the policy's count when this last failed
}

pub fn History.new() -> History { History {} }

pub fn History.attempt(self) -> Attempt {
  if @last_rest == 0s and @group is none { :first } else { :retry }
}

// The item stays in its group, or items that keep changing together would never be parted.
pub fn History.start_afresh(edit self) { @last_rest = 0s }

// Counts the retries that have succeeded. If any has between two failures of an item, then the
// service isn't simply out.
pub type RetryPolicy { recoveries: Size = 0 }

pub fn RetryPolicy.new() -> RetryPolicy { RetryPolicy {} }

pub fn RetryPolicy.note_success(edit self, edit history: History) {
  if history.attempt() is :retry { @recoveries += 1 }
  history.last_rest = 0s
  history.group = none
}

// Returns how long the item has to rest, or none if it `may_be_mended` already.
pub fn RetryPolicy.note_failure(
  self,
  edit history: History,
  setback: Setback,
  may_be_mended: Bool,
) -> Duration? {
  are_others_succeeding = replace(edit history.recoveries, @recoveries) < @recoveries
  history.group = group_after(history.group, setback, are_others_succeeding)
  if may_be_mended { return none }
  history.last_rest = rest_after(history.last_rest, setback, are_others_succeeding)
  history.last_rest
}

// ## Rests

const first_rest = 250ms
const longest_rest = 30s

fn Setback.may_be_blameless(self) -> Bool {
  match self {
    :unread | :rejected => false
    :busy => true
    :lost_call(size, loss) => size > 1 or loss is :throttled
  }
}

fn rest_after(last_rest: Duration, setback: Setback, are_others_succeeding: Bool) -> Duration {
  // While other retries get through there's no outage, so a longer rest wouldn't help.
  if setback.may_be_blameless() and are_others_succeeding { return first_rest }

  // A service that stays too busy for everything is given more room.
  growth = if setback is :busy { 4 } else { 2 }
  min(max(last_rest * growth, first_rest), longest_rest)
}

// ## Groups

// The items of a lost call. Any of them may be at fault, so they run at most `size` at a time,
// until the index accepts or rejects them. Nothing that happens to other items can undo that. The
// size is halved when the suspicion reaches its limit.
pub data Group { size: Int, suspicion: Size } where size >= 1 and suspicion < max_suspicion

const max_suspicion = 9

// An outage or a limit on calls fails them too, and mustn't be met with ever more of them. A limit
// is likeliest if other retries are getting through. A call that times out is too slow to repeat.
table suspicion_from(loss: Loss, are_others_succeeding: Bool) -> Size {
  :throttled | true => 1
  :timed_out | _    => max_suspicion
  _          | _    => 3
}

// Whether an item has come closer to running alone, or does already.
pub spec fn is_narrower(after: Group, before: Group?) -> Bool {
  was = before else return true
  after.size == 1
    or after.size < was.size
    or (after.size == was.size and after.suspicion > was.suspicion)
}

fn narrow(group: Group?, call_size: Size, added_suspicion: Size) -> Group {
  require call_size >= 1, added_suspicion >= 1
  claim is_narrower(result, group)

  size = min(call_size, group?.size else call_size)
  suspicion = (group?.suspicion else 0) + added_suspicion
  if suspicion < max_suspicion { return Group { size, suspicion } }
  Group { size: size.ceil_div(2), suspicion: 0 }
}

fn group_after(group: Group?, setback: Setback, are_others_succeeding: Bool) -> Group? {
  match setback {
    :unread | :busy => group
    :rejected => none
    :lost_call(size, loss) => narrow(group, size, suspicion_from(loss, are_others_succeeding))
  }
}

// The items that a batch has so far. Either all of them are in groups, or none is. Its limit starts
// as the largest batch, and comes down to the smallest of their groups.
pub type Company { pub readonly limit: Int, pub readonly size: Size = 0, is_grouped: Bool = false }
  where limit >= 1

pub fn Company.new(limit: Int) -> Company { Company { limit } }

pub fn Company.is_full(self) -> Bool { @size >= @limit }

fn Company.limit_with(self, group: Group?) -> Int { min(@limit, group?.size else @limit) }

pub fn Company.admits(self, group: Group?) -> Bool {
  @size < @limit_with(group) and (@size == 0 or @is_grouped == (group is not none))
}

pub fn Company.add(edit self, group: Group?) {
  @limit = @limit_with(group)
  @size += 1
  @is_grouped = group is not none
}
