// A task makes one lookup at a time, but doesn't wait for one that's overdue.
import ./drafts
import ./records { Key }

// The lookup that the task began last, unless it has ended.
pub type Turn { latest: (Key, MonotonicTime)? = none }

pub fn Turn.new() -> Turn { Turn {} }

pub fn Turn.is_free(self, now: MonotonicTime) -> Bool {
  (_, start) = @latest else return true
  now - start >= drafts.patience
}

pub fn Turn.begin(edit self, changed: Key, now: MonotonicTime) { @latest = (changed, now) }

pub fn Turn.end(edit self, changed: Key) {
  if @latest is some((latest, _)) and latest == changed { @latest = none }
}
