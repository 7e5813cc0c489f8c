// Background work uses up whatever a rate-limited shop allows. So when the shop refuses an edit's
// read, the background stops reading for long enough that the edit's retry finds room.
const length = 400ms

pub type Lull { end: MonotonicTime = MonotonicTime.distant_past() }

pub fn Lull.new() -> Lull { Lull {} }

pub fn Lull.is_on(self, now: MonotonicTime) -> Bool { now < @end }

pub fn Lull.request(edit self, now: MonotonicTime) {
  // However often edits are refused, the background keeps half of the time.
  claim @end == old @end or (now - old @end >= length and @end <= now + length)

  if now - @end >= length { @end = now + length }
}
