// Holds changes back until the feed goes quiet, so that a burst of them is handled together.
import ./records { Key, Position }

// For each changed record, the positions of its changes.
pub type Changes = Map<Key, List<Position>>

pub data Timing {
  quiet_time: Duration,  // A burst ends when no change has come for this long,
  max_length: Duration,  // or when it has gone on for this long.
}

type Span { first: MonotonicTime, last: MonotonicTime }

pub type Burst { changes: Changes = Map(), span: Span? = none }

pub fn Burst.new() -> Burst { Burst {} }

pub fn Burst.record_count(self) -> Size { @changes.size }

pub fn Burst.add(edit self, record: Key, position: Position, now: MonotonicTime) {
  @changes.get_or_insert(record, []).push(position)
  @span = Span { first: @span?.first else now, last: now }
}

// If the burst is over, returns its changes and begins a new one.
pub fn Burst.take_if_over(edit self, timing: Timing, now: MonotonicTime) -> Changes? {
  span = try @span
  if now - span.last < timing.quiet_time and now - span.first < timing.max_length { return none }
  @span = none
  replace(edit @changes, Map())
}
