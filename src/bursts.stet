// Holds changes back until the feed goes quiet, so that a burst of them is handled together.
import ./records { Key, Position }

// For each changed record, the positions of its changes.
pub type Changes = Map<Key, List<Position>>

pub data Timing {
  quiet_time: Duration,  // A burst ends when no change has come for this long,
  max_length: Duration,  // or when it has gone on for this long.
}

type Span { first: MonotonicTime, last: MonotonicTime }

pub type Burst { changes: Changes = Map(), span: Span? = none }
  claim @span is not none or @changes.is_empty()  // A burst that has a change is being timed.

pub spec fn Burst.has(self, record: Key, position: Position) -> Bool {
  @changes.get(record) is some(positions) and positions.has(position)
}

pub fn Burst.new() -> Burst { Burst {} }

pub fn Burst.record_count(self) -> Size { @changes.size }

pub fn Burst.add(edit self, record: Key, position: Position, now: MonotonicTime) {
  claim every key: Key, change: Position {
    @has(key, change) == ((old self).has(key, change) or (key == record and change == position))
  }

  @changes.get_or_insert(record, []).push(position)
  @span = Span { first: @span?.first else now, last: now }
}

// If the burst is over, returns its changes and begins a new one.
pub fn Burst.take_if_over(edit self, timing: Timing, now: MonotonicTime) -> Changes? {
  claim if result is some(changes) {
    every key: Key, change: Position {
      not @has(key, change)
        and (old self).has(key, change) == (changes.get(key) is some(taken) and taken.has(change))
    }
  } else {
    identical(self, old self)
  }

  // No change is held back for longer than a burst may last.
  claim if @span is some(span) { now - span.first < timing.max_length }

  span = try @span
  if now - span.last < timing.quiet_time and now - span.first < timing.max_length { return none }
  @span = none
  replace(edit @changes, Map())
}
