// Holds changes back until the feed goes quiet, so that a burst of them is handled together.
import ./records { Key, Position }

// For each changed record, the positions of its changes.
pub type Changes = Map<Key, List<Position>>

pub data Timing {
  quiet_time: Duration,  // A burst ends when no change has come for this long,
  max_length: Duration,  // or when it has gone on for this long.
}

type Span { first: MonotonicTime, last: MonotonicTime }

pub type Burst { changes: Changes = Map(), span: Span? = none }
  claim @span is not none or @changes.is_empty()  // A burst that has a change is being timed.

pub spec fn Burst.has(self, record: Key, position: Position) -> Bool {
  @changes.get(record) is some(positions) and positions.has(position)
}

pub spec fn Burst.is_over(self, timing: Timing, now: MonotonicTime) -> Bool {
  @span is some(span)
    and (now - span.last >= timing.quiet_time or now - span.first >= timing.max_length)
}

pub fn Burst.new() -> Burst { Burst {} }

pub fn Burst.record_count(self) -> Size { @changes.size }

pub fn Burst.add(edit self, record: Key, position: Position, now: MonotonicTime) {
  claim every key: Key, change: Position {
    @has(key, change) == ((old self).has(key, change) or (key == record and change == position))
  }

  // A new change puts off the quiet time, but not the end of the longest burst.
  claim @span is some(span) and span.last == now and span.first == ((old @span)?.first else now)

  @changes.get_or_insert(record, []).push(position)
  @span = Span { first: @span?.first else now, last: now }
}

// If the burst is over, returns its changes and begins a new one.
pub fn Burst.take_if_over(edit self, timing: Timing, now: MonotonicTime) -> Changes? {
  claim if result is some(changes) {
    every key: Key, change: Position {
      not @has(key, change)
        and (old self).has(key, change) == (changes.get(key) is some(taken) and taken.has(change))
    }
  } else {
    identical(self, old self)
  }

  claim (result is not none) == (old self).is_over(timing, now)
  claim not @is_over(timing, now)

  span = try @span
  if now - span.last < timing.quiet_time and now - span.first < timing.max_length { return none }
  @span = none
  replace(edit @changes, Map())
}
