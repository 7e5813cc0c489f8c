import ./records { brand, product }

const timing = Timing { quiet_time: 300ms, max_length: 1s }

test "a burst ends when the feed goes quiet, with its changes grouped by record" {
  start = Clock.monotonic()
  var burst = Burst()
  burst.add(product("x"), 1, start)
  burst.add(brand("x"), 2, start)
  burst.add(product("x"), 3, start + 200ms)
  expect burst.take_if_over(timing, start + 499ms) is none

  changes = burst.take_if_over(timing, start + 500ms) else panic("the burst is over")
  expect changes.size == 2 and changes[product("x")] == [1, 3] and changes[brand("x")] == [2]
  expect burst.take_if_over(timing, start + 1h) is none
}

test "a feed that never goes quiet still has its bursts end" {
  start = Clock.monotonic()
  var burst = Burst(), endings = List<Int>()
  for step in 0..=25 {
    now = start + 100ms * step
    burst.add(product("x"), step, now)
    if burst.take_if_over(timing, now) is not none { endings.push(step) }
  }

  expect endings == [10, 21]
}
