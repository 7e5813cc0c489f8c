import ./records { brand, product }

test "a brand is stalled from when a read is overdue, until one is answered or none is left" {
  now = Clock.monotonic()
  var stalls = Stalls()
  for key in [brand("a"), product("a")] { stalls.start_read(key, now) }
  stalls.start_read(brand("a"), now + 500ms)
  expect not stalls.has(brand("a"), now + 749ms) and stalls.has(brand("a"), now + 750ms)
  expect not stalls.has(product("a"), now + 1m)

  is_answered = each(false, true)
  stalls.finish_read(brand("a"), is_answered, now + 10s)
  expect stalls.has(brand("a"), now + 10s) != is_answered
  stalls.finish_read(brand("a"), is_answered: false, now + 11s)
  expect not stalls.has(brand("a"), now + 11s)
}

test "a lull lasts 400 ms, and the next can't begin for as long again" {
  start = Clock.monotonic()
  var lull = Lull()
  for step in 0..20 {
    now = start + 100ms * step
    lull.request(now)
    expect lull.is_on(now) == (step % 8 < 4)
  }
}

test "a task starts its next lookup once the last has ended or is overdue" {
  now = Clock.monotonic()
  var latest = LatestLookup()
  latest.begin(brand("a"), now)
  expect not latest.allows_another(now + 749ms) and latest.allows_another(now + 750ms)

  latest.begin(brand("b"), now + 1s)
  latest.end(brand("a"))
  expect not latest.allows_another(now + 1s)
  latest.end(brand("b"))
  expect latest.allows_another(now + 1s)
}
