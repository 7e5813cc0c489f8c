import ./records { brand, product }

test "a brand is stalled from when a read is overdue until one is answered" {
  now = Clock.monotonic()
  var stalls = Stalls()
  for key in [brand("a"), product("a")] { stalls.start_read(key, now) }
  stalls.start_read(brand("a"), now + 500ms)
  expect not stalls.has(brand("a"), now + 749ms) and stalls.has(brand("a"), now + 750ms)
  expect not stalls.has(product("a"), now + 1m)

  stalls.finish_read(brand("a"), is_answered: false, now + 10s)
  expect stalls.has(brand("a"), now + 1m)
  stalls.finish_read(brand("a"), is_answered: true, now + 1m)
  expect not stalls.has(brand("a"), now + 1m)
}

test "a read that fails promptly isn't a stall" {
  now = Clock.monotonic()
  var stalls = Stalls()
  stalls.start_read(brand("a"), now)
  stalls.finish_read(brand("a"), is_answered: false, now + 1ms)
  expect not stalls.has(brand("a"), now + 1m)
}
