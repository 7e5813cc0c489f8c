import ./records { brand, product }

test "a brand is stalled from when a read is overdue, until one is answered or none is left" {
  now = Clock.monotonic()
  var stalls = Stalls()
  for key in [brand("a"), product("a")] { stalls.start_read(key, now) }
  stalls.start_read(brand("a"), now + 500ms)
  expect not stalls.has(brand("a"), now + 749ms) and stalls.has(brand("a"), now + 750ms)
  expect not stalls.has(product("a"), now + 1m)

  is_answered = each(false, true)
  stalls.finish_read(brand("a"), is_answered, now + 10s)
  expect stalls.has(brand("a"), now + 10s) != is_answered
  stalls.finish_read(brand("a"), is_answered: false, now + 11s)
  expect not stalls.has(brand("a"), now + 11s)
}
