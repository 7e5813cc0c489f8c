test "a lull lasts 400 ms, and the next can't begin for as long again" {
  start = Clock.monotonic()
  var lull = Lull()
  for step in 0..20 {
    now = start + 100ms * step
    lull.request(now)
    expect lull.is_on(now) == (step % 8 < 4)
  }
}
