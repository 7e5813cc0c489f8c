test "every line is written or counted, within the limits" (lines: List<(u8, u16)>) {
  var allowance = Allowance {}, now = Clock.monotonic(), written = List<Line>(), counted = 0
  for (pause, size) in lines {
    now = now + 1ms * Int(pause)
    counted += allowance.take_left_out(now) else 0
    line = Line { at: now, size: Int(size) % 2000 + 1 }
    if allowance.admit(line) { written.push(line) }

    recent = written.filter(earlier => now - earlier.at < 1s)
    expect 1 <= recent.size <= 10 and recent.sum(earlier => earlier.size) <= max_bytes
  }

  counted += allowance.take_left_out(now + 1s) else 0
  expect written.size + counted == lines.size
}

test "ten short lines a second are all written, and so is a lone long one" {
  var allowance = Allowance {}
  start = Clock.monotonic()
  for i in 0..50 {
    expect allowance.admit(Line { at: start + 100ms * i, size: 400 })
  }

  expect allowance.admit(Line { at: start + 1m, size: 9000 })
}
