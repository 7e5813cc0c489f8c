// The log. The whole worker stops while standard error is full, so each index may only write a
// little to it, however much fails.
import ./index { Role }

const max_lines = 10

// Ten long reasons for each index would be too much for a reader that takes 10 KB a second.
const max_bytes = 4500

data Line { at: MonotonicTime, size: Size }

// What one index may still write. Once a line is left out, so are all others until a second has
// passed since the last that was written. Then their count comes first.
type Allowance {
  latest: List<Line> = [],
  left_out: Size = 0,
  written: ProofOnly<List<Line>> = proof_only([]),
}
  // No second has more than ten lines.
  claim every i in 10..@written.size { @written[i].at - @written[i - 10].at >= 1s }
  claim @latest == @written[max(@written.size - max_lines, 0)..]

fn Allowance.admit(edit self, line: Line) -> Bool {
  claim @written == if result { old @written + [line] } else { old @written }
  claim @left_out == old @left_out + if result { 0 } else { 1 }

  bytes = @latest.filter(earlier => line.at - earlier.at < 1s).sum(earlier => earlier.size)
  has_lines_left = @latest.size < max_lines or line.at - @latest[0].at >= 1s
  has_bytes_left = bytes == 0 or bytes + line.size <= max_bytes
  if @left_out > 0 or not has_lines_left or not has_bytes_left {
    @left_out += 1
    return false
  }

  if @latest.size == max_lines { @latest.remove(0) }
  @latest.push(line)
  @written = proof_only(@written + [line])
  true
}

fn Allowance.take_left_out(edit self, now: MonotonicTime) -> Size? {
  if @left_out == 0 or @latest.any(line => now - line.at < 1s) { return none }
  replace(edit @left_out, 0)
}

pub type Allowances { by_role: [Allowance; 2] = [Allowance {}, Allowance {}] }

pub fn Allowances.new() -> Allowances { Allowances {} }

fn Allowances.admit(edit self, role: Role, line: Line) -> Bool { @by_role[Int(role)].admit(line) }

fn Allowances.take_left_out(edit self, role: Role, now: MonotonicTime) -> Size? {
  @by_role[Int(role)].take_left_out(now)
}

pub shared port Journal = Allowances { admit, take_left_out }

// A line that isn't about the next index counts toward the live one's allowance.
pub fn write(message: LogLine, role: Role = :live) {
  claim before Log.line(_) {
    last Journal.admit(charged, _) returned true and charged == role
  }

  claim Log.line.calls.size <= 1

  line: LogLine = if role is :next { "next index: {message}" } else { message }
  if Journal.admit(role, Line { at: Clock.monotonic(), size: line.size }) { Log.line(line) }
}

// Call this often, since the count is due whether or not there are more lines.
pub fn report_left_out(role: Role) {
  count = Journal.take_left_out(role, Clock.monotonic()) else return
  write("lines left out of the log: {count}", role)
}
