// Each index has a planner of its own. This gathers the changes that they've made due, and says
// which are due for every index, and so may be acknowledged.
import ./index { Role }
import ./records { Position }

pub type Tally {
  has_next_index: Bool,
  halfway: Map<Position, Role> = Map(),  // the changes that are only due for one index, and which
  due: Deque<Position> = Deque(),

  reported: ProofOnly<List<(Role, Position)>> = proof_only([]),  // all that `add` was given
  acknowledged: ProofOnly<List<Position>> = proof_only([]),      // all that has left `due`
}
  // A change is only due once it's due for the live index, and for the next one if there is one.
  claim every change in @due {
    @reported.has((:live, change)) and (not @has_next_index or @reported.has((:next, change)))
  }
  claim every change, role in @halfway { @has_next_index and @reported.has((role, change)) }

  // None is lost. It's only halfway until the other index has it too.
  claim every report in @reported {
    @halfway.get(report.1) == report.0 or @due.has(report.1) or @acknowledged.has(report.1)
  }

  claim every method { @has_next_index == old @has_next_index }
  claim every method except [add] { @reported == old @reported }
  claim every method except [forget_due] { @acknowledged == old @acknowledged }

pub fn Tally.new(has_next_index: Bool) -> Tally { Tally { has_next_index } }

// Notes that these changes are due for this index.
pub fn Tally.add(edit self, role: Role, changes: [Position]) {
  require role is :live or @has_next_index
  claim every report: (Role, Position) {
    @reported.has(report)
      == ((old @reported).has(report) or (report.0 == role and changes.has(report.1)))
  }

  for change in changes {
    @reported = proof_only(@reported + [(role, change)])
    if not @has_next_index or (@halfway.get(change) is some(other) and other != role) {
      @halfway.swap_remove(change)
      @due.push_back(change)
    } else {
      @halfway[change] = role
    }
  }
}

// Returns the first changes that may be acknowledged, and keeps them until `forget_due`.
pub fn Tally.first_due(self, max_count: Size) -> List<Position>? {
  claim (result is none) == @due.is_empty()
  claim if result is some(positions) { positions == @due.items()[..min(max_count, @due.size)] }

  if @due.is_empty() { return none }
  List.filled_by(min(max_count, @due.size), at => @due[at])
}

// Drops the first changes that are due, once the shop has their acknowledgment.
pub fn Tally.forget_due(edit self, count: Size) {
  require count <= @due.size
  claim @acknowledged == old @acknowledged + (old @due).items()[..count]

  @acknowledged = proof_only(@acknowledged + @due.items()[..count])
  for _ in 0..count { @due.pop_front() }
}
