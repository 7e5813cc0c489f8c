// Each index has a planner of its own. This gathers the changes that they've made due, and says
// which are due for every index, and so may be acknowledged.
import ./index { Role }
import ./records { Position }

pub type Tally {
  has_next_index: Bool,
  halfway: Map<Position, Role> = Map(),  // the changes that are only due for one index, and which
  due: Deque<Position> = Deque(),

  reported: ProofOnly<List<(Role, Position)>> = proof_only([]),  // all that `add` was given
  acknowledged: ProofOnly<List<Position>> = proof_only([]),      // all that has left `due`
}

pub fn Tally.new(has_next_index: Bool) -> Tally { Tally { has_next_index } }

// Notes that these changes are due for this index.
pub fn Tally.add(edit self, role: Role, changes: [Position]) {
  for change in changes {
    @reported = proof_only(@reported + [(role, change)])
    if not @has_next_index or (@halfway.get(change) is some(other) and other != role) {
      @halfway.swap_remove(change)
      @due.push_back(change)
    } else {
      @halfway[change] = role
    }
  }
}

// Returns the first changes that may be acknowledged, and keeps them until `forget_due`.
pub fn Tally.first_due(self, max_count: Size) -> List<Position>? {
  if @due.is_empty() { return none }
  List.filled_by(min(max_count, @due.size), at => @due[at])
}

// Drops the first changes that are due, once the shop has their acknowledgment.
pub fn Tally.forget_due(edit self, count: Size) {
  require count <= @due.size

  @acknowledged = proof_only(@acknowledged + @due.items()[..count])
  for _ in 0..count { @due.pop_front() }
}
