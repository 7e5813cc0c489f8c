test "with one index, its changes are due at once, and are kept until they're acknowledged" {
  var tally = Tally(has_next_index: false)
  expect tally.first_due(9) is none
  tally.add(:live, [3, 1, 2])
  expect tally.first_due(2) == [3, 1]
  tally.forget_due(2)
  expect tally.first_due(9) == [2]
}

test "with two indexes, a change is only due once both have it, whichever is first" {
  var tally = Tally(has_next_index: true)
  (first, second): (Role, Role) = each((:live, :next), (:next, :live))
  tally.add(first, [1, 2, 3])
  tally.add(first, [2])
  expect tally.first_due(9) is none

  tally.add(second, [4, 3, 1])
  expect tally.first_due(9) == [3, 1] and tally.halfway.size == 2
}
