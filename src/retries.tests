test "a rest doubles up to half a minute, or quadruples while a service is too busy" {
  (setback, rests): (Setback, List<Duration>) = each(
    (:rejected, [250ms, 500ms, 1s, 2s, 4s, 8s, 16s, 30s, 30s]),
    (:busy, [250ms, 1s, 4s, 16s, 30s, 30s]),
  )
  var history = History()
  for rest in rests {
    expect RetryPolicy().note_failure(edit history, setback, may_be_mended: false) == rest
  }
}

test "a company is full at the batch's size, or at its smallest group's" {
  (batch_size, group_sizes): (Int, List<Int>) =
    each((2, [9, 9]), (9, [2, 9]), (9, [9, 2]), (9, [1]))
  var company = Company(batch_size)
  for size in group_sizes {
    group = Group { size, suspicion: 0 }
    expect not company.is_full() and company.admits(group)
    company.add(group)
  }

  expect company.is_full() and not company.admits(Group { size: 9, suspicion: 0 })
}
