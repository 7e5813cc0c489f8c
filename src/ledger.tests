const acme = records.brand("acme")

test "a change is finished when all of its entries are found and current" {
  var ledger = Ledger()
  job = ledger.open(acme, [1, 2])
  expect ledger.mark(job, "a")
  ledger.confirm("a", 2)
  expect ledger.finished.is_empty()  // More entries may yet be found.

  expect ledger.mark(job, "b")
  ledger.finish_marking(job)
  expect ledger.finished.is_empty()

  ledger.confirm("b", 2)
  expect ledger.take_finished() == [1, 2]
  expect ledger.finished.is_empty()
}

test "a change that touches no entry is finished at once" {
  var ledger = Ledger()
  ledger.finish_marking(ledger.open(acme, [7]))
  expect ledger.finished == [7]
}

test "a rebuild that began before a change doesn't count for it" {
  var ledger = Ledger()
  for change in 1..=2 {
    job = ledger.open(acme, [change])
    expect ledger.mark(job, "a")
    ledger.finish_marking(job)
  }

  ledger.confirm("a", 1)
  expect ledger.finished == [1] and ledger.is_stale("a")
  ledger.confirm("a", 2)
  expect ledger.finished == [1, 2] and not ledger.is_stale("a")
}

test "a rebuild that began after a change counts, even if it ended before the entry was marked" {
  var ledger = Ledger()
  earlier = ledger.open(acme, [4])
  for id in ["a", "b"] { expect ledger.mark(earlier, id) }
  ledger.confirm("a", 5)
  ledger.confirm("b", 4)
  ledger.forget_versions_before(5)
  expect ledger.remembered_versions() == 1
  expect not ledger.mark(ledger.open(acme, [5]), "a")
  expect ledger.mark(ledger.open(acme, [6]), "a")
}

test "an entry that no change waited for isn't remembered" {
  var ledger = Ledger()
  ledger.confirm("a", 5)
  expect ledger.remembered_versions() == 0
}

test "an entry that's reached by two paths is waited for once" {
  var ledger = Ledger()
  job = ledger.open(acme, [1])
  expect ledger.mark(job, "a") and not ledger.mark(job, "a")
  ledger.finish_marking(job)
  ledger.confirm("a", 1)
  expect ledger.finished == [1]
}
