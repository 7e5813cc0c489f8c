import ./records { brand, category, product }

// Ends the search for a change, and reads the feed's head after it.
fn Gate.search(edit self, change: Position, start: Position, end: Position) {
  @end_search([change], start)
  @start_feed_read()
  @finish_feed_read(end)
}

// A window grows by one step at each check, so this checks until nothing more can happen.
fn Gate.due_after(edit self, cursor: Position) -> List<Position> {
  for _ in 0..=cursor { @close_windows(cursor) }
  @due
}

fn gate_with(changed: [Key]) -> Gate {
  var gate = Gate()
  for at, record in changed { gate.add(record, at + 1) }
  gate
}

test "a change to a product or a brand is due as soon as it's finished" {
  var gate = gate_with([category("root"), product("a"), brand("acme")])
  gate.finish([3, 1, 2])
  expect gate.due_after(3) == [3, 2]
  expect gate.take_due() == [3, 2] and gate.due.is_empty()
}

test "a category's change waits for its own entries, and the products in its window alone" {
  var gate = gate_with([category("root"), product("a"), product("b"), brand("acme"), product("c")])
  gate.search(1, start: 2, end: 4)
  (first, last) = each((1, 3), (3, 1))
  gate.finish([first])
  expect not gate.due_after(5).has(1)
  gate.finish([last])
  expect gate.due_after(5) == [3, 1]
  expect gate.held.is_empty() and gate.categories.is_empty() and gate.windows.is_empty()
}

test "a window ends at the head of a read that began after the search" {
  var gate = gate_with([category("root")])
  gate.start_feed_read()
  gate.end_search([1], start: 1)
  gate.finish([1])
  gate.finish_feed_read(1)
  expect gate.due_after(1).is_empty()

  gate.start_feed_read()
  gate.finish_feed_read(1)
  expect gate.due_after(1) == [1]
}

test "a window waits for the feed to reach its end, unless it's empty" {
  var gate = gate_with([category("a"), category("b")])
  gate.search(1, start: 8, end: 9)
  gate.search(2, start: 9, end: 9)
  gate.finish([1, 2])
  expect gate.due_after(2) == [2] and gate.due_after(9) == [2, 1]
}

test "a window takes in a move that was made before or during a moved subcategory's search" {
  var gate = gate_with([category("root"), category("moved"), product("a"), product("b")])
  gate.search(1, start: 1, end: 2)
  gate.search(2, start: each(2, 3), end: 3)
  gate.finish([1, 2])
  expect not gate.due_after(4).has(1)
  gate.finish([3])
  expect gate.due_after(4).has(1)
}

test "a window grows only once for a category that keeps changing" {
  var gate = gate_with([category("root"), category("busy"), category("busy"), category("busy")])
  for change in 1..=3 {
    gate.search(change, start: change, end: change + 1)
    gate.finish([change])
  }

  expect gate.due_after(4) == [1]
}
