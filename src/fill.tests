fn unfinished(done: Size, failing: Size) -> Progress {
  Progress { done, failing, is_complete: false }
}

test "a fill is complete once its last page is read and every product is confirmed" {
  var fill = Fill()
  expect fill.listing == Listing {}
  expect fill.advance(ProductPage { products: ["a"], next: "a" }) == ["a"]
  fill.confirm("a")
  expect fill.progress() == unfinished(1, 0) and fill.listing == Listing { cursor: "a" }

  expect fill.advance(ProductPage { products: [], next: "b" }).is_empty()
  expect fill.advance(ProductPage { products: ["c"] }) == ["c"]
  expect fill.progress() == unfinished(1, 0) and fill.listing is none
  fill.confirm("c")
  expect fill.progress() == Progress { done: 2, failing: 0, is_complete: true }
}

test "a shop with no products is filled once it has said so" {
  var fill = Fill()
  expect fill.progress() == unfinished(0, 0)
  _ = fill.advance(ProductPage { products: [] })
  expect fill.progress() == Progress { done: 0, failing: 0, is_complete: true }
}

test "a product counts as failing from its first failure until it's done" {
  var fill = Fill()
  _ = fill.advance(ProductPage { products: ["a", "b"] })
  for _ in 0..2 { fill.note_failure("a") }
  expect fill.progress() == unfinished(0, 1) and fill.backlog() == 1
  fill.confirm("a")
  fill.note_failure("a")  // This is a later edit's rebuild.
  expect fill.progress() == unfinished(1, 0)
}

test "only listed products count, once each" {
  var fill = Fill()
  fill.confirm("a")
  fill.note_failure("z")
  expect fill.advance(ProductPage { products: ["a", "b", "a"], next: "b" }) == ["a", "b"]
  expect fill.progress() == unfinished(0, 0)

  for _ in 0..2 { fill.confirm("a") }
  fill.note_failure("b")
  expect fill.advance(ProductPage { products: ["a", "b", "c"] }) == ["c"]
  expect fill.progress() == unfinished(1, 1)
}
