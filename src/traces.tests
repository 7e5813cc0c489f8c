import ./records { brand, category, product }

test "a trace reads every page" {
  var trace = Trace(brand("acme"))
  expect trace.lookup() == Lookup { target: brand("acme") }
  expect trace.advance(Page { referrers: [product("a"), product("b")], next: "b" }) == ["a", "b"]
  expect trace.lookup() == Lookup { target: brand("acme"), cursor: "b" }
  expect trace.advance(Page { referrers: [product("c")] }) == ["c"]
  expect trace.is_done() and trace.reach == 3
}

test "a trace goes through subcategories, and round a cycle only once" {
  var trace = Trace(category("home"))
  expect trace.advance(Page { referrers: [category("tea")], next: "tea" }).is_empty()
  expect trace.advance(Page { referrers: [product("a")] }) == ["a"]
  expect trace.lookup() == Lookup { target: category("tea") }
  expect trace.advance(Page { referrers: [category("home"), product("b")] }) == ["b"]
  expect trace.is_done()
}
