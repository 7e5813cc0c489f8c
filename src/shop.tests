import ./records { brand, category, product }

fn test_shop() -> Shop { at("https://shop.example/api") }

test "the feed's changes are read, including those to other kinds of record" {
  body = `{"head":9,"changes":[{"position":4,"kind":"brand","id":"acme"},`
    + `{"position":6,"kind":"order","id":"1"}]}`
  var http = web.FakeHttp { replies: [web.reply(200, body)] }
  page = with Http = edit http { test_shop().changes_after(3) }
  expect http.sent[0].url == "https://shop.example/api/changes?after=3&limit=500"
  expect page.head == 9
  expect page.changes
    == [Change { position: 4, record: brand("acme") }, Change { position: 6, record: none }]
}

test "an order with a numeric id doesn't stop the feed" {
  body = `{"head":2,"changes":[{"position":1,"kind":"order","id":17},`
    + `{"position":2,"kind":"product","id":"mug"}]}`
  var http = web.FakeHttp { replies: [web.reply(200, body)] }
  page = with Http = edit http { test_shop().changes_after(0) }
  expect page.changes
    == [Change { position: 1, record: none }, Change { position: 2, record: product("mug") }]
}

test "an id has to be a string exactly when entries are made from its kind of record" {
  kind = each("product", "brand", "category", "order")
  id = each(`,"id":"a"`, `,"id":17`, `,"id":null`, `,"id":[1,"a"]`, `,"id":{"n":1}`, "")
  item = `{"position":1,"kind":` + json.quote(kind) + id + "}"
  reply = web.reply(200, "\{\"head\":1,\"changes\":[{item}],\"referrers\":[{item}]}")
  with Http = web.FakeHttp { replies: [reply, reply] } {
    lookup = Lookup { target: brand("acme") }
    if kind == "order" or id == `,"id":"a"` {
      record = Kind.from_name(kind).map(known => Key { kind: known, id: "a" })
      expect test_shop().changes_after(0).changes == [Change { position: 1, record }]
      expect test_shop().referrers(lookup).referrers.first() == record
    } else {
      // To skip it would lose a change.
      expect test_shop().changes_after(0) fails _
      expect test_shop().referrers(lookup) fails _
    }
  }
}

test "referrers are asked for by any id and cursor" {
  body = `{"referrers":[{"kind":"product","id":"a"},{"kind":"order","id":"1"}],"next":"z"}`
  var http = web.FakeHttp { replies: [web.reply(200, body)] }
  lookup = Lookup { target: category("../a&b"), cursor: "x=y" }
  page = with Http = edit http { test_shop().referrers(lookup) }
  expect http.sent[0].url.ends_with("/referrers?kind=category&id=..%2Fa%26b&limit=500&after=x%3Dy")
  expect page == Page { referrers: [product("a")], next: "z" }
}

fn fetch_with_reply(status: u16, body: Str) -> Part {
  var http = web.FakeHttp { replies: [web.reply(status, body)] }
  with Http = edit http { test_shop().fetch(product("a")) }
}

test "a record is absent only if the shop says null" {
  expect fetch_with_reply(200, `{"record": null }`) is :absent
  expect fetch_with_reply(200, `{"record":{"brand":"b"}}`) is :found(record)
    and record.references == [brand("b")]

  (status, body): (u16, Str) =
    each((404, `{"record":null}`), (200, "\{}"), (200, ""), (200, `{"record":{"brand":1}}`))
  expect fetch_with_reply(status, body) fails _
}

test "acknowledgments are sent together" {
  var http = web.FakeHttp { replies: [web.reply(204)] }
  with Http = edit http { test_shop().acknowledge([3, 1]) }
  expect http.sent[0].body == `{"positions":[3,1]}`.bytes
}

test "a page of referrers that doesn't move on is refused" {
  var http = web.FakeHttp { replies: [web.reply(200, `{"referrers":[],"next":"a"}`)] }
  with Http = edit http {
    expect test_shop().referrers(Lookup { target: brand("acme"), cursor: "a" }) fails _
  }
}

test "products are listed from the start, and then by any cursor" {
  bodies = [`{"products":["kettle"],"next":"x=y"}`, `{"products":[],"next":null}`]
  var http = web.FakeHttp { replies: bodies.map(body => web.reply(200, body)) }
  with Http = edit http {
    expect test_shop().products(Listing {}) == ProductPage { products: ["kettle"], next: "x=y" }
    expect test_shop().products(Listing { cursor: "x=y" }) == ProductPage { products: [] }
  }

  expect http.sent[0].url == "https://shop.example/api/products?limit=500"
  expect http.sent[1].url == "https://shop.example/api/products?limit=500&after=x%3Dy"
}

test "a malformed page of products is refused, and not taken for the last" {
  body = each(
    "",
    "\{}",
    `{"products":null,"next":null}`,
    `{"products":["a",17],"next":null}`,
    `{"products":["a",null],"next":null}`,
    `{"products":["a"],"next":17}`,
    `{"products":["a"],"next":"a"}`,
    `{"products":["a"]`,
  )
  with Http = web.FakeHttp { replies: [web.reply(200, body)] } {
    expect test_shop().products(Listing { cursor: "a" }) fails _
  }
}
