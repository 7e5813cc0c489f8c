import ./records { brand, category, product }

fn parts_of(found: [(Key, Str)], absent: [Key] = []) -> Parts {
  var parts: Parts = Map()
  for (key, text) in found {
    parts[key] = :found(records.parse(key.kind, json.decode<json.RawJson>(text)))
  }

  for key in absent { parts[key] = :absent }
  parts
}

test "an entry has its brand, its categories and their ancestors, once each" {
  parts = parts_of([
    (product("kettle"), `{"brand":"acme","categories":["tea","gifts"]}`),
    (brand("acme"), `{"name":"Acme"}`),
    (brand("other"), `{"name":"Other"}`),
    (category("tea"), `{"name":"Tea","parent":"home"}`),
    (category("gifts"), `{"name":"Gifts","parent":"home"}`),
    (category("home"), `{"name":"Home"}`),
  ])
  expected = `{"product":{"brand":"acme","categories":["tea","gifts"]},"brand":{"name":"Acme"},`
    + `"categories":[{"name":"Tea","parent":"home"},{"name":"Gifts","parent":"home"},`
    + `{"name":"Home"}]}`
  expect assemble("kettle", parts) == :put(expected)
}

test "a cycle of categories comes to an end" {
  parts = parts_of([(product("p"), `{"categories":["a"]}`), (category("a"), `{"parent":"a"}`)])
  expect assemble("p", parts)
    == :put(`{"product":{"categories":["a"]},"categories":[{"parent":"a"}]}`)
}

test "a deleted product loses its entry, and a deleted brand is left out" {
  expect assemble("p", parts_of([], absent: [product("p")])) == :delete
  expect assemble("p", parts_of([(product("p"), `{"brand":"b"}`)], absent: [brand("b")]))
    == :put(`{"product":{"brand":"b"},"categories":[]}`)
}

test "a part that couldn't be read isn't taken for a deleted one" {
  expect assemble("p", parts_of([])) is none
  expect assemble("p", parts_of([(product("p"), `{"brand":"b"}`)])) is none
}

test "a record's own fields are passed on, however deep or odd" {
  field = each("[".repeat(100_000) + "]".repeat(100_000), `"\ud800"`, "1e999999")
  record = `{"specs":` + field + "}"
  expect assemble("p", parts_of([(product("p"), record)]))
    == :put(`{"product":` + record + `,"categories":[]}`)
}
