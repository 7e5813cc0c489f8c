fn references_in(kind: Kind, text: Str) -> List<Key> {
  parse(kind, json.decode<json.RawJson>(text)).references
}

test "each kind of record has its own references" {
  text = `{"name":"Kettle","brand":"acme","categories":["tea","gifts"],"parent":"home"}`
  expect references_in(:product, text) == [brand("acme"), category("tea"), category("gifts")]
  expect references_in(:category, text) == [category("home")]
  expect references_in(:brand, text).is_empty()
}

test "a reference may be missing or null" {
  text = each(`{}`, `{"brand":null,"categories":null,"parent":null}`)
  expect references_in(each(Kind.all), text).is_empty()
}

test "a malformed record is refused" {
  expect references_in(:product, `{"brand":7}`) fails json.Error { .. }
  expect references_in(:product, `{"categories":"tea"}`) fails json.Error { .. }
  expect references_in(each(Kind.all), each("[]", "3")) fails json.Error { .. }
}
