fn put(id: Str, document: Str = "\{}") -> Write { Write { id, update: :put(document) } }
fn delete(id: Str) -> Write { Write { id, update: :delete } }

fn bulk_reply(items: [Str]) -> Text { `{"items":[` + items.join(",") + "]}" }

fn submit_to(edit http: web.FakeHttp, writes: [Write]) -> List<Verdict> {
  with Http = edit http { at("https://search.example/products").submit(7, writes) }
}

test "each write carries its version, and each document is on one line" {
  body = bulk_reply([`{"index":{"_id":"a\"","status":201}}`, `{"delete":{"_id":"b","status":200}}`])
  var http = web.FakeHttp { replies: [web.reply(200, body)] }
  expect submit_to(edit http, [put(`a"`, "\{\r\n}"), delete("b")]) == [:current, :current]
  expect http.sent[0].url == "https://search.example/products/_bulk"
  expect http.sent[0].body.utf8_lossy().split('\n').list() == [
    `{"index":{"_id":"a\"","version":7,"version_type":"external"}}`,
    `{  }`,
    `{"delete":{"_id":"b","version":7,"version_type":"external"}}`,
    "",
  ]
}

test "each entry has its own verdict" {
  body = bulk_reply([
    `{"index":{"_id":"newer","status":409,"error":{"type":"version_conflict_engine_exception"}}}`,
    `{"index":{"_id":"later","status":429}}`,
    `{"index":{"_id":"bad","status":400,"error":{"type":"mapper_parsing_exception"}}}`,
    `{"delete":{"_id":"gone","status":404,"result":"not_found"}}`,
    `{"delete":{"_id":"lost","status":404,"error":{"type":"index_not_found_exception"}}}`,
  ])
  var http = web.FakeHttp { replies: [web.reply(200, body)] }
  writes = [put("newer"), put("later"), put("bad"), delete("gone"), delete("lost")]
  expect submit_to(edit http, writes) == [
    :current,
    :busy,
    :rejected(`status 400: {"type":"mapper_parsing_exception"}`),
    :current,
    :rejected(`status 404: {"type":"index_not_found_exception"}`),
  ]
}

test "an entry that makes the whole call fail doesn't keep the others out" {
  status: u16 = each(400, 413)
  stored = bulk_reply([`{"index":{"_id":"b","status":200}}`])
  var http = web.FakeHttp {
    replies: [web.reply(status), web.reply(status), web.reply(200, stored)],
  }

  expect submit_to(edit http, [put("huge"), put("b")]) == [:rejected("status {status}"), :current]
}

test "an index that's overloaded or out of reach is only called once" {
  var http = web.FakeHttp { replies: [web.reply(each(301, 401, 404, 408, 429, 502, 503, 504))] }
  expect submit_to(edit http, [put("a"), put("b")]) fails _
  expect http.sent.size == 1
}

test "a reply that doesn't match the call confirms nothing" {
  body = each(
    "<html>",
    bulk_reply([]),
    bulk_reply([`{"index":{"_id":"other","status":200}}`]),
    bulk_reply([`{"delete":{"_id":"a","status":200}}`]),
  )
  var http = web.FakeHttp { replies: [web.reply(200, body)] }
  expect submit_to(edit http, [put("a")]) fails _
}

// The verdict on a write at version 7 that gets a 409 with this error.
fn conflict_verdict(write: Write, error: Str) -> Verdict {
  action = if write.update is :delete { "delete" } else { "index" }
  item = "\{\"{action}\":\{\"_id\":{json.quote(write.id)},\"status\":409,\"error\":{error}}}"
  var http = web.FakeHttp { replies: [web.reply(200, bulk_reply([item]))] }
  submit_to(edit http, [write])[0]
}

// Some ids look like a part of a conflict's reason.
fn any_write() -> Write {
  id = each("kettle", "7", "current version [7]", "]: version conflict, current version [9]")
  each(put(id), delete(id))
}

test "a conflict only counts as current if the version that it names was the one sent" (
  drawn: u64,
) {
  set_time_limit(120s)
  write = any_write()
  named = each("{drawn}", "6", "7", "8", "70", "7".repeat(30))
  reason = json.quote(
    "[{write.id}]: version conflict, " + each(
      "current version [{named}] is higher or equal to the one provided [7]",
      "document already exists (current version [{named}])",
    )
  )
  verdict = conflict_verdict(write, each(reason, `{"type":"conflict","reason":` + reason + "}"))
  if named == "7" {
    expect verdict is :current
  } else {
    expect verdict is :rejected(why) and why.contains(named) and why.ends_with(" 7")
  }
}

test "a conflict that names no version counts as current" {
  write = any_write()
  reason = json.quote("[{write.id}]: version conflict")
  expect conflict_verdict(write, each("null", "\{}", `{"reason":` + reason + "}")) is :current
}
