import web
import ./drafts { Drafts }
import ./journal { Allowances, Journal }
import ./planner { Batch }

const product_json = `{"record":{"brand":"acme"}}`

fn builder() -> Builder {
  Builder { shop: shop.at("https://shop.example"), index: index.at("https://search.example") }
}

// Reads the batch's parts one at a time, and submits it.
fn Builder.rebuild(self, batch: Batch) -> Report {
  now = Clock.monotonic()
  var open = Drafts(max_fetches: 1)
  open.add(batch, now)
  while open.start_read(now) is some(job) {
    _ = open.finish_read(job, @fetch(job.key, job.version, :first), now)
  }

  @submit(open.take_ready(now) else panic("all of its parts have been read"))
}

fn rebuild_with(edit http: web.FakeHttp, ids: List<Text>) -> Report {
  with Http = edit http, Recall = Memory(10), Stalled = Stalls(), Journal = Allowances() {
    builder().rebuild(Batch { version: 3, ids })
  }
}

test "a shared part is fetched once, and only the accepted entries are confirmed" {
  items = `{"items":[{"index":{"_id":"a","status":429}},{"index":{"_id":"b","status":200}}]}`
  bodies = [product_json, `{"record":{"name":"Acme"}}`, product_json, items]
  var http = web.FakeHttp { replies: bodies.map(body => web.reply(200, body)) }
  expect rebuild_with(edit http, ["a", "b"]) == Report {
    confirmed: Set.of(["b"]),
    setbacks: Map.of_pairs([("a", Setback.busy)]),
    pause: 300ms,
  }

  expect http.sent.size == 4 and http.sent[3].body.utf8_lossy().count("Acme") == 2
}

test "a part that can't be fetched holds back only the entries that need it" {
  var http = web.FakeHttp {
    replies: [
      web.reply(200, product_json),
      web.reply(500),
      web.reply(200, `{"record":{}}`),
      web.reply(200, `{"items":[{"index":{"_id":"b","status":200}}]}`),
    ],
  }

  expect rebuild_with(edit http, ["a", "b"]) == Report { confirmed: Set.of(["b"]) }
}

test "a read that fails or is malformed isn't remembered" {
  bad = each(web.reply(500), web.reply(404), web.reply(200, `{"record":[]}`), web.reply(200, `{`))
  items = `{"items":[{"index":{"_id":"a","status":200}}]}`
  good = [product_json, `{"record":{"name":"Acme"}}`, items].map(body => web.reply(200, body))
  var http = web.FakeHttp { replies: [web.reply(200, product_json), bad] + good }
  with Http = edit http, Recall = Memory(10), Stalled = Stalls(), Journal = Allowances() {
    expect builder().rebuild(Batch { version: 0, ids: ["a"] }) == Report {}
    expect builder().rebuild(Batch { version: 0, ids: ["a"] }).confirmed.has("a")
  }

  expect http.sent.size == 5 and http.sent[4].body.contains("Acme")
}

test "an index that's down confirms nothing" {
  var http = web.FakeHttp { replies: [web.reply(200, `{"record":null}`), web.reply(503)] }
  expect rebuild_with(edit http, ["a"])
    == Report { setbacks: Map.of_pairs([("a", Setback.lost_call(1, :failed))]), pause: 600ms }
}
