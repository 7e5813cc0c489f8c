// Brands and categories are remembered between batches, but never for longer than they're current.
import server/scenarios { Peers, becomes_true, start_command, wait }
import ./services { Row, Services }
import ./steps {
  await_fill, expect_rearranged, rearrange_shop, seed_products, settle, start_with_next_index,
  with_empty_shop, with_shop,
}

with scenarios, Peers = Services()

fn edit_in_turn(ids: [Str]) {
  for id in ids {
    _ = Peers.touch("product/{id}")
    wait(2s)
    expect Peers.is_settled()
  }
}

// ## Reads that are spared

test "later edits read their product again, but not its brand or its missing category" {
  with_shop(() => {
    Peers.seed(Row { name: "product/kettle", brand: "acme", categories: ["gone"] })
    (options, reads) = each(("", 1), ("--remember {1 << 56}", 1), ("--remember 0", 3))
    indexes = each(1, 2)
    _ = if indexes == 1 { start_command(options) } else { start_with_next_index(options) }
    edit_in_turn(["kettle", "kettle", "kettle"])
    expect Peers.reads == Map.of_pairs([
      ("product/kettle", 3 * indexes),
      ("brand/acme", reads * indexes),
      ("category/gone", reads * indexes),
    ])
  })
}

test "the record that was used longest ago is read again" {
  with_empty_shop(() => {
    for (id, brand) in [("a", "x"), ("b", "y"), ("c", "z")] {
      Peers.seed(Row { name: "brand/{brand}" })
      Peers.seed(Row { name: "product/{id}", brand })
    }

    _ = start_command("--remember 2")
    edit_in_turn(["a", "b", "a", "c", "a", "b"])
    expect ["x", "y", "z"].map(id => Peers.reads["brand/{id}"]) == [1, 2, 1]
  })
}

test "a cascade reads its changed record again, and none of the others" {
  with_shop(() => {
    _ = start_command("")
    edit_in_turn(["kettle"])
    names: List<Text> = ["brand/acme", "category/tea", "category/home"]
    changed = each(names)
    _ = Peers.touch(changed)
    settle()
    expect Peers.current_parts("kettle").size == 4
    for name in names {
      expect Peers.reads[name] == if name == changed { 2 } else { 1 }
    }
  })
}

test "a quiet shop's fill reads a brand once for each task, whatever was acknowledged before" {
  with_shop(() => {
    seed_products(100)
    for _ in 0..each(0, 57) { Peers.acked.add(Peers.touch("brand/acme")) }
    Peers.fetch_ms = 100
    await_fill(start_command("--fill --batch-size 5"), 103)
    Peers.expect_full("")
    expect Peers.reads["brand/acme"] <= 2
  })
}

// ## Records that have changed

// Has the shop make up its next page of the feed at once, and take this long to deliver it.
fn send_slow_page(delay: Duration) {
  Peers.feed_ms = delay.ms()
  while Peers.feed_ms > 0 { wait(10ms) }
}

test "an entry shows a change that's within its version, though the feed hasn't given it yet" {
  with_shop(() => {
    _ = start_command("")
    edit_in_turn(["kettle"])

    // The kettle's changes fill a page, and their burst ends before the next page comes.
    for _ in 0..20 { _ = Peers.touch("product/kettle") }
    changed = each("brand/acme", "category/tea", "category/home")
    _ = if each(false, true) { Peers.touch(changed) } else { Peers.delete(changed) }
    send_slow_page(200ms)
    send_slow_page(2s)
    settle()
    _ = Peers.current_parts("kettle")
    expect Peers.submitted.count(id => id == "kettle") == 2
  })
}

// Edits the kettle, and returns once the shop has looked up its brand. That answer takes 3 s.
fn start_slow_read_of_acme() {
  Peers.fetch_ms = 3000
  _ = Peers.touch("product/kettle")
  expect becomes_true(5s, () => Peers.reads.has("brand/acme"))
  Peers.fetch_ms = 0
}

test "an answer that its record's change has overtaken isn't used again" {
  with_shop(() => {
    Peers.seed(Row { name: "product/mug" })  // So no other batch reads the brand.
    _ = start_command("")
    start_slow_read_of_acme()
    _ = Peers.touch("brand/acme")
    settle()
    expect Peers.current_parts("kettle").has("brand/acme")
  })
}

test "a slow answer doesn't take an entry back to an older brand, before the feed has the change" {
  with_shop(() => {
    _ = start_command("")
    start_slow_read_of_acme()
    _ = Peers.touch("product/mug")
    send_slow_page(1ms)
    _ = Peers.touch("product/mug")
    send_slow_page(4s)

    // The mug's first rebuild reads the new brand. Its second follows the slow answer.
    _ = Peers.touch("brand/acme")
    send_slow_page(5s)
    wait(1s)
    expect Peers.submitted == ["mug", "kettle", "mug"]
    expect Peers.current_parts("mug").has("brand/acme")
    settle(10s)
  })
}

test "a change that another worker acknowledged first isn't undone" {
  with_shop(() => {
    _ = start_command("")
    edit_in_turn(["kettle"])
    Peers.acked.add(Peers.touch("brand/acme"))
    edit_in_turn(["kettle"])
    expect Peers.current_parts("kettle").has("brand/acme")
  })
}

test "a category that was remembered as missing joins its entries when it's created" {
  with_shop(() => {
    Peers.seed(Row { name: "product/mug", categories: ["cups"] })
    _ = start_command("")
    edit_in_turn(["mug"])
    _ = Peers.save(Row { name: "category/cups", parent: "home" })
    settle()
    expect Peers.current_parts("mug") == ["product/mug", "category/cups", "category/home"]
  })
}

test "whatever fails, both indexes come to match the shop once its records are remembered" {
  set_time_limit(120s)
  with_shop(() => {
    options = "--batch-size 1 --remember {each(2, 100)}"
    var worker = start_with_next_index(options)
    edit_in_turn(["kettle", "spade"])
    simulate(rearrange_shop)
    if worker.exit_code() is not none { worker = start_with_next_index(options) }
    for prefix in ["", "next/"] { expect_rearranged(prefix) }
  })
}
