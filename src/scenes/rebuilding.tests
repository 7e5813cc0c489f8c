// Which entries a change rebuilds, how often, and at which version.
import server/scenarios { Peers, becomes_true, checkpoint, set_peer, start_command, wait }
import ./services { Row, Services }
import ./steps { keep_changing, seed_products, settle, with_empty_shop, with_shop }

with scenarios, Peers = Services()

// ## Entries

test "a change rebuilds the entries that refer to its record, and no others" {
  with_shop(() => {
    worker = start_command("")
    _ = Peers.touch("category/home")
    settle()
    expect Peers.submitted == ["kettle"]
    expect Peers.current_parts("kettle")
      == ["product/kettle", "brand/acme", "category/tea", "category/home"]
    expect worker.stderr() == ""
  })
}

test "a deleted brand or category leaves its entries, and returns if it's saved again" {
  with_shop(() => {
    (row, left): (Row, List<Text>) = each(
      (Row { name: "brand/acme" }, ["product/kettle", "category/tea", "category/home"]),
      (Row { name: "category/home" }, ["product/kettle", "brand/acme", "category/tea"]),
      (Row { name: "category/tea", parent: "home" }, ["product/kettle", "brand/acme"]),
    )
    Peers.fetch_ms = 100
    _ = start_command("")
    _ = Peers.touch("product/kettle")
    settle()

    _ = Peers.delete(row.name)
    settle()
    expect Peers.current_parts("kettle") == left

    _ = Peers.save(row)
    settle()
    expect Peers.current_parts("kettle").size == 4 and not Peers.submitted.has("spade")
  })
}

test "an entry's parts are fetched at the same time" {
  with_shop(() => {
    Peers.fetch_ms = 2000
    _ = start_command("")
    _ = Peers.save(Row { name: "product/mug", brand: "acme", categories: ["home", "garden"] })
    settle(5s)  // One after another, the four fetches would take 8 s.
  })
}

// ## Bursts

test "a burst rebuilds each entry once, in one bulk call" {
  with_shop(() => {
    _ = start_command("")
    since = checkpoint()
    for name in ["product/kettle", "product/mug", "product/kettle", "product/mug"] {
      _ = Peers.touch(name)
      wait(150ms)
    }

    settle()
    expect Peers.submitted == ["kettle", "mug"] and since.outgoing_calls("POST /_bulk").size == 1
  })
}

test "a burst that reaches an entry by several of its parts rebuilds it once" {
  with_shop(() => {
    _ = start_command("")
    for name in ["brand/acme", "category/home", "product/kettle", "category/tea", "brand/acme"] {
      _ = Peers.touch(name)
      wait(150ms)
    }

    settle()
    expect Peers.submitted.sorted() == ["kettle", "mug"]
  })
}

test "edits that are closer together than the quiet time are one burst" {
  with_shop(() => {
    (options, writes) = each(("", 2), ("--quiet-time 1s", 1))
    _ = start_command(options)
    _ = Peers.touch("product/kettle")
    wait(700ms)
    _ = Peers.touch("product/kettle")
    settle()
    expect Peers.submitted.size == writes
  })
}

test "a burst that never goes quiet ends when it has gone on for the longest time" {
  with_shop(() => {
    (options, longest) = each(("", 2s), ("--max-burst 1s", 1s))
    _ = start_command(options)
    start = Clock.monotonic()
    first = Peers.touch("product/kettle")
    keep_changing(["product/kettle"], 4s, () => Peers.acked.has(first))
    expect longest <= Clock.monotonic() - start <= longest + 250ms
  })
}

// ## Versions

test "an entry that changes while it's being rebuilt is rebuilt again" {
  with_shop(() => {
    Peers.fetch_ms = 2000
    _ = start_command("")
    since = checkpoint()
    _ = Peers.touch("product/mug")
    expect becomes_true(5s, () => since.outgoing_calls("GET /record").size == 2)
    _ = Peers.save(Row { name: "product/mug", brand: "delve" })
    settle(20s)
    expect Peers.submitted == ["mug", "mug"]
    expect Peers.current_parts("mug") == ["product/mug", "brand/delve"]
  })
}

test "a write that arrives late doesn't undo a later change or a deletion" {
  with_shop(() => {
    _ = start_command("")
    set_peer("index", :late(10s))
    _ = Peers.touch("brand/acme")
    wait(1s)
    set_peer("index", :ok)
    _ = Peers.delete("product/kettle")
    _ = Peers.touch("product/mug")
    settle()

    before = Peers.submitted.size
    wait(10s)
    expect Peers.submitted.size > before
    expect Peers.current_parts("kettle").is_empty()
    expect Peers.current_parts("mug") == ["product/mug", "brand/acme"]
  })
}

test "a killed worker's late write doesn't bring back a deleted record" {
  with_shop(() => {
    first = start_command("")
    set_peer("index", :late(10s))
    _ = Peers.touch("product/kettle")
    wait(1s)
    first.signal(:kill)
    set_peer("index", :ok)
    deleted = each("product/kettle", "brand/acme", "category/tea", "category/home")
    _ = Peers.delete(deleted)
    _ = start_command("")
    settle()

    before = Peers.submitted.size
    wait(10s)
    expect Peers.submitted.size > before and not Peers.current_parts("kettle").has(deleted)
  })
}

test "an entry that the index has at a higher version isn't done until the feed has passed that" {
  with_shop(() => {
    Peers.seed_entry("kettle", version: 7)
    worker = start_command("")
    change = Peers.touch("product/kettle")
    wait(each(1s, 2m))
    expect not Peers.acked.has(change)
    expect worker.stderr().contains(`kettle: "it has version 7, and was sent 1"`)

    for i in 0..9 { _ = Peers.save(Row { name: "order/{i}" }) }
    settle(35s)
    expect Peers.current_parts("kettle").size == 4
  })
}

test "a fill isn't complete while the index has its entries at a higher version" {
  with_empty_shop(() => {
    seed_products(120)
    for i in 0..120 { Peers.seed_entry(i.zero_pad(4), version: 7) }
    worker = start_command("--fill")
    wait(6s)
    expect worker.stdout() == "fill: 0 done, 120 failing\n"
  })
}

test "a conflict with the worker's own write, whose reply was lost, counts as current" {
  with_shop(() => {
    Peers.loses_reply = true
    _ = start_command("")
    _ = Peers.touch("product/kettle")
    settle()
    expect Peers.submitted == ["kettle", "kettle"]
  })
}
