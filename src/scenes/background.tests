// Large cascades, imports and fills run in the background, and don't hold up edits or each other.
import server/scenarios { Peers, becomes_true, start_command, wait }
import ./services { Row, Services }
import ./steps {
  are_acknowledged, await_acks, await_fill, is_filled, keep_changing, save_products, seed_products,
  settle, time_to_acknowledge, with_empty_shop, with_shop,
}

with scenarios, Peers = Services()

// ## Large cascades

test "an edit is acknowledged promptly during a large cascade" {
  with_shop(() => {
    seed_products(200)
    Peers.fetch_ms = 200
    _ = start_command("--batch-size 5 --fetches 2 --cascade-size 10")
    cascade = Peers.touch("brand/acme")
    wait(2s)

    // These are another brand's product, a small cascade, and one of the large cascade's entries.
    small = Peers.touch(each("product/spade", "category/garden", "product/mug"))
    await_acks([small], limit: 1500ms)
    expect not Peers.acked.has(cascade) and Peers.submitted.size < 100

    settle(1m)
    expect Peers.submitted.count(id => id != "spade") == 202
  })
}

test "edits are acknowledged promptly during several large cascades, which share their rebuilds" {
  with_shop(() => {
    for i in 0..300 {
      Peers.seed(Row {
        name: "product/{i.zero_pad(3)}",
        brand: if i % 2 == 0 { "acme" } else { "delve" },
        categories: [if i % 3 == 0 { "home" } else { "tea" }],
      })
    }

    // There are more cascades than the background has tasks.
    Peers.fetch_ms = 200
    _ = start_command("--batch-size 5 --fetches 2 --cascade-size 10")
    cascades =
      ["brand/acme", "brand/delve", "category/home", "category/tea"].map(name => Peers.touch(name))
    wait(each(0s, 2s))

    for name in ["product/spade", "category/garden", "product/299"] {
      small = Peers.touch(name)
      await_acks([small], limit: 1500ms)
    }

    expect not cascades.any(cascade => Peers.acked.has(cascade)) and Peers.submitted.size < 100

    // Only the spade was edited after it was rebuilt.
    settle(2m)
    rebuilt = Peers.submitted.filter(id => id != "spade")
    expect rebuilt.size == 302 and Set.of(rebuilt).size == 302 and Peers.submitted.size == 304
  })
}

// ## Imports

// Starts a worker that takes over half a second for each batch of five.
fn start_slow_worker() {
  Peers.fetch_ms = 200
  _ = start_command("--batch-size 5 --fetches 2")
}

test "an edit doesn't wait for an import of products, even if its own is waiting in it" {
  with_shop(() => {
    start_slow_worker()
    _ = save_products("", 200)
    wait(1s)
    expect not Peers.submitted.has("199")
    expect time_to_acknowledge("product/199") <= 1500ms and Peers.acked.size < 50

    settle(1m)
    expect Peers.current_parts("199") == ["product/199"]
    expect Peers.submitted.size == 200 and Set.of(Peers.submitted).size == 200
  })
}

test "a small cascade doesn't wait for an import of brands" {
  with_shop(() => {
    for i in 0..400 { Peers.seed(Row { name: "product/{i}", brand: "{i / 2}" }) }
    start_slow_worker()
    for i in 0..200 { _ = Peers.save(Row { name: "brand/{i}" }) }
    wait(1s)
    expect time_to_acknowledge("brand/delve") <= 1500ms and Peers.acked.size < 50
  })
}

test "no small change waits for an earlier import, whichever kinds of record they're to" {
  set_time_limit(120s)
  with_shop(() => {
    for i in 0..120 {
      Peers.seed(Row { name: "brand/{i}" })
      Peers.seed(Row { name: "category/{i}" })
      Peers.seed(Row { name: "product/{i}", brand: "{i}", categories: ["{i}"] })
    }

    start_slow_worker()
    kinds: List<Text> = ["product", "brand", "category"]
    imported = each(kinds[0..1], kinds[1..2], kinds[2..3], kinds[..])
    for i in 0..120 { _ = Peers.touch("{imported[i % imported.size]}/{i}") }
    wait(1s)

    // The last three reach an entry at the end of the import, by the same record or another.
    later = each(
      "product/spade",
      "brand/delve",
      "category/garden",
      "product/119",
      "brand/119",
      "category/119",
    )
    expect time_to_acknowledge(later) <= 1500ms and Peers.acked.size < 30
    settle(1m)
  })
}

test "an import and a large cascade don't wait for each other, even if they share entries" {
  set_time_limit(120s)
  with_shop(() => {
    for i in 0..400 {
      Peers.seed(Row { name: "product/{i}", brand: if i >= 340 { "delve" } else { "acme" } })
    }

    Peers.fetch_ms = 100
    _ = start_command("--batch-size 5 --fetches 2 --cascade-size 10 --import-size 10")
    everything = List.filled_by(400, i => "product/{i}")
    (long, short): (List<Text>, List<Text>) =
      each((everything, ["brand/delve"]), (["brand/acme"], everything[280..340]))
    for name in long { _ = Peers.touch(name) }
    wait(1s)
    head_start = Peers.submitted.size
    changes = short.map(name => Peers.touch(name))
    await_acks(changes, limit: 8s)
    expect Peers.submitted.size < head_start + 160
    settle(1m)
  })
}

// ## Fills

// A cascade of a brand has full pages. That of a category takes a lookup for each product.
type Background = product_import | brand_cascade | category_cascade

// The records of background work that's made of `count` products from `first` on.
fn background_work(first: Int, count: Size) -> List<Text> {
  match each(Background.all) {
    :product_import => List.filled_by(count, i => "product/{(first + i).zero_pad(4)}")
    :brand_cascade => {
      for i in first..first + count {
        Peers.seed(Row { name: "product/{i.zero_pad(4)}", brand: "delve" })
      }

      ["brand/delve"]
    }
    :category_cascade => {
      for i in first..first + count {
        Peers.seed(Row { name: "category/{i}", parent: "garden" })
        Peers.seed(Row { name: "product/{i.zero_pad(4)}", categories: ["{i}"] })
      }

      ["category/garden"]
    }
  }
}

const small_batches = "--fill --batch-size 5 --fetches 5 --cascade-size 10 --import-size 10"

test "an import or a large cascade doesn't wait for a fill" {
  set_time_limit(120s)
  with_shop(() => {
    seed_products(400)
    changed = background_work(340, 60)
    Peers.fetch_ms = 100
    (option, head_start) = each(("--remember 0", 70), ("", 120))
    worker = start_command("{small_batches} {option}")
    wait(1s)
    for name in changed { _ = Peers.touch(name) }
    settle(5s)

    // The fill wrote its head start before the burst ended, and then a batch for each of the
    // other's, which aren't all full.
    expect Peers.submitted.size < head_start + 180
    await_fill(worker, 403, limit: 1m)
    Peers.expect_full("")
  })
}

test "a fill doesn't wait for an import or a large cascade, or for both" {
  set_time_limit(120s)
  with_shop(() => {
    // The other work has none of the first hundred.
    seed_products(500)
    for name in background_work(100, 200) { _ = Peers.touch(name) }
    if each(false, true) {
      for i in 300..500 { _ = Peers.touch("product/{i.zero_pad(4)}") }
    }

    Peers.fetch_ms = 100
    worker = start_command(small_batches)
    expect becomes_true(6s, () => Peers.submitted.has("0099"))
    expect Peers.submitted.size < 230
    await_fill(worker, 503, limit: 1m)
    settle()
  })
}

// ## Edits that never stop

test "a brand's change is acknowledged while edits come faster than they're rebuilt" {
  with_shop(() => {
    busy = List.filled_by(20, i => "product/{i}")
    for name in busy { Peers.seed(Row { name }) }
    Peers.fetch_ms = 500
    _ = start_command("--batch-size 1")
    keep_changing(busy, 5s, () => Peers.submitted.size >= 4)
    rename = Peers.touch("brand/delve")
    keep_changing(busy, 1m, () => Peers.acked.has(rename))
  })
}

test "every kind of change is acknowledged, in any lane, though edits outrun the worker" {
  set_time_limit(120s)
  with_shop(() => {
    busy = List.filled_by(20, i => "product/{i}")
    for name in busy { Peers.seed(Row { name, brand: "acme", categories: ["tea"] }) }
    Peers.fetch_ms = 200
    _ = start_command("--batch-size 1 {each("", "--import-size 0", "--cascade-size 0")}")
    keep_changing(busy, 5s, () => Peers.submitted.size >= 4)

    // These are a product, small cascades, and cascades of several pages that reach the busy ones.
    names = ["product/spade", "brand/delve", "category/garden", "brand/acme", "category/home"]
    changes = names.map(name => Peers.touch(name))
    keep_changing(busy, 1m, () => are_acknowledged(changes))
  })
}

test "a fill is complete though edits outrun the worker, in any lane" {
  set_time_limit(120s)
  with_empty_shop(() => {
    seed_products(50)
    busy = List.filled_by(10, i => "product/{i.zero_pad(4)}")
    Peers.fetch_ms = 600
    worker = start_command("--fill --batch-size 1 --max-burst 500ms {each("", "--import-size 0")}")
    keep_changing(busy, 2m, () => is_filled(worker))
    await_fill(worker, 50)
  })
}
