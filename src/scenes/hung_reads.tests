// Only the entries that need a record wait for it, when the shop is slow to answer or never does.
import server/scenarios { Peers, becomes_true, start_command, wait }
import ./services { Fault, Row, Services }
import ./steps {
  await_acks, await_fill, keep_changing, time_to_acknowledge, with_empty_shop, with_shop,
}

with scenarios, Peers = Services()

// Product n has the brand n mod 20.
fn seed_branded_products(count: Size) {
  for i in 0..20 { Peers.seed(Row { name: "brand/{i}" }) }
  for i in 0..count { Peers.seed(Row { name: "product/{i}", brand: "{i % 20}" }) }
}

test "edits don't wait for another brand whose reads hang" {
  with_empty_shop(() => {
    seed_branded_products(600)
    Peers.set_fault("brand/7", :hung_read)
    _ = start_command("")
    for i in 0..30 {
      _ = Peers.touch("product/{i * 20 + 7}")
      wait(1s)
      expect time_to_acknowledge("product/{i * 20}") <= 3s
    }
  })
}

test "an edit doesn't wait for earlier products whose own reads hang" {
  with_shop(() => {
    _ = start_command("")
    for name in ["product/kettle", "product/mug"] {
      Peers.set_fault(name, :hung_read)
      _ = Peers.touch(name)
      wait(1s)
    }

    expect time_to_acknowledge("product/spade") <= 3s
  })
}

test "an edit is prompt behind more hung reads than a batch fetches at once" {
  with_shop(() => {
    _ = start_command("")
    kind = each("product", "brand")
    for burst in 0..3 {
      wait(1s)
      for i in burst * 20..(burst + 1) * 20 {
        Peers.set_fault("{kind}/{i}", :hung_read)
        _ = Peers.save(Row { name: "product/{i}", brand: "{i}" })
      }

      expect time_to_acknowledge("product/spade") <= 3s
    }
  })
}

test "a fill's other entries don't wait for a brand whose reads hang" {
  set_time_limit(120s)
  with_empty_shop(() => {
    seed_branded_products(2000)
    Peers.set_fault("brand/7", :hung_read)
    worker = start_command("--fill {each("", "--remember 0")}")
    expect becomes_true(3s, () => Peers.submitted.size == 1900)

    Peers.clear_faults()
    await_fill(worker, 2000, limit: 15s)
    Peers.expect_full("")
  })
}

test "a slow brand's product is written with it, and the rest of its burst doesn't wait" {
  with_shop(() => {
    Peers.set_fault("brand/acme", :slow_read(6s))
    _ = start_command("")
    slow = Peers.touch("product/kettle")
    other = Peers.save(Row { name: "product/plain" })
    await_acks([other], limit: 3s)
    await_acks([slow], limit: 6s)
    expect Peers.current_parts("kettle").has("brand/acme")
    expect Peers.submitted == ["plain", "kettle"] and Peers.reads.all((_, count) => count == 1)
  })
}

test "a product that keeps changing is written once its brand's reads no longer hang" {
  with_shop(() => {
    Peers.set_fault("brand/acme", :hung_read)
    _ = start_command("--max-burst 100ms")
    change = Peers.touch("product/mug")
    wait(2s)
    Peers.clear_faults()
    keep_changing(["product/mug"], 15s, () => Peers.acked.has(change))
  })
}

test "a small cascade doesn't wait for records whose lookups hang" {
  with_shop(() => {
    _ = start_command("")
    for i in 0..each(1, 2, 5) {
      Peers.set_fault("brand/{i}", :hung_read)
      _ = Peers.save(Row { name: "brand/{i}" })
    }

    wait(each(0s, 1s))
    expect time_to_acknowledge("brand/delve") <= 3s
  })
}

// How the shop answers for a record.
table Pace | fault: Fault? {
  prompt   | none
  slow     | :slow_read(3s)
  hung     | :hung_read
}

type Choice = Int where 0 <= it < 3

// A product, with its own pace and one of three brands and of three categories.
data Drawn { pace: Pace, brand: Choice, category: Choice, starts_burst: Bool }

test "an edit waits only for the records that its entry needs" (
  brands: [Pace; 3],
  parents: [Pace; 3],
  products: [Drawn; 12],
  is_imported: Bool,
) {
  set_time_limit(120s)
  with_empty_shop(() => {
    for i in 0..3 {
      Peers.seed(Row { name: "brand/{i}" })
      Peers.seed(Row { name: "category/parent{i}" })
      Peers.seed(Row { name: "category/{i}", parent: "parent{i}" })
      Peers.set_fault("brand/{i}", brands[i].fault)
      Peers.set_fault("category/parent{i}", parents[i].fault)
    }

    _ = start_command(if is_imported { "--import-size 0" } else { "" })
    var prompt = List<Int>(), slow = List<Int>()
    for i, product in products {
      if product.starts_burst { wait(400ms) }
      row = Row {
        name: "product/{i}",
        brand: "{product.brand}",
        categories: ["{product.category}"],
      }

      Peers.set_fault(row.name, product.pace.fault)
      change = Peers.save(row)
      paces = [product.pace, brands[product.brand], parents[product.category]]
      if not paces.has(:hung) { slow.push(change) }
      if paces.all(pace => pace is :prompt) { prompt.push(change) }
    }

    prompt.push(Peers.save(Row { name: "product/plain" }))
    await_acks(prompt, limit: 3s)
    await_acks(slow, limit: 12s)
  })
}
