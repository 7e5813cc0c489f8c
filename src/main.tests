// The scenes for the whole program.
import server/scenarios {
  HostProcess, Peers, becomes_true, peer_address, run_command, start_command, wait,
}
import ./scenes/services { Fault, Limit, Row, Services }
import ./scenes/steps {
  await_acks, await_fill, is_filled, keep_changing, save_products, seed_products,
  start_with_next_index, time_to_acknowledge, with_empty_shop, with_shop,
}

with scenarios, Peers = Services()

test "a bad option or a missing address is refused" {
  scenarios.run(main, autostart: false, () => {
    missing = run_command("")
    expect missing.exit_code == 2 and missing.stderr == "feeder: SHOP_URL isn't set\n"
    zero = run_command("--batch-size 0")
    expect zero.exit_code == 2 and zero.stderr.contains("--batch-size")
  })
}

// Options are checked before the environment, so good ones get as far as the missing SHOP_URL.
test "each option is checked, and the complaint says what's wrong" {
  scenarios.run(main, autostart: false, () => {
    (args, complaint) = each(
      ("--verbose", "unknown"),
      ("products", "operands"),
      ("--quiet-time soon", "--quiet-time"),
      ("--max-burst 5", "--max-burst"),
      ("--cascade-size -1", "least"),
      ("--quiet-time 0s --cascade-size 0", "SHOP_URL"),
      ("--import-size -1", "least"),
      ("--import-size many", "integer"),
      ("--import-size 0", "SHOP_URL"),
      ("--import-size 500 --cascade-size 3", "SHOP_URL"),
      ("--batch-size 0", "least"),
      ("--fetches 0", "least"),
      ("--batch-size 1 --fetches 1 --max-burst 5s", "SHOP_URL"),
      ("--remember -1", "least"),
      ("--remember all", "integer"),
      ("--remember 0", "SHOP_URL"),
      ("--remember 500 --fill --next-index https://search.example/products-v2", "SHOP_URL"),
      ("--next-index products-v2", "--next-index"),
      ("--next-index=", "--next-index"),
      ("--next-index https://me@search.example/products-v2", "--next-index"),
      ("--next-index https://search.example/products/../v2", "--next-index"),
      ("--next-index", "value"),
      ("--next-index https://search.example/products-v2", "SHOP_URL"),
      ("--fill", "SHOP_URL"),
      ("--fill=yes", "value"),
      ("--fill --next-index", "value"),
      ("--fill --next-index https://search.example/products-v2", "SHOP_URL"),
    )
    result = run_command(args)
    expect result.exit_code == 2 and result.stdout == "" and result.stderr.contains(complaint)
  })
}

test "the help says which options take a number" {
  scenarios.run(main, autostart: false, () => {
    expect run_command("--help").stdout.contains(each("--import-size N", "--remember N"))
  })
}

test "the next index can't be the live one" {
  with_shop(() => {
    result = run_command("--next-index {peer_address("index")}")
    expect result.exit_code == 2 and result.stdout == "" and result.stderr.contains("--next-index")
  })
}

// Product n has the brand n mod 20.
fn seed_branded_products(count: Size) {
  for i in 0..20 { Peers.seed(Row { name: "brand/{i}" }) }
  for i in 0..count { Peers.seed(Row { name: "product/{i}", brand: "{i % 20}" }) }
}

test "edits don't wait for another brand whose reads hang" {
  with_empty_shop(() => {
    seed_branded_products(600)
    Peers.set_fault("brand/7", :hung_read)
    _ = start_command("")
    for i in 0..30 {
      _ = Peers.touch("product/{i * 20 + 7}")
      wait(1s)
      expect time_to_acknowledge("product/{i * 20}") <= 3s
    }
  })
}

test "an edit doesn't wait for earlier products whose own reads hang" {
  with_shop(() => {
    _ = start_command("")
    for name in ["product/kettle", "product/mug"] {
      Peers.set_fault(name, :hung_read)
      _ = Peers.touch(name)
      wait(1s)
    }

    expect time_to_acknowledge("product/spade") <= 3s
  })
}

test "a fill's other entries don't wait for a brand whose reads hang" {
  set_time_limit(120s)
  with_empty_shop(() => {
    seed_branded_products(2000)
    Peers.set_fault("brand/7", :hung_read)
    worker = start_command("--fill {each("", "--remember 0")}")
    expect becomes_true(3s, () => Peers.submitted.size == 1900)

    Peers.clear_faults()
    await_fill(worker, 2000, limit: 15s)
    Peers.expect_full("")
  })
}

test "a slow brand's product is written with it, and the rest of its burst doesn't wait" {
  with_shop(() => {
    Peers.set_fault("brand/acme", :slow_read(6s))
    _ = start_command("")
    slow = Peers.touch("product/kettle")
    other = Peers.save(Row { name: "product/plain" })
    await_acks([other], limit: 3s)
    await_acks([slow], limit: 6s)
    expect Peers.current_parts("kettle").has("brand/acme")
    expect Peers.submitted == ["plain", "kettle"] and Peers.reads.all((_, count) => count == 1)
  })
}

test "a product that keeps changing is written once its brand's reads no longer hang" {
  with_shop(() => {
    Peers.set_fault("brand/acme", :hung_read)
    _ = start_command("--max-burst 100ms")
    change = Peers.touch("product/mug")
    wait(2s)
    Peers.clear_faults()
    keep_changing(["product/mug"], 15s, () => Peers.acked.has(change))
  })
}

test "a small cascade doesn't wait for records whose lookups hang" {
  with_shop(() => {
    _ = start_command("")
    for i in 0..each(1, 2, 5) {
      Peers.set_fault("brand/{i}", :hung_read)
      _ = Peers.save(Row { name: "brand/{i}" })
    }

    wait(each(0s, 1s))
    expect time_to_acknowledge("brand/delve") <= 3s
  })
}

// How the shop answers for a record.
table Pace | fault: Fault? {
  prompt   | none
  slow     | :slow_read(3s)
  hung     | :hung_read
}

type Choice = Int where 0 <= it < 3

// A product, with its own pace and one of three brands and of three categories.
data Drawn { pace: Pace, brand: Choice, category: Choice, starts_burst: Bool }

test "an edit waits only for the records that its entry needs" (
  brands: [Pace; 3],
  parents: [Pace; 3],
  products: [Drawn; 12],
  is_imported: Bool,
) {
  set_time_limit(120s)
  with_empty_shop(() => {
    for i in 0..3 {
      Peers.seed(Row { name: "brand/{i}" })
      Peers.seed(Row { name: "category/parent{i}" })
      Peers.seed(Row { name: "category/{i}", parent: "parent{i}" })
      Peers.set_fault("brand/{i}", brands[i].fault)
      Peers.set_fault("category/parent{i}", parents[i].fault)
    }

    _ = start_command(if is_imported { "--import-size 0" } else { "" })
    var prompt = List<Int>(), slow = List<Int>()
    for i, product in products {
      if product.starts_burst { wait(400ms) }
      row = Row {
        name: "product/{i}",
        brand: "{product.brand}",
        categories: ["{product.category}"],
      }

      Peers.set_fault(row.name, product.pace.fault)
      change = Peers.save(row)
      paces = [product.pace, brands[product.brand], parents[product.category]]
      if not paces.has(:hung) { slow.push(change) }
      if paces.all(pace => pace is :prompt) { prompt.push(change) }
    }

    prompt.push(Peers.save(Row { name: "product/plain" }))
    await_acks(prompt, limit: 3s)
    await_acks(slow, limit: 12s)
  })
}

test "an edit is prompt behind more hung reads than a batch fetches at once" {
  with_shop(() => {
    _ = start_command("")
    kind = each("product", "brand")
    for burst in 0..3 {
      wait(1s)
      for i in burst * 20..(burst + 1) * 20 {
        Peers.set_fault("{kind}/{i}", :hung_read)
        _ = Peers.save(Row { name: "product/{i}", brand: "{i}" })
      }

      expect time_to_acknowledge("product/spade") <= 3s
    }
  })
}

type Work = cascade | fill | product_import

// Does this work on so many products, and checks that it's done in time. If it `has_edits`, there's
// one each second, and those have to stay quick.
fn expect_brisk(
  work: Work,
  count: Size,
  limit: Duration,
  options: Str = "",
  has_edits: Bool = true,
) {
  seed_products(count)
  worker = start_command("{options} {if work is :fill { "--fill" } else { "" }}")
  if work is :cascade { _ = Peers.touch("brand/acme") }
  if work is :product_import {
    for i in 0..count { _ = Peers.touch("product/{i.zero_pad(4)}") }
    expect becomes_true(20s, () => Peers.has_sent_feed())  // An edit would join its burst.
  }

  deadline = Clock.monotonic() + limit
  var delays = List<Duration>()
  while not (Peers.is_settled() and (work is not :fill or is_filled(worker))) {
    expect Clock.monotonic() < deadline
    wait(1s)
    if has_edits { delays.push(time_to_acknowledge("product/spade")) }
  }

  expect delays.all(delay => delay <= 3s)
  expect delays.count(delay => delay > 800ms) <= delays.size / 2
}

test "a cascade or a fill keeps up with an index that takes 200 entries a second" {
  set_time_limit(120s)
  with_shop(() => {
    Peers.entry_limit = Limit(200, burst: 200)
    expect_brisk(each(Work.cascade, Work.fill), 2000, limit: 20s)
  })
}

test "an import keeps up with a shop that takes 200 calls a second" {
  set_time_limit(120s)
  with_shop(() => {
    Peers.shop_limit = Limit(200, burst: 20)
    expect_brisk(:product_import, 1000, limit: 12s)
  })
}

type Limited = entries | bulk_calls | shop | shop_without_memory

test "any work behind any limit takes little longer than the limit allows" {
  set_time_limit(120s)
  with_shop(() => {
    (rate, burst) = each((50, 50), (50, 10), (100, 20), (100, 100))
    limited = each(Limited.all)
    count = rate * 5

    // An edit may wait for a cascade's first entries, so those are kept to half a second's worth.
    var options = "--cascade-size {rate / 2} "
    match limited {
      :entries => Peers.entry_limit = Limit(rate, burst)
      :bulk_calls => {
        Peers.call_limit = Limit(rate / 25, burst / 10)
        options += "--batch-size 25"
      }
      :shop | :shop_without_memory => {
        Peers.shop_limit = Limit(rate, burst)
        if limited is :shop_without_memory { options += "--remember 0" }
      }
    }

    // Work that a limit allows in 25 s may take 60 s, so this 5 s of it may take 12 s. Edits aren't
    // timed at a few bulk calls a second, since they have to compete for one.
    expect_brisk(each(Work.all), count, limit: 12s, options, has_edits: limited is not :bulk_calls)
  })
}

test "entries that always get a 429 aren't taken for a limit, and aren't tried without a pause" {
  with_empty_shop(() => {
    seed_products(1000)
    fault: Fault = each(:entry_status(429), :read_status(429))
    for i in 0..1000 by 20 { Peers.set_fault("product/{i.zero_pad(4)}", fault) }

    worker = start_command("--fill")
    wait(2s)
    expect Peers.written_entries() == 950

    // Nor do other entries' successes cut their rests short.
    keep_changing(["product/0001"], 1m, () => worker.stdout().lines().size == 6)
    expect Peers.reads["product/0000"] <= 7
  })
}

fn lines_about(worker: HostProcess, is_next_index: Bool) -> List<Text> {
  worker.stderr()
    .lines()
    .filter(line => line.starts_with("next index: ") == is_next_index)
    .map(line => copy line)
}

test "a next index that rejects a whole fill doesn't flood the log, or hide the live one's lines" {
  with_shop(() => {
    seed_products(500)
    for i in 0..500 {
      Peers.set_fault("next/product/{i.zero_pad(4)}", :entry_status(400))
    }

    Peers.set_fault("product/kettle", :entry_status(400))
    worker = start_with_next_index("--fill")
    _ = Peers.touch("product/kettle")
    wait(20s)
    expect lines_about(worker, is_next_index: true).size <= 210
    expect lines_about(worker, is_next_index: false).any(line => line.contains("kettle"))
  })
}

test "whatever keeps failing, each index gets at most ten lines in any second" {
  set_time_limit(120s)
  with_shop(() => {
    (prefixes, fault): (List<Text>, Fault) = each(
      (["product", "next/product"], :entry_status(400)),
      (["product", "next/product"], :conflict(99)),
      (["product"], :read_status(500)),
      (["brand"], :read_status(500)),
    )
    for i in 0..60 {
      Peers.seed(Row { name: "product/{i}", brand: "{i}" })
      _ = Peers.save(Row { name: "brand/{i}" })
      for prefix in prefixes { Peers.set_fault("{prefix}/{i}", fault) }
    }

    worker = start_with_next_index("--batch-size 1")
    var counts: List<[Int; 2]> = [[0, 0]]
    for step in 1..=40 {
      wait(100ms)
      counts.push([lines_about(worker, false).size, lines_about(worker, true).size])
      for at in 0..2 { expect counts[step][at] - counts[max(step - 9, 0)][at] <= 10 }
    }

    expect worker.stderr().contains("left out")
  })
}

test "each line that's left out of the log is counted within a second, though no more come" {
  with_empty_shop(() => {
    count = each(10, 11, 100)
    for i in 0..count { Peers.set_fault("product/{i}", :entry_status(400)) }
    _ = save_products("", count)
    worker = start_command("")
    expect becomes_true(1s, () => Peers.submitted.size >= count)
    Peers.clear_faults()
    failures = Peers.submitted.size
    wait(1100ms)
    lines = lines_about(worker, is_next_index: false)
    expect lines.size == if failures > 10 { 11 } else { 10 }
    if failures > 10 {
      expect lines[10] == "lines left out of the log: {failures - 10}"
    }
  })
}
