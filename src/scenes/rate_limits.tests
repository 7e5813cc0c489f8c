// The worker slows to what a service takes, when that answers the rest with 429s.
import server/scenarios { Peers, becomes_true, start_command, wait }
import ./services { Fault, Limit, Services }
import ./steps {
  is_filled, keep_changing, seed_products, time_to_acknowledge, with_empty_shop, with_shop,
}

with scenarios, Peers = Services()

type Work = cascade | fill | product_import

// Does this work on so many products, and checks that it's done in time. If it `has_edits`, there's
// one each second, and those have to stay quick.
fn expect_brisk(
  work: Work,
  count: Size,
  limit: Duration,
  options: Str = "",
  has_edits: Bool = true,
) {
  seed_products(count)
  worker = start_command("{options} {if work is :fill { "--fill" } else { "" }}")
  if work is :cascade { _ = Peers.touch("brand/acme") }
  if work is :product_import {
    for i in 0..count { _ = Peers.touch("product/{i.zero_pad(4)}") }
    expect becomes_true(20s, () => Peers.has_sent_feed())  // An edit would join its burst.
  }

  deadline = Clock.monotonic() + limit
  var delays = List<Duration>()
  while not (Peers.is_settled() and (work is not :fill or is_filled(worker))) {
    expect Clock.monotonic() < deadline
    wait(1s)
    if has_edits { delays.push(time_to_acknowledge("product/spade")) }
  }

  expect delays.all(delay => delay <= 3s)
  expect delays.count(delay => delay > 800ms) <= delays.size / 2
}

test "a cascade or a fill keeps up with an index that takes 200 entries a second" {
  set_time_limit(120s)
  with_shop(() => {
    Peers.entry_limit = Limit(200, burst: 200)
    expect_brisk(each(Work.cascade, Work.fill), 2000, limit: 20s)
  })
}

test "an import keeps up with a shop that takes 200 calls a second" {
  set_time_limit(120s)
  with_shop(() => {
    Peers.shop_limit = Limit(200, burst: 20)
    expect_brisk(:product_import, 1000, limit: 12s)
  })
}

type Limited = entries | bulk_calls | shop | shop_without_memory

test "any work behind any limit takes little longer than the limit allows" {
  set_time_limit(120s)
  with_shop(() => {
    (rate, burst) = each((50, 50), (50, 10), (100, 20), (100, 100))
    limited = each(Limited.all)
    count = rate * 5

    // An edit may wait for a cascade's first entries, so those are kept to half a second's worth.
    var options = "--cascade-size {rate / 2} "
    match limited {
      :entries => Peers.entry_limit = Limit(rate, burst)
      :bulk_calls => {
        Peers.call_limit = Limit(rate / 25, burst / 10)
        options += "--batch-size 25"
      }
      :shop | :shop_without_memory => {
        Peers.shop_limit = Limit(rate, burst)
        if limited is :shop_without_memory { options += "--remember 0" }
      }
    }

    // Work that a limit allows in 25 s may take 60 s, so this 5 s of it may take 12 s. Edits aren't
    // timed at a few bulk calls a second, since they have to compete for one.
    expect_brisk(each(Work.all), count, limit: 12s, options, has_edits: limited is not :bulk_calls)
  })
}

test "entries that always get a 429 aren't taken for a limit, and aren't tried without a pause" {
  with_empty_shop(() => {
    seed_products(1000)
    fault: Fault = each(:entry_status(429), :read_status(429))
    for i in 0..1000 by 20 { Peers.set_fault("product/{i.zero_pad(4)}", fault) }

    worker = start_command("--fill")
    wait(2s)
    expect Peers.written_entries() == 950

    // Nor do other entries' successes cut their rests short.
    keep_changing(["product/0001"], 1m, () => worker.stdout().lines().size == 6)
    expect Peers.reads["product/0000"] <= 7
  })
}
