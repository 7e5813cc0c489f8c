// The steps that the scenes share. A scene runs the real main on a simulated network and clock,
// against the fakes in services.tests, which check the rules at every call.
import server/scenarios { HostProcess, Peers, becomes_true, peer_address, start_command, wait }
import ../main
import ./services { Row, Services }

with scenarios, Peers = Services()

// ## Starting

// The shop starts with a kettle and a mug from Acme, and a spade. Tea is a part of home.
pub fn with_shop(scene: fn()) {
  for row in [
    Row { name: "brand/acme" },
    Row { name: "brand/delve" },
    Row { name: "category/home" },
    Row { name: "category/tea", parent: "home" },
    Row { name: "category/garden" },
    Row { name: "product/kettle", brand: "acme", categories: ["tea"] },
    Row { name: "product/mug", brand: "acme" },
    Row { name: "product/spade", brand: "delve", categories: ["garden"] },
  ] {
    Peers.seed(row)
  }

  with_empty_shop(scene)
}

pub fn with_empty_shop(scene: fn()) {
  settings: [Str] = ["SHOP_URL={peer_address("shop")}", "INDEX_URL={peer_address("index")}"]
  scenarios.run(main.main, autostart: false, settings: settings, scene)
}

pub fn start_with_next_index(options: Str = "") -> HostProcess {
  Peers.has_next_index = true
  start_command("--next-index {peer_address("next")} {options}")
}

// ## Changing the shop

// Adds products of Acme's, named like "product/0042", without a change in the feed.
pub fn seed_products(count: Size) {
  for i in 0..count {
    Peers.seed(Row { name: "product/{i.zero_pad(4)}", brand: "acme" })
  }
}

// Saves products named like "product/g7", and returns the positions of their changes.
pub fn save_products(prefix: Str, count: Size) -> List<Int> {
  List.filled_by(count, i => Peers.save(Row { name: "product/{prefix}{i}" }))
}

// Changes these records in turn, one every 100 ms, until `is_done`.
pub fn keep_changing(names: [Text], limit: Duration, is_done: fn() -> Bool) {
  for step in 0..limit.ms() / 100 {
    if is_done() { return }
    _ = Peers.touch(names[step % names.size])
    wait(100ms)
  }

  expect is_done()
}

// Makes two bursts of changes, the second while the first is being rebuilt.
pub fn rearrange_shop() {
  Peers.fetch_ms = 100
  Peers.seed(Row { name: "product/pot", brand: "acme", categories: ["tea"] })
  _ = Peers.touch("brand/acme")
  _ = Peers.save(Row { name: "category/garden", parent: "home" })
  wait(600ms)
  _ = Peers.delete("product/kettle")
  _ = Peers.touch("category/home")
  _ = Peers.save(Row { name: "product/mug", brand: "delve" })
  _ = Peers.delete("brand/acme")
  _ = Peers.delete("category/tea")
  wait(1500ms)
}

// ## Waiting for the worker

// Waits until every change has been acknowledged.
pub fn settle(limit: Duration = 5s) { expect becomes_true(limit, () => Peers.is_settled()) }

pub fn are_acknowledged(changes: [Int]) -> Bool { changes.all(change => Peers.acked.has(change)) }

pub fn await_acks(changes: [Int], limit: Duration) {
  expect becomes_true(limit, () => are_acknowledged(changes))
}

// Changes the record, and returns how long that takes to be acknowledged.
pub fn time_to_acknowledge(name: Str) -> Duration {
  start = Clock.monotonic()
  change = Peers.touch(name)
  await_acks([change], limit: 20s)
  Clock.monotonic() - start
}

pub fn is_filled(worker: HostProcess) -> Bool { worker.stdout().contains("fill complete") }

pub fn await_fill(worker: HostProcess, count: Size, limit: Duration = 5s) {
  expect becomes_true(limit, () => is_filled(worker))
  expect worker.stdout().lines().last() == "fill complete: {count} products"
}

// Checks an index after `rearrange_shop`.
pub fn expect_rearranged(prefix: Str = "") {
  settle(3m)
  expect Peers.current_parts("{prefix}pot") == ["product/pot"]
  expect Peers.current_parts("{prefix}kettle").is_empty()
  expect Peers.current_parts("{prefix}mug") == ["product/mug", "brand/delve"]
  expect Peers.current_parts("{prefix}spade")
    == ["product/spade", "brand/delve", "category/garden", "category/home"]
}
