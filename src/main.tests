// These tests run the real main on a simulated network and clock, against the fakes in
// services.tests, which check the rules at every call.
import server/scenarios { Peers, becomes_true, peer_address, run_command, start_command }
import ./services { Row, Services }

with scenarios, Peers = Services()

// The shop starts with a kettle and a mug from Acme, and a spade. Tea is a part of home.
fn with_shop(scene: fn()) {
  for row in [
    Row { name: "brand/acme" },
    Row { name: "brand/delve" },
    Row { name: "category/home" },
    Row { name: "category/tea", parent: "home" },
    Row { name: "category/garden" },
    Row { name: "product/kettle", brand: "acme", categories: ["tea"] },
    Row { name: "product/mug", brand: "acme" },
    Row { name: "product/spade", brand: "delve", categories: ["garden"] },
  ] {
    Peers.seed(row)
  }

  settings: [Str] = ["SHOP_URL={peer_address("shop")}", "INDEX_URL={peer_address("index")}"]
  scenarios.run(main, autostart: false, settings: settings, scene)
}

fn settle(limit: Duration = 5s) { expect becomes_true(limit, () => Peers.is_settled()) }

test "a change rebuilds the entries that refer to its record, and no others" {
  with_shop(() => {
    worker = start_command("")
    _ = Peers.touch("category/home")
    settle()
    expect Peers.submitted == ["kettle"]
    expect Peers.current_parts("kettle")
      == ["product/kettle", "brand/acme", "category/tea", "category/home"]
    expect worker.stderr() == ""
  })
}

test "a bad option or a missing address is refused" {
  scenarios.run(main, autostart: false, () => {
    missing = run_command("")
    expect missing.exit_code == 2 and missing.stderr == "feeder: SHOP_URL isn't set\n"
    zero = run_command("--batch-size 0")
    expect zero.exit_code == 2 and zero.stderr.contains("--batch-size")
  })
}
