// Nothing is lost when a service is out or the worker is killed.
import tasks
import server/scenarios { PeerResponse, Peers, checkpoint, set_peer, start_command, wait }
import ./services { Fault, Services }
import ./steps {
  expect_rearranged, rearrange_shop, save_products, seed_products, settle, with_empty_shop,
  with_shop,
}

with scenarios, Peers = Services()

test "whatever fails, the index comes to match the shop" {
  set_time_limit(120s)
  with_shop(() => {
    var worker = start_command("--cascade-size 1")
    simulate(rearrange_shop)
    if worker.exit_code() is not none { worker = start_command("") }
    expect_rearranged()
  })
}

test "a worker that's stopped at any time leaves the rest to the next one" {
  with_shop(() => {
    first = start_command("--cascade-size 1")
    delay = 100ms * each(0..20)
    _ = tasks.all(rearrange_shop, () => {
      wait(delay)
      first.signal(:kill)
      _ = start_command("")
    })

    expect_rearranged()
  })
}

test "the worker outlasts flaky services" (_seed: u8) {
  set_time_limit(120s)
  with_shop(() => {
    _ = start_command("--cascade-size 1 --batch-size 2")
    for peer in ["shop", "index"] { set_peer(peer, :flaky(30)) }
    rearrange_shop()
    wait(5s)
    for peer in ["shop", "index"] { set_peer(peer, :ok) }
    expect_rearranged()
  })
}

test "an outage is logged, and loses and acknowledges nothing" {
  with_shop(() => {
    worker = start_command("")
    peer = each("shop", "index")
    set_peer(peer, each(PeerResponse.down, :stall, :status(404), :status(503)))
    rearrange_shop()
    wait(1m)
    expect Peers.acked.is_empty() and worker.stderr().contains("can't ")
    set_peer(peer, :ok)
    expect_rearranged()
  })
}

test "retries go back to large batches after an outage" {
  with_shop(() => {
    _ = start_command("")
    set_peer("index", :status(503))
    _ = save_products("", 100)
    wait(10s)
    since = checkpoint()
    set_peer("index", :ok)
    settle(35s)
    expect since.outgoing_calls("POST /_bulk").size <= 20
  })
}

// The most calls that a service may get by 5, 30 and 90 s, if every product has this fault. Rests
// that double from 250 ms allow 5, 7 and 9 tries. The index gets a call for each batch of a try,
// and the batches get smaller while whole calls fail.
fn max_calls(fault: Fault, products: Size) -> [Int; 3] {
  match (fault, products) {
    (:read_status(_), _) => [5 * products, 7 * products, 9 * products]
    (:call_status(_), 10) => [9, 33, 53]
    (:call_status(_), 1000) => [31, 131, 369]
    (:entry_status(429), 1000) => [31, 82, 110]
    (:entry_status(400), 1000) => [57, 79, 101]
    else => [5, 7, 9]
  }
}

test "retries don't speed up for a service that refuses everything" {
  set_time_limit(120s)
  with_empty_shop(() => {
    products = each(1, 10, 1000)
    seed_products(products)
    fault: Fault = each(
      :entry_status(429),
      :entry_status(400),
      :call_status(429),
      :call_status(503),
      :read_status(429),
      :read_status(500),
    )
    for i in 0..products { Peers.set_fault("product/{i.zero_pad(4)}", fault) }

    since = checkpoint()
    _ = start_command("--fill")
    for at, pause in [5s, 25s, 60s] {
      wait(pause)
      route = if fault is :read_status(_) { "GET /record" } else { "POST /_bulk" }
      expect since.outgoing_calls(route).size <= max_calls(fault, products)[at]
    }
  })
}
