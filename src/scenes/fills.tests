// What --fill writes, and what it reports.
import server/scenarios {
  FakeResponse, PeerResponse, Peers, becomes_true, checkpoint, peer_address, set_peer,
  start_command, wait,
}
import ./services { Row, Services }
import ./steps {
  await_fill, expect_rearranged, is_filled, rearrange_shop, seed_products, settle,
  start_with_next_index, with_empty_shop, with_shop,
}

with scenarios, Peers = Services()

test "a fill writes each entry once and says so once, and the worker runs on" {
  with_empty_shop(() => {
    count = each(0, 1, 1200)
    seed_products(count)
    worker = start_command("--fill")
    await_fill(worker, count)
    Peers.expect_full("")
    expect Peers.submitted.size == count

    _ = Peers.save(Row { name: "product/later" })
    wait(11s)
    expect Peers.is_settled() and Peers.pages_listed == max(count / 20, 1)
    expect worker.stdout() == "fill complete: {count} products\n" and worker.stderr() == ""
  })
}

test "a fill brings an old entry up to date, though the feed is slow to give its head" {
  with_shop(() => {
    Peers.seed_entry("mug", version: 5)
    for _ in 0..57 { Peers.acked.add(Peers.touch("product/mug")) }
    Peers.feed_ms = 1000
    await_fill(start_command("--fill"), 3)
    Peers.expect_full("")
  })
}

test "changes are acknowledged during a fill of the next index, and only they reach the live one" {
  with_shop(() => {
    seed_products(200)
    Peers.fetch_ms = 200
    worker = start_with_next_index("--fill --batch-size 5 --fetches 5")
    since = checkpoint()
    expect becomes_true(5s, () => since.outgoing_calls("GET /record").size >= 10)

    // The first has just been read, the second is waiting, and the third is behind the list.
    _ = Peers.delete("product/0000")
    _ = Peers.touch("product/0019")
    _ = Peers.save(Row { name: "product/0000a" })
    settle(1500ms)
    expect Peers.submitted.size < 60

    await_fill(worker, 203, limit: 1m)
    Peers.expect_full("next/")
    written = Peers.submitted.filter(entry => not entry.starts_with("next/")).sorted()
    expect written == ["0000", "0000a", "0019"]
    for id in written { _ = Peers.current_parts(id) }
  })
}

test "a listed product that's gone when it's fetched is written as a deletion" {
  with_empty_shop(() => {
    Peers.canned_pages = [FakeResponse { body: `{"products":["gone"],"next":null}` }]
    await_fill(start_command("--fill"), 1)
    expect Peers.submitted == ["gone"] and Peers.current_parts("gone").is_empty()
  })
}

test "a fill reports a rejected entry every five seconds, and is only complete once it's accepted" {
  with_empty_shop(() => {
    seed_products(1200)
    Peers.set_fault("next/product/0007", :entry_status(400))
    worker = start_with_next_index("--fill")
    wait(21s)
    expect worker.stdout() == "fill: 1199 done, 1 failing\n".repeat(4)

    Peers.clear_faults()
    await_fill(worker, 1200, limit: 31s)
    reports = worker.stdout()
    wait(20s)
    expect worker.stdout() == reports
  })
}

test "a page of products that fails is logged and asked for again" {
  with_empty_shop(() => {
    seed_products(50)
    bad = each(FakeResponse { status: 404 }, FakeResponse { body: `{"products":[7]}` })
    Peers.canned_pages = [bad, bad, FakeResponse { body: `{"products":[],"next":"0"}` }]
    worker = start_command("--fill")
    await_fill(worker, 50)
    Peers.expect_full("")
    expect worker.stderr().count("can't list the products: ") == 2
  })
}

test "a fill isn't complete while a service is out" {
  with_shop(() => {
    peer = each("shop", "next")
    _ = peer_address(peer)
    set_peer(peer, each(PeerResponse.down, :stall, :status(404)))
    worker = start_with_next_index("--fill")
    wait(41s)
    expect worker.stdout().lines().size == 8 and not is_filled(worker)
    expect worker.stdout().ends_with("fill: 0 done, {if peer == "shop" { 0 } else { 3 }} failing\n")
    set_peer(peer, :ok)
    await_fill(worker, 3, limit: 1m)
  })
}

test "a fill of the next index is complete while the live one hangs" {
  with_shop(() => {
    set_peer("index", :stall)
    _ = Peers.touch("brand/acme")
    await_fill(start_with_next_index("--fill"), 3, limit: 1s)
    Peers.expect_full("next/")
  })
}

test "the worker goes on if nobody reads its reports" {
  with_shop(() => {
    Peers.fetch_ms = 3000
    worker = start_command("--fill")
    worker.close_output()
    wait(10s)
    _ = Peers.touch("product/spade")
    settle(15s)
    Peers.expect_full("")
    expect worker.stderr().contains("fill complete: 3 products")
  })
}

test "whatever fails during a fill, its index comes to match the shop" {
  set_time_limit(120s)
  with_shop(() => {
    Peers.seed(Row { name: "product/unchanged" })
    Peers.fetch_ms = 100
    options = "--fill --batch-size 1"
    var worker = start_with_next_index(options)
    simulate(rearrange_shop)
    if worker.exit_code() is not none { worker = start_with_next_index(options) }
    for prefix in ["", "next/"] { expect_rearranged(prefix) }
    expect becomes_true(1m, () => is_filled(worker))
    Peers.expect_full("next/")
    expect not Peers.submitted.has("unchanged")
  })
}
