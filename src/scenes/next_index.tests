// With --next-index, every change goes to two indexes.
import server/scenarios { PeerResponse, Peers, set_peer, wait }
import ./services { Row, Services }
import ./steps { expect_rearranged, rearrange_shop, settle, start_with_next_index, with_shop }

with scenarios, Peers = Services()

// For either index: its peer, the prefix of its entries, and the prefix of the other one's.
fn either_index() -> (Str, Str, Str) { each(("index", "", "next/"), ("next", "next/", "")) }

test "a burst rebuilds its entries once in each index, and no others" {
  with_shop(() => {
    worker = start_with_next_index()
    for name in ["brand/acme", "category/home", "product/kettle"] { _ = Peers.touch(name) }
    settle()
    expect Peers.submitted.sorted() == ["kettle", "mug", "next/kettle", "next/mug"]
    expect Peers.current_parts("next/kettle").size == 4
    expect worker.stdout() == "" and worker.stderr() == "" and Peers.pages_listed == 0
  })
}

test "edits reach one index while the other hangs, and a restart brings them to both" {
  with_shop(() => {
    (hung, hung_prefix, prefix) = either_index()
    first = start_with_next_index()
    set_peer(hung, :stall)
    for i in 0..11 {
      _ = Peers.save(Row { name: "product/{i % 10}" })
      wait(1s)
      expect Peers.current_parts("{prefix}{i % 10}").size == 1
    }

    first.signal(:kill)
    expect Peers.acked.is_empty()
    set_peer(hung, :ok)
    _ = start_with_next_index()
    settle()
    for i in 0..10 { expect Peers.current_parts("{hung_prefix}{i}").size == 1 }
  })
}

test "any trouble with one index only delays acknowledgments, and the log says which it is" {
  set_time_limit(120s)
  with_shop(() => {
    (troubled, troubled_prefix, prefix) = either_index()
    worker = start_with_next_index()
    if each(false, true) {
      set_peer(troubled, each(PeerResponse.down, :stall, :status(403), :status(503)))
    } else {
      Peers.set_fault("{troubled_prefix}product/kettle", :entry_status(each(400, 429)))
    }

    for name in ["product/kettle", "brand/acme", "category/home", "product/kettle"] {
      _ = Peers.touch(name)
      wait(600ms)
      expect Peers.current_parts("{prefix}kettle").size == 4
      wait(10s)
    }

    expect Peers.acked.is_empty() and worker.stderr() != ""
    for line in worker.stderr().lines() {
      expect line.contains("next index") == (troubled == "next")
    }

    set_peer(troubled, :ok)
    Peers.clear_faults()
    settle(1m)
  })
}

test "whatever fails, both indexes come to match the shop" {
  set_time_limit(120s)
  with_shop(() => {
    var worker = start_with_next_index("--cascade-size 1")
    simulate(rearrange_shop)
    if worker.exit_code() is not none { worker = start_with_next_index() }
    for prefix in ["", "next/"] { expect_rearranged(prefix) }
  })
}
