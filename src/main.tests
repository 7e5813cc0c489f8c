// The scenes for the whole program.
import tasks
import server/scenarios {
  FakeResponse, HostProcess, PeerResponse, Peers, becomes_true, checkpoint, peer_address,
  run_command, set_peer, start_command, wait,
}
import ./scenes/services { Fault, Limit, Row, Services }
import ./scenes/steps {
  are_acknowledged, await_acks, await_fill, expect_rearranged, is_filled, keep_changing,
  rearrange_shop, save_products, seed_products, settle, start_with_next_index, time_to_acknowledge,
  with_empty_shop, with_shop,
}

with scenarios, Peers = Services()

test "a bad option or a missing address is refused" {
  scenarios.run(main, autostart: false, () => {
    missing = run_command("")
    expect missing.exit_code == 2 and missing.stderr == "feeder: SHOP_URL isn't set\n"
    zero = run_command("--batch-size 0")
    expect zero.exit_code == 2 and zero.stderr.contains("--batch-size")
  })
}

// Options are checked before the environment, so good ones get as far as the missing SHOP_URL.
test "each option is checked, and the complaint says what's wrong" {
  scenarios.run(main, autostart: false, () => {
    (args, complaint) = each(
      ("--verbose", "unknown"),
      ("products", "operands"),
      ("--quiet-time soon", "--quiet-time"),
      ("--max-burst 5", "--max-burst"),
      ("--cascade-size -1", "least"),
      ("--quiet-time 0s --cascade-size 0", "SHOP_URL"),
      ("--import-size -1", "least"),
      ("--import-size many", "integer"),
      ("--import-size 0", "SHOP_URL"),
      ("--import-size 500 --cascade-size 3", "SHOP_URL"),
      ("--batch-size 0", "least"),
      ("--fetches 0", "least"),
      ("--batch-size 1 --fetches 1 --max-burst 5s", "SHOP_URL"),
      ("--remember -1", "least"),
      ("--remember all", "integer"),
      ("--remember 0", "SHOP_URL"),
      ("--remember 500 --fill --next-index https://search.example/products-v2", "SHOP_URL"),
      ("--next-index products-v2", "--next-index"),
      ("--next-index=", "--next-index"),
      ("--next-index https://me@search.example/products-v2", "--next-index"),
      ("--next-index https://search.example/products/../v2", "--next-index"),
      ("--next-index", "value"),
      ("--next-index https://search.example/products-v2", "SHOP_URL"),
      ("--fill", "SHOP_URL"),
      ("--fill=yes", "value"),
      ("--fill --next-index", "value"),
      ("--fill --next-index https://search.example/products-v2", "SHOP_URL"),
    )
    result = run_command(args)
    expect result.exit_code == 2 and result.stdout == "" and result.stderr.contains(complaint)
  })
}

test "the help says which options take a number" {
  scenarios.run(main, autostart: false, () => {
    expect run_command("--help").stdout.contains(each("--import-size N", "--remember N"))
  })
}

test "a rejected entry holds back only its own changes, until it's accepted" {
  with_shop(() => {
    (status, complaint) = each((400, "rejected mug: "), (429, "too busy"))
    Peers.set_fault("product/mug", :entry_status(status))
    worker = start_command("")
    _ = Peers.touch("brand/acme")
    edit_position = Peers.touch("product/kettle")
    wait(5s)
    expect Peers.acked.keys() == [edit_position]
    expect Peers.submitted.count(id => id == "kettle") == 1
    expect worker.stderr().contains(complaint)

    // The brand's next change still reaches its other entries.
    _ = Peers.touch("brand/acme")
    wait(2s)
    expect Peers.current_parts("kettle").has("brand/acme") and Peers.acked.size == 1

    Peers.clear_faults()
    settle(35s)
  })
}

test "an entry that a firewall blocks doesn't hold up the rest of its batch" {
  with_shop(() => {
    Peers.set_fault("product/mug", :call_status(403))
    _ = start_command("")
    _ = Peers.touch("product/mug")
    other = Peers.touch("product/spade")
    wait(2m)
    expect Peers.acked.keys() == [other]
  })
}

// Edits four products together, of which any subset gets its bulk calls this status.
fn expect_only_blocked_entries_wait(status: Int, limit: Duration) {
  _ = start_command("")
  var others = Set<Int>()
  for i in 0..4 {
    change = Peers.save(Row { name: "product/{i}" })
    if each(false, true) {
      Peers.set_fault("product/{i}", :call_status(status))
    } else {
      others.add(change)
    }
  }

  wait(limit)
  expect Peers.acked == others
}

test "whichever entries make a call fail, exactly the others are acknowledged" {
  set_time_limit(120s)
  with_shop(() => {
    expect_only_blocked_entries_wait(each(400, 403, 406, 413, 422, 500), limit: 1s)
    Peers.clear_faults()
    settle()
  })
}

test "whichever entries make the index look down, exactly the others are acknowledged" {
  set_time_limit(120s)
  dropped = 0
  with_shop(() => expect_only_blocked_entries_wait(each(dropped, 429, 504), limit: 20s))
}

test "retries go back to large batches after an outage" {
  with_shop(() => {
    _ = start_command("")
    set_peer("index", :status(503))
    _ = save_products("", 100)
    wait(10s)
    since = checkpoint()
    set_peer("index", :ok)
    settle(35s)
    expect since.outgoing_calls("POST /_bulk").size <= 20
  })
}

test "an import that the index rejects doesn't hold up later changes" {
  with_shop(() => {
    // It takes longer to try them all than any of them rests.
    Peers.fetch_ms = 1000
    _ = start_command("--batch-size 2 --fetches 1")
    for i in 0..100 {
      Peers.set_fault("product/{i}", :entry_status(400))
      _ = Peers.save(Row { name: "product/{i}" })
    }

    wait(2m)
    later = Peers.touch(each("brand/delve", "product/spade"))
    await_acks([later], limit: 5s)
  })
}

// Gives this fault to a hundred records of a kind, which are spread over eight categories. Then it
// changes either each of those records, or the categories, which makes large cascades.
fn change_faulty_records(kind: Str, fault: Fault, is_large: Bool) {
  for i in 0..100 {
    name = "{kind}/bad{i}"
    group = "group{i % 8}"
    Peers.seed(
      if kind == "product" {
        Row { name, categories: [group] }
      } else {
        Row { name, parent: group }
      }
    )
    Peers.set_fault(name, fault)
    _ = if is_large { Peers.save(Row { name: "category/{group}" }) } else { Peers.touch(name) }
  }
}

test "work that keeps failing doesn't slow an edit or a cascade of any size" {
  set_time_limit(120s)
  with_shop(() => {
    for i in 0..25 { Peers.seed(Row { name: "product/{i}", brand: "acme" }) }
    Peers.fetch_ms = 1000
    _ = start_command("--batch-size 5 --fetches 5 --cascade-size 10")
    names: List<Text> = ["product/spade", "brand/delve", "brand/acme"]
    usual = names.map(name => time_to_acknowledge(name))

    (kind, fault, time_to_try_all): (Str, Fault, Duration) = each(
      ("product", :entry_status(400), 2m),
      ("product", :entry_status(429), 2m),
      ("product", :hung_read, 2m),
      ("category", :hung_read, 9m),
    )
    change_faulty_records(kind, fault, is_large: each(false, true))
    wait(time_to_try_all)
    for at, name in names { expect time_to_acknowledge(name) <= usual[at] + 500ms }
  })
}

test "whatever fails, the index comes to match the shop" {
  set_time_limit(120s)
  with_shop(() => {
    var worker = start_command("--cascade-size 1")
    simulate(rearrange_shop)
    if worker.exit_code() is not none { worker = start_command("") }
    expect_rearranged()
  })
}

test "a worker that's stopped at any time leaves the rest to the next one" {
  with_shop(() => {
    first = start_command("--cascade-size 1")
    delay = 100ms * each(0..20)
    _ = tasks.all(rearrange_shop, () => {
      wait(delay)
      first.signal(:kill)
      _ = start_command("")
    })

    expect_rearranged()
  })
}

test "the worker outlasts flaky services" (_seed: u8) {
  set_time_limit(120s)
  with_shop(() => {
    _ = start_command("--cascade-size 1 --batch-size 2")
    for peer in ["shop", "index"] { set_peer(peer, :flaky(30)) }
    rearrange_shop()
    wait(5s)
    for peer in ["shop", "index"] { set_peer(peer, :ok) }
    expect_rearranged()
  })
}

test "an outage is logged, and loses and acknowledges nothing" {
  with_shop(() => {
    worker = start_command("")
    peer = each("shop", "index")
    set_peer(peer, each(PeerResponse.down, :stall, :status(404), :status(503)))
    rearrange_shop()
    wait(1m)
    expect Peers.acked.is_empty() and worker.stderr().contains("can't ")
    set_peer(peer, :ok)
    expect_rearranged()
  })
}

// For either index: its peer, the prefix of its entries, and the prefix of the other one's.
fn either_index() -> (Str, Str, Str) { each(("index", "", "next/"), ("next", "next/", "")) }

test "the next index can't be the live one" {
  with_shop(() => {
    result = run_command("--next-index {peer_address("index")}")
    expect result.exit_code == 2 and result.stdout == "" and result.stderr.contains("--next-index")
  })
}

test "a burst rebuilds its entries once in each index, and no others" {
  with_shop(() => {
    worker = start_with_next_index()
    for name in ["brand/acme", "category/home", "product/kettle"] { _ = Peers.touch(name) }
    settle()
    expect Peers.submitted.sorted() == ["kettle", "mug", "next/kettle", "next/mug"]
    expect Peers.current_parts("next/kettle").size == 4
    expect worker.stdout() == "" and worker.stderr() == "" and Peers.pages_listed == 0
  })
}

test "edits reach one index while the other hangs, and a restart brings them to both" {
  with_shop(() => {
    (hung, hung_prefix, prefix) = either_index()
    first = start_with_next_index()
    set_peer(hung, :stall)
    for i in 0..11 {
      _ = Peers.save(Row { name: "product/{i % 10}" })
      wait(1s)
      expect Peers.current_parts("{prefix}{i % 10}").size == 1
    }

    first.signal(:kill)
    expect Peers.acked.is_empty()
    set_peer(hung, :ok)
    _ = start_with_next_index()
    settle()
    for i in 0..10 { expect Peers.current_parts("{hung_prefix}{i}").size == 1 }
  })
}

test "any trouble with one index only delays acknowledgments, and the log says which it is" {
  set_time_limit(120s)
  with_shop(() => {
    (troubled, troubled_prefix, prefix) = either_index()
    worker = start_with_next_index()
    if each(false, true) {
      set_peer(troubled, each(PeerResponse.down, :stall, :status(403), :status(503)))
    } else {
      Peers.set_fault("{troubled_prefix}product/kettle", :entry_status(each(400, 429)))
    }

    for name in ["product/kettle", "brand/acme", "category/home", "product/kettle"] {
      _ = Peers.touch(name)
      wait(600ms)
      expect Peers.current_parts("{prefix}kettle").size == 4
      wait(10s)
    }

    expect Peers.acked.is_empty() and worker.stderr() != ""
    for line in worker.stderr().lines() {
      expect line.contains("next index") == (troubled == "next")
    }

    set_peer(troubled, :ok)
    Peers.clear_faults()
    settle(1m)
  })
}

test "whatever fails, both indexes come to match the shop" {
  set_time_limit(120s)
  with_shop(() => {
    var worker = start_with_next_index("--cascade-size 1")
    simulate(rearrange_shop)
    if worker.exit_code() is not none { worker = start_with_next_index() }
    for prefix in ["", "next/"] { expect_rearranged(prefix) }
  })
}

test "a fill writes each entry once and says so once, and the worker runs on" {
  with_empty_shop(() => {
    count = each(0, 1, 1200)
    seed_products(count)
    worker = start_command("--fill")
    await_fill(worker, count)
    Peers.expect_full("")
    expect Peers.submitted.size == count

    _ = Peers.save(Row { name: "product/later" })
    wait(11s)
    expect Peers.is_settled() and Peers.pages_listed == max(count / 20, 1)
    expect worker.stdout() == "fill complete: {count} products\n" and worker.stderr() == ""
  })
}

test "a fill brings an old entry up to date, though the feed is slow to give its head" {
  with_shop(() => {
    Peers.seed_entry("mug", version: 5)
    for _ in 0..57 { Peers.acked.add(Peers.touch("product/mug")) }
    Peers.feed_ms = 1000
    await_fill(start_command("--fill"), 3)
    Peers.expect_full("")
  })
}

test "changes are acknowledged during a fill of the next index, and only they reach the live one" {
  with_shop(() => {
    seed_products(200)
    Peers.fetch_ms = 200
    worker = start_with_next_index("--fill --batch-size 5 --fetches 5")
    since = checkpoint()
    expect becomes_true(5s, () => since.outgoing_calls("GET /record").size >= 10)

    // The first has just been read, the second is waiting, and the third is behind the list.
    _ = Peers.delete("product/0000")
    _ = Peers.touch("product/0019")
    _ = Peers.save(Row { name: "product/0000a" })
    settle(1500ms)
    expect Peers.submitted.size < 60

    await_fill(worker, 203, limit: 1m)
    Peers.expect_full("next/")
    written = Peers.submitted.filter(entry => not entry.starts_with("next/")).sorted()
    expect written == ["0000", "0000a", "0019"]
    for id in written { _ = Peers.current_parts(id) }
  })
}

test "a listed product that's gone when it's fetched is written as a deletion" {
  with_empty_shop(() => {
    Peers.canned_pages = [FakeResponse { body: `{"products":["gone"],"next":null}` }]
    await_fill(start_command("--fill"), 1)
    expect Peers.submitted == ["gone"] and Peers.current_parts("gone").is_empty()
  })
}

test "a fill reports a rejected entry every five seconds, and is only complete once it's accepted" {
  with_empty_shop(() => {
    seed_products(1200)
    Peers.set_fault("next/product/0007", :entry_status(400))
    worker = start_with_next_index("--fill")
    wait(21s)
    expect worker.stdout() == "fill: 1199 done, 1 failing\n".repeat(4)

    Peers.clear_faults()
    await_fill(worker, 1200, limit: 31s)
    reports = worker.stdout()
    wait(20s)
    expect worker.stdout() == reports
  })
}

test "a page of products that fails is logged and asked for again" {
  with_empty_shop(() => {
    seed_products(50)
    bad = each(FakeResponse { status: 404 }, FakeResponse { body: `{"products":[7]}` })
    Peers.canned_pages = [bad, bad, FakeResponse { body: `{"products":[],"next":"0"}` }]
    worker = start_command("--fill")
    await_fill(worker, 50)
    Peers.expect_full("")
    expect worker.stderr().count("can't list the products: ") == 2
  })
}

test "a fill isn't complete while a service is out" {
  with_shop(() => {
    peer = each("shop", "next")
    _ = peer_address(peer)
    set_peer(peer, each(PeerResponse.down, :stall, :status(404)))
    worker = start_with_next_index("--fill")
    wait(41s)
    expect worker.stdout().lines().size == 8 and not is_filled(worker)
    expect worker.stdout().ends_with("fill: 0 done, {if peer == "shop" { 0 } else { 3 }} failing\n")
    set_peer(peer, :ok)
    await_fill(worker, 3, limit: 1m)
  })
}

test "a fill of the next index is complete while the live one hangs" {
  with_shop(() => {
    set_peer("index", :stall)
    _ = Peers.touch("brand/acme")
    await_fill(start_with_next_index("--fill"), 3, limit: 1s)
    Peers.expect_full("next/")
  })
}

test "the worker goes on if nobody reads its reports" {
  with_shop(() => {
    Peers.fetch_ms = 3000
    worker = start_command("--fill")
    worker.close_output()
    wait(10s)
    _ = Peers.touch("product/spade")
    settle(15s)
    Peers.expect_full("")
    expect worker.stderr().contains("fill complete: 3 products")
  })
}

test "whatever fails during a fill, its index comes to match the shop" {
  set_time_limit(120s)
  with_shop(() => {
    Peers.seed(Row { name: "product/unchanged" })
    Peers.fetch_ms = 100
    options = "--fill --batch-size 1"
    var worker = start_with_next_index(options)
    simulate(rearrange_shop)
    if worker.exit_code() is not none { worker = start_with_next_index(options) }
    for prefix in ["", "next/"] { expect_rearranged(prefix) }
    expect becomes_true(1m, () => is_filled(worker))
    Peers.expect_full("next/")
    expect not Peers.submitted.has("unchanged")
  })
}

fn edit_in_turn(ids: [Str]) {
  for id in ids {
    _ = Peers.touch("product/{id}")
    wait(2s)
    expect Peers.is_settled()
  }
}

test "later edits read their product again, but not its brand or its missing category" {
  with_shop(() => {
    Peers.seed(Row { name: "product/kettle", brand: "acme", categories: ["gone"] })
    (options, reads) = each(("", 1), ("--remember {1 << 56}", 1), ("--remember 0", 3))
    indexes = each(1, 2)
    _ = if indexes == 1 { start_command(options) } else { start_with_next_index(options) }
    edit_in_turn(["kettle", "kettle", "kettle"])
    expect Peers.reads == Map.of_pairs([
      ("product/kettle", 3 * indexes),
      ("brand/acme", reads * indexes),
      ("category/gone", reads * indexes),
    ])
  })
}

test "the record that was used longest ago is read again" {
  with_empty_shop(() => {
    for (id, brand) in [("a", "x"), ("b", "y"), ("c", "z")] {
      Peers.seed(Row { name: "brand/{brand}" })
      Peers.seed(Row { name: "product/{id}", brand })
    }

    _ = start_command("--remember 2")
    edit_in_turn(["a", "b", "a", "c", "a", "b"])
    expect ["x", "y", "z"].map(id => Peers.reads["brand/{id}"]) == [1, 2, 1]
  })
}

test "a cascade reads its changed record again, and none of the others" {
  with_shop(() => {
    _ = start_command("")
    edit_in_turn(["kettle"])
    names: List<Text> = ["brand/acme", "category/tea", "category/home"]
    changed = each(names)
    _ = Peers.touch(changed)
    settle()
    expect Peers.current_parts("kettle").size == 4
    for name in names {
      expect Peers.reads[name] == if name == changed { 2 } else { 1 }
    }
  })
}

test "a quiet shop's fill reads a brand once for each task, whatever was acknowledged before" {
  with_shop(() => {
    seed_products(100)
    for _ in 0..each(0, 57) { Peers.acked.add(Peers.touch("brand/acme")) }
    Peers.fetch_ms = 100
    await_fill(start_command("--fill --batch-size 5"), 103)
    Peers.expect_full("")
    expect Peers.reads["brand/acme"] <= 2
  })
}

// Has the shop make up its next page of the feed at once, and take this long to deliver it.
fn send_slow_page(delay: Duration) {
  Peers.feed_ms = delay.ms()
  while Peers.feed_ms > 0 { wait(10ms) }
}

test "an entry shows a change that's within its version, though the feed hasn't given it yet" {
  with_shop(() => {
    _ = start_command("")
    edit_in_turn(["kettle"])

    // The kettle's changes fill a page, and their burst ends before the next page comes.
    for _ in 0..20 { _ = Peers.touch("product/kettle") }
    changed = each("brand/acme", "category/tea", "category/home")
    _ = if each(false, true) { Peers.touch(changed) } else { Peers.delete(changed) }
    send_slow_page(200ms)
    send_slow_page(2s)
    settle()
    _ = Peers.current_parts("kettle")
    expect Peers.submitted.count(id => id == "kettle") == 2
  })
}

// Edits the kettle, and returns once the shop has looked up its brand. That answer takes 3 s.
fn start_slow_read_of_acme() {
  Peers.fetch_ms = 3000
  _ = Peers.touch("product/kettle")
  expect becomes_true(5s, () => Peers.reads.has("brand/acme"))
  Peers.fetch_ms = 0
}

test "an answer that its record's change has overtaken isn't used again" {
  with_shop(() => {
    Peers.seed(Row { name: "product/mug" })  // So no other batch reads the brand.
    _ = start_command("")
    start_slow_read_of_acme()
    _ = Peers.touch("brand/acme")
    settle()
    expect Peers.current_parts("kettle").has("brand/acme")
  })
}

test "a slow answer doesn't take an entry back to an older brand, before the feed has the change" {
  with_shop(() => {
    _ = start_command("")
    start_slow_read_of_acme()
    _ = Peers.touch("product/mug")
    send_slow_page(1ms)
    _ = Peers.touch("product/mug")
    send_slow_page(4s)

    // The mug's first rebuild reads the new brand. Its second follows the slow answer.
    _ = Peers.touch("brand/acme")
    send_slow_page(5s)
    wait(1s)
    expect Peers.submitted == ["mug", "kettle", "mug"]
    expect Peers.current_parts("mug").has("brand/acme")
    settle(10s)
  })
}

test "a change that another worker acknowledged first isn't undone" {
  with_shop(() => {
    _ = start_command("")
    edit_in_turn(["kettle"])
    Peers.acked.add(Peers.touch("brand/acme"))
    edit_in_turn(["kettle"])
    expect Peers.current_parts("kettle").has("brand/acme")
  })
}

test "a category that was remembered as missing joins its entries when it's created" {
  with_shop(() => {
    Peers.seed(Row { name: "product/mug", categories: ["cups"] })
    _ = start_command("")
    edit_in_turn(["mug"])
    _ = Peers.save(Row { name: "category/cups", parent: "home" })
    settle()
    expect Peers.current_parts("mug") == ["product/mug", "category/cups", "category/home"]
  })
}

test "whatever fails, both indexes come to match the shop once its records are remembered" {
  set_time_limit(120s)
  with_shop(() => {
    options = "--batch-size 1 --remember {each(2, 100)}"
    var worker = start_with_next_index(options)
    edit_in_turn(["kettle", "spade"])
    simulate(rearrange_shop)
    if worker.exit_code() is not none { worker = start_with_next_index(options) }
    for prefix in ["", "next/"] { expect_rearranged(prefix) }
  })
}

test "good edits are parted from one that fails their calls, whatever is already being rejected" {
  set_time_limit(120s)
  with_empty_shop(() => {
    (rejected, good, fault, limit): (Size, Size, Fault, Duration) = each(
      (0, 9, :call_status(502), 33s),
      (1, 9, :call_status(502), 33s),
      (50, 99, :call_status(502), 1m),
      (50, 99, :hung_call, 4m),
    )
    _ = start_command("")
    for i in 0..rejected { Peers.set_fault("product/r{i}", :entry_status(400)) }
    _ = save_products("r", rejected)
    wait(10s)

    Peers.set_fault("product/poison", fault)
    _ = Peers.save(Row { name: "product/poison" })
    changes = save_products("g", good)
    await_acks(changes, limit)
  })
}

// The faults that an entry may be drawn with.
table BadEntry | fault: Fault {
  hung         | :hung_call
  invalid      | :entry_status(400)
  busy         | :entry_status(429)
  dropped      | :call_status(0)
  forbidden    | :call_status(403)
  throttled    | :call_status(429)
  bad_gateway  | :call_status(502)
}

test "every good entry is written in the end, whatever the others do" (
  earlier: [BadEntry?; 2],
  burst: [BadEntry?; 4],
  is_repeated: Bool,
) {
  set_time_limit(120s)
  with_empty_shop(() => {
    _ = start_command("")
    for i, bad in earlier { Peers.set_fault("product/e{i}", bad?.fault) }
    _ = save_products("e", earlier.size)
    wait(10s)

    // The burst may keep coming, so that its entries are asked for together again and again.
    for i, bad in burst { Peers.set_fault("product/b{i}", bad?.fault) }
    changes = save_products("b", burst.size + 4)
    good = changes.filter(change => burst.get(change - changes[0]) is none | some(none))
    deadline = Clock.monotonic() + 10m
    while not becomes_true(2s, () => are_acknowledged(good)) {
      expect Clock.monotonic() < deadline
      if is_repeated { _ = save_products("b", changes.size) }
    }
  })
}

// The most calls that a service may get by 5, 30 and 90 s, if every product has this fault. Rests
// that double from 250 ms allow 5, 7 and 9 tries. The index gets a call for each batch of a try,
// and the batches get smaller while whole calls fail.
fn max_calls(fault: Fault, products: Size) -> [Int; 3] {
  match (fault, products) {
    (:read_status(_), _) => [5 * products, 7 * products, 9 * products]
    (:call_status(_), 10) => [9, 33, 53]
    (:call_status(_), 1000) => [31, 131, 369]
    (:entry_status(429), 1000) => [31, 82, 110]
    (:entry_status(400), 1000) => [57, 79, 101]
    else => [5, 7, 9]
  }
}

test "retries don't speed up for a service that refuses everything" {
  set_time_limit(120s)
  with_empty_shop(() => {
    products = each(1, 10, 1000)
    seed_products(products)
    fault: Fault = each(
      :entry_status(429),
      :entry_status(400),
      :call_status(429),
      :call_status(503),
      :read_status(429),
      :read_status(500),
    )
    for i in 0..products { Peers.set_fault("product/{i.zero_pad(4)}", fault) }

    since = checkpoint()
    _ = start_command("--fill")
    for at, pause in [5s, 25s, 60s] {
      wait(pause)
      route = if fault is :read_status(_) { "GET /record" } else { "POST /_bulk" }
      expect since.outgoing_calls(route).size <= max_calls(fault, products)[at]
    }
  })
}

// Product n has the brand n mod 20.
fn seed_branded_products(count: Size) {
  for i in 0..20 { Peers.seed(Row { name: "brand/{i}" }) }
  for i in 0..count { Peers.seed(Row { name: "product/{i}", brand: "{i % 20}" }) }
}

test "edits don't wait for another brand whose reads hang" {
  with_empty_shop(() => {
    seed_branded_products(600)
    Peers.set_fault("brand/7", :hung_read)
    _ = start_command("")
    for i in 0..30 {
      _ = Peers.touch("product/{i * 20 + 7}")
      wait(1s)
      expect time_to_acknowledge("product/{i * 20}") <= 3s
    }
  })
}

test "an edit doesn't wait for earlier products whose own reads hang" {
  with_shop(() => {
    _ = start_command("")
    for name in ["product/kettle", "product/mug"] {
      Peers.set_fault(name, :hung_read)
      _ = Peers.touch(name)
      wait(1s)
    }

    expect time_to_acknowledge("product/spade") <= 3s
  })
}

test "a fill's other entries don't wait for a brand whose reads hang" {
  set_time_limit(120s)
  with_empty_shop(() => {
    seed_branded_products(2000)
    Peers.set_fault("brand/7", :hung_read)
    worker = start_command("--fill {each("", "--remember 0")}")
    expect becomes_true(3s, () => Peers.submitted.size == 1900)

    Peers.clear_faults()
    await_fill(worker, 2000, limit: 15s)
    Peers.expect_full("")
  })
}

test "a slow brand's product is written with it, and the rest of its burst doesn't wait" {
  with_shop(() => {
    Peers.set_fault("brand/acme", :slow_read(6s))
    _ = start_command("")
    slow = Peers.touch("product/kettle")
    other = Peers.save(Row { name: "product/plain" })
    await_acks([other], limit: 3s)
    await_acks([slow], limit: 6s)
    expect Peers.current_parts("kettle").has("brand/acme")
    expect Peers.submitted == ["plain", "kettle"] and Peers.reads.all((_, count) => count == 1)
  })
}

test "a product that keeps changing is written once its brand's reads no longer hang" {
  with_shop(() => {
    Peers.set_fault("brand/acme", :hung_read)
    _ = start_command("--max-burst 100ms")
    change = Peers.touch("product/mug")
    wait(2s)
    Peers.clear_faults()
    keep_changing(["product/mug"], 15s, () => Peers.acked.has(change))
  })
}

test "a small cascade doesn't wait for records whose lookups hang" {
  with_shop(() => {
    _ = start_command("")
    for i in 0..each(1, 2, 5) {
      Peers.set_fault("brand/{i}", :hung_read)
      _ = Peers.save(Row { name: "brand/{i}" })
    }

    wait(each(0s, 1s))
    expect time_to_acknowledge("brand/delve") <= 3s
  })
}

// How the shop answers for a record.
table Pace | fault: Fault? {
  prompt   | none
  slow     | :slow_read(3s)
  hung     | :hung_read
}

type Choice = Int where 0 <= it < 3

// A product, with its own pace and one of three brands and of three categories.
data Drawn { pace: Pace, brand: Choice, category: Choice, starts_burst: Bool }

test "an edit waits only for the records that its entry needs" (
  brands: [Pace; 3],
  parents: [Pace; 3],
  products: [Drawn; 12],
  is_imported: Bool,
) {
  set_time_limit(120s)
  with_empty_shop(() => {
    for i in 0..3 {
      Peers.seed(Row { name: "brand/{i}" })
      Peers.seed(Row { name: "category/parent{i}" })
      Peers.seed(Row { name: "category/{i}", parent: "parent{i}" })
      Peers.set_fault("brand/{i}", brands[i].fault)
      Peers.set_fault("category/parent{i}", parents[i].fault)
    }

    _ = start_command(if is_imported { "--import-size 0" } else { "" })
    var prompt = List<Int>(), slow = List<Int>()
    for i, product in products {
      if product.starts_burst { wait(400ms) }
      row = Row {
        name: "product/{i}",
        brand: "{product.brand}",
        categories: ["{product.category}"],
      }

      Peers.set_fault(row.name, product.pace.fault)
      change = Peers.save(row)
      paces = [product.pace, brands[product.brand], parents[product.category]]
      if not paces.has(:hung) { slow.push(change) }
      if paces.all(pace => pace is :prompt) { prompt.push(change) }
    }

    prompt.push(Peers.save(Row { name: "product/plain" }))
    await_acks(prompt, limit: 3s)
    await_acks(slow, limit: 12s)
  })
}

test "an edit is prompt behind more hung reads than a batch fetches at once" {
  with_shop(() => {
    _ = start_command("")
    kind = each("product", "brand")
    for burst in 0..3 {
      wait(1s)
      for i in burst * 20..(burst + 1) * 20 {
        Peers.set_fault("{kind}/{i}", :hung_read)
        _ = Peers.save(Row { name: "product/{i}", brand: "{i}" })
      }

      expect time_to_acknowledge("product/spade") <= 3s
    }
  })
}

type Work = cascade | fill | product_import

// Does this work on so many products, and checks that it's done in time. If it `has_edits`, there's
// one each second, and those have to stay quick.
fn expect_brisk(
  work: Work,
  count: Size,
  limit: Duration,
  options: Str = "",
  has_edits: Bool = true,
) {
  seed_products(count)
  worker = start_command("{options} {if work is :fill { "--fill" } else { "" }}")
  if work is :cascade { _ = Peers.touch("brand/acme") }
  if work is :product_import {
    for i in 0..count { _ = Peers.touch("product/{i.zero_pad(4)}") }
    expect becomes_true(20s, () => Peers.has_sent_feed())  // An edit would join its burst.
  }

  deadline = Clock.monotonic() + limit
  var delays = List<Duration>()
  while not (Peers.is_settled() and (work is not :fill or is_filled(worker))) {
    expect Clock.monotonic() < deadline
    wait(1s)
    if has_edits { delays.push(time_to_acknowledge("product/spade")) }
  }

  expect delays.all(delay => delay <= 3s)
  expect delays.count(delay => delay > 800ms) <= delays.size / 2
}

test "a cascade or a fill keeps up with an index that takes 200 entries a second" {
  set_time_limit(120s)
  with_shop(() => {
    Peers.entry_limit = Limit(200, burst: 200)
    expect_brisk(each(Work.cascade, Work.fill), 2000, limit: 20s)
  })
}

test "an import keeps up with a shop that takes 200 calls a second" {
  set_time_limit(120s)
  with_shop(() => {
    Peers.shop_limit = Limit(200, burst: 20)
    expect_brisk(:product_import, 1000, limit: 12s)
  })
}

type Limited = entries | bulk_calls | shop | shop_without_memory

test "any work behind any limit takes little longer than the limit allows" {
  set_time_limit(120s)
  with_shop(() => {
    (rate, burst) = each((50, 50), (50, 10), (100, 20), (100, 100))
    limited = each(Limited.all)
    count = rate * 5

    // An edit may wait for a cascade's first entries, so those are kept to half a second's worth.
    var options = "--cascade-size {rate / 2} "
    match limited {
      :entries => Peers.entry_limit = Limit(rate, burst)
      :bulk_calls => {
        Peers.call_limit = Limit(rate / 25, burst / 10)
        options += "--batch-size 25"
      }
      :shop | :shop_without_memory => {
        Peers.shop_limit = Limit(rate, burst)
        if limited is :shop_without_memory { options += "--remember 0" }
      }
    }

    // Work that a limit allows in 25 s may take 60 s, so this 5 s of it may take 12 s. Edits aren't
    // timed at a few bulk calls a second, since they have to compete for one.
    expect_brisk(each(Work.all), count, limit: 12s, options, has_edits: limited is not :bulk_calls)
  })
}

test "entries that always get a 429 aren't taken for a limit, and aren't tried without a pause" {
  with_empty_shop(() => {
    seed_products(1000)
    fault: Fault = each(:entry_status(429), :read_status(429))
    for i in 0..1000 by 20 { Peers.set_fault("product/{i.zero_pad(4)}", fault) }

    worker = start_command("--fill")
    wait(2s)
    expect Peers.written_entries() == 950

    // Nor do other entries' successes cut their rests short.
    keep_changing(["product/0001"], 1m, () => worker.stdout().lines().size == 6)
    expect Peers.reads["product/0000"] <= 7
  })
}

fn lines_about(worker: HostProcess, is_next_index: Bool) -> List<Text> {
  worker.stderr()
    .lines()
    .filter(line => line.starts_with("next index: ") == is_next_index)
    .map(line => copy line)
}

test "a next index that rejects a whole fill doesn't flood the log, or hide the live one's lines" {
  with_shop(() => {
    seed_products(500)
    for i in 0..500 {
      Peers.set_fault("next/product/{i.zero_pad(4)}", :entry_status(400))
    }

    Peers.set_fault("product/kettle", :entry_status(400))
    worker = start_with_next_index("--fill")
    _ = Peers.touch("product/kettle")
    wait(20s)
    expect lines_about(worker, is_next_index: true).size <= 210
    expect lines_about(worker, is_next_index: false).any(line => line.contains("kettle"))
  })
}

test "whatever keeps failing, each index gets at most ten lines in any second" {
  set_time_limit(120s)
  with_shop(() => {
    (prefixes, fault): (List<Text>, Fault) = each(
      (["product", "next/product"], :entry_status(400)),
      (["product", "next/product"], :conflict(99)),
      (["product"], :read_status(500)),
      (["brand"], :read_status(500)),
    )
    for i in 0..60 {
      Peers.seed(Row { name: "product/{i}", brand: "{i}" })
      _ = Peers.save(Row { name: "brand/{i}" })
      for prefix in prefixes { Peers.set_fault("{prefix}/{i}", fault) }
    }

    worker = start_with_next_index("--batch-size 1")
    var counts: List<[Int; 2]> = [[0, 0]]
    for step in 1..=40 {
      wait(100ms)
      counts.push([lines_about(worker, false).size, lines_about(worker, true).size])
      for at in 0..2 { expect counts[step][at] - counts[max(step - 9, 0)][at] <= 10 }
    }

    expect worker.stderr().contains("left out")
  })
}

test "each line that's left out of the log is counted within a second, though no more come" {
  with_empty_shop(() => {
    count = each(10, 11, 100)
    for i in 0..count { Peers.set_fault("product/{i}", :entry_status(400)) }
    _ = save_products("", count)
    worker = start_command("")
    expect becomes_true(1s, () => Peers.submitted.size >= count)
    Peers.clear_faults()
    failures = Peers.submitted.size
    wait(1100ms)
    lines = lines_about(worker, is_next_index: false)
    expect lines.size == if failures > 10 { 11 } else { 10 }
    if failures > 10 {
      expect lines[10] == "lines left out of the log: {failures - 10}"
    }
  })
}
