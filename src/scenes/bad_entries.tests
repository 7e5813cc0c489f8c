// Entries that keep failing hold up only their own changes.
import server/scenarios { Peers, becomes_true, start_command, wait }
import ./services { Fault, Row, Services }
import ./steps {
  are_acknowledged, await_acks, save_products, settle, time_to_acknowledge, with_empty_shop,
  with_shop,
}

with scenarios, Peers = Services()

// ## Entries that fail by themselves

test "a rejected entry holds back only its own changes, until it's accepted" {
  with_shop(() => {
    (status, complaint) = each((400, "rejected mug: "), (429, "too busy"))
    Peers.set_fault("product/mug", :entry_status(status))
    worker = start_command("")
    _ = Peers.touch("brand/acme")
    edit_position = Peers.touch("product/kettle")
    wait(5s)
    expect Peers.acked.keys() == [edit_position]
    expect Peers.submitted.count(id => id == "kettle") == 1
    expect worker.stderr().contains(complaint)

    // The brand's next change still reaches its other entries.
    _ = Peers.touch("brand/acme")
    wait(2s)
    expect Peers.current_parts("kettle").has("brand/acme") and Peers.acked.size == 1

    Peers.clear_faults()
    settle(35s)
  })
}

test "an import that the index rejects doesn't hold up later changes" {
  with_shop(() => {
    // It takes longer to try them all than any of them rests.
    Peers.fetch_ms = 1000
    _ = start_command("--batch-size 2 --fetches 1")
    for i in 0..100 {
      Peers.set_fault("product/{i}", :entry_status(400))
      _ = Peers.save(Row { name: "product/{i}" })
    }

    wait(2m)
    later = Peers.touch(each("brand/delve", "product/spade"))
    await_acks([later], limit: 5s)
  })
}

// Gives this fault to a hundred records of a kind, which are spread over eight categories. Then it
// changes either each of those records, or the categories, which makes large cascades.
fn change_faulty_records(kind: Str, fault: Fault, is_large: Bool) {
  for i in 0..100 {
    name = "{kind}/bad{i}"
    group = "group{i % 8}"
    Peers.seed(
      if kind == "product" {
        Row { name, categories: [group] }
      } else {
        Row { name, parent: group }
      }
    )
    Peers.set_fault(name, fault)
    _ = if is_large { Peers.save(Row { name: "category/{group}" }) } else { Peers.touch(name) }
  }
}

test "work that keeps failing doesn't slow an edit or a cascade of any size" {
  set_time_limit(120s)
  with_shop(() => {
    for i in 0..25 { Peers.seed(Row { name: "product/{i}", brand: "acme" }) }
    Peers.fetch_ms = 1000
    _ = start_command("--batch-size 5 --fetches 5 --cascade-size 10")
    names: List<Text> = ["product/spade", "brand/delve", "brand/acme"]
    usual = names.map(name => time_to_acknowledge(name))

    (kind, fault, time_to_try_all): (Str, Fault, Duration) = each(
      ("product", :entry_status(400), 2m),
      ("product", :entry_status(429), 2m),
      ("product", :hung_read, 2m),
      ("category", :hung_read, 9m),
    )
    change_faulty_records(kind, fault, is_large: each(false, true))
    wait(time_to_try_all)
    for at, name in names { expect time_to_acknowledge(name) <= usual[at] + 500ms }
  })
}

// ## Entries that make whole calls fail

test "an entry that a firewall blocks doesn't hold up the rest of its batch" {
  with_shop(() => {
    Peers.set_fault("product/mug", :call_status(403))
    _ = start_command("")
    _ = Peers.touch("product/mug")
    other = Peers.touch("product/spade")
    wait(2m)
    expect Peers.acked.keys() == [other]
  })
}

// Edits four products together, of which any subset gets its bulk calls this status.
fn expect_only_blocked_entries_wait(status: Int, limit: Duration) {
  _ = start_command("")
  var others = Set<Int>()
  for i in 0..4 {
    change = Peers.save(Row { name: "product/{i}" })
    if each(false, true) {
      Peers.set_fault("product/{i}", :call_status(status))
    } else {
      others.add(change)
    }
  }

  wait(limit)
  expect Peers.acked == others
}

test "whichever entries make a call fail, exactly the others are acknowledged" {
  set_time_limit(120s)
  with_shop(() => {
    expect_only_blocked_entries_wait(each(400, 403, 406, 413, 422, 500), limit: 1s)
    Peers.clear_faults()
    settle()
  })
}

test "whichever entries make the index look down, exactly the others are acknowledged" {
  set_time_limit(120s)
  dropped = 0
  with_shop(() => expect_only_blocked_entries_wait(each(dropped, 429, 504), limit: 20s))
}

test "good edits are parted from one that fails their calls, whatever is already being rejected" {
  set_time_limit(120s)
  with_empty_shop(() => {
    (rejected, good, fault, limit): (Size, Size, Fault, Duration) = each(
      (0, 9, :call_status(502), 33s),
      (1, 9, :call_status(502), 33s),
      (50, 99, :call_status(502), 1m),
      (50, 99, :hung_call, 4m),
    )
    _ = start_command("")
    for i in 0..rejected { Peers.set_fault("product/r{i}", :entry_status(400)) }
    _ = save_products("r", rejected)
    wait(10s)

    Peers.set_fault("product/poison", fault)
    _ = Peers.save(Row { name: "product/poison" })
    changes = save_products("g", good)
    await_acks(changes, limit)
  })
}

// The faults that an entry may be drawn with.
table BadEntry | fault: Fault {
  hung         | :hung_call
  invalid      | :entry_status(400)
  busy         | :entry_status(429)
  dropped      | :call_status(0)
  forbidden    | :call_status(403)
  throttled    | :call_status(429)
  bad_gateway  | :call_status(502)
}

test "every good entry is written in the end, whatever the others do" (
  earlier: [BadEntry?; 2],
  burst: [BadEntry?; 4],
  is_repeated: Bool,
) {
  set_time_limit(120s)
  with_empty_shop(() => {
    _ = start_command("")
    for i, bad in earlier { Peers.set_fault("product/e{i}", bad?.fault) }
    _ = save_products("e", earlier.size)
    wait(10s)

    // The burst may keep coming, so that its entries are asked for together again and again.
    for i, bad in burst { Peers.set_fault("product/b{i}", bad?.fault) }
    changes = save_products("b", burst.size + 4)
    good = changes.filter(change => burst.get(change - changes[0]) is none | some(none))
    deadline = Clock.monotonic() + 10m
    while not becomes_true(2s, () => are_acknowledged(good)) {
      expect Clock.monotonic() < deadline
      if is_repeated { _ = save_products("b", changes.size) }
    }
  })
}
