// The log stays within its limit, however much fails.
import server/scenarios { HostProcess, Peers, becomes_true, start_command, wait }
import ./services { Fault, Row, Services }
import ./steps { save_products, seed_products, start_with_next_index, with_empty_shop, with_shop }

with scenarios, Peers = Services()

fn lines_about(worker: HostProcess, is_next_index: Bool) -> List<Text> {
  worker.stderr()
    .lines()
    .filter(line => line.starts_with("next index: ") == is_next_index)
    .map(line => copy line)
}

test "a next index that rejects a whole fill doesn't flood the log, or hide the live one's lines" {
  with_shop(() => {
    seed_products(500)
    for i in 0..500 {
      Peers.set_fault("next/product/{i.zero_pad(4)}", :entry_status(400))
    }

    Peers.set_fault("product/kettle", :entry_status(400))
    worker = start_with_next_index("--fill")
    _ = Peers.touch("product/kettle")
    wait(20s)
    expect lines_about(worker, is_next_index: true).size <= 210
    expect lines_about(worker, is_next_index: false).any(line => line.contains("kettle"))
  })
}

test "whatever keeps failing, each index gets at most ten lines in any second" {
  set_time_limit(120s)
  with_shop(() => {
    (prefixes, fault): (List<Text>, Fault) = each(
      (["product", "next/product"], :entry_status(400)),
      (["product", "next/product"], :conflict(99)),
      (["product"], :read_status(500)),
      (["brand"], :read_status(500)),
    )
    for i in 0..60 {
      Peers.seed(Row { name: "product/{i}", brand: "{i}" })
      _ = Peers.save(Row { name: "brand/{i}" })
      for prefix in prefixes { Peers.set_fault("{prefix}/{i}", fault) }
    }

    worker = start_with_next_index("--batch-size 1")
    var counts: List<[Int; 2]> = [[0, 0]]
    for step in 1..=40 {
      wait(100ms)
      counts.push([lines_about(worker, false).size, lines_about(worker, true).size])
      for at in 0..2 { expect counts[step][at] - counts[max(step - 9, 0)][at] <= 10 }
    }

    expect worker.stderr().contains("left out")
  })
}

test "each line that's left out of the log is counted within a second, though no more come" {
  with_empty_shop(() => {
    count = each(10, 11, 100)
    for i in 0..count { Peers.set_fault("product/{i}", :entry_status(400)) }
    _ = save_products("", count)
    worker = start_command("")
    expect becomes_true(1s, () => Peers.submitted.size >= count)
    Peers.clear_faults()
    failures = Peers.submitted.size
    wait(1100ms)
    lines = lines_about(worker, is_next_index: false)
    expect lines.size == if failures > 10 { 11 } else { 10 }
    if failures > 10 {
      expect lines[10] == "lines left out of the log: {failures - 10}"
    }
  })
}
