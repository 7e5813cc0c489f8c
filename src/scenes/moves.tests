// A category's acknowledgment waits for the changes that may be moves between its branches.
import server/scenarios { Peers, becomes_true, start_command, wait }
import ./services { Row, Services }
import ./steps { are_acknowledged, await_acks, keep_changing, settle, with_shop }

with scenarios, Peers = Services()

// Renames a category whose branches are a and b, and moves a record from b to a between their
// lookups. Returns the position of the rename.
fn rename_root_and_move(moved: Row) -> Int {
  Peers.seed(Row { name: "category/root" })
  for id in ["a", "b"] { Peers.seed(Row { name: "category/{id}", parent: "root" }) }
  Peers.lookup_ms = 1000
  Peers.fetch_ms = 2000
  rename = Peers.touch("category/root")
  expect becomes_true(5s, () => Peers.listed.has("category/a"))
  expect not Peers.listed.has("category/b")
  _ = Peers.save(moved)
  rename
}

test "a category's change waits for a product that moves between its branches" {
  with_shop(() => {
    Peers.seed(Row { name: "product/moved", categories: ["b"] })
    _ = start_command("")
    rename = rename_root_and_move(Row { name: "product/moved", categories: ["a"] })
    await_acks([rename], limit: 20s)
    expect Peers.submitted == ["moved"] and Peers.current_parts("moved").has("category/root")
  })
}

test "a category's change waits for a subcategory that moves between its branches" {
  with_shop(() => {
    Peers.seed(Row { name: "category/moved", parent: "b" })
    for i in 0..300 {
      Peers.seed(Row { name: "product/{i}", categories: ["moved"] })
    }

    _ = start_command("")
    rename = rename_root_and_move(Row { name: "category/moved", parent: "a" })
    await_acks([rename], limit: 2m)
    expect Peers.submitted.size == 300
    for i in 0..300 { expect Peers.current_parts("{i}").has("category/root") }
  })
}

test "categories that change during each other's searches are acknowledged while changes go on" {
  with_shop(() => {
    Peers.lookup_ms = 1000
    _ = start_command("")
    names: List<Text> = ["category/home", "category/garden"]
    var renames = names.map(name => Peers.touch(name))
    keep_changing(["product/mug"], 5s, () => names.all(name => Peers.listed.has(name)))
    renames.append(names.map(name => Peers.touch(name)))

    busy: List<Text> = if each(false, true) { names } else { ["product/mug"] }
    keep_changing(busy, 20s, () => are_acknowledged(renames))
  })
}

test "a rejected entry only holds up a category if it changed during the search" {
  with_shop(() => {
    Peers.set_fault("product/spade", :entry_status(400))
    Peers.lookup_ms = 1000
    _ = start_command("")
    rename = Peers.touch("category/home")
    (pause, is_held) = each((0s, false), (1s, true), (3s, false))
    Peers.fetch_ms = 1000  // So the rename's own entry isn't current until after any of these.
    wait(pause)
    _ = Peers.touch("product/spade")
    wait(20s)
    expect Peers.acked.has(rename) != is_held
    expect Peers.current_parts("kettle").has("category/home")

    Peers.clear_faults()
    settle(35s)
  })
}
