import ./records { brand, category, product }

const policy = Policy {
  timing: bursts.Timing { quiet_time: 0s, max_length: 0s },
  batch_size: 2,
  cascade_size: 3,
  import_size: 4,
}

const without_imports = Policy { ..policy, import_size: 1_000_000 }

// Delivers a change to each of these records, as one burst.
fn Planner.change(edit self, changed: [Key]) {
  changes =
    List.filled_by(changed.size, i => Change { position: @cursor + i + 1, record: changed[i] })
  expect @start_feed_read() == @cursor
  expect @receive(FeedPage { changes, head: @cursor + changed.size }, Clock.monotonic())
  @tick(Clock.monotonic())
}

fn Planner.expect_batch(edit self, lane: Lane, ids: List<Text>) -> Batch {
  batch = @start_batch(lane, :first) else panic("there's a batch")
  expect batch.ids == ids
  batch
}

fn Planner.confirm_all(edit self, batch: Batch) {
  @finish_batch(batch, Set.of(batch.ids), Clock.monotonic())
}

test "a burst rebuilds each product once, in batches" {
  var planner = Planner(policy)
  planner.change([product("a"), product("b"), product("a"), product("c")])
  first = planner.expect_batch(:foreground, ["a", "b"])
  _ = planner.expect_batch(:foreground, ["c"])
  expect planner.start_batch(:foreground, each(Attempt.all)) is none
    and planner.take_due().is_empty()

  planner.confirm_all(first)
  expect planner.take_due() == [1, 3, 2]
  expect planner.take_due().is_empty()
}

test "an entry that changes while it's being rebuilt is rebuilt again, afterward" {
  var planner = Planner(policy)
  planner.change([product("a")])
  first = planner.expect_batch(:foreground, ["a"])
  planner.change([product("a")])
  expect planner.start_batch(:foreground, each(Attempt.all)) is none

  planner.confirm_all(first)
  expect planner.take_due() == [1]
  second = planner.expect_batch(:foreground, ["a"])
  expect first.version == 1 and second.version == 2
  planner.confirm_all(second)
  expect planner.take_due() == [2]
}

test "only the rejected entry of a batch is tried again" {
  var planner = Planner(policy)
  planner.change([product("a"), product("b")])
  planner.finish_batch(
    planner.expect_batch(:foreground, ["a", "b"]),
    Set.of(["b"]),
    Clock.monotonic(),
  )
  expect planner.take_due() == [2] and planner.start_batch(:foreground, each(Attempt.all)) is none

  planner.tick(Clock.monotonic() + 1s)
  expect planner.start_batch(:foreground, :retry) == Batch { version: 2, ids: ["a"] }
}

test "an entry that's mended while it's being rejected is rebuilt at once" {
  var planner = Planner(policy)
  planner.change([product("a")])
  rejected = planner.expect_batch(:foreground, ["a"])
  planner.change([product("a")])
  planner.finish_batch(rejected, Set(), Clock.monotonic())
  expect planner.start_batch(:foreground, :first) == Batch { version: 2, ids: ["a"] }
}

test "a change to another type of record is acknowledged with no rebuild" {
  var planner = Planner(policy)
  page = FeedPage { changes: [Change { position: 4, record: none }], head: 4 }
  expect planner.receive(page, Clock.monotonic())
  expect planner.take_due() == [4] and planner.start_feed_read() == 4
}

test "a feed that repeats itself, is out of order or goes backward is ignored" {
  var planner = Planner(policy)
  planner.change([product("a"), product("b")])
  (positions, head): (List<Position>, Position) = each(([2], 9), ([4, 3], 9), ([4], 3), ([], 1))
  changes = positions.map(position => Change { position, record: product("c") })
  expect not planner.receive(FeedPage { changes, head }, Clock.monotonic())
  expect planner.start_feed_read() == 2 and planner.head == 2
}

test "the feed isn't read while the foreground has a long backlog" {
  var planner = Planner(without_imports)
  planner.change(List.filled_by(max_backlog, i => product("{i}")))
  expect planner.start_feed_read() is none
  _ = planner.start_batch(:foreground, :first)
  expect planner.start_feed_read() == max_backlog
}

test "the feed is read however many entries wait for a retry" {
  var planner = Planner(without_imports)
  planner.change(List.filled_by(max_backlog, i => product("{i}")))
  while planner.start_batch(:foreground, :first) is some(batch) {
    planner.finish_batch(batch, Set(), Clock.monotonic())
  }

  planner.tick(Clock.monotonic() + 1s)
  expect planner.start_feed_read() == max_backlog
}

// Answers the lane's next lookup, which has to be about `target`.
fn Planner.answer(edit self, lane: Lane, target: Key, ids: [Str], next: Text? = none) {
  (changed, lookup) = @start_lookup(lane, :first) else panic("there's a lookup")
  expect lookup.target == target
  @finish_lookup(changed, Page { referrers: ids.map(id => product(id)), next }, Clock.monotonic())
}

test "a small cascade stays in the foreground" {
  var planner = Planner(policy)
  planner.change([brand("acme")])
  planner.answer(:foreground, brand("acme"), ["a", "b", "c"])
  planner.confirm_all(planner.expect_batch(:foreground, ["a", "b"]))
  expect planner.take_due().is_empty()
  planner.confirm_all(planner.expect_batch(:foreground, ["c"]))
  expect planner.take_due() == [1]
}

test "an edit overtakes a large cascade, even for one of its own entries" {
  var planner = Planner(policy)
  planner.change([brand("acme")])
  planner.answer(:foreground, brand("acme"), ["a", "b", "c", "d"])
  planner.change([product("c")])
  planner.confirm_all(planner.expect_batch(:foreground, ["c"]))
  expect planner.take_due() == [2]

  planner.confirm_all(planner.expect_batch(:cascades, ["a", "b"]))
  planner.confirm_all(planner.expect_batch(:cascades, ["d"]))
  expect planner.take_due() == [1]
}

test "a cascade is followed only as fast as it's rebuilt" {
  var planner = Planner(policy)
  planner.change([brand("acme")])
  planner.answer(:foreground, brand("acme"), ["a", "b", "c", "d", "e", "f", "g", "h"], next: "h")
  expect planner.start_lookup(each(Lane.all), each(Attempt.all)) is none
  _ = planner.start_batch(:cascades, :first)
  planner.answer(:cascades, brand("acme"), [])
}

test "a cascade takes at most half of a lane that edits keep full" {
  var planner = Planner(without_imports)
  planner.change(numbered(20, product) + [brand("acme")])
  planner.answer(:foreground, brand("acme"), ["a", "b"], next: "b")
  for _ in 0..2 {
    expect planner.start_lookup(:foreground, :first) is none
    _ = planner.start_batch(:foreground, :first)
  }

  planner.answer(:foreground, brand("acme"), [])
}

test "an entry that two changes of a burst reach at different times is rebuilt once" {
  var planner = Planner(policy)
  planner.change([category("tea"), product("a")])
  planner.confirm_all(planner.expect_batch(:foreground, ["a"]))
  planner.change([product("z")])
  planner.answer(:foreground, category("tea"), ["a"])
  _ = planner.expect_batch(:foreground, ["z"])
  planner.change([])  // This read shows that nothing moved during the search.
  expect planner.take_due() == [2, 1]
}

test "a record that changes during its cascade gets one more, for the entries that missed it" {
  var planner = Planner(policy)
  planner.change([brand("acme")])
  planner.answer(:foreground, brand("acme"), ["a"], next: "a")
  planner.confirm_all(planner.expect_batch(:foreground, ["a"]))
  planner.change([brand("acme")])
  planner.change([brand("acme")])
  planner.answer(:foreground, brand("acme"), ["b"])
  planner.confirm_all(planner.expect_batch(:foreground, ["b"]))
  expect planner.take_due() == [1]

  planner.answer(:foreground, brand("acme"), ["a", "b"])
  planner.confirm_all(planner.expect_batch(:foreground, ["a"]))
  expect planner.take_due() == [2, 3]
    and planner.start_lookup(:foreground, each(Attempt.all)) is none
}

test "a lookup that failed is asked again" {
  var planner = Planner(policy)
  planner.change([brand("acme")])
  (changed, lookup) = planner.start_lookup(:foreground, :first) else panic("there's a lookup")
  planner.finish_lookup(changed, none, Clock.monotonic())
  expect planner.start_lookup(:foreground, each(Attempt.all)) is none
    and planner.take_due().is_empty()
  planner.tick(Clock.monotonic() + 1s)
  expect planner.start_lookup(:foreground, :retry) == (changed, lookup)
}

fn numbered(count: Size, key: fn(Str) -> Key) -> List<Key> {
  List.filled_by(count, i => key("{i}"))
}

test "a burst is an import if it changes over so many distinct records of the known kinds" {
  var planner = Planner(policy)
  (last, lane): (Key?, Lane) =
    each((product("a"), :foreground), (none, :foreground), (brand("a"), :imports))
  changed: List<Key?> = [product("a"), product("b"), brand("b"), category("b"), last]
  changes = List.filled_by(5, at => Change { position: at + 1, record: changed[at] })
  expect planner.receive(FeedPage { changes, head: 5 }, Clock.monotonic())
  planner.tick(Clock.monotonic())
  _ = planner.expect_batch(lane, ["a", "b"])
  planner.answer(lane, brand("b"), [])
}

test "an import's cascades stay in its lane, whatever their size" {
  var planner = Planner(policy)
  planner.change(numbered(5, brand))
  planner.answer(:imports, brand("0"), each(["a", "b"][..], ["a", "b", "c", "d"][..]), next: "z")
  for lane in [Lane.foreground, Lane.cascades] {
    expect planner.start_batch(lane, :first) is none and planner.start_lookup(lane, :first) is none
  }

  _ = planner.expect_batch(:imports, ["a", "b"])
}

test "a cascade leaves an import if its record changes again, even once it has started" {
  var planner = Planner(policy)
  planner.change(numbered(5, brand))
  planner.answer(:imports, brand("0"), ["a"], next: "a")
  planner.change([brand("0")])
  planner.answer(:foreground, brand("0"), ["b"])
  planner.answer(:foreground, brand("0"), ["a", "b"])
  planner.confirm_all(planner.expect_batch(:foreground, ["b", "a"]))
  expect planner.take_due() == [1, 6]
}

test "an import's change stays in the background if it's deferred behind another cascade" {
  var planner = Planner(policy)
  planner.change([brand("0")])
  planner.change(numbered(5, brand))
  planner.answer(:foreground, brand("0"), [])
  expect planner.start_lookup(:foreground, :first) is none and planner.take_due() == [1]
}

test "the feed is read behind an import of 200,000 records, and pauses at 250,000" {
  set_time_limit(120s)
  var planner = Planner(policy)
  kind = each(records.Kind.product, records.Kind.brand)
  planner.change(numbered(200_000, id => Key { kind, id }))
  planner.change(numbered(49_999, category))
  planner.change([product("edited")])
  expect planner.start_feed_read() == 250_000
  planner.change(numbered(5, id => brand("more{id}")))
  expect planner.start_feed_read() is none
}

test "no pause keeps a burst from becoming an import" {
  var planner = Planner(Policy { ..policy, import_size: max_backlog })
  changes = List.filled_by(max_backlog, i => Change { position: i + 1, record: product("{i}") })
  expect planner.receive(FeedPage { changes, head: max_backlog + 1 }, Clock.monotonic())
  planner.change([product("last")])
  _ = planner.expect_batch(:imports, ["0", "1"])
}

// Answers the fill's next listing.
fn Planner.list(edit self, ids: List<Text>, next: Text? = none) {
  expect @next_listing() is not none
  @finish_listing(ProductPage { products: ids, next })
}

test "a fill waits for the feed's head, and writes at that version" {
  var planner = Planner(policy)
  expect planner.next_listing() is none
  expect planner.receive(FeedPage { changes: [], head: 57 }, Clock.monotonic())
  planner.list(["a"])
  expect planner.start_batch(:fill, :first) == Batch { version: 57, ids: ["a"] }
}

test "a fill is listed only as fast as it's tried, whether or not its entries fail" {
  var planner = Planner(policy)
  planner.change([])
  planner.list(["a", "b", "c", "d", "e", "f", "g", "h"], next: "h")
  batch = planner.expect_batch(:fill, ["a", "b"])
  expect planner.next_listing() is none
  planner.finish_batch(batch, each(Set<Text>(), Set.of(batch.ids)), Clock.monotonic())
  expect planner.next_listing() == Listing { cursor: "h" }
}

test "an edit overtakes a fill, and its rebuild counts for the fill too" {
  var planner = Planner(policy)
  planner.change([])
  planner.list(["a", "b", "c"])
  planner.change([product("b")])
  planner.confirm_all(planner.expect_batch(:foreground, ["b"]))
  expect planner.take_due() == [1] and planner.fill_progress().done == 1
  planner.confirm_all(planner.expect_batch(:fill, ["a", "c"]))
  expect planner.fill_progress() == Progress { done: 3, failing: 0, is_complete: true }
}

test "a fill's rebuild doesn't count for a change that came during it" {
  var planner = Planner(policy)
  planner.change([])
  planner.list(["a"])
  filled = planner.expect_batch(:fill, ["a"])
  planner.change([product("a")])
  expect planner.start_batch(:foreground, :first) is none
  planner.confirm_all(filled)
  expect planner.fill_progress().is_complete and planner.take_due().is_empty()
  expect planner.start_batch(:foreground, :first) == Batch { version: 1, ids: ["a"] }
}

test "a fill doesn't wait behind an import for an entry that they share" {
  var planner = Planner(policy)
  planner.change(numbered(5, product))
  planner.list(["4"])
  planner.confirm_all(planner.expect_batch(:fill, ["4"]))
  expect planner.fill_progress().is_complete and planner.take_due() == [5]
}
