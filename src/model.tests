// Runs the planner and the memory in a small world, one step at a time and in a random order. The
// shop changes between any two reads, the index gets calls late or never, and the worker crashes.
// The rules are checked against the shop's own history.
import json { Json }
import random
import ./agenda { Lane }
import ./bursts
import ./entries { Part, Update }
import ./fill { Listing, ProductPage }
import ./memory { Memory, ReadId }
import ./planner { Batch, Change, FeedPage, Planner, Policy }
import ./records { Key, Record, brand, category, product }
import ./retries { Attempt, Setback }
import ./traces { Lookup, Page }

const brands: List<Key> = List.filled_by(2, i => brand("b{i}"))

const policy = Policy {
  timing: bursts.Timing { quiet_time: 100ms, max_length: 1s },
  batch_size: 2,
  cascade_size: 2,
  import_size: 3,
}

// One state of a record. A deleted record has no references, but others may still refer to it.
data Edit { record: Key, references: List<Key> = [], is_deleted: Bool = false }

// An entry's contents: for each of its parts, the position of the last change that it shows.
type Contents = Map<Key, Int>

data Write { id: Text, version: Int, contents: Contents, update: Update }

// Here a record's JSON is just its revision.
data Document is Json { product: Int, brand: Int?, categories: List<Int> }

// A read whose answer may be remembered. `revision` is that answer, once the shop has sent it.
data Call { id: ReadId, revision: Int? = none }

data Build { batch: Batch, reads: Map<Key, Int> = Map(), call: Call? = none }

// What has happened to the fill since the worker last started.
type FillRun {
  start: Int,                  // the feed's head at that time
  reply: ProductPage? = none,  // a page that's on its way to the worker
  listed: Set<Text> = Set(),
  is_reported: Bool = false,
}

type World {
  rng: random.Rng,
  now: MonotonicTime,
  products: List<Key>,
  categories: List<Key>,
  history: List<Edit> = [],  // The change at position p is history[p - 1].
  acked: Set<Int> = Set(),
  index: Map<Text, Write> = Map(),
  late_writes: List<Write> = [],
  planner: Planner = Planner(policy),
  max_remembered: Size,
  memory: Memory,
  last_absent: Map<Key, Int> = Map(),  // the latest deletion of each record that was read
  feed_reply: FeedPage? = none,        // a page that's on its way to the worker
  lookups: List<(Key, Lookup)> = [],
  builds: List<Build> = [],
  due: List<Int> = [],  // the changes that the planner has handed over, until they're acknowledged
  started: List<(Lane, Text)> = [],  // each entry that was put in a batch
  is_background_stalled: Bool = false,
  fill: FillRun? = none,
}

fn World.new(seed: u64, product_count: Size, category_count: Size = 3) -> World {
  products = List.filled_by(product_count, i => product("p{i}"))
  categories = List.filled_by(category_count, i => category("c{i}"))
  max_remembered = [0, 2, 100][Int(seed % 3)]
  World {
    rng: random.new(seed),
    now: Clock.monotonic(),
    products,
    categories,
    max_remembered,
    memory: Memory(max_remembered),
  }
}

// ## The shop

fn World.all_records(self) -> List<Key> { @products + brands + @categories }

fn World.revision(self, record: Key) -> Int { @revision_as_of(record, @history.size) }

fn World.revision_as_of(self, record: Key, position: Int) -> Int {
  (@history[..position].find_last_where(change => change.record == record) else -1) + 1
}

fn World.references_at(self, revision: Int) -> List<Key> {
  if revision == 0 { [] } else { @history[revision - 1].references }
}

fn World.exists_at(self, revision: Int) -> Bool {
  revision > 0 and not @history[revision - 1].is_deleted
}

fn World.part_at(self, revision: Int) -> Part {
  if not @exists_at(revision) { return :absent }
  :found(Record { contents: json.encode_raw(revision), references: @references_at(revision) })
}

// The records that can be reached from `start`, including itself.
fn reachable(start: Key, references: fn(Key) -> List<Key>) -> List<Key> {
  var found: List<Key> = [start], done = 0
  while done < found.size {
    for next in references(found[done]) { found.push_unique(next) }
    done += 1
  }

  found
}

fn World.pick(edit self, choices: [Key]) -> Key { choices[@rng.below(choices.size)] }

fn World.change_record(edit self, record: Key) {
  if @rng.below(4) == 0 { return @history.push(Edit { record, is_deleted: true }) }

  var references = List<Key>()
  if record.kind is :product and @rng.below(4) > 0 { references.push(brands[@rng.below(2)]) }
  if record.kind is not :brand {
    for _ in 0..@rng.below(if record.kind is :product { 3 } else { 2 }) {
      references.push(@categories[@rng.below(@categories.size)])
    }
  }

  @history.push(Edit { record, references })
}

// ## The rules

// The revisions of the records that a searcher would see.
fn shown_revisions(update: Update) -> List<Int> {
  :put(text) = update else return []
  document = json.try_decode<Document>(text) else panic("an entry is well formed")
  var shown = document.categories + [document.product]
  if document.brand is some(revision) { shown.push(revision) }
  shown.sorted()
}

fn World.apply(edit self, write: Write) {
  expect shown_revisions(write.update)
    == write.contents.values().filter(revision => @exists_at(revision)).sorted()
  if @index.get(write.id) is some(stored) {
    if stored.version >= write.version { return }

    // No part of an entry ever goes back to an older state.
    expect write.contents.all((part, revision) => revision >= (stored.contents.get(part) else 0))

    // A deleted entry only returns with a product that was saved after the deletion.
    if stored.update is :delete and write.update is :put(_) {
      revision = write.contents[product(write.id)]
      expect revision > stored.contents[product(write.id)] and @exists_at(revision)
    }
  }

  @index[write.id] = write
}

// Whether the entry has referred to the change's record ever since the change, by whatever paths.
fn World.is_entry_of(self, entry: Key, position: Int) -> Bool {
  for later in position..=@history.size {
    parts = reachable(entry, part => @references_at(@revision_as_of(part, later)))
    if not parts.has(@history[position - 1].record) { return false }
  }

  true
}

// Each of the change's entries was built after it, and shows it. One whose parts were read between
// moves may lack the record altogether, but not if it has a path that hasn't changed.
fn World.check_is_current(self, position: Int, products: [Key]) {
  changed = @history[position - 1].record
  for entry in products.filter(entry => @is_entry_of(entry, position)) {
    unmoved_parts = reachable(entry, part => {
      revision = @revision(part)
      if revision <= position { @references_at(revision) } else { [] }
    })

    stored = @index[entry.id]
    if stored.contents.has(changed) or unmoved_parts.has(changed) {
      expect stored.contents[changed] >= position
    } else {
      expect stored.version >= position
    }
  }
}

// The index has each product that has been there throughout the fill, and lacks no change that was
// acknowledged, even before the fill began.
fn World.check_is_filled(self, run: FillRun) {
  for entry in @products.filter(entry => not @index.has(entry.id)) {
    expect not run.listed.has(entry.id)
    expect not @exists_at(@revision_as_of(entry, run.start))
      or @history[run.start..].has(Edit { record: entry, is_deleted: true })
  }

  written = @products.filter(entry => @index.has(entry.id))
  for position in @acked { @check_is_current(position, written) }
}

// Whether the fill has listed the entry, or it has referred to a record at some time since an
// unacknowledged change to it.
fn World.has_cause(self, id: Str) -> Bool {
  if @fill is some(run) and run.listed.has(id) { return true }
  for at, change in @history {
    if @acked.has(at + 1) { continue }
    parts = reachable(product(id), part => {
      first = @history[..at].find_last_where(earlier => earlier.record == part) else 0
      @history[first..].filter(later => later.record == part).flat_map(later => later.references)
    })

    if parts.has(change.record) { return true }
  }

  false
}

// ## The worker's steps

// Asks for a page of the feed, or receives the one that was asked for.
fn World.continue_read(edit self) {
  if @feed_reply.take() is some(page) {
    expect @planner.receive(page, @now)
    return @memory.follow(page)
  }

  after = @planner.start_feed_read() else return
  var changes = List<Change>()
  for at in after..@history.size {
    if changes.size < 3 and not @acked.has(at + 1) {
      changes.push(Change { position: at + 1, record: @history[at].record })
    }
  }

  @feed_reply = FeedPage { changes, head: @history.size }
}

// Reads a page of the feed as it is now.
fn World.read_feed(edit self) {
  if @feed_reply is not none { @continue_read() }
  for _ in 0..2 { @continue_read() }
}

fn World.start_work(edit self, lane: Lane) {
  if lane is not :foreground and @is_background_stalled { return }
  for attempt in Attempt.all {
    if @planner.start_lookup(lane, attempt) is some(lookup) { @lookups.push(lookup) }
    batch = @planner.start_batch(lane, attempt) else continue
    expect batch.ids.all(id => @has_cause(id))
    for id in batch.ids { @started.push((lane, id)) }
    @builds.push(Build { batch })
  }
}

fn World.answer_lookup(edit self, is_failure: Bool) {
  if @lookups.is_empty() { return }
  (changed, lookup) = @lookups.remove(@rng.below(@lookups.size))
  rest = @all_records().sorted_by(record => record.id[..]).filter(record => {
    record.id > (lookup.cursor else "") and @references_at(@revision(record)).has(lookup.target)
  })

  page = Page {
    referrers: rest.first_items(2),
    next: if rest.size > 2 { rest[1].id } else { none },
  }

  @planner.finish_lookup(changed, if is_failure { none } else { page }, @now)
}

// Gets a part from the memory or the shop, or takes one more step of a read that may be remembered.
fn World.continue_fetch(edit self, edit build: Build, record: Key, is_failure: Bool) {
  if build.call.take() is some(call) {
    if is_failure { return @memory.finish_read(call.id, none) }
    revision = call.revision else {
      build.call = Call { ..call, revision: @revision(record) }
      return
    }

    @memory.finish_read(call.id, @part_at(revision))
    build.reads[record] = revision
    if not @exists_at(revision) {
      @last_absent[record] = max(revision, @last_absent.get(record) else 0)
    }
  } else if @memory.recall(record, build.batch.version) is some(part) {
    build.reads[record] = match part {
      :found(found) => json.try_decode<Int>(found.contents.text()) else panic("it's a revision")
      :absent => @last_absent[record]
    }

    expect build.reads[record] >= @revision_as_of(record, build.batch.version)
  } else if @memory.start_read(record) is some(id) {
    build.call = Call { id }
  } else {
    build.reads[record] = @revision(record)
  }
}

// Goes on with the next part of a batch, or submits the batch if it has them all.
fn World.continue_build(edit self, is_failure: Bool) {
  if @builds.is_empty() { return }
  var build = @builds.remove(@rng.below(@builds.size)), writes = List<Write>()
  for id in copy build.batch.ids {
    parts = reachable(product(id), part => @references_at(build.reads.get(part) else 0))
    if parts.first_where(part => not build.reads.has(part)) is some(unread) {
      @continue_fetch(edit build, unread, is_failure)
      return @builds.push(build)
    }

    contents = Map.of(parts, part => (part, build.reads[part]))
    fetched = Map.of(build.reads.keys(), part => (part, @part_at(build.reads[part])))
    update = entries.assemble(id, fetched) else panic("all of its parts were read")
    writes.push(Write { id, version: build.batch.version, contents, update })
  }

  var confirmed = Set<Text>()
  for write in writes {
    if is_failure and @rng.below(2) == 0 {
      @late_writes.push(write)
    } else {
      @apply(write)
      if @index[write.id].version == write.version { confirmed.add(write.id) }
    }
  }

  kinds: [Setback; 4] = [:unread, :rejected, :busy, :lost_call(writes.size, :timed_out)]
  setbacks = Map.of(writes, write => (copy write.id, kinds[@history.size % kinds.size]))
  @planner.finish_batch(build.batch, confirmed, @now, setbacks)
}

fn World.acknowledge(edit self) {
  @due.append(@planner.take_due())
  for _ in 0..min(3, @due.size) {
    position = @due.remove(0)
    @check_is_current(position, @products)
    expect @acked.add(position)
  }
}

fn World.products_page(self, listing: Listing) -> ProductPage {
  rest = @products
    .filter(entry => entry.id > (listing.cursor else "") and @exists_at(@revision(entry)))
    .map(entry => copy entry.id)
    .sorted()
  ProductPage { products: rest.first_items(2), next: if rest.size > 2 { rest[1] } else { none } }
}

// Asks for a page of products, or receives the one that was asked for.
fn World.continue_fill(edit self, is_failure: Bool) {
  var run = @fill.take() else return
  if run.reply.take() is some(page) {
    if not is_failure {
      run.listed.extend(page.products)
      @planner.finish_listing(page)
    }
  } else if @planner.next_listing() is some(listing) {
    run.reply = @products_page(listing)
  }

  progress = @planner.fill_progress()
  if progress.is_complete and not run.is_reported {
    expect progress.done == run.listed.size
    @check_is_filled(run)
    run.is_reported = true
  }

  @fill = run
}

fn World.work(edit self, is_failure: Bool) {
  if @fill is not none and @rng.below(12) == 0 {
    @continue_fill(is_failure)
    if @rng.below(2) == 0 { @start_work(:fill) }
  } else {
    @take_step(@rng.below(12), is_failure)
  }
}

fn World.take_step(edit self, step: Int, is_failure: Bool) {
  match step {
    0 => @continue_read()
    1 => {
      @now = @now + 200ms
      @planner.tick(@now)
    }
    2 => @start_work(:foreground)
    3 => @start_work(if @rng.below(2) == 0 { :cascades } else { :imports })
    4 => @answer_lookup(is_failure)
    5 => @acknowledge()
    else => @continue_build(is_failure)
  }
}

fn World.work_until(edit self, is_done: fn(World) -> Bool) {
  for _ in 0..20_000 {
    if is_done(self) { break }
    @work(is_failure: false)
  }

  expect is_done(self)
}

fn World.settle(edit self) { @work_until(world => world.acked.size == world.history.size) }

fn World.crash(edit self) {
  @planner = Planner(policy)
  @memory = Memory(@max_remembered)
  @feed_reply = none
  @lookups.clear()
  @builds.clear()
  @due.clear()
  if @fill is not none { @fill = FillRun { start: @history.size } }
}

fn World.run_with_faults(edit self, steps: Size) {
  for _ in 0..steps {
    match @rng.below(200) {
      0 => @crash()
      1..=8 => @change_record(@pick(@all_records()))
      9..=11 => if not @late_writes.is_empty() {
        @apply(@late_writes.remove(@rng.below(@late_writes.size)))
      }
      12..=50 => @work(is_failure: true)
      else => @work(is_failure: false)
    }
  }
}

fn World.check_matches_shop(self, entry: Key) {
  parts = reachable(entry, part => @references_at(@revision(part)))
  expect @index[entry.id].contents == Map.of(parts, part => (part, @revision(part)))
  expect (@index[entry.id].update is :put(_)) == @exists_at(@revision(entry))
}

test "the rules hold in any order of changes, reads, failures and crashes" (seed: u64) {
  var world = World(seed, product_count: 5)
  world.run_with_faults(1500)

  // Once nothing fails, every change is acknowledged and every entry matches the shop.
  world.settle()
  while world.late_writes.pop() is some(write) { world.apply(write) }
  for entry in world.products.filter(entry => world.revision(entry) > 0) {
    world.check_matches_shop(entry)
  }
}

// Puts a product under any category, or a category under an earlier one, so that all of them stay
// under the first.
fn World.move(edit self, record: Key) {
  choices = @categories.find(record) else @categories.size
  references: List<Key> = if choices == 0 { [] } else { [@categories[@rng.below(choices)]] }
  @history.push(Edit { record, references })
}

// Moves the product, or one of the categories above it.
fn World.move_along_path(edit self) {
  path = reachable(@products[0], part => @references_at(@revision(part)))
  @move(@pick(path[..path.size - 1]))
}

test "a category's change waits for all of its entries, however they move" (seed: u64) {
  set_time_limit(120s)
  for round in 0..100 {
    var world = World(seed *% 100 +% u64(round), product_count: 1, category_count: 6)
    for record in world.categories + world.products { world.move(record) }
    world.settle()

    // A move's own change mends what the search missed, so here no rebuild ends until the moves
    // have. Each other kind of step runs at a pace of its own.
    steps = List.filled_by(6, step => List.filled(1 << world.rng.below(3), step)).join([])
    world.move(world.categories[0])
    for _ in 0..200 {
      if not world.lookups.is_empty() and world.rng.below(12) == 0 { world.move_along_path() }
      world.take_step(steps[world.rng.below(steps.size)], is_failure: false)
    }

    world.settle()
  }
}

// A drawn shop whose entries are all current.
fn settled_world(seed: u64, product_count: Size) -> World {
  var world = World(seed, product_count)
  for record in world.all_records() { world.change_record(record) }
  world.settle()
  world
}

test "any burst rebuilds the entries that it touches once each, and no others" (seed: u64) {
  var world = settled_world(seed, product_count: 10)
  for _ in 0..4 {
    world.started.clear()
    first = world.history.size

    // The changes come in clumps, with pauses that are too short to end the burst. A clump may not
    // fit in a page, so the last of them may be read after the burst has ended.
    for _ in 0..=world.rng.below(4) {
      for _ in 0..=world.rng.below(5) { world.change_record(world.pick(world.all_records())) }
      world.read_feed()
      world.now = world.now + 1ms * world.rng.below(100)
      world.planner.tick(world.now)
      world.start_work(:foreground)
    }

    world.settle()
    touched = world.products.filter(entry => {
      parts = reachable(entry, part => world.references_at(world.revision(part)))
      world.history[first..].any(change => parts.has(change.record))
    })

    expect world.started.map(((_, id)) => copy id).sorted()
      == touched.map(entry => copy entry.id).sorted()
  }
}

test "a small edit is acknowledged while any cascades are stalled in the background" (seed: u64) {
  var world = settled_world(seed, product_count: 16)
  niche = brand("niche")
  for entry in copy world.products[..policy.cascade_size] {
    world.history.push(Edit { record: entry, references: [niche, world.pick(world.categories)] })
  }

  world.settle()
  world.started.clear()

  // The edit may be read in the cascades' burst, and together they mustn't make an import.
  cascades = 2 + world.rng.below(4)
  world.planner = Planner(Policy { ..policy, import_size: cascades + 1 })
  for _ in 0..cascades { world.change_record(world.pick(brands + world.categories)) }
  for _ in 0..world.rng.below(150) { world.work(is_failure: false) }

  world.is_background_stalled = true
  world.change_record(if world.rng.below(2) == 0 { niche } else { world.pick(world.products) })
  world.work_until(now => now.acked.has(now.history.size))

  // Nor did it wait behind a cascade's entries in the foreground, beyond the first few of each.
  expect world.started.count(((lane, _)) => lane is :foreground)
    <= (cascades + 1) * policy.cascade_size

  world.is_background_stalled = false
  world.settle()
}

test "a small change is acknowledged while any import is stalled in the background" (seed: u64) {
  var world = settled_world(seed, product_count: 16)
  niche = each(brand("niche"), category("niche"))
  for entry in copy world.products[..policy.cascade_size] {
    world.history.push(Edit { record: entry, references: [niche, world.pick(world.categories)] })
  }

  world.settle()
  world.started.clear()

  // The import may have the later change's record, or its entries, and may be partly done.
  var imported = world.all_records() + [niche]
  world.rng.shuffle(edit imported)
  for record in imported[..policy.import_size + 1 + world.rng.below(10)] {
    world.history.push(Edit { record, references: world.references_at(world.revision(record)) })
  }

  for _ in imported { world.read_feed() }
  world.now = world.now + policy.timing.quiet_time
  world.planner.tick(world.now)
  for _ in 0..world.rng.below(150) { world.work(is_failure: false) }

  world.is_background_stalled = true
  small = if world.rng.below(2) == 0 { niche } else { world.pick(world.products) }
  world.history.push(Edit { record: small })
  world.work_until(now => now.acked.has(now.history.size))
  expect world.started.count(((lane, _)) => lane is :foreground) <= policy.cascade_size

  world.is_background_stalled = false
  world.settle()
}

// Starts a worker that fills an empty index, for a drawn shop whose changes are all acknowledged.
fn filling_world(seed: u64, product_count: Size) -> World {
  var world = settled_world(seed, product_count)
  world.index.clear()
  world.started.clear()
  world.fill = FillRun { start: world.history.size }
  world.crash()
  world
}

fn World.finish_fill(edit self) {
  @work_until(world => world.fill is some(run) and run.is_reported)
  @settle()
}

test "a complete fill lacks nothing, in any order of changes, failures and crashes" (seed: u64) {
  var world = filling_world(seed, product_count: 12)
  world.run_with_faults(world.rng.below(1500))
  world.finish_fill()
  while world.late_writes.pop() is some(write) { world.apply(write) }
  for entry in world.products {
    if world.index.has(entry.id) or world.exists_at(world.revision(entry)) {
      world.check_matches_shop(entry)
    }
  }
}

test "a fill writes each product once, and brings a backup's entries up to date" (seed: u64) {
  var world = settled_world(seed, product_count: 12)
  backup = world.index
  for _ in 0..8 { world.change_record(world.pick(world.all_records())) }
  world.settle()

  // A fill doesn't look for the entries of deleted products, so those are left out.
  products = world.products.filter(entry => world.exists_at(world.revision(entry)))
  world.index = Map.of(products, entry => (copy entry.id, copy backup[entry.id]))
  world.started.clear()
  world.fill = FillRun { start: world.history.size }
  world.crash()
  world.finish_fill()

  for entry in products { world.check_matches_shop(entry) }
  expect world.started.map(((_, id)) => copy id).sorted()
    == products.map(entry => copy entry.id).sorted()
}

test "a small change is acknowledged while any fill is stalled in the background" (seed: u64) {
  var world = filling_world(seed, product_count: 16)
  niche = each(brand("niche"), category("niche"))
  for entry in copy world.products[..policy.cascade_size] {
    world.history.push(Edit { record: entry, references: [niche] })
    world.acked.add(world.history.size)
  }

  for _ in 0..world.rng.below(300) { world.work(is_failure: false) }
  world.is_background_stalled = true
  small = if world.rng.below(2) == 0 { niche } else { world.pick(world.products) }
  world.history.push(Edit { record: small })
  world.work_until(now => now.acked.has(now.history.size))
  expect world.started.count(((lane, _)) => lane is :foreground) <= policy.cascade_size

  world.is_background_stalled = false
  world.finish_fill()
}
