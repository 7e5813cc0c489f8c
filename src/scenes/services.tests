// A fake shop and two fake indexes for the scenes. They're one value, so that the
// rules about what the worker may send can be checked at every call.
//
// An entry is named by its id in the live index, and like "next/kettle" in the next one.
import json { Json }
import rate_limit { Bucket, BucketLimit }
import server/scenarios { FakeResponse, PeerRequest, Peers }

// A record is named like "brand/acme". Its `revision` is the position of its last change.
pub data Row is Json {
  name: Text,
  revision: Int = 0,
  brand: Text? = none,
  categories: List<Text> = [],
  parent: Text? = none,
}

data Document is Json { product: Row, brand: Row?, categories: List<Row> }
data Stored { version: Int, parts: List<Row> }  // A deleted entry has no parts.
data Write { action: Text, id: Text, stored: Stored }

// What a service does wrong about one record. The first four are an index's, about a product's
// entry, and the rest are the shop's.
pub type Fault =
  | entry_status(Int)       // The entry gets this status, in a bulk call that works.
  | conflict(version: Int)  // The entry gets a conflict that names this version.
  | call_status(Int)        // Any bulk call that has the entry gets this status. 0 hangs up.
  | hung_call               // Any bulk call that has the entry is never answered.
  | read_status(Int)        // This status is sent in place of the record or its referrers.
  | slow_read(Duration)     // The record takes this long to arrive, once it has been read.
  | hung_read               // No call about the record is answered.

// A bucket of tokens, which is full at first.
pub type Limit { refill: BucketLimit, bucket: Bucket }

pub fn Limit.new(per_second: Int, burst: Int) -> Limit {
  refill = BucketLimit { n: per_second, per: 1s, burst }
  Limit { refill, bucket: Bucket.full(refill, Clock.monotonic()) }
}

fn admits(edit limit: Limit?) -> Bool {
  edit given = limit else return true
  given.bucket.try_take(given.refill, Clock.monotonic()) is :allowed
}

pub shared type Services {
  rows: Map<Text, Row> = Map(),
  feed: List<Text> = [],  // The change at position p is to feed[p - 1].
  read_to: Int = 0,       // where the worker last asked to read on from
  pub acked: Set<Int> = Set(),
  index: Map<Text, Stored> = Map(),
  pub has_next_index: Bool = false,  // An acknowledgment has to wait for that one too.

  pub submitted: List<Text> = [],             // the id of each write that the index was sent
  pub reads: Map<Text, Int> = Map(),          // how often the shop was asked for each record
  pub listed: List<Text> = [],                // each record whose referrers the shop was asked for
  pub pages_listed: Int = 0,                  // how often it was asked for a page of products
  pub canned_pages: List<FakeResponse> = [],  // its next answers to that, from last to first

  faults: Map<Text, Fault> = Map(),  // by the name that `set_fault` was given

  pub fetch_ms: Int = 0,           // how long the shop takes to send a record, once it has read it
  pub lookup_ms: Int = 0,          // the same for a page of referrers
  pub feed_ms: Int = 0,            // the same for just the next page of the feed
  pub shop_limit: Limit? = none,   // on its calls, of every kind
  pub entry_limit: Limit? = none,  // on the index's entries, each of which may get a 429
  pub call_limit: Limit? = none,   // on the index's calls
  pub loses_reply: Bool = false,   // The index does its next call's work, and then hangs up.
}

pub fn Services.new() -> Services { Services {} }

// ## What the tests do

// Adds a record without a change in the feed.
pub fn Services.seed(edit self, take row: Row) { @rows[row.name] = row }

// Saves a record, and returns the position of the change.
pub fn Services.save(edit self, take row: Row) -> Int {
  @feed.push(row.name)
  @rows[row.name] = Row { ..row, revision: @feed.size }
  @feed.size
}

pub fn Services.touch(edit self, name: Str) -> Int { @save(copy @rows[name]) }

pub fn Services.delete(edit self, name: Str) -> Int {
  @rows.swap_remove(name)
  @feed.push(name)
  @feed.size
}

// For the next index, the record's name has a prefix, as in "next/product/kettle".
pub fn Services.set_fault(edit self, name: Str, fault: Fault?) {
  if fault is some(given) { @faults[name] = given } else { @faults.swap_remove(name) }
}

pub fn Services.clear_faults(edit self) { @faults.clear() }

pub fn Services.is_settled(self) -> Bool { @acked.size == @feed.size }

pub fn Services.written_entries(self) -> Size { @index.size }

pub fn Services.has_sent_feed(self) -> Bool { @read_to == @feed.size }

// The names of the records in an entry, after checking that it shows their latest changes.
pub fn Services.current_parts(self, entry: Str) -> List<Text> {
  expect @index[entry].parts == @parts_of(product_of(entry))
  @index[entry].parts.map(row => copy row.name)
}

// Gives an index an entry from an earlier run, with the parts that the shop has now.
pub fn Services.seed_entry(edit self, entry: Str, version: Int) {
  @index[entry] = Stored { version, parts: @parts_of(product_of(entry)) }
}

// Checks that an index has each of the shop's products as it is now, and no others.
pub fn Services.expect_full(self, prefix: Str) {
  for name, _ in @rows {
    if name.strip_prefix("product/") is some(id) { _ = @current_parts(prefix + id) }
  }

  for entry, _ in @index {
    if entry.starts_with("next/") == (prefix == "next/") { _ = @current_parts(entry) }
  }
}

fn product_of(entry: Str) -> Text { "product/{entry.trim_prefix("next/")}" }

// ## The shop

fn Row.references(self) -> List<Text> {
  var names = List<Text>()
  if @brand is some(id) { names.push("brand/{id}") }
  for id in @categories { names.push("category/{id}") }
  if @parent is some(id) { names.push("category/{id}") }
  names
}

// This record and all that it refers to, directly or through others, even those that are deleted.
fn Services.names_reached(self, name: Str) -> List<Text> {
  var names: List<Text> = [name], done = 0
  while done < names.size {
    for next in @rows.get(names[done])?.references() else [] { names.push_unique(next) }
    done += 1
  }

  names
}

fn Services.parts_of(self, name: Str) -> List<Row> {
  @names_reached(name).filter_map(found => copy @rows.get(found))
}

fn describe(name: Str) -> json.Writer {
  (kind, id) = name.cut('/')
  json.object().put("kind", kind).put("id", id)
}

fn Services.changes(edit self, after: Int) -> Text {
  @read_to = after
  var changes = List<Text>()
  for at, name in @feed {
    if at >= after and not @acked.has(at + 1) {
      changes.push(describe(name).put("position", at + 1).finish())
    }
  }

  json.object().put("head", @feed.size).raw_list("changes", changes.first_items(20)).finish()
}

fn Services.referrers(self, target: Str, after: Str) -> Text {
  names =
    @rows.keys().filter(name => name > after and @rows[name].references().has(target)).sorted()
  json.object()
    .raw_list("referrers", names.first_items(20).map(name => describe(name).finish()))
    .opt_text("next", if names.size > 20 { names[19] } else { none })
    .finish()
}

fn Services.products(self, after: Str) -> Text {
  ids = @rows.keys()
    .filter_map(name => copy name.strip_prefix("product/"))
    .filter(id => id > after)
    .sorted()
  json.object()
    .put("products", copy ids.first_items(20))
    .opt_text("next", if ids.size > 20 { ids[19] } else { none })
    .finish()
}

// A change is only acknowledged once its entries show it, or have lost the record if it's deleted.
// Those that have had a later change may only just have come to refer to it, so they're let off.
fn Services.expect_shown(self, position: Int, prefix: Str) {
  changed = @feed[position - 1]
  if changed.strip_prefix("product/") is some(id) { expect @index[prefix + id].version >= position }
  for name, _ in @rows {
    id = name.strip_prefix("product/") else continue
    names = @names_reached(name)
    if names.has(changed) and not names.any(part => @feed[position..].has(part)) {
      expect @index[prefix + id].parts.first_where(row => row.name == changed) == @rows.get(changed)
    }
  }
}

fn Services.acknowledge(edit self, position: Int) {
  @expect_shown(position, "")
  if @has_next_index { @expect_shown(position, "next/") }
  @acked.add(position)
}

// ## The index

fn Services.fault_of(self, entry: Str) -> Fault? {
  prefix = if entry.starts_with("next/") { "next/" } else { "" }
  try @faults.get(prefix + product_of(entry))
}

// The answer to a whole bulk call, if one of its entries makes it fail.
fn Services.call_failure(self, prefix: Str, writes: [Write]) -> FakeResponse? {
  faults = writes.filter_map(write => @fault_of(prefix + write.id))
  if faults.has(:hung_call) { return no_answer() }
  for fault in faults {
    if fault is :call_status(status) { return FakeResponse { status } }
  }

  none
}

// Returns the status for one write.
fn Services.store(edit self, id: Str, take write: Stored) -> Int {
  @submitted.push(id)
  if @fault_of(id) is some(:entry_status(status)) { return status }
  if @fault_of(id) is some(:conflict(_)) { return 409 }
  if not admits(edit @entry_limit) { return 429 }
  if @index.get(id) is some(stored) {
    if stored.version >= write.version { return 409 }

    // No part goes back to an older state, and a deleted entry only returns if its product has.
    for row in write.parts {
      expect stored.parts.all(had => had.name != row.name or had.revision <= row.revision)
    }

    if stored.parts.is_empty() and not write.parts.is_empty() { expect @rows.has(product_of(id)) }
  }

  @index[id] = write
  200
}

fn parse_bulk(body: Str) -> List<Write> fails json.Error {
  var lines = Deque.of(body.lines()), writes = List<Write>()
  while lines.pop_front() is some(line) {
    header = json.parse(line)
    action = if header.at("delete").has_value() { "delete" } else { "index" }
    id = header.at(action).at("_id").text()
    expect header.at(action).at("version_type").text() == "external"

    var parts = List<Row>()
    if action == "index" {
      document = json.decode<Document>(lines.pop_front() else panic("a document follows"))
      parts.push(document.product)
      if document.brand is some(brand) { parts.push(brand) }
      parts.extend(document.categories)
    }

    version = header.at(action).at("version").int()
    writes.push(Write { action, id, stored: Stored { version, parts } })
  }

  writes
}

fn Services.bulk(edit self, prefix: Str, writes: [Write]) -> Text {
  var items = List<Text>()
  for write in writes {
    Write { action, id, stored } = write
    entry = prefix + id
    status = @store(entry, stored)
    var outcome = json.object().put("_id", id).put("status", status)
    if status == 409 {
      current = if @fault_of(entry) is some(:conflict(named)) {
        named
      } else {
        @index[entry].version
      }

      reason = "[{id}]: version conflict, current version [{current}] "
        + "is higher or equal to the one provided [{stored.version}]"
      outcome = outcome.object("error", json.object().put("reason", reason))
    }

    items.push(json.object().object(action, outcome).finish())
  }

  json.object().raw_list("items", items).finish()
}

// The worker has given up on the call long before this comes.
fn no_answer() -> FakeResponse { FakeResponse { status: 504, delay_ms: 60_000 } }

pub Services is Peers {
  fn respond(edit self, request: PeerRequest) -> FakeResponse {
    name = "{request.query.get("kind") else ""}/{request.query.get("id") else ""}"
    after = request.query.get("after") else ""
    edit limit = if request.peer == "shop" { @shop_limit } else { @call_limit }
    if not admits(edit limit) { return FakeResponse { status: 429 } }
    fault = copy @faults.get(name)
    if fault is some(:hung_read) { return no_answer() }

    match request.route {
      ["GET", "changes"] => FakeResponse {
        body: @changes(after.to_int() else panic("a position")),
        delay_ms: replace(edit @feed_ms, 0),
      }
      ["GET", "products"] => {
        @pages_listed += 1
        @canned_pages.pop() else FakeResponse { body: @products(after) }
      }
      ["GET", "referrers"] => {
        @listed.push(name)
        if fault is some(:read_status(status)) { return FakeResponse { status } }
        FakeResponse { body: @referrers(name, after), delay_ms: @lookup_ms }
      }
      ["GET", "record"] => {
        @reads.increment(name)
        if fault is some(:read_status(status)) { return FakeResponse { status } }
        FakeResponse {
          body: json.object().put("record", copy @rows.get(name)).finish(),
          delay_ms: if fault is some(:slow_read(delay)) { delay.ms() } else { @fetch_ms },
        }
      }
      ["POST", "acks"] => {
        for at in 0..request.int_at("positions.size") {
          @acknowledge(request.int_at("positions.{at}"))
        }

        FakeResponse { status: 204 }
      }
      ["POST", "_bulk"] => {
        prefix = if request.peer == "next" { "next/" } else { "" }
        writes = parse_bulk(request.body) catch e { panic("the bulk call is malformed") }
        if @call_failure(prefix, writes) is some(failure) { return failure }
        FakeResponse {
          status: if replace(edit @loses_reply, false) { 0 } else { 200 },
          body: @bulk(prefix, writes),
        }
      }
      else => FakeResponse { status: 404 }
    }
  }
}
