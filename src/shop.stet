// The shop's API: its feed of changes, its records, which records refer to which, and its list of
// products. README.md gives the calls. Ids go in the query, where any text arrives as itself.
import error
import json { Json }
import system
import web
import ./entries { Part }
import ./fill { Listing, ProductPage }
import ./planner { Change, FeedPage }
import ./records { Key, Kind, Position }
import ./traces { Lookup, Page }

const page_size = 500

pub type Shop { api: web.Client }

// Each call is tried once. The worker decides when to try again.
pub fn at(url: Url) -> Shop {
  Shop { api: web.Client { site: web.site(url), timeout: 10s } }
}

data FeedReply is Json { head: Position, changes: List<FeedItem> }
data FeedItem is Json { position: Position, kind: Text, id: json.RawJson? }
data ReferrersReply is Json { referrers: List<Referrer>, next: Text? }
data Referrer is Json { kind: Text, id: json.RawJson? }
data ProductsReply is Json { products: List<Text>, next: Text? }
data RecordReply is Json { record: json.RawJson }
data Acks is Json { positions: List<Position> }

// Returns none for a kind of record that entries aren't made from, such as an order, whatever its
// id.
fn known_key(kind_name: Str, raw_id: json.RawJson?) -> Key? {
  kind = try Kind.from_name(kind_name)
  if raw_id is some(raw) and json.try_decode<Text>(raw.text()) is some(id) {
    return Key { kind, id }
  }

  fail error.other("a {kind.name}'s id isn't a string")
}

fn Shop.get<T: Json + Owned>(self, path: Url) -> T {
  @api.request(path, web.Request { max_body: system.no_limit }).parse_json<T>()
}

// Returns the first changes after this position that haven't been acknowledged.
pub fn Shop.changes_after(self, position: Position) -> FeedPage {
  reply = @get<FeedReply>("/changes?after={position}&limit={page_size}")
  changes = reply.changes.map(item => {
    Change { position: item.position, record: known_key(item.kind, item.id) }
  })

  FeedPage { changes, head: reply.head }
}

fn page_path(first: Url, cursor: Text?) -> Url {
  if cursor is some(after) { "{first}&after={after}" } else { first }
}

// A shop that ignored the cursor would otherwise be asked for the same page without a pause.
fn check_moves_on(cursor: Text?, next: Text?) {
  error.check(next is none or next != cursor, "the shop sent the same page again")
}

pub fn Shop.referrers(self, lookup: Lookup) -> Page {
  first: Url = "/referrers?kind={lookup.target.kind.name}&id={lookup.target.id}&limit={page_size}"
  reply = @get<ReferrersReply>(page_path(first, lookup.cursor))
  check_moves_on(lookup.cursor, reply.next)
  Page {
    referrers: reply.referrers.filter_map(each => known_key(each.kind, each.id)),
    next: reply.next,
  }
}

pub fn Shop.products(self, listing: Listing) -> ProductPage {
  reply = @get<ProductsReply>(page_path("/products?limit={page_size}", listing.cursor))
  check_moves_on(listing.cursor, reply.next)
  ProductPage { products: reply.products, next: reply.next }
}

// Only an explicit null means that there's no such record. A 404 is a failure, or a wrong address
// or a confused proxy would empty the index.
pub fn Shop.fetch(self, key: Key) -> Part {
  reply = @get<RecordReply>("/record?kind={key.kind.name}&id={key.id}")
  if reply.record.text() == "null" {
    :absent
  } else {
    :found(records.parse(key.kind, reply.record))
  }
}

pub fn Shop.acknowledge(self, positions: [Position]) {
  _ = @api.post("/acks", :json(json.encode(Acks { positions })), effect: :repeatable)
}
