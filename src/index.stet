// The search index, which speaks Elasticsearch's bulk protocol. Every write has an external
// version, so the index itself refuses one that arrives after a later write or deletion.
import error
import json { Json }
import system
import web
import ./entries { Update }
import ./pacing
import ./records { Position }
import ./retries { Loss }

// Shoppers search the live index, while the next one is made ready to take its place.
pub type Role = live | next

pub type Index { api: web.Client, pub readonly role: Role }

// Each call is tried once. The worker decides when to try again.
pub fn at(url: Url, role: Role = :live) -> Index {
  Index { api: web.Client { site: web.site(url), timeout: 30s }, role }
}

pub data Write { id: Text, update: Update }

// `current` means that the index has the version that was sent, as far as it says.
pub type Verdict = current | busy | rejected(reason: Text)

data Target { id: Text, version: Position, version_type: Text = "external" }
Target is Json { id as "_id" }

data BulkReply is Json { items: List<BulkItem> }
data BulkItem is Json { index: Outcome?, delete: Outcome? }
data Outcome { id: Text, status: Int, result: Text?, error: json.RawJson? }
Outcome is Json { id as "_id" }
data Cause is Json { reason: Text }

fn bulk_body(version: Position, writes: [Write]) -> Text {
  var body = ""
  for write in writes {
    action = if write.update is :delete { "delete" } else { "index" }
    body.add(json.object().put(action, Target { id: write.id, version }).finish() + "\n")

    // The shop's JSON may span lines, but a document can't. JSON only has line breaks as spacing.
    if write.update is :put(document) {
      body.add(document.replace("\n", " ").replace("\r", " ") + "\n")
    }
  }

  body
}

// The version that a conflict says the index has. It's left as digits, so none is too large.
fn named_version(outcome: Outcome) -> Text? {
  text = try outcome.error?.text()
  reason = json.try_decode<Cause>(text)?.reason else copy text

  // The reason begins with the id, which could be any text.
  (_, after_id) = reason.cut_text("[{outcome.id}]: ")
  (_, rest) = (after_id else reason).cut_text("current version [")
  (digits, _) = (try rest).cut(']')
  if digits.is_empty() or not digits.bytes.all(byte => byte.is_digit()) { none } else { digits }
}

fn verdict(version: Position, update: Update, outcome: Outcome) -> Verdict {
  match outcome.status {
    200 | 201 => :current

    // The same version is an earlier try whose reply was lost. Another may not be from this feed.
    409 => if named_version(outcome) is some(named) and named.to_int() != version {
      :rejected("it has version {named}, and was sent {version}")
    } else {
      :current
    }
    404 if update is :delete and outcome.result == "not_found" => :current
    429 | 500..=599 => :busy
    else => :rejected("status {outcome.status}: {outcome.error?.text() else "no reason given"}")
  }
}

// One entry can make a whole call fail, by its size, its id or text that a firewall dislikes.
table may_blame_an_entry(status: Int) -> Bool {
  401 or 404 or 408 or 429 => false  // These are about the caller, the address or the load.
  400..=500                => true
  else                     => false
}

pub fn loss_from(failure: error.Error) -> Loss {
  if pacing.is_throttled(failure) { return :throttled }

  // A gateway's 504 is an answer, and may come at once.
  has_status = failure.code.to_int() is not none
  if failure.cause is :timed_out and not has_status { :timed_out } else { :failed }
}

// Returns a verdict for each write, in order.
pub fn Index.submit(self, version: Position, writes: [Write]) -> List<Verdict> {
  claim before Index.submit(_, retried, _) { retried == version }

  body = bulk_body(version, writes)
  call = web.Request {
    method: "POST",
    body: :bytes("application/x-ndjson", body),
    effect: :repeatable,
    max_body: system.no_limit,
  }

  response = @api.request("/_bulk", call) catch e {
    status = e.code.to_int() else fail e
    if not may_blame_an_entry(status) { fail e }

    // Halving the call finds that entry, and gets the others through.
    if writes.size <= 1 {
      alone: Verdict = if status >= 500 { :busy } else { :rejected("status {status}") }
      return List.filled(writes.size, alone)
    }

    middle = writes.size / 2
    return @submit(version, writes[..middle]) + @submit(version, writes[middle..])
  }

  read_verdicts(version, writes, response.parse_json<BulkReply>())
}

// Whether the item says that this very write was stored, had nothing to delete, or met a conflict
// that names no other version.
spec fn is_accepted(version: Position, write: Write, item: BulkItem) -> Bool {
  is_deletion = write.update is :delete
  outcome = (if is_deletion { item.delete } else { item.index }) else return false
  outcome.id == write.id
    and (outcome.status is 200 | 201
      or (outcome.status == 409
        and if named_version(outcome) is some(named) { named.to_int() == version } else { true })
      or (is_deletion and outcome.status == 404 and outcome.result == "not_found"))
}

fn read_verdicts(version: Position, writes: [Write], reply: BulkReply) -> List<Verdict> {
  claim if succeeds {
    result.size == writes.size and reply.items.size == writes.size and every at, write in writes {
      (result[at] is :current) == is_accepted(version, write, reply.items[at])
    }
  }

  error.check(reply.items.size == writes.size, "the index didn't answer for each entry")
  List.filled_by(writes.size, at => {
    write = writes[at]
    outcome = if write.update is :delete { reply.items[at].delete } else { reply.items[at].index }
    if outcome is some(found) and found.id == write.id {
      return verdict(version, write.update, found)
    }

    fail error.other("the index answered for the wrong entry")
  })
}
