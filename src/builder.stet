// The calls that rebuild entries: it fetches their parts, and submits those that are ready.
import error
import ./drafts { Fetch, Ready }
import ./index { Index }
import ./journal
import ./memory { Memory }
import ./pacing { Stalls }
import ./records { Key, Position }
import ./retries { Attempt, Setback }
import ./shop { Shop }

pub shared port Recall = Memory { follow, recall, start_read, finish_read }
pub shared port Stalled = Stalls { has, start_read, finish_read }

pub data Builder { shop: Shop, index: Index }

// Logs one of the index's failures.
fn Builder.log(self, failure: LogLine) { journal.write(failure, @index.role) }

pub data Report {
  confirmed: Set<Text> = Set(),          // the entries that are current in the index
  setbacks: Map<Text, Setback> = Map(),  // why the others aren't, unless a read failed
  pause: Duration = 0s,                  // how long to leave the index alone
}

pub fn Builder.submit(self, ready: Ready) -> Report {
  // An entry is only confirmed if the index called it current, when it was sent at this version.
  claim before Index.submit(_, version, _) { version == ready.batch.version }
  claim every id in result.confirmed {
    any Index.submit(_, _, sent) returned replies {
      any i in 0..min(sent.size, replies.size) { sent[i].id == id and replies[i] is :current }
    }
  }

  Ready { batch, writes, crowded_out, failures } = ready
  if failures.first() is some((key, reason)) {
    journal.write("can't fetch {key.kind} {key.id}, and {failures.size - 1} more: {reason}")
  }

  var setbacks = Map.of(crowded_out, id => (copy id, Setback.busy))
  if writes.is_empty() { return Report { setbacks } }

  verdicts = @index.submit(batch.version, writes) catch e {
    @log("can't submit {writes.size.with_noun("entry", "entries")}: {e}")
    lost = Setback.lost_call(writes.size, index.loss_from(e))
    for write in writes { setbacks[write.id] = lost }
    return Report { setbacks, pause: pacing.index_pause(writes.size, writes.size) }
  }

  var confirmed = Set<Text>()
  for at, verdict in verdicts {
    match verdict {
      :current => confirmed.add(writes[at].id)
      :busy => setbacks[writes[at].id] = :busy
      :rejected(reason) => {
        @log("the index rejected {writes[at].id}: {reason}")
        setbacks[writes[at].id] = :rejected
      }
    }
  }

  busy = verdicts.count(verdict => verdict is :busy)
  if busy > 0 {
    @log("the index was too busy for {busy} of {writes.size} entries")
  }

  Report { confirmed, setbacks, pause: pacing.index_pause(busy, writes.size) }
}

// Each part is as new as `version`, whether it's remembered or read.
pub fn Builder.fetch(self, key: Key, version: Position, attempt: Attempt) -> Fetch {
  // A part is the shop's answer for this record, or is recalled for this version.
  claim if result is :fetched(given) {
    (last Shop.fetch(_, asked) returned sent and asked == key and sent == given)
      or (last Recall.recall(asked, wanted) returned known
        and asked == key
        and wanted == version
        and known == given)
  }

  // The memory hears of a read before it begins, and is only given the shop's answer to it.
  claim before Shop.fetch(_, asked) { Recall.start_read(asked) returned _ }
  claim before Recall.finish_read(finished, answer) {
    (last Recall.start_read returned started and started == finished)
      and (answer is none or (last Shop.fetch returned sent and answer == sent))
  }

  if Recall.recall(key, version) is some(part) { return :fetched(part) }

  // A retry always asks, so that a slow record is read in the end.
  if attempt is :first and Stalled.has(key, Clock.monotonic()) { return :skipped }

  read = Recall.start_read(key)
  Stalled.start_read(key, Clock.monotonic())
  fetch = Fetch.fetched(@shop.fetch(key)) catch e {
    if e is error.Error(failure) and pacing.is_throttled(failure) {
      :throttled("{e}")
    } else {
      :failed("{e}")
    }
  }

  Stalled.finish_read(key, fetch is :fetched(_), Clock.monotonic())
  if read is some(id) {
    Recall.finish_read(id, if fetch is :fetched(part) { part } else { none })
  }

  fetch
}
