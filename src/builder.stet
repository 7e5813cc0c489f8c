// Rebuilds one batch: fetches its parts, assembles its entries and submits them in one call.
import tasks
import ./agenda { Setback }
import ./entries { Part, Parts }
import ./index { Index, Write }
import ./memory { Memory }
import ./planner { Batch, Count }
import ./records { Key, Position }
import ./shop { Shop }

pub shared port Recall = Memory { follow, recall, start_read, finish_read }

pub data Builder { shop: Shop, index: Index, max_fetches: Count }

pub data Report {
  confirmed: Set<Text> = Set(),          // the entries that are current in the index
  setbacks: Map<Text, Setback> = Map(),  // why the others that were sent aren't
  is_index_busy: Bool = false,           // The index is down, or had no room for any of them.
}

type Fetch = fetched(Part) | failed(reason: Text)

// Each part is as new as the batch's version, whether it's remembered or read.
pub fn Builder.rebuild(self, batch: Batch) -> Report {
  // An entry is only confirmed if the index called it current, when it was sent at this version.
  claim before Index.submit(_, version, _) { version == batch.version }
  claim every id in result.confirmed {
    any Index.submit(_, _, sent) returned replies {
      any i in 0..min(sent.size, replies.size) { sent[i].id == id and replies[i] is :current }
    }
  }

  parts = @fetch_parts(batch)
  writes = batch.ids.filter_map(id => Write { id, update: try entries.assemble(id, parts) })
  if writes.is_empty() { return Report {} }

  verdicts = @index.submit(batch.version, writes) catch e {
    @index.log("can't submit {writes.size.with_noun("entry", "entries")}: {e}")
    lost = Setback.lost_call(writes.size, index.has_timed_out(e))
    return Report { setbacks: Map.of(writes, write => (copy write.id, lost)), is_index_busy: true }
  }

  var confirmed = Set<Text>(), setbacks = Map<Text, Setback>()
  for at, verdict in verdicts {
    match verdict {
      :current => confirmed.add(writes[at].id)
      :busy => setbacks[writes[at].id] = :busy
      :rejected(reason) => {
        @index.log("the index rejected {writes[at].id}: {reason}")
        setbacks[writes[at].id] = :rejected
      }
    }
  }

  busy = verdicts.count(verdict => verdict is :busy)
  if busy > 0 {
    @index.log("the index was too busy for {busy} of {writes.size} entries")
  }

  Report { confirmed, setbacks, is_index_busy: busy == writes.size }
}

// Fetches the products, then the records that those refer to, and so on, each of them once.
fn Builder.fetch_parts(self, batch: Batch) -> Parts {
  claim before Builder.fetch(_, _, version) { version == batch.version }

  var parts: Parts = Map(), failures = List<(Key, Text)>()
  var wanted = Set.of(batch.ids.map(id => records.product(id))), done = 0
  while done < wanted.size {
    keys = List.filled_by(wanted.size - done, at => copy wanted.key_at(done + at))
    done = wanted.size
    fetches = tasks.map(keys, max_tasks: @max_fetches, key => @fetch(key, batch.version))
    for at, fetch in take fetches {
      match take fetch {
        :fetched(part) => {
          if part is :found(record) { wanted.extend(record.references) }
          parts[keys[at]] = part
        }
        :failed(reason) => failures.push((keys[at], reason))
      }
    }
  }

  if failures.first() is some((key, reason)) {
    Log.line("can't fetch {key.kind} {key.id}, and {failures.size - 1} more: {reason}")
  }

  parts
}

fn Builder.fetch(self, key: Key, version: Position) -> Fetch {
  // A part is the shop's answer for this record, or is recalled for this version.
  claim if result is :fetched(given) {
    (last Shop.fetch(_, asked) returned sent and asked == key and sent == given)
      or (last Recall.recall(asked, wanted) returned known
        and asked == key
        and wanted == version
        and known == given)
  }

  // The memory hears of a read before it begins, and is only given the shop's answer to it.
  claim before Shop.fetch(_, asked) { Recall.start_read(asked) returned _ }
  claim before Recall.finish_read(finished, answer) {
    (last Recall.start_read returned started and started == finished)
      and (answer is none or (last Shop.fetch returned sent and answer == sent))
  }

  if Recall.recall(key, version) is some(part) { return :fetched(part) }

  read = Recall.start_read(key)
  fetch = Fetch.fetched(@shop.fetch(key)) catch e { :failed("{e}") }
  if read is some(id) {
    Recall.finish_read(id, if fetch is :fetched(part) { part } else { none })
  }

  fetch
}
