# Notes

## Open questions
- Does either service count its limit afresh each second, rather than with a bucket that refills
  steadily? Then a large job still ends in time, but uses each second's allowance at its start, and
  an edit made meanwhile may take 10 s or more. Leaving room would need an option for the rate.
- Does a shop that never answers count as one that "refuses everything"? I took it that it doesn't.
  It can't be told from a few hung records without reading others, so it gets several times the
  reads that it used to.

## Rules that must always hold
With a next index, each of these holds for each index.

1. A change is acknowledged only when all of its entries are current in every index, whatever
   moves meanwhile. A category's entries include every product that has referred to it ever since
   the change, by whatever path, however often the path changed.
2. No change is lost. Once the services work, every entry comes to match the shop's records, even if
   it changed while it was being rebuilt, the index rejected it or the worker was killed. Every
   change is then acknowledged in the end, even if edits to products never stop.
3. An older version of an entry never replaces a newer one, or revives a deleted entry, even in a
   fill.
4. Only entries that refer to the changed record, directly or through others, are rebuilt, apart
   from a fill's. A fill of the next index writes nothing to the live one.
5. A burst of changes rebuilds each entry once.
6. A small edit doesn't wait for an earlier burst's import or large cascade, or for a fill.
7. Once a fill is reported complete, its index lacks nothing but changes that aren't yet
   acknowledged, whatever was created, edited, moved or deleted meanwhile. The report comes even if
   edits never stop, but never while a listed product isn't done.
8. Trouble with one index doesn't delay edits to the other. Only their acknowledgments wait.
9. The worker never remembers more than `--remember` records.
10. A fill of a quiet shop whose brands and categories all fit reads each of them only a few times,
    however many products it has.
11. An entry never counts as current because the index names a version above the one sent.
12. An entry that can be read and written is written in the end, whatever other entries keep
    failing. Those that are already being rejected add a minute at most to its wait.
13. Only the entries that need a record wait for its reads. While a few records' reads hang, other
    edits take 3 s at most.
14. Work that a bucket of tokens allows in 25 s takes 60 s at most, and edits stay quick meanwhile.
    Retries don't speed up for a service that refuses everything.
15. The log gets at most ten lines a second for each index. Where lines are left out, one of the
    next second's says how many.

## Other rules
- A category also waits for a change that was made between the end of its search and the start of a
  moved subcategory's, since a product may leave the subcategory in that time.
- An entry whose parts were read between two moves is current, since it shows nothing older than its
  version. If a product leaves a subcategory, and that leaves its parent, between the reads of the
  two, the entry lacks that parent until the product's change rebuilds it.
- The shop has the HTTP API in README.md, and the index speaks Elasticsearch's bulk protocol.
  Neither call carries a credential.
- Each feed has one worker. With two, the index still ends up right, but an entry could go back to
  older contents for a moment, and a category's change could be acknowledged early.
- An entry that the index never accepts keeps its changes unacknowledged. It's logged and retried
  for ever, apart from other work. If it makes whole calls fail as an outage would, the rest of its
  batch waits to be parted from it: some seconds, or three minutes if the calls are never answered.
  That takes longer if several entries do it.
- A conflict that names a version below the one sent is a rejection too, since by its own word the
  index lacks the change.
- A deleted brand or category is left out of its entries, along with the ancestors that only it led
  to. A cycle of categories is followed once.
- A change to any other kind of record is acknowledged at once, whatever its id. A page that gives
  a product, a brand or a category an id that isn't a string is logged and asked for again.
- Only `{"record":null}` deletes an entry. After a 404 or a malformed record, the entries that need
  that record are retried.
- An entry or a lookup that fails is retried after 250 ms, doubling up to 30 s, or quadrupling if
  a service is too busy. A new change to the entry ends its wait. If a service was too busy for it,
  or it shared a failed call, its wait starts again from 250 ms when some other retry has succeeded
  meanwhile.
- A task pauses for 600 ms after a failed bulk call, and for a share of that if the index was too
  busy for a share of its entries. A batch's reads pause for 150 ms after four 429s in a row, and
  the refused ones are tried again if the shop has answered another. After 750 ms of that, the
  entries that it hasn't begun become retries. `Retry-After` isn't read.
- When the shop refuses a read in the foreground with a 429, the background stops reading for
  400 ms, but never for more than half of the time.
- A bulk call that gets a 500, or a 4xx other than 401, 404, 408 or 429, is halved to find the entry
  at fault. The entries of a call that fails in any other way are retried apart from the rest. Their
  batches are halved after every third such failure, or at once if the call timed out. A 429 counts
  for a third as much while other retries succeed. The first calls after a long outage are small.
- A read is overdue after 750 ms. It goes on, but no longer counts toward `--fetches`, and the
  entries that don't need it are sent without those that do. So a shop that's slow for every record
  gets more reads at once, and the index smaller calls.
- While a brand or a category is being read and has had no answer for 750 ms, only retries ask for
  it. A first try at an entry that needs it fails at once, and isn't logged.
- A task starts its next lookup once the last has ended or is overdue.
- An edit waits 750 ms for each `--fetches` hung reads ahead of it. A batch stops making up for
  overdue reads at 50, and a task that has more than that starts no other batch.
- Retries have their own tasks in the foreground and the background, so they wait only for each
  other. A new change gives an entry a fresh start, unless it's background work that reaches an
  entry in the foreground, or an import that reaches one in a large cascade or a fill. An entry of a
  failed call stays a retry too, until the index has accepted or rejected it.
- A product that stops referring to a changed record before it's found isn't one of that change's
  entries. The change that moved it rebuilds it.
- A category's search counts as running from the last read of the feed before its first lookup, to
  the first read after its last. Categories that are created without end, each before the last one's
  search has ended, hold its acknowledgment for as long as that goes on.
- If a brand or category changes during its own cascade, one more cascade follows, for the entries
  that missed the change. After a restart, an unfinished cascade begins again.
- While four batches wait in a lane, its cascades add one entry for every two that it starts.
  Retries count toward neither that nor the limits at which the feed pauses, so while the index is
  down, stale entries gather in memory.
- Imports are worked through in order. One that takes longer than `--max-burst` to read is several
  bursts, and each is judged by its own size. A large cascade in an import's burst is a part of it.
- A large cascade starts in the foreground, so an edit may queue behind its first entries, up to
  `--cascade-size` of them. An edit to an entry that's being rebuilt waits for that one batch.
- A page of the feed that's out of order, or whose head has gone back, is logged and asked for
  again.
- Each index has its own tasks, and reads the feed and the records for itself. While one is behind,
  the positions of the changes that the other has finished gather in memory.
- A line about a failure of the second index begins with `next index: `. Only the text of the two
  addresses is compared, so two names for one index aren't noticed.
- Lines about the shop or a report count toward the live index's ten a second. An index also gets
  only 4,500 bytes a second, or one line if that's longer, so that a slow reader keeps up.
- A fill starts once the feed has answered, since its versions come from there. It gets every other
  batch of the background while an import or a large cascade is running.
- A change during a fill may rebuild an entry that the fill has just written, and vice versa.
- A product that's listed twice is written and counted once. One that's listed and then gone counts
  too. One that's created behind the list doesn't.
- A page of products is malformed if an id isn't a string, or if its `next` is the cursor that was
  sent. As with referrers, a page with no `next` is the last.
- A report that can't be written is logged, and the worker goes on. The last one is tried again
  every 5 seconds, unless its pipe is closed.
- The shop may skip positions. A skipped one looks like a change that someone else acknowledged, so
  the records that were remembered before it are read again.
- A remembered record is forgotten when its change is read from the feed, even before the burst has
  ended. It has no time limit, so an edit that's left out of the feed may go unseen until a restart.
- While the feed has only been read part of the way to its head, any record may have changed. A
  batch then only uses those that were read since the head reached its version.
- A read isn't remembered if its record's change is read from the feed meanwhile, or if another read
  that ends meanwhile gets a different answer.
