# Notes

## Rules that must always hold
With a next index, each of these holds for each index.

1. A change is acknowledged only when all of its entries are current in every index, whatever
   moves meanwhile. A category's entries include every product that has referred to it ever since
   the change, by whatever path, however often the path changed. An entry never counts as current
   because the index names a version above the one sent.
2. No change is lost. An entry that can be read and written comes to match the shop's records, even
   if it changed while it was being rebuilt, the index rejected it, the worker was killed or other
   entries keep failing. Those that are already being rejected add a minute at most to its wait.
   Once the services work, every change is acknowledged, even if edits to products never stop.
3. An older version of an entry never replaces a newer one, or revives a deleted entry, even in a
   fill.
4. Only entries that refer to the changed record, directly or through others, are rebuilt, apart
   from a fill's. A fill of the next index writes nothing to the live one.
5. A burst of changes rebuilds each entry once.
6. A small edit doesn't wait for an earlier burst's import or large cascade, or for a fill.
7. Once a fill is reported complete, its index lacks nothing but changes that aren't yet
   acknowledged, whatever was created, edited, moved or deleted meanwhile. The report comes even if
   edits never stop, but never while a listed product isn't done.
8. Trouble with one index doesn't delay edits to the other. Only their acknowledgments wait.
9. The worker never remembers more than `--remember` records. If a quiet shop's brands and
   categories all fit, a fill reads each of them only a few times, however many products it has.
10. Only the entries that need a record wait for its reads. While a few records' reads hang, other
    edits take 3 s at most.
11. Work that a bucket of tokens allows in 25 s takes 60 s at most, and edits stay quick meanwhile.
    Retries don't speed up for a service that refuses everything.
12. The log gets at most ten lines a second for each index. Where lines are left out, one of the
    next second's says how many.

## Other rules
These are the ones that SPEC.md and README.md don't give.

### Records and the feed
- Only `{"record":null}` deletes an entry. After a 404 or a malformed record, the entries that need
  that record are retried.
- A deleted brand or category is left out of its entries, along with the ancestors that only it led
  to. A cycle of categories is followed once.
- A change to any other kind of record is acknowledged at once, whatever its id.
- A malformed page is logged and asked for again. That's one of the feed that's out of order, one
  of products or referrers whose `next` is the cursor that was sent, or any that gives a product, a
  brand or a category an id that isn't a string.

### Moves
A *search* is the walk from a changed brand or category to the products that refer to it.
- A product that stops referring to a changed record before it's found isn't one of that change's
  entries. The change that moved it rebuilds it.
- A category's acknowledgment also waits for the entries of every change to a product or a category
  that was made during its search, even an unrelated or rejected one, or a whole import. The search
  counts as running from the last read of the feed before its first lookup, to the first read after
  its last. The rebuilding of the category's own entries doesn't wait.
- For each category among those changes, it waits in turn for all changes up to the end of that
  one's search, even those from before that search began. It does that once for each category. So
  it's only held without end by categories that keep being created, each before the last one's
  search has ended.
- An entry whose parts were read between two moves is current, since it shows nothing older than its
  version. If a product leaves a subcategory, and that leaves its parent, between the reads of the
  two, the entry lacks that parent until the product's change rebuilds it.
- With two workers on one feed, the index still ends up right, but an entry could go back to older
  contents for a moment, and a category's change could be acknowledged early.

### The order of work
- A large cascade starts in the foreground, so an edit may queue behind its first entries, up to
  `--cascade-size` of them. An edit to an entry that's being rebuilt waits for that one batch.
- If a brand or category changes during its own cascade, one more cascade follows, for the entries
  that missed the change. After a restart, an unfinished cascade begins again.
- While four batches wait in a lane, its cascades add one entry for every two that it starts.
  Retries count toward neither that nor the limits at which the feed pauses, so while the index is
  down, stale entries gather in memory.
- Imports are worked through in order. One that takes longer than `--max-burst` to read is several
  bursts, and each is judged by its own size. A large cascade in an import's burst is a part of it.
- While one index is behind, the positions of the changes that the other has finished gather in
  memory.

### Retries
- An entry or a lookup that fails is retried for ever, after 250 ms, doubling up to 30 s, or
  quadrupling if a service is too busy. If a service was too busy for it, or it shared a failed
  call, its wait starts again from 250 ms when some other retry has succeeded meanwhile.
- Retries have their own tasks in the foreground and the background, so they wait only for each
  other. A new change ends an entry's wait, and gives it a first try again. But it stays a retry if
  the change is background work that reaches it in the foreground, or an import that reaches it in
  a large cascade or a fill. So does an entry of a failed call, until the index has accepted or
  rejected it.
- A bulk call that gets a 500, or a 4xx other than 401, 404, 408 or 429, is halved at once to find
  the entry at fault. The entries of a call that fails in any other way are retried apart from the
  rest. Their batches are halved after every third such failure, or at once if the call timed out.
  A 429 counts for a third as much while other retries succeed.
- So if one entry makes whole calls fail as an outage would, the rest of its batch waits some
  seconds to be parted from it, or three minutes if the calls are never answered. That takes longer
  if several entries do it. The first calls after a long outage are small.

### Slow and busy services
- A read or a lookup is overdue after 750 ms. It goes on, but a task then starts its next lookup,
  and a read no longer counts toward `--fetches`. The entries that don't need it are sent without
  those that do, so a shop that's slow for every record means smaller calls to the index. A batch
  stops making up for overdue reads at 50, and a task that has more starts no other batch.
- While a brand or a category is being read and has had no answer for 750 ms, only retries ask for
  it. A first try at an entry that needs it fails at once, and isn't logged.
- A batch's reads pause for 150 ms after four 429s in a row, and those are tried again if the shop
  has answered another. After 750 ms of that, the entries whose products it hasn't read become
  retries. `Retry-After` isn't read.
- When a read in the foreground gets a 429, the background stops reading for 400 ms, but never for
  more than half of the time.
- A task pauses for 600 ms after a failed bulk call, and for a share of that if the index was too
  busy for a share of its entries.

### Fills
- A fill starts once the feed has answered, since its versions come from there. It gets every other
  batch of the background while an import or a large cascade is running.
- A change during a fill may rebuild an entry that the fill has just written, and vice versa.
- A product that's listed twice is written and counted once. One that's listed and then gone counts
  too. One that's created behind the list doesn't.
- A report that can't be written is logged, and the worker goes on. The last one is tried again
  every 5 seconds, unless its pipe is closed.

### Remembered records
- A remembered record is forgotten when its change is read from the feed, even before the burst has
  ended. A skipped position looks like a change that someone else acknowledged, so every record that
  was remembered before it is read again.
- While the feed has only been read part of the way to its head, any record may have changed. A
  batch then only uses those that were read since the head reached its version.
- A read isn't remembered if its record's change is read from the feed meanwhile, or if another read
  that ends meanwhile gets a different answer.

### The log
- An index gets only 4,500 bytes a second, or one line if that's longer, so that a slow reader keeps
  up. Lines about a fill's reports count as the live index's.
