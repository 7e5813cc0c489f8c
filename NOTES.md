# Notes

## Open questions
SPEC.md is a brief, so these were decided here. The owner may want them otherwise.

- **May a category wait for a change that was made between two searches?** It does. If a subcategory
  moves during the category's search, a product may move out of it before its own search starts. The
  acknowledgment would be early unless it waited for that change too.
- **Is an entry current if its parts were read between two moves?** It's taken to be, since it shows
  nothing older than its version. But if a product leaves a subcategory, and that leaves its parent,
  between the reads of the two, the entry lacks that parent until the product's change rebuilds it.
- **Should an import of products count as a cascade?** Today each one is an edit, so a later edit or
  a small cascade waits for all of them. The alternative is to move a large burst to the background,
  along with any edit that happens to be in it.
- **Which services?** It names none. The shop is taken to have a small HTTP API, and the index to
  speak Elasticsearch's bulk protocol. README.md gives both. Neither call carries a credential.
- **What if the index never accepts an entry?** Its changes are never acknowledged, since the entry
  isn't current. It's logged and retried for ever, apart from other work. If it makes whole calls
  fail as an outage would, the rest of its first batch may wait some minutes to be parted from it.
- **May several workers share a feed?** It's taken to be one at a time. With two, the index still
  ends up right, but an entry could go back to older contents for a moment.

## Rules that must always hold
1. A change is acknowledged only when all of its entries are current in the index, whatever
   moves meanwhile. A category's entries include every product that has referred to it ever since
   the change, by whatever path, however often the path changed.
2. No change is lost. Once the services work, every entry comes to match the shop's records, even if
   it changed while it was being rebuilt, the index rejected it or the worker was killed.
3. An older version of an entry never replaces a newer one, or revives a deleted entry.
4. Only entries that refer to the changed record, directly or through others, are rebuilt.
5. A burst of changes rebuilds each entry once.
6. A small edit doesn't wait for a large cascade.

## Other rules
- A deleted brand or category is left out of its entries, along with the ancestors that only it led
  to. A cycle of categories is followed once.
- A change to any other kind of record is acknowledged at once, whatever its id. A page that gives
  a product, a brand or a category an id that isn't a string is logged and asked for again.
- Only `{"record":null}` deletes an entry. After a 404 or a malformed record, the entries that need
  that record are retried.
- An entry or a lookup that fails is retried after 250 ms, doubling up to 30 s. A new change to the
  entry ends its wait.
- A bulk call that gets a 500, or a 4xx other than 401, 404, 408 or 429, is halved to find the entry
  at fault. If a retry's call fails in any other way, its task halves the size of its batches, and
  doubles it again as calls succeed.
- Each lane's retries have their own tasks, so they wait only for each other. A new change gives an
  entry a fresh start, unless it's a large cascade that reaches an entry in the foreground.
- A product that stops referring to a changed record before it's found isn't one of that change's
  entries. The change that moved it rebuilds it.
- If a brand or category changes during its own cascade, one more cascade follows, for the entries
  that missed the change. After a restart, an unfinished cascade begins again.
- The feed isn't read while 10,000 records wait for the foreground, so a larger burst is split. While
  four batches wait there, changes to products go ahead of new changes to brands and categories.
  Retries count toward neither limit, so while the index is down, stale entries gather in memory.
- A large cascade starts in the foreground, so an edit may queue behind its first entries, up to
  `--cascade-size` of them. An edit to an entry that's being rebuilt waits for that one batch.
- A page of the feed that's out of order, or whose head has gone back, is logged and asked for again.
