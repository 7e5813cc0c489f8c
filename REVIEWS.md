# Reviews

Bugs 1 to 3 and gaps 1 and 9 have since been fixed. The other findings stand.

## 2027-01-07, at 943025c
I ran the built program against a fake shop and fake indexes, with the default options unless it
says otherwise. I found two bugs. In both, good work waits for bad, and in neither is anything lost
or acknowledged early.

### Bug 1: good entries are never written while two unrelated ones keep failing
**Input.** The index rejects the product `r0` with an item status of 400, as for a mapping error.
Any bulk call that includes the product `poison` gets a 502. Everything else works.
1. Edit `r0`, and wait 10 s.
2. In one burst, edit `poison` and then nine good products, `g0` to `g8`.

**Right answer.** All nine are written and acknowledged. NOTES.md says that an entry which is never
accepted is retried "apart from other work", and that the rest of its batch "may wait some minutes
to be parted from it". Without step 1, that takes 32 s.

**What it did.** After 15 minutes, `g7` was still unwritten and unacknowledged, and the calls had
settled into a cycle: `poison` and `g7` together every 30 s, and `r0` alone in between. More
rejected entries strand more good ones:

| Rejected in step 1 | Wait | Good edits | A call with `poison` | Good edits left unwritten |
|-:|-:|-:|-|-|
| 0 | 10 s | 99 | gets a 502 | none after 212 s |
| 1 | 10 s or 45 s | 99 | gets a 502 | 1 after 15 minutes |
| 50 | 10 s | 99 | gets a 502 | 49 after 15 minutes |
| 0 | | 99 | is never answered | none after 603 s |
| 50 | 45 s | 99 | is never answered | all 99 after 15 minutes |

### Bug 2: one record whose reads hang holds up unrelated edits, and makes a fill take minutes
**Input.** A shop has 5,000 products, and product n has the brand n mod 20. Reads of brand 7 are
never answered. Every other call is answered at once.
- (a) Run `--fill`.
- (b) Or, without a fill, edit one product each second for a minute, each time a different one. They
  alternate between those of brand 7 and those of brand 0.

**Right answer.** Only brand 7's products wait. The fill's ticket says that failed entries "don't
hold up the others", and README.md said at this commit that "work which keeps failing doesn't hold
up the rest".

**What it did.** (a) The other 4,750 entries took 250 s. If brand 7's reads get a 500 instead, they
take under a second. (b) Of the 30 edits to brand 0's products, 27 took from 11 to 17 s to be
acknowledged. An edit usually takes 0.4 s.

### Gaps for the owner to decide
Each of these is deliberate, or needs a service to break README.md's terms. I saw each one.
1. **An index whose versions are ahead of the feed drops changes in silence.** With an entry at
   version 7, change 1 to its product was acknowledged, nothing was written and nothing was logged.
   That would happen with an index that another tool filled. It also happened when the shop's feed
   was restored from head 5 to 2: the worker logged that until it was restarted, and then
   acknowledged a deletion and left the entry. Should it warn of a version above the feed's head?
2. **A page of products with no `next` ends a fill.** With 1,200 products and that field left out,
   it printed `fill complete: 500 products`, which is the signal to switch search. Should the last
   page need an explicit null, as a deletion does?
3. **A brand that's edited outside the feed stays stale.** A later edit to its product was written
   with the old brand, and acknowledged. Should remembered records expire?
4. **The shop has 10 s to answer, which no option changes and no page mentions.** When `/referrers`
   took 11 s, a brand's change was logged and retried for the whole 90 s that I watched.
5. **A next index that's the live one with a `/` added is accepted.** It printed `fill complete`,
   and the real next index was empty.
6. **A feed that skips positions loses much of `--remember`'s gain** (the open question in
   NOTES.md). With ten orders a second, a fill of 20,000 read its 22 other records 43 times, or
   1,827 times if each order skipped a position.
7. **A product that leaves a brand isn't waited for.** One that moved just after its brand was
   renamed, and whose entry was rejected, still showed the old name once the rename was
   acknowledged.
8. **If the index forgets a deletion, a late write revives the entry.** README.md's advice on
   `index.gc_deletes` is the only protection.

These limits, which the owner has already accepted, behaved as described. An edit in an import's
burst waited for it (17 s behind 20,000, with 10 ms calls). A rejected product that changed during a
category's search held that category's acknowledgment, and so did a stream of new categories. A fill
left the entry of a product that the shop no longer lists.

### What else I tried, and found nothing in
- 200 random runs of 200 changes each, with moves, cycles, deletions, slow, failed and lost calls,
  kills, drawn options, and a fill of a next index in about half. No acknowledgment was early, no
  part went back to older contents, and every index ended up matching the shop.
- Odd ids (empty, `..`, `a&id=x`, NUL, emoji), odd records (null references, half a surrogate pair,
  500 levels deep, 30 MB), replies that were malformed or cut short, and each option at its edges.
- 200,000 changed brands, 50,000 changed categories, one category with 50,000 children, a chain of
  300, and 500,000 changes to one product. Each took under 11 s and 150 MB.
- A next index that never finishes its TLS handshake. Edits reached the live one within 0.5 s.

### What's called proved
In a scratch copy I made these slips together, and all 229 claims were still proved. The committed
code has none of them. README.md is corrected in the next commit.
- A category's change is acknowledged as soon as its own entries are done, though it's held for
  moves. No claim says that a held change isn't due.
- A failed lookup is never reported to the planner, so it counts as running for ever.
- Some of the shop's answers are given to the memory as failures, so it can keep an older one.
- `fill complete` always says 0 products.
- The tally of acknowledgments is told that there's no next index when there is one.

Not tried: a real Elasticsearch, a working TLS connection, or two workers on one feed.

## 2027-01-07, a second review, at fc9f611
I ran the built program against a fake shop and fake indexes, with the default options unless it
says otherwise, and looked where the first review didn't. I found two more bugs. Both waste time or
calls, and in neither is anything lost or acknowledged early. The code hasn't changed since the
first review, so its bugs are still open, and the numbers here go on from its own.

### Bug 3: a service that turns away its excess load makes seconds of work take minutes
**Input.** The index takes 200 entries a second. It has a bucket of 200 tokens that refills at that
rate, and an entry that finds no token gets an item status of 429. The shop answers in 2 ms. Rename
the brand of the demo's 5,000 products.

**Right answer.** The rename is acknowledged in about 25 s. It takes 24 s if the index has the same
rate but makes the excess wait. An index that rejects only some entries is SPEC.md's own case, and a
429 is how Elasticsearch asks a caller to slow down.

**What it did.** It took 185 s, and 215 s in another run. After the first half minute the worker
sent all that was left in a second or two, had most of it refused, and then left the index idle
until 30 s later. Each entry's wait is the one in NOTES.md, but no owner would want the result.
Fills and imports do the same, and so does a shop that answers its excess reads with a 429:

| Work | Limited to 200 a second | If the excess waits | If it gets a 429 |
|-|-|-:|-:|
| A cascade of 5,000 | the index's entries | 24 s | 185 s, 215 s |
| A fill of 5,000 | the index's entries | 24 s | 126 s, 156 s, 156 s |
| A fill of 10,000 | the index's entries | 49 s | 281 s |
| A fill of 10,000 | the shop's reads of records | 50 s | 341 s |
| An import of 5,000 | all of the shop's calls, with a bucket of 20 | 27 s | unfinished after 400 s |

The shop's refusals had `Retry-After: 1`. The delay depends on the limit. At 1,000 a second, a fill
of 20,000 took 24 s against 19 s. With an index whose count of 200 starts again each second, a fill
of 10,000 took 63 s against 49 s, though with such a shop it took 309 s.

### Bug 4: unchanged brands and categories are read dozens of times if their fields' order varies
**Input.** Take the ticket's case 1: 20,000 products, 20 brands, and 50 categories under one more.
Each brand and category has three or four fields. Nothing changes, but the shop writes a record's
fields in a random order in each reply, as one that keeps them in a hash map may. Run `--fill`.

**Right answer.** The 71 records are read at most 300 times in all, as the ticket says, and each
"only a few times" (rule 10). They're the same records, since a JSON object's fields have no order,
and README.md asks the shop for none. With a fixed order, it's 142 reads, and 2 of each.

**What it did.** In eight runs, with replies that took from 0 to 7 ms, it made from 1,030 to 2,388
reads, and read one record from 47 to 154 times. Case 2's import made 1,299 and 1,337, where the
ticket allows 1,000. A field that differs in each reply, such as a timestamp, gave 1,761 in a fill.
The harm is small: a fill of 100,000 made no more such reads, and `--remember 0` makes 14,200.

### More gaps for the owner to decide
Each of these is deliberate, or needs a service or a log that misbehaves. I saw each one.

9. **With a slow log, a next index's trouble delays live edits**, against rule 8. Each rejected
   entry gets a line at each try, and the worker stops while standard error is full. While a next
   index rejected a fill of 50,000, edits reached the live one in 0.4 s with a fast log, in 1 to 2 s
   with a pipe that was read at 100 KB/s, and in 7 to 15 s at 10 KB/s. With a pipe that wasn't read,
   none arrived in 40 s. Should a batch's rejections share one line?
10. **A small cascade waits for up to 100 others.** After 100 brands of 90 products each were
    renamed, with 10 ms calls, a brand with one product took 6.5 s. After 101, which is an import,
    it took 0.5 s. It also took 6.4 s behind 100 large cascades, each of a category with 90 products
    and a subcategory of 300. An edit to a product took 1.1 s.
11. **Edits to existing categories can hold a category's acknowledgment for minutes.** NOTES.md
    only warns of new ones. With 20 edits a second among 2,000 other categories, a rename took 94 s.
    While 40,000 were edited in turn, 100 a second, none was acknowledged until that ended, 400 s
    later. Edits to products went on as usual.
12. **An index that's failing with a 500 or a 403 gets over 100 times the calls**, since each call
    is halved down to single entries. In 30 s of a fill of 5,000, it got 19,502 or 26,703 calls,
    against 168 with a 503. The log calls the 500s "too busy". Should the halving have a limit?
13. **One bad id in the feed stops every later change.** After a product's change with the id `7`,
    as a number, the worker only logged "a product's id isn't a string", with no position. An id
    with half a surrogate pair goes the other way. `"a\ud83d"` was read as `"a\ufffd"`, so that
    entry was deleted, and the change was acknowledged with nothing logged.
14. **`--remember` limits records and not bytes.** A fill with 10,000 brands of 50 KB each took
    552 MB, against 32 MB with `--remember 0`.

### What else I tried, and found nothing in
- Two workers on one feed, in 100 random runs of 200 changes, with two indexes, moves, cycles,
  deletions, failed calls, kills and drawn options. Every change was acknowledged, no product's was
  early, and both indexes ended up matching the shop.
- TLS: a fill of 20,000, an untrusted certificate, one for the wrong name, the helper killed between
  calls, and a next index that stops reading in the middle of a call.
- HTTP/1.0, chunked replies, a connection closed after each reply, a 100, a 204, a byte order mark,
  JSON with CRLF spacing, addresses with a query or a final `/`, and a 413 sent before the body is
  read. Records with repeated or escaped names, huge numbers or bad UTF-8 were kept or logged.
- Standard output closed or full, and the worker suspended for 12 s.
- 559,000 mixed changes over five minutes, with a next index. Memory stayed at 10 MB.
- README.md's three examples run as shown.

Not tried: a real Elasticsearch. As the issue asked, I didn't check again what's called proved.
