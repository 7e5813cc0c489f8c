# Reviews

## 2027-01-07, at 943025c
I ran the built program against a fake shop and fake indexes, with the default options unless it
says otherwise. I found two bugs. In both, good work waits for bad, and in neither is anything lost
or acknowledged early.

### Bug 1: good entries are never written while two unrelated ones keep failing
**Input.** The index rejects the product `r0` with an item status of 400, as for a mapping error.
Any bulk call that includes the product `poison` gets a 502. Everything else works.
1. Edit `r0`, and wait 10 s.
2. In one burst, edit `poison` and then nine good products, `g0` to `g8`.

**Right answer.** All nine are written and acknowledged. NOTES.md says that an entry which is never
accepted is retried "apart from other work", and that the rest of its batch "may wait some minutes
to be parted from it". Without step 1, that takes 32 s.

**What it did.** After 15 minutes, `g7` was still unwritten and unacknowledged, and the calls had
settled into a cycle: `poison` and `g7` together every 30 s, and `r0` alone in between. More
rejected entries strand more good ones:

| Rejected in step 1 | Wait | Good edits | A call with `poison` | Good edits left unwritten |
|-:|-:|-:|-|-|
| 0 | 10 s | 99 | gets a 502 | none after 212 s |
| 1 | 10 s or 45 s | 99 | gets a 502 | 1 after 15 minutes |
| 50 | 10 s | 99 | gets a 502 | 49 after 15 minutes |
| 0 | | 99 | is never answered | none after 603 s |
| 50 | 45 s | 99 | is never answered | all 99 after 15 minutes |

### Bug 2: one record whose reads hang holds up unrelated edits, and makes a fill take minutes
**Input.** A shop has 5,000 products, and product n has the brand n mod 20. Reads of brand 7 are
never answered. Every other call is answered at once.
- (a) Run `--fill`.
- (b) Or, without a fill, edit one product each second for a minute, each time a different one. They
  alternate between those of brand 7 and those of brand 0.

**Right answer.** Only brand 7's products wait. The fill's ticket says that failed entries "don't
hold up the others", and README.md said at this commit that "work which keeps failing doesn't hold
up the rest".

**What it did.** (a) The other 4,750 entries took 250 s. If brand 7's reads get a 500 instead, they
take under a second. (b) Of the 30 edits to brand 0's products, 27 took from 11 to 17 s to be
acknowledged. An edit usually takes 0.4 s.

### Gaps for the owner to decide
Each of these is deliberate, or needs a service to break README.md's terms. I saw each one.
1. **An index whose versions are ahead of the feed drops changes in silence.** With an entry at
   version 7, change 1 to its product was acknowledged, nothing was written and nothing was logged.
   That would happen with an index that another tool filled. It also happened when the shop's feed
   was restored from head 5 to 2: the worker logged that until it was restarted, and then
   acknowledged a deletion and left the entry. Should it warn of a version above the feed's head?
2. **A page of products with no `next` ends a fill.** With 1,200 products and that field left out,
   it printed `fill complete: 500 products`, which is the signal to switch search. Should the last
   page need an explicit null, as a deletion does?
3. **A brand that's edited outside the feed stays stale.** A later edit to its product was written
   with the old brand, and acknowledged. Should remembered records expire?
4. **The shop has 10 s to answer, which no option changes and no page mentions.** When `/referrers`
   took 11 s, a brand's change was logged and retried for the whole 90 s that I watched.
5. **A next index that's the live one with a `/` added is accepted.** It printed `fill complete`,
   and the real next index was empty.
6. **A feed that skips positions loses much of `--remember`'s gain** (the open question in
   NOTES.md). With ten orders a second, a fill of 20,000 read its 22 other records 43 times, or
   1,827 times if each order skipped a position.
7. **A product that leaves a brand isn't waited for.** One that moved just after its brand was
   renamed, and whose entry was rejected, still showed the old name once the rename was
   acknowledged.
8. **If the index forgets a deletion, a late write revives the entry.** README.md's advice on
   `index.gc_deletes` is the only protection.

These limits, which the owner has already accepted, behaved as described. An edit in an import's
burst waited for it (17 s behind 20,000, with 10 ms calls). A rejected product that changed during a
category's search held that category's acknowledgment, and so did a stream of new categories. A fill
left the entry of a product that the shop no longer lists.

### What else I tried, and found nothing in
- 200 random runs of 200 changes each, with moves, cycles, deletions, slow, failed and lost calls,
  kills, drawn options, and a fill of a next index in about half. No acknowledgment was early, no
  part went back to older contents, and every index ended up matching the shop.
- Odd ids (empty, `..`, `a&id=x`, NUL, emoji), odd records (null references, half a surrogate pair,
  500 levels deep, 30 MB), replies that were malformed or cut short, and each option at its edges.
- 200,000 changed brands, 50,000 changed categories, one category with 50,000 children, a chain of
  300, and 500,000 changes to one product. Each took under 11 s and 150 MB.
- A next index that never finishes its TLS handshake. Edits reached the live one within 0.5 s.

### What's called proved
In a scratch copy I made these slips together, and all 229 claims were still proved. The committed
code has none of them. README.md is corrected in the next commit.
- A category's change is acknowledged as soon as its own entries are done, though it's held for
  moves. No claim says that a held change isn't due.
- A failed lookup is never reported to the planner, so it counts as running for ever.
- Some of the shop's answers are given to the memory as failures, so it can keep an older one.
- `fill complete` always says 0 products.
- The tally of acknowledgments is told that there's no next index when there is one.

Not tried: a real Elasticsearch, a working TLS connection, or two workers on one feed.
