# Search index feeder

This worker keeps a shop's search index in step with the shop's records. Each product has one search
entry, which is made from the product, its brand, its categories and their ancestors. So renaming
one brand can make thousands of entries stale.

The worker reads the shop's feed of changes, works out which entries each change affects, rebuilds
them and sends them to the index. It acknowledges a change to the shop once its entries are current.
Large jobs run in the background, so that a small edit doesn't wait for them.

## Running it
The worker needs the shop's address in `SHOP_URL`, and the index's in `INDEX_URL`. This example
needs Stet, Python 3 and curl, and runs from the project's folder. It builds the worker, starts a
demo shop and index with 5,000 products, and renames their brand.

```sh
stet build
python3 test/services.py 8080 5000 & demo=$!
sleep 1
export SHOP_URL=http://127.0.0.1:8080/shop
INDEX_URL=http://127.0.0.1:8080/index tmp/main & worker=$!

curl -s -X PUT "$SHOP_URL/record?kind=brand&id=acme" -d '{"name":"Apex"}'
until curl -s http://127.0.0.1:8080/status | grep '"acked": 1'; do sleep 1; done
curl -s 'http://127.0.0.1:8080/index/entry?id=0000042'
kill $worker $demo
```

It shows the change's position in the feed, then that all 5,000 entries were written, and then one
of them with its new brand:

```text
{"position": 1}
{"changes": 1, "acked": 1, "writes": 5000}
{"version": 1, "document": {"product": {"name": "Kettle 42", "brand": "acme", "categories": ["tea"]}, "brand": {"name": "Apex"}, "categories": [{"name": "Tea", "parent": "home"}, {"name": "Home"}]}}
```

`stet build` writes tmp/main, and a TLS helper that has to stay beside it. Run one worker for each
feed. It saves nothing, so you can stop it in any way, and the next run picks up the changes that
weren't acknowledged. It logs failures to standard error, and retries them until they succeed.

## How it orders its work
`tmp/main --help` lists the options that set the numbers here.

- Changes that come close together are a *burst*, which rebuilds each entry once. A burst ends when
  no change has come for 300 ms, or after 2 s.
- The work that follows from a changed brand or category is a *cascade*. One that reaches over 100
  records moves to the background.
- A burst that changes over 100 distinct products, brands and categories is an *import*, and all of
  its work runs in the background. A later edit or small cascade goes ahead of it, even for an entry
  that's waiting in it. Imports and large cascades share the background, so neither waits for the
  whole of the other.
- Entries go to the index in *batches* of up to 100, and each batch reads eight records at a time.
- The worker remembers up to 10,000 brands and categories for each index, including those that the
  shop doesn't have. It forgets one when the feed says that it has changed, or when it needs the
  room and that one was used longest ago. Products and failed reads are never remembered. With
  `--remember 0`, each batch reads its own.

Bad work doesn't hold up good. An entry that the index never accepts keeps only its own changes
unacknowledged, and one that makes whole calls fail is parted from the rest of its batch. If a read
is slow, only the entries that need that record go on waiting for it. If a service answers some of
its load with 429s, the worker slows to about what the service takes.

## Filling an empty index
The worker only writes what changes, so an empty index needs a fill. With `--fill`, it also writes
the entry of every product that the shop lists. The fill runs in the background, and changes are
rebuilt and acknowledged as usual throughout.

Its reports are all that goes to standard output. Every 5 seconds there's one like
`fill: 12000 done, 3 failing`, which counts the listed products that the index has confirmed, and
those that have failed and aren't done yet. At the end there's one like
`fill complete: 20000 products`. From then on the index lacks nothing but changes that aren't yet
acknowledged, and the worker runs on. A restart with `--fill` begins the fill again.

A fill brings an older entry up to date, as in an index restored from a backup. But it doesn't look
for entries whose products the shop no longer lists, and it leaves an entry that already has the
version sent. So its promise is for an index that began empty, and that every run since has written
to. An entry with a higher version counts as failing.

## Moving to a new index
With `--next-index URL`, every change goes to both indexes, and is acknowledged when it's current in
both. Trouble with one index only delays acknowledgments, and not the other's edits. Each index has
its own tasks and reads the shop for itself, so the shop gets twice the reads.

1. Create the new index, empty and with its new mapping.
2. Restart the worker with `--next-index URL --fill`. Only the new index is filled. If the worker
   stops before the fill is complete, start it with the same options.
3. Wait for `fill complete`, and then switch search to the new index. Until the next step, every
   run needs `--next-index`, and the old index stays current too, so you can switch back.
4. Restart the worker with the new index as `INDEX_URL`, and neither option.

Once the worker is built, you can try those steps on the demo:

```sh
python3 test/services.py 8080 5000 & demo=$!
sleep 1
export SHOP_URL=http://127.0.0.1:8080/shop
old=http://127.0.0.1:8080/index new=http://127.0.0.1:8080/next
: > tmp/fill.log

INDEX_URL=$old tmp/main --next-index $new --fill > tmp/fill.log & worker=$!
until grep 'fill complete' tmp/fill.log; do sleep 1; done  # fill complete: 5000 products
curl -s "$new/entry?id=0000042"  # Search can use the new index now.
kill $worker

INDEX_URL=$new tmp/main & worker=$!
curl -s -X PUT "$SHOP_URL/record?kind=product&id=0000042" -d '{"name":"Teapot"}'
sleep 1
curl -s "$new/entry?id=0000042"  # It's a teapot.
kill $worker $demo
```

## What the services have to provide
No call to either of them carries a credential.

### The shop
| Call | Reply |
|-|-|
| `GET /changes?after=40&limit=500` | `{"head":57,"changes":[{"position":41,"kind":"brand","id":"acme"}]}` has the first unacknowledged changes after 40, in order. `head` is the position of the latest change of all. |
| `GET /record?kind=product&id=kettle` | `{"record":{"name":"Kettle","brand":"acme","categories":["tea"]}}` has the record, and `{"record":null}` says that there's none. A category may have a `"parent"`. |
| `GET /referrers?kind=brand&id=acme&limit=500` | `{"referrers":[{"kind":"product","id":"kettle"}],"next":"…"}` has the records that refer to it directly, even if it's deleted. Unless `next` is null, it's sent back as `&after=…`. |
| `GET /products?limit=500` | `{"products":["kettle"],"next":"…"}` has every product's id, paged like the referrers. Only a fill calls it. |
| `POST /acks` with `{"positions":[43,41]}` | Any 2xx will do. The positions come in any order, and may be repeated. |

Every change to a product, a brand or a category has to be in the feed. Positions start at 1, become
visible in order, and are never used again, though some may be skipped. A read has to show every
change up to a `head` that was already sent, so it mustn't come from a lagging replica. Once any
read has shown a change, the feed's `head` has to include it. Paging mustn't skip a referrer or a
product that was there throughout, so page by key and not by offset.

### The index
The worker only calls `POST /_bulk`, which is Elasticsearch's bulk call, so an index's address ends
with its name. An entry is `{"product":{…},"brand":{…},"categories":[{…}]}`, under its product's id.

Each write and deletion has an external version, which is the feed's head from before its parts were
read or recalled. The index has to refuse a version that isn't above the one it has, even for a
deleted entry. In Elasticsearch, set `index.gc_deletes` to longer than a call could be delayed.

If a conflict names a higher or a lower version than the one sent, as in `current version [7]`, the
entry counts as rejected. That's logged with both versions and retried, so an entry at a higher
version waits until the feed's head has passed it. A conflict that names the same version, or none,
counts as current, since that's what a retry gets when a reply was lost. So if another tool left an
entry at just the version that's sent, or the index gives no such reason, a change can be
acknowledged without being written.

## The log
Failures go to standard error, at most ten lines a second for each index, and fewer if they're long.
Lines about the second index begin with `next index: `, and those about the shop count as the live
index's. If some are left out, a line like `lines left out of the log: 4210` follows within about a
second.

**Something has to read the log.** If standard error is a pipe that isn't read at all, the whole
worker stops once the pipe is full, which can take just seconds while a service is failing. Neither
index is then written to. Nothing is lost, and the worker goes on when the pipe is read.

## Limits that you may meet
### With the shop
- The shop has 10 s to answer a call, and the index 30 s. No option changes those, so a call that
  always takes longer is logged and retried for ever.
- A shop that never answers gets several times the reads of one that refuses them all, since it
  can't be told from a few hung records without reading others.
- A change to a product, a brand or a category whose id isn't a string stops the feed there. An id
  with half a surrogate pair is read as another id.
- A page with no `next` is taken for the last, so a fill would be reported complete.
- If its feed is restored to an earlier head, the worker logs that until it's restarted. Entries are
  then rejected until the head has passed their versions.
- A brand or category that's edited outside the feed may stay as it was remembered until a restart.
- Brands and categories are read more often if the feed often skips positions, or if their text
  differs in each reply, even just in the order of their fields.
- `--remember` limits records and not bytes, so 10,000 brands of 50 KB each take over 500 MB.

### With the index
- An index that fails every call with a 500 or a 403 gets many more calls than with a 503, since
  each call is halved down to single entries.
- `--next-index` is accepted if it's the live index spelled another way, as with a final `/`.
- An entry whose calls are never answered holds a task for 30 s at each try. Two of them can delay
  other retries by that long, or on their first try other edits.

### Delays
- The feed can't say which changes belong to an import, so an edit that's read in the same burst
  goes with it. After a restart, that's likely for any change that wasn't acknowledged.
- The worker stops reading the feed while 250,000 records and entries of imports wait for their
  first try, or while 10,000 entries wait in the foreground. It does read on behind an import of
  200,000.
- Edits stay quick behind a rate limit that refills steadily. If a service counts its limit afresh
  each second, or the index takes only a few calls a second, they can take 10 s or more during a
  large job. No option leaves room for them.
- An edit to an entry that's waiting for a hung read waits up to 10 s for that read to end, even if
  it no longer needs the record. Other edits wait 750 ms for each `--fetches` hung reads ahead of
  them.
- A small cascade may wait some seconds behind up to 100 others of an earlier burst.
- A category's acknowledgment also waits for changes that might be moves between its branches. So a
  rejected entry or an import can hold it, and steady edits to other categories can hold it for
  minutes.
- A brand's acknowledgment doesn't wait for a product that has just left it.

## How fast it is
These were measured with the demo's services, on the same four cores as the worker. An edit made
during any of them was usually acknowledged in about 0.4 s.

| Work | Time | Memory |
|-|-:|-:|
| A cascade of 500,000 entries | 41 s | 38 MB |
| A fill of 500,000 products | 37 s | 34 MB |
| An import of 200,000 products | 16 s | 141 MB |
| A cascade of 5,000, to an index that takes 200 entries a second | 26 s | |
| An import of 5,000, from a shop that takes 200 calls a second | 37 s | |

## What's proved, and what's only tested
`stet prove` proves the claims in the code, for every input. The proofs are about the worker's
decisions, and they have three gaps:
- The HTTP calls and their JSON are only tested. So is most of what joins the parts: that the
  options take effect, that each task uses the right index, and that it keeps taking work and hands
  every result back to the right place.
- They take the services at their word. An entry counts as *confirmed* when the index stores or
  deletes it, has nothing to delete, or answers with a conflict that names no other version.
- They don't rule out a panic. The worker checks its own bookkeeping as it runs, and panics if, for
  example, a piece of work ends twice.

The numbers below are those of the rules in NOTES.md. A *search* is the worker's walk from a changed
brand or category, through any subcategories, to the products that refer to it.

1. **A change is acknowledged only when its entries are current.** It's proved that a change isn't
   acknowledged until each index has confirmed its entries, at a version that includes the change.
   Those are the product's own entry, or all that a search found, and a search reads every page for
   the record and for each category that it finds. Finding the version in a conflict's reason is
   only tested. So is a category's wait for products and subcategories that move during its search:
   there are proofs of when that wait may end, but none that the acknowledgment keeps to it, or
   that it catches every move.
2. **No change is lost.** It's proved that a change that has been read is kept until it's
   acknowledged, and that whatever it needs from the services is queued, running or set to be
   retried. A burst, or the wait before a retry, ends at the first check after its time is up, and
   a change to a product or a brand is ready to be acknowledged once its entries are confirmed. It's
   also proved that each failed call that's recorded for an entry brings it closer to being sent
   alone, whatever happens to others, and that no batch is larger than its entries then allow. It's
   only tested that every failed call is recorded, how soon a good entry is written among bad ones,
   and that every change is acknowledged in the end, even while edits go on or after a restart.
3. **An older version never replaces a newer one, or revives a deleted entry.** It's proved that an
   entry isn't handed out to be rebuilt while its last rebuild is still running, and that its
   version is the feed's head as last read, which never goes back within a run. It's only tested
   that those are enough to keep the rule.
4. **Only affected entries are rebuilt.** It's proved that a change only makes its own product
   stale, or those that its search found, and that nothing is rebuilt but stale entries and a
   fill's. So is the rule that only `--fill` asks the shop for its products. It's only tested that a
   search asks about no unrelated record, that an entry stops being stale once it's current, and
   that a fill of the next index leaves the live one alone.
5. **A burst rebuilds each entry once.** This is only tested, on random shops and on fixed cases.
6. **Edits don't wait for imports, large cascades or fills.** This is only tested, on random shops
   whose background work has stalled, and on the whole program with each kind of work.
7. **A complete fill lacks nothing.** It's proved that a fill doesn't start until the feed has given
   its head, and that each listed product is queued, running or set to be retried until it's
   confirmed. So is the rule that a fill is only reported complete when every page of the shop's
   list has been read, and the index has confirmed every product in it. It's only tested that the
   index then has every acknowledged change, that the report comes even if edits never stop, and
   that the reports have the right counts, timing and text.
8. **Trouble with one index doesn't delay edits to the other.** This is only tested, with either one
   down, hung or rejecting entries.
9. **The worker never remembers more than `--remember` records.** It's proved that each index's
   memory stays within the limit that it's given. It's only tested that the record that was used
   longest ago goes, and that a fill of a quiet shop reads each brand and category only a few times.
10. **Only the entries that need a record wait for it.** This is only tested, on random shops with
    slow and hung records, and with 20 hung reads ahead of an edit.
11. **Work behind a rate limit takes little longer than the limit allows.** This is only tested,
    with limits of several sizes, as is how many calls a service gets if it refuses them all.
12. **The log gets at most ten lines a second for each index.** It's proved that the worker writes
    no line of its own without an index's allowance, which never lets eleven through in a second.
    The limit on bytes, and the count of the lines left out, are only tested.

Rules 1 and 3 also rely on what goes into an entry.
- **A remembered record is as good as a new read.** It's proved that it's the shop's answer for that
  brand or category, that the feed shows no change to it and no missing position between that read
  and the entry's version, and that no different answer that the memory was given could be newer.
  It's only tested that the memory is given every answer, and that anything is remembered at all.
- **An entry has the right parts.** It's proved that it's built as a deletion exactly when the shop
  said that there's no such product. Otherwise it has the product, its brand, and each of its
  categories and their ancestors once, leaving out those that don't exist, and it isn't built if one
  of them couldn't be read. It's only tested that this is the entry that's sent to the index.

`stet test --scripts` runs the tests. src/model.tests runs the planner and the memory in random
orders, with deletions, crashes and late writes. The scenes in src/scenes/ run the whole program
with simulated faults, and the scripts in test/ run the built program. The index in all of them is
a fake, so the worker hasn't been tried against a real Elasticsearch.

## Where the code is
- src/worker.stet starts the tasks in src/worker/, which call the services through shop.stet,
  index.stet and builder.stet.
- planner.stet decides what each index needs next, and agenda.stet queues that work. retries.stet
  decides how a failure is tried again.
- drafts.stet gathers a batch's parts, and pacing.stet decides how to wait for a slow or busy
  service.
- ledger.stet, gate.stet and tally.stet decide, in that order, when a change may be acknowledged.

NOTES.md has the rules that must always hold, and the finer ones that this page leaves out.
