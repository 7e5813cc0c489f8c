# Search index feeder

A worker that keeps a shop's search index in step with its records. Each product has one entry, made
from the product, its brand, its categories and their ancestors.

It reads the shop's changes, waits for a burst to end, and follows references backward to the stale
entries. It fetches their parts concurrently, submits them in bulk, retries those that the index
rejects, and acknowledges each change when its entries are current. A cascade of over 100 records
moves to the background, which has its own tasks, so small edits don't wait for it.

A burst that changes over 100 distinct products, brands and categories is an import, and all of its
work runs in the background, including its small cascades. A later edit or small cascade goes ahead
of it, even for an entry that's waiting in it. Imports and large cascades share the background, so
neither waits for the whole of the other. There are two limits:
- The feed can't say which changes belong to an import, so an edit that's read in the same burst
  goes with it. After a restart, that's likely for any change that wasn't acknowledged.
- The feed pauses while 250,000 records and entries of imports wait for their first try, so it's
  read behind an import of 200,000. It also pauses while 10,000 entries wait in the foreground.

It saves nothing, so stop it in any way: the next run picks up the unacknowledged changes. Run one
worker for each feed. Failures are logged to standard error, and retried by tasks of their own.

Bad work doesn't hold up good. An entry that makes whole bulk calls fail is parted from the rest of
its batch. If a read takes over 750 ms, only the entries that need that record go on waiting for it.
And if a service answers some of its load with 429s, the worker slows to about what it takes.

## Try it
Build it with `stet build`, which writes tmp/main and a TLS helper that has to stay beside it. Then
start a demo shop and index with 5,000 products, start the worker, and rename their brand:

```sh
python3 test/services.py 8080 5000 & demo=$!
sleep 1
SHOP_URL=http://127.0.0.1:8080/shop INDEX_URL=http://127.0.0.1:8080/index tmp/main & worker=$!

curl -X PUT 'http://127.0.0.1:8080/shop/record?kind=brand&id=acme' -d '{"name":"Apex"}'
sleep 3
curl 'http://127.0.0.1:8080/status'  # {"changes": 1, "acked": 1, "writes": 5000}
curl 'http://127.0.0.1:8080/index/entry?id=0000042'
kill $worker $demo
```

`tmp/main --help` lists the options for bursts, cascades, imports, batches, fetches and memory.

## Remembering brands and categories
The worker remembers the brands and categories that it has read, and those that the shop doesn't
have, so that later batches needn't ask again. It forgets one when the feed says that it has
changed, so every change to them has to be in the feed. Products and failed reads are never
remembered, and a restart begins with nothing.

`--remember N` is the most records that it keeps for each index, 10,000 by default. When there's no
room, the one that was used longest ago goes. With `--remember 0`, each batch reads its own.

This is test/remember.py's fill of 20,000 products, with 20 brands and 51 categories:

| | Reads of products | Of the other 71 | Time | If each reply takes 5 ms |
|-|-:|-:|-:|-:|
| `--remember 0` | 20,000 | 14,200 | 1.5 s | 15.1 s |
| The default | 20,000 | 142 | 0.9 s | 9.2 s |

Batches that run at the same time may each read a record that isn't remembered yet. A record is also
read again if the worker can't tell that it's unchanged: when the feed's head has moved and the
changes up to it haven't all been read, or when the feed has skipped a position.

## A first fill
The worker only writes what changes, so an empty index needs a fill. With `--fill`, it also writes
the entry of every product that the shop lists. That shares the background with imports and large
cascades, and changes are rebuilt and acknowledged as usual throughout.

```sh
python3 test/services.py 8080 5000 & demo=$!
sleep 1
export SHOP_URL=http://127.0.0.1:8080/shop
INDEX_URL=http://127.0.0.1:8080/index tmp/main --fill & worker=$!
sleep 4  # fill complete: 5000 products
curl 'http://127.0.0.1:8080/index/entry?id=0000042'
kill $worker $demo
```

Its reports are all that goes to standard output. Every 5 seconds there's one like
`fill: 12000 done, 3 failing`, which counts the listed products that the index has confirmed, and
those that have failed and aren't done yet. Then, once, there's `fill complete: 20000 products`.
From then on the index lacks nothing but changes that aren't yet acknowledged, and the worker runs
on. There are two limits:
- The worker still saves nothing. A restart with `--fill` begins the fill again.
- A fill brings an older entry up to date, as in an index restored from a backup. But it doesn't
  look for entries whose products the shop no longer lists, and it leaves an entry that already has
  the version sent. So its promise is for an index that began empty, and that every run since has
  written to. An entry with a higher version counts as failing.

## Moving to a new index
With `--next-index URL`, every change goes to both indexes, and is acknowledged when it's current in
both. Trouble with one only delays acknowledgments, and not the other's edits. A line about a
failure of the second says `next index`. Each index is served by itself, so the shop gets twice the
reads for each change.

1. Create the new index, empty and with its new mapping.
2. Restart the worker with `--next-index URL --fill`. Only the new index is filled. If the worker
   stops before the fill is complete, start it with the same options.
3. Wait for `fill complete`, and then switch search to the new index. Until the next step, every
   run needs `--next-index`, and the old index stays current too, so you can switch back.
4. Restart the worker with the new index as INDEX_URL, and neither option.

```sh
python3 test/services.py 8080 5000 & demo=$!
sleep 1
export SHOP_URL=http://127.0.0.1:8080/shop
old=http://127.0.0.1:8080/index new=http://127.0.0.1:8080/next
rm -f tmp/fill.log

INDEX_URL=$old tmp/main --next-index $new --fill > tmp/fill.log & worker=$!
until grep 'fill complete' tmp/fill.log; do sleep 1; done  # fill complete: 5000 products
curl "$new/entry?id=0000042"  # Search can use the new index now.
kill $worker

INDEX_URL=$new tmp/main & worker=$!
curl -X PUT "$SHOP_URL/record?kind=product&id=0000042" -d '{"name":"Teapot"}'
sleep 1
curl "$new/entry?id=0000042"  # It's a teapot.
kill $worker $demo
```

## The shop, at SHOP_URL
| Call | Reply |
|-|-|
| `GET /changes?after=40&limit=500` | `{"head":57,"changes":[{"position":41,"kind":"brand","id":"acme"}]}`: the first unacknowledged changes after 40, in order. `head` is the position of the latest change of all |
| `GET /record?kind=product&id=kettle` | `{"record":{"name":"Kettle","brand":"acme","categories":["tea"]}}`, or `{"record":null}` if there's none. A category may have a `"parent"` |
| `GET /referrers?kind=brand&id=acme&limit=500` | `{"referrers":[{"kind":"product","id":"kettle"}],"next":"…"}`: the records that refer to it directly, even if it's deleted. Unless `next` is null, it's sent back as `&after=…` |
| `GET /products?limit=500` | `{"products":["kettle"],"next":"…"}`: every product's id, paged like the referrers. It's only called for a fill |
| `POST /acks` with `{"positions":[43,41]}` | Any 2xx. They come in any order, and may be repeated |

Positions start at 1, become visible in order, and are never used again. A read shows every change
up to a `head` that was already sent, so it mustn't come from a lagging replica. Paging mustn't skip
a referrer or a product that was there throughout, so page by key and not by offset. Once any read
has shown a change, the feed's `head` includes it.

## The index, at INDEX_URL or `--next-index`
`POST /_bulk` is Elasticsearch's bulk call, so INDEX_URL ends with the index's name. An entry is
`{"product":{…},"brand":{…},"categories":[{…}]}`, under its product's id.

Each write and deletion has an external version: the feed's head from before its parts were read or
recalled. The index has to refuse a version that isn't above the one it has, even for a deleted
entry. In Elasticsearch, set `index.gc_deletes` to longer than a call could be delayed.

If a conflict's reason names a higher or lower version than the one sent, as in `current version
[7]`, the entry is rejected. That's logged with both versions, and retried until the index takes
it. A conflict that names the same version, or none, counts as current, since
that's what a retry gets when a reply was lost. So if another tool left an entry at just the version
that's sent, or the index gives no such reason, a change can be acknowledged without being written.

## The log
Failures go to standard error, at most ten lines a second for each index, and fewer if they're long.
Lines about the shop count as the live index's. If some are left out, a line like
`lines left out of the log: 4210` follows within about a second.

**Something has to read it.** If standard error is a pipe that isn't read at all, the whole worker
stops once the pipe is full, which can take just seconds while a service is failing. Neither index
is then written to. Nothing is lost, and it goes on when the pipe is read.

## Limits that you may meet
About the shop:
- It has 10 s to answer a call, and the index has 30 s. No option changes those, so a call that
  always takes longer is logged and retried for ever.
- A change to a product, a brand or a category whose id isn't a string stops the feed there. An id
  with half a surrogate pair is read as another id.
- A page with no `next` is taken for the last, so a fill would be reported complete.
- A shop that never answers gets several times the reads of one that refuses them all, since it
  can't be told from a few hung records without reading others.
- No call to it or to the index carries a credential.
- If its feed is restored to an earlier head, the worker logs that until it's restarted. Entries are
  then rejected until the head has passed their versions.
- A brand or category that's edited outside the feed stays as it was remembered until a restart.
- A feed that often skips positions, or records whose text differs in each reply, even just in the
  order of their fields, cost more reads of brands and categories.
- `--remember` limits records and not bytes: 10,000 brands of 50 KB each take over 500 MB.

About the index:
- One that fails every call with a 500 or a 403 gets many more calls than with a 503, since each is
  halved down to single entries.
- `--next-index` is accepted if it's the live index spelled another way, as with a final `/`.
- Entries whose calls are never answered hold a task for 30 s at each try. Two of them can delay
  other retries by that long, or on their first try other edits.

About delays:
- An edit to an entry that's waiting for a hung read waits for that read to end, up to 10 s, even if
  it no longer needs the record. Other edits wait 750 ms for every eight hung reads ahead of them.
- Edits stay quick behind a limit that refills steadily. If a service counts afresh each second, or
  the index takes only a few calls a second, they can take 10 s or more during a large job.
- A small cascade may wait some seconds behind up to 100 others of an earlier burst.
- A category's acknowledgment also waits for changes that might be moves between its branches, so
  steady edits to other categories can hold it for minutes.
- A brand's acknowledgment doesn't wait for a product that has just left it.

## What's proved, and what's tested
The numbers are those of the rules in NOTES.md. These gaps apply to all of them:
- The proofs are about the worker's decisions. The HTTP calls and their JSON are only tested. So is
  most of what joins the parts: that the options take effect, that each task uses the right index,
  and that it keeps taking work and hands every result back to the right place.
- They take the services at their word. An entry counts as *confirmed* when the index stores or
  deletes it, has nothing to delete, or answers with a conflict that names no other version.
- They don't rule out a panic.

A *search* is the worker's walk from a changed brand or category, through any subcategories, to the
products that refer to it.

1. **A change is acknowledged only when its entries are current.**
   Proved: a change isn't acknowledged until each index has confirmed its entries, at a version that
   includes the change. Those are the product's own entry, or all that a search found, and a search
   reads every page for the record and for each category that it finds.
   Only tested: that a category's acknowledgment also waits for products and subcategories that move
   during its search. There are proofs of when that wait may end, but none that the acknowledgment
   keeps to it, or that it catches every move.
   Proved: a conflict only confirms an entry if no version was found in it, or the one sent.
   Only tested: finding the version in the conflict's reason.
2. **No change is lost.**
   Proved: a change that has been read is kept until it's acknowledged. Whatever it needs from the
   services is queued, running or set to be retried. A burst, or the wait before a retry, ends at
   the first check after its time is up. A change to a product or a brand is ready to be
   acknowledged once its entries are confirmed.
   Only tested: that every change is acknowledged in the end, even while edits go on or after a
   restart.
   Proved: each failed call that's recorded for an entry brings it closer to being sent alone, and
   no batch is larger than its entries then allow. Nothing that happens to others undoes that.
   Only tested: that every failed call is recorded, and that a good entry is then written, and how
   soon, with random mixes of bad ones.
3. **An older version never replaces a newer one, or revives a deleted entry.**
   Proved: an entry isn't handed out to be rebuilt while its last rebuild is still running. Its
   version is the feed's head as last read, which never goes back within a run.
   Only tested: that those are enough to keep the rule.
4. **Only affected entries are rebuilt.**
   Proved: a change only makes its own product stale, or those that its search found. Nothing is
   rebuilt but stale entries and a fill's. Without `--fill`, the shop isn't asked for its products.
   Only tested: that a search asks about no unrelated record, that an entry stops being stale once
   it's current, and that a fill of the next index leaves the live one alone.
5. **A burst rebuilds each entry once.** Only tested, on random shops and bursts and on fixed cases.
6. **Edits don't wait for imports, large cascades or fills.** Only tested: on random shops whose
   background work has stalled, and on the whole program with each kind of import, one large
   cascade, four at once, and a fill.
7. **A complete fill lacks nothing.**
   Proved: a fill doesn't start until the feed has given its head. It's only reported complete when
   every page of the shop's list has been read, and the index has confirmed every product in it.
   Until a listed product is confirmed, it's queued, running or set to be retried.
   Only tested: that the index then has every acknowledged change, that the report comes even if
   edits never stop, and the reports' counts, timing and text.
8. **Trouble with one index doesn't delay edits to the other.** Only tested, with either one down,
   hung or rejecting entries.
9. **The worker never remembers more than `--remember` records.**
   Proved: each index's memory stays within the limit that it's given.
   Only tested: that the record that was used longest ago goes, and that a fill of a quiet shop reads
   each brand and category only a few times.
10. **Only the entries that need a record wait for it.** Only tested, on random shops with slow and
    hung records, and with 20 hung reads ahead of an edit.
11. **Work behind a rate limit takes little longer than the limit allows.** Only tested, with
    buckets of tokens of several sizes, as is how many calls a service gets if it refuses them all.
12. **The log gets at most ten lines a second for each index.**
    Proved: the worker writes no line of its own without an index's allowance, and that never lets
    eleven through in a second.
    Only tested: that the lines left out are counted and reported in time, and the limit on bytes.

Rules 1 and 3 also rely on what goes into an entry.
- **A remembered record is as good as a new read.**
  Proved: it's the shop's answer for that brand or category, and the feed shows no change to it
  between that read and the entry's version, with no position missing. No different answer that the
  memory was given could be newer.
  Only tested: that the memory is given every answer, and that anything is remembered at all.
- **An entry has the right parts.**
  Proved: it's built as a deletion exactly when the shop said that there's no such product.
  Otherwise it has the product, its brand, and each of its categories and their ancestors once,
  leaving out those that don't exist. It isn't built if one of them couldn't be read.
  Only tested: that what's sent to the index is the entry that was built from those reads.

The worker also checks its own bookkeeping as it runs, and panics if, for example, a piece of work
ends twice or a fill is given a page after its last.

src/model.tests runs the planner and the memory in random orders with deletions, crashes and late
writes, src/main.tests runs the whole program with simulated faults, and the scripts in test/ run
the built program. The index in all of them is a fake, so it hasn't been tried against a real
Elasticsearch.

With the demo's services, a cascade of 500,000 entries took 50 s and under 50 MB, and an edit made
during it was acknowledged in 0.45 s. An import of 200,000 products took 132 MB, and an edit made
behind it was acknowledged in 0.4 s. A fill of 500,000 took 38 s and 34 MB, where a cascade of that
size took 39 s and 38 MB on the same machine. While a next index rejected all of a fill of 200,000,
edits reached the live one within 0.5 s. Those were measured before `--remember`, which took a fill
of 500,000 with 71 other records from 47 s to 32 s. Remembering 10,000 small brands took 3 MB.

In test/trouble.py, a cascade of 5,000 to an index that takes 200 entries a second takes 25 s, and
an import of 5,000 from a shop that takes 200 calls a second takes 36 s. Edits take 0.4 s in both.
