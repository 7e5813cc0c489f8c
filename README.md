# Search index feeder

A worker that keeps a shop's search index in step with its records. Each product has one entry, made
from the product, its brand, its categories and their ancestors.

It reads the shop's changes, waits for a burst to end, and follows references backward to the stale
entries. It fetches their parts concurrently, submits them in bulk, retries those that the index
rejects, and acknowledges each change when its entries are current. A cascade of over 100 records
moves to the background, which has its own tasks, so small edits don't wait for it.

A burst that changes over 100 distinct products, brands and categories is an import, and all of its
work runs in the background, including its small cascades. A later edit or small cascade goes ahead
of it, even for an entry that's waiting in it. Imports and large cascades share the background, so
neither waits for the whole of the other. There are two limits:
- The feed can't say which changes belong to an import, so an edit that's read in the same burst
  goes with it. After a restart, that's likely for any change that wasn't acknowledged.
- The feed pauses while 250,000 records and entries of imports wait for their first try, so it's
  read behind an import of 200,000. It also pauses while 10,000 entries wait in the foreground.

A product can move between a category's branches while they're searched, and the feed doesn't say
which changes are moves. So a category's acknowledgment also waits for the entries of all changes to
products and categories that were made while its search ran, even unrelated or rejected ones, or a
whole import. For each category among those, it waits in turn for the changes up to the end of that
one's search. It does that only once for each category, so neither a stream of edits nor a category
that keeps changing holds it for ever. The rebuilding of its entries doesn't wait.

It saves nothing, so stop it in any way: the next run picks up the unacknowledged changes. Run one
worker for each feed. Failures are logged to standard error, and retried by tasks of their own.

## Try it
Build it with `stet build`, which writes tmp/main and a TLS helper that has to stay beside it. Then
start a demo shop and index with 5,000 products, start the worker, and rename their brand:

```sh
python3 test/services.py 8080 5000 & demo=$!
sleep 1
SHOP_URL=http://127.0.0.1:8080/shop INDEX_URL=http://127.0.0.1:8080/index tmp/main & worker=$!

curl -X PUT 'http://127.0.0.1:8080/shop/record?kind=brand&id=acme' -d '{"name":"Apex"}'
sleep 3
curl 'http://127.0.0.1:8080/status'  # {"changes": 1, "acked": 1, "writes": 5000}
curl 'http://127.0.0.1:8080/index/entry?id=0000042'
kill $worker $demo
```

`tmp/main --help` lists the options for bursts, cascades, imports, batches, fetches and memory.

## Remembering brands and categories
The worker remembers the brands and categories that it has read, and those that the shop doesn't
have, so that later batches needn't ask again. It forgets one when the feed says that it has
changed, so every change to them has to be in the feed. Products and failed reads are never
remembered, and a restart begins with nothing.

`--remember N` is the most records that it keeps for each index, 10,000 by default. When there's no
room, the one that was used longest ago goes. With `--remember 0`, each batch reads its own.

This is test/remember.py's fill of 20,000 products, with 20 brands and 51 categories:

| | Reads of products | Of the other 71 | Time | If each reply takes 5 ms |
|-|-:|-:|-:|-:|
| `--remember 0` | 20,000 | 14,200 | 1.5 s | 15.1 s |
| The default | 20,000 | 142 | 0.9 s | 9.2 s |

Batches that run at the same time may each read a record that isn't remembered yet. A record is also
read again if the worker can't tell that it's unchanged: when the feed's head has moved and the
changes up to it haven't all been read, or when the feed has skipped a position.

## A first fill
The worker only writes what changes, so an empty index needs a fill. With `--fill`, it also writes
the entry of every product that the shop lists. That shares the background with imports and large
cascades, and changes are rebuilt and acknowledged as usual throughout.

```sh
python3 test/services.py 8080 5000 & demo=$!
sleep 1
export SHOP_URL=http://127.0.0.1:8080/shop
INDEX_URL=http://127.0.0.1:8080/index tmp/main --fill & worker=$!
sleep 4  # fill complete: 5000 products
curl 'http://127.0.0.1:8080/index/entry?id=0000042'
kill $worker $demo
```

Its reports are all that goes to standard output. Every 5 seconds there's one like
`fill: 12000 done, 3 failing`, which counts the listed products that the index has confirmed, and
those that have failed and aren't done yet. Then, once, there's `fill complete: 20000 products`.
From then on the index lacks nothing but changes that aren't yet acknowledged, and the worker runs
on. There are two limits:
- The worker still saves nothing. A restart with `--fill` begins the fill again.
- A fill brings an older entry up to date, as in an index restored from a backup. But it doesn't
  look for entries whose products the shop no longer lists, and it leaves an entry whose version is
  already as high. So its promise is for an index that began empty, and that every run since has
  written to.

## Moving to a new index
With `--next-index URL`, every change goes to both indexes, and is acknowledged when it's current in
both. Trouble with one only delays acknowledgments, and not the other's edits. A line about a
failure of the second says `next index`. Each index is served by itself, so the shop gets twice the
reads for each change.

1. Create the new index, empty and with its new mapping.
2. Restart the worker with `--next-index URL --fill`. Only the new index is filled. If the worker
   stops before the fill is complete, start it with the same options.
3. Wait for `fill complete`, and then switch search to the new index. Until the next step, every
   run needs `--next-index`, and the old index stays current too, so you can switch back.
4. Restart the worker with the new index as INDEX_URL, and neither option.

```sh
python3 test/services.py 8080 5000 & demo=$!
sleep 1
export SHOP_URL=http://127.0.0.1:8080/shop
old=http://127.0.0.1:8080/index new=http://127.0.0.1:8080/next
rm -f tmp/fill.log

INDEX_URL=$old tmp/main --next-index $new --fill > tmp/fill.log & worker=$!
until grep 'fill complete' tmp/fill.log; do sleep 1; done  # fill complete: 5000 products
curl "$new/entry?id=0000042"  # Search can use the new index now.
kill $worker

INDEX_URL=$new tmp/main & worker=$!
curl -X PUT "$SHOP_URL/record?kind=product&id=0000042" -d '{"name":"Teapot"}'
sleep 1
curl "$new/entry?id=0000042"  # It's a teapot.
kill $worker $demo
```

## The shop, at SHOP_URL
| Call | Reply |
|-|-|
| `GET /changes?after=40&limit=500` | `{"head":57,"changes":[{"position":41,"kind":"brand","id":"acme"}]}`: the first unacknowledged changes after 40, in order. `head` is the position of the latest change of all |
| `GET /record?kind=product&id=kettle` | `{"record":{"name":"Kettle","brand":"acme","categories":["tea"]}}`, or `{"record":null}` if there's none. A category may have a `"parent"` |
| `GET /referrers?kind=brand&id=acme&limit=500` | `{"referrers":[{"kind":"product","id":"kettle"}],"next":"…"}`: the records that refer to it directly, even if it's deleted. Unless `next` is null, it's sent back as `&after=…` |
| `GET /products?limit=500` | `{"products":["kettle"],"next":"…"}`: every product's id, paged like the referrers. It's only called for a fill |
| `POST /acks` with `{"positions":[43,41]}` | Any 2xx. They come in any order, and may be repeated |

Positions start at 1, become visible in order, and are never used again. A read shows every change
up to a `head` that was already sent, so it mustn't come from a lagging replica. Paging mustn't skip
a referrer or a product that was there throughout, so page by key and not by offset. Once any read
has shown a change, the feed's `head` includes it.

## The index, at INDEX_URL or `--next-index`
`POST /_bulk` is Elasticsearch's bulk call, so INDEX_URL ends with the index's name. An entry is
`{"product":{…},"brand":{…},"categories":[{…}]}`, under its product's id.

Each write and deletion has an external version: the feed's head from before its parts were read or
recalled. The index has to refuse a version that isn't above the one it has, even for a deleted
entry. In Elasticsearch, set `index.gc_deletes` to longer than a call could be delayed.

## What's proved, and what's tested
The numbers are those of the rules in NOTES.md. The proofs cover calls that return, so they don't
rule out a panic. They take the services at their word, and the HTTP calls and their JSON are only
tested.

1. **Acknowledged only when current.** Proved: each index has a planner, and the worker only
   acknowledges changes that have been made due for the live index, and for the next if there is
   one. A change is only due when each of its entries has been confirmed at a version that
   includes it. Its entries are the product's own, or every product that the shop listed in a search
   that read the last page for the record, and for each category found below it. An entry is only
   confirmed, at its own batch's version, if the bulk call gave it as current, and a reply's item is
   read as current exactly when it accepts that write.
   Only tested: that each planner's tasks write to its own index, that a task hands a page back to
   the search that asked for it, that a bulk call, halved or not, passes on its replies' verdicts,
   and that what's sent is assembled from the parts that its batch read or recalled.
   For moves, it's proved that a category's change is held from when it's read. It's only let go
   when every change to a product or a category in its window of the feed has had its entries
   confirmed, and the window reaches the end of a search for each such category that the worker
   remembers.
   That the window covers its own search and is read to its end, that no category in it is
   forgotten, and that no move is therefore missed are only tested, on drawn moves of products and
   subcategories.
2. **No change is lost.** Proved: a page that's in order is taken, and the next read is from its
   last change. Each change is then in the burst, held for its record's next cascade, waiting for
   its entries, held for moves, due, waiting for the other index or acknowledged. Each lookup or
   stale entry that it waits for is queued, running or resting with an alarm set. Bursts and rests
   end at the first check after their time is up, a queue gives a batch if it has an entry, and a
   change to a product or a brand with nothing left to wait for is due at the next check.
   Only tested: that the feed and the lookups get their turn, that work which keeps failing doesn't
   hold up the rest, that a hold for moves ends, that every change is acknowledged while edits go
   on, and that a restart picks up what's left.
3. **Never older, never revived.** Proved: the queue doesn't hand out an entry again until it's told
   that the last rebuild has ended. A batch's version is the head of the last page taken from the
   feed, which never goes back within a run. That older contents therefore never replace newer ones,
   or bring back a deleted product, brand or category, is only tested.
4. **Only affected entries.** Proved: a change only marks its own product or those that the shop
   listed in its search, and only stale entries and those that a fill waits for are scheduled.
   Without `--fill`, the shop isn't asked for its products. That a search asks about no unrelated
   record, that an entry stops being stale once it's current, and that a fill of the next index
   leaves the live one alone are only tested.
5. **Once for each burst** is only tested, on drawn shops and bursts as well as fixed scenes.
6. **Edits don't wait for imports, cascades or fills** is only tested: on drawn shops whose
   background has stalled, and on the whole program with each kind of import, one large cascade,
   four at once, and a fill.
7. **A complete fill lacks nothing.** Proved: no product is listed until the feed has given its
   head. The fill is only reported complete when the list has been read from its first page to its
   last, and the index has confirmed every product in it. Its count has each of those once. Until a
   listed product is confirmed, it's queued, running or resting with an alarm set.
   Only tested: that the index therefore lacks no acknowledged change, on drawn shops that change
   meanwhile, that the report comes even if edits never stop, and the reports' timing and text.
8. **Trouble with one index doesn't delay the other** is only tested, with either one down, hung or
   rejecting entries.
9. **Never more than `--remember` records.** Proved: a memory never holds more than the limit that
   it was made with. Only tested: that the option sets that limit for each index, and that the
   record that was used longest ago goes.
10. **A quiet fill reads each brand and category only a few times** is only tested, on 20,000
    products.

For rules 1 and 3, it's proved that a remembered record is as good as a new read. It's never a
product, and it's what the shop answered to a read of that record. Every position from the feed's
head before that read up to the batch's version has been given by the feed, as a change to another
record. Any different answer for the record had come before that read began. That anything is
remembered at all is only tested.

It's also proved that an entry is assembled as a deletion exactly when its product was fetched as
absent. Otherwise it holds the fetched product, its brand and each category that it reaches, once,
apart from those that are absent, and no others. It isn't assembled if one of those couldn't be
read. Reading a record's references from its JSON is only tested.

Checked at run time, by a panic: that only running work is reported as finished, that no two
open jobs have the same position, that a held change is let go only once, that a fill takes no page
before the feed's first, or after its own last, that a read ends only once, and that the memory is
given no page whose head has gone back or is below its changes.

src/model.tests runs the planner and the memory in random orders with deletions, crashes and late
writes, src/main.tests runs the whole program with simulated faults, and the scripts in test/ run
the built program. The index in all of them is a fake, so it hasn't been tried against a real
Elasticsearch.

With the demo's services, a cascade of 500,000 entries took 50 s and under 50 MB, and an edit made
during it was acknowledged in 0.45 s. An import of 200,000 products took 132 MB, and an edit made
behind it was acknowledged in 0.4 s. A fill of 500,000 took 38 s and 34 MB, where a cascade of that
size took 39 s and 38 MB on the same machine. While a next index rejected all of a fill of 200,000,
edits reached the live one within 0.5 s. Those were measured before `--remember`, which took a fill
of 500,000 with 71 other records from 47 s to 32 s. Remembering 10,000 small brands took 3 MB.
