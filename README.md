# Search index feeder

A worker that keeps a shop's search index in step with its records. Each product has one entry, made
from the product, its brand, its categories and their ancestors.

It reads the shop's changes, waits for a burst to end, and follows references backward to the stale
entries. It fetches their parts concurrently, submits them in bulk, retries those that the index
rejects, and acknowledges each change when its entries are current. A cascade of over 100 records
moves to a background lane with its own tasks, so small edits don't wait for it.

It saves nothing, so stop it in any way: the next run picks up the unacknowledged changes. Run one
worker for each feed. Failures are logged to standard error and retried.

## Try it
Build it with `stet build`, which writes tmp/main and a TLS helper that has to stay beside it. Then
start a demo shop and index with 5,000 products, start the worker, and rename their brand:

```sh
python3 test/services.py 8080 5000 & demo=$!
sleep 1
SHOP_URL=http://127.0.0.1:8080/shop INDEX_URL=http://127.0.0.1:8080/index tmp/main & worker=$!

curl -X PUT 'http://127.0.0.1:8080/shop/record?kind=brand&id=acme' -d '{"name":"Apex"}'
sleep 3
curl 'http://127.0.0.1:8080/status'  # {"changes": 1, "acked": 1, "writes": 5000}
curl 'http://127.0.0.1:8080/index/entry?id=0000042'
kill $worker $demo
```

`tmp/main --help` lists the options for bursts, cascades, batches and fetches.

## The shop, at SHOP_URL
| Call | Reply |
|-|-|
| `GET /changes?after=40&limit=500` | `{"head":57,"changes":[{"position":41,"kind":"brand","id":"acme"}]}`: the first unacknowledged changes after 40, in order. `head` is the position of the latest change of all |
| `GET /record?kind=product&id=kettle` | `{"record":{"name":"Kettle","brand":"acme","categories":["tea"]}}`, or `{"record":null}` if there's none. A category may have a `"parent"` |
| `GET /referrers?kind=brand&id=acme&limit=500` | `{"referrers":[{"kind":"product","id":"kettle"}],"next":"…"}`: the records that refer to it directly, even if it's deleted. Unless `next` is null, it's sent back as `&after=…` |
| `POST /acks` with `{"positions":[43,41]}` | Any 2xx. They come in any order, and may be repeated |

Positions start at 1, become visible in order, and are never used again. A read shows every change
up to a `head` that was already sent, so it mustn't come from a lagging replica. Paging mustn't skip
a referrer that was there throughout, so page by key and not by offset.

## The index, at INDEX_URL
`POST /_bulk` is Elasticsearch's bulk call, so INDEX_URL ends with the index's name. An entry is
`{"product":{…},"brand":{…},"categories":[{…}]}`, under its product's id.

Each write and deletion has an external version: the feed's head from before its parts were read.
The index has to refuse a version that isn't above the one it has, even for a deleted entry. In
Elasticsearch, set `index.gc_deletes` to longer than a call could be delayed.

## What's proved, and what's tested
Proved:
- A change is only cleared for acknowledgment when its search for entries has ended, and each entry
  that was marked for it has been confirmed at a version that includes the change. Finding the
  entries, reading the index's replies and sending the acknowledgment are only tested.
- The queue doesn't hand out an entry again until it's told that the last rebuild has ended, and
  within a run, a batch's version is never below an earlier batch's. That older contents therefore
  never replace newer ones, or revive a deleted entry, is only tested.
- An entry is assembled as a deletion exactly when its product was fetched as absent.

Only tested: that no change is lost, that an entry which changes during its rebuild is rebuilt again,
that only affected entries are rebuilt, once for each burst, and that edits overtake cascades.
src/model.tests runs the planner in random orders with crashes and late writes, src/main.tests runs
the whole program with simulated faults, and test/cascade.py runs the built program. The index in
all of them is a fake, so it hasn't been tried against a real Elasticsearch.

With the demo's services, a cascade of 500,000 entries took 50 s and under 50 MB, and an edit made
during it was acknowledged in 0.45 s.
