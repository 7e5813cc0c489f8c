"""A shop and two search indexes in memory, for the demo and for the scripts here.

    python3 test/services.py PORT PRODUCTS

The shop is at /shop, and the indexes at /index and /next. To try them by hand, PUT or DELETE
/shop/record to change a record, GET /index/entry?id=ID or /next/entry?id=ID to see an entry, and
GET /status for the totals.
"""
import asyncio
import bisect
import collections
import json
import sys
import time
import urllib.parse


CATALOG = ("catalog", "")  # The list of products is kept as this one's referrers.
CONFLICT = "[{}]: version conflict, current version [{}] is higher or equal to the one provided [{}]"


def references(record):
    found = [("category", id) for id in record.get("categories", [])]
    for field, kind in [("brand", "brand"), ("parent", "category")]:
        if field in record:
            found.append((kind, record[field]))
    return set(found)


class Bucket:
    """A rate limit, which is full at first."""

    def __init__(self, rate, size):
        self.rate, self.size, self.tokens, self.time = rate, size, size, time.monotonic()

    def take(self):
        now = time.monotonic()
        self.tokens, self.time = min(self.size, self.tokens + (now - self.time) * self.rate), now
        if self.tokens < 1:
            return False
        self.tokens -= 1
        return True


class Services:
    def __init__(self, products):
        self.records = {}
        self.referrers = collections.defaultdict(list)  # Each list is sorted.
        self.feed = []  # The change at position p is feed[p - 1].
        self.acked = set()
        self.index = {}
        self.next_index = {}
        self.writes = 0  # to both indexes
        self.reads = collections.Counter()  # how often each record was asked for
        self.hung = set()  # the paths whose calls are taken and never answered
        self.hung_records = set()  # the same for the reads of these
        self.shop_limit = None  # a Bucket for its calls
        self.refusal = lambda index, id: None  # the item with which an index refuses an entry
        self.read_to = 0  # how far the worker has read the feed
        self.delay = 0  # the seconds that each reply takes
        self.store(("brand", "acme"), {"name": "Acme"})
        self.store(("category", "home"), {"name": "Home"})
        self.store(("category", "tea"), {"name": "Tea", "parent": "home"})
        for n in range(products):
            product = {"name": f"Kettle {n}", "brand": "acme", "categories": ["tea"]}
            self.store(("product", f"{n:07}"), product)

    def store(self, key, record):
        lists = {CATALOG} if key[0] == "product" else set()
        if key in self.records:
            for target in references(self.records.pop(key)) | lists:
                del self.referrers[target][bisect.bisect_left(self.referrers[target], key)]
        if record is not None:
            self.records[key] = record
            for target in references(record) | lists:
                bisect.insort(self.referrers[target], key)

    def change(self, key, record):
        self.store(key, record)
        self.feed.append(key)
        return len(self.feed)

    def reprice(self, products):
        """Changes each of the numbered products, so that its price is its number."""
        for n in range(products):
            key = ("product", f"{n:07}")
            self.change(key, self.records[key] | {"cents": n})

    def changes(self, after, limit):
        self.read_to = after
        found = []
        for position in range(after + 1, len(self.feed) + 1):
            if len(found) == limit:
                break
            if position not in self.acked:
                kind, id = self.feed[position - 1]
                found.append({"position": position, "kind": kind, "id": id})
        return {"head": len(self.feed), "changes": found}

    def referrer_page(self, target, after, limit):
        keys = self.referrers[target]
        start = bisect.bisect_right(keys, tuple(after.split("/", 1))) if after else 0
        page = keys[start:start + limit]
        return {
            "referrers": [{"kind": kind, "id": id} for kind, id in page],
            "next": "/".join(page[-1]) if start + limit < len(keys) else None,
        }

    def product_page(self, after, limit):
        page = self.referrer_page(CATALOG, after, limit)
        return {"products": [each["id"] for each in page["referrers"]], "next": page["next"]}

    def bulk(self, index, body):
        lines, items = iter(body.splitlines()), []
        for line in lines:
            [(action, target)] = json.loads(line).items()
            document = json.loads(next(lines)) if action == "index" else None
            id, version = target["_id"], target["version"]
            if refusal := self.refusal(index, id):
                items.append({action: {"_id": id, **refusal}})
                continue
            is_newer = id not in index or index[id]["version"] < version
            if is_newer:
                index[id] = {"version": version, "document": document}
            self.writes += 1
            outcome = {"_id": id, "status": 200 if is_newer else 409}
            if not is_newer:
                outcome["error"] = {"reason": CONFLICT.format(id, index[id]["version"], version)}
            items.append({action: outcome})
        return {"items": items}

    def respond(self, method, path, query, body):
        key = (query.get("kind"), query.get("id"))
        match method, path:
            case "GET", "/shop/changes":
                return self.changes(int(query["after"]), int(query["limit"]))
            case "GET", "/shop/referrers":
                return self.referrer_page(key, query.get("after"), int(query["limit"]))
            case "GET", "/shop/products":
                return self.product_page(query.get("after"), int(query["limit"]))
            case "GET", "/shop/record":
                self.reads[key] += 1
                return {"record": self.records.get(key)}
            case "PUT" | "DELETE", "/shop/record":
                return {"position": self.change(key, json.loads(body) if body else None)}
            case "POST", "/shop/acks":
                self.acked.update(json.loads(body)["positions"])
                return {}
            case "POST", "/index/_bulk":
                return self.bulk(self.index, body)
            case "POST", "/next/_bulk":
                return self.bulk(self.next_index, body)
            case "GET", "/index/entry":
                return self.index.get(query["id"])
            case "GET", "/next/entry":
                return self.next_index.get(query["id"])
            case "GET", "/status":
                return {"changes": len(self.feed), "acked": len(self.acked), "writes": self.writes}

    async def serve_connection(self, reader, writer):
        try:
            while True:
                request, *headers = (await reader.readuntil(b"\r\n\r\n")).decode().split("\r\n")
                method, target, _ = request.split(" ")
                sizes = [h.split(":")[1] for h in headers if h.lower().startswith("content-length:")]
                body = await reader.readexactly(int(sizes[0])) if sizes else b""
                path, _, query = target.partition("?")
                query = dict(urllib.parse.parse_qsl(query))
                if path in self.hung or (query.get("kind"), query.get("id")) in self.hung_records:
                    continue
                if path.startswith("/shop/") and self.shop_limit and not self.shop_limit.take():
                    answer, status = {}, b"429 Too Many Requests"
                else:
                    answer = self.respond(method, path, query, body)
                    status = b"404 Not Found" if answer is None else b"200 OK"
                reply = json.dumps(answer).encode() + b"\n"
                if self.delay:
                    await asyncio.sleep(self.delay)
                writer.write(b"HTTP/1.1 %b\r\ncontent-length: %d\r\n\r\n%b" % (status, len(reply), reply))
        except (asyncio.IncompleteReadError, ConnectionError):
            writer.close()

    async def listen(self, port):
        return await asyncio.start_server(self.serve_connection, "127.0.0.1", port)


async def run_demo(port, products):
    async with await Services(products).listen(port):
        await asyncio.sleep(3600)  # A demo that's forgotten stops by itself.


if __name__ == "__main__":
    asyncio.run(run_demo(int(sys.argv[1]), int(sys.argv[2])))
