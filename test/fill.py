#!/usr/bin/env python3
"""Runs the built program with a next index: a fill with changes in it, and an index that hangs."""
import asyncio
import os
import re
import subprocess
import sys
import time

sys.dont_write_bytecode = True
from harness import await_fill, next_index, next_report, running_worker, seconds_until
from services import Services

PRODUCTS = int(os.environ.get("PRODUCTS", 20_000))


class WatchedShop(Services):
    """Deletes one product just after the fill has read it."""

    def respond(self, method, path, query, body):
        answer = super().respond(method, path, query, body)
        if query.get("id") == "0000250" and not self.feed:
            self.change(("product", "0000250"), None)
        return answer


def products_in(index):
    return {id: entry["document"]["product"] for id, entry in index.items() if entry["document"]}


def products_of(shop):
    return {id: record for (kind, id), record in shop.records.items() if kind == "product"}


async def fill_with_changes():
    shop = WatchedShop(PRODUCTS)
    shop.delay = 0.01
    async with running_worker(shop, "--fill", *next_index(), stdout=subprocess.PIPE) as worker:
        start = time.monotonic()
        await seconds_until(lambda: shop.feed)
        shop.change(("product", f"{PRODUCTS - 1:07}"), {"name": "Edited"})
        shop.change(("product", "0000000a"), {"name": "Created"})
        delay = await seconds_until(lambda: len(shop.acked) == 3)
        assert len(shop.next_index) < PRODUCTS / 2, "the changes waited for the fill"

        # With calls this slow, the fill can't have ended by the first report.
        report = await next_report(worker)
        assert re.fullmatch(r"fill: \d+ done, 0 failing\n", report), report
        shop.delay = 0
        await await_fill(worker, PRODUCTS)

        assert products_in(shop.next_index) == products_of(shop)
        assert sorted(shop.index) == ["0000000a", "0000250", f"{PRODUCTS - 1:07}"]
        print(f"fill of {PRODUCTS}: {time.monotonic() - start:.1f} s, and changes in it: {delay:.2f} s")


async def backlog_behind_a_hung_index():
    """The next index gets so far behind that it stops reading the feed, which the live one mustn't."""
    shop = Services(0)
    shop.hung.add("/next/_bulk")
    for n in range(12_000):
        shop.change(("product", str(n)), {"cents": n})

    async with running_worker(shop, "--import-size", "20000", *next_index()):
        await seconds_until(lambda: len(shop.index) == 12_000)
        shop.change(("product", "spade"), {"name": "Spade"})
        delay = await seconds_until(lambda: "spade" in shop.index)
        assert delay < 10, "the edit waited for the next index"
        assert not shop.acked
        print(f"an edit while the next index hangs: {delay:.2f} s")

    shop.hung.clear()
    async with running_worker(shop, *next_index()):
        await seconds_until(lambda: len(shop.acked) == len(shop.feed))
        assert products_in(shop.index) == products_in(shop.next_index) == products_of(shop)


async def main():
    await fill_with_changes()
    await backlog_behind_a_hung_index()


asyncio.run(main())
