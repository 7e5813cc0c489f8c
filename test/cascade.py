#!/usr/bin/env python3
"""Runs the built program on a large shop: a cascade with an edit in it, and then a long backlog."""
import asyncio
import os
import subprocess
import sys
import time

sys.dont_write_bytecode = True
from services import Services

PRODUCTS = int(os.environ.get("PRODUCTS", 30_000))


async def seconds_until(condition):
    start = time.monotonic()
    while not condition():
        assert time.monotonic() - start < 300, "the worker is stuck"
        await asyncio.sleep(0.01)
    return time.monotonic() - start


def start_worker():
    url = os.environ["URL"]
    settings = {"SHOP_URL": f"{url}/shop", "INDEX_URL": f"{url}/index"}
    return subprocess.Popen([os.environ["PROGRAM"]], env=os.environ | settings)


def documents(shop):
    return [shop.index[f"{n:07}"]["document"] for n in range(PRODUCTS)]


async def rename_brand(shop):
    start = time.monotonic()
    shop.change(("category", "home"), {"name": "House"})
    rename = shop.change(("brand", "acme"), {"name": "Apex"})
    await seconds_until(lambda: shop.writes > 0)

    edit = shop.change(("product", "spade"), {"name": "Spade"})
    delay = await seconds_until(lambda: edit in shop.acked)
    assert rename not in shop.acked, "the edit waited for the cascade"

    await seconds_until(lambda: len(shop.acked) == len(shop.feed))
    assert shop.writes == PRODUCTS + 1, "an entry was rebuilt twice"
    for document in documents(shop):
        assert document["brand"] == {"name": "Apex"}
        assert document["categories"][1] == {"name": "House"}
    print(f"cascade of {PRODUCTS}: {time.monotonic() - start:.1f} s, and an edit in it: {delay:.2f} s")


async def reprice_everything(shop):
    for n in range(PRODUCTS):
        key = ("product", f"{n:07}")
        shop.records[key]["cents"] = n
        shop.feed.append(key)

    seconds = await seconds_until(lambda: len(shop.acked) == len(shop.feed))
    assert [document["product"]["cents"] for document in documents(shop)] == list(range(PRODUCTS))
    print(f"backlog of {PRODUCTS}: {seconds:.1f} s")


async def main():
    shop = Services(PRODUCTS)
    async with await shop.listen(int(os.environ["PORT"])):
        worker = start_worker()
        try:
            await rename_brand(shop)
            await reprice_everything(shop)
        finally:
            worker.terminate()
            worker.wait()
            await asyncio.sleep(0.1)  # The worker's connections close in this time.


asyncio.run(main())
