#!/usr/bin/env python3
"""Runs the built program on a large shop: a cascade with an edit in it, and then a long backlog."""
import asyncio
import os
import sys
import time

sys.dont_write_bytecode = True
from harness import running_worker, seconds_until
from services import Services

PRODUCTS = int(os.environ.get("PRODUCTS", 30_000))


def documents(shop):
    return [shop.index[f"{n:07}"]["document"] for n in range(PRODUCTS)]


async def rename_brand(shop):
    start = time.monotonic()
    shop.change(("category", "home"), {"name": "House"})
    rename = shop.change(("brand", "acme"), {"name": "Apex"})
    await seconds_until(lambda: shop.writes > 0)

    edit = shop.change(("product", "spade"), {"name": "Spade"})
    delay = await seconds_until(lambda: edit in shop.acked)
    assert rename not in shop.acked, "the edit waited for the cascade"

    await seconds_until(lambda: len(shop.acked) == len(shop.feed))
    assert shop.writes == PRODUCTS + 1, "an entry was rebuilt twice"
    for document in documents(shop):
        assert document["brand"] == {"name": "Apex"}
        assert document["categories"][1] == {"name": "House"}
    print(f"cascade of {PRODUCTS}: {time.monotonic() - start:.1f} s, and an edit in it: {delay:.2f} s")


async def reprice_everything(shop):
    shop.reprice(PRODUCTS)
    seconds = await seconds_until(lambda: len(shop.acked) == len(shop.feed))
    assert [document["product"]["cents"] for document in documents(shop)] == list(range(PRODUCTS))
    print(f"backlog of {PRODUCTS}: {seconds:.1f} s")


async def main():
    shop = Services(PRODUCTS)
    async with running_worker(shop):
        await rename_brand(shop)
        await reprice_everything(shop)


asyncio.run(main())
