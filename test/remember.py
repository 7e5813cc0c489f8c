#!/usr/bin/env python3
"""Runs the built program on a shop with few brands and categories, and counts its reads."""
import asyncio
import os
import subprocess
import sys
import time

sys.dont_write_bytecode = True
from harness import await_fill, next_index, running_worker, seconds_until
from services import Services

PRODUCTS = int(os.environ.get("PRODUCTS", 20_000))
DELAY = float(os.environ.get("DELAY", 0))  # the seconds that each reply takes


def new_shop():
    """It has 20 brands, and 50 categories under one more."""
    shop = Services(0)
    shop.delay = DELAY
    for n in range(20):
        shop.store(("brand", str(n)), {"name": f"Brand {n}"})
    for n in range(50):
        shop.store(("category", str(n)), {"name": f"Category {n}", "parent": "home"})
    for n in range(PRODUCTS):
        shop.store(("product", f"{n:07}"), {"brand": str(n % 20), "categories": [str(n % 50)]})
    return shop


def other_reads(shop, reads_per_product):
    """Checks the reads of products, and returns those of the other 71 records."""
    products = [count for (kind, _), count in shop.reads.items() if kind == "product"]
    assert products == [reads_per_product] * PRODUCTS
    assert len(shop.reads) == PRODUCTS + 71
    return shop.reads.total() - sum(products)


async def fill(*options):
    shop = new_shop()
    async with running_worker(shop, "--fill", *options, stdout=subprocess.PIPE) as worker:
        start = time.monotonic()
        await await_fill(worker, PRODUCTS)
        seconds = time.monotonic() - start

    reads = other_reads(shop, 1)
    print(" ".join(["--fill", *options]) + f": {reads} other reads, {seconds:.1f} s")
    return shop.index, reads


async def edit_everything(*options):
    shop = new_shop()
    indexes = [shop.index, shop.next_index] if options else [shop.index]
    async with running_worker(shop, *options):
        await asyncio.sleep(0.5)
        shop.reprice(PRODUCTS)
        await seconds_until(lambda: len(shop.acked) == PRODUCTS)

    for index in indexes:
        assert all(index[f"{n:07}"]["document"]["product"]["cents"] == n for n in range(PRODUCTS))
    reads = other_reads(shop, len(indexes))
    print(f"{PRODUCTS} edits, for {len(indexes)} of the indexes: {reads} other reads")
    assert reads <= 1000 * len(indexes)


async def main():
    entries, reads = await fill()
    plain_entries, plain_reads = await fill("--remember", "0")
    assert reads <= 300
    assert plain_reads == 71 * (PRODUCTS // 100), "a batch didn't read its own"
    assert len(entries) == PRODUCTS and entries == plain_entries

    await edit_everything()
    await edit_everything(*next_index())


asyncio.run(main())
