#!/usr/bin/env python3
"""Runs the built program against rate limits, a record whose reads hang, and a slow log."""
import asyncio
import os
import statistics
import subprocess
import sys
import time

sys.dont_write_bytecode = True
from harness import PORT, next_index, running_worker, seconds_until
from services import Bucket, Services

QUIET = {"stdout": subprocess.DEVNULL, "stderr": subprocess.DEVNULL}


async def edit_until(shop, what, is_done, limit):
    """Makes an edit each second, and checks how soon those reach the live index and the work ends."""
    start, delays = time.monotonic(), []
    while not is_done() or not delays:
        assert time.monotonic() - start < limit, f"{what} is too slow"
        await asyncio.sleep(1)
        id = f"edit-{len(delays)}"
        shop.change(("product", id), {"brand": "acme"})
        delays.append(await seconds_until(lambda: id in shop.index))

    usual = statistics.median(delays)
    print(f"{what}: {time.monotonic() - start:.0f} s, with edits in {usual:.2f} s, or {max(delays):.2f} s at worst")
    assert usual < 0.8 and max(delays) < 3, f"{what} held up an edit"


def count_products(index):
    return sum(id.isdigit() for id in index)


async def cascade_to_a_limited_index(port):
    shop, bucket = Services(5000), Bucket(200, 200)
    shop.refusal = lambda index, id: None if bucket.take() else {"status": 429}
    rename = shop.change(("brand", "acme"), {"name": "Apex"})
    async with running_worker(shop, port=port, **QUIET):
        await edit_until(shop, "a cascade to a limited index", lambda: rename in shop.acked, 60)


async def import_from_a_limited_shop(port):
    shop = Services(5000)
    shop.shop_limit = Bucket(200, 20)
    shop.reprice(5000)
    async with running_worker(shop, port=port, **QUIET):
        await seconds_until(lambda: shop.index)
        await edit_until(shop, "an import from a limited shop", lambda: count_products(shop.index) == 5000, 60)


async def fill_with_a_hung_brand(port):
    shop = Services(0)
    for n in range(5000):
        shop.store(("product", f"{n:07}"), {"brand": str(n % 20)})
    shop.hung_records.add(("brand", "7"))
    async with running_worker(shop, "--fill", port=port, **QUIET):
        await edit_until(shop, "a fill with a hung brand", lambda: count_products(shop.index) == 4750, 30)


async def rejected_fill_with_a_slow_log(port):
    shop, log = Services(50_000), bytearray()
    rejection = {"status": 400, "error": {"reason": "failed to parse " * 100}}
    shop.refusal = lambda index, id: rejection if index is shop.next_index else None

    async def read_slowly(pipe):
        os.set_blocking(pipe.fileno(), False)
        while True:
            log.extend(pipe.raw.read(1000) or b"")
            await asyncio.sleep(0.1)

    options = ("--fill", *next_index(port))
    async with running_worker(shop, *options, port=port, stdout=subprocess.DEVNULL, stderr=subprocess.PIPE) as worker:
        reader, end = asyncio.create_task(read_slowly(worker.stderr)), time.monotonic() + 15
        await edit_until(shop, "a rejected fill with a slow log", lambda: time.monotonic() > end, 30)
        reader.cancel()

    assert b"next index: lines left out of the log: " in log
    assert log.count(b"\n") <= 10 * 20


async def others(port):
    await fill_with_a_hung_brand(port)
    await rejected_fill_with_a_slow_log(port)


async def main():
    await asyncio.gather(cascade_to_a_limited_index(PORT), import_from_a_limited_shop(PORT + 1), others(PORT + 2))


asyncio.run(main())
