#!/usr/bin/env python3
"""Runs the built program on large imports, with a small change after each."""
import asyncio
import sys

sys.dont_write_bytecode = True
from harness import running_worker, seconds_until
from services import Services


async def overtake(shop, what, key, record):
    """Makes a change once the import's burst has ended, and then lets the import finish."""
    size = len(shop.feed)
    shop.delay = 0.01
    async with running_worker(shop):
        await seconds_until(lambda: shop.read_to == size)
        await asyncio.sleep(1)

        change = shop.change(key, record)
        delay = await seconds_until(lambda: change in shop.acked)
        assert len(shop.acked) < size / 2, "the change waited for the import"
        print(f"a change after {what}: {delay:.2f} s")

        shop.delay = 0
        await seconds_until(lambda: len(shop.acked) == len(shop.feed))


async def import_prices(count):
    shop = Services(0)
    for n in range(count):
        shop.change(("product", str(n)), {"cents": n})

    last = count - 1
    await overtake(shop, f"{count} prices", ("product", str(last)), {"cents": -1})
    prices = [shop.index[str(n)]["document"]["product"]["cents"] for n in range(count)]
    assert prices == [*range(last), -1]
    assert shop.writes == count, "an entry was rebuilt twice"


async def rename_brands():
    shop = Services(1)
    for brand in range(200):
        for n in range(90):
            shop.store(("product", f"{brand}-{n}"), {"brand": str(brand)})
        shop.change(("brand", str(brand)), {"name": "Renamed"})

    await overtake(shop, "200 brands", ("brand", "acme"), {"name": "Renamed"})
    assert len(shop.index) == shop.writes == 200 * 90 + 1
    assert all(entry["document"]["brand"] == {"name": "Renamed"} for entry in shop.index.values())


async def main():
    await import_prices(20_000)
    await rename_brands()
    await import_prices(200_000)


asyncio.run(main())
