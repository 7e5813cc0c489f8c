"""Runs the built program against the services, for the scripts here."""
import asyncio
import contextlib
import os
import subprocess
import time

PORT = int(os.environ["PORT"])


def next_index(port=PORT):
    """The option that gives the worker the services' second index."""
    return ("--next-index", f"http://127.0.0.1:{port}/next")


async def seconds_until(condition):
    start = time.monotonic()
    while not condition():
        assert time.monotonic() - start < 300, "the worker is stuck"
        await asyncio.sleep(0.01)
    return time.monotonic() - start


async def next_report(worker):
    return (await asyncio.wait_for(asyncio.to_thread(worker.stdout.readline), 30)).decode()


async def await_fill(worker, products):
    """Reads the worker's reports up to the last, which has to count this many products."""
    while (report := await next_report(worker)).startswith("fill: "):
        pass
    assert report == f"fill complete: {products} products\n", report


@contextlib.asynccontextmanager
async def running_worker(shop, *options, port=PORT, **streams):
    url = f"http://127.0.0.1:{port}"
    settings = {"SHOP_URL": f"{url}/shop", "INDEX_URL": f"{url}/index"}
    async with await shop.listen(port):
        worker = subprocess.Popen([os.environ["PROGRAM"], *options], env=os.environ | settings, **streams)
        try:
            yield worker
        finally:
            worker.terminate()
            worker.wait()
            await asyncio.sleep(0.1)  # The worker's connections close in this time.
