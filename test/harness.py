"""Runs the built program against the services, for the scripts here."""
import asyncio
import contextlib
import os
import subprocess
import time


async def seconds_until(condition):
    start = time.monotonic()
    while not condition():
        assert time.monotonic() - start < 300, "the worker is stuck"
        await asyncio.sleep(0.01)
    return time.monotonic() - start


@contextlib.asynccontextmanager
async def running_worker(shop, *options, port=int(os.environ["PORT"]), **streams):
    url = f"http://127.0.0.1:{port}"
    settings = {"SHOP_URL": f"{url}/shop", "INDEX_URL": f"{url}/index"}
    async with await shop.listen(port):
        worker = subprocess.Popen([os.environ["PROGRAM"], *options], env=os.environ | settings, **streams)
        try:
            yield worker
        finally:
            worker.terminate()
            worker.wait()
            await asyncio.sleep(0.1)  # The worker's connections close in this time.
