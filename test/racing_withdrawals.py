#!/usr/bin/env python3
"""The largest batch and its withdrawal are sent to two copies, up to 0.15 s apart, in either order."""
import time
from concurrent.futures import ThreadPoolExecutor

from auction import sale, server, stock

SALES = 10_000 * [sale()]

with server() as admin, server(copy=1) as other_copy, ThreadPoolExecutor(1) as pool:
    stock(admin, {"rose": ["naomi"]}, ["ann"])

    def withdraw(batch, delay):
        time.sleep(delay)
        return other_copy.call("DELETE", batch, expect=[200, 204])

    for number, gap in enumerate([-0.15, -0.01, 0, 0.02, 0.04, 0.06, 0.1, 0.15]):
        batch = f"/batches/try-{number}"
        withdrawal = pool.submit(withdraw, batch, max(gap, 0))
        time.sleep(max(-gap, 0))
        load = admin.call("PUT", batch, {"sales": SALES}, expect=[200, 409])
        assert (load.get("code"), withdrawal.result()) in [(None, None), ("withdrawn", {"loaded": False})]
        assert admin.get("/weeks/2026-W23/totals")["stems"] == 0
