#!/usr/bin/env python3
"""Each kind of write that's long, or that loads could hold up, succeeds while clerks go on loading.
So does each of the loads."""
import contextlib
import threading
import time
import uuid
from concurrent.futures import ThreadPoolExecutor

from auction import sale, server, stock, timed

MAX_SALES = 10_000
loaded = []


def load(clerk, variety, count):
    batch = clerk.put(f"/batches/{uuid.uuid4()}", sales=count * [sale(variety=variety)])
    loaded.append(count)
    return batch["reference"]


@contextlib.contextmanager
def loading(clerk, varieties, count, pause=0.1):
    """Keeps four loaders busy with each variety until the block ends. Every batch has to succeed."""
    is_over = threading.Event()

    def keep_loading(variety):
        while not is_over.wait(pause):
            load(clerk, variety, count)

    with ThreadPoolExecutor(4 * len(varieties)) as pool:
        loaders = [pool.submit(keep_loading, variety) for variety in 4 * varieties]
        try:
            time.sleep(0.5)
            yield
        finally:
            is_over.set()
        for loader in loaders:
            loader.result()


def move_naomi(admin, family):
    with timed(f"moving to {family}"):
        admin.put("/varieties/naomi", name="Naomi", family=family)
    families = admin.get("/weeks/2026-W23/totals")["families"]
    assert {each["family"] for each in families} == {family, "other"}


def load_until_refused(clerk, deadline):
    batch = {"sales": 5_000 * [sale(variety="other")]}
    while "error" not in clerk.call("PUT", f"/batches/{uuid.uuid4()}", batch, expect=[200, 401]):
        loaded.append(5_000)
        assert time.monotonic() < deadline, "the token still works"


with server() as admin:
    stock(admin, {"rose": ["naomi"], "tulip": [], "other": ["other"]}, ["ann"])
    clerk = admin.sign_up(name="Cees", role="clerk")
    for _ in range(15):
        load(clerk, "naomi", MAX_SALES)

    for family, count in [("tulip", 20), ("rose", 1_000)]:
        with loading(clerk, ["naomi", "other"], count):
            move_naomi(admin, family)
            with timed("renaming"):
                admin.put("/varieties/naomi", name="Red Naomi", family=family)
                admin.put(f"/families/{family}", name="Renamed")
                admin.put("/growers/ann", name="Ann de Vries")
            with timed("loading and withdrawing the largest batch"):
                admin.call("DELETE", f"/batches/{load(admin, 'naomi', MAX_SALES)}")
                loaded.append(-MAX_SALES)

    # From here on, the loads overlap with no gap between them.
    with loading(clerk, ["naomi", "naomi"], count=5_000, pause=0):
        move_naomi(admin, "tulip")

    with ThreadPoolExecutor(8) as pool:
        loaders = [pool.submit(load_until_refused, clerk, time.monotonic() + 40) for _ in range(8)]
        time.sleep(0.5)
        with timed("ending a busy clerk's token"):
            admin.call("DELETE", "/accounts/2/token")
        for loader in loaders:
            loader.result()

    assert admin.get("/weeks/2026-W23/totals")["stems"] == sum(loaded)
