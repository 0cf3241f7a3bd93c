#!/usr/bin/env python3
"""A large auction's busiest variety is moved back and forth, while clerks withdraw and load."""
import datetime
import time
import uuid
from concurrent.futures import ThreadPoolExecutor

from auction import server, timed
from large_auction import DAYS, ONE_LOT, open_auction


def move(family):
    start = time.monotonic()
    admin.put("/varieties/v0", name="A rose", family=family)
    return time.monotonic() - start


def keep_doing(moving, pause, next_request):
    """A request that has waited 30 s for the move gets a 503, and is sent again."""
    time.sleep(1)
    while not moving.done():
        request = next_request()
        while "error" in (clerk.call(*request, expect=[200, 204, 503]) or {}):
            pass
        time.sleep(pause)


def withdrawal():
    reference = days_left.pop()
    del stems[reference]
    return "DELETE", f"/batches/{reference}"


def load():
    reference = str(uuid.uuid4())
    stems[reference] = ONE_LOT["stems"]
    return "PUT", f"/batches/{reference}", {"sales": [ONE_LOT]}


with server() as admin, ThreadPoolExecutor(3) as pool:
    clerk, _ = open_auction(admin)
    pages = [clerk.get("/batches?limit=500")]
    pages.append(clerk.get(f"/batches?after={pages[0]['next']}"))
    stems = {batch["reference"]: batch["stems"] for page in pages for batch in page["items"]}
    days_left = list(DAYS)

    alone = max(move(family) for family in ["tulip", "rose"])
    print(f"a move alone: {alone:.2f} s")
    for family in ["tulip", "rose", "tulip", "rose", "tulip"]:
        moving = pool.submit(move, family)
        clerks = [pool.submit(keep_doing, moving, 3, withdrawal), pool.submit(keep_doing, moving, 1, load)]
        with timed("a move among withdrawals and loads", within=2 * alone):
            moving.result()
        for each in clerks:
            each.result()

    weeks = {datetime.date.fromisoformat(day).strftime("%G-W%V") for day in DAYS}
    totals = [clerk.get(f"/weeks/{week}/totals") for week in weeks]
    assert sum(week["stems"] for week in totals) == sum(stems.values())
    for family in [family for week in totals for family in week["families"]]:
        for variety in family["varieties"]:
            assert (variety["variety"] == "v0") == (family["family"] == "tulip")
