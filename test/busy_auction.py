#!/usr/bin/env python3
"""Four clerks load a busy auction through two copies of the server, while an analyst reads it.

Each batch is sent to both copies at once. Set WEEKS to try a longer history.
"""
import datetime
import os
import random
from concurrent.futures import ThreadPoolExecutor

from auction import Client, sale, server, stock, timed

WEEKS = int(os.environ.get("WEEKS", 3))
DAYS_A_WEEK, LOTS_A_DAY = 5, 10_000
GROWERS, VARIETIES = 200, 400
FIRST_MONDAY = datetime.date(2024, 1, 1)
EVER = "2024-W01..2999-W52"


def sales_of(day):
    """Prices stand still, while longer stems take over the market."""
    rng = random.Random(day.toordinal())
    season = (day - FIRST_MONDAY).days / (7 * WEEKS)
    sales = []
    for _ in range(LOTS_A_DAY):
        variety = int(VARIETIES * rng.random() ** 3)
        length = 10 * round(rng.triangular(4, 9, 4 + 5 * season))
        sales.append(sale(
            grower=f"g{rng.randrange(GROWERS)}", variety=f"v{variety}", length_cm=length,
            quality=rng.choice(["A1", "A1", "A2"]), day=day,
            stems=rng.randrange(20, 4000), price=(7 * length + variety) / 1000,
        ))
    return sales


def check_levels(totals):
    for level in ["families", "growers", "days"]:
        assert sum(part["stems"] for part in totals[level]) == totals["stems"]
        assert sum(part["turnover"] for part in totals[level]) == totals["turnover"]


with server() as admin, server(copy=1) as other_copy:
    stock(admin, {"rose": [f"v{n}" for n in range(VARIETIES)]}, [f"g{n}" for n in range(GROWERS)])
    clerk = admin.sign_up(name="Cees", role="clerk")
    analyst = admin.sign_up(name="Anna", role="analyst")
    grower = admin.sign_up(name="Gijs", role="grower", grower="g0")
    clerks = [clerk, Client(other_copy.port, clerk.token)]
    days = [
        FIRST_MONDAY + datetime.timedelta(weeks=week, days=day)
        for week in range(WEEKS) for day in range(DAYS_A_WEEK)
    ]

    def load(day, client):
        return client.put(f"/batches/{day}", sales=sales_of(day))

    with timed(f"loading {len(days) * LOTS_A_DAY} lots"), ThreadPoolExecutor(4) as pool:
        loads = [pool.submit(load, day, client) for day in days for client in clerks]
        summaries = []
        while not loads[2 * DAYS_A_WEEK].done():
            summaries.append(grower.get(f"/growers/g0/summary?from={days[3]}&to={days[3]}"))
            totals = analyst.get("/weeks/2024-W01/totals")
            check_levels(totals)
            if totals["stems"] > 0:
                # Both sides are read at one moment, even while their lots are being loaded.
                found = analyst.get(f"/families/rose/comparison?period={EVER}&against={EVER}")
                assert found["before"] == found["after"]
        batches = [each.result() for each in loads]
    assert batches[0::2] == batches[1::2]

    # A summary has all of a day's batch or none of it.
    whole = grower.get(f"/growers/g0/summary?from={days[3]}&to={days[3]}")
    empty = grower.get("/growers/g0/summary?variety=unknown")
    assert all(summary in (whole, empty) for summary in summaries)

    with timed("the index"):
        weeks = analyst.get("/families/rose/index")["weeks"]
    assert [week["index"] for week in weeks] == [100] * WEEKS
    assert weeks[-1]["average_price"] > weeks[0]["average_price"]
    assert sum(week["stems"] for week in weeks) == sum(batch["stems"] for batch in batches[0::2])

    with timed("the movers"):
        why = analyst.get(f"/families/rose/index/{weeks[-1]['week']}")
    assert why["movers"] and all(mover["contribution"] == 0 for mover in why["movers"])

    with timed("each week against all of them"):
        directs = [week["direct"] for week in analyst.get(f"/families/rose/index?against={EVER}")["weeks"]]
    assert [direct["change_percent"] for direct in directs] == [0] * WEEKS
    assert directs[0]["mix_percent"] < 0 < directs[-1]["mix_percent"]

    with timed("a week's totals"):
        totals = analyst.get(f"/weeks/{weeks[-1]['week']}/totals")
    check_levels(totals)
    assert totals["stems"] == weeks[-1]["stems"]

    with timed("a page of lots"):
        lots = grower.get("/growers/g0/lots")["items"]
    assert {lot["benchmark"] and lot["benchmark"]["premium_percent"] for lot in lots} == {0, None}

    pages = [grower.get("/growers/g0/lots")]
    while pages[-1].get("next"):
        pages.append(grower.get(f"/growers/g0/lots?after={pages[-1]['next']}"))
    lots = [lot for page in pages for lot in page["items"]]
    with timed(f"a summary of {len(lots)} lots"):
        summary = grower.get("/growers/g0/summary")
    assert summary["lots"] == len(lots) and summary["stems"] == sum(lot["stems"] for lot in lots)
    assert summary["turnover"] == sum(lot["stems"] * lot["price"] for lot in lots)
    assert summary["compared_stems"] == sum(lot["stems"] for lot in lots if lot["benchmark"])
    assert summary["premium_percent"] == 0
