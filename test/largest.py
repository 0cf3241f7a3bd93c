#!/usr/bin/env python3
"""Sends the largest batch, with the longest codes and the largest numbers, the longest
histories, and a crowd of rivals."""
import datetime
from fractions import Fraction

from auction import sale, server, stock, timed

MAX_SALES, MAX_STEMS, MAX_PRICE = 10_000, 1_000_000, 1_000
FAMILY, VARIETY, GROWER = "f" * 40, "v" * 40, "g" * 40
ALL_TIME = "1900-W01..2999-W52"


def sales(count, day, price):
    """Each of 4,000 products in turn."""
    return [
        sale(GROWER, VARIETY, 1 + i % 1000, ["A1", "A2", "B1", "B2"][i // 1000 % 4], day, MAX_STEMS, price)
        for i in range(count)
    ]


with server() as admin:
    stock(admin, {FAMILY: [VARIETY]}, [GROWER])

    too_many = {"sales": sales(MAX_SALES + 1, "2024-01-01", 1)}
    admin.call("PUT", "/batches/too-many", too_many, expect=[400])
    with timed("loading"):
        batch = admin.put("/batches/cheap", sales=sales(MAX_SALES, "2024-01-01", 0.001))
    assert batch["stems"] == MAX_SALES * MAX_STEMS
    admin.put("/batches/dear", sales=sales(MAX_SALES, "2024-01-08", MAX_PRICE))

    with timed("totals"):
        totals = admin.get("/weeks/2024-W02/totals")
    assert totals["turnover"] == MAX_SALES * MAX_STEMS * MAX_PRICE

    with timed("the index"):
        weeks = admin.get(f"/families/{FAMILY}/index")["weeks"]
    assert abs(weeks[1]["index"] / 100_000_000 - 1) < 1e-7

    with timed("the movers"):
        why = admin.get(f"/families/{FAMILY}/index/2024-W02")
    assert sum(mover["contribution"] for mover in why["movers"]) == weeks[1]["change_percent"]

    with timed("a comparison"):
        found = admin.get(f"/families/{FAMILY}/comparison?period=2024-W02&against=2024-W01")
    assert found["movers"] == why["movers"] and found["change_percent"] == why["change_percent"]
    assert found["mix_percent"] == 0 and found["after"]["matched_percent"] == 100

    with timed("a page of lots"):
        assert len(admin.get(f"/growers/{GROWER}/lots")["items"]) == 200

    with timed("a summary"):
        summary = admin.get(f"/growers/{GROWER}/summary?from=2024-01-08")
    assert (summary["lots"], summary["turnover"]) == (MAX_SALES, totals["turnover"])

    with timed("withdrawing"):
        admin.call("DELETE", "/batches/dear")

    stock(admin, {"old": ["old"]})
    mondays = [datetime.date(1900, 1, 1) + datetime.timedelta(weeks=week) for week in range(6_500)]
    admin.put("/batches/history", sales=[
        sale(GROWER, "old", day=monday, stems=MAX_STEMS, price=[0.25, 0.75][week % 2])
        for week, monday in enumerate(mondays)
    ])
    with timed("an index since 1900"):
        weeks = admin.get("/families/old/index")["weeks"]
    assert [week["index"] for week in weeks] == [100, 300] * 3_250
    with timed("each of its weeks against a year before"):
        weeks = admin.get("/families/old/index?against=year-before")["weeks"]
    assert [week["direct"] is None for week in weeks] == [True] * 52 + [False] * 6_448

    # No two of these weeks have a product in common until the last, which passes over all the rest.
    stock(admin, {"odd": ["odd-0", "odd-1"]})
    products = sales(4_000, mondays[0], 0.25)
    odd = [
        {**products[week % 4_000], "variety": f"odd-{week // 4_000}", "day": monday.isoformat()}
        for week, monday in enumerate(mondays[:-1])
    ]
    admin.put("/batches/odd", sales=odd + [{**odd[0], "day": mondays[-1].isoformat(), "price": 0.75}])
    with timed("an index of odd weeks since 1900"):
        weeks = admin.get("/families/odd/index")["weeks"]
    assert [week["index"] for week in weeks] == [100] * 6_499 + [300]
    with timed("its last two weeks"):
        assert admin.get(f"/families/odd/index?base={weeks[-2]['week']}")["weeks"][1] == weeks[-1]
    with timed("its last movers"):
        why = admin.get(f"/families/odd/index/{weeks[-1]['week']}")
    assert (why["compared_with"], why["change_percent"]) == ("1900-W01", 200)

    # The first product's price over all time is 0.50, and the others have had only one.
    with timed("each of its weeks against all time"):
        weeks = admin.get(f"/families/odd/index?against={ALL_TIME}")["weeks"]
    assert [week["direct"]["change_percent"] for week in weeks] == [-50] + [0] * 6_498 + [50]
    with timed("all time against a year before"):
        found = admin.get(f"/families/odd/comparison?period={ALL_TIME}")
    assert (len(found["movers"]), found["change_percent"]) == (6_499, 0)

    growers = [f"grower-{number}" for number in range(3_000)]
    stock(admin, {}, growers)
    admin.put("/batches/crowd", sales=[
        sale(each, VARIETY, day="2024-02-05", stems=MAX_STEMS) for each in growers + [GROWER] * 200
    ])
    with timed("a page of lots with 3,000 rivals"):
        lots = admin.get(f"/growers/{GROWER}/lots?variety={VARIETY}")["items"]
    assert [each["benchmark"]["premium_percent"] for each in lots] == [0] * 200

    # Each week's mean price is a fraction with a denominator of its own.
    own = [sale(growers[0], "old", day=monday, stems=MAX_STEMS) for monday in mondays]
    for grower in growers[1:3]:
        admin.put(f"/batches/of-{grower}", sales=[
            {**each, "grower": grower, "stems": 1 + week} for week, each in enumerate(own)
        ])
    admin.put("/batches/own", sales=[{**each, "price": MAX_PRICE} for each in own])
    with timed("a summary since 1900"):
        summary = admin.get(f"/growers/{growers[0]}/summary?variety=old")
    prices = [
        Fraction(MAX_STEMS * [1, 3][week % 2] // 4 + 1 + week, MAX_STEMS + 2 * (1 + week))
        for week in range(len(own))
    ]
    assert summary["compared_stems"] == len(own) * MAX_STEMS
    assert summary["premium_percent"] == round(100 * (len(own) * MAX_PRICE / sum(prices) - 1), 4)
