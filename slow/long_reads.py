#!/usr/bin/env python3
"""The clerks' work, lists of lots and ending a token stay quick while the growers of a large
auction ask for their summaries."""
import time
import uuid
from concurrent.futures import ThreadPoolExecutor

from auction import server, timed
from large_auction import ONE_LOT, open_auction

PROMPTLY = 5


def check_work_goes_on():
    batch = f"/batches/{uuid.uuid4()}"
    with timed("  a load", within=PROMPTLY):
        clerk.put(batch, sales=[ONE_LOT])
    with timed("  a withdrawal", within=PROMPTLY):
        clerk.call("DELETE", batch, expect=[204])
    with timed("  a list of lots", within=PROMPTLY):
        growers["g1"].get("/growers/g1/lots")
    end_token(leaver)


def end_token(client):
    with timed("  ending a token", within=PROMPTLY):
        admin.call("DELETE", f"/accounts/{client.account}/token")


def ask_at_once(pool, count, expect):
    return [
        pool.submit(growers["g0"].call, "GET", "/growers/g0/summary", expect=expect)
        for _ in range(count)
    ]


def summary_of_2025(code):
    return growers[code].get(f"/growers/{code}/summary?from=2025-01-01&to=2025-12-31")


with server() as admin, ThreadPoolExecutor(200) as pool:
    clerk, growers = open_auction(admin)
    leaver = admin.sign_up(name="Leaver", role="clerk")
    with timed("the largest grower's summary"):
        alone = growers["g0"].get("/growers/g0/summary")

    for count in [14, 100]:
        with timed(f"{count} of them at once"):
            asked = ask_at_once(pool, count, expect=[200, 429])
            time.sleep(2)
            check_work_goes_on()
            with timed("  another grower's summary"):
                growers["g1"].get("/growers/g1/summary")
            shown = [each.result() for each in asked if "error" not in each.result()]
        assert shown and all(summary == alone for summary in shown)

    with timed("every grower's summary at once"):
        asked = {code: pool.submit(summary_of_2025, code) for code in growers}
        time.sleep(2)
        check_work_goes_on()
        together = {code: each.result() for code, each in asked.items()}
    assert all(together[code] == summary_of_2025(code) for code in list(growers)[::10])

    # Only the two that have their turn may still finish.
    asked = ask_at_once(pool, 100, expect=[200, 401, 429])
    time.sleep(2)
    end_token(growers["g0"])
    assert sum("error" not in each.result() for each in asked) <= 2
