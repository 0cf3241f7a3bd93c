"""The large auction has 524 daily batches of 5,000 lots, from 200 growers, of 200 roses in four
lengths. A tenth of the lots are g0's, and a tenth are of v0."""
import datetime
import random
from concurrent.futures import ThreadPoolExecutor

from auction import timed

DAYS = [(datetime.date(2025, 1, 1) + datetime.timedelta(number)).isoformat() for number in range(524)]
ONE_LOT = dict(grower="g1", variety="v0", length_cm=50, quality="A1", day="2026-06-01",
               stems=100, price=0.5)


def open_auction(admin):
    """Loads it, and gives a clerk, and each grower's client by their code."""
    for family in ["rose", "tulip"]:
        admin.put(f"/families/{family}", name="A family")
    growers = {}
    for number in range(200):
        admin.put(f"/varieties/v{number}", name="A rose", family="rose")
        admin.put(f"/growers/g{number}", name="A nursery")
        growers[f"g{number}"] = admin.sign_up(name="A grower", role="grower", grower=f"g{number}")
    clerk = admin.sign_up(name="Cees", role="clerk")

    def load(day):
        rng = random.Random(day)

        def pick():
            return 0 if rng.random() < 0.1 else rng.randrange(1, 200)

        clerk.put(f"/batches/{day}", sales=[
            dict(grower=f"g{pick()}", variety=f"v{pick()}", length_cm=rng.choice([40, 50, 60, 70]),
                 quality="A1", day=day, stems=rng.randrange(20, 4000), price=rng.randrange(100, 900) / 1000)
            for _ in range(5_000)
        ])

    with timed("loading the auction"), ThreadPoolExecutor(3) as pool:
        list(pool.map(load, DAYS))
    return clerk, growers
