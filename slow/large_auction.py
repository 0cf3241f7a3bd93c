"""The large auction has 524 daily batches of 5,000 lots, from 200 growers, of 200 roses in four
lengths. A tenth of the lots are g0's, and a tenth are of v0."""
import datetime
import random
from concurrent.futures import ThreadPoolExecutor

from auction import sale, stock, timed

DAYS = [(datetime.date(2025, 1, 1) + datetime.timedelta(number)).isoformat() for number in range(524)]
ONE_LOT = sale("g1", "v0", stems=100)


def open_auction(admin):
    """Loads it, and gives a clerk, and each grower's client by their code."""
    codes = [f"g{number}" for number in range(200)]
    stock(admin, {"rose": [f"v{number}" for number in range(200)], "tulip": []}, codes)
    growers = {code: admin.sign_up(name="A grower", role="grower", grower=code) for code in codes}
    clerk = admin.sign_up(name="Cees", role="clerk")

    def load(day):
        rng = random.Random(day)

        def pick():
            return 0 if rng.random() < 0.1 else rng.randrange(1, 200)

        clerk.put(f"/batches/{day}", sales=[
            sale(grower=f"g{pick()}", variety=f"v{pick()}", length_cm=rng.choice([40, 50, 60, 70]),
                 day=day, stems=rng.randrange(20, 4000), price=rng.randrange(100, 900) / 1000)
            for _ in range(5_000)
        ])

    with timed("loading the auction"), ThreadPoolExecutor(3) as pool:
        list(pool.map(load, DAYS))
    return clerk, growers
