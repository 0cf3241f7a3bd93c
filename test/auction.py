"""What the scripts share: starting the built server, calling it, and filling an auction."""
import contextlib
import json
import os
import subprocess
import time
import urllib.error
import urllib.request
from decimal import Decimal

ADMIN_TOKEN = "the-admin-token-for-scripts"


class Client:
    def __init__(self, port, token, account=None):
        self.port, self.token, self.account = port, token, account

    def call(self, method, path, body=None, expect=(200, 201, 204)):
        request = urllib.request.Request(
            f"http://127.0.0.1:{self.port}{path}",
            data=None if body is None else json.dumps(body).encode(),
            method=method,
            headers={"authorization": f"Bearer {self.token}", "content-type": "application/json"},
        )
        try:
            reply = urllib.request.urlopen(request, timeout=600)
        except urllib.error.HTTPError as refusal:
            reply = refusal
        with reply:
            text = reply.read()
            assert reply.status in expect, (method, path, reply.status, text)
        return json.loads(text, parse_float=Decimal) if text else None

    def get(self, path):
        return self.call("GET", path)

    def put(self, path, **body):
        return self.call("PUT", path, body)

    def sign_up(self, **account):
        added = self.call("POST", "/accounts", account)["id"]
        return Client(self.port, self.call("POST", f"/accounts/{added}/token")["token"], added)


@contextlib.contextmanager
def server(copy=0):
    """Runs a copy of the server, and gives its admin."""
    port = int(os.environ["PORT"]) + copy
    settings = {**os.environ, "PORT": str(port), "ADMIN_TOKEN": ADMIN_TOKEN}
    process = subprocess.Popen([os.environ["PROGRAM"]], env=settings)
    try:
        admin = Client(port, ADMIN_TOKEN)
        deadline = time.monotonic() + 60
        while True:
            try:
                admin.get("/families")
                break
            except urllib.error.URLError:
                assert process.poll() is None and time.monotonic() < deadline, "it didn't start"
                time.sleep(0.1)
        yield admin
    finally:
        process.terminate()
        process.wait()


def stock(admin, families, growers=()):
    """Fills the catalog. `families` maps each family's code to those of its varieties."""
    for family, varieties in families.items():
        admin.put(f"/families/{family}", name="A family")
        for variety in varieties:
            admin.put(f"/varieties/{variety}", name="A variety", family=family)
    for grower in growers:
        admin.put(f"/growers/{grower}", name="A nursery")


def sale(grower="ann", variety="naomi", length_cm=50, quality="A1", day="2026-06-01", stems=1, price=0.5):
    """`day` is a date or its text."""
    return dict(grower=grower, variety=variety, length_cm=length_cm, quality=quality, day=str(day),
                stems=stems, price=price)


@contextlib.contextmanager
def timed(what, within=None):
    start = time.monotonic()
    yield
    seconds = time.monotonic() - start
    print(f"{what}: {seconds:.2f} s", flush=True)
    assert within is None or seconds <= within, f"it should take at most {within} s"
