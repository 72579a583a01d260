"""Starts the built program, and calls it, for the scripts in test/."""
import contextlib
import json
import os
import subprocess
import time
import urllib.error
import urllib.parse
import urllib.request

ADMIN_TOKEN = "the-integrators-token-for-scripts"

EVERY_DAY = ["mon", "tue", "wed", "thu", "fri", "sat", "sun"]
ALWAYS = {
    "name": "Always",
    "time_zone": "UTC",
    "shifts": [{"days": EVERY_DAY, "from": "00:00", "to": "24:00"}],
}


def load(statements):
    subprocess.run(["psql", "-Xq", os.environ["DATABASE_URL"], "-c", statements], check=True)


@contextlib.contextmanager
def timed(what, limit=None):
    """Fails unless its block takes under `limit` seconds. With no limit, it prints the time."""
    began = time.monotonic()
    yield
    took = time.monotonic() - began
    if limit is None:
        print(f"{took:6.3f} s  {what}")
    else:
        assert took < limit, f"{what} took {took:.1f} s"


class Service:
    def __init__(self, port):
        self.port = port
        self.url = f"http://127.0.0.1:{port}"

    def call(self, token, path, body=None, method=None, key=None):
        """By default sends a POST if there's a body, or else a GET. Raises unless it gets a 2xx."""
        request = urllib.request.Request(
            self.url + path,
            data=None if body is None else json.dumps(body).encode(),
            headers={"Authorization": f"Bearer {token}", "Content-Type": "application/json"},
            method=method,
        )
        if key:
            request.add_header("Idempotency-Key", key)
        opener = urllib.request.build_opener(urllib.request.ProxyHandler({}))
        with opener.open(request, timeout=120) as reply:
            return json.load(reply)

    def add_factory(self):
        """Returns the new factory's path and its engineer's token."""
        factory = self.call(ADMIN_TOKEN, "/factories", {"name": "North"})["id"]
        engineer = {"factory_id": factory, "name": "Ann", "role": "engineer"}
        account = self.call(ADMIN_TOKEN, "/accounts", engineer)["id"]
        token = self.call(ADMIN_TOKEN, f"/accounts/{account}/token", {})["token"]
        return f"/factories/{factory}", token

    def add_loop(self, token, factory, parts_per_bin=50):
        """Returns the path of a new loop of M8 bolts."""
        bolts = {"part": "M8", "station": "Press 1", "parts_per_bin": parts_per_bin}
        loop = self.call(token, f"{factory}/loops", bolts)["id"]
        return f"{factory}/loops/{loop}"


@contextlib.contextmanager
def running(copy=0, postgres_setting=None):
    port = int(os.environ["PORT"]) + copy
    settings = {**os.environ, "PORT": str(port), "ADMIN_TOKEN": ADMIN_TOKEN}
    if postgres_setting:
        settings["DATABASE_URL"] += "&" if "?" in settings["DATABASE_URL"] else "?"
        settings["DATABASE_URL"] += "options=" + urllib.parse.quote(f"-c {postgres_setting}")
    process = subprocess.Popen([os.environ["PROGRAM"]], env=settings)
    try:
        service = Service(port)
        deadline = time.monotonic() + 60
        while True:
            try:
                service.call(ADMIN_TOKEN, "/factories")
                break
            except urllib.error.URLError:
                assert process.poll() is None and time.monotonic() < deadline, "it didn't start"
                time.sleep(0.1)
        yield service
    finally:
        process.terminate()
        process.wait()
