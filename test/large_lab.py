#!/usr/bin/env python3
# Fills the built server with the largest batches that it takes, and checks that every read of the
# lab still answers.
import contextlib
import http.client
import json
import os
import re
import subprocess
import time
import uuid

PORT = int(os.environ["PORT"])
KEEPER = {"email": "keeper@example.com", "password": "a-password"}

# Their notes alone are more than the 256 MiB that a request may use.
BATCHES = 1200
LONGEST_NOTE = "".join(chr(0x1F300 + i) for i in range(300))
BUILDS = 2000


class Person:
    def __init__(self, email=KEEPER["email"]):
        self.connection = http.client.HTTPConnection("127.0.0.1", PORT, timeout=60)
        self.cookie = ""
        self.send("account/sign_in", email=email, password=KEEPER["password"])

    def post(self, export, **arguments):
        self.connection.request("POST", f"/_calls/{export}", json.dumps(arguments), {
            "content-type": "application/json",
            "cookie": self.cookie,
            "idempotency-key": str(uuid.uuid4()),
        })
        reply = self.connection.getresponse()
        self.cookie = reply.getheader("set-cookie", self.cookie).split(";")[0]
        return reply.status, json.loads(reply.read())

    def send(self, export, **arguments):
        status, result = self.post(export, **arguments)
        assert status == 200, f"{export} got {status}: {result}"
        return result


def sign_in_once_started():
    for _ in range(300):
        try:
            return Person()
        except ConnectionRefusedError:
            time.sleep(0.1)
    raise TimeoutError("the server didn't start")


# This has to be the server's first invitation, whose link is in the log.
def invited(keeper, name, role):
    keeper.send("people/invite", name=name, email=f"{name}@example.com", role=role)
    for _ in range(300):
        with open("server.log") as log:
            link = re.search(r"/reset#(\w+)\W", log.read())
        if link:
            keeper.send("reset/set_password", code=link[1], password=KEEPER["password"])
            return Person(f"{name}@example.com")
        time.sleep(0.1)
    raise TimeoutError("no invitation was mailed")


def fill(keeper, author):
    keeper.send("machines/add", name="osprey", description="As delivered")
    for batch in range(BATCHES):
        author.send(
            "timings/record", setup_id=1, build=f"v{batch % 2}", timings="10 " * 200, note=LONGEST_NOTE
        )


def check_every_read(keeper):
    count = BATCHES * 200
    for query, total in [
        ({}, count),
        ({"sort": "recorded_at", "page": 5000}, count),
        ({"filter": "build:1"}, count // 2),
        ({"filter": "standing:withdrawn"}, 0),
        ({"search": f"v1 osprey {LONGEST_NOTE}"}, count // 2),
    ]:
        assert keeper.send("log/page", query=query)["total"] == total, query

    assert "chain" in keeper.send("comparisons/compare", baseline=1, candidate=2)["outcome"]
    unmeasured = keeper.send("builds/add", details={"name": "v2", "note": ""})
    assert "gap" in keeper.send("comparisons/compare", baseline=1, candidate=unmeasured)["outcome"]
    assert len(keeper.send("builds/list")) == 3
    assert len(keeper.send("machines/list")) == 1
    assert keeper.send("builds/one", id=1)["name"] == "v0"
    assert keeper.send("machines/one", id=1)["name"] == "osprey"
    assert [it["count"] for it in keeper.send("typical_times/of_build", id=1)] == [count // 2]
    assert len(keeper.send("typical_times/list")) == 3


# The keeper's timing is the last of the build's, so all the others are read first.
def check_renaming(keeper, author):
    def rename(was, now):
        details = {"was": {"name": was, "note": ""}, "now": {"name": now, "note": ""}}
        return author.post("builds/update", id=1, details=details)[0]

    assert author.send("builds/may_rename", id=1) and rename("v0", "first") == 200
    keeper.send("timings/record", setup_id=1, build="first", timings="10", note="")
    assert not author.send("builds/may_rename", id=1) and rename("first", "v0") == 403


# The first two builds have 120,000 timings each on osprey, all of them 10.
def check_verdicts(keeper):
    keeper.send("machines/add", name="kestrel", description="As delivered")
    for setup_id, build, timings in [(2, "first", "10 " * 5), (2, "v1", "20 " * 5), (1, "v2", "10")]:
        keeper.send("timings/record", setup_id=setup_id, build=build, timings=timings, note="")

    [step], verdict = keeper.send("comparisons/compare", baseline=1, candidate=2)["outcome"]["chain"]
    assert verdict["badge"] == "too_close" and verdict["is_widened_by_rounding"]
    assert [round(verdict["range"][end], 3) for end in ["low", "high"]] == [0.934, 1.071]
    assert [it["disagrees"] for it in step["others"]] == [True]
    _, verdict = keeper.send("comparisons/compare", baseline=1, candidate=3)["outcome"]["chain"]
    setup, wanted = verdict["advice"]["measure"]
    assert (setup["label"], wanted) == ("osprey #1", [{"build": "v2", "count": 4}])


# Each new build gets one timing on osprey, and another on kestrel, which is newer.
def check_many_builds(keeper):
    for n in range(1, BUILDS + 1):
        for setup_id, timings in [(2, f"{n}"), (1, "0.5")]:
            keeper.send("timings/record", setup_id=setup_id, build=f"b{n}", timings=timings, note="")

    limit = 0.5 + 10 * seconds_for(keeper, {})
    start = time.monotonic()
    rows, times = keeper.send("typical_times/list"), keeper.send("typical_times/of_build", id=2)
    seconds = time.monotonic() - start
    assert seconds < limit, f"the typical times took {seconds:.1f} s"
    assert [float(row["headline"]["median"]) for row in rows[:BUILDS]] == [*range(BUILDS, 0, -1)]
    assert [(float(it["median"]), it["count"]) for it in times] == [(20, 5), (10, BATCHES * 100)]


def seconds_for(keeper, query):
    start = time.monotonic()
    status, result = keeper.post("log/page", query=query)
    assert status in (200, 400), f"got {status}: {result}"
    return time.monotonic() - start


# Each of a query's texts, at sizes up to a request's limit. No two parts are alike, and every
# timing has each of the words that come from its note.
def costly_texts():
    pieces = [LONGEST_NOTE[at : at + size] for size in range(1, 11) for at in range(301 - size)]
    for count in [20, 300, 2900]:
        yield "search", " ".join(pieces[:count])
    for count in [20, 300, 2900, 120_000]:
        numbers = range(count, 0, -1)
        yield "search", " ".join(f"{n}" for n in numbers)
        yield "filter", ",".join(f"build:{n}" for n in numbers)
        yield "filter", ",".join(f"standing:{n}" for n in numbers)
        yield "sort", ",".join(f"{n}" for n in numbers)


# The limit follows the machine's speed, so that a slow one passes too.
def check_cost_of_queries(keeper):
    limit = 2 + 20 * seconds_for(keeper, {})
    for field, text in costly_texts():
        seconds = seconds_for(keeper, {field: text})
        assert seconds < limit, f"a {field} of {len(text)} characters took {seconds:.1f} s"


# Runs the server, and gives its first keeper.
@contextlib.contextmanager
def serving():
    settings = {"ADMIN_EMAIL": KEEPER["email"], "ADMIN_PASSWORD": KEEPER["password"], "SMTP": "log"}
    with open("server.log", "w") as log:
        server = subprocess.Popen(
            [os.environ["PROGRAM"]], env={**os.environ, **settings}, stdout=log, stderr=log
        )
        try:
            yield sign_in_once_started()
        finally:
            server.terminate()
            server.wait()


def main():
    with serving() as keeper:
        author = invited(keeper, "ann", "developer")
        fill(keeper, author)
        check_cost_of_queries(keeper)
        check_every_read(keeper)
        check_renaming(keeper, author)
        check_verdicts(keeper)
        check_many_builds(keeper)


if __name__ == "__main__":
    main()
