#!/usr/bin/env python3
"""Runs the built server at its largest sizes, and checks its plans in exact fractions.

It starts in an empty folder, with the program's path in PROGRAM and its address in URL.
"""
import csv
import json
import os
import random
import re
import subprocess
import time
import urllib.error
import urllib.request
from fractions import Fraction

READINGS = ["nitrate", "hardness"]
token = ""


def start():
    settings = dict(os.environ, SMTP="log", MAIL_FROM="planner@example.org", DATA="data")
    with open("server.log", "a") as log:
        server = subprocess.Popen([os.environ["PROGRAM"]], env=settings, stdout=subprocess.PIPE, stderr=log)
    assert server.stdout.readline().startswith(b"ready"), "the server didn't start"
    return server


def call(method, path, body=None):
    headers = {"content-type": "application/json"}
    if token:
        headers["authorization"] = f"Bearer {token}"
    data = None if body is None else json.dumps(body).encode()
    request = urllib.request.Request(os.environ["URL"] + path, data, headers, method=method)
    try:
        reply = urllib.request.urlopen(request, timeout=30)
    except urllib.error.HTTPError as refusal:
        reply = refusal
    return reply.status, reply.read().decode("utf-8-sig")


def logged(pattern):
    for _ in range(300):
        with open("server.log") as log:
            if found := re.search(pattern, log.read()):
                return found
        time.sleep(0.1)
    raise AssertionError(f"nothing like {pattern} was logged")


def exact(text):
    return json.loads(text, parse_float=Fraction)


def tank(litres, fraction, readings, tap, purified, nitrate, hardness, **more):
    return {
        "name": "Reef",
        "litres": litres,
        "max_change_fraction": fraction,
        "readings": dict(zip(READINGS, readings)),
        "tap": dict(zip(READINGS, tap)),
        "purified": dict(zip(READINGS, purified)),
        "targets": {"nitrate": dict(zip(["min", "max"], nitrate)), "hardness": dict(zip(["min", "max"], hardness))},
        **more,
    }


def check_plan(sent, reply):
    """Checks the spec's rules against the tank as it was sent."""
    given, changes = exact(json.dumps(sent)), exact(reply)["changes"]
    volume, water, shown = given["litres"], dict(given["readings"]), given["readings"]
    for change in changes:
        litres, tap, purified = change["litres"], change["tap_litres"], change["purified_litres"]
        assert 0 < litres <= volume * given["max_change_fraction"], sent
        assert tap >= 0 and purified >= 0 and tap + purified == litres, sent
        shown = change["predicted"]
        for name in READINGS:
            added = given["tap"][name] * tap + given["purified"][name] * purified
            water[name] = (water[name] * (volume - litres) + added) / volume
            assert abs(shown[name] - water[name]) <= Fraction("0.005001"), sent
        assert shown["hardness"] >= given["targets"]["hardness"]["min"], sent
    for name in READINGS:
        assert given["targets"][name]["min"] <= shown[name] <= given["targets"][name]["max"], sent
    assert len({change["day"] for change in changes}) == len(changes), sent
    return changes


def sign_up():
    global token
    assert call("POST", "/codes", {"email": "ann@example.com"})[0] == 202
    code = logged(r"within an hour: ([\w-]+)")[1]
    _, joined = call("POST", "/join", {"email": "ann@example.com", "password": "a long password", "code": code})
    token = json.loads(joined)["token"]


def check_random_tanks(path):
    rng, planned = random.Random(1), 0

    def level(most):
        return rng.randrange(most * 100) / 100

    for _ in range(500):
        sent = tank(
            1 + rng.randrange(100_000) / 4, rng.randrange(1, 101) / 100,
            (level(100), level(25)), (level(30), level(25)), (level(2), level(1)),
            sorted([level(10), level(40)]), sorted([level(12), level(20)]),
        )
        status, reply = call("PUT", path, sent)
        if status == 200:
            planned += bool(check_plan(sent, reply))
        else:
            assert status == 422 and json.loads(reply)["error"] in ["too_soft", "out_of_reach"], (sent, reply)
    assert planned > 200, planned


# The largest volume, readings, name and dates, and the longest plan.
largest = tank(
    1_000_000, 0.01, (100_000, 100_000), (0, 100_000), (0, 0), (0, 2560), (50_000, 50_001),
    name="\N{TROPICAL FISH}" * 200, first_day="9000-12-31", days_between=365, time_zone="Pacific/Kiritimati",
)

# Every strategy runs for hundreds of changes on this tank, which starts too soft and has no room to miss.
slowest = tank(10, 0.01, (9000, 5990), (700, 9000), (0, 0), (850, 850), (6000, 6000))

server = start()
try:
    sign_up()
    status, created = call("POST", "/tanks", largest)
    assert status == 201 and len(check_plan(largest, created)) == 365, created
    path = "/tanks/" + json.loads(created)["id"]

    check_random_tanks(path)
    status, reply = call("PUT", path, slowest)
    assert status == 422 and json.loads(reply)["error"] == "no_plan_found", reply
    assert call("PUT", path, largest) == (200, created)

    assert [call("POST", "/tanks", largest)[0] for _ in range(200)] == [201] * 199 + [409]

    server.kill()
    server.wait()
    server = start()
    assert call("GET", path) == (200, created)
    assert len(json.loads(call("GET", "/tanks")[1])["tanks"]) == 200

    rows = list(csv.reader(call("GET", path + "/schedule.csv")[1].splitlines()))[1:]
    assert [[day, *map(Fraction, numbers), kind] for day, *numbers, kind in rows] == [
        [change["day"], change["litres"], change["tap_litres"], change["purified_litres"],
         *change["predicted"].values(), change["nitrate_before"], change["kind"]]
        for change in exact(created)["changes"]
    ]
    assert call("GET", path + "/schedule.html")[1].count("<tr><td>9") == 365

    assert call("DELETE", "/me", {"password": "a long password"})[0] == 204
    server.terminate()
    assert server.wait(30) == 0
finally:
    server.kill()
