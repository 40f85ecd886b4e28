#!/usr/bin/env python3
"""Runs the built server at its largest sizes, and checks its plans in exact fractions.

It starts in an empty folder, with the program's path in PROGRAM and its address in URL.
"""
import csv
import json
import os
import random
import re
import subprocess
import time
import urllib.error
import urllib.request
from collections import Counter
from datetime import date, timedelta
from fractions import Fraction

READINGS = ["nitrate", "hardness"]
ROUNDING = Fraction("0.005001")
token = ""


def start():
    settings = dict(os.environ, SMTP="log", MAIL_FROM="planner@example.org", DATA="data")
    with open("server.log", "a") as log:
        server = subprocess.Popen([os.environ["PROGRAM"]], env=settings, stdout=subprocess.PIPE, stderr=log)
    assert server.stdout.readline().startswith(b"ready"), "the server didn't start"
    return server


def call(method, path, body=None):
    headers = {"content-type": "application/json"}
    if token:
        headers["authorization"] = f"Bearer {token}"
    data = None if body is None else json.dumps(body).encode()
    request = urllib.request.Request(os.environ["URL"] + path, data, headers, method=method)
    try:
        reply = urllib.request.urlopen(request, timeout=30)
    except urllib.error.HTTPError as refusal:
        reply = refusal
    return reply.status, reply.read().decode("utf-8-sig")


def logged(pattern):
    for _ in range(300):
        with open("server.log") as log:
            if found := re.search(pattern, log.read()):
                return found
        time.sleep(0.1)
    raise AssertionError(f"nothing like {pattern} was logged")


def exact(text):
    return json.loads(text, parse_float=Fraction)


def tank(litres, fraction, readings, tap, purified, nitrate, hardness, **more):
    return {
        "name": "Reef",
        "litres": litres,
        "max_change_fraction": fraction,
        "readings": dict(zip(READINGS, readings)),
        "tap": dict(zip(READINGS, tap)),
        "purified": dict(zip(READINGS, purified)),
        "targets": {"nitrate": dict(zip(["min", "max"], nitrate)), "hardness": dict(zip(["min", "max"], hardness))},
        **more,
    }


def is_in_range(given, levels, leeway=0):
    targets = given["targets"]
    return all(targets[name]["min"] - leeway <= levels[name] <= targets[name]["max"] + leeway for name in READINGS)


def check_plan(sent, reply):
    """Checks the spec's rules against the tank as it was sent, counting build-up by the reply's dates."""
    given, plan = exact(json.dumps(sent)), exact(reply)
    changes, per_day, upkeep = plan["changes"], given.get("nitrate_per_day", 0), given.get("upkeep")
    catch_ups = len(changes) - (upkeep["times"] if upkeep else 0)
    assert catch_ups >= 0 and len(changes) <= 365, sent

    measure = given.get("measure_litres", Fraction("0.01"))
    assert plan["measure_litres"] == measure, sent

    volume, water = given["litres"], dict(given["readings"])
    day = first_day = date.fromisoformat(plan["first_day"])
    water["nitrate"] += per_day * (day - date.fromisoformat(plan["tested_on"])).days
    shown = dict(water)
    for index, change in enumerate(changes):
        waited = upkeep["every_days"] if index >= catch_ups else 0
        if 0 < index < catch_ups:
            waited = (date.fromisoformat(change["day"]) - day).days
            assert waited > 0 and waited % plan["days_between"] == 0, sent
            assert (day - first_day).days + waited <= 364 * plan["days_between"], sent
        day += timedelta(waited)
        water["nitrate"] += per_day * waited
        assert change["day"] == day.isoformat(), sent
        assert change["kind"] == ("catch_up" if index < catch_ups else "upkeep"), sent
        assert abs(change["nitrate_before"] - water["nitrate"]) <= ROUNDING, sent
        assert change["nitrate_before"] <= 100_000, sent
        if index >= catch_ups:
            assert is_in_range(given, shown) and is_in_range(given, {**shown, "nitrate": change["nitrate_before"]}), sent

        litres, tap, purified = change["litres"], change["tap_litres"], change["purified_litres"]
        assert 0 < litres <= volume * given["max_change_fraction"], sent
        assert tap >= 0 and purified >= 0 and tap + purified == litres, sent
        assert tap % measure == 0 and purified % measure == 0, sent
        shown = change["predicted"]
        for name in READINGS:
            added = given["tap"][name] * tap + given["purified"][name] * purified
            water[name] = (water[name] * (volume - litres) + added) / volume
            assert abs(shown[name] - water[name]) <= ROUNDING, sent
        assert shown["hardness"] >= given["targets"]["hardness"]["min"], sent
        if measure > Fraction("0.01"):
            assert shown["hardness"] <= max(given["readings"]["hardness"], given["targets"]["hardness"]["max"]), sent
        if per_day and index > 0 and shown["nitrate"] < given["targets"]["nitrate"]["min"]:
            assert litres > volume * given["max_change_fraction"] / 20, sent
    assert is_in_range(given, shown), sent
    if upkeep:
        check_routine(given, changes[catch_ups:])
    return changes


def check_routine(given, changes):
    """Checks the days after the last change, and the levels that the routine comes to in the end."""
    [(tap, purified)] = {(change["tap_litres"], change["purified_litres"]) for change in changes}
    rise, last = given["nitrate_per_day"] * given["upkeep"]["every_days"], changes[-1]["predicted"]
    assert is_in_range(given, {**last, "nitrate": last["nitrate"] + rise}), given

    new = {name: (given["tap"][name] * tap + given["purified"][name] * purified) / (tap + purified) for name in READINGS}
    highest = new["nitrate"] + rise * given["litres"] / (tap + purified)
    for nitrate in [highest, highest - rise]:
        assert is_in_range(given, {**new, "nitrate": nitrate}, ROUNDING), given


def sign_up():
    global token
    assert call("POST", "/codes", {"email": "ann@example.com"})[0] == 202
    code = logged(r"within an hour: ([\w-]+)")[1]
    _, joined = call("POST", "/join", {"email": "ann@example.com", "password": "a long password", "code": code})
    token = json.loads(joined)["token"]


def check_random_tanks(path):
    rng, planned = random.Random(1), 0

    def level(most):
        return rng.randrange(most * 100) / 100

    for _ in range(500):
        sent = tank(
            1 + rng.randrange(100_000) / 4, rng.randrange(1, 101) / 100,
            (level(100), level(25)), (level(30), level(25)), (level(2), level(1)),
            sorted([level(10), level(40)]), sorted([level(12), level(20)]),
        )
        status, reply = call("PUT", path, sent)
        if status == 200:
            planned += bool(check_plan(sent, reply))
        else:
            assert status == 422 and json.loads(reply)["error"] in ["too_soft", "out_of_reach"], (sent, reply)
    assert planned > 200, planned


def check_random_tanks_with_build_up(path):
    rng, planned = random.Random(2), Counter()

    def level(most):
        return rng.randrange(most * 100) / 100

    for _ in range(1000):
        sent = tank(
            5 + rng.randrange(10_000) / 4, rng.randrange(1, 101) / 100,
            (level(60), level(25)), (level(30), level(25)), (level(2), level(1)),
            sorted([level(10), level(40)]), sorted([level(12), level(20)]),
            nitrate_per_day=rng.randrange(1, 100) / 100, days_between=rng.randrange(1, 8),
            tested_on=(date.today() - timedelta(rng.randrange(2, 10))).isoformat(),
            upkeep=rng.choice([None, {"every_days": rng.randrange(1, 15), "times": rng.randrange(1, 30)}]),
        )
        status, reply = call("PUT", path, sent)
        if status == 200:
            planned.update({change["kind"] for change in check_plan(sent, reply)})
        else:
            reasons = ["too_soft", "out_of_reach", "wait_for_nitrate", "cannot_keep_up"]
            assert status == 422 and json.loads(reply)["error"] in reasons, (sent, reply)
    assert planned["catch_up"] > 300 and planned["upkeep"] > 100, planned


def check_random_tanks_with_measures(path):
    rng, planned = random.Random(3), Counter()

    def level(most):
        return rng.randrange(most * 100) / 100

    for _ in range(500):
        per_day = rng.choice([0, 0.05, 0.3])
        sent = tank(
            20 + rng.randrange(2000) / 4, rng.randrange(5, 61) / 100,
            (level(60), level(25)), (level(30), level(25)), (level(2), level(1)),
            sorted([level(10), level(40)]), sorted([level(12), level(20)]),
            nitrate_per_day=per_day, upkeep=rng.choice([None, {"every_days": 7, "times": 3}]) if per_day else None,
            measure_litres=rng.choice([0.03, 0.5, 1, 2.5, 3.79, 10]),
        )
        status, reply = call("PUT", path, sent)
        if status == 200:
            planned.update({change["kind"] for change in check_plan(sent, reply)})
            check_spreadsheet(path, reply)
        else:
            assert status == 422, (sent, reply)
    assert planned["catch_up"] > 200 and planned["upkeep"] > 50, planned


def check_spreadsheet(path, reply):
    rows = list(csv.reader(call("GET", path + "/schedule.csv")[1].splitlines()))[1:]
    assert [[day, *map(Fraction, numbers), kind] for day, *numbers, kind in rows] == [
        [change["day"], change["litres"], change["tap_litres"], change["purified_litres"],
         *change["predicted"].values(), change["nitrate_before"], change["kind"]]
        for change in exact(reply)["changes"]
    ]


# The largest volume, readings, name and dates, and the longest plan.
largest = tank(
    1_000_000, 0.01, (100_000, 100_000), (0, 100_000), (0, 0), (0, 2560), (50_000, 50_001),
    name="\N{TROPICAL FISH}" * 200, first_day="9000-12-31", days_between=365, time_zone="Pacific/Kiritimati",
    tested_on="2020-01-01",
)

# The most upkeep, as far apart as it can be, after the longest build-up.
longest_upkeep = dict(
    largest, readings={"nitrate": 0, "hardness": 50_000}, tested_on="0001-01-01", nitrate_per_day=0.02,
    targets={"nitrate": {"min": 0, "max": 100_000}, "hardness": {"min": 50_000, "max": 50_000}},
    upkeep={"every_days": 365, "times": 365},
)

# The longest wait, and then the most upkeep. One change leaves nitrate at 12,748.79, and it rises 3.65 in each gap.
longest_wait = dict(
    largest, max_change_fraction=0.5, readings={"nitrate": 0, "hardness": 100_000}, nitrate_per_day=0.01,
    tested_on="2020-01-01", upkeep={"every_days": 365, "times": 363},
    targets={"nitrate": {"min": 14_076, "max": 100_000}, "hardness": {"min": 50_000, "max": 50_001}},
)

# Every strategy runs for hundreds of changes on this tank, which starts too soft and has no room to miss.
slowest = tank(10, 0.01, (9000, 5990), (700, 9000), (0, 0), (850, 850), (6000, 6000))

# The same, with build-up. It's the slowest of 30,000 tanks of odd sizes.
slowest_with_build_up = tank(
    10, 0.003, (0.01, 1), (100, 99_999.99), (100_000, 0), (5000, 5000), (7, 99_999.99),
    nitrate_per_day=0.01, days_between=365,
    tested_on=(date.today() - timedelta(999)).isoformat(),
)

# The same, with a large measure. It's the slowest of 68,000.
slowest_with_measure = tank(
    1, 0.6823, (28.9, 0.67), (100_000, 7), (1, 42_963.4), (40_110.26, 40_110.26), (0.93, 34_997.79),
    nitrate_per_day=1, days_between=3, measure_litres=0.34,
    tested_on=(date.today() - timedelta(998)).isoformat(),
)

# The sweep keeps the most waters for this one, in each of 365 rounds. It's among the slowest of 15,000.
slowest_to_sweep = tank(
    1000, 0.05, (100_000, 25_954.25), (100_000, 0.01), (0, 5000), (98_024.05, 98_024.55), (5000, 5000),
    nitrate_per_day=0.01, days_between=1, measure_litres=3.12,
)

# The largest measure, which is the whole of the largest tank.
largest_measure = tank(1_000_000, 1, (40, 12), (10, 8), (0, 0), (5, 20), (6, 9), measure_litres=1_000_000)

# The longest plan again. Each measure moves hardness by up to 10, so its range is that wide.
longest_in_measures = dict(
    largest, measure_litres=100, targets={**largest["targets"], "hardness": {"min": 50_000, "max": 50_010}},
)

server = start()
try:
    sign_up()
    status, created = call("POST", "/tanks", largest)
    assert status == 201 and len(check_plan(largest, created)) == 365, created
    path = "/tanks/" + json.loads(created)["id"]

    check_random_tanks(path)
    check_random_tanks_with_build_up(path)
    check_random_tanks_with_measures(path)
    for slow in [slowest, slowest_to_sweep]:
        status, reply = call("PUT", path, slow)
        assert status == 422 and json.loads(reply)["error"] == "no_plan_found", reply

    # Aiming fails for these, and they only have a plan because it can wait.
    for slow in [slowest_with_build_up, slowest_with_measure]:
        status, reply = call("PUT", path, slow)
        assert status == 200 and check_plan(slow, reply), reply

    for sent, count in [
        (largest_measure, 1), (longest_in_measures, 365), (dict(longest_upkeep, measure_litres=100), 365),
    ]:
        status, reply = call("PUT", path, sent)
        assert status == 200 and len(check_plan(sent, reply)) == count, reply

    status, reply = call("PUT", path, longest_wait)
    assert status == 200, reply
    changes = check_plan(longest_wait, reply)
    assert len(changes) == 365 and changes[1]["day"].startswith("9364-"), changes[:3]
    check_spreadsheet(path, reply)

    status, reply = call("PUT", path, longest_upkeep)
    assert status == 200 and len(check_plan(longest_upkeep, reply)) == 365, reply
    assert call("GET", path + "/schedule.csv")[1].count(",upkeep") == 365
    assert call("GET", path + "/schedule.html")[1].count("<td>upkeep</td>") == 365
    assert call("PUT", path, largest) == (200, created)

    assert [call("POST", "/tanks", largest)[0] for _ in range(200)] == [201] * 199 + [409]

    server.kill()
    server.wait()
    server = start()
    assert call("GET", path) == (200, created)
    assert len(json.loads(call("GET", "/tanks")[1])["tanks"]) == 200

    check_spreadsheet(path, created)
    assert call("GET", path + "/schedule.html")[1].count("<tr><td>9") == 365

    assert call("DELETE", "/me", {"password": "a long password"})[0] == 204
    server.terminate()
    assert server.wait(30) == 0
finally:
    server.kill()
