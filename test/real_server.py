#!/usr/bin/env python3
"""Runs the built server at its largest sizes, and checks its plans in exact fractions.

It starts in an empty folder, with the program's path in PROGRAM and its address in URL.
"""
import csv
import json
import os
import random
import re
import subprocess
import time
import urllib.error
import urllib.request
from collections import Counter
from datetime import date, timedelta
from fractions import Fraction

READINGS = ["nitrate", "hardness"]
# How far a prediction may be from the exact mix: half a hundredth, and a little for the server's floats.
ROUNDING = Fraction("0.005001")
token = ""


def start():
    settings = dict(os.environ, SMTP="log", MAIL_FROM="planner@example.org", DATA="data")
    with open("server.log", "a") as log:
        server = subprocess.Popen([os.environ["PROGRAM"]], env=settings, stdout=subprocess.PIPE, stderr=log)
    assert server.stdout.readline().startswith(b"ready"), "the server didn't start"
    return server


def call(method, path, body=None):
    headers = {"content-type": "application/json"}
    if token:
        headers["authorization"] = f"Bearer {token}"
    data = None if body is None else json.dumps(body).encode()
    request = urllib.request.Request(os.environ["URL"] + path, data, headers, method=method)
    try:
        reply = urllib.request.urlopen(request, timeout=30)
    except urllib.error.HTTPError as refusal:
        reply = refusal
    return reply.status, reply.read().decode("utf-8-sig")


def logged(pattern):
    for _ in range(300):
        with open("server.log") as log:
            if found := re.search(pattern, log.read()):
                return found
        time.sleep(0.1)
    raise AssertionError(f"nothing like {pattern} was logged")


def exact(text):
    return json.loads(text, parse_float=Fraction)


def tank(litres, fraction, readings, tap, purified, nitrate, hardness, **more):
    return {
        "name": "Reef",
        "litres": litres,
        "max_change_fraction": fraction,
        "readings": dict(zip(READINGS, readings)),
        "tap": dict(zip(READINGS, tap)),
        "purified": dict(zip(READINGS, purified)),
        "targets": {"nitrate": dict(zip(["min", "max"], nitrate)), "hardness": dict(zip(["min", "max"], hardness))},
        **more,
    }


def is_in_range(given, levels, leeway=0):
    targets = given["targets"]
    return all(targets[name]["min"] - leeway <= levels[name] <= targets[name]["max"] + leeway for name in READINGS)


def check_plan(sent, reply):
    """Checks the spec's rules against the tank as it was sent, counting build-up by the reply's dates."""
    given, plan = exact(json.dumps(sent)), exact(reply)
    changes, per_day, upkeep = plan["changes"], given.get("nitrate_per_day", 0), given.get("upkeep")
    catch_ups = len(changes) - (upkeep["times"] if upkeep else 0)
    assert catch_ups >= 0 and len(changes) <= 365, sent

    measure = given.get("measure_litres", Fraction("0.01"))
    assert plan["measure_litres"] == measure, sent

    volume, water = given["litres"], dict(given["readings"])
    day = first_day = date.fromisoformat(plan["first_day"])
    water["nitrate"] += per_day * (day - date.fromisoformat(plan["tested_on"])).days
    shown = dict(water)
    for index, change in enumerate(changes):
        waited = upkeep["every_days"] if index >= catch_ups else 0
        if 0 < index < catch_ups:
            waited = (date.fromisoformat(change["day"]) - day).days
            assert waited > 0 and waited % plan["days_between"] == 0, sent
            assert (day - first_day).days + waited <= 364 * plan["days_between"], sent
        day += timedelta(waited)
        water["nitrate"] += per_day * waited
        assert change["day"] == day.isoformat(), sent
        assert change["kind"] == ("catch_up" if index < catch_ups else "upkeep"), sent
        assert abs(change["nitrate_before"] - water["nitrate"]) <= ROUNDING, sent
        assert change["nitrate_before"] <= 100_000, sent
        if index >= catch_ups:
            assert is_in_range(given, shown) and is_in_range(given, {**shown, "nitrate": change["nitrate_before"]}), sent

        litres, tap, purified = change["litres"], change["tap_litres"], change["purified_litres"]
        assert 0 < litres <= volume * given["max_change_fraction"], sent
        assert tap >= 0 and purified >= 0 and tap + purified == litres, sent
        assert tap % measure == 0 and purified % measure == 0, sent
        shown = change["predicted"]
        for name in READINGS:
            added = given["tap"][name] * tap + given["purified"][name] * purified
            water[name] = (water[name] * (volume - litres) + added) / volume
            assert abs(shown[name] - water[name]) <= ROUNDING, sent
        assert shown["hardness"] >= given["targets"]["hardness"]["min"], sent
        if measure > Fraction("0.01"):
            assert shown["hardness"] <= max(given["readings"]["hardness"], given["targets"]["hardness"]["max"]), sent
        if per_day and index > 0 and shown["nitrate"] < given["targets"]["nitrate"]["min"]:
            assert litres > volume * given["max_change_fraction"] / 20, sent
    assert is_in_range(given, shown), sent
    if upkeep:
        check_routine(given, changes[catch_ups:])
    return changes


def check_routine(given, changes):
    """Checks the days after the last change, and the levels that the routine comes to in the end."""
    [(tap, purified)] = {(change["tap_litres"], change["purified_litres"]) for change in changes}
    rise, last = given["nitrate_per_day"] * given["upkeep"]["every_days"], changes[-1]["predicted"]
    assert is_in_range(given, {**last, "nitrate": last["nitrate"] + rise}), given

    new = {name: (given["tap"][name] * tap + given["purified"][name] * purified) / (tap + purified) for name in READINGS}
    highest = new["nitrate"] + rise * given["litres"] / (tap + purified)
    for nitrate in [highest, highest - rise]:
        assert is_in_range(given, {**new, "nitrate": nitrate}, ROUNDING), given


def sign_up():
    global token
    assert call("POST", "/codes", {"email": "ann@example.com"})[0] == 202
    code = logged(r"within an hour: ([\w-]+)")[1]
    _, joined = call("POST", "/join", {"email": "ann@example.com", "password": "a long password", "code": code})
    token = json.loads(joined)["token"]


def level(rng, most):
    return rng.randrange(most * 100) / 100


def random_waters(rng, most_nitrate):
    """The readings of a tank, its tap water and its purified water, and then its two targets."""
    return (
        (level(rng, most_nitrate), level(rng, 25)), (level(rng, 30), level(rng, 25)), (level(rng, 2), level(rng, 1)),
        sorted([level(rng, 10), level(rng, 40)]), sorted([level(rng, 12), level(rng, 20)]),
    )


def plain_tank(rng):
    return tank(1 + rng.randrange(100_000) / 4, rng.randrange(1, 101) / 100, *random_waters(rng, 100))


def tank_with_build_up(rng):
    return tank(
        5 + rng.randrange(10_000) / 4, rng.randrange(1, 101) / 100, *random_waters(rng, 60),
        nitrate_per_day=rng.randrange(1, 100) / 100, days_between=rng.randrange(1, 8),
        tested_on=(date.today() - timedelta(rng.randrange(2, 10))).isoformat(),
        upkeep=rng.choice([None, {"every_days": rng.randrange(1, 15), "times": rng.randrange(1, 30)}]),
    )


def tank_with_measure(rng):
    per_day = rng.choice([0, 0.05, 0.3])
    return tank(
        20 + rng.randrange(2000) / 4, rng.randrange(5, 61) / 100, *random_waters(rng, 60),
        nitrate_per_day=per_day, upkeep=rng.choice([None, {"every_days": 7, "times": 3}]) if per_day else None,
        measure_litres=rng.choice([0.03, 0.5, 1, 2.5, 3.79, 10]),
    )


def check_drawn_tanks(path, draw, seed, count, reasons=None):
    """Checks each tank's plan and spreadsheet, or that it's refused, for one of `reasons` if those are given.

    Returns how many of the plans had each kind of change.
    """
    rng, planned = random.Random(seed), Counter()
    for _ in range(count):
        sent = draw(rng)
        status, reply = call("PUT", path, sent)
        if status == 200:
            planned.update({change["kind"] for change in check_plan(sent, reply)})
            check_spreadsheet(path, reply)
        else:
            assert status == 422 and (reasons is None or json.loads(reply)["error"] in reasons), (sent, reply)
    return planned


def check_random_tanks(path):
    reasons = ["too_soft", "out_of_reach"]
    planned = check_drawn_tanks(path, plain_tank, seed=1, count=500, reasons=reasons)
    assert planned["catch_up"] > 200, planned

    reasons += ["wait_for_nitrate", "cannot_keep_up"]
    planned = check_drawn_tanks(path, tank_with_build_up, seed=2, count=1000, reasons=reasons)
    assert planned["catch_up"] > 300 and planned["upkeep"] > 100, planned

    planned = check_drawn_tanks(path, tank_with_measure, seed=3, count=500)
    assert planned["catch_up"] > 200 and planned["upkeep"] > 50, planned


def check_spreadsheet(path, reply):
    rows = list(csv.reader(call("GET", path + "/schedule.csv")[1].splitlines()))[1:]
    assert [[day, *map(Fraction, numbers), kind] for day, *numbers, kind in rows] == [
        [change["day"], change["litres"], change["tap_litres"], change["purified_litres"],
         *change["predicted"].values(), change["nitrate_before"], change["kind"]]
        for change in exact(reply)["changes"]
    ]


# The largest volume, readings, name and dates, and the longest plan.
largest = tank(
    1_000_000, 0.01, (100_000, 100_000), (0, 100_000), (0, 0), (0, 2560), (50_000, 50_001),
    name="\N{TROPICAL FISH}" * 200, first_day="9000-12-31", days_between=365, time_zone="Pacific/Kiritimati",
    tested_on="2020-01-01",
)

# The most upkeep, as far apart as it can be, after the longest build-up.
longest_upkeep = dict(
    largest, readings={"nitrate": 0, "hardness": 50_000}, tested_on="0001-01-01", nitrate_per_day=0.02,
    targets={"nitrate": {"min": 0, "max": 100_000}, "hardness": {"min": 50_000, "max": 50_000}},
    upkeep={"every_days": 365, "times": 365},
)

# The longest wait, and then the most upkeep. One change leaves nitrate at 12,748.79, and it rises 3.65 in each gap.
longest_wait = dict(
    largest, max_change_fraction=0.5, readings={"nitrate": 0, "hardness": 100_000}, nitrate_per_day=0.01,
    tested_on="2020-01-01", upkeep={"every_days": 365, "times": 363},
    targets={"nitrate": {"min": 14_076, "max": 100_000}, "hardness": {"min": 50_000, "max": 50_001}},
)

# Every strategy runs for hundreds of changes on this tank, which starts too soft and has no room to miss.
slowest = tank(10, 0.01, (9000, 5990), (700, 9000), (0, 0), (850, 850), (6000, 6000))

# The same, with build-up. It's the slowest of 30,000 tanks of odd sizes.
slowest_with_build_up = tank(
    10, 0.003, (0.01, 1), (100, 99_999.99), (100_000, 0), (5000, 5000), (7, 99_999.99),
    nitrate_per_day=0.01, days_between=365,
    tested_on=(date.today() - timedelta(999)).isoformat(),
)

# The same, with a large measure. It's the slowest of 68,000.
slowest_with_measure = tank(
    1, 0.6823, (28.9, 0.67), (100_000, 7), (1, 42_963.4), (40_110.26, 40_110.26), (0.93, 34_997.79),
    nitrate_per_day=1, days_between=3, measure_litres=0.34,
    tested_on=(date.today() - timedelta(998)).isoformat(),
)

# The sweep keeps the most waters for this one, in each of 365 rounds. It's among the slowest of 15,000.
slowest_to_sweep = tank(
    1000, 0.05, (100_000, 25_954.25), (100_000, 0.01), (0, 5000), (98_024.05, 98_024.55), (5000, 5000),
    nitrate_per_day=0.01, days_between=1, measure_litres=3.12,
)

# The largest measure, which is the whole of the largest tank.
largest_measure = tank(1_000_000, 1, (40, 12), (10, 8), (0, 0), (5, 20), (6, 9), measure_litres=1_000_000)

# The longest plan again. Each measure moves hardness by up to 10, so its range is that wide.
longest_in_measures = dict(
    largest, measure_litres=100, targets={**largest["targets"], "hardness": {"min": 50_000, "max": 50_010}},
)


def enter_largest_tank():
    """Returns its path, and the reply."""
    status, created = call("POST", "/tanks", largest)
    assert status == 201 and len(check_plan(largest, created)) == 365, created
    return "/tanks/" + json.loads(created)["id"], created


def replan(path, sent):
    """Checks the plan that this tank has to get, and returns its changes and the reply."""
    status, reply = call("PUT", path, sent)
    assert status == 200, reply
    return check_plan(sent, reply), reply


def check_slowest_tanks(path):
    for slow in [slowest, slowest_to_sweep]:
        status, reply = call("PUT", path, slow)
        assert status == 422 and json.loads(reply)["error"] == "no_plan_found", reply

    # Aiming fails for these, and they only have a plan because it can wait.
    for slow in [slowest_with_build_up, slowest_with_measure]:
        changes, reply = replan(path, slow)
        assert changes, reply


def check_longest_plans(path):
    for sent, count in [
        (largest_measure, 1), (longest_in_measures, 365), (dict(longest_upkeep, measure_litres=100), 365),
    ]:
        changes, reply = replan(path, sent)
        assert len(changes) == count, reply

    changes, reply = replan(path, longest_wait)
    assert len(changes) == 365 and changes[1]["day"].startswith("9364-"), changes[:3]
    check_spreadsheet(path, reply)

    changes, reply = replan(path, longest_upkeep)
    assert len(changes) == 365, reply
    assert call("GET", path + "/schedule.csv")[1].count(",upkeep") == 365
    assert call("GET", path + "/schedule.html")[1].count("<td>upkeep</td>") == 365


def fill_account(path, created):
    """Puts the largest tank back as it was, and then enters as many more as a keeper may have."""
    assert call("PUT", path, largest) == (200, created)
    assert [call("POST", "/tanks", largest)[0] for _ in range(200)] == [201] * 199 + [409]


def check_full_account(path, created):
    assert call("GET", path) == (200, created)
    assert len(json.loads(call("GET", "/tanks")[1])["tanks"]) == 200
    check_spreadsheet(path, created)
    assert call("GET", path + "/schedule.html")[1].count("<tr><td>9") == 365


def main():
    server = start()
    try:
        sign_up()
        path, created = enter_largest_tank()
        check_random_tanks(path)
        check_slowest_tanks(path)
        check_longest_plans(path)
        fill_account(path, created)

        server.kill()
        server.wait()
        server = start()
        check_full_account(path, created)

        assert call("DELETE", "/me", {"password": "a long password"})[0] == 204
        server.terminate()
        assert server.wait(30) == 0
    finally:
        server.kill()


main()
