#!/usr/bin/env python3
"""Searches the built server for answers that were planted, in goals too large for brute force.

Each goal's limits are set around the loads that `solve` gives with the whole stock in use. So the
goal is possible, and its margin is known. Such a stock is hard to share out, so these searches run
out of steps with the budgets that a real client gets. A body only just meets its limits, and may
leave a stack's worth of shims over.
"""
import random
import sys
from collections import Counter

sys.dont_write_bytecode = True
from choices import check_choice, loads_in
from harness import Client, server


def solve(client, goal, shims_um, feet_um):
    params = {key: goal[key] for key in ("shaft", "conditions")}
    params |= {"shims_um": shims_um, "feet_um": feet_um, "sag_at_mm": []}
    return client.call("solve", params)["result"]["conditions"]


def body_extremes(feet_um, reports, b):
    """Returns the least limits that a body would meet. Its feet are 1 m apart."""
    return {
        "max_shims_um": max(feet_um[b]),
        "max_tilt_um_per_m": abs(feet_um[b][1] - feet_um[b][0]),
        "max_shear_n": max(abs(report["flanges"][b]["shear_n"]) for report in reports),
        "max_moment_nm": max(abs(report["flanges"][b]["moment_nm"]) for report in reports),
    }


def plant(client, rng, margin_n, bodies, has_stacks):
    count = rng.randint(6, 16)
    shaft = {
        "segments": [{"length_mm": 1000 * count, "diameter_mm": 400}],
        "bearings": [
            {"name": str(i), "at_mm": 1000 * i, "stiffness_n_per_um": rng.choice([None, 20_000])}
            for i in range(count)
        ],
        "weights": [{"at_mm": 1000 * i, "down_n": 1e7} for i in range(count)],
    }
    thicknesses_um = rng.sample(range(20, 200), 12)
    shims = [{"thickness_um": um, "count": rng.randint(2, 4)} for um in thicknesses_um]
    body_starts = range(count - 3, 0, -3)[:bodies]
    abreast = [rng.choice([2, 3, 4, 8]) if has_stacks else 1 for _ in range(count)]
    for i in body_starts:
        abreast[i + 1] = abreast[i]
    planted_um = [0] * count
    for shim in shims:
        places = [rng.randrange(1, count - 1) for _ in range(shim["count"])]
        shim["count"] = sum(abreast[i] for i in places)
        for i in places:
            planted_um[i] += shim["thickness_um"]

    # Each body takes over two bearings' stacks for its feet, and carries the next bearing too.
    shims_um, feet_um, shaft["bodies"] = planted_um.copy(), [], []
    for i in body_starts:
        shaft["bodies"].append({
            "name": str(i),
            "bearings": [str(i), str(i + 1), str(i + 2)],
            "feet_mm": [1000 * i, 1000 * (i + 1)],
            "flange_mm": 1000 * i - 400,
        })
        feet_um.append(planted_um[i : i + 2])
        shims_um[i : i + 3] = [0, 0, 0]
        planted_um[i + 2] = 2 * planted_um[i + 1] - planted_um[i]

    conditions = [
        {
            "name": str(c),
            "hull_um": [rng.randint(-20, 20) - um for um in planted_um],
            "loads": [{"at_mm": rng.randrange(1000 * count), "down_n": 9000, "moment_nm": -7000}],
        }
        for c in range(3)
    ]
    defined = client.call("define", shaft)["result"]
    goal = {"shaft": defined["shaft"], "conditions": conditions, "shims": shims}
    reports = solve(client, goal, shims_um, feet_um)
    goal["body_limits"] = [
        body_extremes(feet_um, reports, b) | {"stacks": abreast[i]} for b, i in enumerate(body_starts)
    ]
    goal["limits"] = [
        {
            "min_load_n": min(loads_n) - margin_n,
            "max_load_n": max(loads_n) + margin_n,
            "max_shims_um": um + 200 if um else 0,
            "stacks": stacks,
        }
        for um, stacks, loads_n in zip(shims_um, abreast, zip(*loads_in(reports)))
    ]
    return goal


def check_against_solve(client, goal, choice):
    solved = solve(client, goal, choice["shims_um"], choice["feet_um"])
    assert [report | {"sag": []} for report in choice["conditions"]] == solved
    for b, body_limits in enumerate(goal["body_limits"]):
        for name, extreme in body_extremes(choice["feet_um"], solved, b).items():
            assert extreme <= body_limits[name]


def outcomes(rounds, bodies, has_stacks=False):
    searcher, checker, rng, seen = Client(), Client(), random.Random(1), Counter()
    for planted_n in [0, 5, 300, 3000] * rounds:
        goal, margins_n = plant(checker, rng, planted_n, bodies, has_stacks), []
        message = searcher.call("search", {**goal, "time_limit_s": 2})
        while "choice" in message:
            check_choice(goal, message["choice"])
            check_against_solve(checker, goal, message["choice"])
            margins_n.append(message["choice"]["margin_n"])
            message = searcher.receive()

        outcome = message["result"]["outcome"]
        assert message["result"]["choices"] == len(margins_n)
        assert all(100 * later > 101 * earlier for earlier, later in zip(margins_n, margins_n[1:]))
        # A few of these would take minutes, and a search that stops early promises nothing more.
        if outcome not in ("inconclusive", "timed_out"):
            assert outcome == "best" and 100 * planted_n <= 101 * margins_n[-1], (goal, message)
        seen[outcome] += 1
    return seen


with server():
    seen = outcomes(25, bodies=0)
    assert seen["best"] >= 85 and seen["inconclusive"] >= 3, seen
    for bodies in (1, 2):
        seen = outcomes(8, bodies)
        assert seen["best"] >= 20, seen
    for bodies in (0, 1):
        seen = outcomes(6, bodies, has_stacks=True)
        assert seen["best"] >= 16, seen
