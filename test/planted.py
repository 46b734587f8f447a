#!/usr/bin/env python3
"""Searches the built server for answers that were planted, in goals too large for brute force.

Each goal's limits are set around the loads that `solve` gives with the whole stock in use. So the
goal is possible, and its margin is known. Such a stock is hard to share out, so these searches run
out of steps with the budgets that a real client gets.
"""
import random
import sys
from collections import Counter

sys.dont_write_bytecode = True
from harness import Client, server


def loads_in(reports):
    return [[bearing["load_n"] for bearing in report["bearings"]] for report in reports]


def solve(client, goal, shims_um):
    params = {"shaft": goal["shaft"], "conditions": goal["conditions"], "shims_um": shims_um}
    return loads_in(client.call("solve", params)["result"]["conditions"])


def plant(client, rng, margin_n):
    count = rng.randint(6, 16)
    shaft = {
        "segments": [{"length_mm": 1000 * count, "diameter_mm": 400}],
        "bearings": [
            {"name": str(i), "at_mm": 1000 * i, "stiffness_n_per_um": rng.choice([None, 20_000])}
            for i in range(count)
        ],
        "weights": [{"at_mm": 1000 * i, "down_n": 1e7} for i in range(count)],
    }
    thicknesses_um = rng.sample(range(20, 200), 12)
    shims = [{"thickness_um": um, "count": rng.randint(2, 4)} for um in thicknesses_um]
    planted_um = [0] * count
    for shim in shims:
        for _ in range(shim["count"]):
            planted_um[rng.randrange(1, count - 1)] += shim["thickness_um"]

    conditions = [
        {
            "name": str(c),
            "hull_um": [rng.randint(-20, 20) - um for um in planted_um],
            "loads": [{"at_mm": rng.randrange(1000 * count), "down_n": 9000, "moment_nm": -7000}],
        }
        for c in range(3)
    ]
    defined = client.call("define", shaft)["result"]
    goal = {"shaft": defined["shaft"], "conditions": conditions, "shims": shims}
    goal["limits"] = [
        {
            "min_load_n": min(loads_n) - margin_n,
            "max_load_n": max(loads_n) + margin_n,
            "max_shims_um": um + 200 if um else 0,
        }
        for um, loads_n in zip(planted_um, zip(*solve(client, goal, planted_um)))
    ]
    return goal


def check_choice(client, goal, choice):
    shims, limits = goal["shims"], goal["limits"]
    for counts, um, limit in zip(choice["shim_counts"], choice["shims_um"], limits, strict=True):
        assert sum(n * shim["thickness_um"] for n, shim in zip(counts, shims, strict=True)) == um
        assert min(counts) >= 0 and um <= limit["max_shims_um"]
    for shim, counts in zip(shims, zip(*choice["shim_counts"])):
        assert sum(counts) <= shim["count"]

    solved = solve(client, goal, choice["shims_um"])
    assert loads_in(choice["conditions"]) == solved
    assert 0 <= choice["margin_n"] == min(
        min(load_n - limit["min_load_n"], limit["max_load_n"] - load_n)
        for loads_n in solved
        for load_n, limit in zip(loads_n, limits, strict=True)
    )


with server():
    searcher, checker, rng, seen = Client(), Client(), random.Random(1), Counter()
    for planted_n in [0, 5, 300, 3000] * 25:
        goal, margins_n = plant(checker, rng, planted_n), []
        message = searcher.call("search", {**goal, "time_limit_s": 2})
        while "choice" in message:
            check_choice(checker, goal, message["choice"])
            margins_n.append(message["choice"]["margin_n"])
            message = searcher.receive()

        outcome = message["result"]["outcome"]
        assert message["result"]["choices"] == len(margins_n)
        assert all(100 * later > 101 * earlier for earlier, later in zip(margins_n, margins_n[1:]))
        # A few of these would take minutes, and a search that stops early promises nothing more.
        if outcome not in ("inconclusive", "timed_out"):
            assert outcome == "best" and 100 * planted_n <= 101 * margins_n[-1], (goal, message)
        seen[outcome] += 1

    assert seen["best"] >= 85 and seen["inconclusive"] >= 3, seen
