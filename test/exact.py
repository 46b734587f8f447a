#!/usr/bin/env python3
"""Compares the server with exact arithmetic, on ordinary shafts and on absurd ones.

An ordinary shaft's loads have to be right to 1 N, and its sag to 0.1 µm. An absurd one, whose loads
may be a billion newtons, may be refused as imprecise, or be off by a small part of its largest value.
"""
import math
import random
import sys
from fractions import Fraction

sys.dont_write_bytecode = True
from harness import Client, server

PI = Fraction(math.pi)


def solve_linear(rows):
    for column in range(len(rows)):
        pivot = next(i for i in range(column, len(rows)) if rows[i][column])
        rows[column], rows[pivot] = rows[pivot], rows[column]
        for i, row in enumerate(rows):
            if i != column and row[column]:
                times = row[column] / rows[column][column]
                rows[i] = [a - times * b for a, b in zip(row, rows[column])]
    return [row[-1] / row[i] for i, row in enumerate(rows)]


def shoot(shaft, loads, has_weight, height, slope):
    """Integrates from the aft end. Returns each point's height, and the last shear and moment."""
    ends = [0]
    for segment in shaft["segments"]:
        ends.append(ends[-1] + segment["length_mm"])
    cuts = sorted({*ends, *(each["at_mm"] for each in loads + shaft["bearings"])})
    heights, shear, moment = {}, Fraction(0), Fraction(0)
    for at, to in zip(cuts, cuts[1:] + [None]):
        heights[at] = height
        shear -= sum(load["down_n"] for load in loads if load["at_mm"] == at)
        moment -= sum(1000 * load["moment_nm"] for load in loads if load["at_mm"] == at)
        if to is None:
            return heights, shear, moment
        diameter = shaft["segments"][sum(end <= at for end in ends) - 1]["diameter_mm"]
        rigidity = 206000 * PI * diameter**4 / 64
        w = has_weight * Fraction("7850e-9") * Fraction("9.80665") * PI * diameter**2 / 4
        x = to - at
        height += slope * x + (moment * x**2 / 2 + shear * x**3 / 6 - w * x**4 / 24) / rigidity
        slope += (moment * x + shear * x**2 / 2 - w * x**3 / 6) / rigidity
        moment += shear * x - w * x**2 / 2
        shear -= w * x


def reference(shaft, hull_um):
    """Returns the bearing loads in N, and the sag at each end of the shaft in µm."""
    bearings = shaft["bearings"]
    lifts = [[{"at_mm": each["at_mm"], "down_n": -1, "moment_nm": 0}] for each in bearings]
    unknowns = [shoot(shaft, lift, 0, 0, 0) for lift in lifts]
    unknowns += [shoot(shaft, [], 0, 1, 0), shoot(shaft, [], 0, 0, 1)]
    given = shoot(shaft, shaft["weights"], 1, 0, 0)
    rows = [[each[k] for each in unknowns] + [-given[k]] for k in (1, 2)]
    for i, bearing in enumerate(bearings):
        at = bearing["at_mm"]
        row = [Fraction(each[0][at]) for each in unknowns]
        if "stiffness_n_per_um" in bearing:
            row[i] += Fraction(1, 1000 * bearing["stiffness_n_per_um"])
        rows.append(row + [Fraction(hull_um[i], 1000) - given[0][at]])
    values = solve_linear(rows)
    sags = [
        -1000 * (given[0][at] + sum(value * each[0][at] for value, each in zip(values, unknowns)))
        for at in (0, max(given[0]))
    ]
    return values[: len(bearings)], sags


def generate(rng, lengths_mm, diameters_mm, springs):
    def between(low, high):
        return round(math.exp(rng.uniform(math.log(low), math.log(high))))

    positions = [0]
    for _ in range(rng.randint(3, 8)):
        positions.append(positions[-1] + between(*lengths_mm))
    bearings = [{"name": str(at), "at_mm": at} for at in positions[1:-1]]
    for bearing in bearings:
        if rng.random() < 0.3:
            bearing["stiffness_n_per_um"] = between(*springs)
    ends = sorted({0, positions[-1], *(rng.randint(0, positions[-1]) for _ in range(4))})
    return {
        "segments": [
            {"length_mm": to - at, "diameter_mm": between(*diameters_mm)}
            for at, to in zip(ends, ends[1:])
        ],
        "bearings": bearings,
        "weights": [
            {"at_mm": at, "down_n": between(1, 1e6), "moment_nm": rng.randint(-9999, 9999)}
            for at in (0, rng.randint(0, positions[-1]), positions[-1])
        ],
    }


def is_answered(client, rng, shaft, load_part=0, sag_part=0):
    hull_um = [rng.randint(-3000, 3000) for _ in shaft["bearings"]]
    reply = client.call("define", shaft)
    if "result" in reply:
        reply = client.call("solve", {
            "shaft": reply["result"]["shaft"],
            "conditions": [{"name": "test", "hull_um": hull_um}],
            "sag_at_mm": [0, reply["result"]["length_mm"]],
        })
    if "error" in reply:
        assert reply["error"]["code"] == "imprecise", reply
        return False

    [solution] = reply["result"]["conditions"]
    loads_n, sags_um = reference(shaft, hull_um)
    for bearing, load_n in zip(solution["bearings"], loads_n, strict=True):
        allowed_n = 1 + load_part * max(abs(each) for each in loads_n)
        assert abs(bearing["load_n"] - load_n) <= allowed_n, (shaft, hull_um, bearing, float(load_n))
    for point, sag_um in zip(solution["sag"], sags_um, strict=True):
        allowed_um = 0.1 + sag_part * max(abs(each) for each in sags_um)
        assert abs(point["sag_um"] - sag_um) <= allowed_um, (shaft, hull_um, point, float(sag_um))
    return True


with server():
    client, rng = Client(), random.Random(1)
    for _ in range(200):
        shaft = generate(rng, (300, 12_000), (80, 1200), (100, 100_000))
        assert is_answered(client, rng, shaft), shaft

    absurd = [generate(rng, (1, 100_000), (1, 10_000), (1, 1e9)) for _ in range(600)]
    answered = sum(is_answered(client, rng, shaft, 1e-8, 1e-6) for shaft in absurd)
    assert answered > 400, answered
