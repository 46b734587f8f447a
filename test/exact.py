#!/usr/bin/env python3
"""Compares the server with exact arithmetic, on ordinary shafts and on absurd ones.

An ordinary shaft's loads have to be right to 1 N, its flanges to 1 N and 1 N m, and its sag to
0.1 µm. An absurd one, whose loads may be a billion newtons, may be refused as imprecise, or be off by
a small part of its largest value.
"""
import math
import random
import sys
from fractions import Fraction

sys.dont_write_bytecode = True
from harness import Client, server

PI = Fraction(math.pi)
STEEL_BAR = {"bore_mm": 0, "modulus_gpa": 206, "density_kg_m3": 7850}

ORDINARY_RANGES = {"lengths_mm": (300, 12_000), "diameters_mm": (80, 1200), "springs": (100, 1e5)}
ABSURD_RANGES = {"lengths_mm": (1, 100_000), "diameters_mm": (1, 10_000), "springs": (1, 1e9)}
# The least and the most spans in a generated shaft, counting its two overhangs.
SHORT_SPANS, LONG_SPANS, LONGEST_SPANS = (3, 8), (9, 32), (33, 33)

WEIGHT_TOLERANCE_N = 0.501  # The total weight is only off by its rounding.
FORCE_TOLERANCE_N = 1
MOMENT_TOLERANCE_NM = 1
SAG_TOLERANCE_UM = 0.1
# An absurd shaft may be further out, by these parts of its largest load and its largest sag.
ABSURD_LOAD_PART = 1e-8
ABSURD_SAG_PART = 1e-6


def solve_linear(rows):
    for column in range(len(rows)):
        pivot = next(i for i in range(column, len(rows)) if rows[i][column])
        rows[column], rows[pivot] = rows[pivot], rows[column]
        for i, row in enumerate(rows):
            if i != column and row[column]:
                times = row[column] / rows[column][column]
                rows[i] = [a - times * b for a, b in zip(row, rows[column])]
    return [row[-1] / row[i] for i, row in enumerate(rows)]


def shoot(shaft, stations, loads, has_weight, height, slope):
    """Integrates from the aft end. Returns each point's height, the last shear and moment, and
    those just aft of each point."""
    ends = [0]
    for segment in shaft["segments"]:
        ends.append(ends[-1] + segment["length_mm"])
    cuts = sorted({*ends, *stations, *(each["at_mm"] for each in loads + shaft["bearings"])})
    heights, sections, shear, moment = {}, {}, Fraction(0), Fraction(0)
    for at, to in zip(cuts, cuts[1:] + [None]):
        heights[at], sections[at] = height, (shear, moment / 1000)
        shear -= sum(load["down_n"] for load in loads if load["at_mm"] == at)
        moment -= sum(1000 * load["moment_nm"] for load in loads if load["at_mm"] == at)
        if to is None:
            return heights, shear, moment, sections
        segment = STEEL_BAR | shaft["segments"][sum(end <= at for end in ends) - 1]
        outer, inner = segment["diameter_mm"], segment["bore_mm"]
        rigidity = 1000 * segment["modulus_gpa"] * PI * (outer**4 - inner**4) / 64
        kg_per_mm = Fraction(segment["density_kg_m3"], 10**9) * PI * (outer**2 - inner**2) / 4
        w = has_weight * kg_per_mm * Fraction("9.80665")
        x = to - at
        height += slope * x + (moment * x**2 / 2 + shear * x**3 / 6 - w * x**4 / 24) / rigidity
        slope += (moment * x + shear * x**2 / 2 - w * x**3 / 6) / rigidity
        moment += shear * x - w * x**2 / 2
        shear -= w * x


def reference(shaft, condition, shims_um, stations):
    """Returns the bearing loads in N, and the sag at each station in µm."""
    bearings = shaft["bearings"]
    lifts = [[{"at_mm": each["at_mm"], "down_n": -1, "moment_nm": 0}] for each in bearings]
    unknowns = [shoot(shaft, stations, lift, 0, 0, 0) for lift in lifts]
    unknowns += [shoot(shaft, stations, [], 0, 1, 0), shoot(shaft, stations, [], 0, 0, 1)]
    given = shoot(shaft, stations, shaft["weights"] + condition["loads"], 1, 0, 0)
    rows = [[each[k] for each in unknowns] + [-given[k]] for k in (1, 2)]
    for i, bearing in enumerate(bearings):
        at = bearing["at_mm"]
        row = [Fraction(each[0][at]) for each in unknowns]
        if "stiffness_n_per_um" in bearing:
            row[i] += Fraction(1, 1000 * bearing["stiffness_n_per_um"])
        seat_um = bearing.get("height_um", 0) + condition["hull_um"][i] + shims_um[i]
        rows.append(row + [Fraction(seat_um, 1000) - given[0][at]])
    values = solve_linear(rows)
    sags = [
        -1000 * (given[0][at] + sum(value * each[0][at] for value, each in zip(values, unknowns)))
        for at in stations
    ]
    return values[: len(bearings)], sags


def rises_um(shaft, case):
    rises = dict(zip((each["name"] for each in shaft["bearings"]), case["shims_um"], strict=True))
    for body, (aft_um, forward_um) in zip(shaft.get("bodies", []), case.get("feet_um", [])):
        aft_mm, forward_mm = body["feet_mm"]
        slope = Fraction(forward_um - aft_um, forward_mm - aft_mm)
        for bearing in shaft["bearings"]:
            if bearing["name"] in body["bearings"]:
                rises[bearing["name"]] = aft_um + slope * (bearing["at_mm"] - aft_mm)
    return list(rises.values())


def reference_flanges(shaft, condition, loads_n):
    """Returns the shear in N and the moment in N m at each body's flange."""
    flanges_mm = [body["flange_mm"] for body in shaft.get("bodies", [])]
    if not flanges_mm:
        return []
    lifts = [
        {"at_mm": bearing["at_mm"], "down_n": -load_n, "moment_nm": 0}
        for bearing, load_n in zip(shaft["bearings"], loads_n)
    ]
    sections = shoot(shaft, flanges_mm, shaft["weights"] + condition["loads"] + lifts, 1, 0, 0)[3]
    return [sections[at] for at in flanges_mm]


def generate(rng, spans, lengths_mm, diameters_mm, springs):
    def between(low, high):
        return round(math.exp(rng.uniform(math.log(low), math.log(high))))

    positions = [0]
    for _ in range(rng.randint(*spans)):
        positions.append(positions[-1] + between(*lengths_mm))
    bearings = [{"name": str(at), "at_mm": at} for at in positions[1:-1]]
    for bearing in bearings:
        if rng.random() < 0.3:
            bearing["stiffness_n_per_um"] = between(*springs)
    ends = sorted({0, positions[-1], *(rng.randint(0, positions[-1]) for _ in range(4))})
    return {
        "segments": [
            {"length_mm": to - at, "diameter_mm": between(*diameters_mm)}
            for at, to in zip(ends, ends[1:])
        ],
        "bearings": bearings,
        "weights": [
            {"at_mm": at, "down_n": between(1, 1e6), "moment_nm": rng.randint(-9999, 9999)}
            for at in (0, rng.randint(0, positions[-1]), positions[-1])
        ],
    }


def ordinary_shafts(rng, short, long=0, longest=0):
    """Yields so many shafts of each size. The longest have 32 bearings."""
    for spans in [SHORT_SPANS] * short + [LONG_SPANS] * long + [LONGEST_SPANS] * longest:
        yield generate(rng, spans, **ORDINARY_RANGES)


def absurd_shafts(rng, count):
    for _ in range(count):
        yield generate(rng, SHORT_SPANS, **ABSURD_RANGES)


def with_end_bearings(rng, shafts):
    for shaft in shafts:
        length_mm = sum(segment["length_mm"] for segment in shaft["segments"])
        if rng.random() < 0.5:
            shaft["bearings"].insert(0, {"name": "aft", "at_mm": 0})
        if rng.random() < 0.5:
            shaft["bearings"].append({"name": "forward", "at_mm": length_mm})
        yield shaft


def plain_case(rng, shaft):
    hull_um = [rng.randint(-3000, 3000) for _ in shaft["bearings"]]
    return {
        "conditions": [{"name": "test", "hull_um": hull_um, "loads": []}],
        "shims_um": [0] * len(hull_um),
        "sag_at_mm": [0, sum(segment["length_mm"] for segment in shaft["segments"])],
    }


def full_case(rng, shaft):
    """Gives every optional field of the shaft and of the call a value."""
    for segment in shaft["segments"]:
        segment["bore_mm"] = rng.randint(0, segment["diameter_mm"] * 3 // 4)
        segment["modulus_gpa"] = rng.randint(100, 220)
        segment["density_kg_m3"] = rng.randint(4000, 9000)
    for bearing in shaft["bearings"]:
        bearing["height_um"] = rng.randint(-2000, 2000)
    case = plain_case(rng, shaft)
    length_mm = case["sag_at_mm"][1]
    for at in (0, rng.choice(shaft["bearings"])["at_mm"], rng.randint(0, length_mm)):
        down_n, moment_nm = rng.randint(-50_000, 50_000), rng.randint(-50_000, 50_000)
        case["conditions"][0]["loads"].append({"at_mm": at, "down_n": down_n, "moment_nm": moment_nm})
    case["shims_um"] = [rng.randint(0, 2000) for _ in shaft["bearings"]]
    case["sag_at_mm"] += [rng.randint(0, length_mm) for _ in range(4)]
    return case


def add_bodies(rng, shaft, case):
    """Puts some bearings on bodies, whose flanges are often at a bearing, a weight or a moment."""
    shaft["bodies"], case["feet_um"] = [], []
    free = rng.sample(range(len(shaft["bearings"])), len(shaft["bearings"]))
    marks = shaft["bearings"] + shaft["weights"] + case["conditions"][0]["loads"]
    for b in range(rng.randint(1, 8)):
        own = [free.pop() for _ in range(min(rng.randint(1, 4), len(free)))]
        if not own:
            break
        for i in own:
            case["shims_um"][i] = 0
        positions = [shaft["bearings"][i]["at_mm"] for i in own]
        third = (max(positions) - min(positions)) // 3
        shaft["bodies"].append({
            "name": str(b),
            "bearings": [shaft["bearings"][i]["name"] for i in own],
            "feet_mm": [
                max(min(positions) + rng.randint(-900, third), 0),
                max(positions) + 1 + rng.randint(-third, 900),
            ],
            "flange_mm": rng.choice([rng.choice(marks)["at_mm"], rng.choice(case["sag_at_mm"])]),
        })
        case["feet_um"].append([rng.randint(-2000, 2000), rng.randint(-2000, 2000)])


def plain_trials(rng, shafts):
    """A trial is a shaft and a case to solve."""
    for shaft in shafts:
        yield shaft, plain_case(rng, shaft)


def full_trials(rng, shafts):
    for shaft in shafts:
        yield shaft, full_case(rng, shaft)


def with_bodies(rng, trials):
    for shaft, case in trials:
        add_bodies(rng, shaft, case)
        yield shaft, case


def with_extreme_moduli(rng, trials):
    for shaft, case in trials:
        for segment in shaft["segments"]:
            segment["modulus_gpa"] = rng.choice([1, 206, 10_000])
        yield shaft, case


def wire_and_drum():
    """Rounding bends the wire sharply, which mustn't show in the drum."""
    shaft = {
        "segments": [
            {"length_mm": 10_000, "diameter_mm": 1},
            {"length_mm": 20_000, "diameter_mm": 10_000},
        ],
        "bearings": [{"name": str(at), "at_mm": at} for at in (0, 20_000, 29_000)],
        "weights": [],
    }
    level = {"name": "level", "hull_um": [0, 0, 0], "loads": []}
    case = {"conditions": [level], "shims_um": [0, 0, 0], "sag_at_mm": [15_000, 25_000, 30_000]}
    return shaft, case


def is_answered(client, shaft, case, load_part=0, sag_part=0):
    reply = client.call("define", shaft)
    if "result" in reply:
        reply = client.call("solve", {"shaft": reply["result"]["shaft"], **case})
    if "error" in reply:
        assert reply["error"]["code"] == "imprecise", reply
        return False

    [solution] = reply["result"]["conditions"]
    [condition] = case["conditions"]
    loads_n, sags_um = reference(shaft, condition, rises_um(shaft, case), case["sag_at_mm"])
    flanges = reference_flanges(shaft, condition, loads_n)
    length_m = sum(segment["length_mm"] for segment in shaft["segments"]) / 1000
    further_n = load_part * max(abs(each) for each in loads_n)
    allowed_n = FORCE_TOLERANCE_N + further_n
    allowed_nm = MOMENT_TOLERANCE_NM + further_n * length_m
    allowed_um = SAG_TOLERANCE_UM + sag_part * max(abs(each) for each in sags_um)

    assert abs(solution["total_weight_n"] - sum(loads_n)) <= WEIGHT_TOLERANCE_N, (shaft, case)
    for bearing, load_n in zip(solution["bearings"], loads_n, strict=True):
        assert abs(bearing["load_n"] - load_n) <= allowed_n, (shaft, case, bearing, float(load_n))
    for point, sag_um in zip(solution["sag"], sags_um, strict=True):
        assert abs(point["sag_um"] - sag_um) <= allowed_um, (shaft, case, point, float(sag_um))
    for flange, (shear_n, moment_nm) in zip(solution["flanges"], flanges, strict=True):
        assert abs(flange["shear_n"] - shear_n) <= allowed_n, (shaft, case, flange)
        assert abs(flange["moment_nm"] - moment_nm) <= allowed_nm, (shaft, case, flange)
    return True


def check_closely(client, trials):
    for shaft, case in trials:
        assert is_answered(client, shaft, case), shaft


def check_loosely(client, trials, answers_over):
    answered = sum(
        is_answered(client, shaft, case, ABSURD_LOAD_PART, ABSURD_SAG_PART) for shaft, case in trials
    )
    assert answered > answers_over, answered


def check_plain_shafts(client, rng):
    check_closely(client, plain_trials(rng, ordinary_shafts(rng, short=200)))
    shafts = list(absurd_shafts(rng, 600))
    check_loosely(client, plain_trials(rng, shafts), answers_over=400)
    check_closely(client, [wire_and_drum()])


def check_every_field(client, rng):
    check_closely(client, full_trials(rng, ordinary_shafts(rng, short=100, long=6, longest=2)))
    shafts = with_end_bearings(rng, absurd_shafts(rng, 1000))
    check_loosely(client, with_extreme_moduli(rng, full_trials(rng, shafts)), answers_over=700)


def check_bodies(client, rng):
    shafts = ordinary_shafts(rng, short=150, long=6, longest=1)
    check_closely(client, with_bodies(rng, full_trials(rng, shafts)))
    shafts = with_end_bearings(rng, absurd_shafts(rng, 200))
    check_loosely(client, with_bodies(rng, full_trials(rng, shafts)), answers_over=140)


with server():
    client, rng = Client(), random.Random(1)
    check_plain_shafts(client, rng)
    check_every_field(client, rng)
    check_bodies(client, rng)
