#!/usr/bin/env python3
"""Aligns a small ship's shaft. Usage: coaster.py HOST PORT"""
import json
import socket
import sys

SHAFT = {
    "segments": [
        {"length_mm": 6500, "diameter_mm": 380},
        {"length_mm": 7000, "diameter_mm": 320},
        {"length_mm": 2000, "diameter_mm": 360, "bore_mm": 110},
    ],
    "bearings": [
        {"name": "aft stern tube", "at_mm": 900, "stiffness_n_per_um": 2000},
        {"name": "fwd stern tube", "at_mm": 5400, "stiffness_n_per_um": 2000},
        {"name": "line shaft", "at_mm": 9800, "stiffness_n_per_um": 1000},
        {"name": "aft gear", "at_mm": 14100, "stiffness_n_per_um": 3000},
        {"name": "fwd gear", "at_mm": 15300, "stiffness_n_per_um": 3000},
    ],
    "weights": [{"at_mm": 200, "down_n": 62000}, {"at_mm": 14700, "down_n": 38000}],
}
BUOYANCY = {"at_mm": 200, "down_n": -7500}
THRUST = {"at_mm": 200, "moment_nm": -12000}
CONDITIONS = [
    {"name": "cold, empty", "hull_um": [0, 0, 150, 0, -90]},
    {"name": "warm, empty", "hull_um": [0, 0, 200, 220, 130], "loads": [THRUST]},
    {"name": "cold, loaded", "hull_um": [0, 0, -100, -380, -480], "loads": [BUOYANCY]},
    {"name": "warm, loaded", "hull_um": [0, 0, -50, -160, -260], "loads": [BUOYANCY, THRUST]},
]
LIMITS = [
    {"min_load_n": 40000, "max_load_n": 130000},
    {"min_load_n": 5000, "max_load_n": 60000},
    {"min_load_n": 8000, "max_load_n": 50000, "max_shims_um": 2000},
    {"min_load_n": 15000, "max_load_n": 45000, "max_shims_um": 2000},
    {"min_load_n": 15000, "max_load_n": 45000, "max_shims_um": 2000},
]
SHIMS = [{"thickness_um": um, "count": n} for um, n in [(50, 2), (100, 4), (250, 4), (500, 4)]]

stream = socket.create_connection((sys.argv[1], int(sys.argv[2]))).makefile("rw")
choices = []


def call(name, params, on_choice=None):
    print(json.dumps({"id": 1, "call": name, "params": params}), file=stream, flush=True)
    while "choice" in (message := json.loads(stream.readline())):
        on_choice(message["choice"])
    if "error" in message:
        sys.exit(message["error"]["message"])
    return message["result"]


def show_loads(reports):
    print(" " * 14 + "".join(f"{bearing['name']:>15} " for bearing in SHAFT["bearings"]))
    for report in reports:
        cells = [f"{b['load_n']:>15,}{'!' if b['pulls_down'] else ' '}" for b in report["bearings"]]
        print(f"{report['condition']:14}" + "".join(cells))


def show_choice(choice):
    choices.append(choice)
    print(f"\nShims of {choice['shims_um']} µm leave a margin of {choice['margin_n']:,} N.")
    for bearing, counts in zip(SHAFT["bearings"], choice["shim_counts"]):
        stack = [f"{n} x {shim['thickness_um']}" for n, shim in zip(counts, SHIMS) if n]
        if stack:
            print(f"  {bearing['name']}: {' + '.join(stack)}")
    show_loads(choice["conditions"])


case = {"shaft": call("define", SHAFT)["shaft"], "conditions": CONDITIONS}
print("Loads in newtons with no shims. A ! marks a bearing that would have to pull down.")
show_loads(call("solve", case)["conditions"])
result = call("search", {**case, "limits": LIMITS, "shims": SHIMS}, show_choice)
print(f"\nThe search ended: {result['outcome']}")
if choices:
    print("\nPick list for the last choice:")
    for count, shim in zip(choices[-1]["pick_list"], SHIMS):
        print(f"  {count} x {shim['thickness_um']} µm")
