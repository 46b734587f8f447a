#!/usr/bin/env python3
"""Pipes requests into the built server as a script would, and closes the sending side after them.

A simulated test can only close both sides of a connection.
"""
import json
import random
import socket
import sys
import time
from concurrent.futures import ThreadPoolExecutor

sys.dont_write_bytecode = True
from harness import Client, server

SHIMS = [{"thickness_um": um, "count": 1000} for um in (25, 51, 76, 127, 254, 381, 508, 762)]
SHIP = {
    "segments": [{"length_mm": 13_300, "diameter_mm": 600}],
    "bearings": [{"name": str(mm), "at_mm": mm} for mm in (1200, 6100, 11_500, 12_700)],
    "weights": [{"at_mm": 0, "down_n": 180_000}, {"at_mm": 12_100, "down_n": 90_000}],
    "bodies": [
        {"name": "e", "bearings": ["11500", "12700"], "feet_mm": [10_900, 13_300], "flange_mm": 10_300}
    ],
}
CONDITIONS = [{"name": "cold", "hull_um": [0, 0, 0, 0]}, {"name": "warm", "hull_um": [480, 130, 0, 0]}]
LIMITS = [
    {"min_load_n": 7200, "max_load_n": 720_000, "max_shims_um": 5000},
    {"min_load_n": 7200, "max_load_n": 360_000, "max_shims_um": 5000},
    {"min_load_n": 7200, "max_load_n": 360_000},
    {"min_load_n": 3600, "max_load_n": 360_000},
]


def lines_of(requests):
    """Each request's id is its place in the list."""
    return "".join(
        json.dumps({"id": id, "call": call, "params": params}) + "\n"
        for id, (call, params) in enumerate(requests)
    )


def pipe(text, pause_s=0):
    """Returns all the messages that come before the connection closes."""
    client = Client()
    client.socket.sendall(text.encode())
    time.sleep(pause_s)
    client.socket.shutdown(socket.SHUT_WR)
    messages = [json.loads(line) for line in client.lines]
    client.close()
    return messages


def endings(messages, count):
    """Checks that each request has any choices and then one ending, and returns the endings."""
    about = [[message for message in messages if message["id"] == id] for id in range(count)]
    assert sum(map(len, about)) == len(messages), messages
    for heard in about:
        assert ["choice" in message for message in heard] == [True] * (len(heard) - 1) + [False], heard
        if "outcome" in (result := heard[-1].get("result", {})):
            assert result["choices"] == len(heard) - 1, heard
            assert result["outcome"] == "canceled" or (
                result["outcome"] == "best" and heard[-2]["choice"]["margin_n"] >= 78_508
            ), heard
    return [heard[-1] for heard in about]


def any_script(rng, search, solve):
    """Pipes in any mix of calls. The input may lack its last newline, or stop partway through a line."""
    requests = []
    for id in range(rng.randint(1, 14)):
        cancel, refused = ("cancel", {"search": id - rng.randint(1, 3)}), ("search", {})
        requests.append(rng.choice([search] * 6 + [solve, cancel, refused, ("define", SHIP)]))
    text = lines_of(requests)
    text = rng.choice([text, text, text[:-1], text + '{"id":99,"call":"sol'])
    endings(pipe(text, rng.choice([0, 0, 0.005, 0.1])), len(requests))


with server():
    shaft = Client().call("define", SHIP)["result"]["shaft"]
    solve = ("solve", {"shaft": shaft, "conditions": CONDITIONS})
    limits = {"limits": LIMITS, "body_limits": [{"max_shims_um": 5000}], "shims": SHIMS}
    search = ("search", solve[1] | limits)
    for requests in ([search], [search] * 8 + [solve]):
        assert all("result" in each for each in endings(pipe(lines_of(requests)), len(requests)))
    with ThreadPoolExecutor(4) as pool:
        list(pool.map(lambda seed: any_script(random.Random(seed), search, solve), range(80)))
