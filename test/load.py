#!/usr/bin/env python3
"""Tries the built server with its largest requests, with many clients, and with long searches."""
import sys
import time
from concurrent.futures import ThreadPoolExecutor

sys.dont_write_bytecode = True
from choices import check_choice
from harness import Client, server

BEARINGS = 32
SHAFT = {
    "segments": [{"length_mm": 320, "diameter_mm": 440 + i % 20} for i in range(500)],
    "bearings": [{"name": f"{i:100}", "at_mm": 2500 + 5000 * i} for i in range(BEARINGS)],
    "weights": [{"at_mm": 317 * i, "down_n": 100} for i in range(500)],
}
CONDITIONS = [
    {
        "name": f"{c:100}",
        "hull_um": [c * (i - 16) ** 2 // 10 - i * i * 37 % 300 for i in range(BEARINGS)],
        "loads": [{"at_mm": 1597 * i + c, "down_n": 50, "moment_nm": 5} for i in range(100)],
    }
    for c in range(32)
]
LIMITS = [{"min_load_n": 10_000, "max_load_n": 120_000, "max_shims_um": 20_000}] * BEARINGS
LARGEST_STOCK = [{"thickness_um": um, "count": 1000} for um in range(1, 13)]
# Sharing these out among so many bearings keeps a search busy for far longer than this script.
AWKWARD_STOCK = [{"thickness_um": um, "count": 3} for um in (25, 51, 76, 127, 254, 381, 508, 762)]


def search_params(shaft, shims, time_limit_s):
    return {
        "shaft": shaft,
        "conditions": CONDITIONS,
        "limits": LIMITS,
        "shims": shims,
        "time_limit_s": time_limit_s,
    }


def timed(check, *args):
    began = time.monotonic()
    check(*args)
    print(f"{check.__name__}: {time.monotonic() - began:.2f} s")


def next_reply(client, search):
    """Checks and skips any choices for that search, and returns the first message that isn't one."""
    while "choice" in (message := client.receive()):
        check_choice(search, message["choice"])
    return message


def start_search(client, shaft, shims, time_limit_s):
    """Sends a search with the id 1, and returns its parameters."""
    search = search_params(shaft, shims, time_limit_s)
    client.send(1, "search", search)
    return search


def largest_solve(client, shaft):
    params = {"shaft": shaft, "conditions": CONDITIONS, "sag_at_mm": list(range(0, 160_000, 160))}
    solutions = client.call("solve", params)["result"]["conditions"]
    assert [len(solution["sag"]) for solution in solutions] == [1000] * 32
    for solution in solutions:
        total_n = sum(bearing["load_n"] for bearing in solution["bearings"])
        assert abs(total_n - solution["total_weight_n"]) <= solution["tolerance_n"] == BEARINGS


def largest_search(client, shaft):
    search = start_search(client, shaft, LARGEST_STOCK, 5)
    result = next_reply(client, search)["result"]
    assert result["outcome"] in ("best", "timed_out") and result["choices"] > 0, result


def most_bodies(client):
    bodies = [
        {
            "name": f"{i:100}",
            "bearings": [bearing["name"] for bearing in SHAFT["bearings"][i : i + 3]],
            "feet_mm": [5000 * i + 3000, 5000 * i + 12_000],
            "flange_mm": 5000 * i + 1000,
        }
        for i in range(1, BEARINGS, 4)
    ]
    shaft = client.call("define", {**SHAFT, "bodies": bodies})["result"]["shaft"]
    largest_solve(client, shaft)

    params = search_params(shaft, LARGEST_STOCK, 5)
    params["limits"] = [{**each, "max_shims_um": 0} if i % 4 else each for i, each in enumerate(LIMITS)]
    most = {"max_tilt_um_per_m": 100, "max_shear_n": 30_000, "max_moment_nm": 40_000}
    params["body_limits"] = [{"max_shims_um": 20_000, **most}] * 8
    client.send(1, "search", params)
    result = next_reply(client, params)["result"]
    assert result["outcome"] in ("best", "timed_out") and result["choices"] > 0, result


def most_stacks():
    """A connection has room for eight searches, each with every number of stacks and all heights."""
    client = Client()
    bodies = [
        {
            "name": str(i),
            "bearings": [SHAFT["bearings"][i]["name"]],
            "feet_mm": [5000 * i + 2000, 5000 * i + 3000],
            "flange_mm": 5000 * i,
        }
        for i in range(1, BEARINGS, 4)
    ]
    shaft = client.call("define", {**SHAFT, "bodies": bodies})["result"]["shaft"]
    sizes_um = (1, 2, 3, 5, 8, 13, 21, 34, 55, 89, 144, 233)
    shims = [{"thickness_um": um, "count": 1000} for um in sizes_um]
    params = search_params(shaft, shims, 5)
    params["limits"] = [
        {**each, "max_shims_um": 0 if i % 4 == 1 else 20_000, "stacks": 1 + i // 4}
        for i, each in enumerate(LIMITS)
    ]
    params["body_limits"] = [{"max_shims_um": 20_000, "stacks": 1 + b} for b in range(8)]
    for id in range(8):
        client.send(id, "search", params)

    results = [next_reply(client, params)["result"] for _ in range(8)]
    assert all(result["outcome"] in ("best", "timed_out") for result in results), results
    assert any(result["choices"] > 0 for result in results), results
    client.close()


def time_limit(client, shaft):
    began = time.monotonic()
    search = start_search(client, shaft, AWKWARD_STOCK, 1)
    assert next_reply(client, search)["result"]["outcome"] == "timed_out"
    assert 1 <= time.monotonic() - began < 10


def solve_and_cancel_during_a_search(shaft):
    client = Client()
    search = start_search(client, shaft, AWKWARD_STOCK, 3600)
    time.sleep(0.2)
    client.send(2, "solve", {"shaft": shaft, "conditions": CONDITIONS[:1]})
    solved = next_reply(client, search)
    assert solved["id"] == 2
    client.send(3, "cancel", {"search": 1})
    assert next_reply(client, search)["result"]["outcome"] == "canceled"
    assert client.receive() == {"id": 3, "result": {"was_running": True}}
    assert client.call("cancel", {"search": 1}) == {"id": 0, "result": {"was_running": False}}
    return solved["result"]


def many_clients(shaft):
    with ThreadPoolExecutor(40) as pool:
        results = list(pool.map(solve_and_cancel_during_a_search, [shaft] * 40))
    assert all(result == results[0] for result in results)


def time_burst(client, call, params, search=None):
    """Sends 1,000 requests without waiting, and returns how long their replies take."""
    began = time.monotonic()
    with ThreadPoolExecutor(1) as pool:
        pool.submit(lambda: [client.send(id, call, params) for id in range(2, 1002)])
        assert [next_reply(client, search)["id"] for _ in range(1000)] == [*range(2, 1002)]
    return time.monotonic() - began


def burst_during_a_search(shaft):
    client = Client()
    small = {"segments": SHAFT["segments"][:30], "bearings": SHAFT["bearings"][:2]}
    conditions = [{"name": "cold", "hull_um": [0, 0]}]
    solve = {"shaft": client.call("define", small)["result"]["shaft"], "conditions": conditions}
    calls = [("define", small), ("solve", solve), ("cancel", {"search": 0}), ("search", {})]
    alone = [time_burst(client, call, params) for call, params in calls]
    search = start_search(client, shaft, AWKWARD_STOCK, 3600)
    for (call, params), alone_s in zip(calls, alone):
        during_s = time_burst(client, call, params, search)
        assert during_s < 10 * alone_s + 1, (call, during_s, alone_s)
    client.close()


def search_during_a_burst(shaft):
    """A search gets its turns, though there's always a request waiting."""
    client = Client()
    search = start_search(client, shaft, LARGEST_STOCK, 3600)
    solve = {"shaft": shaft, "conditions": CONDITIONS[:8], "sag_at_mm": []}
    with ThreadPoolExecutor(1) as pool:
        pool.submit(lambda: [client.send(id, "solve", solve) for id in range(2, 502)])
        ids = [next_reply(client, search)["id"] for _ in range(501)]
    assert ids[-1] != 1


def line_too_long():
    client = Client()
    assert client.call("define", "x" * (1 << 20))["error"]["code"] == "too_long"


def cpu_ticks(process):
    with open(f"/proc/{process.pid}/stat") as stat:
        return sum(int(ticks) for ticks in stat.read().rpartition(")")[2].split()[11:13])


def leaving_stops_a_search(process, shaft):
    client = Client()
    start_search(client, shaft, AWKWARD_STOCK, 3600)
    time.sleep(0.5)
    client.close()
    time.sleep(1)
    before = cpu_ticks(process)
    time.sleep(1)
    assert cpu_ticks(process) - before < 10


def shutdown_during_a_search(process, client, shaft):
    """A shutdown doesn't wait for a search, and tells its client."""
    search = start_search(client, shaft, AWKWARD_STOCK, 3600)
    time.sleep(0.5)
    process.terminate()
    assert next_reply(client, search)["error"]["code"] == "shutting_down"
    client.close()
    assert process.wait(10) == 0


with server() as process:
    # The checks that take this client use its one connection in turn. The others open their own.
    client = Client()
    shaft = client.call("define", SHAFT)["result"]["shaft"]
    timed(largest_solve, client, shaft)
    timed(largest_search, client, shaft)
    timed(most_bodies, client)
    timed(most_stacks)
    timed(time_limit, client, shaft)
    timed(many_clients, shaft)
    timed(burst_during_a_search, shaft)
    timed(search_during_a_burst, shaft)
    timed(line_too_long)
    if sys.platform == "linux":
        timed(leaving_stops_a_search, process, shaft)
    timed(shutdown_during_a_search, process, client, shaft)
