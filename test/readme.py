#!/usr/bin/env python3
"""Runs the demo and the example in README.md against the built server, as a newcomer would."""
import itertools
import re
import runpy
import subprocess
import sys
from pathlib import Path

sys.dont_write_bytecode = True
from choices import margin_of
from harness import PORT, Client, server

PROJECT = Path(__file__).resolve().parent.parent


def readme_blocks(language):
    readme = (PROJECT / "README.md").read_text(encoding="utf-8")
    return "".join(re.findall(f"^```{language}\n(.*?)^```", readme, re.MULTILINE | re.DOTALL))


def check_example():
    before, after = readme_blocks("bash").split("127.0.0.1/9000")
    commands = f"{before}127.0.0.1/{PORT}{after}"
    printed = subprocess.check_output(["bash", "-ec", commands], text=True, timeout=60)
    defined, *replies = printed.splitlines()
    assert '"shaft":"46491962853faed4bd99bbbb45ff5f49"' in defined, defined
    assert replies == readme_blocks("json").splitlines(), replies


def all_heights_um(limits, shims):
    """Puts each plate under each bearing that has room for it, and under none."""
    made = {(0,) * len(limits)}
    for plate_um in [shim["thickness_um"] for shim in shims for _ in range(shim["count"])]:
        made |= {
            (*heights[:i], heights[i] + plate_um, *heights[i + 1 :])
            for heights, i in itertools.product(made, range(len(limits)))
            if heights[i] + plate_um <= limits[i].get("max_shims_um", 0)
        }
    return made


def widest_margin_n(case, limits, shims):
    client = Client()
    replies = (
        client.call("solve", {**case, "shims_um": heights_um, "sag_at_mm": []})
        for heights_um in all_heights_um(limits, shims)
    )
    return max(margin_of(limits, reply["result"]["conditions"]) for reply in replies)


def check_demo():
    sys.argv[1:] = ["127.0.0.1", str(PORT)]
    demo = runpy.run_path(str(PROJECT / "demo/coaster.py"))
    assert [choice["margin_n"] for choice in demo["choices"]] == [12_040, 12_170, 12_393]
    assert demo["result"] == {"outcome": "best", "choices": 3}
    assert demo["choices"][-1]["shims_um"] == [0, 0, 50, 1250, 1950]
    assert demo["choices"][-1]["pick_list"] == [1, 2, 4, 4]
    assert widest_margin_n(demo["case"], demo["LIMITS"], demo["SHIMS"]) == 12_393


with server():
    check_demo()
    check_example()
