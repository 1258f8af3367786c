#!/usr/bin/env python3
"""Checks that the built program's time grows in step with the size of a meeting."""

import json
import os
import subprocess
import time
from pathlib import Path

BYLAWS = Path(__file__).resolve().parent.parent / "sample" / "bylaws.json"
ARREARS = {"days_late": 60, "more_than": "500", "reduce_quorum": True, "reduce_approval": True}

# Each gives the parts of a meeting that grow with `n`.
SHAPES = {
    "fourplexes": lambda n: dict(units=1000 * n, buildings=250 * n),
    "named houses": lambda n: dict(units=500 * n, buildings=500 * n, named=500 * n),
    "motions": lambda n: dict(units=50, motions=25 * n),
    "proxies": lambda n: dict(units=1000 * n, proxies=2000 * n),
    "proxies for one unit": lambda n: dict(units=1, proxies=2000 * n),
    "charges": lambda n: dict(units=1000 * n, charges=5000 * n),
    "motions and charges": lambda n: dict(units=50, motions=10 * n, charges=10_000 * n),
}


def write_csv(name, header, rows):
    Path(name).write_text("\n".join([header, *rows]))


def write_meeting(units, buildings=1, named=0, motions=1, proxies=0, charges=0):
    """Every motion needs each building's approval, and every owner votes for it."""
    agenda = [{"id": str(m), "title": "T", "kind": "alteration"} for m in range(motions)]
    if named:
        agenda[0]["buildings"] = [f"B{b}" for b in range(named)]
    roll = [f"{u},B{u % buildings},1.25,Owner {u}" for u in range(units)]
    ballots = [f"{m},{u},Owner {u},yes" for m in range(motions) for u in range(units)]
    ballots += [f"0,{p % units},Holder {p},no" for p in range(proxies)]
    on_file = [f"{p % units},Holder {p},Owner {p % units},2027-03-01," for p in range(proxies)]
    ownership = {"buildings": [f"B{b}" for b in range(buildings)], "total_shares": str(1.25 * units)}
    bylaws = json.loads(BYLAWS.read_text()) | ownership

    Path("arrears.csv").unlink(missing_ok=True)
    if charges:  # Every other unit is suspended.
        bylaws["arrears"] = ARREARS
        ledger = [f"{2 * c % units},250,2027-01-01," for c in range(charges)]
        write_csv("arrears.csv", "unit,amount,due,paid", ledger)

    Path("bylaws.json").write_text(json.dumps(bylaws))
    Path("agenda.json").write_text(json.dumps({"date": "2027-03-31", "motions": agenda}))
    write_csv("roll.csv", "unit,building,share,owners", roll)
    write_csv("ballots.csv", "motion,unit,voter,choice", ballots)
    write_csv("proxies.csv", "unit,holder,signed_by,signed,revoked", on_file)


def seconds_for(shape):
    write_meeting(**shape)
    start = time.monotonic()
    report = subprocess.check_output([os.environ["PROGRAM"], "roll.csv", "bylaws.json", "."])
    assert b"Motion 0, T (alteration): passes" in report
    return time.monotonic() - start


def slowdown(shape):
    return seconds_for(shape(20)) / seconds_for(shape(1))


for name, shape in SHAPES.items():
    # A busy machine can slow any one run, but work that's quadratic is slow every time.
    is_in_step = any(slowdown(shape) < 50 for _ in range(3))
    assert is_in_step, f"20 times as many {name} take over 50 times as long"
