#!/usr/bin/env python3
"""Checks that the built program's time grows in step with the size of a meeting."""

import json
import time
from pathlib import Path

from meetings import Ballot, Charge, Meeting, Proxy, Unit, run_program, write_files

BYLAWS = Path(__file__).resolve().parent.parent / "sample" / "bylaws.json"
ARREARS = {"days_late": 60, "more_than": "500", "reduce_quorum": True, "reduce_approval": True}

# Each gives the parts of a meeting that grow with `n`.
SHAPES = {
    "fourplexes": lambda n: dict(units=1000 * n, buildings=250 * n),
    "named houses": lambda n: dict(units=500 * n, buildings=500 * n, named=500 * n),
    "motions": lambda n: dict(units=50, motions=25 * n),
    "proxies": lambda n: dict(units=1000 * n, proxies=2000 * n),
    "proxies for one unit": lambda n: dict(units=1, proxies=2000 * n),
    "charges": lambda n: dict(units=1000 * n, charges=5000 * n),
    "motions and charges": lambda n: dict(units=50, motions=10 * n, charges=10_000 * n),
}


def meeting_of(units, buildings=1, named=0, motions=1, proxies=0, charges=0):
    """Every motion needs each building's approval, and every owner votes for it."""
    agenda = [{"id": str(m), "title": "T", "kind": "alteration"} for m in range(motions)]
    if named:
        agenda[0]["buildings"] = [f"B{b}" for b in range(named)]
    ownership = {"buildings": [f"B{b}" for b in range(buildings)], "total_shares": str(1.25 * units)}
    bylaws = json.loads(BYLAWS.read_text()) | ownership
    if charges:
        bylaws["arrears"] = ARREARS

    by_owners = [Ballot(m, u, f"Owner {u}", "yes") for m in range(motions) for u in range(units)]
    by_holders = [Ballot(0, p % units, f"Holder {p}", "no") for p in range(proxies)]
    return Meeting(
        bylaws=bylaws,
        motions=agenda,
        roll=[Unit(u, f"B{u % buildings}", "1.25", f"Owner {u}") for u in range(units)],
        proxies=[
            Proxy(p % units, f"Holder {p}", f"Owner {p % units}", "2027-03-01", None)
            for p in range(proxies)
        ],
        ballots=by_owners + by_holders,
        # Every other unit is suspended.
        ledger=[Charge(2 * c % units, "250", "2027-01-01", None) for c in range(charges)],
    )


def seconds_for(shape):
    write_files(meeting_of(**shape))
    start = time.monotonic()
    result = run_program()
    assert result.returncode == 0, result.stderr
    assert "Motion 0, T (alteration): passes" in result.stdout
    return time.monotonic() - start


def slowdown(shape):
    return seconds_for(shape(20)) / seconds_for(shape(1))


for name, shape in SHAPES.items():
    # A busy machine can slow any one run, but work that's quadratic is slow every time.
    is_in_step = any(slowdown(shape) < 50 for _ in range(3))
    assert is_in_step, f"20 times as many {name} take over 50 times as long"
