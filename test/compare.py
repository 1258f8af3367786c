"""Checks the built program's whole report against the model, on random meetings."""

import random
import unicodedata
from collections import Counter

from draw import draw_arrears, draw_bylaws, draw_motions, draw_records, in_rows, make_close
from draw import padded, retyped
from meetings import run
from model import CASTING, MISTAKES, REASONS, SUSPENDED, contesting, model, suspended_table
from reports import read_report, read_suspended


def check_stop(result, line, unit, voter, roll):
    expected = (
        f"condo-votes: ./ballots.csv: line {line}: {voter} neither owns unit {unit} nor has a proxy"
        " for it, and a stand-in's ballot would count instead"
        f" (its owners: {'; '.join(roll[unit][3])})\n"
    )
    found = unicodedata.normalize("NFC", result.stderr.lower())
    assert (result.returncode, result.stdout, found) == (1, "", expected.lower()), (expected, found)


def features(finding):
    """What a finding shows. Each has to come up often, or the comparison could miss it."""
    mixes, is_offset = finding["turns on"]
    yield finding["outcome"]
    yield from {mistake for mix in mixes for mistake in mix}
    yield from {why for *_, why in finding["set aside"]}
    yield from ["offset"] * is_offset
    yield from ["either"] * (len(mixes) > 1)
    yield from ["together"] * any(len(mix) > 1 for mix in mixes)
    for *_, (is_met, _, is_by_chair), _ in finding["checks"]:
        if is_by_chair:
            yield f"chair's yes, {finding['outcome']}" if is_met else "chair's no"


def compare_with_model(sizes, has_arrears, has_chair=False):
    """Returns how often each feature came up."""
    seen = Counter()
    for seed, size in enumerate(sizes):
        rng = random.Random(seed)
        bylaws = draw_bylaws(rng.choice)
        roll, proxies, ballots = draw_records(rng, size, bylaws["kinds"])
        motions = draw_motions(rng, roll, bylaws)
        ledger = []
        if has_arrears:
            bylaws["arrears"], ledger = draw_arrears(rng, roll, bylaws["kinds"])
        if has_chair:
            make_close(rng, bylaws, roll, ballots, motions)
        if stops := contesting(roll, proxies, ballots, ledger, bylaws, motions):
            result = run(*padded(rng, *retyped(rng, roll, proxies, ballots), ledger, bylaws, motions))
            line = 1 + len(in_rows(ballots[: min(stops) + 1]))
            check_stop(result, line, *stops[min(stops)], roll)
            seen["stopped"] += 1

        # Once the tellers strike out just those ballots, there has to be a report.
        kept = [ballot for at, ballot in enumerate(ballots) if at not in stops]
        records = roll, proxies, kept
        result = run(*padded(rng, *retyped(rng, *records), ledger, bylaws, motions))
        printed = read_report(result)
        for expected, found in zip(model(*records, ledger, bylaws, motions), printed, strict=True):
            for part, value in expected.items():
                where = f"seed {seed}, motion {expected['id']}, {part}"
                assert found[part] == value, f"{where}: expected {value}, but found {found[part]}"
            seen.update(features(found))
        assert read_suspended(result) == suspended_table(roll, ledger, bylaws), f"seed {seed}"
    return seen


def assert_variety(seen, has_arrears, has_chair=False):
    """Fails if a feature came up too seldom for the comparison to have tested it."""
    wanted = {*MISTAKES, "offset", "either", "together", *REASONS.values()}
    if not has_arrears:
        wanted -= {SUSPENDED, REASONS["suspended"]}
    if has_chair:
        wanted |= {"chair's no", *(f"chair's yes, {end}" for end in ("passes", "fails", "no quorum"))}
    else:
        wanted -= {CASTING}
    assert all(seen[each] >= 20 for each in ("passes", "fails", "no quorum")), seen
    assert all(seen[each] >= 10 for each in wanted), seen
    assert seen["stopped"] >= 10, seen
