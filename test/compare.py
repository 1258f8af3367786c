"""Checks the built program's whole report against the model, on random meetings."""

import random
import unicodedata
from collections import Counter

import model
from draw import as_typed, draw_meeting, in_rows
from meetings import run_program, write_files
from model import CASTING, MISTAKES, REASONS, SUSPENDED
from reports import read_report, read_suspended


def count(rng, meeting):
    write_files(as_typed(rng, meeting))
    return run_program()


def assert_stopped_at(at, meeting, result):
    """The error has to name the ballot at this position."""
    ballot, line = meeting.ballots[at], 1 + len(in_rows(meeting.ballots[: at + 1]))
    expected = (
        f"condo-votes: ./ballots.csv: line {line}: {ballot.voter} neither owns unit {ballot.unit}"
        " nor has a proxy for it, and a stand-in's ballot would count instead"
        f" (its owners: {'; '.join(meeting.roll[ballot.unit].owners)})\n"
    )
    found = unicodedata.normalize("NFC", result.stderr.lower())
    assert (result.returncode, result.stdout, found) == (1, "", expected.lower()), (expected, found)


def features(finding):
    """What a finding shows. Each has to come up often, or the comparison could miss it."""
    mixes, is_offset = finding["turns on"]
    yield finding["outcome"]
    yield from {mistake for mix in mixes for mistake in mix}
    yield from {why for *_, why in finding["set aside"]}
    yield from ["offset"] * is_offset
    yield from ["either"] * (len(mixes) > 1)
    yield from ["together"] * any(len(mix) > 1 for mix in mixes)
    for *_, (is_met, _, is_by_chair), _ in finding["checks"]:
        if is_by_chair:
            yield f"chair's yes, {finding['outcome']}" if is_met else "chair's no"


def compare_with_model(sizes, has_arrears, has_chair=False):
    """Returns how often each feature came up."""
    seen = Counter()
    for seed, size in enumerate(sizes):
        rng = random.Random(seed)
        meeting = draw_meeting(rng, size, has_arrears, has_chair)
        if stops := model.contesting(meeting):
            assert_stopped_at(min(stops), meeting, count(rng, meeting))
            seen["stopped"] += 1

        # Once the tellers strike out just those ballots, there has to be a report.
        kept = [ballot for at, ballot in enumerate(meeting.ballots) if at not in stops]
        meeting = meeting._replace(ballots=kept)
        result = count(rng, meeting)
        for expected, found in zip(model.findings(meeting), read_report(result), strict=True):
            for part, value in expected.items():
                where = f"seed {seed}, motion {expected['id']}, {part}"
                assert found[part] == value, f"{where}: expected {value}, but found {found[part]}"
            seen.update(features(found))
        assert read_suspended(result) == model.suspended_table(meeting), f"seed {seed}"
    return seen


def assert_variety(seen, has_arrears, has_chair=False):
    """Fails if a feature came up too seldom for the comparison to have tested it."""
    wanted = {*MISTAKES, "offset", "either", "together", *REASONS.values()}
    if not has_arrears:
        wanted -= {SUSPENDED, REASONS["suspended"]}
    if has_chair:
        wanted |= {"chair's no", *(f"chair's yes, {end}" for end in ("passes", "fails", "no quorum"))}
    else:
        wanted -= {CASTING}
    assert all(seen[each] >= 20 for each in ("passes", "fails", "no quorum")), seen
    assert all(seen[each] >= 10 for each in wanted), seen
    assert seen["stopped"] >= 10, seen
