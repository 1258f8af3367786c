#!/usr/bin/env python3
"""Checks the built program's printed outcomes and margins against a plain model in fractions.

It runs many small random meetings, and then one with more units than any real association has.
"""

import csv
import json
import math
import os
import random
import re
import subprocess
import unicodedata
from collections import Counter, defaultdict
from datetime import date, timedelta
from fractions import Fraction
from pathlib import Path

TODAY = date(2027, 3, 31)
SHARES = ["10", "10", "20", "10.001", "33.33", "0.000000001"]


def draw_bylaws(pick):
    def optional(field, *values):
        return pick([{}] + [{field: value} for value in values])

    def rule(*fractions):
        needs = f"{pick(['at least', 'more than'])} {pick(fractions)}"
        return {"count": pick(["shares", "units"]), "needs": needs}

    def approval():
        scope = optional("in_each_building", False, True, True)
        needs = rule("1/2", "2/3", "3/4", "50%", "66.7%", "66.66%")
        return needs | {"of": pick(["cast", "present", "roll"])} | scope

    return {
        "quorum": [rule("1/3", "1/2", "33.3%", "50%") for _ in range(pick([1, 2]))],
        "abstentions_count_for_quorum": pick([False, True]),
        "joint_owners": pick(["unanimous", "majority", "first_named"]),
        "proxies": {
            "signed_by": pick(["any_owner", "all_owners"]),
            "held_by": pick(["anyone", "owners"]),
            **optional("valid_days", 0, 1, 90),
            **optional("max_per_holder", 0, 1, 2, 9),
        },
        "kinds": {kind: [approval() for _ in range(pick([1, 2]))] for kind in "abcd"},
    }


def draw_records(rng, size, motions):
    pick = rng.choice
    people = [f"Zoë Person {n}" for n in range(size + 3)]
    days = [TODAY + timedelta(days=n) for n in (-4000, -2, -1, 0, 1)]
    roll, proxies, ballots = [], [], []
    for unit in range(size):
        owners = rng.sample(people, pick([1, 1, 2, 3]))
        roll.append((unit, f"B{rng.randrange(2 + size // 500)}", pick(SHARES), owners))
        holders = [pick(people[:3] + ["Pat"]) for _ in range(pick([0, 1, 2]))]
        for holder in holders:
            signers = pick([owners, owners, owners[:1], [holder]])
            proxies.append((unit, holder, signers, pick(days), pick([None] * 8 + days)))
        for motion in motions:
            for voter in dict.fromkeys(owners + holders + [pick(people)]):
                if rng.random() < 0.6:
                    ballots.append((motion, unit, voter, pick(["yes"] * 4 + ["no", "abstain"])))
    rng.shuffle(proxies)
    rng.shuffle(ballots)
    return roll, proxies, ballots


def draw_motions(rng, roll, bylaws):
    """There's one motion of each kind. Some name their buildings, in any order and with repeats."""
    buildings = sorted({building for _, building, _, _ in roll})
    motions = [{"id": kind, "title": "T", "kind": kind} for kind in bylaws["kinds"]]
    for motion in motions:
        rules = bylaws["kinds"][motion["kind"]]
        if any(rule.get("in_each_building") for rule in rules) and rng.random() < 0.5:
            motion["buildings"] = rng.choices(buildings, k=rng.randint(1, len(buildings)))
    return motions


def stand_ins(roll, proxies, rules):
    latest = {}
    for line, (unit, holder, signers, signed, revoked) in enumerate(proxies):
        enough = any if rules["signed_by"] == "any_owner" else all
        if enough(owner in signers for owner in roll[unit][3]) and signed <= TODAY:
            latest[unit] = max(latest.get(unit, ()), (signed, line, unit, holder, revoked))

    all_owners = {owner for *_, owners in roll for owner in owners}
    held = defaultdict(list)
    for signed, _, unit, holder, revoked in sorted(latest.values()):
        is_fresh = (TODAY - signed).days <= rules.get("valid_days", math.inf)
        if is_fresh and (revoked is None or revoked > TODAY):
            if rules["held_by"] == "anyone" or holder in all_owners:
                held[holder].append(unit)
    limit = rules.get("max_per_holder")
    return {unit: holder for holder in held for unit in held[holder][:limit]}


def unit_vote(owners, holder, choices, joint_rule):
    own = [choices[owner] for owner in owners if owner in choices]
    if not own:
        return choices.get(holder)
    if joint_rule == "first_named":
        return own[0]
    choice, count = Counter(own).most_common(1)[0]
    settled = count == len(own) if joint_rule == "unanimous" else count > len(own) - count
    return choice if settled else "abstain"


def read_fraction(text):
    return Fraction(text[:-1]) / 100 if text.endswith("%") else Fraction(text)


def decide(roll, votes, bylaws, motion):
    """Returns the outcome, and for each threshold whether it's met and by how much."""

    def check(rule, units, counted, out_of):
        def weight(choices):
            shares = [share for unit, _, share, _ in units if votes[unit] in choices]
            return len(shares) if rule["count"] == "units" else sum(map(Fraction, shares))

        part, whole = weight(counted), weight(out_of)
        comparison, fraction = rule["needs"].rsplit(" ", 1)
        reached, needed = Fraction(part, whole or 1), read_fraction(fraction)
        is_met = reached >= needed if comparison == "at least" else reached > needed
        return is_met, part - whole * needed

    bases = {"cast": {"yes", "no"}, "present": {"yes", "no", "abstain"}}
    bases["roll"] = bases["present"] | {None}
    attending = bases["present" if bylaws["abstentions_count_for_quorum"] else "cast"]
    quorum = [check(rule, roll, attending, bases["roll"]) for rule in bylaws["quorum"]]

    buildings = defaultdict(list)
    for row in roll:
        if "buildings" not in motion or row[1] in motion["buildings"]:
            buildings[row[1]].append(row)
    approvals = [
        check(rule, units, {"yes"}, bases[rule["of"]])
        for rule in bylaws["kinds"][motion["kind"]]
        for units in (buildings.values() if rule.get("in_each_building") else [roll])
    ]
    if not all(is_met for is_met, _ in quorum):
        return "no quorum", quorum + approvals
    return "passes" if all(is_met for is_met, _ in approvals) else "fails", quorum + approvals


def model(roll, proxies, ballots, bylaws, motions):
    holders = stand_ins(roll, proxies, bylaws["proxies"])
    choices = defaultdict(dict)
    for motion, unit, voter, choice in ballots:
        choices[motion, unit][voter] = choice
    joint_rule = bylaws["joint_owners"]
    for motion in motions:
        votes = [
            unit_vote(owners, holders.get(unit), choices[motion["id"], unit], joint_rule)
            for unit, _, _, owners in roll
        ]
        yield decide(roll, votes, bylaws, motion)


def write_csv(name, header, rows):
    with open(name, "w", newline="", encoding="utf-8") as file:
        writer = csv.writer(file)
        writer.writerow(header.split())
        for row in rows:
            writer.writerow(";".join(cell) if isinstance(cell, list) else cell for cell in row)


def retyped(rng, roll, proxies, ballots):
    """The same records, with each name in any case and spacing. The model sees just one spelling."""

    def name(text):
        text = rng.choice([text, text.upper(), text.lower(), unicodedata.normalize("NFD", text)])
        text = text.replace(" ", rng.choice([" ", "  ", "\t", "\N{NO-BREAK SPACE}"]))
        return rng.choice(["", " "]) + text + rng.choice(["", " "])

    def names(texts):
        return [name(text) for text in texts]

    return (
        [(unit, building, share, names(owners)) for unit, building, share, owners in roll],
        [(unit, name(holder), names(signers), *dates) for unit, holder, signers, *dates in proxies],
        [(motion, unit, name(voter), choice) for motion, unit, voter, choice in ballots],
    )


def program(roll, proxies, ballots, bylaws, motions):
    Path("agenda.json").write_text(json.dumps({"date": str(TODAY), "motions": motions}))
    Path("bylaws.json").write_text(json.dumps(bylaws))
    write_csv("roll.csv", "unit building share owners", roll)
    write_csv("proxies.csv", "unit holder signed_by signed revoked", proxies)
    write_csv("ballots.csv", "motion unit voter choice", ballots)

    command = [os.environ["PROGRAM"], "roll.csv", "bylaws.json", "."]
    for section in subprocess.check_output(command, encoding="utf-8").split("\nMotion ")[2:]:
        rows = re.findall(r"^  (?:Quorum|Approval|Building).*", section, re.MULTILINE)
        margins = [re.split("  +", row)[4] for row in rows]
        yield section.splitlines()[0].split(": ")[1], [read_margin(text) for text in margins]


def read_margin(text):
    is_met = text.startswith("met")
    distance = sum(map(Fraction, text.partition(" by ")[2].split()))
    return is_met, distance if is_met else -distance


def main():
    outcomes = Counter()
    for seed, size in enumerate([1, 3, 4, 6, 9] * 20 + [20_000]):
        rng = random.Random(seed)
        bylaws = draw_bylaws(rng.choice)
        records = draw_records(rng, size, bylaws["kinds"])
        motions = draw_motions(rng, records[0], bylaws)
        expected = list(model(*records, bylaws, motions))
        printed = list(program(*retyped(rng, *records), bylaws, motions))
        assert printed == expected, f"seed {seed}: expected {expected}, but it printed {printed}"
        outcomes.update(outcome for outcome, _ in printed)
    assert all(outcomes[each] >= 20 for each in ("passes", "fails", "no quorum")), outcomes


main()
