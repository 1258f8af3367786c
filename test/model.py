#!/usr/bin/env python3
"""Checks the built program's whole report against a plain model in fractions.

It runs many small random meetings with no rule on arrears. large.py, arrears.py and ties.py use the
same model.
"""

import csv
import json
import math
import os
import random
import re
import subprocess
import sys
import unicodedata
from collections import Counter, defaultdict, namedtuple
from datetime import date, timedelta
from decimal import Decimal
from fractions import Fraction
from itertools import combinations, groupby
from pathlib import Path

TODAY = date(2027, 3, 31)
SHARES = ["10", "10", "20", "10.001", "33.33", "0.000000001"]
CHOICES = ["yes", "no", "abstain"]

# All that Python strips from a cell of the roll. No cell may hold a line break.
SPACES = [c for c in map(chr, range(sys.maxunicode + 1)) if c.isspace() and c not in "\r\n"]

# The older count's mistakes, in the report's words.
ROUNDING, ABSTENTIONS = "rounding", "abstentions"
PROXY, JOINT = "a wrongly counted proxy", "joint owners who disagree"
SUSPENDED, CASTING = "suspended units", "the casting vote"
MISTAKES = frozenset([ROUNDING, ABSTENTIONS, PROXY, JOINT, SUSPENDED, CASTING])
MIXES = [frozenset(mix) for size in range(7) for mix in combinations(MISTAKES, size)]

REASONS = {
    "unsigned": "the proxy lacks an owner's signature",
    "postdated": "the proxy was signed after the meeting",
    "replaced": "a later proxy replaced this one",
    "revoked": "the proxy was revoked",
    "expired": "the proxy had expired",
    "outsider": "only an owner may hold a proxy",
    "over limit": "the holder has too many proxies",
    "stranger": "not an owner of the unit, and has no proxy for it",
    "overridden": "an owner's own ballot overrides the proxy",
    "yes": "the owners disagree, and the unit votes yes",
    "no": "the owners disagree, and the unit votes no",
    "abstain": "the owners disagree, and the unit abstains",
    "suspended": "the unit's vote is suspended",
}

# A threshold, for one building or with None for them all.
Check = namedtuple("Check", "rule building is_quorum")


def draw_bylaws(pick):
    def optional(field, *values):
        return pick([{}] + [{field: value} for value in values])

    def rule(*fractions):
        needs = f"{pick(['at least', 'more than'])} {pick(fractions)}"
        return {"count": pick(["shares", "units"]), "needs": needs}

    def approval():
        scope = optional("in_each_building", False, True, True)
        needs = rule("1/2", "2/3", "3/4", "50%", "66.7%", "66.66%")
        return needs | {"of": pick(["cast", "present", "roll"])} | scope

    return {
        "quorum": [rule("1/3", "1/2", "33.3%", "50%") for _ in range(pick([1, 2]))],
        "abstentions_count_for_quorum": pick([False, True]),
        "joint_owners": pick(["unanimous", "majority", "first_named"]),
        "proxies": {
            "signed_by": pick(["any_owner", "all_owners"]),
            "held_by": pick(["anyone", "owners"]),
            **optional("valid_days", 0, 1, 90),
            **optional("max_per_holder", 0, 1, 2, 9),
        },
        "kinds": {kind: [approval() for _ in range(pick([1, 2]))] for kind in "abcd"},
    }


def draw_records(rng, size, motions):
    pick = rng.choice
    people = [f"Zoë Person {n}" for n in range(size + 3)]
    days = [TODAY + timedelta(days=n) for n in (-4000, -2, -1, 0, 1)]
    roll, proxies, ballots = [], [], []
    for unit in range(size):
        owners = rng.sample(people, pick([1, 1, 2, 3]))
        roll.append((unit, f"B{rng.randrange(2 + size // 500)}", pick(SHARES), owners))
        holders = [pick(people[:3] + ["Pat"]) for _ in range(pick([0, 1, 2]))]
        for holder in holders:
            signers = pick([owners, owners, owners[:1], [holder]])
            signed = pick(days)
            proxies.append((unit, holder, signers, signed, pick([None] * 8 + days)))
            if rng.random() < 0.2:  # A revocation on a row of its own.
                signers = pick([owners, owners[:1], ["Pat"], []])
                proxies.append((unit, holder, signers, pick([signed] * 9 + days), pick(days)))
        for motion in motions:
            for voter in dict.fromkeys(owners + holders + [pick(people)]):
                if rng.random() < 0.6:
                    ballots.append((motion, unit, voter, pick(["yes"] * 4 + ["no", "abstain"])))
    rng.shuffle(proxies)

    # Some of a unit's ballots stay side by side, so that they can share a row.
    places = defaultdict(rng.random)
    rng.shuffle(ballots)
    ballots.sort(key=lambda ballot: places[ballot[:2], rng.randrange(2)])
    return roll, proxies, ballots


def draw_motions(rng, roll, bylaws):
    """There's one motion of each kind. Some name their buildings, in any order and with repeats."""
    buildings = sorted({building for _, building, _, _ in roll})
    motions = [{"id": kind, "title": "T", "kind": kind} for kind in bylaws["kinds"]]
    for motion in motions:
        rules = bylaws["kinds"][motion["kind"]]
        if any(rule.get("in_each_building") for rule in rules) and rng.random() < 0.5:
            motion["buildings"] = rng.choices(buildings, k=rng.randint(1, len(buildings)))
    return motions


def draw_arrears(rng, roll, kinds):
    """A rule and a ledger, whose dates and sums are often just on the line."""
    pick = rng.choice
    rule = {
        "days_late": pick([0, 1, 60]),
        "more_than": pick(["0", "0.3", "500"]),
        "reduce_quorum": pick([False, True]),
        "reduce_approval": pick([False, True]),
        **pick([{}, {"exempt_kinds": rng.choices(list(kinds), k=pick([0, 1, 2]))}]),
    }
    amounts = ["0.01", "0.1", "0.20", "250", "499.9", "500", "999999999.99"]
    due = [TODAY - timedelta(days=rule["days_late"] + n) for n in (4000, 1, 0, 0, -1, -4000)]
    paid = [None] * 4 + [TODAY + timedelta(days=n) for n in (-1, 0, 1)]
    ledger = []
    for unit, *_ in roll:
        for _ in range(pick([0, 1, 3])):
            ledger += [(unit, pick(amounts), pick(due), pick(paid))] * pick([1, 1, 2])
    rng.shuffle(ledger)
    return rule, ledger


def make_close(rng, bylaws, roll, ballots, motions):
    """Evens out a meeting so that ties are common, and gives most motions a casting vote."""
    bylaws["casting_vote"] = True
    for motion in motions:
        if vote := rng.choice(["yes", "yes", "no", None]):
            motion["casting_vote"] = vote
        for rule in bylaws["kinds"][motion["kind"]]:
            rule["needs"] = rng.choice(["more than 1/2", "more than 50%"] * 2 + [rule["needs"]])
            if "buildings" not in motion and rng.random() < 0.7:
                rule["in_each_building"] = False
    for at, (unit, building, _, owners) in enumerate(roll):
        roll[at] = unit, building, rng.choice(["10"] * 5 + ["10.001"]), owners

    # Every other unit leans each way.
    for at, (motion, unit, voter, choice) in enumerate(ballots):
        ballots[at] = motion, unit, voter, rng.choice([CHOICES[unit % 2]] * 2 + [choice])


def suspended_units(ledger, bylaws, kind=None):
    """Their overdue sums by unit, on a motion of one kind or else at the meeting as a whole."""
    rule = bylaws.get("arrears")
    if not rule or kind in rule.get("exempt_kinds", []):
        return {}
    overdue = Counter()
    for unit, amount, due, paid in ledger:
        if due + timedelta(days=rule["days_late"]) <= TODAY and not (paid and paid <= TODAY):
            overdue[unit] += Decimal(amount)
    return {unit: owed for unit, owed in overdue.items() if owed > Decimal(rule["more_than"])}


def suspended_table(roll, ledger, bylaws):
    owed = suspended_units(ledger, bylaws)
    return [[f"Unit {id}", share, f"{owed[id]:.2f}"] for id, _, share, _ in roll if id in owed]


def is_reduced(check, bylaws):
    field = "reduce_quorum" if check.is_quorum else "reduce_approval"
    return "arrears" in bylaws and bylaws["arrears"][field]


def share_revocations(proxies):
    """Rows with the same unit, holder and signing date get the earliest that any of them gives."""
    given = defaultdict(list)
    for unit, holder, _, signed, revoked in proxies:
        if revoked:
            given[unit, holder, signed].append(revoked)
    return [
        (unit, holder, signers, signed, min(given[unit, holder, signed], default=None))
        for unit, holder, signers, signed, _ in proxies
    ]


def stand_ins(roll, proxies, rules):
    latest = {}
    for line, (unit, holder, signers, signed, revoked) in enumerate(share_revocations(proxies)):
        enough = any if rules["signed_by"] == "any_owner" else all
        if enough(owner in signers for owner in roll[unit][3]) and signed <= TODAY:
            latest[unit] = max(latest.get(unit, ()), (signed, line, unit, holder, revoked))

    all_owners = {owner for *_, owners in roll for owner in owners}
    held = defaultdict(list)
    for signed, _, unit, holder, revoked in sorted(latest.values()):
        is_fresh = (TODAY - signed).days <= rules.get("valid_days", math.inf)
        if is_fresh and (revoked is None or revoked > TODAY):
            if rules["held_by"] == "anyone" or holder in all_owners:
                held[holder].append(unit)
    limit = rules.get("max_per_holder")
    return {unit: holder for holder in held for unit in held[holder][:limit]}


def defects(roll, proxies, rules):
    """What's wrong with each holder's last proxy for a unit, supposing that it wasn't accepted."""
    enough = any if rules["signed_by"] == "any_owner" else all
    all_owners = {owner for *_, owners in roll for owner in owners}
    found, taken = {}, set()
    by_date = sorted(share_revocations(proxies), key=lambda row: row[3])
    for unit, holder, signers, signed, revoked in reversed(by_date):
        faults = {
            "unsigned": not enough(owner in signers for owner in roll[unit][3]),
            "postdated": signed > TODAY,
            "replaced": unit in taken,
            "revoked": revoked is not None and revoked <= TODAY,
            "expired": (TODAY - signed).days > rules.get("valid_days", math.inf),
            "outsider": rules["held_by"] == "owners" and holder not in all_owners,
            "over limit": True,
        }
        found.setdefault((unit, holder), next(name for name in faults if faults[name]))
        if not (faults["unsigned"] or faults["postdated"]):
            taken.add(unit)
    return found


def unit_vote(owners, holder, choices, joint_rule):
    own = [choices[owner] for owner in owners if owner in choices]
    if not own:
        return choices.get(holder)
    if joint_rule == "first_named":
        return own[0]
    choice, count = Counter(own).most_common(1)[0]
    settled = count == len(own) if joint_rule == "unanimous" else count > len(own) - count
    return choice if settled else "abstain"


def read_fraction(text):
    return Fraction(text[:-1]) / 100 if text.endswith("%") else Fraction(text)


def checks_of(roll, bylaws, motion):
    buildings = list(dict.fromkeys(building for _, building, _, _ in roll))
    affected = [each for each in buildings if each in motion.get("buildings", buildings)]
    return [Check(rule, None, True) for rule in bylaws["quorum"]] + [
        Check(rule, building, False)
        for rule in bylaws["kinds"][motion["kind"]]
        for building in (affected if rule.get("in_each_building") else [None])
    ]


def counted(owners, holder, on_file, choices, joint_rule, mistakes):
    """The choices that are counted for one unit. `choices` is by voter, in file order."""
    own = [choice for voter, choice in choices.items() if voter in owners]
    vote = unit_vote(owners, holder, choices, joint_rule)
    in_person = own[:1] if JOINT in mistakes or not own else [vote]
    if PROXY in mistakes:
        others = [voter for voter in choices if voter not in owners and voter in on_file]
        return in_person + [choices[voter] for voter in others[:1]]
    return in_person or ([vote] if vote else [])


def tally(roll, votes):
    """Maps (building or None, measure, choice, "absent", "suspended" or "all") to the voting power."""
    alike = Counter(
        (building, share, choice)
        for unit, building, share, _ in roll
        for choice in (votes[unit] or ["absent"]) + ["all"]
    )
    power = Counter()
    for (building, share, choice), units in alike.items():
        for place in (building, None):
            power[place, "units", choice] += units
            power[place, "shares", choice] += units * Fraction(share)
    return power


def tenths(fraction):
    """A percentage to one decimal place, with halves rounded up."""
    return Fraction(math.floor(fraction * 1000 + Fraction(1, 2)), 10)


Reading = namedtuple("Reading", "is_met part whole reached needed is_by_chair")


def measure(check, power, bylaws, motion, mistakes):
    yes, no, abstain, total = (
        power[check.building, check.rule["count"], choice] for choice in CHOICES + ["all"]
    )
    if is_reduced(check, bylaws):
        total -= power[check.building, check.rule["count"], "suspended"]
    if check.is_quorum:
        with_abstentions = bylaws["abstentions_count_for_quorum"] or ABSTENTIONS in mistakes
        part, whole = yes + no + (abstain if with_abstentions else 0), total
    else:
        present = yes + no + (0 if ABSTENTIONS in mistakes else abstain)
        part, whole = yes, {"cast": yes + no, "present": present, "roll": total}[check.rule["of"]]

    comparison, fraction = check.rule["needs"].rsplit(" ", 1)
    reached, needed = Fraction(part, whole or 1), read_fraction(fraction)
    is_tied = (
        not check.is_quorum
        and check.building is None
        and (comparison, needed) == ("more than", Fraction(1, 2))
        and yes == no == Fraction(whole, 2) != 0
    )
    if ROUNDING in mistakes:
        reached, needed = tenths(reached), tenths(needed)
    is_met = reached >= needed if comparison == "at least" else reached > needed
    is_by_chair = is_tied and "casting_vote" in motion and CASTING not in mistakes
    if is_by_chair:
        is_met = motion["casting_vote"] == "yes"
    return Reading(is_met, part, whole, reached, needed, is_by_chair)


def outcome(checks, readings):
    missed = [check for check, reading in zip(checks, readings) if not reading.is_met]
    if any(check.is_quorum for check in missed):
        return "no quorum"
    return "fails" if missed else "passes"


def turns_on(outcomes):
    """The smallest mixes that give the older outcome, or if the counts agree, any other one."""
    exact, older = outcomes[frozenset()], outcomes[MISTAKES]
    enough = [mix for mix in MIXES if outcomes[mix] != exact and older in (exact, outcomes[mix])]
    smallest = [sorted(mix) for mix in enough if not any(other < mix for other in enough)]
    return sorted(smallest), bool(smallest) and exact == older


def check_row(check, exact, older, bylaws, suspended):
    rule = check.rule
    if check.is_quorum:
        label = "Quorum" if bylaws["abstentions_count_for_quorum"] else "Quorum, less abstentions"
    else:
        label = f"Building {check.building}" if check.building else "Approval"
    base = {"cast": "{} voting", "present": "{} present", "roll": "all {}"}[rule.get("of", "roll")]
    if suspended and is_reduced(check, bylaws):
        base = base.replace("all", "eligible")
    needs = f"{rule['needs'].rsplit(' ', 1)[0]} {exact.needed} of {base.format(rule['count'])}"
    margin = exact.part - exact.whole * exact.needed
    has = [exact.part, exact.whole]
    verdict = exact.is_met, margin, exact.is_by_chair
    return label, needs, has, verdict, (older.is_met, older.reached)


def model(roll, proxies, ballots, ledger, bylaws, motions):
    holders = stand_ins(roll, proxies, bylaws["proxies"])
    refused = defects(roll, proxies, bylaws["proxies"])
    on_file, choices = defaultdict(set), defaultdict(dict)
    for unit, holder, *_ in proxies:
        on_file[unit].add(holder)
    for motion, unit, voter, choice in ballots:
        choices[motion, unit][voter] = choice

    def power_with(motion, suspended, mistakes):
        rule = bylaws["joint_owners"]
        votes = [
            counted(owners, holders.get(unit), on_file[unit], choices[motion, unit], rule, mistakes)
            for unit, _, _, owners in roll
        ]
        if SUSPENDED not in mistakes:
            for unit in suspended:
                votes[unit] = ["suspended"]
        return tally(roll, votes)

    def objection(motion, unit, voter, choice, suspended):
        if unit in suspended:
            return "suspended"
        owners, cast = roll[unit][3], choices[motion, unit]
        if voter in owners:
            vote = unit_vote(owners, None, cast, bylaws["joint_owners"])
            return None if choice == vote else vote
        if voter == holders.get(unit):
            return "overridden" if any(owner in cast for owner in owners) else None
        return refused.get((unit, voter), "stranger")

    for motion in motions:
        checks = checks_of(roll, bylaws, motion)
        suspended = suspended_units(ledger, bylaws, motion["kind"])
        on_votes = {PROXY, JOINT, SUSPENDED}
        powers = {mix: power_with(motion["id"], suspended, mix) for mix in MIXES if mix <= on_votes}
        readings = {
            mix: [measure(check, powers[mix & on_votes], bylaws, motion, mix) for check in checks]
            for mix in MIXES
        }
        outcomes = {mix: outcome(checks, readings[mix]) for mix in MIXES}
        exact = frozenset()
        yield {
            "id": motion["id"],
            "outcome": outcomes[exact],
            "summary": [outcomes[exact], outcomes[MISTAKES]],
            "turns on": turns_on(outcomes),
            "tally": [tally_row(powers[exact], count, suspended) for count in ("shares", "units")],
            "checks": [
                check_row(*row, bylaws, suspended)
                for row in zip(checks, readings[exact], readings[MISTAKES])
            ],
            "set aside": [
                [f"Unit {unit}", voter.lower(), choice, REASONS[why]]
                for on, unit, voter, choice in ballots
                if on == motion["id"] and (why := objection(on, unit, voter, choice, suspended))
            ],
        }


def contesting(roll, proxies, ballots, ledger, bylaws, motions):
    """The strangers' ballots that stop the count, by position."""
    holders = stand_ins(roll, proxies, bylaws["proxies"])
    on_file = {(unit, holder) for unit, holder, *_ in proxies}
    cast = {(motion, unit, voter) for motion, unit, voter, _ in ballots}
    suspended = {each["id"]: suspended_units(ledger, bylaws, each["kind"]) for each in motions}
    return {
        at: (unit, voter)
        for at, (motion, unit, voter, _) in enumerate(ballots)
        if (motion, unit, holders.get(unit)) in cast
        and not any((motion, unit, owner) in cast for owner in roll[unit][3])
        and (unit, voter) not in on_file
        and unit not in suspended[motion]
    }


def tally_row(power, count, suspended):
    columns = CHOICES + ["absent"] + (["suspended"] if suspended else [])
    return [f"By {count}", *(power[None, count, column] for column in columns)]


def write_csv(name, header, rows):
    with open(name, "w", newline="", encoding="utf-8") as file:
        writer = csv.writer(file)
        writer.writerow(header.split())
        for row in rows:
            writer.writerow(";".join(cell) if isinstance(cell, list) else cell for cell in row)


def in_rows(ballots):
    """Neighbors that differ only in the voter are written on one row."""
    runs = groupby(ballots, key=lambda ballot: (ballot[0], ballot[1], ballot[3]))
    return [
        (motion, unit, [voter for _, _, voter, _ in run], choice)
        for (motion, unit, choice), run in runs
    ]


def retyped(rng, roll, proxies, ballots):
    """The same records, with each name in any case and spacing. The model sees one spelling."""
    written = set()

    def name(text):
        if text in written:  # The report keeps the words of the first spelling.
            letters = text.replace(" ", "")
            gaps = rng.choices(["", "", "", " "], k=len(letters))
            text = "".join(map(str.__add__, letters, gaps))
        else:
            written.add(text)
        text = rng.choice([text, text.upper(), text.lower(), unicodedata.normalize("NFD", text)])
        text = text.replace(" ", rng.choice([" ", "  ", "\t", "\N{NO-BREAK SPACE}"]))
        return rng.choice(["", " "]) + text + rng.choice(["", " "])

    def names(texts):
        return [name(text) for text in texts]

    return (
        [(unit, building, share, names(owners)) for unit, building, share, owners in roll],
        [(unit, name(holder), names(signers), *dates) for unit, holder, signers, *dates in proxies],
        [(motion, unit, names(voters), choice) for motion, unit, voters, choice in in_rows(ballots)],
    )


def padded(rng, roll, proxies, ballots, ledger, bylaws, motions):
    """The same files, with any spaces around each id. Half of the bylaws list the buildings."""
    runs = ["".join(rng.choices(SPACES, k=size)) for size in [0, 1, 2] * 100]

    def pad(id):
        before, after = rng.choices(runs, k=2)
        return f"{before}{id}{after}"

    def pad_buildings(fields):
        if "buildings" not in fields:
            return fields
        return fields | {"buildings": [pad(name) for name in fields["buildings"]]}

    listed = rng.choice([{}, {"buildings": sorted({building for _, building, *_ in roll})}])
    return (
        [(pad(unit), pad(building), *rest) for unit, building, *rest in roll],
        [(pad(unit), *rest) for unit, *rest in proxies],
        [(pad(motion), pad(unit), *rest) for motion, unit, *rest in ballots],
        [(pad(unit), *rest) for unit, *rest in ledger],
        pad_buildings(bylaws | listed),
        [pad_buildings(motion) | {"id": pad(motion["id"])} for motion in motions],
    )


def run(roll, proxies, ballots, ledger, bylaws, motions):
    Path("agenda.json").write_text(json.dumps({"date": str(TODAY), "motions": motions}))
    Path("bylaws.json").write_text(json.dumps(bylaws))
    write_csv("roll.csv", "unit building share owners", roll)
    write_csv("proxies.csv", "unit holder signed_by signed revoked", proxies)
    write_csv("ballots.csv", "motion unit voter choice", ballots)
    Path("arrears.csv").unlink(missing_ok=True)
    if "arrears" in bylaws:
        write_csv("arrears.csv", "unit amount due paid", ledger)

    command = [os.environ["PROGRAM"], "roll.csv", "bylaws.json", "."]
    return subprocess.run(command, capture_output=True, encoding="utf-8")


def check_stop(result, line, unit, voter, roll):
    expected = (
        f"condo-votes: ./ballots.csv: line {line}: {voter} neither owns unit {unit} nor has a proxy"
        " for it, and a stand-in's ballot would count instead"
        f" (its owners: {'; '.join(roll[unit][3])})\n"
    )
    found = unicodedata.normalize("NFC", result.stderr.lower())
    assert (result.returncode, result.stdout, found) == (1, "", expected.lower()), (expected, found)


def read_report(result):
    assert result.returncode == 0, result.stderr
    _, summary, body = result.stdout.split("\n\n", 2)
    sections = f"\n{body}".split("\nMotion ")[1:]
    for row, section in zip(read_table(summary), sections, strict=True):
        heading, _, tables = section.partition("\n")
        totals, checks, *rest = map(read_table, tables.split("\n\n"))
        [set_aside] = rest or [[]]
        yield {
            "id": row[0],
            "outcome": heading.split(": ")[1],
            "summary": row[2:4],
            "turns on": read_causes("".join(row[4:])),
            "tally": [[label, *map(Fraction, figures)] for label, *figures in totals],
            "checks": [read_check(*cells) for cells in checks],
            "set aside": [
                [unit, unicodedata.normalize("NFC", voter.lower()), choice, why]
                for unit, voter, choice, why in set_aside
            ],
        }


def read_suspended(result):
    table = result.stdout.split("\n\n")[2]
    return read_table(table) if table.startswith("Suspended") else []


def read_table(text):
    """The cells of each row below the header."""
    return [re.split("  +", line.strip()) for line in text.splitlines()[1:]]


def read_causes(text):
    causes = text.removesuffix(" (offset by another mistake)")
    mixes = [sorted(mix.split(" together with ")) for mix in causes.split(", or ") if mix]
    return sorted(mixes), causes != text


def read_check(label, needs, has, margin, older):
    verdict, percent = re.fullmatch(r"(met|missed) at (\d+\.\d)%", older).groups()
    figures = [Fraction(figure) for figure in has.split(" of ")]
    return label, needs, figures, read_margin(margin), (verdict == "met", Fraction(percent))


def read_margin(text):
    if tied := re.fullmatch("tied, (met|missed) by the casting vote", text):
        return tied[1] == "met", 0, True
    is_met = text.startswith("met")
    distance = sum(map(Fraction, text.partition(" by ")[2].split()))
    return is_met, distance if is_met else -distance, False


def features(finding):
    """What a finding shows. Each has to come up often, or the comparison could miss it."""
    mixes, is_offset = finding["turns on"]
    yield finding["outcome"]
    yield from {mistake for mix in mixes for mistake in mix}
    yield from {why for *_, why in finding["set aside"]}
    yield from ["offset"] * is_offset
    yield from ["either"] * (len(mixes) > 1)
    yield from ["together"] * any(len(mix) > 1 for mix in mixes)
    for *_, (is_met, _, is_by_chair), _ in finding["checks"]:
        if is_by_chair:
            yield f"chair's yes, {finding['outcome']}" if is_met else "chair's no"


def compare_meetings(sizes, has_arrears, has_chair=False):
    """Returns how often each feature came up."""
    seen = Counter()
    for seed, size in enumerate(sizes):
        rng = random.Random(seed)
        bylaws = draw_bylaws(rng.choice)
        roll, proxies, ballots = draw_records(rng, size, bylaws["kinds"])
        motions = draw_motions(rng, roll, bylaws)
        ledger = []
        if has_arrears:
            bylaws["arrears"], ledger = draw_arrears(rng, roll, bylaws["kinds"])
        if has_chair:
            make_close(rng, bylaws, roll, ballots, motions)
        if stops := contesting(roll, proxies, ballots, ledger, bylaws, motions):
            result = run(*padded(rng, *retyped(rng, roll, proxies, ballots), ledger, bylaws, motions))
            line = 1 + len(in_rows(ballots[: min(stops) + 1]))
            check_stop(result, line, *stops[min(stops)], roll)
            seen["stopped"] += 1

        # Once the tellers strike out just those ballots, there has to be a report.
        kept = [ballot for at, ballot in enumerate(ballots) if at not in stops]
        records = roll, proxies, kept
        result = run(*padded(rng, *retyped(rng, *records), ledger, bylaws, motions))
        printed = read_report(result)
        for expected, found in zip(model(*records, ledger, bylaws, motions), printed, strict=True):
            for part, value in expected.items():
                where = f"seed {seed}, motion {expected['id']}, {part}"
                assert found[part] == value, f"{where}: expected {value}, but found {found[part]}"
            seen.update(features(found))
        assert read_suspended(result) == suspended_table(roll, ledger, bylaws), f"seed {seed}"
    return seen


def check_meetings(sizes, has_arrears, has_chair=False):
    seen = compare_meetings(sizes, has_arrears, has_chair)
    wanted = {*MISTAKES, "offset", "either", "together", *REASONS.values()}
    if not has_arrears:
        wanted -= {SUSPENDED, REASONS["suspended"]}
    if has_chair:
        wanted |= {"chair's no", *(f"chair's yes, {end}" for end in ("passes", "fails", "no quorum"))}
    else:
        wanted -= {CASTING}
    assert all(seen[each] >= 20 for each in ("passes", "fails", "no quorum")), seen
    assert all(seen[each] >= 10 for each in wanted), seen
    assert seen["stopped"] >= 10, seen


if __name__ == "__main__":
    check_meetings([1, 3, 4, 6, 9] * 60, has_arrears=False)
