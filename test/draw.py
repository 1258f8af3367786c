"""Draws random meetings, and the ways in which people might type them."""

import sys
import unicodedata
from collections import defaultdict
from datetime import timedelta
from itertools import groupby

from meetings import CHOICES, TODAY

SHARES = ["10", "10", "20", "10.001", "33.33", "0.000000001"]

# All that Python strips from a cell of the roll. No cell may hold a line break.
SPACES = [c for c in map(chr, range(sys.maxunicode + 1)) if c.isspace() and c not in "\r\n"]


def draw_bylaws(pick):
    def optional(field, *values):
        return pick([{}] + [{field: value} for value in values])

    def rule(*fractions):
        needs = f"{pick(['at least', 'more than'])} {pick(fractions)}"
        return {"count": pick(["shares", "units"]), "needs": needs}

    def approval():
        scope = optional("in_each_building", False, True, True)
        needs = rule("1/2", "2/3", "3/4", "50%", "66.7%", "66.66%")
        return needs | {"of": pick(["cast", "present", "roll"])} | scope

    return {
        "quorum": [rule("1/3", "1/2", "33.3%", "50%") for _ in range(pick([1, 2]))],
        "abstentions_count_for_quorum": pick([False, True]),
        "joint_owners": pick(["unanimous", "majority", "first_named"]),
        "proxies": {
            "signed_by": pick(["any_owner", "all_owners"]),
            "held_by": pick(["anyone", "owners"]),
            **optional("valid_days", 0, 1, 90),
            **optional("max_per_holder", 0, 1, 2, 9),
        },
        "kinds": {kind: [approval() for _ in range(pick([1, 2]))] for kind in "abcd"},
    }


def draw_records(rng, size, motions):
    pick = rng.choice
    people = [f"Zoë Person {n}" for n in range(size + 3)]
    days = [TODAY + timedelta(days=n) for n in (-4000, -2, -1, 0, 1)]
    roll, proxies, ballots = [], [], []
    for unit in range(size):
        owners = rng.sample(people, pick([1, 1, 2, 3]))
        roll.append((unit, f"B{rng.randrange(2 + size // 500)}", pick(SHARES), owners))
        holders = [pick(people[:3] + ["Pat"]) for _ in range(pick([0, 1, 2]))]
        for holder in holders:
            signers = pick([owners, owners, owners[:1], [holder]])
            signed = pick(days)
            proxies.append((unit, holder, signers, signed, pick([None] * 8 + days)))
            if rng.random() < 0.2:  # A revocation on a row of its own.
                signers = pick([owners, owners[:1], ["Pat"], []])
                proxies.append((unit, holder, signers, pick([signed] * 9 + days), pick(days)))
        for motion in motions:
            for voter in dict.fromkeys(owners + holders + [pick(people)]):
                if rng.random() < 0.6:
                    ballots.append((motion, unit, voter, pick(["yes"] * 4 + ["no", "abstain"])))
    rng.shuffle(proxies)

    # Some of a unit's ballots stay side by side, so that they can share a row.
    places = defaultdict(rng.random)
    rng.shuffle(ballots)
    ballots.sort(key=lambda ballot: places[ballot[:2], rng.randrange(2)])
    return roll, proxies, ballots


def draw_motions(rng, roll, bylaws):
    """There's one motion of each kind. Some name their buildings, in any order and with repeats."""
    buildings = sorted({building for _, building, _, _ in roll})
    motions = [{"id": kind, "title": "T", "kind": kind} for kind in bylaws["kinds"]]
    for motion in motions:
        rules = bylaws["kinds"][motion["kind"]]
        if any(rule.get("in_each_building") for rule in rules) and rng.random() < 0.5:
            motion["buildings"] = rng.choices(buildings, k=rng.randint(1, len(buildings)))
    return motions


def draw_arrears(rng, roll, kinds):
    """A rule and a ledger, whose dates and sums are often just on the line."""
    pick = rng.choice
    rule = {
        "days_late": pick([0, 1, 60]),
        "more_than": pick(["0", "0.3", "500"]),
        "reduce_quorum": pick([False, True]),
        "reduce_approval": pick([False, True]),
        **pick([{}, {"exempt_kinds": rng.choices(list(kinds), k=pick([0, 1, 2]))}]),
    }
    amounts = ["0.01", "0.1", "0.20", "250", "499.9", "500", "999999999.99"]
    due = [TODAY - timedelta(days=rule["days_late"] + n) for n in (4000, 1, 0, 0, -1, -4000)]
    paid = [None] * 4 + [TODAY + timedelta(days=n) for n in (-1, 0, 1)]
    ledger = []
    for unit, *_ in roll:
        for _ in range(pick([0, 1, 3])):
            ledger += [(unit, pick(amounts), pick(due), pick(paid))] * pick([1, 1, 2])
    rng.shuffle(ledger)
    return rule, ledger


def make_close(rng, bylaws, roll, ballots, motions):
    """Evens out a meeting so that ties are common, and gives most motions a casting vote."""
    bylaws["casting_vote"] = True
    for motion in motions:
        if vote := rng.choice(["yes", "yes", "no", None]):
            motion["casting_vote"] = vote
        for rule in bylaws["kinds"][motion["kind"]]:
            rule["needs"] = rng.choice(["more than 1/2", "more than 50%"] * 2 + [rule["needs"]])
            if "buildings" not in motion and rng.random() < 0.7:
                rule["in_each_building"] = False
    for at, (unit, building, _, owners) in enumerate(roll):
        roll[at] = unit, building, rng.choice(["10"] * 5 + ["10.001"]), owners

    # Every other unit leans each way.
    for at, (motion, unit, voter, choice) in enumerate(ballots):
        ballots[at] = motion, unit, voter, rng.choice([CHOICES[unit % 2]] * 2 + [choice])


def in_rows(ballots):
    """Neighbors that differ only in the voter are written on one row."""
    runs = groupby(ballots, key=lambda ballot: (ballot[0], ballot[1], ballot[3]))
    return [
        (motion, unit, [voter for _, _, voter, _ in run], choice)
        for (motion, unit, choice), run in runs
    ]


def retyped(rng, roll, proxies, ballots):
    """The same records, with each name in any case and spacing. The model sees one spelling."""
    written = set()

    def name(text):
        if text in written:  # The report keeps the words of the first spelling.
            letters = text.replace(" ", "")
            gaps = rng.choices(["", "", "", " "], k=len(letters))
            text = "".join(map(str.__add__, letters, gaps))
        else:
            written.add(text)
        text = rng.choice([text, text.upper(), text.lower(), unicodedata.normalize("NFD", text)])
        text = text.replace(" ", rng.choice([" ", "  ", "\t", "\N{NO-BREAK SPACE}"]))
        return rng.choice(["", " "]) + text + rng.choice(["", " "])

    def names(texts):
        return [name(text) for text in texts]

    return (
        [(unit, building, share, names(owners)) for unit, building, share, owners in roll],
        [(unit, name(holder), names(signers), *dates) for unit, holder, signers, *dates in proxies],
        [(motion, unit, names(voters), choice) for motion, unit, voters, choice in in_rows(ballots)],
    )


def padded(rng, roll, proxies, ballots, ledger, bylaws, motions):
    """The same files, with any spaces around each id. Half of the bylaws list the buildings."""
    runs = ["".join(rng.choices(SPACES, k=size)) for size in [0, 1, 2] * 100]

    def pad(id):
        before, after = rng.choices(runs, k=2)
        return f"{before}{id}{after}"

    def pad_buildings(fields):
        if "buildings" not in fields:
            return fields
        return fields | {"buildings": [pad(name) for name in fields["buildings"]]}

    listed = rng.choice([{}, {"buildings": sorted({building for _, building, *_ in roll})}])
    return (
        [(pad(unit), pad(building), *rest) for unit, building, *rest in roll],
        [(pad(unit), *rest) for unit, *rest in proxies],
        [(pad(motion), pad(unit), *rest) for motion, unit, *rest in ballots],
        [(pad(unit), *rest) for unit, *rest in ledger],
        pad_buildings(bylaws | listed),
        [pad_buildings(motion) | {"id": pad(motion["id"])} for motion in motions],
    )
