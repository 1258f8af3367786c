"""Draws random meetings, and the ways in which people might type them."""

import sys
import unicodedata
from collections import defaultdict
from datetime import timedelta
from itertools import groupby

from meetings import CHOICES, TODAY, Ballot, Charge, Meeting, Proxy, Unit

SHARES = ["10", "10", "20", "10.001", "33.33", "0.000000001"]

# All that Python strips from a cell of the roll. No cell may hold a line break.
SPACES = [c for c in map(chr, range(sys.maxunicode + 1)) if c.isspace() and c not in "\r\n"]


def draw_meeting(rng, size, has_arrears, has_chair):
    """A unit's id is its position on the roll, and each person's name has one spelling."""
    bylaws = draw_bylaws(rng.choice)
    roll, proxies, ballots = draw_records(rng, size, bylaws["kinds"])
    motions = draw_motions(rng, roll, bylaws)
    ledger = []
    if has_arrears:
        bylaws["arrears"], ledger = draw_arrears(rng, roll, bylaws["kinds"])
    meeting = Meeting(bylaws, motions, roll, proxies, ballots, ledger)
    if has_chair:
        make_close(rng, meeting)
    return meeting


def draw_bylaws(pick):
    def optional(field, *values):
        return pick([{}] + [{field: value} for value in values])

    def rule(*fractions):
        needs = f"{pick(['at least', 'more than'])} {pick(fractions)}"
        return {"count": pick(["shares", "units"]), "needs": needs}

    def approval():
        scope = optional("in_each_building", False, True, True)
        needs = rule("1/2", "2/3", "3/4", "50%", "66.7%", "66.66%")
        return needs | {"of": pick(["cast", "present", "roll"])} | scope

    return {
        "quorum": [rule("1/3", "1/2", "33.3%", "50%") for _ in range(pick([1, 2]))],
        "abstentions_count_for_quorum": pick([False, True]),
        "joint_owners": pick(["unanimous", "majority", "first_named"]),
        "proxies": {
            "signed_by": pick(["any_owner", "all_owners"]),
            "held_by": pick(["anyone", "owners"]),
            **optional("valid_days", 0, 1, 90),
            **optional("max_per_holder", 0, 1, 2, 9),
        },
        "kinds": {kind: [approval() for _ in range(pick([1, 2]))] for kind in "abcd"},
    }


def draw_records(rng, size, motions):
    pick = rng.choice
    people = [f"Zoë Person {n}" for n in range(size + 3)]
    days = [TODAY + timedelta(days=n) for n in (-4000, -2, -1, 0, 1)]
    roll, proxies, ballots = [], [], []
    for unit in range(size):
        owners = rng.sample(people, pick([1, 1, 2, 3]))
        roll.append(Unit(unit, f"B{rng.randrange(2 + size // 500)}", pick(SHARES), owners))
        holders = [pick(people[:3] + ["Pat"]) for _ in range(pick([0, 1, 2]))]
        for holder in holders:
            signers = pick([owners, owners, owners[:1], [holder]])
            signed = pick(days)
            proxies.append(Proxy(unit, holder, signers, signed, pick([None] * 8 + days)))
            if rng.random() < 0.2:  # A revocation on a row of its own.
                signers = pick([owners, owners[:1], ["Pat"], []])
                proxies.append(Proxy(unit, holder, signers, pick([signed] * 9 + days), pick(days)))
        for motion in motions:
            for voter in dict.fromkeys(owners + holders + [pick(people)]):
                if rng.random() < 0.6:
                    choice = pick(["yes"] * 4 + ["no", "abstain"])
                    ballots.append(Ballot(motion, unit, voter, choice))
    rng.shuffle(proxies)

    # Some of a unit's ballots stay side by side, so that they can share a row.
    places = defaultdict(rng.random)
    rng.shuffle(ballots)
    ballots.sort(key=lambda ballot: places[ballot.motion, ballot.unit, rng.randrange(2)])
    return roll, proxies, ballots


def draw_motions(rng, roll, bylaws):
    """There's one motion of each kind. Some name their buildings, in any order and with repeats."""
    buildings = sorted({row.building for row in roll})
    motions = [{"id": kind, "title": "T", "kind": kind} for kind in bylaws["kinds"]]
    for motion in motions:
        rules = bylaws["kinds"][motion["kind"]]
        if any(rule.get("in_each_building") for rule in rules) and rng.random() < 0.5:
            motion["buildings"] = rng.choices(buildings, k=rng.randint(1, len(buildings)))
    return motions


def draw_arrears(rng, roll, kinds):
    """A rule and a ledger, whose dates and sums are often just on the line."""
    pick = rng.choice
    rule = {
        "days_late": pick([0, 1, 60]),
        "more_than": pick(["0", "0.3", "500"]),
        "reduce_quorum": pick([False, True]),
        "reduce_approval": pick([False, True]),
        **pick([{}, {"exempt_kinds": rng.choices(list(kinds), k=pick([0, 1, 2]))}]),
    }
    amounts = ["0.01", "0.1", "0.20", "250", "499.9", "500", "999999999.99"]
    due = [TODAY - timedelta(days=rule["days_late"] + n) for n in (4000, 1, 0, 0, -1, -4000)]
    paid = [None] * 4 + [TODAY + timedelta(days=n) for n in (-1, 0, 1)]
    ledger = []
    for row in roll:
        for _ in range(pick([0, 1, 3])):
            ledger += [Charge(row.unit, pick(amounts), pick(due), pick(paid))] * pick([1, 1, 2])
    rng.shuffle(ledger)
    return rule, ledger


def make_close(rng, meeting):
    """Evens out a meeting so that ties are common, and gives most motions a casting vote."""
    meeting.bylaws["casting_vote"] = True
    for motion in meeting.motions:
        if vote := rng.choice(["yes", "yes", "no", None]):
            motion["casting_vote"] = vote
        for rule in meeting.bylaws["kinds"][motion["kind"]]:
            rule["needs"] = rng.choice(["more than 1/2", "more than 50%"] * 2 + [rule["needs"]])
            if "buildings" not in motion and rng.random() < 0.7:
                rule["in_each_building"] = False
    for at, row in enumerate(meeting.roll):
        meeting.roll[at] = row._replace(share=rng.choice(["10"] * 5 + ["10.001"]))

    # Every other unit leans each way.
    for at, ballot in enumerate(meeting.ballots):
        choice = rng.choice([CHOICES[ballot.unit % 2]] * 2 + [ballot.choice])
        meeting.ballots[at] = ballot._replace(choice=choice)


def as_typed(rng, meeting):
    """The same meeting as its files might give it. The model sees only the tidy one."""
    return with_ids_padded(rng, with_names_retyped(rng, meeting))


def in_rows(ballots):
    """Neighbors that differ only in the voter are written on one row."""
    runs = groupby(ballots, key=lambda ballot: (ballot.motion, ballot.unit, ballot.choice))
    return [
        Ballot(motion, unit, [ballot.voter for ballot in run], choice)
        for (motion, unit, choice), run in runs
    ]


def with_names_retyped(rng, meeting):
    """Each name is in any case and spacing, and some ballots share a row."""
    written = set()

    def name(text):
        if text in written:  # The report keeps the words of the first spelling.
            letters = text.replace(" ", "")
            gaps = rng.choices(["", "", "", " "], k=len(letters))
            text = "".join(map(str.__add__, letters, gaps))
        else:
            written.add(text)
        text = rng.choice([text, text.upper(), text.lower(), unicodedata.normalize("NFD", text)])
        text = text.replace(" ", rng.choice([" ", "  ", "\t", "\N{NO-BREAK SPACE}"]))
        return rng.choice(["", " "]) + text + rng.choice(["", " "])

    def names(texts):
        return [name(text) for text in texts]

    return meeting._replace(
        roll=[row._replace(owners=names(row.owners)) for row in meeting.roll],
        proxies=[
            row._replace(holder=name(row.holder), signed_by=names(row.signed_by))
            for row in meeting.proxies
        ],
        ballots=[row._replace(voter=names(row.voter)) for row in in_rows(meeting.ballots)],
    )


def with_ids_padded(rng, meeting):
    """Each id has any spaces around it. Half of the bylaws list the buildings."""
    runs = ["".join(rng.choices(SPACES, k=size)) for size in [0, 1, 2] * 100]

    def pad(id):
        before, after = rng.choices(runs, k=2)
        return f"{before}{id}{after}"

    def pad_buildings(fields):
        if "buildings" not in fields:
            return fields
        return fields | {"buildings": [pad(name) for name in fields["buildings"]]}

    def pad_cells(rows, *columns):
        return [row._replace(**{name: pad(getattr(row, name)) for name in columns}) for row in rows]

    listed = rng.choice([{}, {"buildings": sorted({row.building for row in meeting.roll})}])
    return Meeting(
        roll=pad_cells(meeting.roll, "unit", "building"),
        proxies=pad_cells(meeting.proxies, "unit"),
        ballots=pad_cells(meeting.ballots, "motion", "unit"),
        ledger=pad_cells(meeting.ledger, "unit"),
        bylaws=pad_buildings(meeting.bylaws | listed),
        motions=[pad_buildings(motion) | {"id": pad(motion["id"])} for motion in meeting.motions],
    )
