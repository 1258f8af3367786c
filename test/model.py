"""A slow, plain model of the count, in fractions. It shares no code with the program."""

import math
from collections import Counter, defaultdict, namedtuple
from datetime import timedelta
from decimal import Decimal
from fractions import Fraction
from itertools import combinations

from meetings import CHOICES, TODAY

# The older count's mistakes, in the report's words.
ROUNDING, ABSTENTIONS = "rounding", "abstentions"
PROXY, JOINT = "a wrongly counted proxy", "joint owners who disagree"
SUSPENDED, CASTING = "suspended units", "the casting vote"
MISTAKES = frozenset([ROUNDING, ABSTENTIONS, PROXY, JOINT, SUSPENDED, CASTING])
MIXES = [frozenset(mix) for size in range(7) for mix in combinations(MISTAKES, size)]

REASONS = {
    "unsigned": "the proxy lacks an owner's signature",
    "postdated": "the proxy was signed after the meeting",
    "replaced": "a later proxy replaced this one",
    "revoked": "the proxy was revoked",
    "expired": "the proxy had expired",
    "outsider": "only an owner may hold a proxy",
    "over limit": "the holder has too many proxies",
    "stranger": "not an owner of the unit, and has no proxy for it",
    "overridden": "an owner's own ballot overrides the proxy",
    "yes": "the owners disagree, and the unit votes yes",
    "no": "the owners disagree, and the unit votes no",
    "abstain": "the owners disagree, and the unit abstains",
    "suspended": "the unit's vote is suspended",
}

# A threshold, for one building or with None for them all.
Check = namedtuple("Check", "rule building is_quorum")


def suspended_units(ledger, bylaws, kind=None):
    """Their overdue sums by unit, on a motion of one kind or else at the meeting as a whole."""
    rule = bylaws.get("arrears")
    if not rule or kind in rule.get("exempt_kinds", []):
        return {}
    overdue = Counter()
    for unit, amount, due, paid in ledger:
        if due + timedelta(days=rule["days_late"]) <= TODAY and not (paid and paid <= TODAY):
            overdue[unit] += Decimal(amount)
    return {unit: owed for unit, owed in overdue.items() if owed > Decimal(rule["more_than"])}


def suspended_table(roll, ledger, bylaws):
    owed = suspended_units(ledger, bylaws)
    return [[f"Unit {id}", share, f"{owed[id]:.2f}"] for id, _, share, _ in roll if id in owed]


def is_reduced(check, bylaws):
    field = "reduce_quorum" if check.is_quorum else "reduce_approval"
    return "arrears" in bylaws and bylaws["arrears"][field]


def share_revocations(proxies):
    """Rows with the same unit, holder and signing date get the earliest that any of them gives."""
    given = defaultdict(list)
    for unit, holder, _, signed, revoked in proxies:
        if revoked:
            given[unit, holder, signed].append(revoked)
    return [
        (unit, holder, signers, signed, min(given[unit, holder, signed], default=None))
        for unit, holder, signers, signed, _ in proxies
    ]


def stand_ins(roll, proxies, rules):
    latest = {}
    for line, (unit, holder, signers, signed, revoked) in enumerate(share_revocations(proxies)):
        enough = any if rules["signed_by"] == "any_owner" else all
        if enough(owner in signers for owner in roll[unit][3]) and signed <= TODAY:
            latest[unit] = max(latest.get(unit, ()), (signed, line, unit, holder, revoked))

    all_owners = {owner for *_, owners in roll for owner in owners}
    held = defaultdict(list)
    for signed, _, unit, holder, revoked in sorted(latest.values()):
        is_fresh = (TODAY - signed).days <= rules.get("valid_days", math.inf)
        if is_fresh and (revoked is None or revoked > TODAY):
            if rules["held_by"] == "anyone" or holder in all_owners:
                held[holder].append(unit)
    limit = rules.get("max_per_holder")
    return {unit: holder for holder in held for unit in held[holder][:limit]}


def defects(roll, proxies, rules):
    """What's wrong with each holder's last proxy for a unit, supposing that it wasn't accepted."""
    enough = any if rules["signed_by"] == "any_owner" else all
    all_owners = {owner for *_, owners in roll for owner in owners}
    found, taken = {}, set()
    by_date = sorted(share_revocations(proxies), key=lambda row: row[3])
    for unit, holder, signers, signed, revoked in reversed(by_date):
        faults = {
            "unsigned": not enough(owner in signers for owner in roll[unit][3]),
            "postdated": signed > TODAY,
            "replaced": unit in taken,
            "revoked": revoked is not None and revoked <= TODAY,
            "expired": (TODAY - signed).days > rules.get("valid_days", math.inf),
            "outsider": rules["held_by"] == "owners" and holder not in all_owners,
            "over limit": True,
        }
        found.setdefault((unit, holder), next(name for name in faults if faults[name]))
        if not (faults["unsigned"] or faults["postdated"]):
            taken.add(unit)
    return found


def unit_vote(owners, holder, choices, joint_rule):
    own = [choices[owner] for owner in owners if owner in choices]
    if not own:
        return choices.get(holder)
    if joint_rule == "first_named":
        return own[0]
    choice, count = Counter(own).most_common(1)[0]
    settled = count == len(own) if joint_rule == "unanimous" else count > len(own) - count
    return choice if settled else "abstain"


def read_fraction(text):
    return Fraction(text[:-1]) / 100 if text.endswith("%") else Fraction(text)


def checks_of(roll, bylaws, motion):
    buildings = list(dict.fromkeys(building for _, building, _, _ in roll))
    affected = [each for each in buildings if each in motion.get("buildings", buildings)]
    return [Check(rule, None, True) for rule in bylaws["quorum"]] + [
        Check(rule, building, False)
        for rule in bylaws["kinds"][motion["kind"]]
        for building in (affected if rule.get("in_each_building") else [None])
    ]


def counted(owners, holder, on_file, choices, joint_rule, mistakes):
    """The choices that are counted for one unit. `choices` is by voter, in file order."""
    own = [choice for voter, choice in choices.items() if voter in owners]
    vote = unit_vote(owners, holder, choices, joint_rule)
    in_person = own[:1] if JOINT in mistakes or not own else [vote]
    if PROXY in mistakes:
        others = [voter for voter in choices if voter not in owners and voter in on_file]
        return in_person + [choices[voter] for voter in others[:1]]
    return in_person or ([vote] if vote else [])


def tally(roll, votes):
    """Maps (building or None, measure, choice, "absent", "suspended" or "all") to the voting power."""
    alike = Counter(
        (building, share, choice)
        for unit, building, share, _ in roll
        for choice in (votes[unit] or ["absent"]) + ["all"]
    )
    power = Counter()
    for (building, share, choice), units in alike.items():
        for place in (building, None):
            power[place, "units", choice] += units
            power[place, "shares", choice] += units * Fraction(share)
    return power


def tenths(fraction):
    """A percentage to one decimal place, with halves rounded up."""
    return Fraction(math.floor(fraction * 1000 + Fraction(1, 2)), 10)


Reading = namedtuple("Reading", "is_met part whole reached needed is_by_chair")


def measure(check, power, bylaws, motion, mistakes):
    yes, no, abstain, total = (
        power[check.building, check.rule["count"], choice] for choice in CHOICES + ["all"]
    )
    if is_reduced(check, bylaws):
        total -= power[check.building, check.rule["count"], "suspended"]
    if check.is_quorum:
        with_abstentions = bylaws["abstentions_count_for_quorum"] or ABSTENTIONS in mistakes
        part, whole = yes + no + (abstain if with_abstentions else 0), total
    else:
        present = yes + no + (0 if ABSTENTIONS in mistakes else abstain)
        part, whole = yes, {"cast": yes + no, "present": present, "roll": total}[check.rule["of"]]

    comparison, fraction = check.rule["needs"].rsplit(" ", 1)
    reached, needed = Fraction(part, whole or 1), read_fraction(fraction)
    is_tied = (
        not check.is_quorum
        and check.building is None
        and (comparison, needed) == ("more than", Fraction(1, 2))
        and yes == no == Fraction(whole, 2) != 0
    )
    if ROUNDING in mistakes:
        reached, needed = tenths(reached), tenths(needed)
    is_met = reached >= needed if comparison == "at least" else reached > needed
    is_by_chair = is_tied and "casting_vote" in motion and CASTING not in mistakes
    if is_by_chair:
        is_met = motion["casting_vote"] == "yes"
    return Reading(is_met, part, whole, reached, needed, is_by_chair)


def outcome(checks, readings):
    missed = [check for check, reading in zip(checks, readings) if not reading.is_met]
    if any(check.is_quorum for check in missed):
        return "no quorum"
    return "fails" if missed else "passes"


def turns_on(outcomes):
    """The smallest mixes that give the older outcome, or if the counts agree, any other one."""
    exact, older = outcomes[frozenset()], outcomes[MISTAKES]
    enough = [mix for mix in MIXES if outcomes[mix] != exact and older in (exact, outcomes[mix])]
    smallest = [sorted(mix) for mix in enough if not any(other < mix for other in enough)]
    return sorted(smallest), bool(smallest) and exact == older


def check_row(check, exact, older, bylaws, suspended):
    rule = check.rule
    if check.is_quorum:
        label = "Quorum" if bylaws["abstentions_count_for_quorum"] else "Quorum, less abstentions"
    else:
        label = f"Building {check.building}" if check.building else "Approval"
    base = {"cast": "{} voting", "present": "{} present", "roll": "all {}"}[rule.get("of", "roll")]
    if suspended and is_reduced(check, bylaws):
        base = base.replace("all", "eligible")
    needs = f"{rule['needs'].rsplit(' ', 1)[0]} {exact.needed} of {base.format(rule['count'])}"
    margin = exact.part - exact.whole * exact.needed
    has = [exact.part, exact.whole]
    verdict = exact.is_met, margin, exact.is_by_chair
    return label, needs, has, verdict, (older.is_met, older.reached)


def model(roll, proxies, ballots, ledger, bylaws, motions):
    holders = stand_ins(roll, proxies, bylaws["proxies"])
    refused = defects(roll, proxies, bylaws["proxies"])
    on_file, choices = defaultdict(set), defaultdict(dict)
    for unit, holder, *_ in proxies:
        on_file[unit].add(holder)
    for motion, unit, voter, choice in ballots:
        choices[motion, unit][voter] = choice

    def power_with(motion, suspended, mistakes):
        rule = bylaws["joint_owners"]
        votes = [
            counted(owners, holders.get(unit), on_file[unit], choices[motion, unit], rule, mistakes)
            for unit, _, _, owners in roll
        ]
        if SUSPENDED not in mistakes:
            for unit in suspended:
                votes[unit] = ["suspended"]
        return tally(roll, votes)

    def objection(motion, unit, voter, choice, suspended):
        if unit in suspended:
            return "suspended"
        owners, cast = roll[unit][3], choices[motion, unit]
        if voter in owners:
            vote = unit_vote(owners, None, cast, bylaws["joint_owners"])
            return None if choice == vote else vote
        if voter == holders.get(unit):
            return "overridden" if any(owner in cast for owner in owners) else None
        return refused.get((unit, voter), "stranger")

    for motion in motions:
        checks = checks_of(roll, bylaws, motion)
        suspended = suspended_units(ledger, bylaws, motion["kind"])
        on_votes = {PROXY, JOINT, SUSPENDED}
        powers = {mix: power_with(motion["id"], suspended, mix) for mix in MIXES if mix <= on_votes}
        readings = {
            mix: [measure(check, powers[mix & on_votes], bylaws, motion, mix) for check in checks]
            for mix in MIXES
        }
        outcomes = {mix: outcome(checks, readings[mix]) for mix in MIXES}
        exact = frozenset()
        yield {
            "id": motion["id"],
            "outcome": outcomes[exact],
            "summary": [outcomes[exact], outcomes[MISTAKES]],
            "turns on": turns_on(outcomes),
            "tally": [tally_row(powers[exact], count, suspended) for count in ("shares", "units")],
            "checks": [
                check_row(*row, bylaws, suspended)
                for row in zip(checks, readings[exact], readings[MISTAKES])
            ],
            "set aside": [
                [f"Unit {unit}", voter.lower(), choice, REASONS[why]]
                for on, unit, voter, choice in ballots
                if on == motion["id"] and (why := objection(on, unit, voter, choice, suspended))
            ],
        }


def contesting(roll, proxies, ballots, ledger, bylaws, motions):
    """The strangers' ballots that stop the count, by position."""
    holders = stand_ins(roll, proxies, bylaws["proxies"])
    on_file = {(unit, holder) for unit, holder, *_ in proxies}
    cast = {(motion, unit, voter) for motion, unit, voter, _ in ballots}
    suspended = {each["id"]: suspended_units(ledger, bylaws, each["kind"]) for each in motions}
    return {
        at: (unit, voter)
        for at, (motion, unit, voter, _) in enumerate(ballots)
        if (motion, unit, holders.get(unit)) in cast
        and not any((motion, unit, owner) in cast for owner in roll[unit][3])
        and (unit, voter) not in on_file
        and unit not in suspended[motion]
    }


def tally_row(power, count, suspended):
    columns = CHOICES + ["absent"] + (["suspended"] if suspended else [])
    return [f"By {count}", *(power[None, count, column] for column in columns)]
