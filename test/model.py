"""A slow, plain model of the count, in fractions. It shares no code with the program."""

import math
from collections import Counter, defaultdict, namedtuple
from datetime import timedelta
from decimal import Decimal
from fractions import Fraction
from itertools import combinations

from meetings import CHOICES, TODAY

# The older count's mistakes, in the report's words.
ROUNDING, ABSTENTIONS = "rounding", "abstentions"
PROXY, JOINT = "a wrongly counted proxy", "joint owners who disagree"
SUSPENDED, CASTING = "suspended units", "the casting vote"
MISTAKES = frozenset([ROUNDING, ABSTENTIONS, PROXY, JOINT, SUSPENDED, CASTING])
MIXES = [frozenset(mix) for size in range(7) for mix in combinations(MISTAKES, size)]

REASONS = {
    "unsigned": "the proxy lacks an owner's signature",
    "postdated": "the proxy was signed after the meeting",
    "replaced": "a later proxy replaced this one",
    "revoked": "the proxy was revoked",
    "expired": "the proxy had expired",
    "outsider": "only an owner may hold a proxy",
    "over limit": "the holder has too many proxies",
    "stranger": "not an owner of the unit, and has no proxy for it",
    "overridden": "an owner's own ballot overrides the proxy",
    "yes": "the owners disagree, and the unit votes yes",
    "no": "the owners disagree, and the unit votes no",
    "abstain": "the owners disagree, and the unit abstains",
    "suspended": "the unit's vote is suspended",
}

# A threshold, for one building or with None for them all.
Check = namedtuple("Check", "rule building is_quorum")


def suspended_units(meeting, kind=None):
    """Their overdue sums by unit, on a motion of one kind or else at the meeting as a whole."""
    rule = meeting.bylaws.get("arrears")
    if not rule or kind in rule.get("exempt_kinds", []):
        return {}
    overdue = Counter()
    for charge in meeting.ledger:
        is_late = charge.due + timedelta(days=rule["days_late"]) <= TODAY
        if is_late and not (charge.paid and charge.paid <= TODAY):
            overdue[charge.unit] += Decimal(charge.amount)
    return {unit: owed for unit, owed in overdue.items() if owed > Decimal(rule["more_than"])}


def suspended_table(meeting):
    owed = suspended_units(meeting)
    listed = [row for row in meeting.roll if row.unit in owed]
    return [[f"Unit {row.unit}", row.share, f"{owed[row.unit]:.2f}"] for row in listed]


def is_reduced(check, bylaws):
    field = "reduce_quorum" if check.is_quorum else "reduce_approval"
    return "arrears" in bylaws and bylaws["arrears"][field]


def share_revocations(proxies):
    """Rows with the same unit, holder and signing date get the earliest that any of them gives."""
    given = defaultdict(list)
    for row in proxies:
        if row.revoked:
            given[row.unit, row.holder, row.signed].append(row.revoked)
    return [
        row._replace(revoked=min(given[row.unit, row.holder, row.signed], default=None))
        for row in proxies
    ]


def stand_ins(meeting):
    rules = meeting.bylaws["proxies"]
    latest = {}
    for line, proxy in enumerate(share_revocations(meeting.proxies)):
        enough = any if rules["signed_by"] == "any_owner" else all
        owners = meeting.roll[proxy.unit].owners
        if enough(owner in proxy.signed_by for owner in owners) and proxy.signed <= TODAY:
            latest[proxy.unit] = max(latest.get(proxy.unit, ()), (proxy.signed, line, proxy))

    all_owners = {owner for row in meeting.roll for owner in row.owners}
    held = defaultdict(list)
    for _, _, proxy in sorted(latest.values()):
        is_fresh = (TODAY - proxy.signed).days <= rules.get("valid_days", math.inf)
        if is_fresh and (proxy.revoked is None or proxy.revoked > TODAY):
            if rules["held_by"] == "anyone" or proxy.holder in all_owners:
                held[proxy.holder].append(proxy.unit)
    limit = rules.get("max_per_holder")
    return {unit: holder for holder in held for unit in held[holder][:limit]}


def defects(meeting):
    """What's wrong with each holder's last proxy for a unit, supposing that it wasn't accepted."""
    rules = meeting.bylaws["proxies"]
    enough = any if rules["signed_by"] == "any_owner" else all
    all_owners = {owner for row in meeting.roll for owner in row.owners}
    found, taken = {}, set()
    by_date = sorted(share_revocations(meeting.proxies), key=lambda proxy: proxy.signed)
    for proxy in reversed(by_date):
        owners = meeting.roll[proxy.unit].owners
        faults = {
            "unsigned": not enough(owner in proxy.signed_by for owner in owners),
            "postdated": proxy.signed > TODAY,
            "replaced": proxy.unit in taken,
            "revoked": proxy.revoked is not None and proxy.revoked <= TODAY,
            "expired": (TODAY - proxy.signed).days > rules.get("valid_days", math.inf),
            "outsider": rules["held_by"] == "owners" and proxy.holder not in all_owners,
            "over limit": True,
        }
        found.setdefault((proxy.unit, proxy.holder), next(name for name in faults if faults[name]))
        if not (faults["unsigned"] or faults["postdated"]):
            taken.add(proxy.unit)
    return found


def unit_vote(owners, holder, choices, joint_rule):
    own = [choices[owner] for owner in owners if owner in choices]
    if not own:
        return choices.get(holder)
    if joint_rule == "first_named":
        return own[0]
    choice, count = Counter(own).most_common(1)[0]
    settled = count == len(own) if joint_rule == "unanimous" else count > len(own) - count
    return choice if settled else "abstain"


def read_fraction(text):
    return Fraction(text[:-1]) / 100 if text.endswith("%") else Fraction(text)


def checks_of(meeting, motion):
    buildings = list(dict.fromkeys(row.building for row in meeting.roll))
    affected = [each for each in buildings if each in motion.get("buildings", buildings)]
    return [Check(rule, None, True) for rule in meeting.bylaws["quorum"]] + [
        Check(rule, building, False)
        for rule in meeting.bylaws["kinds"][motion["kind"]]
        for building in (affected if rule.get("in_each_building") else [None])
    ]


def counted(owners, holder, on_file, choices, joint_rule, mistakes):
    """The choices that are counted for one unit. `choices` is by voter, in file order."""
    own = [choice for voter, choice in choices.items() if voter in owners]
    vote = unit_vote(owners, holder, choices, joint_rule)
    in_person = own[:1] if JOINT in mistakes or not own else [vote]
    if PROXY in mistakes:
        others = [voter for voter in choices if voter not in owners and voter in on_file]
        return in_person + [choices[voter] for voter in others[:1]]
    return in_person or ([vote] if vote else [])


def tally(roll, votes):
    """Maps (building or None, measure, choice, "absent", "suspended" or "all") to the voting power."""
    alike = Counter(
        (row.building, row.share, choice)
        for row in roll
        for choice in (votes[row.unit] or ["absent"]) + ["all"]
    )
    power = Counter()
    for (building, share, choice), units in alike.items():
        for place in (building, None):
            power[place, "units", choice] += units
            power[place, "shares", choice] += units * Fraction(share)
    return power


def tenths(fraction):
    """A percentage to one decimal place, with halves rounded up."""
    return Fraction(math.floor(fraction * 1000 + Fraction(1, 2)), 10)


Reading = namedtuple("Reading", "is_met part whole reached needed is_by_chair")


def measure(check, power, bylaws, motion, mistakes):
    yes, no, abstain, total = (
        power[check.building, check.rule["count"], choice] for choice in CHOICES + ["all"]
    )
    if is_reduced(check, bylaws):
        total -= power[check.building, check.rule["count"], "suspended"]
    if check.is_quorum:
        with_abstentions = bylaws["abstentions_count_for_quorum"] or ABSTENTIONS in mistakes
        part, whole = yes + no + (abstain if with_abstentions else 0), total
    else:
        present = yes + no + (0 if ABSTENTIONS in mistakes else abstain)
        part, whole = yes, {"cast": yes + no, "present": present, "roll": total}[check.rule["of"]]

    comparison, fraction = check.rule["needs"].rsplit(" ", 1)
    reached, needed = Fraction(part, whole or 1), read_fraction(fraction)
    is_tied = (
        not check.is_quorum
        and check.building is None
        and (comparison, needed) == ("more than", Fraction(1, 2))
        and yes == no == Fraction(whole, 2) != 0
    )
    if ROUNDING in mistakes:
        reached, needed = tenths(reached), tenths(needed)
    is_met = reached >= needed if comparison == "at least" else reached > needed
    is_by_chair = is_tied and "casting_vote" in motion and CASTING not in mistakes
    if is_by_chair:
        is_met = motion["casting_vote"] == "yes"
    return Reading(is_met, part, whole, reached, needed, is_by_chair)


def outcome(checks, readings):
    missed = [check for check, reading in zip(checks, readings) if not reading.is_met]
    if any(check.is_quorum for check in missed):
        return "no quorum"
    return "fails" if missed else "passes"


def turns_on(outcomes):
    """The smallest mixes that give the older outcome, or if the counts agree, any other one."""
    exact, older = outcomes[frozenset()], outcomes[MISTAKES]
    enough = [mix for mix in MIXES if outcomes[mix] != exact and older in (exact, outcomes[mix])]
    smallest = [sorted(mix) for mix in enough if not any(other < mix for other in enough)]
    return sorted(smallest), bool(smallest) and exact == older


def check_row(check, exact, older, bylaws, suspended):
    rule = check.rule
    if check.is_quorum:
        label = "Quorum" if bylaws["abstentions_count_for_quorum"] else "Quorum, less abstentions"
    else:
        label = f"Building {check.building}" if check.building else "Approval"
    base = {"cast": "{} voting", "present": "{} present", "roll": "all {}"}[rule.get("of", "roll")]
    if suspended and is_reduced(check, bylaws):
        base = base.replace("all", "eligible")
    needs = f"{rule['needs'].rsplit(' ', 1)[0]} {exact.needed} of {base.format(rule['count'])}"
    margin = exact.part - exact.whole * exact.needed
    has = [exact.part, exact.whole]
    verdict = exact.is_met, margin, exact.is_by_chair
    return label, needs, has, verdict, (older.is_met, older.reached)


def findings(meeting):
    """What the report should say of each motion."""
    bylaws, holders, refused = meeting.bylaws, stand_ins(meeting), defects(meeting)
    on_file, choices = defaultdict(set), defaultdict(dict)
    for proxy in meeting.proxies:
        on_file[proxy.unit].add(proxy.holder)
    for ballot in meeting.ballots:
        choices[ballot.motion, ballot.unit][ballot.voter] = ballot.choice

    def counted_for(row, motion, mistakes):
        holder, cast = holders.get(row.unit), choices[motion, row.unit]
        return counted(row.owners, holder, on_file[row.unit], cast, bylaws["joint_owners"], mistakes)

    def power_with(motion, suspended, mistakes):
        votes = [counted_for(row, motion, mistakes) for row in meeting.roll]
        if SUSPENDED not in mistakes:
            for unit in suspended:
                votes[unit] = ["suspended"]
        return tally(meeting.roll, votes)

    def objection(ballot, suspended):
        if ballot.unit in suspended:
            return "suspended"
        owners, cast = meeting.roll[ballot.unit].owners, choices[ballot.motion, ballot.unit]
        if ballot.voter in owners:
            vote = unit_vote(owners, None, cast, bylaws["joint_owners"])
            return None if ballot.choice == vote else vote
        if ballot.voter == holders.get(ballot.unit):
            return "overridden" if any(owner in cast for owner in owners) else None
        return refused.get((ballot.unit, ballot.voter), "stranger")

    for motion in meeting.motions:
        checks = checks_of(meeting, motion)
        suspended = suspended_units(meeting, motion["kind"])
        on_votes = {PROXY, JOINT, SUSPENDED}
        powers = {mix: power_with(motion["id"], suspended, mix) for mix in MIXES if mix <= on_votes}
        readings = {
            mix: [measure(check, powers[mix & on_votes], bylaws, motion, mix) for check in checks]
            for mix in MIXES
        }
        outcomes = {mix: outcome(checks, readings[mix]) for mix in MIXES}
        exact = frozenset()
        yield {
            "id": motion["id"],
            "outcome": outcomes[exact],
            "summary": [outcomes[exact], outcomes[MISTAKES]],
            "turns on": turns_on(outcomes),
            "tally": [tally_row(powers[exact], count, suspended) for count in ("shares", "units")],
            "checks": [
                check_row(*row, bylaws, suspended)
                for row in zip(checks, readings[exact], readings[MISTAKES])
            ],
            "set aside": [
                [f"Unit {ballot.unit}", ballot.voter.lower(), ballot.choice, REASONS[why]]
                for ballot in meeting.ballots
                if ballot.motion == motion["id"] and (why := objection(ballot, suspended))
            ],
        }


def contesting(meeting):
    """The positions of the strangers' ballots that stop the count."""
    holders = stand_ins(meeting)
    on_file = {(proxy.unit, proxy.holder) for proxy in meeting.proxies}
    cast = {(ballot.motion, ballot.unit, ballot.voter) for ballot in meeting.ballots}
    suspended = {each["id"]: suspended_units(meeting, each["kind"]) for each in meeting.motions}

    def has_voted(person, ballot):
        return (ballot.motion, ballot.unit, person) in cast

    return {
        at
        for at, ballot in enumerate(meeting.ballots)
        if has_voted(holders.get(ballot.unit), ballot)
        and not any(has_voted(owner, ballot) for owner in meeting.roll[ballot.unit].owners)
        and (ballot.unit, ballot.voter) not in on_file
        and ballot.unit not in suspended[ballot.motion]
    }


def tally_row(power, count, suspended):
    columns = CHOICES + ["absent"] + (["suspended"] if suspended else [])
    return [f"By {count}", *(power[None, count, column] for column in columns)]
