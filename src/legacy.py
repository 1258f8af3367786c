"""Converts between Stet's types and those of the older module."""

import condo_count

from stet import BadLine, Choice, Comparison, OldCount, Outcome, Reading, RollRow


def read_roll(text):
    try:
        return [RollRow(**unit._asdict()) for unit in condo_count.read_roll(text)]
    except condo_count.RollError as error:
        raise BadLine(error.line, error.reason) from error


def count_motion(roll, on_file, ballots, rules):
    old_rules = [_old_rule(rule) for rule in rules]
    result = condo_count.count_motion(
        [condo_count.Unit(id, unit.building, unit.share, unit.owners) for id, unit in roll.items()],
        set(on_file),
        [condo_count.Ballot(ballot.unit, ballot.voter, ballot.choice.name) for ballot in ballots],
        old_rules,
    )
    readings = [
        Reading(reached, condo_count.reaches(reached, rule.percent, rule.strict))
        for rule, reached in zip(old_rules, result.percents, strict=True)
    ]
    return OldCount(
        Outcome[result.outcome], readings, _choices(result.in_person), _choices(result.by_proxy)
    )


def reaches_when_rounded(part, whole, threshold):
    return condo_count.reaches(condo_count.percent(part, whole), *_old_threshold(threshold))


def _old_rule(rule):
    percent, strict = _old_threshold(rule.threshold)
    return condo_count.Rule(
        rule.is_quorum, rule.by_units, rule.of_roll, percent, strict, rule.building
    )


def _old_threshold(threshold):
    """The older module knows a threshold only as a rounded percentage, so 2/3 becomes 66.7."""
    percent = condo_count.percent(threshold.numerator, threshold.denominator)
    return percent, threshold.comparison is Comparison.more_than


def _choices(ballots):
    return {ballot.unit: Choice[ballot.choice] for ballot in ballots}
