"""The board's older vote count. It reads the owner roll and compares rounded percentages.

The command still reads the roll with `read_roll`. It runs `count_motion` only for comparison,
so the shortcuts that the count takes are kept on purpose.
"""

import csv
import io
from collections import Counter, defaultdict, namedtuple
from decimal import ROUND_HALF_UP, Decimal

# `share` is the text of the cell, and `line` is where the unit is in the file.
Unit = namedtuple("Unit", "id building share owners line", defaults=[0])

# `choice` is "yes", "no" or "abstain".
Ballot = namedtuple("Ballot", "unit voter choice")

# `percent` is the figure to reach, or to exceed if `strict`. An approval is measured against the
# votes cast, unless it is `of_roll`. A `building` of None means the whole association.
Rule = namedtuple("Rule", "is_quorum by_units of_roll percent strict building")

# `percents` has the figure that was reached for each rule.
Result = namedtuple("Result", "outcome percents in_person by_proxy")

ROLL_COLUMNS = ("unit", "building", "share", "owners")
LINE_BREAK = "a cell holds a line break, so look for a stray quote"


class RollError(Exception):
    def __init__(self, line, reason):
        super().__init__(f"line {line}: {reason}")
        self.line = line
        self.reason = reason


def read_roll(text):
    """Reads a CSV file that has a row for each unit, with semicolons between joint owners."""
    rows = _numbered_rows(text)
    line, header = next(rows, (1, []))
    for column in ROLL_COLUMNS:
        if header.count(column) != 1:
            raise RollError(line, f"expected one column named {column}")

    roll = []
    for line, cells in rows:
        if len(cells) != len(header):
            raise RollError(line, f"expected {len(header)} cells, but found {len(cells)}")
        row = dict(zip(header, cells))
        owners = [name.strip() for name in row["owners"].split(";") if name.strip()]
        roll.append(Unit(row["unit"], row["building"], row["share"], owners, line))
    return roll


def _numbered_rows(text):
    reader = csv.reader(io.StringIO(text.removeprefix("\ufeff"), newline=""), strict=True)
    line = 1  # Where the row that's being read begins.
    try:
        for row in reader:
            # Two stray quotes would hide the rows between them in one cell.
            if any("\n" in cell or "\r" in cell for cell in row):
                raise RollError(line, LINE_BREAK)
            # The csv module would keep such quotes, as part of a name.
            if any(cell[:1].isspace() and cell.lstrip().startswith('"') for cell in row):
                raise RollError(line, "a cell has a space before its opening quote")
            cells = [cell.strip() for cell in row]
            if any(cells):
                yield line, cells
            line = reader.line_num + 1
    except csv.Error as error:
        raise RollError(line, LINE_BREAK if reader.line_num > line else str(error)) from error


def percent(part, whole):
    """Returns a percentage to one decimal place, as the minutes record it."""
    if not whole:
        return Decimal("0.0")
    return (Decimal(part) * 100 / whole).quantize(Decimal("0.1"), ROUND_HALF_UP)


def reaches(reached, needed, strict):
    return reached > needed if strict else reached >= needed


def count_motion(roll, proxies, ballots, rules):
    """Decides one motion. `proxies` is a set of (unit, holder) pairs for the forms on file."""
    units = {unit.id: unit for unit in roll}

    # The tellers keep two piles, and take the first ballot for a unit in each.
    in_person, by_proxy = {}, {}
    for ballot in ballots:
        if ballot.voter in units[ballot.unit].owners:
            in_person.setdefault(ballot.unit, ballot)
        elif (ballot.unit, ballot.voter) in proxies:
            by_proxy.setdefault(ballot.unit, ballot)

    units_in = defaultdict(list, {None: roll})
    for unit in roll:
        units_in[unit.building].append(unit)

    piles = [in_person, by_proxy]
    percents = [_percent_reached(rule, units_in[rule.building], piles) for rule in rules]
    missed = [
        rule
        for rule, reached in zip(rules, percents)
        if not reaches(reached, rule.percent, rule.strict)
    ]
    if any(rule.is_quorum for rule in missed):
        outcome = "no_quorum"
    else:
        outcome = "failed" if missed else "passed"
    return Result(outcome, percents, list(in_person.values()), list(by_proxy.values()))


def _percent_reached(rule, units, piles):
    total, votes = 0, Counter()
    for unit in units:
        weight = 1 if rule.by_units else Decimal(unit.share)
        total += weight
        for pile in piles:
            if unit.id in pile:
                votes[pile[unit.id].choice] += weight

    # An abstention always helps to make a quorum, and is then left out of the vote.
    if rule.is_quorum:
        return percent(sum(votes.values()), total)
    return percent(votes["yes"], total if rule.of_roll else votes["yes"] + votes["no"])
