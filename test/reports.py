"""Reads the program's report back, into the shape that the model gives."""

import re
import unicodedata
from fractions import Fraction


def read_report(result):
    assert result.returncode == 0, result.stderr
    _, summary, body = result.stdout.split("\n\n", 2)
    sections = f"\n{body}".split("\nMotion ")[1:]
    for row, section in zip(read_table(summary), sections, strict=True):
        heading, _, tables = section.partition("\n")
        totals, checks, *rest = map(read_table, tables.split("\n\n"))
        [set_aside] = rest or [[]]
        yield {
            "id": row[0],
            "outcome": heading.split(": ")[1],
            "summary": row[2:4],
            "turns on": read_causes("".join(row[4:])),
            "tally": [[label, *map(Fraction, figures)] for label, *figures in totals],
            "checks": [read_check(*cells) for cells in checks],
            "set aside": [
                [unit, unicodedata.normalize("NFC", voter.lower()), choice, why]
                for unit, voter, choice, why in set_aside
            ],
        }


def read_suspended(result):
    table = result.stdout.split("\n\n")[2]
    return read_table(table) if table.startswith("Suspended") else []


def read_table(text):
    """The cells of each row below the header."""
    return [re.split("  +", line.strip()) for line in text.splitlines()[1:]]


def read_causes(text):
    causes = text.removesuffix(" (offset by another mistake)")
    mixes = [sorted(mix.split(" together with ")) for mix in causes.split(", or ") if mix]
    return sorted(mixes), causes != text


def read_check(label, needs, has, margin, older):
    verdict, percent = re.fullmatch(r"(met|missed) at (\d+\.\d)%", older).groups()
    figures = [Fraction(figure) for figure in has.split(" of ")]
    return label, needs, figures, read_margin(margin), (verdict == "met", Fraction(percent))


def read_margin(text):
    if tied := re.fullmatch("tied, (met|missed) by the casting vote", text):
        return tied[1] == "met", 0, True
    is_met = text.startswith("met")
    distance = sum(map(Fraction, text.partition(" by ")[2].split()))
    return is_met, distance if is_met else -distance, False
