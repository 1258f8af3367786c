"""Converts between Stet's types and those of the older module."""

import condo_count

from stet import BadLine, RollRow


def read_roll(text):
    try:
        return [RollRow(**unit._asdict()) for unit in condo_count.read_roll(text)]
    except condo_count.RollError as error:
        raise BadLine(error.line, error.reason) from error
