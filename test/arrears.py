#!/usr/bin/env python3
"""Checks the built program against the model, on meetings with a rule on arrears and a ledger."""

from model import check_meetings

# A suspended unit stops no count, so it takes more meetings to see enough stops.
check_meetings([1, 3, 4, 6, 9] * 60 + [5_000], has_arrears=True)
