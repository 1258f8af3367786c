#!/usr/bin/env python3
"""Checks the built program against the model, on meetings with a rule on arrears and a ledger."""

from compare import assert_variety, compare_with_model

# A suspended unit stops no count, so it takes more meetings to see enough stops.
seen = compare_with_model([1, 3, 4, 6, 9] * 60 + [5_000], has_arrears=True)
assert_variety(seen, has_arrears=True)
