#!/usr/bin/env python3
"""Checks the built program against the model, on close meetings whose chair has a casting vote."""

from compare import assert_variety, compare_with_model

seen = compare_with_model([2, 4, 4, 5, 6] * 60, has_arrears=True, has_chair=True)
assert_variety(seen, has_arrears=True, has_chair=True)
