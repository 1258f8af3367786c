#!/usr/bin/env python3
"""Checks the built program against the model, on many small meetings with no rule on arrears."""

from compare import assert_variety, compare_with_model

seen = compare_with_model([1, 3, 4, 6, 9] * 60, has_arrears=False)
assert_variety(seen, has_arrears=False)
