#!/usr/bin/env python3
"""Checks the built program against the model, on close meetings whose chair has a casting vote."""

from model import check_meetings

check_meetings([2, 4, 4, 5, 6] * 60, has_arrears=True, has_chair=True)
