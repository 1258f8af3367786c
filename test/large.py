#!/usr/bin/env python3
"""Checks the built program against the model, with more units than any real association has."""

from model import compare_meetings

compare_meetings([20_000], has_arrears=False)
