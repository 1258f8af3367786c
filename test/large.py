#!/usr/bin/env python3
"""Checks the built program against the model, with more units than any real association has."""

from compare import compare_with_model

compare_with_model([20_000], has_arrears=False)
