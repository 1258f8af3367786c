# Condominium vote thresholds

Counts a condominium meeting's votes exactly, and compares the outcomes with those of the board's older count in Python.
