#!/usr/bin/env python3
"""Checks the built game in the smallest window that each of its layouts is used for."""
import sys

sys.dont_write_bytecode = True
from layout import CROWDED, FULL, check_fit, thresholds, windows

SIZES = windows(thresholds("width"), thresholds("height"))

# slow/sweeping.py tries every scene both ways, and the sizes in between.
check_fit(CROWDED[:2], SIZES, has_touch=True)
check_fit(FULL[:1], SIZES, has_touch=False)
