#!/usr/bin/env python3
"""Checks the built game's layout on both sides of every threshold, and at sizes in between.

It takes several minutes, so it isn't in test/. Run it after changing a style:

    stet build && SITE=site/tmp/site slow/sweeping.py
"""
import os
import sys
from concurrent.futures import ProcessPoolExecutor

sys.dont_write_bytecode = True
sys.path.insert(0, os.path.join(os.path.dirname(__file__), "../test"))
from layout import CROWDED, FULL, check_fit, thresholds, windows


def lengths(side, between):
    return {it - less for it in thresholds(side) for less in [0, 1]} | set(between)


SIZES = windows(lengths("width", [480, 600, 800, 960, 1400, 2560]), lengths("height", [350, 420, 500, 760, 1440]))

if __name__ == "__main__":
    with ProcessPoolExecutor() as pool:
        checks = [pool.submit(check_fit, [scene], SIZES, has_touch) for scene in CROWDED + FULL for has_touch in [True, False]]
        for check in checks:
            check.result()
