#!/usr/bin/env python3
"""Checks that the built game can be read and played, without scrolling, in short windows."""
import sys

sys.dont_write_bytecode = True
from layout import check_fit
from songs import FINISHED_NIGHT

SIZES = [(568, 320), (640, 400), (800, 600), (960, 545), (1024, 600), (1093, 500)]
SCENES = [(0, "SING-RING"), (1, "SHIP-SAIL"), f"?anthem=2&hints=1&song={FINISHED_NIGHT}"]

for has_touch in [True, False]:
    check_fit(SCENES, SIZES, has_touch)
