#!/usr/bin/env python3
"""Checks that the built game can be read and tapped with toasts and a failed save's notice, in eight windows."""
import sys

sys.dont_write_bytecode = True
from chromium import blank_tab, expect
from layout import FAULTS, STANDSTILL, open_scene
from songs import BLOCKED_SONG, FINISHED_NIGHT, NIGHT

# The first three are the phones that the owner named. All but the last two have touch screens.
SIZES = [(320, 568), (390, 760), (844, 390), (360, 640), (667, 375), (768, 1024), (1060, 600), (1280, 800)]

# Each is a song, a turn and whether it's in the second anthem. They give the longest advice, the
# longest banner for an hour, a full dome with a score of two digits, and the longest result.
SCENES = [
    (BLOCKED_SONG[:-5], "iffy", False), (NIGHT[:39], "most", False), (NIGHT[:-5], "home", False),
    (BLOCKED_SONG[:-5], "iffy", True), (FINISHED_NIGHT[:-5], FINISHED_NIGHT[-4:].lower(), True),
]

# These give a full dome, the longest banner under an anthem's goals, and the longest result.
LINKS = [f"?song={NIGHT}", f"?anthem=2&song={NIGHT[:44]}", f"?anthem=2&hints=1&song={FINISHED_NIGHT}"]


def check(tab, when):
    for width, height in SIZES:
        tab.resize(width, height)
        tab.call("Emulation.setTouchEmulationEnabled", enabled=width < 1000)
        faults = tab.run(f"({FAULTS})()")
        expect(not faults, f"a window of {width} by {height} has room for everything {when}", faults)


def add_toast(tab):
    count = tab.run("document.querySelectorAll('.toast').length")
    tab.run("document.querySelector('[aria-label^=Copy]').click()")
    tab.wait_until(f"document.querySelectorAll('.toast').length != {count}")


with blank_tab() as tab:
    tab.run_before_each_page(STANDSTILL)
    tab.visit()
    for song, word, is_anthem in SCENES:
        open_scene(tab, 2 if is_anthem else 0, song)
        tab.wait_until("document.querySelector('.keyboard')")
        tab.wait_for_text("Take back" if is_anthem else "FOUND")
        check(tab, f"before {word}")

        add_toast(tab)
        check(tab, f"with a toast before {word}")
        add_toast(tab)
        add_toast(tab)
        check(tab, f"with three toasts before {word}")

        tab.press(*word, "Enter")
        tab.wait_for_text("Your changes couldn't be saved")
        check(tab, f"with three toasts after {word} isn't saved")
        tab.run("document.querySelectorAll('.toast-dismiss').forEach(it => it.click())")
        tab.wait_until("!document.querySelector('.toast')")
        check(tab, f"after {word} isn't saved")

        # A notice mustn't go back to the foot of the window once a dialog has been over it.
        tab.click("How to play")
        tab.wait_for_text("Back to the choir")
        tab.click("Back to the choir")
        tab.wait_until("!document.querySelector('dialog')")
        check(tab, f"after {word} and a dialog")

    for link in LINKS:
        tab.visit(link)
        tab.wait_for_text("Sing on from here")
        check(tab, f"at {link}")
        for count in [1, 2]:
            add_toast(tab)
            check(tab, f"with {count} toasts at {link}")
