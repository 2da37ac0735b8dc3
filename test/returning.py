#!/usr/bin/env python3
"""Goes Back in the built game, whether or not the browser has kept the page alive, and reloads."""
import sys

sys.dont_write_bytecode = True
from chromium import blank_tab, expect
from game import WRITTEN, sing


def move(tab, step):
    tab.run(f"window.isLeft = true; addEventListener('pageshow', () => window.isLeft = false); {step}")
    tab.wait_until("!window.isLeft && document.querySelector('.singers')")


def expect_song(tab, song, when):
    expect(tab.run(WRITTEN) == song, f"the tab shows {song} {when}", tab.run(WRITTEN))


# A page that listens for "unload" isn't kept.
for setup in ["", "addEventListener('unload', () => {})"]:
    with blank_tab() as tab:
        tab.run_before_each_page(setup)
        tab.visit()
        tab.click("Anthems")
        tab.wait_for_text("Close the book")
        tab.click("Anthem 1, SHIP: SAIL, WAVE, HOME")
        tab.wait_until("!document.querySelector('dialog')")
        sing(tab, "SAIL")
        move(tab, "location.search = 'song=SING-SONG-LONE'")
        tab.click("Sing on from here")
        tab.wait_until("document.querySelector('.keyboard')")
        move(tab, "history.back()")
        expect_song(tab, "SHIP-SAIL", "after Back")
        sing(tab, "WAIT")
        move(tab, "location.reload()")
        expect_song(tab, "SHIP-SAIL-WAIT", "after a reload")
