#!/usr/bin/env python3
"""Takes up a very long link in the built game, sings on at once, and reloads."""
import sys

sys.dont_write_bytecode = True
from chromium import blank_tab, expect
from game import WRITTEN, sing
from songs import ROUND

with blank_tab() as tab:
    for anthem in ["", "anthem=2&"]:
        # The second time, there's a song to replace, so the focus has been in a dialog.
        for word in ["SONG", "RING"]:
            tab.visit(f"?{anthem}song={ROUND}")
            tab.click("Sing on from here")
            if word == "RING":
                tab.wait_for_text("after 1,501 turns")
                tab.click("Replace it")
            tab.wait_until("document.querySelector('.keyboard')")
            sing(tab, word)
            query = tab.run("location.search")
            expect(query == "", "the address no longer has the link", query[:40])
            tab.visit()
            written = tab.run(WRITTEN)
            expect(written == f"{ROUND}-{word}", "a reload returns to the whole song", written[-40:])
