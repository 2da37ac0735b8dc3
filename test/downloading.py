#!/usr/bin/env python3
"""Presses Download in the built game while an earlier download is still being recorded."""
import os
import sys
import tempfile
import time

sys.dont_write_bytecode = True
from chromium import PATIENCE_SECONDS, blank_tab, expect
from game import sing

DOWNLOAD = "Download the music"
BUSY = "document.querySelector('[aria-busy=true]')"

# Nothing is recorded until the script calls release, however fast the machine is.
HOLD = """{
  const render = OfflineAudioContext.prototype.startRendering
  const released = new Promise(resolve => window.release = resolve)
  OfflineAudioContext.prototype.startRendering = function () { return released.then(() => render.call(this)) }
}"""


def expect_files(tab, folder, names):
    tab.wait_until(f"!{BUSY}")
    deadline = time.monotonic() + PATIENCE_SECONDS
    while sorted(os.listdir(folder)) != names and time.monotonic() < deadline:
        time.sleep(0.05)
    expect(sorted(os.listdir(folder)) == names, f"the downloads are {names}", os.listdir(folder))


with tempfile.TemporaryDirectory() as folder, blank_tab() as tab:
    tab.call("Page.setDownloadBehavior", behavior="allow", downloadPath=folder)
    tab.run_before_each_page(HOLD)
    tab.visit()
    for word in "LINE LONE LORE LARK DARK DUSK DUST MOST MELT BELL".split():
        sing(tab, word)
    tab.click(DOWNLOAD)
    tab.wait_until(BUSY)
    sing(tab, "BALE")
    tab.click(DOWNLOAD)
    tab.run("release()")
    expect_files(tab, folder, ["SING to BELL.wav"])
    tab.click(DOWNLOAD)
    expect_files(tab, folder, ["SING to BALE.wav", "SING to BELL.wav"])
