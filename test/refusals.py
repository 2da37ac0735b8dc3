#!/usr/bin/env python3
"""Has the browser refuse what the built game asks of it, and checks what the player is told."""
import sys

sys.dont_write_bytecode = True
from chromium import blank_tab, expect

COPY, NO_COPY = "Copy a link to the song", "This browser wouldn't copy the link."
DOWNLOAD, NO_DOWNLOAD = "Download the music", "This browser couldn't record the song."
REFUSAL = "new DOMException('Refused by the test', 'NotAllowedError')"

# What's wrong with the browser, the button that's pressed, and what the page has to say.
CASES = [
    (f"Clipboard.prototype.writeText = async () => {{ throw {REFUSAL} }}", COPY, NO_COPY),
    ("delete Navigator.prototype.clipboard", COPY, NO_COPY),
    (f"OfflineAudioContext.prototype.startRendering = async () => {{ throw {REFUSAL} }}", DOWNLOAD, NO_DOWNLOAD),
    (f"window.OfflineAudioContext = function () {{ throw {REFUSAL} }}", DOWNLOAD, NO_DOWNLOAD),
    ("delete window.AudioContext; delete window.OfflineAudioContext", DOWNLOAD, NO_DOWNLOAD),
]

SOUND_PARTS = [
    "AudioContext", "AudioBufferSourceNode", "BiquadFilterNode", "ConvolverNode",
    "DynamicsCompressorNode", "GainNode", "OscillatorNode", "PeriodicWave", "StereoPannerNode",
]

with blank_tab() as tab:
    for fault, button, message in CASES:
        tab.visit()
        tab.run(f"document.execCommand = () => false; {fault}; null")

        # The game can be played before the refusal and after it.
        tab.press(*"song", "Enter")
        tab.click(button)
        tab.wait_until("/This browser|Copied|went wrong/.test(document.body.innerText)")
        shown = tab.run("document.body.innerText")
        is_told = message in shown and "Copied" not in shown and "went wrong" not in shown
        expect(is_told, f"after `{fault}` the page says {message!r}", repr(shown[-200:]))
        tab.wait_until("!document.querySelector('[aria-busy=true]')")
        tab.press(*"lone", "Enter")
        tab.wait_until("document.querySelector('.singers').ariaLabel.endsWith('LONE')")
        tab.run("localStorage.clear()")

    # Whichever part of the sound is refused, the game goes on without it.
    for part in SOUND_PARTS:
        tab.visit()
        tab.run(f"window.{part} = function () {{ throw {REFUSAL} }}; null")
        tab.click("Begin singing")
        tab.press(*"song", "Enter")
        choir = tab.run("document.querySelector('.singers').ariaLabel")
        expect(choir.endswith("SONG"), f"a turn can be taken without {part}", repr(choir))

        # It's no fault for a browser to have no sound at all.
        shown = tab.run("document.body.innerText")
        expect(part != "AudioContext" or "went wrong" not in shown, "there's no complaint", repr(shown[-60:]))
        tab.run("localStorage.clear()")
