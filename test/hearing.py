#!/usr/bin/env python3
"""Plays the built game with the real keys and pointer, and measures what goes to the speakers."""
import cmath
import math
import sys

sys.dont_write_bytecode = True
from chromium import blank_tab, expect

# Puts a tap in front of the speakers of each AudioContext that the page makes.
TAP = """
window.contexts = []
window.blocks = []
window.AudioContext = class extends AudioContext {
  #tap = new GainNode(this)

  constructor(options) {
    super(options)
    contexts.push(this)
    this.#tap.connect(super.destination)
    this.audioWorklet.addModule("/test/tap.js").then(() => {
      const mono = { channelCount: 1, channelCountMode: "explicit", numberOfOutputs: 0 }
      const recorder = new AudioWorkletNode(this, "tap", mono)
      recorder.port.onmessage = event => blocks.push(event.data)
      this.#tap.connect(recorder)
    })
  }

  get destination() { return this.#tap }
}
"""

# MIDI's numbers. SING is sung on D3 A3 F#4 D5, and LINE on A2 A3 F#4 E5.
A2, D3, A3, D4, F_SHARP4, D5, E5 = 45, 50, 57, 62, 66, 74, 76


# Every time here is on the audio clock, so a busy machine doesn't shift what's measured.
def now(tab):
    tab.wait_until("blocks.length")
    return tab.run("contexts[0].currentTime")


class Sound:
    def __init__(self, tab, start, end):
        tab.wait_until(f"blocks.at(-1).time >= {end}")
        self.rate = tab.run("contexts[0].sampleRate")
        self.samples = tab.run(
            f"blocks.filter(it => it.time >= {start} && it.time < {end}).flatMap(it => it.samples)"
        )

    def loudness(self):
        return math.sqrt(sum(x * x for x in self.samples) / len(self.samples))

    def strength(self, pitch):
        """The most of this pitch that there is in any eighth of a second."""
        size = self.rate // 8
        step = math.tau * 440 * 2 ** ((pitch - 69) / 12) / self.rate
        wave = [cmath.rect(1 - math.cos(math.tau * at / size), step * at) for at in range(size)]
        return max(
            abs(sum(x * y for x, y in zip(self.samples[start:start + size], wave))) / size
            for start in range(0, len(self.samples) - size + 1, size)
        )


def listen(tab, after):
    start = now(tab) + after
    return Sound(tab, start, start + 1)


def expect_chord(sound, name, sung, unsung):
    expect(0.05 < sound.loudness() < 0.35, f"{name} is at a good level", sound.loudness())
    for pitch in sung:
        expect(sound.strength(pitch) > 0.01, f"{name} has pitch {pitch}", sound.strength(pitch))
    for pitch in unsung:
        expect(sound.strength(pitch) < 0.003, f"{name} lacks pitch {pitch}", sound.strength(pitch))


def mute_here(tab):
    tab.click("Mute")


# The page hears a frame's write to storage as it would another tab's.
def mute_elsewhere(tab):
    tab.run("""{
        const frame = document.body.appendChild(document.createElement("iframe"))
        frame.contentWindow.localStorage["dome.muted"] = "true"
    }""")


with blank_tab() as tab:
    tab.run_before_each_page(TAP)
    tab.visit()
    expect(tab.run("contexts.length") == 0, "there's no sound before the player begins", "some")

    tab.click("Begin singing")
    expect_chord(listen(tab, after=0.8), "SING", sung=[D3, A3, F_SHARP4, D5], unsung=[A2])

    # The new notes come at once, and the old ones ring on in the dome for a moment.
    tab.press(*"line", "Enter")
    expect_chord(listen(tab, after=0.5), "LINE", sung=[A2, A3, F_SHARP4, E5], unsung=[])
    expect_chord(listen(tab, after=1), "LINE", sung=[A2, A3, F_SHARP4, E5], unsung=[D3, D5])

    # The chord softens while the player is thinking, but it doesn't stop.
    thinking = listen(tab, after=3).loudness()
    expect(thinking > 0.03, "the chord is held between turns", thinking)

    # Nobody sings a D in LINE or in LONE, so this is the echo of the bass's S, an octave up.
    start = now(tab)
    tab.press(*"lone", "Enter")
    echo = Sound(tab, start, now(tab) + 2.7).strength(D4)
    expect(echo > 0.002, "an echo is heard", echo)

    tab.click("Mute")
    muted = listen(tab, after=0.25).loudness()
    expect(muted < 0.0002, "Mute silences the choir at once", muted)
    tab.click("Mute")
    expect_chord(listen(tab, after=0.8), "LONE, unmuted", sung=[A2, F_SHARP4, E5], unsung=[D3])

    # A phone suspends the sound like this for a call, and the next key has to bring it back. There
    # that's a key on the screen.
    tab.run("contexts[0].suspend()")
    tab.press("ArrowRight")
    tab.wait_until("contexts[0].state == 'running'")
    tab.run("contexts[0].suspend()")
    tab.click("Erase")
    tab.wait_until("contexts[0].state == 'running'")

    start = now(tab)
    tab.click("Replay from the start")
    tab.wait_for_text("Listening")
    tab.wait_for_text("would fit")
    replay = Sound(tab, start, now(tab))
    expect_chord(replay, "the replay", sung=[D3, D5, A2, E5], unsung=[])
    expect(tab.run("contexts.length") == 1, "the page has just one AudioContext", "more")

    # Whatever is sounding, or is still to come, nothing gets past Mute.
    for moment, words, seconds in [
        ("a breath", ["line"], 0),
        ("the echoes", ["line", "lone", "lore"], 1),
        ("the last chord's fade", ["ring", "king", "wing"], 2.6),
    ]:
        for place, mute in [("here", mute_here), ("in another tab", mute_elsewhere)]:
            tab.run("localStorage.clear()")
            tab.visit()
            tab.click("Begin singing")
            heard = listen(tab, after=0).loudness()
            expect(heard > 0.01, "the choir sings before it's muted", heard)
            for word in words:
                tab.press(*word, "Enter")
            tab.wait_until(f"contexts[0].currentTime >= {now(tab) + seconds}")
            mute(tab)
            tab.wait_until("document.querySelector('[aria-label=Mute]').ariaPressed == 'true'")
            muted = listen(tab, after=0.25).loudness()
            expect(muted < 0.0002, f"Mute, pressed {place}, silences {moment}", muted)
