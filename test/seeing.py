#!/usr/bin/env python3
"""Looks at the built game's pixels, to check that what the rules need the player to see is seen."""
import json
import sys

sys.dont_write_bytecode = True
from chromium import blank_tab, expect
from game import open_own_song
from songs import NIGHT

# Takes pictures of the page as it is, without some elements, and with only those in white. For each
# element it gives the area of its ink, and whether nine tenths of that stands out from what's behind
# it, by a contrast of 2 to 1.
COMPARE = """async (selector, pictures) => {
  const pens = await Promise.all(pictures.map(async picture => {
    const bitmap = await createImageBitmap(new Blob([Uint8Array.from(atob(picture), it => it.charCodeAt())]))
    const pen = new OffscreenCanvas(bitmap.width, bitmap.height).getContext("2d")
    pen.drawImage(bitmap, 0, 0)
    return pen
  }))
  const linear = byte => (byte / 255) ** 2.2
  return [...document.querySelectorAll(selector)].map(element => {
    const { x, y, width, height } = element.getBoundingClientRect()
    const box = [x, y, Math.max(width, 1), Math.max(height, 1)].map(it => it * devicePixelRatio)
    const [shown, hidden, alone] = pens.map(pen => pen.getImageData(...box).data)
    let ink = 0, clear = 0
    for (let at = 0; at < shown.length; at += 4) {
      const light = it => 0.2126 * linear(it[at]) + 0.7152 * linear(it[at + 1]) + 0.0722 * linear(it[at + 2]) + 0.05
      if (light(alone) < 0.7) continue
      ink++
      if (Math.max(light(shown) / light(hidden), light(hidden) / light(shown)) >= 2) clear++
    }
    const is_clear = x >= 0 && x + width <= innerWidth && clear > 0.9 * ink
    return { text: element.textContent, ink: ink / devicePixelRatio ** 2, is_clear }
  })
}"""


def picture(tab, styles=""):
    tab.run(f"overrides.replaceSync({json.dumps(styles)})")
    data = tab.call("Page.captureScreenshot", optimizeForSpeed=True)["data"]
    tab.run("overrides.replaceSync('')")
    return data


def freeze(tab, moment_ms):
    """Ends each entrance, and stops whatever goes on moving at this moment."""
    tab.run(f"""{{
        window.overrides = new CSSStyleSheet()
        const still = new CSSStyleSheet()
        still.replaceSync("* {{ transition: none !important }}")
        document.adoptedStyleSheets.push(still, overrides)
        for (const animation of document.getAnimations()) {{
            if (animation.effect.getTiming().iterations < Infinity) {{ animation.finish(); continue }}
            animation.pause()
            animation.currentTime = {moment_ms}
        }}
    }}""")


def marks_of(tab, shown, part, paint="fill"):
    hidden = picture(tab, f"{part} {{ visibility: hidden !important }}")
    alone = picture(tab, f"""
        * {{ visibility: hidden !important; opacity: 1 !important; forced-color-adjust: none !important }}
        {part} {{ visibility: visible !important; {paint}: white !important }}
    """)
    return tab.run(f"({COMPARE})({json.dumps(part)}, {json.dumps([shown, hidden, alone])})")


def legible_text(tab, shown, part, least_ink):
    """What the elements say, with a ? for each that's too faint, too small or out of sight."""
    marks = marks_of(tab, shown, part)
    return "".join(it["text"] if it["is_clear"] and it["ink"] >= least_ink else "?" for it in marks)


def look(tab):
    shown = picture(tab)
    units = marks_of(tab, shown, ".meter i", paint="background")
    return {
        "word": legible_text(tab, shown, ".singer .letter", least_ink=60),
        "breaths": [sum(it["is_clear"] for it in units[at:at + 3]) for at in range(0, 12, 3)],
        "echoes": legible_text(tab, shown, ".echo text:not(.turns)", least_ink=15),
        "counts": legible_text(tab, shown, ".echo .turns", least_ink=3),
    }


def open_song(tab, last_word):
    open_own_song(tab, 0, NIGHT[:NIGHT.index(last_word) + 4])
    tab.press("Escape")
    tab.wait_until("document.querySelector('.keyboard') && !document.querySelector('.herald')")


# The first is at Vespers, and the second at Dawn, when the dome is brightest.
SIGHTS = [
    {"word": "LORE", "breaths": [1, 2, 3, 1], "echoes": "GINS", "counts": "1231"},
    {"word": "HOME", "breaths": [1, 2, 3, 3], "echoes": "ABCFGIKNPRSTUVWY", "counts": "7613721685853424"},
]

with blank_tab() as tab:
    tab.visit()
    for sight in SIGHTS:
        open_song(tab, sight["word"])

        # The echoes drift for seven seconds, and each size is seen at another moment of that.
        for width, height, moment_ms in [(320, 568, 0), (844, 390, 2300), (1280, 800, 4700)]:
            tab.resize(width, height, pixel_ratio=2)
            freeze(tab, moment_ms)
            seen = look(tab)
            expect(seen == sight, f"a window of {width} by {height} shows {sight}", seen)

    # A high-contrast theme replaces the page's colors, but not those of the drawing behind it.
    for scheme in ["light", "dark"]:
        theme = {"forced-colors": "active", "prefers-color-scheme": scheme}
        tab.call("Emulation.setEmulatedMedia", features=[{"name": k, "value": v} for k, v in theme.items()])
        open_song(tab, "LORE")
        freeze(tab, 0)
        seen = look(tab)
        expect(seen == SIGHTS[0], f"a {scheme} high-contrast theme shows {SIGHTS[0]}", seen)
        for part in ["header button svg > *", ".key", ".bar .word span"]:
            marks = marks_of(tab, picture(tab), part, paint="color")
            unclear = [at for at, mark in enumerate(marks) if not mark["is_clear"]]
            expect(marks and not unclear, f"a {scheme} high-contrast theme shows every {part}", unclear)
