"""Measures the built game's layout, for the scripts whose names begin with layout_."""
import pathlib
import re

from chromium import blank_tab, expect
from game import open_own_song
from songs import FINISHED_NIGHT, NIGHT

# A finished anthem has the most to show. Here it's at a link, the longest advice, the welcome and an ending.
CROWDED = [
    f"?anthem=2&hints=1&song={FINISHED_NIGHT}", (2, f"{FINISHED_NIGHT}-BOIL-SAIL-SEAL-SLAW-GNAW"),
    (2, FINISHED_NIGHT, False), (2, f"{FINISHED_NIGHT}-BLOB-BLAB-SLAB-GLIB"),
]

# These have a full dome under the hour's banner, and the longest ending.
FULL = [(2, NIGHT), (0, NIGHT), (2, NIGHT, False), f"?anthem=2&song={NIGHT}", f"?song={NIGHT}", (2, "SING-RING-KING-WING")]

# Time stands still for whatever would go away by itself, and nothing can be saved.
STANDSTILL = """{
  const later = setTimeout
  window.setTimeout = (step, ms, ...rest) => ms > 3000 ? 0 : later(step, ms, ...rest)
  Storage.prototype.setItem = () => { throw new DOMException("Full", "QuotaExceededError") }
}"""

# Lists what's wrong with the page as it's laid out.
FAULTS = """() => {
  for (const it of document.getAnimations()) it.effect.getTiming().iterations < Infinity ? it.finish() : it.pause()
  const faults = [], all = selector => [...document.querySelectorAll(selector)]
  const box = it => it.getBoundingClientRect(), name = it => it.ariaLabel ?? it.textContent
  const overlap = (a, b) => a.left < b.right - 0.5 && b.left < a.right - 0.5 && a.top < b.bottom - 0.5 && b.top < a.bottom - 0.5
  const notices = all("[role=alert], #notices p, .toast, .herald, .result").filter(it => it.checkVisibility())

  scrollTo(0, 0)
  for (const part of [...all(".echo text, .singer, .advice, .panel button, .tools button, .goal, section dd, .take-back"), ...notices]) {
    const { left, top, right, bottom, width, height } = box(part)
    if (!width || left < 0 || top < 0 || right > document.documentElement.clientWidth || bottom > innerHeight) faults.push(`${name(part)} is out of view`)
    for (const notice of notices) {
      if (notice != part && overlap(box(notice), box(part))) faults.push(`${name(notice)} covers ${name(part)}`)
    }
    if (!part.matches("button")) continue
    if (width < 24 || height < 32) faults.push(`${name(part)} is too small to tap`)
    if (!part.contains(document.elementFromPoint(left + width / 2, top + height / 2))) faults.push(`${name(part)} can't be tapped`)
  }

  // The written song is left out, since it scrolls under its own heading.
  const lines = [], walker = document.createTreeWalker(document.body, NodeFilter.SHOW_TEXT)
  while (walker.nextNode()) {
    const text = walker.currentNode, parent = text.parentElement, range = new Range()
    if (!text.data.trim() || !parent.checkVisibility() || parent.closest("#bars")) continue
    const size = parseFloat(getComputedStyle(parent).fontSize) * (parent.getScreenCTM?.().a ?? 1)
    if (size < 10) faults.push(`${text.data} is too small to read, at ${size.toFixed(1)}`)
    range.selectNode(text)
    for (const { left, top, right, bottom, height } of range.getClientRects()) {
      const notice = notices.find(it => !it.contains(text) && overlap(box(it), { left, top, right, bottom }))
      if (notice) faults.push(`${text.data} touches ${name(notice)}`)

      // A line's box is taller than its ink.
      const line = { text, left, right, top: top + height / 8, bottom: bottom - height / 8 }
      for (const other of lines) {
        if (other.text != text && overlap(line, other)) faults.push(`${text.data} runs into ${other.text.data}`)
      }
      lines.push(line)
    }
  }

  // A toast stays where it is as the page is scrolled.
  for (let y = 0; y < document.documentElement.scrollHeight; y += 10) {
    scrollTo(0, y)
    const covers = notices.map(box)
    if (all(".key").map(box).some(key => covers.some(it => overlap(it, key)))) return [...faults, `a key is covered at ${scrollY}`]
  }
  return faults
}"""


def thresholds(side):
    """The least width or height that's promised, and each at which a style sheet changes the layout."""
    site = pathlib.Path(__file__).parent.parent / "site"
    styles = "".join(it.read_text() for it in [site / "style.css", *site.glob("src/**/*.css")])
    conditions = " ".join(re.findall(rf"\([^()]*\b{side} [<>][^()]*\)", styles))
    return sorted({320, 568, *(round(16 * float(it)) for it in re.findall(r"([\d.]+)rem", conditions))})


def windows(widths, heights):
    """Those of these sizes that are promised, with the two nearest to square for each side."""
    sizes = {(width, height) for width in widths for height in heights}
    sizes |= {(side + more, side) for side in heights for more in [0, 1]}
    return sorted(it for it in sizes if min(it) >= 320 and max(it) >= 568)


def open_scene(tab, anthem, song, is_singing=True):
    """An attempt has the mark of hints, which makes its result longer."""
    open_own_song(tab, anthem, song, is_hinted=True)
    if is_singing:
        tab.press("Escape")
        tab.wait_until("!document.body.innerText.includes('Go on singing')")


def check_fit(scenes, sizes, has_touch):
    """Each scene is a link, or the arguments of open_scene. With a mouse, a scrollbar takes room too."""
    with blank_tab(has_scrollbars=not has_touch) as tab:
        tab.run_before_each_page(STANDSTILL)
        tab.call("Emulation.setTouchEmulationEnabled", enabled=has_touch)
        tab.visit()
        for scene in scenes:
            tab.visit(scene) if isinstance(scene, str) else open_scene(tab, *scene)
            for width, height in sizes:
                tab.resize(width, height)
                faults = tab.run(f"({FAULTS})()")
                window = f"a window of {width} by {height} with {'touch' if has_touch else 'a mouse'}"
                expect(not faults, f"{window} has room for everything in {scene}", faults)
