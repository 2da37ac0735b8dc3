#!/usr/bin/env python3
"""Measures the built game's most crowded moments, to check that all of it can be read and tapped."""
import json
import sys

sys.dont_write_bytecode = True
from chromium import blank_tab, expect
from songs import DEAD_END, FINISHED_NIGHT, NIGHT

# The first three are the phones that the owner named. All but the last two have touch screens.
SIZES = [(320, 568), (390, 760), (844, 390), (360, 640), (667, 375), (768, 1024), (1060, 600), (1280, 800)]

# Each is a song, a turn and whether it's in the second anthem. They give the longest advice, the
# longest banner for an hour, a full dome with a score of two digits, and the longest result.
SCENES = [
    (DEAD_END[:-5], "iffy", False), (NIGHT[:39], "most", False), (NIGHT[:-5], "home", False),
    (DEAD_END[:-5], "iffy", True), (FINISHED_NIGHT[:-5], FINISHED_NIGHT[-4:].lower(), True),
]

# These give a full dome, the longest banner under an anthem's goals, and the longest result.
LINKS = [f"?song={NIGHT}", f"?anthem=2&song={NIGHT[:44]}", f"?anthem=2&hints=1&song={FINISHED_NIGHT}"]

# Time stands still for whatever would go away by itself, and nothing can be saved.
STANDSTILL = """{
  const later = setTimeout
  window.setTimeout = (step, ms, ...rest) => ms > 3000 ? 0 : later(step, ms, ...rest)
  window.store = Storage.prototype.setItem
  Storage.prototype.setItem = () => { throw new DOMException("Full", "QuotaExceededError") }
}"""

# Lists what's wrong with the page as it's laid out.
FAULTS = """() => {
  for (const it of document.getAnimations()) it.effect.getTiming().iterations < Infinity ? it.finish() : it.pause()
  const faults = [], all = selector => [...document.querySelectorAll(selector)]
  const box = it => it.getBoundingClientRect(), name = it => it.ariaLabel ?? it.textContent
  const overlap = (a, b) => a.left < b.right - 0.5 && b.left < a.right - 0.5 && a.top < b.bottom - 0.5 && b.top < a.bottom - 0.5
  const notices = all("[role=alert], #notices p, .toast, .herald, .result").filter(it => it.checkVisibility())

  scrollTo(0, 0)
  for (const part of [...all(".echo text, .singer, .advice, .panel button, .tools button, .goal, section dd, .take-back"), ...notices]) {
    const { left, top, right, bottom, width, height } = box(part)
    if (!width || left < 0 || top < 0 || right > innerWidth || bottom > innerHeight) faults.push(`${name(part)} is out of view`)
    for (const notice of notices) {
      if (notice != part && overlap(box(notice), box(part))) faults.push(`${name(notice)} covers ${name(part)}`)
    }
    if (!part.matches("button")) continue
    if (width < 24 || height < 32) faults.push(`${name(part)} is too small to tap`)
    if (!part.contains(document.elementFromPoint(left + width / 2, top + height / 2))) faults.push(`${name(part)} can't be tapped`)
  }

  // The written song is left out, since it scrolls under its own heading.
  const lines = [], walker = document.createTreeWalker(document.body, NodeFilter.SHOW_TEXT)
  while (walker.nextNode()) {
    const text = walker.currentNode, parent = text.parentElement, range = new Range()
    if (!text.data.trim() || !parent.checkVisibility() || parent.closest("#bars")) continue
    const size = parseFloat(getComputedStyle(parent).fontSize) * (parent.getScreenCTM?.().a ?? 1)
    if (size < 10) faults.push(`${text.data} is too small to read, at ${size.toFixed(1)}`)
    range.selectNode(text)
    for (const { left, top, right, bottom, height } of range.getClientRects()) {
      const notice = notices.find(it => !it.contains(text) && overlap(box(it), { left, top, right, bottom }))
      if (notice) faults.push(`${text.data} touches ${name(notice)}`)

      // A line's box is taller than its ink.
      const line = { text, left, right, top: top + height / 8, bottom: bottom - height / 8 }
      for (const other of lines) {
        if (other.text != text && overlap(line, other)) faults.push(`${text.data} runs into ${other.text.data}`)
      }
      lines.push(line)
    }
  }

  // A toast stays where it is as the page is scrolled.
  for (let y = 0; y < document.documentElement.scrollHeight; y += 10) {
    scrollTo(0, y)
    const covers = notices.map(box)
    if (all(".key").map(box).some(key => covers.some(it => overlap(it, key)))) return [...faults, `a key is covered at ${scrollY}`]
  }
  return faults
}"""


def check(tab, when):
    for width, height in SIZES:
        tab.resize(width, height)
        tab.call("Emulation.setTouchEmulationEnabled", enabled=width < 1000)
        faults = tab.run(f"({FAULTS})()")
        expect(not faults, f"a window of {width} by {height} has room for everything {when}", faults)


def add_toast(tab):
    count = tab.run("document.querySelectorAll('.toast').length")
    tab.run("document.querySelector('[aria-label^=Copy]').click()")
    tab.wait_until(f"document.querySelectorAll('.toast').length != {count}")


with blank_tab() as tab:
    tab.run_before_each_page(STANDSTILL)
    tab.visit()
    for song, word, is_anthem in SCENES:
        book = {"pages": {"sing": {"words": song, "hinted": ["WITH"]}}}
        key, saved = ("dome.anthems", book) if is_anthem else ("dome.game", {"words": song})
        tab.run(f"store.call(localStorage, '{key}', {json.dumps(json.dumps(saved))})")
        tab.run(f"store.call(sessionStorage, 'dome.anthem', '{2 if is_anthem else 0}')")
        tab.visit()
        tab.press("Escape")
        tab.wait_until("document.querySelector('.keyboard')")
        tab.wait_for_text("Take back" if is_anthem else "FOUND")
        check(tab, f"before {word}")

        add_toast(tab)
        check(tab, f"with a toast before {word}")
        add_toast(tab)
        add_toast(tab)
        check(tab, f"with three toasts before {word}")

        tab.press(*word, "Enter")
        tab.wait_for_text("Your changes couldn't be saved")
        check(tab, f"with three toasts after {word} isn't saved")
        tab.run("document.querySelectorAll('.toast-dismiss').forEach(it => it.click())")
        tab.wait_until("!document.querySelector('.toast')")
        check(tab, f"after {word} isn't saved")

        # A notice mustn't go back to the foot of the window once a dialog has been over it.
        tab.click("How to play")
        tab.wait_for_text("Back to the choir")
        tab.click("Back to the choir")
        tab.wait_until("!document.querySelector('dialog')")
        check(tab, f"after {word} and a dialog")

    for link in LINKS:
        tab.visit(link)
        tab.wait_for_text("Sing on from here")
        check(tab, f"at {link}")
        for count in [1, 2]:
            add_toast(tab)
            check(tab, f"with {count} toasts at {link}")
