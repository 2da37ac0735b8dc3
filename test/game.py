"""Ways to set up, play and read the built game, for the scripts in this folder."""
import json

# An expression for the written song, as in "SING-SONG-LONE".
WRITTEN = "[...document.querySelectorAll('.bar .word')].map(it => it.textContent).join('-')"


def open_own_song(tab, anthem, song, is_hinted=False):
    """Stores this song as the player's own, and loads the page at it. Anthem 0 is the free song."""
    book = {"pages": {song[:4].lower(): {"words": song, "hinted": ["WITH"] if is_hinted else []}}}
    key, saved = ("dome.anthems", book) if anthem else ("dome.game", {"words": song})

    # These don't go through setItem, which a script may have made to fail.
    tab.run(f"localStorage['{key}'] = {json.dumps(json.dumps(saved))}; sessionStorage['dome.anthem'] = {anthem}")
    tab.visit()


def sing(tab, word):
    tab.press(*word.lower(), "Enter")
    tab.wait_until(f"{WRITTEN}.endsWith('{word}')")
