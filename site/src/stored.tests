// Puts songs in the browser's storage, as another tab or an earlier visit would have. The stored
// form is spelled out here, and not taken from the page, so that a change to it fails the tests.
import json { Json }
import test_tabs { BrowserTab }

pub const free_song_key = "dome.game"
pub const anthems_key = "dome.anthems"
pub const best_score_key = "dome.best"

// Where the page keeps a copy of a free song that it couldn't read.
pub const unread_key = "dome.game.unread"

// A field that's none is left out. Only an attempt at an anthem has a record.
pub data Stored { words: Text, hinted: List<Text>? = none, record: Int? = none }
Stored is Json

// Each of these returns the text that it stored. A frozen tab doesn't hear of another's save.
pub fn store_free_song(
  tab: BrowserTab,
  words: Str,
  hinted: List<Text>? = none,
  is_heard: Bool = true,
) -> ignorable Text {
  text = json.encode(Stored { words, hinted })
  tab.store(:local, free_song_key, text, is_heard: is_heard)
  text
}

// An anthem is stored under its opening word, in lower case.
pub fn store_attempts(
  tab: BrowserTab,
  attempts: [Stored],
  is_heard: Bool = true,
) -> ignorable Text {
  pages = Map.of(attempts, attempt => (attempt.words[..4].lower_ascii(), copy attempt))
  text = `{"pages":` + json.encode(pages) + "}"
  tab.store(:local, anthems_key, text, is_heard: is_heard)
  text
}
