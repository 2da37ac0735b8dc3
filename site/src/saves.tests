import test_tabs { BrowserTab, css, open_tab }
import ./helpers {
  FakeSpeaker, enter_words, found_and_best, open_anthem, open_game, pick_anthem, pick_free_song,
  shown_records, shown_result, shown_word, type_letters, written_song,
}
import ./music/speaker { Speaker }

with test_tabs, Speaker = FakeSpeaker {}

const not_saved = "Your changes couldn't be saved on this device."

// Sings these words while the storage is full, and then frees it.
fn sing_unsaved(tab: BrowserTab, words: Str) {
  tab.set_storage_full(true)
  enter_words(tab, words)
  expect tab.is_visible(not_saved)
  tab.set_storage_full(false)
}

test "after a failed save, a tab leaves another anthem and its record as they were saved" {
  first = open_anthem(2)
  first.click("Mute")
  enter_words(first, "RING")
  sing_unsaved(first, "RANG")
  second = open_anthem(1)
  enter_words(second, "SAIL-SAFE-WAVE-CAME-HOME")
  enter_words(first, "BANK")
  expect not first.is_visible(not_saved)
  for tab in [first, second] { tab.reload() }
  expect written_song(first) == "SING-RING-RANG-BANK"
  expect shown_word(second) == "HOME" and shown_result(second) == "Finished in 5 turns, at par."
  expect shown_records(second) == "1:5"
}

test "unsaved turns give way to the same song as another tab has saved it since" {
  first = open_game()
  first.click("Mute")
  enter_words(first, "LINE")
  sing_unsaved(first, "LONE")
  has_second = each(true, false)
  if has_second {
    second = open_tab("/")
    expect shown_word(second) == "LINE"
    enter_words(second, "LONE-LORE-LARK-DARK")
  }

  enter_words(first, "LORE")
  sung = if has_second { "SING-LINE-LONE-LORE-LARK-DARK" } else { "SING-LINE-LONE-LORE" }
  expect written_song(first) == sung
  first.reload()
  expect written_song(first) == sung
}

test "a tab with unsaved turns that slept through a save shows that, and sings nothing" {
  is_anthem = each(true, false)
  tab = if is_anthem { open_anthem(2) } else { open_game() }
  enter_words(tab, "LINE")
  sing_unsaved(tab, "LONE")
  (key, text) = if is_anthem {
    ("dome.anthems", `{"pages":{"sing":{"words":"SING-LINE-LANE"}}}`)
  } else {
    ("dome.game", `{"words":"SING-LINE-LANE"}`)
  }

  tab.store(:local, key, text, is_heard: false)

  // This could follow either LONE or LANE.
  enter_words(tab, "LORE")
  expect written_song(tab) == "SING-LINE-LANE" and shown_word(tab) == "LANE"
  expect tab.stored(:local, key) == text
}

test "a best score that couldn't be saved doesn't replace a better one" {
  tab = open_game()
  sing_unsaved(tab, "SONG")
  tab.store(:local, "dome.best", "9", is_heard: each(true, false))
  enter_words(tab, "LONE")
  expect tab.stored(:local, "dome.best") == "9" and found_and_best(tab) == ["2", "9"]
}
