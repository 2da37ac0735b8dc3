import test_tabs { css, open_tab }
import ../helpers {
  FakeSpeaker, enter_words, found_and_best, heard_words, open_anthem, open_game, pick_anthem,
  pick_free_song, shown_breaths, shown_goals, shown_word, start_again, type_letters,
}
import ../music/speaker { Speaker }
import ../stored { best_score_key }

with test_tabs, Speaker = FakeSpeaker {}

test "the book shows each anthem's words, par and record" {
  tab = open_tab("/")
  tab.click("Anthems")
  expect tab.texts(css("tbody button span")) == [
    "SHIP: SAIL, WAVE, HOME", "SING: WITH, YOUR, SOUL", "SEED: RAIN, ROOT, TREE",
    "WOOL: SPIN, YARN, COAT", "MEET: KISS, VOWS, RING", "TIME: WILL, TELL, TRUE",
    "WOOD: FIRE, GLOW, SOOT", "LOST: PATH, LAMP, HOME", "LARK: WREN, DOVE, SWAN",
    "HEAR: THIS, LAST, NOTE", "DUSK: MOON, STAR, DAWN", "LEAD: IRON, ZINC, GOLD",
  ]
  expect tab.texts(css("tbody small")).join(" ") == "1 2 3 4 5 6 7 8 9 10 11 12"
  expect tab.texts(css("tbody td:nth-child(2)")).join(" ") == "5 6 6 6 7 7 8 8 8 9 9 11"
  expect tab.texts(css("tbody td:last-child")) == List.filled(12, "–")
}

test "each song keeps its own place, and moving among them loses only a draft" {
  tab = open_game()
  enter_words(tab, "SONG-LONE")
  pick_anthem(tab, 1)
  enter_words(tab, "SAIL-SAFE")
  expect not tab.is_visible("Found") and not tab.is_visible("Best")
  type_letters(tab, "W")
  pick_anthem(tab, 2)
  expect shown_word(tab) == "SING"
  expect shown_goals(tab) == "Next WITH, Then YOUR, Then SOUL, Turns 0, Par 6"
  pick_free_song(tab)
  expect shown_word(tab) == "LONE" and shown_breaths(tab) == [3, 2, 1, 3]
  expect found_and_best(tab) == ["2", "2"] and tab.is_visible("Found") and shown_goals(tab) == ""
  pick_anthem(tab, 1)
  expect shown_word(tab) == "SAFE"
  expect shown_goals(tab) == "Sung SAIL, Next WAVE, Then HOME, Turns 2, Par 5"
  expect heard_words() == "SING-SONG-LONE-SHIP-SAIL-SAFE-SING-LONE-SAFE"
}

test "an anthem never changes Found or Best" {
  tab = open_anthem(2)
  enter_words(tab, "SONG-LONE-LORE")
  start_again(tab)
  expect shown_word(tab) == "SING" and tab.stored(:local, best_score_key) is none
  pick_free_song(tab)
  expect found_and_best(tab) == ["0", "0"]
}

test "a new free song leaves the anthems alone" {
  tab = open_anthem(1)
  enter_words(tab, "SAIL")
  pick_free_song(tab)
  tab.click("New song")
  pick_anthem(tab, 1)
  expect shown_word(tab) == "SAIL"
}
