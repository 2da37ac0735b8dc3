import test_tabs { css, open_tab }
import ../helpers {
  FakeSpeaker, enter_words, found_and_best, go_to, heard_words, not_saved, open_anthem, open_game,
  pick_anthem, pick_free_song, set_aside, shown_breaths, shown_goals, shown_records, shown_word,
  start_again, type_letters,
}
import ../music/speaker { Speaker }
import ../stored { Stored, best_score_key, store_attempts }

with test_tabs, Speaker = FakeSpeaker {}

test "the book shows each anthem's words, par and record" {
  tab = open_tab("/")
  tab.click("Anthems")
  expect tab.texts(css("tbody button span")) == [
    "SHIP: SAIL, WAVE, HOME", "SING: WITH, YOUR, SOUL", "SEED: RAIN, ROOT, TREE",
    "WOOL: SPIN, YARN, COAT", "MEET: KISS, VOWS, RING", "TIME: WILL, TELL, TRUE",
    "WOOD: FIRE, GLOW, SOOT", "LOST: PATH, LAMP, HOME", "LARK: WREN, DOVE, SWAN",
    "HEAR: THIS, LAST, NOTE", "DUSK: MOON, STAR, DAWN", "LEAD: IRON, ZINC, GOLD",
  ]
  expect tab.texts(css("tbody small")).join(" ") == "1 2 3 4 5 6 7 8 9 10 11 12"
  expect tab.texts(css("tbody td:nth-child(2)")).join(" ") == "5 6 6 6 7 7 8 8 8 9 9 11"
  expect tab.texts(css("tbody td:last-child")) == List.filled(12, "–")
}

test "each song keeps its own place, and moving among them loses only a draft" {
  tab = open_game()
  enter_words(tab, "SONG-LONE")
  pick_anthem(tab, 1)
  enter_words(tab, "SAIL-SAFE")
  expect not tab.is_visible("Found") and not tab.is_visible("Best")
  type_letters(tab, "W")
  pick_anthem(tab, 2)
  expect shown_word(tab) == "SING"
  expect shown_goals(tab) == "Next WITH, Then YOUR, Then SOUL, Turns 0, Par 6"
  pick_free_song(tab)
  expect shown_word(tab) == "LONE" and shown_breaths(tab) == [3, 2, 1, 3]
  expect found_and_best(tab) == ["2", "2"] and tab.is_visible("Found") and shown_goals(tab) == ""
  pick_anthem(tab, 1)
  expect shown_word(tab) == "SAFE"
  expect shown_goals(tab) == "Sung SAIL, Next WAVE, Then HOME, Turns 2, Par 5"
  expect heard_words() == "SING-SONG-LONE-SHIP-SAIL-SAFE-SING-LONE-SAFE"
}

test "an anthem never changes Found or Best" {
  tab = open_anthem(2)
  enter_words(tab, "SONG-LONE-LORE")
  start_again(tab)
  expect shown_word(tab) == "SING" and tab.stored(:local, best_score_key) is none
  pick_free_song(tab)
  expect found_and_best(tab) == ["0", "0"]
}

test "a new free song leaves the anthems alone" {
  tab = open_anthem(1)
  enter_words(tab, "SAIL")
  pick_free_song(tab)
  tab.click("New song")
  pick_anthem(tab, 1)
  expect shown_word(tab) == "SAIL"
}

test "a reload returns to this tab's song, and a new tab opens the last that was opened" {
  (first, second) = (open_game(), open_game())
  first.click("Mute")
  pick_anthem(second, 1)
  enter_words(second, "SAIL")
  expect shown_word(first) == "SING" and shown_word(open_tab("/")) == "SAIL"
  first.reload()
  second.reload()
  expect shown_word(first) == "SING" and shown_word(second) == "SAIL"
  expect second.is_visible("Anthem 1: sing the goals in order")
}

test "a new tab opens the song that was last chosen, even in a tab that was already in it" {
  (first, second) = (open_game(), open_game())
  pick_anthem(first, 1)
  pick_free_song(second)
  expect shown_word(open_tab("/")) == "SING"
}

type Visit = pick(Int) | follow_link | reload

// The openings of the free song and the first anthem.
const openings: List<Text> = ["SING", "SHIP"]

test "wherever two tabs are, each reloads into its own song, and a new tab opens the last chosen" {
  set_time_limit(2m)
  tabs = [open_tab("/"), open_tab("/")]
  tabs[0].click("Mute")
  var shown = [0, 0], chosen = 0
  last: Visit = each(:pick(0), :pick(1), :follow_link, :reload)
  for (who, visit) in [(0, Visit.pick(each(0, 1))), (1, Visit.pick(each(0, 1))), (0, last)] {
    tab = tabs[who]
    match visit {
      :pick(number) => {
        go_to(tab, number)
        chosen = number
      }
      :follow_link => {
        tab.visit("/?anthem=1&song=SHIP")
        tab.click("Try this anthem")
        chosen = 1
      }
      :reload => tab.reload()
    }

    if visit is not :reload { shown[who] = chosen }
  }

  expect shown_word(open_tab("/")) == openings[chosen]
  for who, tab in tabs {
    tab.reload()
    expect shown_word(tab) == openings[shown[who]]
  }
}

test "another tab's turn clears a draft only in the same song" {
  (tab, other) = (open_anthem(1), open_game())
  enter_words(tab, "SKIP")
  tab.click("Mute")
  if each(true, false) { tab.reload() }
  type_letters(tab, "SL")
  pick_free_song(other)
  enter_words(other, "SONG")
  pick_anthem(other, 2)
  enter_words(other, "SONG")
  expect shown_word(tab) == "SLIP"
  pick_anthem(other, 1)
  enter_words(other, "SAIL")
  expect shown_word(tab) == "SAIL"
}

test "with storage full, every attempt lasts as long as the page does" {
  tab = open_anthem(1)
  enter_words(tab, "SAIL")
  tab.set_storage_full(true)
  enter_words(tab, "SAFE-WAVE-CAME-HOME")
  pick_anthem(tab, 2)
  enter_words(tab, "SONG")
  pick_anthem(tab, 1)
  expect shown_word(tab) == "HOME" and shown_records(tab) == "1:5"
  expect tab.is_visible(not_saved)
}

test "an attempt that can't be read starts again, and the player is told" {
  tab = open_tab("/")
  store_attempts(tab, [Stored { words: "SHIP-SHIX", hinted: ["SAIL"], record: 7 }])
  expect not tab.is_visible(set_aside)
  pick_anthem(tab, 1)
  expect tab.is_visible(set_aside) and shown_word(tab) == "SHIP" and shown_records(tab) == "1:7"
  enter_words(tab, "SAIL-SAFE-WAVE-CAME-HOME")
  expect shown_records(tab) == "1:5"
}
