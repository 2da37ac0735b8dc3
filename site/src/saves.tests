import test_tabs { css, open_blank_tab, open_tab }
import ./helpers {
  FakeSpeaker, enter_words, found_and_best, heard_words, lone_link, open_game, pick_anthem,
  set_aside, shown_breaths, shown_echoes, shown_records, shown_result, shown_word, sing_on,
  take_up_link, written_song,
}
import ./music/speaker { Speaker }
import ./stored {
  Stored, anthems_key, best_score_key, free_song_key, store_attempts, store_free_song, unread_key,
}

with test_tabs, Speaker = FakeSpeaker {}

test "a reload keeps the song, and the choice to mute it" {
  tab = open_game()
  tab.click("Mute")
  enter_words(tab, "SONG-LONE")
  tab.reload()
  tab.click("Go on singing")
  expect shown_word(tab) == "LONE" and shown_breaths(tab) == [3, 2, 1, 3]
  expect shown_echoes(tab) == "G3 I2 S3" and heard_words() == "SING"
  tab.click("Mute")
  expect heard_words() == "SING-LONE"
}

// This test and the next have the very text that earlier versions of the page stored.
test "a stored free song opens with the words that earn no point, even one that's yet to be sung" {
  tab = open_blank_tab()
  saved = `{"words":"SING-SONG-LONE-LORE","hinted":["SING","SONG","LONE","DARK"]}`
  tab.store(:local, free_song_key, saved)
  tab.store(:local, best_score_key, "2")
  tab.visit("/")
  expect shown_word(tab) == "LORE" and found_and_best(tab) == ["1", "2"]
  for (word, score) in [("LARK", "2"), ("DARK", "2"), ("DUSK", "3")] {
    enter_words(tab, word)
    expect shown_word(tab) == word and found_and_best(tab) == [score, score]
  }
}

test "stored attempts open with their records, and their marks of hints and of a link" {
  ship = `{"words":"SHIP-SAIL-SAFE-WAVE-CAME","hinted":[],"record":7,"is_borrowed":true}`
  sing = `{"words":"SING-WING-WITH-BOTH-BOAR-YOUR","hinted":["WING"]}`
  tab = open_blank_tab()
  tab.store(:local, "dome.anthem", "1")
  tab.store(:local, anthems_key, `{"pages":{"ship":` + ship + `,"sing":` + sing + "}}")
  tab.visit("/")
  expect shown_word(tab) == "CAME"
  enter_words(tab, "HOME")
  expect shown_result(tab) == "Finished in 5 turns, at par." and shown_records(tab) == "1:7"
  pick_anthem(tab, 2)
  enter_words(tab, "SOUL")
  expect shown_result(tab) == "Finished in 6 turns, at par. With hints."
  expect shown_records(tab) == "1:7"
}

test "a link's song is stored in the form that earlier versions of the page read" {
  tab = take_up_link(lone_link)
  expect tab.stored(:local, free_song_key)
    == `{"words":"SING-SONG-LONE","hinted":["SING","SONG","LONE"]}`
  take_up_link("/?anthem=1&hints=1&song=SHIP-SKIP").click("Hint")
  page = `{"words":"SHIP-SKIP","hinted":["SHIP","SKIP","SAIL"],"is_borrowed":true}`
  expect tab.stored(:local, anthems_key) == `{"pages":{"ship":` + page + "}}"
}

test "a saved song that breaks the rules is set aside" {
  tab = open_tab("/")
  store_free_song(tab, "SING-SONG-SING")
  if each(false, true) { tab.store(:local, free_song_key, "nonsense") }
  tab.reload()
  enter_words(tab, "RING")
  expect shown_breaths(tab) == [3, 2, 2, 2]
}

test "a song with a word that's no longer listed isn't lost in silence" {
  tab = open_tab("/")
  text = store_free_song(tab, "SING-SONG-LONX-LONE", hinted: ["RING"])
  tab.reload()
  expect tab.is_visible(set_aside)
  enter_words(tab, "RING")
  expect tab.stored(:local, unread_key) == text and found_and_best(tab) == ["1", "1"]
}

// Some of these edits leave a fair song. The rest break its form, or one of the rules.
test "any saved song is shown whole, or else the player is told and a copy is kept" {
  set_time_limit(2m)
  var sung = concat(["SING-LINE-LONE"])
  sung[each(0..sung.size)] = each('A', 'S')
  spelled = sung.utf8_lossy()
  tab = open_tab("/")
  text = store_free_song(tab, spelled, hinted: [])
  tab.reload()
  is_whole = written_song(tab) == spelled
  expect tab.is_visible(set_aside) == not is_whole

  // A hint saves the game.
  tab.press("?")
  expect is_whole or tab.stored(:local, unread_key) == text
}

test "a link replaces a free song that can't be read without a question, and a copy is kept" {
  tab = open_blank_tab()
  text = store_free_song(tab, "SING-RING-QQQQ", hinted: [])
  tab.visit("/?song=sing-song-lone")
  tab.click(sing_on)
  expect tab.count(css("dialog")) == 0 and written_song(tab) == "SING-SONG-LONE"
  expect found_and_best(tab)[0] == "0" and tab.stored(:local, unread_key) == text
}

test "an attempt that can't be read starts again, and the player is told" {
  tab = open_tab("/")
  store_attempts(tab, [Stored { words: "SHIP-SHIX", hinted: ["SAIL"], record: 7 }])
  expect not tab.is_visible(set_aside)
  pick_anthem(tab, 1)
  expect tab.is_visible(set_aside) and shown_word(tab) == "SHIP" and shown_records(tab) == "1:7"
  enter_words(tab, "SAIL-SAFE-WAVE-CAME-HOME")
  expect shown_records(tab) == "1:5"
}
