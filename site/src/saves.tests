import test_tabs { open_tab }
import ./helpers {
  FakeSpeaker, enter_words, found_and_best, heard_words, open_game, pick_anthem, set_aside,
  shown_breaths, shown_echoes, shown_records, shown_word, written_song,
}
import ./music/speaker { Speaker }
import ./stored { Stored, free_song_key, store_attempts, store_free_song, unread_key }

with test_tabs, Speaker = FakeSpeaker {}

test "a reload keeps the song, and the choice to mute it" {
  tab = open_game()
  tab.click("Mute")
  enter_words(tab, "SONG-LONE")
  tab.reload()
  tab.click("Go on singing")
  expect shown_word(tab) == "LONE" and shown_breaths(tab) == [3, 2, 1, 3]
  expect shown_echoes(tab) == "G3 I2 S3" and heard_words() == "SING"
  tab.click("Mute")
  expect heard_words() == "SING-LONE"
}

test "a saved song that breaks the rules is set aside" {
  tab = open_tab("/")
  store_free_song(tab, "SING-SONG-SING")
  if each(false, true) { tab.store(:local, free_song_key, "nonsense") }
  tab.reload()
  enter_words(tab, "RING")
  expect shown_breaths(tab) == [3, 2, 2, 2]
}

test "a song with a word that's no longer listed isn't lost in silence" {
  tab = open_tab("/")
  text = store_free_song(tab, "SING-SONG-LONX-LONE", hinted: ["RING"])
  tab.reload()
  expect tab.is_visible(set_aside)
  enter_words(tab, "RING")
  expect tab.stored(:local, unread_key) == text and found_and_best(tab) == ["1", "1"]
}

// Some of these edits leave a fair song. The rest break its form, or one of the rules.
test "any saved song is shown whole, or else the player is told and a copy is kept" {
  set_time_limit(2m)
  var sung = concat(["SING-LINE-LONE"])
  sung[each(0..sung.size)] = each('A', 'S')
  spelled = sung.utf8_lossy()
  tab = open_tab("/")
  text = store_free_song(tab, spelled, hinted: [])
  tab.reload()
  is_whole = written_song(tab) == spelled
  expect tab.is_visible(set_aside) == not is_whole

  // A hint saves the game.
  tab.press("?")
  expect is_whole or tab.stored(:local, unread_key) == text
}

test "an attempt that can't be read starts again, and the player is told" {
  tab = open_tab("/")
  store_attempts(tab, [Stored { words: "SHIP-SHIX", hinted: ["SAIL"], record: 7 }])
  expect not tab.is_visible(set_aside)
  pick_anthem(tab, 1)
  expect tab.is_visible(set_aside) and shown_word(tab) == "SHIP" and shown_records(tab) == "1:7"
  enter_words(tab, "SAIL-SAFE-WAVE-CAME-HOME")
  expect shown_records(tab) == "1:5"
}
