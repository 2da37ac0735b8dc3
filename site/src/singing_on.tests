// Singing on from a link, which makes its song the player's own.
import test_tabs { becomes_true, css, open_tab, wait }
import ./helpers {
  FakeSpeaker, copied_query, enter_words, found_and_best, heard_words, lone_link, loss_link,
  open_anthem, open_game, pick_anthem, pick_free_song, shown_advice, shown_breaths, shown_echoes,
  shown_goals, shown_hour, shown_records, shown_result, shown_word, sing_on, start_again,
  take_up_link, written_song,
}
import ./music/speaker { Speaker }
import ./rules/anthem { fifth_in_ten }
import ./rules/song { blocked_song }
import ./stored { Stored, store_attempts, store_free_song }

with test_tabs, Speaker = FakeSpeaker {}

test "a free song goes on from where its link stops, and is then the player's own" {
  tab = take_up_link(lone_link)
  expect tab.count(css("dialog")) == 0 and tab.is_visible(css(".keyboard"))
  expect shown_word(tab) == "LONE" and shown_breaths(tab) == [3, 2, 1, 3]
  expect shown_echoes(tab) == "G3 I2 S3"
  enter_words(tab, "GONE")
  expect shown_word(tab) == "LONE" and shown_advice(tab).contains("G is still echoing")
  enter_words(tab, "LORE")
  expect shown_breaths(tab) == [2, 1, 3, 2] and shown_echoes(tab) == "G2 I1 N3 S2"
  expect heard_words() == "LONE-LORE"
  tab.click("Mute")
  tab.reload()
  expect shown_word(tab) == "LORE" and tab.is_visible("Go on singing")
  expect written_song(tab) == "SING-SONG-LONE-LORE"
  friend = open_tab("/?{copied_query(tab)}", browser: "friend")
  friend.click("Listen")
  wait(15s)
  expect heard_words() == "LONE-LORE-SING-SONG-LONE-LORE"
}

test "a free song that has a turn is replaced only once the player agrees" {
  enter_words(open_game(), "RING")
  tab = take_up_link(lone_link)
  expect tab.is_visible("Replace your free song?")
  expect tab.is_visible("Yours is at RING after 1 turn, and it won't be kept.")
  if each(true, false) { tab.click("Keep it") } else { tab.press("escape") }
  expect shown_word(tab) == "LONE"
  tab.click("Sing your own")
  expect shown_word(tab) == "RING" and shown_breaths(tab) == [3, 2, 2, 2]
  again = take_up_link(lone_link)
  again.click("Replace it")
  expect written_song(tab) == "SING-SONG-LONE"
  enter_words(again, "LORE")
  expect written_song(again) == "SING-SONG-LONE-LORE"
}

test "an anthem's link becomes the attempt at it, and touches no other song" {
  own = open_game()
  enter_words(own, "SONG")
  pick_anthem(own, 1)
  enter_words(own, "SAIL")
  own.click("Mute")
  tab = take_up_link(loss_link)
  expect tab.count(css("dialog")) == 0
  if each(true, false) { tab.reload() }
  expect shown_word(tab) == "LOSS" and shown_breaths(tab) == [3, 3, 1, 2]
  expect shown_goals(tab) == "Sung KISS, Next VOWS, Then RING, Turns 3, Par 7"
  expect shown_echoes(tab) == "E1 I3 K3 M2 T2"
  for _ in 0..2 { tab.click("Take back") }
  expect shown_word(tab) == "MIST" and shown_breaths(tab) == [2, 3, 3, 2]
  expect shown_goals(tab) == "Next KISS, Then VOWS, Then RING, Turns 1, Par 7"
  expect shown_echoes(tab) == "E3"
  tab.click("Take back")
  expect written_song(tab) == "MEET"
  pick_free_song(tab)
  expect shown_word(tab) == "SONG"
  pick_anthem(tab, 1)
  expect shown_word(tab) == "SAIL"
}

test "the question names the anthem that would go, wherever the player is" {
  own = open_anthem(5)
  enter_words(own, "MIST")
  pick_free_song(own)
  tab = take_up_link(loss_link)
  expect tab.is_visible("Replace your attempt at anthem 5?")
  tab.click("Keep it")
  expect shown_word(tab) == "LOSS" and shown_word(open_tab("/")) == "SING"
  tab.click("Try this anthem")
  expect shown_word(tab) == "MIST"
}

test "a free song's link leaves the anthem that the player was in, though it opens alike" {
  enter_words(open_anthem(2), "RING")
  tab = take_up_link(lone_link)
  expect shown_word(tab) == "LONE" and tab.is_visible("Found")
  pick_anthem(tab, 2)
  expect shown_word(tab) == "RING"
}

test "a song is taken up at its last turn, however much of it was heard" {
  tab = open_tab("/?song={blocked_song}")
  tab.click("Listen")
  expect becomes_true(10s, () => shown_word(tab) == "BASS")
  tab.click("Stop listening")
  tab.click(sing_on)
  expect shown_word(tab) == "IFFY" and shown_hour(tab) == ["Compline"]
  expect shown_breaths(tab) == [1, 3, 3, 2] and shown_echoes(tab) == "D1 K4 N4 O3 T3 U1"
  wait(10s)
  tab.click("Hold")
  expect shown_breaths(tab) == [0, 2, 2, 1] and shown_advice(tab).contains("1 word would fit")
}

test "a link can't be sung on once its song has ended" {
  free = open_tab("/?song=SING-RING-KING-WING")
  expect free.texts(css(".panel button")) == ["Listen", "Sing your own"]
  anthem = open_tab("/?anthem=5&song={fifth_in_ten}")
  expect anthem.texts(css(".panel button")) == ["Listen", "Try this anthem"]
  expect open_tab(lone_link).texts(css(".panel button")) == ["Listen", sing_on, "Sing your own"]
}

test "a link's words aren't found, and the replaced song's score stays the best" {
  tab = open_tab("/?song=SING-LINE-LONE-LORE")
  store_free_song(tab, "SING-SONG-LONG", hinted: ["LARK"])
  tab.click(sing_on)
  tab.click("Replace it")
  expect found_and_best(tab) == ["0", "2"]
  enter_words(tab, "LARK")
  expect found_and_best(tab) == ["1", "2"]
}

test "a finish sets no record unless the player sang all of it" {
  tab = open_tab("/?anthem=1&song=SHIP-SAIL-SAFE-WAVE-CAME-HOME")
  tab.click("Mute")
  tab.click(sing_on)
  expect shown_result(tab) == "Finished in 5 turns, at par." and shown_records(tab) == ""
  tab.reload()
  enter_words(tab, "HOLY")
  for _ in 0..5 { tab.click("Take back") }
  enter_words(tab, "SAFE-WAVE-CAME-HOME")
  expect shown_result(tab) == "Finished in 5 turns, at par." and shown_records(tab) == ""
  if each(true, false) {
    start_again(tab)
  } else {
    for _ in 0..5 { tab.click("Take back") }
  }

  enter_words(tab, "SAIL-SAFE-WAVE-CAME-HOME")
  expect shown_records(tab) == "1:5"
}

test "the attempt has the link's mark of hints, and the record stays" {
  is_hinted = each(true, false)
  mark = if is_hinted { "hints=1&" } else { "" }
  tab = open_tab("/?anthem=1&{mark}song={each("SHIP", "SHIP-SAIL")}")
  store_attempts(tab, [Stored { words: "SHIP", hinted: ["SAIL"], record: 7 }])
  tab.click(sing_on)
  expect shown_records(tab) == "1:7"
  tab.click("Take back")
  enter_words(tab, "SAIL-SAFE-WAVE-CAME-HOME")
  expect shown_result(tab).ends_with("With hints.") == is_hinted
  expect shown_records(tab) == if is_hinted { "1:7" } else { "1:5" }
}
