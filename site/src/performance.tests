import test_tabs { css, open_tab, wait }
import ./helpers {
  FakeSpeaker, enter_words, heard_words, open_game, shown_breaths, shown_echoes, shown_word,
  type_letters, written_song,
}
import ./rules/song { song_of }

with test_tabs, Speaker = FakeSpeaker {}

test "a replay shows and sounds every turn as it was, and then hands the game back" {
  tab = open_game()
  enter_words(tab, "SONG-LONE")
  tab.click("Replay from the start")
  expect shown_word(tab) == "SING" and shown_echoes(tab) == ""
  wait(2500ms)
  expect shown_word(tab) == "SONG"
    and shown_breaths(tab) == [2, 3, 2, 2]
    and shown_echoes(tab) == "I3"
  expect tab.is_visible("Turn 1 of 2, at Vespers") and tab.is_visible("7 new words until Compline")
  expect tab.texts(css(`.bar[aria-current="true"] .word`)) == ["SONG"]
  wait(5s)
  played = Speaker.play.calls.map(call => call.args.bar)
  expect played[..3] == score.compose(song_of("SING-SONG-LONE")) and played[3..] == played[..3]
  enter_words(tab, "BONE")
  expect shown_breaths(tab) == [3, 1, 0, 2]
}

test "keys do nothing in a replay, and Escape goes back to the half-typed word" {
  tab = open_game()
  enter_words(tab, "SONG-LONE")
  type_letters(tab, "B")
  tab.click("Replay from turn 1, SONG")
  type_letters(tab, "XY")
  expect shown_word(tab) == "SONG"
  tab.press("escape")
  expect shown_word(tab) == "BONE" and heard_words() == "SING-SONG-LONE-SONG-LONE"
}

test "a finished song can be replayed, and falls silent again each time" {
  tab = open_game()
  enter_words(tab, "RING-KING-WING")
  wait(10s)
  tab.click("Replay from turn 3, WING")
  wait(10s)
  tab.click("Hear it from the start")
  wait(3s)
  tab.click("Stop listening")
  tab.hide()
  tab.show()
  expect heard_words() == "SING-RING-KING-WING-WING-SING-RING"
  expect tab.is_visible("The song has ended") and shown_word(tab) == "WING"
}

test "a replay goes on in a hidden tab" {
  tab = open_game()
  enter_words(tab, "SONG-LONE")
  tab.click("Replay from the start")
  tab.hide()
  wait(10s)
  expect heard_words() == "SING-SONG-LONE-SING-SONG-LONE"
}

test "a new song stops a replay, in this tab or another" {
  (listener, other) = (open_game(), open_game())
  enter_words(listener, "RING-KING-WING")
  listener.click("Replay from turn 2, KING")
  starter = if each(true, false) { listener } else { other }
  starter.click("New song")
  starter.click("Start anew")
  wait(3s)
  expect not listener.is_visible("Stop listening") and listener.count(css(".bar")) == 1
}

test "the sheet lists each word, dims the held letters, and draws each voice's pitch" {
  tab = open_game()
  enter_words(tab, "LINE-LONE")
  expect written_song(tab) == "SING-LINE-LONE"
  expect tab.texts(css(".bar .held")).join("") == "INLNE"

  // In LINE the bass falls from D3 to A2, and the tenor stays on A3.
  line = `.bar[aria-label$="LINE"] path`
  expect tab.attribute(css("{line}.bass"), "d") == "M22.5 0C22.5 9 10 7 10 16V30"
  expect tab.attribute(css("{line}.tenor"), "d") == "M40 0C40 9 40 7 40 16V30"
}

test "nothing sounds until the player begins, and then each word that's sung does" {
  tab = open_tab("/")
  wait(5s)
  expect heard_words() == "" and Speaker.wake.calls.size == 0
  tab.click("Begin singing")
  enter_words(tab, "SONG-XXXX-LONE")
  expect heard_words() == "SING-SONG-LONE"
}

test "typing begins the song too, and the first key isn't lost" {
  tab = open_tab("/")
  enter_words(tab, "RING")
  expect heard_words() == "SING-RING"
}

// A phone may have suspended the sound, and resumes it only when it's asked to during a press.
test "every kind of button asks for the sound once the song has begun" {
  button = css(
    each(
      ".singer.alto",
      ".keyboard > :first-child > :first-child",
      ".key.hint",
      ".key.sing",
      `[aria-label="Erase"]`,
      ".book",
      `[aria-label="Mute"]`,
      `[aria-label="How to play"]`,
      `[aria-label="New song"]`,
      `[aria-label="Replay from the start"]`,
      `[aria-label="Copy a link to the song"]`,
      ".bar",
    )
  )
  tab = open_game()
  wakes = Speaker.wake.calls.size
  tab.click(button)
  expect Speaker.wake.calls.size > wakes
}

test "the choir is quiet while the tab is hidden" {
  tab = open_game()
  hushes = Speaker.hush.calls.size
  tab.hide()
  expect Speaker.hush.calls.size == hushes + 1
  tab.show()
  expect heard_words() == "SING-SING"
}
