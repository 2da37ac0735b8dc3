import test_tabs { css, wait }
import ../helpers {
  FakeSpeaker, enter_words, heard_words, open_anthem, pick_free_song, shown_breaths, shown_echoes,
  shown_goals, shown_hour, shown_records, shown_word, type_letters,
}
import ../music/speaker { Speaker }
import ../rules/anthem { fifth_in_ten }

with test_tabs, Speaker = FakeSpeaker {}

test "Take back undoes a finish, an ending and an hour, and leaves the record" {
  tab = open_anthem(5)
  enter_words(tab, fifth_in_ten[5..])
  expect tab.is_visible("The song has ended")
  tab.click("Take back")
  expect shown_word(tab) == "PINK" and shown_hour(tab) == ["Compline"]
  expect shown_breaths(tab) == [3, 1, 1, 3] and shown_echoes(tab) == "A1 B2 D2 E1 M4 T4"
  expect shown_goals(tab) == "Sung KISS, Sung VOWS, Next RING, Turns 9, Par 7"
  for _ in 0..2 { tab.click("Take back") }
  expect shown_word(tab) == "BIND" and shown_hour(tab) == ["Vespers"]
  expect shown_breaths(tab) == [1, 3, 3, 2] and shown_echoes(tab) == "A3 E3 O2 S2 V1 W1"
  expect shown_goals(tab) == "Sung KISS, Sung VOWS, Next RING, Turns 7, Par 7"
  expect shown_records(tab) == "5:10"
}

test "each turn that's taken back leaves the page and the chord just as they were before it" {
  tab = open_anthem(5)
  var screens = List<Text>()
  for word in fifth_in_ten[5..].split('-') {
    // The hour's banner comes and goes by itself.
    wait(6s)
    screens.push(tab.screen())
    enter_words(tab, word)
  }

  bars = Speaker.play.calls.map(call => call.args.bar)
  for at, screen in reverse screens {
    wait(10s)
    tab.click("Take back")
    wait(6s)
    expect tab.screen() == screen and Speaker.play.calls.last()?.args.bar == bars[at]
  }
}

test "a song that has ended goes on once its last word is taken back" {
  tab = open_anthem(2)
  enter_words(tab, "RING-KING-WING")
  expect tab.is_visible("The song has ended")
    and tab.texts(css(".panel button"))[1] == "Start again"
  tab.click("Take back")
  expect shown_breaths(tab) == [3, 1, 1, 1] and shown_echoes(tab) == "R3 S2"
  enter_words(tab, "LONG")
  expect shown_word(tab) == "LONG"
}

test "Take back clears the draft, stops at the opening, and is only in anthems" {
  tab = open_anthem(1)
  enter_words(tab, "SAIL")
  for _ in 0..2 {
    type_letters(tab, "XY")
    tab.click("Take back")
    expect shown_word(tab) == "SHIP" and tab.count(css(".bar")) == 1
  }

  expect tab.is_visible("Take back")
  pick_free_song(tab)
  expect not tab.is_visible("Take back")
}

test "the goals follow a replay, and Take back stops it and undoes the latest turn" {
  tab = open_anthem(1)
  enter_words(tab, "SAIL-SAFE-WAVE")
  tab.click("Replay from turn 1, SAIL, goal 1")
  expect shown_goals(tab) == "Sung SAIL, Next WAVE, Then HOME, Turns 1, Par 5"
  tab.click("Take back")
  expect shown_word(tab) == "SAFE" and tab.is_visible("Sing")
}

test "an Enter too many doesn't take back the word that it sang" {
  tab = open_anthem(1)
  tab.click("Take back")
  enter_words(tab, "SAIL")
  tab.press("enter")
  expect heard_words() == "SHIP-SAIL"
}

test "an Enter that's held down doesn't take back the word that it sang" {
  tab = open_anthem(1)
  tab.focus("Take back")
  type_letters(tab, "SAIL")
  tab.key_down("enter")
  tab.key_repeat("enter")
  tab.key_up("enter")
  expect heard_words() == "SHIP-SAIL"
  tab.press("enter")
  expect heard_words() == "SHIP-SAIL-SHIP"
}

test "Start again asks first, and returns to the opening" {
  tab = open_anthem(1)
  enter_words(tab, "SAIL")
  expect not tab.is_visible("New song")
  tab.click("Start again")
  tab.click("Keep singing")
  expect shown_word(tab) == "SAIL"
  tab.click("Start again")
  tab.click("Start anew")
  expect shown_word(tab) == "SHIP" and tab.count(css(".bar")) == 1
}
