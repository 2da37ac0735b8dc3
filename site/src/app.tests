import test_tabs { css }
import ./helpers {
  FakeSpeaker, dark_keys, enter_words, heard_words, open_game, shown_advice, shown_breaths,
  shown_echoes, shown_word, type_letters,
}
import ./music/speaker { Speaker }

with test_tabs, Speaker = FakeSpeaker {}

test "typing a word changes the letters, the breaths and the keys" {
  tab = open_game()
  expect shown_word(tab) == "SING" and shown_breaths(tab) == [3, 3, 3, 3] and dark_keys(tab) == ""
  enter_words(tab, "SONG-LONE")
  expect shown_word(tab) == "LONE" and shown_breaths(tab) == [3, 2, 1, 3]
  expect dark_keys(tab) == "G3 I2 S3"
}

test "the example in README.md runs as it's shown there" {
  tab = open_game()
  for (typed, sung, breaths, echoes) in [
    ("SONG", "SONG", [2, 3, 2, 2], "I3"),
    ("LONE", "LONE", [3, 2, 1, 3], "G3 I2 S3"),
    ("BONE", "BONE", [3, 1, 0, 2], "G2 I1 L3 S2"),
    ("CONE", "BONE", [3, 1, 0, 2], "G2 I1 L3 S2"),
    ("BORE", "BORE", [2, 0, 3, 1], "G1 L2 N3 S1"),
  ] {
    enter_words(tab, typed)
    expect shown_word(tab) == sung and shown_breaths(tab) == breaths and shown_echoes(tab) == echoes
  }
}

test "a singer can be picked and given a letter with the pointer" {
  tab = open_game()
  tab.click("Tenor: I, breath 3 of 3")
  tab.click("U")
  tab.click("Erase")
  tab.click("A")
  tab.click("Sing")
  expect shown_word(tab) == "SANG" and shown_breaths(tab) == [2, 3, 2, 2]
}

test "the arrow keys pick a singer, and Escape starts the word again" {
  tab = open_game()
  for key in ["left", "right", "right", "right", "right", "k"] { tab.press(key) }
  expect shown_word(tab) == "SINK"
  tab.press("escape")
  tab.press("ctrl+k")
  expect shown_word(tab) == "SING"
}

test "a word that's typed over a full draft is the one that's sung" {
  tab = open_game()
  enter_words(tab, "RING-KING")
  type_letters(tab, "WING")
  enter_words(tab, "LONG")
  expect shown_word(tab) == "LONG" and shown_breaths(tab) == [3, 3, 0, 0]
  expect shown_echoes(tab) == "I3 K3 R2 S1" and tab.is_visible("Sing")
}

test "a full draft starts again on either keyboard" {
  tab = open_game()
  if each(true, false) {
    enter_words(tab, "SINXSANE")
  } else {
    for letter in "SINXSANE".chars { tab.click("{letter}") }
    tab.click("Sing")
  }

  expect shown_word(tab) == "SANE" and shown_breaths(tab) == [2, 3, 2, 3]
  expect shown_echoes(tab) == "G3 I3"
}

test "a hint is a full draft, even if a singer was picked before it" {
  tab = open_game()
  if each(true, false) { tab.press("right") }
  tab.click("Hint")
  enter_words(tab, "SONG")
  expect shown_word(tab) == "SONG" and shown_breaths(tab) == [2, 3, 2, 2]
}

test "Backspace mends the last letter of a full draft" {
  tab = open_game()
  type_letters(tab, "SINX")
  tab.press("backspace")
  enter_words(tab, "K")
  expect heard_words() == "SING-SINK"
}

test "picking a singer changes just that letter of a full draft" {
  tab = open_game()
  type_letters(tab, "SANE")
  if each(true, false) {
    tab.click("Tenor: A, breath 3 of 3")
  } else {
    for _ in 0..2 { tab.press("left") }
  }

  enter_words(tab, "I")
  expect heard_words() == "SING-SINE"
}

test "after a pick, letters run on to the Soprano, and only the next starts again" {
  (draft, singer, letters, sung, breaths) = each(
    ("WING", "bass", "LONG", "LONG", [3, 3, 2, 2]),
    ("SINE", "alto", "LK", "SILK", [2, 2, 3, 3]),
    ("SINE", "alto", "LKSONG", "SONG", [2, 3, 2, 2]),
  )
  tab = open_game()
  type_letters(tab, draft)
  tab.click(css(".singer.{singer}"))
  enter_words(tab, letters)
  expect heard_words() == "SING-{sung}" and shown_breaths(tab) == breaths
}

test "holding Enter down sings once, and doesn't complain" {
  tab = open_game()
  type_letters(tab, "R")
  tab.key_down("enter")
  tab.key_repeat("enter")
  expect heard_words() == "SING-RING"
    and shown_advice(tab).starts_with("Change one or two letters.")
}

test "keys that are pressed in a dialog don't reach the choir" {
  tab = open_game()
  tab.click("How to play")
  type_letters(tab, "R")
  tab.click("Back to the choir")
  expect shown_word(tab) == "SING"
}
