import test_tabs { css }
import ./helpers {
  FakeSpeaker, enter_words, open_game, shown_advice, shown_breaths, shown_word, type_letters,
}
import ./music/speaker { Speaker }

with test_tabs, Speaker = FakeSpeaker {}

test "a refused word costs nothing, and the page says why it was refused" {
  (word, reason) = each(
    ("BONE", "Give one or two singers a new letter first."),
    ("CART", "CART changes 4 letters, and only 2 may change at once."),
    ("BORX", "BORX isn't in the choir's word list."),
    ("BOSE", "S is still echoing, for 2 more turns."),
    ("BIKE", "I is still echoing, for 1 more turn."),
    ("CONE", "The Alto has no breath left to hold the N."),
  )
  tab = open_game()
  enter_words(tab, "SONG-LONE-BONE-{word}")
  expect shown_advice(tab) == reason
  expect shown_word(tab) == "BONE" and shown_breaths(tab) == [3, 1, 0, 2]
  enter_words(tab, "BORE")
  expect shown_word(tab) == "BORE"
}

test "half a word isn't complained of, unless it has an echo in it" {
  tab = open_game()
  enter_words(tab, "SONG")
  type_letters(tab, "X")
  expect shown_advice(tab).starts_with("Change one or two letters.")
  type_letters(tab, "I")
  expect shown_advice(tab) == "I is still echoing, for 3 more turns."
  expect tab.texts(css(".singer.forbidden .letter")) == ["I"]
}

test "the page warns of a word that would end the song" {
  tab = open_game()
  enter_words(tab, "RING-KING")
  type_letters(tab, "WING")
  expect shown_advice(tab) == "WING would be the last word of the song."
}

test "the page warns of a word that only held chords and the ending can follow" {
  (sung, holds) = each(
    ("SILO-KILO-OILY-IDLY", 1),
    ("HUNG-BURG-BERG-KERB-VERY-SEXY-FOXY-WAXY-MAXI-MATH-MAMA-MEMO-PESO-DESK-DEFY", 2),
  )
  tab = open_game()
  enter_words(tab, sung)
  type_letters(tab, "IFFY")
  expect tab.texts(css(".advice.urgent")) == ["IFFY would be the last word of the song."]
  tab.press("enter")
  for _ in 0..holds { tab.click("Hold") }
  expect shown_word(tab) == "IFFY" and tab.is_visible("The song has ended")
}

test "a word that the song can go on from gets no warning, even if the choir must hold first" {
  (sung, typed, advice) = each(
    ("SILO-KILO-OILY-IDLY", "EDDY", "EDDY fits, and leaves 8 words to go on with."),
    (
      "BINS-BASS-BALL-DOLL-DORM-DODO-UNDO-INTO-INKY",
      "IFFY",
      "IFFY fits, but the choir must then hold its chord.",
    ),
  )
  tab = open_game()
  enter_words(tab, sung)
  type_letters(tab, typed)
  expect tab.texts(css(".advice.ready")) == [advice]
}

// These counts were worked out by a separate program.
test "the page counts the words that fit, now and after the one that's typed" {
  tab = open_game()
  expect shown_advice(tab) == "Change one or two letters. 116 words would fit."
  type_letters(tab, "SO")
  expect shown_advice(tab) == "SONG fits, and leaves 94 words to go on with."
  enter_words(tab, "NG-LONE-BONE")
  expect shown_advice(tab) == "The Alto is out of breath and must change. 67 words would fit."
  expect tab.texts(css(".exhausted .name")) == ["Alto"] and tab.is_visible("No breath")
}
