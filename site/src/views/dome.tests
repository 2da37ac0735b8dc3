import test_tabs { css, role }
import ../helpers {
  FakeSpeaker, dark_keys, enter_words, open_game, shown_advice, shown_echoes, shown_word,
  type_letters,
}
import ../music/speaker { Speaker }

with test_tabs, Speaker = FakeSpeaker {}

test "the dome shows just the letters that are refused, until they fade" {
  tab = open_game()
  expect shown_echoes(tab) == ""
  enter_words(tab, "SONG-LONE-BONE")
  expect shown_echoes(tab) == "G2 I1 L3 S2" and dark_keys(tab) == "G2 I1 L3 S2"
  expect tab.name_of(css(`.dome [role="img"]`))
    == "Echoing: G for 2 turns, I for 1 turn, L for 3 turns, S for 2 turns"
  expect tab.is_visible("L, echoing for 3 turns")

  // G and S were left on the same turn, so they float at one height, on opposite sides.
  expect [1, 4]
      .map(nth => tab.attribute(css(".echo:nth-of-type({nth})"), "style") else "")
      .map(style => style.cut(';').0)
    == ["translate: 442px 142px", "translate: 198px 142px"]
  for letter in "ABCDEFGHIJKLMNOPQRSTUVWXYZ".chars {
    type_letters(tab, "{letter}")
    expect shown_advice(tab).contains("still echoing") == "GILS".contains("{letter}")
    tab.press("escape")
  }

  enter_words(tab, "BORE")
  expect shown_echoes(tab) == "G1 L2 N3 S1"
  enter_words(tab, "FIRE")
  expect shown_word(tab) == "FIRE" and shown_echoes(tab) == "B3 L1 N2 O3"
}
