import test_tabs { css }
import ../helpers {
  FakeSpeaker, enter_words, open_anthem, shown_breaths, shown_echoes, shown_goals, shown_records,
  shown_result, shown_word, start_again,
}
import ../music/speaker { Speaker }
import ../rules/anthem { fifth_in_ten }

with test_tabs, Speaker = FakeSpeaker {}

test "a finish stands while the song goes on, and after a reload" {
  tab = open_anthem(1)
  enter_words(tab, "SAIL-SAFE-WAVE-CAME")
  expect shown_result(tab) == ""
  enter_words(tab, "HOME")
  expect shown_result(tab) == "Finished in 5 turns, at par."
  expect shown_breaths(tab) == [3, 3, 2, 0] and shown_echoes(tab) == "A3 C3 F1 S1 V2 W2"
  enter_words(tab, "HOLY")
  expect shown_word(tab) == "HOLY" and shown_result(tab) == "Finished in 5 turns, at par."
  tab.click("Mute")
  tab.reload()
  expect shown_word(tab) == "HOLY" and shown_result(tab) == "Finished in 5 turns, at par."
  expect shown_goals(tab) == "Sung SAIL, Sung WAVE, Sung HOME, Turns 6, Par 5"
  expect shown_records(tab) == "1:5"
}

test "goals count only in order, and the record only gets better" {
  tab = open_anthem(2)
  enter_words(tab, "SONG-SOUL")
  expect shown_goals(tab) == "Next WITH, Then YOUR, Then SOUL, Turns 2, Par 6"
  enter_words(tab, "MAUL-MATH-WITH-WIRE-YORE-YOUR-SOUL")
  expect shown_result(tab) == "Finished in 9 turns. Par is 6." and shown_records(tab) == "2:9"
  expect tab.texts(css(".bar.reached small")) == ["5", "8", "9"] and tab.count(css(".star")) == 3
  expect tab.is_visible("Replay from turn 9, SOUL, goal 3")
  start_again(tab)
  expect shown_result(tab) == "" and tab.count(css(".star")) == 0
  enter_words(tab, "WING-WITH-BOTH-BOAR-YOUR-SOUL")
  expect shown_result(tab) == "Finished in 6 turns, at par." and shown_records(tab) == "2:6"
  start_again(tab)
  enter_words(tab, "SONG-SOUL-MAUL-MATH-WITH-WIRE-YORE-YOUR-SOUL")
  expect shown_result(tab) == "Finished in 9 turns. Par is 6." and shown_records(tab) == "2:6"
}

test "a word can finish the anthem and end the song, until it's taken back" {
  tab = open_anthem(5)
  enter_words(tab, fifth_in_ten[5..])
  expect tab.is_visible("The song has ended")
  expect shown_result(tab) == "Finished in 10 turns. Par is 7."
  tab.click("Take back")
  expect shown_result(tab) == ""
}

test "a song that ends short of its goals has no result" {
  tab = open_anthem(2)
  enter_words(tab, "RING-KING-WING")
  expect tab.is_visible("The song has ended") and shown_result(tab) == ""
  expect shown_records(tab) == ""
}
