import test_tabs { css }
import ../helpers {
  FakeSpeaker, enter_words, found_and_best, open_anthem, pick_anthem, pick_free_song, shown_breaths,
  shown_echoes, shown_goals, shown_records, shown_result, shown_word, start_again,
}
import ../music/speaker { Speaker }
import ../rules/anthem { fifth_in_ten }

with test_tabs, Speaker = FakeSpeaker {}

test "a finish stands while the song goes on, and after a reload" {
  tab = open_anthem(1)
  enter_words(tab, "SAIL-SAFE-WAVE-CAME")
  expect shown_result(tab) == ""
  enter_words(tab, "HOME")
  expect shown_result(tab) == "Finished in 5 turns, at par."
  expect shown_breaths(tab) == [3, 3, 2, 0] and shown_echoes(tab) == "A3 C3 F1 S1 V2 W2"
  enter_words(tab, "HOLY")
  expect shown_word(tab) == "HOLY" and shown_result(tab) == "Finished in 5 turns, at par."
  tab.click("Mute")
  tab.reload()
  expect shown_word(tab) == "HOLY" and shown_result(tab) == "Finished in 5 turns, at par."
  expect shown_goals(tab) == "Sung SAIL, Sung WAVE, Sung HOME, Turns 6, Par 5"
  expect shown_records(tab) == "1:5"
}

test "goals count only in order, and the record only gets better" {
  tab = open_anthem(2)
  enter_words(tab, "SONG-SOUL")
  expect shown_goals(tab) == "Next WITH, Then YOUR, Then SOUL, Turns 2, Par 6"
  enter_words(tab, "MAUL-MATH-WITH-WIRE-YORE-YOUR-SOUL")
  expect shown_result(tab) == "Finished in 9 turns. Par is 6." and shown_records(tab) == "2:9"
  expect tab.texts(css(".bar.reached small")) == ["5", "8", "9"] and tab.count(css(".star")) == 3
  expect tab.is_visible("Replay from turn 9, SOUL, goal 3")
  start_again(tab)
  expect shown_result(tab) == "" and tab.count(css(".star")) == 0
  enter_words(tab, "WING-WITH-BOTH-BOAR-YOUR-SOUL")
  expect shown_result(tab) == "Finished in 6 turns, at par." and shown_records(tab) == "2:6"
  start_again(tab)
  enter_words(tab, "SONG-SOUL-MAUL-MATH-WITH-WIRE-YORE-YOUR-SOUL")
  expect shown_result(tab) == "Finished in 9 turns. Par is 6." and shown_records(tab) == "2:6"
}

test "a word can finish the anthem and end the song, until it's taken back" {
  tab = open_anthem(5)
  enter_words(tab, fifth_in_ten[5..])
  expect tab.is_visible("The song has ended")
  expect shown_result(tab) == "Finished in 10 turns. Par is 7."
  tab.click("Take back")
  expect shown_result(tab) == ""
}

test "a song that ends short of its goals has no result" {
  tab = open_anthem(2)
  enter_words(tab, "RING-KING-WING")
  expect tab.is_visible("The song has ended") and shown_result(tab) == ""
  expect shown_records(tab) == ""
}

test "the hints finish each anthem at par, and set no record" {
  set_time_limit(5m)
  (number, par) = each(
    (1, 5),
    (2, 6),
    (3, 6),
    (4, 6),
    (5, 7),
    (6, 7),
    (7, 8),
    (8, 8),
    (9, 8),
    (10, 9),
    (11, 9),
    (12, 11),
  )
  tab = open_anthem(number)
  for _ in 0..par {
    tab.press("?")
    tab.press("enter")
  }

  expect shown_result(tab) == "Finished in {par} turns, at par. With hints."
  expect shown_records(tab) == ""
}

test "a hint marks the attempt until Start again, whatever is taken back" {
  tab = open_anthem(1)
  enter_words(tab, "SKIP")
  tab.click("Hint")
  expect shown_word(tab) == "SAIL"
  tab.click("Take back")
  tab.click("Mute")
  tab.reload()
  enter_words(tab, "SAIL-SAFE-WAVE-CAME-HOME")
  expect shown_result(tab) == "Finished in 5 turns, at par. With hints."
    and shown_records(tab) == ""
  start_again(tab)
  enter_words(tab, "SAIL-SAFE-WAVE-CAME-HOME")
  expect shown_result(tab) == "Finished in 5 turns, at par." and shown_records(tab) == "1:5"
}

test "a hint marks the attempt even if its word has been sung before" {
  tab = open_anthem(2)
  enter_words(tab, "SONG-SOUL-MAUL-MATH-WITH-WIRE-YORE-YOUR")
  tab.click("Hint")
  tab.click("Sing")
  expect shown_result(tab) == "Finished in 9 turns. Par is 6. With hints."
  expect shown_records(tab) == ""
}

test "a hint after the finish marks the attempt, and leaves the record" {
  tab = open_anthem(1)
  enter_words(tab, "SAIL-SAFE-WAVE-CAME-HOME")
  tab.click("Hint")
  expect shown_result(tab) == "Finished in 5 turns, at par. With hints."
  expect shown_records(tab) == "1:5"
}

test "a hint in one song costs nothing in another" {
  tab = open_anthem(2)
  tab.click("Hint")
  hinted = shown_word(tab)
  pick_free_song(tab)
  enter_words(tab, hinted)
  expect found_and_best(tab) == ["1", "1"]
  tab.click("Hint")
  pick_anthem(tab, 1)
  enter_words(tab, "SAIL-SAFE-WAVE-CAME-HOME")
  expect shown_records(tab) == "1:5"
}
