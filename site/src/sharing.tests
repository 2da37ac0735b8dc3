import test_tabs { css, open_tab, wait }
import ./helpers {
  FakeSpeaker, copied_query, enter_words, heard_words, open_anthem, open_game, pick_free_song,
  shown_goals, shown_records, shown_result, shown_word, type_letters,
}
import ./music/speaker { Speaker }
import ./rules/anthem { second_in_nine }
import ./stored { anthems_key }

with test_tabs, Speaker = FakeSpeaker {}

test "a copied link plays the song for someone else" {
  tab = open_game()
  enter_words(tab, "SONG-LONE")
  tab.click("Copy a link to the song")
  expect tab.is_visible("Copied a link that plays this song.")
  (_, query) = (tab.copied() else "").cut('?')
  expect query == "song=SING-SONG-LONE"

  friend = open_tab("/?{query else ""}", browser: "friend")
  expect friend.is_visible("It goes from SING to LONE in 2 turns, a letter or two at a time.")
  friend.click("Listen")
  wait(12s)
  expect heard_words() == "SING-SONG-LONE-SING-SONG-LONE" and friend.is_visible("Listen")
}

test "listening to a link leaves the player's own game as it was" {
  enter_words(open_game(), "SONG")
  tab = open_tab("/?song=MATE-TAME")
  type_letters(tab, "LONE")
  expect shown_word(tab) == "TAME" and not tab.is_visible("Found")
  tab.click("Sing your own")
  expect shown_word(tab) == "SONG" and tab.is_visible("Found")
  expect not tab.address().contains("song")
  enter_words(tab, "LONE")
  expect shown_word(tab) == "LONE"
}

test "a link that's cut short, or that breaks the rules, says so and opens the game" {
  tab = open_tab("/?song={each("SING-SO", "SING-SONG-SING", "")}")
  expect tab.is_visible("That link's song is damaged, so here is your own.")
  enter_words(tab, "RING")
  expect shown_word(tab) == "RING"
}

test "an anthem's link shows its words and its result, plays, and offers the anthem" {
  tab = open_anthem(2)
  enter_words(tab, second_in_nine[5..])
  friend = open_tab("/?{copied_query(tab)}", browser: "friend")
  expect friend.is_visible("Anthem 2. SING: WITH, YOUR, SOUL")
    and not friend.is_visible("Take back")
  expect shown_result(friend) == "Finished in 9 turns. Par is 6."
  friend.click("Listen")
  wait(30s)
  expect heard_words() == "{second_in_nine}-{second_in_nine}"
  friend.click("Try this anthem")
  expect shown_word(friend) == "SING" and shown_result(friend) == "" and shown_records(friend) == ""
  expect shown_goals(friend) == "Next WITH, Then YOUR, Then SOUL, Turns 0, Par 6"
  expect not friend.address().contains("anthem")
}

test "a link says that there were hints, even when it's passed on" {
  tab = open_anthem(1)
  tab.click("Hint")
  enter_words(tab, "SAIL-SAFE-WAVE-CAME-HOME")
  query = copied_query(tab)
  expect query == "anthem=1&hints=1&song=SHIP-SAIL-SAFE-WAVE-CAME-HOME"
  friend = open_tab("/?{query}", browser: "friend")
  expect shown_result(friend) == "Finished in 5 turns, at par. With hints."
  expect copied_query(friend) == query
}

test "listening changes no attempt or record, and Try this anthem resumes the visitor's own" {
  own = open_anthem(1)
  enter_words(own, "SKIP")
  if each(true, false) { pick_free_song(own) }
  before = own.stored(:local, anthems_key)
  tab = open_tab("/?anthem=1&song=SHIP-SAIL-SAFE-WAVE-CAME-HOME")
  expect not tab.is_visible("Start again")
  tab.press("?")
  tab.click("Listen")
  wait(20s)
  tab.click("Try this anthem")
  expect shown_word(tab) == "SKIP" and tab.stored(:local, anthems_key) == before
}

test "a free song's link is no anthem, whatever it sings and wherever the visitor was" {
  enter_words(open_anthem(1), "SKIP")
  tab = open_tab("/?song=SHIP-SAIL-SAFE-WAVE-CAME-HOME")
  expect shown_result(tab) == "" and tab.count(css(".goal")) == 0
  tab.click("Sing your own")
  expect shown_word(tab) == "SKIP"
}

test "an anthem's link is damaged if its song isn't that anthem's" {
  tab = open_tab("/?{each("anthem=1&song=SING-SONG", "anthem=13&song=SING", "anthem=1&hi")}")
  expect tab.is_visible("That link's song is damaged, so here is your own.")
  expect tab.is_visible("Found") and shown_word(tab) == "SING"
}
