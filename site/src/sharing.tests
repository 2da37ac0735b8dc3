import test_tabs { open_tab, wait }
import ./helpers { FakeSpeaker, enter_words, heard_words, open_game, shown_word, type_letters }
import ./music/speaker { Speaker }

with test_tabs, Speaker = FakeSpeaker {}

test "a copied link plays the song for someone else" {
  tab = open_game()
  enter_words(tab, "SONG-LONE")
  tab.click("Copy a link to the song")
  expect tab.is_visible("Copied a link that plays this song.")
  (_, query) = (tab.copied() else "").cut('?')
  expect query == "song=SING-SONG-LONE"

  friend = open_tab("/?{query else ""}", browser: "friend")
  expect friend.is_visible("It goes from SING to LONE in 2 turns, a letter or two at a time.")
  friend.click("Listen")
  wait(12s)
  expect heard_words() == "SING-SONG-LONE-SING-SONG-LONE" and friend.is_visible("Listen")
}

test "listening to a link leaves the player's own game as it was" {
  enter_words(open_game(), "SONG")
  tab = open_tab("/?song=MATE-TAME")
  type_letters(tab, "LONE")
  expect shown_word(tab) == "TAME" and not tab.is_visible("Found")
  tab.click("Sing your own")
  expect shown_word(tab) == "SONG" and tab.is_visible("Found")
  expect not tab.address().contains("song")
  enter_words(tab, "LONE")
  expect shown_word(tab) == "LONE"
}

test "a link that's cut short, or that breaks the rules, says so and opens the game" {
  tab = open_tab("/?song={each("SING-SO", "SING-SONG-SING", "")}")
  expect tab.is_visible("That link's song is damaged, so here is your own.")
  enter_words(tab, "RING")
  expect shown_word(tab) == "RING"
}
