import test_tabs { BrowserTab, css, open_tab, wait }
import ./helpers {
  FakeSpeaker, heard_words, open_game, shown_breaths, shown_echoes, shown_word, enter_words,
  type_letters,
}
import ./music/speaker { Speaker }
import ./rules/song { whole_night }

with test_tabs, Speaker = FakeSpeaker {}

fn found_and_best(tab: BrowserTab) -> List<Text> { tab.texts(css("section dd")) }

fn shown_hour(tab: BrowserTab) -> List<Text> { tab.texts(css(`li[aria-current="true"] .title`)) }

test "the night moves on with each new word, as far as dawn" {
  sung = whole_night.split('-').list()
  tab = open_game()
  enter_words(tab, sung[1..8].join("-"))
  expect tab.is_visible("1 new word until Compline") and shown_hour(tab) == ["Vespers"]
  enter_words(tab, sung[8..11].join("-"))
  expect tab.is_visible("6 new words until Nocturn") and shown_hour(tab) == ["Compline"]
  expect tab.texts(css(".herald")) == ["Compline. Echoes now last 4 turns."]
  wait(6s)
  expect tab.count(css(".herald")) == 0
  expect [1, 2, 3].map(row => tab.attribute(css("section li:nth-child({row}) i"), "style") else "")
    == ["width: 100%;", "width: 25%;", "width: 0%;"]
  enter_words(tab, sung[11..].join("-"))
  expect tab.is_visible("Dawn has come. Sing on!") and found_and_best(tab) == ["40", "40"]
  expect tab.attribute(css("section li:last-child i"), "style") == "width: 100%;"
  expect tab.texts(css("section small")) == [3, 4, 5, 6, 7, 8].map(turns => "{turns}-turn echoes")
}

test "a word that's sung twice is counted once" {
  tab = open_game()
  enter_words(tab, "SIGN-SING-SIGN")
  expect shown_breaths(tab) == [0, 0, 3, 3] and found_and_best(tab) == ["1", "1"]
}

test "a reload keeps the song, and the choice to mute it" {
  tab = open_game()
  tab.click("Mute")
  enter_words(tab, "SONG-LONE")
  tab.reload()
  tab.click("Go on singing")
  expect shown_word(tab) == "LONE" and shown_breaths(tab) == [3, 2, 1, 3]
  expect shown_echoes(tab) == "G3 I2 S3" and heard_words() == "SING"
  tab.click("Mute")
  expect heard_words() == "SING-LONE"
}

test "a new song asks before it ends one in progress, and keeps the best score" {
  tab = open_game()
  enter_words(tab, "SONG-LONE")
  tab.click("New song")
  tab.click("Keep singing")
  expect shown_word(tab) == "LONE"
  type_letters(tab, "B")
  tab.click("New song")
  tab.click("Start anew")
  expect words.openings[1..].any(word => word.text() == shown_word(tab))
  expect shown_echoes(tab) == "" and found_and_best(tab) == ["0", "2"]
}

test "a song that has ended is replaced without a question" {
  tab = open_game()
  enter_words(tab, "RING-KING-WING")
  expect tab.is_visible("Ended at Vespers")
  tab.click("Sing another")
  expect shown_breaths(tab) == [3, 3, 3, 3] and found_and_best(tab) == ["0", "3"]
}

test "keys that are pressed in a dialog don't reach the choir" {
  tab = open_game()
  tab.click("How to play")
  type_letters(tab, "R")
  tab.click("Back to the choir")
  expect shown_word(tab) == "SING"
}

test "two tabs play the same song, and a turn in one clears the other's half-typed word" {
  (first, second) = (open_game(), open_game())
  type_letters(second, "K")
  enter_words(first, "SONG")
  expect shown_word(second) == "SONG"
  enter_words(second, "LONE")
  expect shown_word(first) == "LONE" and shown_breaths(first) == [3, 2, 1, 3]
}

test "a saved song that breaks the rules is set aside" {
  tab = open_tab("/")
  tab.store(:local, "dome.game", each(`{"words":"SING-SONG-SING"}`, "nonsense"))
  tab.reload()
  enter_words(tab, "RING")
  expect shown_breaths(tab) == [3, 2, 2, 2]
}

test "the game can be played when the browser's storage is full" {
  tab = open_game()
  tab.set_storage_full(true)
  enter_words(tab, "SONG-LONE")
  expect shown_word(tab) == "LONE" and found_and_best(tab) == ["2", "2"]
}

test "a hint offers a word without singing it, and that word doesn't count as found" {
  tab = open_game()
  enter_words(tab, "RING-KING-KINK")
  tab.click("Hint")
  tab.press("?")
  expect shown_word(tab) == "KOOK" and shown_breaths(tab) == [2, 0, 0, 3]

  // A page hushes the choir as it unloads, by when a fake speaker is out of reach. So this mutes it
  // first, and speaker.tests reloads with the sound on.
  tab.click("Mute")
  tab.reload()
  enter_words(tab, "KOOK-BOOT")
  expect found_and_best(tab) == ["4", "4"] and tab.is_visible("3 new words until Compline")
}

test "a hint of a word that the player had found doesn't take it away" {
  tab = open_game()
  enter_words(tab, "FINS-YENS-ZEDS-HEWS-HAWK-PACK-PARK-YANK")
  tab.click("Hint")
  expect shown_word(tab) == "YENS" and found_and_best(tab) == ["8", "8"]
}

test "a new song forgets the last one's hints" {
  tab = open_game()
  tab.click("Hint")
  expect (tab.stored(:local, "dome.game") else "").contains(shown_word(tab))
  tab.click("New song")
  expect (tab.stored(:local, "dome.game") else "").contains(`"hinted":[]`)
}
