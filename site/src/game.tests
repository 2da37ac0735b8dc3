import test_tabs { css, open_tab, wait }
import ./helpers {
  FakeSpeaker, dark_keys, enter_words, found_and_best, open_game, shown_advice, shown_breaths,
  shown_echoes, shown_hour, shown_word, type_letters, written_song,
}
import ./model { Deed, Model, perform, sing_any_word }
import ./music/speaker { Speaker }
import ./rules/song { blocked_song, whole_night }
import ./stored { free_song_key, store_free_song }

with test_tabs, Speaker = FakeSpeaker {}

test "the night moves on with each new word, as far as dawn" {
  sung = whole_night.split('-').list()
  tab = open_game()
  enter_words(tab, sung[1..8].join("-"))
  expect tab.is_visible("1 new word until Compline") and shown_hour(tab) == ["Vespers"]
  enter_words(tab, sung[8..11].join("-"))
  expect tab.is_visible("6 new words until Nocturn") and shown_hour(tab) == ["Compline"]
  expect tab.texts(css(".herald")) == ["Compline. Echoes now last 4 turns."]
  wait(6s)
  expect tab.count(css(".herald")) == 0
  expect [1, 2, 3].map(row => tab.attribute(css("section li:nth-child({row}) i"), "style") else "")
    == ["width: 100%;", "width: 25%;", "width: 0%;"]
  enter_words(tab, sung[11..].join("-"))
  expect tab.is_visible("Dawn has come. Sing on!") and found_and_best(tab) == ["40", "40"]
  expect tab.attribute(css("section li:last-child i"), "style") == "width: 100%;"
  expect tab.texts(css("section small")) == [3, 4, 5, 6, 7, 8].map(turns => "{turns}-turn echoes")
}

test "a word that's sung twice is counted once" {
  tab = open_game()
  enter_words(tab, "SIGN-SING-SIGN")
  expect shown_breaths(tab) == [0, 0, 3, 3] and found_and_best(tab) == ["1", "1"]
}

test "a new song asks before it ends one in progress, and keeps the best score" {
  tab = open_game()
  enter_words(tab, "SONG-LONE")
  tab.click("New song")
  tab.click("Keep singing")
  expect shown_word(tab) == "LONE"
  type_letters(tab, "B")
  tab.click("New song")
  tab.click("Start anew")
  expect words.openings[1..].any(word => word.text() == shown_word(tab))
  expect shown_echoes(tab) == "" and found_and_best(tab) == ["0", "2"]
}

test "the first word of a new song doesn't replace the best score" {
  tab = open_game()
  enter_words(tab, "SONG-LONE-LORE")
  tab.click("New song")
  tab.click("Start anew")
  sing_any_word(tab)
  expect found_and_best(tab) == ["1", "3"]
  tab.click("Mute")
  tab.reload()
  expect found_and_best(tab) == ["1", "3"]
}

test "a song that has ended is replaced only once the player agrees" {
  tab = open_game()
  enter_words(tab, "RING-KING-WING")
  expect tab.is_visible("Ended at Vespers")
  tab.click("Sing another")
  tab.click("Keep it")
  expect shown_word(tab) == "WING"
  tab.click("Sing another")
  tab.click("Start anew")
  expect shown_breaths(tab) == [3, 3, 3, 3] and found_and_best(tab) == ["0", "3"]
}

test "typing on after the last word doesn't throw the finished song away" {
  tab = open_game()
  tab.focus("New song")
  enter_words(tab, "RING-KING-WING-WINE-WIRE")
  expect written_song(tab) == "SING-RING-KING-WING"
}

test "a hint offers a word without singing it, and that word doesn't count as found" {
  tab = open_game()
  enter_words(tab, "RING-KING-KINK")
  tab.click("Hint")
  tab.press("?")
  expect shown_word(tab) == "KOOK" and shown_breaths(tab) == [2, 0, 0, 3]

  // A page hushes the choir as it unloads, by when a fake speaker is out of reach. So this mutes it
  // first, and speaker.tests reloads with the sound on.
  tab.click("Mute")
  tab.reload()
  enter_words(tab, "KOOK-BOOT")
  expect found_and_best(tab) == ["4", "4"] and tab.is_visible("3 new words until Compline")
}

test "a hint of a word that the player had found doesn't take it away" {
  tab = open_game()
  enter_words(tab, "FINS-YENS-ZEDS-HEWS-HAWK-PACK-PARK-YANK")
  tab.click("Hint")
  expect shown_word(tab) == "YENS" and found_and_best(tab) == ["8", "8"]
}

test "no hint counts as found, however many are taken" {
  tab = open_game()
  for _ in 0..2 {
    tab.click("Hint")
    tab.click("Sing")
  }

  expect tab.count(css(".bar")) == 3 and found_and_best(tab) == ["0", "0"]
  tab.click("Mute")
  tab.reload()
  expect tab.count(css(".bar")) == 3 and found_and_best(tab) == ["0", "0"]
}

test "a new song forgets the last one's hints" {
  tab = open_game()
  tab.click("Hint")
  expect (tab.stored(:local, free_song_key) else "").contains(shown_word(tab))
  tab.click("New song")
  expect (tab.stored(:local, free_song_key) else "").contains(`"hinted":[]`)
}

// A neighbor is a listed word within two letters, which may have an echo in it or leave someone
// breathless.
type Typing = legal(u8) | neighbor(u8) | first_letter(Letter) | nothing

test "whatever is typed, the page takes just the turns that a plain model allows" (
  is_blocked: Bool,
  attempts: [Typing; 10],
) {
  set_time_limit(5m)
  start = if is_blocked { blocked_song } else { "SING" }
  tab = open_tab("/")
  store_free_song(tab, start)
  tab.press("escape")
  var plain = Model(start.split('-').list().map(word => "{word}"))
  for attempt in attempts {
    moves = plain.moves()
    expect tab.is_visible("The song has ended") == moves.is_empty()
    if moves.is_empty() { break }
    expect dark_keys(tab) == plain.echo_list()

    neighbors = plain.neighbors()
    typed: Text = match attempt {
      :legal(pick) => moves[pick % moves.size]
      :neighbor(pick) => neighbors[pick % neighbors.size]
      :first_letter(letter) => "{Char(letter)}"
      :nothing => ""
    }

    enter_words(tab, typed)
    offered = typed + plain.word()[typed.size..]
    if moves.has(offered) { plain = Model(plain.sung + [offered]) }
    expect shown_word(tab) == plain.word() and shown_breaths(tab) == plain.breaths
    expect shown_echoes(tab) == plain.echo_list()
    expect written_song(tab) == plain.sung.join("-")
    expect found_and_best(tab)[0] == "{Set.of(plain.sung).size - 1}"
  }
}

test "only the player's own words score, and the best score is the highest there has been" {
  set_time_limit(5m)
  tab = open_game()
  enter_words(tab, "SONG-LONE")
  var found = 2, record = 2
  for _ in 0..3 {
    deed = Deed.all[each(0..Deed.all.size)]
    perform(tab, deed)
    found = match deed {
      :own_word => found + 1
      :hinted_word => found
      :new_song => 0
    }

    record = max(record, found)
    expect found_and_best(tab) == ["{found}", "{record}"]
  }

  tab.click("Mute")
  tab.reload()
  expect found_and_best(tab) == ["{found}", "{record}"]
}

test "FAVE can be sung, and How to play counts the words" {
  tab = open_game()
  enter_words(tab, "SANE-FAVE")
  expect shown_word(tab) == "FAVE" and shown_breaths(tab) == [3, 2, 3, 2]
  expect shown_echoes(tab) == "G2 I2 N3 S3"
  tab.click("How to play")
  expect tab.has_text(css("dialog"), "The choir knows 2,409 words.")
}

test "the song ends when no word can relieve the exhausted singers, and its last chord fades" {
  (words, reason) = each(
    ("SANK-SATE-STYE", "No word can relieve the Bass."),
    ("ZINC-FIND-MINX", "No word can relieve the Tenor and Alto."),
    ("RING-KING-WING", "No word can relieve the Tenor, Alto and Soprano."),
  )
  tab = open_game()
  hushes = Speaker.hush.calls.size
  enter_words(tab, words)
  expect tab.is_visible("The song has ended")
  expect tab.is_visible("{reason} The choir sang 3 new words, and reached Vespers.")
  type_letters(tab, "BE")
  expect words.ends_with(shown_word(tab)) and Speaker.hush.calls.size == hushes
  wait(4s)
  expect Speaker.hush.calls.size == hushes + 1
}

test "the song goes on while even one word would do" {
  tab = open_game()
  enter_words(tab, "RING-KING-KINK")
  expect shown_advice(tab)
    == "The Tenor and Alto are out of breath and must change. 1 word would fit."
  enter_words(tab, "KOOK")
  expect shown_breaths(tab) == [1, 3, 3, 2]
}

test "a choir that's blocked but has breath holds its chord" {
  tab = open_game()
  enter_words(tab, "BINS-BASS-BALL-DOLL-DORM-DODO-UNDO-INTO-INKY-IFFY")
  expect shown_advice(tab).starts_with("The echoes block every word")
  expect shown_breaths(tab) == [1, 3, 3, 2] and shown_echoes(tab) == "D1 K4 N4 O3 T3 U1"
  tab.click("Hold")
  expect shown_breaths(tab) == [0, 2, 2, 1] and shown_echoes(tab) == "K3 N3 O2 T2"
  enter_words(tab, "DEFY")
  expect shown_word(tab) == "DEFY"
}

test "a blocked choir doesn't hold its chord for a word that's refused" {
  (word, reason) = each(
    ("INKY", "N is still echoing, for 4 more turns."),
    ("IFFX", "IFFX isn't in the choir's word list."),
    ("X", "XFFY isn't in the choir's word list."),
  )
  tab = open_game()
  enter_words(tab, "BINS-BASS-BALL-DOLL-DORM-DODO-UNDO-INTO-INKY-IFFY")
  type_letters(tab, word)
  expect tab.texts(css(".key.sing")) == ["Sing"] and tab.count(css(".key.ready")) == 0
  if each(true, false) { tab.press("enter") } else { tab.click("Sing") }
  expect shown_advice(tab) == reason
  expect shown_breaths(tab) == [1, 3, 3, 2] and shown_echoes(tab) == "D1 K4 N4 O3 T3 U1"

  // Typing the held word holds it, as an empty draft does.
  type_letters(tab, "IFFY")
  expect tab.texts(css(".key.ready")) == ["Hold"]
  tab.press("enter")
  expect shown_breaths(tab) == [0, 2, 2, 1]
}
