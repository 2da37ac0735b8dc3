// Two tabs at once, and a tab that has been frozen while another saved.
import test_tabs { css, open_tab }
import ./helpers {
  FakeSpeaker, enter_words, found_and_best, go_to, lone_link, loss_link, open_anthem, open_game,
  pick_anthem, pick_free_song, script_records, script_words, shown_breaths, shown_records,
  shown_result, shown_word, sing_on, start_again, sung_so_far, take_up_link, type_letters,
  written_song,
}
import ./model { Deed, perform }
import ./music/speaker { Speaker }
import ./stored { Stored, best_score_key, free_song_key, store_attempts, store_free_song }

with test_tabs, Speaker = FakeSpeaker {}

test "two tabs play the same song, and a turn in one clears the other's half-typed word" {
  (first, second) = (open_game(), open_game())
  type_letters(second, "K")
  enter_words(first, "SONG")
  expect shown_word(second) == "SONG"
  enter_words(second, "LONE")
  expect shown_word(first) == "LONE" and shown_breaths(first) == [3, 2, 1, 3]
}

test "another tab's turn clears a draft only in the same song" {
  (tab, other) = (open_anthem(1), open_game())
  enter_words(tab, "SKIP")
  tab.click("Mute")
  if each(true, false) { tab.reload() }
  type_letters(tab, "SL")
  pick_free_song(other)
  enter_words(other, "SONG")
  pick_anthem(other, 2)
  enter_words(other, "SONG")
  expect shown_word(tab) == "SLIP"
  pick_anthem(other, 1)
  enter_words(other, "SAIL")
  expect shown_word(tab) == "SAIL"
}

test "another tab's hint clears a draft in the free song, but not in an anthem" {
  (place, shown) = each((0, "SING"), (2, "RING"))
  (tab, other) = (open_game(), open_game())
  for player in [tab, other] { go_to(player, place) }
  type_letters(tab, "R")
  expect shown_word(tab) == "RING"
  other.click("Hint")
  expect shown_word(tab) == shown
}

test "a tab that slept through a better song doesn't replace its best score" {
  tab = open_game()
  tab.store(:local, best_score_key, "9", is_heard: false)
  enter_words(tab, "SONG")
  expect tab.stored(:local, best_score_key) == "9"
}

test "whatever record is stored, and whether or not the page knows, nothing lowers it" {
  set_time_limit(5m)
  stored_best = each(0, 2, 3, 9)
  tab = open_tab("/")
  store_free_song(tab, "SING-SONG-LONE-LORE")
  tab.press("escape")
  tab.store(:local, best_score_key, "{stored_best}", is_heard: each(true, false))
  deed = Deed.all[each(0..Deed.all.size)]
  perform(tab, deed)
  expect tab.stored(:local, best_score_key)
    == "{max(stored_best, if deed is :own_word { 4 } else { 3 })}"
}

test "a tab that slept through a hint doesn't set a record with that attempt" {
  tab = open_anthem(1)
  enter_words(tab, "SAIL-SAFE-WAVE-CAME")
  marked = Stored { words: "SHIP-SAIL-SAFE-WAVE-CAME", hinted: ["HOME"] }
  store_attempts(tab, [marked], is_heard: false)
  if each(true, false) {
    tab.click("Take back")
    enter_words(tab, "CAME")
  }

  enter_words(tab, "HOME")
  expect shown_result(tab) == "Finished in 5 turns, at par. With hints."
    and shown_records(tab) == ""
}

test "a tab that slept through an anthem's turns shows them, and doesn't overwrite them" {
  tab = open_anthem(1)
  store_attempts(tab, [Stored { words: "SHIP-SAIL-SAFE", record: 5 }], is_heard: false)
  type_letters(tab, "SKIP")
  button = each("Sing", "Hint", "Take back", "Start again")
  tab.click(button)
  if button == "Start again" { tab.click("Keep singing") }
  expect shown_word(tab) == "SAFE"
  tab.click("Mute")
  tab.reload()
  expect shown_word(tab) == "SAFE" and shown_records(tab) == "1:5"
}

test "a tab that slept through the free song's turns shows them, and doesn't overwrite them" {
  tab = open_game()
  text = store_free_song(tab, "SING-SONG-LONE", is_heard: false)
  type_letters(tab, "RING")
  button = each("Sing", "Hint", "New song")
  tab.click(button)
  if button == "New song" { tab.click("Keep singing") }
  expect shown_word(tab) == "LONE"
  expect tab.stored(:local, free_song_key) == text
}

test "a tab that slept through another anthem leaves that one as it is" {
  tab = open_anthem(2)
  enter_words(tab, "SONG")
  button = each("Sing", "Hint", "Take back", "Start anew")
  type_letters(tab, "LONG")
  if button == "Start anew" { tab.click("Start again") }
  attempts = [Stored { words: "SHIP-SAIL", record: 5 }, Stored { words: "SING-SONG" }]
  store_attempts(tab, attempts, is_heard: false)
  tab.click(button)
  pick_anthem(tab, 1)
  expect shown_word(tab) == "SAIL" and shown_records(tab) == "1:5"
}

test "a tab that slept through a song's first turn still asks before it replaces it" {
  tab = open_tab(each(lone_link, loss_link))
  store_free_song(tab, "SING-RING", is_heard: false)
  store_attempts(tab, [Stored { words: "MEET-MIST" }], is_heard: false)
  tab.click(sing_on)
  expect tab.is_visible("Replace it")
}

test "what another tab does while the question waits isn't lost" {
  enter_words(open_anthem(5), "MIST")
  tab = take_up_link(loss_link)
  attempts = [Stored { words: "MEET-MIST", record: 10 }, Stored { words: "SHIP-SAIL" }]
  store_attempts(tab, attempts, is_heard: each(true, false))
  tab.click("Replace it")
  expect shown_word(tab) == "LOSS" and shown_records(tab) == "5:10"
  pick_anthem(tab, 1)
  expect shown_word(tab) == "SAIL"
}

test "a yes replaces nothing if the song has changed, and the page asks about it as it is now" {
  other = open_game()
  enter_words(other, "RING")
  tab = take_up_link(lone_link)
  enter_words(other, "RANG-BANK")
  tab.click("Replace it")
  expect written_song(other) == "SING-RING-RANG-BANK"
  expect tab.is_visible("Yours is at BANK after 3 turns, and it won't be kept.")
  (answer, kept) = each(("Keep it", "SING-RING-RANG-BANK"), ("Replace it", "SING-SONG-LONE"))
  tab.click(answer)
  expect written_song(other) == kept and tab.count(css("dialog")) == 0
}

test "a turn in another song doesn't make the page ask again" {
  other = open_game()
  enter_words(other, "RING")
  tab = take_up_link(lone_link)
  pick_anthem(other, 1)
  enter_words(other, "SAIL")
  tab.click("Replace it")
  expect written_song(tab) == "SING-SONG-LONE" and tab.is_visible(css(".keyboard"))
  expect shown_word(other) == "SAIL"
}

test "a hint doesn't make the page ask again, and Start again clears its mark" {
  (tab, other) = (open_anthem(1), open_game())
  enter_words(tab, "SAIL")
  tab.click("Start again")
  other.click("Hint")
  expect shown_word(other) != "SAIL"
  tab.click("Start anew")
  expect written_song(tab) == "SHIP" and tab.count(css("dialog")) == 0
  enter_words(tab, "SAIL-SAFE-WAVE-CAME-HOME")
  expect shown_result(tab) == "Finished in 5 turns, at par." and shown_records(tab) == "1:5"
}

test "Start again and New song ask again if the song has changed" {
  is_anthem = each(true, false)
  (tab, other) = if is_anthem {
    (open_anthem(1), open_tab("/"))
  } else {
    (open_game(), open_game())
  }

  (first, more) = if is_anthem { ("SAIL", "SAFE-WAVE") } else { ("SANG", "SANE-WAVE") }
  enter_words(tab, first)
  tab.click(if is_anthem { "Start again" } else { "New song" })
  enter_words(other, more)
  tab.click("Start anew")
  expect written_song(other).ends_with("{first}-{more}")
  expect tab.is_visible(
    "Yours can still go on, and it won't be kept. It's now at WAVE after 3 turns."
  )
  tab.click("Start anew")
  expect other.count(css(".bar")) == 1 and tab.count(css("dialog")) == 0
  expect (shown_word(tab) == "SHIP") == is_anthem
}

test "New song asks again about a song that has ended meanwhile, which can then be kept" {
  (tab, other) = (open_game(), open_game())
  enter_words(tab, "RING")
  tab.click("New song")
  enter_words(other, "KING-WING")
  tab.click("Start anew")
  expect tab.is_visible("Yours has ended, and it won't be kept. It's now at WING after 3 turns.")
  tab.click("Keep it")
  expect written_song(tab) == "SING-RING-KING-WING" and found_and_best(tab) == ["3", "3"]
}

test "a yes goes by what the song is now, whether or not the tab heard of the change" {
  is_link = each(true, false)
  tab = open_tab(if is_link { lone_link } else { "/" })
  store_free_song(tab, "SING-RING")
  tab.click(if is_link { sing_on } else { "New song" })
  (sung, is_spared) = each(("SING-KING", true), ("SING-RING", false), ("TONE", false))
  text = store_free_song(tab, sung, is_heard: each(true, false))
  tab.click(if is_link { "Replace it" } else { "Start anew" })
  expect (tab.stored(:local, free_song_key) == text) == is_spared
  expect tab.is_visible(css("dialog")) == is_spared
}

data Sent { place: u8, turns: u8, is_hinted: Bool }
type Move = open(u8) | sing_one | sing_all | hint | take_back | start_again | reload | take_up(Sent)

// `linked_turns` counts the turns that came in a link, and haven't been taken back.
data Progress {
  turns: Int = 0,
  linked_turns: Int = 0,
  is_hinted: Bool = false,
  has_record: Bool = false,
}

test "whatever two tabs do, each song changes only by what's done in it" (
  moves: [(Bool, Move); 8],
) {
  set_time_limit(5m)
  tabs = [open_anthem(1), open_tab("/")]
  tabs[0].click("Mute")
  var places = [1, 1], songs = List.filled(3, Progress {})
  for (is_second, move) in moves {
    who = if is_second { 1 } else { 0 }
    if move is :take_up(link) { places[who] = link.place % 3 }
    (tab, at) = (tabs[who], places[who])
    script = script_words(at)
    edit progress = songs[at]
    match move {
      :open(pick) => {
        places[who] = pick % 3
        go_to(tab, places[who])
      }
      :sing_one | :sing_all => while progress.turns < script.size - 1 {
        progress.turns += 1
        enter_words(tab, script[progress.turns])
        if progress.turns == script.size - 1
            and not progress.is_hinted
            and progress.linked_turns == 0 {
          progress.has_record = true
        }

        if move is :sing_one { break }
      }
      :hint => {
        tab.press("?")
        tab.press("escape")
        progress.is_hinted = true
      }
      :take_back => if at > 0 {
        tab.click("Take back")
        progress.turns = max(progress.turns - 1, 0)
        progress.linked_turns = min(progress.linked_turns, progress.turns)
      }
      :start_again => if at > 0 {
        tab.click("Start again")
        if progress.turns > 0 { tab.click("Start anew") }
        progress = Progress { has_record: progress.has_record }
      }
      :reload => tab.reload()
      :take_up(link) => {
        turns = link.turns % script.size
        mark = if link.is_hinted { "hints=1&" } else { "" }
        anthem = if at == 0 { "" } else { "anthem={at}&{mark}" }
        tab.visit("/?{anthem}song={sung_so_far(at, turns)}")
        tab.click("Sing on from here")
        if progress.turns > 0 { tab.click("Replace it") }
        progress = Progress { ..progress, turns, linked_turns: turns, is_hinted: link.is_hinted }
      }
    }

    for watcher, place in places {
      now = songs[place]
      expect written_song(tabs[watcher]) == sung_so_far(place, now.turns)
      expect shown_result(tabs[watcher])
        == if place == 0 or now.turns < script_words(place).size - 1 {
          ""
        } else {
          "Finished in {now.turns} turns, at par.{if now.is_hinted { " With hints." } else { "" }}"
        }
    }
  }

  records = script_records(songs.map(progress => progress.has_record))
  for tab in tabs { expect shown_records(tab) == records }
}
