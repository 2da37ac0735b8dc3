// What's shown and stored when the browser's storage is full, in one tab or in two.
import test_tabs { BrowserTab, open_tab }
import ./helpers {
  FakeSpeaker, enter_words, found_and_best, go_to, lone_link, loss_link, not_saved, open_anthem,
  open_game, pick_anthem, script_records, script_words, shown_records, shown_result, shown_word,
  sing_on, sung_so_far, written_song,
}
import ./model { Deed, perform }
import ./music/speaker { Speaker }
import ./stored {
  Stored, anthems_key, best_score_key, free_song_key, store_attempts, store_free_song,
}

with test_tabs, Speaker = FakeSpeaker {}

test "the game can be played when the browser's storage is full" {
  tab = open_game()
  tab.set_storage_full(true)
  enter_words(tab, "SONG-LONE")
  expect shown_word(tab) == "LONE" and found_and_best(tab) == ["2", "2"]
}

test "with storage full, the best score lasts as long as the page does" {
  tab = open_game()
  enter_words(tab, "SONG")
  tab.set_storage_full(true)
  enter_words(tab, "LONE-LORE")
  for deed in [Deed.new_song, :own_word] { perform(tab, deed) }
  expect found_and_best(tab) == ["1", "3"]
}

test "with storage full, every attempt lasts as long as the page does" {
  tab = open_anthem(1)
  enter_words(tab, "SAIL")
  tab.set_storage_full(true)
  enter_words(tab, "SAFE-WAVE-CAME-HOME")
  pick_anthem(tab, 2)
  enter_words(tab, "SONG")
  pick_anthem(tab, 1)
  expect shown_word(tab) == "HOME" and shown_records(tab) == "1:5"
  expect tab.is_visible(not_saved)
}

test "with storage full, a song that's taken up lasts as long as the page does" {
  (link, next) = each((lone_link, "LORE"), (loss_link, "VOWS"))
  tab = open_tab(link)
  tab.set_storage_full(true)
  tab.click(sing_on)
  enter_words(tab, next)
  expect "{link}-{next}".ends_with("song={written_song(tab)}")
  expect tab.is_visible(not_saved)
}

test "a best score that couldn't be saved with its song outlasts that song" {
  tab = open_tab("/")
  store_free_song(tab, "SING-SONG-LONE-LORE")
  expect found_and_best(tab) == ["3", "3"]
  perform(tab, :new_song)
  expect found_and_best(tab) == ["0", "3"]
}

// Sings these words while the storage is full, and then frees it.
fn sing_unsaved(tab: BrowserTab, words: Str) {
  tab.set_storage_full(true)
  enter_words(tab, words)
  expect tab.is_visible(not_saved)
  tab.set_storage_full(false)
}

test "after a failed save, a tab leaves another anthem and its record as they were saved" {
  first = open_anthem(2)
  first.click("Mute")
  enter_words(first, "RING")
  sing_unsaved(first, "RANG")
  second = open_anthem(1)
  enter_words(second, "SAIL-SAFE-WAVE-CAME-HOME")
  enter_words(first, "BANK")
  expect not first.is_visible(not_saved)
  for tab in [first, second] { tab.reload() }
  expect written_song(first) == "SING-RING-RANG-BANK"
  expect shown_word(second) == "HOME" and shown_result(second) == "Finished in 5 turns, at par."
  expect shown_records(second) == "1:5"
}

test "unsaved turns give way to the same song as another tab has saved it since" {
  first = open_game()
  first.click("Mute")
  enter_words(first, "LINE")
  sing_unsaved(first, "LONE")
  has_second = each(true, false)
  if has_second {
    second = open_tab("/")
    expect shown_word(second) == "LINE"
    enter_words(second, "LONE-LORE-LARK-DARK")
  }

  enter_words(first, "LORE")
  sung = if has_second { "SING-LINE-LONE-LORE-LARK-DARK" } else { "SING-LINE-LONE-LORE" }
  expect written_song(first) == sung
  first.reload()
  expect written_song(first) == sung
}

test "unsaved turns give way to another tab's hint, even if the attempt was already marked" {
  first = open_anthem(1)
  if each(false, true) { first.click("Hint") }
  enter_words(first, "SAIL")
  sing_unsaved(first, "SAFE")
  second = open_tab("/")
  expect shown_word(second) == "SAIL"
  second.press("?")
  expect written_song(first) == "SHIP-SAIL"
  enter_words(first, "SAFE-WAVE-CAME-HOME")
  expect shown_result(first) == "Finished in 5 turns, at par. With hints."
  expect shown_records(first) == ""
}

test "a tab with unsaved turns that slept through a save shows that, and sings nothing" {
  is_anthem = each(true, false)
  tab = if is_anthem { open_anthem(2) } else { open_game() }
  enter_words(tab, "LINE")
  sing_unsaved(tab, "LONE")
  (key, text) = if is_anthem {
    (anthems_key, store_attempts(tab, [Stored { words: "SING-LINE-LANE" }], is_heard: false))
  } else {
    (free_song_key, store_free_song(tab, "SING-LINE-LANE", is_heard: false))
  }

  // This could follow either LONE or LANE.
  enter_words(tab, "LORE")
  expect written_song(tab) == "SING-LINE-LANE" and shown_word(tab) == "LANE"
  expect tab.stored(:local, key) == text
}

test "a best score that couldn't be saved doesn't replace a better one" {
  tab = open_game()
  sing_unsaved(tab, "SONG")
  tab.store(:local, best_score_key, "9", is_heard: each(true, false))
  enter_words(tab, "LONE")
  expect tab.stored(:local, best_score_key) == "9" and found_and_best(tab) == ["2", "9"]
}

test "an unsaved record outlasts its attempt, unless another tab has saved a better one" {
  tab = open_anthem(2)
  sing_unsaved(tab, "SONG-SOUL-MAUL-MATH-WITH-WIRE-YORE-YOUR-SOUL")
  (theirs, best) = each((12, "2:9"), (6, "2:6"))
  store_attempts(tab, [Stored { words: "SING-RING", record: theirs }])
  expect written_song(tab) == "SING-RING" and shown_records(tab) == best
  enter_words(tab, "RANG")
  expect shown_records(open_tab("/")) == best
}

test "the next save that works has every song's unsaved turns, even once the storage is emptied" {
  tab = open_game()
  for place in [0, 2] {
    go_to(tab, place)
    enter_words(tab, "LINE")
  }

  tab.set_storage_full(true)
  for place in [0, 2] {
    go_to(tab, place)
    enter_words(tab, "LONE")
  }

  tab.set_storage_full(false)
  if each(true, false) {
    for key in [free_song_key, anthems_key] { tab.store(:local, key, none) }
  }

  pick_anthem(tab, 1)
  enter_words(tab, "SAIL")
  expect not tab.is_visible(not_saved)
  other = open_tab("/")
  for place in [0, 2] {
    go_to(other, place)
    expect written_song(other) == "SING-LINE-LONE"
  }
}

type Step = sing | sing_elsewhere(u8) | take_back | reload
data Move { is_second: Bool, is_full: Bool, step: Step }

// What the storage holds, or what a tab shows. Each anthem begins a word short of its finish.
data Held { turns: [Int; 3] = [0, 4, 5], records: [Bool; 3] = [false; 3], best: Int = 0 }

test "whichever saves fail, each song is as it was last saved, or has this tab's turns since" (
  start: u8,
  moves: [Move; 7],
) {
  set_time_limit(5m)
  first = open_tab("/")
  first.click("Mute")
  var saved = Held {}, shown = [Held {}, Held {}], places = [Int(start % 3); 2]
  store_attempts(first, [1, 2].map(at => Stored { words: sung_so_far(at, saved.turns[at]) }))
  go_to(first, places[0])
  tabs = [first, open_tab("/")]
  for move in moves {
    (who, other) = if move.is_second { (1, 0) } else { (0, 1) }
    tab = tabs[who]
    if move.step is :sing_elsewhere(pick) {
      places[who] = pick % 3
      go_to(tab, places[who])
    }

    at = places[who]
    script = script_words(at)
    tab.set_storage_full(move.is_full)
    var now = shown[who]
    if move.step is :reload {
      tab.reload()
      now = saved
    } else if at > 0
        and now.turns[at] > 0
        and (move.step is :take_back or now.turns[at] == script.size - 1) {
      tab.click("Take back")
      now.turns[at] -= 1
    } else {
      now.turns[at] += 1
      enter_words(tab, script[now.turns[at]])
      if at == 0 { now.best = max(now.best, now.turns[0]) }
      if at > 0 and now.turns[at] == script.size - 1 { now.records[at] = true }
    }

    tab.set_storage_full(false)
    shown[who] = now
    if not move.is_full {
      for place in 0..3 {
        if now.turns[place] != saved.turns[place] { shown[other].turns[place] = now.turns[place] }
        if now.records[place] { shown[other].records[place] = true }
      }

      shown[other].best = max(shown[other].best, now.best)
      saved = now
    }

    for watcher, place in places {
      expect written_song(tabs[watcher]) == sung_so_far(place, shown[watcher].turns[place])
    }
  }

  for (tab, held) in [(tabs[0], shown[0]), (tabs[1], shown[1]), (open_tab("/"), saved)] {
    expect shown_records(tab) == script_records(held.records)
  }

  expect (first.stored(:local, best_score_key) else "0") == "{saved.best}"
  for place, key in [free_song_key, anthems_key, anthems_key] {
    text = first.stored(:local, key) else `"SING"`
    expect text.contains("\"{sung_so_far(place, saved.turns[place])}\"")
  }
}
