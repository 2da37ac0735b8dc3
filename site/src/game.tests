import test_tabs { BrowserTab, css, open_tab, wait }
import ./helpers {
  FakeSpeaker, dark_keys, enter_words, found_and_best, go_to, heard_words, open_anthem, open_game,
  pick_anthem, script_records, script_words, set_aside, shown_advice, shown_breaths, shown_echoes,
  shown_hour, shown_records, shown_result, shown_word, start_again, sung_so_far, type_letters,
  written_song,
}
import ./music/speaker { Speaker }
import ./rules/song { dead_end, model_breath, model_echo, whole_night }
import ./stored {
  Stored, best_score_key, free_song_key, store_attempts, store_free_song, unread_key,
}

with test_tabs, Speaker = FakeSpeaker {}

test "the night moves on with each new word, as far as dawn" {
  sung = whole_night.split('-').list()
  tab = open_game()
  enter_words(tab, sung[1..8].join("-"))
  expect tab.is_visible("1 new word until Compline") and shown_hour(tab) == ["Vespers"]
  enter_words(tab, sung[8..11].join("-"))
  expect tab.is_visible("6 new words until Nocturn") and shown_hour(tab) == ["Compline"]
  expect tab.texts(css(".herald")) == ["Compline. Echoes now last 4 turns."]
  wait(6s)
  expect tab.count(css(".herald")) == 0
  expect [1, 2, 3].map(row => tab.attribute(css("section li:nth-child({row}) i"), "style") else "")
    == ["width: 100%;", "width: 25%;", "width: 0%;"]
  enter_words(tab, sung[11..].join("-"))
  expect tab.is_visible("Dawn has come. Sing on!") and found_and_best(tab) == ["40", "40"]
  expect tab.attribute(css("section li:last-child i"), "style") == "width: 100%;"
  expect tab.texts(css("section small")) == [3, 4, 5, 6, 7, 8].map(turns => "{turns}-turn echoes")
}

test "a word that's sung twice is counted once" {
  tab = open_game()
  enter_words(tab, "SIGN-SING-SIGN")
  expect shown_breaths(tab) == [0, 0, 3, 3] and found_and_best(tab) == ["1", "1"]
}

test "a reload keeps the song, and the choice to mute it" {
  tab = open_game()
  tab.click("Mute")
  enter_words(tab, "SONG-LONE")
  tab.reload()
  tab.click("Go on singing")
  expect shown_word(tab) == "LONE" and shown_breaths(tab) == [3, 2, 1, 3]
  expect shown_echoes(tab) == "G3 I2 S3" and heard_words() == "SING"
  tab.click("Mute")
  expect heard_words() == "SING-LONE"
}

test "a new song asks before it ends one in progress, and keeps the best score" {
  tab = open_game()
  enter_words(tab, "SONG-LONE")
  tab.click("New song")
  tab.click("Keep singing")
  expect shown_word(tab) == "LONE"
  type_letters(tab, "B")
  tab.click("New song")
  tab.click("Start anew")
  expect words.openings[1..].any(word => word.text() == shown_word(tab))
  expect shown_echoes(tab) == "" and found_and_best(tab) == ["0", "2"]
}

// Types a word that fits and is new to the song, without a hint.
fn sing_any_word(tab: BrowserTab) {
  sung = tab.texts(css(".bar .word"))
  fresh = Model(sung).moves().filter(word => not sung.has(word))
  enter_words(tab, fresh.first() else panic("no new word fits"))
}

test "the first word of a new song doesn't replace the best score" {
  tab = open_game()
  enter_words(tab, "SONG-LONE-LORE")
  tab.click("New song")
  tab.click("Start anew")
  sing_any_word(tab)
  expect found_and_best(tab) == ["1", "3"]
  tab.click("Mute")
  tab.reload()
  expect found_and_best(tab) == ["1", "3"]
}

test "a best score that couldn't be saved with its song outlasts that song" {
  tab = open_tab("/")
  store_free_song(tab, "SING-SONG-LONE-LORE")
  expect found_and_best(tab) == ["3", "3"]
  perform(tab, :new_song)
  expect found_and_best(tab) == ["0", "3"]
}

test "a tab that slept through a better song doesn't replace its best score" {
  tab = open_game()
  tab.store(:local, best_score_key, "9", is_heard: false)
  enter_words(tab, "SONG")
  expect tab.stored(:local, best_score_key) == "9"
}

test "a song that has ended is replaced only once the player agrees" {
  tab = open_game()
  enter_words(tab, "RING-KING-WING")
  expect tab.is_visible("Ended at Vespers")
  tab.click("Sing another")
  tab.click("Keep it")
  expect shown_word(tab) == "WING"
  tab.click("Sing another")
  tab.click("Start anew")
  expect shown_breaths(tab) == [3, 3, 3, 3] and found_and_best(tab) == ["0", "3"]
}

test "typing on after the last word doesn't throw the finished song away" {
  tab = open_game()
  tab.focus("New song")
  enter_words(tab, "RING-KING-WING-WINE-WIRE")
  expect written_song(tab) == "SING-RING-KING-WING"
}

test "two tabs play the same song, and a turn in one clears the other's half-typed word" {
  (first, second) = (open_game(), open_game())
  type_letters(second, "K")
  enter_words(first, "SONG")
  expect shown_word(second) == "SONG"
  enter_words(second, "LONE")
  expect shown_word(first) == "LONE" and shown_breaths(first) == [3, 2, 1, 3]
}

test "a saved song that breaks the rules is set aside" {
  tab = open_tab("/")
  store_free_song(tab, "SING-SONG-SING")
  if each(false, true) { tab.store(:local, free_song_key, "nonsense") }
  tab.reload()
  enter_words(tab, "RING")
  expect shown_breaths(tab) == [3, 2, 2, 2]
}

test "a song with a word that's no longer listed isn't lost in silence" {
  tab = open_tab("/")
  text = store_free_song(tab, "SING-SONG-LONX-LONE", hinted: ["RING"])
  tab.reload()
  expect tab.is_visible(set_aside)
  enter_words(tab, "RING")
  expect tab.stored(:local, unread_key) == text and found_and_best(tab) == ["1", "1"]
}

// Some of these edits leave a fair song. The rest break its form, or one of the rules.
test "any saved song is shown whole, or else the player is told and a copy is kept" {
  set_time_limit(2m)
  var sung = concat(["SING-LINE-LONE"])
  sung[each(0..sung.size)] = each('A', 'S')
  spelled = sung.utf8_lossy()
  tab = open_tab("/")
  text = store_free_song(tab, spelled, hinted: [])
  tab.reload()
  is_whole = written_song(tab) == spelled
  expect tab.is_visible(set_aside) == not is_whole

  // A hint saves the game.
  tab.press("?")
  expect is_whole or tab.stored(:local, unread_key) == text
}

test "the game can be played when the browser's storage is full" {
  tab = open_game()
  tab.set_storage_full(true)
  enter_words(tab, "SONG-LONE")
  expect shown_word(tab) == "LONE" and found_and_best(tab) == ["2", "2"]
}

test "a hint offers a word without singing it, and that word doesn't count as found" {
  tab = open_game()
  enter_words(tab, "RING-KING-KINK")
  tab.click("Hint")
  tab.press("?")
  expect shown_word(tab) == "KOOK" and shown_breaths(tab) == [2, 0, 0, 3]

  // A page hushes the choir as it unloads, by when a fake speaker is out of reach. So this mutes it
  // first, and speaker.tests reloads with the sound on.
  tab.click("Mute")
  tab.reload()
  enter_words(tab, "KOOK-BOOT")
  expect found_and_best(tab) == ["4", "4"] and tab.is_visible("3 new words until Compline")
}

test "a hint of a word that the player had found doesn't take it away" {
  tab = open_game()
  enter_words(tab, "FINS-YENS-ZEDS-HEWS-HAWK-PACK-PARK-YANK")
  tab.click("Hint")
  expect shown_word(tab) == "YENS" and found_and_best(tab) == ["8", "8"]
}

test "no hint counts as found, however many are taken" {
  tab = open_game()
  for _ in 0..2 {
    tab.click("Hint")
    tab.click("Sing")
  }

  expect tab.count(css(".bar")) == 3 and found_and_best(tab) == ["0", "0"]
  tab.click("Mute")
  tab.reload()
  expect tab.count(css(".bar")) == 3 and found_and_best(tab) == ["0", "0"]
}

test "a new song forgets the last one's hints" {
  tab = open_game()
  tab.click("Hint")
  expect (tab.stored(:local, free_song_key) else "").contains(shown_word(tab))
  tab.click("New song")
  expect (tab.stored(:local, free_song_key) else "").contains(`"hinted":[]`)
}

// What the rules say of a song, from its words alone. It shares only the word list with the page.
data Model { sung: List<Text>, breaths: List<Int>, echoes: List<Int> }

fn Model.new(sung: [Text]) -> Model {
  breaths = List.filled_by(4, at => model_breath(sung, at))
  Model { sung, breaths, echoes: words.alphabet.map(letter => model_echo(sung, letter)) }
}

fn Model.word(self) -> Text { @sung[@sung.size - 1] }

fn Model.neighbors(self) -> List<Text> {
  held = @word()
  words.listed
    .filter(word => [0, 1, 2, 3].count(at => word.letters[at] != held[at]) is 1 | 2)
    .map(word => word.text())
}

fn Model.moves(self) -> List<Text> {
  held = @word()
  moves = @neighbors().filter(word => [0, 1, 2, 3].all(at => {
    @echoes[word[at] - 'A'] == 0 and (@breaths[at] > 0 or word[at] != held[at])
  }))

  if moves.is_empty() and not @breaths.has(0) { [held] } else { moves }
}

fn Model.echo_list(self) -> Text {
  words.alphabet
    .filter(letter => @echoes[letter - 'A'] > 0)
    .map(letter => "{Char(letter)}{@echoes[letter - 'A']}")
    .join(" ")
}

// A neighbor is a listed word within two letters, which may have an echo in it or leave someone
// breathless.
type Typing = legal(u8) | neighbor(u8) | first_letter(Letter) | nothing

test "whatever is typed, the page takes just the turns that a plain model allows" (
  is_blocked: Bool,
  attempts: [Typing; 10],
) {
  set_time_limit(5m)
  start = if is_blocked { dead_end } else { "SING" }
  tab = open_tab("/")
  store_free_song(tab, start)
  tab.press("escape")
  var model = Model(start.split('-').list().map(word => "{word}"))
  for attempt in attempts {
    moves = model.moves()
    expect tab.is_visible("The song has ended") == moves.is_empty()
    if moves.is_empty() { break }
    expect dark_keys(tab) == model.echo_list()

    neighbors = model.neighbors()
    typed: Text = match attempt {
      :legal(pick) => moves[pick % moves.size]
      :neighbor(pick) => neighbors[pick % neighbors.size]
      :first_letter(letter) => "{Char(letter)}"
      :nothing => ""
    }

    enter_words(tab, typed)
    offered = typed + model.word()[typed.size..]
    if moves.has(offered) { model = Model(model.sung + [offered]) }
    expect shown_word(tab) == model.word() and shown_breaths(tab) == model.breaths
    expect shown_echoes(tab) == model.echo_list()
    expect written_song(tab) == model.sung.join("-")
    expect found_and_best(tab)[0] == "{Set.of(model.sung).size - 1}"
  }
}

type Deed = own_word | hinted_word | new_song

fn perform(tab: BrowserTab, deed: Deed) {
  match deed {
    :own_word => sing_any_word(tab)
    :hinted_word => {
      tab.click("Hint")
      tab.click("Sing")
    }
    :new_song => {
      tab.click("New song")
      if tab.is_visible("Start anew") { tab.click("Start anew") }
    }
  }
}

test "only the player's own words score, and the best score is the highest there has been" {
  set_time_limit(5m)
  tab = open_game()
  enter_words(tab, "SONG-LONE")
  var found = 2, record = 2
  for _ in 0..3 {
    deed = Deed.all[each(0..Deed.all.size)]
    perform(tab, deed)
    found = match deed {
      :own_word => found + 1
      :hinted_word => found
      :new_song => 0
    }

    record = max(record, found)
    expect found_and_best(tab) == ["{found}", "{record}"]
  }

  tab.click("Mute")
  tab.reload()
  expect found_and_best(tab) == ["{found}", "{record}"]
}

test "whatever record is stored, and whether or not the page knows, nothing lowers it" {
  set_time_limit(5m)
  stored_best = each(0, 2, 3, 9)
  tab = open_tab("/")
  store_free_song(tab, "SING-SONG-LONE-LORE")
  tab.press("escape")
  tab.store(:local, best_score_key, "{stored_best}", is_heard: each(true, false))
  deed = Deed.all[each(0..Deed.all.size)]
  perform(tab, deed)
  expect tab.stored(:local, best_score_key)
    == "{max(stored_best, if deed is :own_word { 4 } else { 3 })}"
}

test "with storage full, the best score lasts as long as the page does" {
  tab = open_game()
  enter_words(tab, "SONG")
  tab.set_storage_full(true)
  enter_words(tab, "LONE-LORE")
  for deed in [Deed.new_song, :own_word] { perform(tab, deed) }
  expect found_and_best(tab) == ["1", "3"]
}

test "a tab that slept through a hint doesn't set a record with that attempt" {
  tab = open_anthem(1)
  enter_words(tab, "SAIL-SAFE-WAVE-CAME")
  marked = Stored { words: "SHIP-SAIL-SAFE-WAVE-CAME", hinted: ["HOME"] }
  store_attempts(tab, [marked], is_heard: false)
  if each(true, false) {
    tab.click("Take back")
    enter_words(tab, "CAME")
  }

  enter_words(tab, "HOME")
  expect shown_result(tab) == "Finished in 5 turns, at par. With hints."
    and shown_records(tab) == ""
}

test "a tab that slept through some turns shows them, and doesn't overwrite them" {
  tab = open_anthem(1)
  store_attempts(tab, [Stored { words: "SHIP-SAIL-SAFE", record: 5 }], is_heard: false)
  type_letters(tab, "SKIP")
  button = each("Sing", "Hint", "Take back", "Start again")
  tab.click(button)
  if button == "Start again" { tab.click("Keep singing") }
  expect shown_word(tab) == "SAFE"
  tab.click("Mute")
  tab.reload()
  expect shown_word(tab) == "SAFE" and shown_records(tab) == "1:5"
}

test "nor does a tab that slept through the free song's turns" {
  tab = open_game()
  text = store_free_song(tab, "SING-SONG-LONE", is_heard: false)
  type_letters(tab, "RING")
  button = each("Sing", "Hint", "New song")
  tab.click(button)
  if button == "New song" { tab.click("Keep singing") }
  expect shown_word(tab) == "LONE"
  expect tab.stored(:local, free_song_key) == text
}

test "a tab that slept through another anthem leaves that one as it is" {
  tab = open_anthem(2)
  enter_words(tab, "SONG")
  button = each("Sing", "Hint", "Take back", "Start anew")
  type_letters(tab, "LONG")
  if button == "Start anew" { tab.click("Start again") }
  attempts = [Stored { words: "SHIP-SAIL", record: 5 }, Stored { words: "SING-SONG" }]
  store_attempts(tab, attempts, is_heard: false)
  tab.click(button)
  pick_anthem(tab, 1)
  expect shown_word(tab) == "SAIL" and shown_records(tab) == "1:5"
}

data Link { place: u8, turns: u8, is_hinted: Bool }
type Move = open(u8) | sing_one | sing_all | hint | take_back | start_again | reload | take_up(Link)

// `linked_turns` counts the turns that came in a link, and haven't been taken back.
data Progress {
  turns: Int = 0,
  linked_turns: Int = 0,
  is_hinted: Bool = false,
  has_record: Bool = false,
}

test "whatever two tabs do, each song changes only by what's done in it" (
  moves: [(Bool, Move); 8],
) {
  set_time_limit(5m)
  tabs = [open_anthem(1), open_tab("/")]
  tabs[0].click("Mute")
  var places = [1, 1], songs = List.filled(3, Progress {})
  for (is_second, move) in moves {
    who = if is_second { 1 } else { 0 }
    if move is :take_up(link) { places[who] = link.place % 3 }
    (tab, at) = (tabs[who], places[who])
    script = script_words(at)
    edit progress = songs[at]
    match move {
      :open(pick) => {
        places[who] = pick % 3
        go_to(tab, places[who])
      }
      :sing_one | :sing_all => while progress.turns < script.size - 1 {
        progress.turns += 1
        enter_words(tab, script[progress.turns])
        if progress.turns == script.size - 1
            and not progress.is_hinted
            and progress.linked_turns == 0 {
          progress.has_record = true
        }

        if move is :sing_one { break }
      }
      :hint => {
        tab.press("?")
        tab.press("escape")
        progress.is_hinted = true
      }
      :take_back => if at > 0 {
        tab.click("Take back")
        progress.turns = max(progress.turns - 1, 0)
        progress.linked_turns = min(progress.linked_turns, progress.turns)
      }
      :start_again => if at > 0 {
        tab.click("Start again")
        if progress.turns > 0 { tab.click("Start anew") }
        progress = Progress { has_record: progress.has_record }
      }
      :reload => tab.reload()
      :take_up(link) => {
        turns = link.turns % script.size
        mark = if link.is_hinted { "hints=1&" } else { "" }
        anthem = if at == 0 { "" } else { "anthem={at}&{mark}" }
        tab.visit("/?{anthem}song={sung_so_far(at, turns)}")
        tab.click("Sing on from here")
        if progress.turns > 0 { tab.click("Replace it") }
        progress = Progress { ..progress, turns, linked_turns: turns, is_hinted: link.is_hinted }
      }
    }

    for watcher, place in places {
      now = songs[place]
      expect written_song(tabs[watcher]) == sung_so_far(place, now.turns)
      expect shown_result(tabs[watcher])
        == if place == 0 or now.turns < script_words(place).size - 1 {
          ""
        } else {
          "Finished in {now.turns} turns, at par.{if now.is_hinted { " With hints." } else { "" }}"
        }
    }
  }

  records = script_records(songs.map(progress => progress.has_record))
  for tab in tabs { expect shown_records(tab) == records }
}

test "FAVE can be sung, and How to play counts the words" {
  tab = open_game()
  enter_words(tab, "SANE-FAVE")
  expect shown_word(tab) == "FAVE" and shown_breaths(tab) == [3, 2, 3, 2]
  expect shown_echoes(tab) == "G2 I2 N3 S3"
  tab.click("How to play")
  expect tab.has_text(css("dialog"), "The choir knows 2,409 words.")
}

test "the song ends when no word can relieve the exhausted singers, and its last chord fades" {
  (words, reason) = each(
    ("SANK-SATE-STYE", "No word can relieve the Bass."),
    ("ZINC-FIND-MINX", "No word can relieve the Tenor and Alto."),
    ("RING-KING-WING", "No word can relieve the Tenor, Alto and Soprano."),
  )
  tab = open_game()
  hushes = Speaker.hush.calls.size
  enter_words(tab, words)
  expect tab.is_visible("The song has ended")
  expect tab.is_visible("{reason} The choir sang 3 new words, and reached Vespers.")
  type_letters(tab, "BE")
  expect words.ends_with(shown_word(tab)) and Speaker.hush.calls.size == hushes
  wait(4s)
  expect Speaker.hush.calls.size == hushes + 1
}

test "the song goes on while even one word would do" {
  tab = open_game()
  enter_words(tab, "RING-KING-KINK")
  expect shown_advice(tab)
    == "The Tenor and Alto are out of breath and must change. 1 word would fit."
  enter_words(tab, "KOOK")
  expect shown_breaths(tab) == [1, 3, 3, 2]
}

test "a choir that's blocked but has breath holds its chord" {
  tab = open_game()
  enter_words(tab, "BINS-BASS-BALL-DOLL-DORM-DODO-UNDO-INTO-INKY-IFFY")
  expect shown_advice(tab).starts_with("The echoes block every word")
  expect shown_breaths(tab) == [1, 3, 3, 2] and shown_echoes(tab) == "D1 K4 N4 O3 T3 U1"
  tab.click("Hold")
  expect shown_breaths(tab) == [0, 2, 2, 1] and shown_echoes(tab) == "K3 N3 O2 T2"
  enter_words(tab, "DEFY")
  expect shown_word(tab) == "DEFY"
}

test "a blocked choir doesn't hold its chord for a word that's refused" {
  (word, reason) = each(
    ("INKY", "N is still echoing, for 4 more turns."),
    ("IFFX", "IFFX isn't in the choir's word list."),
    ("X", "XFFY isn't in the choir's word list."),
  )
  tab = open_game()
  enter_words(tab, "BINS-BASS-BALL-DOLL-DORM-DODO-UNDO-INTO-INKY-IFFY")
  type_letters(tab, word)
  expect tab.texts(css(".key.sing")) == ["Sing"] and tab.count(css(".key.ready")) == 0
  if each(true, false) { tab.press("enter") } else { tab.click("Sing") }
  expect shown_advice(tab) == reason
  expect shown_breaths(tab) == [1, 3, 3, 2] and shown_echoes(tab) == "D1 K4 N4 O3 T3 U1"

  // Typing the held word holds it, as an empty draft does.
  type_letters(tab, "IFFY")
  expect tab.texts(css(".key.ready")) == ["Hold"]
  tab.press("enter")
  expect shown_breaths(tab) == [0, 2, 2, 1]
}
