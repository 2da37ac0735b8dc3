import ./words { word }

// This reaches dawn with its last word.
pub const whole_night = "SING-LINE-LONE-LORE-LARK-DARK-DUSK-DUST-MOST-MELT-BELL-BALE-RARE-CARE-"
  + "CURE-CUES-SEES-TEES-TEST-MIST-MASS-MANS-BANS-BARN-BORN-BONE-TONE-FINE-KIND-WILD-HILL-HALL-"
  + "HARP-PARS-POTS-VOTE-NOTE-DOME-DEMO-DELL-WILL"

// After this, the echoes block every word although nobody is exhausted, so the choir has to hold.
pub const blocked_song = "SING-BINS-BASS-BALL-DOLL-DORM-DODO-UNDO-INTO-INKY-IFFY"

pub fn song_of(text: Str) -> Song { Song.read(text) else panic("that song breaks a rule") }

test "the hour changes at every eighth new word, and its echoes last a turn longer" {
  turns = song_of(whole_night).turns
  expect [0, 7, 8, 16, 24, 32, 39, 40].map(at => turns[at].hour().name)
    == ["vespers", "vespers", "compline", "nocturn", "matins", "lauds", "lauds", "dawn"]

  // MOST was sung in Vespers, and left DUST's D. MELT was sung in Compline, and left the O.
  expect turns[8].choir.echo_turns('D') == 3 and turns[9].choir.echo_turns('O') == 4
  expect night.hour_after(1000) == :dawn
}

test "a word may be sung again, but doesn't move the night on" {
  song = song_of("MATE-TAME-MATE-META-MATE")
  expect song.turns.map(turn => turn.new_words) == [0, 1, 1, 2, 2]
  expect song.found([]) == 2 and song.found(["META", "MOTE"]) == 1
}

test "when the echoes block every word, the choir holds and the game goes on" {
  var song = song_of(blocked_song)
  expect song.latest().choir.must_hold() and not song.latest().choir.is_over()
  expect song.sing(word("IFFY"))
  expect song.latest().choir.breaths == [0, 2, 2, 1]
  expect not song.sing(word("IFFY"))
  expect song.latest().choir.ways_on() == [word("DEFY")]
}

test "turns are taken back one at a time, as far as the opening" {
  sung = each(whole_night, blocked_song + "-IFFY", "SING-RING-KING-WING").split('-').list()
  var song = song_of(sung.join("-"))
  for size in reverse 0..sung.size {
    song.take_back()
    expect song == song_of(sung[..max(size, 1)].join("-"))
  }
}

test "text that isn't a fair song can't be read" {
  expect Song.read(each("", "-", "SING-", "XXXX", "SING-SING", "SING-SONG-SING", "SING SONG"))
    is none
  expect Song.read("SING-RING-KING-WING-WINE") is none
  expect song_of("sing-song").text() == "SING-SONG"
}

// The model below works everything out from the words alone, and keeps no counters.
pub fn model_breath(sung: [Text], at: Int) -> Int {
  var held = 0
  while held + 1 < sung.size and sung[sung.size - held - 2][at] == sung[sung.size - 1][at] {
    held += 1
  }

  3 - held
}

pub fn model_echo(sung: [Text], letter: u8) -> Int {
  last_heard = sung.find_last_where(text => text.has(letter)) else return 0
  if last_heard == sung.size - 1 { return 0 }
  new_words = Set.of(sung[..last_heard + 1]).size - 1
  max(min(3 + new_words / 8, 8) - (sung.size - last_heard - 2), 0)
}

test "any game agrees with a plain model, and reads back from its text" (picks: [u8; 24]) {
  set_time_limit(120s)
  var song = song_of("SING")
  for pick in picks {
    ways_on = song.latest().choir.ways_on()
    if ways_on.is_empty() { break }
    expect song.sing(ways_on[pick % ways_on.size])
    sung = song.turns.map(turn => turn.choir.word.text())
    now = song.latest().choir
    for at in 0..4 { expect now.breaths[at] == model_breath(sung, at) }
    for letter in words.alphabet { expect now.echo_turns(letter) == model_echo(sung, letter) }
  }

  expect Song.read(song.text()) == song
}
