import random
import ../rules/song { song_of, whole_night }

fn pitches(bar: Bar) -> List<Int> { bar.notes.map(note => note.pitch) }

fn wandering_song(seed: Int) -> Song {
  var song = song_of("SING"), rng = random.new(seed)
  for _ in 0..48 {
    word = rng.choice(song.latest().choir.ways_on()) else break
    expect song.sing(word)
  }

  song
}

test "an echo is the note that its letter was last sung on" {
  bars = compose(song_of("SING-SONG-LONE"))
  expect pitches(bars[0]) == [50, 57, 66, 74]
  expect bars[2].echoes.map(echo => (Char(echo.note.letter), echo.note.pitch, echo.turns_left))
    == [('G', 74, 3), ('I', 57, 2), ('S', 50, 3)]
}

test "singing on never changes the music so far" {
  expect compose(song_of(whole_night))[..4] == compose(song_of("SING-LINE-LONE-LORE"))
}

test "a note changes just when its letter does, and stays in the singer's compass and the mode" {
  bars = compose(wandering_song(each(0..10)))
  for at in 1..bars.size {
    for voice, note in bars[at].notes {
      before = bars[at - 1].notes[voice]
      (lowest, highest) = harmony.compass(note.singer)
      expect lowest <= note.pitch <= highest
      expect (note.pitch == before.pitch) == (note.letter == before.letter)
      expect note.pitch == before.pitch or harmony.is_in_mode(note.pitch, bars[at].hour)
    }
  }
}

// A semitone, a minor ninth, a tritone, or two voices that have met or crossed.
fn is_harsh(chord: [Int]) -> Bool {
  for upper in 1..4 {
    for lower in chord[..upper] {
      if chord[upper] <= lower or (chord[upper] - lower) % 12 is 1 | 6 { return true }
    }
  }

  false
}

test "the harmony is varied, and is harsh in under one bar in a hundred" {
  chords =
    List.filled_by(20, seed => wandering_song(seed)).flat_map(song => compose(song).map(pitches))
  expect chords.count(chord => is_harsh(chord)) * 100 < chords.size
  expect Set.of(chords).size * 3 > chords.size
}
