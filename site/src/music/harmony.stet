// Chooses the notes. A singer who holds a letter holds its note too, so those who change have to
// find the sweetest chord that they can around the others.
import ../rules/choir { Singer }
import ../rules/night { Hour }
import ../rules/words { Letter, Word }

// Pitches are MIDI's numbers, in which middle C is 60. A chord has one for each singer.
type Pitch = Int where 0 <= it <= 127
pub type Chord = [Pitch; 4]

// D major, spread wide.
pub const opening_chord: Chord = [50, 57, 66, 74]
const tonic = 50

pub table compass(singer: Singer) -> (Int, Int) {
  :bass    => (43, 57)
  :tenor   => (50, 65)
  :alto    => (57, 72)
  :soprano => (64, 79)
}

// The mode darkens by one note an hour until Matins, and then brightens to major.
table mode(hour: Hour) -> [Int; 7] {
  :vespers  => [0, 2, 4, 5, 7, 9, 10]
  :compline => [0, 2, 3, 5, 7, 9, 10]
  :nocturn  => [0, 2, 3, 5, 7, 8, 10]
  :matins   => [0, 1, 3, 5, 7, 8, 10]
  :lauds    => [0, 2, 3, 5, 7, 9, 10]
  :dawn     => [0, 2, 4, 5, 7, 9, 11]
}

fn degree(pitch: Int) -> Int { (pitch - tonic).floor_mod(12) }

pub fn is_in_mode(pitch: Int, hour: Hour) -> Bool { mode(hour).has(degree(pitch)) }

pub fn frequency(pitch: Int) -> F64 { 440.0 * (F64(pitch - 69) / 12.0).exp2() }

pub fn next_chord(chord: Chord, before: Word, after: Word, hour: Hour) -> Chord {
  claim never panics

  // A held letter is one unbroken note, and a new letter is always heard as a new note.
  claim every at in 0..4 {
    (result[at] == chord[at]) == (after.letters[at] == before.letters[at])
  }

  var candidates = List<Chord>()
  for bass_at, bass in pitches_for(:bass, chord, before, after, hour) {
    invariant bass_at == 0 or not candidates.is_empty()

    for tenor_at, tenor in pitches_for(:tenor, chord, before, after, hour) {
      invariant tenor_at == 0 or not candidates.is_empty()

      for alto_at, alto in pitches_for(:alto, chord, before, after, hour) {
        invariant alto_at == 0 or not candidates.is_empty()

        for soprano_at, soprano in pitches_for(:soprano, chord, before, after, hour) {
          invariant soprano_at == 0 or not candidates.is_empty()

          candidates.push([bass, tenor, alto, soprano])
        }
      }
    }
  }

  candidates.min_by(next => roughness(next) + strain(chord, next, after))
    else panic("every compass has several notes of every mode")
}

fn pitches_for(singer: Singer, chord: Chord, before: Word, after: Word, hour: Hour) -> List<Pitch> {
  claim never panics
  claim not result.is_empty()

  at = Int(singer)
  if after.letters[at] == before.letters[at] { return [chord[at]] }
  (lowest, highest) = compass(singer)
  List
    .filled_by(highest - lowest + 1, step => Pitch(lowest + step))
    .filter(pitch => pitch != chord[at] and is_in_mode(pitch, hour))
}

// How unpleasant a chord is by itself. The weights here and in `strain` share one scale.
fn roughness(chord: Chord) -> Int {
  var total = 0
  for upper in 1..4 {
    for lower in 0..upper {
      total += clash(chord[upper] - chord[lower], is_on_bass: lower == 0)
    }
  }

  is_muddy = chord[0] < 50 and chord[1] - chord[0] < 7
  is_hollow = Set.of(chord.map(degree)).size < 3
  is_away_from_home = degree(chord[0]) is not 0 | 7
  total
    + (if is_muddy { 30 } else { 0 })
    + (if is_hollow { 25 } else { 0 })
    + (if is_away_from_home { 6 } else { 0 })
}

fn clash(semitones: Int, is_on_bass: Bool = false) -> Int {
  // The voices have met or crossed.
  if semitones <= 0 {
    90 + dissonance(12 - semitones, false)
  } else {
    dissonance(semitones, is_on_bass)
  }
}

fn dissonance(semitones: Int, is_on_bass: Bool) -> Int {
  match semitones % 12 {
    1 => 200
    6 => 100
    11 => 40
    2 | 10 => 14
    5 if is_on_bass => 20
    8 if is_on_bass => 6
    0 => 6
    else => 0
  }
}

// A singer would rather step than leap, and sings higher the later their letter is in the alphabet.
fn strain(chord: Chord, next: Chord, word: Word) -> Int {
  Singer.all.sum(singer => {
    at = Int(singer)
    3 * (next[at] - chord[at]).abs() + 2 * (next[at] - home_pitch(singer, word.letters[at])).abs()
  })
}

fn home_pitch(singer: Singer, letter: Letter) -> Int {
  (lowest, highest) = compass(singer)
  lowest + (highest - lowest) * Int(letter - 'A') / 25
}
