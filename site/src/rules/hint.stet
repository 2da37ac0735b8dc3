// A word for a player who's stuck. The game ends only when there's no word left, so there has to be
// a way to find the last of them.
import ./choir { is_legal }
import ./song { Song }
import ./words { Word }

pub fn suggest(song: Song) -> Word? {
  spec choir = song.latest().choir
  claim never panics
  claim if result is some(word) {
    is_legal(choir, word)
  } else {
    every word: Word { not is_legal(choir, word) }
  }

  song.latest().choir.ways_on().max_by(word => merit(song, word))
}

// The best word doesn't end the song, is new to it, and leaves the most ways on, in that order.
fn merit(song: Song, word: Word) -> (Bool, Bool, Int) {
  after = song.latest().choir_after(word)
  (not after.is_over(), not song.has_sung(word), after.ways_on().size)
}
