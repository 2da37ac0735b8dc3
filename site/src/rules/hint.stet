// A word for a player who's stuck. The game ends only when there's no word left, so there has to be
// a way to find the last of them.
import ./anthem { Attempt }
import ./choir { is_at_last_word, is_legal }
import ./route { Route }
import ./song { Song }
import ./words { Word }

pub fn suggest(song: Song) -> Word? {
  spec choir = song.latest().choir
  claim never panics
  claim if result is some(word) {
    is_legal(choir, word)
  } else {
    every word: Word { not is_legal(choir, word) }
  }

  // A hint is never the last word while another would let the song go on.
  claim if result is some(word) and is_at_last_word(song.latest().choir_after(word)) {
    every other: Word {
      if is_legal(choir, other) { is_at_last_word(song.latest().choir_after(other)) }
    }
  }

  song.latest().choir.ways_on().max_by(word => merit(song, word))
}

// The best word doesn't end the song, is new to it, and leaves the most ways on, in that order.
fn merit(song: Song, word: Word) -> (Bool, Bool, Int) {
  after = song.latest().choir_after(word)
  (after.can_go_on(), not song.has_sung(word), after.ways_on().size)
}

// How far a hint looks for the next goal, once par is out of reach.
const lookahead = 4

// In an anthem, a hint leads toward the goals if it can.
pub fn guide(attempt: Attempt) -> Word? {
  spec choir = attempt.song.latest().choir
  claim if result is some(word) {
    is_legal(choir, word)
  } else {
    every word: Word { not is_legal(choir, word) }
  }

  // A way can begin with a held chord, but only when there's no word to hint at.
  if toward_goals(attempt) is some(word) and attempt.song.latest().choir.refusal(word) is none {
    return word
  }

  suggest(attempt.song)
}

fn toward_goals(attempt: Attempt) -> Word? {
  song = attempt.song
  goals = attempt.anthem.goals()[attempt.reached().size..]
  if goals.is_empty() { return none }

  route = Route(goals)
  turns_to_par = attempt.anthem.par - (song.turns.size - 1)
  if route.toward_finish(song, turns_to_par) is some(word) { return word }
  for turns in 1..=lookahead {
    if route.toward_next_goal(song, turns) is some(word) { return word }
  }

  none
}
