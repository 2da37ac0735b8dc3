// What holds over many turns of any song. The claims in choir.stet and song.stet go a turn at a
// time.
import ./song { Song, is_fair, is_first_time }
import ./words { Letter, Word }

// The night has moved on by just the number of different words that were sung after the opening.
pub proof fn counts_different_words(song: Song, turn: Int) {
  require 0 <= turn < song.turns.size
  claim song.turns[turn].new_words
    == range_list(1, turn + 1).count(at => is_first_time(song.turns, at))
}

// Taking back a turn gives the song that there was before it. The choir, the hour, the goals and
// the music are all worked out from that.
pub proof fn takes_back(song: Song, word: Word) {
  require song.latest().choir.allows(word)
  claim sung_and_taken_back(song, word) == song
}

fn sung_and_taken_back(song: Song, word: Word) -> Song? {
  var changed = copy song
  if not changed.sing(word) { return none }
  changed.take_back()
  changed
}

// Nobody holds a letter through more than three turns.
pub proof fn always_breathes(song: Song, first: Int, last: Int, at: Int) {
  require 0 <= first <= last < song.turns.size, 0 <= at < 4
  require every turn in first..=last {
    song.turns[turn].choir.word.letters[at] == song.turns[first].choir.word.letters[at]
  }

  claim last - first + song.turns[last].choir.breaths[at] <= 3

  if last > first { always_breathes(song, first, last - 1, at) }
}

// A letter that leaves the word isn't heard again until its hour's echo has died away.
pub proof fn stays_unsung(song: Song, turn: Int, later: Int, letter: Letter) {
  require 0 <= turn < later < song.turns.size
  require song.turns[turn].choir.word.has(letter), not song.turns[turn + 1].choir.word.has(letter)
  require later <= turn + 1 + song.turns[turn].hour().echo_length
  claim not song.turns[later].choir.word.has(letter)
  claim song.turns[later].choir.echo_turns(letter)
    == turn + 1 + song.turns[turn].hour().echo_length - later

  if later > turn + 1 { stays_unsung(song, turn, later - 1, letter) }
}

// No letter is forbidden unless it was sung within the last eight turns.
pub proof fn only_sung_letters_echo(song: Song, turn: Int, letter: Letter) {
  require 0 <= turn < song.turns.size, song.turns[turn].choir.is_echoing(letter)
  claim any earlier in 0..turn {
    song.turns[earlier].choir.word.has(letter)
      and turn - earlier + song.turns[turn].choir.echo_turns(letter) <= 9
  }

  if turn > 0 and song.turns[turn - 1].choir.is_echoing(letter) {
    only_sung_letters_echo(song, turn - 1, letter)
  }
}

// The dome has two places for each number of turns left, so a third such echo would be hidden.
pub proof fn at_most_two_fade_together(song: Song, turn: Int, a: Letter, b: Letter, c: Letter) {
  require 0 <= turn < song.turns.size, a < b < c

  spec choir = song.turns[turn].choir
  claim if choir.echo_turns(a) == choir.echo_turns(b) == choir.echo_turns(c) {
    not choir.is_echoing(a)
  }

  if turn > 0 {
    at_most_two_fade_together(song, turn - 1, a, b, c)
    echo_fits_the_hour(song, turn - 1, a)
    echo_fits_the_hour(song, turn - 1, b)
    echo_fits_the_hour(song, turn - 1, c)
    before = song.turns[turn - 1]
    prove is_fair(before, song.turns[turn])
    leaves_at_most_two(before.choir.word, choir.word, a, b, c)
  }
}

proof fn echo_fits_the_hour(song: Song, turn: Int, letter: Letter) {
  require 0 <= turn < song.turns.size
  claim song.turns[turn].choir.echo_turns(letter) <= song.turns[turn].hour().echo_length

  if turn > 0 { echo_fits_the_hour(song, turn - 1, letter) }
}

proof fn leaves_at_most_two(word: Word, next: Word, a: Letter, b: Letter, c: Letter) {
  require word.distance(next) <= 2, a < b < c
  claim not (word.has(a) and word.has(b) and word.has(c))
    or next.has(a)
    or next.has(b)
    or next.has(c)
}
