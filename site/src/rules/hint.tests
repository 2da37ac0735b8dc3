import ./anthem { Anthem, attempt_of, fifth_in_ten }
import ./song { blocked_song, song_of }
import ./words { word }

test "a hint finds the only word that's left, and there's none when no word is" {
  expect suggest(song_of("SING-RING-KING-KINK")) == word("KOOK")
  expect suggest(song_of(each("SING-RING-KING-WING", blocked_song))) is none
}

// ONYX is new to this song, but only held chords and the ending can follow it.
test "a hint would sooner repeat a word than give one that's certain to end the song" {
  sung = "SING-SWAG-SMUG-CHUG-CRUX-DRUB-DRIP-ARIA-ALGA-ALLY-ABLY-ONLY-OOZY-ORZO-OUZO-FUZZ-QUIZ-"
    + "BUZZ-JAZZ-HAZY-RAZZ-RACE-ROCK-LICK-PICK-MINK-TINY-TUNS-BUNG-BUFF-RUFF-DOFF-DOJO-MOJO-COHO-"
    + "ECHO-ACHY-ICKY-INKY-IRKS-ILLS-PLUS-PUBS-PUMP-PUTT-AUTO-VETO-ONTO"
  expect suggest(song_of(sung)) == word("ORZO")
}

test "following the hints reaches dawn from any opening, without a word twice" {
  set_time_limit(120s)
  var song = Song(words.openings[each(0..words.openings.size)])
  for _ in 0..40 {
    expect song.sing(suggest(song) else panic("there's no hint"))
  }

  expect song.latest().hour() == :dawn
}

test "following an anthem's hints finishes it at par" {
  set_time_limit(2m)
  anthem = Anthem.all[each(0..Anthem.all.size)]
  var attempt = Attempt(anthem)
  for _ in 0..anthem.par {
    hinted = guide(attempt) else panic("there's no hint")
    attempt = attempt_of("{attempt.song.text()}-{hinted.text()}")
  }

  expect attempt.finish() == anthem.par
}

// These were worked out by a separate program.
test "once par is lost, a hint begins a shortest way to the next goal, of up to four turns" {
  (sung, hinted) = each(
    ("SHIP-SKIP", "SAIL"),
    ("SHIP-SAIL-WAIT-KNIT", "KNOT"),
    ("LOST-POUT-PINT-WENT", "TEND"),
    ("LOST-POUT-PINT-WENT-VEND-REND-REDO-RIDS-RATS-TATS-NABS-NAVY", "NOVA"),
  )
  expect guide(attempt_of(sung)) == word(hinted)
}

test "a hint ends the song only to finish the anthem" {
  expect guide(attempt_of(fifth_in_ten.strip_suffix("-RING") else "")) == word("RING")

  // SPIN is the next goal, and would be the last word. Any other way to it takes five turns.
  attempt = attempt_of(each("WOOL-SOIL-SHIV-STIR", "WOOL-YOWL-SOIL-SKIM-SKID"))
  expect attempt.song.latest().choir_after(word("SPIN")).is_over()
  expect guide(attempt) == suggest(attempt.song) and guide(attempt) != word("SPIN")
}

test "after the finish, and when no word fits, an anthem's hint is the free song's" {
  sung = each("SHIP-SAIL-SAFE-WAVE-CAME-HOME", "SING-RING-KING-WING", blocked_song)
  expect guide(attempt_of(sung)) == suggest(song_of(sung))
}

// Whether these goals can be sung in this many turns. It shares nothing with route.stet, and goes
// only by the fact that a turn changes at most two letters.
fn can_sing(song: Song, goals: [Word], turns: Int, may_end: Bool) -> Bool {
  if goals.is_empty() { return may_end or has_another_word(song) }
  held = song.latest().choir.word
  if goals[0].letters.any(letter => song.latest().choir.echo_turns(letter) >= turns) {
    return false
  }

  var later = 0
  for at in 1..goals.size { later += goals[at - 1].distance(goals[at]).ceil_div(2) }
  words.listed.any(next => {
    held.distance(next) <= 2
      and next.distance(goals[0]) <= 2 * (turns - 1 - later)
      and can_begin(song, next, goals, turns, may_end)
  })
}

fn has_another_word(song: Song) -> Bool {
  var held = copy song
  while held.latest().choir.must_hold() { _ = held.sing(song.latest().choir.word) }
  not held.latest().choir.is_over()
}

fn can_begin(song: Song, next: Word, goals: [Word], turns: Int, may_end: Bool) -> Bool {
  if not song.latest().choir.allows(next) { return false }
  var longer = copy song
  longer.sing(next)
    and can_sing(longer, if next == goals[0] { goals[1..] } else { goals }, turns - 1, may_end)
}

// A step either follows the hint or strays from it.
test "wherever a player strays, the hint is one that a plain search allows" (
  number: u8,
  steps: [u8?; 6],
) {
  set_time_limit(5m)

  // The plain search is too slow for the longer anthems, which test/hinting.py tries.
  var attempt = Attempt(Anthem.all[number % 5])
  for step in steps {
    song = copy attempt.song
    hinted = guide(attempt) else break
    goals = attempt.anthem.goals()[attempt.reached().size..]
    if goals.is_empty() { break }
    to_par = attempt.anthem.par + 1 - song.turns.size
    is_last = goals.size == 1
    if can_sing(song, goals, to_par, true) {
      expect can_begin(song, hinted, goals, to_par, true)
    } else if [1, 2, 3, 4].first_where(turns => can_sing(song, goals[..1], turns, is_last))
        is some(turns) {
      expect can_begin(song, hinted, goals[..1], turns, is_last)
    } else {
      expect hinted == suggest(song)
    }

    ways_on = song.latest().choir.ways_on()
    next = if step is some(pick) { ways_on[pick % ways_on.size] } else { hinted }
    attempt = attempt_of("{song.text()}-{next.text()}")
  }
}
