// The rules of one turn: who may change, what it costs, what echoes, and when the song ends.
import ./words { Letter, Word }

pub const full_breath = 3

pub type Breath = Int where 0 <= it <= full_breath

pub const longest_echo = 8

// For how many turns a letter echoes once it's abandoned.
pub type EchoLength = Int where 3 <= it <= longest_echo
type TurnsLeft = Int where 0 <= it <= longest_echo

// The singers stand in this order, so `Int(singer)` is the place of their letter in the word.
pub table Singer | title: Str {
  bass           | "Bass"
  tenor          | "Tenor"
  alto           | "Alto"
  soprano        | "Soprano"
}

pub data Echo { key letter: Letter, turns_left: Int }

pub type Refusal = unchanged | too_many_changes | echoing(Letter) | unlisted | exhausted(Singer)

pub type Choir {
  pub readonly word: Word,
  pub readonly breaths: [Breath; 4],
  // For each letter from A to Z, the number of turns for which it will still echo.
  lingering: [TurnsLeft; 26],
}
  claim @word.is_listed()
  // Nobody is ever singing a letter that's echoing.
  claim every at in 0..4 { @lingering[@word.letters[at] - 'A'] == 0 }

pub fn Choir.new(opening: Word) -> Choir {
  require opening.is_listed()
  claim result.word == opening
  claim every at in 0..4 { result.breaths[at] == full_breath }
  claim every letter: Letter { not result.is_echoing(letter) }

  Choir { word: opening, breaths: [full_breath; 4], lingering: [0; 26] }
}

pub fn Choir.letter(self, singer: Singer) -> Letter { @word.letters[Int(singer)] }

pub fn Choir.breath(self, singer: Singer) -> Breath { @breaths[Int(singer)] }

pub fn Choir.exhausted(self) -> List<Singer> {
  claim every singer: Singer { result.has(singer) == (@breaths[Int(singer)] == 0) }

  Singer.all.filter(singer => @breath(singer) == 0)
}

pub fn Choir.echo_turns(self, letter: Letter) -> Int { @lingering[letter - 'A'] }

pub fn Choir.is_echoing(self, letter: Letter) -> Bool { @echo_turns(letter) > 0 }

// The echoes for the page to show, in alphabetical order.
pub fn Choir.echoes(self) -> List<Echo> {
  claim every echo in result { echo.turns_left == @echo_turns(echo.letter) > 0 }
  claim every letter: Letter {
    @is_echoing(letter) == result.any(echo => echo.letter == letter)
  }

  claim every at in 1..result.size { result[at - 1].letter < result[at].letter }

  var echoes = List<Echo>()
  for letter in words.alphabet {
    if @is_echoing(letter) {
      echoes.push(Echo { letter, turns_left: @echo_turns(letter) })
    }
  }

  echoes
}

// The brief's rule for a move, written out plainly for the claims below.
pub spec fn is_legal(choir: Choir, next: Word) -> Bool {
  words.listed.has(next) and 1 <= choir.word.distance(next) <= 2 and every at in 0..4 {
    not choir.is_echoing(next.letters[at])
      and (choir.breaths[at] > 0 or next.letters[at] != choir.word.letters[at])
  }
}

// Whether the choir would have the breath to hold its chord for so many turns, and could then
// change to this word.
pub spec fn is_legal_later(choir: Choir, holds: Int, next: Word) -> Bool {
  words.listed.has(next) and 1 <= choir.word.distance(next) <= 2 and every at in 0..4 {
    choir.echo_turns(next.letters[at]) <= holds
      and choir.breaths[at] >= holds
      and (choir.breaths[at] > holds or next.letters[at] != choir.word.letters[at])
  }
}

// No other word can be sung, however long the choir holds this one.
pub spec fn is_at_last_word(choir: Choir) -> Bool {
  every holds in 0..=full_breath {
    every next: Word { not is_legal_later(choir, holds, next) }
  }
}

spec fn is_true_of(reason: Refusal, choir: Choir, next: Word) -> Bool {
  match reason {
    :unchanged => next == choir.word
    :too_many_changes => choir.word.distance(next) > 2
    :echoing(letter) => next.has(letter) and choir.is_echoing(letter)
    :unlisted => not words.listed.has(next)
    :exhausted(singer) =>
      choir.breaths[Int(singer)] == 0 and next.letters[Int(singer)] == choir.letter(singer)
  }
}

// Why the choir can't change to this word, or none if it can.
pub fn Choir.refusal(self, next: Word) -> Refusal? {
  claim (result is none) == is_legal(self, next)
  claim if result is some(reason) { is_true_of(reason, self, next) }
  claim if next == @word { result == :unchanged }

  changes = @word.distance(next)
  if changes == 0 { return :unchanged }
  if changes > 2 { return :too_many_changes }
  if next.letters.first_where(letter => @is_echoing(letter)) is some(letter) {
    return :echoing(letter)
  }

  if not next.is_listed() { return :unlisted }
  for singer in Singer.all {
    if @breath(singer) == 0 and next.letters[Int(singer)] == @letter(singer) {
      return :exhausted(singer)
    }
  }

  none
}

// Every word that the choir could change to.
pub fn Choir.ways_on(self) -> List<Word> {
  claim every next: Word { result.has(next) == is_legal(self, next) }

  words.listed.filter(next => @refusal(next) is none)
}

pub fn Choir.is_over(self) -> Bool {
  claim result == (@breaths.has(0) and every next: Word { not is_legal(self, next) })

  @breaths.has(0) and @ways_on().is_empty()
}

// The echoes can block every word while all four still have breath. That mustn't end the game, so
// then, and only then, the choir may spend a turn on the word that it's already singing.
pub fn Choir.must_hold(self) -> Bool {
  claim result == (not @breaths.has(0) and every next: Word { not is_legal(self, next) })

  not @breaths.has(0) and @ways_on().is_empty()
}

pub fn Choir.allows(self, next: Word) -> Bool {
  claim result == (is_legal(self, next) or (next == @word and @must_hold()))

  // Nobody is made to hold a note with no breath, or to sing what's echoing.
  claim if result {
    every at in 0..4 { @breaths[at] > 0 or next.letters[at] != @word.letters[at] }
  }

  claim if result {
    every letter in next.letters { not @is_echoing(letter) }
  }

  if next == @word { @must_hold() } else { @refusal(next) is none }
}

// A player is never left with a game that isn't over and no turn to take.
pub proof fn never_stuck(choir: Choir) {
  claim choir.is_over() == every next: Word { not choir.allows(next) }
}

// What one turn does to the breaths and the echoes.
pub spec fn follows(before: Choir, after: Choir, echo_length: Int) -> Bool {
  (every at in 0..4 {
    is_held = after.word.letters[at] == before.word.letters[at]
    after.breaths[at] == if is_held { before.breaths[at] - 1 } else { full_breath }
  })
    and every letter: Letter {
      is_abandoned = before.word.has(letter) and not after.word.has(letter)
      after.echo_turns(letter)
        == if is_abandoned { echo_length } else { max(before.echo_turns(letter) - 1, 0) }
    }
}

// The choir as it is after singing the word, or none if it may not.
pub fn Choir.after(self, next: Word, echo_length: EchoLength) -> Choir? {
  claim (result is not none) == @allows(next)
  claim if result is some(choir) { choir.word == next and follows(self, choir, echo_length) }

  if not @allows(next) { return none }
  var breaths = @breaths, lingering = @lingering
  for edit turns in lingering { turns = max(turns - 1, 0) }
  for at, letter in @word.letters {
    breaths[at] = if next.letters[at] == letter { breaths[at] - 1 } else { full_breath }

    // A letter that another singer has, or takes over, hasn't been abandoned.
    if not next.has(letter) { lingering[letter - 'A'] = echo_length }
  }

  Choir { word: next, breaths, lingering }
}

// Whether another word can be sung, either now or after the chords that have to be held first.
pub fn Choir.can_go_on(self) -> Bool {
  claim result == not is_at_last_word(self)

  var choir = copy self
  loop {
    invariant is_at_last_word(choir) == is_at_last_word(self)

    prove every next: Word { is_legal_later(choir, 0, next) == is_legal(choir, next) }
    if words.listed.any(next => choir.refusal(next) is none) { return true }

    prove every next: Word { not is_legal(choir, next) }
    if choir.breaths.has(0) { return false }

    // A held chord abandons no letter, so the length of an echo doesn't matter.
    held = choir.after(choir.word, longest_echo) else panic("a blocked choir with breath may hold")
    proof holding_loses_no_word(choir, held)
    choir = held
  }
}

proof fn holding_loses_no_word(choir: Choir, held: Choir) {
  require choir.must_hold(), held.word == choir.word, follows(choir, held, longest_echo)
  claim is_at_last_word(held) == is_at_last_word(choir)

  prove every holds in 0..=full_breath {
    every next: Word {
      is_legal_later(held, holds, next) == is_legal_later(choir, holds + 1, next)
    }
  }
}
