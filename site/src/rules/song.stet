// A whole game, from its opening word to its latest. It's kept and shared as just its words.
import ./choir { Choir }
import ./night { Hour }
import ./words { Letter, Word }

// How things stand after a turn. `new_words` counts the different words since the opening one.
pub data Turn { choir: Choir, new_words: Size }

pub fn Turn.hour(self) -> Hour {
  claim Int(result) == min(@new_words / 8, 5)

  night.hour_after(@new_words)
}

// For looking ahead to a word that's known to be allowed.
pub fn Turn.choir_after(self, word: Word) -> Choir {
  claim result.word == word and choir.follows(@choir, result, @hour().echo_length)

  @choir.after(word, @hour().echo_length) else panic("that word isn't allowed")
}

pub type Song { pub readonly turns: List<Turn> }
  claim @turns.size > 0 and is_opening(@turns[0])
  // Every turn of every song kept the rules, even if the song came from storage or from a link.
  claim every at in 1..@turns.size { is_fair(@turns[at - 1], @turns[at]) }
  // A word moves the night on the first time that it's sung, and never again.
  claim every at in 1..@turns.size {
    @turns[at].new_words == @turns[at - 1].new_words + if is_first_time(@turns, at) { 1 } else { 0 }
  }
  claim every at, turn in @turns { turn.new_words <= at }

spec fn is_opening(turn: Turn) -> Bool {
  turn.new_words == 0
    and (every at in 0..4 { turn.choir.breaths[at] == 3 })
    and every letter: Letter { not turn.choir.is_echoing(letter) }
}

pub spec fn is_first_time(turns: [Turn], at: Int) -> Bool {
  at < turns.size and every earlier in 0..at { turns[earlier].choir.word != turns[at].choir.word }
}

pub spec fn is_fair(before: Turn, after: Turn) -> Bool {
  before.choir.allows(after.choir.word)
    and choir.follows(before.choir, after.choir, before.hour().echo_length)
}

pub fn Song.new(opening: Word) -> Song {
  require opening.is_listed()
  claim result.turns.size == 1 and result.turns[0].choir.word == opening

  Song { turns: [Turn { choir: Choir(opening), new_words: 0 }] }
}

pub fn Song.latest(self) -> read Turn { @turns[@turns.size - 1] }

pub fn Song.has_sung(self, word: Word) -> Bool { @turns.any(turn => turn.choir.word == word) }

// Takes a turn, or returns false if the rules don't allow it.
pub fn Song.sing(edit self, word: Word) -> Bool {
  claim result == (old self).latest().choir.allows(word)
  claim if result {
    @turns == old @turns + [@latest()] and @latest().choir.word == word
  }

  claim if not result { identical(self, old self) }

  before = @latest()
  after = before.choir.after(word, before.hour().echo_length) else return false
  new_words = if @has_sung(word) { before.new_words } else { before.new_words + 1 }
  @turns.push(Turn { choir: after, new_words })
  true
}

// Undoes the latest turn, unless the song is at its opening.
pub fn Song.take_back(edit self) {
  claim @turns == (old @turns)[..max(old @turns.size - 1, 1)]

  if @turns.size > 1 { @turns.truncate(@turns.size - 1) }
}

// The player's score. It counts each word once, and leaves out the opening and the `unscored` ones.
pub fn Song.found(self, unscored: [Text]) -> Size {
  claim result == range_list(1, @turns.size)
    .count(at => is_first_time(@turns, at) and not unscored.has(@turns[at].choir.word.text()))

  var found = 0
  for at in 1..@turns.size {
    is_new = @turns[at].new_words > @turns[at - 1].new_words
    if is_new and not unscored.has(@turns[at].choir.word.text()) { found += 1 }
  }

  found
}

pub fn Song.words(self) -> List<Text> { @turns.map(turn => turn.choir.word.text()) }

// The words, as in "SING-SONG-LONG".
pub fn Song.text(self) -> Text { @words().join("-") }

pub spec fn spells(parts: [[u8]], song: Song) -> Bool {
  parts.size == song.turns.size
    and every at in 0..parts.size { Word.read(parts[at]) == song.turns[at].choir.word }
}

// Sings the words again from the start. It gives none if any of them breaks a rule.
pub fn Song.read(text: Str) -> Song? {
  claim never panics
  claim if result is some(song) { spells(text.parts('-'), song) }
  claim every song: Song {
    if spells(text.parts('-'), song) { result == song }
  }

  parts = text.split('-').list()
  opening = try Word.read(try parts.first())
  if not opening.is_listed() { return none }
  var song = Song(opening)
  for at in 1..parts.size {
    invariant song.turns.size == at
    invariant every sung in 0..at { Word.read(parts[sung]) == song.turns[sung].choir.word }
    invariant every whole: Song {
      if spells(text.parts('-'), whole) { song.turns == whole.turns[..at] }
    }

    if not song.sing(try Word.read(parts[at])) { return none }
  }

  song
}

// The game is kept as its text after every turn, so one that didn't read back would be lost.
pub proof fn reads_back(song: Song) {
  claim Song.read(song.text()) == song

  texts = song.turns.map(turn => turn.choir.word.text())
  prove every turn in song.turns {
    Word.read(turn.choir.word.text()) == turn.choir.word and not turn.choir.word.text().has('-')
  } by {
    words.reads_back(turn.choir.word)
  }

  splits_back(texts)
  prove spells(song.text().parts('-'), song)
}

proof fn splits_back(texts: [[u8]]) {
  require texts.size > 0, every text in texts { not text.has('-') }
  claim texts.join("-").parts('-') == texts
}
