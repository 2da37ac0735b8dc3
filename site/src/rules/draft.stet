// The word that the player is putting together. A singer who hasn't been given a letter keeps the
// one that they have, so it works to type a whole word, or to pick a singer and change one letter.
import ./choir { Singer }
import ./words { Letter, Word }

pub type Draft { letters: [Letter?; 4], pub readonly cursor: Singer }

pub fn Draft.new() -> Draft { Draft { letters: [none; 4], cursor: :bass } }

pub fn Draft.of(word: Word) -> Draft {
  var draft = Draft()
  for letter in word.letters { draft.write(letter) }
  draft
}

pub fn Draft.letter(self, singer: Singer) -> Letter? { @letters[Int(singer)] }

pub fn Draft.is_empty(self) -> Bool { @letters.all(letter => letter is none) }

// Until the last singer has a letter, the player may be halfway through typing a word.
pub fn Draft.is_finished(self) -> Bool { @letter(:soprano) is not none }

pub fn Draft.over(self, held: Word) -> Word {
  claim every at in 0..4 { result.letters[at] == (@letters[at] else held.letters[at]) }

  var word = held
  for at, letter in @letters { word.letters[at] = letter else held.letters[at] }
  word
}

pub fn Draft.select(edit self, singer: Singer) { @cursor = singer }

// The cursor stops at each end.
pub fn Draft.move(edit self, step: Int) {
  @cursor = Singer.all.get(Int(@cursor) + step) else @cursor
}

pub fn Draft.write(edit self, letter: Letter) {
  @letters[Int(@cursor)] = letter
  @move(1)
}

pub fn Draft.erase(edit self) {
  if @letter(@cursor) is none { @move(-1) }
  @letters[Int(@cursor)] = none
}
