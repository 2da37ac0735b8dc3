// The word that the player is putting together. A singer who hasn't been given a letter keeps the
// one that they have, so it works to type a whole word, or to pick a singer and change one letter.
import ./choir { Singer }
import ./words { Letter, Word }

pub type Draft { letters: [Letter?; 4], pub readonly cursor: Singer }

pub fn Draft.new() -> Draft { Draft { letters: [none; 4], cursor: :bass } }

pub fn Draft.of(word: Word) -> Draft {
  claim every held: Word { result.over(held) == word }

  var draft = Draft()
  for letter in word.letters { draft.write(letter) }
  draft
}

pub fn Draft.letter(self, singer: Singer) -> Letter? { @letters[Int(singer)] }

pub fn Draft.is_empty(self) -> Bool { @letters.all(letter => letter is none) }

fn Draft.is_full(self) -> Bool {
  claim result == every at in 0..4 { @letters[at] is not none }

  @letters.all(letter => letter is not none)
}

// Until the last singer has a letter, the player may be halfway through typing a word.
pub fn Draft.is_finished(self) -> Bool { @letter(:soprano) is not none }

pub fn Draft.over(self, held: Word) -> Word {
  claim every at in 0..4 { result.letters[at] == (@letters[at] else held.letters[at]) }

  var word = held
  for at, letter in @letters { word.letters[at] = letter else held.letters[at] }
  word
}

pub fn Draft.select(edit self, singer: Singer) { @cursor = singer }

// The cursor stops at each end.
pub fn Draft.move(edit self, step: Int) {
  @cursor = Singer.all.get(Int(@cursor) + step) else @cursor
}

pub fn Draft.write(edit self, letter: Letter) {
  @letters[Int(@cursor)] = letter
  @move(1)
}

pub fn Draft.erase(edit self) {
  if @letter(@cursor) is none { @move(-1) }
  @letters[Int(@cursor)] = none
}

spec fn after_letter(draft: Draft, letter: Letter) -> Draft {
  var typed = draft
  typed.write(letter)
  typed
}

spec fn after_word(draft: Draft, word: Word) -> Draft {
  var typed = draft
  for letter in word.letters { typed.write(letter) }
  typed
}

// Whether a letter or a hint filled the draft, the next four letters are the word that's offered.
pub proof fn types_over(draft: Draft, last: Letter, hint: Word, word: Word, held: Word) {
  spec filled = after_letter(draft, last)
  claim if filled.is_full() { after_word(filled, word).over(held) == word }
  claim after_word(Draft.of(hint), word).over(held) == word
}
