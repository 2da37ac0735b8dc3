// The word that the player is putting together. A singer who hasn't been given a letter keeps the
// one that they have, so it works to type a whole word, or to pick a singer and change one letter.
import ./choir { Singer }
import ./words { Letter, Word }

pub type Draft {
  letters: [Letter?; 4],
  pub readonly cursor: Singer,
  // Whether the last thing that happened to it was that the Soprano was given a letter.
  is_at_end: Bool = false,
}

pub fn Draft.new() -> Draft { Draft { letters: [none; 4], cursor: :bass } }

pub fn Draft.of(word: Word) -> Draft {
  claim every at in 0..4 { result.letters[at] == word.letters[at] }
  claim result.is_at_end

  var draft = Draft()
  for letter in word.letters { draft.write(letter) }
  draft
}

pub fn Draft.letter(self, singer: Singer) -> Letter? { @letters[Int(singer)] }

pub fn Draft.is_empty(self) -> Bool { @letters.all(letter => letter is none) }

// Until the last singer has a letter, the player may be halfway through typing a word.
pub fn Draft.is_finished(self) -> Bool { @letter(:soprano) is not none }

pub fn Draft.over(self, held: Word) -> Word {
  claim every at in 0..4 { result.letters[at] == (@letters[at] else held.letters[at]) }

  var word = held
  for at, letter in @letters { word.letters[at] = letter else held.letters[at] }
  word
}

pub fn Draft.select(edit self, singer: Singer) {
  @cursor = singer
  @is_at_end = false
}

pub fn Draft.move(edit self, step: Int) { @select(@neighbor(step)) }

// The cursor stops at each end.
fn Draft.neighbor(self, step: Int) -> Singer { Singer.all.get(Int(@cursor) + step) else @cursor }

// Letters run on to the Soprano, and the one after that begins another word.
pub fn Draft.write(edit self, letter: Letter) {
  if @is_at_end { self = Draft() }
  @letters[Int(@cursor)] = letter
  @is_at_end = @cursor == :soprano
  @cursor = @neighbor(1)
}

pub fn Draft.erase(edit self) {
  if @letter(@cursor) is none { @cursor = @neighbor(-1) }
  @letters[Int(@cursor)] = none
  @is_at_end = false
}

spec fn after_pick(draft: Draft, singer: Singer) -> Draft {
  var picked = draft
  picked.select(singer)
  picked
}

spec fn after_letter(draft: Draft, letter: Letter) -> Draft {
  var typed = draft
  typed.write(letter)
  typed
}

spec fn after_word(draft: Draft, word: Word) -> Draft {
  var typed = draft
  for letter in word.letters { typed.write(letter) }
  typed
}

spec fn after_rest(draft: Draft, word: Word, first: Singer) -> Draft {
  var typed = draft
  for at in 0..4 {
    if at >= Int(first) { typed.write(word.letters[at]) }
  }

  typed
}

// After a hint, the next four letters are the word that's offered.
pub proof fn types_over(hint: Word, word: Word, held: Word) {
  claim after_word(Draft.of(hint), word).over(held) == word
}

// Whatever the draft was, letters run on from the singer who's picked to the Soprano. The singers
// before that one are left alone, and the next four letters are a whole word.
pub proof fn runs_on(draft: Draft, picked: Singer, typed: Word, word: Word, held: Word) {
  spec filled = after_rest(after_pick(draft, picked), typed, picked)
  claim every at in 0..4 {
    filled.letters[at] == if at < Int(picked) { draft.letters[at] } else { some(typed.letters[at]) }
  }

  claim after_word(filled, word).over(held) == word
}

// Picking a singer and typing a letter changes that singer's letter, and nobody else's.
pub proof fn changes_one(draft: Draft, picked: Singer, letter: Letter) {
  claim every singer: Singer {
    after_letter(after_pick(draft, picked), letter).letter(singer)
      == if singer == picked { some(letter) } else { draft.letter(singer) }
  }
}
