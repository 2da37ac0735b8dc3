// Letters, words, and the list of words that may be sung.

pub type Letter = u8 where 'A' <= it <= 'Z'

pub const alphabet: List<Letter> = List.filled_by(26, at => Letter('A' + at))

// A word has one letter for each singer.
pub data Word { letters: [Letter; 4] }

const word_file: [u8] = embed "words.txt"

pub const listed: List<Word> = read_words(word_file)

// The same words, for a hint's search, which looks up tens of thousands.
type Lookup { words: Set<Word> }
  claim every word: Word { @words.has(word) == listed.has(word) }

fn Lookup.new() -> Lookup { Lookup { words: Set.of(listed) } }

const lookup = Lookup()

// The words that a song may open with. Each has plenty of ways on.
pub const openings: List<Word> =
  read_words("SING TONE TUNE DOME BELL NOTE LUTE HARP CALM MOON WIND HOPE SOUL DUSK LAMP HALL")

pub fn read_words(file: [u8]) -> List<Word> {
  file.words().list().map(entry => Word.read(entry) else panic("a word list has a bad entry"))
}

// Reads one letter, in either case.
pub fn read_letter(text: [u8]) -> Letter? {
  [byte] = text.upper_ascii() else return none
  Letter.of(byte)
}

pub fn letter_text(letter: Letter) -> Text { "{Char(letter)}" }

// Reads any four letters, in either case, whether or not they're listed.
pub fn Word.read(text: [u8]) -> Word? {
  claim if result is some(word) { word.letters == text.upper_ascii() }

  [a, b, c, d] = text.upper_ascii() else return none
  Word { letters: [try Letter.of(a), try Letter.of(b), try Letter.of(c), try Letter.of(d)] }
}

pub fn Word.text(self) -> Text { @letters.map(letter_text).join("") }

pub proof fn reads_back(word: Word) {
  claim word.text() == word.letters
  claim Word.read(word.text()) == word
  claim not word.text().has('-')
}

pub fn Word.is_listed(self) -> Bool {
  claim result == listed.has(self)

  lookup.words.has(self)
}

// The claims about echoes use this to say which letters were abandoned.
pub fn Word.has(self, letter: Letter) -> Bool {
  claim result == any at in 0..4 { @letters[at] == letter }

  @letters.has(letter)
}

// How many singers would have to change their letter to get from this word to the other.
pub fn Word.distance(self, other: Word) -> Int {
  claim result == range_list(0, 4).count(at => @letters[at] != other.letters[at])

  var changes = 0
  for at in 0..4 {
    if @letters[at] != other.letters[at] { changes += 1 }
  }

  changes
}
