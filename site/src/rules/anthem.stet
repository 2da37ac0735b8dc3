// The twelve anthems, and how far an attempt at one has got.
import ./song { Song, Turn }
import ./words { Word }

// Each has its opening word and then its three goals. Its par is the fewest turns that it can take.
pub table Anthem | words: List<Word>                       | par: Int {
  ship           | words.read_words("SHIP SAIL WAVE HOME") | 5
  sing           | words.read_words("SING WITH YOUR SOUL") | 6
  seed           | words.read_words("SEED RAIN ROOT TREE") | 6
  wool           | words.read_words("WOOL SPIN YARN COAT") | 6
  meet           | words.read_words("MEET KISS VOWS RING") | 7
  time           | words.read_words("TIME WILL TELL TRUE") | 7
  wood           | words.read_words("WOOD FIRE GLOW SOOT") | 8
  lost           | words.read_words("LOST PATH LAMP HOME") | 8
  lark           | words.read_words("LARK WREN DOVE SWAN") | 8
  hear           | words.read_words("HEAR THIS LAST NOTE") | 9
  dusk           | words.read_words("DUSK MOON STAR DAWN") | 9
  lead           | words.read_words("LEAD IRON ZINC GOLD") | 11
}

pub fn Anthem.opening(self) -> Word { @words[0] }

pub fn Anthem.goals(self) -> List<Word> { [@words[1], @words[2], @words[3]] }

// Links go by this, so the anthems have to keep their order.
pub fn Anthem.number(self) -> Int { Int(self) + 1 }

pub fn Anthem.read(number: Str) -> Anthem? {
  Anthem.all.first_where(anthem => "{anthem.number()}" == number)
}

// As in "SHIP: SAIL, WAVE, HOME".
pub fn Anthem.text(self) -> Text {
  "{@opening().text()}: {@goals().map(goal => goal.text()).join(", ")}"
}

// The turn at which each goal was reached, for as many of them as have been.
pub fn Anthem.reached(self, turns: [Turn]) -> List<Int> {
  claim result.size <= 3
  claim every goal, at in result {
    turn_before(result, goal) < at < turns.size and turns[at].choir.word == @goals()[goal]
  }

  // The next goal counts as soon as it's sung.
  claim every goal in 0..min(result.size + 1, 3) {
    every at in turn_before(result, goal) + 1..(result.get(goal) else turns.size) {
      turns[at].choir.word != @goals()[goal]
    }
  }

  goals = @goals()
  var reached = List<Int>()
  for at in 1..turns.size {
    if goals.get(reached.size) == turns[at].choir.word { reached.push(at) }
  }

  reached
}

spec fn turn_before(reached: [Int], goal: Int) -> Int { reached.get(goal - 1) else 0 }

// How many turns it took to reach the last goal, whatever has been sung since.
pub fn Anthem.finish(self, turns: [Turn]) -> Int? {
  claim result == if @reached(turns).size == 3 { @reached(turns).last() } else { none }

  @reached(turns).get(@goals().size - 1)
}

pub type Attempt {
  pub readonly anthem: Anthem,
  pub readonly song: Song,
  // The words that were hints, or may have been. One is enough to mark the attempt, but each is
  // kept, since a new hint has to count as a save in the eyes of another tab.
  pub readonly hint_words: List<Text> = [],
  // Whether it still has a turn that came in a link.
  pub readonly has_link_turns: Bool = false,
}
  claim @song.turns[0].choir.word == @anthem.opening()

pub fn Attempt.new(anthem: Anthem) -> Attempt { Attempt { anthem, song: Song(anthem.opening()) } }

// Gives none if the song doesn't open as the anthem does.
pub fn Attempt.of(
  anthem: Anthem,
  take song: Song,
  hint_words: [Text] = [],
  has_link_turns: Bool = false,
) -> Attempt? {
  if song.turns[0].choir.word != anthem.opening() { return none }
  Attempt { anthem, song, hint_words, has_link_turns }
}

// Gives none unless the words are a fair song that opens as the anthem does.
pub fn Attempt.read(
  anthem: Anthem,
  sung: Str,
  hint_words: [Text],
  has_link_turns: Bool,
) -> Attempt? {
  claim every song: Song {
    if Song.read(sung) == song and song.turns[0].choir.word == anthem.opening() {
      result is some(read_back)
        and read_back.anthem == anthem
        and read_back.song == song
        and read_back.hint_words == hint_words
        and read_back.has_link_turns == has_link_turns
    }
  }

  Attempt.of(anthem, try Song.read(sung), hint_words, has_link_turns)
}

// A link doesn't say which of its words were hints, so if there were any, each may have been one.
pub fn Attempt.from_link(anthem: Anthem, take song: Song, is_hinted: Bool) -> Attempt? {
  hint_words = if is_hinted { song.words() } else { [] }
  has_link_turns = song.turns.size > 1
  Attempt.of(anthem, song, hint_words, has_link_turns)
}

pub fn Attempt.is_hinted(self) -> Bool { not @hint_words.is_empty() }

pub fn Attempt.sing(edit self, word: Word) -> Bool { @song.sing(word) }

// A link's first turn is the last to be taken back, so only the opening is free of them all.
pub fn Attempt.take_back(edit self) {
  claim @song.turns == (old @song.turns)[..max(old @song.turns.size - 1, 1)]
  claim @anthem == old @anthem and @hint_words == old @hint_words
  claim @has_link_turns == (old @has_link_turns and @song.turns.size > 1)

  @song.take_back()
  if @song.turns.size == 1 { @has_link_turns = false }
}

// Any hint marks the attempt, even of a word that has been sung. Returns false if nothing changes.
pub fn Attempt.note_hint(edit self, word: Word) -> Bool {
  if @hint_words.has(word.text()) { return false }
  @hint_words.push(word.text())
  true
}

pub fn Attempt.reached(self) -> List<Int> { @anthem.reached(@song.turns) }

pub fn Attempt.finish(self) -> Int? { @anthem.finish(@song.turns) }

pub fn Attempt.result(self) -> Text? {
  turns = try @finish()
  verdict = if turns == @anthem.par { ", at par." } else { ". Par is {@anthem.par}." }
  "Finished in {turns} turns{verdict}{if @is_hinted() { " With hints." } else { "" }}"
}
