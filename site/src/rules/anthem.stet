// The twelve anthems, and how far an attempt at one has got.
import ./song { Song, Turn }
import ./words { Word }

// Each has its opening word and then its three goals. Its par is the fewest turns that it can take.
pub table Anthem | words: List<Word>                       | par: Int {
  ship           | words.read_words("SHIP SAIL WAVE HOME") | 5
  sing           | words.read_words("SING WITH YOUR SOUL") | 6
  seed           | words.read_words("SEED RAIN ROOT TREE") | 6
  wool           | words.read_words("WOOL SPIN YARN COAT") | 6
  meet           | words.read_words("MEET KISS VOWS RING") | 7
  time           | words.read_words("TIME WILL TELL TRUE") | 7
  wood           | words.read_words("WOOD FIRE GLOW SOOT") | 8
  lost           | words.read_words("LOST PATH LAMP HOME") | 8
  lark           | words.read_words("LARK WREN DOVE SWAN") | 8
  hear           | words.read_words("HEAR THIS LAST NOTE") | 9
  dusk           | words.read_words("DUSK MOON STAR DAWN") | 9
  lead           | words.read_words("LEAD IRON ZINC GOLD") | 11
}

pub fn Anthem.opening(self) -> Word { @words[0] }

pub fn Anthem.goals(self) -> List<Word> { [@words[1], @words[2], @words[3]] }

// Links go by this, so the anthems have to keep their order.
pub fn Anthem.number(self) -> Int { Int(self) + 1 }

pub fn Anthem.read(number: Str) -> Anthem? {
  Anthem.all.first_where(anthem => "{anthem.number()}" == number)
}

// As in "SHIP: SAIL, WAVE, HOME".
pub fn Anthem.text(self) -> Text {
  "{@opening().text()}: {@goals().map(goal => goal.text()).join(", ")}"
}

// The turn at which each goal was reached, for as many of them as have been.
pub fn Anthem.reached(self, turns: [Turn]) -> List<Int> {
  claim result.size <= 3
  claim every goal, at in result {
    turn_before(result, goal) < at < turns.size and turns[at].choir.word == @goals()[goal]
  }

  // The next goal counts as soon as it's sung.
  claim every goal in 0..min(result.size + 1, 3) {
    every at in turn_before(result, goal) + 1..(result.get(goal) else turns.size) {
      turns[at].choir.word != @goals()[goal]
    }
  }

  goals = @goals()
  var reached = List<Int>()
  for at in 1..turns.size {
    if goals.get(reached.size) == turns[at].choir.word { reached.push(at) }
  }

  reached
}

spec fn turn_before(reached: [Int], goal: Int) -> Int { reached.get(goal - 1) else 0 }

// How many turns it took to reach the last goal, whatever has been sung since.
pub fn Anthem.finish(self, turns: [Turn]) -> Int? {
  claim result == if @reached(turns).size == 3 { @reached(turns).last() } else { none }

  @reached(turns).get(@goals().size - 1)
}

pub type Attempt {
  pub readonly anthem: Anthem,
  pub readonly song: Song,
  pub readonly is_hinted: Bool,
}
  claim @song.turns[0].choir.word == @anthem.opening()

pub fn Attempt.new(anthem: Anthem) -> Attempt {
  Attempt { anthem, song: Song(anthem.opening()), is_hinted: false }
}

// Gives none if the song doesn't open as the anthem does.
pub fn Attempt.of(anthem: Anthem, take song: Song, is_hinted: Bool) -> Attempt? {
  if song.turns[0].choir.word != anthem.opening() { return none }
  Attempt { anthem, song, is_hinted }
}

// Gives none unless the words are a fair song that opens as the anthem does.
pub fn Attempt.read(anthem: Anthem, sung: Str, is_hinted: Bool) -> Attempt? {
  claim every song: Song {
    if Song.read(sung) == song and song.turns[0].choir.word == anthem.opening() {
      result is some(read_back)
        and read_back.anthem == anthem
        and read_back.song == song
        and read_back.is_hinted == is_hinted
    }
  }

  Attempt.of(anthem, try Song.read(sung), is_hinted)
}

pub fn Attempt.reached(self) -> List<Int> { @anthem.reached(@song.turns) }

pub fn Attempt.finish(self) -> Int? { @anthem.finish(@song.turns) }

pub fn Attempt.result(self) -> Text? {
  turns = try @finish()
  verdict = if turns == @anthem.par { ", at par." } else { ". Par is {@anthem.par}." }
  "Finished in {turns} turns{verdict}{if @is_hinted { " With hints." } else { "" }}"
}
