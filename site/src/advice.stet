// The sentence under the choir, which says what to do next or why a word won't do.
import ./rules/choir { Choir, Refusal, Singer, is_at_last_word, is_legal }
import ./rules/draft { Draft }
import ./rules/song { Turn }
import ./rules/words { Word }

pub type Tone = calm | urgent | ready | refused

pub data Advice { text: Text, tone: Tone }

pub fn for_draft(turn: Turn, draft: Draft) -> Advice {
  spec shown = draft.over(turn.choir.word)

  claim never panics

  // The page never objects to a word that Enter would sing, or approves of one that it wouldn't.
  claim if result.tone == :refused { not turn.choir.allows(shown) }
  claim if result.tone == :ready { turn.choir.allows(shown) }

  // A new word is approved of unless no other word could ever follow it.
  claim if is_legal(turn.choir, shown) {
    result.tone == if is_at_last_word(turn.choir_after(shown)) { :urgent } else { :ready }
  }

  word = draft.over(turn.choir.word)
  refusal = turn.choir.refusal(word) else return preview(turn, word)

  // Half a word is seldom a word, so only an echo is worth interrupting for.
  is_settled = refusal is :echoing(_) or (draft.is_finished() and refusal != :unchanged)
  if is_settled { explain(turn.choir, word, refusal) } else { prompt(turn.choir) }
}

fn prompt(choir: Choir) -> Advice {
  if choir.must_hold() {
    text = "The echoes block every word, but all four have breath. Hold the chord for a turn."
    return Advice { text, tone: :urgent }
  }

  fitting = "{choir.ways_on().size.with_noun("word", "words")} would fit."
  match choir.exhausted() {
    [] => Advice { text: "Change one or two letters. {fitting}", tone: :calm }
    [one] => Advice {
      text: "The {one.title} is out of breath and must change. {fitting}",
      tone: :urgent,
    }
    several => Advice {
      text: "The {names(several)} are out of breath and must change. {fitting}",
      tone: :urgent,
    }
  }
}

// Looks past any held chords, so that a word never ends the song without a warning.
fn preview(turn: Turn, word: Word) -> Advice {
  after = turn.choir_after(word)
  if not after.can_go_on() {
    return Advice { text: "{word.text()} would be the last word of the song.", tone: :urgent }
  }

  outlook = match after.ways_on().size {
    0 => "but the choir must then hold its chord"
    ways_on => "and leaves {ways_on.with_noun("word", "words")} to go on with"
  }

  Advice { text: "{word.text()} fits, {outlook}.", tone: :ready }
}

pub fn explain(choir: Choir, word: Word, refusal: Refusal) -> Advice {
  text = match refusal {
    :unchanged => "Give one or two singers a new letter first."
    :too_many_changes =>
      "{word.text()} changes {choir.word.distance(word)} letters, and only 2 may change at once."
    :echoing(letter) => {
      turns = choir.echo_turns(letter).with_noun("more turn", "more turns")
      "{Char(letter)} is still echoing, for {turns}."
    }
    :unlisted => "{word.text()} isn't in the choir's word list."
    :exhausted(singer) =>
      "The {singer.title} has no breath left to hold the {Char(choir.letter(singer))}."
  }

  Advice { text, tone: :refused }
}

pub fn ending(choir: Choir) -> Text { "No word can relieve the {names(choir.exhausted())}." }

pub fn summary(turn: Turn) -> Text {
  sung = turn.new_words.with_noun("new word", "new words")
  "The choir sang {sung}, and reached {turn.hour().title}."
}

// As in "Bass, Tenor and Alto".
fn names(singers: [Singer]) -> Text {
  titles = singers.map(singer => "{singer.title}")
  if titles.size < 2 { return titles.join("") }
  "{titles[..titles.size - 1].join(", ")} and {titles[titles.size - 1]}"
}
