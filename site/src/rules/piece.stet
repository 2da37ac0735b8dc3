// A song of either kind, with all that's remembered about how it was sung. The two kinds share the
// rules of a turn, and differ in what a hint or a link costs the player.
import ./anthem { Anthem, Attempt }
import ./free_song { FreeSong }
import ./hint
import ./song { Song }
import ./words { Word }

pub type Piece = free(FreeSong) | attempt(Attempt)

// Gives none if the song doesn't open as the anthem does. Only an anthem's link can tell of hints.
pub fn Piece.from_link(anthem: Anthem?, take song: Song, is_hinted: Bool) -> Piece? {
  claim if result is some(piece) {
    piece.song() == song and piece.anthem() == anthem and is_from_link(piece)
  }

  // An anthem's link neither loses its mark of hints nor gains one.
  claim if result is some(:attempt(attempt)) { attempt.is_hinted() == is_hinted }

  chosen = anthem else return Piece.free(FreeSong.from_link(song))
  Piece.attempt(try Attempt.from_link(chosen, song, is_hinted))
}

// A link earns no points, and its turns are marked so that they set no record.
pub spec fn is_from_link(piece: Piece) -> Bool {
  match piece {
    :free(free) => free.score() == 0
    :attempt(attempt) => attempt.has_link_turns == (attempt.song.turns.size > 1)
  }
}

pub fn Piece.song(self) -> read Song {
  match self {
    :free(free) => free.song
    :attempt(attempt) => attempt.song
  }
}

pub fn Piece.as_attempt(self) -> read Attempt? {
  if self is :attempt(attempt) { attempt } else { none }
}

pub fn Piece.anthem(self) -> Anthem? { @as_attempt()?.anthem }

// Takes a turn, or returns false if the rules don't allow it.
pub fn Piece.sing(edit self, word: Word) -> Bool {
  match edit self {
    :free(free) => free.song.sing(word)
    :attempt(attempt) => attempt.sing(word)
  }
}

pub fn Piece.choose_hint(self) -> Word? {
  match self {
    :free(free) => hint.suggest(free.song)
    :attempt(attempt) => hint.guide(attempt)
  }
}

// Returns false if the hint changes nothing.
pub fn Piece.note_hint(edit self, word: Word) -> Bool {
  claim @song() == (old self).song()
  claim remembers(self, old self, if result { [word.text()] } else { [] })

  match edit self {
    :free(free) => free.note_hint(word)
    :attempt(attempt) => attempt.note_hint(word)
  }
}

// Whether `after` remembers just what `before` did of hints and links, and these hints besides.
pub spec fn remembers(after: Piece, before: Piece, hints: [Text]) -> Bool {
  match (after, before) {
    (:free(now), :free(was)) => now.unscored == was.unscored + hints
    (:attempt(now), :attempt(was)) => now.anthem == was.anthem
      and now.hint_words == was.hint_words + hints
      and now.has_link_turns == was.has_link_turns
    else => false
  }
}
