// The game in progress, and all that the player can do to it.
import storage
import ./advice { Advice }
import ./place
import ./rules/anthem { Anthem, Attempt }
import ./rules/choir { Singer }
import ./rules/draft { Draft }
import ./rules/hint
import ./rules/shelf { SavedGame, Shelf }
import ./rules/song { Song }
import ./rules/words { Letter, Word }
import ./saves

live other_tabs = storage.watch("dome.", on.outside_change: _ = catch_up())

pub var draft = Draft()

// Why the word that was last offered was refused. It stays until the player types again.
var complaint: Advice? = none

live kept_attempt = if place.anthem is some(anthem) { saves.book.attempt(anthem) } else { none }

pub live attempt = if place.anthem is some(anthem) {
  some(@kept_attempt else Attempt(anthem))
} else {
  none
}

pub live is_unreadable = if place.anthem is none {
  saves.is_free_song_unreadable
} else {
  saves.is_book_unreadable or @kept_attempt is none
}

pub live song = @attempt?.song else saves.free_song.song

live hints = match @attempt {
  none => saves.free_song.unscored
  some(attempt) => if attempt.is_hinted { saves.book.hinted(attempt.anthem) } else { [] }
}

pub live turn = @song.latest()
pub live is_over = @turn.choir.is_over()
pub live must_hold = @turn.choir.must_hold()
pub live would_hold = @must_hold and @draft.over(@turn.choir.word) == @turn.choir.word
pub live guidance = @complaint else advice.for_draft(@turn, @draft)
pub live score = saves.free_song.score()
pub live best = max(saves.own.best, @score)

pub fn write(letter: Letter) {
  @complaint = none
  @draft.write(letter)
}

pub fn erase() {
  @complaint = none
  @draft.erase()
}

pub fn select(singer: Singer) { @draft.select(singer) }

pub fn move_cursor(step: Int) { @draft.move(step) }

pub fn clear_draft() {
  @complaint = none
  @draft = Draft()
}

pub fn open(anthem: Anthem?) {
  place.go_to(anthem)
  clear_draft()
}

// Takes in another tab's turns, hints and records, which a tab that has been frozen hasn't heard
// of. It returns false if the song isn't the one that the player was looking at.
pub fn catch_up() -> Bool {
  (shown, free) = (copy @song, copy saves.own.free)
  saves.catch_up()
  is_same = @song == shown

  // In the free song, even another tab's hint clears the draft.
  if not is_same or (place.anthem is none and saves.own.free != free) { clear_draft() }
  is_same
}

// Sings the draft. It's cleared even if it's refused, so that the next try can be typed at once.
pub fn sing() {
  if not catch_up() { return }
  @complaint = offer(@song, @draft, @hints)
  @draft = Draft()
  if @complaint is none { keep_best() }
}

// Saves the song with one more turn, or else says why not.
fn offer(so_far: Song, offered: Draft, hinted: [Text]) -> Advice? {
  spec shown = offered.over(so_far.latest().choir.word)
  spec is_allowed = so_far.latest().choir.allows(shown)

  // A turn is spent only on the word that the singers show, and a refused one costs nothing.
  claim (result is none) == is_allowed
  claim save.calls.size == if is_allowed { 1 } else { 0 }
  claim before save(longer, kept) {
    longer.turns == so_far.turns + [longer.latest()]
      and longer.latest().choir.word == shown
      and kept == hinted
  }

  choir = so_far.latest().choir
  word = offered.over(choir.word)
  var longer = copy so_far
  if not longer.sing(word) {
    return choir.refusal(word).map(refusal => advice.explain(choir, word, refusal))
  }

  save(longer, hinted)
  none
}

pub fn take_hint() {
  if catch_up() { give_hint() }
}

// Puts a good word in the draft. It won't count as found, unless the player had already sung it,
// and in an anthem it always marks the attempt.
fn give_hint() {
  // A hint neither takes a turn nor loses one.
  claim before save(kept, _) { kept == @song }

  // No earlier hint is forgotten, or its word would come to count as found.
  claim before save(_, kept) {
    every earlier in @hints { kept.has(earlier) }
  }

  // The word that's remembered is the one that the singers show.
  claim before save(_, kept) { kept.has(@draft.over(@turn.choir.word).text()) }

  suggested = if @attempt is some(attempt) { hint.guide(attempt) } else { hint.suggest(@song) }
  word = suggested else return
  @complaint = none
  @draft = Draft.of(word)
  hinted = @hints
  counts = @attempt is not none or not @song.has_sung(word)
  if counts and not hinted.has(word.text()) { save(@song, hinted + [word.text()]) }
}

pub fn take_back() {
  if catch_up() { undo_turn() }
}

// Only an anthem's turns can be taken back.
fn undo_turn() {
  // Just the latest turn goes, and a hint's mark stays.
  claim before save(shorter, kept) {
    place.anthem is not none
      and shorter.turns == @song.turns[..@song.turns.size - 1]
      and kept == @hints
  }

  if place.anthem is none { return }
  clear_draft()
  if @song.turns.size == 1 { return }
  var shorter = copy @song
  shorter.take_back()
  save(shorter, @hints)
}

pub fn start_over() {
  clear_draft()
  if place.anthem is some(anthem) { return save(Song(anthem.opening()), []) }
  others = words.openings.filter(word => word != @song.turns[0].choir.word)

  // The old song may have been saved without its score.
  keep_best()
  save(Song(others[Random.below(others.size)]), [])
}

// The player's attempt at an anthem, or else their free song, wherever they are now.
pub fn own_song(anthem: Anthem?) -> Song {
  chosen = anthem else return saves.free_song.song
  (saves.book.attempt(chosen) else Attempt(chosen)).song
}

// Puts a link's song in the place of the player's own, and goes there.
pub fn take_up(anthem: Anthem?, linked: Song, is_hinted: Bool) {
  open(anthem)
  keep_best()
  save_linked(linked, is_hinted)
}

fn save_linked(linked: Song, is_hinted: Bool) {
  claim save.calls.size == 1
  claim before save(kept, _, is_from_link) { kept == linked and is_from_link }

  // A link earns no points, and an anthem's neither loses its mark of hints nor gains one.
  claim before save(kept, hinted) {
    if place.anthem is none { kept.found(hinted) == 0 } else { (hinted.size > 0) == is_hinted }
  }

  // Like a hint, a link gives the player words that they didn't find.
  given = if place.anthem is none or is_hinted { linked.words() } else { [] }
  save(linked, given, is_from_link: true)
}

fn save(song: Song, hinted: [Text], is_from_link: Bool = false) {
  claim before saves.keep(changed) {
    changed.best == saves.own.best
      and if place.anthem is none {
        changed.book == saves.own.book
      } else {
        changed.free == saves.own.free
      }
  }

  var changed = copy saves.own
  match place.anthem {
    none => changed.free = SavedGame { words: song.text(), unscored: hinted }
    some(anthem) => changed.book.keep(anthem, song, hinted, is_from_link)
  }

  saves.keep(changed)
}

fn keep_best() {
  claim before saves.keep(changed) {
    changed.best > saves.own.best
      and changed.free == saves.own.free
      and changed.book == saves.own.book
  }

  if place.anthem is none and @score > saves.own.best {
    saves.keep(Shelf { ..saves.own, best: @score })
  }
}
