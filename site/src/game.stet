// The game in progress, and all that the player can do to it.
import storage
import ./advice { Advice }
import ./place
import ./rules/anthem { Anthem, Attempt }
import ./rules/choir { Singer }
import ./rules/draft { Draft }
import ./rules/free_song { FreeSong }
import ./rules/piece { Piece, is_from_link, remembers }
import ./rules/shelf { Shelf }
import ./rules/song { Song }
import ./rules/words { Letter }
import ./saves

live other_tabs = storage.watch("dome.", on.outside_change: _ = catch_up())

pub var draft = Draft()

// Why the word that was last offered was refused. It stays until the player types again.
var complaint: Advice? = none

live reading = saves.read_piece(place.anthem)
pub live is_unreadable = saves.is_unreadable(place.anthem) or @reading.is_spoiled_attempt
pub live piece = @reading.piece
pub live song = @piece.song()
pub live attempt = @piece.as_attempt()
pub live turn = @song.latest()
pub live is_over = @turn.choir.is_over()
pub live must_hold = @turn.choir.must_hold()
pub live would_hold = @must_hold and @draft.over(@turn.choir.word) == @turn.choir.word
pub live guidance = @complaint else advice.for_draft(@turn, @draft)
pub live score = saves.free_song.score()
pub live best = max(saves.own.best, @score)

pub fn write(letter: Letter) {
  @complaint = none
  @draft.write(letter)
}

pub fn erase() {
  @complaint = none
  @draft.erase()
}

pub fn select(singer: Singer) { @draft.select(singer) }

pub fn move_cursor(step: Int) { @draft.move(step) }

pub fn clear_draft() {
  @complaint = none
  @draft = Draft()
}

pub fn open(anthem: Anthem?) {
  place.go_to(anthem)
  clear_draft()
}

// Takes in another tab's turns, hints and records, which a tab that has been frozen hasn't heard
// of. It returns false if the song isn't the one that the player was looking at.
pub fn catch_up() -> Bool {
  (shown, free) = (copy @song, copy saves.own.free)
  saves.catch_up()
  is_same = @song == shown

  // In the free song, another tab's hint clears the draft too, since the word that's being typed
  // may no longer earn a point. In an anthem, a hint costs the same whichever word comes next.
  if not is_same or (place.anthem is none and saves.own.free != free) { clear_draft() }
  is_same
}

// Sings the draft. It's cleared even if it's refused, so that the next try can be typed at once.
pub fn sing() {
  if not catch_up() { return }
  @complaint = offer(@piece, @draft)
  @draft = Draft()
  if @complaint is none { keep_best() }
}

// Saves the song with one more turn, or else says why not.
fn offer(so_far: Piece, offered: Draft) -> Advice? {
  spec shown = offered.over(so_far.song().latest().choir.word)
  spec is_allowed = so_far.song().latest().choir.allows(shown)
  proved require so_far == @piece

  // A turn is spent only on the word that the singers show, and a refused one costs nothing.
  claim (result is none) == is_allowed
  claim save.calls.size == if is_allowed { 1 } else { 0 }
  claim before save(longer) {
    longer.song().turns == so_far.song().turns + [longer.song().latest()]
      and longer.song().latest().choir.word == shown
      and remembers(longer, so_far, [])
  }

  choir = so_far.song().latest().choir
  word = offered.over(choir.word)
  var longer = copy so_far
  if not longer.sing(word) {
    return choir.refusal(word).map(refusal => advice.explain(choir, word, refusal))
  }

  save(longer)
  none
}

pub fn take_hint() {
  if catch_up() { give_hint(@piece) }
}

// Puts a good word in the draft, and saves what that costs the player.
fn give_hint(so_far: Piece) {
  proved require so_far == @piece

  // A hint neither takes a turn nor loses one.
  claim before save(kept) { kept.song() == so_far.song() }

  // The word that's remembered is the one that the singers show. No earlier hint is forgotten, or
  // its word would come to count as found.
  claim before save(kept) {
    remembers(kept, so_far, [@draft.over(so_far.song().latest().choir.word).text()])
  }

  word = so_far.choose_hint() else return
  @complaint = none
  @draft = Draft.of(word)
  var hinted = copy so_far
  if hinted.note_hint(word) { save(hinted) }
}

pub fn take_back() {
  if catch_up() { undo_turn(@piece) }
}

// Only an anthem's turns can be taken back.
fn undo_turn(so_far: Piece) {
  proved require so_far == @piece

  // Just the latest turn goes. A hint's mark stays, and so does a link's until the opening.
  claim before save(kept) {
    so_far is :attempt(was)
      and kept is :attempt(now)
      and now.anthem == was.anthem
      and now.song.turns == was.song.turns[..was.song.turns.size - 1]
      and now.hint_words == was.hint_words
      and now.has_link_turns == (was.has_link_turns and now.song.turns.size > 1)
  }

  var shorter = copy so_far.as_attempt() else return
  clear_draft()
  if shorter.song.turns.size == 1 { return }
  shorter.take_back()
  save(:attempt(shorter))
}

pub fn start_over() {
  clear_draft()
  save_opening(place.anthem)
}

// An anthem returns to its own opening, and the free song takes a different one.
fn save_opening(anthem: Anthem?) {
  proved require anthem == place.anthem
  claim before save(fresh) { fresh.anthem() == anthem and fresh.song().turns.size == 1 }

  if anthem is some(chosen) { return save(:attempt(Attempt(chosen))) }
  others = words.openings.filter(word => word != @song.turns[0].choir.word)

  // The old song may have been saved without its score.
  keep_best()
  save(:free(FreeSong { song: Song(others[Random.below(others.size)]) }))
}

// The song of the player's attempt at an anthem, or else their free song, wherever they are now.
pub fn own_song(anthem: Anthem?) -> Song { saves.read_piece(anthem).piece.song() }

// Puts a link's song in the place of the player's own, and goes there.
pub fn take_up(linked: Piece) {
  proved require is_from_link(linked)
  claim save.calls.size == 1
  claim before save(kept) { kept == linked }

  open(linked.anthem())
  keep_best()
  save(linked)
}

fn save(kept: Piece) {
  claim before saves.keep(changed) {
    changed.best == saves.own.best
      and if kept is :free(_) {
        changed.book == saves.own.book
      } else {
        changed.free == saves.own.free
      }
  }

  var changed = copy saves.own
  changed.keep(kept)
  saves.keep(changed)
}

fn keep_best() {
  claim before saves.keep(changed) {
    changed.best > saves.own.best
      and changed.free == saves.own.free
      and changed.book == saves.own.book
  }

  if place.anthem is none and @score > saves.own.best {
    saves.keep(Shelf { ..saves.own, best: @score })
  }
}
