// The game in progress, and all that the player can do to it.
import json { Json }
import storage
import ./advice { Advice }
import ./rules/choir { Singer }
import ./rules/draft { Draft }
import ./rules/hint
import ./rules/song { Song }
import ./rules/words { Letter, Word }

data SavedGame { words: Text = "", hinted: List<Text> = [] }
SavedGame is Json

live saved = storage.slot(
  "dome.game",
  SavedGame { words: words.openings[0].text() },
  from_text: read_saved,
  on.outside_change: clear_draft(),
)

live best_saved = storage.slot("dome.best", 0)

pub var draft = Draft()

// Why the word that was last offered was refused. It stays until the player types again.
var complaint: Advice? = none

pub live is_unreadable = @saved.is_unreadable
pub live song = Song.read(@saved.value.words) else panic("the slot holds only a song that reads")
pub live turn = @song.latest()
pub live is_over = @turn.choir.is_over()
pub live must_hold = @turn.choir.must_hold()
pub live would_hold = @must_hold and @draft.over(@turn.choir.word) == @turn.choir.word
pub live guidance = @complaint else advice.for_draft(@turn, @draft)
pub live score = @song.found(@saved.value.hinted)
pub live best = max(@best_saved.value, @score)

// A change to the word list can make a saved song break the rules. The slot then gives a new game,
// and keeps a copy of the old text.
fn read_saved(text: Str) -> SavedGame? {
  stored = try json.try_decode<SavedGame>(text)
  if Song.read(stored.words) is none { none } else { stored }
}

pub fn write(letter: Letter) {
  @complaint = none
  @draft.write(letter)
}

pub fn erase() {
  @complaint = none
  @draft.erase()
}

pub fn select(singer: Singer) { @draft.select(singer) }

pub fn move_cursor(step: Int) { @draft.move(step) }

pub fn clear_draft() {
  @complaint = none
  @draft = Draft()
}

// Sings the draft. It's cleared even if it's refused, so that the next try can be typed at once.
pub fn sing() {
  @complaint = offer(@song, @draft, @saved.value.hinted)
  @draft = Draft()
  if @complaint is none { keep_best() }
}

// Saves the song with one more turn, or else says why not.
fn offer(so_far: Song, offered: Draft, hinted: [Text]) -> Advice? {
  spec shown = offered.over(so_far.latest().choir.word)
  spec is_allowed = so_far.latest().choir.allows(shown)

  // A turn is spent only on the word that the singers show, and a refused one costs nothing.
  claim (result is none) == is_allowed
  claim save.calls.size == if is_allowed { 1 } else { 0 }
  claim before save(longer, kept) {
    longer.turns == so_far.turns + [longer.latest()]
      and longer.latest().choir.word == shown
      and kept == hinted
  }

  choir = so_far.latest().choir
  word = offered.over(choir.word)
  var longer = copy so_far
  if not longer.sing(word) {
    return choir.refusal(word).map(refusal => advice.explain(choir, word, refusal))
  }

  save(longer, hinted)
  none
}

// Puts a good word in the draft. It won't count as found, unless the player had already sung it.
pub fn take_hint() {
  // A hint neither takes a turn nor loses one.
  claim before save(kept, _) { kept == @song }

  // No earlier hint is forgotten, or its word would come to count as found.
  claim before save(_, kept) {
    every earlier in @saved.value.hinted { kept.has(earlier) }
  }

  // The word that's remembered is the one that the singers show.
  claim before save(_, kept) { kept.has(@draft.over(@turn.choir.word).text()) }

  word = hint.suggest(@song) else return
  @complaint = none
  @draft = Draft.of(word)
  hinted = @saved.value.hinted
  if not @song.has_sung(word) and not hinted.has(word.text()) {
    save(@song, hinted + [word.text()])
  }
}

pub fn start_over() {
  others = words.openings.filter(word => word != @song.turns[0].choir.word)
  clear_draft()

  // The old song may have been saved without its score.
  keep_best()
  save(Song(others[Random.below(others.size)]), [])
}

fn save(song: Song, hinted: [Text]) { @saved.set(SavedGame { words: song.text(), hinted }) }

fn keep_best() {
  // A tab that has been frozen hasn't heard of a record that another one set.
  @best_saved.read_again()
  if @score > @best_saved.value { @best_saved.set(@score) }
}
