// The game in progress, and all that the player can do to it.
import ./advice { Advice }
import ./rules/choir { Singer }
import ./rules/draft { Draft }
import ./rules/song { Song }
import ./rules/words { Letter, Word }

const first_opening = Word { letters: ['S', 'I', 'N', 'G'] }

pub var song = Song(first_opening)
pub var draft = Draft()

// Why the word that was last offered was refused. It stays until the player types again.
var complaint: Advice? = none

pub live turn = @song.latest()
pub live is_over = @turn.choir.is_over()
pub live must_hold = @turn.choir.must_hold()
pub live guidance = @complaint else advice.for_draft(@turn, @draft)

pub fn write(letter: Letter) {
  @complaint = none
  @draft.write(letter)
}

pub fn erase() {
  @complaint = none
  @draft.erase()
}

pub fn select(singer: Singer) { @draft.select(singer) }

pub fn move_cursor(step: Int) { @draft.move(step) }

pub fn clear_draft() {
  @complaint = none
  @draft = Draft()
}

// Sings the draft. It's cleared even if it's refused, so that the next try can be typed at once.
pub fn sing() {
  choir = @turn.choir
  word = if @must_hold { choir.word } else { @draft.over(choir.word) }
  clear_draft()
  if @song.sing(word) { return }
  @complaint = choir.refusal(word).map(refusal => advice.explain(choir, word, refusal))
}
