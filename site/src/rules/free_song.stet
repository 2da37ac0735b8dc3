// The song that has no goals, and is scored by the words that the player finds.
import ./song { Song }
import ./words { Word }

// `unscored` has the words that earn no point, since a hint or a link gave them to the player.
pub data FreeSong { song: Song, unscored: List<Text> = [] }

pub fn FreeSong.from_link(take song: Song) -> FreeSong {
  unscored = song.words()
  FreeSong { song, unscored }
}

pub fn FreeSong.score(self) -> Size { @song.found(@unscored) }

// A hint's word earns no point, unless it has been sung already. Returns false if nothing changes.
pub fn FreeSong.note_hint(edit self, word: Word) -> Bool {
  if @song.has_sung(word) or @unscored.has(word.text()) { return false }
  @unscored.push(word.text())
  true
}
