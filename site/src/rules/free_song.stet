// The song that has no goals, and is scored by the words that the player finds.
import ./song { Song }

// `unscored` has the words that earn no point, since a hint or a link gave them to the player.
pub data FreeSong { song: Song, unscored: List<Text> = [] }

pub fn FreeSong.score(self) -> Size { @song.found(@unscored) }
