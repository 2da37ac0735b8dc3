// All that's saved of the player's singing, and what becomes of the changes that couldn't be saved.
import json { Json }
import ./book { Book }
import ./free_song { FreeSong }
import ./piece { Piece }
import ./song { Song }

// A free song as it's stored.
pub data SavedGame { words: Text = "", unscored: List<Text> = [] }
pub SavedGame is Json { unscored as "hinted" }

// Gives none if the song breaks the rules, as it may after a change to the word list.
pub fn SavedGame.read(self) -> FreeSong? {
  FreeSong { song: try Song.read(@words), unscored: @unscored }
}

// `free` is none until a free song has been saved.
pub data Shelf { free: SavedGame?, book: Book, best: Int }

pub fn Shelf.keep(edit self, piece: Piece) {
  match piece {
    :free(free) => @free = SavedGame { words: free.song.text(), unscored: free.unscored }
    :attempt(attempt) => @book.keep(attempt)
  }
}

// What a tab should have, now that the storage holds `stored`. It held `known` when the tab last
// looked, so whatever else the tab has is unsaved.
pub fn Shelf.caught_up(self, known: Shelf, stored: Shelf) -> Shelf {
  // A free song that another tab has saved always wins, and nothing else costs this tab a turn.
  claim if stored.free is not none and stored.free != known.free { result.free == stored.free }
  claim if stored.free == known.free or (stored.free is none and @free != known.free) {
    result.free == @free
  }

  claim if @free == known.free { result.free == stored.free }

  // Neither a saved Best nor an unsaved one gets worse.
  claim result.best >= stored.best and (@best == known.best or result.best >= @best)
  claim result.best == stored.best or result.best == @best

  claim result.book == @book.caught_up(known.book, stored.book)

  is_replaced = stored.free is not none and stored.free != known.free
  Shelf {
    free: if @free == known.free or is_replaced { stored.free } else { @free },
    book: @book.caught_up(known.book, stored.book),
    best: if @best == known.best { stored.best } else { max(@best, stored.best) },
  }
}
