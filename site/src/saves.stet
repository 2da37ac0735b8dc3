// The player's songs and records, which every tab shares by the browser's storage.
//
// A slot that has failed to save takes in nothing more from other tabs, and would write its old
// value over theirs. So the slots here only write, and the storage is read directly.
import json
import storage
import ./rules/book { Book }
import ./rules/shelf { SavedGame, Shelf }
import ./rules/song { Song }

const free_key = "dome.game"
const book_key = "dome.anthems"
const best_key = "dome.best"

live free_slot = storage.slot(free_key, SavedGame {}, from_text: read_free_song)
live book_slot = storage.slot(book_key, Book())
live best_slot = storage.slot(best_key, 0)

pub live is_free_song_unreadable = @free_slot.is_unreadable
pub live is_book_unreadable = @book_slot.is_unreadable

// What the storage held when this tab last looked.
var known = read_storage()

// The same, with any changes that this tab couldn't save.
pub var own = @known

// A change to the word list can make a saved song break the rules. The slot then keeps a copy of
// the old text.
fn read_free_song(text: Str) -> SavedGame? {
  stored = try json.try_decode<SavedGame>(text)
  if Song.read(stored.words) is none { none } else { stored }
}

fn read_storage() -> Shelf {
  Shelf {
    free: json.try_decode<SavedGame>(Storage.get(:local, free_key) else ""),
    book: json.try_decode<Book>(Storage.get(:local, book_key) else "") else Book(),
    best: json.try_decode<Int>(Storage.get(:local, best_key) else "") else 0,
  }
}

// Takes in what other tabs have saved. It writes nothing, since they may be about to save again.
pub fn catch_up() {
  @free_slot.read_again()
  @book_slot.read_again()
  @best_slot.read_again()
  merge_stored()
}

fn merge_stored() {
  stored = read_storage()
  @own = @own.caught_up(@known, stored)
  @known = stored
}

// Saves whatever this changes, along with anything that couldn't be saved before.
pub fn keep(changed: Shelf) {
  @own = changed

  // A slot shows its notice until it has saved, even if the change that failed has been undone.
  if changed.free is some(game) and (game != @known.free or @free_slot.has_failed) {
    @free_slot.set(game)
  }

  if changed.book != @known.book or @book_slot.has_failed { @book_slot.set(changed.book) }
  if changed.best != @known.best or @best_slot.has_failed { @best_slot.set(changed.best) }
  merge_stored()
}
