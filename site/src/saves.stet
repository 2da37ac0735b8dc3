// The player's songs and records, which every tab shares by the browser's storage.
//
// The songs are read straight from the storage, and never from a slot's value. A slot that has
// failed to save takes in nothing more from other tabs, and would write its old value over theirs.
// The slots do the writing, and show the notice if that fails. They also tell when what's stored
// can't be read, and keep a copy of it before they write over it.
import json
import storage
import ./rules/anthem { Anthem, Attempt }
import ./rules/book { Book }
import ./rules/free_song { FreeSong }
import ./rules/piece { Piece }
import ./rules/shelf { SavedGame, Shelf }
import ./rules/song { Song }
import ./rules/words

const free_key = "dome.game"
const book_key = "dome.anthems"
const best_key = "dome.best"

live free_slot = storage.slot(free_key, SavedGame {}, from_text: decode_readable)
live book_slot = storage.slot(book_key, Book())
live best_slot = storage.slot(best_key, 0)

// What the storage held when this tab last looked.
var known = read_storage()

// The same, with any changes that this tab couldn't save.
pub var own = @known

// These are apart from `own`, so that saving one song doesn't make the page read the others again.
live saved_game = @own.free
pub live book = @own.book

// The first opening stands in until a free song that can be read has been saved.
pub live free_song = @saved_game?.read() else FreeSong { song: Song(words.openings[0]) }

// An attempt that a change to the word list has spoiled starts again from its opening.
pub data Reading { piece: Piece, is_spoiled_attempt: Bool = false }

// The player's attempt at an anthem, or else their free song.
pub fn read_piece(anthem: Anthem?) -> Reading {
  chosen = anthem else return Reading { piece: :free(@free_song) }
  attempt = @book.attempt(chosen)
  is_spoiled_attempt = attempt is none
  Reading { piece: :attempt(attempt else Attempt(chosen)), is_spoiled_attempt }
}

// Whether the slot that holds that song can't be read at all.
pub fn is_unreadable(anthem: Anthem?) -> Bool {
  if anthem is none { @free_slot.is_unreadable } else { @book_slot.is_unreadable }
}

// To the slot, a song that breaks the rules is as unreadable as text that isn't JSON.
fn decode_readable(text: Str) -> SavedGame? {
  stored = try json.try_decode<SavedGame>(text)
  if stored.read() is none { none } else { stored }
}

fn read_storage() -> Shelf {
  Shelf {
    free: json.try_decode<SavedGame>(Storage.get(:local, free_key) else ""),
    book: json.try_decode<Book>(Storage.get(:local, book_key) else "") else Book(),
    best: json.try_decode<Int>(Storage.get(:local, best_key) else "") else 0,
  }
}

// Takes in what other tabs have saved. It writes nothing, since they may be about to save again.
pub fn catch_up() {
  // A frozen tab's slots have missed those saves too, and have to know if they can be read.
  @free_slot.read_again()
  @book_slot.read_again()
  @best_slot.read_again()
  merge_stored()
}

fn merge_stored() {
  stored = read_storage()
  @own = @own.caught_up(@known, stored)
  @known = stored
}

// Saves whatever this changes, along with anything that couldn't be saved before.
pub fn keep(changed: Shelf) {
  @own = changed

  // A slot shows its notice until it has saved, even if the change that failed has been undone.
  if changed.free is some(game) and (game != @known.free or @free_slot.has_failed) {
    @free_slot.set(game)
  }

  if changed.book != @known.book or @book_slot.has_failed { @book_slot.set(changed.book) }
  if changed.best != @known.best or @best_slot.has_failed { @best_slot.set(changed.best) }
  merge_stored()
}
