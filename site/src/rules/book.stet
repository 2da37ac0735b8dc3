// The player's attempt at each anthem, and their record for it, as they're saved.
import json { Json }
import ./anthem { Anthem, Attempt }
import ./song { Song, reads_back }

data Page { words: Text, hinted: List<Text> = [], record: Int? = none }
Page is Json

// An anthem that has been sung has a page, under its name.
pub type Book { pages: Map<Text, Page> = Map() }
pub Book is Json

pub fn Book.new() -> Book { Book {} }

fn Book.page(self, anthem: Anthem) -> Page {
  @pages.get(anthem.name) else Page { words: anthem.opening().text() }
}

// Gives none if a change to the word list has spoiled it, which leaves its record and the other
// anthems as they were.
pub fn Book.attempt(self, anthem: Anthem) -> Attempt? {
  page = @page(anthem)
  Attempt.read(anthem, page.words, not page.hinted.is_empty())
}

pub fn Book.hinted(self, anthem: Anthem) -> List<Text> { @page(anthem).hinted }

pub fn Book.record(self, anthem: Anthem) -> Int? { @page(anthem).record }

// Makes this song the anthem's attempt, and its finish the record if it has earned that.
pub fn Book.keep(edit self, anthem: Anthem, song: Song, hinted: [Text]) {
  require song.turns[0].choir.word == anthem.opening()
  spec was = (old self).record(anthem)
  spec finish = anthem.reached(song.turns).get(2)

  claim @attempt(anthem) is some(kept) and kept.song == song and kept.is_hinted == (hinted.size > 0)
  claim every other: Anthem { other == anthem or @page(other) == (old self).page(other) }

  // A record never gets worse, and only a finish without hints changes it.
  claim if was is some(record) { @record(anthem) is some(now) and now <= record }
  claim @record(anthem) == was or (hinted.size == 0 and @record(anthem) == finish)

  // No such finish goes unrecorded.
  claim if hinted.size == 0 and finish is some(turns) {
    @record(anthem) is some(now) and now <= turns
  }

  proof reads_back(song)
  var record = @record(anthem)
  if hinted.is_empty() and anthem.reached(song.turns).get(2) is some(turns) {
    record = min(turns, record else turns)
  }

  @pages[anthem.name] = Page { words: song.text(), hinted, record }
}
