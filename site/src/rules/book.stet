// The player's attempt at each anthem, and their record for it, as they're saved.
import json { Json }
import ./anthem { Anthem, Attempt }
import ./song { Song, reads_back }

data Page { words: Text, hinted: List<Text> = [], record: Int? = none, is_borrowed: Bool = false }
Page is Json

// An anthem that has been sung has a page, under its name.
pub type Book { pages: Map<Text, Page> = Map() }
pub Book is Json

pub fn Book.new() -> Book { Book {} }

fn Book.page(self, anthem: Anthem) -> Page {
  @pages.get(anthem.name) else Page { words: anthem.opening().text() }
}

// Gives none if a change to the word list has spoiled it, which leaves its record and the other
// anthems as they were.
pub fn Book.attempt(self, anthem: Anthem) -> Attempt? {
  claim never panics
  claim terminates

  page = @page(anthem)
  Attempt.read(anthem, page.words, not page.hinted.is_empty())
}

pub fn Book.hinted(self, anthem: Anthem) -> List<Text> { @page(anthem).hinted }

pub fn Book.record(self, anthem: Anthem) -> Int? { @page(anthem).record }

// Whether the attempt still has a turn that came in a link. A spoiled one has no turns at all.
pub fn Book.is_borrowed(self, anthem: Anthem) -> Bool {
  @page(anthem).is_borrowed and @attempt(anthem) is not none
}

// Makes this song the anthem's attempt, and its finish the record if it has earned that.
pub fn Book.keep(
  edit self,
  anthem: Anthem,
  song: Song,
  hinted: [Text],
  is_from_link: Bool = false,
) {
  require song.turns[0].choir.word == anthem.opening()
  spec was = (old self).record(anthem)
  spec finish = anthem.finish(song.turns)
  spec is_own = not is_from_link and not (old self).is_borrowed(anthem)

  claim if @attempt(anthem) returns found {
    found is some(kept) and kept.song == song and kept.is_hinted == (hinted.size > 0)
  }

  claim every other: Anthem { other == anthem or @page(other) == (old self).page(other) }

  // A link's first turn is the last to be taken back, so only the opening is free of them all.
  claim @is_borrowed(anthem) == (not is_own and song.turns.size > 1)

  // A record never gets worse, and only the player's own finish without hints changes it.
  claim if was is some(record) { @record(anthem) is some(now) and now <= record }
  claim @record(anthem) == was or (is_own and hinted.size == 0 and @record(anthem) == finish)

  // No such finish goes unrecorded.
  claim if is_own and hinted.size == 0 and finish is some(turns) {
    @record(anthem) is some(now) and now <= turns
  }

  proof reads_back(song)
  is_linked = @is_borrowed(anthem) or is_from_link
  var record = @record(anthem)
  if not is_linked and hinted.is_empty() and anthem.finish(song.turns) is some(turns) {
    record = min(turns, record else turns)
  }

  is_borrowed = is_linked and song.turns.size > 1
  @pages[anthem.name] = Page { words: song.text(), hinted, record, is_borrowed }
}

// What a tab's book should be, now that the storage holds `stored`. It held `known` when the tab
// last looked, so whatever else the book has is unsaved.
pub fn Book.caught_up(self, known: Book, stored: Book) -> Book {
  claim every anthem: Anthem {
    has_caught_up(result.page(anthem), anthem, self, known, stored)
  }

  var merged = copy stored
  for at, anthem in Anthem.all {
    invariant every other: Anthem {
      if Int(other) < at {
        has_caught_up(merged.page(other), other, self, known, stored)
      } else {
        merged.page(other) == stored.page(other)
      }
    }

    (own, was, now) = (@page(anthem), known.page(anthem), stored.page(anthem))
    if own == was { continue }
    is_replaced = stored.pages.has(anthem.name) and not now.has_attempt_of(was)
    newest = if is_replaced { now } else { own }
    merged.pages[anthem.name] = Page { ..newest, record: better(own.record, now.record) }
  }

  merged
}

spec fn has_caught_up(page: Page, anthem: Anthem, own: Book, known: Book, stored: Book) -> Bool {
  (mine, was, now) = (own.page(anthem), known.page(anthem), stored.page(anthem))

  // An anthem that has nothing unsaved is just as it was last saved.
  if mine == was { return page == now }

  // An attempt that another tab has saved always wins, and nothing else costs this tab a turn.
  is_saved_since = stored.pages.has(anthem.name) and not now.has_attempt_of(was)
  page.has_attempt_of(if is_saved_since { now } else { mine })
    // Neither tab's record gets worse, and none is made up.
    and is_as_good(page.record, now.record)
    and is_as_good(page.record, mine.record)
    and (page.record == now.record or page.record == mine.record)
}

spec fn is_as_good(record: Int?, other: Int?) -> Bool {
  if other is some(most) { record is some(turns) and turns <= most } else { true }
}

// A record outlasts the attempt that set it, so it's no part of one.
fn Page.has_attempt_of(self, other: Page) -> Bool {
  claim result == (Page { ..self, record: none } == Page { ..other, record: none })

  @words == other.words and @hinted == other.hinted and @is_borrowed == other.is_borrowed
}

fn better(record: Int?, other: Int?) -> Int? {
  turns = record else return other
  min(turns, other else turns)
}
