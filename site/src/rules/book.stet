// The player's attempt at each anthem, and their record for it, as they're saved.
import json { Json }
import ./anthem { Anthem, Attempt }
import ./song { reads_back }

// An attempt as it's stored, along with its anthem's record.
data Page {
  words: Text,
  hint_words: List<Text> = [],
  record: Int? = none,
  has_link_turns: Bool = false,
}

Page is Json {
  hint_words as "hinted"
  has_link_turns as "is_borrowed"
}

// An anthem that has been sung has a page, under its name.
pub type Book { pages: Map<Text, Page> = Map() }
pub Book is Json

pub fn Book.new() -> Book { Book {} }

fn Book.page(self, anthem: Anthem) -> Page {
  @pages.get(anthem.name) else Page { words: anthem.opening().text() }
}

// Gives none if a change to the word list has spoiled it, which leaves its record and the other
// anthems as they were.
pub fn Book.attempt(self, anthem: Anthem) -> Attempt? {
  claim never panics
  claim terminates

  page = @page(anthem)
  Attempt.read(anthem, page.words, page.hint_words, page.has_link_turns)
}

pub fn Book.record(self, anthem: Anthem) -> Int? { @page(anthem).record }

// Makes this its anthem's attempt, and its finish the record if it has earned that.
pub fn Book.keep(edit self, attempt: Attempt) {
  spec was = (old self).record(attempt.anthem)
  spec is_unaided = attempt.hint_words.size == 0 and not attempt.has_link_turns

  claim if @attempt(attempt.anthem) returns found { found == attempt }
  claim every other: Anthem {
    other == attempt.anthem or @page(other) == (old self).page(other)
  }

  // A record never gets worse, and only the player's own finish without hints changes it.
  claim if was is some(record) { @record(attempt.anthem) is some(now) and now <= record }
  claim @record(attempt.anthem) == was
    or (is_unaided and @record(attempt.anthem) == attempt.finish())

  // No such finish goes unrecorded.
  claim if is_unaided and attempt.finish() is some(turns) {
    @record(attempt.anthem) is some(now) and now <= turns
  }

  proof reads_back(attempt.song)
  var record = @record(attempt.anthem)
  if not attempt.is_hinted() and not attempt.has_link_turns and attempt.finish() is some(turns) {
    record = min(turns, record else turns)
  }

  @pages[attempt.anthem.name] = Page {
    words: attempt.song.text(),
    hint_words: attempt.hint_words,
    record,
    has_link_turns: attempt.has_link_turns,
  }
}

// What a tab's book should be, now that the storage holds `stored`. It held `known` when the tab
// last looked, so whatever else the book has is unsaved.
pub fn Book.caught_up(self, known: Book, stored: Book) -> Book {
  claim every anthem: Anthem {
    has_caught_up(result.page(anthem), anthem, self, known, stored)
  }

  var merged = copy stored
  for at, anthem in Anthem.all {
    invariant every other: Anthem {
      if Int(other) < at {
        has_caught_up(merged.page(other), other, self, known, stored)
      } else {
        merged.page(other) == stored.page(other)
      }
    }

    (own, was, now) = (@page(anthem), known.page(anthem), stored.page(anthem))
    if own == was { continue }
    is_replaced = stored.pages.has(anthem.name) and not now.has_attempt_of(was)
    newest = if is_replaced { now } else { own }
    merged.pages[anthem.name] = Page { ..newest, record: better(own.record, now.record) }
  }

  merged
}

spec fn has_caught_up(page: Page, anthem: Anthem, own: Book, known: Book, stored: Book) -> Bool {
  (mine, was, now) = (own.page(anthem), known.page(anthem), stored.page(anthem))

  // An anthem that has nothing unsaved is just as it was last saved.
  if mine == was { return page == now }

  // An attempt that another tab has saved always wins, and nothing else costs this tab a turn.
  is_saved_since = stored.pages.has(anthem.name) and not now.has_attempt_of(was)
  page.has_attempt_of(if is_saved_since { now } else { mine })
    // Neither tab's record gets worse, and none is made up.
    and is_as_good(page.record, now.record)
    and is_as_good(page.record, mine.record)
    and (page.record == now.record or page.record == mine.record)
}

spec fn is_as_good(record: Int?, other: Int?) -> Bool {
  if other is some(most) { record is some(turns) and turns <= most } else { true }
}

// A record outlasts the attempt that set it, so it's no part of one.
fn Page.has_attempt_of(self, other: Page) -> Bool {
  claim result == (Page { ..self, record: none } == Page { ..other, record: none })

  @words == other.words
    and @hint_words == other.hint_words
    and @has_link_turns == other.has_link_turns
}

fn better(record: Int?, other: Int?) -> Int? {
  turns = record else return other
  min(turns, other else turns)
}
