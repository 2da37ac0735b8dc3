import ./anthem { attempt_of, second_in_nine }
import ./song { song_of }
import ./words { word }

const second_in_six = "SING-WING-WITH-BOTH-BOAR-YOUR-SOUL"

test "the record is the fewest turns of any finish without hints" {
  var book = Book()
  steps: List<(Text, Bool, Int?)> = [
    (second_in_six, true, none),
    ("SING-SONG-SOUL", false, none),
    (second_in_nine, false, 9),
    (second_in_six, true, 9),
    ("SING", false, 9),
    (second_in_six + "-SLUM", false, 6),
    (second_in_nine, false, 6),
  ]

  for (sung, is_hinted, record) in steps {
    book.keep(attempt_of(sung, is_hinted))
    expect book.record(:sing) == record and book.attempt(:sing)?.song == song_of(sung)
    expect book.record(:ship) is none and book.attempt(:ship) == Attempt(:ship)
  }
}

test "an attempt that can't be read keeps its record, and spoils no other" {
  spoiled = each("SHIP-SHIX", "SING", "")
  text = `{"pages":{"ship":{"words":"` + spoiled + `","record":7},"sing":{"words":"SING-SONG"}}}`
  var book = json.decode<Book>(text)
  expect book.attempt(:ship) is none and book.attempt(:sing)?.song == song_of("SING-SONG")
  book.keep(attempt_of("SHIP-SAIL"))
  expect book.record(:ship) == 7
}

fn take_up(edit book: Book, sung: Str) {
  book.keep(Attempt.from_link(:sing, song_of(sung), false) else panic("that isn't the anthem"))
}

// Takes back turns of the second anthem and sings others, until it has these words. As in the
// game, each turn starts from what the book has, and is kept there.
fn change_to(edit book: Book, sung: Str) {
  loop {
    var attempt = book.attempt(:sing) else Attempt(:sing)
    so_far = attempt.song.text()
    if so_far == sung { return }
    if sung.starts_with(so_far) {
      expect attempt.sing(word(sung[so_far.size + 1..so_far.size + 5]))
    } else {
      attempt.take_back()
    }

    book.keep(attempt)
  }
}

test "an attempt from a link sets no record until it has been back to the opening" {
  var book = Book()
  book.keep(attempt_of(second_in_nine))
  take_up(edit book, each(second_in_six, "SING-WING"))
  for sung in [second_in_six + "-SLUM", "SING-WING", second_in_six, "SING"] {
    change_to(edit book, sung)
    expect book.record(:sing) == 9
  }

  change_to(edit book, second_in_six)
  expect book.record(:sing) == 6
}

test "a link that has no turns, or one whose attempt was spoiled, costs no record" {
  var book = json.decode<Book>(`{"pages":{"sing":{"words":"SING-SINX","is_borrowed":true}}}`)
  if each(true, false) { take_up(edit book, "SING") }
  change_to(edit book, second_in_six)
  expect book.record(:sing) == 6
}
