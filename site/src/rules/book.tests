import ./anthem { second_in_nine }
import ./song { song_of }

const second_in_six = "SING-WING-WITH-BOTH-BOAR-YOUR-SOUL"

test "the record is the fewest turns of any finish without hints" {
  var book = Book()
  steps: List<(Text, List<Text>, Int?)> = [
    (second_in_six, ["WING"], none),
    ("SING-SONG-SOUL", [], none),
    (second_in_nine, [], 9),
    (second_in_six, ["WING"], 9),
    ("SING", [], 9),
    (second_in_six + "-SLUM", [], 6),
    (second_in_nine, [], 6),
  ]

  for (sung, hinted, record) in steps {
    book.keep(:sing, song_of(sung), hinted)
    expect book.record(:sing) == record and book.attempt(:sing)?.song == song_of(sung)
    expect book.record(:ship) is none and book.attempt(:ship) == Attempt(:ship)
  }
}

test "an attempt that can't be read keeps its record, and spoils no other" {
  spoiled = each("SHIP-SHIX", "SING", "")
  text = `{"pages":{"ship":{"words":"` + spoiled + `","record":7},"sing":{"words":"SING-SONG"}}}`
  var book = json.decode<Book>(text)
  expect book.attempt(:ship) is none and book.attempt(:sing)?.song == song_of("SING-SONG")
  book.keep(:ship, song_of("SHIP-SAIL"), [])
  expect book.record(:ship) == 7
}

test "an attempt from a link sets no record until it has been back to the opening" {
  var book = Book()
  book.keep(:sing, song_of(second_in_nine), [])
  book.keep(:sing, song_of(each(second_in_six, "SING-WING")), [], is_from_link: true)
  for sung in [second_in_six + "-SLUM", "SING-WING", second_in_six, "SING"] {
    book.keep(:sing, song_of(sung), [])
    expect book.record(:sing) == 9
  }

  book.keep(:sing, song_of(second_in_six), [])
  expect book.record(:sing) == 6
}

test "a link that has no turns, or one whose attempt was spoiled, costs no record" {
  var book = json.decode<Book>(`{"pages":{"sing":{"words":"SING-SINX","is_borrowed":true}}}`)
  if each(true, false) { book.keep(:sing, song_of("SING"), [], is_from_link: true) }
  for sung in ["SING-WING", second_in_six] { book.keep(:sing, song_of(sung), []) }
  expect book.record(:sing) == 6
}
