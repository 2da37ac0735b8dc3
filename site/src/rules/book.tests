import ./anthem { second_in_nine }
import ./song { song_of }

const second_in_six = "SING-WING-WITH-BOTH-BOAR-YOUR-SOUL"

test "the record is the fewest turns of any finish without hints" {
  var book = Book()
  steps: List<(Text, List<Text>, Int?)> = [
    (second_in_six, ["WING"], none),
    ("SING-SONG-SOUL", [], none),
    (second_in_nine, [], 9),
    (second_in_six, ["WING"], 9),
    ("SING", [], 9),
    (second_in_six + "-SLUM", [], 6),
    (second_in_nine, [], 6),
  ]

  for (sung, hinted, record) in steps {
    book.keep(:sing, song_of(sung), hinted)
    expect book.record(:sing) == record and book.attempt(:sing)?.song == song_of(sung)
    expect book.record(:ship) is none and book.attempt(:ship) == Attempt(:ship)
  }
}

test "an attempt that can't be read keeps its record, and spoils no other" {
  spoiled = each("SHIP-SHIX", "SING", "")
  text = `{"pages":{"ship":{"words":"` + spoiled + `","record":7},"sing":{"words":"SING-SONG"}}}`
  var book = json.decode<Book>(text)
  expect book.attempt(:ship) is none and book.attempt(:sing)?.song == song_of("SING-SONG")
  book.keep(:ship, song_of("SHIP-SAIL"), [])
  expect book.record(:ship) == 7
}
