import ./song { dead_end, song_of }
import ./words { word }

test "a hint finds the only word that's left, and there's none when no word is" {
  expect suggest(song_of("SING-RING-KING-KINK")) == word("KOOK")
  expect suggest(song_of(each("SING-RING-KING-WING", dead_end))) is none
}

test "following the hints reaches dawn from any opening, without a word twice" {
  set_time_limit(120s)
  var song = Song(words.openings[each(0..words.openings.size)])
  for _ in 0..40 {
    expect song.sing(suggest(song) else panic("there's no hint"))
  }

  expect song.latest().hour() == :dawn
}
