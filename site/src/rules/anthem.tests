import ./song { song_of }

pub const second_in_nine = "SING-SONG-SOUL-MAUL-MATH-WITH-WIRE-YORE-YOUR-SOUL"

// The last word ends the song.
pub const fifth_in_ten = "MEET-MIST-KISS-LOSS-VOWS-BOAS-BEAD-BIND-MINT-PINK-RING"

// An attempt at the anthem that opens as this song does.
pub fn attempt_of(text: Str, is_hinted: Bool = false) -> Attempt {
  song = song_of(text)
  hint_words: List<Text> = if is_hinted { ["WING"] } else { [] }
  Anthem.all.filter_map(anthem => Attempt.of(anthem, song, hint_words)).first()
    else panic("no anthem opens with that word")
}

test "an anthem is known by its number, and all of its words are listed" {
  for anthem in Anthem.all {
    expect Anthem.read("{anthem.number()}") == anthem
    expect anthem.words.size == 4 and anthem.words.all(word => word.is_listed())
  }

  expect Anthem.read("1") == :ship and Anthem.read(each("", "0", "13", "01", "ship")) is none
}

test "a goal that's sung out of order is an ordinary word" {
  expect attempt_of("SING-SONG-SOUL").reached() == []
  expect attempt_of(second_in_nine).reached() == [5, 8, 9]
}

test "an attempt has to open as its anthem does" {
  expect Attempt.of(:ship, song_of("SING-SONG")) is none
}

fn result_of(text: Str, is_hinted: Bool) -> Text { attempt_of(text, is_hinted).result() else "" }

test result_of {
  "SHIP-SAIL-SAFE-WAVE-CAME", false           => ""
  "SHIP-SAIL-SAFE-WAVE-CAME-HOME", false      => "Finished in 5 turns, at par."
  "SHIP-SAIL-SAFE-WAVE-CAME-HOME-HOLY", false => "Finished in 5 turns, at par."
  "SHIP-SAIL-SAFE-WAVE-CAME-HOME", true       => "Finished in 5 turns, at par. With hints."
  second_in_nine, false                       => "Finished in 9 turns. Par is 6."
  second_in_nine, true                        => "Finished in 9 turns. Par is 6. With hints."
  fifth_in_ten, false                         => "Finished in 10 turns. Par is 7."
}

test "a held chord is a turn" {
  sung = song.blocked_song + "-IFFY-DEFY-DEAD-BEAD-BAAS-BATH-WITH-GOTH-GOUT-YOUR-SOUL"
  expect attempt_of(sung).finish() == 21
}
