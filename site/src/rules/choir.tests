import ./words { word }

// The choir after singing these words, in a dome whose echoes last three turns.
pub fn choir_after(text: Str) -> Choir {
  sung = text.words().list().map(word)
  var choir = Choir(sung[0])
  for next in sung[1..] {
    choir = choir.after(next, 3) else panic("a word was refused")
  }

  choir
}

fn echo_list(choir: Choir) -> Text {
  choir.echoes().map(echo => "{Char(echo.letter)}{echo.turns_left}").join(" ")
}

test "a held letter costs one breath, and a changed one fills it" {
  expect choir_after("SING").breaths == [3, 3, 3, 3]
  expect choir_after("SING SONG").breaths == [2, 3, 2, 2]
  expect choir_after("SING SONG LONE").breaths == [3, 2, 1, 3]
}

test "an abandoned letter is refused for as many turns as it echoes" {
  expect echo_list(choir_after("SING SONG LONE")) == "G3 I2 S3"
  expect choir_after("SING SONG").refusal(word("SING")) == :echoing('I')
  expect choir_after("SING SONG LONE LOVE").refusal(word("LIVE")) == :echoing('I')
  expect choir_after("SING SONG LONE LOVE DOVE").refusal(word("DIVE")) is none
}

test "an echo is forbidden to every singer, and not only the one who left it" {
  expect choir_after("SING RING").refusal(word("RINS")) == :echoing('S')
}

test "a letter that's still in the word doesn't echo" {
  expect echo_list(choir_after("TOOT TOOL")) == ""
  expect echo_list(choir_after("SALT SLAT")) == ""
  expect choir_after("SALT SLAT").breaths == [2, 3, 3, 2]
  expect echo_list(choir_after("TOOT TART")) == "O3"
}

test "a move changes one or two letters, and makes a listed word" {
  choir = choir_after("SING")
  expect choir.refusal(word("SING")) == :unchanged
  expect choir.refusal(word("BOND")) == :too_many_changes
  expect choir.refusal(word("SINQ")) == :unlisted
  expect choir.after(word(each("SING", "BOND", "SINQ")), 3) is none
}

test "an exhausted singer has to change, and the song goes on while one can" {
  choir = choir_after("SING SONG LONE BONE")
  expect choir.exhausted() == [:alto] and not choir.is_over()
  expect choir.refusal(word("CONE")) == :exhausted(:alto)
  expect choir.refusal(word("BORE")) is none
}

test "no word can relieve three singers at once" {
  expect not choir_after("SING RING KING").is_over()
  expect choir_after("SING RING KING WING").is_over()
}

test "every opening word has plenty of ways on" {
  for opening in words.openings { expect Choir(opening).ways_on().size > 60 }
}
