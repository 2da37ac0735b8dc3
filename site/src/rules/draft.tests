import ./words { word }

// A "<" stands for Backspace.
fn typed_over_sing(keys: Str, first: Singer = :bass) -> Text {
  var draft = Draft()
  draft.select(first)
  for key in keys.bytes {
    if Letter.of(key) is some(letter) { draft.write(letter) } else { draft.erase() }
  }

  draft.over(word("SING")).text()
}

test "singers who aren't given a letter keep theirs" {
  expect typed_over_sing("") == "SING"
  expect typed_over_sing("R") == "RING"
  expect typed_over_sing("O", first: :tenor) == "SONG"
}

test "a fifth letter replaces the fourth" { expect typed_over_sing("SINKE") == "SINE" }

test "erasing takes back one letter at a time, and stops at the first" {
  expect typed_over_sing("LOVE<") == "LOVG"
  expect typed_over_sing("LOVE<<") == "LONG"
  expect typed_over_sing("LO<") == "LING"
  expect typed_over_sing("LO<<<<K") == "KING"
}
