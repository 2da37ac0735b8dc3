import ./words { word }

// A "<" stands for Backspace.
fn typed_over_sing(keys: Str, first: Singer = :bass) -> Text {
  var draft = Draft()
  draft.select(first)
  for key in keys.bytes {
    if Letter.of(key) is some(letter) { draft.write(letter) } else { draft.erase() }
  }

  draft.over(word("SING")).text()
}

test "singers who aren't given a letter keep theirs" {
  expect typed_over_sing("") == "SING"
  expect typed_over_sing("R") == "RING"
  expect typed_over_sing("O", first: :tenor) == "SONG"
}

test "a fifth letter starts again at the Bass" { expect typed_over_sing("LOVER") == "RING" }

test "a letter after the Soprano's starts again, even in a draft that isn't full" {
  expect typed_over_sing("ONKR", first: :tenor) == "RING"
}

test "erasing takes back one letter at a time, and stops at the first" {
  expect typed_over_sing("LOVE<") == "LOVG"
  expect typed_over_sing("LOVE<<") == "LONG"
  expect typed_over_sing("LO<") == "LING"
  expect typed_over_sing("LO<<<<K") == "KING"
}

type Step = letter(Letter) | whole_word(Word) | hint(Word) | pick(Singer) | left | right | erase

// The rules of typing, with a space for each singer who hasn't been given a letter.
// `at` is 4 once the letters have run past the Soprano.
data Model { shown: List<u8> = [' ', ' ', ' ', ' '], at: Int = 0 }

fn Model.cursor(self) -> Int { min(@at, 3) }

fn Model.type_letter(edit self, letter: u8) {
  if @at == 4 { self = Model {} }
  @shown[@at] = letter
  @at += 1
}

fn Model.pick(edit self, at: Int) { @at = at.clamp(0, 3) }

test "any keys build the draft that a plain model does" (steps: List<Step>) {
  var draft = Draft(), model = Model {}
  for step in steps {
    match step {
      :letter(letter) => {
        draft.write(letter)
        model.type_letter(letter)
      }
      :whole_word(typed) => for letter in typed.letters {
        draft.write(letter)
        model.type_letter(letter)
      }
      :hint(hinted) => {
        draft = Draft.of(hinted)
        model = Model { shown: concat([hinted.text()]), at: 4 }
      }
      :pick(singer) => {
        draft.select(singer)
        model.pick(Int(singer))
      }
      :left | :right => {
        places = if step is :left { -1 } else { 1 }
        draft.move(places)
        model.pick(model.cursor() + places)
      }
      :erase => {
        draft.erase()
        model.at = model.cursor()
        if model.shown[model.at] == ' ' { model.at = max(model.at - 1, 0) }
        model.shown[model.at] = ' '
      }
    }

    expect Singer.all.map(singer => u8(draft.letter(singer) else ' ')) == model.shown
    expect Int(draft.cursor) == model.cursor()
  }
}
