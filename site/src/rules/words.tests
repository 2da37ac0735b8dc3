// For tests, which only spell words that have four letters.
pub fn word(text: Str) -> Word { Word.read(text) else panic("a word has four letters") }

test "the list is in order, and has no word twice" {
  expect listed.size > 2300
  for at in 1..listed.size { expect listed[at - 1].text() < listed[at].text() }
}

test "a word is four letters, in either case" {
  expect word("dOme").text() == "DOME"
  expect Word.read(each("", "DOM", "DOMES", "DO E", "D0ME", "DÖM")) is none
}

test "a key is a letter only if it's one of the 26" {
  expect read_letter("a") == 'A' and read_letter("Z") == 'Z'
  expect read_letter(each("", "@", "[", "é", "Enter")) is none
}

test "only real words are listed" {
  expect word("SING").is_listed() and word("ZOOS").is_listed()
  expect not word("SNIG").is_listed()
}

test "the words that the owner asked for are listed" {
  asked = "CAMO DANG DINO DISS FAVE FRAT JEEZ KINS LEIS LUXE MAXI MEDS MOSH NOOB OAKY ROTI TIKI "
    + "VLOG WACK WIFI WUSS ZAGS"
  for text in asked.words() { expect word(text).is_listed() }
}

test "distance compares letters by their place" {
  expect word("SALT").distance(word("SALT")) == 0
  expect word("SALT").distance(word("SLAT")) == 2
  expect word("STOP").distance(word("TOPS")) == 4
}
