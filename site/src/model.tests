// A plain model of the rules, and a player who goes by it.
import test_tabs { BrowserTab, css }
import ./helpers { enter_words }
import ./rules/song { model_breath, model_echo }
import ./rules/words

// What the rules say of a song, from its words alone. It shares only the word list with the page.
pub data Model { sung: List<Text>, breaths: List<Int>, echoes: List<Int> }

pub fn Model.new(sung: [Text]) -> Model {
  breaths = List.filled_by(4, at => model_breath(sung, at))
  Model { sung, breaths, echoes: words.alphabet.map(letter => model_echo(sung, letter)) }
}

pub fn Model.word(self) -> Text { @sung[@sung.size - 1] }

pub fn Model.neighbors(self) -> List<Text> {
  held = @word()
  words.listed
    .filter(word => [0, 1, 2, 3].count(at => word.letters[at] != held[at]) is 1 | 2)
    .map(word => word.text())
}

pub fn Model.moves(self) -> List<Text> {
  held = @word()
  moves = @neighbors().filter(word => [0, 1, 2, 3].all(at => {
    @echoes[word[at] - 'A'] == 0 and (@breaths[at] > 0 or word[at] != held[at])
  }))

  if moves.is_empty() and not @breaths.has(0) { [held] } else { moves }
}

pub fn Model.echo_list(self) -> Text {
  words.alphabet
    .filter(letter => @echoes[letter - 'A'] > 0)
    .map(letter => "{Char(letter)}{@echoes[letter - 'A']}")
    .join(" ")
}

// Types a word that fits and is new to the song, without a hint.
pub fn sing_any_word(tab: BrowserTab) {
  sung = tab.texts(css(".bar .word"))
  fresh = Model(sung).moves().filter(word => not sung.has(word))
  enter_words(tab, fresh.first() else panic("no new word fits"))
}

pub type Deed = own_word | hinted_word | new_song

pub fn perform(tab: BrowserTab, deed: Deed) {
  match deed {
    :own_word => sing_any_word(tab)
    :hinted_word => {
      tab.click("Hint")
      tab.click("Sing")
    }
    :new_song => {
      tab.click("New song")
      if tab.is_visible("Start anew") { tab.click("Start anew") }
    }
  }
}
