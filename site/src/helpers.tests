import test_tabs { BrowserTab, css, open_tab }
import ./music/score { Bar }
import ./music/speaker { Speaker }

pub fn type_letters(tab: BrowserTab, letters: Str) {
  for letter in letters.lower_ascii().chars { tab.press("{letter}") }
}

// Types each word and presses Enter. The words are written as in "SONG-LONE".
pub fn enter_words(tab: BrowserTab, words: Str) {
  for word in words.split('-') {
    type_letters(tab, word)
    tab.press("enter")
  }
}

pub fn shown_word(tab: BrowserTab) -> Text { tab.texts(css(".singer .letter")).join("") }

// How many units of each singer's meter are lit.
pub fn shown_breaths(tab: BrowserTab) -> List<Int> {
  ["bass", "tenor", "alto", "soprano"].map(voice => tab.count(css(".singer.{voice} .full")))
}

pub fn shown_advice(tab: BrowserTab) -> Text { tab.texts(css(".advice")).join("") }

// Each dark key's letter and count, in alphabetical order, as in "G3 I2".
pub fn dark_keys(tab: BrowserTab) -> Text {
  tab.texts(css(".key.echoing")).map(text => text.replace(" ", "")).sorted().join(" ")
}

// The letters that float in the dome, in the same form.
pub fn shown_echoes(tab: BrowserTab) -> Text {
  tab.texts(css(".echo")).map(text => text.replace(" ", "")).sorted().join(" ")
}

pub data FakeSpeaker {}

pub FakeSpeaker is Speaker {
  fn wake(self) {}
  fn play(self, _bar: Bar) {}
  fn hush(self, _fade_seconds: F64) {}
  fn set_muted(self, _is_muted: Bool) {}
}

// The word of each bar that has been played, as in "SING-SONG".
pub fn heard_words() -> Text {
  Speaker.play.calls
    .map(call => call.args.bar.notes.map(note => "{Char(note.letter)}").join(""))
    .join("-")
}

// Opens the page, and gets past its welcome.
pub fn open_game() -> BrowserTab {
  tab = open_tab("/")
  tab.click("Begin singing")
  tab
}
