import test_tabs { BrowserTab, css, open_tab }
import ./music/score { Bar }
import ./music/speaker { Speaker }

pub fn type_letters(tab: BrowserTab, letters: Str) {
  for letter in letters.lower_ascii().chars { tab.press("{letter}") }
}

// Types each word and presses Enter. The words are written as in "SONG-LONE".
pub fn enter_words(tab: BrowserTab, words: Str) {
  for word in words.split('-') {
    type_letters(tab, word)
    tab.press("enter")
  }
}

pub fn shown_word(tab: BrowserTab) -> Text { tab.texts(css(".singer .letter")).join("") }

// As in "SING-SONG-LONE".
pub fn written_song(tab: BrowserTab) -> Text { tab.texts(css(".bar .word")).join("-") }

// How many units of each singer's meter are lit.
pub fn shown_breaths(tab: BrowserTab) -> List<Int> {
  ["bass", "tenor", "alto", "soprano"].map(voice => tab.count(css(".singer.{voice} .full")))
}

pub fn shown_advice(tab: BrowserTab) -> Text { tab.texts(css(".advice")).join("") }

// Each dark key's letter and count, in alphabetical order, as in "G3 I2".
pub fn dark_keys(tab: BrowserTab) -> Text {
  tab.texts(css(".key.echoing")).map(text => text.replace(" ", "")).sorted().join(" ")
}

// The letters that float in the dome, in the same form.
pub fn shown_echoes(tab: BrowserTab) -> Text {
  tab.texts(css(".echo")).map(text => text.replace(" ", "")).sorted().join(" ")
}

pub data FakeSpeaker {}

pub FakeSpeaker is Speaker {
  fn wake(self) {}
  fn play(self, _bar: Bar) {}
  fn hush(self, _fade_seconds: F64) {}
  fn set_muted(self, _is_muted: Bool) {}
}

// The word of each bar that has been played, as in "SING-SONG".
pub fn heard_words() -> Text {
  Speaker.play.calls
    .map(call => call.args.bar.notes.map(note => "{Char(note.letter)}").join(""))
    .join("-")
}

pub fn shown_hour(tab: BrowserTab) -> List<Text> {
  tab.texts(css(`li[aria-current="true"] .title`))
}

pub fn found_and_best(tab: BrowserTab) -> List<Text> { tab.texts(css("section dd")) }

// Opens the page, and gets past its welcome.
pub fn open_game() -> BrowserTab {
  tab = open_tab("/")
  tab.click("Begin singing")
  tab
}

pub fn pick_anthem(tab: BrowserTab, number: Int) {
  tab.click(css(".book"))
  tab.click(css(`dialog button[aria-label^="Anthem ` + "{number},\"]"))
}

pub fn pick_free_song(tab: BrowserTab) {
  tab.click(css(".book"))
  tab.click("Free song")
}

pub fn open_anthem(number: Int) -> BrowserTab {
  tab = open_tab("/")
  pick_anthem(tab, number)
  tab
}

// As in "Sung SAIL, Next WAVE, Then HOME, Turns 2, Par 5".
pub fn shown_goals(tab: BrowserTab) -> Text {
  figures = tab.texts(css(".anthem dt, .anthem dd")).chunks(2).map(pair => pair.join(" "))
  (tab.texts(css(".goal")) + figures).join(", ")
}

// The anthems that the book gives a record for, as in "1:5 2:9".
pub fn shown_records(tab: BrowserTab) -> Text {
  tab.click(css(".book"))
  records = tab.texts(css("dialog tbody td:last-child"))
  tab.click("Close the book")
  var listed = List<Text>()
  for at, record in records {
    if record != "–" { listed.push("{at + 1}:{record}") }
  }

  listed.join(" ")
}

pub fn shown_result(tab: BrowserTab) -> Text { tab.texts(css(".result")).join("") }

pub fn start_again(tab: BrowserTab) {
  tab.click(css(`[aria-label="Start again"]`))
  tab.click("Start anew")
}

pub fn copied_query(tab: BrowserTab) -> Text {
  tab.click("Copy a link to the song")
  (_, query) = (tab.copied() else "").cut('?')
  query else ""
}
