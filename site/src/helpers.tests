import test_tabs { BrowserTab, css, open_tab }
import ./music/score { Bar }
import ./music/speaker { Speaker }

pub fn type_letters(tab: BrowserTab, letters: Str) {
  for letter in letters.lower_ascii().chars { tab.press("{letter}") }
}

// Types each word and presses Enter. The words are written as in "SONG-LONE".
pub fn enter_words(tab: BrowserTab, words: Str) {
  for word in words.split('-') {
    type_letters(tab, word)
    tab.press("enter")
  }
}

pub fn shown_word(tab: BrowserTab) -> Text { tab.texts(css(".singer .letter")).join("") }

// As in "SING-SONG-LONE".
pub fn written_song(tab: BrowserTab) -> Text { tab.texts(css(".bar .word")).join("-") }

// How many units of each singer's meter are lit.
pub fn shown_breaths(tab: BrowserTab) -> List<Int> {
  ["bass", "tenor", "alto", "soprano"].map(voice => tab.count(css(".singer.{voice} .full")))
}

pub const not_saved = "Your changes couldn't be saved on this device."
pub const set_aside = "Your saved song couldn't be read, so here is a new one."

pub fn shown_advice(tab: BrowserTab) -> Text { tab.texts(css(".advice")).join("") }

// Each dark key's letter and count, in alphabetical order, as in "G3 I2".
pub fn dark_keys(tab: BrowserTab) -> Text {
  tab.texts(css(".key.echoing")).map(text => text.replace(" ", "")).sorted().join(" ")
}

// The letters that float in the dome, in the same form.
pub fn shown_echoes(tab: BrowserTab) -> Text {
  tab.texts(css(".echo")).map(text => text.replace(" ", "")).sorted().join(" ")
}

pub data FakeSpeaker {}

pub FakeSpeaker is Speaker {
  fn wake(self) {}
  fn play(self, _bar: Bar) {}
  fn hush(self, _fade_seconds: F64) {}
  fn set_muted(self, _is_muted: Bool) {}
}

// The word of each bar that has been played, as in "SING-SONG".
pub fn heard_words() -> Text {
  Speaker.play.calls
    .map(call => call.args.bar.notes.map(note => "{Char(note.letter)}").join(""))
    .join("-")
}

pub fn shown_hour(tab: BrowserTab) -> List<Text> {
  tab.texts(css(`li[aria-current="true"] .title`))
}

pub fn found_and_best(tab: BrowserTab) -> List<Text> { tab.texts(css("section dd")) }

// Opens the page, and gets past its welcome.
pub fn open_game() -> BrowserTab {
  tab = open_tab("/")
  tab.click("Begin singing")
  tab
}

pub fn pick_anthem(tab: BrowserTab, number: Int) {
  tab.click(css(".book"))
  tab.click(css(`dialog button[aria-label^="Anthem ` + "{number},\"]"))
}

pub fn pick_free_song(tab: BrowserTab) {
  tab.click(css(".book"))
  tab.click("Free song")
}

// The songs are numbered as the anthems are, and 0 is the free song.
pub fn go_to(tab: BrowserTab, place: Int) {
  if place == 0 { pick_free_song(tab) } else { pick_anthem(tab, place) }
}

pub fn open_anthem(number: Int) -> BrowserTab {
  tab = open_tab("/")
  pick_anthem(tab, number)
  tab
}

// As in "Sung SAIL, Next WAVE, Then HOME, Turns 2, Par 5".
pub fn shown_goals(tab: BrowserTab) -> Text {
  figures = tab.texts(css(".anthem dt, .anthem dd")).chunks(2).map(pair => pair.join(" "))
  (tab.texts(css(".goal")) + figures).join(", ")
}

// The anthems that the book gives a record for, as in "1:5 2:9".
pub fn shown_records(tab: BrowserTab) -> Text {
  tab.click(css(".book"))
  records = tab.texts(css("dialog tbody td:last-child"))
  tab.click("Close the book")
  var listed = List<Text>()
  for at, record in records {
    if record != "–" { listed.push("{at + 1}:{record}") }
  }

  listed.join(" ")
}

pub fn shown_result(tab: BrowserTab) -> Text { tab.texts(css(".result")).join("") }

pub fn start_again(tab: BrowserTab) {
  tab.click(css(`[aria-label="Start again"]`))
  tab.click("Start anew")
}

pub fn copied_query(tab: BrowserTab) -> Text {
  tab.click("Copy a link to the song")
  (_, query) = (tab.copied() else "").cut('?')
  query else ""
}

pub const sing_on = "Sing on from here"
pub const lone_link = "/?song=SING-SONG-LONE"
pub const loss_link = "/?anthem=5&song=MEET-MIST-KISS-LOSS"

pub fn take_up_link(link: Str) -> BrowserTab {
  tab = open_tab(link)
  tab.click(sing_on)
  tab
}

// What the models of two tabs sing in the free song and the first two anthems, which they finish
// at par. The free song begins as the second anthem does, so that a mix-up wouldn't be refused.
const scripts: List<Text> = [
  "SING-WING-WITH-BOTH-BOAR-YOUR-SOUL-SLUM",
  "SHIP-SAIL-SAFE-WAVE-CAME-HOME",
  "SING-WING-WITH-BOTH-BOAR-YOUR-SOUL",
]

pub fn script_words(place: Int) -> List<Text> { scripts[place].split('-').list().map(it => "{it}") }

pub fn sung_so_far(place: Int, turns: Int) -> Text { script_words(place)[..=turns].join("-") }

// What `shown_records` gives, if these are the places whose scripts have set a record.
pub fn script_records(has_record: [Bool]) -> Text {
  [(1, "1:5"), (2, "2:6")].filter(((at, _)) => has_record[at]).map(it => it.1).join(" ")
}

// Expects there to be such a part, and each of them to be wholly in a window of this size.
pub fn expect_in_window(tab: BrowserTab, part: Str, width: Int, height: Int) {
  boxes = tab.bounding_boxes(css(part))
  expect not boxes.is_empty()
  for box in boxes {
    expect box.x >= 0.0 and box.width > 0.0 and box.x + box.width <= F64(width)
    expect box.y >= 0.0 and box.y + box.height <= F64(height)
  }
}
