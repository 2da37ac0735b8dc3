import test_tabs { BrowserTab, css, open_tab, role, wait }
import ./helpers {
  FakeSpeaker, dark_keys, enter_words, expect_in_window, heard_words, not_saved, open_anthem,
  open_game, shown_advice, shown_breaths, shown_echoes, shown_word, type_letters,
}
import ./music/speaker { Speaker }

with test_tabs, Speaker = FakeSpeaker {}

test "typing a word changes the letters, the breaths and the keys" {
  tab = open_game()
  expect shown_word(tab) == "SING" and shown_breaths(tab) == [3, 3, 3, 3] and dark_keys(tab) == ""
  enter_words(tab, "SONG-LONE")
  expect shown_word(tab) == "LONE" and shown_breaths(tab) == [3, 2, 1, 3]
  expect dark_keys(tab) == "G3 I2 S3"
}

test "a singer can be picked and given a letter with the pointer" {
  tab = open_game()
  tab.click("Tenor: I, breath 3 of 3")
  tab.click("U")
  tab.click("Erase")
  tab.click("A")
  tab.click("Sing")
  expect shown_word(tab) == "SANG" and shown_breaths(tab) == [2, 3, 2, 2]
}

test "the arrow keys pick a singer, and Escape starts the word again" {
  tab = open_game()
  for key in ["left", "right", "right", "right", "right", "k"] { tab.press(key) }
  expect shown_word(tab) == "SINK"
  tab.press("escape")
  tab.press("ctrl+k")
  expect shown_word(tab) == "SING"
}

test "a word that's typed over a full draft is the one that's sung" {
  tab = open_game()
  enter_words(tab, "RING-KING")
  type_letters(tab, "WING")
  enter_words(tab, "LONG")
  expect shown_word(tab) == "LONG" and shown_breaths(tab) == [3, 3, 0, 0]
  expect shown_echoes(tab) == "I3 K3 R2 S1" and tab.is_visible("Sing")
}

test "a full draft starts again on either keyboard" {
  tab = open_game()
  if each(true, false) {
    enter_words(tab, "SINXSANE")
  } else {
    for letter in "SINXSANE".chars { tab.click("{letter}") }
    tab.click("Sing")
  }

  expect shown_word(tab) == "SANE" and shown_breaths(tab) == [2, 3, 2, 3]
  expect shown_echoes(tab) == "G3 I3"
}

test "a hint is a full draft, even if a singer was picked before it" {
  tab = open_game()
  if each(true, false) { tab.press("right") }
  tab.click("Hint")
  enter_words(tab, "SONG")
  expect shown_word(tab) == "SONG" and shown_breaths(tab) == [2, 3, 2, 2]
}

test "Backspace mends the last letter of a full draft" {
  tab = open_game()
  type_letters(tab, "SINX")
  tab.press("backspace")
  enter_words(tab, "K")
  expect heard_words() == "SING-SINK"
}

test "picking a singer changes just that letter of a full draft" {
  tab = open_game()
  type_letters(tab, "SANE")
  if each(true, false) {
    tab.click("Tenor: A, breath 3 of 3")
  } else {
    for _ in 0..2 { tab.press("left") }
  }

  enter_words(tab, "I")
  expect heard_words() == "SING-SINE"
}

test "after a pick, letters run on to the Soprano, and only the next starts again" {
  (draft, singer, letters, sung, breaths) = each(
    ("WING", "bass", "LONG", "LONG", [3, 3, 2, 2]),
    ("SINE", "alto", "LK", "SILK", [2, 2, 3, 3]),
    ("SINE", "alto", "LKSONG", "SONG", [2, 3, 2, 2]),
  )
  tab = open_game()
  type_letters(tab, draft)
  tab.click(css(".singer.{singer}"))
  enter_words(tab, letters)
  expect heard_words() == "SING-{sung}" and shown_breaths(tab) == breaths
}

test "a refused word costs nothing, and the page says why it was refused" {
  (word, reason) = each(
    ("BONE", "Give one or two singers a new letter first."),
    ("CART", "CART changes 4 letters, and only 2 may change at once."),
    ("BORX", "BORX isn't in the choir's word list."),
    ("BOSE", "S is still echoing, for 2 more turns."),
    ("BIKE", "I is still echoing, for 1 more turn."),
    ("CONE", "The Alto has no breath left to hold the N."),
  )
  tab = open_game()
  enter_words(tab, "SONG-LONE-BONE-{word}")
  expect shown_advice(tab) == reason
  expect shown_word(tab) == "BONE" and shown_breaths(tab) == [3, 1, 0, 2]
  enter_words(tab, "BORE")
  expect shown_word(tab) == "BORE"
}

test "half a word isn't complained of, unless it has an echo in it" {
  tab = open_game()
  enter_words(tab, "SONG")
  type_letters(tab, "X")
  expect shown_advice(tab).starts_with("Change one or two letters.")
  type_letters(tab, "I")
  expect shown_advice(tab) == "I is still echoing, for 3 more turns."
  expect tab.texts(css(".singer.forbidden .letter")) == ["I"]
}

test "the page warns of a word that would end the song" {
  tab = open_game()
  enter_words(tab, "RING-KING")
  type_letters(tab, "WING")
  expect shown_advice(tab) == "WING would be the last word of the song."
}

test "the page warns of a word that only held chords and the ending can follow" {
  (sung, holds) = each(
    ("SILO-KILO-OILY-IDLY", 1),
    ("HUNG-BURG-BERG-KERB-VERY-SEXY-FOXY-WAXY-MAXI-MATH-MAMA-MEMO-PESO-DESK-DEFY", 2),
  )
  tab = open_game()
  enter_words(tab, sung)
  type_letters(tab, "IFFY")
  expect tab.texts(css(".advice.urgent")) == ["IFFY would be the last word of the song."]
  tab.press("enter")
  for _ in 0..holds { tab.click("Hold") }
  expect shown_word(tab) == "IFFY" and tab.is_visible("The song has ended")
}

test "a word that the song can go on from gets no warning, even if the choir must hold first" {
  (sung, typed, advice) = each(
    ("SILO-KILO-OILY-IDLY", "EDDY", "EDDY fits, and leaves 8 words to go on with."),
    (
      "BINS-BASS-BALL-DOLL-DORM-DODO-UNDO-INTO-INKY",
      "IFFY",
      "IFFY fits, but the choir must then hold its chord.",
    ),
  )
  tab = open_game()
  enter_words(tab, sung)
  type_letters(tab, typed)
  expect tab.texts(css(".advice.ready")) == [advice]
}

// These counts were worked out by a separate program.
test "the page counts the words that fit, now and after the one that's typed" {
  tab = open_game()
  expect shown_advice(tab) == "Change one or two letters. 116 words would fit."
  type_letters(tab, "SO")
  expect shown_advice(tab) == "SONG fits, and leaves 94 words to go on with."
  enter_words(tab, "NG-LONE-BONE")
  expect shown_advice(tab) == "The Alto is out of breath and must change. 67 words would fit."
  expect tab.texts(css(".exhausted .name")) == ["Alto"] and tab.is_visible("No breath")
}

test "FAVE can be sung, and How to play counts the words" {
  tab = open_game()
  enter_words(tab, "SANE-FAVE")
  expect shown_word(tab) == "FAVE" and shown_breaths(tab) == [3, 2, 3, 2]
  expect shown_echoes(tab) == "G2 I2 N3 S3"
  tab.click("How to play")
  expect tab.has_text(css("dialog"), "The choir knows 2,409 words.")
}

test "without Tab, Enter presses the button that has the focus only if there's no word to sing" {
  tab = open_game()
  tab.press("enter")
  expect shown_advice(tab) == "Give one or two singers a new letter first."
  tab.press_in("R", "enter")
  expect shown_word(tab) == "RING" and shown_breaths(tab) == [3, 3, 3, 3]
  tab.press("enter")
  expect shown_word(tab) == "RING" and shown_breaths(tab) == [3, 2, 2, 2]
}

// Presses Tab, or Shift+Tab, until the focus has come round to the button.
fn tab_to(tab: BrowserTab, button: Str, key: Str = "tab") {
  for _ in 0..60 {
    tab.press(key)
    if tab.is_focused(role(:button, button)) { return }
  }

  panic("Tab doesn't reach that button")
}

test "Enter on Erase erases, if Tab took the focus there, until a letter is typed" {
  tab = open_game()
  type_letters(tab, "SANE")
  tab_to(tab, "Erase", key: each("tab", "shift+tab"))
  tab.press("enter")
  expect shown_word(tab) == "SANG" and heard_words() == "SING"
  enter_words(tab, "K")
  expect heard_words() == "SING-SANK"
}

test "Enter on How to play opens it, and the draft waits" {
  tab = open_game()
  type_letters(tab, "SONG")
  tab_to(tab, "How to play")
  tab.press("enter")
  expect tab.is_visible("Back to the choir") and heard_words() == "SING"
}

// The page leaves Space to the browser, so it does just what the button says.
test "Enter on any button that Tab has reached does what Space does" {
  set_time_limit(5m)
  (tab, twin) = (open_tab("/"), open_tab("/", browser: "twin"))
  nth = each(0..42)
  for (player, key) in [(tab, "enter"), (twin, "space")] {
    enter_words(player, "RING")
    type_letters(player, "RANG")
    expect player.count(css("button")) == 42
    player.focus(role(:button, "Mute"))
    player.press("shift+tab")
    for _ in 0..nth { player.press("tab") }
    player.press(key)
  }

  expect tab.screen() == twin.screen()
}

// Each of these leaves a draft that could be sung.
type Step = tab | shift_tab | word | hint | click_hint | click_mute

test "Enter sings a draft, unless Tab has placed the focus since the last typed letter" (
  steps: [Step; 5],
) {
  set_time_limit(5m)
  tab = open_game()
  tab.click("Hint")
  var is_tabbed = false
  for step in steps {
    match step {
      :tab | :shift_tab => {
        tab.press(if step is :tab { "tab" } else { "shift+tab" })
        is_tabbed = true
      }
      :word => {
        type_letters(tab, "SONG")
        is_tabbed = false
      }
      :hint => tab.press("?")
      :click_hint | :click_mute => {
        button = role(:button, if step is :click_hint { "Hint" } else { "Mute" })
        is_tabbed = is_tabbed and tab.is_focused(button)
        tab.click(button)
      }
    }
  }

  is_for_button = is_tabbed and tab.count(css("button:focus:not(.sing)")) == 1
  tab.press("enter")
  expect tab.count(css(".bar")) == if is_for_button { 1 } else { 2 }
}

test "however a dialog is closed, Enter then goes by how the focus came to its button" {
  (is_opened_by_tab, is_closed_by_tab) = (each(true, false), each(true, false))
  tab = open_game()
  type_letters(tab, "SONG")
  for (button, is_by_tab) in [
    ("How to play", is_opened_by_tab),
    ("Back to the choir", is_closed_by_tab),
  ] {
    if is_by_tab {
      tab_to(tab, button)
      tab.press("enter")
    } else {
      tab.click(role(:button, button))
    }
  }

  tab.press("enter")
  expect tab.is_visible("Back to the choir") == is_opened_by_tab
  expect heard_words() == if is_opened_by_tab { "SING" } else { "SING-SONG" }
}

test "Enter needn't wait for Tab to be let go" {
  tab = open_game()
  type_letters(tab, "SANE")
  tab.click("Mute")
  tab.key_down("tab")
  tab.press("enter")
  expect tab.is_visible("Back to the choir") and tab.count(css(".bar")) == 1
}

test "Enter presses a button that Tab has reached from outside the page" {
  tab = open_game()
  tab.click("Mute")
  tab.key_down("tab")
  type_letters(tab, "SANE")

  // This is all that the page hears of such a Tab.
  tab.focus("Erase")
  tab.key_up("tab")
  tab.press("enter")
  expect shown_word(tab) == "SANG" and tab.count(css(".bar")) == 1
}

test "holding Enter down sings once, and doesn't complain" {
  tab = open_game()
  type_letters(tab, "R")
  tab.key_down("enter")
  tab.key_repeat("enter")
  expect heard_words() == "SING-RING"
    and shown_advice(tab).starts_with("Change one or two letters.")
}

test "the dome shows just the letters that are refused, until they fade" {
  tab = open_game()
  expect shown_echoes(tab) == ""
  enter_words(tab, "SONG-LONE-BONE")
  expect shown_echoes(tab) == "G2 I1 L3 S2" and dark_keys(tab) == "G2 I1 L3 S2"
  expect tab.name_of(css(`.dome [role="img"]`))
    == "Echoing: G for 2 turns, I for 1 turn, L for 3 turns, S for 2 turns"
  expect tab.is_visible("L, echoing for 3 turns")

  // G and S were left on the same turn, so they float at one height, on opposite sides.
  expect [1, 4]
      .map(nth => tab.attribute(css(".echo:nth-of-type({nth})"), "style") else "")
      .map(style => style.cut(';').0)
    == ["translate: 442px 142px", "translate: 198px 142px"]
  for letter in "ABCDEFGHIJKLMNOPQRSTUVWXYZ".chars {
    type_letters(tab, "{letter}")
    expect shown_advice(tab).contains("still echoing") == "GILS".contains("{letter}")
    tab.press("escape")
  }

  enter_words(tab, "BORE")
  expect shown_echoes(tab) == "G1 L2 N3 S1"
  enter_words(tab, "FIRE")
  expect shown_word(tab) == "FIRE" and shown_echoes(tab) == "B3 L1 N2 O3"
}

test "nothing sounds until the player begins, and then each word that's sung does" {
  tab = open_tab("/")
  wait(5s)
  expect heard_words() == "" and Speaker.wake.calls.size == 0
  tab.click("Begin singing")
  enter_words(tab, "SONG-XXXX-LONE")
  expect heard_words() == "SING-SONG-LONE"
}

test "typing begins the song too, and the first key isn't lost" {
  tab = open_tab("/")
  enter_words(tab, "RING")
  expect heard_words() == "SING-RING"
}

// A phone may have suspended the sound, and resumes it only when it's asked to during a press.
test "every kind of button asks for the sound once the song has begun" {
  button = css(
    each(
      ".singer.alto",
      ".keyboard > :first-child > :first-child",
      ".key.hint",
      ".key.sing",
      `[aria-label="Erase"]`,
      ".book",
      `[aria-label="Mute"]`,
      `[aria-label="How to play"]`,
      `[aria-label="New song"]`,
      `[aria-label="Replay from the start"]`,
      `[aria-label="Copy a link to the song"]`,
      ".bar",
    )
  )
  tab = open_game()
  wakes = Speaker.wake.calls.size
  tab.click(button)
  expect Speaker.wake.calls.size > wakes
}

test "the choir is quiet while the tab is hidden" {
  tab = open_game()
  hushes = Speaker.hush.calls.size
  tab.hide()
  expect Speaker.hush.calls.size == hushes + 1
  tab.show()
  expect heard_words() == "SING-SING"
}

test "the song ends when no word can relieve the exhausted singers, and its last chord fades" {
  (words, reason) = each(
    ("SANK-SATE-STYE", "No word can relieve the Bass."),
    ("ZINC-FIND-MINX", "No word can relieve the Tenor and Alto."),
    ("RING-KING-WING", "No word can relieve the Tenor, Alto and Soprano."),
  )
  tab = open_game()
  hushes = Speaker.hush.calls.size
  enter_words(tab, words)
  expect tab.is_visible("The song has ended")
  expect tab.is_visible("{reason} The choir sang 3 new words, and reached Vespers.")
  type_letters(tab, "BE")
  expect words.ends_with(shown_word(tab)) and Speaker.hush.calls.size == hushes
  wait(4s)
  expect Speaker.hush.calls.size == hushes + 1
}

test "the song goes on while even one word would do" {
  tab = open_game()
  enter_words(tab, "RING-KING-KINK")
  expect shown_advice(tab)
    == "The Tenor and Alto are out of breath and must change. 1 word would fit."
  enter_words(tab, "KOOK")
  expect shown_breaths(tab) == [1, 3, 3, 2]
}

test "a choir that's blocked but has breath holds its chord" {
  tab = open_game()
  enter_words(tab, "BINS-BASS-BALL-DOLL-DORM-DODO-UNDO-INTO-INKY-IFFY")
  expect shown_advice(tab).starts_with("The echoes block every word")
  expect shown_breaths(tab) == [1, 3, 3, 2] and shown_echoes(tab) == "D1 K4 N4 O3 T3 U1"
  tab.click("Hold")
  expect shown_breaths(tab) == [0, 2, 2, 1] and shown_echoes(tab) == "K3 N3 O2 T2"
  enter_words(tab, "DEFY")
  expect shown_word(tab) == "DEFY"
}

test "a blocked choir doesn't hold its chord for a word that's refused" {
  (word, reason) = each(
    ("INKY", "N is still echoing, for 4 more turns."),
    ("IFFX", "IFFX isn't in the choir's word list."),
    ("X", "XFFY isn't in the choir's word list."),
  )
  tab = open_game()
  enter_words(tab, "BINS-BASS-BALL-DOLL-DORM-DODO-UNDO-INTO-INKY-IFFY")
  type_letters(tab, word)
  expect tab.texts(css(".key.sing")) == ["Sing"] and tab.count(css(".key.ready")) == 0
  if each(true, false) { tab.press("enter") } else { tab.click("Sing") }
  expect shown_advice(tab) == reason
  expect shown_breaths(tab) == [1, 3, 3, 2] and shown_echoes(tab) == "D1 K4 N4 O3 T3 U1"

  // Typing the held word holds it, as an empty draft does.
  type_letters(tab, "IFFY")
  expect tab.texts(css(".key.ready")) == ["Hold"]
  tab.press("enter")
  expect shown_breaths(tab) == [0, 2, 2, 1]
}

test "the page fits each size of screen, with nothing on top of anything else" {
  set_time_limit(120s)
  tab = open_game()
  enter_words(tab, "LINE-LONE-LORE")
  for (width, height) in [(320, 568), (390, 760), (844, 390), (1060, 600), (1920, 1080)] {
    tab.resize(width, height)
    expect not tab.overflows_horizontally(css("html"))
    boxes =
      ["h1", "section", ".singers", ".keyboard", "aside"].map(part => tab.bounding_box(css(part)))
    for at, box in boxes {
      expect box.x >= 0.0 and box.x + box.width <= F64(width)
      expect not boxes[..at].any(other => other.overlaps(box))
    }
  }
}

test "a phone shows all of the game at once, even when it can't be saved" {
  set_time_limit(120s)
  (width, height) = each((320, 568), (390, 760), (844, 390))
  tab = open_tab("/")
  tab.resize(width, height)
  tab.set_storage_full(true)
  tab.click("Begin singing")
  for key in ["B", "I", "N", "S", "Sing", "B", "A", "S", "S", "Sing"] { tab.click(key) }
  wait(2s)
  expect shown_echoes(tab) == "G2 I3 N3" and shown_breaths(tab) == [2, 3, 3, 2]
  expect tab.is_visible(not_saved)

  // A click scrolls to its button if it has to, which would take the title out of the window.
  notice = tab.bounding_box(role(:alert))
  for part in ["h1", ".echo text", ".singer", ".advice", ".key"] {
    expect_in_window(tab, part, width, height)
    expect not tab.bounding_boxes(css(part)).any(box => notice.overlaps(box))
  }
}

test "a phone shows an anthem's goals, Turns, Par and Take back along with all of the game" {
  set_time_limit(120s)
  (width, height) = each((320, 568), (390, 760), (844, 390))
  tab = open_anthem(1)
  tab.resize(width, height)
  enter_words(tab, "SAIL-SAFE")
  wait(2s)
  for part in [
    ".goal", ".anthem dt", ".anthem dd", ".take-back", ".echo text", ".singer", ".advice", ".key",
  ] {
    expect_in_window(tab, part, width, height)
  }
}
