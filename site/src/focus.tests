import test_tabs { BrowserTab, css, open_tab, role }
import ./helpers {
  FakeSpeaker, enter_words, heard_words, open_game, shown_advice, shown_breaths, shown_word,
  type_letters,
}
import ./music/speaker { Speaker }

with test_tabs, Speaker = FakeSpeaker {}

test "without Tab, Enter presses the button that has the focus only if there's no word to sing" {
  tab = open_game()
  tab.press("enter")
  expect shown_advice(tab) == "Give one or two singers a new letter first."
  tab.press_in("R", "enter")
  expect shown_word(tab) == "RING" and shown_breaths(tab) == [3, 3, 3, 3]
  tab.press("enter")
  expect shown_word(tab) == "RING" and shown_breaths(tab) == [3, 2, 2, 2]
}

// Presses Tab, or Shift+Tab, until the focus has come round to the button.
fn tab_to(tab: BrowserTab, button: Str, key: Str = "tab") {
  for _ in 0..60 {
    tab.press(key)
    if tab.is_focused(role(:button, button)) { return }
  }

  panic("Tab doesn't reach that button")
}

test "Enter on Erase erases, if Tab took the focus there, until a letter is typed" {
  tab = open_game()
  type_letters(tab, "SANE")
  tab_to(tab, "Erase", key: each("tab", "shift+tab"))
  tab.press("enter")
  expect shown_word(tab) == "SANG" and heard_words() == "SING"
  enter_words(tab, "K")
  expect heard_words() == "SING-SANK"
}

test "Enter on How to play opens it, and the draft waits" {
  tab = open_game()
  type_letters(tab, "SONG")
  tab_to(tab, "How to play")
  tab.press("enter")
  expect tab.is_visible("Back to the choir") and heard_words() == "SING"
}

// The page leaves Space to the browser, so it does just what the button says.
test "Enter on any button that Tab has reached does what Space does" {
  set_time_limit(5m)
  (tab, twin) = (open_tab("/"), open_tab("/", browser: "twin"))
  nth = each(0..42)
  for (player, key) in [(tab, "enter"), (twin, "space")] {
    enter_words(player, "RING")
    type_letters(player, "RANG")
    expect player.count(css("button")) == 42
    player.focus(role(:button, "Mute"))
    player.press("shift+tab")
    for _ in 0..nth { player.press("tab") }
    player.press(key)
  }

  expect tab.screen() == twin.screen()
}

// Each of these leaves a draft that could be sung.
type Step = tab | shift_tab | word | hint | click_hint | click_mute

test "Enter sings a draft, unless Tab has placed the focus since the last typed letter" (
  steps: [Step; 5],
) {
  set_time_limit(5m)
  tab = open_game()
  tab.click("Hint")
  var has_tabbed = false
  for step in steps {
    match step {
      :tab | :shift_tab => {
        tab.press(if step is :tab { "tab" } else { "shift+tab" })
        has_tabbed = true
      }
      :word => {
        type_letters(tab, "SONG")
        has_tabbed = false
      }
      :hint => tab.press("?")
      :click_hint | :click_mute => {
        button = role(:button, if step is :click_hint { "Hint" } else { "Mute" })
        has_tabbed = has_tabbed and tab.is_focused(button)
        tab.click(button)
      }
    }
  }

  is_for_button = has_tabbed and tab.count(css("button:focus:not(.sing)")) == 1
  tab.press("enter")
  expect tab.count(css(".bar")) == if is_for_button { 1 } else { 2 }
}

test "however a dialog is closed, Enter then goes by how the focus came to its button" {
  (is_opened_by_tab, is_closed_by_tab) = (each(true, false), each(true, false))
  tab = open_game()
  type_letters(tab, "SONG")
  for (button, is_by_tab) in [
    ("How to play", is_opened_by_tab),
    ("Back to the choir", is_closed_by_tab),
  ] {
    if is_by_tab {
      tab_to(tab, button)
      tab.press("enter")
    } else {
      tab.click(role(:button, button))
    }
  }

  tab.press("enter")
  expect tab.is_visible("Back to the choir") == is_opened_by_tab
  expect heard_words() == if is_opened_by_tab { "SING" } else { "SING-SONG" }
}

test "Enter needn't wait for Tab to be let go" {
  tab = open_game()
  type_letters(tab, "SANE")
  tab.click("Mute")
  tab.key_down("tab")
  tab.press("enter")
  expect tab.is_visible("Back to the choir") and tab.count(css(".bar")) == 1
}

test "Enter presses a button that Tab has reached from outside the page" {
  tab = open_game()
  tab.click("Mute")
  tab.key_down("tab")
  type_letters(tab, "SANE")

  // This is all that the page hears of such a Tab.
  tab.focus("Erase")
  tab.key_up("tab")
  tab.press("enter")
  expect shown_word(tab) == "SANG" and tab.count(css(".bar")) == 1
}
