// What's in view in each size of window. The layout scripts in test/ measure the built site.
import test_tabs { css, open_tab, role, wait }
import ./helpers {
  FakeSpeaker, enter_words, expect_in_window, lone_link, loss_link, not_saved, open_anthem,
  open_game, shown_breaths, shown_echoes,
}
import ./music/speaker { Speaker }

with test_tabs, Speaker = FakeSpeaker {}

test "the page fits each size of screen, with nothing on top of anything else" {
  set_time_limit(120s)
  tab = open_game()
  enter_words(tab, "LINE-LONE-LORE")
  for (width, height) in [(320, 568), (390, 760), (844, 390), (1060, 600), (1920, 1080)] {
    tab.resize(width, height)
    expect not tab.overflows_horizontally(css("html"))
    boxes =
      ["h1", "section", ".singers", ".keyboard", "aside"].map(part => tab.bounding_box(css(part)))
    for at, box in boxes {
      expect box.x >= 0.0 and box.x + box.width <= F64(width)
      expect not boxes[..at].any(other => other.overlaps(box))
    }
  }
}

test "a phone shows all of the game at once, even when it can't be saved" {
  set_time_limit(120s)
  (width, height) = each((320, 568), (390, 760), (844, 390))
  tab = open_tab("/")
  tab.resize(width, height)
  tab.set_storage_full(true)
  tab.click("Begin singing")
  for key in ["B", "I", "N", "S", "Sing", "B", "A", "S", "S", "Sing"] { tab.click(key) }
  wait(2s)
  expect shown_echoes(tab) == "G2 I3 N3" and shown_breaths(tab) == [2, 3, 3, 2]
  expect tab.is_visible(not_saved)

  // A click scrolls to its button if it has to, which would take the title out of the window.
  notice = tab.bounding_box(role(:alert))
  for part in ["h1", ".echo text", ".singer", ".advice", ".key"] {
    expect_in_window(tab, part, width, height)
    expect not tab.bounding_boxes(css(part)).any(box => notice.overlaps(box))
  }
}

test "a phone shows an anthem's goals, Turns, Par and Take back along with all of the game" {
  set_time_limit(120s)
  (width, height) = each((320, 568), (390, 760), (844, 390))
  tab = open_anthem(1)
  tab.resize(width, height)
  enter_words(tab, "SAIL-SAFE")
  wait(2s)
  for part in [
    ".goal", ".anthem dt", ".anthem dd", ".take-back", ".echo text", ".singer", ".advice", ".key",
  ] {
    expect_in_window(tab, part, width, height)
  }
}

test "a phone shows all three of a link's buttons" {
  set_time_limit(120s)
  (width, height) = each((320, 568), (390, 760), (844, 390))
  tab = open_tab(each(lone_link, loss_link))
  tab.resize(width, height)
  expect tab.bounding_boxes(css(".panel button")).size == 3
  expect_in_window(tab, ".panel button", width, height)
}
