import test_tabs { css, wait }
import ../helpers { open_game, shown_word, sing }

test "the real synthesizer plays through a song without the browser objecting" with test_tabs {
  tab = open_game()

  // Asking about the layout moves the test to Chromium, which has Web Audio.
  expect tab.bounding_box(css(".singers")).width > 0.0
  sing(tab, "SANK-SATE")
  wait(1s)
  tab.hide()
  tab.show()
  sing(tab, "STYE")
  wait(4s)
  expect shown_word(tab) == "STYE" and tab.browser_messages() == []
}
