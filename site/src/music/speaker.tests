import test_tabs { browser_only, wait }
import ../helpers { open_game, shown_word, sing }

test "the real synthesizer plays through a song without the browser objecting" with test_tabs {
  browser_only()
  tab = open_game()
  sing(tab, "SANK-SATE")
  wait(1s)
  tab.hide()
  tab.show()
  sing(tab, "STYE")
  wait(4s)
  expect shown_word(tab) == "STYE" and tab.browser_messages() == []
}
