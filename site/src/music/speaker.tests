import test_tabs { wait }
import ../helpers { open_game, shown_word, enter_words }

test "the real synthesizer plays through a song without the browser objecting" with test_tabs {
  tab = open_game()
  enter_words(tab, "SANK-SATE")
  wait(1s)
  tab.hide()
  tab.show()
  tab.reload()
  enter_words(tab, "STYE")
  wait(4s)
  expect shown_word(tab) == "STYE" and tab.browser_messages() == []
}

test "clicking, typing and reloading at random never breaks the page" with test_tabs {
  set_time_limit(5m)
  tab = open_game()
  enter_words(tab, "SONG-LONE")
  tab.run_random_steps(120)
}
