import test_tabs { open_tab }
import ./helpers { FakeSpeaker, enter_words, open_game, pick_anthem, pick_free_song, shown_word }
import ./music/speaker { Speaker }

with test_tabs, Speaker = FakeSpeaker {}

test "a reload returns to this tab's song, and a new tab opens the last that was opened" {
  (first, second) = (open_game(), open_game())
  first.click("Mute")
  pick_anthem(second, 1)
  enter_words(second, "SAIL")
  expect shown_word(first) == "SING" and shown_word(open_tab("/")) == "SAIL"
  first.reload()
  second.reload()
  expect shown_word(first) == "SING" and shown_word(second) == "SAIL"
  expect second.is_visible("Anthem 1: sing the goals in order")
}

test "a new tab opens the song that was last chosen, even in a tab that was already in it" {
  (first, second) = (open_game(), open_game())
  pick_anthem(first, 1)
  pick_free_song(second)
  expect shown_word(open_tab("/")) == "SING"
}

type Visit = pick(Int) | follow_link | reload

// The openings of the free song and the first anthem.
const openings: List<Text> = ["SING", "SHIP"]

test "wherever two tabs are, each reloads into its own song, and a new tab opens the last chosen" {
  set_time_limit(2m)
  tabs = [open_tab("/"), open_tab("/")]
  tabs[0].click("Mute")
  var shown = [0, 0], chosen = 0
  last: Visit = each(:pick(0), :pick(1), :follow_link, :reload)
  for (who, visit) in [(0, Visit.pick(each(0, 1))), (1, Visit.pick(each(0, 1))), (0, last)] {
    tab = tabs[who]
    match visit {
      :pick(number) => {
        helpers.go_to(tab, number)
        chosen = number
      }
      :follow_link => {
        tab.visit("/?anthem=1&song=SHIP")
        tab.click("Try this anthem")
        chosen = 1
      }
      :reload => tab.reload()
    }

    if visit is not :reload { shown[who] = chosen }
  }

  expect shown_word(open_tab("/")) == openings[chosen]
  for who, tab in tabs {
    tab.reload()
    expect shown_word(tab) == openings[shown[who]]
  }
}
