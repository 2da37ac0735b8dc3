import ./anthem { Anthem }
import ./song { blocked_song, song_of }
import ./words { word }

// test/hinting.py checks the pars again, by a search of its own.
test "every anthem can be finished in its par, and no fewer" {
  set_time_limit(2m)
  anthem = Anthem.all[each(0..Anthem.all.size)]
  (route, opening) = (Route(anthem.goals()), Song(anthem.opening()))
  expect route.toward_finish(opening, anthem.par) is not none
  expect route.toward_finish(opening, anthem.par - 1) is none
}

test "a way can have a held chord, which takes a turn" {
  route = Route([word("DEFY")])
  expect route.toward_finish(song_of(blocked_song), 1) is none
  expect route.toward_finish(song_of(blocked_song), 2) == word("IFFY")
}

test "a way to a goal won't do if only held chords and the ending can follow it" {
  route = Route([word("IFFY"), word("DEFY")])
  expect route.toward_next_goal(song_of("SING-SILO-KILO-OILY-IDLY"), 1) is none
  expect route.toward_next_goal(song_of(blocked_song.strip_suffix("-IFFY") else ""), 1)
    == word("IFFY")
}
