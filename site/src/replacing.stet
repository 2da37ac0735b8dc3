// New song, Start again and Sing on from here, which ask before they throw a song away.
import widgets/dialog
import ./game
import ./link
import ./performance
import ./rules/anthem { Anthem }
import ./rules/piece { Piece, is_from_link }
import ./rules/song { Song }

type Replacement = new_song | linked(Piece)

pub action start_new_song() {
  skip if running

  await ask_and_replace(:new_song)
}

pub action sing_on() {
  skip if running

  linked = copy link.piece else return
  await ask_and_replace(:linked(linked))
}

fn ask_and_replace(replacement: Replacement) {
  proved require if replacement is :linked(piece) { is_from_link(piece) }

  _ = game.catch_up()
  var has_changed = false
  while song_at_stake(replacement).turns.size > 1 {
    asked = song_at_stake(replacement)
    is_agreed = match replacement {
      :new_song => await agrees_to_start_over(asked, has_changed)
      :linked(piece) => await agrees_to_replace(piece.anthem(), asked)
    }

    if not is_agreed { return }

    // A yes counts for nothing if another tab changed the song while the question waited.
    _ = game.catch_up()
    if song_at_stake(replacement) == asked { break }
    has_changed = true
  }

  match replacement {
    :new_song => game.start_over()
    :linked(piece) => game.take_up(piece)
  }

  performance.return_to_game()
}

// A link replaces the player's song of its own kind, which needn't be the one that's open.
fn song_at_stake(replacement: Replacement) -> Song {
  match replacement {
    :new_song => game.song
    :linked(piece) => game.own_song(piece.anthem())
  }
}

fn agrees_to_start_over(own: Song, has_changed: Bool) -> Bool {
  claim dialog.confirm returned result

  is_over = own.latest().choir.is_over()
  warning = "Yours {if is_over { "has ended" } else { "can still go on" }}, and it won't be kept."
  await dialog.confirm(
    if game.attempt is none { "Start a new song?" } else { "Start this anthem again?" },
    detail: if has_changed { "{warning} It's now {progress(own)}." } else { warning },
    accept: "Start anew",
    decline: if is_over { "Keep it" } else { "Keep singing" },
  )
}

fn agrees_to_replace(anthem: Anthem?, own: Song) -> Bool {
  claim dialog.confirm returned result

  name = if anthem is some(it) { "attempt at anthem {it.number()}" } else { "free song" }
  await dialog.confirm(
    "Replace your {name}?",
    detail: "Yours is {progress(own)}, and it won't be kept.",
    accept: "Replace it",
    decline: "Keep it",
  )
}

// As in "at RING after 1 turn".
fn progress(own: Song) -> Text {
  "at {own.latest().choir.word.text()} after {(own.turns.size - 1).with_noun("turn", "turns")}"
}
