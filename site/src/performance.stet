// What's being seen and heard just now, which is the latest turn unless the song is being replayed.
import storage
import widgets/dialog
import ./game
import ./link
import ./music/score { Bar }
import ./music/speaker { Speaker }
import ./rules/anthem { Anthem }
import ./rules/song { Song }

// The choir is silent until the player has done something, as browsers insist, and again once the
// last chord has died away.
pub var is_singing = false
var is_in_sight = true
var playhead: Int? = none

live muted = storage.slot("dome.muted", false)
pub live is_muted = @muted.value

// A song that came in a link leaves the player's own game as it was, unless they sing on from it.
pub live is_guest = link.piece is not none
pub live piece = link.piece else game.piece
pub live song = @piece.song()
pub live attempt = @piece.as_attempt()
pub live bars = score.compose(@song)
pub live is_replaying = @playhead is not none
pub live takes_input = not @is_replaying and not @is_guest and not game.is_over

// Another tab may start a new song in the middle of a replay, which leaves the playhead too far on.
pub live position = min(@playhead else @last_position, @last_position)
live last_position = @song.turns.size - 1
pub live turn = @song.turns[@position]

// A replay is music to leave on, but a held chord shouldn't drone from a tab that's been left.
live is_audible = @is_singing and not @is_muted and (@is_in_sight or @is_replaying)
live heard: Bar? = if @is_audible { @bars[@position] } else { none }

pub fn begin() {
  @is_singing = true
  Speaker.wake()
}

// A phone suspends the sound for a call, and lets it resume only during a press.
pub fn keep_awake() {
  if @is_singing { Speaker.wake() }
}

pub fn toggle_mute() { @muted.set(not @is_muted) }

pub fn replay_from(position: Int) {
  @playhead = position
  begin()
}

pub fn stop_replay() {
  @playhead = none
  if not @takes_input { @is_singing = false }
}

pub fn return_to_game() {
  link.leave()
  @playhead = none
  begin()
}

pub fn open(anthem: Anthem?) {
  game.open(anthem)
  return_to_game()
}

pub fn take_back() {
  game.take_back()
  return_to_game()
}

pub action start_new_song() {
  skip if running

  _ = game.catch_up()
  var has_changed = false
  while game.song.turns.size > 1 {
    asked = copy game.song
    if not await agrees_to_start_over(asked, has_changed) { return }

    // A yes counts for nothing if another tab changed the song while the question waited.
    _ = game.catch_up()
    if game.song == asked { break }
    has_changed = true
  }

  game.start_over()
  return_to_game()
}

fn agrees_to_start_over(own: Song, has_changed: Bool) -> Bool {
  claim dialog.confirm returned result

  is_over = own.latest().choir.is_over()
  warning = "Yours {if is_over { "has ended" } else { "can still go on" }}, and it won't be kept."
  await dialog.confirm(
    if game.attempt is none { "Start a new song?" } else { "Start this anthem again?" },
    detail: if has_changed { "{warning} It's now {progress(own)}." } else { warning },
    accept: "Start anew",
    decline: if is_over { "Keep it" } else { "Keep singing" },
  )
}

pub action sing_on() {
  skip if running

  sent = copy link.piece else return
  anthem = sent.anthem()
  _ = game.catch_up()
  while game.own_song(anthem).turns.size > 1 {
    asked = game.own_song(anthem)
    if not await agrees_to_replace(anthem, asked) { return }
    _ = game.catch_up()
    if game.own_song(anthem) == asked { break }
  }

  game.take_up(sent)
  return_to_game()
}

fn agrees_to_replace(anthem: Anthem?, own: Song) -> Bool {
  claim dialog.confirm returned result

  name = if anthem is some(it) { "attempt at anthem {it.number()}" } else { "free song" }
  await dialog.confirm(
    "Replace your {name}?",
    detail: "Yours is {progress(own)}, and it won't be kept.",
    accept: "Replace it",
    decline: "Keep it",
  )
}

// As in "at RING after 1 turn".
fn progress(own: Song) -> Text {
  "at {own.latest().choir.word.text()} after {(own.turns.size - 1).with_noun("turn", "turns")}"
}

task keep_sounding {
  restart on @heard

  if @heard is some(bar) { return Speaker.play(bar) }

  // Muting is quick, and the end of a song is slow.
  Speaker.hush(if @is_singing { 0.4 } else { score.closing_seconds })
}

task follow_mute {
  restart on @is_muted

  Speaker.set_muted(@is_muted)
}

task advance_replay {
  run while @is_replaying
  restart on @playhead

  await sleep(score.bar_length)
  @playhead = if @position < @last_position { @position + 1 } else { none }
}

task close_song {
  run while @is_singing and not @is_replaying and not @takes_input

  await sleep(score.bar_length)
  @is_singing = false
}

task watch_visibility {
  loop {
    @is_in_sight = Window.is_visible()
    await Window.wait_for(["visibilitychange"])
  }
}
