// What's being seen and heard just now, which is the latest turn unless the song is being replayed.
import storage
import ./game
import ./link
import ./music/score { Bar }
import ./music/speaker { Speaker }
import ./rules/anthem { Anthem }

// The choir is silent until the player has done something, as browsers insist, and again once the
// last chord has died away.
pub var is_singing = false
var is_in_sight = true
var playhead: Int? = none

live muted = storage.slot("dome.muted", false)
pub live is_muted = @muted.value

// A song that came in a link leaves the player's own game as it was, unless they sing on from it.
pub live is_guest = link.piece is not none
pub live piece = link.piece else game.piece
pub live song = @piece.song()
pub live attempt = @piece.as_attempt()
pub live bars = score.compose(@song)
pub live is_replaying = @playhead is not none
pub live takes_input = not @is_replaying and not @is_guest and not game.is_over

// Another tab may start a new song in the middle of a replay, which leaves the playhead too far on.
pub live position = min(@playhead else @last_position, @last_position)
live last_position = @song.turns.size - 1
pub live turn = @song.turns[@position]

// A replay is music to leave on, but a held chord shouldn't drone from a tab that's been left.
live is_audible = @is_singing and not @is_muted and (@is_in_sight or @is_replaying)
live heard: Bar? = if @is_audible { @bars[@position] } else { none }

pub fn begin() {
  @is_singing = true
  Speaker.wake()
}

// A phone suspends the sound for a call, and lets it resume only during a press.
pub fn keep_awake() {
  if @is_singing { Speaker.wake() }
}

pub fn toggle_mute() { @muted.set(not @is_muted) }

pub fn replay_from(position: Int) {
  @playhead = position
  begin()
}

pub fn stop_replay() {
  @playhead = none
  if not @takes_input { @is_singing = false }
}

pub fn return_to_game() {
  link.leave()
  @playhead = none
  begin()
}

pub fn open(anthem: Anthem?) {
  game.open(anthem)
  return_to_game()
}

pub fn take_back() {
  game.take_back()
  return_to_game()
}

task keep_sounding {
  restart on @heard

  if @heard is some(bar) { return Speaker.play(bar) }

  // Muting is quick, and the end of a song is slow.
  Speaker.hush(if @is_singing { 0.4 } else { score.closing_seconds })
}

task follow_mute {
  restart on @is_muted

  Speaker.set_muted(@is_muted)
}

task advance_replay {
  run while @is_replaying
  restart on @playhead

  await sleep(score.bar_length)
  @playhead = if @position < @last_position { @position + 1 } else { none }
}

task close_song {
  run while @is_singing and not @is_replaying and not @takes_input

  await sleep(score.bar_length)
  @is_singing = false
}

task watch_visibility {
  loop {
    @is_in_sight = Window.is_visible()
    await Window.wait_for(["visibilitychange"])
  }
}
