// What's being seen and heard just now.
import storage
import widgets/dialog
import ./game
import ./music/score { Bar }
import ./music/speaker { Speaker }

// The choir is silent until the player has done something, as browsers insist.
pub var has_begun = false
var is_in_sight = true

live muted = storage.slot("dome.muted", false)
pub live is_muted = @muted.value

pub live bars = score.compose(game.song)

live heard: Bar? = if @has_begun and not @is_muted and @is_in_sight { @bars.last() } else { none }

pub fn begin() {
  @has_begun = true
  Speaker.wake()
}

pub fn toggle_mute() {
  @muted.set(not @is_muted)
  if @has_begun { Speaker.wake() }
}

pub action start_new_song() {
  skip if running

  if game.song.turns.size > 1 and not game.is_over {
    detail = "This one can still go on, and it won't be kept."
    if not await dialog.confirm(
      "Start a new song?",
      detail: detail,
      accept: "Start anew",
      decline: "Keep singing",
    ) {
      return
    }
  }

  game.start_over()
  begin()
}

task keep_sounding {
  restart on @heard

  bar = @heard else return Speaker.hush(0.4)
  Speaker.play(bar)
  if game.is_over {
    await sleep(3s)
    Speaker.hush(5.0)
  }
}

task watch_visibility {
  loop {
    await Window.wait_for(["visibilitychange"])
    @is_in_sight = Window.is_visible()
  }
}
