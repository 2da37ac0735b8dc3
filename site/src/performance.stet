// What's being seen and heard just now.
import ./game
import ./music/score { Bar }
import ./music/speaker { Speaker }

// The choir is silent until the player has done something, as browsers insist.
pub var has_begun = false
pub var is_muted = false
var is_in_sight = true

pub live bars = score.compose(game.song)

live heard: Bar? = if @has_begun and not @is_muted and @is_in_sight { @bars.last() } else { none }

pub fn begin() {
  @has_begun = true
  Speaker.wake()
}

pub fn toggle_mute() {
  @is_muted = not @is_muted
  if @has_begun { Speaker.wake() }
}

task keep_sounding {
  restart on @heard

  bar = @heard else return Speaker.hush(0.4)
  Speaker.play(bar)
  if game.is_over {
    await sleep(3s)
    Speaker.hush(5.0)
  }
}

task watch_visibility {
  loop {
    await Window.wait_for(["visibilitychange"])
    @is_in_sight = Window.is_visible()
  }
}
