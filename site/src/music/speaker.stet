// The page's way to the loudspeakers. It's a port so that a test can listen in.
import browser
import ./score { Bar }
import ./synth { Synth }

pub port Speaker {
  // A browser allows sound only once this has been called from a click or a key press.
  wake()
  play(bar: Bar)
  hush(fade_seconds: F64)
  set_muted(is_muted: Bool)
}

var output: AudioContext? = none

// This is made for the first bar, and not in `wake`, where a panic would undo the player's press.
var choir: Synth? = none

pub data WebSpeaker {}

pub WebSpeaker is Speaker {
  fn wake(self) {
    if speaker.output is none and window.supports("AudioContext") {
      // A browser that refuses to make sound can still play the game.
      speaker.output = AudioContext(latency_hint: :playback) catch _ { return }
    }

    if speaker.output is some(context) and context.state != :running { resume(context) }
  }

  fn play(self, bar: Bar) {
    context = speaker.output else return
    if speaker.choir is none { speaker.choir = Synth(context) }
    if edit speaker.choir is some(synth) { synth.play(bar, context.current_time) }
  }

  fn hush(self, fade_seconds: F64) {
    if edit speaker.choir is some(synth) {
      synth.hush(synth.room.context.current_time, fade_seconds)
    }
  }

  fn set_muted(self, is_muted: Bool) {
    if speaker.choir is some(synth) {
      synth.room.set_muted(is_muted, synth.room.context.current_time)
    }
  }
}

// If the sound won't resume now, the next press tries again.
action resume(context: AudioContext) {
  restart if running

  await context.resume() catch _ {}
}
