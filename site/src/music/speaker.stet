// The page's way to the loudspeakers. It's a port so that a test can listen in.
import browser
import ./score { Bar }
import ./synth { Synth }

pub port Speaker {
  // A browser allows sound only once this has been called from a click or a key press.
  wake()
  play(bar: Bar)
  hush(fade_seconds: F64)
  set_muted(is_muted: Bool)
}

var output: (AudioContext, Synth)? = none

pub data WebSpeaker {}

pub WebSpeaker is Speaker {
  fn wake(self) {
    if speaker.output is none and window.supports("AudioContext") {
      context = AudioContext(latency_hint: :playback)
      speaker.output = (context, Synth(context))
    }

    if speaker.output is some((context, _)) and context.state != :running { resume(context) }
  }

  fn play(self, bar: Bar) {
    if edit speaker.output is some((context, synth)) { synth.play(bar, context.current_time) }
  }

  fn hush(self, fade_seconds: F64) {
    if edit speaker.output is some((context, synth)) {
      synth.hush(context.current_time, fade_seconds)
    }
  }

  fn set_muted(self, is_muted: Bool) {
    if speaker.output is some((context, synth)) {
      synth.room.set_muted(is_muted, context.current_time)
    }
  }
}

// If the sound won't resume now, the next press tries again.
action resume(context: AudioContext) {
  restart if running

  await context.resume() catch _ {}
}
