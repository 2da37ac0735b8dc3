// Sings a whole score into a file, faster than it would be heard.
import browser
import ./score { Bar }
import ./synth { Synth }
import ./wav

const sample_rate = 32_000

// A recording is made in memory, so it stops at ten minutes.
pub const most_bars = 250

pub fn record(bars: [Bar]) -> List<u8> {
  bar_seconds = F64(score.bar_length.ms()) / 1000.0
  recorded = bars[..min(bars.size, most_bars)]
  close = F64(recorded.size + 1) * bar_seconds
  context = OfflineAudioContext(2, (close + score.closing_seconds) * F64(sample_rate), sample_rate)
  var synth = Synth(context)
  for at, bar in recorded { synth.play(bar, F64(at) * bar_seconds) }
  synth.hush(close, score.closing_seconds)
  sound = await context.start_rendering()
  wav.encode(sound.get_channel_data(0).list(), sound.get_channel_data(1).list(), sample_rate)
}
