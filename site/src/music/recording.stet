// Sings a whole score into a file, faster than it would be heard. A browser spends time on every
// note that's scheduled, even before it starts, so the score is recorded a passage at a time.
import browser
import ../rules/choir { full_breath }
import ./score { Bar }
import ./synth { Synth }
import ./wav

const sample_rate = 32_000
const bar_frames = score.bar_length.ms() * sample_rate / 1000
const passage_bars = 10

// A passage starts early enough that every note at the join began when it did in the passage
// before.
const lead_in_bars = full_breath + 1
const overlap_frames = sample_rate / 4

// A recording is made in memory, so it stops at ten minutes.
pub const most_bars = 250

pub fn record(all_bars: [Bar]) -> List<u8> {
  bars = all_bars[..min(all_bars.size, most_bars)]
  var left = List<F32>(), right = List<F32>()
  for first in 0..bars.size by passage_bars {
    lead_in = min(first, lead_in_bars)
    end = min(first + passage_bars, bars.size)
    sound = await render(bars[first - lead_in..min(end + 1, bars.size)], is_last: end == bars.size)
    splice(edit left, sound.get_channel_data(0).list()[lead_in * bar_frames..], overlap_frames)
    splice(edit right, sound.get_channel_data(1).list()[lead_in * bar_frames..], overlap_frames)
  }

  wav.encode(left, right, sample_rate)
}

// The last passage holds its final chord for another bar, and then fades. Any other ends with the
// start of the next one's first bar, so that the two agree where they overlap.
fn render(bars: [Bar], is_last: Bool = false) -> AudioBuffer {
  close = seconds_of(bars.size + 1)
  frames = if is_last {
    ((close + score.closing_seconds) * F64(sample_rate)).round()
  } else {
    F64((bars.size - 1) * bar_frames + overlap_frames)
  }

  // Without the `catch`, a browser that can't make one would be a panic, and not a failure.
  context = OfflineAudioContext(2, frames, sample_rate) catch problem { fail problem }
  var synth = Synth(context)
  for at, bar in bars { synth.play(bar, seconds_of(at)) }
  synth.hush(close, score.closing_seconds)
  await context.start_rendering()
}

fn seconds_of(bar_count: Int) -> F64 { F64(bar_count * bar_frames) / F64(sample_rate) }

// Adds a passage, fading it in over the end of the track. Both have the same sound there, so their
// shares add up to one.
fn splice(edit track: List<F32>, passage: [F32], overlap: Size) {
  shared = min(overlap, track.size)
  start = track.size - shared
  for at in 0..shared {
    share = F64(at) / F64(shared)
    track[start + at] = F32(F64(track[start + at]) * (1.0 - share) + F64(passage[at]) * share)
  }

  track.extend(passage[shared..])
}
