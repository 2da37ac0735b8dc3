// Sings a score's bars with Web Audio.
import browser
import ../rules/choir { full_breath }
import ./harmony
import ./room { Room }
import ./score { Bar, Note }
import ./timbre

// How long a singer takes to breathe in before a new note.
const inhale_seconds = 0.32

// A voice is three oscillators, a little out of tune and each with its own vibrato, which is what
// makes it sound like a choir and not an organ.
data Strand { cents: F64, level: F64, vibrato_hertz: F64 }

const strands: List<Strand> = [
  Strand { cents: 0.0, level: 1.0, vibrato_hertz: 5.1 },
  Strand { cents: -7.0, level: 0.42, vibrato_hertz: 4.5 },
  Strand { cents: 6.0, level: 0.42, vibrato_hertz: 5.6 },
]

// One note while it's sounding. `wobbles` set the depth of each strand's vibrato, in cents.
type Voice {
  note: Note,
  volume: GainNode,
  wobbles: List<GainNode>,
  oscillators: List<OscillatorNode>,
}

fn Voice.start(room: Room, note: Note, time: F64) -> Voice {
  context = room.context
  partials = timbre.partials(note.singer, note.letter, note.pitch)
  wave = PeriodicWave(context, imag: [0.0] + partials, disable_normalization: true)
  attack = GainNode(context, gain: 0.0)
  attack.gain.set_target_at_time(1.0, time, 0.14)
  var voice = Voice { note, volume: GainNode(context, gain: 0.0), wobbles: [], oscillators: [] }
  attack.connect(voice.volume).connect(room.place_of(note.singer))
  for strand in strands {
    voice.add_strand(context, strand, wave, time).connect(attack)
  }

  voice
}

fn Voice.add_strand(
  edit self,
  context: BaseAudioContext,
  strand: Strand,
  wave: PeriodicWave,
  time: F64,
) -> AudioNode {
  tone = OscillatorNode(context, frequency: harmony.frequency(@note.pitch), periodic_wave: wave)

  // A singer slides up into a note.
  tone.detune.set_value_at_time(strand.cents - 35.0, time)
  tone.detune.set_target_at_time(strand.cents, time + 0.02, 0.08)
  vibrato = OscillatorNode(context, frequency: strand.vibrato_hertz + 0.13 * F64(Int(@note.singer)))
  wobble = GainNode(context, gain: 0.0)
  vibrato.connect(wobble).connect(tone.detune)
  tone.start(time)
  vibrato.start(time)
  @wobbles.push(wobble)
  @oscillators.extend([tone, vibrato])
  tone.connect(GainNode(context, gain: strand.level))
}

// A tired singer is quieter, and trembles. Everyone softens while the player is thinking.
fn Voice.sustain(self, breath: Int, time: F64) {
  tiredness = 1.0 - F64(breath) / F64(full_breath)
  level = 0.085 * (1.0 - 0.4 * tiredness)
  @volume.gain.cancel_scheduled_values(time)
  @volume.gain.set_target_at_time(level, time, 0.25)
  @volume.gain.set_target_at_time(level * 0.45, time + 4.0, 5.0)
  for wobble in @wobbles {
    wobble.gain.set_target_at_time(11.0 + 22.0 * tiredness * tiredness, time, 0.6)
  }
}

fn Voice.stop(self, time: F64, fade_seconds: F64) {
  @volume.gain.cancel_scheduled_values(time)
  @volume.gain.set_target_at_time(0.0, time, fade_seconds / 7.0)
  for oscillator in @oscillators { oscillator.stop(time + fade_seconds) }
}

pub type Synth { pub readonly room: Room, voices: [Voice?; 4] }

pub fn Synth.new(context: BaseAudioContext) -> Synth {
  Synth { room: Room(context), voices: [none; 4] }
}

spec fn is_sounding(voice: Voice?, note: Note) -> Bool {
  voice is some(sounding)
    and sounding.note.letter == note.letter
    and sounding.note.pitch == note.pitch
}

// Moves to this bar from whatever was sounding. A singer whose note is the same goes on unbroken.
pub fn Synth.play(edit self, bar: Bar, time: F64) {
  spec were_singing = old @voices
  spec new_notes = range_list(0, 4).count(at => not is_sounding(were_singing[at], bar.notes[at]))
  claim every at, note in bar.notes { is_sounding(@voices[at], note) }

  // Only the singers who change take a breath, and nobody else's note is stopped or begun again.
  claim before breathe_and_start(_, note, _) {
    not is_sounding(were_singing[Int(note.singer)], note)
  }

  claim breathe_and_start.calls.size == new_notes
  claim before Voice.stop(voice, _, _) {
    any at in 0..4 {
      identical(were_singing[at], some(voice)) and not is_sounding(were_singing[at], bar.notes[at])
    }
  }

  claim never uses Voice.start except [breathe_and_start]
  claim never uses Room.whisper except [breathe_and_start]

  @room.set_hour(bar.hour, time)
  for at, note in bar.notes {
    invariant every done in 0..at { is_sounding(@voices[done], bar.notes[done]) }
    invariant breathe_and_start.calls.size
      == range_list(0, at).count(done => not is_sounding(were_singing[done], bar.notes[done]))

    // The singers who are still to come are as they were.
    invariant every later in at..4 { identical(@voices[later], were_singing[later]) }

    edit voice = @voices[Int(note.singer)]
    if voice?.note.letter != note.letter or voice?.note.pitch != note.pitch {
      if voice is some(last) { last.stop(time, 0.7) }
      voice = breathe_and_start(@room, note, time)
    }

    if voice is some(sounding) { sounding.sustain(note.breath, time) }
  }

  sound_echoes(@room, bar, time)
}

pub fn Synth.hush(edit self, time: F64, fade_seconds: F64) {
  for edit voice in @voices {
    if voice.take() is some(last) { last.stop(time, fade_seconds) }
  }
}

fn breathe_and_start(room: Room, note: Note, time: F64) -> Voice {
  claim any Room.whisper(_, singer, _, level, start, _) returned _ {
    singer == note.singer and level > 0.0 and identical(start, time)
  }

  claim Voice.start.calls.size == 1 and result.note == note

  // The higher voices come in a moment after the lower ones.
  entry = time + inhale_seconds + 0.05 * F64(Int(note.singer))
  room.whisper(note.singer, 1500.0, 0.035, time, inhale_seconds)
  if timbre.hiss_of(note.letter) is some(hertz) {
    room.whisper(note.singer, hertz, 0.04, entry - 0.04, 0.14)
  }

  Voice.start(room, note, entry)
}

// The echoes ring one after another, an octave up, and each is fainter as it fades.
fn sound_echoes(room: Room, bar: Bar, time: F64) {
  spacing = 1.6 / F64(max(bar.echoes.size, 4))
  for at, echo in bar.echoes.sorted_by(echo => -echo.turns_left) {
    level = 0.03 * min(F64(echo.turns_left) / F64(bar.hour.echo_length), 1.0)
    side = if at % 2 == 0 { -0.9 } else { 0.9 }
    room.shimmer(
      harmony.frequency(echo.note.pitch + 12),
      level,
      side,
      time + 0.9 + spacing * F64(at),
    )
  }
}
