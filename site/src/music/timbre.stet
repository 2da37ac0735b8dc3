// What a letter sounds like: the vowel that it's held on, and the hiss that it may begin with.
import ../rules/choir { Singer }
import ../rules/words { Letter }
import ./harmony

// The three formants are a man's, in hertz. The last two columns give the shape of the mouth.
pub table Vowel | formants: [F64; 3]      | mouth_width: F64 | mouth_height: F64 {
  ah            | [700.0, 1100.0, 2600.0] | 4.2              | 5.4
  eh            | [480.0, 1700.0, 2500.0] | 5.0              | 3.6
  ee            | [310.0, 2050.0, 2750.0] | 5.4              | 2.3
  oh            | [450.0, 780.0, 2600.0]  | 3.6              | 4.6
  oo            | [340.0, 640.0, 2500.0]  | 2.6              | 3.0
  hum           | [240.0, 320.0, 2200.0]  | 4.0              | 0.9
}

pub table vowel_of(letter: Letter) -> Vowel {
  'A' or 'D' or 'F' or 'H' or 'K' or 'L' or 'R' => :ah
  'E' or 'J' or 'S' or 'T' or 'X' => :eh
  'I' or 'C' or 'Y' or 'Z'        => :ee
  'O' or 'B' or 'G' or 'P'        => :oh
  'M' or 'N'                      => :hum
  else                            => :oo
}

// The middle of the consonant's band of noise, in hertz.
pub table hiss_of(letter: Letter) -> F64? {
  'S' or 'Z' or 'X' => 6500.0
  'T' or 'C' or 'J' => 4200.0
  'F' or 'K' or 'Q' => 2400.0
  'H' or 'P'        => 1100.0
  else              => none
}

// A smaller throat has higher formants.
table throat(singer: Singer) -> F64 {
  :bass    => 0.94
  :tenor   => 1.0
  :alto    => 1.1
  :soprano => 1.18
}

const highest_partial = 4800.0

// The strength of each harmonic of a note, from the fundamental up. Every note has the same power,
// so that no singer drowns out another when a harmonic happens to land on a formant.
pub fn partials(singer: Singer, letter: Letter, pitch: Int) -> List<F64> {
  fundamental = harmony.frequency(pitch)
  count = (highest_partial / fundamental).to_int_clamped(1, 64)
  strengths = List.filled_by(count, at => {
    harmonic = F64(at + 1)
    resonance(vowel_of(letter), harmonic * fundamental / throat(singer)) / harmonic
  })

  size = strengths.sum(strength => strength * strength).sqrt()
  strengths.map(strength => strength / size)
}

// How strongly a throat that's shaped for this vowel passes a frequency.
fn resonance(vowel: Vowel, hertz: F64) -> F64 {
  [first, second, third] = vowel.formants
  chest = 0.3 * peak(hertz, 150.0, 220.0)
  brightness = if vowel == :hum { 0.04 } else { 0.4 }
  chest
    + peak(hertz, first, 85.0)
    + 0.7 * peak(hertz, second, 105.0)
    + brightness * peak(hertz, third, 190.0)
}

fn peak(hertz: F64, center: F64, width: F64) -> F64 {
  distance = (hertz - center) / width
  1.0 / (1.0 + distance * distance)
}
