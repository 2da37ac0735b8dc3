import math { tau }
import test_tabs { BrowserTab, TestFile, open_tab, wait }
import ../helpers { enter_words, open_game }
import ../rules/song { blocked_song, song_of }
import ./harmony

const cut_short = "The recording has the first ten minutes."

// The browser renders in real time, and on a busy machine the page's simulated clock outruns it. So
// this waits for as long as the test's own time limit allows, and not for a time on that clock.
fn download(tab: BrowserTab) -> TestFile {
  tab.click("Download the music")
  while tab.attribute("Download the music", "aria-busy") == "true" { wait(1ms) }
  expect tab.downloads().size == 1
  tab.downloads()[0]
}

// The mean of both channels for one second of a WAV file, from -1 to 1.
fn second_of(file: [u8], start: F64) -> List<F64> {
  first = 44 + 4 * (start * F64(sample_rate)).to_int_clamped(0, file.size)
  List.filled_by(
    sample_rate,
    at => (sample(file, first + 4 * at) + sample(file, first + 4 * at + 2)) / 2.0,
  )
}

fn sample(file: [u8], at: Int) -> F64 {
  F64(i16.wrap(file.le16(at) else panic("the recording is too short"))) / 32768.0
}

fn loudness(samples: [F64]) -> F64 { (samples.sum(x => x * x) / F64(samples.size)).sqrt() }

// How much of one pitch there is. It's measured in short stretches, so that vibrato doesn't hide
// it, and each is faded in and out, so that a loud note isn't heard at other pitches.
fn strength(samples: [F64], pitch: Int) -> F64 {
  step = tau * harmony.frequency(pitch) / F64(sample_rate)
  var total = 0.0
  for stretch in samples.chunks(4000) {
    var real = 0.0, imaginary = 0.0
    for at, x in stretch {
      faded = x * (1.0 - (tau * F64(at) / F64(stretch.size)).cos())
      real += faded * (step * F64(at)).cos()
      imaginary += faded * (step * F64(at)).sin()
    }

    total += real.hypot(imaginary)
  }

  total / F64(samples.size)
}

test "the downloaded music has the score's notes at their times, and ends in silence"
    with test_tabs {
  set_time_limit(5m)
  tab = open_game()
  enter_words(tab, "LINE-LONE")
  file = download(tab)
  expect file.name == "SING to LONE.wav" and not tab.is_visible(cut_short)

  // There are three bars of 2.4 seconds, the last is held for one more, and then it fades for six.
  expect (file.body.size - 44) / 4 / 3200 == 156
  (sing, line, lone) =
    (second_of(file.body, 1.3), second_of(file.body, 3.7), second_of(file.body, 8.0))
  for chord in [sing, line, lone] { expect 0.05 < loudness(chord) < 0.35 }
  expect loudness(second_of(file.body, 14.5)) < 0.002

  // The bass falls to A2 in LINE, and the tenor rises to B3 in LONE.
  expect strength(line, 45) > 3.0 * strength(sing, 45)
  expect strength(lone, 59) > 3.0 * strength(line, 59)
}

test "a splice fades one passage into the next" {
  var track = List<F32>()
  splice(edit track, [1.0, 1.0, 1.0], 2)
  splice(edit track, [2.0, 2.0, 2.0], 2)
  expect track.map(x => F64(x).to_fixed(2)) == ["1.00", "1.00", "1.50", "2.00"]
}

test "a longer recording keeps its time and its loudness across a join" with test_tabs {
  set_time_limit(5m)
  tab = open_game()
  enter_words(tab, "LINE-LONE-LORE-LARK-DARK-DUSK-DUST-MOST-MELT-BELL")
  file = download(tab).body
  expect (file.size - 44) / 4 / 3200 == 348
  for start in [23.0, 23.5, 24.0] { expect 0.05 < loudness(second_of(file, start)) < 0.35 }

  // BELL begins the second passage, at 24 seconds, and there the bass rises to B2.
  expect strength(second_of(file, 25.0), 47) > 3.0 * strength(second_of(file, 22.9), 47)
}

fn download_of(words: Str) -> List<u8> { download(open_tab("/?song={words}")).body }

fn quarter_second_of(file: [u8], start: F64) -> List<F64> {
  second_of(file, start)[..sample_rate / 4]
}

test "the music doesn't swell at a join" with test_tabs {
  set_time_limit(5m)

  // These words go round in four bars, so the seventh is the same as the eleventh, which is a join.
  file = download_of("MATE{"-META-MATE-TAME-MATE".repeat(3)}")
  (usual, joined) = (quarter_second_of(file, 14.4), quarter_second_of(file, 24.0))
  expect 0.95 < loudness(joined) / loudness(usual) < 1.05
}

test "a bar sounds the same at a join as it does anywhere else" with test_tabs {
  set_time_limit(5m)

  // These go round in six bars, with notes that are held for up to four. From the two starts, the
  // joins fall on every bar of the round.
  round = ["BOZO", "BOAT", "LOFT", "LOGO", "ERGO", "ORZO"]
  first = each(0, 1)
  words = List.filled_by(32, at => round[(first + at) % 6]).join("-")
  bars = score.compose(song_of(words))
  expect bars[4..26] == bars[10..32]

  file = download_of(words)
  for (join, twin) in [(10.0, 16.0), (20.0, 14.0), (30.0, 24.0)] {
    for offset in [-0.25, 0.0, 0.25, 0.5, 1.0] {
      joined = quarter_second_of(file, 2.4 * join + offset)
      usual = quarter_second_of(file, 2.4 * twin + offset)
      expect 0.95 < loudness(joined) / loudness(usual) < 1.05
    }
  }
}

// No voice has a harmonic as high as these pitches, so all that's there as a bar begins is breath.
fn breath_in(file: [u8], bar: Int) -> F64 {
  samples = quarter_second_of(file, 2.4 * F64(bar))
  [113, 114, 115, 116, 117, 118].sum(pitch => strength(samples, pitch))
}

// How many singers are heard to breathe, in a song whose first turn changes two letters. The
// opening chord is no yardstick, since it measures less for each singer than any later bar does.
fn breaths_heard(file: [u8], bar: Int) -> Int {
  expect breath_in(file, 1) > 0.0001
  (2.0 * breath_in(file, bar) / breath_in(file, 1)).round().to_int_clamped(0, 99)
}

test "only the singers who change are heard to breathe" with test_tabs {
  set_time_limit(5m)
  file = download_of("SING-LINE-LONE-LORE-LARK")
  expect [2, 3, 4].map(bar => breaths_heard(file, bar)) == [1, 1, 2]
}

test "a held chord goes on sounding, with no breath and no gap" with test_tabs {
  set_time_limit(5m)
  file = download_of("{blocked_song}-IFFY")

  // The held bar is the eleventh after the opening, and begins at 26.4 seconds.
  expect breaths_heard(file, 10) == 2 and breaths_heard(file, 11) == 0
  before = loudness(quarter_second_of(file, 26.15))
  expect before > 0.05
  for start in [26.4, 26.65, 26.9, 27.15] {
    expect loudness(quarter_second_of(file, start)) > before * 2.0 / 3.0
  }
}

test "an echo rings an octave above its note, more faintly each turn, until it has faded"
    with test_tabs {
  set_time_limit(5m)
  file = download_of("SING-LINE-LONE-LORE-LARK")

  // LINE leaves the bass's S on D3 and the soprano's G on D5, and nobody sings a D after that.
  // Each time is when that echo's turn to ring comes, in the next four bars or the next two.
  s = [3.7, 6.5, 9.3, 11.0].map(start => strength(second_of(file, start), 62))
  g = [3.3, 6.1].map(start => strength(second_of(file, start), 86))
  expect 0.02 > s[0] > s[1] > s[2] > 0.001 and s[3] < 0.0005
  expect 0.02 > g[0] > g[1] > 0.003
}

test "a song of more than ten minutes is cut there, and the page says so" with test_tabs {
  set_time_limit(10m)

  // These words leave no echoes, so they can go round for ever. This is 261 bars.
  tab = open_tab("/?song=MATE{"-META-MATE-TAME-MATE".repeat(65)}")
  file = download(tab).body
  expect tab.is_visible(cut_short)

  // After 600 seconds the last chord is held for 2.4 more, and then fades for six.
  expect (file.size - 44) / 4 / 3200 == 6084
  expect 0.05 < loudness(second_of(file, 599.0)) < 0.35
  expect loudness(second_of(file, 607.3)) < 0.002
}
