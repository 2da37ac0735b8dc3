test "every note has the same power" (singer: Singer, letter: Letter) {
  (lowest, highest) = harmony.compass(singer)
  for pitch in lowest..=highest {
    expect (partials(singer, letter, pitch).sum(strength => strength * strength) - 1.0).abs() < 1e-9
  }
}

test "an A is strong at its first formant, and an I at its second" {
  // The harmonics of this pitch are 110 hertz apart.
  (ah, ee) = (partials(:tenor, 'A', 45), partials(:tenor, 'I', 45))
  expect ah[5] > 5.0 * ee[5] and ee[18] > 5.0 * ah[18]
}
