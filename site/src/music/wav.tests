import codec

test "a file has the standard header, and samples that are too loud are clipped" {
  expect codec.hex(encode([0.5, -2.0], [0.0, 1.0], 32000))
    == "524946462c00000057415645666d74201000000001000200007d000000f4010004001000"
      + "6461746108000000"
      + "00400000"
      + "0180ff7f"
}
