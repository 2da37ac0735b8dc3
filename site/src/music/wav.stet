// Writes stereo sound as a WAV file, with 16 bits to a sample.

pub fn encode(left: [F32], right: [F32], sample_rate: u32) -> List<u8> {
  require left.size == right.size

  data_size = u32(left.size * 4)
  var file = List<u8>()
  file.extend("RIFF")
  file.put_le32(36 + data_size)
  file.extend("WAVEfmt ")
  file.put_le32(16)  // The size of the format, which follows.
  file.put_le16(1)   // Plain PCM.
  file.put_le16(2)   // Channels.
  file.put_le32(sample_rate)
  file.put_le32(sample_rate * 4)  // Bytes a second.
  file.put_le16(4)                // Bytes a frame.
  file.put_le16(16)               // Bits a sample.
  file.extend("data")
  file.put_le32(data_size)
  for at in 0..left.size {
    file.put_le16(quantized(left[at]))
    file.put_le16(quantized(right[at]))
  }

  file
}

fn quantized(sample: F32) -> u16 {
  u16.wrap((F64(sample) * 32767.0).round().to_int_clamped(-32767, 32767))
}
