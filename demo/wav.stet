// Writes sound as a WAV file of 16-bit stereo.

// Samples beyond -1 to 1 are clipped, as they would be by a sound card.
pub fn encode(left: [F32], right: [F32], sample_rate: Int) -> List<u8> {
  require right.size == left.size

  frame_size = 4
  data_size = left.size * frame_size
  var file = List<u8>()
  file.extend("RIFF")
  file.put_le32(u32(36 + data_size))
  file.extend("WAVEfmt ")
  file.put_le32(16)  // The size of the next six fields.
  file.put_le16(1)   // Uncompressed.
  file.put_le16(2)   // Channels.
  file.put_le32(u32(sample_rate))
  file.put_le32(u32(sample_rate * frame_size))
  file.put_le16(u16(frame_size))
  file.put_le16(16)  // Bits in a sample.
  file.extend("data")
  file.put_le32(u32(data_size))
  for at in 0..left.size {
    for sample in [left[at], right[at]] {
      file.put_le16(u16.wrap((sample * 32_767.0).round().to_int_clamped(-32_767, 32_767)))
    }
  }

  file
}
