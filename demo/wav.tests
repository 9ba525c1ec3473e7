test "a file has its header, and then each frame's left and right" {
  file = encode([0.5, 2.0], [-1.0, 0.0], 48_000)
  expect file.size == 52 and file.le32(4) == 44 and file.le32(40) == 8
  expect file.le32(24) == 48_000 and file.le32(28) == 192_000
  expect file[44..] == [0x00, 0x40, 0x01, 0x80, 0xff, 0x7f, 0x00, 0x00]
}
