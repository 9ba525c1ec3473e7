import ./units { voice_count }

test "each setting has a row of its own, and is unpacked from where it was packed" {
  var rows = [zeros; setting_count]
  for index, edit row in rows { row = [F32(index + 1); voice_count] }
  (tuning, amplifier) = unpack(rows)
  expect pack(tuning, amplifier) == rows
}
