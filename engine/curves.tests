// Walks the parabola time², pausing after each piece, and returns the value on each sample.
fn walked_squares(span: Span, piece: Size) -> List<F32> {
  var points = [[zeros]; 3], walk = Walk<1>.new(), seen = List<F32>()
  for i, time in span.times() { points[i][0][3] = time * time }
  walk.begin(span, points)
  while walk.samples_left > 0 {
    var values = walk.resume()
    count = min(piece, walk.samples_left)
    for _ in 0..count {
      walk.arrive(edit values)
      seen.push(values[0][3])
      walk.depart(edit values)
    }

    walk.pause(values, count)
  }

  seen
}

test "each stride starts on the parabola and runs straight, however it's cut up" {
  span = Span { length: 8, stride: 4 }
  expect walked_squares(span, each(1..=8)) == [0.0, 4.0, 8.0, 12.0, 16.0, 28.0, 40.0, 52.0]
}

test "a span is shorter at a faster pace, and never passes its limit" {
  (pace, limit, length, stride) = each(
    (F32(0), longest_span, longest_span, longest_stride),
    (0.0, 1, 1, longest_stride),
    (0.0009, longest_span, 166, 15),
    (0.0009, 50, 50, 15),
    (1e9, longest_span, 2, 1),
  )

  expect Span(pace, limit) == Span { length, stride }
}

test "a span is refused if its parabola could leave the limits between its points" {
  (values, is_kept) = each(
    ([F32(0.5), 0.55, 0.6], true),
    ([F32(0.01), 0.01, 0.9], false),  // This dips below 0.
    ([F32(0.1), 0.95, 0.95], false),  // This rises past 1.
    ([F32(0.5), F32.nan(), 0.5], false),
  )

  var points = [[[F32(0.5); voice_count]]; 3], walk = Walk<1>.new()
  for i, value in values { points[i][0][9] = value }
  walk.begin(Span { length: 100, stride: 10 }, points)
  expect walk.keeps_within(0, Limits { low: 0.0, high: 1.0 }) == is_kept
}
