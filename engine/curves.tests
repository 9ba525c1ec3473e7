// The value in one lane on each sample of a span, asked for in pieces of a given size.
fn walked(span: Span, curves: Curves<1>, piece: Size) -> List<F32> {
  var walker = copy span, values = [zeros], seen = List<F32>()
  while not walker.is_over() {
    (count, slopes) = walker.walk(min(piece, walker.length - walker.age), curves, edit values)
    for _ in 0..count {
      seen.push(values[0][3])
      step(edit values, slopes)
    }
  }

  seen
}

fn squares(span: Span) -> Curves<1> {
  var points = [[zeros]; 3]
  for i, time in span.times() { points[i][0][3] = time * time }
  Curves.through(points, span)
}

test "each stride starts on the parabola and runs straight, however it's cut up" {
  span = Span { length: 8, stride: 4 }
  expect walked(span, squares(span), each(1..=8)) == [0.0, 4.0, 8.0, 12.0, 16.0, 28.0, 40.0, 52.0]
}

test "a span is shorter at a faster pace, and never passes its limit" {
  (pace, limit, length, stride) = each(
    (F32(0), 9999, longest_span, longest_stride),
    (0.0, 1, 1, longest_stride),
    (0.0009, 9999, 111, 9),
    (0.0009, 50, 50, 9),
    (1e9, 9999, 2, 1),
  )

  expect Span(pace, limit) == Span { length, stride }
}
