// Settings that change smoothly, and are too costly to work out afresh on every sample.
//
// Time is cut into *spans*. The settings are worked out exactly at a span's start, middle and end,
// and in between they follow the parabola through those points. That's walked in straight
// *strides*, so most samples take just one addition for each setting.
import ./rows { Row, zeros }
import ./units { voice_count }

// In samples. However slowly the settings change, they're worked out at least this often.
pub const longest_span = 1024
const longest_stride = 64

// A *pace* is roughly the fraction by which a setting changes on each sample. It's a bound on the
// first derivative, on the square root of the second, and on the cube root of the third.
//
// A parabola is out by at most (pace × length)³ / 125, and a stride by (pace × length)² / 8. These
// limits keep each of the two under a part in 100,000.
pub const span_reach: F32 = 0.1
const stride_reach: F32 = 0.0085

pub type Span {
  pub readonly length: Size = 0,
  pub readonly age: Size = 0,  // How many of its samples have been rendered.
  pub readonly stride: Size = 1,
  pub readonly stride_end: Size = 0,
}

// One that's over.
pub fn Span.empty() -> Span { Span {} }

// The longest span that suits a pace and ends within `limit` samples. Two samples suit any pace,
// since both are among the three exact points.
pub inline fn Span.new(pace: F32, limit: Size) -> Span {
  require limit >= 1

  Span {
    length: min((span_reach / pace).to_int_clamped(2, longest_span), limit),
    stride: (stride_reach / pace).to_int_clamped(1, longest_stride),
  }
}

pub inline fn Span.is_over(self) -> Bool { @age >= @length }

// The times of the three exact points, in samples from the span's start.
pub inline fn Span.times(self) -> [F32; 3] { [0.0, 0.5 * F32(@length), F32(@length)] }

// Moves on by up to `wanted` samples that are all in one stride, and returns how many. If they're
// its first, it also sets `values` to where the stride starts.
pub inline fn Span.walk<n>(
  edit self,
  wanted: Size,
  curves: Curves<n>,
  edit values: [Row; n],
) -> (Size, [Row; n]) {
  if @age == @stride_end {
    values = curves.at(F32(@age))
    @stride_end += @stride
  }

  count = min(wanted, @stride_end - @age)
  @age += count
  (count, curves.chords(F32(2 * @stride_end - @stride)))
}

// A parabola for each of n settings, in each voice.
pub type Curves<n> { starts: [Row; n], slopes: [Row; n], bends: [Row; n] }

pub fn Curves.flat() -> Curves<n> {
  Curves { starts: [zeros; n], slopes: [zeros; n], bends: [zeros; n] }
}

// The points are at the span's `times`.
pub inline fn Curves.through(points: [[Row; n]; 3], span: Span) -> Curves<n> {
  rate = 1.0 / F32(span.length)
  var slopes = [zeros; n], bends = [zeros; n]
  for i in 0..n {
    for k in 0..voice_count {
      (early, late) = (points[1][i][k] - points[0][i][k], points[2][i][k] - points[1][i][k])
      slopes[i][k] = early.mul_add(3.0, -late) * rate
      bends[i][k] = (late - early) * (2.0 * rate * rate)
    }
  }

  Curves { starts: points[0], slopes, bends }
}

pub inline fn Curves.at(self, time: F32) -> [Row; n] {
  var values = [zeros; n]
  for i in 0..n {
    for k in 0..voice_count {
      values[i][k] = @bends[i][k].mul_add(time, @slopes[i][k]).mul_add(time, @starts[i][k])
    }
  }

  values
}

// The slopes of the straight lines between two times, given the sum of those times.
inline fn Curves.chords(self, sum_of_times: F32) -> [Row; n] {
  var slopes = [zeros; n]
  for i in 0..n {
    for k in 0..voice_count {
      slopes[i][k] = @bends[i][k].mul_add(sum_of_times, @slopes[i][k])
    }
  }

  slopes
}

pub inline fn step<n>(edit values: [Row; n], slopes: [Row; n]) {
  for i in 0..n {
    for k in 0..voice_count { values[i][k] += slopes[i][k] }
  }
}
