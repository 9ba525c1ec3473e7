// Settings that change smoothly, and are too costly to work out afresh on every sample.
//
// Time is cut into *spans*. The settings are worked out exactly at a span's start, middle and end,
// and in between they follow the parabola through those points. That's walked in straight
// *strides*, so most samples take just one addition for each setting.
part proofs/curves

import ./rows { Row, copy_rows, zeros }
import ./units { voice_count }

// In samples. However slowly the settings change, they're worked out at least this often.
pub const longest_span = 1024
const longest_stride = 64

pub type SpanLength = Int where 1 <= it <= longest_span

// A *pace* is roughly the fraction by which a setting changes on each sample. It's a bound on the
// first derivative, on the square root of the second, and on the cube root of the third.
//
// A parabola is out by at most (pace × length)³ / 125, and a stride by (pace × length)² / 8. These
// limits keep each of the two under 3 parts in 100,000.
pub const span_reach: F32 = 0.15
const stride_reach: F32 = 0.014

pub type Span { pub readonly length: SpanLength, stride: SpanLength }

// The longest span that suits a pace and ends within `limit` samples. Two samples suit any pace,
// since both are among the three exact points.
pub inline fn Span.new(pace: F32, limit: SpanLength) -> Span {
  Span {
    length: min((span_reach / pace).to_int_clamped(2, longest_span), limit),
    stride: (stride_reach / pace).to_int_clamped(1, longest_stride),
  }
}

// The times of the three exact points, in samples from the span's start.
pub inline fn Span.times(self) -> [F32; 3] { [0.0, 0.5 * F32(@length), F32(@length)] }

// A parabola for each of n settings, in each voice.
pub type Curves<n> {
  starts: [Row; n] = [zeros; n],
  slopes: [Row; n] = [zeros; n],
  bends: [Row; n] = [zeros; n],
}

// The points are at the span's `times`.
pub inline fn Curves.through(points: [[Row; n]; 3], span: Span) -> Curves<n> {
  var curves = Curves<n> {}
  curves.fit(points, span)
  curves
}

inline fn Curves.fit(edit self, points: [[Row; n]; 3], span: Span) {
  rate = 1.0 / F32(span.length)
  for i in 0..n {
    for k in 0..voice_count {
      (early, late) = (points[1][i][k] - points[0][i][k], points[2][i][k] - points[1][i][k])
      @starts[i][k] = points[0][i][k]
      @slopes[i][k] = early.mul_add(3.0, -late) * rate
      @bends[i][k] = (late - early) * (2.0 * rate * rate)
    }
  }
}

pub inline fn Curves.at(self, time: F32) -> [Row; n] {
  var values = [zeros; n]
  for i in 0..n {
    for k in 0..voice_count {
      values[i][k] = @bends[i][k].mul_add(time, @slopes[i][k]).mul_add(time, @starts[i][k])
    }
  }

  values
}

// The slope halfway along a stride is that of the straight line between its ends.
inline fn Curves.slopes_at(self, time: F32) -> [Row; n] {
  var slopes = [zeros; n]
  for i in 0..n {
    for k in 0..voice_count {
      slopes[i][k] = @bends[i][k].mul_add(2.0 * time, @slopes[i][k])
    }
  }

  slopes
}

// The way along a span, a sample at a time. The caller holds the values as it goes, so that they
// can stay in registers: it calls `resume`, then `arrive` and `depart` for each sample, and then
// `pause`.
pub type Walk<n> {
  curves: Curves<n> = Curves {},
  pub readonly samples_left: Size = 0,  // As of the last pause.
  stride: SpanLength = 1,
  next_stride: F32 = 0.0,  // The time at which it starts.
  stride_left: Int = 0,
  values: [Row; n] = [zeros; n],
  steps: [Row; n] = [zeros; n],
}

// One that's over.
pub fn Walk.new() -> Walk<n> { Walk {} }

pub inline fn Walk.begin(edit self, span: Span, points: [[Row; n]; 3]) {
  @curves.fit(points, span)
  (@samples_left, @stride, @next_stride, @stride_left) = (span.length, span.stride, 0.0, 0)
}

// Cuts the span short, for when its points no longer hold.
pub fn Walk.abandon(edit self) { @samples_left = 0 }

pub inline fn Walk.resume(self) -> [Row; n] {
  var values = [zeros; n]
  copy_rows(@values, edit values)
  values
}

// Each stride starts afresh from the parabola, so that rounding errors don't pile up.
pub inline fn Walk.arrive(edit self, edit values: [Row; n]) {
  @stride_left -= 1
  if @stride_left < 0 {
    time = @next_stride
    copy_rows(@curves.at(time), edit values)
    copy_rows(@curves.slopes_at(time + 0.5 * F32(@stride)), edit @steps)
    (@next_stride, @stride_left) = (time + F32(@stride), @stride - 1)
  }
}

pub inline fn Walk.depart(self, edit values: [Row; n]) { add_rows(@steps, edit values) }

inline fn add_rows<n>(steps: [Row; n], edit values: [Row; n]) {
  for i in 0..n {
    for k in 0..voice_count { values[i][k] += steps[i][k] }
  }
}

pub inline fn Walk.pause(edit self, values: [Row; n], walked: Size) {
  require walked <= @samples_left

  copy_rows(values, edit @values)
  @samples_left -= walked
}
