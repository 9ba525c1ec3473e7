// Settings that change smoothly, and are too costly to work out afresh on every sample.
//
// Time is cut into *spans*. The settings are worked out exactly at a span's start, middle and end,
// and in between they follow the parabola through those points. That's walked in straight
// *strides*, so most samples take just one addition for each setting.
part proofs/curves

import ./rows { Limits, Row, copy_rows, zeros }
import ./units { Lane, voice_count }

// In samples. However slowly the settings change, they're worked out at least this often.
pub const longest_span = 1024
const longest_stride = 64

pub type SpanLength = Int where 1 <= it <= longest_span

// A *pace* is roughly the fraction by which a setting changes on each sample. It's a bound on the
// first derivative, on the square root of the second, and on the cube root of the third.
//
// A parabola is out by at most (pace × length)³ / 125, and a stride by (pace × length)² / 8. These
// limits keep each of the two under 3 parts in 100,000.
pub const span_reach: F32 = 0.15
const stride_reach: F32 = 0.014

// In samples from a span's start.
type Offset = Int where 0 <= it <= longest_span

type StrideLength = Int where 1 <= it <= longest_stride

pub type Span { pub readonly length: SpanLength, stride: StrideLength }

// The longest span that suits a pace and ends within `limit` samples. Two samples suit any pace,
// since both are among the three exact points.
pub inline fn Span.new(pace: F32, limit: SpanLength) -> Span {
  Span {
    length: min((span_reach / pace).to_int_clamped(2, longest_span), limit),
    stride: (stride_reach / pace).to_int_clamped(1, longest_stride),
  }
}

// The times of the three exact points, in samples from the span's start.
pub inline fn Span.times(self) -> [F32; 3] { [0.0, 0.5 * F32(@length), F32(@length)] }

// A parabola for each of n settings, in each voice.
pub type Curves<n> {
  starts: [Row; n] = [zeros; n],
  slopes: [Row; n] = [zeros; n],
  bends: [Row; n] = [zeros; n],
}

// The points are at the span's `times`.
pub inline fn Curves.through(points: [[Row; n]; 3], span: Span) -> Curves<n> {
  var curves = Curves<n> {}
  curves.fit(points, span)
  curves
}

inline fn Curves.fit(edit self, points: [[Row; n]; 3], span: Span) {
  rate = 1.0 / F32(span.length)
  for i in 0..n {
    for k in 0..voice_count {
      (early, late) = (points[1][i][k] - points[0][i][k], points[2][i][k] - points[1][i][k])
      @starts[i][k] = points[0][i][k]
      @slopes[i][k] = early.mul_add(3.0, -late) * rate
      @bends[i][k] = (late - early) * (2.0 * rate * rate)
    }
  }
}

// One setting in one voice.
type Curve { start: F32, slope: F32, bend: F32 }

inline fn Curves.curve(self, setting: Size, lane: Lane) -> Curve {
  require setting < n

  Curve {
    start: @starts[setting][lane],
    slope: @slopes[setting][lane],
    bend: @bends[setting][lane],
  }
}

inline fn Curve.at(self, time: F32) -> F32 { @bend.mul_add(time, @slope).mul_add(time, @start) }

inline fn Curve.slope_at(self, time: F32) -> F32 { @bend.mul_add(2.0 * time, @slope) }

pub inline fn Curves.at(self, time: F32) -> [Row; n] {
  claim every i in 0..n {
    every k in 0..voice_count { identical(result[i][k], @curve(i, k).at(time)) }
  }

  var values = [zeros; n]
  for i in 0..n {
    for k in 0..voice_count { values[i][k] = @curve(i, k).at(time) }
  }

  values
}

// The slope halfway along a stride is that of the straight line between its ends.
inline fn Curves.slopes_at(self, time: F32) -> [Row; n] {
  claim every i in 0..n {
    every k in 0..voice_count { identical(result[i][k], @curve(i, k).slope_at(time)) }
  }

  var slopes = [zeros; n]
  for i in 0..n {
    for k in 0..voice_count { slopes[i][k] = @curve(i, k).slope_at(time) }
  }

  slopes
}

// The way along a span, a sample at a time. The caller holds the values as it goes, so that they
// can stay in registers: it calls `resume`, then `arrive` and `depart` for each sample, and then
// `pause`.
pub type Walk<n> {
  curves: Curves<n> = Curves {},
  pub readonly samples_left: Size = 0,  // As of the last pause.
  span: Span = Span { length: 1, stride: 1 },
  next_stride: Offset = 0,  // Where it starts, if the span is that long.
  stride_left: Int = 0,
  values: [Row; n] = [zeros; n],
  steps: [Row; n] = [zeros; n],
}

// One that's over.
pub fn Walk.new() -> Walk<n> { Walk {} }

pub inline fn Walk.begin(edit self, span: Span, points: [[Row; n]; 3]) {
  claim every i in 0..n {
    every k in 0..voice_count {
      if points[0][i][k] == 0.0 and points[1][i][k] == 0.0 and points[2][i][k] == 0.0 {
        @stays_zero(i, k)
      }
    }
  }

  @curves.fit(points, span)
  (@samples_left, @span, @next_stride, @stride_left) = (span.length, span, 0, 0)
}

// A span of one sample, with just these values.
pub inline fn Walk.hold(edit self, values: [Row; n]) {
  @curves = Curves { starts: values }
  (@samples_left, @span, @next_stride, @stride_left) = (1, Span { length: 1, stride: 1 }, 0, 0)
}

// More than rounding can add to a setting under 5 in the longest stride.
const rounding: F32 = 3e-5

// Where a setting can start, if rounding isn't to take it out of these limits.
pub inline fn inner(limits: Limits) -> Limits {
  Limits { low: limits.low + rounding, high: limits.high - rounding }
}

// Whether a span that has just begun is sure to keep one setting within some limits in every voice.
// It asks whether the setting could get out by moving at its top speed all the way.
pub inline fn Walk.keeps_within(self, setting: Size, limits: Limits) -> Bool {
  require setting < n
  proved require @has_just_begun(), -5.0 <= limits.low <= limits.high <= 5.0
  claim if result { @stays_within(setting, limits) }

  var strays = 0
  for k in 0..voice_count {
    strays += Int(not @curves.curve(setting, k).fits(@span, limits))
  }

  strays == 0
}

// No stride is steeper than this, though the last one may aim past the span's end.
inline fn Curve.top_speed(self, span: Span) -> F32 {
  @bend.abs().mul_add(F32(2 * span.length + span.stride), @slope.abs())
}

inline fn Curve.fits(self, span: Span, limits: Limits) -> Bool {
  drift = @top_speed(span) * (1.001 * F32(span.length - 1))
  room = inner(limits)
  @slope.abs() <= 100.0
    and @bend.abs() <= 100.0
    and room.low <= @start - drift
    and @start + drift <= room.high
}

// Cuts the span short, for when its points no longer hold.
pub fn Walk.abandon(edit self) { @samples_left = 0 }

pub inline fn Walk.resume(self) -> [Row; n] {
  var values = [zeros; n]
  copy_rows(@values, edit values)
  values
}

// Each stride starts afresh from the parabola, so that rounding errors don't pile up.
pub inline fn Walk.arrive(edit self, edit values: [Row; n]) {
  claim identical(values, (old self).paused(old values, 0).settings())
  claim identical(@paused(plus(values, @steps), 1), (old self).paused(old values, 0).stepped())

  @stride_left -= 1
  if @stride_left < 0 {
    time = F32(@next_stride)
    copy_rows(@curves.at(time), edit values)
    copy_rows(@curves.slopes_at(time + 0.5 * F32(@span.stride)), edit @steps)
    @next_stride = min(@next_stride + @span.stride, longest_span)
    @stride_left = @span.stride - 1
  }
}

pub inline fn Walk.depart(self, edit values: [Row; n]) {
  claim identical(values, plus(old values, @steps))

  add_rows(@steps, edit values)
}

inline fn add_rows<n>(steps: [Row; n], edit values: [Row; n]) {
  for i in 0..n {
    for k in 0..voice_count { values[i][k] += steps[i][k] }
  }
}

pub inline fn Walk.pause(edit self, values: [Row; n], walked: Size) {
  require walked <= @samples_left

  copy_rows(values, edit @values)
  @samples_left -= walked
}
