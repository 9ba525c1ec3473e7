// Arithmetic on one number for each voice. Everything here compiles to a few vector instructions
// when it's called in a loop over a row's lanes.
import ./units { voice_count }

pub type Row = [F32; voice_count]

pub const zeros: Row = [0.0; voice_count]

// Each of these is one instruction. `min` and `max` take several, to handle NaN and -0.
pub inline fn at_most(x: F32, limit: F32) -> F32 {
  if x < limit { x } else { limit }
}

pub inline fn at_least(x: F32, limit: F32) -> F32 {
  if x > limit { x } else { limit }
}

// Keeps x between −limit and limit, even if it's a NaN.
pub inline fn clamp(x: F32, limit: F32) -> F32 { at_least(at_most(x, limit), -limit) }

// A range of values, which never has a NaN in it.
pub data Limits { low: F32, high: F32 }

pub inline fn Limits.has(self, x: F32) -> Bool { @low <= x <= @high }

// Moves each lane to the nearest value in the range. A NaN gives the highest.
pub inline fn Limits.nearest(self, row: Row) -> Row {
  claim if @low <= @high { @has_all(result) }

  var kept = zeros
  for k in 0..voice_count { kept[k] = at_least(at_most(row[k], @high), @low) }
  kept
}

pub spec fn Limits.has_all(self, row: Row) -> Bool {
  every k in 0..voice_count { @has(row[k]) }
}

// Whether every lane is at most this far from 0.
pub spec fn is_within(row: Row, limit: F32) -> Bool {
  every k in 0..voice_count { row[k].abs() <= limit }
}

// One row less another, kept between −limit and limit.
pub inline fn lowered(row: Row, drop: Row, limit: F32) -> Row {
  claim if limit >= 0.0 { is_within(result, limit) }

  var rest = zeros
  for k in 0..voice_count { rest[k] = clamp(row[k] - drop[k], limit) }
  rest
}

// Copying a row at a time lets a local array live in registers. If it's assigned as a whole, the
// compiler keeps it in memory, and stores every change to it.
pub inline fn copy_rows<n>(from: [Row; n], edit to: [Row; n]) {
  claim identical(to, from)

  for i in 0..n { to[i] = from[i] }
}

// The greatest of the lanes, found by folding the row in half four times.
pub inline fn greatest(row: Row) -> F32 {
  claim if every x in row { not x.is_nan() } {
    every x in row { x <= result }
  }

  var eight = [F32(0); 8], four = [F32(0); 4]
  for k in 0..8 { eight[k] = at_least(row[k], row[k + 8]) }
  for k in 0..4 { four[k] = at_least(eight[k], eight[k + 4]) }
  at_least(at_least(four[0], four[2]), at_least(four[1], four[3]))
}

// 2 to the power x, for x from -100 to 100, to within 3 parts in 10 million.
pub inline fn exp2(x: F32) -> F32 {
  whole = x.round_half_even()
  f = x - whole
  ff = f * f

  // The Taylor series of 2^f, in pairs of terms that can be worked out side by side.
  high = ff.mul_add(1.540353e-4, f.mul_add(1.3333558e-3, 9.618129e-3))
  middle = ff.mul_add(high, f.mul_add(5.550411e-2, 0.2402265))
  series = ff.mul_add(middle, f.mul_add(0.6931472, 1.0))
  series * F32.from_bits(u32(whole.to_int_clamped(-126, 127) + 127) << 23)
}

// The next two return a numerator and a denominator, so that the caller can fold the division into
// one of its own.

// tan(x), for x from 0 to 1.42, to within 2 parts in a million. It's a Padé approximant.
pub inline fn tan_fraction(x: F32) -> (F32, F32) {
  square = -(x * x)
  fourth = square * square
  above = fourth.mul_add(
    square.mul_add(1.0 / 135_135.0, 378.0 / 135_135.0),
    square.mul_add(17_325.0 / 135_135.0, 1.0),
  )

  below = fourth.mul_add(
    square.mul_add(28.0 / 135_135.0, 3150.0 / 135_135.0),
    square.mul_add(62_370.0 / 135_135.0, 1.0),
  )

  (x * above, below)
}

// Here the fraction below is at its highest, and tanh is within 0.00001 of it from then on.
pub const tanh_limit: F32 = 5.75

// Whether a fraction is about as small as a tanh, and can be squared without overflowing.
pub spec fn is_tanh_fraction(above: F32, below: F32) -> Bool {
  0.99 <= below <= 1e14 and above.abs() <= 1.05 * below
}

// tanh(x), to within 0.00002 up to `tanh_limit`, and 0.0001 for another half. The coefficients are
// a weighted minimax fit, which is closest near 0.
pub inline fn tanh_fraction(x: F32) -> (F32, F32) {
  claim if x.abs() <= 1000.0 { is_tanh_fraction(result.0, result.1) } by {
    cases x < -8.0, x < -4.0, x < -2.0, x < -1.0, x < 0.0, x < 1.0, x < 2.0, x < 4.0, x < 8.0
  }

  square = x * x
  above = (x * square).mul_add(square.mul_add(1.5740294e-3, 0.115806456), x)
  high = square.mul_add(5.987294e-5, 1.7972809e-2)
  (above, (square * square).mul_add(high, square.mul_add(0.44912636, 1.0)))
}
