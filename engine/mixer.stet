// Pans the voices and adds them up.
//
// Adding across one row wastes most of a vector, so this takes sixteen samples' rows at a time, and
// folds them into one row that has a sample in each lane.
part proofs/mixer

import ./knobs { Panel, Track }
import ./rows { Row, is_within, zeros }
import ./units { Elapsed, Time, block_size, groups_in, voice_count }

// Scratch space for one block.
pub type Mixer {
  pub voices: [Row; block_size] = [zeros; block_size],  // What each voice sounds on each sample.
  spread: Track = [0.0; block_size],
  volume: Track = [0.0; block_size],
}

pub fn Mixer.new() -> Mixer { Mixer {} }

// The voices take turns on each side, moving outward. This is how far out each pair of them is,
// from 0 for the middle to 1, for two samples.
const pair_pans: Row = [
  0.125, 0.25, 0.375, 0.5, 0.625, 0.75, 0.875, 1.0,
  0.125, 0.25, 0.375, 0.5, 0.625, 0.75, 0.875, 1.0,
]

// Mixes the block that starts at `now`.
pub simd fn Mixer.mix(edit self, panel: Panel, now: Elapsed, edit left: [F32], edit right: [F32]) {
  require left.size <= block_size, right.size == left.size
  claim every at in 0..left.size {
    identical((left[at], right[at]), mixed(@voices[at], panel, now + at))
  }

  panel.record(:spread, now, left.size, edit @spread)
  panel.record(:volume, now, left.size, edit @volume)
  for group in 0..groups_in(left.size) {
    invariant every i in 0..min(16 * group, left.size) {
      identical((left[i], right[i]), mixed(@voices[i], panel, now + i))
    }

    // The last group overlaps the one before, so that it can be stored whole.
    at = max(min(16 * group, left.size - 16), 0)
    (middle, side) = middles_and_sides(@voices, at)
    var new_left = zeros, new_right = zeros
    for k in 0..16 {
      new_left[k] = (-side[k]).mul_add(@spread[at + k], middle[k]) * @volume[at + k]
      new_right[k] = side[k].mul_add(@spread[at + k], middle[k]) * @volume[at + k]
    }

    prove every k in 0..16 {
      identical((new_left[k], new_right[k]), mixed(@voices[at + k], panel, now + at + k))
    }

    if left.size >= 16 {
      for k in 0..16 { left[at + k] = new_left[k] }
      for k in 0..16 { right[at + k] = new_right[k] }
    } else {
      left.copy_from(new_left[..left.size])
      right.copy_from(new_right[..left.size])
    }
  }
}

// Each lane of the results is one of the sixteen samples from `at` on.
inline fn middles_and_sides(voices: [Row; block_size], at: Size) -> (Row, Row) {
  require at + 16 <= block_size
  claim every k in 0..16 { identical(result.0[k], middle_of(voices[at + k])) }
  claim every k in 0..16 { identical(result.1[k], side_of(voices[at + k])) }

  var sums = [zeros; 8], differences = [zeros; 8]
  for i in 0..8 {
    (lefts, rights) = deal(voices[at + 2 * i], voices[at + 2 * i + 1])
    for k in 0..voice_count {
      sums[i][k] = rights[k] + lefts[k]
      differences[i][k] = (rights[k] - lefts[k]) * pair_pans[k]
    }
  }

  (totals(sums), totals(differences))
}

// The even lanes of both rows, and the odd ones.
inline fn deal(a: Row, b: Row) -> (Row, Row) {
  var even = zeros, odd = zeros
  for k in 0..16 {
    even[k] = if k < 8 { a[2 * k] } else { b[2 * k - 16] }
  }

  for k in 0..16 {
    odd[k] = if k < 8 { a[2 * k + 1] } else { b[2 * k - 15] }
  }

  (even, odd)
}

// Adds each pair of neighbors, which makes one row out of two.
inline fn fold(a: Row, b: Row) -> Row {
  (even, odd) = deal(a, b)
  var sums = zeros
  for k in 0..16 { sums[k] = even[k] + odd[k] }
  sums
}

// The total of each half of each row.
inline fn totals(rows: [Row; 8]) -> Row {
  first = fold(fold(rows[0], rows[1]), fold(rows[2], rows[3]))
  fold(first, fold(fold(rows[4], rows[5]), fold(rows[6], rows[7])))
}
