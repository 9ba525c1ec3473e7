// Pans the voices and adds them up.
//
// Adding across one row wastes most of a vector, so this takes a group of samples' rows at a time,
// and folds them into one vector that has a sample in each lane.
part proofs/mixer

import ./knobs { Panel, Track }
import ./rows { Row, is_within, zeros }
import ./units { Elapsed, Time, block_size, group_size, groups_in, voice_count }

// One number for each sample of a group. The folding needs as many samples in a group as there are
// voices, so that this is the same type as a Row.
type Group = [F32; group_size]

const half_row = voice_count / 2

// Scratch space for one block.
pub type Mixer {
  pub voices: [Row; block_size] = [zeros; block_size],  // What each voice sounds on each sample.
  spread: Track = [0.0; block_size],
  volume: Track = [0.0; block_size],
}

pub fn Mixer.new() -> Mixer { Mixer {} }

// The voices take turns on each side, moving outward. This is how far out each pair of them is,
// from 0 for the middle to 1, for two samples.
const pair_pans: Row = [
  0.125, 0.25, 0.375, 0.5, 0.625, 0.75, 0.875, 1.0,
  0.125, 0.25, 0.375, 0.5, 0.625, 0.75, 0.875, 1.0,
]

// Mixes the block that starts at `now`.
pub simd fn Mixer.mix(edit self, panel: Panel, now: Elapsed, edit left: [F32], edit right: [F32]) {
  require left.size <= block_size, right.size == left.size
  claim every at in 0..left.size {
    identical((left[at], right[at]), mixed(@voices[at], panel, now + at))
  }

  panel.record(:spread, now, left.size, edit @spread)
  panel.record(:volume, now, left.size, edit @volume)
  for group in 0..groups_in(left.size) {
    invariant every i in 0..min(group_size * group, left.size) {
      identical((left[i], right[i]), mixed(@voices[i], panel, now + i))
    }

    // The last group overlaps the one before, so that it can be stored whole.
    at = max(min(group_size * group, left.size - group_size), 0)
    (middle, side) = middles_and_sides(@voices, at)
    var new_left: Group = zeros, new_right: Group = zeros
    for k in 0..group_size {
      new_left[k] = (-side[k]).mul_add(@spread[at + k], middle[k]) * @volume[at + k]
      new_right[k] = side[k].mul_add(@spread[at + k], middle[k]) * @volume[at + k]
    }

    prove every k in 0..group_size {
      identical((new_left[k], new_right[k]), mixed(@voices[at + k], panel, now + at + k))
    }

    if left.size >= group_size {
      for k in 0..group_size { left[at + k] = new_left[k] }
      for k in 0..group_size { right[at + k] = new_right[k] }
    } else {
      left.copy_from(new_left[..left.size])
      right.copy_from(new_right[..left.size])
    }
  }
}

// Each lane of the results is one sample of the group that starts at `at`.
inline fn middles_and_sides(voices: [Row; block_size], at: Size) -> (Group, Group) {
  require at + group_size <= block_size
  claim every k in 0..group_size { identical(result.0[k], middle_of(voices[at + k])) }
  claim every k in 0..group_size { identical(result.1[k], side_of(voices[at + k])) }

  // Each of these rows has two samples, with a lane for each pair of voices.
  var sums = [zeros; group_size / 2], differences = [zeros; group_size / 2]
  for i in 0..group_size / 2 {
    (lefts, rights) = deal(voices[at + 2 * i], voices[at + 2 * i + 1])
    for k in 0..voice_count {
      sums[i][k] = rights[k] + lefts[k]
      differences[i][k] = (rights[k] - lefts[k]) * pair_pans[k]
    }
  }

  (totals(sums), totals(differences))
}

// The even lanes of both rows, and the odd ones.
inline fn deal(a: Row, b: Row) -> (Row, Row) {
  var even = zeros, odd = zeros
  for k in 0..voice_count {
    even[k] = if k < half_row { a[2 * k] } else { b[2 * k - voice_count] }
  }

  for k in 0..voice_count {
    odd[k] = if k < half_row { a[2 * k + 1] } else { b[2 * k + 1 - voice_count] }
  }

  (even, odd)
}

// Adds each pair of neighbors, which makes one row out of two.
inline fn fold(a: Row, b: Row) -> Row {
  (even, odd) = deal(a, b)
  var sums = zeros
  for k in 0..voice_count { sums[k] = even[k] + odd[k] }
  sums
}

// The total of each half of each row.
inline fn totals(rows: [Row; group_size / 2]) -> Group {
  first = fold(fold(rows[0], rows[1]), fold(rows[2], rows[3]))
  fold(first, fold(fold(rows[4], rows[5]), fold(rows[6], rows[7])))
}
