// The filters' tuning and the amplifiers' gain, as plain rows that can be interpolated.
import ./ladder { Tuning, stage_count }
import ./rows { Row, zeros }

type Stage = Int where 0 <= it < stage_count

// Which row each setting is in. Two of them have one for each stage of the filter.
pub inline fn gain_row(stage: Stage) -> Size { stage }
pub const loop_gain_row = stage_count
pub const echo_row = loop_gain_row + 1
const late_echo_row = echo_row + 1
inline fn late_weight_row(stage: Stage) -> Size { late_echo_row + 1 + stage }
pub const amplifier_row = late_echo_row + 1 + stage_count
pub const setting_count = amplifier_row + 1

pub type Settings = [Row; setting_count]

pub inline fn pack(tuning: Tuning, amplifier: Row) -> Settings {
  var rows = [zeros; setting_count]
  for stage in 0..stage_count {
    rows[gain_row(stage)] = tuning.gains[stage]
    rows[late_weight_row(stage)] = tuning.late_weights[stage]
  }

  rows[loop_gain_row] = tuning.next_loop_gain
  rows[echo_row] = tuning.echo
  rows[late_echo_row] = tuning.late_echo
  rows[amplifier_row] = amplifier
  rows
}

pub inline fn unpack(rows: Settings) -> (Tuning, Row) {
  var gains = [zeros; stage_count], late_weights = [zeros; stage_count]
  for stage in 0..stage_count {
    gains[stage] = rows[gain_row(stage)]
    late_weights[stage] = rows[late_weight_row(stage)]
  }

  tuning = Tuning {
    gains,
    next_loop_gain: rows[loop_gain_row],
    echo: rows[echo_row],
    late_echo: rows[late_echo_row],
    late_weights,
  }

  (tuning, rows[amplifier_row])
}
