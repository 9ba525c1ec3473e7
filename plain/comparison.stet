// Plays one piece on the real instrument and on the plain version, and says how far apart they are.
import overdrive { Refusal, SampleRate, Steal, Synth, Tolerance }
import ./ensemble { Cue }

// On any one sample, at full volume. It's 60 dB under full scale.
pub const allowed_error = 0.001

// The seed and the tolerance pick the instrument's parts, as they do for a `Synth`.
pub data Piece {
  cues: List<Cue>,
  length: Size,
  sample_rate: SampleRate = 48_000,
  seed: u64 = 0,
  tolerance: Tolerance = 0.02,
}

// The left and right of each sample.
pub type Sound = List<(F64, F64)>

// What the real instrument plays, and then what the plain version does.
pub fn Piece.both_versions(self) -> (Sound, Sound) fails Refusal {
  (@real_version(), @plain_version())
}

pub fn Piece.worst_error(self) -> F64 fails Refusal {
  worst_difference(@real_version(), @plain_version())
}

// The buffers start out full of NaN, so a sample that isn't written can't pass for silence.
fn Piece.real_version(self) -> Sound fails Refusal {
  var synth = @instrument()
  for cue in @cues { cue.schedule(edit synth) }
  var left = List.filled(@length, F32.nan()), right = copy left, steals = List<Steal>()
  synth.render(edit left, edit right, edit steals)
  List.filled_by(@length, at => (F64(left[at]), F64(right[at])))
}

pub fn Piece.plain_version(self) -> Sound {
  ensemble.render(@cues, @sample_rate, @instrument().parts(), @length)
}

fn Piece.instrument(self) -> Synth { Synth(@sample_rate, @seed, @tolerance) }

// On any one sample of either channel. It's a NaN if any sample is.
pub fn worst_difference(a: [(F64, F64)], b: [(F64, F64)]) -> F64 {
  require a.size == b.size

  var worst = 0.0
  for at, (left, right) in a {
    worst = max(worst, max((left - b[at].0).abs(), (right - b[at].1).abs()))
  }

  worst
}
