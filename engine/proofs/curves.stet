// What a walk does on one sample, for the bank's proofs.
part of curves

// The walk as it would be if it were paused here.
pub spec fn Walk.paused(self, values: [Row; n], walked: Int) -> Walk<n> {
  require walked >= 0

  Walk { ..self, values, samples_left: max(@samples_left - walked, 0) }
}

// The next sample's settings.
pub spec fn Walk.settings(self) -> [Row; n] {
  opaque

  if @stride_left < 1 { @curves.at(@next_stride) } else { @values }
}

// The walk one sample later.
pub spec fn Walk.stepped(self) -> Walk<n> {
  is_new = @stride_left < 1
  steps = if is_new { @curves.slopes_at(@next_stride + 0.5 * F32(@stride)) } else { @steps }
  Walk {
    ..self,
    samples_left: max(@samples_left - 1, 0),
    next_stride: if is_new { @next_stride + F32(@stride) } else { @next_stride },
    stride_left: if is_new { @stride - 1 } else { @stride_left - 1 },
    values: plus(@settings(), steps),
    steps,
  }
}

spec fn plus<n>(values: [Row; n], steps: [Row; n]) -> [Row; n] {
  var sums = values
  add_rows(steps, edit sums)
  sums
}
