// What a walk does on one sample, for the bank's proofs.
part of curves

// The walk as it would be if it were paused here.
pub spec fn Walk.paused(self, values: [Row; n], walked: Int) -> Walk<n> {
  require walked >= 0

  Walk { ..self, values, samples_left: max(@samples_left - walked, 0) }
}

// The next sample's settings.
pub spec fn Walk.settings(self) -> [Row; n] {
  if @stride_left < 1 { @curves.at(F32(@next_stride)) } else { @values }
}

// The walk one sample later.
pub spec fn Walk.stepped(self) -> Walk<n> {
  is_new = @stride_left < 1
  steps = if is_new {
    @curves.slopes_at(F32(@next_stride) + 0.5 * F32(@span.stride))
  } else {
    @steps
  }

  Walk {
    ..self,
    samples_left: max(@samples_left - 1, 0),
    next_stride: if is_new { min(@next_stride + @span.stride, longest_span) } else { @next_stride },
    stride_left: if is_new { @span.stride - 1 } else { @stride_left - 1 },
    values: plus(@settings(), steps),
    steps,
  }
}

spec fn plus<n>(values: [Row; n], steps: [Row; n]) -> [Row; n] {
  opaque

  claim every i in 0..n {
    every k in 0..voice_count { identical(result[i][k], values[i][k] + steps[i][k]) }
  }

  var sums = values
  add_rows(steps, edit sums)
  sums
}

pub spec fn Walk.has_just_begun(self) -> Bool {
  @samples_left == @span.length and @stride_left == 0 and @next_stride == 0
}

spec fn Walk.walked(self) -> Int { @span.length - @samples_left }

spec fn Walk.keeps_time(self) -> Bool {
  @samples_left <= @span.length
    and 0 <= @stride_left < @span.stride
    and @next_stride == min(@walked() + @stride_left, longest_span)
}

// Whether a setting is on course to stay within the limits for the rest of the span.
pub spec fn Walk.stays_within(self, setting: Size, limits: Limits) -> Bool {
  opaque

  require setting < n
  claim if @samples_left == 0 { result }

  @samples_left == 0
    or (-5.0 <= limits.low <= limits.high <= 5.0 and @keeps_time() and every k in 0..voice_count {
      @curves.curve(setting, k).fits(@span, limits)
        and (@stride_left == 0
          or @curves.curve(setting, k).is_followed(
            @span,
            @values[setting][k],
            @steps[setting][k],
            @walked(),
            @span.stride - @stride_left,
          ))
    })
}

// Whether a value is no further from the start than the top speed and rounding can take it, after
// some samples of which the last few were additions.
spec fn Curve.is_followed(
  self,
  span: Span,
  value: F32,
  step: F32,
  walked: Int,
  added: Int,
) -> Bool {
  opaque

  0 <= walked <= longest_span
    and 0 <= added <= longest_stride
    and @is_near(F64(@top_speed(span)), value, step, F64(walked), F64(added))
}

spec fn Curve.is_near(self, speed: F64, value: F32, step: F32, walked: F64, added: F64) -> Bool {
  F64(step).abs() <= 1.0001 * speed + 1e-20
    and (F64(value) - F64(@start)).abs() <= 1.0002 * speed * walked + 1e-6 + 4e-7 * added
}

proof fn followed_is_within(
  curve: Curve,
  span: Span,
  limits: Limits,
  value: F32,
  step: F32,
  walked: Int,
  added: Int,
) {
  require -5.0 <= limits.low <= limits.high <= 5.0, curve.fits(span, limits), walked < span.length
  require curve.is_followed(span, value, step, walked, added)
  claim limits.has(value)

  unfold curve.is_followed(span, value, step, walked, added)
  prove 0.0 <= curve.top_speed(span) <= 3e5
  prove -5.0 <= curve.start <= 5.0
  prove 0.0 <= F64(walked) <= 1.0001 * F64(F32(span.length - 1)) + 1e-20 by { cases walked == 0 }
}

proof fn stride_starts(curve: Curve, span: Span, limits: Limits, walked: Int) {
  spec time = F32(walked)

  require -5.0 <= limits.low <= limits.high <= 5.0,
    curve.fits(span, limits),
    0 <= walked < span.length

  claim curve.is_followed(
    span,
    curve.at(time),
    curve.slope_at(time + 0.5 * F32(span.stride)),
    walked,
    0,
  )

  speed = curve.top_speed(span)
  prove 0.0 <= speed <= 3e5
  prove -5.0 <= curve.start <= 5.0
  prove 0.0 <= time <= F32(span.length - 1)
  prove F64(curve.bend.mul_add(time, curve.slope)).abs() <= 1.0001 * F64(speed) + 1e-20
  prove F64(curve.slope_at(time + 0.5 * F32(span.stride))).abs() <= 1.0001 * F64(speed) + 1e-20
}

proof fn stride_goes_on(
  curve: Curve,
  span: Span,
  limits: Limits,
  value: F32,
  step: F32,
  walked: Int,
  added: Int,
) {
  require -5.0 <= limits.low <= limits.high <= 5.0,
    curve.fits(span, limits),
    walked < span.length,
    added < longest_stride
  require curve.is_followed(span, value, step, walked, added)
  claim curve.is_followed(span, value + step, step, walked + 1, added + 1)

  unfold curve.is_followed(span, value, step, walked, added)
  followed_is_within(curve, span, limits, value, step, walked, added)
  prove 0.0 <= curve.top_speed(span) <= 3e5
  prove -5.0 <= curve.start <= 5.0
  prove F64(walked + 1) == F64(walked) + 1.0 and F64(added + 1) == F64(added) + 1.0
  prove -5.0 <= value <= 5.0
  prove (F64(value + step) - F64(value)).abs() <= 1.00001 * F64(step).abs() + 3.1e-7
  prove 0.0 <= F64(walked) <= 1024.0 and 0.0 <= F64(added) <= 64.0
}

pub proof fn steps_within<n>(walk: Walk<n>, setting: Size, limits: Limits) {
  require setting < n, walk.samples_left > 0, walk.stays_within(setting, limits)
  claim limits.has_all(walk.settings()[setting])
  claim walk.stepped().stays_within(setting, limits)

  prove every k in 0..voice_count {
    limits.has(walk.settings()[setting][k])
      and walk.curves.curve(setting, k).is_followed(
        walk.span,
        walk.stepped().values[setting][k],
        walk.stepped().steps[setting][k],
        walk.walked() + 1,
        walk.span.stride - walk.stepped().stride_left,
      )
  } by {
    lane_steps_within(walk, setting, limits, k)
  }
}

proof fn lane_steps_within<n>(walk: Walk<n>, setting: Size, limits: Limits, k: Lane) {
  spec curve = walk.curves.curve(setting, k)
  spec next = walk.stepped()
  spec added = if walk.stride_left == 0 { 0 } else { walk.span.stride - walk.stride_left }

  require setting < n, walk.samples_left > 0, walk.stays_within(setting, limits)

  claim limits.has(walk.settings()[setting][k])
  claim curve.is_followed(
    walk.span,
    next.values[setting][k],
    next.steps[setting][k],
    walk.walked() + 1,
    added + 1,
  )

  (value, step) = (walk.settings()[setting][k], next.steps[setting][k])
  if walk.stride_left == 0 {
    prove identical(value, curve.at(F32(walk.walked())))
    prove identical(step, curve.slope_at(F32(walk.walked()) + 0.5 * F32(walk.span.stride)))
    stride_starts(curve, walk.span, limits, walk.walked())
  }

  followed_is_within(curve, walk.span, limits, value, step, walk.walked(), added)
  stride_goes_on(curve, walk.span, limits, value, step, walk.walked(), added)
}

pub spec fn Walk.holding(self, values: [Row; n]) -> Walk<n> {
  var walk = self
  walk.hold(values)
  walk
}

pub proof fn holds_within<n>(walk: Walk<n>, values: [Row; n], setting: Size, limits: Limits) {
  require setting < n,
    -5.0 <= limits.low <= limits.high <= 5.0,
    inner(limits).has_all(values[setting])
  claim walk.holding(values).stays_within(setting, limits)

  held = walk.holding(values)
  prove every k in 0..voice_count { held.curves.curve(setting, k).fits(held.span, limits) } by {
    flat_fits(values[setting][k], limits)
  }
}

proof fn flat_fits(start: F32, limits: Limits) {
  require -5.0 <= limits.low <= limits.high <= 5.0, inner(limits).has(start)
  claim Curve { start, slope: 0.0, bend: 0.0 }.fits(Span { length: 1, stride: 1 }, limits)
}

// Whether a setting will be exactly 0 in one voice for the rest of the span.
pub spec fn Walk.stays_zero(self, setting: Size, lane: Lane) -> Bool {
  require setting < n

  curve = @curves.curve(setting, lane)
  curve.start == 0.0
    and curve.slope == 0.0
    and curve.bend == 0.0
    and (@stride_left < 1 or (@values[setting][lane] == 0.0 and @steps[setting][lane] == 0.0))
}

pub proof fn steps_at_zero<n>(walk: Walk<n>, setting: Size, lane: Lane) {
  require setting < n, walk.stays_zero(setting, lane)
  claim walk.settings()[setting][lane] == 0.0 and walk.stepped().stays_zero(setting, lane)
}
