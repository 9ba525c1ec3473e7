// Why the two knobs that scale the output stay finite. The rest can't make it overflow.
part of knobs

pub spec fn Knob.is_safe_at(self, value: F64) -> Bool {
  self is not :spread | :volume or 0.0 <= value <= 1.0
}

spec fn Glide.is_tame(self, now: Int) -> Bool {
  @start <= now
    and 0.0 <= @from <= 1.0
    and 0.0 <= @to <= 1.0
    and identical(@slope, (@to - @from) / F64(max(@length, 1)))
}

pub spec fn Panel.is_tame(self, now: Int) -> Bool {
  @glides[Int(Knob.spread)].is_tame(now) and @glides[Int(Knob.volume)].is_tame(now)
}

proof fn glide_is_small(glide: Glide, now: Time) {
  require glide.is_tame(now)
  claim glide.at(now).abs() <= 3.0

  (samples, length) = (F64(now - glide.start), F64(max(glide.length, 1)))
  prove 0.0 <= samples <= 1e17 and 1.0 <= length <= 1e17 and F64(glide.length) <= length
  prove (glide.slope * length).abs() <= 1.1 and glide.slope.abs() <= 1.1
}

pub proof fn scales_are_small(panel: Panel, now: Time) {
  require panel.is_tame(now)
  claim panel.control(:spread, now).abs() <= 4.0 and panel.control(:volume, now).abs() <= 4.0

  glide_is_small(panel.glides[Int(Knob.spread)], now)
  glide_is_small(panel.glides[Int(Knob.volume)], now)
}
