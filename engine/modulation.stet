// What moves each voice's cutoff and loudness: its key, its two envelopes, and the knobs. This
// gives their exact values at any time, and says how long they'll stay smooth enough to
// interpolate.
part proofs/modulation

import ./allocator { Note }
import ./curves { Span, longest_span, span_reach }
import ./envelopes { Envelopes }
import ./knobs { Knob, Line, Panel }
import ./ladder { highest_cutoff }
import ./rows { Row, at_least, at_most, greatest, zeros }
import ./units { BlockSize, Elapsed, Lane, StageLength, Time, block_size, voice_count }

// Where the knobs that matter here are heading, from some sample on.
pub type Course {
  cutoff: Line,
  pub readonly resonance: Line,
  sweep: Line,
  tracking: Line,
  filter_sustain: Line,
  sustain: Line,
}

// Whether turning this knob changes the course.
pub fn follows(knob: Knob) -> Bool {
  knob is :cutoff | :resonance | :sweep | :tracking | :filter_sustain | :sustain
}

pub inline fn Course.new(panel: Panel, now: Time) -> Course {
  Course {
    cutoff: panel.line(:cutoff, now),
    resonance: panel.line(:resonance, now),
    sweep: panel.line(:sweep, now),
    tracking: panel.line(:tracking, now),
    filter_sustain: panel.line(:filter_sustain, now),
    sustain: panel.line(:sustain, now),
  }
}

// How many samples all of it stays straight for.
inline fn Course.length(self) -> Int {
  filter = min(min(@cutoff.length, @resonance.length), min(@sweep.length, @tracking.length))
  min(filter, min(@filter_sustain.length, @sustain.length))
}

pub type Modulation {
  lowest_cutoff: F32,
  brightness: Envelopes = Envelopes(),
  loudness: Envelopes = Envelopes(),
  key_octaves: Row = zeros,  // Above middle C.

  // Whether each voice's loudness stands at 0, until the next sample moves it. The level can't say,
  // since it rounds to 0 before a decay ends. Nor can the panel, where the sustain may have been
  // turned since the last sample.
  pub readonly stands_at_zero: [Bool; voice_count] = [true; voice_count],
}
  // A voice that's taken to stand at 0 really does. `advance_marks_rightly` covers the exception.
  claim every method except [advance] {
    every lane in 0..voice_count {
      if (old self).is_marked_rightly(lane) { @is_marked_rightly(lane) }
    }
  }

pub fn Modulation.new(lowest_cutoff: F32) -> Modulation {
  claim every lane in 0..voice_count { result.is_marked_rightly(lane) }

  Modulation { lowest_cutoff }
}

pub fn Modulation.discharge(edit self, lane: Lane) {
  @brightness.discharge(lane)
  @loudness.discharge(lane)
  @stands_at_zero[lane] = true
}

pub fn Modulation.start(edit self, lane: Lane, note: Note, panel: Panel) {
  (now, peak) = (note.start, F32(note.velocity) / 127.0)
  @key_octaves[lane] = F32(note.key - 60) / 12.0
  @loudness.start(lane, peak, panel.stage_length(:attack, now), panel.stage_length(:decay, now))
  filter_attack = panel.stage_length(:filter_attack, now)
  @brightness.start(lane, peak, filter_attack, panel.stage_length(:filter_decay, now))
}

// How long a voice's loudness would take to arrive at 0 if its tail began now.
pub fn Modulation.release_length(self, lane: Lane, panel: Panel, now: Time) -> StageLength {
  if @stands_at_zero[lane] { 1 } else { panel.stage_length(:release, now) }
}

pub fn Modulation.begin_tail(edit self, lane: Lane, panel: Panel, now: Time) {
  // Freeing a voice early never cuts off any sound.
  claim if (old self).is_marked_rightly(lane) {
    @tail(lane) == panel.stage_length(:release, now) - 1 or (old @loudness).has_no_level(lane)
  }

  @loudness.begin_tail(lane, @release_length(lane, panel, now))
  @brightness.begin_tail(lane, panel.stage_length(:filter_release, now))
}

// Moves on by some samples, of which `last` was the last.
pub inline fn Modulation.advance(edit self, samples: BlockSize, panel: Panel, last: Time) {
  @brightness.advance(samples, panel.control(:filter_sustain, last))
  @loudness.advance(samples, panel.control(:sustain, last))
  has_no_sustain = panel.is_zero(:sustain, last)
  for k in 0..voice_count {
    @stands_at_zero[k] = has_no_sustain and @loudness.is_at_rest(k)
  }
}

// Here and below, a time is in samples after the next one, which is where the course starts.
pub inline fn Modulation.loudness_at(self, course: Course, time: F32, gain: Row) -> Row {
  claim every lane in 0..voice_count {
    if @tail(lane) == 0 { result[lane] == 0.0 }
  }

  var loudness = @loudness.level_at(time, course.sustain.at(time))
  for k in 0..voice_count {
    loudness[k] = if @loudness.has_ended(k) { 0.0 } else { loudness[k] * gain[k] }
  }

  loudness
}

// Nobody hears a silent voice, and it starts afresh. So its filter is held shut, where it asks
// nothing of the others.
pub inline fn Modulation.cutoff_at(self, course: Course, time: F32) -> Row {
  brightness = @brightness.level_at(time, course.filter_sustain.at(time))
  var cutoff = zeros
  for k in 0..voice_count {
    tracked = @key_octaves[k].mul_add(course.tracking.at(time), course.cutoff.at(time))
    swept = brightness[k].mul_add(course.sweep.at(time), tracked)
    cutoff[k] = if @loudness.is_open(k) { swept } else { -100.0 }
  }

  cutoff
}

const ln_2: F32 = 0.6931472

// The longest span, from the next sample, over which every sounding voice can be interpolated. It
// stops at any corner: the end of a glide or of an envelope's stage, or a cutoff reaching its stop.
pub inline fn Modulation.next_span(self, course: Course, pace_factors: Row) -> Span {
  claim every lane in 0..voice_count {
    if @tail(lane) is some(tail) and tail > 0 { result.length <= tail }
  }

  straight = min(course.length(), longest_span)
  sweep = at_least(course.sweep.start.abs(), course.sweep.at(F32(straight)).abs())

  // In octaves a sample, apart from what depends on the voice.
  drift =
    course.cutoff.slope.abs() + course.sweep.slope.abs() + sweep * course.filter_sustain.slope.abs()

  cutoff = @cutoff_at(course, 0.0)
  var paces = zeros, corners = zeros
  for k in 0..voice_count {
    invariant every lane in 0..k {
      not corners[lane].is_nan()
        and if @tail(lane) is some(tail) and tail > 0 { -corners[lane] <= F32(tail) } else { true }
    }

    (bright, loud) = (@brightness.stage(k), @loudness.stage(k))
    octaves = drift + (@key_octaves[k] * course.tracking.slope).abs() + sweep * bright.speed

    // The filter's settings bend more sharply as its cutoff nears half the sample rate. In
    // the last octave it also rings for far longer, and an error in its gains is magnified.
    sharpness = 1.0 + 2.0 * at_least(cutoff[k] + 1.5, 0.0) + 10.0 * at_least(cutoff[k] + 0.5, 0.0)
    bending = bright.rate * (1.5 + 0.4 * ln_2 * sharpness * sweep * bright.height)
    sweeping = ln_2 * sharpness * octaves + bending

    // This is negative if the cutoff is held at a stop. The small addition lets it ever get there.
    room = at_most(cutoff[k] - @lowest_cutoff, highest_cutoff - cutoff[k])
    nearing = span_reach * octaves / (room.abs() + 1e-5)
    filter = at_least(if room > 0.0 { sweeping } else { 0.0 }, nearing)
    amplifier = 2.0 * loud.rate + course.sustain.slope.abs()
    is_open = @loudness.is_open(k)
    paces[k] = if is_open {
      pace_factors[k] * at_least(filter + course.resonance.slope.abs(), amplifier)
    } else {
      0.0
    }

    corners[k] = if is_open { -at_most(bright.left, loud.left) } else { -F32(longest_span) }
  }

  corner = -greatest(corners)
  prove every lane in 0..voice_count {
    if @tail(lane) is some(tail) and tail > 0 { corner.to_int_clamped(1, longest_span) <= tail }
  } by {
    if @tail(lane) is some(tail) and tail > 0 { stops_short(corner, tail) }
  }

  Span(greatest(paces), min(straight, corner.to_int_clamped(1, longest_span)))
}
