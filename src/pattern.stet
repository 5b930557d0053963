// The observed lines of a powder pattern.

// In ångströms. The range covers electrons, X-rays and cold neutrons.
pub type Wavelength = F64 where 0.01 <= it <= 100.0

// In degrees.
pub type TwoTheta = F64 where 0.0 < it < 180.0

// In any unit. A file without intensities gives every peak 0.
pub type Intensity = F64 where 0.0 <= it <= F64.max_value()

pub data Peak { two_theta: TwoTheta, intensity: Intensity }

pub type Percent = F64 where 0.0 <= it <= 100.0, "must be 0 to 100"

// `q` is 1/d², in 1/Å². `q_per_degree` is how fast it grows with 2θ at this line.
pub data Line {
  wavelength: Wavelength,
  two_theta: TwoTheta,
  intensity: Intensity,
  q: F64,
  q_per_degree: F64,
}

fn q_at(wavelength: Wavelength, two_theta: F64) -> F64 {
  inverse_d = 2.0 * (two_theta / 2.0).to_radians().sin() / wavelength
  inverse_d * inverse_d
}

pub fn Line.new(wavelength: Wavelength, two_theta: TwoTheta, intensity: Intensity = 0.0) -> Line {
  q_per_radian = 2.0 * two_theta.to_radians().sin() / (wavelength * wavelength)
  Line {
    wavelength,
    two_theta,
    intensity,
    q: q_at(wavelength, two_theta),
    q_per_degree: q_per_radian.to_radians(),
  }
}

pub fn Line.d_spacing(self) -> F64 { 1.0 / @q.sqrt() }

// A range of Q.
pub data Window { low: F64, high: F64 }

pub fn Window.has(self, q: F64) -> Bool { @low <= q <= @high }

// Returns where a calculated line has to be, to be within `tolerance` degrees of this one.
pub fn Line.window(self, tolerance: F64) -> Window {
  Window {
    low: q_at(@wavelength, max(@two_theta - tolerance, 0.0)),
    high: q_at(@wavelength, min(@two_theta + tolerance, 180.0)),
  }
}

pub type Pattern { pub readonly wavelength: Wavelength, pub readonly lines: List<Line> }
  // The lines are in order of angle, and no two are the same.
  claim every j in 0..@lines.size {
    every i in 0..j { @lines[i].two_theta < @lines[j].two_theta }
  }

// The peaks may come in any order. A position that's repeated is a single line.
pub fn Pattern.new(wavelength: Wavelength, take peaks: List<Peak>) -> Pattern {
  // No peak is lost, and none is made up. A line has the highest intensity at its position.
  claim every peak in peaks {
    any line in result.lines {
      line.two_theta == peak.two_theta and line.intensity >= peak.intensity
    }
  }

  claim every line in result.lines {
    any peak in peaks {
      identical(line, Line.new(wavelength, peak.two_theta, peak.intensity))
    }
  }

  // A raw scan has millions of peaks, so they're sorted in place.
  var sorted = peaks, lines = List<Line>()
  sorted.sort_by(peak => (peak.two_theta, -peak.intensity))
  for at, peak in sorted {
    invariant every done in 0..at {
      any line in lines {
        line.two_theta == sorted[done].two_theta and line.intensity >= sorted[done].intensity
      }
    }

    invariant if lines.last() is some(previous) {
      at > 0
        and previous.two_theta == sorted[at - 1].two_theta
        and previous.intensity >= sorted[at - 1].intensity
    }

    if lines.last() is some(previous) and previous.two_theta >= peak.two_theta { continue }
    lines.push(Line.new(wavelength, peak.two_theta, peak.intensity))
  }

  Pattern { wavelength, lines }
}

// Returns the pattern of its first `count` lines, or of them all if it has fewer.
pub fn Pattern.first_lines(self, count: Size) -> Pattern {
  Pattern { wavelength: @wavelength, lines: @lines.first_items(count) }
}

// Decimals are rounded as they're read, which mustn't put 0.7 below 2% of 35.
const rounding_allowance = 4.0 * F64.epsilon()

fn is_below(intensity: Intensity, percent: Percent, highest: Intensity) -> Bool {
  // However the numbers round, the highest peak is never set aside, and at 0% no peak is.
  claim if intensity >= highest or percent == 0.0 { not result }

  highest > 0.0 and intensity / highest < percent / 100.0 * (1.0 - rounding_allowance)
}

fn Pattern.highest_intensity(self) -> Intensity {
  claim every line in @lines { line.intensity <= result }
  claim result == 0.0 or any line in @lines { line.intensity == result }

  var highest: Intensity = 0.0
  for line in @lines {
    if line.intensity > highest { highest = line.intensity }
  }

  highest
}

// A line is weak if its intensity is below `percent` of the highest.
pub spec fn Pattern.is_weak(self, line: Line, percent: Percent) -> Bool {
  is_below(line.intensity, percent, @highest_intensity())
}

pub fn Pattern.without_weak(self, percent: Percent) -> Pattern {
  claim identical(result.lines, @lines.filter(line => not @is_weak(line, percent)))
  claim every line in result.lines { not @is_weak(line, percent) }

  highest = @highest_intensity()
  lines = @lines.filter(line => not is_below(line.intensity, percent, highest))
  Pattern { wavelength: @wavelength, lines }
}

// A search forms and refines its cells from `strong`, which has no weak lines, and ranks them by
// `whole`.
pub type Sifted { pub readonly whole: Pattern, pub readonly strong: Pattern }

pub fn Pattern.sift(self, percent: Percent) -> Sifted {
  claim identical(result.whole, self) and identical(result.strong, @without_weak(percent))

  Sifted { whole: self, strong: @without_weak(percent) }
}

pub fn Pattern.weak_lines(self, percent: Percent) -> List<Line> {
  claim identical(result, @lines.filter(line => @is_weak(line, percent)))

  highest = @highest_intensity()
  @lines.filter(line => is_below(line.intensity, percent, highest))
}

// A file without intensities has no weak line, and a pattern with none is searched whole.
pub proof fn nothing_else_is_set_aside(pattern: Pattern, percent: Percent) {
  claim if every line in pattern.lines { line.intensity == 0.0 } {
    every line in pattern.lines { not pattern.is_weak(line, percent) }
  }

  claim if every line in pattern.lines { not pattern.is_weak(line, percent) } {
    identical(pattern.without_weak(percent), pattern) and pattern.weak_lines(percent).is_empty()
  }
}

test "silicon's first line has its known spacing" {
  expect Line.new(1.5406, 28.442).d_spacing().is_near(3.1356, 0.0001)
}

test "the tolerance is in degrees, at any angle" {
  angle = each(10.0, 90.0, 150.0)
  side = each(-1.0, 1.0)
  line = Line.new(1.5406, angle)
  expect line.window(0.03).has(Line.new(1.5406, angle + side * 0.029).q)
  expect not line.window(0.03).has(Line.new(1.5406, angle + side * 0.031).q)
}
