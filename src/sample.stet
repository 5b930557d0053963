// Reads a queued file, which looks like this:
//
//     submitter: ann@lab.example
//     wavelength: 1.5406
//     28.442 1000  # Each other line is a peak's 2θ in degrees, and perhaps its intensity.
import smtp
import ./pattern { Intensity, Line, Pattern, Peak, TwoTheta, Wavelength }

// A larger file isn't read. A detector's raw data, queued by mistake, may not fit in memory, and
// would then end every run.
pub const max_file_bytes = 16 << 20

// A file with more different positions is taken for a raw scan.
const max_peaks = 500

// In ångströms. No real peak is farther out.
const min_d_spacing = 0.2

// A file whose submitter is known, and who can therefore be told about any other mistake in it.
pub data Sample { name: Text, submitter: smtp.Address, text: Text }

pub fn Sample.is_from(self, address: smtp.Address) -> Bool {
  @submitter.as_str() == address.as_str()
}

// Why there's nobody to send a file's results to.
pub table Unowned | message: Str {
  no_submitter    | "it has no submitter line"
  bad_address     | "its submitter isn't one email address"
  two_submitters  | "it names two different submitters"
}

pub type Mistake =
  | no_wavelength
  | bad_wavelength(line_number: Int)
  | second_wavelength(line_number: Int)
  | bad_position(line_number: Int)
  | bad_intensity(line_number: Int)
  | too_many_peaks
  | d_too_small(line_number: Int)

pub fn Mistake.message(self) -> Text {
  match self {
    :no_wavelength => "the file has no wavelength line"
    :bad_wavelength(line_number) => "line {line_number} isn't a wavelength from 0.01 to 100 Å"
    :second_wavelength(line_number) => "line {line_number} gives a second wavelength"
    :bad_position(line_number) => "line {line_number} isn't one 2θ between 0 and 180 degrees"
    :bad_intensity(line_number) => "line {line_number} needs one intensity, of zero or more"
    :too_many_peaks => "the file has more than {max_peaks} peaks, and may be a raw scan"
    :d_too_small(line_number) => {
      "line {line_number} gives d below {min_d_spacing} Å, so check it and the wavelength"
    }
  }
}

// A peak's `rest` is whatever comes between its position and any comment.
type Entry = blank | submitter(Str) | wavelength(Str) | peak(position: Str, rest: Str)

const separators = ascii_set(" \t")

fn parse_entry(line: Str) -> Entry {
  (key, value) = line.cut(':')
  if value is some(rest) {
    // An address may have a # in it, so its comment has to follow a space or a tab.
    if key.trim().equals_no_case_ascii("submitter") {
      return :submitter(rest.cut_text(" #").0.cut_text("\t#").0.trim())
    }

    if key.trim().equals_no_case_ascii("wavelength") { return :wavelength(rest.cut('#').0.trim()) }
  }

  peak = line.cut('#').0.trim()
  if peak.is_empty() { return :blank }
  end = peak.bytes.find_in(separators) else peak.size
  :peak(peak[..end], peak[end..].trim_chars(separators))
}

// A domain is the same in any case. Only its mail server knows whether the part before the @ is, so
// that's kept as it's written.
fn parse_address(text: Str) -> smtp.Address? {
  (mailbox, domain) = text.cut_last('@')
  smtp.Address.parse("{mailbox}@{(try domain).lower_ascii()}")
}

spec fn names_nobody_but(line: Str, submitter: smtp.Address?) -> Bool {
  :submitter(written) = parse_entry(line) else return true
  parse_address(written) is some(named)
    and submitter is some(known)
    and named.as_str() == known.as_str()
}

pub fn Sample.read(name: Str, contents: [u8]) -> Sample {
  // The file names this submitter, and nobody else.
  claim if succeeds {
    result.name == name and any line in result.text.lines() { parse_entry(line) is :submitter(_) }
  }

  claim if succeeds {
    every line in result.text.lines() { names_nobody_but(line, result.submitter) }
  }

  // Instruments write byte-order marks, and comments in old encodings.
  text: Text = contents.utf8_lossy().trim_prefix("\u{feff}")
  var submitter: smtp.Address? = none
  for at, line in text.lines() {
    invariant every done in 0..at { names_nobody_but(text.lines()[done], submitter) }

    :submitter(written) = parse_entry(line) else continue
    address = parse_address(written) else fail Unowned.bad_address
    if submitter is some(earlier) and earlier.as_str() != address.as_str() {
      fail Unowned.two_submitters
    }

    submitter = address
  }

  Sample { name, submitter: submitter else fail Unowned.no_submitter, text }
}

fn parse_wavelength(text: Str) -> Wavelength? { Wavelength.of(try text.to_float()) }
fn parse_position(text: Str) -> TwoTheta? { TwoTheta.of(try text.to_float()) }
fn parse_intensity(text: Str) -> Intensity? { Intensity.of(try text.to_float()) }

fn has_more_than_position(line: Str) -> Bool {
  :peak(position, rest) = parse_entry(line) else return false
  not rest.is_empty() and parse_position(position) is not none
}

data NumberedPeak { peak: Peak, line_number: Int }

fn parse_peak(position: Str, rest: Str, needs_intensity: Bool, line_number: Int) -> NumberedPeak {
  two_theta = parse_position(position) else fail Mistake.bad_position(line_number)
  intensity: Intensity = if needs_intensity {
    parse_intensity(rest) else fail Mistake.bad_intensity(line_number)
  } else {
    0.0
  }

  NumberedPeak { peak: Peak { two_theta, intensity }, line_number }
}

// What a file says, in its own order, before any limit is applied.
data Measurement { wavelength: Wavelength, peaks: List<NumberedPeak> }

fn parse_measurement(text: Str) -> Measurement {
  lines = text.lines()

  // If one peak has an intensity, they all need one, even those before it.
  needs_intensities = lines.any(has_more_than_position)
  var wavelength: Wavelength? = none, peaks = List<NumberedPeak>()
  for index, line in lines {
    line_number = index + 1
    match parse_entry(line) {
      :blank | :submitter(_) => {}
      :wavelength(written) => {
        if wavelength is not none { fail Mistake.second_wavelength(line_number) }
        value = parse_wavelength(written) else fail Mistake.bad_wavelength(line_number)
        wavelength = value
      }
      :peak(position, rest) =>
        peaks.push(parse_peak(position, rest, needs_intensities, line_number))
    }
  }

  Measurement { wavelength: wavelength else fail Mistake.no_wavelength, peaks }
}

fn has_too_small_d(peak: Peak, wavelength: Wavelength) -> Bool {
  Line.new(wavelength, peak.two_theta, peak.intensity).d_spacing() < min_d_spacing
}

// Fails with the file's first mistake, or else with the first limit that it's beyond.
pub fn Sample.pattern(self) -> Pattern {
  // A search's memory grows with the cube of its highest line's 1/d.
  claim if succeeds {
    every line in result.lines { not (line.d_spacing() < 0.2) }
  }

  // Its time, and the size of its report, grow with the number of lines.
  claim if succeeds { result.lines.size <= 500 }

  Measurement { wavelength, peaks } = parse_measurement(@text)
  pattern = Pattern.new(wavelength, peaks.map(each => each.peak))
  if pattern.lines.size > max_peaks { fail Mistake.too_many_peaks }
  if peaks.first_where(each => has_too_small_d(each.peak, wavelength)) is some(first) {
    fail Mistake.d_too_small(first.line_number)
  }

  pattern
}
