// Reads a queued file, which looks like this:
//
//     submitter: ann@lab.example
//     wavelength: 1.5406
//     28.442  # Each other line is a peak's 2θ, in degrees.
import smtp
import ./pattern { Pattern, TwoTheta, Wavelength }

// This is room for a million peaks, far more than can be searched. A detector's raw data, queued by
// mistake, may not fit in memory, and would then end every run.
pub const max_file_bytes = 16 << 20

// A file whose submitter is known, and who can therefore be told about any other mistake in it.
pub data Sample { name: Text, submitter: smtp.Address, text: Text }

pub fn Sample.is_from(self, address: smtp.Address) -> Bool {
  @submitter.as_str() == address.as_str()
}

// Why there's nobody to send a file's results to.
pub table Unowned | message: Str {
  no_submitter    | "it has no submitter line"
  bad_address     | "its submitter isn't one email address"
  two_submitters  | "it names two different submitters"
}

pub type Mistake =
  | no_wavelength
  | bad_wavelength(line_number: Int)
  | second_wavelength(line_number: Int)
  | bad_position(line_number: Int)

pub fn Mistake.message(self) -> Text {
  match self {
    :no_wavelength => "the file has no wavelength line"
    :bad_wavelength(line_number) => "line {line_number} isn't a wavelength from 0.01 to 100 Å"
    :second_wavelength(line_number) => "line {line_number} gives a second wavelength"
    :bad_position(line_number) => "line {line_number} isn't one 2θ between 0 and 180 degrees"
  }
}

type Entry = blank | submitter(Str) | wavelength(Str) | position(Str)

fn parse_entry(line: Str) -> Entry {
  (key, value) = line.cut(':')
  if value is some(rest) {
    // An address may have a # in it, so its comment has to follow a space or a tab.
    if key.trim().equals_no_case_ascii("submitter") {
      return :submitter(rest.cut_text(" #").0.cut_text("\t#").0.trim())
    }

    if key.trim().equals_no_case_ascii("wavelength") { return :wavelength(rest.cut('#').0.trim()) }
  }

  position = line.cut('#').0.trim()
  if position.is_empty() { :blank } else { :position(position) }
}

// A domain is the same in any case. Only its mail server knows whether the part before the @ is, so
// that's kept as it's written.
fn parse_address(text: Str) -> smtp.Address? {
  (mailbox, domain) = text.cut_last('@')
  smtp.Address.parse("{mailbox}@{(try domain).lower_ascii()}")
}

spec fn names_nobody_but(line: Str, submitter: smtp.Address?) -> Bool {
  :submitter(written) = parse_entry(line) else return true
  parse_address(written) is some(named)
    and submitter is some(known)
    and named.as_str() == known.as_str()
}

pub fn Sample.read(name: Str, contents: [u8]) -> Sample {
  // The file names this submitter, and nobody else.
  claim if succeeds {
    result.name == name and any line in result.text.lines() { parse_entry(line) is :submitter(_) }
  }

  claim if succeeds {
    every line in result.text.lines() { names_nobody_but(line, result.submitter) }
  }

  // Instruments write byte-order marks, and comments in old encodings.
  text: Text = contents.utf8_lossy().trim_prefix("\u{feff}")
  var submitter: smtp.Address? = none
  for at, line in text.lines() {
    invariant every done in 0..at { names_nobody_but(text.lines()[done], submitter) }

    :submitter(written) = parse_entry(line) else continue
    address = parse_address(written) else fail Unowned.bad_address
    if submitter is some(earlier) and earlier.as_str() != address.as_str() {
      fail Unowned.two_submitters
    }

    submitter = address
  }

  Sample { name, submitter: submitter else fail Unowned.no_submitter, text }
}

fn parse_wavelength(text: Str) -> Wavelength? { Wavelength.of(try text.to_float()) }
fn parse_position(text: Str) -> TwoTheta? { TwoTheta.of(try text.to_float()) }

pub fn Sample.pattern(self) -> Pattern {
  var wavelength: Wavelength? = none, positions = List<TwoTheta>()
  for index, line in @text.lines() {
    line_number = index + 1
    match parse_entry(line) {
      :blank | :submitter(_) => {}
      :wavelength(written) => {
        if wavelength is not none { fail Mistake.second_wavelength(line_number) }
        value = parse_wavelength(written) else fail Mistake.bad_wavelength(line_number)
        wavelength = value
      }
      :position(written) => {
        positions.push(parse_position(written) else fail Mistake.bad_position(line_number))
      }
    }
  }

  Pattern.new(wavelength else fail Mistake.no_wavelength, positions)
}
