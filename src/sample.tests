fn submitter_of(text: Str) -> Text { Sample.read("s", text).submitter.as_str() }

fn positions_in(body: Str) -> List<TwoTheta> {
  Sample.read("s", "submitter: ann@lab.example\n{body}").pattern().lines.map(line => line.two_theta)
}

test "a file gives its submitter, wavelength and lines" {
  sample = Sample.read(
    "si",
    "\u{feff}Submitter: ann@lab.example # me\r\n\r\nwavelength: 1.54 # Cu\r\n47.3\r\n 28.4 # big",
  )

  expect sample.submitter.as_str() == "ann@lab.example"
  expect sample.pattern().wavelength == 1.54
  expect sample.pattern().lines.map(line => line.two_theta) == [28.4, 47.3]
}

test "a tab can come before a submitter's comment" {
  expect submitter_of("submitter: ann@lab.example\t# me") == "ann@lab.example"
}

test "a comment in Latin-1 is harmless" {
  sample = Sample.read("s", concat(["submitter: a@b.example\nwavelength: 1 # ", [0xc5], "\n20"]))
  expect sample.pattern().lines.size == 1
}

test "only an address's domain is the same in any case" {
  expect submitter_of("submitter: Ann@LAB.example") == "Ann@lab.example"
  expect submitter_of("submitter: a@b.example\nsubmitter: a@B.example") == "a@b.example"
  expect submitter_of("submitter: a#1@b.example") == "a#1@b.example"
}

test "a file without exactly one submitter belongs to nobody" {
  expect submitter_of(each("", "20.5", "# submitter: a@b.example")) fails Unowned.no_submitter
  expect submitter_of(
    "submitter: {each("", "ann", "a@b.example, c@b.example", "<a@b.example>")}"
  ) fails Unowned.bad_address
  expect submitter_of("submitter: a@b.example\nsubmitter: c@b.example") fails Unowned.two_submitters
}

test "a wavelength is given once, and is in range" {
  expect positions_in("20") fails Mistake.no_wavelength
  expect positions_in("wavelength: 1\nwavelength: 2") fails Mistake.second_wavelength(3)
  expect positions_in(
    "wavelength: {each("", "0", "-1", "101", "nan", "Cu")}"
  ) fails Mistake.bad_wavelength(2)
}

test "a position is one number between 0 and 180" {
  bad = each("0", "180", "-5", "nan", "inf", "1e999", "20,5", "200 100", "unit: d", "20\r30")
  expect positions_in("wavelength: 1\n10\n{bad}") fails Mistake.bad_position(4)
}

fn intensities_in(peaks: Str) -> List<F64> {
  sample = Sample.read("s", "submitter: ann@lab.example\nwavelength: 1\n{peaks}")
  sample.pattern().lines.map(line => F64(line.intensity))
}

test "an intensity follows its position, and a repeated position takes its highest" {
  expect intensities_in("30\t0\n10  2.5# big\n20 \t 1e308 \r\n") == [2.5, 1e308, 0.0]
  expect intensities_in("10 1\n10.0 3\n20 5\n10 2\n20 0") == [3.0, 5.0]
  expect intensities_in("10 # 5\n20\t\n30#7") == [0.0, 0.0, 0.0]
}

test "an intensity is one finite number, zero or more" {
  bad = each("", "# 5", "-5", "-0.001", "nan", "inf", "1e999", "1,5", "strong", "300 0.08", "\r5")
  expect intensities_in("10 1\n20 {bad}\n30") fails Mistake.bad_intensity(4)
}

test "whatever follows one peak's position, the peaks before it need intensities too" {
  expect intensities_in("10\n20.5 {each("100", "-5", "strong")}") fails Mistake.bad_intensity(3)
  expect intensities_in("10 strong") fails Mistake.bad_intensity(3)
}

test "the first mistake is the one that's reported" {
  expect intensities_in("10\noops\n20 5") fails Mistake.bad_intensity(3)
  expect intensities_in("oops\n10\n20 5") fails Mistake.bad_position(3)
}

table Who | written: Str       | address: Str {
  ann     | "ann@lab.example"  | "ann@lab.example"
  loud    | "ann@LAB.example"  | "ann@lab.example"
  capital | "Ann@lab.example"  | "Ann@lab.example"
  bo      | "bo#2@lab.example" | "bo#2@lab.example"
}

// A peak is in thousandths of a degree. A comment may name anyone, and that mustn't count.
type Angle = Int where 1 <= it <= 179_999
type Row = submitter(Who) | peak(Angle) | comment(Who) | blank

table Gap       | text: Str {
  space         | " "
  tab           | "\t"
  space_and_tab | " \t"
  tab_and_space | "\t "
}

test "a file reads as it was written, whatever its order, comments, spacing and line endings" (
  rows: List<(Row, Gap, Who?)>,
  ends_in_crlf: Bool,
) {
  var text = "wavelength: 1.54", people = Set<Text>(), peaks = Set<Int>()
  for (row, gap, remark) in rows {
    text.add(if ends_in_crlf { "\r\n" } else { "\n" })
    match row {
      :submitter(who) => {
        text.add("submitter:{gap.text}{who.written}")
        people.add(who.address)
      }
      :peak(peak) => {
        text.add("{peak / 1000}.{(peak % 1000).zero_pad(3)}")
        peaks.add(peak)
      }
      :comment(who) => text.add("#submitter: {who.written}")
      :blank => {}
    }

    if remark is some(who) { text.add("{gap.text}# submitter: {who.written}") }
  }

  match people.keys() {
    [] => expect submitter_of(text) fails Unowned.no_submitter
    [only] => {
      expect submitter_of(text) == only
      expect Sample.read("s", text).pattern().lines.map(line => F64(line.two_theta))
        == peaks.keys().sorted().map(peak => F64(peak) / 1000.0)
    }
    else => expect submitter_of(text) fails Unowned.two_submitters
  }
}

// With so few positions, they're often repeated.
type Degrees = Int where 1 <= it <= 5

test "each position gets its highest intensity, unless a peak lacks one that another has" (
  rows: List<(Degrees, Gap, u8?)>,
) {
  var text = "", highest = Map<Int, Int>()
  for (angle, gap, intensity) in rows {
    text.add("{angle}{gap.text}{intensity.map(value => "{value}") else ""}{gap.text}# 7\n")
    edit most = highest.get_or_insert(angle, 0)
    most = max(most, Int(intensity else 0))
  }

  if rows.any(row => row.2 is not none) and rows.find_where(row => row.2 is none) is some(at) {
    expect intensities_in(text) fails Mistake.bad_intensity(at + 3)
  } else {
    expect intensities_in(text) == highest.keys().sorted().map(angle => F64(highest[angle]))
  }
}

// Returns what the submitter is told is wrong with the file, if anything.
fn mistake_in(body: Str) -> Text? {
  _ = Sample.read("s", "submitter: ann@lab.example\n{body}").pattern() catch Mistake(mistake) {
    return mistake.message()
  }

  none
}

fn d_too_small(line_number: Int) -> Text {
  "line {line_number} gives d below 0.2 Å, so check it and the wavelength"
}

test "a mistyped 170 among an electron pattern's peaks is a mistake" {
  quartz = "0.338 0.430 0.585 0.630 0.643 0.676 0.726 0.791 0.798 0.860 0.867 0.894"
  expect mistake_in("wavelength: 0.0251\n{quartz.replace(" ", "\n")}\n170\n") == d_too_small(15)
}

// In ten-thousandths of an ångström. Beyond 0.4 Å, no angle gives a d below 0.2 Å.
type ShortWavelength = Int where 100 <= it <= 4500
type SomePeaks = List<(Angle, u8)> where it.size <= 20

test "the file's first peak that Bragg's law puts below 0.2 Å is named, whatever its intensity" (
  wavelength: ShortWavelength,
  peaks: SomePeaks,
) {
  rows = peaks.map(((angle, intensity)) => "{angle}e-3 {intensity}\n").join("")
  last_sine = min(F64(wavelength) / 4000.0, 1.0)
  last_angle = 2000.0 * last_sine.asin().to_degrees()
  first = peaks.find_where(peak => F64(peak.0) > last_angle)
  expect mistake_in("{rows}wavelength: {wavelength}e-4") == first.map(at => d_too_small(at + 2))
}

test "a d of exactly 0.2 Å is within the limit" {
  expect mistake_in("wavelength: 0.2\n60") is none
  expect mistake_in("wavelength: 0.2\n60\n60.000001") == d_too_small(4)
  expect mistake_in("1.580 100\n34.1 100\n34.12 0.5\n34.11 100\n50 100\nwavelength: 0.1173")
    == d_too_small(4)
}

const too_many_peaks = "the file has more than 500 peaks, and may be a raw scan"

// Returns `count` peaks, a tenth of a degree apart.
fn scan(count: Size, intensity: u8) -> Text {
  List.filled_by(count, i => "{i + 1}e-1 {intensity}\n").join("")
}

type PeakCount = Int where 0 <= it <= 1500

test "a file may have 500 different positions, weak or not, however many are repeated" (
  drawn: PeakCount,
  repeats: PeakCount,
  intensities: [u8; 2],
) {
  count = each(drawn, 500, 501)
  peaks = scan(count, intensities[0]) + scan(min(repeats, count), intensities[1])
  expected: Text? = if count > 500 { too_many_peaks } else { none }
  expect mistake_in("wavelength: 1.5406\n{peaks}") == expected
}

test "any other mistake comes before too many peaks, and that before too small a d" {
  expect mistake_in("wavelength: 0.1\n170 1\n{scan(499, 1)}") == d_too_small(3)
  expect mistake_in("wavelength: 0.1\n170 1\n{scan(500, 1)}") == too_many_peaks

  peaks = "170 1\n{scan(each(499, 500), 1)}"
  expect positions_in(peaks) fails Mistake.no_wavelength
  expect positions_in("{peaks}wavelength: 0.001") fails Mistake.bad_wavelength(_)
  expect positions_in("wavelength: 0.1\n{peaks}wavelength: 1") fails Mistake.second_wavelength(_)
  expect positions_in("wavelength: 0.1\n{peaks}oops") fails Mistake.bad_position(_)
  expect positions_in("wavelength: 0.1\n{peaks}5") fails Mistake.bad_intensity(_)
}
