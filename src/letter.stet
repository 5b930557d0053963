// Writes a report as an email.
import printf
import smtp
import unicode
import ./analysis { Outcome }
import ./draft { Draft, are_details, is_landmark, outline }
import ./indexing { Indexing, Settings }
import ./merit { lines_needed }
import ./monoclinic { required_lead }
import ./pattern { Line, Pattern, Percent }
import ./ranking { Candidate }
import ./refine
import ./report { Report }
import ./sample { Sample }

// These two are for the claims, which can only use a call that may not return if it's optional.
fn shown_name(sample: Sample) -> Text? { printf.replace_control_chars(sample.name) }

fn line_count(sample: Sample) -> Int? {
  (sample.pattern() catch _ { return none }).lines.size
}

spec fn merit_note(count: Int) -> [[u8]] {
  if count >= 20 { return [] }
  ["No merit: M20 needs 20 lines, and this sample has " + signed_decimal(count) + "."]
}

spec fn sample_outline(sample: Sample) -> [[u8]] {
  heading = "Sample: " + (shown_name(sample) else "").bytes
  count = line_count(sample)
    else return [heading, "No merit: M20 needs 20 lines, from a file with no mistakes."]
  [heading] + merit_note(count)
}

// Each sample's name, followed by the note that it has no merit unless twenty lines can be read.
pub spec fn expected_outline(samples: [Sample]) -> [[u8]] {
  opaque
  samples.flat_map(sample => sample_outline(sample))
}

proof fn one_more_sample(samples: [Sample], at: Int) {
  require 0 <= at < samples.size

  claim expected_outline(samples[..at + 1])
    == expected_outline(samples[..at]) + sample_outline(samples[at])
}

fn one_line(text: Str) -> Text { printf.replace_control_chars(text) }

fn indented(text: Str) -> List<Text> {
  claim are_details(result)

  text.lines().map(line => "  {line}")
}

fn angle_text(line: Line) -> Text { line.two_theta.to_fixed(3) }

fn cell_row(rank: Int, candidate: Candidate, unindexed: Int) -> List<Text> {
  cell = candidate.cell
  [a, b, c] = cell.edges()
  m20: Text = if candidate.standing is :merit(value) { value.to_fixed(1) } else { "-" }
  beta: Text = if cell.lattice.system is :monoclinic { cell.beta().to_fixed(2) } else { "90" }
  [
    "{rank}",
    cell.lattice.title,
    a.to_fixed(4),
    b.to_fixed(4),
    c.to_fixed(4),
    "90 {beta} {cell.gamma()}",
    cell.volume().to_fixed(2),
    m20,
    "{unindexed}",
  ]
}

// A wrong cell often indexes an impurity by chance, so each cell's own misses are listed too.
fn cell_lines(indexing: Indexing, tolerance: F64) -> List<Text> {
  claim are_details(result)

  if indexing.cells.is_empty() { return ["No cell was found."] }
  var rows: List<List<Text>> = [
    ["#", "lattice", "a/Å", "b/Å", "c/Å", "angles/°", "V/Å³", "M20", "missed"],
  ]

  var misses = List<Text>()
  for at, candidate in indexing.cells {
    missed =
      indexing.pattern.lines.filter(line => { not refine.indexes(candidate.cell, line, tolerance) })

    rows.push(cell_row(at + 1, candidate, missed.size))
    if not missed.is_empty() {
      misses.push("Cell {at + 1} misses 2θ = {one_line(missed.map(angle_text).join(", "))}")
    }
  }

  alignments: [unicode.Align] = [
    :right,
    :left,
    :right,
    :right,
    :right,
    :left,
    :right,
    :right,
    :right,
  ]
  indented(unicode.format_table(rows, alignments)) + misses
}

fn unexplained_lines(lines: [Line]) -> List<Text> {
  claim are_details(result)

  if lines.is_empty() { return ["Lines that no cell explains: none"] }
  var rows: List<List<Text>> = [["2θ/°", "d/Å"]]
  for line in lines { rows.push([angle_text(line), line.d_spacing().to_fixed(4)]) }
  title: List<Text> = ["Lines that no cell explains:"]
  title + indented(unicode.format_table(rows, [:right, :right]))
}

fn weak_note(pattern: Pattern, percent: Percent) -> List<Text> {
  claim are_details(result)

  weak = pattern.weak_lines(percent)
  lowest = weak.first() else return []
  listed = "Set aside as weak: 2θ = {one_line(weak.map(angle_text).join(", "))}"
  if not pattern.lines.first_items(lines_needed).has(lowest) { return [listed] }
  note = "Weak peaks in the first {lines_needed} lines still affect the ranking. Delete any noise."
  [listed, note]
}

fn indexing_lines(indexing: Indexing, settings: Settings) -> List<Text> {
  claim are_details(result)

  weak_note(indexing.pattern, settings.weak)
    + cell_lines(indexing, settings.criteria.tolerance)
    + unexplained_lines(indexing.unexplained)
}

fn outcome_lines(outcome: Outcome, settings: Settings) -> List<Text> {
  claim are_details(result)

  match outcome {
    :indexed(indexing) => indexing_lines(indexing, settings)
    :monoclinic_stopped(indexing) => {
      note: List<Text> = ["The monoclinic search was stopped."]
      indexing_lines(indexing, settings) + note
    }
    :not_indexed(reason) => ["Not indexed: {one_line(reason)}."]
  }
}

fn add_pattern(edit draft: Draft, pattern: Pattern) {
  claim outline(draft.text) == outline(old draft.text) + merit_note(pattern.lines.size)

  count = pattern.lines.size
  draft.add_details(["{count.with_noun("line", "lines")} at λ = {pattern.wavelength} Å"])
  if count < lines_needed {
    note = "No merit: M20 needs {lines_needed} lines, and this sample has {count}."
    prove signed_decimal(20) == "20"
    prove merit_note(count) == [note.bytes]
    prove is_landmark(note)
    draft.add_line(note)
  }
}

fn add_section(
  edit draft: Draft,
  sample: Sample,
  settings: Settings,
  analyze: fn(Sample, Pattern) -> Outcome,
) {
  claim outline(draft.text) == outline(old draft.text) + sample_outline(sample)

  draft.add_line("Sample: {one_line(sample.name)}")
  pattern = sample.pattern() catch mistake {
    note = "No merit: M20 needs {lines_needed} lines, from a file with no mistakes."
    prove signed_decimal(20) == "20"
    prove note == "No merit: M20 needs 20 lines, from a file with no mistakes."
    draft.add_line(note)
    draft.add_details(outcome_lines(:not_indexed(mistake.message()), settings))
    return
  }

  add_pattern(edit draft, pattern)
  draft.add_details(outcome_lines(analyze(sample, pattern), settings))
}

fn footer(settings: Settings) -> List<Text> {
  claim are_details(result)

  (max_edge, tolerance) = (settings.criteria.max_edge, settings.criteria.tolerance)
  [
    "Cells are ranked by de Wolff's M20, and one below 10 is doubtful. Without",
    "a merit, they're ranked by how unlikely their matches are to be luck.",
    "A monoclinic cell needs {lines_needed} lines, "
      + "and {required_lead} times any other system's M20.",
    "Triclinic cells aren't searched.",
    "Trials: the first {settings.low_lines} lines, with indices up to {settings.max_index}.",
    "Limits: edges up to {max_edge} Å, lines within {tolerance}° of 2θ.",
  ]
}

// `analyze` is asked in turn about each sample whose pattern can be read.
pub fn body(
  samples: [Sample],
  settings: Settings,
  analyze: fn(Sample, Pattern) -> Outcome,
) -> Text {
  claim outline(result) == expected_outline(samples)

  var draft = Draft.new()
  for at, sample in samples {
    invariant outline(draft.text) == expected_outline(samples[..at])

    add_section(edit draft, sample, settings, analyze)
    draft.add_line("")
    proof one_more_sample(samples, at)
  }

  draft.add_details(footer(settings))
  draft.text
}

pub fn compose(
  report: Report,
  night: Str,
  sender: smtp.Address,
  settings: Settings,
  analyze: fn(Sample, Pattern) -> Outcome,
) -> smtp.Mail {
  claim result.to.size == 1 and result.to[0].address.as_str() == report.submitter.as_str()
  claim result.cc.is_empty() and result.bcc.is_empty()

  // The text names each sample once, and says which have no merit.
  claim outline(result.text) == expected_outline(report.samples)

  count = report.samples.size.with_noun("sample", "samples")
  smtp.Mail {
    sender: smtp.Mailbox { name: "Nightly indexing", address: sender },
    to: [smtp.Mailbox { name: "", address: report.submitter }],
    subject: "Indexing report {one_line(night)}: {count}",
    text: body(report.samples, settings, analyze),
    // This keeps out-of-office replies from coming back (RFC 3834).
    headers: [smtp.Header { name: "Auto-Submitted", value: "auto-generated" }],
  }
}
