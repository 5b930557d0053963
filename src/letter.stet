// Writes a report as an email.
import printf
import smtp
import unicode
import ./merit
import ./pattern { Line, Pattern }
import ./ranking { Candidate }
import ./refine
import ./report { Report }
import ./sample { Sample }
import ./search { Indexing, Settings }

// What came of searching one pattern.
pub type Outcome = indexed(Indexing) | not_indexed(reason: Text)

fn indented(text: Str) -> Text { text.lines().map(line => "  {line}\n").join("") }

fn angle_text(line: Line) -> Text { line.two_theta.to_fixed(3) }

fn cell_row(rank: Int, candidate: Candidate, unindexed: Int) -> List<Text> {
  cell = candidate.cell
  [a, b, c] = cell.edges()
  m20: Text = if candidate.standing is :merit(value) { value.to_fixed(1) } else { "-" }
  [
    "{rank}",
    cell.lattice.title,
    a.to_fixed(4),
    b.to_fixed(4),
    c.to_fixed(4),
    "90 90 {cell.gamma()}",
    cell.volume().to_fixed(2),
    m20,
    "{unindexed}",
  ]
}

// A wrong cell often indexes an impurity by chance, so each cell's own misses are listed too.
fn cells_text(indexing: Indexing, tolerance: F64) -> Text {
  var rows: List<List<Text>> = [
    ["#", "lattice", "a/Å", "b/Å", "c/Å", "angles/°", "V/Å³", "M20", "missed"],
  ]

  var misses = ""
  for at, candidate in indexing.cells {
    missed =
      indexing.pattern.lines.filter(line => { not refine.indexes(candidate.cell, line, tolerance) })

    rows.push(cell_row(at + 1, candidate, missed.size))
    if not missed.is_empty() {
      misses.add("Cell {at + 1} misses 2θ = {missed.map(angle_text).join(", ")}\n")
    }
  }

  alignments: [unicode.Align] = [
    :right,
    :left,
    :right,
    :right,
    :right,
    :left,
    :right,
    :right,
    :right,
  ]
  indented(unicode.format_table(rows, alignments)) + misses
}

fn unexplained_text(lines: [Line]) -> Text {
  if lines.is_empty() { return "Lines that no cell explains: none\n" }
  var rows: List<List<Text>> = [["2θ/°", "d/Å"]]
  for line in lines { rows.push([angle_text(line), line.d_spacing().to_fixed(4)]) }
  "Lines that no cell explains:\n{indented(unicode.format_table(rows, [:right, :right]))}"
}

fn pattern_text(pattern: Pattern) -> Text {
  count = pattern.lines.size
  var text = "{count.with_noun("line", "lines")} at λ = {pattern.wavelength} Å\n"
  if count < merit.lines_needed {
    text.add("No merit: M20 needs {merit.lines_needed} lines, and this sample has {count}.\n")
  }

  text
}

fn outcome_text(outcome: Outcome, tolerance: F64) -> Text {
  match outcome {
    :indexed(indexing) => {
      cells: Text = if indexing.cells.is_empty() {
        "No cell was found.\n"
      } else {
        cells_text(indexing, tolerance)
      }

      cells + unexplained_text(indexing.unexplained)
    }
    :not_indexed(reason) => "Not indexed: {reason}.\n"
  }
}

fn section(sample: Sample, tolerance: F64, analyze: fn(Sample, Pattern) -> Outcome) -> Text {
  heading = "Sample: {printf.replace_control_chars(sample.name)}\n"
  pattern = sample.pattern() catch mistake {
    return "{heading}{outcome_text(:not_indexed(mistake.message()), tolerance)}\n"
  }

  "{heading}{pattern_text(pattern)}{outcome_text(analyze(sample, pattern), tolerance)}\n"
}

fn footer(settings: Settings) -> Text {
  """
    Cells are ranked by de Wolff's M20, and one below 10 is doubtful. Without
    a merit, they're ranked by how unlikely their matches are to be luck.
    Monoclinic and triclinic cells aren't searched.
    Trials: the first {settings.low_lines} lines, with indices up to {settings.max_index}.
    Limits: edges up to {settings.criteria.max_edge} Å, lines within {settings.criteria.tolerance}° of 2θ.

    """
}

// `analyze` is asked in turn about each sample whose pattern can be read.
pub fn compose(
  report: Report,
  night: Str,
  sender: smtp.Address,
  settings: Settings,
  analyze: fn(Sample, Pattern) -> Outcome,
) -> smtp.Mail {
  claim result.to.size == 1 and result.to[0].address.as_str() == report.submitter.as_str()
  claim result.cc.is_empty() and result.bcc.is_empty()

  var text = ""
  for sample in report.samples {
    text.add(section(sample, settings.criteria.tolerance, analyze))
  }

  count = report.samples.size.with_noun("sample", "samples")
  smtp.Mail {
    sender: smtp.Mailbox { name: "Nightly indexing", address: sender },
    to: [smtp.Mailbox { name: "", address: report.submitter }],
    subject: "Indexing report {printf.replace_control_chars(night)}: {count}",
    text: text + footer(settings),
    // This keeps out-of-office replies from coming back (RFC 3834).
    headers: [smtp.Header { name: "Auto-Submitted", value: "auto-generated" }],
  }
}
