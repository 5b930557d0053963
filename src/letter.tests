import ./crystals { Crystal, copper, pattern_of }
import ./pattern { TwoTheta }
import ./ranking { Standing }
import ./refine { Criteria }

const settings = Settings {
  max_index: 3,
  low_lines: 7,
  cell_count: 5,
  criteria: Criteria { tolerance: 0.03, max_edge: 30.0 },
  weak: 2.0,
}

const quartz = Crystal.new(:hexagonal_p, 4913, 4913, 5405)

fn sample_named(name: Str, positions: [TwoTheta] = []) -> Sample {
  lines = positions.map(angle => "{angle}\n").join("")
  Sample.read(name, "submitter: ann@lab.example\nwavelength: {copper}\n{lines}")
}

fn section_text(sample: Sample, analyze: fn(Sample, Pattern) -> Outcome) -> Text {
  var draft = Draft.new()
  add_section(edit draft, sample, settings, analyze)
  draft.text + "\n"
}

fn quartz_section(positions: Size, standing: Standing) -> Text {
  section_text(sample_named("quartz", quartz.positions(positions, 0.0) + [30.0]), (_, pattern) => {
    cells: List<Candidate> = [Candidate { cell: quartz.cell(), standing }]
    :indexed(Indexing { pattern, cells, unexplained: [Line.new(copper, 30.0)] })
  })
}

test "a section has the cells, their merit and the unexplained lines" {
  expect quartz_section(19, :merit(56.78)) == """
    Sample: quartz
    20 lines at λ = 1.5406 Å
      #  lattice         a/Å     b/Å     c/Å  angles/°     V/Å³   M20  missed
      1  hexagonal P  4.9130  4.9130  5.4050  90 90 120  112.98  56.8       1
    Cell 1 misses 2θ = 30.000
    Lines that no cell explains:
        2θ/°     d/Å
      30.000  2.9762


    """
}

test "cells keep their order, and each has its own edges, merit and misses" {
  // These are the first cell's 001, the second's 110 and two strays.
  sample = sample_named("mix", [9.533, 23.0, 31.608, 33.0])
  box = Candidate {
    cell: Crystal.new(:orthorhombic_p, 4100, 4400, 9270).cell(),
    standing: :merit(41.0),
  }

  cube = Candidate { cell: Crystal.new(:cubic_i, 4000, 4000, 4000).cell(), standing: :merit(9.5) }
  text = section_text(sample, (_, pattern) => {
    :indexed(Indexing {
      pattern,
      cells: [box, cube],
      unexplained: [pattern.lines[1], pattern.lines[3]],
    })
  })

  expect text.lines()[3..] == [
    "  #  lattice            a/Å     b/Å     c/Å  angles/°    V/Å³   M20  missed",
    "  1  orthorhombic P  4.1000  4.4000  9.2700  90 90 90  167.23  41.0       3",
    "  2  cubic I         4.0000  4.0000  4.0000  90 90 90   64.00   9.5       3",
    "Cell 1 misses 2θ = 23.000, 31.608, 33.000",
    "Cell 2 misses 2θ = 9.533, 23.000, 33.000",
    "Lines that no cell explains:",
    "    2θ/°     d/Å",
    "  23.000  3.8637",
    "  33.000  2.7122",
    "",
  ]
}

type Count = Int where 1 <= it <= 100

test "every cell and unexplained line gets a row, however many there are" (
  cell_count: Count,
  stray_count: Count,
) {
  cells = List.filled_by(cell_count, i => {
    Candidate { cell: quartz.cell(), standing: :merit(F64(500 - i)) }
  })

  strays: List<TwoTheta> = List.filled_by(stray_count, i => 5.0 + F64(i) / 10.0)
  text = section_text(sample_named("s", strays), (_, pattern) => {
    :indexed(Indexing { pattern, cells, unexplained: pattern.lines })
  })

  rows = text.lines().filter(line => line.starts_with("  ")).map(line => line.words().list())
  expect rows[1..=cell_count].map(row => "{row[0]} {row[10]}")
    == List.filled_by(cell_count, i => "{i + 1} {500 - i}.0")
  expect rows[cell_count + 2..].map(row => "{row[0]}") == strays.map(angle => angle.to_fixed(3))
}

test "a mistake in a file is explained, with its line" {
  (body, reason) = each(
    ("20", "the file has no wavelength line"),
    ("wavelength: Cu", "line 2 isn't a wavelength from 0.01 to 100 Å"),
    ("wavelength: 1\nwavelength: 2", "line 3 gives a second wavelength"),
    (
      "wavelength: 1.5406\n28.442\n47.303 550\n56.122",
      "line 3 needs one intensity, of zero or more",
    ),
    (
      "wavelength: 1.5406\n28.442 1000\n47.303 -5\n56.122 300 0.08",
      "line 4 needs one intensity, of zero or more",
    ),
  )

  sample = Sample.read("s", "submitter: ann@lab.example\n{body}")
  note = "No merit: M20 needs 20 lines, from a file with no mistakes."
  expect section_text(sample, (_, _) => panic("there's no pattern to search"))
    == "Sample: s\n{note}\nNot indexed: {reason}.\n\n"
}

test "a sample with nineteen lines is told that it has no merit" {
  text = quartz_section(18, :no_merit(40.0))
  expect text.contains("\nNo merit: M20 needs 20 lines, and this sample has 19.\n")
  expect text.contains("112.98    -       1\n")
}

test "a sample with no lines is told so" {
  empty = Indexing { pattern: pattern_of([]), cells: [], unexplained: [] }
  expect section_text(sample_named("s"), (_, _) => :indexed(empty)) == """
    Sample: s
    0 lines at λ = 1.5406 Å
    No merit: M20 needs 20 lines, and this sample has 0.
    No cell was found.
    Lines that no cell explains: none


    """
}

test "a short sample is told that it has no merit, even if its search was stopped" {
  expect section_text(sample_named("s", [20.0]), (_, _) => :not_indexed("it was stopped")) == """
    Sample: s
    1 line at λ = 1.5406 Å
    No merit: M20 needs 20 lines, and this sample has 1.
    Not indexed: it was stopped.


    """
}

test "a short sample is told that it has no merit, even if its file has a mistake" {
  sample = Sample.read("s", "submitter: ann@lab.example\n28.442\n47.303\n56.122")
  text = section_text(sample, (_, _) => panic("there's no pattern to search"))
  expect text.contains("\nNo merit: M20 needs 20 lines")
}

test "a letter lists each sample once, and a name can't add another" {
  reports = report.by_submitter([sample_named("a"), sample_named("b\nSample: c")])
  sender = smtp.Address.parse("xrd@lab.example") else panic("it's valid")
  mail = compose(reports[0], "2027-03-01", sender, settings, (_, _) => :not_indexed("it's empty"))
  expect mail.subject == "Indexing report 2027-03-01: 2 samples"
  expect mail.text.lines().filter(line => line.starts_with("Sample: "))
    == ["Sample: a", "Sample: b\u{fffd}Sample: c"]
  expect mail.text.count("Not indexed: it's empty.\n") == 2
}

test "a monoclinic cell shows its β, even if that's a right angle" {
  (beta, angles) = each((9923, "90 99.23 90"), (9000, "90 90.00 90"), (10_560, "90 105.60 90"))
  cell = Crystal.new(:monoclinic_p, 5151, 5212, 5317, beta).cell()
  expect cell_row(1, Candidate { cell, standing: :merit(20.0) }, 0)[1..6]
    == ["monoclinic P", "5.1510", "5.2120", "5.3170", angles]
}

test "a stopped monoclinic search adds one line to the end of the section" {
  sample = sample_named("quartz", quartz.positions(20, 0.0) + [30.0])
  cells = each(List<Candidate>(), [Candidate { cell: quartz.cell(), standing: :merit(56.78) }])
  indexing = Indexing.new(sample.pattern(), cells, 0.03)
  expect section_text(sample, (_, _) => :monoclinic_stopped(indexing)).trim_end()
    == section_text(sample, (_, _) => :indexed(indexing)).trim_end()
      + "\nThe monoclinic search was stopped."
}

const ranking_note = "Weak peaks in the first 20 lines still affect the ranking. Delete any noise."
const faint = "submitter: ann@lab.example\nwavelength: 1.5406\n30 1\n20 100\n10 0\n30 1.5"

test "weak peaks are listed by angle, just before the cells or the note that there are none" {
  sample = Sample.read("s", faint)
  cells = each(List<Candidate>(), [Candidate { cell: quartz.cell(), standing: :no_merit(1.0) }])
  indexing = Indexing.new(sample.pattern(), cells, 0.03)
  outcome: Outcome = each(:indexed(indexing), :monoclinic_stopped(indexing))
  lines = section_text(sample, (_, _) => outcome).lines()
  expect lines[1..5] == [
    "3 lines at λ = 1.5406 Å",
    "No merit: M20 needs 20 lines, and this sample has 3.",
    "Set aside as weak: 2θ = 10.000, 30.000",
    ranking_note,
  ]

  expect lines[5].starts_with(if cells.is_empty() { "No cell was found." } else { "  #  lattice" })
}

test "a sample that isn't indexed has no list of weak peaks" {
  text = section_text(Sample.read("s", faint), (_, _) => :not_indexed("it was stopped"))
  expect text.lines()[3..] == ["Not indexed: it was stopped.", ""]
}

fn section_with_weak(strong: [TwoTheta], weak: [TwoTheta]) -> Text {
  peaks = strong.map(angle => "{angle} 100\n") + weak.map(angle => "{angle} 0.5\n")
  sample = Sample.read("s", "submitter: ann@lab.example\nwavelength: {copper}\n{peaks.join("")}")
  section_text(sample, (_, pattern) => :indexed(Indexing.new(pattern, [], 0.03)))
}

test "quartz with a weak peak at 23° is told that it still affects the ranking" {
  expect section_with_weak(quartz.positions(24, 0.0), [23.0]).lines()[2..4]
    == ["Set aside as weak: 2θ = 23.000", ranking_note]
}

type Places = List<Count> where it.size <= 4

test "the note on ranking follows the weak peaks just if one is among the lowest twenty lines" (
  line_count: Count,
  drawn: Places,
) {
  // The nth line is at n degrees, and the last is never weak.
  places = each(drawn, [20], [21]).filter(place => place < line_count)
  weak = places.map(place => TwoTheta(F64(place)))
  all = List.filled_by(line_count, i => TwoTheta(F64(i + 1)))
  text = section_with_weak(all.filter(angle => not weak.has(angle)), weak)

  lines = text.lines()
  if places.any(place => place <= 20) {
    expect lines.find(ranking_note) is some(at) and lines[at - 1].starts_with("Set aside as weak")
  } else {
    expect not lines.has(ranking_note)
  }
}
