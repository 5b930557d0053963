// What a report says of a sample, and how the options change that.
import server/scenarios { CommandResult, run_command, write_file }
import ../crystals { Crystal }
import ../main {
  mail_to, run_night, run_print, sample_file, samples_in, with_intensities, with_queue,
}

// Returns the report of a cube with an 8 Å edge, and a stray line 0.1° above its third.
fn report_with(options: Str) -> Text {
  write_file("q/cube", sample_file("ann", 20) + "19.301\n")
  expect run_night(options).exit_code == 0
  (mail_to("ann").last() else panic("it was sent")).body
}

test "--tolerance decides which lines are explained" with scenarios {
  with_queue([("q/.keep", "")], () => {
    strict = report_with("--cells 1 --tolerance 0.09")
    expect strict.contains("Cell 1 misses 2θ = 19.301") and strict.contains("  19.301  4.5950")
    expect strict.contains("lines within 0.09° of 2θ")

    loose = report_with("--cells 1 --tolerance 0.11")
    expect not loose.contains("19.301") and loose.contains("Lines that no cell explains: none")
  })
}

test "--max-edge and --cells limit the cells that are listed" with scenarios {
  with_queue([("q/.keep", "")], () => {
    expect report_with("--cells 1 --max-edge 8.1").contains("  1  cubic P  8.0000")
    expect not report_with("--cells 1 --max-edge 7.9").contains("8.0000")
    for count in [1, 2, 3] {
      expect report_with("--cells {count}").count("  90 90 ") == count
    }
  })
}

// Returns the angles on the line that starts with `label`.
fn angles_after(report: Str, label: Str) -> List<Text> {
  rest = report.lines().filter_map(line => line.strip_prefix(label)).first() else return []
  rest.split_text(", ").map(angle => "{angle}")
}

test "the email's cells go best first, and its unexplained lines are those that they all miss"
    with scenarios {
  strays = "12.5\n19.301\n26.0\n29.4\n57.0\n"
  with_queue([("q/cube", sample_file("ann", 22) + strays)], () => {
    expect run_night("--cells 3 --max-edge 12").exit_code == 0
    report = mail_to("ann")[0].body

    rows = report.lines().filter(line => line.contains("  90 90 ")).map(line => line.words().list())
    merits = rows.map(row => row[10].to_float() else panic("it's a merit"))
    expect merits.size == 3 and merits[0] >= merits[1] >= merits[2] and merits[0] > merits[2]

    misses = [1, 2, 3].map(rank => angles_after(report, "Cell {rank} misses 2θ = "))
    missed_by_all = misses[0].filter(angle => misses.all(theirs => theirs.has(angle)))
    expect 0 < missed_by_all.size < misses[0].size

    table_text = report.cut_text("d/Å").1 else panic("some lines are unexplained")
    unexplained = table_text.lines().filter(line => line.starts_with("  "))
    expect unexplained.map(line => "{line.words().list()[0]}") == missed_by_all
  })
}

test "a monoclinic sample is mailed its cell, above the best of the other systems'" with scenarios {
  positions = Crystal.new(:monoclinic_p, 6130, 7410, 9270).positions(20, 0.005)
  with_queue(
    [
      (
        "q/s",
        "submitter: ann@lab.example\nwavelength: 1.5406\n{positions.map(angle => "{angle}").join("\n")}",
      ),
    ],
    () => {
      expect run_night("--low-lines 5 --cells 1").exit_code == 0
      lines = mail_to("ann")[0].body.lines()
      expect lines[3].starts_with("  1  monoclinic P") and lines[3].contains("90 104.3")
      expect lines[4].starts_with("  2  orthorhombic") and lines[5].starts_with("Cell 2 misses")
      expect lines[6..8] == ["Lines that no cell explains: none", ""]
    },
  )
}

test "--weak decides which peaks are set aside, in a night's run and in print" with scenarios {
  (option, weak) = each(
    ("", "5.000 6.000"),
    ("--weak 0", ""),
    ("--weak 1.9", "5.000"),
    ("--weak 100", "5.000 6.000 7.000"),
  )

  file = with_intensities(sample_file("ann", 6), [1000]) + "7 20\n6 19\n5 0\n"
  options = "--cells 1 --max-edge 12 {option}"
  with_queue([("q/cube", file)], () => {
    printed = run_print("q/cube", options)
    expect run_night(options).exit_code == 0
    report = mail_to("ann")[0].body
    expect printed == CommandResult { stdout: report.replace("\r\n", "\n") }
    expect angles_after(report, "Set aside as weak: 2θ = ").join(" ") == weak

    // This is the cell that the six strong peaks give alone.
    expect report.contains("  1  cubic P  7.9996") == weak.contains("7.000")
  })
}

// None of these is below 2% of another.
type Strong = Int where 20 <= it <= 1000
type Strengths = List<Strong> where 1 <= it.size <= 5
type LineCount = Int where 0 <= it <= 22

test "if no peak is weak, the report is the same as without the intensities" (
  line_count: LineCount,
  intensities: Strengths,
) with scenarios {
  plain = sample_file("ann", line_count).trim_end() + "\n19.301\n19.301"
  with_queue([("plain/s", plain), ("other/s", with_intensities(plain, intensities))], () => {
    options = "--max-index 1 --low-lines 4 --max-edge 9"
    expected = run_command("--print plain/s {options}")
    expect expected.exit_code == 0 and not expected.stdout.contains("Not indexed")
    expect run_command("--print other/s {options}") == expected
  })
}

test "a sample that's beyond a limit is listed once, with the reason" with scenarios {
  header = "submitter: ann@lab.example\nwavelength: 0.1173\n"
  scan = List.filled_by(501, i => "{100 + i}e-1 {if i % 100 == 50 { 1000 } else { 5 }}\n").join("")
  with_queue(
    [("q/far", "{header}1.58\n170"), ("q/fine", header), ("q/scan", header + scan)],
    () => {
      expect run_night().exit_code == 0
      expect mail_to("ann").map(samples_in) == [["far", "fine", "scan"]]
      lines = mail_to("ann")[0].body.lines()
      expect lines[..4] == [
        "Sample: far",
        "No merit: M20 needs 20 lines, from a file with no mistakes.",
        "Not indexed: line 4 gives d below 0.2 Å, so check it and the wavelength.",
        "",
      ]

      expect lines[10..14] == [
        "Sample: scan",
        "No merit: M20 needs 20 lines, from a file with no mistakes.",
        "Not indexed: the file has more than 500 peaks, and may be a raw scan.",
        "",
      ]
    },
  )
}
