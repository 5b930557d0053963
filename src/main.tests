// Runs the real main on a simulated machine, beside a fake relay. This file tests the command line,
// and has the helpers for end_to_end/, where each other subject has a file.
import tasks
import server/scenarios {
  CommandResult, OutgoingCall, PeerResponse, mail_relay_address, main_host, read_file, run_command,
  set_peer, write_file,
}
import ./crystals { Crystal }

pub fn sample_file(submitter: Str, line_count: Size) -> Text {
  positions = Crystal.new(:cubic_p, 8000, 8000, 8000).positions(line_count, 0.005)
  lines = positions.map(angle => angle.to_fixed(3)).join("\n")
  "submitter: {submitter}@lab.example\nwavelength: 1.5406\n{lines}\n"
}

pub fn with_queue(files: [(Str, [u8])], scene: fn()) {
  scenarios.run(main, autostart: false, files: files, scene)
}

pub fn relay_address() -> Text { mail_relay_address("smtp") }

// Sets how the relay responds from now on.
pub fn set_relay(response: PeerResponse) {
  // Asking for the fake relay's address is what creates it, and a test may not have had a run yet.
  _ = relay_address()
  set_peer("smtp", response)
}

const small_search = "--max-index 1 --low-lines 3"

pub fn run_night(options: Str = "") -> CommandResult {
  run_command("q --relay {relay_address()} --from xrd@lab.example {small_search} {options}")
}

// Prints the file's report, from the same search as `run_night`'s.
pub fn run_print(path: Str, options: Str) -> CommandResult {
  run_command("--print {path} {small_search} {options}")
}

pub fn samples_in(mail: OutgoingCall) -> List<Text> {
  mail.body.lines().filter_map(line => line.strip_prefix("Sample: ")).map(name => "{name}")
}

pub fn mail_to(name: Str) -> List<OutgoingCall> {
  scenarios.Checkpoint {}.outgoing_calls("MAIL {name}@lab.example")
}

// Returns the report of a cube with an 8 Å edge, and a stray line 0.1° above its third.
fn report_with(options: Str) -> Text {
  write_file("q/cube", sample_file("ann", 20) + "19.301\n")
  expect run_night(options).exit_code == 0
  (mail_to("ann").last() else panic("it was sent")).body
}

test "--tolerance decides which lines are explained" with scenarios {
  with_queue([("q/.keep", "")], () => {
    strict = report_with("--cells 1 --tolerance 0.09")
    expect strict.contains("Cell 1 misses 2θ = 19.301") and strict.contains("  19.301  4.5950")
    expect strict.contains("lines within 0.09° of 2θ")

    loose = report_with("--cells 1 --tolerance 0.11")
    expect not loose.contains("19.301") and loose.contains("Lines that no cell explains: none")
  })
}

test "--max-edge and --cells limit the cells that are listed" with scenarios {
  with_queue([("q/.keep", "")], () => {
    expect report_with("--cells 1 --max-edge 8.1").contains("  1  cubic P  8.0000")
    expect not report_with("--cells 1 --max-edge 7.9").contains("8.0000")
    for count in [1, 2, 3] {
      expect report_with("--cells {count}").count("  90 90 ") == count
    }
  })
}

// Returns the angles on the line that starts with `label`.
fn angles_after(report: Str, label: Str) -> List<Text> {
  rest = report.lines().filter_map(line => line.strip_prefix(label)).first() else return []
  rest.split_text(", ").map(angle => "{angle}")
}

test "the email's cells go best first, and its unexplained lines are those that they all miss"
    with scenarios {
  strays = "12.5\n19.301\n26.0\n29.4\n57.0\n"
  with_queue([("q/cube", sample_file("ann", 22) + strays)], () => {
    expect run_night("--cells 3 --max-edge 12").exit_code == 0
    report = mail_to("ann")[0].body

    rows = report.lines().filter(line => line.contains("  90 90 ")).map(line => line.words().list())
    merits = rows.map(row => row[10].to_float() else panic("it's a merit"))
    expect merits.size == 3 and merits[0] >= merits[1] >= merits[2] and merits[0] > merits[2]

    misses = [1, 2, 3].map(rank => angles_after(report, "Cell {rank} misses 2θ = "))
    missed_by_all = misses[0].filter(angle => misses.all(theirs => theirs.has(angle)))
    expect 0 < missed_by_all.size < misses[0].size

    table_text = report.cut_text("d/Å").1 else panic("some lines are unexplained")
    unexplained = table_text.lines().filter(line => line.starts_with("  "))
    expect unexplained.map(line => "{line.words().list()[0]}") == missed_by_all
  })
}

test "wrong options and a missing queue end the run with 2" with scenarios {
  with_queue([], () => {
    expect run_night()
      == CommandResult { exit_code: 2, stderr: "nightly-index: \"q\": no such file or folder\n" }

    for option in [
      "--tolerance 0", "--max-edge nan", "--cells 0", "--time-limit 0s", "--weak 101",
      "--weak -0.1", "--weak nan",
    ] {
      result = run_night(option)
      expect result.exit_code == 2 and result.stderr.contains(option.cut(' ').0)
    }

    expect run_command("q --relay a:25 --from nobody").stderr.contains("--from isn't an email")
  })
}

// Samples without lines, which make a run cheap enough to repeat many times.
pub const small_queue: [(Str, [u8])] = [
  ("q/a1", "submitter: ann@lab.example"),
  ("q/b1", "submitter: bo@lab.example"),
  ("q/a2", "submitter: ann@lab.example"),
]

test "a night's run still needs its queue, --relay and --from" with scenarios {
  (command, message) = each(
    ("q --from xrd@lab.example", "--relay is needed"),
    ("q --from xrd@lab.example --relay a", "--relay has to be HOST:PORT, with both parts"),
    ("q --relay a:25", "--from is needed"),
    ("--relay a:25 --from xrd@lab.example", "QUEUE is needed"),
    ("q --print q/a1", "--print takes one FILE, and no QUEUE"),
  )

  with_queue(small_queue, () => {
    expect run_command(command)
      == CommandResult { exit_code: 2, stderr: "nightly-index: {message} (see --help)\n" }
    expect read_file("q/a1") is not none
  })
}

test "--print writes the text that the sample would be mailed" with scenarios {
  contents = each(sample_file("ann", 20), sample_file("ann", 19), sample_file("ann", 3) + "oops")
  options = "--cells 2 --max-edge 12 --tolerance 0.05"
  with_queue([("q/cube", contents)], () => {
    printed = run_print("q/cube", options)
    expect run_night(options).exit_code == 0
    expect printed == CommandResult { stdout: mail_to("ann")[0].body.replace("\r\n", "\n") }
  })
}

test "--print ignores the mail's options, mails nothing and changes no file" with scenarios {
  with_queue(small_queue, () => {
    relay = relay_address()
    options = each("", "--relay {relay} --from xrd@lab.example", "--relay a --from nobody --no-tls")
    before = files_on_disk()
    result = run_command("--print q/a1 {options}")
    expect result.exit_code == 0 and result.stderr == ""
    expect result.stdout.starts_with("Sample: a1\n")
    expect files_on_disk() == before and mail_to("ann").is_empty()
  })
}

fn files_on_disk() -> Map<Text, List<u8>> {
  var files = Map<Text, List<u8>>()
  main_host().edit_disk(disk => files = disk.files)
  files
}

test "--print says why a file has no report" with scenarios {
  (path, message) = each(
    ("missing", `"missing": no such file or folder`),
    ("q", `"q": it's a folder`),
    ("q/nobody", "q/nobody would be mailed to nobody: it has no submitter line"),
    ("q/two", "q/two would be mailed to nobody: it names two different submitters"),
  )

  files: [(Str, [u8])] = [
    ("q/nobody", "wavelength: 1.5406\n28.442\n"),
    ("q/two", "submitter: ann@lab.example\nsubmitter: bo@lab.example"),
  ]

  with_queue(files, () => {
    expect run_command("--print {path}")
      == CommandResult { exit_code: 1, stderr: "nightly-index: {message}\n" }
  })
}

test "printing and a run at once don't hold each other up" with scenarios {
  with_queue(small_queue, () => {
    // The run leaves this file where it is.
    write_file("q/.draft", "submitter: cy@lab.example")
    results = simulate(only: [], () => tasks.map_index(3, at => {
      if at == 1 { run_night() } else { run_command("--print q/.draft") }
    }))

    expect results.all(result => result.exit_code == 0)
    expect results[0].stdout.starts_with("Sample: .draft\n") and results[2] == results[0]
    expect mail_to("ann").map(samples_in) == [["a1", "a2"]] and mail_to("cy").is_empty()
  })
}

test "--print explains a mistake, under the file's name without its folders" with scenarios {
  with_queue([("queue/forgot.txt", "submitter: ann@lab.example\n28.442\n47.303\n56.122\n")], () => {
    expect run_command("--print queue/forgot.txt") == CommandResult {
      stdout: """
        Sample: forgot.txt
        No merit: M20 needs 20 lines, from a file with no mistakes.
        Not indexed: the file has no wavelength line.

        Cells are ranked by de Wolff's M20, and one below 10 is doubtful. Without
        a merit, they're ranked by how unlikely their matches are to be luck.
        A monoclinic cell needs 20 lines, and 1.3 times any other system's M20.
        Triclinic cells aren't searched.
        Trials: the first 7 lines, with indices up to 3.
        Limits: edges up to 30 Å, lines within 0.03° of 2θ.

        """,
    }
  })
}

test "a monoclinic sample is mailed its cell, above the best of the other systems'" with scenarios {
  positions = Crystal.new(:monoclinic_p, 6130, 7410, 9270).positions(20, 0.005)
  with_queue(
    [
      (
        "q/s",
        "submitter: ann@lab.example\nwavelength: 1.5406\n{positions.map(angle => "{angle}").join("\n")}",
      ),
    ],
    () => {
      expect run_night("--low-lines 5 --cells 1").exit_code == 0
      lines = mail_to("ann")[0].body.lines()
      expect lines[3].starts_with("  1  monoclinic P") and lines[3].contains("90 104.3")
      expect lines[4].starts_with("  2  orthorhombic") and lines[5].starts_with("Cell 2 misses")
      expect lines[6..8] == ["Lines that no cell explains: none", ""]
    },
  )
}

// Gives each of the file's peaks an intensity, going round `intensities`.
pub fn with_intensities(file: Str, intensities: [Int]) -> Text {
  var text = ""
  for at, line in file.lines() {
    text.add(if at < 2 { "{line}\n" } else { "{line}\t{intensities[at % intensities.size]}\n" })
  }

  text
}

test "--weak decides which peaks are set aside, in a night's run and in print" with scenarios {
  (option, weak) = each(
    ("", "5.000 6.000"),
    ("--weak 0", ""),
    ("--weak 1.9", "5.000"),
    ("--weak 100", "5.000 6.000 7.000"),
  )

  file = with_intensities(sample_file("ann", 6), [1000]) + "7 20\n6 19\n5 0\n"
  options = "--cells 1 --max-edge 12 {option}"
  with_queue([("q/cube", file)], () => {
    printed = run_print("q/cube", options)
    expect run_night(options).exit_code == 0
    report = mail_to("ann")[0].body
    expect printed == CommandResult { stdout: report.replace("\r\n", "\n") }
    expect angles_after(report, "Set aside as weak: 2θ = ").join(" ") == weak

    // This is the cell that the six strong peaks give alone.
    expect report.contains("  1  cubic P  7.9996") == weak.contains("7.000")
  })
}

// None of these is below 2% of another.
type Strong = Int where 20 <= it <= 1000
type Strengths = List<Strong> where 1 <= it.size <= 5
type LineCount = Int where 0 <= it <= 22

test "if no peak is weak, the report is the same as without the intensities" (
  line_count: LineCount,
  intensities: Strengths,
) with scenarios {
  plain = sample_file("ann", line_count).trim_end() + "\n19.301\n19.301"
  with_queue([("plain/s", plain), ("other/s", with_intensities(plain, intensities))], () => {
    options = "--max-index 1 --low-lines 4 --max-edge 9"
    expected = run_command("--print plain/s {options}")
    expect expected.exit_code == 0 and not expected.stdout.contains("Not indexed")
    expect run_command("--print other/s {options}") == expected
  })
}

test "a sample that's beyond a limit is listed once, with the reason" with scenarios {
  header = "submitter: ann@lab.example\nwavelength: 0.1173\n"
  scan = List.filled_by(501, i => "{100 + i}e-1 {if i % 100 == 50 { 1000 } else { 5 }}\n").join("")
  with_queue(
    [("q/far", "{header}1.58\n170"), ("q/fine", header), ("q/scan", header + scan)],
    () => {
      expect run_night().exit_code == 0
      expect mail_to("ann").map(samples_in) == [["far", "fine", "scan"]]
      lines = mail_to("ann")[0].body.lines()
      expect lines[..4] == [
        "Sample: far",
        "No merit: M20 needs 20 lines, from a file with no mistakes.",
        "Not indexed: line 4 gives d below 0.2 Å, so check it and the wavelength.",
        "",
      ]

      expect lines[10..14] == [
        "Sample: scan",
        "No merit: M20 needs 20 lines, from a file with no mistakes.",
        "Not indexed: the file has more than 500 peaks, and may be a raw scan.",
        "",
      ]
    },
  )
}
