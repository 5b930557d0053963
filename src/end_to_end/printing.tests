// `--print`, which writes one sample's report in place of a night's run.
import tasks
import server/scenarios { CommandResult, main_host, run_command, write_file }
import ../main {
  mail_to, relay_address, run_night, run_print, sample_file, samples_in, small_queue, with_queue,
}

test "--print writes the text that the sample would be mailed" with scenarios {
  contents = each(sample_file("ann", 20), sample_file("ann", 19), sample_file("ann", 3) + "oops")
  options = "--cells 2 --max-edge 12 --tolerance 0.05"
  with_queue([("q/cube", contents)], () => {
    printed = run_print("q/cube", options)
    expect run_night(options).exit_code == 0
    expect printed == CommandResult { stdout: mail_to("ann")[0].body.replace("\r\n", "\n") }
  })
}

const default_footer = """
  Cells are ranked by de Wolff's M20, and one below 10 is doubtful. Without
  a merit, they're ranked by how unlikely their matches are to be luck.
  A monoclinic cell needs 20 lines, and 1.3 times any other system's M20.
  Triclinic cells aren't searched.
  Trials: the first 7 lines, with indices up to 3.
  Limits: edges up to 30 Å, lines within 0.03° of 2θ.

  """

test "--print explains a mistake, under the file's name without its folders" with scenarios {
  (body, reason) = each(
    ("28.442\n47.303\n56.122\n", "the file has no wavelength line"),
    (
      "wavelength: 1.5406\n28.442\nwavelength: 1.5406\n47.303\n181\n",
      "line 4 gives a second wavelength",
    ),
  )

  with_queue([("queue/wrong.txt", "submitter: ann@lab.example\n{body}")], () => {
    expect run_command("--print queue/wrong.txt") == CommandResult {
      stdout: """
        Sample: wrong.txt
        No merit: M20 needs 20 lines, from a file with no mistakes.
        Not indexed: {reason}.

        {default_footer}
        """,
    }
  })
}

test "--print lists the lines of a sample that's too short for any cell" with scenarios {
  file = "submitter: ann@lab.example\nwavelength: 1.5406\n28.442\n47.303\n"
  with_queue([("two.txt", file)], () => {
    expect run_command("--print two.txt") == CommandResult {
      stdout: """
        Sample: two.txt
        2 lines at λ = 1.5406 Å
        No merit: M20 needs 20 lines, and this sample has 2.
        No cell was found.
        Lines that no cell explains:
            2θ/°     d/Å
          28.442  3.1356
          47.303  1.9201

        {default_footer}
        """,
    }
  })
}

test "--print says why a file has no report" with scenarios {
  (path, message) = each(
    ("missing", `"missing": no such file or folder`),
    ("q", `"q": it's a folder`),
    ("q/nobody", "q/nobody would be mailed to nobody: it has no submitter line"),
    ("q/two", "q/two would be mailed to nobody: it names two different submitters"),
    ("q/shared", "q/shared would be mailed to nobody: it names two different submitters"),
  )

  files: [(Str, [u8])] = [
    ("q/nobody", "wavelength: 1.5406\n28.442\n"),
    ("q/two", "submitter: ann@lab.example\nsubmitter: bo@lab.example"),
    (
      "q/shared",
      "submitter: ann@lab.example\nwavelength: 1.5406\nsubmitter: Ann@lab.example\n28.442\n",
    ),
  ]

  with_queue(files, () => {
    expect run_command("--print {path}")
      == CommandResult { exit_code: 1, stderr: "nightly-index: {message}\n" }
  })
}

fn files_on_disk() -> Map<Text, List<u8>> {
  var files = Map<Text, List<u8>>()
  main_host().edit_disk(disk => files = disk.files)
  files
}

test "--print ignores the mail's options, mails nothing and changes no file" with scenarios {
  with_queue(small_queue, () => {
    relay = relay_address()
    options = each("", "--relay {relay} --from xrd@lab.example", "--relay a --from nobody --no-tls")
    before = files_on_disk()
    result = run_command("--print q/a1 {options}")
    expect result.exit_code == 0 and result.stderr == ""
    expect result.stdout.starts_with("Sample: a1\n")
    expect files_on_disk() == before and mail_to("ann").is_empty()
  })
}

test "printing and a run at once don't hold each other up" with scenarios {
  with_queue(small_queue, () => {
    // The run leaves this file where it is.
    write_file("q/.draft", "submitter: cy@lab.example")
    results = simulate(only: [], () => tasks.map_index(3, at => {
      if at == 1 { run_night() } else { run_command("--print q/.draft") }
    }))

    expect results.all(result => result.exit_code == 0)
    expect results[0].stdout.starts_with("Sample: .draft\n") and results[2] == results[0]
    expect mail_to("ann").map(samples_in) == [["a1", "a2"]] and mail_to("cy").is_empty()
  })
}
