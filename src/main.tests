// These tests run the real main on a simulated machine, beside a fake relay.
import server/scenarios {
  CommandResult, OutgoingCall, checkpoint, mail_relay_address, read_file, run_command,
}
import ./crystals { Crystal }

fn sample_file(submitter: Str, line_count: Size) -> Text {
  positions = Crystal.new(:cubic_p, 8000, 8000, 8000).positions(line_count, 0.005)
  lines = positions.map(angle => angle.to_fixed(3)).join("\n")
  "submitter: {submitter}@lab.example\nwavelength: 1.5406\n{lines}\n"
}

fn with_queue(files: [(Str, [u8])], scene: fn()) {
  scenarios.run(main, autostart: false, files: files, scene)
}

// The options keep the search small.
fn run_night(more: Str = "") -> CommandResult {
  run_command(
    "q --relay {mail_relay_address("smtp")} --from xrd@lab.example --max-index 1 --low-lines 3 {more}"
  )
}

fn samples_in(mail: OutgoingCall) -> List<Text> {
  mail.body.lines().filter_map(line => line.strip_prefix("Sample: ")).map(name => "{name}")
}

fn mail_to(name: Str) -> List<OutgoingCall> {
  scenarios.Checkpoint {}.outgoing_calls("MAIL {name}@lab.example")
}

test "each submitter gets one mail, with all of their samples and no others" with scenarios {
  files: [(Str, [u8])] = [
    ("q/a-long", sample_file("ann", 20)),
    ("q/b-short", sample_file("bo", 19)),
    ("q/c-broken", sample_file("ann", 3) + "oops\n"),
  ]

  with_queue(files, () => {
    expect run_night("--cells 1") == CommandResult {
      stdout: """
        2027-03-01: sent 2 samples to ann@lab.example
        2027-03-01: sent 1 sample to bo@lab.example

        """,
    }

    expect mail_to("ann").map(samples_in) == [["a-long", "c-broken"]]
    expect mail_to("bo").map(samples_in) == [["b-short"]]
    expect mail_to("ann")[0].body.lines().first_items(8) == [
      "Sample: a-long",
      "20 lines at λ = 1.5406 Å",
      "  #  lattice     a/Å     b/Å     c/Å  angles/°    V/Å³    M20  missed",
      "  1  cubic P  8.0000  8.0000  8.0000  90 90 90  512.00  372.4       0",
      "Lines that no cell explains: none",
      "",
      "Sample: c-broken",
      "Not indexed: line 6 isn't one 2θ between 0 and 180 degrees.",
    ]

    expect mail_to("bo")[0].body.contains("No merit: M20 needs 20 lines, and this sample has 19.")
    expect read_file("q/reported/2027-03-01/a-long") == sample_file("ann", 20)

    since = checkpoint()
    expect run_night() == CommandResult {}
    expect since.outgoing_calls("MAIL").is_empty()
  })
}

test "wrong options and a missing queue end the run with 2" with scenarios {
  with_queue([], () => {
    expect run_night()
      == CommandResult { exit_code: 2, stderr: "nightly-index: \"q\": no such file or folder\n" }

    for option in ["--tolerance 0", "--max-edge nan", "--cells 0", "--time-limit 0s"] {
      result = run_night(option)
      expect result.exit_code == 2 and result.stderr.contains(option.cut(' ').0)
    }

    expect run_command("q --relay a:25 --from nobody").stderr.contains("--from isn't an email")
  })
}
