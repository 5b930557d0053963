// Runs the real main on a simulated machine, beside a fake relay. This file tests the command line,
// and has the helpers for end_to_end/, where each other subject has a file.
import server/scenarios {
  CommandResult, OutgoingCall, PeerResponse, mail_relay_address, read_file, run_command, set_peer,
}
import ./crystals { Crystal }

pub fn sample_file(submitter: Str, line_count: Size) -> Text {
  positions = Crystal.new(:cubic_p, 8000, 8000, 8000).positions(line_count, 0.005)
  lines = positions.map(angle => angle.to_fixed(3)).join("\n")
  "submitter: {submitter}@lab.example\nwavelength: 1.5406\n{lines}\n"
}

// Gives each of the file's peaks an intensity, going round `intensities`.
pub fn with_intensities(file: Str, intensities: [Int]) -> Text {
  var text = ""
  for at, line in file.lines() {
    text.add(if at < 2 { "{line}\n" } else { "{line}\t{intensities[at % intensities.size]}\n" })
  }

  text
}

// Samples without lines, which make a run cheap enough to repeat many times.
pub const small_queue: [(Str, [u8])] = [
  ("q/a1", "submitter: ann@lab.example"),
  ("q/b1", "submitter: bo@lab.example"),
  ("q/a2", "submitter: ann@lab.example"),
]

pub fn with_queue(files: [(Str, [u8])], scene: fn()) {
  scenarios.run(main, autostart: false, files: files, scene)
}

pub fn relay_address() -> Text { mail_relay_address("smtp") }

// Sets how the relay responds from now on.
pub fn set_relay(response: PeerResponse) {
  // Asking for the fake relay's address is what creates it, and a test may not have had a run yet.
  _ = relay_address()
  set_peer("smtp", response)
}

const small_search = "--max-index 1 --low-lines 3"

pub fn run_night(options: Str = "") -> CommandResult {
  run_command("q --relay {relay_address()} --from xrd@lab.example {small_search} {options}")
}

// Prints the file's report, from the same search as `run_night`'s.
pub fn run_print(path: Str, options: Str) -> CommandResult {
  run_command("--print {path} {small_search} {options}")
}

pub fn mail_to(name: Str) -> List<OutgoingCall> {
  scenarios.Checkpoint {}.outgoing_calls("MAIL {name}@lab.example")
}

pub fn samples_in(mail: OutgoingCall) -> List<Text> {
  mail.body.lines().filter_map(line => line.strip_prefix("Sample: ")).map(name => "{name}")
}

test "wrong options and a missing queue end the run with 2" with scenarios {
  with_queue([], () => {
    expect run_night()
      == CommandResult { exit_code: 2, stderr: "nightly-index: \"q\": no such file or folder\n" }

    for option in [
      "--tolerance 0", "--max-edge nan", "--cells 0", "--time-limit 0s", "--weak 101",
      "--weak -0.1", "--weak nan",
    ] {
      result = run_night(option)
      expect result.exit_code == 2 and result.stderr.contains(option.cut(' ').0)
    }

    expect run_command("q --relay a:25 --from nobody").stderr.contains("--from isn't an email")
  })
}

test "a night's run needs its queue, --relay and --from" with scenarios {
  (command, message) = each(
    ("q --from xrd@lab.example", "--relay is needed"),
    ("q --from xrd@lab.example --relay a", "--relay has to be HOST:PORT, with both parts"),
    ("q --relay a:25", "--from is needed"),
    ("--relay a:25 --from xrd@lab.example", "QUEUE is needed"),
    ("q --print q/a1", "--print takes one FILE, and no QUEUE"),
  )

  with_queue(small_queue, () => {
    expect run_command(command)
      == CommandResult { exit_code: 2, stderr: "nightly-index: {message} (see --help)\n" }
    expect read_file("q/a1") is not none
  })
}
