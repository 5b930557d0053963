// Runs that are killed, that fail, or that overlap.
import tasks
import server/scenarios { CommandResult, checkpoint, power_loss }
import ../main { mail_to, run_night, samples_in, small_queue, with_queue }

fn check_reported(name: Str, samples: [Text]) {
  mails = mail_to(name)
  expect not mails.is_empty()
  for mail in mails {
    expect samples_in(mail) == samples
    expect mail.header("message-id") == mails[0].header("message-id")
  }
}

test "whatever fails, a restart gives everyone their whole report" with scenarios {
  with_queue(small_queue, () => {
    first = simulate(() => run_night())
    expect run_night().exit_code == 0

    check_reported("ann", ["a1", "a2"])
    check_reported("bo", ["b1"])

    // A report is only repeated if the first run couldn't confirm it.
    for name in ["ann", "bo"] {
      expect mail_to(name).size <= if first.stdout.contains("to {name}@") { 1 } else { 2 }
    }

    since = checkpoint()
    power_loss()
    expect run_night() == CommandResult {}
    expect since.outgoing_calls("MAIL").is_empty()
  })
}

test "a restart that fails too loses nothing, and repeats nothing that was confirmed"
    with scenarios {
  with_queue(small_queue, () => {
    var confirmed = Map<Text, Int>()
    simulate(
      () => for _ in 0..3 {
        stdout = run_night().stdout
        for name in ["ann", "bo"] {
          if stdout.contains("to {name}@") { _ = confirmed.get_or_insert(name, mail_to(name).size) }
        }
      }
    )

    power_loss()
    expect run_night().exit_code == 0
    check_reported("ann", ["a1", "a2"])
    check_reported("bo", ["b1"])
    for name, count in confirmed { expect mail_to(name).size == count }
  })
}

test "two runs at once send each report once" with scenarios {
  with_queue(small_queue, () => {
    results = simulate(only: [], () => tasks.map_index(2, _ => run_night()))
    for result in results {
      expect result.exit_code == 0
        or result
          == CommandResult { exit_code: 2, stderr: "nightly-index: another run has the queue\n" }
    }

    expect mail_to("ann").map(samples_in) == [["a1", "a2"]]
    expect mail_to("bo").map(samples_in) == [["b1"]]
  })
}
