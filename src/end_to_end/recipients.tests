// Who is mailed which samples, on one night and over many.
import server/scenarios {
  CommandResult, OutgoingCall, checkpoint, move_clock, power_loss, read_file, write_file,
}
import ../main { mail_to, run_night, sample_file, samples_in, set_relay, small_queue, with_queue }

test "each submitter gets one mail, with all of their samples and no others" with scenarios {
  files: [(Str, [u8])] = [
    ("q/a-long", sample_file("ann", 20)),
    ("q/b-short", sample_file("bo", 19)),
    ("q/c-broken", sample_file("ann", 3) + "oops\n"),
  ]

  with_queue(files, () => {
    expect run_night("--cells 1") == CommandResult {
      stdout: """
        2027-03-01: sent 2 samples to ann@lab.example
        2027-03-01: sent 1 sample to bo@lab.example

        """,
    }

    expect mail_to("ann").map(samples_in) == [["a-long", "c-broken"]]
    expect mail_to("bo").map(samples_in) == [["b-short"]]
    expect mail_to("ann")[0].body.lines().first_items(9) == [
      "Sample: a-long",
      "20 lines at λ = 1.5406 Å",
      "  #  lattice     a/Å     b/Å     c/Å  angles/°    V/Å³    M20  missed",
      "  1  cubic P  8.0000  8.0000  8.0000  90 90 90  512.00  372.4       0",
      "Lines that no cell explains: none",
      "",
      "Sample: c-broken",
      "No merit: M20 needs 20 lines, from a file with no mistakes.",
      "Not indexed: line 6 isn't one 2θ between 0 and 180 degrees.",
    ]

    expect mail_to("bo")[0].body.contains("No merit: M20 needs 20 lines, and this sample has 19.")
    expect mail_to("bo")[0].body.contains("Trials: the first 3 lines, with indices up to 1.")
    expect mail_to("bo")[0].body.contains("Limits: edges up to 30 Å, lines within 0.03° of 2θ.")
    expect read_file("q/reported/2027-03-01/a-long") == sample_file("ann", 20)

    since = checkpoint()
    expect run_night() == CommandResult {}
    expect since.outgoing_calls("MAIL").is_empty()
  })
}

type Person = ann | bo | cy

test "each mail lists exactly its recipient's samples" (owners: List<Person>) with scenarios {
  with_queue([("q/.keep", "")], () => {
    names = List.filled_by(owners.size, i => "s{i.zero_pad(6)}")
    for i, owner in owners {
      write_file("q/{names[i]}", "submitter: {owner.name}@lab.example")
    }

    expect run_night().exit_code == 0

    for person in Person.all {
      var theirs = List<Text>()
      for i, owner in owners {
        if owner == person { theirs.push(names[i]) }
      }

      expected: List<List<Text>> = if theirs.is_empty() { [] } else { [theirs] }
      expect mail_to(person.name).map(samples_in) == expected
    }
  })
}

test "an odd name is listed once, and isn't sent again" with scenarios {
  (name, shown) = each(
    (`a "b" \c `, `a "b" \c `),
    ("x\r\nNo merit: none", "x\u{fffd}\u{fffd}No merit: none"),
    ("é\u{2028}Sample: b", "é\u{fffd}Sample: b"),
  )

  with_queue([("q/{name}", "submitter: ann@lab.example"), ("q/unowned", "")], () => {
    for _ in 0..2 { expect run_night().exit_code == 1 }
    expect mail_to("ann").map(samples_in) == [[shown]]
  })
}

table AddressPiece | text: Str {
  letter           | "a"
  long             | "abcdefghijklmnopqrstuvwxyz01234"
  dot              | "."
  hyphen           | "-"
  underscore       | "_"
  plus             | "+"
  quote            | "'"
  accent           | "é"
  bracketed        | "[1.2]"
}

type AddressPart = List<AddressPiece> where 1 <= it.size <= 4

test "no address can stop the run, or draw someone else's samples" (
  mailbox: AddressPart,
  domain: AddressPart,
) with scenarios {
  [before_at, after_at] =
    [mailbox, domain].map(part => part.map(piece => piece.text).join("")) else panic("two parts")
  with_queue(small_queue, () => {
    write_file("q/a0", "submitter: {before_at}@{after_at}")
    since = checkpoint()
    result = run_night()
    expect mail_to("ann").map(samples_in) == [["a1", "a2"]]
    expect mail_to("bo").map(samples_in) == [["b1"]]
    if result.exit_code == 0 {
      expect since.outgoing_calls("MAIL").map(samples_in) == [["a0"], ["a1", "a2"], ["b1"]]
    } else {
      expect result.exit_code == 1
      expect result.stderr.contains("a0 isn't reported: its submitter isn't one email address")
    }
  })
}

test "a night that the relay missed keeps its own report, even if a name is used again"
    with scenarios {
  with_queue(small_queue, () => {
    set_relay(:down)
    expect run_night() == CommandResult {
      exit_code: 1,
      stderr: """
        nightly-index: 2027-03-01: didn't send 2 samples to ann@lab.example, so the next run tries again: connection refused
        nightly-index: 2027-03-01: didn't send 1 sample to bo@lab.example, so the next run tries again: connection refused

        """,
    }

    move_clock(24h)
    write_file("q/a1", "submitter: bo@lab.example")
    set_relay(:ok)
    expect run_night().exit_code == 0
    expect mail_to("ann").map(samples_in) == [["a1", "a2"]]
    expect mail_to("bo").map(samples_in) == [["b1"], ["a1"]]
    expect mail_to("bo")[1].header("subject") == "Indexing report 2027-03-02: 1 sample"
    expect mail_to("bo")[0].header("message-id") != mail_to("bo")[1].header("message-id")
  })
}

// With only three file names, they're often used again on a later night.
type FileName = x | y | z
type Step = queue(Person, FileName) | run | run_while_relay_is_down | next_day | power_cut
type Steps = List<Step> where it.size <= 20

// A sample's wavelength is its number, which tells it from others of the same name.
data Queued { owner: Person, name: FileName, number: Int }

fn headings_in(mail: OutgoingCall) -> List<Text> {
  lines = mail.body.lines()
  var headings = List<Text>()
  for at, line in lines {
    if line.starts_with("Sample: ") { headings.push("{line}, {lines[at + 1]}") }
  }

  headings
}

test "over many nights, each person gets one mail for each night that has samples of theirs" (
  steps: Steps,
) with scenarios {
  with_queue([("q/.keep", "")], () => {
    var waiting = List<Queued>(), nights = List<List<Queued>>()
    for at, step in steps + [Step.run] {
      match step {
        :queue(owner, name) => {
          waiting.retain(queued => queued.name != name)
          waiting.push(Queued { owner, name, number: at + 1 })
          write_file("q/{name.name}", "submitter: {owner.name}@lab.example\nwavelength: {at + 1}")
        }
        :run | :run_while_relay_is_down => {
          set_relay(if step is :run { :ok } else { :down })
          exit_code = run_night().exit_code
          if step is :run { expect exit_code == 0 }
          nights.push(replace(edit waiting, []).sorted_by(queued => Int(queued.name)))
        }
        :next_day => move_clock(24h)
        :power_cut => power_loss()
      }
    }

    for person in Person.all {
      theirs = nights.map(night => night.filter(queued => queued.owner == person))
      expected = theirs.filter(night => not night.is_empty()).map(night => {
        night.map(queued => "Sample: {queued.name.name}, 0 lines at λ = {queued.number} Å")
      })

      expect mail_to(person.name).map(headings_in).sorted() == expected.sorted()
    }
  })
}
