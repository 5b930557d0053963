// A mail system may drop a mail whose Message-ID it has seen, so only a repeat may reuse one.
import server/scenarios { move_clock, write_file }
import ../main { mail_to, run_night, sample_file, set_relay, with_intensities, with_queue }

test "a report that has changed since it was tried has a new Message-ID" with scenarios {
  with_queue([("q/a1", "submitter: ann@lab.example")], () => {
    set_relay(:drop)
    for _ in 0..2 { expect run_night().exit_code == 1 }

    // Otherwise a mail program could discard the mended sample's results as a repeat.
    write_file("q/pending/2027-03-01/a1", "submitter: ann@lab.example\nwavelength: 1.5406")
    set_relay(:ok)
    expect run_night().exit_code == 0
    ids = mail_to("ann").map(mail => mail.header("message-id"))
    expect ids.size == 3 and ids[0] == ids[1] and ids[1] != ids[2]
  })
}

test "a restart with other options sends its other results under a new Message-ID" with scenarios {
  with_queue([("q/cube", sample_file("ann", 6))], () => {
    set_relay(:drop)
    expect run_night("--max-edge 5").exit_code == 1
    set_relay(:ok)
    expect run_night().exit_code == 0

    [first, second] = mail_to("ann") else panic("the relay got both")
    expect first.body != second.body and first.header("message-id") != second.header("message-id")
  })
}

// Only some of these change a report's text.
table Tweak  | option: Str {
  plain      | ""
  more_time  | "--time-limit 2h"
  one_cell   | "--cells 1"
  short_edge | "--max-edge 5"
  loose      | "--tolerance 0.05"
  none_weak  | "--weak 0"
}

table Ending | text: Str {
  as_queued  | ""
  comment    | "# checked"
  weak_peak  | "40 1"
  mistake    | "oops"
}

type Tries = List<(Tweak, Ending)> where 2 <= it.size <= 5

test "however a night is tried again, two mails share a Message-ID just if one repeats the other" (
  tries: Tries,
) with scenarios {
  with_queue([("q/.keep", "")], () => {
    set_relay(:drop)
    for (tweak, ending) in tries {
      file = with_intensities(sample_file("ann", 4), [100]) + ending.text
      write_file("q/pending/2027-03-01/cube", file)
      expect run_night(tweak.option).exit_code == 1
      move_clock(24h)
    }

    mails = mail_to("ann")
    expect mails.size == tries.size
    for one in mails {
      for other in mails {
        expect (one.header("message-id") == other.header("message-id")) == (one.body == other.body)
      }
    }
  })
}

test "the same text has another Message-ID on another night, or for another person" with scenarios {
  with_queue([("q/s", "submitter: ann@lab.example")], () => {
    set_relay(:drop)
    expect run_night().exit_code == 1
    for path in ["q/pending/2027-03-01/s", "q/s"] { write_file(path, "submitter: bo@lab.example") }
    set_relay(:ok)
    expect run_night().exit_code == 0

    mails = mail_to("ann") + mail_to("bo")
    expect mails.all(mail => mail.body == mails[0].body)
    expect Set.of(mails.map(mail => mail.header("message-id"))).size == 3
  })
}
