// A file or a night that can't be reported is named to the manager, and holds nothing else up.
import server/scenarios { CommandResult, checkpoint, main_host, write_file }
import ../main { mail_to, run_night, samples_in, small_queue, with_queue }

test "a file with no submitter holds nobody up, and is reported once it's mended" with scenarios {
  with_queue(small_queue, () => {
    write_file("q/a3", "submitter: ann")
    warning =
      "nightly-index: pending/2027-03-01/a3 isn't reported: its submitter isn't one email address\n"
    for _ in 0..2 {
      result = run_night()
      expect result.exit_code == 1 and result.stderr == warning
    }

    write_file("q/pending/2027-03-01/a3", "submitter: ann@lab.example")
    expect run_night().exit_code == 0
    expect mail_to("ann").map(samples_in) == [["a1", "a2"], ["a3"]]
    expect mail_to("bo").size == 1
  })
}

test "a night whose only file has no submitter mails nothing" with scenarios {
  with_queue([("q/nobody.txt", "wavelength: 1.5406\n28.442\n")], () => {
    since = checkpoint()
    warning = "pending/2027-03-01/nobody.txt isn't reported: it has no submitter line"
    expect run_night() == CommandResult { exit_code: 1, stderr: "nightly-index: {warning}\n" }
    expect since.outgoing_calls("MAIL").is_empty()
  })
}

test "a sample that's dropped straight into pending/ isn't passed over in silence" with scenarios {
  with_queue([("q/pending/a1", "submitter: ann@lab.example")], () => {
    result = run_night()
    expect result.exit_code == 1 and result.stderr.contains("a1 isn't reported")
  })
}

type FolderName = pending | scans
type Place = List<FolderName> where it.size <= 3

test "wherever a sample is put, it's mailed or the manager is told" (place: Place) with scenarios {
  path = "q/{place.map(folder => "{folder.name}/").join("")}a1"
  with_queue([(path, "submitter: ann@lab.example"), ("q/pending/.DS_Store", "")], () => {
    result = run_night()
    if place.is_empty() or place.size == 2 and place[0] is :pending {
      expect result.exit_code == 0 and mail_to("ann").map(samples_in) == [["a1"]]
    } else {
      expect result.exit_code == 1 and result.stderr.contains("isn't reported")
    }
  })
}

test "a damaged record stops its night before anything is sent twice" with scenarios {
  with_queue(small_queue, () => {
    write_file("q/a3", "no submitter, so the night stays pending")
    expect run_night().exit_code == 1
    write_file("q/pending/2027-03-01/.sent", "[")

    since = checkpoint()
    expect run_night() == CommandResult {
      exit_code: 1,
      stderr: "nightly-index: 2027-03-01 isn't reported: pending/2027-03-01/.sent is damaged\n",
    }

    expect since.outgoing_calls("MAIL").is_empty()
  })
}

type Trouble =
  | damaged_record
  | record_is_a_folder
  | unreadable_record
  | unreadable_folder
  | unreadable_sample
  | unowned_sample
  | already_archived

fn Trouble.befall(self, night: Str) {
  folder = "q/pending/{night}"
  write_file("{folder}/c1", "submitter: cy@lab.example")
  match self {
    :damaged_record => write_file("{folder}/.sent", "[")
    :record_is_a_folder => write_file("{folder}/.sent/x", "")
    :unreadable_record => {
      write_file("{folder}/.sent", `{"names":["c1"]}`)
      deny("{folder}/.sent")
    }
    :unreadable_folder => deny(folder)
    :unreadable_sample => deny("{folder}/c1")
    :unowned_sample => write_file("{folder}/c1", "")
    :already_archived => write_file("q/reported/{night}/c1", "submitter: cy@lab.example")
  }
}

fn deny(path: Str) { main_host().edit_disk(disk => disk.denied.push(path)) }

// Gives each trouble an earlier night of its own, and then runs tonight's queue twice.
fn check_tonight_goes_despite(troubles: [Trouble]) {
  with_queue(small_queue, () => {
    for at, trouble in troubles { trouble.befall("2027-02-0{at + 1}") }
    for _ in 0..2 {
      result = run_night()
      expect mail_to("ann").map(samples_in) == [["a1", "a2"]]
      expect mail_to("bo").map(samples_in) == [["b1"]]
      expect mail_to("cy").size == troubles.count(trouble => trouble is :already_archived)
      expect result.exit_code == 1
      for at in 0..troubles.size { expect result.stderr.contains("2027-02-0{at + 1}") }
    }
  })
}

test "an earlier night's trouble is named, and doesn't hold up tonight's reports" with scenarios {
  check_tonight_goes_despite([each(Trouble.all)])
}

type Troubles = List<Trouble> where 1 <= it.size <= 4

test "whatever is wrong with earlier nights, each is named, and tonight's reports go" (
  troubles: Troubles,
) with scenarios {
  check_tonight_goes_despite(troubles)
}
