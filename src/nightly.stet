// One run over the queue.
import json
import printf
import smtp
import time
import xxh
import ./analysis
import ./draft
import ./indexing { Settings }
import ./letter
import ./monoclinic
import ./queue { Queue, Skipped }
import ./relay { NotSent, Relay }
import ./report { Report }
import ./search
import ./warning { warn }

// `time_limit` is the CPU time that each of a sample's two searches may take.
pub data Lab { relay: Relay, sender: smtp.Address, settings: Settings, time_limit: Duration }

// A report that's sent again has the same id, so that a mail program can tell that it's a repeat.
// The same files can give other results, so the id comes from the text.
fn message_id(night: Str, recipient: smtp.Address, text: Str) -> Text {
  contents = json.encode((night, recipient.as_str(), text))
  "indexing-{xxh.xxh64(contents).hex(16)}"
}

pub fn deliver(lab: Lab, night: Str, report: Report) {
  // The mail's one recipient submitted every sample in it.
  claim before smtp.Client.new(_, _, recipients, _) {
    recipients.size == 1
      and every sample in report.samples { sample.submitter.as_str() == recipients[0].as_str() }
  }

  // The text that's written for the relay lists each of them once, and says which have no merit.
  claim before smtp.Mail.write(written, _, _, _) {
    draft.outline(written.text) == letter.expected_outline(report.samples)
  }

  // Nobody else's pattern is searched for it.
  claim before search.index(searched, _) {
    any sample in report.samples {
      sample.pattern() returns theirs and identical(theirs, searched)
    }
  }

  claim before monoclinic.index(searched, _, _) {
    any sample in report.samples {
      sample.pattern() returns theirs and identical(theirs, searched)
    }
  }

  claim if succeeds { Relay.send returned _ }

  mail = letter.compose(report, night, lab.sender, lab.settings, (sample, pattern) => {
    analysis.analyze(sample.name, pattern, lab.settings, lab.time_limit)
  })

  lab.relay.send(mail, message_id(night, report.submitter, mail.text))
}

// Returns whether the report was sent.
fn send_and_record(lab: Lab, queue: Queue, night: Str, report: Report) -> Bool {
  // Samples are only crossed off once the relay has accepted their report.
  claim before Queue.mark_sent(_, marked_night, marked) {
    deliver(night: marked_night, report: marked) returned _
  }

  // Then they always are, unless that fails too, and only then does this return true.
  claim if succeeds { result == (deliver returned _) }
  claim if succeeds and result { Queue.mark_sent(night: night, report: report) returned _ }
  claim deliver.calls.size <= 1

  about = "{report.samples.size.with_noun("sample", "samples")} to {report.submitter.as_str()}"
  deliver(lab, night, report) catch NotSent(problem) {
    verdict = if problem.may_have_gone { "may not have sent" } else { "didn't send" }
    warn("{night}: {verdict} {about}, so the next run tries again: {problem.reason}")
    return false
  }

  queue.mark_sent(night, report)
  Console.print("{printf.replace_control_chars(night)}: sent {about}")
  true
}

fn warn_of(files: [Skipped]) {
  for file in files { warn("{file.path} isn't reported: {file.reason}") }
}

// Reports tonight's samples, and any that earlier runs left. Returns whether none is left now.
pub fn run(lab: Lab, queue: Queue, date: time.Date) -> Bool {
  claim never uses Queue.mark_sent except [send_and_record]

  // A report has all that its submitter has left of the night, as the queue was last read.
  claim before deliver(_, night, sent) {
    last Queue.unreported(_, read_night) returned left
      and read_night == night
      and sent.samples == left.samples.filter(sample => sample.is_from(sent.submitter))
  }

  // Trouble with reading or archiving one night doesn't end the run. A record that can't be saved
  // does, since each further report would be sent again too.
  claim fails == (Queue.gather failed or Queue.pending_nights failed or Queue.mark_sent failed)

  // It doesn't say that all is done if a report didn't go.
  claim if succeeds and result {
    every send_and_record(_, _, _, _) returned is_sent { is_sent }
  }

  // Nor does it if a file was left behind, or a night couldn't be read or archived.
  claim if succeeds and result {
    every Queue.gather(_, _) returned files { files.is_empty() }
  }

  claim if succeeds and result {
    every Queue.unreported(_, _) returned left { left.skipped.is_empty() }
  }

  claim if succeeds and result { Queue.unreported never failed }
  claim if succeeds and result { Queue.archive_if_finished never failed }

  left_waiting = queue.gather(date)
  warn_of(left_waiting)
  var is_complete = left_waiting.is_empty()
  for night in queue.pending_nights() {
    unreported = queue.unreported(night) catch e {
      warn("{night} isn't reported: {e}")
      is_complete = false
      continue
    }

    warn_of(unreported.skipped)
    if not unreported.skipped.is_empty() { is_complete = false }
    for report in report.by_submitter(unreported.samples) {
      if not send_and_record(lab, queue, night, report) { is_complete = false }
    }

    queue.archive_if_finished(night) catch e {
      warn("{night} isn't archived: {e}")
      is_complete = false
    }
  }

  is_complete
}
