// Sorts a night's samples into one report for each submitter.
import smtp
import ./sample { Sample }

pub type Report { pub readonly submitter: smtp.Address, pub readonly samples: List<Sample> }
  // A report never holds someone else's sample.
  claim every sample in @samples { sample.submitter.as_str() == @submitter.as_str() }

pub fn by_submitter(samples: [Sample]) -> List<Report> {
  // Everyone who queued a sample gets a report, and nobody gets two.
  claim every sample in samples {
    any report in result { sample.is_from(report.submitter) }
  }

  claim every j in 0..result.size {
    every i in 0..j { result[i].submitter.as_str() != result[j].submitter.as_str() }
  }

  // It has each of their samples, once.
  claim every report in result {
    report.samples == samples.filter(sample => sample.is_from(report.submitter))
  }

  var reports = List<Report>()
  for first in samples {
    if reports.any(report => first.is_from(report.submitter)) { continue }
    theirs = samples.filter(sample => sample.is_from(first.submitter))
    reports.push(Report { submitter: first.submitter, samples: theirs })
  }

  reports
}

test "each submitter's samples go together, however the domain is spelled" {
  queued = [("1", "ann@lab.example"), ("2", "bo@lab.example"), ("3", "ann@LAB.example")]
  reports = by_submitter(queued.map(((name, who)) => Sample.read(name, "submitter: {who}")))
  expect reports.map(report => "{report.submitter.as_str()} {report.samples.map(one => one.name)}")
    == [`ann@lab.example ["1", "3"]`, `bo@lab.example ["2"]`]
  expect by_submitter([]).is_empty()
}
