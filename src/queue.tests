import file_details
import system { FakeDisk }

fn disk_with(names: [Str]) -> FakeDisk {
  var disk = FakeDisk.new()
  for name in names {
    disk.files["q/{name}"] = copy "submitter: {name}@lab.example".bytes
  }

  disk
}

with Fs, Disk, FileInfo, FileControl = disk_with(["ann", "bo", ".draft"])

fn today() -> time.Date { time.Date.read("2027-03-01") else panic("it's a date") }

fn unreported_names(queue: Queue) -> List<Text> {
  queue.unreported("2027-03-01").samples.map(sample => sample.name)
}

test "a night is archived once each of its samples is sent" {
  queue = Queue.open("q")
  expect queue.gather(today()).is_empty()
  expect queue.pending_nights() == ["2027-03-01"] and unreported_names(queue) == ["ann", "bo"]

  reports = report.by_submitter(queue.unreported("2027-03-01").samples)
  queue.mark_sent("2027-03-01", reports[0])
  queue.archive_if_finished("2027-03-01")
  expect unreported_names(queue) == ["bo"]

  queue.mark_sent("2027-03-01", reports[1])
  queue.archive_if_finished("2027-03-01")
  expect queue.pending_nights().is_empty()
  expect io.list_names("q/reported/2027-03-01") == [".sent", "ann", "bo"]
  expect io.list_names("q") == [".draft", "pending", "reported"]
}

test "later samples make another night, and an empty queue makes none" {
  queue = Queue.open("q")
  _ = queue.gather(today())
  _ = queue.gather(today())
  io.save("q/ann", "submitter: ann@lab.example")
  _ = queue.gather(today())
  expect queue.pending_nights() == ["2027-03-01", "2027-03-01.2"]
}

test "gathering again replaces nothing, and leaves folders alone" {
  io.make_folders("q/.gathering")
  io.save("q/.gathering/ann", "earlier")
  io.make_folders("q/scans")
  queue = Queue.open("q")
  expect queue.gather(today()).map(skipped => skipped.path) == ["ann", "scans"]
  expect io.read_text("q/pending/2027-03-01/ann") == "earlier"
  expect queue.unreported("2027-03-01").skipped
    == [Skipped { path: "pending/2027-03-01/ann", reason: "it has no submitter line" }]
}

test "a sample that a power cut left under both names is taken once" {
  io.make_folders("q/.gathering")
  io.copy_file("q/ann", "q/.gathering/ann")
  queue = Queue.open("q")
  expect queue.gather(today()).is_empty()
  expect unreported_names(queue) == ["ann", "bo"] and not io.exists("q/ann")
}

test "a damaged record isn't taken to mean that nothing was sent" {
  queue = Queue.open("q")
  _ = queue.gather(today())
  io.save("q/pending/2027-03-01/.sent", "[")
  expect queue.unreported("2027-03-01") fails DamagedRecord { .. }
}

test "a sample that can't be read keeps its night pending, and is reported once it can be" {
  queue = Queue.open("q")
  _ = queue.gather(today())
  file_details.chmod("q/pending/2027-03-01/ann", 0)
  left = queue.unreported("2027-03-01")
  expect left.skipped == [Skipped { path: "pending/2027-03-01/ann", reason: "access is denied" }]

  queue.mark_sent("2027-03-01", report.by_submitter(left.samples)[0])
  queue.archive_if_finished("2027-03-01")
  file_details.chmod("q/pending/2027-03-01/ann", 0o644)
  expect unreported_names(queue) == ["ann"]
}

test "a file may have 16 MiB, and a larger one is left for the manager" {
  for (name, size) in [("ann", 16 << 20), ("bo", (16 << 20) + 1)] {
    io.save("q/{name}", "submitter: {name}@lab.example #".pad_end(size))
  }

  io.make_folders("q/.gathering")
  io.copy_file("q/bo", "q/.gathering/bo")
  queue = Queue.open("q")
  expect queue.gather(today())
    == [Skipped { path: "bo", reason: "tonight already has a sample of this name" }]
  expect unreported_names(queue) == ["ann"]
  expect queue.unreported("2027-03-01").skipped
    == [Skipped { path: "pending/2027-03-01/bo", reason: "it's over 16 MiB" }]
}
