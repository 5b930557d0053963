// The queue folder, which is all that one run leaves for the next.
//
//     NAME                 a sample that's waiting
//     .gathering/NAME      one that's on its way into tonight's folder
//     pending/NIGHT/NAME   one of a night that isn't fully reported
//     pending/NIGHT/.sent  the names of those that the relay has accepted a report of
//     reported/NIGHT/      a night that's finished
//
// Each change is one rename or one save, so a run can die between any two.
import io
import json { Json }
import time
import ./report { Report }
import ./sample { Sample, Unowned, max_file_bytes }

const gathering = ".gathering"
const pending = "pending"
const reported = "reported"

// Everyone in the lab can write here, so this uses a Folder, which follows no link.
pub type Queue { folder: io.Folder, lock: io.Lock }

// A file that can't be reported to anyone, and so stays where it is.
pub data Skipped { path: Text, reason: Text }

// What's left to do of one night.
pub data Unreported { samples: List<Sample> = [], skipped: List<Skipped> = [] }

data Sent { names: List<Text> = [] }
Sent is Json { is_saved = true }

pub data DamagedRecord { path: Text }

pub DamagedRecord is Shown {
  fn text(self) -> Text { "{@path} is damaged" }
}

// Fails with :busy while another run has the queue.
pub fn Queue.open(path: Path) -> Queue {
  folder = io.Folder.open_to_edit(path)
  lock = folder.lock(0s)
  folder.make_folders(pending)
  folder.make_folders(reported)
  Queue { folder, lock }
}

fn is_hidden(name: Str) -> Bool { name.starts_with(".") }

// A file that's too large to read can't be shown to be a copy, so it counts as different.
fn Queue.has_same_bytes(self, one: Str, other: Str) -> Bool {
  (@folder.read(one, max_file_bytes)
      == @folder.read(other, max_file_bytes)) catch io.Error { reason: :too_large, .. } {
    false
  }
}

// Returns why the entry can't be taken yet, or none once it's been moved.
fn Queue.take_entry(self, entry: io.Entry) -> Str? {
  // A sample is only removed if tonight already has the same bytes under its name.
  claim before io.Folder.remove(_, removed, _) {
    any io.Folder.read(_, path, _) returned contents {
      path == removed and any io.Folder.read(_, other, _) returned kept {
        other == "{gathering}/{removed}" and kept == contents
      }
    }
  }

  // It never replaces another.
  claim before io.Folder.rename(_, _, target, _) {
    last io.Folder.exists(path: target) returned false
  }

  name = entry.name
  if entry.stat.kind is not :file { return "it isn't a plain file" }
  if @folder.is_open_for_writing(name) == true { return "it's still being written" }

  target = "{gathering}/{name}"
  if not @folder.exists(target) {
    @folder.rename(name, target)
    return none
  }

  if not @has_same_bytes(name, target) { return "tonight already has a sample of this name" }

  // A power cut during a move can leave one sample under both names.
  @folder.remove(name)
  none
}

// A second run on one date gets a name such as 2027-03-01.2.
fn Queue.free_night_name(self, date: time.Date) -> Text {
  var name = "{date}", number = 1
  while @folder.exists("{pending}/{name}") or @folder.exists("{reported}/{name}") {
    number += 1
    name = "{date}.{number}"
  }

  name
}

// Moves the waiting samples into a new night, and returns those that have to stay. The night only
// appears once it's complete, so that a restart can't split someone's samples between two reports.
pub fn Queue.gather(self, date: time.Date) -> List<Skipped> {
  // Moving a sample or a night never replaces another.
  claim before io.Folder.rename(_, _, target, _) { io.Folder.exists(path: target) returned false }

  @folder.make_folders(gathering)
  var skipped = List<Skipped>()
  for entry in @folder.list() {
    if is_hidden(entry.name) or entry.name == pending or entry.name == reported { continue }
    obstacle = @take_entry(entry) catch e {
      match e.reason {
        :missing => continue  // Its owner has just taken it back.
        :denied => "permission denied"
        else => fail e
      }
    }

    if obstacle is some(reason) { skipped.push(Skipped { path: entry.name, reason }) }
  }

  if not @folder.remove_folder_if_empty(gathering) {
    @folder.rename(gathering, "{pending}/{@free_night_name(date)}")
  }

  skipped
}

// A stray file is listed too, so that reading it as a night fails, and the manager hears of it.
pub fn Queue.pending_nights(self) -> List<Text> {
  @folder.list_names(pending).filter(name => not is_hidden(name))
}

fn sent_path(night: Str) -> Text { "{pending}/{night}/.sent" }

fn Queue.sent(self, night: Str) -> Sent {
  saved = @folder.read(sent_path(night), max_file_bytes) catch io.Error { reason: :missing, .. } {
    return Sent {}
  }

  json.decode_saved<Sent>(saved) catch _ { fail DamagedRecord { path: sent_path(night) } }
}

fn Queue.unreported_names(self, night: Str) -> List<Text> {
  names = @folder.list_names("{pending}/{night}")
  sent = Set.of(@sent(night).names)
  names.filter(name => not is_hidden(name) and not sent.has(name))
}

pub fn Queue.unreported(self, night: Str) -> Unreported {
  var left = Unreported {}
  for name in @unreported_names(night) {
    path = "{pending}/{night}/{name}"
    sample = Sample.read(name, @folder.read(path, max_file_bytes)) catch e {
      reason: Text = match e {
        Unowned(why) => why.message
        io.Error(problem) if problem.reason is :too_large => "it's over {max_file_bytes >> 20} MiB"
        io.Error(problem) if problem.reason is :denied | :link | :is_folder | :not_file => {
          "{problem.reason}"
        }
        // This may pass, and carrying on would leave the sample out of its owner's report.
        io.Error(problem) => fail problem
      }

      left.skipped.push(Skipped { path, reason })
      continue
    }

    left.samples.push(sample)
  }

  left
}

// This records samples and not people, so that a file whose address is corrected still gets sent.
pub fn Queue.mark_sent(self, night: Str, report: Report) {
  // The record keeps the names that it had, and gains just this report's.
  claim before io.Folder.save(_, path, contents, _) {
    path == sent_path(night)
      and last Queue.sent(night: night) returned earlier
      and contents
        == json.encode(Sent { names: earlier.names + report.samples.map(sample => sample.name) })
  }

  names = @sent(night).names + report.samples.map(sample => sample.name)
  @folder.save(sent_path(night), json.encode(Sent { names }))
}

pub fn Queue.archive_if_finished(self, night: Str) {
  // A night isn't put away while any of its samples is unreported.
  claim before io.Folder.rename(_, _, _, _) {
    last Queue.unreported_names(night: night) returned names and names.is_empty()
  }

  if @unreported_names(night).is_empty() {
    @folder.rename("{pending}/{night}", "{reported}/{night}")
  }
}
