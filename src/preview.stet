// Prints one sample's report, in place of a night's run.
import io
import system
import ./analysis
import ./indexing { Settings }
import ./letter
import ./sample { Sample, Unowned, max_file_bytes }

// Returns the exit code. It takes no lock, so the file may be in a queue that a run has.
pub fn print(path: Path, settings: Settings, time_limit: Duration) -> u8 {
  // Printing mails nothing and changes no file.
  claim never uses network
  claim never uses files except [files.read]

  shown = path.display()
  name = shown.cut_last('/').1 else shown
  sample = Sample.read(name, io.read(path, max_file_bytes)) catch e {
    return match e {
      Unowned(why) => {
        reason = system.unquoted_line(why.message)
        io.report(1, "nightly-index: {shown} would be mailed to nobody: {reason}")
      }
      io.Error(problem) => io.report(1, "nightly-index: {problem}")
    }
  }

  text = letter.body([sample], settings, (_, pattern) => {
    analysis.analyze(sample.name, pattern, settings, time_limit)
  })

  io.write_stdout(text) catch e { return io.report(1, "nightly-index: output was lost: {e}") }
  0
}
