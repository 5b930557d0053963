// nightly-index QUEUE --relay HOST:PORT --from ADDRESS
// nightly-index --print FILE
import cli
import io
import settings
import system
import zone
import ./analysis
import ./indexing { Settings }
import ./monoclinic
import ./nightly { Lab }
import ./pattern { Percent }
import ./preview
import ./queue { Queue }
import ./refine { Criteria }
import ./relay { Relay }
import ./search

// Nothing leaves this machine but through `deliver`, whose claim says who gets it.
claim never uses network except [nightly.deliver]

// These are the only ways that files change, so that none gets around the claims about them.
claim never uses files except [
  files.read,
  io.Folder.open_to_edit,
  io.Folder.lock,
  io.Folder.make_folders,
  io.Folder.remove_folder_if_empty,
  io.Folder.remove,
  io.Folder.rename,
  io.Folder.save,
]

claim never uses io.Folder.remove except [Queue.take_entry]
claim never uses io.Folder.save except [Queue.mark_sent]
claim never uses io.Folder.rename except [Queue.gather, Queue.archive_if_finished]

// Files are read under a limit, since anyone can queue one that's too large for memory.
claim before io.Folder.read(_, _, max_bytes) { max_bytes <= 16 << 20 }
claim before io.read(_, max_bytes) { max_bytes <= 16 << 20 }

// Every sample is searched with the settings that the manager gave.
claim before search.index(_, used) {
  any cli.read<Options>(_, _, _, _, _) returned options { is_as_given(used, options) }
}

claim before monoclinic.index(_, _, used) {
  any cli.read<Options>(_, _, _, _, _) returned options { is_as_given(used, options) }
}

claim before analysis.analyze(_, _, _, time_limit) {
  any cli.read<Options>(_, _, _, _, _) returned options { time_limit == options.time_limit }
}

type MaxIndex = Int where 1 <= it <= 9
type LowLines = Int where 3 <= it <= 20
type CellCount = Int where it >= 1
type Tolerance = F64 where 0.0001 <= it <= 1.0, "must be 0.0001 to 1"
type MaxEdge = F64 where 1.0 <= it <= 1000.0, "must be 1 to 1000"
type TimeLimit = Duration where it > 0s, "must be above 0"

// Indexes the queued powder patterns, and emails each submitter their best cells.
data Options {
  queue: cli.File?,
  relay: cli.Setting?,          // the lab's mail relay (required with QUEUE)
  from: Text?,                  // the address that reports come from (required with QUEUE)
  print: cli.File?,             // print this one sample's report, in place of running QUEUE
  no_tls: Bool,                 // send in plain text, for a relay without STARTTLS
  max_index: MaxIndex = 3,      // the largest Miller index in a trial
  low_lines: LowLines = 7,      // form trials from this many of the first lines
  weak: Percent = 2.0,          // set aside peaks below this much of the highest intensity
  tolerance: Tolerance = 0.03,  // how far in 2θ an indexed line may be off
  max_edge: MaxEdge = 30.0,     // the longest cell edge
  cells: CellCount = 5,         // how many cells to list, and as many monoclinic ones
  time_limit: TimeLimit = 1h,   // the CPU time that each of a sample's two searches may take
}

Options is cli.Cli {
  queue as "QUEUE"
  relay as "--relay HOST:PORT"
  from as "--from ADDRESS"
  print as "--print FILE"
  weak as "--weak PERCENT"
  tolerance as "--tolerance DEGREES"
  max_edge as "--max-edge ANGSTROMS"
}

spec fn is_as_given(used: Settings, options: Options) -> Bool {
  used.max_index == options.max_index
    and used.low_lines == options.low_lines
    and used.cell_count == options.cells
    and used.criteria.tolerance == options.tolerance
    and used.criteria.max_edge == options.max_edge
    and used.weak == options.weak
}

fn Options.search_settings(self) -> Settings {
  Settings {
    max_index: @max_index,
    low_lines: @low_lines,
    cell_count: @cells,
    criteria: Criteria { tolerance: @tolerance, max_edge: @max_edge },
    weak: @weak,
  }
}

fn misuse(message: LogLine) -> cli.Error { cli.invalid("nightly-index", message) }

// The mail's options are checked here and not as they're read, because --print ignores them.
fn Options.lab(self) -> Lab {
  address = @relay else fail misuse("--relay is needed")
  peer = settings.parse_peer(address.setting())
    else fail misuse("--relay has to be HOST:PORT, with both parts")
  from = @from else fail misuse("--from is needed")
  Lab {
    relay: Relay { peer, uses_tls: not @no_tls },
    sender: relay.parse_sender(from) else fail misuse("--from isn't an email address"),
    settings: @search_settings(),
    time_limit: @time_limit,
  }
}

fn main() -> u8 {
  // With --print, there's no run, and so nothing is mailed and no file changes.
  claim never uses network except [run_queue]
  claim never uses files except [files.read, run_queue]
  claim before run_queue(_) {
    every cli.read<Options>(_, _, _, _, _) returned options { options.print is none }
  }

  options = cli.read<Options>("nightly-index") catch e { return cli.report(e) }
  file = options.print else return run_queue(options)
  if options.queue is not none {
    return cli.report(misuse("--print takes one FILE, and no QUEUE"))
  }

  preview.print(file.path(), options.search_settings(), options.time_limit)
}

fn run_queue(options: Options) -> u8 {
  lab = options.lab() catch e { return cli.report(e) }
  folder = options.queue else return cli.report(misuse("QUEUE is needed"))
  local = zone.local(system.time_zone()) catch e { return io.report(2, "nightly-index: {e}") }
  queue = Queue.open(folder.path()) catch e {
    if e.reason is :busy {
      return io.report(2, "nightly-index: another run has the queue")
    }

    return io.report(2, "nightly-index: {e}")
  }

  is_complete = nightly.run(lab, queue, local.to_local(Clock.now()).date) catch e {
    return io.report(2, "nightly-index: {e}")
  }

  if is_complete { 0 } else { 1 }
}
