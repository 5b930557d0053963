// nightly-index QUEUE --relay HOST:PORT --from ADDRESS
import cli
import io
import settings
import system
import zone
import ./nightly { Lab }
import ./queue { Queue }
import ./refine { Criteria }
import ./relay { Relay }
import ./search

// Nothing leaves this machine but through `deliver`, whose claim says who gets it.
claim never uses network except [nightly.deliver]

// These are the only ways that files change, so that none gets around the claims about them.
claim never uses files except [
  files.read,
  io.Folder.open_to_edit,
  io.Folder.lock,
  io.Folder.make_folders,
  io.Folder.remove_folder_if_empty,
  io.Folder.remove,
  io.Folder.rename,
  io.Folder.save,
]

claim never uses io.Folder.remove except [Queue.take_entry]
claim never uses io.Folder.save except [Queue.mark_sent]
claim never uses io.Folder.rename except [Queue.gather, Queue.archive_if_finished]

// Files are read under a limit, since anyone can queue one that's too large for memory.
claim before io.Folder.read(_, _, max_bytes) { max_bytes <= 16 << 20 }

// Every sample is searched with the settings that the manager gave.
claim before search.index(_, used) {
  any cli.read<Options>(_, _, _, _, _) returned options { is_as_given(used, options) }
}

claim before nightly.analyze(_, _, _, time_limit) {
  any cli.read<Options>(_, _, _, _, _) returned options { time_limit == options.time_limit }
}

type MaxIndex = Int where 1 <= it <= 9
type LowLines = Int where 3 <= it <= 20
type CellCount = Int where it >= 1
type Tolerance = F64 where 0.0001 <= it <= 1.0, "must be 0.0001 to 1"
type MaxEdge = F64 where 1.0 <= it <= 1000.0, "must be 1 to 1000"
type TimeLimit = Duration where it > 0s, "must be above 0"

// Indexes the queued powder patterns, and emails each submitter their best cells.
data Options {
  queue: cli.File,
  relay: settings.Peer,         // the lab's mail relay
  from: Text,                   // the address that reports come from
  no_tls: Bool,                 // send in plain text, for a relay without STARTTLS
  max_index: MaxIndex = 3,      // the largest Miller index in a trial
  low_lines: LowLines = 7,      // take triples from this many of the first lines
  tolerance: Tolerance = 0.03,  // how far in 2θ an indexed line may be off
  max_edge: MaxEdge = 30.0,     // the longest cell edge
  cells: CellCount = 5,         // how many cells to list for a sample
  time_limit: TimeLimit = 1h,   // the CPU time that one sample may take
}

Options is cli.Cli {
  queue as "QUEUE"
  from as "--from ADDRESS"
  tolerance as "--tolerance DEGREES"
  max_edge as "--max-edge ANGSTROMS"
}

spec fn is_as_given(used: search.Settings, options: Options) -> Bool {
  used.max_index == options.max_index
    and used.low_lines == options.low_lines
    and used.cell_count == options.cells
    and used.criteria.tolerance == options.tolerance
    and used.criteria.max_edge == options.max_edge
}

fn Options.lab(self) -> Lab {
  Lab {
    relay: Relay { peer: @relay, uses_tls: not @no_tls },
    sender: relay.parse_sender(@from)
      else fail cli.invalid("nightly-index", "--from isn't an email address"),
    settings: search.Settings {
      max_index: @max_index,
      low_lines: @low_lines,
      cell_count: @cells,
      criteria: Criteria { tolerance: @tolerance, max_edge: @max_edge },
    },
    time_limit: @time_limit,
  }
}

fn main() -> u8 {
  options = cli.read<Options>("nightly-index") catch e { return cli.report(e) }
  lab = options.lab() catch e { return cli.report(e) }
  local = zone.local(system.time_zone()) catch e { return io.report(2, "nightly-index: {e}") }
  queue = Queue.open(options.queue.path()) catch e {
    if e.reason is :busy {
      return io.report(2, "nightly-index: another run has the queue")
    }

    return io.report(2, "nightly-index: {e}")
  }

  is_complete = nightly.run(lab, queue, local.to_local(Clock.now()).date) catch e {
    return io.report(2, "nightly-index: {e}")
  }

  if is_complete { 0 } else { 1 }
}
