// Runs both searches on one sample's pattern.
import tasks
import ./indexing { Indexing, Settings }
import ./merit
import ./monoclinic
import ./pattern { Pattern }
import ./search
import ./warning { warn }

// What came of searching one pattern.
pub type Outcome = indexed(Indexing) | monoclinic_stopped(Indexing) | not_indexed(reason: Text)

// A sample that stopped the run would stop every restart too. So each search runs apart, and under
// a limit.
pub fn analyze(name: Str, pattern: Pattern, settings: Settings, time_limit: Duration) -> Outcome {
  // Whatever becomes of the monoclinic search, the sample keeps the other systems' cells.
  claim if result is :not_indexed(_) { monoclinic.index never called }
  claim if result is :indexed(all) {
    any search.index(_, _) returned others { monoclinic.only_adds_to(all.cells, others.cells) }
  }

  claim if result is :monoclinic_stopped(kept) {
    any search.index(_, _) returned others { identical(kept, others) }
  }

  // It has to beat those cells, on the same pattern.
  claim before monoclinic.index(searched, cells, _) {
    identical(searched, pattern)
      and any search.index(_, _) returned others { identical(cells, others.cells) }
  }

  limits = tasks.Limits { cpu: :total(time_limit) }
  others = tasks.isolated(limits, f: () => search.index(pattern, settings)) catch stop {
    warn("the search of {name} was stopped, and its report will say so")
    return :not_indexed(
      if stop.reason is :cpu {
        "searching its {pattern.lines.size} lines took more than {time_limit} of CPU time"
      } else {
        "the search was stopped ({stop.reason})"
      }
    )
  }

  if pattern.lines.size < merit.lines_needed { return :indexed(others) }
  all = tasks.isolated(limits, f: () => monoclinic.index(pattern, others.cells, settings)) catch _ {
    warn("the monoclinic search of {name} was stopped, and its report will say so")
    return :monoclinic_stopped(others)
  }

  :indexed(all)
}
