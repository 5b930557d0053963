// What the two searches, search.stet and monoclinic.stet, are given and what they return.
import ./pattern { Line, Pattern, Percent }
import ./ranking { Candidate }
import ./refine { Criteria }

// The manager's choices for a search.
pub data Settings {
  max_index: Size,     // No trial has a Miller index beyond ± this.
  low_lines: Size,     // Trials come from this many of the first lines that aren't weak.
  cell_count: Int,     // Each search lists at most this many cells.
  criteria: Criteria,  // These say which lines a cell indexes, and how large it may be.
  weak: Percent,       // A line is set aside if it's below this much of the highest intensity.
}

// `unexplained` has the lines that none of `cells` indexes.
pub data Indexing { pattern: Pattern, cells: List<Candidate>, unexplained: List<Line> }

// A line is only called unexplained if it's the pattern's, and none of the listed cells indexes it.
// And no line goes unmentioned: it's called unexplained, or a listed cell indexes it.
pub spec fn accounts_for_lines(indexing: Indexing, tolerance: F64) -> Bool {
  (every line in indexing.unexplained {
    every candidate in indexing.cells { not refine.indexes(candidate.cell, line, tolerance) }
  })
    and (every listed in indexing.unexplained {
      any line in indexing.pattern.lines { identical(listed, line) }
    })
    and every line in indexing.pattern.lines {
      (any listed in indexing.unexplained { identical(listed, line) })
        or any candidate in indexing.cells { refine.indexes(candidate.cell, line, tolerance) }
    }
}

pub fn Indexing.new(pattern: Pattern, take cells: List<Candidate>, tolerance: F64) -> Indexing {
  claim accounts_for_lines(result, tolerance)

  unexplained = pattern.lines.filter(line => {
    not cells.any(candidate => refine.indexes(candidate.cell, line, tolerance))
  })

  Indexing { pattern, cells, unexplained }
}
