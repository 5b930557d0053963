// Refines a trial cell against all the observed lines.
import ./cell { Cell }
import ./fit { Fit }
import ./pattern { Line }

// What a cell has to meet. It indexes a line that it predicts within `tolerance` degrees of 2θ, and
// none of its edges is longer than `max_edge` ångströms.
pub data Criteria { tolerance: F64, max_edge: F64 }

const first_stage_lines = 10

// A right cell settles in two or three passes. A wrong one may swap lines back and forth forever.
const max_passes = 8

pub fn indexes(cell: Cell, line: Line, tolerance: F64) -> Bool {
  line.is_near(cell.nearest_line(line.q).q, tolerance)
}

// Gives each line the indices of the nearest calculated one, and fits a cell to those that match.
fn refit(cell: Cell, lines: [Line], criteria: Criteria) -> Cell? {
  // Every line that the cell indexes goes into the fit, and no other does.
  claim every line in lines {
    if indexes(cell, line, criteria.tolerance) {
      any Fit.add(_, added, _) returned _ { identical(added, line) }
    }
  }

  claim before Fit.add(_, added, _) { indexes(cell, added, criteria.tolerance) }

  var fit = Fit.new(cell.lattice.system)
  for line in lines {
    nearest = cell.nearest_line(line.q)
    if line.is_near(nearest.q, criteria.tolerance) { fit.add(line, nearest.index) }
  }

  Cell.new(cell.lattice, try fit.solve(), criteria.max_edge)
}

spec fn is_fitted_to(cell: Cell, lines: [Line], criteria: Criteria) -> Bool {
  any earlier: Cell {
    refit(earlier, lines, criteria) is some(fitted)
      and (identical(fitted, cell) or fitted.form == cell.form)
  }
}

// Returns none if the lines that match don't give a cell that meets the criteria.
pub fn refine(trial: Cell, lines: [Line], criteria: Criteria) -> Cell? {
  // Whatever the early stages use, the cell that comes out was fitted to all the lines.
  claim if result is some(refined) { is_fitted_to(refined, lines, criteria) }

  // A trial's error grows with the angle, so that it would give high lines the wrong indices. The
  // low lines therefore go first, where there are enough of them to improve it.
  var cell = trial, stage = first_stage_lines
  while stage < lines.size {
    if refit(cell, lines[..stage], criteria) is some(better) { cell = better }
    stage *= 2
  }

  for pass in 0..max_passes {
    invariant pass == 0 or is_fitted_to(cell, lines, criteria)

    next = try refit(cell, lines, criteria)
    if next.form == cell.form { break }
    cell = next
  }

  cell
}
