// Refines a trial cell against observed lines.
import ./cell { Cell }
import ./fit { Fit }
import ./form { Miller }
import ./pattern { Line }

// What a cell has to meet. It indexes a line that it predicts within `tolerance` degrees of 2θ, and
// none of its edges is longer than `max_edge` ångströms.
pub data Criteria { tolerance: F64, max_edge: F64 }

const first_stage_lines = 10

// A right cell settles in two or three passes. A wrong one may swap lines back and forth forever.
const max_passes = 8

// Returns the indices of a calculated line within the tolerance, preferring the nearest in Q.
fn index_of(cell: Cell, line: Line, tolerance: F64) -> Miller? {
  window = line.window(tolerance)
  nearest = cell.nearest_line(line.q)
  if window.has(nearest.q) { return nearest.index }

  // Q isn't linear in 2θ, so the window is wider on one side, and a farther line may be in it.
  if (nearest.q - line.q).abs() > max(line.q - window.low, window.high - line.q) { return none }
  central = cell.nearest_line((window.low + window.high) / 2.0)
  if window.has(central.q) { central.index } else { none }
}

pub fn indexes(cell: Cell, line: Line, tolerance: F64) -> Bool {
  index_of(cell, line, tolerance) is not none
}

// Fits a cell to the lines that this one indexes.
fn refit(cell: Cell, lines: [Line], criteria: Criteria) -> Cell? {
  // Every line that the cell indexes goes into the fit, and no other does.
  claim every line in lines {
    if indexes(cell, line, criteria.tolerance) {
      any Fit.add(_, added, _) returned _ { identical(added, line) }
    }
  }

  claim before Fit.add(_, added, _) { indexes(cell, added, criteria.tolerance) }

  var fit = Fit.new(cell.lattice.system)
  for line in lines {
    if index_of(cell, line, criteria.tolerance) is some(index) { fit.add(line, index) }
  }

  Cell.new(cell.lattice, try fit.solve(), criteria.max_edge)
}

spec fn is_fitted_to(cell: Cell, lines: [Line], criteria: Criteria) -> Bool {
  any earlier: Cell {
    refit(earlier, lines, criteria) is some(fitted)
      and (identical(fitted, cell) or fitted.form == cell.form)
  }
}

// Returns none if the lines that match don't give a cell that meets the criteria.
pub fn refine(trial: Cell, lines: [Line], criteria: Criteria) -> Cell? {
  // Whatever the early stages use, the cell that comes out was fitted to all the lines.
  claim if result is some(refined) { is_fitted_to(refined, lines, criteria) }
  claim if result is some(refined) { refined.lattice == trial.lattice }

  // A trial's error grows with the angle, so that it would give high lines the wrong indices. The
  // low lines therefore go first, where there are enough of them to improve it.
  var cell = trial, stage = first_stage_lines
  while stage < lines.size {
    if refit(cell, lines[..stage], criteria) is some(better) { cell = better }
    stage *= 2
  }

  for pass in 0..max_passes {
    invariant pass == 0 or is_fitted_to(cell, lines, criteria)

    next = try refit(cell, lines, criteria)
    if next.form == cell.form { break }
    cell = next
  }

  cell
}
