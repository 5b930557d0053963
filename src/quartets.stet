// Forms monoclinic trial cells by giving small Miller indices to four observed lines.
import ./cell { Cell }
import ./fit { Fit }
import ./form { Miller }
import ./lattice { Lattice }
import ./pattern { Line, Pattern }
import ./trials

// There are far too many trials to try them all. So, as in TREOR, a quartet's lower two lines and
// its upper two get indices with h + k + |l| up to these sums, or up to the bound if that's larger.
const lower_sum = 3
const upper_sum = 4

// Four different lines of one pattern.
pub type Quartet { pub readonly lines: [Line; 4] }
  claim @lines[0].two_theta < @lines[1].two_theta < @lines[2].two_theta < @lines[3].two_theta

pub spec fn is_from_low_lines(quartet: Quartet, pattern: Pattern, low_lines: Int) -> Bool {
  every line in quartet.lines {
    any at in 0..pattern.lines.size { at < low_lines and identical(line, pattern.lines[at]) }
  }
}

// Returns every way to choose four of the first `low_lines` lines.
pub fn all(pattern: Pattern, low_lines: Size) -> List<Quartet> {
  claim every quartet in result { is_from_low_lines(quartet, pattern, low_lines) }

  lines = pattern.lines
  var found = List<Quartet>()
  for fourth in 0..min(low_lines, lines.size) {
    for third in 0..fourth {
      for second in 0..third {
        for first in 0..second {
          found.push(Quartet { lines: [lines[first], lines[second], lines[third], lines[fourth]] })
        }
      }
    }
  }

  found
}

// Returns the lattice's lines that are within the bound and have a small sum. Where h is 0, a
// negative l would only repeat a line.
fn small_indices(lattice: Lattice, max_index: Size, sum: Int) -> List<Miller> {
  claim every index in result { trials.is_within(index, max_index) }

  max_sum = max(sum, max_index)
  var found = List<Miller>()
  for h in 0..=max_index {
    for k in 0..=max_index {
      for l in -max_index..=max_index {
        if h == 0 and l < 0 or h + k + l.abs() > max_sum { continue }
        index = Miller { h, k, l }
        if lattice.allows(index) { found.push(index) }
      }
    }
  }

  found
}

// Returns the cell in which the quartet's lines have these indices, if there is one.
fn trial_cell(lattice: Lattice, quartet: Quartet, indices: [Miller; 4], max_edge: F64) -> Cell? {
  var fit = Fit.new(:monoclinic)
  for i in 0..4 { fit.add(quartet.lines[i], indices[i]) }
  form = try fit.solve()

  // Other indices give this cell in its standard setting.
  cell = try Cell.new(lattice, form, max_edge)
  if cell.form == form { cell } else { none }
}

// The cell comes from giving the quartet's lines indices that are within the bound.
pub spec fn is_trial(cell: Cell, quartet: Quartet, max_index: Int, max_edge: F64) -> Bool {
  any lattice: Lattice, indices: [Miller; 4] {
    identical(trial_cell(lattice, quartet, indices, max_edge), some(cell))
      and every index in indices { trials.is_within(index, max_index) }
  }
}

// Passes `visit` each monoclinic cell that the quartet gives.
pub fn each_trial(quartet: Quartet, max_index: Size, max_edge: F64, visit: fn(Cell)) {
  claim before trial_cell(_, used, indices, _) {
    identical(used, quartet) and every index in indices { trials.is_within(index, max_index) }
  } except [visit]

  for lattice in [Lattice.monoclinic_c, Lattice.monoclinic_p] {
    lower = small_indices(lattice, max_index, lower_sum)
    upper = small_indices(lattice, max_index, upper_sum)
    for first in lower {
      for second in lower {
        for third in upper {
          for fourth in upper {
            cell =
              trial_cell(lattice, quartet, [first, second, third, fourth], max_edge) else continue
            visit(cell)
          }
        }
      }
    }
  }
}
