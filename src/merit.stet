// De Wolff's figure of merit (J. Appl. Cryst. 1, 108, 1968).
import ./cell { Cell }
import ./pattern { Line, Pattern }

pub const lines_needed = 20

// Calculated positions can fit perfectly, which would make the merit infinite. So a mean
// discrepancy counts as at least this much of Q20, which is far below any measurement's error.
const least_discrepancy = 1e-7

// Two settings of one lattice have the same merit, but for rounding error near the twelfth digit.
// Keeping eight digits makes that a tie.
fn without_noise(merit: F64) -> F64 {
  scale = F64(10.0).pow(8.0 - merit.log10().ceil())
  (merit * scale).round() / scale
}

// M20 = Q20 / (2 × mean |Q observed − Q calculated| × N20)
fn de_wolff(cell: Cell, lines: [Line]) -> F64 {
  require lines.size == 20

  q20 = lines[19].q
  var total = 0.0
  for line in lines { total += (cell.nearest_line(line.q).q - line.q).abs() }
  discrepancy = max(total / 20.0, least_discrepancy * q20)

  // The line that indexes the twentieth counts, even if it's calculated a little above it.
  n20 = cell.count_lines_up_to(max(q20, cell.nearest_line(q20).q))
  without_noise(q20 / (2.0 * discrepancy * F64(n20)))
}

pub fn m20(cell: Cell, pattern: Pattern) -> F64? {
  claim (result is none) == (pattern.lines.size < 20)
  claim if result is some(merit) { identical(merit, de_wolff(cell, pattern.lines[..20])) }

  if pattern.lines.size < lines_needed { return none }
  de_wolff(cell, pattern.lines[..lines_needed])
}

// Nothing after the twentieth line can raise or lower a cell's merit.
pub proof fn later_lines_are_ignored(cell: Cell, one: Pattern, other: Pattern) {
  require one.lines.size >= 20, other.lines.size >= 20
  require identical(one.lines[..20], other.lines[..20])

  claim identical(m20(cell, one), m20(cell, other))
}
