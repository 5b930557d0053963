// Puts a sample's refined cells in order.
import ./cell { Cell }
import ./merit
import ./pattern { Pattern }
import ./refine

pub type Merit = F64 where it >= 0.0

// What a cell is ranked by. Reports don't show `evidence`, so that nobody takes it for a merit.
pub type Standing = merit(Merit) | no_merit(evidence: F64)

pub data Candidate { cell: Cell, standing: Standing }

// Returns −ln of the chance that the cell would index so many lines by luck. Counting the indexed
// lines won't do, because a large wrong cell that covers an impurity would beat the right one.
fn evidence(cell: Cell, pattern: Pattern, tolerance: F64) -> F64 {
  last = pattern.lines.last() else panic("a cell comes from three lines")
  predicted = cell.count_lines_up_to(last.q + tolerance * last.q_per_degree)
  lucky_match = 1.0 - (-2.0 * tolerance * F64(predicted) / last.two_theta).exp()

  // Each free parameter can be made to fit one line.
  indexed = pattern.lines.count(line => refine.indexes(cell, line, tolerance))
  F64(cell.lattice.system.basis().size - indexed) * lucky_match.ln()
}

pub fn Candidate.new(cell: Cell, pattern: Pattern, tolerance: F64) -> Candidate {
  claim (result.standing is :no_merit(_)) == (pattern.lines.size < 20)
  claim if result.standing is :merit(value) { merit.m20(result.cell, pattern) == value }

  if merit.m20(cell, pattern) is some(value) { return Candidate { cell, standing: :merit(value) } }
  Candidate { cell, standing: :no_merit(evidence(cell, pattern, tolerance)) }
}

// Lower is better, and a tie goes to the higher symmetry.
fn Candidate.rank(self) -> (F64, Int) {
  match @standing {
    :merit(value) => (-value, Int(@cell.lattice))
    :no_merit(value) => (-value, Int(@cell.lattice))
  }
}

pub spec fn outranks(one: Candidate, other: Candidate) -> Bool {
  one.standing is :merit(higher) and other.standing is :merit(lower) and higher > lower
}

pub spec fn is_best_first(cells: [Candidate]) -> Bool {
  every j in 0..cells.size {
    every i in 0..j { not outranks(cells[j], cells[i]) }
  }
}

// Returns the best `count` different cells. Many trials refine to nearly the same one.
pub fn best(candidates: [Candidate], count: Int) -> List<Candidate> {
  claim is_best_first(result)

  var kept = List<Candidate>()
  for candidate in candidates.sorted_by(each => each.rank()) {
    if kept.size == count { break }
    if not kept.any(better => better.cell.is_same_as(candidate.cell)) { kept.push(candidate) }
  }

  kept
}
