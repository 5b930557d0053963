// Puts a sample's refined cells in order.
import ./cell { Cell }
import ./merit
import ./pattern { Pattern }
import ./refine

pub type Merit = F64 where it >= 0.0

// What a cell is ranked by. A pattern that's too short for a merit prefers the cell that leaves
// fewest lines unindexed, and then the one that predicts fewest.
pub type Standing = merit(Merit) | no_merit(unindexed: Int, predicted: Int)

pub data Candidate { cell: Cell, standing: Standing }

pub fn Candidate.new(cell: Cell, pattern: Pattern, tolerance: F64) -> Candidate {
  claim (result.standing is :no_merit(_, _)) == (pattern.lines.size < 20)
  claim if result.standing is :merit(value) { merit.m20(result.cell, pattern) == value }

  if merit.m20(cell, pattern) is some(value) { return Candidate { cell, standing: :merit(value) } }
  last = pattern.lines.last() else panic("a cell comes from three lines")
  unindexed = pattern.lines.count(line => not refine.indexes(cell, line, tolerance))
  predicted = cell.count_lines_up_to(last.q + tolerance * last.q_per_degree)
  Candidate { cell, standing: :no_merit(unindexed, predicted) }
}

// Lower is better, and a tie goes to the higher symmetry.
fn Candidate.rank(self) -> (F64, Int, Int, Int) {
  match @standing {
    :merit(value) => (-value, 0, 0, Int(@cell.lattice))
    :no_merit(unindexed, predicted) => (0.0, unindexed, predicted, Int(@cell.lattice))
  }
}

pub spec fn outranks(one: Candidate, other: Candidate) -> Bool {
  one.standing is :merit(higher) and other.standing is :merit(lower) and higher > lower
}

pub spec fn is_best_first(cells: [Candidate]) -> Bool {
  every j in 0..cells.size {
    every i in 0..j { not outranks(cells[j], cells[i]) }
  }
}

// Returns the best `count` different cells. Many trials refine to nearly the same one.
pub fn best(candidates: [Candidate], count: Int) -> List<Candidate> {
  claim is_best_first(result)

  var kept = List<Candidate>()
  for candidate in candidates.sorted_by(each => each.rank()) {
    if kept.size == count { break }
    if not kept.any(better => better.cell.is_same_as(candidate.cell)) { kept.push(candidate) }
  }

  kept
}
