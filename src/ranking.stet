// Puts a sample's refined cells in order.
import ./cell { Cell }
import ./merit
import ./pattern { Line, Pattern }
import ./refine

pub type Merit = F64 where it >= 0.0
pub type Evidence = F64 where it >= -F64.infinity()  // This rules out NaN, which has no order.

// What a cell is ranked by. Reports don't show the evidence, so that nobody takes it for a merit.
pub type Standing = merit(Merit) | no_merit(Evidence)

pub data Candidate { cell: Cell, standing: Standing }

// There's a gap after a line whose d is over this many times the next one's. A smaller ratio would
// often cut off a crystal's own lines.
const gap_ratio = 1.5

// Returns the lines that the cell is judged by. Any cell's lines are crowded at a peak that's far
// above the rest, so counting up to there is slow, and makes its matches lower down look like luck.
fn without_far_peaks(cell: Cell, lines: [Line], tolerance: F64) -> [Line] {
  // Only the highest lines are left out, and at most a quarter of them all.
  claim result.size <= lines.size and identical(result, lines[..result.size])
  claim 4 * result.size >= 3 * lines.size

  for at in lines.size - lines.size / 4..lines.size {
    if lines[at - 1].d_spacing() <= gap_ratio * lines[at].d_spacing() { continue }

    // It takes three lines to give a cell. If those below the gap are noise, its own are above.
    if lines[..at].count(line => refine.indexes(cell, line, tolerance)) >= 3 { return lines[..at] }
  }

  lines
}

// Returns −ln of the chance that the cell would index so many lines by luck. Counting the indexed
// lines won't do, because a large wrong cell that covers an impurity would beat the right one.
fn evidence(cell: Cell, pattern: Pattern, tolerance: F64) -> Evidence {
  lines = without_far_peaks(cell, pattern.lines, tolerance)
  last = lines.last() else panic("a cell comes from three lines")
  predicted = cell.count_lines_up_to(last.window(tolerance).high)
  lucky_match = 1.0 - (-2.0 * tolerance * F64(predicted) / last.two_theta).exp()

  // Each free parameter can be made to fit one line.
  indexed = lines.count(line => refine.indexes(cell, line, tolerance))
  F64(cell.lattice.system.basis().size - indexed) * lucky_match.ln()
}

// The candidate's merit is its own cell's M20, and it has one just if the pattern is long enough.
pub spec fn has_its_merit(candidate: Candidate, pattern: Pattern) -> Bool {
  match candidate.standing {
    :merit(value) => pattern.lines.size >= 20 and merit.m20(candidate.cell, pattern) == value
    :no_merit(_) => pattern.lines.size < 20
  }
}

pub fn Candidate.new(cell: Cell, pattern: Pattern, tolerance: F64) -> Candidate {
  claim identical(result.cell, cell)
  claim has_its_merit(result, pattern)

  if merit.m20(cell, pattern) is some(value) { return Candidate { cell, standing: :merit(value) } }
  Candidate { cell, standing: :no_merit(evidence(cell, pattern, tolerance)) }
}

// Lower is better, and a tie goes to the higher symmetry.
fn Candidate.rank(self) -> (F64, Int) {
  match @standing {
    :merit(value) => (-value, Int(@cell.lattice))
    :no_merit(value) => (-value, Int(@cell.lattice))
  }
}

pub spec fn outranks(one: Candidate, other: Candidate) -> Bool {
  match one.standing {
    :merit(higher) => other.standing is :merit(lower) and higher > lower
    :no_merit(higher) => other.standing is :no_merit(lower) and higher > lower
  }
}

pub spec fn is_best_first(cells: [Candidate]) -> Bool {
  every j in 0..cells.size {
    every i in 0..j { not outranks(cells[j], cells[i]) }
  }
}

// Returns the best `count` different cells. Many trials refine to nearly the same one.
pub fn best(candidates: [Candidate], count: Int) -> List<Candidate> {
  claim is_best_first(result)
  claim if count >= 0 { result.size <= count }
  claim every kept in result {
    any candidate in candidates { identical(kept, candidate) }
  }

  // The best cell is never lost.
  claim if count > 0 {
    every candidate in candidates { result.size > 0 and not outranks(candidate, result[0]) }
  }

  ranked = candidates.sorted_by(each => each.rank())
  prove is_best_first(ranked)
  var kept = List<Candidate>()
  for at, candidate in ranked {
    invariant every later in at..ranked.size {
      every better in kept { not outranks(ranked[later], better) }
    }

    invariant if at == 0 { kept.size == 0 } else { kept.size > 0 and identical(kept[0], ranked[0]) }

    if kept.size == count { break }
    if not kept.any(better => better.cell.is_same_as(candidate.cell)) { kept.push(candidate) }
  }

  kept
}

// A triple can give millions of cells, so the losers are dropped after each batch of this many.
pub const batch_size = 1000

// Adds a candidate to a list of which only the best `count` will be wanted. The list isn't kept in
// order, so it still has to go through `best` at the end.
pub fn add_contender(edit contenders: List<Candidate>, candidate: Candidate, count: Int) {
  claim every kept in contenders {
    identical(kept, candidate) or any earlier in old contenders { identical(kept, earlier) }
  }

  contenders.push(candidate)

  // `--cells` may be the largest Int, so `count + batch_size` could overflow.
  if contenders.size - batch_size >= count { contenders = best(contenders, count) }
}
