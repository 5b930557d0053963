import ./crystals { Crystal, Edge, copper }
import ./lattice { Lattice }

fn candidate(edge: Edge, standing: Standing, lattice: Lattice = :cubic_p) -> Candidate {
  Candidate { cell: Crystal.new(lattice, edge, edge, edge).cell(), standing }
}

test "the highest merits are kept, each cell at its best" {
  low = candidate(4000, :merit(3.0))
  middle = candidate(5000, :merit(20.0))
  high = candidate(6000, :merit(90.0))
  nearly_high = candidate(6001, :merit(80.0))
  expect best([nearly_high, low, high, middle], 2) == [high, middle]
  expect best([nearly_high, low, high, middle], 9) == [high, middle, low]
  expect best([], 9).is_empty()
}

test "a tie goes to the higher symmetry" {
  cube = candidate(5000, :merit(20.0))
  expect best([candidate(5000, :merit(20.0), :tetragonal_p), cube], 1) == [cube]
}

test "without a merit, silicon beats a cell that also covers its impurity" {
  silicon = Crystal.new(:cubic_f, 5431, 5431, 5431)
  pattern = Pattern.new(copper, silicon.positions(11, 0.005) + [crystals.two_theta(5.0 / 29.496)])
  right = Candidate.new(silicon.cell(), pattern, 0.03)
  larger = Candidate.new(Crystal.new(:cubic_p, 5431, 5431, 5431).cell(), pattern, 0.03)
  unrelated = Candidate.new(Crystal.new(:cubic_f, 4000, 4000, 4000).cell(), pattern, 0.03)
  expect pattern.lines.all(line => refine.indexes(larger.cell, line, 0.03))
  expect best([unrelated, larger, right], 3) == [right, larger, unrelated]
}
