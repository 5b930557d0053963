import ./crystals { Crystal, Edge }
import ./lattice { Lattice }

fn candidate(edge: Edge, standing: Standing, lattice: Lattice = :cubic_p) -> Candidate {
  Candidate { cell: Crystal.new(lattice, edge, edge, edge).cell(), standing }
}

test "the highest merits are kept, each cell at its best" {
  low = candidate(4000, :merit(3.0))
  middle = candidate(5000, :merit(20.0))
  high = candidate(6000, :merit(90.0))
  nearly_high = candidate(6001, :merit(80.0))
  expect best([nearly_high, low, high, middle], 2) == [high, middle]
  expect best([nearly_high, low, high, middle], 9) == [high, middle, low]
  expect best([], 9).is_empty()
}

test "a tie goes to the higher symmetry" {
  cube = candidate(5000, :merit(20.0))
  expect best([candidate(5000, :merit(20.0), :tetragonal_p), cube], 1) == [cube]
}

test "without a merit, indexing more lines beats predicting fewer" {
  first = candidate(4000, :no_merit(0, 30))
  second = candidate(5000, :no_merit(0, 31))
  third = candidate(6000, :no_merit(1, 8))
  expect best([third, second, first], 3) == [first, second, third]
}
