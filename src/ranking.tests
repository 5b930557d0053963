import ./crystals { Crystal, Edge, pattern_of }
import ./lattice { Lattice }
import ./pattern { TwoTheta }

fn candidate(edge: Edge, standing: Standing, lattice: Lattice = :cubic_p) -> Candidate {
  Candidate { cell: Crystal.new(lattice, edge, edge, edge).cell(), standing }
}

test "the highest merits are kept, each cell at its best" {
  low = candidate(4000, :merit(3.0))
  middle = candidate(5000, :merit(20.0))
  high = candidate(6000, :merit(90.0))
  nearly_high = candidate(6001, :merit(80.0))
  expect best([nearly_high, low, high, middle], 2) == [high, middle]
  expect best([nearly_high, low, high, middle], 9) == [high, middle, low]
  expect best([], 9).is_empty()
}

test "losers are dropped after a batch, unless every cell is wanted" {
  (count, left) = each((1, 1), (Int.max_value(), batch_size + 1))
  winner = candidate(6000, :merit(90.0))
  var contenders: List<Candidate> = [winner]
  for _ in 0..batch_size {
    add_contender(edit contenders, candidate(4000, :merit(3.0)), count)
  }

  expect contenders.size == left and contenders[0] == winner
}

test "a tie goes to the higher symmetry" {
  cube = candidate(5000, :merit(20.0))
  expect best([candidate(5000, :merit(20.0), :tetragonal_p), cube], 1) == [cube]
}

test "without a merit, silicon beats a cell that also covers its impurity" {
  silicon = Crystal.new(:cubic_f, 5431, 5431, 5431)
  pattern = pattern_of(silicon.positions(11, 0.005) + [crystals.two_theta(5.0 / 29.496)])
  right = Candidate.new(silicon.cell(), pattern, 0.03)
  larger = Candidate.new(Crystal.new(:cubic_p, 5431, 5431, 5431).cell(), pattern, 0.03)
  unrelated = Candidate.new(Crystal.new(:cubic_f, 4000, 4000, 4000).cell(), pattern, 0.03)
  expect pattern.lines.all(line => refine.indexes(larger.cell, line, 0.03))
  expect best([unrelated, larger, right], 3) == [right, larger, unrelated]
}

type LineCount = Int where 6 <= it <= 17

// How many times a far peak's 1/d is that of the crystal's last line, in hundredths.
type Farness = Int where 151 <= it <= 600
type FarPeaks = List<Farness> where 1 <= it.size <= 2

// A synchrotron's wavelength leaves room for peaks far beyond a crystal's first lines.
fn synchrotron_pattern(q_values: [F64]) -> Pattern {
  angles = q_values.map(q => TwoTheta(2.0 * (0.1 * q.sqrt()).asin().to_degrees()))
  pattern_of(angles, wavelength: 0.2)
}

test "peaks far beyond a crystal's lines take nothing from its cell's standing" (
  lattice: Lattice,
  edges: [Edge; 3],
  line_count: LineCount,
  far_peaks: FarPeaks,
) {
  crystal = Crystal.new(lattice, edges[0], edges[1], edges[2])
  own = crystal.q_values(1.6).first_items(line_count)
  far = far_peaks.map(farness => own[own.size - 1] * (F64(farness) / 100.0).powi(2))
  expect Candidate.new(crystal.cell(), synchrotron_pattern(own + far), 0.03)
    == Candidate.new(crystal.cell(), synchrotron_pattern(own), 0.03)
}

// Returns how many lines a cube with a 10 Å edge is judged by, of those with these h² + k² + l².
fn judged_count(sums: [F64]) -> Int {
  cube = Crystal.new(:cubic_p, 10_000, 10_000, 10_000).cell()
  without_far_peaks(cube, synchrotron_pattern(sums.map(sum => sum / 100.0)).lines, 0.03).size
}

test "a peak is only far if d falls by more than 1.5 times, in the highest quarter of the lines" {
  expect judged_count([1.0, 2.0, 4.0, 9.01]) == 3
  expect judged_count([1.0, 2.0, 4.0, 8.99]) == 4
  expect judged_count([1.0, 2.0, 3.0, 4.0, 5.0, 6.0, 20.0, 21.0]) == 6
  expect judged_count([1.0, 2.0, 3.0, 4.0, 5.0, 20.0, 21.0]) == 7
  expect judged_count([1.0, 2.0, 3.0, 20.0, 21.0, 22.0, 24.0, 99.0]) == 7
  expect judged_count([1.0, 2.0, 99.0]) == 3 and judged_count([]) == 0
}

test "a crystal's lines aren't taken for far peaks because of noise below them" {
  silicon = Crystal.new(:cubic_f, 5431, 5431, 5431)
  noise: List<TwoTheta> = List.filled_by(9, i => 5.0 + F64(i))
  pattern = pattern_of(noise + silicon.positions(3, 0.005))
  right = Candidate.new(silicon.cell(), pattern, 0.03)
  doubled = Candidate.new(Crystal.new(:cubic_f, 10_862, 10_862, 10_862).cell(), pattern, 0.03)
  expect best([doubled, right], 1) == [right]
}
