import ./crystals { Crystal, Edge, pattern_of, triple_lattices, with_weak }
import ./pattern { TwoTheta }
import ./search_helpers { CellCount, Strays, check_unexplained, settings, stray_angles }

test "the true cell ranks first, in every lattice that triples reach" {
  crystal = Crystal.new(each(triple_lattices), 7130, 8410, 9270)

  // In the C lattice, it takes the fifth line to tell a from b.
  indexing = index(crystal.pattern(22, 0.005), settings(2, low_lines: 5))
  expect indexing.cells[0].cell.is_same_as(crystal.cell())
  expect indexing.cells[0].standing is :merit(value) and value > 30.0
  expect indexing.cells.size == 3 and indexing.unexplained.is_empty()
}

test "the last line pulls on the cell, however many come before it" {
  crystal = Crystal.new(:cubic_p, 8000, 8000, 8000)
  var positions = crystal.positions(each(11, 21, 41), 0.0)
  positions[positions.size - 1] += 0.02
  indexing = index(pattern_of(positions), settings(1, low_lines: 3))
  expect 7.999 < indexing.cells[0].cell.edges()[0] < 7.99999
}

test "a cell that takes one more low line, or a larger index, isn't found" {
  // In the C lattice, it takes the fifth line to tell a from b.
  centered = Crystal.new(:orthorhombic_c, 7130, 8410, 9270)
  without_fifth = index(centered.pattern(22, 0.005), settings(2, low_lines: 4))
  expect not without_fifth.cells.any(found => found.cell.is_same_as(centered.cell()))

  // Silicon's third line is 311.
  silicon = Crystal.new(:cubic_f, 5431, 5431, 5431)
  pattern = pattern_of([28.442, 47.303, 56.122])
  bound = each(2, 3)
  cells = index(pattern, settings(bound, cell_count: 1)).cells
  expect cells[0].cell.is_same_as(silicon.cell()) == (bound == 3)
}

test "a short pattern gets cells, but no merit" {
  crystal = Crystal.new(:tetragonal_p, 4590, 4590, 6100)
  indexing = index(crystal.pattern(19, 0.005), settings(1))
  expect indexing.cells[0].cell.is_same_as(crystal.cell())
  expect indexing.cells.all(found => found.standing is :no_merit(_))
}

test "an impurity is unexplained, even beyond the twentieth line" {
  crystal = Crystal.new(:cubic_p, 8000, 8000, 8000)
  pattern = pattern_of(crystal.positions(22, 0.005) + [26.0, 57.0])
  indexing = index(pattern, settings(1, cell_count: 1))
  expect indexing.cells[0].cell.is_same_as(crystal.cell())
  expect indexing.unexplained.map(line => line.two_theta) == [26.0, 57.0]
}

test "a line that only a lesser cell indexes isn't unexplained" {
  // The extra line is 720, which the centering rules out, and the primitive cube has.
  crystal = Crystal.new(:cubic_i, 8000, 8000, 8000)
  pattern = pattern_of(crystal.positions(25, 0.005) + [crystals.two_theta(53.0 / 64.0)])
  indexing = index(pattern, settings(2, cell_count: 20))
  expect not refine.indexes(indexing.cells[0].cell, pattern.lines[25], 0.03)
  expect indexing.unexplained.is_empty()
}

test "fewer than three lines give no cell, and stay unexplained" {
  pattern = Crystal.new(:cubic_p, 8000, 8000, 8000).pattern(each(0..=2), 0.0)
  expect index(pattern, settings(2)) == Indexing { pattern, cells: [], unexplained: pattern.lines }
}

// In thousandths of a degree.
type Tolerance = Int where 10 <= it <= 100
type LineCount = Int where 3 <= it <= 24

// A crystal's lines, mixed with some that aren't its own, and the settings to search them with.
data Mixture {
  lattice: Lattice,
  edges: [Edge; 3],
  line_count: LineCount,
  strays: Strays,
  tolerance: Tolerance,
  cell_count: CellCount,
}

fn Mixture.pattern(self) -> Pattern {
  crystal = Crystal.new(@lattice, @edges[0], @edges[1], @edges[2])
  pattern_of(crystal.positions(@line_count, 0.02) + stray_angles(@strays))
}

fn Mixture.settings(self) -> Settings {
  settings(1, cell_count: @cell_count, tolerance: F64(@tolerance) / 1000.0)
}

test "a line is unexplained just when the textbook puts no listed cell's line near it" (
  mixture: Mixture,
) {
  indexing = index(mixture.pattern(), mixture.settings())
  check_unexplained(indexing, mixture.settings().criteria.tolerance)
}

test "each listed cell has the textbook's M20" (mixture: Mixture) {
  pattern = Mixture { ..mixture, line_count: max(mixture.line_count, 20) }.pattern()
  for found in index(pattern, mixture.settings()).cells {
    // A small crystal runs out of lines before the twentieth.
    if pattern.lines.size < 20 {
      expect found.standing is :no_merit(_)
      continue
    }

    expected = Crystal.of(found.cell).m20(pattern.lines.map(line => line.two_theta))
    expect found.standing is :merit(value) and value.is_near(expected, 1e-6 * expected)
  }
}

// Returns every refined trial, with no shortlists on the way.
fn all_candidates(pattern: Pattern, settings: Settings) -> List<Candidate> {
  var all = List<Candidate>()
  for triple in trials.triples(pattern, settings.low_lines) {
    for lattice in triple_lattices {
      trials.each_trial(lattice, triple, settings.max_index, settings.criteria, trial => {
        if refine.refine(trial, pattern.lines, settings.criteria) is some(cell) {
          all.push(Candidate.new(cell, pattern, settings.criteria.tolerance))
        }
      })
    }
  }

  all
}

fn check_best_is_first(pattern: Pattern, settings: Settings) {
  cells = index(pattern, settings).cells
  expect cells.first_items(1) == ranking.best(all_candidates(pattern, settings), 1)
  expect cells.size <= settings.cell_count
}

test "the first cell is the best of all the trials" (mixture: Mixture) {
  check_best_is_first(mixture.pattern(), mixture.settings())
}

test "the last triple is tried too" {
  // Only the last three of the seven low lines are the crystal's.
  crystal = Crystal.new(:cubic_p, 4000, 4000, 4000)
  pattern = pattern_of(crystal.positions(12, 0.005) + [11.3, 13.9, 16.1, 19.7])
  expect index(pattern, settings(1, low_lines: 7)).cells[0].cell.is_same_as(crystal.cell())
}

test "the best cell outlasts the batches of a triple that gives many" {
  pattern = Crystal.new(:cubic_p, 6000, 6000, 6000).pattern(6, 0.005)
  wide = settings(3, low_lines: 3, max_edge: 30.0)
  expect all_candidates(pattern, wide).size > ranking.batch_size + wide.cell_count
  check_best_is_first(pattern, wide)
}

test "a calculated cube with a stray line is listed as cubic first" {
  crystal = Crystal.new(:cubic_i, 5741, 5741, 5741)
  pattern = pattern_of(crystal.positions(22, 0.0) + [27.123])
  expect index(pattern, settings(2, cell_count: 1)).cells[0].cell.lattice.system == :cubic
}

test "rounding error never puts a cell above an equally good one of higher symmetry" {
  crystal = Crystal.new(each(Lattice.all), each(5130, 7574), 8410, 9270)
  pattern = pattern_of(crystal.positions(22, 0.0) + [27.123])
  cells = index(pattern, settings(2, cell_count: 10)).cells
  for at in 1..cells.size {
    (above, below) = (cells[at - 1], cells[at])
    if above.standing is :merit(higher) and below.standing is :merit(lower) {
      expect higher > lower * (1.0 + 1e-10) or Int(above.cell.lattice) <= Int(below.cell.lattice)
    }
  }
}

test "weak peaks don't crowd the others out of the trials, and are still unexplained" {
  crystal = Crystal.new(:cubic_p, 4000, 4000, 4000)
  noise: [TwoTheta] = [11.3, 13.9, 16.1, 19.7]
  pattern = with_weak(crystal.positions(12, 0.005), noise)
  indexing = index(pattern, settings(1, cell_count: 1))
  expect indexing.cells[0].cell.is_same_as(crystal.cell())
  expect indexing.unexplained.map(line => line.two_theta) == noise

  crowded = index(pattern, settings(1, weak: 1.0))
  expect not crowded.cells.any(found => found.cell.is_same_as(crystal.cell()))
}

test "a weak peak doesn't pull on a cell that indexes it" {
  crystal = Crystal.new(:cubic_p, 8000, 8000, 8000)
  var positions = crystal.positions(22, 0.0)
  weak = positions.remove(each(0, 5, 21)) + 0.02
  indexing = index(with_weak(positions, [weak]), settings(2, cell_count: 1))
  expect indexing.cells[0].cell.edges()[0].is_near(8.0, 1e-9) and indexing.unexplained.is_empty()
}

test "two strong peaks give no cell, however many weak ones there are" {
  positions = Crystal.new(:cubic_p, 8000, 8000, 8000).positions(22, 0.0)
  pattern = with_weak(positions[..2], positions[2..])
  expect index(pattern, settings(1)) == Indexing { pattern, cells: [], unexplained: pattern.lines }
}

test "M20 comes from the first twenty lines, weak or not" {
  crystal = Crystal.new(:cubic_p, 8000, 8000, 8000)
  strong = crystal.positions(each(18, 22), 0.005)
  noise: List<TwoTheta> = [8.3, 26.0]
  best = index(with_weak(strong, noise), settings(1)).cells[0]
  expected = Crystal.of(best.cell).m20(strong + noise)
  expect best.standing is :merit(value) and value.is_near(expected, 1e-6 * expected)
}

test "every cell is one that the strong peaks give alone" (mixture: Mixture, noise: Strays) {
  strong = mixture.pattern().lines.map(line => line.two_theta)
  pattern = with_weak(strong, stray_angles(noise))
  alone = all_candidates(mixture.pattern(), mixture.settings())
  cells = index(pattern, mixture.settings()).cells
  expect cells.is_empty() == alone.is_empty()
  expect cells.all(found => alone.any(other => other.cell == found.cell))
}
