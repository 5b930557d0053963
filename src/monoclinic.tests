import ./crystals { Crystal, Edge, pattern_of, with_weak }
import ./pattern { TwoTheta }
import ./search
import ./search_helpers { CellCount, Strays, check_unexplained, settings, stray_angles }

// Its first lines are 001, 010, 100, 011 and 10-1.
const primitive = Crystal.new(:monoclinic_p, 6130, 7410, 9270)

// These are just enough to find it.
const small = settings(1, low_lines: 5, cell_count: 2)

const up_to_index_2 = Settings { ..small, max_index: 2 }

fn merit_of(candidate: Candidate) -> F64 {
  :merit(value) = candidate.standing else panic("the pattern has 20 lines")
  value
}

fn cube_with_merit(value: F64) -> Candidate {
  Candidate { cell: Crystal.new(:cubic_p, 4000, 4000, 4000).cell(), standing: :merit(value) }
}

test "the true cell ranks first, in its standard setting, whichever setting it was made in" {
  crystal = Crystal.new(each(:monoclinic_p, :monoclinic_c), 9270, 8410, 7130, each(10_430, 12_800))
  pattern = crystal.pattern(22, 0.005)
  others = search.index(pattern, up_to_index_2).cells
  indexing = index(pattern, others, up_to_index_2)
  expect indexing.cells[0].cell.is_same_as(crystal.cell()) and merit_of(indexing.cells[0]) > 30.0
  expect indexing.unexplained.is_empty()
}

test "it takes twenty lines, and enough low ones to fix the cell" {
  (count, low_lines) = (each(19, 20), each(3, 4, 5))
  cells = index(primitive.pattern(count, 0.005), [], Settings { ..small, low_lines }).cells
  expect cells.is_empty() == (count == 19 or low_lines == 3)
  expect cells.any(found => found.cell.is_same_as(primitive.cell()))
    == (count == 20 and low_lines == 5)
}

test "a cell is listed at exactly 1.3 times the best other merit, and not below that" {
  pattern = primitive.pattern(20, 0.005)
  [first, second] = index(pattern, [], small).cells else panic("two were asked for")
  expect merit_of(first) > merit_of(second)
  for (ours, listed) in [(second, 2), (first, 1)] {
    others: List<Candidate> = [cube_with_merit(merit_of(ours) / 1.3), cube_with_merit(0.1)]
    expect index(pattern, others, small).cells == [first, second][..listed] + others

    better: List<Candidate> = [cube_with_merit(merit_of(ours) / 1.299_999), cube_with_merit(0.1)]
    expect index(pattern, better, small).cells == [first, second][..listed - 1] + better
  }
}

test "a crystal of higher symmetry gets no monoclinic cell" {
  pattern = Crystal.new(each(crystals.triple_lattices), 7130, 8410, 9270).pattern(22, 0.005)
  others = search.index(pattern, up_to_index_2)
  expect index(pattern, others.cells, Settings { ..up_to_index_2, low_lines: 4 }) == others
}

test "an impurity among the low lines is unexplained, and doesn't hide the cell" {
  pattern = pattern_of(primitive.positions(22, 0.005) + [10.7])
  indexing = index(pattern, [], settings(1, low_lines: 6, cell_count: 1))
  expect indexing.cells[0].cell.is_same_as(primitive.cell())
  expect indexing.unexplained.map(line => line.two_theta) == [10.7]
}

test "the last line pulls on a monoclinic cell" {
  var positions = primitive.positions(41, 0.0)
  positions[40] += 0.02
  cells = index(pattern_of(positions), [], small).cells
  expect 1e-4 < primitive.cell().volume() - cells[0].cell.volume() < 0.5
}

test "the true cell outlasts the batches of a quartet that gives many trials" {
  pattern = pattern_of(primitive.positions(22, 0.005)[1..])
  wide = settings(2, low_lines: 4, cell_count: 2, max_edge: 30.0)
  var count = 0
  quartets.each_trial(quartets.all(pattern, 4)[0], 2, 30.0, _ => count += 1)
  expect count > ranking.batch_size + shortlist_size
  expect index(pattern, [], wide).cells[0].cell.is_same_as(primitive.cell())
}

// In hundredths of a degree.
type Obtuse = Int where 9000 <= it <= 12_500

test "the list is the other cells, below monoclinic ones that the textbook puts well ahead" (
  edges: [Edge; 3],
  beta: Obtuse,
  strays: Strays,
  cell_count: CellCount,
) {
  crystal = Crystal.new(:monoclinic_p, edges[0], edges[1], edges[2], beta)
  pattern = pattern_of(crystal.positions(21, 0.01) + stray_angles(strays))
  angles = pattern.lines.map(line => line.two_theta)
  others = search.index(pattern, Settings { ..small, cell_count }).cells
  indexing = index(pattern, others, Settings { ..small, cell_count })

  added = indexing.cells.filter(found => found.cell.lattice.system is :monoclinic)
  expect indexing.cells == added + others and added.size <= cell_count
  for at, found in added {
    expected = Crystal.of(found.cell).m20(angles)
    expect merit_of(found).is_near(expected, 1e-6 * expected)
    expect others.all(other => merit_of(found) >= 1.3 * merit_of(other))
    expect found.cell.edges().all(edge => edge <= 12.0) and found.cell.beta() >= 90.0
    expect not added[..at].any(above => above.cell.is_same_as(found.cell))
  }

  expect indexing.pattern == pattern
  check_unexplained(indexing, 0.03)
}

test "weak peaks give no monoclinic trial and pull on no cell, but count toward twenty lines" {
  var strong = primitive.positions(17, 0.0)
  nearly_right: TwoTheta = strong.remove(16) + 0.02
  noise: List<TwoTheta> = [5.1, 6.3, 7.7]
  pattern = with_weak(strong, noise + [nearly_right])
  indexing = index(pattern, [], Settings { ..small, cell_count: 99 })
  found = indexing.cells.first_where(each => each.cell.is_same_as(primitive.cell()))
    else panic("it's found")
  expect found.cell.volume().is_near(primitive.cell().volume(), 1e-6)
  expected = primitive.m20(pattern.lines.map(line => line.two_theta))
  expect merit_of(found).is_near(expected, 1e-6 * expected)

  crowded = index(pattern, [], Settings { ..small, cell_count: 99, weak: 1.0 })
  expect not crowded.cells.any(each => each.cell.is_same_as(primitive.cell()))
}

test "weak peaks don't crowd the others out of the screening of trials" {
  noise: List<TwoTheta> = List.filled_by(12, i => 2.0 + F64(i) / 2.0)
  strong = primitive.positions(22, 0.005)[1..]
  wide = settings(2, low_lines: 4, cell_count: 999, max_edge: 30.0)
  alone = index(pattern_of(strong), [], wide).cells
  cells = index(with_weak(strong, noise), [], wide).cells
  expect cells.any(found => found.cell.is_same_as(primitive.cell()))
  expect cells.all(found => alone.any(other => other.cell.is_same_as(found.cell)))
}
