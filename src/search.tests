import ./crystals { Crystal, copper }

// These keep the search small enough for a test.
fn settings(max_index: Size, low_lines: Size = 4, cell_count: Size = 3) -> Settings {
  Settings {
    max_index,
    low_lines,
    cell_count,
    criteria: Criteria { tolerance: 0.03, max_edge: 12.0 },
  }
}

test "the true cell ranks first, in every lattice" {
  crystal = Crystal.new(each(Lattice.all), 7130, 8410, 9270)

  // In the C lattice, it takes the fifth line to tell a from b.
  indexing = index(crystal.pattern(22, 0.005), settings(2, low_lines: 5))
  expect indexing.cells[0].cell.is_same_as(crystal.cell())
  expect indexing.cells[0].standing is :merit(value) and value > 30.0
  expect indexing.cells.size == 3 and indexing.unexplained.is_empty()
}

test "the last line pulls on the cell, however many come before it" {
  crystal = Crystal.new(:cubic_p, 8000, 8000, 8000)
  var positions = crystal.positions(each(11, 21, 41), 0.0)
  positions[positions.size - 1] += 0.02
  indexing = index(Pattern.new(copper, positions), settings(1, low_lines: 3))
  expect 7.999 < indexing.cells[0].cell.edges()[0] < 7.99999
}

test "a cell that takes one more low line, or a larger index, isn't found" {
  // In the C lattice, it takes the fifth line to tell a from b.
  centered = Crystal.new(:orthorhombic_c, 7130, 8410, 9270)
  without_fifth = index(centered.pattern(22, 0.005), settings(2, low_lines: 4))
  expect not without_fifth.cells.any(found => found.cell.is_same_as(centered.cell()))

  // Silicon's third line is 311.
  silicon = Crystal.new(:cubic_f, 5431, 5431, 5431)
  pattern = Pattern.new(copper, [28.442, 47.303, 56.122])
  bound = each(2, 3)
  cells = index(pattern, settings(bound, cell_count: 1)).cells
  expect cells[0].cell.is_same_as(silicon.cell()) == (bound == 3)
}

test "a short pattern gets cells, but no merit" {
  crystal = Crystal.new(:tetragonal_p, 4590, 4590, 6100)
  indexing = index(crystal.pattern(19, 0.005), settings(1))
  expect indexing.cells[0].cell.is_same_as(crystal.cell())
  expect indexing.cells.all(found => found.standing is :no_merit(_))
}

test "an impurity is unexplained, even beyond the twentieth line" {
  crystal = Crystal.new(:cubic_p, 8000, 8000, 8000)
  pattern = Pattern.new(copper, crystal.positions(22, 0.005) + [26.0, 57.0])
  indexing = index(pattern, settings(1, cell_count: 1))
  expect indexing.cells[0].cell.is_same_as(crystal.cell())
  expect indexing.unexplained.map(line => line.two_theta) == [26.0, 57.0]
}

test "a line that only a lesser cell indexes isn't unexplained" {
  // The extra line is 720, which the centering rules out, and the primitive cube has.
  crystal = Crystal.new(:cubic_i, 8000, 8000, 8000)
  pattern = Pattern.new(copper, crystal.positions(25, 0.005) + [crystals.two_theta(53.0 / 64.0)])
  indexing = index(pattern, settings(2, cell_count: 20))
  expect not refine.indexes(indexing.cells[0].cell, pattern.lines[25], 0.03)
  expect indexing.unexplained.is_empty()
}

test "fewer than three lines give no cell, and stay unexplained" {
  pattern = Crystal.new(:cubic_p, 8000, 8000, 8000).pattern(each(0..=2), 0.0)
  expect index(pattern, settings(2)) == Indexing { pattern, cells: [], unexplained: pattern.lines }
}
