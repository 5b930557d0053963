import random
import ./crystals { Crystal, copper, pattern_of, two_theta }
import ./pattern { TwoTheta }

const criteria = Criteria { tolerance: 0.03, max_edge: 30.0 }

fn trial_cells(lattice: Lattice, pattern: Pattern, max_index: Size) -> List<Cell> {
  var cells = List<Cell>()
  for triple in triples(pattern, 3) {
    each_trial(lattice, triple, max_index, criteria, cell => cells.push(cell))
  }

  cells
}

test "triples are every choice of three low lines, once each" {
  pattern = pattern_of([40.0, 10.0, 50.0, 20.0, 30.0, 20.0])
  expect triples(pattern, 4).map(triple => triple.lines.map(line => line.two_theta))
    == [[10.0, 20.0, 30.0], [10.0, 20.0, 40.0], [10.0, 30.0, 40.0], [20.0, 30.0, 40.0]]
  expect triples(pattern, 7).size == 10
  expect triples(pattern_of([10.0, 10.0, 20.0]), 7).is_empty()
}

test "the bound itself is tried, and nothing above it" {
  // These are silicon's 111, 220 and 311.
  silicon = pattern_of([28.442, 47.303, 56.122])
  expect trial_cells(:cubic_f, silicon, 3).map(cell => cell.edges()[0].to_fixed(3)).has("5.431")
  expect trial_cells(:cubic_f, silicon, 2).is_empty()
}

test "an orthorhombic cell comes up once, and not once for each order of its axes" {
  crystal = Crystal.new(:orthorhombic_p, 7000, 6000, 8000)
  cells = trial_cells(:orthorhombic_p, crystal.pattern(3, 0.0), 1)
  expect cells.count(cell => cell.is_same_as(crystal.cell())) == 1
}

test "any three lines within the bound give their crystal's cell, if they fix it" (
  lattice: Lattice,
  seed: u64,
) {
  if lattice.system is :monoclinic { return }  // It takes four lines to fix one of those.
  crystal = Crystal.new(lattice, 6130, 7410, 9270)
  var rng = random.new(seed), indices = List<Miller>()
  while indices.size < 3 {
    index = Miller { h: rng.below(3), k: rng.below(3), l: rng.below(3) }
    if lattice.allows(index) { indices.push(index) }
  }

  angles = indices.map(index => two_theta(crystal.cell().form.q(index)))

  var fit = Fit.new(lattice.system)
  for i, angle in angles { fit.add(Line.new(copper, angle), indices[i]) }
  pattern = pattern_of(angles)
  if pattern.lines.size < 3 or fit.solve() is none { return }
  expect trial_cells(lattice, pattern, 2).any(cell => cell.is_same_as(crystal.cell()))
}

test "the largest indices are tried for each of the three lines" {
  crystal = Crystal.new(:orthorhombic_p, 6130, 7410, 9270)
  indices = [Miller { h: 3, k: 2, l: 3 }, Miller { h: 3, k: 3, l: 2 }, Miller { h: 3, k: 3, l: 3 }]
  pattern = pattern_of(indices.map(index => two_theta(crystal.cell().form.q(index))))
  expect trial_cells(:orthorhombic_p, pattern, 3).any(cell => cell.is_same_as(crystal.cell()))
}

test "three lines that disagree give no trial" {
  moved = each(0..3)
  var positions: [TwoTheta; 3] = [28.442, 47.303, 56.122]
  positions[moved] += 0.08
  expect trial_cells(:cubic_f, pattern_of(positions), 3).is_empty()
}
