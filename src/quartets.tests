import random
import ./crystals { Crystal, copper, pattern_of, two_theta }

fn trial_cells(pattern: Pattern, max_index: Size, max_edge: F64 = 30.0) -> List<Cell> {
  var cells = List<Cell>()
  for quartet in all(pattern, 4) {
    each_trial(quartet, max_index, max_edge, cell => cells.push(cell))
  }

  cells
}

fn lines_of(cell: Cell, indices: [(Size, Size, Int)]) -> Pattern {
  pattern_of(indices.map(((h, k, l)) => two_theta(cell.form.q(Miller { h, k, l }))))
}

const primitive = Crystal.new(:monoclinic_p, 6130, 7410, 9270).cell()

test "quartets are every choice of four low lines, once each" {
  pattern = pattern_of([4.0, 1.0, 5.0, 2.0, 6.0, 3.0, 2.0])
  expect all(pattern, 5).map(quartet => quartet.lines.map(line => "{line.two_theta}").join(""))
    == ["1234", "1235", "1245", "1345", "2345"]
  expect all(pattern, 7).size == 15
  expect all(pattern, 3).is_empty()
}

test "the bound itself is tried, on either side of zero, and nothing beyond it" {
  last: (Size, Size, Int) = each((2, 0, 1), (1, 2, 1), (1, 1, 2), (1, 1, -2))
  pattern = lines_of(primitive, [(0, 0, 1), (0, 1, 0), (1, 0, 0), last])
  expect trial_cells(pattern, 2).count(cell => cell.is_same_as(primitive)) == 1
  expect not trial_cells(pattern, 1).any(cell => cell.is_same_as(primitive))
}

test "a larger bound lets in larger sums" {
  expect not small_indices(:monoclinic_p, 4, upper_sum).has(Miller { h: 2, k: 1, l: -2 })
  expect small_indices(:monoclinic_p, 5, lower_sum).has(Miller { h: 2, k: 1, l: -2 })
}

test "a trial with too long an edge is dropped" {
  pattern = lines_of(primitive, [(0, 0, 1), (0, 1, 0), (1, 0, 0), (1, 0, -1)])
  expect trial_cells(pattern, 1, 9.28).any(cell => cell.is_same_as(primitive))
  expect not trial_cells(pattern, 1, 9.26).any(cell => cell.is_same_as(primitive))
}

test "four lines with small indices give their crystal's cell, and its trials have all four" (
  is_centered: Bool,
  seed: u64,
) {
  lattice: Lattice = if is_centered { :monoclinic_c } else { :monoclinic_p }
  true_cell = Crystal.new(lattice, 6130, 7410, 9270).cell()
  var rng = random.new(seed), indices = List<Miller>(), fit = Fit.new(:monoclinic)
  while indices.size < 4 {
    index = Miller { h: rng.below(3), k: rng.below(3), l: rng.below(5) - 2 }
    if not lattice.allows(index) or index.h + index.k + index.l.abs() > 3 { continue }
    indices.push(index)
    fit.add(Line.new(copper, two_theta(true_cell.form.q(index))), index)
  }

  pattern = lines_of(true_cell, indices.map(index => (index.h, index.k, index.l)))
  cells = trial_cells(pattern, 2, 10.0)
  if fit.solve() is not none { expect cells.any(cell => cell.is_same_as(true_cell)) }
  for cell in cells.first_items(5) + cells.last_items(5) {
    expect pattern.lines.all(line => Crystal.of(cell).degrees_from(line.two_theta) < 1e-6)
  }
}
