import ./crystals { Crystal, Edge }

// A Q up to 0.5, in thousandths.
type Place = Int where 0 <= it <= 500

test "the nearest line is the closest of all" (
  lattice: Lattice,
  a: Edge,
  b: Edge,
  c: Edge,
  place: Place,
) {
  crystal = Crystal.new(lattice, a, b, c)
  q = F64(place) / 1000.0
  nearest = crystal.cell().nearest_line(q)
  closest = crystal.q_values(1.0).min_by(value => (value - q).abs()) else panic("it has lines")
  expect (nearest.q - q).abs().is_near((closest - q).abs(), 1e-12)
  expect crystal.cell().form.q(nearest.index).is_near(nearest.q, 1e-12)
}

// An edge from 2 to 30 Å, and a Q that copper's radiation can reach, both in thousandths.
type AnyEdge = Int where 2000 <= it <= 30_000
type AnyPlace = Int where 0 <= it <= 1685

test "no line is closer than the nearest, even in a long or flat cell at a high angle" (
  lattice: Lattice,
  a: AnyEdge,
  c: AnyEdge,
  place: AnyPlace,
) {
  crystal = match lattice.system {
    :cubic => Crystal { lattice, a: F64(a) / 1000.0, b: F64(a) / 1000.0, c: F64(a) / 1000.0 }
    :orthorhombic => Crystal { lattice, a: F64(a) / 1000.0, b: 5.0, c: F64(c) / 1000.0 }
    else => Crystal { lattice, a: F64(a) / 1000.0, b: F64(a) / 1000.0, c: F64(c) / 1000.0 }
  }

  q = F64(place) / 1000.0
  distance = (crystal.cell().nearest_line(q).q - q).abs()
  distances = crystal.q_values(q + distance + 1e-9).map(value => (value - q).abs())
  expect distances.min_by(each => each) is some(least) and least.is_near(distance, 1e-11)
}

test "each different line is counted once" (
  lattice: Lattice,
  a: Edge,
  b: Edge,
  c: Edge,
  place: Place,
) {
  crystal = Crystal.new(lattice, a, b, c)
  q = F64(place) / 1000.0
  expect crystal.cell().count_lines_up_to(q) == crystal.q_values(q * (1.0 + 1e-9)).size
}

test "a primitive cube has no line 7 or 15, and 300 is the same line as 221" {
  expect Crystal.new(:cubic_p, 4000, 4000, 4000).cell().count_lines_up_to(1.0) == 14
}

test "quartz has its known edges and volume" {
  quartz = Crystal.new(:hexagonal_p, 4913, 4913, 5405).cell()
  expect quartz.edges().map(edge => edge.to_fixed(3)) == ["4.913", "4.913", "5.405"]
  expect quartz.gamma() == 120 and quartz.volume().is_near(112.98, 0.01)
}

test "edges go from short to long, except that a centered face stays ab" {
  primitive = Crystal.new(:orthorhombic_p, 9000, 7000, 5000).cell()
  expect primitive.edges().map(edge => edge.to_fixed(0)) == ["5", "7", "9"]
  centered = Crystal.new(:orthorhombic_c, 9000, 7000, 5000).cell()
  expect centered.edges().map(edge => edge.to_fixed(0)) == ["7", "9", "5"]
}

test "a form that's impossible or too large is no cell" {
  ll = each(0.0, -0.1, 0.001, F64.nan(), F64.infinity())
  expect Cell.new(:tetragonal_p, Form { hh: 0.1, kk: 0.1, ll }, 30.0) is none
}

test "cells are the same if their lattices are, and their edges nearly are" {
  cell = Crystal.new(:tetragonal_p, 5000, 5000, 10_000).cell()
  expect cell.is_same_as(Crystal.new(:tetragonal_p, 5005, 5005, 9990).cell())
  expect not cell.is_same_as(Crystal.new(:tetragonal_p, 5000, 5000, 10_030).cell())
  expect not cell.is_same_as(Crystal.new(:tetragonal_i, 5000, 5000, 10_000).cell())
}
