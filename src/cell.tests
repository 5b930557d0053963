import ./crystals { Beta, Crystal, Edge }

// A Q up to 0.5, in thousandths.
type Place = Int where 0 <= it <= 500

test "the nearest line is the closest of all" (
  lattice: Lattice,
  a: Edge,
  b: Edge,
  c: Edge,
  beta: Beta,
  place: Place,
) {
  crystal = Crystal.new(lattice, a, b, c, beta)
  q = F64(place) / 1000.0
  nearest = crystal.cell().nearest_line(q)
  closest = crystal.q_values(1.0).min_by(value => (value - q).abs()) else panic("it has lines")
  expect (nearest.q - q).abs().is_near((closest - q).abs(), 1e-12)
  expect crystal.cell().form.q(nearest.index).is_near(nearest.q, 1e-12)
}

// An edge from 2 to 30 Å, and a Q that copper's radiation can reach, both in thousandths.
type AnyEdge = Int where 2000 <= it <= 30_000
type AnyPlace = Int where 0 <= it <= 1685

test "no line is closer than the nearest, even in a long or flat cell at a high angle" (
  lattice: Lattice,
  a: AnyEdge,
  c: AnyEdge,
  beta: Beta,
  place: AnyPlace,
) {
  crystal = match lattice.system {
    :cubic => Crystal { lattice, a: F64(a) / 1000.0, b: F64(a) / 1000.0, c: F64(a) / 1000.0 }
    :orthorhombic => Crystal { lattice, a: F64(a) / 1000.0, b: 5.0, c: F64(c) / 1000.0 }
    :monoclinic => {
      Crystal { lattice, a: F64(a) / 1000.0, b: 5.0, c: F64(c) / 1000.0, beta: F64(beta) / 100.0 }
    }
    else => Crystal { lattice, a: F64(a) / 1000.0, b: F64(a) / 1000.0, c: F64(c) / 1000.0 }
  }

  q = F64(place) / 1000.0
  distance = (crystal.cell().nearest_line(q).q - q).abs()
  distances = crystal.q_values(q + distance + 1e-9).map(value => (value - q).abs())
  expect distances.min_by(each => each) is some(least) and least.is_near(distance, 1e-11)
}

test "each different line is counted once" (
  lattice: Lattice,
  a: Edge,
  b: Edge,
  c: Edge,
  beta: Beta,
  place: Place,
) {
  crystal = Crystal.new(lattice, a, b, c, beta)
  q = F64(place) / 1000.0
  expect crystal.cell().count_lines_up_to(q)
    == crystals.line_count(crystal.q_values(q * (1.0 + 1e-9)))
}

test "two lines that agree to a billionth by chance are one" {
  // They're 020 and 20-1, the last two of twelve.
  crystal = Crystal.new(:monoclinic_c, 4522, 4522, 11_332, 10_151)
  expect crystal.q_values(0.196).size == 12 and crystal.cell().count_lines_up_to(0.196) == 11
}

test "a primitive cube has no line 7 or 15, and 300 is the same line as 221" {
  expect Crystal.new(:cubic_p, 4000, 4000, 4000).cell().count_lines_up_to(1.0) == 14
}

test "quartz has its known edges and volume" {
  quartz = Crystal.new(:hexagonal_p, 4913, 4913, 5405).cell()
  expect quartz.edges().map(edge => edge.to_fixed(3)) == ["4.913", "4.913", "5.405"]
  expect quartz.gamma() == 120 and quartz.volume().is_near(112.98, 0.01)
}

test "edges go from short to long, except that a centered face stays ab" {
  primitive = Crystal.new(:orthorhombic_p, 9000, 7000, 5000).cell()
  expect primitive.edges().map(edge => edge.to_fixed(0)) == ["5", "7", "9"]
  centered = Crystal.new(:orthorhombic_c, 9000, 7000, 5000).cell()
  expect centered.edges().map(edge => edge.to_fixed(0)) == ["7", "9", "5"]
}

test "a form that's impossible or too large is no cell" {
  ll = each(0.0, -0.1, 0.001, F64.nan(), F64.infinity())
  expect Cell.new(:tetragonal_p, Form { hh: 0.1, kk: 0.1, ll }, 30.0) is none
}

test "cells are the same if their lattices are, and their edges nearly are" {
  cell = Crystal.new(:tetragonal_p, 5000, 5000, 10_000).cell()
  expect cell.is_same_as(Crystal.new(:tetragonal_p, 5005, 5005, 9990).cell())
  expect not cell.is_same_as(Crystal.new(:tetragonal_p, 5000, 5000, 10_030).cell())
  expect not cell.is_same_as(Crystal.new(:tetragonal_i, 5000, 5000, 10_000).cell())
}

test "zirconia has its known edges, β and volume" {
  zirconia = Crystal.new(:monoclinic_p, 5151, 5212, 5317, 9923).cell()
  expect zirconia.edges().map(edge => edge.to_fixed(3)) == ["5.151", "5.212", "5.317"]
  expect zirconia.beta().is_near(99.23, 1e-9) and zirconia.volume().is_near(140.90, 0.01)
}

test "a monoclinic cell has the shortest a that its centering allows, and then the shortest c" (
  is_centered: Bool,
  a: AnyEdge,
  c: AnyEdge,
  beta: Beta,
) {
  lattice: Lattice = if is_centered { :monoclinic_c } else { :monoclinic_p }
  crystal = Crystal {
    lattice,
    a: F64(a) / 1000.0,
    b: 5.0,
    c: F64(c) / 1000.0,
    beta: F64(beta) / 100.0,
  }

  // These are the lattice vectors u a + v c.
  var vectors = List<(Int, Int)>()
  for u in -30..=30 {
    for v in -30..=30 {
      if u != 0 or v != 0 { vectors.push((u, v)) }
    }
  }

  for_a = vectors.filter(((u, v)) => not is_centered or u % 2 != 0 and v % 2 == 0)
  new_a = for_a.min_by(vector => crystal.length(vector)) else panic("a itself is one")
  for_c = vectors.filter(((u, v)) => (new_a.0 * v - new_a.1 * u).abs() == 1)
  new_c = for_c.min_by(vector => crystal.length(vector)) else panic("some vector completes it")

  cell = crystal.cell()
  expect cell.edges()[0].is_near(crystal.length(new_a), 1e-9)
  expect cell.edges()[1].is_near(5.0, 1e-9)
  expect cell.edges()[2].is_near(crystal.length(new_c), 1e-9)
  expect cell.beta() >= 90.0
  expect cell.volume().is_near(crystal.a * 5.0 * crystal.c * crystal.beta.to_radians().sin(), 1e-7)
}

fn Crystal.length(self, vector: (Int, Int)) -> F64 {
  (along_a, along_c) = (F64(vector.0) * @a, F64(vector.1) * @c)
  (along_a.powi(2) + along_c.powi(2) + 2.0 * along_a * along_c * @beta.to_radians().cos()).sqrt()
}

test "the longest edge applies to a monoclinic cell's shortest axes" {
  // These are a = 5 Å and c = 6 Å at right angles, but with c + 2a, of 11.7 Å, in place of c.
  form = Form { hh: 1.0 / 25.0 + 4.0 / 36.0, kk: 1.0 / 16.0, ll: 1.0 / 36.0, hl: -4.0 / 36.0 }
  expect Cell.new(:monoclinic_p, form, 6.01) is some(cell) and cell.beta().is_near(90.0, 1e-9)
  expect Cell.new(:monoclinic_p, form, 5.99) is none
}

test "a monoclinic form that's flat or impossible is no cell" {
  hl = each(0.12, 0.12 - 1e-15, -0.12 + 1e-16, 0.5, F64.nan(), F64.infinity())
  form = Form { hh: 0.09, kk: 0.1, ll: 0.04, hl }
  expect Cell.new(each(:monoclinic_p, :monoclinic_c), form, 1000.0) is none
}

test "monoclinic cells are only the same if β nearly is too" {
  cell = Crystal.new(:monoclinic_p, 5000, 6000, 7000, 10_000).cell()
  expect cell.is_same_as(Crystal.new(:monoclinic_p, 5005, 6000, 7000, 10_019).cell())
  expect not cell.is_same_as(
    Crystal.new(:monoclinic_p, 5000, 6000, 7000, each(9979, 10_021)).cell()
  )
}
