import ./crystals { Crystal, Edge, copper, pattern_of }
import ./form { Form }
import ./lattice { Lattice }
import ./pattern { TwoTheta }

const criteria = Criteria { tolerance: 0.03, max_edge: 30.0 }

test "a rough cell refines to the true one, in every lattice" {
  lattice = each(Lattice.all)
  crystal = Crystal.new(lattice, 6130, 7410, 9270)
  rough = Crystal.new(lattice, 6133, 7407, 9274).cell()
  cell = refine(rough, crystal.pattern(25, 0.0).lines, criteria) else panic("it refines")
  for axis in 0..3 {
    expect cell.edges()[axis].is_near(crystal.cell().edges()[axis], 1e-9)
  }
}

test "even the last line pulls on the cell" {
  crystal = Crystal.new(:cubic_p, 8000, 8000, 8000)
  var positions = crystal.positions(45, 0.0)
  positions[44] += 0.02
  lines = pattern_of(positions).lines
  expect refine(crystal.cell(), lines, criteria) is some(cell) and cell.edges()[0] < 7.99999
}

test "an impurity is left unindexed, and doesn't move the cell" {
  crystal = Crystal.new(:cubic_p, 8000, 8000, 8000)
  lines = pattern_of(crystal.positions(12, 0.0) + [11.2]).lines
  cell = refine(crystal.cell(), lines, criteria) else panic("it refines")
  expect cell.edges()[0].is_near(8.0, 1e-9)
  expect lines.filter(line => not indexes(cell, line, 0.03)).map(line => line.two_theta) == [11.2]
}

test "a cell that matches no line is dropped" {
  cell = Crystal.new(:cubic_p, 8000, 8000, 8000).cell()
  expect refine(cell, pattern_of([5.0, 6.0, 7.0]).lines, criteria) is none
}

test "a cell that refines past the longest edge is dropped" {
  lines = Crystal.new(:cubic_p, 8000, 8000, 8000).pattern(12, 0.0).lines
  trial = Crystal.new(:cubic_p, 7998, 7998, 7998).cell()
  expect refine(trial, lines, Criteria { ..criteria, max_edge: 7.999 }) is none
  expect refine(trial, lines, Criteria { ..criteria, max_edge: 8.001 }) is not none
}

test "a line within the tolerance is indexed, even at an electron's small angles" {
  // These are the first lines of a cube with an 8 Å edge, and one that's 0.028° below the first.
  pattern = pattern_of([0.1518, 0.1798, 0.2542, 0.3114, 0.3595, 0.402, 0.4403], wavelength: 0.0251)
  cube = Crystal.new(:cubic_p, 8000, 8000, 8000).cell()
  expect pattern.lines.all(line => indexes(cube, line, 0.03))
}

test "a line beyond the tolerance isn't indexed, however wide that is" {
  // The cube's first line is at 5.045°, and its second at 7.138°.
  cube = Cell.new(:cubic_p, Form { hh: 0.003265, kk: 0.003265, ll: 0.003265 }, 30.0)
    else panic("its edge is 17.5 Å")
  expect not indexes(cube, Line.new(copper, 6.09), 1.0)
}

table Source  | wavelength: F64 {
  electrons   | 0.0251
  synchrotron | 0.4
  tube        | 1.5406
  neutrons    | 4.0137
}

// An angle up to 1°, in thousandths.
type Step = Int where 1 <= it <= 1000

test "a line is indexed just when the cell has one within the tolerance, at any angle" (
  lattice: Lattice,
  edges: [Edge; 3],
  source: Source,
  place: Step,
  step: Step,
) {
  crystal = Crystal.new(lattice, edges[0], edges[1], edges[2])
  (wavelength, tolerance) = (source.wavelength, F64(step) / 1000.0)
  sines = crystal.q_values(2.5).map(q => wavelength * q.sqrt() / 2.0).filter(sine => sine <= 1.0)
  angles = sines.map(sine => 2.0 * sine.asin().to_degrees())
  if angles.is_empty() { return }

  // The observed lines are on both sides of a calculated one, just inside and outside its reach.
  for calculated in [angles[0], angles[place % min(angles.size, 20)], angles[angles.size - 1]] {
    for reach in [-1.001, -0.999, 0.999, 1.001] {
      observed = TwoTheta.of(calculated + reach * tolerance) else continue

      // The list of calculated lines has to go on past this one's reach, or to the end.
      if wavelength < 2.0 and observed + tolerance > angles[angles.size - 1] { continue }

      gap = angles.map(angle => (angle - observed).abs()).min_by(each => each) else panic("some")
      if gap.is_near(tolerance, 1e-9) { continue }
      expect indexes(crystal.cell(), Line.new(wavelength, observed), tolerance) == (gap < tolerance)
    }
  }
}
