import ./crystals { Crystal, copper }
import ./form { Form }
import ./lattice { Lattice }
import ./pattern { Pattern }

const criteria = Criteria { tolerance: 0.03, max_edge: 30.0 }

test "a rough cell refines to the true one, in every lattice" {
  lattice = each(Lattice.all)
  crystal = Crystal.new(lattice, 6130, 7410, 9270)
  rough = Crystal.new(lattice, 6133, 7407, 9274).cell()
  cell = refine(rough, crystal.pattern(25, 0.0).lines, criteria) else panic("it refines")
  for axis in 0..3 {
    expect cell.edges()[axis].is_near(crystal.cell().edges()[axis], 1e-9)
  }
}

test "even the last line pulls on the cell" {
  crystal = Crystal.new(:cubic_p, 8000, 8000, 8000)
  var positions = crystal.positions(45, 0.0)
  positions[44] += 0.02
  lines = Pattern.new(copper, positions).lines
  expect refine(crystal.cell(), lines, criteria) is some(cell) and cell.edges()[0] < 7.99999
}

test "an impurity is left unindexed, and doesn't move the cell" {
  crystal = Crystal.new(:cubic_p, 8000, 8000, 8000)
  lines = Pattern.new(copper, crystal.positions(12, 0.0) + [11.2]).lines
  cell = refine(crystal.cell(), lines, criteria) else panic("it refines")
  expect cell.edges()[0].is_near(8.0, 1e-9)
  expect lines.filter(line => not indexes(cell, line, 0.03)).map(line => line.two_theta) == [11.2]
}

test "a cell that matches no line is dropped" {
  cell = Crystal.new(:cubic_p, 8000, 8000, 8000).cell()
  expect refine(cell, Pattern.new(copper, [5.0, 6.0, 7.0]).lines, criteria) is none
}

test "a cell that refines past the longest edge is dropped" {
  lines = Crystal.new(:cubic_p, 8000, 8000, 8000).pattern(12, 0.0).lines
  trial = Crystal.new(:cubic_p, 7998, 7998, 7998).cell()
  expect refine(trial, lines, Criteria { ..criteria, max_edge: 7.999 }) is none
  expect refine(trial, lines, Criteria { ..criteria, max_edge: 8.001 }) is not none
}

test "a line within the tolerance is indexed, even at an electron's small angles" {
  // These are the first lines of a cube with an 8 Å edge, and one that's 0.028° below the first.
  pattern = Pattern.new(0.0251, [0.1518, 0.1798, 0.2542, 0.3114, 0.3595, 0.402, 0.4403])
  cube = Crystal.new(:cubic_p, 8000, 8000, 8000).cell()
  expect pattern.lines.all(line => indexes(cube, line, 0.03))
}

test "a line beyond the tolerance isn't indexed, however wide that is" {
  // The cube's first line is at 5.045°, and its second at 7.138°.
  cube = Cell.new(:cubic_p, Form { hh: 0.003265, kk: 0.003265, ll: 0.003265 }, 30.0)
    else panic("its edge is 17.5 Å")
  expect not indexes(cube, Line.new(copper, 6.09), 1.0)
}
