// Finds the form of a crystal system that best fits some indexed lines, by least squares in 2θ.
import ./form { Form, Miller }
import ./lattice { System }
import ./pattern { Line }

// A pivot that has shrunk to this much of its size is only rounding error.
const singular = 1e-10

// The normal equations, with a row for each of the system's parameters.
pub type Fit {
  system: System,
  matrix: [[F64; 4]; 4] = [[0.0; 4]; 4],
  right_side: [F64; 4] = [0.0; 4],
}

pub fn Fit.new(system: System) -> Fit { Fit { system } }

pub fn Fit.add(edit self, line: Line, index: Miller) {
  var terms = [0.0; 4]
  for row, form in @system.basis() { terms[row] = form.q(index) }

  weight = 1.0 / (line.q_per_degree * line.q_per_degree)
  for row in 0..4 {
    @right_side[row] += weight * terms[row] * line.q
    for column in 0..4 { @matrix[row][column] += weight * terms[row] * terms[column] }
  }
}

// Returns none if the lines leave a parameter open.
pub fn Fit.solve(self) -> Form? {
  basis = @system.basis()
  var matrix = @matrix, values = @right_side

  // Normal equations are positive definite, so elimination needs no row swaps.
  for pivot in 0..basis.size {
    if not (matrix[pivot][pivot] > singular * @matrix[pivot][pivot]) { return none }
    for row in 0..basis.size {
      if row == pivot { continue }
      factor = matrix[row][pivot] / matrix[pivot][pivot]
      values[row] -= factor * values[pivot]
      for column in 0..4 { matrix[row][column] -= factor * matrix[pivot][column] }
    }
  }

  var total = Form {}
  for row, form in basis { total = total + form * (values[row] / matrix[row][row]) }
  total
}
