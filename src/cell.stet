// A unit cell, and the lines that it predicts.
import ./form { Form, Miller }
import ./lattice { Lattice }

// Calculated lines this close, relative to their Q, differ only by rounding.
pub const rounding = 1e-9

// Cells whose edges agree this closely, relative to their length, are one solution.
const same_edge = 0.002

// No lattice here has a kl or an hl term, so for a given h and k, Q rises with l².
pub type Cell { pub readonly lattice: Lattice, pub readonly form: Form }

// A line that a cell predicts.
pub data Reflection { index: Miller, q: F64 }

// Returns none unless the form describes a real cell, with no edge longer than `max_edge`.
pub fn Cell.new(lattice: Lattice, form: Form, max_edge: F64) -> Cell? {
  if not [form.hh, form.kk, form.ll].all(term => term > 0.0 and term.is_finite()) { return none }
  cell = Cell { lattice, form: lattice.standard_setting(form) }
  if cell.edges().all(edge => edge <= max_edge) { cell } else { none }
}

// The angle between a and b, in degrees. The other two are right angles.
pub fn Cell.gamma(self) -> Int {
  if @lattice.system is :hexagonal { 120 } else { 90 }
}

fn Cell.sin_gamma(self) -> F64 {
  if @lattice.system is :hexagonal { F64(0.75).sqrt() } else { 1.0 }
}

// a, b and c, in ångströms.
pub fn Cell.edges(self) -> [F64; 3] {
  [
    1.0 / (@form.hh.sqrt() * @sin_gamma()),
    1.0 / (@form.kk.sqrt() * @sin_gamma()),
    1.0 / @form.ll.sqrt(),
  ]
}

pub fn Cell.volume(self) -> F64 {
  [a, b, c] = @edges()
  a * b * c * @sin_gamma()
}

pub fn Cell.is_same_as(self, other: Cell) -> Bool {
  if @lattice != other.lattice { return false }
  (ours, theirs) = (@edges(), other.edges())
  [0, 1, 2].all(axis => (ours[axis] - theirs[axis]).abs() <= same_edge * ours[axis])
}

// Returns the calculated line that's closest to `q`.
pub fn Cell.nearest_line(self, q: F64) -> Reflection {
  // Every lattice has this line. Its distance limits the rows that are worth a look.
  first = Miller { h: 0, k: 0, l: 6 }
  var nearest = Reflection { index: first, q: @form.q(first) }
  var distance = (nearest.q - q).abs()
  var h = 0
  while @form.q(Miller { h, k: 0, l: 0 }) < q + distance {
    var k = 0
    while k <= h or not @lattice.has_equal_a_and_b() {
      row_start = @form.q(Miller { h, k, l: 0 })
      if row_start >= q + distance { break }

      // A row that has any lines has one in every three values of l, apart from 000.
      below = (max(q - row_start, 0.0) / @form.ll).sqrt().to_int() else panic("l is finite")
      for l in max(below - 2, 0)..=below + 3 {
        index = Miller { h, k, l }
        calculated = row_start + @form.ll * F64(l * l)
        if (calculated - q).abs() < distance and @lattice.allows(index) {
          nearest = Reflection { index, q: calculated }
          distance = (calculated - q).abs()
        }
      }

      k += 1
    }

    h += 1
  }

  nearest
}

// Counts the different calculated lines whose Q is at most `q`.
pub fn Cell.count_lines_up_to(self, q: F64) -> Int {
  limit = q * (1.0 + rounding)
  var values = List<F64>(), h = 0
  while @form.q(Miller { h, k: 0, l: 0 }) <= limit {
    var k = 0
    while @form.q(Miller { h, k, l: 0 }) <= limit {
      var index = Miller { h, k, l: 0 }
      while @form.q(index) <= limit {
        if @lattice.allows(index) { values.push(@form.q(index)) }
        index.l += 1
      }

      k += 1
    }

    h += 1
  }

  values.sort_by(value => value)
  var count = 0, previous = 0.0
  for value in values {
    if value > previous * (1.0 + rounding) { count += 1 }
    previous = value
  }

  count
}
