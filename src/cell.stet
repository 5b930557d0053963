// A unit cell, and the lines that it predicts.
import ./form { Form, Miller }
import ./lattice { Lattice }

// Calculated lines this close, relative to their Q, differ only by rounding.
const rounding = 1e-9

// Cells are one solution if their edges agree this closely, relative to their length, and β does,
// in degrees.
const same_edge = 0.002
const same_beta = 0.2

// No lattice here has a kl term, and only a monoclinic one has an hl term. In the others, Q rises
// with l² for a given h and k.
pub type Cell { pub readonly lattice: Lattice, pub readonly form: Form }

// A line that a cell predicts.
pub data Reflection { index: Miller, q: F64 }

// Returns none unless the form describes a real cell, with no edge longer than `max_edge`.
pub fn Cell.new(lattice: Lattice, form: Form, max_edge: F64) -> Cell? {
  if not [form.hh, form.kk, form.ll].all(term => term > 0.0 and term.is_finite()) { return none }
  if not (form.hl * form.hl < 4.0 * form.hh * form.ll) { return none }
  cell = Cell { lattice, form: lattice.standard_setting(form) }
  if cell.edges().all(edge => edge <= max_edge) { cell } else { none }
}

// The angle between a and c, in degrees.
pub fn Cell.beta(self) -> F64 {
  if @lattice.system is not :monoclinic { return 90.0 }
  90.0 + (@form.hl / (2.0 * (@form.hh * @form.ll).sqrt())).asin().to_degrees()
}

fn Cell.sin_beta(self) -> F64 {
  if @lattice.system is not :monoclinic { return 1.0 }
  (1.0 - @form.hl * @form.hl / (4.0 * @form.hh * @form.ll)).sqrt()
}

// The angle between a and b, in degrees. The one between b and c is always a right angle.
pub fn Cell.gamma(self) -> Int {
  if @lattice.system is :hexagonal { 120 } else { 90 }
}

fn Cell.sin_gamma(self) -> F64 {
  if @lattice.system is :hexagonal { F64(0.75).sqrt() } else { 1.0 }
}

// a, b and c, in ångströms.
pub fn Cell.edges(self) -> [F64; 3] {
  [
    1.0 / (@form.hh.sqrt() * @sin_beta() * @sin_gamma()),
    1.0 / (@form.kk.sqrt() * @sin_gamma()),
    1.0 / (@form.ll.sqrt() * @sin_beta()),
  ]
}

pub fn Cell.volume(self) -> F64 {
  [a, b, c] = @edges()
  a * b * c * @sin_beta() * @sin_gamma()
}

pub fn Cell.is_same_as(self, other: Cell) -> Bool {
  if @lattice != other.lattice { return false }
  (ours, theirs) = (@edges(), other.edges())
  [0, 1, 2].all(axis => (ours[axis] - theirs[axis]).abs() <= same_edge * ours[axis])
    and (@beta() - other.beta()).abs() <= same_beta
}

// A row is the lines that share an h and a k. This is the l at which its Q would be least, if l
// could be a fraction.
fn Cell.row_center(self, h: Size) -> F64 { -F64(h) * @form.hl / (2.0 * @form.ll) }

// The Q at a row's center. It rises with h and with k, even where the row's own lines don't.
fn Cell.row_floor(self, h: Size, k: Size) -> F64 {
  at_zero = @form.q(Miller { h, k, l: 0 })

  // Only a slanted row has its center elsewhere, and finding that would slow every other search.
  if @lattice.system is not :monoclinic { return at_zero }
  at_zero + F64(h) * @form.hl * @row_center(h) / 2.0
}

// Returns the calculated line that's closest to `q`.
pub fn Cell.nearest_line(self, q: F64) -> Reflection {
  if @lattice.system is :monoclinic { @nearest_in_slanted_rows(q) } else { @nearest_in_rows(q) }
}

fn Cell.nearest_in_rows(self, q: F64) -> Reflection {
  // Every lattice has this line. Its distance limits the rows that are worth a look.
  first = Miller { h: 0, k: 0, l: 6 }
  var nearest = Reflection { index: first, q: @form.q(first) }
  var distance = (nearest.q - q).abs()
  var h = 0
  while @row_floor(h, 0) < q + distance {
    var k = 0
    while k <= h or not @lattice.has_equal_a_and_b() {
      floor = @row_floor(h, k)
      if floor >= q + distance { break }
      below = (max(q - floor, 0.0) / @form.ll).sqrt().to_int() else panic("l is finite")

      // No line of the row is closer than these two, on either side of q. Trying them first saves
      // time at a far peak, where there are many rows and few come closer.
      if [below, below + 1].any(l => (floor + @form.ll * F64(l * l) - q).abs() < distance) {
        // A row that has any lines has one in every three values of l, apart from 000.
        for l in max(below - 2, 0)..=below + 3 {
          index = Miller { h, k, l }
          calculated = floor + @form.ll * F64(l * l)
          if (calculated - q).abs() < distance and @lattice.allows(index) {
            nearest = Reflection { index, q: calculated }
            distance = (calculated - q).abs()
          }
        }
      }

      k += 1
    }

    h += 1
  }

  nearest
}

fn Cell.nearest_in_slanted_rows(self, q: F64) -> Reflection {
  var nearest = Reflection { index: Miller { h: 0, k: 0, l: 1 }, q: @form.ll }
  var distance = (nearest.q - q).abs()
  var h = 0
  while @row_floor(h, 0) < q + distance {
    center = @row_center(h)
    var k = 0
    while @row_floor(h, k) < q + distance {
      // The row passes q once on each side of its center.
      reach = (max(q - @row_floor(h, k), 0.0) / @form.ll).sqrt()
      for crossing in [center + reach, center - reach] {
        below = crossing.floor().to_int() else panic("l is finite")
        for l in below..=below + 1 {
          index = Miller { h, k, l }
          calculated = @form.q(index)
          if (calculated - q).abs() < distance and @lattice.allows(index) {
            nearest = Reflection { index, q: calculated }
            distance = (calculated - q).abs()
          }
        }
      }

      k += 1
    }

    h += 1
  }

  nearest
}

// Counts the different calculated lines whose Q is at most `q`.
pub fn Cell.count_lines_up_to(self, q: F64) -> Int {
  limit = q * (1.0 + rounding)
  var values = List<F64>(), h = 0
  while @row_floor(h, 0) <= limit {
    center = @row_center(h)
    middle = center.ceil().to_int() else panic("l is finite")
    var k = 0
    while @row_floor(h, k) <= limit {
      var index = Miller { h, k, l: middle }
      while @form.q(index) <= limit {
        if @lattice.allows(index) { values.push(@form.q(index)) }
        index.l += 1
      }

      // A row that's centered on l = 0 has the same lines on its other side.
      index.l = middle - 1
      while center != 0.0 and @form.q(index) <= limit {
        if @lattice.allows(index) { values.push(@form.q(index)) }
        index.l -= 1
      }

      k += 1
    }

    h += 1
  }

  values.sort_by(value => value)
  var count = 0, previous = 0.0
  for value in values {
    if value > previous * (1.0 + rounding) { count += 1 }
    previous = value
  }

  count
}
