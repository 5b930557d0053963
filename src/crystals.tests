// Crystals for the tests. Their lines come from the textbook formulas, by trying every signed
// index, and not from the code that's being tested.
import ./cell { Cell }
import ./form { Form }
import ./lattice { Lattice }
import ./pattern { Pattern, Peak, TwoTheta, Wavelength }

pub const copper = 1.5406

pub data Crystal { lattice: Lattice, a: F64, b: F64, c: F64, beta: F64 = 90.0 }

// The lattices whose trials come from triples.
pub const triple_lattices = Lattice.all.filter(lattice => lattice.system is not :monoclinic)

// An edge from 4 to 12 Å, in thousandths.
pub type Edge = Int where 4000 <= it <= 12_000

// An angle from 40° to 140°, in hundredths.
pub type Beta = Int where 4000 <= it <= 14_000

// Leaves out the edges and the angle that the lattice's symmetry fixes.
pub fn Crystal.new(lattice: Lattice, a: Edge, b: Edge, c: Edge, beta: Beta = 10_430) -> Crystal {
  Crystal {
    lattice,
    a: F64(a) / 1000.0,
    b: F64(if lattice.system is :orthorhombic | :monoclinic { b } else { a }) / 1000.0,
    c: F64(if lattice.system is :cubic { a } else { c }) / 1000.0,
    beta: if lattice.system is :monoclinic { F64(beta) / 100.0 } else { 90.0 },
  }
}

pub fn Crystal.cell(self) -> Cell {
  var form = Form { hh: 1.0 / (@a * @a), kk: 1.0 / (@b * @b), ll: 1.0 / (@c * @c) }
  if @lattice.system is :hexagonal {
    term = form.hh * 4.0 / 3.0
    form = Form { hh: term, kk: term, hk: term, ll: form.ll }
  }

  if @lattice.system is :monoclinic {
    (hh, ll) = (@q(1, 0, 0), @q(0, 0, 1))
    form = Form { hh, kk: form.kk, ll, hl: @q(1, 0, 1) - hh - ll }
  }

  Cell.new(@lattice, form, 100.0) else panic("a test's crystal is a real cell")
}

fn Crystal.has_line(self, h: Int, k: Int, l: Int) -> Bool {
  match @lattice.title.cut(' ').1 else "" {
    "C" => (h + k) % 2 == 0
    "I" => (h + k + l) % 2 == 0
    "F" => (h + k) % 2 == 0 and (h + l) % 2 == 0
    "R" => (k + l - h) % 3 == 0
    else => true
  }
}

fn Crystal.q(self, h: Int, k: Int, l: Int) -> F64 {
  along_c = F64(l * l) / (@c * @c)
  if @lattice.system is :hexagonal {
    return 4.0 * F64(h * h + h * k + k * k) / (3.0 * @a * @a) + along_c
  }

  if @lattice.system is :monoclinic {
    mixed = 2.0 * F64(h * l) * @beta.to_radians().cos() / (@a * @c)
    in_plane = (F64(h * h) / (@a * @a) + along_c - mixed) / @beta.to_radians().sin().powi(2)
    return in_plane + F64(k * k) / (@b * @b)
  }

  F64(h * h) / (@a * @a) + F64(k * k) / (@b * @b) + along_c
}

// Returns each different Q up to `limit`, in order.
pub fn Crystal.q_values(self, limit: F64) -> List<F64> {
  [most_h, most_k, most_l] =
    [@a, @b, @c].map(edge => (edge * limit.sqrt()).to_int_clamped() + 1) else panic("three edges")
  var all = List<F64>()
  for h in -most_h..=most_h {
    for k in -most_k..=most_k {
      for l in 0..=most_l {
        q = @q(h, k, l)
        if 0.0 < q <= limit and @has_line(h, k, l) { all.push(q) }
      }
    }
  }

  var different = List<F64>()
  for q in all.sorted_by(q => q) {
    if q > (different.last() else 0.0) + 1e-12 { different.push(q) }
  }

  different
}

// Counts the lines among these values of Q, which are in order. Those within a billionth are one.
pub fn line_count(values: [F64]) -> Int {
  var count = values.size
  for at in 1..values.size {
    if values[at] / values[at - 1] <= 1.000_000_001 { count -= 1 }
  }

  count
}

pub fn two_theta(q: F64) -> TwoTheta { 2.0 * (copper * q.sqrt() / 2.0).asin().to_degrees() }

pub fn q_of(angle: TwoTheta) -> F64 { (2.0 * (angle / 2.0).to_radians().sin() / copper).powi(2) }

// Returns the first `count` peaks, each moved by up to `error` degrees in a fixed, uneven way.
pub fn Crystal.positions(self, count: Size, error: F64) -> List<TwoTheta> {
  values = @q_values(1.6).first_items(count)
  List.filled_by(values.size, i => two_theta(values[i]) + error * F64((i * 7 + 3) % 11 - 5) / 5.0)
}

// Returns the pattern of a file that has these positions, and no intensities.
pub fn pattern_of(positions: [TwoTheta], wavelength: Wavelength = copper) -> Pattern {
  Pattern.new(wavelength, positions.map(angle => Peak { two_theta: angle, intensity: 0.0 }))
}

pub fn Crystal.pattern(self, count: Size, error: F64) -> Pattern {
  pattern_of(@positions(count, error))
}

// The `weak` peaks get a hundredth of the intensity of the `strong` ones.
pub fn with_weak(strong: [TwoTheta], weak: [TwoTheta]) -> Pattern {
  faint = weak.map(angle => Peak { two_theta: angle, intensity: 1.0 })
  Pattern.new(copper, faint + strong.map(angle => Peak { two_theta: angle, intensity: 100.0 }))
}

// Returns the crystal that has this cell's lattice, edges and β.
pub fn Crystal.of(cell: Cell) -> Crystal {
  [a, b, c] = cell.edges()
  Crystal { lattice: cell.lattice, a, b, c, beta: cell.beta() }
}

// Returns how many degrees of 2θ there are between `angle` and the crystal's nearest line.
pub fn Crystal.degrees_from(self, angle: TwoTheta) -> F64 {
  values = @q_values(min(q_of(angle) * 1.2, 1.68))
  values.map(q => (two_theta(q) - angle).abs()).min_by(gap => gap) else F64.infinity()
}

// De Wolff's M20, worked out from a list of the crystal's lines.
pub fn Crystal.m20(self, angles: [TwoTheta]) -> F64 {
  observed = angles.sorted_by(angle => angle)[..20].map(angle => q_of(angle))
  calculated = @q_values(4.0 * observed[19])
  nearest =
    observed.map(q => calculated.min_by(value => (value - q).abs()) else panic("it has lines"))
  var total = 0.0
  for i, q in observed { total += (q - nearest[i]).abs() }
  n20 = line_count(calculated.filter(value => value <= max(observed[19], nearest[19])))
  observed[19] / (2.0 * (total / 20.0) * F64(n20))
}
