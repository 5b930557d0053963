// The Bravais lattices whose cells have at most four free parameters.
import ./form { Form, Miller }

pub type System = cubic | hexagonal | tetragonal | orthorhombic | monoclinic

const cubic_basis = [Form { hh: 1.0, kk: 1.0, ll: 1.0 }]
const hexagonal_basis = [Form { hh: 1.0, kk: 1.0, hk: 1.0 }, Form { ll: 1.0 }]
const tetragonal_basis = [Form { hh: 1.0, kk: 1.0 }, Form { ll: 1.0 }]
const orthorhombic_basis = [Form { hh: 1.0 }, Form { kk: 1.0 }, Form { ll: 1.0 }]
const monoclinic_basis = [Form { hh: 1.0 }, Form { kk: 1.0 }, Form { ll: 1.0 }, Form { hl: 1.0 }]

// Every form of the system is a sum of multiples of these, one for each free parameter.
pub fn System.basis(self) -> [Form] {
  match self {
    :cubic => cubic_basis
    :hexagonal => hexagonal_basis
    :tetragonal => tetragonal_basis
    :orthorhombic => orthorhombic_basis
    :monoclinic => monoclinic_basis
  }
}

type Centering = primitive | base | body | face | rhombohedral

// Higher symmetry comes first. A rhombohedral lattice is described on hexagonal axes, and a
// monoclinic one has b as its unique axis.
pub table Lattice | title: Str       | system: System | centering: Centering {
  cubic_f         | "cubic F"        | :cubic         | :face
  cubic_i         | "cubic I"        | :cubic         | :body
  cubic_p         | "cubic P"        | :cubic         | :primitive
  hexagonal_p     | "hexagonal P"    | :hexagonal     | :primitive
  hexagonal_r     | "hexagonal R"    | :hexagonal     | :rhombohedral
  tetragonal_i    | "tetragonal I"   | :tetragonal    | :body
  tetragonal_p    | "tetragonal P"   | :tetragonal    | :primitive
  orthorhombic_f  | "orthorhombic F" | :orthorhombic  | :face
  orthorhombic_i  | "orthorhombic I" | :orthorhombic  | :body
  orthorhombic_c  | "orthorhombic C" | :orthorhombic  | :base
  orthorhombic_p  | "orthorhombic P" | :orthorhombic  | :primitive
  monoclinic_c    | "monoclinic C"   | :monoclinic    | :base
  monoclinic_p    | "monoclinic P"   | :monoclinic    | :primitive
}

// Returns whether the lattice has a line with these indices.
pub inline fn Lattice.allows(self, index: Miller) -> Bool {
  (h, k, l) = (index.h, index.k, index.l)
  if h + k + l.abs() == 0 { return false }
  match @centering {
    :primitive => true
    :base => (h + k) % 2 == 0
    :body => (h + k + l) % 2 == 0
    :face => (h + k) % 2 == 0 and (k + l) % 2 == 0
    // (h, k, l) also stands for (k, h, l), which has the same Q.
    :rhombohedral => (k - h + l) % 3 == 0 or (h - k + l) % 3 == 0
  }
}

// Returns whether swapping h and k leaves every Q as it is.
pub fn Lattice.has_equal_a_and_b(self) -> Bool { @system is :cubic | :hexagonal | :tetragonal }

// Returns the form on the one choice of axes that reports use.
pub fn Lattice.standard_setting(self, form: Form) -> Form {
  match @system {
    :cubic | :hexagonal | :tetragonal => form
    :orthorhombic => @with_sorted_axes(form)
    :monoclinic => @with_shortest_axes(form)
  }
}

// Renames the axes that the centering doesn't tell apart, so that the shortest comes first.
fn Lattice.with_sorted_axes(self, form: Form) -> Form {
  var setting = form
  if setting.hh < setting.kk { swap(edit setting.hh, edit setting.kk) }
  if @centering is :base { return setting }
  if setting.kk < setting.ll { swap(edit setting.kk, edit setting.ll) }
  if setting.hh < setting.kk { swap(edit setting.hh, edit setting.kk) }
  setting
}

// Shortens a and c by multiples of each other (Gauss's reduction), and makes β at least 90°. The
// terms ll, hh and hl are in proportion to a², c² and −2 a·c.
fn Lattice.with_shortest_axes(self, form: Form) -> Form {
  // The ab face only stays centered if a changes by an even multiple of c.
  step = if @centering is :base { 2.0 } else { 1.0 }
  var hh = form.hh, ll = form.ll, hl = form.hl

  // If the form is no real cell's, this ends with a term that isn't positive.
  while hh > 0.0 and ll > 0.0 {
    if hl.abs() > ll {
      times = (hl / (2.0 * ll)).round()
      hh -= times * (hl - times * ll)
      hl -= 2.0 * times * ll
    } else if hl.abs() > step * hh {
      times = step * (hl / (2.0 * step * hh)).round()
      ll -= times * (hl - times * hh)
      hl -= 2.0 * times * hh
    } else {
      break
    }
  }

  if @centering is :primitive and ll > hh { swap(edit ll, edit hh) }
  Form { ..form, hh, ll, hl: hl.abs() }
}
