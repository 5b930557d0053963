// The Bravais lattices whose cells have at most three free parameters.
import ./form { Form, Miller }

pub type System = cubic | hexagonal | tetragonal | orthorhombic

const cubic_basis = [Form { hh: 1.0, kk: 1.0, ll: 1.0 }]
const hexagonal_basis = [Form { hh: 1.0, kk: 1.0, hk: 1.0 }, Form { ll: 1.0 }]
const tetragonal_basis = [Form { hh: 1.0, kk: 1.0 }, Form { ll: 1.0 }]
const orthorhombic_basis = [Form { hh: 1.0 }, Form { kk: 1.0 }, Form { ll: 1.0 }]

// Every form of the system is a sum of multiples of these, one for each free parameter.
pub fn System.basis(self) -> [Form] {
  match self {
    :cubic => cubic_basis
    :hexagonal => hexagonal_basis
    :tetragonal => tetragonal_basis
    :orthorhombic => orthorhombic_basis
  }
}

type Centering = primitive | base | body | face | rhombohedral

// Higher symmetry comes first. A rhombohedral lattice is described on hexagonal axes.
pub table Lattice | title: Str       | system: System | centering: Centering {
  cubic_f         | "cubic F"        | :cubic         | :face
  cubic_i         | "cubic I"        | :cubic         | :body
  cubic_p         | "cubic P"        | :cubic         | :primitive
  hexagonal_p     | "hexagonal P"    | :hexagonal     | :primitive
  hexagonal_r     | "hexagonal R"    | :hexagonal     | :rhombohedral
  tetragonal_i    | "tetragonal I"   | :tetragonal    | :body
  tetragonal_p    | "tetragonal P"   | :tetragonal    | :primitive
  orthorhombic_f  | "orthorhombic F" | :orthorhombic  | :face
  orthorhombic_i  | "orthorhombic I" | :orthorhombic  | :body
  orthorhombic_c  | "orthorhombic C" | :orthorhombic  | :base
  orthorhombic_p  | "orthorhombic P" | :orthorhombic  | :primitive
}

// Returns whether the lattice has a line with these indices.
pub inline fn Lattice.allows(self, index: Miller) -> Bool {
  (h, k, l) = (index.h, index.k, index.l)
  if h + k + l == 0 { return false }
  match @centering {
    :primitive => true
    :base => (h + k) % 2 == 0
    :body => (h + k + l) % 2 == 0
    :face => (h + k) % 2 == 0 and (k + l) % 2 == 0
    // (h, k, l) also stands for (k, h, l), which has the same Q.
    :rhombohedral => (k - h + l) % 3 == 0 or (h - k + l) % 3 == 0
  }
}

// Returns whether swapping h and k leaves every Q as it is.
pub fn Lattice.has_equal_a_and_b(self) -> Bool { @system is not :orthorhombic }

// Renames the axes that the centering doesn't tell apart, so that the shortest comes first.
pub fn Lattice.standard_setting(self, form: Form) -> Form {
  if @system is not :orthorhombic { return form }
  var setting = form
  if setting.hh < setting.kk { swap(edit setting.hh, edit setting.kk) }
  if @centering is :base { return setting }
  if setting.kk < setting.ll { swap(edit setting.kk, edit setting.ll) }
  if setting.hh < setting.kk { swap(edit setting.hh, edit setting.kk) }
  setting
}
