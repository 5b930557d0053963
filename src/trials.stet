// Forms trial cells by giving small Miller indices to three observed lines.
import ./cell { Cell }
import ./fit { Fit }
import ./form { Miller }
import ./lattice { Lattice }
import ./pattern { Line, Pattern }
import ./refine { Criteria }

// Three different lines of one pattern.
pub type Triple { pub readonly lines: [Line; 3] }
  claim @lines[0].two_theta < @lines[1].two_theta < @lines[2].two_theta

pub spec fn is_from_low_lines(triple: Triple, pattern: Pattern, low_lines: Int) -> Bool {
  every line in triple.lines {
    any at in 0..pattern.lines.size { at < low_lines and identical(line, pattern.lines[at]) }
  }
}

// Returns every way to choose three of the first `low_lines` lines.
pub fn triples(pattern: Pattern, low_lines: Size) -> List<Triple> {
  claim every triple in result { is_from_low_lines(triple, pattern, low_lines) }

  lines = pattern.lines
  var all = List<Triple>()
  for third in 0..min(low_lines, lines.size) {
    for second in 0..third {
      for first in 0..second {
        all.push(Triple { lines: [lines[first], lines[second], lines[third]] })
      }
    }
  }

  all
}

pub spec fn is_within(index: Miller, max_index: Int) -> Bool {
  index.h <= max_index and index.k <= max_index and -max_index <= index.l <= max_index
}

// Returns the lattice's lines up to the bound, leaving out those that only swap two equal axes.
fn small_indices(lattice: Lattice, max_index: Size) -> List<Miller> {
  claim every index in result { is_within(index, max_index) }

  var all = List<Miller>()
  for h in 0..=max_index {
    for k in 0..=max_index {
      if k > h and lattice.has_equal_a_and_b() { break }
      for l in 0..=max_index {
        index = Miller { h, k, l }
        if lattice.allows(index) { all.push(index) }
      }
    }
  }

  all
}

// Returns the cell in which the triple's lines have these indices, if there is one.
fn trial_cell(lattice: Lattice, triple: Triple, indices: [Miller; 3], criteria: Criteria) -> Cell? {
  var fit = Fit.new(lattice.system)
  for i in 0..3 { fit.add(triple.lines[i], indices[i]) }
  form = try fit.solve()

  // With fewer than three parameters, the lines may disagree.
  for i in 0..3 {
    if not triple.lines[i].window(criteria.tolerance).has(form.q(indices[i])) { return none }
  }

  // The same indices in another order give this cell in its standard setting.
  if lattice.standard_setting(form) != form { return none }
  Cell.new(lattice, form, criteria.max_edge)
}

// The cell comes from giving the triple's lines indices that are no larger than the bound.
pub spec fn is_trial(cell: Cell, triple: Triple, max_index: Int, criteria: Criteria) -> Bool {
  any lattice: Lattice, indices: [Miller; 3] {
    identical(trial_cell(lattice, triple, indices, criteria), some(cell))
      and every index in indices { is_within(index, max_index) }
  }
}

// Passes `visit` each cell that the triple gives in this lattice.
pub fn each_trial(
  lattice: Lattice,
  triple: Triple,
  max_index: Size,
  criteria: Criteria,
  visit: fn(Cell),
) {
  claim before trial_cell(_, used, indices, _) {
    used.lines[0].two_theta < used.lines[1].two_theta < used.lines[2].two_theta
      and every index in indices { is_within(index, max_index) }
  } except [visit]

  choices = small_indices(lattice, max_index)
  for first in choices {
    for second in choices {
      for third in choices {
        if trial_cell(lattice, triple, [first, second, third], criteria) is some(cell) {
          visit(cell)
        }
      }
    }
  }
}
