import ./crystals { copper, two_theta }

fn solved(system: System, lines: [(F64, Size, Size, Int)]) -> Form? {
  var fit = Fit.new(system)
  for (q, h, k, l) in lines { fit.add(Line.new(copper, two_theta(q)), Miller { h, k, l }) }
  fit.solve()
}

test "three lines fix an orthorhombic form" {
  expect solved(:orthorhombic, [(0.05, 1, 1, 0), (0.07, 1, 0, 2), (0.09, 0, 2, 1)]) is some(form)
    and form.hh.is_near(0.03, 1e-12)
    and form.kk.is_near(0.02, 1e-12)
    and form.ll.is_near(0.01, 1e-12)
}

test "four lines fix a monoclinic form, and three don't" {
  lines: [(F64, Size, Size, Int)] = [
    (0.05, 1, 1, 0),
    (0.06, 1, 0, -2),
    (0.09, 0, 2, 1),
    (0.065, 1, 1, 1),
  ]
  expect solved(:monoclinic, lines) is some(form)
    and form.hh.is_near(0.03, 1e-12)
    and form.kk.is_near(0.02, 1e-12)
    and form.ll.is_near(0.01, 1e-12)
    and form.hl.is_near(0.005, 1e-12)
  expect solved(:monoclinic, lines[..3]) is none
}

test "a hexagonal form has equal h², k² and hk terms" {
  expect solved(:hexagonal, [(0.09, 1, 1, 0), (0.04, 1, 0, 1)]) is some(form)
    and form.hh.is_near(0.03, 1e-12)
    and form == Form { hh: form.hh, kk: form.hh, hk: form.hh, ll: form.ll }
}

test "lines that leave a parameter open give no form" {
  expect solved(:cubic, []) is none
  expect solved(:tetragonal, [(0.01, 1, 0, 0), (0.02, 1, 1, 0)]) is none
  expect solved(:orthorhombic, [(0.03, 1, 1, 0), (0.12, 2, 2, 0), (0.2, 0, 0, 1)]) is none
}
