import ./crystals { Crystal, pattern_of, two_theta }

const cube = Crystal.new(:cubic_p, 10_000, 10_000, 10_000)

// The cube's lines are at Q = 0.01 n, for every n up to 22 but 7 and 15.
fn cube_with_errors(error_at: fn(Int) -> F64) -> Pattern {
  values = cube.q_values(0.3)
  pattern_of(List.filled_by(values.size, i => two_theta(values[i] + error_at(i))))
}

fn merit_of(pattern: Pattern) -> F64 { m20(cube.cell(), pattern) else panic("it has 20 lines") }

test "M20 matches a calculation by hand" {
  error = each(0.0001, -0.0001)
  merit = merit_of(cube_with_errors(_ => error))
  expect merit.is_near((0.22 + error) / (2.0 * 0.0001 * 20.0), 1e-6)
}

test "each of the first twenty lines counts, and no other" {
  moved = each(0..23)
  merit = merit_of(cube_with_errors(i => if i == moved { -0.002 } else { 0.0 }))
  if moved < 20 {
    q20 = if moved == 19 { 0.218 } else { 0.22 }
    expect merit.is_near(q20 / (2.0 * (0.002 / 20.0) * 20.0), 1e-6)
  } else {
    expect merit.is_near(1.0 / (2.0 * 1e-7 * 20.0), 1e-6)  // A perfect fit has a finite merit.
  }
}

test "an impurity among the first twenty takes a place, and lowers the merit" {
  pattern = pattern_of(cube.positions(25, 0.0) + [two_theta(0.014)])
  expect merit_of(pattern).is_near(0.21 / (2.0 * (0.004 / 20.0) * 19.0), 1e-6)
}

test "nineteen lines get no merit, and twenty do" {
  expect m20(cube.cell(), cube.pattern(each(0, 1, 19), 0.01)) is none
  expect m20(cube.cell(), cube.pattern(20, 0.01)) is not none
}
