import ./crystals { pattern_of }

test "positions are sorted, and a repeat is one line" {
  pattern = pattern_of([30.0, 10.0, 30.0, 20.0])
  expect pattern.lines.map(line => line.two_theta) == [10.0, 20.0, 30.0]
}

// Returns which intensities aren't weak.
fn kept(intensities: [Intensity], percent: Percent) -> List<F64> {
  peaks =
    List.filled_by(intensities.size, i => Peak { two_theta: F64(i + 1), intensity: intensities[i] })
  Pattern.new(1.5406, peaks).without_weak(percent).lines.map(line => F64(line.intensity))
}

test "a peak is weak below the percentage of the highest, wherever that comes" {
  expect kept([19.9, 20.0, 0.0, 1000.0, 20.1], 2.0) == [20.0, 1000.0, 20.1]
  expect kept([0.0, 5.0], 0.0) == [0.0, 5.0]
  expect kept([5.0, 4.999, 5.0], 100.0) == [5.0, 5.0]
}

test "equal intensities are never weak, even if they're zero" {
  intensity: Intensity = each(0.0, 5e-324, 7.0, F64.max_value())
  expect kept([intensity, intensity], each(0.0, 2.0, 100.0)).size == 2
  expect kept([], 2.0).is_empty()
}

test "the largest and smallest intensities are compared like any others" {
  expect kept([1e307, 6e307, 1e308, 1e-300], 50.0) == [6e307, 1e308]
  expect kept([0.0, 5e-324], 2.0) == [5e-324]
}

type Digits = Int where 1 <= it <= 99_999_999
type Hundredths = Int where 1 <= it <= 10_000
type Exponent = Int where -30 <= it <= 30

fn decimal(digits: Int, exponent: Int) -> F64 {
  "{digits}e{exponent}".to_float() else panic("it's a number")
}

test "a peak at exactly the percentage is kept, and one a last digit below it isn't" (
  highest: Digits,
  percent: Hundredths,
  exponent: Exponent,
) {
  top = decimal(highest, exponent)
  exact = decimal(highest * percent, exponent - 4)
  below = decimal(highest * percent - 1, exponent - 4)
  expect kept([below, exact, top], decimal(percent, -2)) == [exact, top]
}

test "rounding doesn't make a peak weak" {
  expect kept([0.7, 35.0], 2.0).size == 2
  expect kept([0.29, 1.0], 29.0).size == 2
  expect kept([7.0, 100.0], 7.0).size == 2
}

test "a pattern's first lines are its lowest, and there may be fewer than were asked for" {
  pattern = pattern_of([30.0, 10.0, 20.0])
  expect pattern.first_lines(2) == pattern_of([10.0, 20.0])
  expect pattern.first_lines(4) == pattern
}
