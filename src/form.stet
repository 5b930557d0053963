// Miller indices, and the quadratic form that turns them into Q = 1/d².

// The lattices that are searched give every Q without a negative h or k. Only a monoclinic one
// needs a negative l.
pub data Miller { h: Size, k: Size, l: Int }

// The coefficients of h², k², l², kl, hl and hk.
pub data Form {
  hh: F64 = 0.0,
  kk: F64 = 0.0,
  ll: F64 = 0.0,
  kl: F64 = 0.0,
  hl: F64 = 0.0,
  hk: F64 = 0.0,
}

pub Form is vector

pub fn Form.q(self, index: Miller) -> F64 {
  (h, k, l) = (F64(index.h), F64(index.k), F64(index.l))
  h * (@hh * h + @hk * k + @hl * l) + k * (@kk * k + @kl * l) + l * @ll * l
}

test "each term multiplies its own pair of indices" {
  form = Form { hh: 1.0, kk: 1e2, ll: 1e4, kl: 1e6, hl: 1e8, hk: 1e10 }
  expect form.q(Miller { h: 2, k: 3, l: 5 }) == 6_10_15_25_09_04.0
}
