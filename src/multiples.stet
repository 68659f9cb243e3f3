// What it is to be a multiple, and the lemmas that the claims about a loop's step rest on.

pub spec fn is_multiple(n: Int, unit: Int) -> Bool { unit != 0 and n % unit == 0 }

pub proof fn product_is_multiple(times: Int, unit: Int) {
  claim if unit != 0 { is_multiple(times * unit, unit) }
}

pub proof fn multiples_combine(a: Int, factor: Int, b: Int, unit: Int) {
  claim if is_multiple(a, unit) and is_multiple(b, unit) { is_multiple(a + factor * b, unit) }
}

pub proof fn multiple_scales(n: Int, step: Int, factor: Int, unit: Int) {
  claim if is_multiple(n, step) and is_multiple(factor * step, unit) {
    is_multiple(factor * n, unit)
  }
}

pub proof fn none_is_near_zero(n: Int, unit: Int) {
  claim if is_multiple(n, unit) { n == 0 or n.abs() >= unit.abs() }
}
