// Lemmas about fractions.
part of fraction

// Counting in smaller parts multiplies their number.
pub proof fn rescale(value: Fraction, from: Int, to: Int) {
  require value.halvings <= from <= to
  claim value.in_parts(to) == value.in_parts(from) * power(2, to - from)

  powers_multiply(from - value.halvings, to - from)
}

pub proof fn sum_in_parts(x: Fraction, y: Fraction, scale: Int) {
  require x.halvings <= scale, y.halvings <= scale
  claim x.add(y).in_parts(scale) == x.in_parts(scale) + y.in_parts(scale)

  rescale(x, max(x.halvings, y.halvings), scale)
  rescale(y, max(x.halvings, y.halvings), scale)
}

proof fn powers_multiply(m: Int, n: Int) {
  require m >= 0, n >= 0
  claim power(2, m + n) == power(2, m) * power(2, n)
}

// ## What each operation does to an exact value

pub proof fn exact_in_parts(x: Fraction, scale: Int) {
  require x.halvings <= scale
  claim x.is_exactly(x.in_parts(scale), scale)

  powers_multiply(scale - x.halvings, x.halvings)
}

pub proof fn exact_sum(x: Fraction, p: Int, y: Fraction, q: Int, scale: Int) {
  require x.is_exactly(p, scale), y.is_exactly(q, scale)
  claim x.add(y).is_exactly(p + q, scale)

  sum = x.add(y)
  exact_over(x, p, scale, sum.halvings)
}

proof fn exact_over(x: Fraction, p: Int, scale: Int, halvings: Int) {
  require x.is_exactly(p, scale), x.halvings <= halvings
  claim x.in_parts(halvings) * power(2, scale) == p * power(2, halvings)

  powers_multiply(halvings - x.halvings, x.halvings)
}

pub proof fn exact_product(x: Fraction, p: Int, m: Int, y: Fraction, q: Int, n: Int) {
  require x.is_exactly(p, m), y.is_exactly(q, n), m >= 0, n >= 0
  claim if x.mul(y) returns product { product.is_exactly(p * q, m + n) }

  powers_multiply(m, n)
  powers_multiply(x.halvings, y.halvings)
}

pub proof fn exact_half(x: Fraction, p: Int, scale: Int) {
  require x.is_exactly(p, scale), scale >= 0
  claim if x.half() returns half { half.is_exactly(p, scale + 1) }
}

pub proof fn exact_complement(x: Fraction, p: Int, scale: Int) {
  require x.is_exactly(p, scale)
  claim if x.complement() is some(rest) { rest.is_exactly(power(2, scale) - p, scale) }
}

pub proof fn exact_reduced(x: Fraction, p: Int, scale: Int) {
  require x.is_exactly(p, scale)
  claim x.reduced().is_exactly(p, scale)

  lowest = x.reduced()
  powers_multiply(x.halvings - lowest.halvings, lowest.halvings)
}

// The same value, counted in larger parts.
pub proof fn exact_coarser(x: Fraction, p: Int, from: Int, to: Int) {
  require 0 <= to <= from, x.is_exactly(p * power(2, from - to), from)
  claim x.is_exactly(p, to)

  // Both sides of that equation have the factor 2^(from - to).
  unfold x.is_exactly(p * power(2, from - to), from)

  // Taking it out of 2^from leaves 2^to.
  powers_multiply(from - to, to)
}

// The same value, counted in smaller parts.
pub proof fn exact_finer(x: Fraction, p: Int, from: Int, to: Int) {
  require 0 <= from <= to, x.is_exactly(p, from)
  claim x.is_exactly(p * power(2, to - from), to)

  powers_multiply(from, to - from)
}

pub proof fn exact_order(x: Fraction, p: Int, y: Fraction, q: Int, scale: Int) {
  require x.is_exactly(p, scale), y.is_exactly(q, scale)
  claim (x.compare(y) < 0) == (p < q) and (x.compare(y) > 0) == (p > q)

  exact_over(x, p, scale, max(x.halvings, y.halvings))
  exact_over(y, q, scale, max(x.halvings, y.halvings))
}
