// Exact fractions. Each generation halves a share of the genes, so every figure in a pedigree has a
// power of two as its denominator, and a deep pedigree needs more digits than an Int has.
part proofs/fraction

import big { Nat, power }

// The value is numerator / 2^halvings. It isn't kept in lowest terms, so use `compare` and not
// `==`.
pub type Fraction { pub readonly numerator: Nat, pub readonly halvings: Size }

// The value as a number of parts, where 2^scale parts make one. It's exact from `halvings` up.
pub spec fn Fraction.in_parts(self, scale: Int) -> Int {
  @numerator.value() * power(2, max(scale - @halvings, 0))
}

// Whether the value is parts / 2^scale.
pub spec fn Fraction.is_exactly(self, parts: Int, scale: Int) -> Bool {
  opaque
  @numerator.value() * power(2, scale) == parts * power(2, @halvings)
}

pub fn zero() -> Fraction {
  claim result.numerator.value() == 0 and result.halvings == 0

  Fraction { numerator: Nat.from_u64(0), halvings: 0 }
}

pub fn one() -> Fraction {
  claim result.numerator.value() == 1 and result.halvings == 0

  Fraction { numerator: Nat.from_u64(1), halvings: 0 }
}

pub fn Fraction.is_zero(self) -> Bool { @numerator.is_zero() }

pub fn Fraction.half(self) -> Fraction {
  claim result.halvings == @halvings + 1 and result.numerator == @numerator

  Fraction { numerator: @numerator, halvings: @halvings + 1 }
}

// Returns the numerator that this value has over 2^scale.
fn Fraction.numerator_at(self, scale: Size) -> Nat {
  require scale >= @halvings
  claim result.value() == @in_parts(scale)

  @numerator.shl(scale - @halvings)
}

pub fn Fraction.add(self, other: Fraction) -> Fraction {
  claim result.halvings == max(@halvings, other.halvings)
  claim result.numerator.value() == @in_parts(result.halvings) + other.in_parts(result.halvings)

  halvings = max(@halvings, other.halvings)
  Fraction { numerator: @numerator_at(halvings).add(other.numerator_at(halvings)), halvings }
}

pub fn Fraction.mul(self, other: Fraction) -> Fraction {
  claim result.halvings == @halvings + other.halvings
  claim result.numerator.value() == @numerator.value() * other.numerator.value()

  Fraction { numerator: @numerator.mul(other.numerator), halvings: @halvings + other.halvings }
}

// Returns one minus this, or none if this is more than one.
pub fn Fraction.complement(self) -> Fraction? {
  claim (result is none) == (@numerator.value() > power(2, @halvings))
  claim if result is some(rest) {
    rest.halvings == @halvings
      and rest.numerator.value() == power(2, @halvings) - @numerator.value()
  }

  numerator = try one().numerator_at(@halvings).checked_sub(@numerator)
  Fraction { numerator, halvings: @halvings }
}

// Returns -1, 0 or 1, as this is less than, equal to or greater than `other`.
pub fn Fraction.compare(self, other: Fraction) -> Int {
  spec scale = max(@halvings, other.halvings)
  claim (result < 0) == (@in_parts(scale) < other.in_parts(scale))
  claim (result > 0) == (@in_parts(scale) > other.in_parts(scale))

  if @halvings >= other.halvings {
    @compare_to_coarser(other)
  } else {
    -other.compare_to_coarser(self)
  }
}

// This shifts down and not up, since a sort is only proved right if its comparison can't run out of
// room.
fn Fraction.compare_to_coarser(self, other: Fraction) -> Int {
  require @halvings >= other.halvings
  claim result == (@numerator.value() - other.in_parts(@halvings)).sign()

  extra = @halvings - other.halvings
  order = @numerator.shr(extra).compare(other.numerator)
  if order == 0 and not @numerator.low_bits(extra).is_zero() { 1 } else { order }
}

// Returns the same value in lowest terms.
pub fn Fraction.reduced(self) -> Fraction {
  claim result.halvings <= @halvings and result.in_parts(@halvings) == @numerator.value()
  claim result.halvings == 0 or result.numerator.value() % 2 == 1

  // This doesn't use `trailing_zeros`, since nothing is proved about that.
  var twos: Size = 0
  while twos < @halvings and not @numerator.has_bit(twos) { twos += 1 }

  Fraction { numerator: @numerator.shr(twos), halvings: @halvings - twos }
}

// Returns the fraction in lowest terms, such as "3/8", "0" or "1".
pub fn Fraction.exact(self) -> Text {
  spec top = @reduced().numerator.value()
  spec bottom = power(2, @reduced().halvings)
  claim result == if bottom == 1 { decimal(top) } else { decimal(top) + "/" + decimal(bottom) }

  lowest = @reduced()
  if lowest.halvings == 0 { return "{lowest.numerator}" }
  "{lowest.numerator}/{Nat.from_u64(1).shl(lowest.halvings)}"
}

// Returns the exact value with no trailing zeros, such as "0.375", "0" or "1".
pub fn Fraction.as_decimal(self) -> Text {
  lowest = @reduced()
  places = lowest.halvings
  if places == 0 { return "{lowest.numerator}" }

  // A half is five tenths. The numerator is odd, so the last digit is a five.
  digits = "{lowest.numerator.mul(Nat.from_u64(5).pow(places))}".pad_start(places + 1, '0')
  "{digits[..digits.size - places]}.{digits[digits.size - places..]}"
}

// Only a mean is ever rounded, so that a figure reads the same wherever it's shown.
pub fn Fraction.as_mean(self) -> Mean { Mean { total: self, count: 1 } }

pub fn Fraction.percent(self) -> Text { @as_mean().percent() }

// ## Means

// The mean of `count` fractions that add up to `total`. Its denominator needn't be a power of two.
pub data Mean { total: Fraction, count: Size } where count > 0

// Returns the mean in lowest terms, such as "5/12".
pub fn Mean.exact(self) -> Text {
  claim if @count == 1 and @total.exact() returns text { result == text }

  lowest = @total.reduced()
  common = @count.gcd(divide(lowest.numerator, @count).1)
  (numerator, divisor) = (divide(lowest.numerator, common).0, @count / common)
  if divisor == 1 {
    return Fraction { numerator, halvings: lowest.halvings }.exact()
  }

  "{numerator}/{Nat.from_u64(u64(divisor)).shl(lowest.halvings)}"
}

// Returns the quotient and the remainder.
fn divide(number: Nat, divisor: Size) -> (Nat, Int) {
  claim divisor > 0 and result.0.value() == number.value() / divisor

  division = number.div_rem(Nat.from_u64(u64(divisor))) else panic("a count isn't zero")
  (division.quotient, Int(division.remainder.to_u64() else panic("it's less than the divisor")))
}

// Returns this part of `whole`, to the nearest whole number. A tie goes up.
pub fn Mean.part_of(self, whole: u32) -> Int {
  spec denominator = power(2, @total.halvings) * @count
  spec error = result * denominator - @total.numerator.value() * whole
  claim -denominator < 2 * error <= denominator

  doubled_total = @total.numerator.mul(Nat.from_u64(2 * u64(whole))).shr(@total.halvings)
  doubled = divide(doubled_total, @count).0
  Int(doubled.add(Nat.from_u64(1)).shr(1).to_u64() else panic("no figure is more than one"))
}

// Returns a percentage with two decimals. Rounding never makes a little look like nothing, or
// nearly everything look like all.
pub fn Mean.percent(self) -> Text {
  hundredths = @part_of(10_000)
  count = Fraction { numerator: Nat.from_u64(u64(@count)), halvings: 0 }
  if hundredths == 0 and not @total.is_zero() { return "<0.01%" }
  if hundredths == 10_000 and @total.compare(count) < 0 { return ">99.99%" }
  "{hundredths / 100}.{(hundredths % 100).zero_pad(2)}%"
}
