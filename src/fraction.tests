type Halvings = Size where it <= 20

fn over(numerator: u64, halvings: Size) -> Fraction {
  Fraction { numerator: Nat.from_u64(numerator), halvings }
}

// These are small enough for a float to hold exactly.
fn as_float(value: Fraction) -> F64 {
  F64(value.numerator.to_u64() else panic("it's small")) / F64(1 << value.halvings)
}

test "a fraction is written in lowest terms" {
  expect over(6, 4).exact() == "3/8"
  expect over(0, 9).exact() == "0"
  expect over(8, 3).exact() == "1"
  expect over(1, 70).exact() == "1/1180591620717411303424"
}

test "a decimal is exact, and has no trailing zeros" {
  expect over(0, 9).as_decimal() == "0" and over(8, 3).as_decimal() == "1"
  expect over(4, 5).as_decimal() == "0.125" and over(1, 4).as_decimal() == "0.0625"
  expect over(1, 21).complement()?.as_decimal() == "0.999999523162841796875"
  expect over(1, 70).as_decimal()
    == "0.0000000000000000000008470329472543003390683225006796419620513916015625"
}

test "a decimal reads back as the same value" (numerator: u16, halvings: Halvings) {
  text = over(numerator, halvings).as_decimal()
  expect text.to_float() == as_float(over(numerator, halvings))
  expect not text.contains(".") or text.ends_with("5")
}

test "a percentage is rounded, but never to nothing or to everything" {
  expect over(3, 3).percent() == "37.50%"
  expect over(1, 5).percent() == "3.13%"
  expect over(1, 14).percent() == "0.01%"
  expect zero().percent() == "0.00%" and one().percent() == "100.00%"
  expect over(1, 200).percent() == "<0.01%"
  expect over(1, 200).complement()?.percent() == ">99.99%"
}

test "the arithmetic agrees with floats" (a: u16, i: Halvings, b: u16, j: Halvings) {
  (x, y) = (over(a, i), over(b, j))
  expect as_float(x.add(y)) == as_float(x) + as_float(y)
  expect as_float(x.mul(y)) == as_float(x) * as_float(y)
  expect as_float(x.half()) == as_float(x) / 2.0
  expect as_float(x.reduced()) == as_float(x)
  expect (x.compare(y) < 0) == (as_float(x) < as_float(y))
  expect (x.compare(y) == 0) == (as_float(x) == as_float(y))
  if x.complement() is some(rest) {
    expect as_float(rest) == 1.0 - as_float(x)
  } else {
    expect as_float(x) > 1.0
  }
}

test "a mean is written in lowest terms, and rounded like any other figure" {
  twelfth = Mean { total: over(2, 3), count: 3 }
  expect twelfth.exact() == "1/12" and twelfth.percent() == "8.33%"
  expect Mean { total: over(0, 4), count: 7 }.exact() == "0"
  expect Mean { total: over(12, 2), count: 3 }.exact() == "1"
  expect Mean { total: over(12, 2), count: 3 }.percent() == "100.00%"
  expect Mean { total: over(1, 70), count: 3 }.exact() == "1/3541774862152233910272"
  expect Mean { total: over(1, 70), count: 3 }.percent() == "<0.01%"
  expect Mean { total: over((3 << 20) - 1, 20), count: 3 }.percent() == ">99.99%"
}

test "a mean agrees with arithmetic on Ints" (numerator: u16, halvings: Halvings, others: u8) {
  count = Size(others) + 1
  mean = Mean { total: over(numerator, halvings), count }
  (top, bottom) = (Int(numerator), Int(count) << halvings)
  common = top.gcd(bottom)
  expect mean.exact()
    == if common == bottom { "{top / common}" } else { "{top / common}/{bottom / common}" }
  expect mean.part_of(10_000) == (20_000 * top + bottom) / (2 * bottom)
}
