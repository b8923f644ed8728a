type Denominator = u64 where it > 0

fn over(numerator: u64, denominator: Denominator) -> Fraction {
  Fraction(Nat.from_u64(numerator), Nat.from_u64(denominator))
}

test "a fraction is kept in lowest terms" {
  expect over(6, 8).numerator == Nat.from_u64(3)
  expect over(6, 8).denominator == Nat.from_u64(4)
  expect over(0, 8) == over(0, 1)
}

test "subtraction is exact, and never goes below zero" {
  expect over(145, 2).minus(over(99, 8)) == over(481, 8)
  expect over(1, 1).minus(over(1, 3)) == over(2, 3)
  expect over(3, 10).minus(over(1, 10)) == over(1, 5)
  expect over(1, 2).minus(over(1, 2)) == over(0, 1)
  expect over(1, 2).minus(over(33, 64)) is none
}

test "subtracting twice comes back, however large the terms" (
  a: u64,
  b: Denominator,
  c: u64,
  d: Denominator,
) {
  if over(a, b).minus(over(c, d)) is some(rest) {
    expect over(a, b).minus(rest) == over(c, d)
  } else {
    expect over(c, d).minus(over(a, b)) is not none
  }
}
