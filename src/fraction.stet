// Exact fractions that are zero or more, of any size.
import big { Nat }

// It's kept in lowest terms, so `==` compares values and each value has one spelling.
pub type Fraction { pub readonly numerator: Nat, pub readonly denominator: Nat }
  claim @denominator.value() > 0
  claim gcd(@numerator.value(), @denominator.value()) == 1

pub spec fn Fraction.top(self) -> Int { @numerator.value() }
pub spec fn Fraction.bottom(self) -> Int { @denominator.value() }

pub spec fn Fraction.is_at_most(self, other: Fraction) -> Bool {
  @top() * other.bottom() <= other.top() * @bottom()
}

// a + b == total, with the denominators multiplied out.
pub spec fn add_up_to(a: Fraction, b: Fraction, total: Fraction) -> Bool {
  (a.top() * b.bottom() + b.top() * a.bottom()) * total.bottom()
    == total.top() * a.bottom() * b.bottom()
}

pub fn Fraction.new(numerator: Nat, denominator: Nat) -> Fraction {
  require not denominator.is_zero()
  claim result.top() * denominator.value() == numerator.value() * result.bottom()

  factor = common_factor(numerator, denominator)
  proof gcd_divides(numerator.value(), denominator.value())
  top = divide(numerator, factor).quotient
  bottom = divide(denominator, factor).quotient

  // Both divisions are exact, so the value is the same and no common factor is left.
  prove numerator.value() == factor.value() * top.value()
    and denominator.value() == factor.value() * bottom.value()
  proof gcd_scales(factor.value(), top.value(), bottom.value())
  Fraction { numerator: top, denominator: bottom }
}

// Returns none if `other` is the larger.
pub fn Fraction.minus(self, other: Fraction) -> Fraction? {
  claim (result is not none) == other.is_at_most(self)
  claim if result is some(rest) { add_up_to(other, rest, self) }

  difference = try @numerator.mul(other.denominator).checked_sub(other.numerator.mul(@denominator))
  Fraction(difference, @denominator.mul(other.denominator))
}

pub proof fn rest_is_at_most_total(total: Fraction, first: Fraction, rest: Fraction) {
  require add_up_to(first, rest, total)
  claim rest.is_at_most(total)

  spec gap = total.top() * rest.bottom() - rest.top() * total.bottom()
  prove gap * first.bottom() == first.top() * (rest.bottom() * total.bottom())
}

// Taking the rest away from the total gives back the very fraction that was taken away at first.
pub proof fn rest_of_rest(total: Fraction, first: Fraction, rest: Fraction, back: Fraction) {
  require add_up_to(first, rest, total), add_up_to(rest, back, total)
  claim back == first

  // Both equal total - rest, and a value has only one set of lowest terms.
  spec top = total.top() * rest.bottom() - rest.top() * total.bottom()
  spec bottom = total.bottom() * rest.bottom()
  equal_ratios(back.top(), back.bottom(), first.top(), first.bottom(), top, bottom)

  lowest_terms_are_unique(back, first)
}

pub fn divide(number: Nat, divisor: Nat) -> big.NatDivision {
  number.div_rem(divisor) else panic("a denominator and its factors are never zero")
}

// Nat.gcd does this too, but makes no claim about its result.
fn common_factor(a: Nat, b: Nat) -> Nat {
  claim result.value() == gcd(a.value(), b.value())

  var factor = a, remainder = b
  while not remainder.is_zero() {
    // Euclid's step keeps the common factors.
    invariant gcd(factor.value(), remainder.value()) == gcd(a.value(), b.value())

    next = divide(factor, remainder).remainder
    factor = replace(edit remainder, next)
  }

  factor
}

spec fn gcd(a: Int, b: Int) -> Int {
  decreases b

  if a < 0 or b <= 0 { a } else { gcd(b, a % b) }
}

proof fn gcd_divides(a: Int, b: Int) {
  require a >= 0, b >= 0, a + b > 0
  decreases b
  claim gcd(a, b) > 0 and a % gcd(a, b) == 0 and b % gcd(a, b) == 0

  if b > 0 { gcd_divides(b, a % b) }
}

proof fn gcd_scales(scale: Int, a: Int, b: Int) {
  require scale > 0, a >= 0, b >= 0
  decreases b
  claim gcd(scale * a, scale * b) == scale * gcd(a, b)

  if b > 0 { gcd_scales(scale, b, a % b) }
}

// If a/b and c/d both equal top/bottom, they equal each other.
proof fn equal_ratios(a: Int, b: Int, c: Int, d: Int, top: Int, bottom: Int) {
  require bottom > 0, a * bottom == top * b, c * bottom == top * d
  claim a * d == c * b
}

proof fn lowest_terms_are_unique(a: Fraction, b: Fraction) {
  require a.top() * b.bottom() == b.top() * a.bottom()
  claim a == b

  gcd_scales(b.bottom(), a.top(), a.bottom())
  gcd_scales(a.bottom(), b.top(), b.bottom())
  prove a.bottom() == b.bottom()
  prove a.top() == b.top()
  a.numerator.equals_by_value(b.numerator)
  a.denominator.equals_by_value(b.denominator)
}
