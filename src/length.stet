// Lengths as writers spell them, such as "12 3/8 in" and "314.5 mm".
import big { Nat }
import system
import ./fraction { Fraction }

pub table Unit | symbol: Str | is_decimal: Bool {
  inch         | "in"        | false
  millimeter   | "mm"        | true
  centimeter   | "cm"        | true
}

pub data Length { amount: Fraction, unit: Unit }

// Reads more spellings than `text` writes, such as 6/8 and 12-3/8, so that a refusal can say how
// to write the same length.
pub fn parse(text: Str) -> Length? {
  (number, some(symbol)) = text.cut_last(' ') else return none
  unit = try Unit.all.first_where(known => known.symbol == symbol)
  Length { amount: try parse_amount(number), unit }
}

// The length's one spelling. A metric amount is a decimal, unless no decimal is exact.
pub fn Length.text(self) -> Text {
  claim result.ends_with(suffix(@unit))
  claim is_exactly(result.bytes[..result.size - 3], @amount)

  with_point = if @unit.is_decimal { as_decimal(@amount) } else { none }
  number = with_point else as_mixed_number(@amount)
  "{number} {@unit.symbol}"
}

fn parse_amount(text: Str) -> Fraction? {
  if text.cut('.') is (whole, some(places)) {
    return Fraction(try parse_digits(whole + places), power_of_ten(places.size))
  }

  (above, some(below)) = text.cut('/') else return Fraction(try parse_digits(text), Nat.from_u64(1))

  denominator = try parse_digits(below)
  if denominator.is_zero() { return none }

  numerator = match above.replace("-", " ").split(' ').map(parse_digits) {
    [some(top)] => top
    [some(whole), some(top)] => whole.mul(denominator).add(top)
    else => return none
  }

  Fraction(numerator, denominator)
}

fn parse_digits(text: Str) -> Nat? { Nat.parse_decimal(text, system.no_limit) }

fn power_of_ten(exponent: Size) -> Nat { Nat.from_u64(10).pow(exponent) }

fn as_mixed_number(amount: Fraction) -> Text {
  claim result.bytes == mixed_number(amount.top(), amount.bottom())

  split = fraction.divide(amount.numerator, amount.denominator)
  if split.remainder.is_zero() { return split.quotient.decimal() }

  proper = "{split.remainder.decimal()}/{amount.denominator.decimal()}"
  if split.quotient.is_zero() { proper } else { "{split.quotient.decimal()} {proper}" }
}

fn as_decimal(amount: Fraction) -> Text? {
  claim if result is some(text) { is_decimal_for(text.bytes, amount) }

  // A decimal that ends has fewer places than its denominator has bits.
  places = amount.denominator.bit_length()
  scaled = fraction.divide(amount.numerator.mul(power_of_ten(places)), amount.denominator)
  if not scaled.remainder.is_zero() { return none }

  var digits = scaled.quotient.decimal().pad_start(places + 1, '0')
  proof padding_keeps_value(scaled.quotient.value(), places + 1)
  prove scaled.quotient.value() * amount.bottom() == amount.top() * big.power(10, places)
  point = digits.size - places
  while digits.size > point and digits[digits.size - 1] == '0' {
    // The digits still spell the amount.
    invariant is_scaled(digits.bytes, digits.size - point, amount)

    proof dropping_a_zero_keeps_value(digits.bytes, digits.size - point, amount)
    digits.truncate(digits.size - 1)
  }

  if digits.size == point { return digits }
  proof point_is_found(digits.bytes[..point], digits.bytes[point..], amount)
  "{digits[..point]}.{digits[point..]}"
}

spec fn suffix(unit: Unit) -> [u8] {
  match unit {
    :inch => " in".bytes
    :millimeter => " mm".bytes
    :centimeter => " cm".bytes
  }
}

// Someone who reads this number gets the amount, with no rounding.
spec fn is_exactly(number: [u8], amount: Fraction) -> Bool {
  number == mixed_number(amount.top(), amount.bottom()) or is_decimal_for(number, amount)
}

spec fn mixed_number(top: Int, bottom: Int) -> [u8] {
  if top < 0 or bottom <= 0 { return [] }
  if top % bottom == 0 { return decimal(top / bottom) }

  proper = decimal(top % bottom) + "/" + decimal(bottom)
  if top < bottom { proper } else { decimal(top / bottom) + " " + proper }
}

spec fn is_decimal_for(number: [u8], amount: Fraction) -> Bool {
  (whole, after_point) = number.cut('.')
  places = after_point else []
  whole.size > 0 and are_digits(whole + places) and is_scaled(whole + places, places.size, amount)
}

spec fn are_digits(text: [u8]) -> Bool {
  every byte in text { '0' <= byte <= '9' }
}

// The digits spell the amount, with the point moved this many places to the right.
spec fn is_scaled(digits: [u8], places: Int, amount: Fraction) -> Bool {
  places >= 0
    and value_of_digits(digits, 10) * amount.bottom() == amount.top() * big.power(10, places)
}

proof fn padding_keeps_value(number: Int, width: Int) {
  require number >= 0
  claim value_of_digits(decimal(number).pad_start(width, '0'), 10) == number
  claim are_digits(decimal(number).pad_start(width, '0'))
}

proof fn dropping_a_zero_keeps_value(digits: [u8], places: Int, amount: Fraction) {
  require places > 0, digits.last() == '0', is_scaled(digits, places, amount)
  claim is_scaled(digits[..digits.size - 1], places - 1, amount)
}

proof fn point_is_found(whole: [u8], places: [u8], amount: Fraction) {
  require whole.size > 0, are_digits(whole + places), is_scaled(whole + places, places.size, amount)
  claim is_decimal_for(whole + "." + places, amount)
}
