// Lengths as writers spell them, such as "12 3/8 in" and "314.5 mm".
import big { Nat }
import system
import ./fraction { Fraction }

pub table Unit | symbol: Str | is_decimal: Bool {
  inch         | "in"        | false
  millimeter   | "mm"        | true
  centimeter   | "cm"        | true
}

pub data Length { amount: Fraction, unit: Unit }

// Reads more spellings than `text` writes, such as 6/8 and 12-3/8, so that a refusal can say how
// to write the same length.
pub fn parse(text: Str) -> Length? {
  (number, some(symbol)) = text.cut_last(' ') else return none
  unit = try Unit.all.first_where(known => known.symbol == symbol)
  Length { amount: try parse_amount(number), unit }
}

// The length's one spelling. A metric amount is a decimal, unless no decimal is exact.
pub fn Length.text(self) -> Text {
  decimal = if @unit.is_decimal { as_decimal(@amount) } else { none }
  "{decimal else as_mixed_number(@amount)} {@unit.symbol}"
}

fn parse_amount(text: Str) -> Fraction? {
  if text.cut('.') is (whole, some(places)) {
    return Fraction(try parse_digits(whole + places), power_of_ten(places.size))
  }

  (above, some(below)) = text.cut('/') else return Fraction(try parse_digits(text), Nat.from_u64(1))

  denominator = try parse_digits(below)
  if denominator.is_zero() { return none }

  numerator = match above.replace("-", " ").split(' ').map(parse_digits) {
    [some(top)] => top
    [some(whole), some(top)] => whole.mul(denominator).add(top)
    else => return none
  }

  Fraction(numerator, denominator)
}

fn parse_digits(text: Str) -> Nat? { Nat.parse_decimal(text, system.no_limit) }

fn power_of_ten(exponent: Size) -> Nat { Nat.from_u64(10).pow(exponent) }

fn as_mixed_number(amount: Fraction) -> Text {
  split = fraction.divide(amount.numerator, amount.denominator)
  if split.remainder.is_zero() { return split.quotient.decimal() }

  proper = "{split.remainder}/{amount.denominator}"
  if split.quotient.is_zero() { proper } else { "{split.quotient} {proper}" }
}

fn as_decimal(amount: Fraction) -> Text? {
  // A decimal that ends has fewer places than its denominator has bits.
  places = amount.denominator.bit_length()
  scaled = fraction.divide(amount.numerator.mul(power_of_ten(places)), amount.denominator)
  if not scaled.remainder.is_zero() { return none }

  digits = scaled.quotient.decimal().pad_start(places + 1, '0')
  point = digits.size - places
  "{digits[..point]}.{digits[point..]}".without_trailing_zeros()
}
