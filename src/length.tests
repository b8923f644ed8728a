fn respelled(text: Str) -> Text? { (try parse(text)).text() }

test "a length in its usual spelling is written as it was read" {
  text = each("0 in", "12 in", "3/8 in", "12 3/8 in", "0 mm", "100 mm", "0.05 cm", "3 1/3 mm")
  expect respelled(text) == text
}

test "a length is read exactly from spellings that are never written" {
  expect respelled("12-6/16 in") == "12 3/8 in"
  expect respelled("99/8 in") == "12 3/8 in"
  expect respelled("012.375 in") == "12 3/8 in"
  expect respelled("12 1/2 mm") == "12.5 mm"
  expect respelled(".50 cm") == "0.5 cm"
  expect respelled("1/1024 mm") == "0.0009765625 mm"
}

test "no digit is lost from a long number" {
  text = "123456789012345678901234567890.000000000000000000000000000001 mm"
  expect respelled(text) == text
}

test "anything else isn't a length" {
  expect parse(each("", "12", "12in", "12 ft", " in", "1/0 in", "1/2/3 in", "1 2 in")) is none
  expect parse(each("-1 in", "-1/2 in", "+1 in", ". mm", "1.2.3 mm", "1,5 mm", "½ in")) is none
}

test "every length reads back from its text" (numerator: u64, denominator: u32, unit: Unit) {
  amount = Fraction(Nat.from_u64(numerator), Nat.from_u64(u64(denominator) + 1))
  length = Length { amount, unit }
  expect parse(length.text()) == length
}

test "a metric length is a decimal with no spare zeros" (micrometers: u32) {
  whole = micrometers / 1000
  places = Int(micrometers % 1000).zero_pad(3).trim_end_chars("0")
  expect respelled("{micrometers}/1000 mm")
    == if places.is_empty() { "{whole} mm" } else { "{whole}.{places} mm" }
}
