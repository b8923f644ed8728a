fn inches(count: Int) -> Length { length.parse("{count} in") else panic("not a length") }

test "a pair works both ways, and shares a width that's declared before or after it" {
  var parts = Parts()
  is_width_first = each(true, false)
  if is_width_first { parts.add_width("RA", inches(9)) }
  parts.add_pair("LA", "RA")
  if not is_width_first { parts.add_width("RA", inches(9)) }

  expect parts.opposite("LA") == "RA" and parts.opposite("RA") == "LA"
  expect parts.width(each("LA", "RA")) == inches(9)
  expect parts.opposite("rail") == "rail" and parts.width("rail") is none
}

test "a declaration may be repeated, but not contradicted" {
  var parts = Parts()
  parts.add_pair("LA", "RA")
  parts.add_pair("RA", "LA")
  parts.add_width("LA", inches(9))
  parts.add_width("LA", inches(9))
  parts.add_width("rail", inches(72))
  parts.add_width("post", inches(3))

  expect parts.add_pair("rail", "rail") fails :own_partner("rail")
  expect parts.add_pair("RA", "leg") fails :already_paired("RA", "LA")
  expect parts.add_pair("leg", "LA") fails :already_paired("LA", "RA")
  expect parts.add_pair("rail", "post") fails :unequal_partners("rail", "post")
  expect parts.add_width(each("LA", "RA"), inches(10)) fails :second_width(_, _)
}
