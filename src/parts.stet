// What the instructions declare about their parts: which are each other's mirror images, and how
// wide they are.
import ./length { Length }

pub type Parts { partners: Map<Text, Text>, widths: Map<Text, Length> }
  claim every name, partner in @partners { name != partner and @partners.get(partner) == name }
  claim every name, partner in @partners { not disagree(@widths.get(name), @widths.get(partner)) }

pub type Conflict =
  | own_partner(part: Text)
  | already_paired(part: Text, partner: Text)
  | unequal_partners(one: Text, other: Text)
  | second_width(part: Text, known: Length)

pub fn Conflict.message(self) -> Text {
  match self {
    :own_partner(part) => "\"{part}\" can't be paired with itself"
    :already_paired(part, partner) => "\"{part}\" is already paired with \"{partner}\""
    :unequal_partners(one, other) =>
      "\"{one}\" and \"{other}\" can't be a pair, since their widths differ"
    :second_width(part, known) => "\"{part}\" is already known to be {known.text()} wide"
  }
}

// What has been added, with nothing inferred from it.
pub spec fn Parts.has_pair(self, one: Text, other: Text) -> Bool { @partners.get(one) == other }
pub spec fn Parts.has_width(self, name: Text, width: Length) -> Bool { @widths.get(name) == width }

pub fn Parts.new() -> Parts { Parts { partners: Map(), widths: Map() } }

pub fn Parts.is_handed(self, name: Str) -> Bool { @partners.has(name) }

pub fn Parts.handed_names(self) -> List<Text> { @partners.keys() }

// The part that takes this one's place in the mirror image, which is itself if it isn't handed.
pub fn Parts.opposite(self, name: Str) -> Text {
  claim (result != name) == @is_handed(name)

  @partners.get(name) else name
}

// A width that's declared for one of a pair is the width of both.
pub fn Parts.width(self, name: Str) -> Length? {
  @widths.get(name) else @widths.get(@opposite(name))
}

pub fn Parts.add_pair(edit self, one: Str, other: Str) {
  claim if succeeds { @opposite(one) == other and @opposite(other) == one }

  // It leaves what was declared before as it was.
  claim if fails { identical(self, old self) }
  claim every name: Text {
    if (old self).is_handed(name) { @opposite(name) == (old self).opposite(name) }
  }

  claim every name: Text {
    if (old self).width(name) is some(width) { @width(name) == width }
  }

  if one == other { fail Conflict.own_partner(one) }
  if @partners.get(one) is some(partner) and partner != other {
    fail Conflict.already_paired(one, partner)
  }

  if @partners.get(other) is some(partner) and partner != one {
    fail Conflict.already_paired(other, partner)
  }

  if disagree(@widths.get(one), @widths.get(other)) { fail Conflict.unequal_partners(one, other) }

  @partners[one] = other
  @partners[other] = one
}

pub fn Parts.add_width(edit self, name: Str, width: Length) {
  claim if succeeds { @width(name) == width }
  claim if fails { identical(self, old self) }
  claim every part: Text { @opposite(part) == (old self).opposite(part) }
  claim every part: Text {
    if (old self).width(part) is some(known) { @width(part) == known }
  }

  if @width(name) is some(known) and known != width { fail Conflict.second_width(name, known) }
  @widths[name] = width
}

fn disagree(one: Length?, other: Length?) -> Bool {
  one is not none and other is not none and one != other
}
