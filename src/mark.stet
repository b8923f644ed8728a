// What a writer can put between braces.
part fixed_words

import unicode
import ./direction { Direction, Side, View }
import ./length { Length }

pub type Mark =
  | direction(Direction)  // {left}
  | fixed(Text)           // {fixed right angle}
  | part(Text)            // {part LA-100}
  | distance(Distance)    // {3 1/2 in from the fixed left edge of the front rail}
  | facing(View)          // {facing back}
  | pair(Text, Text)      // {pair LA-100 | RA-100}
  | width(Text, Length)   // {width front rail = 72 in}
  | hand(Side)            // {hand left}
  | only(Side)            // {only left}
  | end_only              // {end only}
  | step(Text?)           // {step} or {step glue}
  | see(Text)             // {see glue}

pub type EdgeNoun = edge | end | side

pub data Distance { length: Length, edge: Direction, noun: EdgeNoun, part: Text }

const misplaced_fixed = `put "fixed" before the edge: {3 in from the fixed left edge of the PART}, `
  + `or for the same place on both hands, write 3 in from the {fixed left} edge`

pub table Malformed | message: Str {
  unknown           | "this isn't a direction or any other mark that I know"
  distance          | `write a distance as {3 1/2 in from the [fixed] [sofa] left edge of the PART}`
  fixed             | misplaced_fixed
  length            | "write a length as 12 3/8 in, 314.5 mm or 31 cm"
  facing            | "the worker can be facing front, back, upturned or upturned back"
  pair              | `write a pair as {pair ONE PART | THE OTHER}`
  width             | `write a width as {width PART = 72 1/2 in}`
  hand              | `write the file's hand as {hand left} or {hand right}`
  passage           | `open a passage with {only left} or {only right}, and close it with {end only}`
  name              | "a part's name can't be empty, or have | or = in it"
  step_name         | `name a step as in {step glue} and {see glue}, with no | or = in the name`
}

// Reads what's between the braces.
pub fn parse(inside: Str) -> Mark {
  body = inside.words().list().join(" ")
  if body.get(0) is some(first) and first.is_digit() { return :distance(parse_distance(body)) }

  match body.cut(' ') {
    ("fixed", some(words)) => match parse_sofa_side(words) {
      // The sofa's side isn't printed as it's written, even if it never flips.
      some(found) => :direction(Direction { ..found, is_fixed: true })
      _ if is_taken_for_distance(words) => fail Malformed.fixed
      else => :fixed(words)
    }
    ("part", some(name)) => :part(parse_name(name))
    ("facing", some(label)) => {
      :facing(View.all.first_where(view => view.label == label) else fail Malformed.facing)
    }
    ("pair", some(names)) => {
      (one, some(other)) = names.cut('|') else fail Malformed.pair
      :pair(parse_name(one), parse_name(other))
    }
    ("width", some(statement)) => {
      (name, some(width)) = statement.cut('=') else fail Malformed.width
      :width(parse_name(name), parse_length(width))
    }
    ("hand", side) => :hand(Side.from_name(side else "") else fail Malformed.hand)
    ("only", side) => :only(Side.from_name(side else "") else fail Malformed.passage)
    ("end", some("only")) => :end_only
    ("end", _) => fail Malformed.passage
    ("step", none) => :step(none)
    ("step", some(name)) => :step(parse_step_name(name))
    ("see", name) => :see(parse_step_name(name else ""))
    else => :direction(direction.parse(body) else fail Malformed.unknown)
  }
}

// The mark's one spelling, with its braces.
pub fn Mark.text(self) -> Text {
  body = match self {
    :direction(marked) => marked.text()
    :fixed(words) => "fixed {words}"
    :part(name) => "part {name}"
    :distance(distance) => distance.phrase(distance.edge.text())
    :facing(view) => "facing {view.label}"
    :pair(one, other) => "pair {one} | {other}"
    :width(name, width) => "width {name} = {width.text()}"
    :hand(side) => "hand {side.name}"
    :only(side) => "only {side.name}"
    :end_only => "end only"
    :step(none) => "step"
    :step(some(name)) => "step {name}"
    :see(name) => "see {name}"
  }

  "\{{body}}"
}

pub fn Mark.names_sofa_side(self) -> Bool {
  match self {
    :direction(marked) => marked.heading is :sofa(_)
    :distance(distance) => distance.edge.heading is :sofa(_)
    :fixed(_) | :part(_) | :facing(_) | :pair(_, _) | :width(_, _) | :hand(_) => false
    :only(_) | :end_only | :step(_) | :see(_) => false
  }
}

pub fn Mark.is_declaration(self) -> Bool { self is :pair(_, _) | :width(_, _) | :hand(_) }

pub fn Distance.phrase(self, edge: Str) -> Text {
  "{@length.text()} from the {edge} {@noun.name} of the {@part}"
}

// It reads "Sofa left" too, and any kind of space, so that a refusal can give the spelling to use.
fn parse_sofa_side(text: Str) -> Direction? {
  [sofa, side] = unicode.words(text) else return none
  if sofa.equals_no_case_ascii("sofa") { direction.parse("sofa {side}") } else { none }
}

fn parse_distance(body: Str) -> Distance {
  (amount, some(origin)) = body.cut_text(" from the ") else fail Malformed.distance
  (named_edge, some(part)) = origin.cut_text(" of the ") else fail Malformed.distance
  (side, some(noun)) = named_edge.cut_last(' ') else fail Malformed.distance
  edge = direction.parse(side) else fail Malformed.distance
  if edge.heading is :worker(word) and not word.opposites.names_side { fail Malformed.distance }

  Distance {
    length: parse_length(amount),
    edge,
    noun: EdgeNoun.from_name(noun) else fail Malformed.distance,
    part: parse_name(part),
  }
}

fn parse_length(text: Str) -> Length { length.parse(text.trim()) else fail Malformed.length }

fn parse_name(text: Str) -> Text {
  if text.is_blank() or text.has('|') or text.has('=') { fail Malformed.name }
  text.trim()
}

fn parse_step_name(text: Str) -> Text {
  parse_name(text) catch _ { fail Malformed.step_name }
}
