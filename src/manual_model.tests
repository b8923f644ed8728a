// Tests whole manuals against a model, which writes each hand's sheet without reading any marks.
import ./document
import ./helpers { Sheets }
import ./instructions
import ./sheet

type Name = glue | hook | bolt

type Line =
  | blank
  | reach(is_sofas_side: Bool)  // to the left
  | drill(inches: u8)           // from the fixed left end
  | walk_around
  | step
  | named_step(Name)
  | see(Name)

// A passage's lines are as its worker reads them, and the shared ones are for the file's own hand.
data Block { sheets: Sheets, lines: List<Line> }

fn facing(is_behind: Bool) -> Str {
  if is_behind { "back" } else { "front" }
}

fn marked(blocks: [Block], hand: Sheets) -> Text {
  var text = "\{hand {hand.name}} \{width rail = 300 in}\n\{facing front}\n", is_behind = false
  for block in blocks {
    if block.sheets != :both { text.add("\{only {block.sheets.name}}\n") }
    for line in block.lines {
      if line is :walk_around { is_behind = not is_behind }
      text.add(match line {
        :blank => ""
        :reach(is_sofas_side) => if is_sofas_side { `Go {sofa left}.` } else { `Go {left}.` }
        :drill(inches) => "Drill \{{inches} in from the fixed left end of the rail}."
        :walk_around => "\{facing {facing(is_behind)}}"
        :step => `{step}.`
        :named_step(name) => "\{step {name.name}}."
        :see(name) => "See \{see {name.name}}."
      })

      text.add("\n")
    }

    if block.sheets != :both { text.add("\{end only}\n") }
  }

  text
}

// It's none if the sheet has a mistake.
fn expected_sheet(blocks: [Block], own_hand: Sheets, hand: Sheets) -> Text? {
  printed = blocks.filter(block => block.sheets == :both or block.sheets == hand)
  steps = printed.flat_map(block => block.lines.filter(line => line is :step | :named_step(_)))
  if Name.all.any(name => steps.count(line => line == :named_step(name)) > 1) { return none }

  var text = "Face the front of the frame.\n", is_behind = false, number = 0
  for block in printed {
    is_mirrored = block.sheets == :both and hand != own_hand
    was_behind = is_behind
    for line in block.lines {
      if line is :walk_around { is_behind = not is_behind }
      if line is :step | :named_step(_) { number += 1 }
      text.add(match line {
        :blank => ""
        :reach(is_sofas_side) => if is_mirrored == (is_sofas_side and is_behind) {
          "Go left."
        } else {
          "Go right."
        }
        :drill(inches) => {
          tape = if is_mirrored { 300 - Int(inches) } else { Int(inches) }
          "Drill {tape} in from the left end of the rail."
        }
        :walk_around => "Face the {facing(is_behind)} of the frame."
        :step | :named_step(_) => "{number}."
        :see(name) => "See {1 + try steps.find(:named_step(name))}."
      })

      text.add("\n")
    }

    if block.sheets != :both and is_behind != was_behind { return none }
  }

  text
}

fn expect_sheets_to_match_model(blocks: [Block], is_left: Bool) {
  (own, other) = if is_left { (Sheets.left, Sheets.right) } else { (Sheets.right, Sheets.left) }
  text = marked(blocks, own)
  (some(own_sheet), some(other_sheet)) = (
    expected_sheet(blocks, own, own),
    expected_sheet(blocks, own, other),
  ) else {
    expect instructions.read(text) fails document.Refused { .. }
    return
  }

  original = instructions.read(text)
  expect sheet.text(original) == own_sheet
  expect sheet.text(original.mirrored()) == other_sheet
  expect original.mirrored().mirrored_text() == text
}

test "a manual is refused just when either sheet has a mistake" (
  blocks: List<Block>,
  is_left: Bool,
) {
  for size in 0..=min(blocks.size, 4) { expect_sheets_to_match_model(blocks[..size], is_left) }
}

// Most long manuals have a mistake, so this mends them. Each hand has its own hook and bolt.
test "both sheets of a sound manual are as the model writes them" (
  drawn: List<Block>,
  is_left: Bool,
) {
  var blocks = drawn.map(block => {
    var lines = block.lines.map(line => if line is :named_step(_) { Line.step } else { line })
    if block.sheets != :both and lines.count(line => line is :walk_around) % 2 == 1 {
      lines.push(:walk_around)
    }

    Block { ..block, lines }
  })

  blocks.insert(blocks.size / 2, Block { sheets: :both, lines: [:named_step(:glue)] })
  for (sheets, at) in [(Sheets.left, blocks.size / 3), (Sheets.right, blocks.size)] {
    blocks.insert(at, Block { sheets, lines: [:named_step(:hook), :named_step(:bolt)] })
  }

  expect expected_sheet(blocks, :left, each(Sheets.left, Sheets.right)) is not none
  expect_sheets_to_match_model(blocks, is_left)
}
