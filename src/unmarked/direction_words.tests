import server/scenarios { CommandResult, run_command }
import ../document
import ../helpers { Capitals, listed, with_capitals }
import ../instructions
import ../main { with_tool }
import ../words

test "every word that could be marked is listed when it isn't" {
  word = direction.Word {
    opposites: each(direction.Opposites.all),
    side: each(direction.Side.all),
    casing: each(direction.Casing.all),
  }.text()

  expect listed("é “{word}”") == ["1:4 unmarked direction \"{word.cut('-').0}\""]
  expect listed("\{{word}} \{fixed {word}}") == []
}

test "each word that README.md promises is listed" {
  spellings_to_list =
    words.opposites.flat_map(((left, right)) => [left, right]) + words.other_spellings
  word = each(Capitals.all).apply(each(spellings_to_list))
  expect listed("Go {word}.") == ["1:4 unmarked direction \"{word.cut('-').0}\""]
}

test "no direction that a mirror leaves alone is listed" {
  expect listed(each(words.unhanded)) == []
}

test "words are found beside marks, hyphens and digits, and in other spellings" {
  expect listed("\{left}/right\r\ncounter-clockwise LH2 Anticlockwise \{\{left}}") == [
    `1:8 unmarked direction "right"`,
    `2:1 unmarked direction "counter-clockwise"`,
    `2:19 unmarked direction "LH"`,
    `2:23 unmarked direction "Anticlockwise"`,
    `2:39 unmarked direction "left"`,
  ]
}

test "a turn is listed whole, wherever it has spaces or hyphens" {
  gap = each("", "-", " ", " - ", "\u{2011}", "\u{ad}")
  prefix = each("", "Counter{gap}", "anti{gap}", "CONTRA{gap}")
  turn = "{prefix}clock{each("", gap)}wise"
  expect listed("Go - {turn}-") == ["1:6 unmarked direction \"{turn}\""]
}

test "only a whole prefix is listed with a turn" {
  expect listed("encounter clockwise") == [`1:11 unmarked direction "clockwise"`]
  expect listed("counter, clockwise") == [`1:10 unmarked direction "clockwise"`]
  expect listed("counter-sink the clock wisely, anti") == []
}

test "longer words, and directions that a mirror doesn't change, aren't listed" {
  expect listed("upright bright cleft leftover rafter leftö front top up") == []
}

test "a turn that's wrapped at the end of a line is listed" {
  expect listed("Swing the hook clock-\nwise.") == [`1:16 unmarked direction "clock- wise"`]
}

test "an abbreviation is listed once, in any capitals, without its last full stop" {
  word = each(words.abbreviations)
  written = with_capitals(word, each(0..2.pow(word.size)))
  expect listed("{each(" ", "2", ".")}{written}{each("", ".", "2", ".arm")}")
    == ["1:2 unmarked direction \"{written}\""]
}

test "a spelling that touches a letter, or is fixed, isn't listed, and it can't be flipped" {
  word = each("leftside", "rightside", "L/H", "R/H", "L.H", "R.H", "C.W")
  expect listed("a{word} é{word} {word}s {word}é \{fixed {word}} \{fixed {word}.}") == []
  expect instructions.read("\{{word}{each("", ".")}}") fails document.Refused { reasons: [_] }
}

test "an abbreviation is listed where it's wrapped, but not where it's spaced out" {
  word = each(words.abbreviations)
  at = 2 * each(1..=word.size / 2)
  (start, end) = (word[..at], word[at..])
  expect listed("Go {start}{each("\n", " \r\n  ")}{end}")
    == ["1:4 unmarked direction \"{start} {end}\""]
  expect listed("{word[..word.size - 1]}{each(" ", "\n\n")}{word[word.size - 1..]}") == []
}

test "the factory's own words for a hand are listed" with scenarios {
  input = """
    LSF sofa, L/H arm, r.h. post, Leftside.
    Turn C.C.W. then C.W
    L-bracket, L/R, LeftArm, 5 gal/h, rail/hook, \{fixed R/H} thread

    """
  stdout = """
    -:1:1: warning: unmarked direction "LSF"
    -:1:11: warning: unmarked direction "L/H"
    -:1:20: warning: unmarked direction "r.h"
    -:1:31: warning: unmarked direction "Leftside"
    -:2:6: warning: unmarked direction "C.C.W"
    -:2:18: warning: unmarked direction "C.W"

    """
  with_tool(() => {
    expect run_command("check -", input: input) == CommandResult { exit_code: 1, stdout }
  })
}
