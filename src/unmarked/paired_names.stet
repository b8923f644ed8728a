// Finds the names of paired parts on a sheet, unless their direction marks flip them to the
// partner.
import unicode
import ../direction
import ../parts { Parts }
import ./direction_words
import ./findings { Finding }
import ./searched { SearchedSheet, Token }

// Names without their spaces and hyphens, so that they're found however the text is wrapped. Each
// leads to the declared names that it stands for. Having every beginning of one, in lower case,
// keeps the search quick however many there are.
pub type PairedNames { known: read Parts, whole: Map<Text, List<Text>>, beginnings: Set<Text> }

pub fn PairedNames.new(known: Parts) -> PairedNames {
  var whole = Map<Text, List<Text>>(), beginnings = Set<Text>()
  for name in known.handed_names() {
    compared = as_compared(name.char_list())
    var beginning = ""
    for c in compared.chars {
      beginning.push_char(c.lower_ascii())
      beginnings.add(beginning)
    }

    whole.get_or_insert(compared, []).push(name)
  }

  PairedNames { known, whole, beginnings }
}

// Whether any name could be spelled with a mark that flips. In most files none can.
pub fn PairedNames.have_directions(self) -> Bool {
  @whole.any((name, _) => direction_words.markable.any(word => name.contains(word)))
}

pub fn PairedNames.find(self, sheet: SearchedSheet) -> List<Finding> {
  var found = List<Finding>()
  for start in 0..sheet.chars.size {
    first = sheet.token_at(start)
    if first is :not_searched { continue }
    if start > 0 and is_inside_word(first, sheet.chars[start - 1]) { continue }

    end = @longest_end(sheet, start) else continue
    (words, mirrored) = on_each_sheet(sheet, start, end)
    if mirrored != words and @are_partners(words, mirrored) { continue }
    found.push(Finding { start, end, kind: :handed_part, words })
  }

  found
}

// Where the longest name at `start` ends. It may take in whole direction marks, if one of them
// flips.
fn PairedNames.longest_end(self, sheet: SearchedSheet, start: Size) -> Size? {
  var beginning = "", end = start, has_mark = false, longest: Size? = none
  while end < sheet.chars.size {
    token = sheet.token_at(end)
    match token {
      :character(c) => {
        end += 1
        if is_skipped(c, beginning) { continue }
        beginning.push_char(c.lower_ascii())
      }
      :direction(marked) => {
        end += marked.size
        has_mark = true
        beginning.add(as_compared(marked.word.char_list()))
      }
      :not_searched => break
    }

    if not @beginnings.has(beginning) { break }
    if sheet.chars.get(end) is some(next) and is_inside_word(token, next) { continue }

    (words, mirrored) = on_each_sheet(sheet, start, end)
    if has_mark and mirrored == words { continue }
    if @whole.has(as_compared(words)) { longest = end }
  }

  longest
}

// How a name reads without its braces, and how it reads once its marks have flipped.
fn on_each_sheet(sheet: SearchedSheet, start: Size, end: Size) -> (List<Char>, List<Char>) {
  var words = List<Char>(), mirrored = List<Char>()
  for at in start..end {
    match sheet.token_at(at) {
      :character(c) => {
        words.push(c)
        mirrored.push(c)
      }
      :direction(marked) => {
        words.append(marked.word.char_list())
        mirrored.append(marked.mirrored.char_list())
      }
      :not_searched => {}  // the rest of a direction mark
    }
  }

  (words, mirrored)
}

// Whichever part a worker takes `one` for, `other` can be read as its partner.
fn PairedNames.are_partners(self, one: [Char], other: [Char]) -> Bool {
  partners = @meanings(other)
  @meanings(one).all(name => partners.has(@known.opposite(name)))
}

// The part with just this name, or else those that differ from it only in capitals, spaces and
// hyphens.
fn PairedNames.meanings(self, words: [Char]) -> List<Text> {
  exact = Text.from_chars(words)
  if @known.is_handed(exact) { [exact] } else { @whole.get(as_compared(words)) else [] }
}

// A name with one letter keeps its capitals, or a part named "A" would be found in every "a".
fn as_compared(name: [Char]) -> Text {
  var joined = ""
  for c in name {
    if not is_skipped(c, joined) { joined.push_char(c) }
  }

  if joined.char_list().count(unicode.is_letter) < 2 { joined } else { joined.lower_ascii() }
}

// A hyphen at the start counts, or a part named "-1" would be found in every "1".
fn is_skipped(c: Char, earlier: Str) -> Bool {
  direction.is_joiner(c) and not earlier.chars.all(direction.is_joiner)
}

// Whether the character beside one end of a name hides it.
fn is_inside_word(own: Token, beside: Char) -> Bool {
  is_letter_or_digit(beside) and match own {
    :character(c) => is_letter_or_digit(c)
    :direction(_) => true  // Its word begins and ends with a letter.
    :not_searched => false
  }
}

fn is_letter_or_digit(c: Char) -> Bool { unicode.is_letter(c) or unicode.is_digit(c) }
