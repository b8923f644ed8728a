// Which direction words have to be listed. It's kept apart from the code that finds them, so that
// one slip can't change both.
import unicode
import ./findings { Finding }

// The words that README.md promises to list. Don't build them from the search's own tables.
pub const promised: List<List<Char>> = """
  left right leftmost rightmost leftward rightward leftwards rightwards clockwise counterclockwise
  cw ccw lh rh lhs rhs laf raf lhf rhf lsf rsf anticlockwise acw lefthand righthand lefthanded
  righthanded lefty righty leftside rightside
  """.words()
  .map(word => word.char_list())

pub const promised_abbreviations: List<List<Char>> =
  "l/h r/h l.h r.h c.w c.c.w".words().map(word => word.char_list())

pub spec fn lists_shared(found: [Finding], text: [Char], shared: [Char]) -> Bool {
  every start in 0..min(text.size, shared.size) {
    every end in start + 1..=text.size {
      if not shared[start].is_space()
          and ((is_word(text, start, end) and is_promised(text[start..end]))
            or is_abbreviation(text, start, end)) {
        any finding in found { covers(finding, start, end) }
      }
    }
  }
}

// Each direction word that starts before `limit` is inside a finding.
pub spec fn lists_words(found: [Finding], text: [Char], limit: Int) -> Bool {
  every start in 0..min(limit, text.size) {
    every end in start + 1..=text.size {
      if is_word(text, start, end) and is_promised(text[start..end]) {
        any finding in found { covers(finding, start, end) }
      }
    }
  }
}

// So is each abbreviation.
pub spec fn lists_abbreviations(found: [Finding], text: [Char], limit: Int) -> Bool {
  every start in 0..min(limit, text.size) {
    every end in start + 1..=text.size {
      if is_abbreviation(text, start, end) {
        any finding in found { covers(finding, start, end) }
      }
    }
  }
}

spec fn is_word(text: [Char], start: Int, end: Int) -> Bool {
  stands_alone(text, start, end) and every at in start..end { unicode.is_letter(text[at]) }
}

pub spec fn is_abbreviation(text: [Char], start: Int, end: Int) -> Bool {
  stands_alone(text, start, end)
    and promised_abbreviations.has(text[start..end].map(c => c.lower_ascii()))
}

pub spec fn stands_alone(text: [Char], start: Int, end: Int) -> Bool {
  0 <= start < end <= text.size
    and (start == 0 or not unicode.is_letter(text[start - 1]))
    and (end == text.size or not unicode.is_letter(text[end]))
}

pub spec fn is_promised(word: [Char]) -> Bool { promised.has(word.map(c => c.lower_ascii())) }

spec fn covers(finding: Finding, start: Int, end: Int) -> Bool {
  finding.kind == :direction and finding.start <= start and end <= finding.end
}
