// Finds what mirroring will leave alone though it may depend on the hand.
import ./direction { Side }
import ./document { Remark }
import ./instructions { Instructions }
import ./unmarked/direction_words
import ./unmarked/findings { Finding, Kind }
import ./unmarked/paired_names { PairedNames }
import ./unmarked/promises { lists_abbreviations, lists_shared, lists_words }
import ./unmarked/searched { SearchedSheet }

// What to tell the writer about each finding.
pub fn remarks(original: Instructions) -> List<Remark> {
  claim result.size == find(original).size

  found = find(original)
  places = document.places_of(original.source, found.map(finding => finding.start))
  List.filled_by(found.size, at => Remark { place: places[at], message: found[at].message() })
}

// The findings are in the order of the text. Each sheet is searched as a whole, since what's listed
// may be wrapped over lines, and the lines that meet differ from one sheet to the other.
pub fn find(original: Instructions) -> List<Finding> {
  claim lists_every_direction(result, original, :left)
  claim lists_every_direction(result, original, :right)

  names = PairedNames(original.known)
  keeps_directions = names.have_directions()
  var found = if original.pieces.all(piece => piece.only is none) {
    search(SearchedSheet(original, none, keeps_directions), names)
  } else {
    shared = SearchedSheet(original, none, keeps_directions: false).chars
    left = search_shared(SearchedSheet(original, :left, keeps_directions), shared, names)
    right = search_shared(SearchedSheet(original, :right, keeps_directions), shared, names)
    longest_at_each_start(left + right)
  }

  found.sort_by(finding => (finding.start, Int(finding.kind)))
  found
}

// What's found on a sheet, unless it's all inside passages.
fn search_shared(sheet: SearchedSheet, shared: [Char], names: PairedNames) -> List<Finding> {
  claim lists_shared(result, sheet.chars, shared)

  search(sheet, names)
    .filter(finding => shared[finding.start..finding.end].any(c => not c.is_space()))
}

fn search(sheet: SearchedSheet, names: PairedNames) -> List<Finding> {
  claim lists_words(result, sheet.chars, sheet.chars.size)
    and lists_abbreviations(result, sheet.chars, sheet.chars.size)

  direction_words.find(sheet.chars) + names.find(sheet)
}

fn longest_at_each_start(found: [Finding]) -> List<Finding> {
  claim every finding in found {
    any kept in result { takes_in(kept, finding) }
  }

  var longest = Map<(Int, Kind), Finding>()
  for at, finding in found {
    invariant every key, kept in longest { key == (kept.start, kept.kind) }
    invariant every earlier in found[..at] {
      longest.get((earlier.start, earlier.kind)) is some(kept) and takes_in(kept, earlier)
    }

    edit kept = longest.get_or_insert((finding.start, finding.kind), finding)
    if kept.end < finding.end { kept = finding }
  }

  longest.values()
}

// Each direction word or abbreviation on this hand's sheet is inside a finding, unless it's in a
// passage.
spec fn lists_every_direction(found: [Finding], original: Instructions, hand: Side) -> Bool {
  lists_shared(found, searched.text_of(original, hand), searched.text_of(original, none))
}

spec fn takes_in(longer: Finding, finding: Finding) -> Bool {
  longer.start == finding.start and longer.kind == finding.kind and longer.end >= finding.end
}
