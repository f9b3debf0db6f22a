// Carries hand corrections from the conversion that was corrected into a new one.
import ./corrections { Correction, Line, Span }
import ./records { CorrectionCount }

// With more removed and added lines than this, no correction is carried.
const max_edits = 2000

pub data Carried { braille: List<u8>, count: CorrectionCount }

// A file's lines, with their line feeds. Its start and end count as lines that hold nothing, so a
// line's index is also its number for a person.
type Lines { texts: List<[u8]>, numbers: List<Line> }

const start_of_file = -1
const end_of_file = -2

fn Lines.of(contents: [u8], edit known: Map<List<u8>, Line>) -> Lines {
  var texts: List<[u8]> = [contents[..0]], numbers: List<Line> = [start_of_file]
  var rest = contents
  while not rest.is_empty() {
    text = rest.first_items(rest.find_or_end('\n') + 1)
    texts.push(text)
    next = known.size
    numbers.push(known.get_or_insert(text, next))
    rest = rest[text.size..]
  }

  texts.push(rest)
  numbers.push(end_of_file)
  Lines { texts, numbers }
}

// Returns none if there are too many corrections.
pub fn carry(corrected: [u8], mine: [u8], conversion: [u8]) -> Carried? {
  var known = Map<List<u8>, Line>()
  before = Lines.of(corrected, edit known)
  by_hand = Lines.of(mine, edit known)
  after = Lines.of(conversion, edit known)
  found = try corrections.find(before.numbers, by_hand.numbers, max_edits)
  moved = found.filter_map(correction => relocated(correction, before.numbers, after.numbers))

  var carried = moved.filter(one => not moved.any(other => overlap(one, other)))
  carried.sort_by(correction => (correction.replaced.start, correction.replaced.end))

  // Anywhere but at the very end, a line with no line feed would run into the next.
  last = carried.last()
  ending = if last is some(it) and it.replaced.end == after.texts.size - 1 {
    copy last
  } else {
    none
  }

  carried.retain(correction => not is_unended(by_hand, correction.written) or correction == ending)

  missed = found.filter(correction => not carried.any(one => one.written == correction.written))
  Carried {
    braille: spliced(after.texts, by_hand.texts, carried),
    count: CorrectionCount {
      total: found.size,
      missed: missed.map(correction => correction.written.start),
    },
  }
}

// Returns the correction as it would be in the new conversion, if its place there is certain.
fn relocated(correction: Correction, before: [Line], after: [Line]) -> Correction? {
  Span { start, end } = correction.replaced
  for margin in 0..=1 {
    lines = before[start - margin..end + margin]
    if lines.is_empty() or only_place(lines, before) is none { continue }
    at = only_place(lines, after) else continue
    replaced = Span { start: at + margin, end: at + margin + end - start }
    return Correction { replaced, written: correction.written }
  }

  none
}

spec fn stands_at(lines: [Line], file: [Line], at: Int) -> Bool {
  0 <= at <= file.size - lines.size and file[at..at + lines.size] == lines
}

// Returns where these lines stand together in a file, if that's exactly once.
fn only_place(lines: [Line], file: [Line]) -> Int? {
  claim if result is some(place) {
    0 <= place < file.size
      and every at in 0..file.size { stands_at(lines, file, at) == (at == place) }
  }

  first = try lines.first()
  var place: Int? = none
  for at, line in file {
    invariant if place is some(found) { 0 <= found < at }
    invariant every other in 0..at { stands_at(lines, file, other) == (place == other) }

    if line != first or file[at..].first_items(lines.size) != lines { continue }
    if place is not none { return none }
    place = at
  }

  place
}

fn overlap(one: Correction, other: Correction) -> Bool {
  one != other
    and one.replaced.start < other.replaced.end
    and other.replaced.start < one.replaced.end
}

fn is_unended(file: Lines, span: Span) -> Bool {
  span.start < span.end and not file.texts[span.end - 1].ends_with("\n")
}

// Returns the conversion with these corrections, which are in order and don't overlap.
fn spliced(conversion: [[u8]], mine: [[u8]], carried: [Correction]) -> List<u8> {
  var braille = List<u8>(), at = 0
  for correction in carried {
    for line in conversion[at..correction.replaced.start] { braille.extend(line) }
    for line in mine[correction.written.start..correction.written.end] { braille.extend(line) }
    at = correction.replaced.end
  }

  for line in conversion[at..] { braille.extend(line) }
  braille
}
