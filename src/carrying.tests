// A slash stands between lines, and the text ends in a line feed.
fn file(lines: Str) -> Text {
  if lines.is_empty() { "" } else { "{lines.replace("/", "\n")}\n" }
}

fn offer(braille: Str, total: Int, missed: [Int]) -> Carried? {
  Carried { braille: copy braille.bytes, count: CorrectionCount { total, missed } }
}

fn gives(corrected: Str, mine: Str, conversion: Str, braille: Str, total: Int, missed: [Int]) {
  expect carry(file(corrected), file(mine), file(conversion)) == offer(file(braille), total, missed)
}

test "a correction is carried if the lines that it replaced stand together once in each" {
  gives("A/B/C", "A/2/C", "Z/B/Y", "Z/2/Y", 1, [])
  gives("A/B/C/D", "A/D", "B/C/Z", "Z", 1, [])
  gives("A/B/C/D", "A/2/D", "A/B/Z/C/D", "A/B/Z/C/D", 1, [2])
  gives("A/B/C/D/E", "1/B/C/D/5", "E/C/A", "5/C/1", 2, [])
}

test "added or repeated lines need a line on each side, which may be the start or the end" {
  gives("A/X/B/X/C", "A/X/B/Y/C", "X/A/X/B/X/C", "X/A/X/B/Y/C", 1, [])
  gives("A/X/B/X/C", "A/X/B/Y/C", "A/X/B/X/D", "A/X/B/X/D", 1, [4])
  gives("A/X/B/X/C", "A/X/B/Y/C", "X", "X", 1, [4])
  gives("A/B", "1/A/B/2", "A/Z/B", "1/A/Z/B/2", 2, [])
  gives("A/B", "1/A/B/2", "Z/A/B/Z", "Z/A/B/Z", 2, [1, 4])
  gives("", "1", "A", "A", 1, [1])
}

test "a removal is numbered by the line after it" {
  gives("A/B/C/D", "A/C", "A/Z/C/Z", "A/Z/C/Z", 2, [2, 3])
}

test "two that overlap are both left out, and two that share a neighbor aren't" {
  gives("A/B/X/B/C", "1/X/2", "A/B/C", "A/B/C", 2, [1, 3])
  gives("A/B/C", "A/1/B/2/C", "A/B/C/D", "A/1/B/2/C/D", 2, [])
}

test "lines are compared byte for byte, and only end at a line feed" {
  gives("A\r/B\r", "A\r/2\r", "Z\r/B", "Z\r/B", 1, [2])
  gives("A\u{c}B/C", "A\u{c}2/C", "Z\u{c}B/C", "Z\u{c}B/C", 1, [1])
  expect carry("A\nB\n", [0xff, 10, 'B', 10], "A\n")?.braille == some([0xff, 10])
}

test "a last line with no line feed is never run into another" {
  expect carry("A\nB\n", "A\n2", "Z\nB\n") == offer("Z\n2", 1, [])
  expect carry("A\nB\n", "A\n2", "A\nB\nC\n") == offer("A\nB\nC\n", 1, [2])
}

test "2,000 removed and added lines are carried, and 2,001 aren't" {
  corrected = List.filled_by(3000, at => "line {at}\n").join("")
  mine =
    List.filled_by(3000, at => if at % 3 == 0 { "mine {at}\n" } else { "line {at}\n" }).join("")
  expect carry(corrected, mine, "new\n{corrected}") == offer("new\n{mine}", 1000, [])
  expect carry(corrected, "{mine}more\n", "new\n{corrected}") is none
}

type Letter = Int where 0 <= it <= 4
type Letters = List<Letter> where it.size <= 9

fn word(letters: [Letter]) -> Text { letters.map(letter => "{letter}").join("") }

fn as_lines(letters: Str) -> Text { letters.char_list().map(letter => "{letter}\n").join("") }

fn places(part: Str, whole: Str) -> List<Int> {
  List.filled_by(whole.size, at => at).filter(at => whole[at..].starts_with(part))
}

// README.md's rule for carrying, for files whose lines are one letter each, between ^ and $.
fn model(corrected: Str, mine: Str, conversion: Str) -> Carried? {
  numbers = [corrected, mine].map(text => text.bytes.map(letter => Int(letter)))
  found = try corrections.find(numbers[0], numbers[1], 2000)
  targets = found.map(correction => {
    Span { start, end } = correction.replaced
    (bare, wide) = (corrected[start..end], corrected[start - 1..end + 1])
    if bare != "" and places(bare, corrected).size == 1 and places(bare, conversion) is [at] {
      some(List.filled_by(2 * bare.size - 1, half => 2 * at + 1 + half))
    } else if places(wide, corrected).size == 1 and places(wide, conversion) is [at] {
      some(
        if bare == "" {
          [2 * at + 2]
        } else {
          List.filled_by(2 * bare.size - 1, half => 2 * at + 3 + half)
        }
      )
    } else {
      none
    }
  })

  // Each line has a slot, and so does the gap before it.
  var slots = conversion.char_list().flat_map(letter => ["", "{letter}"]), missed = List<Int>()
  for index, correction in found {
    wanted = targets[index] else []
    claims = targets.count(other => other is some(theirs) and theirs.any(slot => wanted.has(slot)))
    if claims != 1 {
      missed.push(correction.written.start)
      continue
    }

    for slot in wanted { slots[slot] = "" }
    slots[wanted[0]] = mine[correction.written.start..correction.written.end]
  }

  whole = slots.join("")
  offer(as_lines(whole[1..whole.size - 1]), found.size, missed)
}

test "carrying matches a plain model of the rule" (parts: [Letters; 6], order: [Letter; 4]) {
  [a, b, c, d, e, f] = parts.map(part => word(part.first_items(3))) else return
  corrected = "{a}{b}{c}{d}"
  mine = "{a}{e}{c}{f}"
  conversion = order.map(at => [a, b, c, d, f][at]).join("")
  expect carry(as_lines(corrected), as_lines(mine), as_lines(conversion))
    == model("^{corrected}$", "^{mine}$", "^{conversion}$")
}

test "if every correction is carried into the same conversion, the result is my braille" (
  first: Letters,
  second: Letters,
) {
  (corrected, mine) = (as_lines(word(first)), as_lines(word(second)))
  carried = carry(corrected, mine, corrected) else panic("these are short")
  if carried.count.missed.is_empty() { expect carried.braille == mine.bytes }
  if carried.count.missed.size == carried.count.total { expect carried.braille == corrected.bytes }
}
