type Letter = Int where 0 <= it <= 2
type Letters = List<Letter> where it.size <= 14

// The most lines that can be matched, by the textbook's table.
fn most_matched(first: [Line], second: [Line]) -> Int {
  var above = List.filled(second.size + 1, 0)
  for line in first {
    var row: List<Int> = [0]
    for at, other in second {
      row.push(if line == other { above[at] + 1 } else { max(row[at], above[at + 1]) })
    }

    above = row
  }

  above[second.size]
}

test "the corrections rebuild my braille, and match as many lines as possible" (
  first: Letters,
  second: Letters,
) {
  conversion: List<Line> = first.map(letter => Int(letter))
  mine: List<Line> = second.map(letter => Int(letter))
  edits = conversion.size + mine.size - 2 * most_matched(conversion, mine)
  expect find(conversion, mine, edits - 1) is none
  corrections = find(conversion, mine, edits) else panic("the limit was enough")

  var rebuilt = List<Line>(), at = 0, counted = 0
  for index, correction in corrections {
    Correction { replaced, written } = correction
    expect index == 0 or replaced.start > at  // Runs never touch.
    rebuilt.extend(conversion[at..replaced.start])
    expect rebuilt.size == written.start
    rebuilt.extend(mine[written.start..written.end])
    counted += replaced.end - replaced.start + written.end - written.start
    at = replaced.end
  }

  rebuilt.extend(conversion[at..])
  expect rebuilt == mine and counted == edits
}

test "changing one of several equal lines is one correction" {
  at = each(1..=3)
  var mine: List<Line> = [1, 0, 0, 0, 2]
  mine[at] = 9
  line = Span { start: at, end: at + 1 }
  expect find([1, 0, 0, 0, 2], mine, 2) == some([Correction { replaced: line, written: line }])
}
