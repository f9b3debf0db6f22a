// Finds what a person changed in a conversion, matching as many lines as possible.
//
// This is Myers's search. The library's diff isn't used, because it's only the shortest for up to
// 500 changed lines.

// Equal lines have equal numbers.
pub type Line = Int

// The lines from `start` up to, but not including, `end`.
pub data Span { start: Int, end: Int }

// A run of changed, added or removed lines: where it is in the conversion, and in their braille.
pub data Correction { replaced: Span, written: Span }

// Returns the corrections in order, or none if more than `max_edits` lines were removed and added.
pub fn find(conversion: [Line], mine: [Line], max_edits: Int) -> List<Correction>? {
  var runs = List<Correction>()
  for step in try shortest_edits(conversion, mine, max_edits) {
    if edit runs.last() is some(run) and run.replaced.end == step.replaced.start {
      run.replaced.end = step.replaced.end
      run.written.end = step.written.end
    } else {
      runs.push(step)
    }
  }

  joined(runs, conversion, mine)
}

// Returns a correction for each line that was removed or added.
fn shortest_edits(conversion: [Line], mine: [Line], max_edits: Int) -> List<Correction>? {
  // `reach[edits][removals]` is how far into the conversion that many edits can get.
  var reach = List<List<Int>>()
  for edits in 0..=max_edits {
    var row = List<Int>()
    for removals in 0..=edits {
      var at = if edits == 0 { 0 } else { last_edit(reach, edits, removals).replaced.end }
      shift = edits - 2 * removals
      while at < conversion.size and at + shift < mine.size and conversion[at] == mine[at + shift] {
        at += 1
      }

      if at >= conversion.size and at + shift >= mine.size { return path(reach, edits, removals) }
      row.push(at)
    }

    reach.push(row)
  }

  none
}

// Returns the last edit on the way that gets furthest with this many edits and removals.
fn last_edit(reach: [List<Int>], edits: Int, removals: Int) -> Correction {
  before = reach[edits - 1]
  is_removal = removals == edits or (removals > 0 and before[removals - 1] >= before[removals])
  removed = if is_removal { 1 } else { 0 }
  at = before[removals - removed]
  in_mine = at + (edits - 1) - 2 * (removals - removed)
  Correction {
    replaced: Span { start: at, end: at + removed },
    written: Span { start: in_mine, end: in_mine + 1 - removed },
  }
}

fn path(reach: [List<Int>], edits: Int, removals: Int) -> List<Correction> {
  var steps = List<Correction>(), removals_left = removals
  for edits_left in reverse 1..edits + 1 {
    step = last_edit(reach, edits_left, removals_left)
    removals_left -= step.replaced.end - step.replaced.start
    steps.push(step)
  }

  steps.reversed()
}

// The search matches each line as early as it can, so changing the first of two blank lines comes
// out as an addition and a removal. This joins two runs if what's between them can match afterward.
fn joined(runs: [Correction], conversion: [Line], mine: [Line]) -> List<Correction> {
  var corrections = List<Correction>()
  for run in runs {
    if edit corrections.last() is some(previous) {
      between = conversion[previous.replaced.end..run.replaced.start]
      (replaced_end, written_end) =
        (run.replaced.end - between.size, run.written.end - between.size)
      if conversion[replaced_end..run.replaced.end] == between
          and mine[written_end..run.written.end] == between {
        previous.replaced.end = replaced_end
        previous.written.end = written_end
        continue
      }
    }

    corrections.push(run)
  }

  corrections
}
