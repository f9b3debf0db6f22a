// What surrounds a chapter's turn: whether it's needed, what's said of it, and what's remembered.
// The work on the files is in refresh.stet and clearing.stet.
part of watcher

// What a chapter held before its latest turn, and how that ended. It has a sight if the files were
// the same before and after.
data LastTurn { chapter: Found?, sight: Sight?, outcome: Outcome }

fn Watcher.play(edit self, turn: Turn) {
  // A save always leads to a fresh look at that chapter, unless the program is stopping.
  claim if turn.was_saved {
    refresh.refresh(chapter: turn.chapter) called or is_stopping returned true
  }

  // If its braille can't be brought up to date after a save, or for the first time, the chapter is
  // named.
  claim after refresh.refresh returned outcome {
    was_behind = (old @last_turns).get(turn.chapter)?.outcome is some(:out_of_date(_))
    outcome is not :out_of_date(_)
      or (was_behind and not turn.was_saved)
      or report.say_outcome called
      or is_stopping returned true
  }

  // Nor is a chapter skipped in silence.
  claim after refresh.refresh returned :own_report {
    (old @last_turns).get(turn.chapter)?.outcome is some(:own_report)
      or report.say_outcome called
      or is_stopping returned true
  }

  // Both rely on remembering how each chapter's latest turn ended.
  claim after refresh.refresh returned outcome {
    remembered = @last_turns.get(turn.chapter)?.outcome
    is_stopping returned true
      or remembered == match outcome {
        :gone if turn.was_missing => none
        :gone => (old @last_turns).get(turn.chapter)?.outcome
        else => some(outcome)
      }
  }

  // What's reported is how this chapter's turn ended.
  claim before report.say_outcome(named, _, told) {
    named == turn.chapter and last refresh.refresh returned outcome and told == outcome
  }

  // A gone chapter is cleared away if that has settled, and otherwise waits again.
  claim before placing.clear_away(_, name) { name == turn.chapter and turn.was_missing }
  claim after refresh.refresh returned :gone {
    is_stopping returned true
      or if turn.was_missing {
        placing.clear_away called
      } else {
        @schedule.waiting.has(turn.chapter)
      }
  }

  // Even a turn that's skipped looks at the offer's permissions.
  claim placing.restrict_offer(chapter: turn.chapter) called

  // Any turn may have found an offer accepted. A gone chapter's gets another turn.
  claim after refresh.refresh returned outcome {
    placing.tell_loss(chapter: turn.chapter) called or (outcome is :gone and not turn.was_missing)
  }

  // A result that was thrown away is made again.
  claim after refresh.refresh returned :overtaken {
    @schedule.waiting.get(turn.chapter)?.was_saved == true or is_stopping returned true
  }

  chapter = turn.chapter
  @restrict_offer(chapter)
  sight = @sight(chapter)
  if is_stopping() or is_needless(turn, sight, @last_turns.get(chapter)) { return }
  outcome = refresh.refresh(@book, @converter, chapter)
  if is_stopping() and outcome is not :converted | :accepted(_) {
    @tell_loss(chapter)
  } else if outcome is not :gone {
    @conclude(turn, sight, outcome)
  } else if turn.was_missing {
    @clear_away(chapter)
    @mark_visited(chapter)
  } else {
    // It may only just have gone, in the middle of a save, so that has to settle too.
    @schedule.notice(chapter, :missing, Clock.monotonic())
  }
}

// The turn of a file that was once a chapter, and that `--type` now leaves out.
fn Watcher.play_left_out(edit self, turn: Turn) {
  if turn.was_missing { @clear_away(turn.chapter) }
  @mark_visited(turn.chapter)
}

// Keeps a converter that failed from being run again and again. A save always tries again, so that
// the transcriber can retry once they've mended the converter.
fn is_needless(turn: Turn, sight: Sight?, last: LastTurn?) -> Bool {
  claim if turn.was_saved or sight is none or last?.sight != sight { not result }

  last is some(known)
    and sight is not none
    and known.sight == sight
    and not known.outcome.may_pass()
    and not turn.was_saved
}

// Returns none if the files can't be read. `refresh` then finds that too, and says why.
fn Watcher.sight(self, chapter: Str) -> Sight? {
  some(@book.sight(chapter)) catch _ { none }
}

fn Watcher.restrict_offer(edit self, chapter: Str) {
  // After a failure, the next sweep tries again.
  was_restricted = placing.restrict_offer(@book, chapter) catch _ { false }
  if was_restricted { @own_mode_changes.add(@book.naming.offer_of(chapter)) }
}

// Ends the turn of a chapter that's there. `sight` is from before the turn.
fn Watcher.conclude(edit self, turn: Turn, sight: Sight?, outcome: Outcome) {
  chapter = turn.chapter
  if @is_worth_saying(turn, sight, outcome) { report.say_outcome(chapter, @book.naming, outcome) }
  @tell_loss(chapter, was_announced: outcome is :out_of_date(:offer_made(_) | :offer_waiting(_)))
  @remember(chapter, sight, outcome)
  if outcome is :overtaken {
    @schedule.notice(chapter, :saved, Clock.monotonic())
  } else {
    @mark_visited(chapter)
  }
}

fn Watcher.is_worth_saying(self, turn: Turn, sight: Sight?, outcome: Outcome) -> Bool {
  last = @last_turns.get(turn.chapter)

  // At the start, the tally speaks for the chapters that need nothing.
  if outcome is :already_fresh and last is none and @unvisited.has(turn.chapter) { return false }
  was_edited = turn.was_saved or last?.chapter != sight?.chapter
  report.is_news(outcome, last?.outcome, was_edited)
}

fn Watcher.remember(edit self, chapter: Str, sight: Sight?, outcome: Outcome) {
  @leftovers.forget(@book, chapter)  // Its braille has a chapter again.
  is_steady = @sight(chapter) == sight
  @last_turns[chapter] = LastTurn {
    chapter: sight?.chapter,
    sight: if is_steady { sight } else { none },
    outcome,
  }
}

// Ends the turn of a file that has been missing for the settling time.
fn Watcher.clear_away(edit self, chapter: Str) {
  last = @last_turns.swap_remove(chapter)

  // A signal mustn't stop this halfway. After a failure, the next sweep tries again.
  was_told = tasks.uncanceled(forever, () => placing.clear_away(@book, chapter)) catch _ { false }
  if not was_told and report.is_news(:gone, last?.outcome, was_edited: false) {
    report.say_outcome(chapter, @book.naming, :gone)
  }

  // If it was here until now, what it leaves is news, even if the first tally has named it.
  if last is not none { @leftovers.forget(@book, chapter) }

  // Braille beside a name that was never a chapter waits for a start or a stop to be named. A file
  // that `--type` leaves out was one, or it would have had no turn.
  was_chapter =
    last is not none or not @book.naming.is_chapter(chapter) or @book.has_record(chapter)
  if was_chapter { @leftovers.note_cleared(@book, chapter) }
  @tell_loss(chapter)
}

fn Watcher.tell_loss(self, chapter: Str, was_announced: Bool = false) {
  // After a failure, the chapter's next change or the next start tries again.
  tasks.uncanceled(forever, () => placing.tell_loss(@book, chapter, was_announced)) catch _ {}
}
