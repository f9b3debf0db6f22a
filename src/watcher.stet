// The event loop. An event only says which chapter to look at, and its contents decide the rest.
part tallies

import file_watch { TreeWatch }
import io
import system
import tasks
import unix
import ./book { Book, Listing, Sight }
import ./converter { Converter }
import ./leftovers { Leftovers }
import ./names
import ./placing
import ./records { Found, Standing }
import ./refresh { Outcome }
import ./report
import ./schedule { Hint, Schedule, Turn, Waiting }
import ./strays { Strays }

// Events pile up during a conversion. This many batches are read before the next one starts, so
// that a file that never stops changing can't hold up the other chapters.
const max_batches = 100

// Linux reports nothing for some edits, such as those from another machine or through a hard link.
// So every chapter's contents are also compared this often.
const sweep_period = 1m

// What a chapter held before its latest turn, and how that ended. It has a sight if the files were
// the same before and after.
data LastTurn { chapter: Found?, sight: Sight?, outcome: Outcome }

type Watcher {
  book: Book,
  converter: Converter,
  schedule: Schedule,
  next_sweep: MonotonicTime,
  last_turns: Map<Text, LastTurn> = Map(),
  leftovers: Leftovers = Leftovers.new(),
  strays: Strays = Strays.new(),
  // The folders that have been named as left out.
  unreadable_folders: List<Text> = [],
  linked_folders: List<Text> = [],
  // Offers whose mode the program has changed, until Linux reports that.
  restricted_offers: Set<Text> = Set(),
  // The chapters that were there or had gone at the start, and haven't finished a turn yet.
  unvisited: Set<Text> = Set(),
}

// Keeps the braille up to date until the task is canceled.
pub fn run(take book: Book, using: Converter, settle: Duration) {
  top = book.top

  // The watch begins before the first listing, so that no save can fall between the two.
  var tree = file_watch.watch_tree_filtered(top, [], is_skipped)
  var watcher = Watcher {
    book,
    converter: using,
    schedule: Schedule.new(settle),
    next_sweep: Clock.monotonic(),
  }

  report.say("{report.greeting}{top.display()}.")

  // A cancel makes file calls fail, which isn't worth reporting.
  watcher.watch(edit tree) catch e {
    if not is_stopping() { fail e }
  }

  tasks.uncanceled(forever, () => watcher.sign_off())
}

fn Watcher.watch(edit self, edit tree: TreeWatch) {
  // If this fails, the sweep brings out whatever is still hidden.
  tasks.uncanceled(forever, () => placing.resume_clearing(@book)) catch _ {}
  @sweep()
  @unvisited = Set.of(@schedule.waiting.keys())
  if @unvisited.is_empty() { @say_tally() }

  while not is_stopping() {
    if Clock.monotonic() >= @next_sweep { @sweep() }
    @read_events(edit tree)
    turn = @schedule.take_turn(Clock.monotonic()) else continue
    if @book.naming.is_chapter(turn.chapter) { @play(turn) } else { @play_left_out(turn) }
  }
}

fn is_skipped(name: [u8], _is_folder: Bool) -> Bool {
  names.is_hidden(system.decode_file_name(name))
}

// Waits for events until the next turn or sweep is due, and takes in those that have come.
fn Watcher.read_events(edit self, edit tree: TreeWatch) {
  for _ in 0..max_batches {
    wake = min(@schedule.first()?.1 else @next_sweep, @next_sweep)
    wait = max(wake - Clock.monotonic(), 1ms)  // With no time at all, nothing would be read.
    changes = tasks.limit_waits(wait, () => tree.next_skipping(is_skipped)) else return
    for change in changes { @handle(change) }
  }
}

spec fn is_restarted(waiting: Waiting?) -> Bool {
  last Clock.monotonic returned now and waiting?.noticed == now
}

fn Watcher.handle(edit self, change: unix.Change) {
  // A change to a chapter starts its wait again, and only a close or a rename finishes a save.
  claim if not change.is_folder
      and (old @book).naming.is_chapter(system.decode_file_name(change.name)) {
    waiting = @schedule.waiting.get(system.decode_file_name(change.name))
    match change.kind {
      :created | :written => is_restarted(waiting) and waiting?.is_open == true
      :closed_after_write | :moved_here => is_restarted(waiting) and waiting?.is_open == false
      :removed | :moved_away | :metadata_changed => is_restarted(waiting)
      :watch_ended | :events_lost | :unreadable => true
    }
  }

  // When Linux can't say what changed, every chapter is looked at.
  claim if succeeds and change.kind is :events_lost | :unreadable { Watcher.sweep returned _ }

  // A change to braille, which may be the program's own, is never taken for a save.
  claim before Schedule.notice(_, chapter, hint, _) {
    hint is :missing | :other or chapter == system.decode_file_name(change.name)
  }

  hint: Hint = match change.kind {
    :watch_ended => fail io.error(@book.top, :missing)
    :events_lost | :unreadable => return @sweep()
    :created | :written => :writing
    :closed_after_write | :moved_here => :saved
    :removed | :moved_away => :missing
    :metadata_changed => :other
  }

  name = system.decode_file_name(change.name)
  now = Clock.monotonic()
  if change.is_folder {
    // When a folder goes, nothing is reported for what was in it.
    inner_hint: Hint = if hint is :missing { :missing } else { :other }
    for chapter in @last_turns.keys() {
      if chapter.starts_with("{name}/") { @schedule.notice(chapter, inner_hint, now) }
    }
  } else if @book.naming.chapter_of(name) is some(chapter) {
    // Another turn could set off a conversion, if the last one is to be tried again.
    if chapter != name
        and change.kind is :metadata_changed
        and @restricted_offers.swap_remove(name) {
      return
    }

    @schedule.notice(chapter, if chapter == name { hint } else { :other }, now)
  } else if change.kind is :created | :moved_here {
    @name_if_linked(name)
  } else if hint is :missing and @book.has_record(name) {
    @schedule.notice(name, :missing, now)
  }
}

// Gives every chapter a turn, including those that may have gone.
fn Watcher.sweep(edit self) {
  // Every chapter that's found is waiting afterward, and a save that's settling isn't hurried.
  claim if succeeds {
    last Book.list returned listing
      and every chapter in listing.chapters { @schedule.waiting.has(chapter) }
  }

  claim every chapter, waiting in old @schedule.waiting {
    @schedule.waiting.get(chapter) == waiting
  }

  // A folder that can't be read is named, unless it has been already.
  claim if succeeds {
    last Book.list returned listing
      and @unreadable_folders == listing.unreadable_folders
      and every folder in listing.unreadable_folders {
        (old @unreadable_folders).has(folder) or report.say_unreadable(folder) called
      }
  }

  // So is one that's a link.
  claim if succeeds {
    last Book.list returned listing
      and @linked_folders == listing.linked_folders
      and every folder in listing.linked_folders {
        (old @linked_folders).has(folder) or report.say_linked(folder) called
      }
  }

  claim if succeeds {
    last Clock.monotonic returned now and @next_sweep == now + 1m
  }

  // The watch stays with the old folder if another takes its place.
  is_same = io.stat(@book.top) is some(named)
    and @book.folder.stat() is some(held)
    and named.is_same_file(held)
  if not is_same { fail io.error(@book.top, :missing) }

  listing = @book.list()
  @strays.recover(@book, listing)
  @name_folders_left_out(listing)
  now = Clock.monotonic()
  for chapter in listing.absent {
    if @schedule.waiting.has(chapter) or not @book.has_record(chapter) { continue }

    // A disk that ignores case may have listed it with other capitals.
    if refresh.is_gone(@book, chapter) { @schedule.notice(chapter, :missing, now) }
  }

  for chapter in listing.chapters + @last_turns.keys() {
    if not @schedule.waiting.has(chapter) { @schedule.notice(chapter, :other, now) }
  }

  @next_sweep = now + sweep_period
}

// Keeps a converter that failed from being run again and again. A save always tries again, so that
// the transcriber can retry once they've mended the converter.
fn is_needless(turn: Turn, sight: Sight?, last: LastTurn?) -> Bool {
  claim if turn.was_saved or sight is none or last?.sight != sight { not result }

  last is some(known)
    and sight is not none
    and known.sight == sight
    and not known.outcome.may_pass()
    and not turn.was_saved
}

// Returns none if the files can't be read. `refresh` then finds that too, and says why.
fn Watcher.sight(self, chapter: Str) -> Sight? {
  some(@book.sight(chapter)) catch _ { none }
}

fn is_stopping() -> Bool { tasks.is_canceled() }

// Returns whether the gone chapter's braille was removed. A signal mustn't stop that halfway.
fn Watcher.clear_away(self, chapter: Str) -> Bool {
  // After a failure, the next sweep tries again.
  tasks.uncanceled(forever, () => placing.clear_away(@book, chapter)) catch _ { false }
}

fn Watcher.restrict_offer(edit self, chapter: Str) {
  // After a failure, the next sweep tries again.
  was_restricted = placing.restrict_offer(@book, chapter) catch _ { false }
  if was_restricted { @restricted_offers.add(@book.naming.offer_of(chapter)) }
}

fn Watcher.tell_loss(self, chapter: Str, was_announced: Bool = false) {
  // After a failure, the chapter's next change or the next start tries again.
  tasks.uncanceled(forever, () => placing.tell_loss(@book, chapter, was_announced)) catch _ {}
}

fn Watcher.play(edit self, turn: Turn) {
  // A save always leads to a fresh look at that chapter, unless the program is stopping.
  claim if turn.was_saved {
    refresh.refresh(chapter: turn.chapter) called or is_stopping returned true
  }

  // If its braille can't be brought up to date after a save, or for the first time, the chapter is
  // named.
  claim after refresh.refresh returned outcome {
    was_behind = (old @last_turns).get(turn.chapter)?.outcome is some(:out_of_date(_))
    outcome is not :out_of_date(_)
      or (was_behind and not turn.was_saved)
      or report.say_outcome called
      or is_stopping returned true
  }

  // Nor is a chapter skipped in silence.
  claim after refresh.refresh returned :own_report {
    (old @last_turns).get(turn.chapter)?.outcome is some(:own_report)
      or report.say_outcome called
      or is_stopping returned true
  }

  // Both rely on remembering how each chapter's latest turn ended.
  claim after refresh.refresh returned outcome {
    remembered = @last_turns.get(turn.chapter)?.outcome
    is_stopping returned true
      or remembered == match outcome {
        :gone if turn.was_missing => none
        :gone => (old @last_turns).get(turn.chapter)?.outcome
        else => some(outcome)
      }
  }

  // What's reported is how this chapter's turn ended.
  claim before report.say_outcome(named, _, told) {
    named == turn.chapter and last refresh.refresh returned outcome and told == outcome
  }

  // A gone chapter is cleared away if that has settled, and otherwise waits again.
  claim before placing.clear_away(_, name) { name == turn.chapter and turn.was_missing }
  claim after refresh.refresh returned :gone {
    is_stopping returned true
      or if turn.was_missing {
        placing.clear_away called
      } else {
        @schedule.waiting.has(turn.chapter)
      }
  }

  // Even a turn that's skipped looks at the offer's permissions.
  claim placing.restrict_offer(chapter: turn.chapter) called

  // Any turn may have found an offer accepted. A gone chapter's gets another turn.
  claim after refresh.refresh returned outcome {
    placing.tell_loss(chapter: turn.chapter) called or (outcome is :gone and not turn.was_missing)
  }

  // A result that was thrown away is made again.
  claim after refresh.refresh returned :overtaken {
    @schedule.waiting.get(turn.chapter)?.was_saved == true or is_stopping returned true
  }

  chapter = turn.chapter
  @restrict_offer(chapter)
  last = copy @last_turns.get(chapter)
  sight = @sight(chapter)
  if is_stopping() or is_needless(turn, sight, last) { return }
  outcome = refresh.refresh(@book, @converter, chapter)
  if is_stopping() and outcome is not :converted | :accepted(_) { return @tell_loss(chapter) }

  // It may only just have gone, in the middle of a save, so that has to settle too.
  if outcome is :gone and not turn.was_missing {
    return @schedule.notice(chapter, :missing, Clock.monotonic())
  }

  was_cleared = outcome is :gone and @clear_away(chapter)
  was_edited = turn.was_saved or last?.chapter != sight?.chapter

  // At the start, the tally speaks for the chapters that need nothing.
  is_in_tally = outcome is :already_fresh and last is none and @unvisited.has(chapter)
  if report.is_news(outcome, last?.outcome, was_edited) and not is_in_tally and not was_cleared {
    report.say_outcome(chapter, @book.naming, outcome)
  }

  // If the chapter is here, or was until now, what it leaves is news again.
  if outcome is not :gone or last is not none { @leftovers.forget(@book, chapter) }

  if outcome is :gone and (last is not none or @book.has_record(chapter)) {
    @leftovers.note_cleared(@book, chapter)
  }

  @tell_loss(chapter, was_announced: outcome is :out_of_date(:offer_made(_) | :offer_waiting(_)))
  if outcome is :gone {
    @last_turns.swap_remove(chapter)
  } else {
    is_steady = @sight(chapter) == sight
    @last_turns[chapter] = LastTurn {
      chapter: sight?.chapter,
      sight: if is_steady { sight } else { none },
      outcome,
    }
  }

  if outcome is :overtaken {
    @schedule.notice(chapter, :saved, Clock.monotonic())
  } else {
    @mark_visited(chapter)
  }
}

// The turn of a file that was once a chapter, and that `--type` now leaves out.
fn Watcher.play_left_out(edit self, turn: Turn) {
  if turn.was_missing {
    _ = @clear_away(turn.chapter)
    @leftovers.note_cleared(@book, turn.chapter)
    @tell_loss(turn.chapter)
  }

  @mark_visited(turn.chapter)
}
