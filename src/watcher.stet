// The event loop. An event only says which chapter to look at, and its contents decide the rest.
import file_watch { TreeWatch }
import io
import system
import tasks
import unix
import ./book { Book }
import ./converter { Converter }
import ./names
import ./refresh { Outcome }
import ./report
import ./schedule { Hint, Schedule, Turn }

// Events pile up during a conversion. This many batches are read before the next one starts, so
// that a file that never stops changing can't hold up the other chapters.
const max_batches = 100

type Watcher {
  book: Book,
  converter: Converter,
  schedule: Schedule,
  // How each chapter's latest turn ended.
  outcomes: Map<Text, Outcome> = Map(),
}

// Keeps the braille up to date until the task is canceled. `top` is the book's folder.
pub fn run(top: Path, take book: Book, using: Converter, settle: Duration) {
  // The watch begins before the first listing, so that no save can fall between the two.
  var tree = file_watch.watch_tree_filtered(top, [], is_skipped)
  var watcher = Watcher { book, converter: using, schedule: Schedule.new(settle) }
  report.say("fresh-braille is watching {top.display()}.")
  watcher.notice_all()

  while not tasks.is_canceled() {
    watcher.read_events(edit tree)
    if watcher.schedule.take_turn(Clock.monotonic()) is some(turn) { watcher.play(turn) }
  }
}

fn is_skipped(name: [u8], _is_folder: Bool) -> Bool {
  names.is_hidden(system.decode_file_name(name))
}

// Waits for events until the next turn is due, and takes in those that have come.
fn Watcher.read_events(edit self, edit tree: TreeWatch) {
  for _ in 0..max_batches {
    wait = if @schedule.first() is some((_, due)) {
      max(due - Clock.monotonic(), 1ms)
    } else {
      forever
    }

    changes = tasks.limit_waits(wait, () => tree.next_skipping(is_skipped)) else return
    for change in changes { @handle(change) }
  }
}

fn Watcher.handle(edit self, change: unix.Change) {
  hint: Hint = match change.kind {
    :watch_ended => fail io.Error { path: @book.folder.name, reason: :missing }
    :events_lost | :unreadable => return @notice_all()
    :created | :written => :writing
    :closed_after_write | :moved_here => :saved
    :removed | :moved_away | :metadata_changed => :other
  }

  name = system.decode_file_name(change.name)
  now = Clock.monotonic()
  if change.is_folder {
    // When a folder goes, nothing is reported for what was in it.
    for chapter in @outcomes.keys() {
      if chapter.starts_with("{name}/") { @schedule.notice(chapter, :other, now) }
    }
  } else if @book.naming.chapter_of(name) is some(chapter) {
    @schedule.notice(chapter, if chapter == name { hint } else { :other }, now)
  }
}

// Gives every chapter a turn, including those that may have gone.
fn Watcher.notice_all(edit self) {
  listing = @book.list()
  for folder in listing.unreadable_folders { report.say("The folder {folder} can't be read.") }
  now = Clock.monotonic()
  for chapter in listing.chapters + @outcomes.keys() { @schedule.notice(chapter, :other, now) }
}

fn Watcher.play(edit self, turn: Turn) {
  chapter = turn.chapter
  if tasks.is_canceled() { return }
  outcome = refresh.refresh(@book, @converter, chapter)
  if tasks.is_canceled() and outcome is not :converted { return }

  if report.is_news(outcome, @outcomes.get(chapter), turn.was_saved) {
    for line in report.lines_about(chapter, @book.naming.braille_of(chapter), outcome) {
      report.say(line)
    }
  }

  if outcome is :overtaken { @schedule.notice(chapter, :saved, Clock.monotonic()) }
  if outcome is :gone { @outcomes.swap_remove(chapter) } else { @outcomes[chapter] = outcome }
}
