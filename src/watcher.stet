// The event loop. An event only says which chapter to look at, and its contents decide the rest, in
// that chapter's turn (turns.stet).
part tallies, turns

import file_watch { TreeWatch }
import io
import system
import tasks
import unix
import ./book { Book, Listing, Sight }
import ./converter { Converter }
import ./leftovers { Leftovers }
import ./names
import ./placing
import ./records { Found, Standing }
import ./refresh { Outcome }
import ./report
import ./schedule { Hint, Schedule, Turn, Waiting }
import ./strays { Strays }

// Events pile up during a conversion. This many batches are read before the next one starts, so
// that a file that never stops changing can't hold up the other chapters.
const max_batches = 100

// Linux reports nothing for some edits, such as those from another machine or through a hard link.
// So every chapter's contents are also compared this often.
const sweep_period = 1m

type Watcher {
  book: Book,
  converter: Converter,
  schedule: Schedule,
  next_sweep: MonotonicTime,
  last_turns: Map<Text, LastTurn> = Map(),
  leftovers: Leftovers = Leftovers.new(),
  strays: Strays = Strays.new(),
  // The folders that have been named as left out.
  unreadable_folders: List<Text> = [],
  linked_folders: List<Text> = [],
  // Offers whose mode the program has changed, until Linux reports that back to it.
  own_mode_changes: Set<Text> = Set(),
  // The chapters that were there or had gone at the start, and haven't finished a turn yet.
  unvisited: Set<Text> = Set(),
}

// Keeps the braille up to date until the task is canceled.
pub fn run(take book: Book, using: Converter, settle: Duration) {
  top = book.top

  // The watch begins before the first listing, so that no save can fall between the two.
  var tree = file_watch.watch_tree_filtered(top, [], is_skipped)
  var watcher = Watcher {
    book,
    converter: using,
    schedule: Schedule.new(settle),
    next_sweep: Clock.monotonic(),
  }

  report.say_greeting(top)

  // A cancel makes file calls fail, which isn't worth reporting.
  watcher.watch(edit tree) catch e {
    if not is_stopping() { fail e }
  }

  tasks.uncanceled(forever, () => watcher.sign_off())
}

fn Watcher.watch(edit self, edit tree: TreeWatch) {
  // If this fails, the sweep brings out whatever is still hidden.
  tasks.uncanceled(forever, () => placing.resume_clearing(@book)) catch _ {}
  @sweep()
  @unvisited = Set.of(@schedule.waiting.keys())
  if @unvisited.is_empty() { @say_tally() }

  while not is_stopping() {
    if Clock.monotonic() >= @next_sweep { @sweep() }
    @read_events(edit tree)
    turn = @schedule.take_turn(Clock.monotonic()) else continue
    if @book.naming.is_chapter(turn.chapter) { @play(turn) } else { @play_left_out(turn) }
  }
}

fn is_stopping() -> Bool { tasks.is_canceled() }

fn is_skipped(name: [u8], _is_folder: Bool) -> Bool {
  names.is_hidden(system.decode_file_name(name))
}

// Waits for events until the next turn or sweep is due, and takes in those that have come.
fn Watcher.read_events(edit self, edit tree: TreeWatch) {
  for _ in 0..max_batches {
    wake = min(@schedule.first()?.1 else @next_sweep, @next_sweep)
    wait = max(wake - Clock.monotonic(), 1ms)  // With no time at all, nothing would be read.
    changes = tasks.limit_waits(wait, () => tree.next_skipping(is_skipped)) else return
    for change in changes { @handle(change) }
  }
}

spec fn is_restarted(waiting: Waiting?) -> Bool {
  last Clock.monotonic returned now and waiting?.noticed == now
}

fn Watcher.handle(edit self, change: unix.Change) {
  // A change to a chapter starts its wait again, and only a close or a rename finishes a save.
  claim if not change.is_folder
      and (old @book).naming.is_chapter(system.decode_file_name(change.name)) {
    waiting = @schedule.waiting.get(system.decode_file_name(change.name))
    match change.kind {
      :created | :written => is_restarted(waiting) and waiting?.is_open == true
      :closed_after_write | :moved_here => is_restarted(waiting) and waiting?.is_open == false
      :removed | :moved_away | :metadata_changed => is_restarted(waiting)
      :watch_ended | :events_lost | :unreadable => true
    }
  }

  // When Linux can't say what changed, every chapter is looked at.
  claim if succeeds and change.kind is :events_lost | :unreadable { Watcher.sweep returned _ }

  // A change to braille, which may be the program's own, is never taken for a save.
  claim before Schedule.notice(_, chapter, hint, _) {
    hint is :missing | :other or chapter == system.decode_file_name(change.name)
  }

  hint: Hint = match change.kind {
    :watch_ended => fail io.error(@book.top, :missing)
    :events_lost | :unreadable => return @sweep()
    :created | :written => :writing
    :closed_after_write | :moved_here => :saved
    :removed | :moved_away => :missing
    :metadata_changed => :other
  }

  name = system.decode_file_name(change.name)
  now = Clock.monotonic()
  if change.is_folder {
    // When a folder goes, nothing is reported for what was in it.
    inner_hint: Hint = if hint is :missing { :missing } else { :other }
    for chapter in @last_turns.keys() {
      if chapter.starts_with("{name}/") { @schedule.notice(chapter, inner_hint, now) }
    }
  } else if @book.naming.chapter_of(name) is some(chapter) {
    if chapter != name and @take_own_mode_change(name, change) { return }
    @schedule.notice(chapter, if chapter == name { hint } else { :other }, now)
  } else if change.kind is :created | :moved_here {
    @name_if_linked(name)
  } else if hint is :missing and @book.has_record(name) {
    @schedule.notice(name, :missing, now)
  }
}

// Whether this event is the program's own, from making an offer private. That mustn't give the
// chapter another turn, which would run the converter if the last one is to be tried again.
fn Watcher.take_own_mode_change(edit self, name: Str, change: unix.Change) -> Bool {
  change.kind is :metadata_changed and @own_mode_changes.swap_remove(name)
}

// Gives every chapter a turn, including those that may have gone.
fn Watcher.sweep(edit self) {
  // Every chapter that's found is waiting afterward, and a save that's settling isn't hurried.
  claim if succeeds {
    last Book.list returned listing
      and every chapter in listing.chapters { @schedule.waiting.has(chapter) }
  }

  claim every chapter, waiting in old @schedule.waiting {
    @schedule.waiting.get(chapter) == waiting
  }

  // A folder that can't be read is named, unless it has been already.
  claim if succeeds {
    last Book.list returned listing
      and @unreadable_folders == listing.unreadable_folders
      and every folder in listing.unreadable_folders {
        (old @unreadable_folders).has(folder) or report.say_unreadable(folder) called
      }
  }

  // So is one that's a link.
  claim if succeeds {
    last Book.list returned listing
      and @linked_folders == listing.linked_folders
      and every folder in listing.linked_folders {
        (old @linked_folders).has(folder) or report.say_linked(folder) called
      }
  }

  claim if succeeds {
    last Clock.monotonic returned now and @next_sweep == now + 1m
  }

  // The watch stays with the old folder if another takes its place.
  is_same = io.stat(@book.top) is some(named)
    and @book.folder.stat() is some(held)
    and named.is_same_file(held)
  if not is_same { fail io.error(@book.top, :missing) }

  listing = @book.list()
  @strays.recover(@book, listing)
  @name_folders_left_out(listing)
  now = Clock.monotonic()
  for chapter in listing.absent {
    if @schedule.waiting.has(chapter) or not @book.has_record(chapter) { continue }

    // A disk that ignores case may have listed it with other capitals.
    if refresh.is_gone(@book, chapter) { @schedule.notice(chapter, :missing, now) }
  }

  for chapter in listing.chapters + @last_turns.keys() {
    if not @schedule.waiting.has(chapter) { @schedule.notice(chapter, :other, now) }
  }

  @next_sweep = now + sweep_period
}
