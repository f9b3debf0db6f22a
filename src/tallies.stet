// Says how the book stands, once every chapter has had its first turn and again at a stop, and
// names the folders whose chapters that leaves out.
part of watcher

// How the book stands. Files that hold the program's report aren't among its chapters.
data Survey { chapters: Int = 0, behind: List<Text> = [], reports: List<Text> = [] }

// Looks afresh at every chapter, since the last saves may not have had a turn.
fn Watcher.survey(self, listing: Listing) -> Survey {
  var survey = Survey {}

  // The listing leaves out a known chapter whose folder can no longer be read.
  for chapter in Set.of(listing.chapters + @last_turns.keys()) {
    if refresh.holds_report(@book, chapter) {
      survey.reports.push(chapter)
      continue
    }

    standing = refresh.standing(@book, @converter, chapter) catch _ { Standing.out_of_date }
    if standing is not none { survey.chapters += 1 }
    if standing == :out_of_date { survey.behind.push(chapter) }
  }

  survey
}

fn Watcher.mark_visited(edit self, chapter: Str) {
  if @unvisited.swap_remove(chapter) and @unvisited.is_empty() { @say_tally() }
}

// Ends the first round. A chapter whose turn left it out of date has been named already.
fn Watcher.say_tally(edit self) {
  listing = @book.list()
  survey = @survey(listing)
  staying = @leftovers.find(@book, listing)
  if is_stopping() { return }  // The survey was cut short.
  @name_folders_left_out(listing)
  for file in staying { @leftovers.add(file) }
  for chapter in survey.behind {
    if @last_turns.get(chapter)?.outcome is not some(:out_of_date(_)) { report.say_behind(chapter) }
  }

  report.say_tally(survey.chapters, survey.behind.size)
}

// Names what isn't fit to emboss.
fn Watcher.sign_off(edit self) {
  claim if succeeds {
    last Leftovers.find returned files and every file in files { report.say_leftover(file) called }
  }

  listing = @book.list()
  @strays.recover(@book, listing)
  for folder in listing.unreadable_folders { report.say_unreadable(folder) }
  for folder in listing.linked_folders { report.say_linked(folder) }
  for file in @leftovers.find(@book, listing) { report.say_leftover(file) }

  survey = @survey(listing)
  for file in survey.reports { report.say_outcome(file, @book.naming, :own_report) }

  for chapter in survey.behind { report.say_behind(chapter) }
  report.say_stopped(survey.chapters, survey.behind.size)
}

// Names each folder whose chapters can't be counted, once for as long as that lasts.
fn Watcher.name_folders_left_out(edit self, listing: Listing) {
  for folder in listing.unreadable_folders {
    if not @unreadable_folders.has(folder) { report.say_unreadable(folder) }
  }

  for folder in listing.linked_folders {
    if not @linked_folders.has(folder) { report.say_linked(folder) }
  }

  @unreadable_folders = listing.unreadable_folders
  @linked_folders = listing.linked_folders
}

fn Watcher.name_if_linked(edit self, name: Str) {
  found = @book.folder.stat(name) catch _ { return }  // The next sweep looks again.
  if found is some(stat)
      and @book.is_linked_folder(name, stat.kind)
      and not @linked_folders.has(name) {
    report.say_linked(name)
    @linked_folders.push(name)
  }
}
