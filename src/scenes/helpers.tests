// What the tests of the whole program share. A file's name is its path inside the book. The machine
// itself is set up by `with_book`, in main.tests.
import file_changes
import file_details
import io
import sim
import system
import server/scenarios { HostProcess, main_host, read_file, start_command, wait }
import ../book
import ../names

// What a person does in the book.

// Does what a person's editor or shell would do on the machine.
pub fn by_hand<T>(action: fn() -> T fails io.Error) -> T {
  main_host().run_function(() => action() catch e { panic("the edit failed: {e}") })
}

pub fn in_book(name: Str) -> Path { system.any_path("book/{name}") }

pub fn save(name: Str, text: Str) { by_hand(() => io.save(in_book(name), text)) }

pub fn remove(name: Str) { by_hand(() => io.remove(in_book(name))) }

pub fn rename(from: Str, to: Str) { by_hand(() => io.rename(in_book(from), in_book(to))) }

pub fn make_folder(name: Str) { by_hand(() => io.make_folders(in_book(name))) }

pub fn set_mode(name: Str, mode: Int) { by_hand(() => file_details.chmod(in_book(name), mode)) }

// Makes a link in the book. Beside the book is a folder, outside, that holds b.txt.
pub fn link(name: Str, target: Str) {
  by_hand(() => {
    io.make_folders("outside")
    io.save("outside/b.txt", "bee")
    file_details.make_symlink(system.any_path(target), in_book(name))
  })
}

pub fn lose_records() { by_hand(() => io.remove_tree("book/.fresh-braille")) }

pub fn edit_unseen(text: Str) {
  main_host().edit_disk(disk => { disk.files["book/a.txt"] = text.bytes })
}

pub fn open_by_hand(name: Str) -> io.File { by_hand(() => io.open_to_write(in_book(name))) }

pub fn correct_through(editor: io.File) { by_hand(() => editor.write_at(0, "by hand")) }

pub fn close(edit editor: io.File?) {
  by_hand(() => if editor.take() is some(file) { file.close() })
}

pub type Saving = by_rename | in_place | unreadably

pub fn correct(how: Saving) {
  match how {
    :by_rename => save("a.txt.brf", "by hand")
    :in_place => by_hand(() => file_changes.create("book/a.txt.brf").add("by hand"))
    :unreadably => {
      save("a.txt.brf", "by hand")
      set_mode("a.txt.brf", 0)
    }
  }
}

// What's in the book.

// A slash stands between lines, and each text ends in a line feed.
pub fn lines(text: Str) -> Text { "{text.replace("/", "\n")}\n" }

pub fn text_of(name: Str) -> Text { read_file("book/{name}") else panic("{name} is missing") }

pub fn braille() -> Text? { read_file("book/a.txt.brf") }

pub const offer_name = "a.txt.to-check.brf"

pub fn offer() -> Text? { read_file("book/{offer_name}") }

pub fn mode_of(name: Str) -> Int? {
  by_hand(() => file_details.metadata(in_book(name), follow: false)?.mode)
}

pub fn names_in(folder: Str) -> List<Text> { by_hand(() => io.list_names(system.any_path(folder))) }

// Returns every name in the book, including hidden ones and those in its folders.
pub fn all_files() -> List<Text> {
  by_hand(() => io.walk("book", _ => true)).map(entry => entry.name)
}

// Returns the names of the files that would be embossed.
pub fn embossed() -> List<Text> { all_files().filter(name => name.ends_with(".brf")).sorted() }

// Returns the names of the book's files that hold this text, including hidden ones.
pub fn files_holding(text: Str) -> List<Text> {
  all_files().filter(name => read_file("book/{name}") == text)
}

pub fn copies_of(text: Str) -> List<Text> {
  files_holding(text).filter(name => name.starts_with(".fresh-braille/"))
}

// The hidden name that this file has while it's displaced.
pub fn aside_for(file: Str) -> Text { ".fresh-braille-{book.key_of(file)}.aside" }

pub fn is_tidy(has_offer: Bool = false) -> Bool {
  offers: List<Text> = if has_offer { ["a.txt.to-check.brf"] } else { [] }
  names_in("book") == [".fresh-braille", "a.txt", "a.txt.brf"] + offers + ["cover.png"]
}

pub fn has_nothing_hidden() -> Bool {
  names_in("book").filter(name => names.is_hidden(name)) == [".fresh-braille"]
}

// Whether the correction is in the book, and only under names that can be seen.
pub fn is_correction_shown() -> Bool {
  kept = files_holding("by hand")
  not kept.is_empty() and kept.all(name => not names.is_hidden(name))
}

// The converter and the disk.

pub type ConverterState = sound | slow | broken

// Changes what the converter does, under the same command line.
pub fn set_converter(state: ConverterState) { by_hand(() => io.save("converter", state.name)) }

pub fn conversions() -> Int { (read_file("runs") else "").lines().size }

// What a disk can do in one step. NFS can't exchange two files, or rename only to a free name.
pub table DiskKind | can_swap: Bool | can_rename_new: Bool {
  local            | true           | true
  no_exchange      | false          | true
  nfs              | false          | false
}

pub fn use_disk(kind: DiskKind) {
  main_host().edit_disk(disk => {
    disk.supports_swaps = kind.can_swap
    disk.supports_new_renames = kind.can_rename_new
  })
}

// Makes the disk a network disk, where Linux can't say that a file is open. This one does still say
// when a file isn't.
pub fn hide_open_files() { main_host().edit_disk(disk => disk.file_system = 0x6969) }

// Running the program, and listening to it.

pub const command = `book upper {in} {out}`

// Starts the program, and waits for its first conversion.
pub fn start_watching(arguments: Str = command) -> HostProcess {
  watcher = start_command(arguments)
  wait(5s)
  watcher
}

pub fn restart(watcher: HostProcess) -> HostProcess {
  watcher.signal(:kill)
  wait(1s)
  start_watching()
}

pub fn stop(watcher: HostProcess) -> List<Text> { heard_from(watcher, () => watcher.signal(:int)) }

pub type Rearranging =
  | nothing
  | delete_chapter
  | rename_chapter
  | lose_records
  | watch_from_above
  | choose_other_types

// Changes the book while the program isn't running, and returns the command to start it with.
pub fn rearrange(how: Rearranging) -> Text {
  match how {
    :nothing => {}
    :delete_chapter => remove("a.txt")
    :rename_chapter => rename("a.txt", "b.txt")
    :lose_records => lose_records()
    :watch_from_above => by_hand(() => {
      io.rename("book", "v1")
      io.make_folders("book")
      io.rename("v1", "book/v1")
    })
    :choose_other_types => return "--type png --braille-type pef {command}"
  }

  command
}

pub fn heard_at_start(watcher: HostProcess) -> List<Text> {
  watcher.stdout().lines()[1..].map(line => copy line)
}

// Returns what the program prints during `action` and the time after it.
pub fn heard_from(watcher: HostProcess, time: Duration = 10s, action: fn()) -> List<Text> {
  before = watcher.stdout().size
  action()
  wait(time)
  watcher.stdout()[before..].lines().map(line => copy line)
}

pub fn heard_saving(watcher: HostProcess, name: Str, text: Str) -> List<Text> {
  heard_from(watcher, () => save(name, lines(text)))
}

pub fn save_and_convert(watcher: HostProcess, text: Str) {
  expect heard_from(watcher, 3s, () => save("a.txt", text)) == ["a.txt is ready."]
}

pub type Tenths = Int where 0 <= it <= 30

// Lines that it says.

pub const is_kept = "a.txt has braille that was corrected by hand. It is kept."

pub const kept_as_first = "A hand correction of a.txt.brf is kept as a.txt.corrected-1.brf."

pub const held_back = "a.txt is out of date. Its braille may hold hand corrections."

pub const to_accept = "To accept it, rename or delete a.txt.brf."

pub fn offered(words: Str, missed: Str = "") -> List<Text> {
  middle: List<Text> = if missed == "" {
    []
  } else {
    ["Not carried, by line of a.txt.brf: {missed}."]
  }

  [held_back, "New braille is in {offer_name}, {words}."] + middle + [to_accept]
}

pub const lacking: List<Text> = [
  held_back,
  "a.txt.to-check.brf was changed by hand, and lacks later changes.",
  to_accept,
]

pub const with_corrections = "a.txt is ready, with hand corrections."

pub const not_carried = "Your latest changes to a.txt.brf were not carried."

pub fn cleared(chapter: Str) -> Text { "{chapter} is gone. Its braille was removed." }

pub fn no_chapter(file: Str) -> Text {
  "{file} has no chapter. It is kept, as it may hold hand corrections."
}

// Corrections and offers.

pub const five_lines = "one/two/six/ten/end"

pub const first_mine = "ONE/2/THREE/FOUR/FIVE"

pub const second_mine = "ONE/2/THREE/FOUR/FIVE/NOTE"

pub const first_offer = "ZERO/ONE/2/THREE/FOUR/SIX"

// Converts a chapter, and corrects its braille.
pub fn start_corrected(mine: Str, chapter: Str = "one/two/three/four/five") -> HostProcess {
  save("a.txt", lines(chapter))
  watcher = start_watching()
  _ = heard_saving(watcher, "a.txt.brf", mine)
  watcher
}

pub fn start_offered() -> HostProcess {
  watcher = start_corrected(first_mine)
  expect heard_saving(watcher, "a.txt", "zero/one/two/three/four/six")
    == offered("with 1 of 1 correction")
  watcher
}

pub type Accepting = delete_mine | rename_mine | rename_offer | copy_offer

pub fn accept(how: Accepting) {
  match how {
    :delete_mine => remove("a.txt.brf")
    :rename_mine => by_hand(() => io.rename("book/a.txt.brf", "old.brf"))
    :rename_offer => rename(offer_name, "a.txt.brf")
    :copy_offer => save("a.txt.brf", offer() else panic("there's no offer"))
  }
}

// What becomes of my corrected braille as its chapter goes.
pub type Fate =
  | stays
  | deleted
  | offer_renamed
  | offer_copied
  | undone
  | earlier_restored
  | made_a_link
  | made_a_folder

pub fn meet(fate: Fate) {
  match fate {
    :stays => {}
    :deleted => accept(:delete_mine)
    :offer_renamed => accept(:rename_offer)
    :offer_copied => accept(:copy_offer)
    :undone => save("a.txt.brf", lines("ONE/TWO/THREE/FOUR/FIVE"))
    :earlier_restored => save("a.txt.brf", "ONE")
    :made_a_link => {
      remove("a.txt.brf")
      link("a.txt.brf", "nowhere")
    }
    :made_a_folder => {
      remove("a.txt.brf")
      make_folder("a.txt.brf")
    }
  }
}

pub table Title | file: Str {
  near          | "a.txt"
  nested        | "v/e.txt"
}

// Returns the line for each file that would be embossed as a chapter that isn't there.
pub fn lines_owed() -> List<Text> {
  gone = Title.all.map(title => title.file).filter(chapter => read_file("book/{chapter}") is none)
  files = embossed().filter(
    name => gone.any(chapter => name == "{chapter}.brf" or name == "{chapter}.to-check.brf")
  )
  files.map(name => no_chapter(name))
}

// Meddling at each instant.

// Stops the program just before one of its next `limit` file operations, to do `meddle`, and the
// test is run for each. Returns none if `meanwhile` ended first, as it has to for the last.
pub fn meddle_at<T>(limit: Int, meanwhile: concurrent fn(), meddle: concurrent fn() -> T) -> T? {
  operation = each(1..=limit)
  (_, meddled) = sim.pause_at_file_operation(operation, 1m, () => meanwhile(), _ => meddle())
  if operation == 1 { expect meddled is not none }
  if operation == limit { expect meddled is none }
  meddled
}

// What the program does in a turn, and limits on the file operations and the time that it takes.
pub table Work | operations: Int | time: Duration {
  converting   | 360             | 5s
  remaking     | 400             | 5s
  withdrawing  | 400             | 5s
  moving_in    | 400             | 5s
  clearing     | 200             | 1500ms
}

// Sets off this work, meddles at each instant of it, and lets things settle. Returns whether it
// meddled.
pub fn meddle_in(work: Work, meddle: concurrent fn()) -> Bool {
  match work {
    :converting => save("a.txt", "two")
    :remaking => save("a.txt", lines("zero/one/two/three/four/ten"))
    :withdrawing => save("a.txt", lines("one/two/three/four/five"))
    :moving_in => remove("a.txt.brf")
    :clearing => remove("a.txt")
  }

  meddled = meddle_at(work.operations, () => wait(work.time), () => meddle())
  wait(10s)
  meddled is not none
}
