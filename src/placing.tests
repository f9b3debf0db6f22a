import file_details
import system { FakeDisk, FakeStdout }
import unix { FakeProcess, FileControl }
import ./names { Naming }

with Fs, Disk, FileInfo, FileControl = FakeDisk.new(),
  Console = FakeStdout.new(),
  Process = FakeProcess.new()

fn open_book() -> Book {
  naming = Naming.of(["txt"], "brf") else panic("the types differ")
  Book { top: "book", folder: io.Folder.open_or_create("book"), naming }
}

fn origin_of(text: Str) -> Origin { Origin { chapter: digest_of(text), command: "upper" } }

fn place_from(snapshot: Str) -> Placement {
  place(open_book(), "a.txt", snapshot, origin_of(snapshot), snapshot.upper_ascii())
}

fn save_and_place(text: Str) -> Placement {
  io.make_folders("book")
  io.save("book/a.txt", text)
  place_from(text)
}

fn braille() -> Text { io.read_text("book/a.txt.brf") }

fn is_tidy() -> Bool {
  io.list_names("book") == [".fresh-braille", "a.txt", "a.txt.brf"]
}

fn leave_aside(text: Str) {
  open_book().folder.save(Place.of(open_book(), "a.txt", :braille).aside, text)
}

test "new braille replaces the program's own, and keeps its permissions" {
  Fs.supports_swaps = each(true, false)
  expect save_and_place("one") is :placed
  file_details.chmod("book/a.txt.brf", 0o640)
  expect save_and_place("two") is :placed and braille() == "TWO" and is_tidy()
  expect file_details.metadata("book/a.txt.brf", follow: false)?.mode == 0o640
}

test "braille from an older snapshot is thrown away" {
  expect save_and_place("one") is :placed
  expect place_from("older") is :overtaken and braille() == "ONE" and is_tidy()
}

test "a correction blocks new braille" {
  expect save_and_place("one") is :placed
  io.save("book/a.txt.brf", "by hand")
  expect save_and_place("two") is :blocked and braille() == "by hand" and is_tidy()
}

test "a file that's just what the converter makes is adopted" {
  Fs.files["book/a.txt.brf"] = "ONE".bytes
  expect save_and_place("one") is :placed
  expect save_and_place("two") is :placed and braille() == "TWO"
}

test "braille that's open for writing is left alone" {
  expect save_and_place("one") is :placed
  editor = io.open_to_write("book/a.txt.brf")
  expect save_and_place("two") is :in_use
  editor.add(", by hand")
  expect braille() == "ONE, by hand" and is_tidy()
}

test "braille that's too busy to be exchanged counts as in use" {
  expect save_and_place("one") is :placed
  FileControl.swap_in.answer_next(:failed(:busy))
  expect save_and_place("two") is :in_use and braille() == "ONE" and is_tidy()
}

test "a correction that a crash left aside is put back" {
  expect save_and_place("one") is :placed
  if each(true, false) { io.remove("book/a.txt.brf") }
  leave_aside("by hand")
  if each(true, false) {
    file_details.chmod("book/{Place.of(open_book(), "a.txt", :braille).aside}", 0)
  }

  _ = tidy(open_book(), "a.txt")
  expect Fs.files["book/a.txt.brf"] == "by hand" and is_tidy()
}

test "if the name has another correction by then, both are kept" {
  expect save_and_place("one") is :placed
  io.save("book/a.txt.brf", "newest")
  for text in ["first", "second"] {
    leave_aside(text)
    _ = tidy(open_book(), "a.txt")
  }

  expect braille() == "newest"
  expect io.read_text("book/a.txt.corrected-1.brf") == "first"
  expect io.read_text("book/a.txt.corrected-2.brf") == "second"
  expect Console.out.starts_with(
    "A hand correction of a.txt.brf is kept as a.txt.corrected-1.brf.\n"
  )
}

test "a second correction is shown even if its chapter's name leaves no room for a number" {
  chapter = "{"a".repeat(244)}.txt"
  book = open_book()
  book.folder.save("{chapter}.brf", "newest")
  book.folder.save(Place.of(book, chapter, :braille).aside, "by hand")
  _ = tidy(book, chapter)
  expect io.read_text("book/recovered-1.brf") == "by hand"
  expect book.folder.read_text("{chapter}.brf") == "newest"
}

test "whenever the power fails, the braille is whole and is still known as the program's own" {
  Fs.supports_swaps = each(true, false)
  expect save_and_place("one") is :placed
  io.save("book/a.txt", "two")
  changes = each(0..=50)
  Fs.power_loss_after = changes
  placement = place_from("two") catch _ { Placement.overtaken }
  if changes == 50 { expect placement is :placed }  // So no change was left out.
  Disk.restart(each(0..6))

  if Fs.supports_swaps { expect braille() is "ONE" | "TWO" }
  _ = tidy(open_book(), "a.txt")
  expect braille() is "ONE" | "TWO"
  if placement is :placed { expect braille() == "TWO" }
  expect save_and_place("three") is :placed and braille() == "THREE" and is_tidy()
}

test "whichever change fails, the braille is whole and the next try works" {
  Fs.supports_swaps = each(true, false)
  expect save_and_place("one") is :placed
  io.save("book/a.txt", "two")
  Fs.failing_changes = [each(0..=50)]
  _ = place_from("two") catch _ { Placement.overtaken }
  Fs.failing_changes = []

  expect braille() is "ONE" | "TWO"
  expect save_and_place("three") is :placed and braille() == "THREE" and is_tidy()
}

test "whichever change fails, a gone chapter's braille is removed by the next try, and told once" {
  expect save_and_place("one") is :placed
  io.remove("book/a.txt")
  Fs.failing_changes = [each(0..=30)]
  was_removed = clear_away(open_book(), "a.txt") catch _ { false }
  Fs.failing_changes = []

  expect clear_away(open_book(), "a.txt") != was_removed
  expect io.list_names("book") == [".fresh-braille"]
  expect Console.out == "a.txt is gone. Its braille was removed.\n".bytes
}

test "an offer that couldn't be made private while it waited isn't moved in until it is" {
  expect save_and_place("one") is :placed
  book = open_book()
  book.folder.save("a.txt.brf", "by hand")
  book.folder.save("a.txt", "two")
  expect offer(book, "a.txt", "two", origin_of("two"), "TWO") is :made(_)
  file_details.chmod("book/a.txt.brf", 0o600)
  for _ in 0..2 { FileControl.chmod_in.answer_next(:failed(:denied)) }
  expect restrict_offer(book, "a.txt") fails io.Error { reason: :denied, .. }

  io.remove("book/a.txt.brf")
  record = book.load_record("a.txt.brf")
  expect move_in(book, "a.txt", record) fails io.Error { reason: :denied, .. }
  expect not io.exists("book/a.txt.brf")
  _ = move_in(book, "a.txt", record)
  expect file_details.metadata("book/a.txt.brf", follow: false)?.mode == 0o600
}
