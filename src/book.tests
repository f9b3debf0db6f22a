import file_details
import system { FakeDisk }
import ./records { Made, Origin }

with Fs, Disk, FileInfo, FileControl = FakeDisk.new()

fn book_with(files: [Str]) -> Book {
  for name in files { Fs.files["book/{name}"] = name.bytes }
  naming = Naming.of(names.usual_types, "brf") else panic("brf isn't a usual type")
  Book { top: "book", folder: io.Folder.open_or_create("book"), naming }
}

test "chapters are found in subfolders, but not in hidden ones" {
  book = book_with(["b.txt", "b.txt.brf", "one/a.md", ".git/c.txt", "d.txt/cover.png"])
  expect book.list() == Listing { chapters: ["b.txt", "one/a.md"], unreadable_folders: [] }
}

test "a folder that can't be read is named, and doesn't hide the rest" {
  book = book_with(["a.txt", "locked/b.txt"])
  file_details.chmod("book/locked", 0)
  expect book.list() == Listing { chapters: ["a.txt"], unreadable_folders: ["locked"] }
}

test "a chapter matches only its own contents" {
  book = book_with(["a.txt"])
  expect book.still_matches("a.txt", "a.txt")
  expect not book.still_matches("a.txt", each("b.txt", "a.tx", ""))
  expect not book.still_matches(each("gone.txt", "gone/a.txt", "a.txt/b.txt"), "")
}

test "a link or a folder isn't taken for a braille file" {
  book = book_with(["a.brf", "folder.brf/a"])
  file_details.make_symlink("a.brf", "book/link.brf")
  expect book.look_at("a.brf") == :file(digest_of("a.brf"))
  expect book.look_at(each("link.brf", "folder.brf")) is :not_a_file
  expect book.look_at("b.brf") is :missing
}

test "a file that can't be read isn't taken for a missing one" {
  book = book_with(["v1/a.txt"])
  file_details.chmod(system.any_path(each("book/v1/a.txt", "book/v1")), 0)
  expect book.look_at("v1/a.txt") fails io.Error { reason: :denied, .. }
  expect book.read_chapter("v1/a.txt") fails io.Error { reason: :denied, .. }
}

test "a record that has no earlier braille still opens" {
  book = book_with([])
  Fs.files["book/{record_file("a.txt.brf")}"] =
    `{"placed":{"origin":{"chapter":"1","command":"2"},"braille":"3"}}`.bytes
  expect book.load_record("a.txt.brf")
    == Record { placed: Made { origin: Origin { chapter: "1", command: "2" }, braille: "3" } }
}

test "a record reads back, and a damaged one is forgotten" {
  book = book_with([])
  record = Record { placed: Made { origin: Origin { chapter: "1", command: "2" }, braille: "3" } }
  book.save_record("a.txt.brf", record)
  expect book.load_record("a.txt.brf") == record and book.load_record("b.txt.brf") == Record {}

  Fs.files["book/{record_file("a.txt.brf")}"].truncate(9)
  expect book.load_record("a.txt.brf") == Record {}
}
