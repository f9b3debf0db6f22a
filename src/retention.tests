import file_details
import system { FakeDisk }
import ./names { Naming }
import ./records { digest_of }

with Fs, Disk, FileInfo, FileControl = FakeDisk.new()

fn open_book() -> Book {
  naming = Naming.of(["txt"], "brf") else panic("the types differ")
  Book { top: "book", folder: io.Folder.open_or_create("book"), naming }
}

fn displace(book: Book, text: Str) {
  book.folder.save(".aside", text)
  retain(book, ".aside", "a.txt.brf", digest_of(text))
}

test "a name gives back what it was made from" (braille: Text, contents: Text, ms: i32) {
  (digest, since) = (digest_of(contents), Moment.from_ms(ms))
  name = name_for(braille, digest, since)
  retained = Retained.of(name) else panic("{name} wasn't recognized")
  expect retained == Retained { name, digest, since }
  expect retained.came_from(braille) and not retained.came_from("v1/{braille}")
}

test "other people's files aren't taken for retained ones" {
  expect Retained.of(
    each(".notes.abc.5.retained", "a.fresh-braille-k.abc.5.retained", ".fresh-braille-k.aside")
  ) is none
}

test "the same braille can be retained twice in an instant" {
  book = open_book()
  for _ in 0..2 { displace(book, "ONE") }
  expect book.list().retained.map(retained => review(book, retained)) == [:unchanged, :unchanged]
}

test "a retained file that can't be read may have been corrected" {
  book = open_book()
  displace(book, "ONE")
  retained = book.list().retained[0]
  file_details.chmod("book/{retained.name}", 0)
  expect review(book, retained) is :may_be_corrected
}
