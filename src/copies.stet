// Private copies of a chapter's conversions, which its corrections are found by comparing with.
// Each is named by its checksum, so a crash can't make one pass for another.
import io
import ./book { Book, key_of, records_folder }
import ./names
import ./records { Digest, digest_of }

fn folder_for(braille: Str) -> Text {
  claim names.is_hidden(result)

  "{records_folder}/{key_of(braille)}"
}

fn copy_name(braille: Str, digest: Str) -> Text {
  claim names.is_hidden(result)

  "{folder_for(braille)}/{digest}"
}

// Returns none if the copy is lost or damaged.
pub fn read(book: Book, braille: Str, digest: Digest) -> List<u8>? {
  claim if succeeds and result is some(conversion) { digest_of(conversion) == digest }

  contents = book.folder.read(copy_name(braille, digest)) catch e {
    if e.reason is :missing | :denied { return none }
    fail e
  }

  if digest_of(contents) == digest { contents } else { none }
}

pub fn keep(book: Book, braille: Str, conversion: [u8]) {
  // Nobody else may read a copy, or look into its folder.
  claim before io.Folder.save(_, _, _, mode) {
    mode == 0o600 and last io.Folder.make_folders(_, _, closed) returned _ and closed == 0o700
  }

  claim never uses files except [files.read, io.Folder.make_folders, io.Folder.save]

  // Made along with the other, the records' folder would be private too.
  if not book.folder.exists(records_folder) { book.folder.make_folders(records_folder) }
  book.folder.make_folders(folder_for(braille), mode: 0o700)
  book.folder.save(copy_name(braille, digest_of(conversion)), conversion, mode: 0o600)
}

// Copies braille that was just found as it was placed, unless it's known already.
pub fn learn(book: Book, braille: Str, digest: Digest) {
  if read(book, braille, digest) is not none { return }
  contents = book.folder.read(braille)
  if digest_of(contents) == digest { keep(book, braille, contents) }
}

// Removes the copies that this braille file's record has no more use for.
pub fn prune(book: Book, braille: Str) {
  claim before io.Folder.remove(_, removed, _) {
    last copy_name(owner, digest) returned name
      and removed == name
      and owner == braille
      and last Book.load_record returned record
      and not record.needs_copy(digest)
  }

  record = book.load_record(braille)
  for name in book.folder.list_names(folder_for(braille)) {
    if not record.needs_copy(name) { book.folder.remove(copy_name(braille, name), durable: false) }
  }
}
