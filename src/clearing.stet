// A gone chapter's braille would still be embossed, so it's removed, and so is its offer. Each is
// set aside and examined first, like any braille that's displaced.
part of placing

// This file names the one that's being removed, until that has been told. After a crash, nothing
// else would say which chapter it was for.
const untold_note = "{records_folder}/removing"

// It then takes this name, since a power cut can bring back a file whose removal failed to sync.
const last_note = "{records_folder}/last-removal"

// Removes what the program made for a gone chapter, and leaves a person's work where it is. Returns
// whether the braille was removed, in which case that has been said.
pub fn clear_away(book: Book, chapter: Str) -> Bool {
  if book.read_chapter(chapter) is not none { return false }
  at = Place.of(book, chapter)
  record = book.load_record(at.braille)

  // An offer that can't be removed is no reason to leave the braille.
  _ = discard(book, Place.of_offer(book, chapter), record.for_offer()) catch _ { false }
  found = book.look_at(at.braille)
  discard(book, at, record.confirmed(found).noticing(found, :missing))
}

// Returns whether the file was removed.
fn discard(book: Book, at: Place, record: Record) -> Bool {
  if examine(book, at.braille, record) is :someones | :missing { return false }

  // The note is only for a crash, so a full disk doesn't hold up the removal.
  book.folder.save(untold_note, at.braille, mode: 0o600) catch _ {}
  was_removed = (set_aside(book, at) and dispose(book, at, record)) catch e {
    // It may only have been the sync after the removal that failed.
    e.reason is not :missing
      and not book.folder.exists(at.aside)
      and not book.folder.exists(at.braille)
  }

  if was_removed { tell_removed(book, at) } else { clear_aside(book, at, record) }
  book.folder.rename(untold_note, last_note) catch _ {}
  was_removed
}

// An offer's removal needs no line.
fn tell_removed(book: Book, at: Place) {
  if at.braille == book.naming.braille_of(at.chapter) { report.say_cleared(at.chapter) }
}

// Gets rid of the file that's aside, unless it was corrected or its chapter came back meanwhile.
fn dispose(book: Book, at: Place, record: Record) -> Bool {
  verdict = examine(book, at.aside, record)
  if book.read_chapter(at.chapter) is not none { return false }
  match verdict {
    :disposable => book.folder.remove(at.aside)
    :perhaps_open(digest) =>
      retention.retain(book, at.aside, book.naming.braille_of(at.chapter), digest)
    :someones | :missing => return false
  }

  true
}

// Returns the place of the file that a note names, or none if there's no note that can be used.
fn noted_place(book: Book, note: Str) -> Place? {
  file = book.folder.read_text(note) catch e {
    if e.reason is :missing | :not_folder | :denied | :not_utf8 { return none }
    fail e
  }

  chapter = try book.naming.source_of(file)
  at = Place.of(book, chapter)
  if at.braille == file { at } else { Place.of_offer(book, chapter) }
}

// Gives a stray its own name again if it was set aside to be removed. Returns whether it did.
pub fn put_back(book: Book, stray: Str) -> Bool {
  at = noted_place(book, untold_note) else noted_place(book, last_note) else return false
  if at.aside != stray or book.folder.exists(at.braille) { return false }
  book.folder.rename_new(at.aside, at.braille)
  true
}

// Tells of a removal that a crash left untold, or puts the file back to be judged again.
pub fn resume_clearing(book: Book) {
  at = noted_place(book, untold_note) else return
  if book.folder.exists(at.aside) {
    _ = put_back(book, at.aside)
  } else if not book.folder.exists(at.braille) and book.read_chapter(at.chapter) is none {
    tell_removed(book, at)
  }

  book.folder.rename(untold_note, last_note)
}
