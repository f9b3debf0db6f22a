// A gone chapter's braille would still be embossed, so it's removed, and so is its offer. Each is
// set aside and examined first, like any braille that's displaced.
part of placing

// Removes what the program made for a gone chapter, and leaves a person's work where it is. Returns
// whether the braille was removed, in which case that has been said.
pub fn clear_away(book: Book, chapter: Str) -> Bool {
  if book.read_chapter(chapter) is not none { return false }
  at = Place.of(book, chapter)
  record = book.load_record(at.braille)

  // An offer that can't be removed is no reason to leave the braille.
  _ = discard(book, Place.of_offer(book, chapter), record.for_offer()) catch _ { false }
  found = book.look_at(at.braille)
  discard(book, at, record.confirmed(found).noticing(found, :missing))
}

// Returns whether the file was removed.
fn discard(book: Book, at: Place, record: Record) -> Bool {
  if examine(book, at.braille, record) is :someones | :missing { return false }
  was_removed = (set_aside(book, at) and dispose(book, at, record)) catch e {
    // If this fails too, the next look at the chapter tries again.
    clear_aside(book, at, record) catch _ { fail e }
    if e.reason is :missing or book.folder.exists(at.braille) { fail e }
    true  // There was nothing to put back, so the failure came after the removal.
  }

  if not was_removed {
    clear_aside(book, at, record)
  } else if at.braille == book.naming.braille_of(at.chapter) {
    report.say_cleared(at.chapter)
  }

  was_removed
}

// Gets rid of the file that's aside, unless it was corrected or its chapter came back meanwhile.
fn dispose(book: Book, at: Place, record: Record) -> Bool {
  verdict = examine(book, at.aside, record)
  if book.read_chapter(at.chapter) is not none { return false }
  match verdict {
    :disposable => book.folder.remove(at.aside)
    :perhaps_open(digest) =>
      retention.retain(book, at.aside, book.naming.braille_of(at.chapter), digest)
    :someones | :missing => return false
  }

  true
}
