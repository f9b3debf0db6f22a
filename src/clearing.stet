// A gone chapter's braille would still be embossed, so it's removed, and so is its offer. Each is
// set aside and examined first, like any braille that's displaced.
part of placing

// This file names the one that's being removed, until that has been told. After a crash, nothing
// else would say which chapter it was for.
const untold_note = "{records_folder}/removing"

// It then takes this name, since a power cut can bring back a file whose removal failed to sync.
const last_note = "{records_folder}/last-removal"

// Removes what the program made for a gone chapter, and leaves a person's work where it is. Returns
// whether the braille was removed, in which case that has been said.
pub fn clear_away(book: Book, chapter: Str) -> Bool {
  // No name that's written, moved or removed is a chapter's.
  claim before io.Folder.make_folders(_, name) { not book.naming.is_chapter(name) }
  claim before io.Folder.save(_, name) { not book.naming.is_chapter(name) }
  claim before io.Folder.remove(_, name) { not book.naming.is_chapter(name) }
  claim before file_details.set_metadata(_, name) { not book.naming.is_chapter(name) }
  claim before io.Folder.rename(_, from, to) { spares_chapters(book, from, to) }
  claim before io.Folder.rename_new(_, from, to) { spares_chapters(book, from, to) }
  claim before io.Folder.swap(_, from, to) { spares_chapters(book, from, to) }
  claim never uses files except [files.read, take_note_while_gone, discard]

  // Only this chapter's braille and offer are touched, and they're judged by its own record.
  claim before discard(_, target, known) {
    last Book.load_record(_, name) returned loaded
      and name == book.naming.braille_of(chapter)
      and ((is_offer_of(book, chapter, target) and known == loaded.written_offer())
        or (is_braille_of(book, chapter, target)
          and last Book.look_at(_, seen) returned found
          and seen == name
          and known
            == loaded.confirmed(found).with_offer_followed(found, :missing).written_braille()))
  }

  // The chapter is named once if its braille was removed, and otherwise not at all.
  claim before report.say_cleared(named) { named == chapter }
  claim report.say_cleared.calls.size == if succeeds and result { 1 } else { 0 }
  claim every discard(_, target, _) returned was_removed {
    if target.name == book.naming.braille_of(chapter) { succeeds and result == was_removed }
  }

  if book.read_chapter(chapter) is not none { return false }
  at = Place.of(book, chapter, :braille)
  take_note_while_gone(book, chapter) catch _ {}  // A full disk doesn't hold up the removal.
  own_offer = book.load_record(at.name).written_offer()

  // An offer that can't be removed is no reason to leave the braille.
  _ = discard(book, Place.of(book, chapter, :offer), own_offer) catch _ { false }
  record = book.load_record(at.name)
  found = book.look_at(at.name)
  discard(book, at, record.for_judging(found).written_braille())
}

// Whether this is an offer with corrections in it, and their corrected braille isn't there.
fn is_only_copy(book: Book, at: Place) -> Bool {
  claim if succeeds and not result and at.output is :offer {
    last Book.load_record(_, name) returned record
      and name == book.naming.braille_of(at.chapter)
      and ((every known in [record.offer, record.next_offer] {
        known?.written == known?.made.braille
      })
        or (last Book.look_at(_, seen) returned :file(digest)
          and seen == name
          and record.placed?.braille != digest
          and record.pending?.braille != digest
          and not record.remembers(digest)))
  }

  if at.output is :braille { return false }
  name = book.naming.braille_of(at.chapter)
  record = book.load_record(name)
  if not record.offers_corrections() { return false }
  braille = book.look_at(name)
  braille is not :file(_) or not record.is_hand_work(braille)
}

// Whether clearing away would leave a gone chapter's braille or offer, as a person's work.
pub fn is_kept(book: Book, chapter: Str, output: Output) -> Bool {
  claim never uses files except [files.read]

  at = Place.of(book, chapter, output)
  record = book.load_record(book.naming.braille_of(chapter))
  own = match output {
    :braille => record.for_judging(book.look_at(at.name)).written_braille()
    :offer => record.written_offer()
  }

  examine(book, at.name, own) is :someones or is_only_copy(book, at)
}

// Returns whether the file was removed.
fn discard(book: Book, at: Place, own: Written) -> Bool {
  claim before dispose(_, target, known) { target == at and known == own }
  claim before clear_aside(_, target, known, restored) {
    target == at and known == own and restored == own.current
  }

  claim before io.Folder.save(_, name) { name == untold_note }
  claim before io.Folder.rename(_, from, to) {
    (from == at.name and to == at.aside) or (from == untold_note and to == last_note)
  }

  claim if dispose returned true { succeeds and result }
  claim never uses files except [files.read, io.Folder.save, io.Folder.rename, dispose, clear_aside]

  if examine(book, at.name, own) is :someones | :missing or is_only_copy(book, at) { return false }

  // The note is only for a crash, so a full disk doesn't hold up the removal.
  book.folder.save(untold_note, at.name, mode: 0o600) catch _ {}
  was_removed = (set_aside(book, at) and dispose(book, at, own)) catch e {
    // It may only have been the sync after the removal that failed.
    e.reason is not :missing
      and not book.folder.exists(at.aside)
      and not book.folder.exists(at.name)
  }

  if was_removed { tell_removed(at) } else { clear_aside(book, at, own, last_good: own.current) }
  book.folder.rename(untold_note, last_note) catch _ {}
  was_removed
}

// An offer's removal needs no line.
fn tell_removed(at: Place) {
  if at.output is :braille { report.say_cleared(at.chapter) }
}

spec fn was_found_gone(chapter: Str) -> Bool {
  last Book.read_chapter(_, name) returned none and name == chapter
}

spec fn was_found_spare(at: Place) -> Bool {
  last is_only_copy(_, target) returned false and target == at
}

// Gets rid of the file that's aside, unless meanwhile it was corrected, became the only copy of
// their corrections, or its chapter came back.
fn dispose(book: Book, at: Place, own: Written) -> Bool {
  // It's only destroyed just after it was found to be the program's own, and not open.
  claim before io.Folder.remove(_, removed, _) {
    removed == at.aside
      and last examine(_, name, known) returned :disposable
      and name == removed
      and known == own
      and last io.Folder.is_open_for_writing(_, asked) returned is_open
      and asked == removed
      and is_open == false
  }

  claim before retention.retain(_, displaced, _, digest) {
    last examine(_, name, known) returned verdict
      and name == displaced
      and known == own
      and verdict == :perhaps_open(digest)
  }

  // A chapter that's there loses nothing, and one that's gone doesn't lose its corrections.
  claim before io.Folder.remove(_, _, _) { was_found_gone(at.chapter) and was_found_spare(at) }
  claim before retention.retain(_, _, _, _) { was_found_gone(at.chapter) and was_found_spare(at) }

  claim if succeeds {
    result == (io.Folder.remove returned _ or retention.retain returned _)
  }

  claim never uses files except [files.read, io.Folder.remove, retention.retain]

  if is_only_copy(book, at) { return false }
  verdict = examine(book, at.aside, own)
  if book.read_chapter(at.chapter) is not none { return false }
  if verdict is :someones | :missing { return false }
  remove_or_retain(book, at, verdict)
  true
}

// Returns the place of the file that a note names, or none if there's no note that can be used.
fn noted_place(book: Book, note: Str) -> Place? {
  file = book.folder.read_text(note) catch e {
    if e.reason is :missing | :not_folder | :denied | :not_utf8 { return none }
    fail e
  }

  chapter = try book.naming.source_of(file)
  at = Place.of(book, chapter, :braille)
  if at.name == file { at } else { Place.of(book, chapter, :offer) }
}

// Gives a stray its own name again if it was set aside to be removed. Returns whether it did.
pub fn put_back(book: Book, stray: Str) -> Bool {
  claim before io.Folder.rename_new(_, from, to) { spares_chapters(book, from, to) }
  claim never uses files except [files.read, io.Folder.rename_new]

  at = noted_place(book, untold_note) else noted_place(book, last_note) else return false
  if at.aside != stray or book.folder.exists(at.name) { return false }
  book.folder.rename_new(at.aside, at.name)
  true
}

// Tells of a removal that a crash left untold, or puts the file back to be judged again.
pub fn resume_clearing(book: Book) {
  claim before io.Folder.rename(_, from, to) { to == last_note and spares_chapters(book, from, to) }
  claim never uses files except [files.read, io.Folder.rename, put_back]

  at = noted_place(book, untold_note) else return
  if book.folder.exists(at.aside) {
    _ = put_back(book, at.aside)
  } else if not book.folder.exists(at.name) and book.read_chapter(at.chapter) is none {
    tell_removed(at)
  }

  book.folder.rename(untold_note, last_note)
}
