// Puts new braille in place without ever losing a person's work.
//
// A check followed by a rename would lose a correction that's saved between the two. So the new
// file and the old are exchanged in one step, and the old is examined afterward, under a hidden
// name where nobody else will write to it. If it isn't the program's own, it's put back.
import io
import ./book { Book, Listing, key_of }
import ./names
import ./records { Made, Origin, Record, digest_of }
import ./report

// The names that one chapter's braille passes through. They're all in one folder, so on one disk.
type Place {
  chapter: Text,
  braille: Text,
  // New braille as it's being written. It may be half a file, and can always be removed.
  draft: Text,
  // Whole new braille before the exchange, and whatever it displaced afterward.
  aside: Text,
}
  claim @draft != @aside
  claim names.is_hidden(@draft) and names.is_hidden(@aside)

fn Place.of(book: Book, chapter: Str) -> Place {
  braille = book.naming.braille_of(chapter)
  stem = "fresh-braille-{key_of(braille)}"
  Place {
    chapter,
    braille,
    draft: names.hidden_beside(chapter, "{stem}.draft"),
    aside: names.hidden_beside(chapter, "{stem}.aside"),
  }
}

pub type Placement =
  | placed
  | blocked    // A person's work has the braille file's name.
  | in_use     // Another program has the braille file open for writing.
  | overtaken  // The chapter or its braille changed meanwhile.

// Finishes or undoes whatever `place` left behind, even in a crash, and returns the settled record.
pub fn tidy(book: Book, chapter: Str) -> Record {
  // A displaced file is judged by this braille file's own record.
  claim before clear_aside(_, target, known) {
    last Book.load_record(_, name) returned loaded
      and name == book.naming.braille_of(chapter)
      and target.braille == name
      and known == loaded
  }

  // The record is only settled, by what that braille file was just seen to hold.
  claim before Book.save_record(_, name, saved) {
    name == book.naming.braille_of(chapter)
      and last Book.load_record returned loaded
      and last Book.look_at(_, seen) returned found
      and seen == name
      and saved == loaded.confirmed(found)
  }

  claim if succeeds {
    (last Book.save_record(_, _, saved) returned _ and result == saved)
      or (Book.save_record never called
        and last Book.load_record returned loaded
        and result == loaded)
  }

  claim never uses files except [files.read, Book.save_record, remove_draft, clear_aside]

  at = Place.of(book, chapter)
  record = book.load_record(at.braille)
  remove_draft(book, at)
  clear_aside(book, at, record)
  if record.pending is none { return record }

  confirmed = record.confirmed(book.look_at(at.braille))
  book.save_record(at.braille, confirmed)
  confirmed
}

// Makes `braille`, which was converted from `snapshot`, the chapter's braille file.
pub fn place(book: Book, chapter: Str, snapshot: [u8], origin: Origin, braille: [u8]) -> Placement {
  claim before swap_in(_, target, source, contents, _) {
    target.chapter == chapter
      and target.braille == book.naming.braille_of(chapter)
      and source == snapshot
      and contents == braille
  }

  // The new braille and its origin are on record before it can reach its name.
  claim before swap_in(_, target, _, _, known) {
    last Book.save_record(_, name, saved) returned _
      and name == target.braille
      and saved == known
      and known.pending == Made { origin, braille: digest_of(braille) }
  }

  // A record only ever gains this braille, from this origin.
  claim before Book.save_record(_, name, saved) {
    name == book.naming.braille_of(chapter)
      and last Book.load_record returned loaded
      and every made in [saved.placed, saved.pending] {
        made is none
          or made == Made { origin, braille: digest_of(braille) }
          or made == loaded.placed
          or made == loaded.pending
      }
  }

  // It's only called placed if it was just seen there.
  claim if succeeds and result is :placed {
    last Book.look_at(_, name) returned found
      and name == book.naming.braille_of(chapter)
      and found == :file(digest_of(braille))
  }

  claim never uses files except [files.read, Book.save_record, tidy, swap_in]

  at = Place.of(book, chapter)
  made = Made { origin, braille: digest_of(braille) }
  before = tidy(book, chapter)
  found = book.look_at(at.braille)

  // A file that's just what the converter makes holds no correction, whoever put it there.
  if found == :file(made.braille) {
    book.save_record(at.braille, Record { placed: made })
    return :placed
  }

  if not before.may_replace(found) { return :blocked }
  if book.folder.is_open_for_writing(at.braille) == true { return :in_use }

  record = Record { ..before, pending: made }
  book.save_record(at.braille, record)
  swap_in(book, at, snapshot, braille, record) catch e {
    // If this fails too, the next look at the chapter tries again.
    _ = tidy(book, chapter) catch _ { fail e }
    if e.reason is :busy { return :in_use }
    if e.reason is not :missing | :exists { fail e }
  }

  if tidy(book, chapter).placed == made and book.look_at(at.braille) == :file(made.braille) {
    :placed
  } else {
    :overtaken
  }
}

// Leaves what it displaces, or else the unused new braille, for `tidy`.
fn swap_in(book: Book, at: Place, snapshot: [u8], braille: [u8], record: Record) {
  // Nothing moves into place unless the chapter was just seen to match the snapshot.
  claim before io.Folder.swap(_, _, _, _) {
    last Book.still_matches(_, name, contents) returned true
      and name == at.chapter
      and contents == snapshot
  }

  claim before io.Folder.rename_new(_, _, to, _, _) {
    to == at.aside
      or (last Book.still_matches(_, name, contents) returned true
        and name == at.chapter
        and contents == snapshot)
  }

  // The draft only leaves its name once all of the braille is in it, and on the disk.
  claim before io.Folder.rename_new(_, _, _, _, _) {
    last io.Folder.stage(data: written, at: name, durable: is_synced) returned _
      and written == braille
      and name == at.draft
      and is_synced
  }

  // What's exchanged for the braille file is that draft.
  claim before io.Folder.swap(_, from, to, _) {
    last io.Folder.rename_new(_, drafted, moved, _, _) returned _
      and drafted == at.draft
      and moved == from
      and from == at.aside
      and to == at.braille
  }

  // On NFS `rename_new` links and then removes, which loses a save of `from` between the two. So it
  // only moves hidden files, and the braille file leaves by a plain rename, to a name just vacated.
  claim before io.Folder.rename_new(_, from, _, _, _) { from == at.draft or from == at.aside }
  claim before io.Folder.rename(_, _, to, _, _) {
    to == at.aside and last io.Folder.rename_new(_, vacated, _, _, _) returned _ and vacated == to
  }

  // What was displaced stays aside for `tidy` to judge, and never becomes a draft to be removed.
  claim before io.Folder.rename_new(_, from, _, _, _) {
    from == at.draft or (io.Folder.rename never called and io.Folder.swap never returned true)
  }

  // Nothing else here can destroy a file.
  claim never uses files except [
    files.read,
    io.Folder.stage,
    io.Folder.rename_new,
    io.Folder.rename,
    io.Folder.swap,
  ]

  folder = book.folder
  folder.stage(at.braille, braille, at: at.draft)

  // The draft has the old file's permissions. Unless it can be read, it would pass for a
  // correction.
  _ = folder.open(at.draft)
  folder.rename_new(at.draft, at.aside)

  // The slow writes are done, so these checks come as late as they can.
  found = book.look_at(at.braille)
  if not record.may_replace(found) or not book.still_matches(at.chapter, snapshot) { return }
  if found is :missing { return folder.rename_new(at.aside, at.braille) }
  if folder.swap(at.aside, at.braille) { return }

  // This disk can't exchange two files, so the name is empty while the old one is examined.
  folder.rename_new(at.aside, at.draft)
  folder.rename(at.braille, at.aside)
  if is_disposable(book, at.aside, record) { folder.rename_new(at.draft, at.braille) }
}

// Whether the file is the program's own, and nobody is about to make it theirs.
fn is_disposable(book: Book, name: Str, record: Record) -> Bool {
  claim if succeeds and result {
    last Book.look_at(_, seen) returned found and seen == name and record.may_replace(found)
  }

  // The other way around, a writer could finish and close it between the two looks.
  claim before Book.look_at(_, _) {
    last io.Folder.is_open_for_writing(_, asked) returned is_open
      and asked == name
      and is_open != true
  }

  if book.folder.is_open_for_writing(name) == true { return false }
  found = book.look_at(name) catch io.Error { reason: :denied, .. } { return false }
  record.may_replace(found)
}

fn remove_draft(book: Book, at: Place) {
  claim before io.Folder.remove(_, removed, _) { removed == at.draft }

  if book.folder.exists(at.draft) { book.folder.remove(at.draft) }
}

fn clear_aside(book: Book, at: Place, record: Record) {
  // A displaced file is only destroyed just after it was found to be the program's own.
  claim before io.Folder.remove(_, removed, _) {
    removed == at.aside
      and last is_disposable(_, name, known) returned true
      and name == removed
      and known == record
  }

  // Nor can anyone still write to it, and only Linux's own word for that will do.
  claim before io.Folder.remove(_, removed, _) {
    last io.Folder.is_open_for_writing(_, asked) returned is_open
      and asked == removed
      and is_open == false
  }

  claim never uses files except [files.read, io.Folder.remove, io.Folder.rename_new, io.Folder.swap]

  folder = book.folder
  while folder.exists(at.aside) {
    is_vacant = not folder.exists(at.braille)
    if is_disposable(book, at.aside, record) {
      is_last_good = is_vacant and record.is_placed(book.look_at(at.aside))
      if not is_last_good { return folder.remove(at.aside) }
    }

    if is_vacant { return folder.rename_new(at.aside, at.braille) }

    // After this exchange the loop examines what came out, which may have been corrected too.
    if not (is_disposable(book, at.braille, record) and folder.swap(at.aside, at.braille)) {
      return keep_beside(book, at)
    }
  }
}

// Gives a correction a visible name of its own, when it can't have its old one back.
fn keep_beside(book: Book, at: Place) {
  name = keep_as(book, at.aside, "{at.chapter}.corrected") catch io.Error { reason: :invalid, .. } {
    return recover(book, at.aside)  // The chapter's name leaves no room for more.
  }

  report.say("A hand correction of {at.braille} is kept as {name}.")
}

// Returns the displaced files that `tidy` won't find, as when their chapter was deleted or renamed.
pub fn strays(book: Book, listing: Listing) -> List<Text> {
  listing.asides.filter(
    aside => not listing.chapters.any(chapter => Place.of(book, chapter).aside == aside)
  )
}

// Gives a displaced file a visible name that isn't its chapter's. Whoever wrote it, it's kept.
pub fn recover(book: Book, aside: Str) {
  require names.is_hidden(aside)

  // It replaces nothing, and neither name is a chapter's.
  claim before io.Folder.rename_new(_, from, to) {
    from == aside and not book.naming.is_chapter(from) and not book.naming.is_chapter(to)
  }

  claim never uses files except [files.read, io.Folder.rename_new]

  name = keep_as(book, aside, names.beside(aside, "recovered"))
  report.say("Braille that may hold hand corrections was found, and is kept as {name}.")
}

// Moves a displaced file to the first free name that has a number after `stem`, and returns that.
fn keep_as(book: Book, aside: Str, stem: Str) -> Text {
  var number = 1
  loop {
    name = book.naming.braille_of("{stem}-{number}")
    if not book.folder.exists(name) {
      book.folder.rename_new(aside, name)
      return name
    }

    number += 1
  }
}
