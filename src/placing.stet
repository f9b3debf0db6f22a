// Puts new braille in place without ever losing a person's work.
//
// A check followed by a rename would lose a correction that's saved between the two. So the new
// file and the old are exchanged in one step, and the old is examined afterward, under a hidden
// name where nobody else will write to it. If it isn't the program's own, it's put back.
// If it is, but Linux can't say whether someone still has it open, it goes to retention.stet.
part accepting, clearing, offering

import file_details
import io
import ./book { Book, Listing, key_of, records_folder, spares_chapters }
import ./carrying
import ./copies
import ./names { Output }
import ./privacy
import ./records {
  Access, CorrectionCount, Digest, Found, Made, Offer, Origin, Record, Written, digest_of,
}
import ./report
import ./retention

// The names that one chapter's braille, or its offer, passes through. They're all in one folder, so
// on one disk.
type Place {
  chapter: Text,
  output: Output,
  name: Text,
  // The new file as it's being written. It may be half a file, and can always be removed.
  draft: Text,
  // The whole new file before the exchange, and whatever it displaced afterward.
  aside: Text,
}
  claim @draft != @aside
  claim names.is_hidden(@draft) and names.is_hidden(@aside)

fn Place.of(book: Book, chapter: Str, output: Output) -> Place {
  name = book.naming.name_of(chapter, output)
  stem = "fresh-braille-{key_of(name)}"
  Place {
    chapter,
    output,
    name,
    draft: names.hidden_beside(chapter, "{stem}.draft"),
    aside: names.hidden_beside(chapter, "{stem}.aside"),
  }
}

spec fn is_braille_of(book: Book, chapter: Str, at: Place) -> Bool {
  at.chapter == chapter and at.output is :braille and at.name == book.naming.braille_of(chapter)
}

spec fn is_offer_of(book: Book, chapter: Str, at: Place) -> Bool {
  at.chapter == chapter and at.output is :offer and at.name == book.naming.offer_of(chapter)
}

pub type Placement =
  | placed
  | blocked    // A person's work has the braille file's name.
  | restored   // Earlier braille has its name, and may have been put there on purpose.
  | in_use     // Another program has the braille file open for writing.
  | overtaken  // The chapter or its braille changed meanwhile.

// Finishes or undoes whatever `place` left behind, even in a crash, and returns the settled record.
pub fn tidy(book: Book, chapter: Str) -> Record {
  // A displaced file is judged by this braille file's own record.
  claim before clear_aside(_, target, known, restored) {
    last Book.load_record(_, name) returned loaded
      and name == book.naming.braille_of(chapter)
      and is_braille_of(book, chapter, target)
      and known == loaded.written_braille()
      and restored == loaded.placed?.braille
  }

  // The record is only settled, by what that braille file was just seen to hold.
  claim before Book.save_record(_, name, saved) {
    name == book.naming.braille_of(chapter)
      and last Book.load_record returned loaded
      and last Book.look_at(_, seen) returned found
      and seen == name
      and saved == loaded.confirmed(found)
  }

  claim if succeeds {
    (last Book.save_record(_, _, saved) returned _ and result == saved)
      or (Book.save_record never called
        and last Book.load_record returned loaded
        and result == loaded)
  }

  claim never uses files except [files.read, Book.save_record, remove_draft, clear_aside]

  at = Place.of(book, chapter, :braille)
  record = book.load_record(at.name)
  remove_draft(book, at)
  clear_aside(book, at, record.written_braille(), last_good: record.placed?.braille)
  if record.pending is none { return record }

  confirmed = record.confirmed(book.look_at(at.name))
  book.save_record(at.name, confirmed)
  confirmed
}

// Makes `braille`, which was converted from `snapshot`, the chapter's braille file.
pub fn place(book: Book, chapter: Str, snapshot: [u8], origin: Origin, braille: [u8]) -> Placement {
  claim before swap_in(_, target, source, contents, _) {
    is_braille_of(book, chapter, target) and source == snapshot and contents == braille
  }

  // The new braille and its origin are on record before it can reach its name.
  claim before swap_in(_, target, _, _, known) {
    last Book.save_record(_, name, saved) returned _
      and name == target.name
      and known == saved.written_braille()
      and saved.pending == Made { origin, braille: digest_of(braille) }
  }

  // A record only ever gains this braille, from this origin.
  claim before Book.save_record(_, name, saved) {
    name == book.naming.braille_of(chapter)
      and last Book.load_record returned loaded
      and every made in [saved.placed, saved.pending] {
        made is none
          or made == Made { origin, braille: digest_of(braille) }
          or made == loaded.placed
          or made == loaded.pending
      }
      and every digest in saved.earlier + saved.unconfirmed {
        loaded.earlier.has(digest)
          or loaded.unconfirmed.has(digest)
          or loaded.placed?.braille == digest
          or loaded.pending?.braille == digest
      }
  }

  // It's only called placed if it was just seen there.
  claim if succeeds and result is :placed {
    last Book.look_at(_, name) returned found
      and name == book.naming.braille_of(chapter)
      and found == :file(digest_of(braille))
  }

  claim never uses files except [
    files.read,
    Book.save_record,
    copies.keep,
    safeguard,
    tidy,
    swap_in,
  ]

  at = Place.of(book, chapter, :braille)
  made = Made { origin, braille: digest_of(braille) }
  before = tidy(book, chapter)
  found = book.look_at(at.name)

  // A file that's just what the converter makes holds no correction, whoever put it there.
  if found == :file(made.braille) {
    copies.keep(book, at.name, braille)
    adopt(book, chapter, before, made)
    return :placed
  }

  // The name is for the offer, which has their corrections.
  if found is :missing and book.look_at_offer(chapter) is :file(_) { return :overtaken }
  if before.is_earlier(found) { return :restored }
  if not before.may_replace(found) { return :blocked }
  if book.folder.is_open_for_writing(at.name) == true { return :in_use }

  record = Record { ..before, pending: made }
  copies.keep(book, at.name, braille)
  book.save_record(at.name, record)
  swap_in(book, at, snapshot, braille, record.written_braille()) catch e {
    if after_failed_swap(e, () => { _ = tidy(book, chapter) }) is :in_use { return :in_use }
  }

  if tidy(book, chapter).placed == made and book.look_at(at.name) == :file(made.braille) {
    :placed
  } else {
    :overtaken
  }
}

// Puts `contents`, which were made from `snapshot`, under the place's name. It leaves what it
// displaces, or else the unused new file, for `clear_aside`.
fn swap_in(book: Book, at: Place, snapshot: [u8], contents: [u8], own: Written) {
  // Nothing moves into place unless the chapter was just seen to match the snapshot.
  claim before io.Folder.swap(_, _, _, _) {
    last Book.still_matches(_, name, source) returned true
      and name == at.chapter
      and source == snapshot
  }

  claim before io.Folder.rename_new(_, _, to, _, _) {
    to == at.aside
      or (last Book.still_matches(_, name, source) returned true
        and name == at.chapter
        and source == snapshot)
  }

  // The draft only leaves its name once all of the braille is in it, and on the disk.
  claim before io.Folder.rename_new(_, _, _, _, _) {
    last io.Folder.stage(data: written, at: name, durable: is_synced) returned _
      and written == contents
      and name == at.draft
      and is_synced
  }

  // With nothing to replace, the draft is as private as its chapter from the start.
  claim before io.Folder.stage(mode: given) {
    last privacy.first_mode(_, name) returned some(allowed)
      and name == at.chapter
      and given == if at.output is :braille { allowed } else { 0o600 }
  }

  // What's exchanged for the old file is that draft.
  claim before io.Folder.swap(_, from, to, _) {
    last io.Folder.rename_new(_, drafted, moved, _, _) returned _
      and drafted == at.draft
      and moved == from
      and from == at.aside
      and to == at.name
  }

  // On NFS `rename_new` links and then removes, which loses a save of `from` between the two. So it
  // only moves hidden files, and the old file leaves by a plain rename, to a name just vacated.
  claim before io.Folder.rename_new(_, from, _, _, _) { from == at.draft or from == at.aside }
  claim before io.Folder.rename(_, from, to, _, _) {
    from == at.name
      and to == at.aside
      and last io.Folder.rename_new(_, vacated, _, _, _) returned _
      and vacated == to
  }

  // What was displaced stays aside to be judged, and never becomes a draft to be removed.
  claim before io.Folder.rename_new(_, from, _, _, _) {
    from == at.draft or (io.Folder.rename never called and io.Folder.swap never returned true)
  }

  // Nothing else here can destroy a file.
  claim never uses files except [
    files.read,
    io.Folder.stage,
    io.Folder.rename_new,
    io.Folder.rename,
    io.Folder.swap,
  ]

  folder = book.folder
  mode = privacy.first_mode(book, at.chapter) else return
  is_first = not folder.exists(at.name)

  // The mode mustn't come from another file that has taken the chapter's name.
  if is_first and not book.still_matches(at.chapter, snapshot) { return }

  // An offer takes its permissions from the chapter's braille too, and is private if that has gone.
  model = book.naming.braille_of(at.chapter)
  folder.stage(
    model,
    contents,
    at: at.draft,
    mode: if at.output is :braille { mode } else { 0o600 },
  )

  // The draft has the old braille's permissions, if there is any. Unless it can be read, it would
  // pass for a correction.
  _ = folder.open(at.draft)
  folder.rename_new(at.draft, at.aside)

  // The slow writes are done, so these checks come as late as they can.
  found = book.look_at(at.name)
  if is_first != (found is :missing) { return }  // The draft may have the wrong permissions.
  if not own.may_replace(found) or not book.still_matches(at.chapter, snapshot) { return }
  if found is :missing { return folder.rename_new(at.aside, at.name) }
  if folder.swap(at.aside, at.name) { return }

  // This disk can't exchange two files, so the name is empty while the old one is examined.
  folder.rename_new(at.aside, at.draft)
  folder.rename(at.name, at.aside)
  if examine(book, at.aside, own) is not :someones { folder.rename_new(at.draft, at.name) }
}

type Setback =
  | in_use
  | raced  // A file came or went meanwhile, so only a fresh look can say how things stand.

// Tidies up after `swap_in` has failed. Any trouble that isn't a setback is passed on.
fn after_failed_swap(trouble: io.Error, tidy_up: fn() fails io.Error) -> Setback {
  tidy_up() catch _ { fail trouble }  // The next look at the chapter tries again.
  match trouble.reason {
    :busy => :in_use
    :missing | :exists => :raced
    else => fail trouble
  }
}

// Hides the braille or the offer where nobody will save over it, and returns false if it has gone.
// After a crash, `clear_aside` or `put_back` finds it there.
fn set_aside(book: Book, at: Place) -> Bool {
  claim before io.Folder.rename(_, from, to, _, _) {
    from == at.name
      and to == at.aside
      and last io.Folder.exists(_, name) returned false
      and name == to
  }

  claim never uses files except [files.read, io.Folder.rename]

  if book.folder.exists(at.aside) { fail book.folder.error(at.aside, :exists) }

  // On NFS, `rename_new` would lose a file that's saved as it moves.
  book.folder.rename(at.name, at.aside) catch io.Error { reason: :missing, .. } { return false }
  true
}

type Verdict =
  | someones              // It may hold a person's work, or they have it open for writing.
  | disposable            // It's the program's own, and nobody is about to make it theirs.
  | perhaps_open(Digest)  // It's the program's own so far, but Linux can't say if it's open.
  | missing

fn examine(book: Book, name: Str, own: Written) -> Verdict {
  claim if succeeds and result is not :someones {
    last Book.look_at(_, seen) returned found and seen == name and own.may_replace(found)
  }

  claim if succeeds and result is :perhaps_open(digest) {
    last Book.look_at returned found and found == :file(digest)
  }

  // The other way around, a writer could finish and close it between the two looks.
  claim before Book.look_at(_, _) {
    last io.Folder.is_open_for_writing(_, asked) returned is_open
      and asked == name
      and is_open != true
  }

  is_open = book.folder.is_open_for_writing(name)
  if is_open == true { return :someones }
  found = book.look_at(name) catch io.Error { reason: :denied, .. } { return :someones }
  if not own.may_replace(found) { return :someones }
  :file(digest) = found else return :missing
  if is_open is none { :perhaps_open(digest) } else { :disposable }
}

// Removes or retains the file that's aside, if `examine` has just found it to be the program's own.
fn remove_or_retain(book: Book, at: Place, verdict: Verdict) {
  match verdict {
    :disposable => book.folder.remove(at.aside)
    :perhaps_open(digest) =>
      retention.retain(book, at.aside, book.naming.braille_of(at.chapter), digest)
    :someones | :missing => {}
  }
}

fn remove_draft(book: Book, at: Place) {
  claim before io.Folder.remove(_, removed, _) { removed == at.draft }

  if book.folder.exists(at.draft) { book.folder.remove(at.draft) }
}

// Gets rid of what's aside if it's the program's own, and otherwise puts it back or shows it. It
// also puts back `last_good`, if the name would be left empty.
fn clear_aside(book: Book, at: Place, own: Written, last_good: Digest?) {
  // A displaced file is only destroyed just after it was found to be the program's own.
  claim before io.Folder.remove(_, removed, _) {
    removed == at.aside
      and last examine(_, name, known) returned :disposable
      and name == removed
      and known == own
  }

  // Nor can anyone still write to it, and only Linux's own word for that will do.
  claim before io.Folder.remove(_, removed, _) {
    last io.Folder.is_open_for_writing(_, asked) returned is_open
      and asked == removed
      and is_open == false
  }

  // If Linux can't say, it's retained as what it was then seen to hold, so any later write shows.
  claim before retention.retain(_, displaced, _, digest) {
    last examine(_, name, known) returned verdict
      and name == displaced
      and known == own
      and verdict == :perhaps_open(digest)
  }

  claim never uses files except [files.read, io.Folder.remove, io.Folder.rename_new, io.Folder.swap]

  folder = book.folder
  while folder.exists(at.aside) {
    is_vacant = not folder.exists(at.name)
    verdict = examine(book, at.aside, own)
    is_last_good =
      is_vacant and verdict is not :someones and book.look_at(at.aside).holds(last_good)
    if verdict is not :someones and not is_last_good { return remove_or_retain(book, at, verdict) }
    if is_vacant { return folder.rename_new(at.aside, at.name) }

    // After this exchange the loop examines what came out, which may have been corrected too.
    if examine(book, at.name, own) is :someones or not folder.swap(at.aside, at.name) {
      return show(book, at.aside, at.chapter)
    }
  }
}

// Returns the displaced files that `tidy` won't find, as when their chapter was deleted or renamed.
pub fn strays(book: Book, listing: Listing) -> List<Text> {
  listing.asides.filter(
    aside => not listing.chapters.any(
      chapter => Output.all.any(output => Place.of(book, chapter, output).aside == aside)
    )
  )
}

// Gives a displaced file a visible name of its own, which is after its chapter if that's known.
// Whoever wrote it, it's kept.
pub fn show(book: Book, displaced: Str, chapter: Text?) {
  require names.is_hidden(displaced)

  // It replaces nothing, and neither name is a chapter's.
  claim before io.Folder.rename_new(_, from, to) {
    from == displaced and not book.naming.is_chapter(from) and not book.naming.is_chapter(to)
  }

  claim if succeeds { io.Folder.rename_new returned _ and report.say called }
  claim never uses files except [files.read, io.Folder.rename_new]

  known = chapter else return recover(book, displaced)
  name = keep_as(book, displaced, "{known}.corrected") catch io.Error { reason: :invalid, .. } {
    return recover(book, displaced)  // The chapter's name leaves no room for more.
  }

  report.say_kept_as(book.naming.braille_of(known), name)
}

fn recover(book: Book, displaced: Str) {
  name = keep_as(book, displaced, names.beside(displaced, "recovered"))
  report.say_recovered(name)
}

// Moves a displaced file to the first free name that has a number after `stem`, and returns that.
fn keep_as(book: Book, displaced: Str, stem: Str) -> Text {
  var number = 1
  loop {
    name = book.naming.braille_of("{stem}-{number}")
    if not book.folder.exists(name) {
      book.folder.rename_new(displaced, name)
      return name
    }

    number += 1
  }
}
