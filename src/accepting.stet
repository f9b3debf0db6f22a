// A person accepts an offer by renaming or copying it over their braille, or by taking their
// braille away, and the program only learns of that when it next looks. The offer must then be no
// more public than their braille was, and any loss must be noted (losses.stet).
//
// Three looks can find that, and each begins with `safeguard`. They differ in what else they
// record:
// - `take_note`, in a turn, records the acceptance.
// - `take_note_while_gone` leaves it for the chapter's return, which announces it.
// - `adopt` has found just what the converter makes, and records that as the program's own.
//
// If their braille was taken away, the turn goes on to `move_in`. Last of all comes `tell_loss`.
part of placing

// Makes a newly accepted offer private, since renaming it brought its own permissions along.
// Returns the record with any loss noted, for the caller to save.
fn safeguard(book: Book, name: Str, before: Record, braille: Found, offer: Found) -> Record {
  claim if succeeds { result == before.with_loss_noted(braille, offer) }
  claim never uses files except [files.read, privacy.restrict]

  if before.is_newly_accepted(braille) { _ = privacy.restrict(book, name, before.access) }
  before.with_loss_noted(braille, offer)
}

// What a chapter's braille and offer were seen to hold, and its record in the light of that.
pub data Seen { record: Record, braille: Found, offer: Found }

pub fn take_note(book: Book, chapter: Str, before: Record) -> Seen {
  claim if succeeds {
    last Book.look_at(_, name) returned found
      and name == book.naming.braille_of(chapter)
      and result.braille == found
      and result.record
        == before.with_loss_noted(found, result.offer).with_offer_followed(found, result.offer)
  }

  claim never uses files except [files.read, Book.save_record, safeguard]

  name = book.naming.braille_of(chapter)
  offer = book.look_at_offer(chapter)
  braille = book.look_at(name)
  record = safeguard(book, name, before, braille, offer).with_offer_followed(braille, offer)
  if record != before { book.save_record(name, record) }
  Seen { record, braille, offer }
}

// They may still correct their braille, or accept the offer, when its chapter has gone.
fn take_note_while_gone(book: Book, chapter: Str) {
  claim never uses files except [files.read, Book.save_record, safeguard]

  name = book.naming.braille_of(chapter)
  before = book.load_record(name)
  offer = book.look_at_offer(chapter)
  if before.offer is none and offer is :missing { return }
  braille = book.look_at(name)

  // It isn't accepting when the program has cleared away its own braille.
  if braille is :missing and before.offer is some(known) and before.is_placed(:file(known.mine)) {
    return
  }

  noted = safeguard(book, name, before, braille, offer)
  record = if before.is_newly_accepted(braille) {
    noted
  } else {
    noted.with_offer_followed(braille, offer)
  }

  if record != before { book.save_record(name, record) }
}

// Records the braille as the program's own, since it was just found to hold `made`. It may be a
// plain offer that was accepted during the conversion.
fn adopt(book: Book, chapter: Str, before: Record, made: Made) {
  claim never uses files except [files.read, Book.save_record, safeguard]

  name = book.naming.braille_of(chapter)

  // This braille has no corrections for another offer to lack, so the offer's file isn't read.
  noted = safeguard(book, name, before, :file(made.braille), :missing)
  book.save_record(name, noted.with_placed(made))
}

// Gives the offer the name of the braille, which is missing, and returns the record after that.
// Here the program moves the file itself, so unlike `safeguard` it can make it private beforehand.
pub fn move_in(book: Book, chapter: Str, before: Record) -> Record {
  // It can't replace braille that has come back.
  claim never uses files except [
    files.read,
    Book.save_record,
    set_aside,
    privacy.restrict,
    io.Folder.rename_new,
    tidy_offer,
  ]

  // It only takes that name once it's as private as their braille was.
  claim before privacy.restrict(_, _, _) { io.Folder.rename_new never called }
  claim fails
    or set_aside returned false
    or tidy_offer called
    or (last privacy.restrict(_, name, limit) returned _
      and limit == before.access
      and last io.Folder.rename_new(_, from, to, _, _) returned _
      and from == name
      and to == book.naming.braille_of(chapter))

  at = Place.of(book, chapter, :offer)
  name = book.naming.braille_of(chapter)
  if not set_aside(book, at) { return before }

  // Nothing says what an offer with no record came from, so it's moved in as out of date.
  known = if before.offer is none { before.without_placed() } else { before }
  noted = {
    // After a crash, this tells the offer from other braille that has taken the name.
    offer = book.look_at(at.aside)
    record = known.with_loss_noted(:missing, offer).with_offer_followed(:missing, offer)
    book.save_record(name, record)
    _ = privacy.restrict(book, at.aside, before.access)
    book.folder.rename_new(at.aside, name)
    record
  } catch e {
    tidy_offer(book, chapter) catch _ { fail e }
    if e.reason is :exists { return book.load_record(name) }
    fail e
  }

  accepted = noted.with_offer_accepted()
  book.save_record(name, accepted)
  accepted
}

// Tells of corrections that an accepted offer lacked. `was_announced` means that they've just heard
// which ones the waiting offer lacks.
pub fn tell_loss(book: Book, chapter: Str, was_announced: Bool) {
  // It's said just when the record has it as untold, and only then saved as told.
  claim every Book.load_record(_, name) returned loaded {
    name == book.naming.braille_of(chapter)
      and (loaded.loss is :untold) == report.say_not_carried called
  }

  claim before report.say_not_carried(_) { Book.save_record never called }
  claim before io.Folder.make_folders(_, name) { not book.naming.is_chapter(name) }
  claim before io.Folder.save(_, name) { not book.naming.is_chapter(name) }
  claim never uses files except [files.read, Book.save_record]

  name = book.naming.braille_of(chapter)
  record = book.load_record(name)
  if record.loss is :untold {
    report.say_not_carried(name)
    book.save_record(name, record.with_loss_event(:loss_told))
  } else if was_announced {
    announced = record.with_loss_event(:offer_announced)
    if announced != record { book.save_record(name, announced) }
  }
}
