// When hand corrections hold back new braille, it's offered under another name, with those
// corrections. A person may change the offer too, so it's swapped in and examined as braille is.
part of placing

// Finishes or undoes whatever was left behind of an offer, even in a crash.
pub fn tidy_offer(book: Book, chapter: Str) {
  // A displaced offer is judged by what this chapter's record says was written.
  claim before clear_aside(_, target, known, restored) {
    last Book.load_record(_, name) returned loaded
      and name == book.naming.braille_of(chapter)
      and is_offer_of(book, chapter, target)
      and known == loaded.written_offer()
      and (restored == known.current or restored == known.next)
  }

  claim never uses files except [files.read, remove_draft, clear_aside]

  at = Place.of(book, chapter, :offer)
  if book.folder.exists(at.aside) {
    own = book.load_record(book.naming.braille_of(chapter)).written_offer()

    // The new offer may be accepted as soon as it arrives, and the old one isn't then put back.
    last_good = if has_arrived(book, at, own) { own.next } else { own.current }
    clear_aside(book, at, own, last_good)
  }

  remove_draft(book, at)
}

// Whether the old offer has been displaced by the next, which is then neither aside nor a draft.
fn has_arrived(book: Book, at: Place, own: Written) -> Bool {
  if own.next is none or book.folder.exists(at.draft) { return false }
  displaced = book.look_at(at.aside) catch io.Error { reason: :denied, .. } { return false }
  displaced.holds(own.current)
}

// Keeps a waiting offer as private as their braille, and returns whether that changed its mode.
pub fn restrict_offer(book: Book, chapter: Str) -> Bool {
  claim before io.Folder.make_folders(_, name) { not book.naming.is_chapter(name) }
  claim before io.Folder.save(_, name) { not book.naming.is_chapter(name) }
  claim before file_details.set_metadata(_, name) { name == book.naming.offer_of(chapter) }
  claim never uses files except [files.read, Book.save_record, privacy.restrict]

  (name, offer_name) = (book.naming.braille_of(chapter), book.naming.offer_of(chapter))
  if not book.folder.exists(offer_name) { return false }
  access = privacy.access_to(book, name) else return false
  note_access(book, name, access) catch _ {}  // A full disk mustn't leave the offer public.
  privacy.restrict(book, offer_name, access)
}

fn note_access(book: Book, name: Str, access: Access) {
  record = book.load_record(name)
  if record.access == access { return }
  braille = book.look_at(name) catch io.Error { reason: :denied, .. } { Found.not_a_file }

  // An offer that has just taken the name doesn't say what their braille allowed.
  if not record.is_newly_accepted(braille) { book.save_record(name, Record { ..record, access }) }
}

pub type Offering =
  | made(CorrectionCount?)
  | lacking(Digest)  // The offer was changed by hand, so it can't be remade for this braille.
  | needless         // Their braille needs no change, and now counts as accepted.
  | impossible       // The braille or the offer's name is no file that can be used.
  | in_use
  | overtaken

// Offers `conversion`, which was made from `snapshot`, with the corrections in the chapter's
// braille.
pub fn offer(
  book: Book,
  chapter: Str,
  snapshot: [u8],
  origin: Origin,
  conversion: [u8],
) -> Offering {
  // What's offered is this conversion with their braille's corrections, and is recorded as that.
  claim before write_offer(_, name, source, contents, record) {
    name == chapter
      and source == snapshot
      and last with_corrections(_, _, _, mine, plain) returned carried
      and plain == conversion
      and contents == carried.0
      and record.next_offer is some(next)
      and next.made == Made { origin, braille: digest_of(conversion) }
      and next.written == digest_of(contents)
      and next.basis == digest_of(mine)
      and next.count == carried.1
  }

  // Their braille only counts as accepted if the offer would be just the same.
  claim if succeeds and result is :needless {
    last with_corrections(_, _, _, mine, plain) returned carried
      and plain == conversion
      and carried.0 == mine
  }

  claim never uses files except [files.read, Book.save_record, safeguard, copies.keep, write_offer]

  name = book.naming.braille_of(chapter)
  made = Made { origin, braille: digest_of(conversion) }
  seen = take_note(book, chapter, book.load_record(name))
  if seen.braille is :not_a_file { return :impossible }
  mine = book.folder.read(name) catch io.Error { reason: :missing, .. } { return :overtaken }
  basis = digest_of(mine)
  if seen.braille != :file(basis) or not seen.record.is_hand_work(seen.braille) {
    return :overtaken
  }

  (contents, count) = with_corrections(book, name, seen.record, mine, conversion)
  if contents == mine {
    copies.keep(book, name, conversion)
    book.save_record(name, seen.record.with_corrected(made, basis))
    return :needless
  }

  if seen.offer is :not_a_file { return :impossible }
  written = digest_of(contents)
  next = Offer { made, count: count, written, basis, seen: written, mine: basis }

  // With no record, a file that's just what would be offered holds no change.
  is_adopted = seen.record.offer is none and seen.offer == :file(written)
  if not is_adopted and not seen.record.written_offer().may_replace(seen.offer) {
    return :lacking(basis)
  }

  copies.keep(book, name, conversion)
  record = seen.record.with_next_offer(next, privacy.access_to(book, name))
  write_offer(book, chapter, snapshot, contents, record)
}

// Returns the conversion with as many of the corrections in `mine` as can be carried. There's no
// count if they weren't tried.
fn with_corrections(
  book: Book,
  name: Str,
  record: Record,
  mine: [u8],
  conversion: [u8],
) -> (List<u8>, CorrectionCount?) {
  placed = record.placed else return (copy conversion, none)
  if placed.braille == digest_of(conversion) { return (copy mine, none) }
  corrected = copies.read(book, name, placed.braille) else return (copy conversion, none)
  carried = carrying.carry(corrected, mine, conversion) else return (copy conversion, none)
  (carried.braille, carried.count)
}

// Puts the record's next offer, which holds `contents`, under the offer's name.
fn write_offer(
  book: Book,
  chapter: Str,
  snapshot: [u8],
  contents: [u8],
  record: Record,
) -> Offering {
  // It never goes to the braille's name, and is on record before it can reach its own.
  claim before swap_in(_, target, source, written, known) {
    is_offer_of(book, chapter, target)
      and source == snapshot
      and written == contents
      and known == record.written_offer()
      and last Book.save_record(_, _, saved) returned _
      and saved == record
  }

  claim if succeeds and result is :made(count) {
    record.next_offer is some(next) and count == next.count
  }

  claim never uses files except [files.read, Book.save_record, safeguard, swap_in, tidy_offer]

  at = Place.of(book, chapter, :offer)
  name = book.naming.braille_of(chapter)
  next = record.next_offer else panic("there's an offer to write")
  if book.folder.is_open_for_writing(at.name) == true { return :in_use }

  book.save_record(name, record)
  swap_in(book, at, snapshot, contents, record.written_offer()) catch e {
    if after_failed_swap(e, () => tidy_offer(book, chapter)) is :in_use { return :in_use }
  }

  tidy_offer(book, chapter)
  seen = take_note(book, chapter, record)
  if seen.offer == :file(next.written) and seen.braille == :file(next.basis) {
    :made(next.count)
  } else {
    :overtaken
  }
}

// Takes the offer away from a chapter that's up to date. One that was changed is kept and
// announced.
pub fn withdraw(book: Book, chapter: Str) {
  // It's only destroyed just after it was found to be what the program wrote, and not open.
  claim before io.Folder.remove(_, removed, _) {
    last examine(_, name, known) returned :disposable
      and name == removed
      and names.is_hidden(removed)
      and last Book.load_record(_, key) returned loaded
      and key == book.naming.braille_of(chapter)
      and known == loaded.written_offer()
      and last io.Folder.is_open_for_writing(_, asked) returned is_open
      and asked == removed
      and is_open == false
  }

  claim before retention.retain(_, displaced, _, digest) {
    last examine(_, name, known) returned verdict
      and name == displaced
      and verdict == :perhaps_open(digest)
      and last Book.load_record returned loaded
      and known == loaded.written_offer()
  }

  claim never uses files except [
    files.read,
    Book.save_record,
    set_aside,
    io.Folder.remove,
    retention.retain,
    show,
  ]

  at = Place.of(book, chapter, :offer)
  name = book.naming.braille_of(chapter)
  record = book.load_record(name)
  if book.look_at_offer(chapter) is :file(_) and set_aside(book, at) {
    verdict = examine(book, at.aside, record.written_offer())
    if verdict is :someones {
      show(book, at.aside, chapter)
    } else {
      remove_or_retain(book, at, verdict)
    }
  }

  if record.offer is not none { book.save_record(name, record.without_offer()) }
}
