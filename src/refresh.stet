// One turn for one chapter: see whether its braille is up to date, and make it so if it isn't.
import file_details
import io
import system
import tasks
import ./book { Book, spares_chapters }
import ./converter { Converter }
import ./copies
import ./logs
import ./names
import ./placing
import ./records { Digest, Origin, Record, Standing, CorrectionCount, digest_of }

pub type Outcome =
  | converted
  | already_fresh
  | accepted(has_corrections: Bool)  // An offer, or braille that needed none, is up to date now.
  | corrected  // The braille was corrected by hand, and the chapter hasn't changed since.
  | gone
  | own_report  // It seems to be this program's report, and not a chapter.
  | overtaken   // Something changed during the turn, so the chapter needs another.
  | out_of_date(Obstacle)

pub type Obstacle =
  | converter_failed(converter.Failed)
  | hand_work  // No offer can be made, unlike in the next three.
  | offer_made(CorrectionCount?)
  | offer_waiting(CorrectionCount?)
  | offer_lacking(Digest)  // It was changed by hand, so it can't be remade for this braille.
  | earlier_braille
  | braille_in_use
  | file_trouble(system.FsError)
  | temp_trouble(system.FsError)  // A file problem in the temporary folder.

// Whether another turn could end differently even if the chapter and its braille stay as they are.
pub fn Outcome.may_pass(self) -> Bool {
  // That takes a person to mend, and the runtime would print a line at every try.
  if self is :out_of_date(:file_trouble(:denied) | :temp_trouble(:denied)) { return false }
  self is :overtaken | :out_of_date(:braille_in_use | :file_trouble(_) | :temp_trouble(_))
}

pub fn refresh(book: Book, using: Converter, chapter: Str) -> Outcome {
  // No name that's written, moved or removed is a chapter's.
  claim before io.Folder.make_folders(_, name) { not book.naming.is_chapter(name) }
  claim before io.Folder.save(_, name) { not book.naming.is_chapter(name) }
  claim before io.Folder.stage(at: name) { not book.naming.is_chapter(name) }
  claim before io.Folder.remove(_, name) { not book.naming.is_chapter(name) }
  claim before file_details.set_metadata(_, name) { not book.naming.is_chapter(name) }
  claim before io.Folder.rename(_, from, to) { spares_chapters(book, from, to) }
  claim before io.Folder.rename_new(_, from, to) { spares_chapters(book, from, to) }
  claim before io.Folder.swap(_, from, to) { spares_chapters(book, from, to) }
  claim never uses files except [
    files.read,
    Converter.convert,
    file_details.set_metadata,
    io.Folder.make_folders,
    io.Folder.save,
    io.Folder.stage,
    io.Folder.remove,
    io.Folder.rename,
    io.Folder.rename_new,
    io.Folder.swap,
  ]

  // An offer is only taken away from a chapter that's up to date.
  claim before placing.withdraw(_, name) {
    name == chapter
      and last take_turn returned :converted | :already_fresh | :accepted(_) | :corrected
  }

  // A turn that fails is never passed off as one that went well.
  claim result is :overtaken | :out_of_date(_)
    or (last take_turn(_, _, name) returned outcome and name == chapter and result == outcome)
    or (result is :own_report and holds_report(chapter: chapter) returned true)
    or (result is :gone and last Book.read_chapter(_, name) returned none and name == chapter)

  ended = {
    outcome = take_turn(book, using, chapter)
    if outcome is :converted | :already_fresh | :accepted(_) | :corrected {
      tasks.uncanceled(forever, () => placing.withdraw(book, chapter))
    }

    outcome
  } catch e {
    // Telling of this trouble would change the report, and so lead to the same trouble again.
    if holds_report(book, chapter) { return :own_report }
    if is_gone(book, chapter) { return :gone }
    if e.reason is :changed { :overtaken } else { :out_of_date(:file_trouble(e.reason)) }
  }

  copies.prune(book, book.naming.braille_of(chapter)) catch _ {}  // The next turn tries again.
  ended
}

// Judges a chapter as it is now, and changes nothing. Returns none if it's gone.
pub fn standing(book: Book, using: Converter, chapter: Str) -> Standing? {
  claim never uses files except [files.read]
  claim if succeeds and result is none {
    last Book.read_chapter(_, name) returned none and name == chapter
  }

  claim if succeeds and result is some(judged) {
    last Book.read_chapter(_, name) returned some(snapshot)
      and name == chapter
      and last Book.look_at(_, braille) returned found
      and braille == book.naming.braille_of(chapter)
      and last Book.load_record(_, key) returned record
      and key == braille
      and judged == record.confirmed(found)
        .with_offer_followed(found, :missing)
        .standing(origin_of(snapshot, using), found)
  }

  snapshot = try book.read_chapter(chapter)
  braille = book.naming.braille_of(chapter)
  found = book.look_at(braille)
  book.load_record(braille).for_judging(found).standing(origin_of(snapshot, using), found)
}

// Returns false if the chapter can't be read.
pub fn holds_report(book: Book, chapter: Str) -> Bool {
  contents = book.read_chapter(chapter) catch _ { return false }
  contents is some(text) and logs.is_report(chapter, text)
}

// Returns false if the chapter can't be read.
pub fn is_gone(book: Book, chapter: Str) -> Bool {
  contents = book.read_chapter(chapter) catch _ { return false }
  contents is none
}

fn origin_of(snapshot: [u8], using: Converter) -> Origin {
  Origin { chapter: digest_of(snapshot), command: using.digest() }
}

fn take_turn(book: Book, using: Converter, chapter: Str) -> Outcome {
  // What's placed is just what the converter made from the snapshot, and is recorded as that.
  claim before placing.place(_, name, source, origin, placed) {
    name == chapter
      and last Converter.convert(used, contents, _) returned made
      and used == using
      and contents == source
      and made == placed
      and origin == Origin { chapter: digest_of(source), command: using.digest() }
  }

  // So is what's offered.
  claim before placing.offer(_, name, source, origin, offered) {
    name == chapter
      and last Converter.convert(used, contents, _) returned made
      and used == using
      and contents == source
      and made == offered
      and origin == Origin { chapter: digest_of(source), command: using.digest() }
  }

  // What's converted is this chapter as it was just read, and only if it's out of date.
  claim before Converter.convert(_, contents, _) {
    last Book.read_chapter(_, name) returned some(snapshot)
      and name == chapter
      and contents == snapshot
      and last Record.standing returned :out_of_date
  }

  // It's judged by its own record, contents and braille.
  claim before Record.standing(record, origin, found) {
    last placing.take_note(_, noted, _) returned settled
      and noted == chapter
      and record == settled.record
      and last Book.read_chapter(_, name) returned some(snapshot)
      and name == chapter
      and origin == Origin { chapter: digest_of(snapshot), command: using.digest() }
      and found == settled.braille
  }

  claim before placing.take_note(_, _, known) {
    placing.place called
      or (last placing.tidy(_, name) returned settled and name == chapter and known == settled)
      or (last placing.move_in(_, name, _) returned moved and name == chapter and known == moved)
  }

  // A turn only ends well if the braille was judged to need nothing, or was placed.
  claim if succeeds {
    match result {
      :already_fresh => last Record.standing returned :fresh
      :corrected => last Record.standing returned :corrected
      :converted => last placing.place returned :placed
      :accepted(false) => last Record.standing returned :fresh
      :accepted(true) =>
        last Record.standing returned :corrected or last placing.offer returned :needless
      :gone => last Book.read_chapter(_, name) returned none and name == chapter
      :own_report => last Book.read_chapter(_, name) returned some(contents)
        and name == chapter
        and logs.is_report(chapter, contents)
      :overtaken | :out_of_date(_) => true
    }
  }

  placing.tidy_offer(book, chapter)
  tidied = placing.tidy(book, chapter)
  snapshot = book.read_chapter(chapter) else return :gone
  if logs.is_report(chapter, snapshot) { return :own_report }
  origin = origin_of(snapshot, using)
  var seen = placing.take_note(book, chapter, tidied)
  if seen.braille is :missing and seen.offer is :file(_) {
    moved = tasks.uncanceled(forever, () => placing.move_in(book, chapter, seen.record))
    seen = placing.take_note(book, chapter, moved)
  }

  placing.Seen { record, braille: found, offer: offer_file } = seen
  if record.is_placed(found) and found is :file(digest) {
    // Braille is no less ready for having no copy, and the next turn tries again.
    copies.learn(book, book.naming.braille_of(chapter), digest) catch _ {}
  }

  was_accepted = record.placed != tidied.placed
  match record.standing(origin, found) {
    :fresh => return if was_accepted { :accepted(false) } else { :already_fresh }
    :corrected => return if was_accepted { :accepted(true) } else { :corrected }
    :out_of_date => {}
  }

  if record.current_offer(origin, found, offer_file) is some(offer) {
    return :out_of_date(:offer_waiting(offer.count))
  }

  extension = names.extension_of(chapter) else panic("every chapter has an extension")
  braille = using.convert(snapshot, extension) catch e {
    match e {
      converter.Failed(failed) => {
        // The converter may only have tripped over half of a save.
        if not book.still_matches(chapter, snapshot) { return :overtaken }
        return :out_of_date(:converter_failed(failed))
      }
      io.Error(trouble) => {
        // A conversion's files are all in the temporary folder, but these two aren't its fault.
        if trouble.reason is :changed | :too_many { fail trouble }
        return :out_of_date(:temp_trouble(trouble.reason))
      }
    }
  }

  if not book.still_matches(chapter, snapshot) { return :overtaken }

  // A signal mustn't stop this between the exchange and putting a correction back.
  match tasks.uncanceled(forever, () => placing.place(book, chapter, snapshot, origin, braille)) {
    :placed => :converted
    :blocked => outcome_of(
      tasks.uncanceled(forever, () => placing.offer(book, chapter, snapshot, origin, braille))
    )
    :restored => :out_of_date(:earlier_braille)
    :in_use => :out_of_date(:braille_in_use)
    :overtaken => :overtaken
  }
}

fn outcome_of(offering: placing.Offering) -> Outcome {
  match offering {
    :made(count) => :out_of_date(:offer_made(count))
    :lacking(mine) => :out_of_date(:offer_lacking(mine))
    :needless => :accepted(true)
    :impossible => :out_of_date(:hand_work)
    :in_use => :out_of_date(:braille_in_use)
    :overtaken => :overtaken
  }
}
