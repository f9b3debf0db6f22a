// What the program remembers about one braille file, and what follows from it. Everything is judged
// by content, so there are no timestamps here.
must not panic

import codec
import json { Json }
import sha256

pub type Digest = Text

pub fn digest_of(contents: [u8]) -> Digest { codec.hex(sha256.sha256(contents)) }

// What braille is made from: a chapter's contents and the converter's command line.
pub data Origin { chapter: Digest, command: Digest }

pub data Made { origin: Origin, braille: Digest }

// `placed` is the braille that was last put in place. `pending` is saved just before its successor
// is, so that after a crash the file is recognized whichever of the two it holds.
pub data Record { placed: Made? = none, pending: Made? = none }

pub Record is Json { is_saved = true }

// What was found under a braille file's name.
pub type Found = missing | file(Digest) | not_a_file

pub type Standing = fresh | corrected | out_of_date

fn is_match(made: Made?, found: Found) -> Bool {
  made is some(known) and found is :file(digest) and digest == known.braille
}

pub fn Record.is_placed(self, found: Found) -> Bool { is_match(@placed, found) }

// Whether losing what was found would lose nobody's work.
pub fn Record.may_replace(self, found: Found) -> Bool {
  claim result == match found {
    :missing => true
    :file(digest) => @placed?.braille == digest or @pending?.braille == digest
    :not_a_file => false
  }

  found is :missing or is_match(@placed, found) or is_match(@pending, found)
}

// Settles whether the pending braille got there.
pub fn Record.confirmed(self, found: Found) -> Record {
  claim result.pending is none

  // Braille keeps the origin that it was recorded with.
  claim result.placed
    == if found is :file(digest) and @pending?.braille == digest { @pending } else { @placed }

  // Settling never disowns the program's own braille, or takes a person's for it.
  claim result.may_replace(found) == @may_replace(found)

  Record { placed: if is_match(@pending, found) { @pending } else { @placed } }
}

// Braille that was corrected by hand counts as up to date until its chapter or the command changes.
pub fn Record.standing(self, origin: Origin, found: Found) -> Standing {
  claim (result is :fresh) == (found is :file(braille) and @placed == Made { origin, braille })
  claim (result is :out_of_date) == (@placed?.origin != origin or found is not :file(_))

  if @placed?.origin != origin or found is not :file(_) { return :out_of_date }
  if @is_placed(found) { :fresh } else { :corrected }
}

// Once its own braille is in place the program has nothing more to do, even if it crashed before it
// could say so in the record.
pub proof fn own_braille_is_fresh(before: Made?, made: Made) {
  claim Record { placed: before, pending: made }.confirmed(:file(made.braille))
      .standing(made.origin, :file(made.braille))
    is :fresh
}
