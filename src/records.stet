// What the program remembers about a chapter's braille and its offer, and what follows from that.
// Everything is judged by content, so there are no timestamps here.
must not panic

part losses, offer_records

import codec
import json { Json }
import sha256

pub type Digest = Text

pub fn digest_of(contents: [u8]) -> Digest { codec.hex(sha256.sha256(contents)) }

// What braille is made from: a chapter's contents and the converter's command line.
pub data Origin { chapter: Digest, command: Digest }

pub data Made { origin: Origin, braille: Digest }

// How many corrections there are, and the line of their braille for each that wasn't carried.
pub data CorrectionCount { total: Int, missed: List<Int> }

// New braille with a person's corrections, which waits for them to accept it.
pub data Offer {
  made: Made,               // The plain conversion that it came from.
  count: CorrectionCount?,  // It has none if it's without their corrections.
  written: Digest,          // What the program wrote.
  basis: Digest,            // Their braille, which the corrections came from.
  // What the offer and their braille held when they were last seen.
  seen: Digest,
  mine: Digest,
}

// Records that are already on disk have the older name.
pub Offer is Json { count as "tally" }

// Who may use a file, apart from its owner.
pub data Access { mode: Int, group: Int }

// An offer that wasn't accepted has the origin that it was offered for.
pub data Superseded { braille: Digest, offered_for: Origin? = none }

// `placed` is the braille that was last put in place. `pending` is saved just before its successor
// is, so that after a crash the file is recognized whichever of the two it holds.
pub data Record {
  placed: Made? = none,
  pending: Made? = none,
  // The braille that was placed before, oldest first. It has `placed` too, if that was made twice.
  earlier: List<Digest> = [],
  // Pending braille that wasn't found in place, though it may have been there before a crash. It's
  // kept apart, so that tries that keep failing can't crowd out `earlier`.
  unconfirmed: List<Digest> = [],
  // These are to the offer's file what `placed` and `pending` are to the braille's.
  offer: Offer? = none,
  next_offer: Offer? = none,
  // What was accepted as a correction of `placed`. It's superseded once another conversion is.
  accepted: List<Digest> = [],
  // Offers that were superseded, and braille that an accepted offer replaced, oldest first.
  superseded: List<Superseded> = [],
  loss: Loss = :nothing,
  // Their braille's, when it was last seen beside an offer. An accepted offer gets no more.
  access: Access? = none,
}

// The limit on each of a record's lists, whether of results, offers or corrections. It leaves room
// for a hundred earlier ones, even if the latest is among them.
const max_remembered = 101

pub Record is Json { is_saved = true }

// What was found under a braille file's name.
pub type Found = missing | file(Digest) | not_a_file

pub type Standing = fresh | corrected | out_of_date

pub fn Found.holds(self, digest: Digest?) -> Bool { self is :file(held) and digest == held }

// What the program wrote under one name, which may be the braille's or the offer's. `next` may or
// may not have taken over from `current` yet.
pub data Written { current: Digest?, next: Digest? }

// Whether losing what was found would lose nobody's work.
pub fn Written.may_replace(self, found: Found) -> Bool {
  claim result == match found {
    :missing => true
    :file(digest) => @current == digest or @next == digest
    :not_a_file => false
  }

  found is :missing or found.holds(@current) or found.holds(@next)
}

pub fn Record.written_braille(self) -> Written {
  claim every digest: Digest {
    result.may_replace(:file(digest)) == (@placed?.braille == digest or @pending?.braille == digest)
  }

  Written { current: @placed?.braille, next: @pending?.braille }
}

pub fn Record.is_placed(self, found: Found) -> Bool { found.holds(@placed?.braille) }

pub fn Record.remembers(self, braille: Digest) -> Bool {
  @earlier.has(braille)
    or @unconfirmed.has(braille)
    or @superseded.any(past => past.braille == braille)
}

// Whether it's the program's own braille but not the latest, as when a backup has been restored.
pub fn Record.is_earlier(self, found: Found) -> Bool {
  found is :file(digest) and @remembers(digest) and not @is_placed(found)
}

// Whether corrections may yet have to be found by comparing with this conversion.
pub fn Record.needs_copy(self, conversion: Str) -> Bool {
  [@placed, @pending, @offer?.made, @next_offer?.made].any(made => made?.braille == conversion)
}

// Adds this braille as the newest, or moves it there.
fn with_newest(digests: [Digest], braille: Digest?) -> List<Digest> {
  claim if braille is some(newest) { result.has(newest) }
  claim every digest in result { digests.has(digest) or braille == digest }

  known = braille else return digests
  others = digests.filter(digest => digest != known)
  copy others.last_items(max_remembered - 1) + [known]
}

// Adds these as the newest, or moves them there.
fn with_superseded(
  known: [Superseded],
  digests: [Digest],
  offered_for: Origin? = none,
) -> List<Superseded> {
  others = known.filter(past => not digests.has(past.braille))
  newest = Set.of(digests).map(braille => Superseded { braille, offered_for })
  copy others.last_items(max(max_remembered - newest.size, 0)) + newest
}

// Returns the record once `made` is in place.
pub fn Record.with_placed(self, made: Made) -> Record {
  claim result.placed == made and result.pending is none
  claim if @placed is some(replaced) { result.earlier.has(replaced.braille) }

  record = Record {
    ..self,
    placed: made,
    pending: none,
    earlier: with_newest(@earlier, @placed?.braille),
  }

  if @placed?.braille == made.braille { return record }
  Record { ..record, accepted: [], superseded: with_superseded(@superseded, @accepted) }
}

pub fn Record.may_replace(self, found: Found) -> Bool {
  claim result == match found {
    :missing => true
    :file(digest) => @placed?.braille == digest or @pending?.braille == digest
    :not_a_file => false
  }

  @written_braille().may_replace(found)
}

pub fn Record.is_hand_work(self, found: Found) -> Bool {
  not @may_replace(found) and not @is_earlier(found)
}

// Settles whether the pending braille got there.
pub fn Record.confirmed(self, found: Found) -> Record {
  claim result.pending is none

  // Braille keeps the origin that it was recorded with.
  claim result.placed
    == if found is :file(digest) and @pending?.braille == digest { @pending } else { @placed }

  // Settling never disowns the program's own braille, or takes a person's for it.
  claim result.may_replace(found) == @may_replace(found)

  // Braille that was in place, or may have been, isn't forgotten.
  claim if @placed is some(made) { result.placed == made or result.remembers(made.braille) }
  claim if @pending is some(made) { result.placed == made or result.remembers(made.braille) }

  if @pending is some(made) and found.holds(made.braille) { return @with_placed(made) }
  Record { ..self, pending: none, unconfirmed: with_newest(@unconfirmed, @pending?.braille) }
}

// Braille that was corrected by hand counts as up to date until its chapter or the command changes.
pub fn Record.standing(self, origin: Origin, found: Found) -> Standing {
  claim (result is :fresh) == (found is :file(braille) and @placed == Made { origin, braille })
  claim (result is :corrected)
    == (@placed?.origin == origin
      and found is :file(braille)
      and braille != @placed?.braille
      and not @remembers(braille))

  // Braille that's remembered only passes if it was made from just this chapter and command.
  claim if found is :file(braille)
      and (@earlier.has(braille)
        or @unconfirmed.has(braille)
        or @superseded.any(past => past.braille == braille)
        or @placed?.braille == braille) {
    result is :out_of_date or @placed == Made { origin, braille }
  }

  if @placed?.origin != origin or found is not :file(_) or @is_earlier(found) {
    return :out_of_date
  }

  if @is_placed(found) { :fresh } else { :corrected }
}

// Once its own braille is in place the program has nothing more to do, even if it crashed before it
// could say so in the record.
pub proof fn own_braille_is_fresh(before: Record, made: Made) {
  claim Record { ..before, pending: made }.confirmed(:file(made.braille))
      .standing(made.origin, :file(made.braille))
    is :fresh
}

// Returns the record once `braille` counts as their correction of the conversion `made`.
pub fn Record.with_corrected(self, made: Made, braille: Digest) -> Record {
  claim result.placed == made

  record = @with_placed(made)
  Record {
    ..record,
    earlier: record.earlier.filter(digest => digest != braille),
    unconfirmed: record.unconfirmed.filter(digest => digest != braille),
    accepted: with_newest(record.accepted, braille),
    superseded: record.superseded.filter(past => past.braille != braille),
  }
}

// Returns the record for braille whose conversion isn't known.
pub fn Record.without_placed(self) -> Record {
  Record { ..self, placed: none, earlier: with_newest(@earlier, @placed?.braille) }
}
