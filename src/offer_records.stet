// How a record follows an offer, from just before it's written until it's accepted or superseded.
part of records

pub fn Record.written_offer(self) -> Written {
  claim every digest: Digest {
    result.may_replace(:file(digest))
      == (@offer?.written == digest or @next_offer?.written == digest)
  }

  Written { current: @offer?.written, next: @next_offer?.written }
}

pub fn Record.offers_corrections(self) -> Bool {
  [@offer, @next_offer].any(offer => offer is some(known) and known.written != known.made.braille)
}

// Returns the record for just before this offer is written, beside braille that has this access.
pub fn Record.with_next_offer(self, next: Offer, access: Access?) -> Record {
  is_whole = next.count is some(count) and count.missed.is_empty()
  record = Record { ..self, next_offer: next, access: access else @access }
  if is_whole { record } else { record.with_loss_event(:partial_offer_made) }
}

// Returns the offer if it's there, and was made from this origin and this braille.
pub fn Record.current_offer(self, origin: Origin, braille: Found, offer_file: Found) -> Offer? {
  offer = try @offer
  is_current = offer.made.origin == origin and braille == :file(offer.basis)
  if is_current and offer_file is :file(_) and @is_hand_work(braille) { offer } else { none }
}

// Returns the record once the offer is superseded or gone.
pub fn Record.without_offer(take self) -> Record {
  offer = @offer else return self
  unused =
    [offer.written, offer.seen].filter(digest => digest != offer.mine and not @accepted.has(digest))
  superseded = with_superseded(@superseded, unused, offer.made.origin)
  Record { ..self, offer: none, superseded }
}

// Returns the record once the offer has taken the braille's name.
pub fn Record.with_offer_accepted(self) -> Record {
  claim result.placed == if @offer is some(offer) { some(offer.made) } else { @placed }

  offer = @offer else return self
  record = @with_corrected(offer.made, offer.written)

  // An offer that was changed into braille for other text is still that earlier braille.
  others = record.superseded.filter(
    past => past != Superseded { braille: offer.seen, offered_for: offer.made.origin }
  )
  replaced =
    [offer.basis, offer.mine].filter(digest => digest != offer.seen and digest != offer.written)
  Record {
    ..record,
    accepted: with_newest(record.accepted, offer.seen),
    superseded: with_superseded(others, replaced),
  }
}

// Whatever an accepted offer holds, it's only up to date for the chapter and command it came from.
pub proof fn stale_offer_is_out_of_date(before: Record, offer: Offer, now: Origin, found: Found) {
  claim offer.made.origin == now
    or Record { ..before, offer }.with_offer_accepted().standing(now, found) is :out_of_date
}

// Whether this offer is what's now under the braille's name. One that they only made equal to their
// braille hasn't replaced it.
fn has_replaced_mine(offer: Offer?, braille: Found) -> Bool {
  offer is some(known) and braille == :file(known.seen) and known.seen != known.mine
}

// Whether they've renamed or copied an offer to the braille's name since the last look. Braille
// that the program placed may also equal a plain offer.
pub fn Record.is_newly_accepted(self, braille: Found) -> Bool {
  (has_replaced_mine(@offer, braille) or has_replaced_mine(@next_offer, braille))
    and not @is_placed(braille)
}

// Returns the record with its offer brought up to date, now that the two files were found like
// this.
pub fn Record.with_offer_followed(self, braille: Found, offer_file: Found) -> Record {
  // Braille only comes to stand for another conversion if it's byte for byte that one's offer.
  claim result.placed == @placed
    or [@offer, @next_offer].any(
      known => known is some(offer)
        and result.placed == offer.made
        and (braille == :file(offer.seen) or braille == :file(offer.written))
    )

  claim result.loss == @loss

  record = if has_replaced_mine(@offer, braille) { @with_offer_accepted() } else { self }
  record.with_next_offer_settled(braille, offer_file).with_files_seen(braille, offer_file)
}

// Settles whether the next offer got there. If it did, it may have been accepted already.
fn Record.with_next_offer_settled(take self, braille: Found, offer_file: Found) -> Record {
  next = @next_offer else return self
  if offer_file != :file(next.written) and braille != :file(next.written) {
    unconfirmed = with_newest(@unconfirmed, next.written)
    return Record { ..self, next_offer: none, unconfirmed }
  }

  arrived = Record { ..@without_offer(), offer: next, next_offer: none }
  if has_replaced_mine(next, braille) { arrived.with_offer_accepted() } else { arrived }
}

// Notes what the two files hold, so that the next look can tell which of them has changed.
fn Record.with_files_seen(take self, braille: Found, offer_file: Found) -> Record {
  var offer = @offer else return self
  if offer_file is :file(digest) { offer.seen = digest }
  if braille is :file(digest) { offer.mine = digest }
  Record { ..self, offer }
}

// Returns the record by which to judge this braille outside a turn, when the last swap may not have
// been settled, nor an acceptance noted. It isn't for saving. Only an offer that has the braille's
// name is in question, so the offer's own file isn't read, and is passed as missing.
pub fn Record.for_judging(self, braille: Found) -> Record {
  @confirmed(braille).with_offer_followed(braille, :missing)
}
