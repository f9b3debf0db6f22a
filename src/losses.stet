// An offer may lack some of a person's corrections. If they accept it without having heard which,
// that's a loss, and they're told once. A record keeps track of it, so that a restart can't forget.
part of records

// What a person has still to hear about corrections that the offer lacks.
pub type Loss =
  | nothing      // Nothing, unless their braille has changed since the offer was made.
  | unannounced  // It may lack some that no line has numbered.
  | untold       // They've accepted it without them.
  | told         // They've heard that, and their braille hasn't been seen on its own since.

pub type LossEvent =
  | partial_offer_made  // It's about to be written, and leaves corrections out.
  | unknown_offer_seen  // It has no record, so nothing says what it was made from.
  | offer_announced     // They've just heard which corrections it leaves out.
  | accepted_in_step    // It was made from their braille as that was last seen.
  | accepted_behind     // Their braille had changed since it was made.
  | loss_told
  | braille_seen_with_offer
  | braille_seen_alone

// The whole life of a loss. The first row that matches wins.
table next_loss(loss: Loss, event: LossEvent) -> Loss {
  :untold      | :loss_told                            => :told
  :untold      | _                                     => :untold
  _            | :partial_offer_made or :unknown_offer_seen => :unannounced
  :unannounced | :offer_announced                      => :nothing
  :unannounced | :accepted_in_step or :accepted_behind => :untold
  :nothing     | :accepted_behind                      => :untold
  :told        | :braille_seen_with_offer              => :nothing
  _            | :braille_seen_alone                   => :nothing
  _            | _                                     => loss
}

pub fn Record.with_loss_event(self, event: LossEvent) -> Record {
  Record { ..self, loss: next_loss(@loss, event) }
}

// Returns the record with its loss brought up to date, now that the braille and the offer were
// found like this. It has to come before any other change that follows from the same look.
pub fn Record.with_loss_noted(self, braille: Found, offer_file: Found) -> Record {
  claim result == Record { ..self, loss: result.loss }

  // A loss is never forgotten before it's told.
  claim if @loss is :untold { result.loss is :untold }

  // It's one to accept an offer that wasn't made from their braille as that was last seen.
  claim if @offer is some(offer)
      and @next_offer is none
      and offer.mine != offer.basis
      and @loss is not :told {
    is_deleted = braille is :missing and offer_file is :file(held) and held != offer.mine
    is_replaced =
      braille == :file(offer.seen) and offer.seen != offer.mine and not @may_replace(braille)
    if is_deleted or is_replaced { result.loss is :untold }
  }

  event = @loss_event(braille, offer_file) else return self
  @with_loss_event(event)
}

// Returns none if there's no braille, and no offer that's to take its place.
fn Record.loss_event(self, braille: Found, offer_file: Found) -> LossEvent? {
  if @is_newly_accepted(braille) or (braille is :missing and offer_file is :file(_)) {
    taken = if braille is :missing { offer_file } else { braille }
    offer = if taken.holds(@next_offer?.written) { @next_offer } else { @offer }
    is_behind = offer is some(known) and known.mine != known.basis and taken != :file(known.mine)
    return if is_behind { :accepted_behind } else { :accepted_in_step }
  }

  if braille is not :file(_) { return none }
  if @offer is not none or @next_offer is not none { return :braille_seen_with_offer }
  is_unknown = offer_file is :file(_) and offer_file != braille and @is_hand_work(braille)
  if is_unknown { :unknown_offer_seen } else { :braille_seen_alone }
}
