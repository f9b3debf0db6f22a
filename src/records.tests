fn made_from(chapter: Str) -> Made {
  Made { origin: Origin { chapter, command: "grade 2" }, braille: chapter.upper_ascii() }
}

test "braille is fresh only for the contents and the command that it was made from" {
  record = Record { placed: made_from("a") }
  expect record.standing(made_from("a").origin, :file("A")) is :fresh
  expect record.standing(made_from("b").origin, :file("A")) is :out_of_date
  expect record.standing(Origin { chapter: "a", command: "grade 1" }, :file("A")) is :out_of_date
  expect record.standing(made_from("a").origin, :missing) is :out_of_date
}

test "a correction stands until its chapter changes, and may never be replaced" {
  record = Record { placed: made_from("a") }
  expect record.standing(made_from("a").origin, :file("A, fixed")) is :corrected
  expect record.standing(made_from("b").origin, :file("A, fixed")) is :out_of_date
  expect not record.may_replace(:file("A, fixed"))
}

test "with no record, no file may be replaced" (digest: Text) {
  expect not Record {}.may_replace(:file(digest))
}

test "after a crash, the file shows whether the pending braille got there" {
  record = Record { placed: made_from("a"), pending: made_from("b") }
  expect record.confirmed(:file("A")) == Record { placed: made_from("a"), unconfirmed: ["B"] }
  expect record.confirmed(:file("B")) == Record { placed: made_from("b"), earlier: ["A"] }
}

test "earlier braille may never be replaced, unless it's also the latest" {
  record = Record { placed: made_from("a") }.with_placed(made_from("b"))
  expect record.is_earlier(:file("A")) and not record.may_replace(:file("A"))
  again = record.with_placed(made_from("a"))
  expect again.standing(made_from("a").origin, :file("A")) is :fresh
  expect again.may_replace(:file("A")) and not again.is_earlier(:file("A"))
}

test "neither making the same braille again nor failing to place any crowds out the rest" {
  var record = Record { placed: made_from("first") }
  for _ in 0..max_remembered {
    record = record.with_placed(made_from("a")).with_placed(made_from("b"))
  }

  for number in 0..=max_remembered {
    record = Record { ..record, pending: made_from("try {number}") }.confirmed(:missing)
  }

  expect record.earlier == ["FIRST", "B", "A"]
}

expect digest_of("abc") == "ba7816bf8f01cfea414140de5dae2223b00361a396177a9cb410ff61f20015ad"

fn after_look(record: Record, braille: Found, offer_file: Found) -> Record {
  record.with_loss_noted(braille, offer_file).with_offer_followed(braille, offer_file)
}

test "the last hundred offers are remembered, and crowd out no result" {
  var record = Record { placed: made_from("a") }.with_placed(made_from("b"))
  for number in 0..=200 {
    written = "offer {number}"
    next = Offer {
      made: made_from(written),
      count: none,
      written,
      basis: "mine",
      seen: written,
      mine: "mine",
    }

    record = after_look(Record { ..record, next_offer: next }, :file("mine"), :file(written))
  }

  expect record.is_earlier(:file("offer {each(100..200)}")) and record.is_earlier(:file("A"))
  expect record.is_hand_work(:file("mine"))
}

test "a record from before there were offers still opens" {
  saved = `{"placed":{"origin":{"chapter":"a","command":"grade 2"},"braille":"A"},"pending":null,"earlier":["Z"],"unconfirmed":[]}`
  expect json.decode_saved<Record>(saved) == Record { placed: made_from("a"), earlier: ["Z"] }
}

test "an older version's record shows that its offer lacks the latest changes" {
  saved = `{"offer":{"made":{"origin":{"chapter":"b","command":"grade 2"},"braille":"B"},"tally":null,"written":"B","basis":"mine","seen":"B","mine":"latest"}}`
  (braille, offer_file) = each((Found.missing, Found.file("B")), (:file("B"), :missing))
  expect after_look(json.decode_saved<Record>(saved), braille, offer_file).loss is :untold
}

test "braille that the program placed isn't an accepted offer, though it equals one" {
  made = made_from("b")
  offer = Offer { made, count: none, written: "B", basis: "mine", seen: "B", mine: "A" }
  record = Record { placed: made_from("a"), offer }.with_placed(made)
  expect after_look(record, :file("B"), :file("B")).loss is :nothing
}
