// A book that an earlier version of the program left.
import server/scenarios
import ../main { with_book }
import ./helpers {
  braille, conversions, heard_at_start, heard_saving, lines, make_folder, mode_of, not_carried,
  offer, offer_name, offered, remove, save, set_mode, start_watching, with_corrections,
}

// An earlier version wrote this record. Don't bring it up to date.
const record_with_offer = `{"placed":{"origin":{"chapter":"a8661117a1065a8210c4daaf7f77d8f88e2e2fddb8be1006c8543b68c457f8af","command":"84345cfb0d1af8b05c268577593679e0ee13db3d85ce522c6683ea474fd389c5"},"braille":"5ed3b62ed1be6de9f89eb768518728a73a40a8bf5d75270e3dee07ea6c597434"},"earlier":[],"unconfirmed":[],"offer":{"made":{"origin":{"chapter":"aef5d1c2a226b6813eadc925acf51ce8bf92c1be37e6f13ec671900cea2c2492","command":"84345cfb0d1af8b05c268577593679e0ee13db3d85ce522c6683ea474fd389c5"},"braille":"e0b9bdbd241c616fa7c988e1aaa7fcfae72c844e4ff3ed9efb376b170955094d"},"tally":{"total":1,"missed":[]},"written":"615b44f1edf0092b46dc9a01271f183b4c65e4dd849c60c319d0be719cb82ad8","basis":"e1e9912d31501ba3f4e7e468347f4c58967d071a565c404ad4e9577234329f07","seen":"615b44f1edf0092b46dc9a01271f183b4c65e4dd849c60c319d0be719cb82ad8","mine":"81a83c4770e42e7a3d9dfe0e55077cbfd201d5ab96f8ac588cb895681d37eb3a"},"accepted":[],"superseded":[],"loss":"nothing","access":{"mode":384,"group":0}}`

// Leaves the book as that version did: it made an offer, and then saw a second correction that the
// converter failed on, and that the braille was made private.
fn leave_book_with_offer() {
  records = ".fresh-braille/50fae440501bb3db685d3391b3f99a9587ebda9f8f37a2b04b8dc45287f508c8"
  make_folder(records)
  save("{records}.json", record_with_offer)
  save("a.txt", lines("one/two/six/ten/fin"))
  for (name, text) in [
    ("a.txt.brf", "fix/TWO/fix2/TEN/END"),
    (offer_name, "fix/TWO/SIX/TEN/FIN"),
    (
      "{records}/5ed3b62ed1be6de9f89eb768518728a73a40a8bf5d75270e3dee07ea6c597434",
      "ONE/TWO/SIX/TEN/END",
    ),
    (
      "{records}/e0b9bdbd241c616fa7c988e1aaa7fcfae72c844e4ff3ed9efb376b170955094d",
      "ONE/TWO/SIX/TEN/FIN",
    ),
  ] {
    save(name, lines(text))
    set_mode(name, 0o600)
  }
}

test "an offer that an earlier version left is accepted as private, and its loss is told"
    with scenarios {
  with_book(() => {
    leave_book_with_offer()
    set_mode(offer_name, 0o644)
    remove("a.txt.brf")
    watcher = start_watching()
    expect watcher.stdout().lines() == [
      "fresh-braille is watching book.",
      with_corrections,
      not_carried,
      "1 chapter, none out of date.",
    ]
    expect braille() == lines("fix/TWO/SIX/TEN/FIN") and mode_of("a.txt.brf") == 0o600
    expect heard_saving(watcher, "a.txt", "one/two/six/ten/last")
      == offered("with 1 of 1 correction")
    expect offer() == lines("fix/TWO/SIX/TEN/LAST") and mode_of(offer_name) == 0o600
  })
}

test "an offer that an earlier version left is announced with its count" with scenarios {
  with_book(() => {
    leave_book_with_offer()
    save("a.txt.brf", lines("fix/TWO/SIX/TEN/END"))
    expect heard_at_start(start_watching())
      == offered("with 1 of 1 correction") + ["1 chapter, 1 out of date."]
    expect conversions() == 0
  })
}
