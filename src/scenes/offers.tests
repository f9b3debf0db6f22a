// Making an offer, remaking it and taking it away.
import server/scenarios { start_command, wait }
import ../main { with_book }
import ./helpers {
  DiskKind, Work, braille, close, conversions, copies_of, files_holding, first_mine, first_offer,
  five_lines, has_nothing_hidden, heard_at_start, heard_from, heard_saving, is_correction_shown,
  is_kept, is_tidy, kept_as_first, lacking, lines, make_folder, meddle_in, offer, offer_name,
  offered, open_by_hand, remove, restart, save, start_corrected, start_offered, start_watching,
  stop, text_of, use_disk, with_corrections,
}

test "new braille is offered with my correction, once, and the chapter stays out of date"
    with scenarios {
  with_book(() => {
    watcher = start_offered()
    expect offer() == lines(first_offer) and braille() == lines(first_mine)
    runs = conversions()
    expect heard_from(watcher, 10m, () => {}) == []
    expect stop(watcher) == ["a.txt is out of date.", "Stopped. 1 chapter, 1 out of date."]
    expect heard_at_start(start_watching())
      == offered("with 1 of 1 correction") + ["1 chapter, 1 out of date."]
    expect conversions() == runs and is_tidy(has_offer: true)
  })
}

test "an offer is remade when the chapter or my braille changes" with scenarios {
  with_book(() => {
    watcher = start_corrected("A/X/B/Y/C", "a/x/b/x/c")
    expect heard_saving(watcher, "a.txt", "x/a/x/b/x/c") == offered("with 1 of 1 correction")
    expect offer() == lines("X/A/X/B/Y/C")
    expect heard_saving(watcher, "a.txt", "a/x/b/x/d") == offered("with 0 of 1 correction", "4")
    expect offer() == lines("A/X/B/X/D")
    expect heard_saving(watcher, "a.txt.brf", "Z/X/B/Y/C")
      == offered("with 1 of 2 corrections", "4")
    expect offer() == lines("Z/X/B/X/D")
  })
}

test "an offer is remade when it's deleted, changed or not, and for another command"
    with scenarios {
  with_book(() => {
    watcher = start_offered()
    if each(true, false) { expect heard_saving(watcher, offer_name, "MINE") == [] }
    expect heard_from(watcher, () => remove("a.txt.to-check.brf"))
      == offered("with 1 of 1 correction")
    expect offer() == lines(first_offer)
    watcher.signal(:kill)
    wait(1s)
    runs = conversions()
    _ = start_command(`book other {in} {out}`)
    wait(10s)
    expect conversions() > runs and offer() == lines(first_offer)
  })
}

test "an offer that I changed is left, and I hear of each later change that it lacks"
    with scenarios {
  with_book(() => {
    watcher = start_offered()
    expect heard_saving(watcher, offer_name, "MINE") == []
    for text in ["1/2/THREE/FOUR/FIVE", "1/2/3/FOUR/FIVE"] {
      expect heard_saving(watcher, "a.txt.brf", text) == lacking
    }

    expect heard_saving(watcher, "a.txt", "ten") == lacking
    runs = conversions()
    expect heard_from(watcher, 5m, () => {}) == [] and conversions() == runs
    expect offer() == lines("MINE")
  })
}

test "my braille is accepted if the offer would equal it, or the conversions are equal"
    with scenarios {
  with_book(() => {
    save("a.txt", lines("one/two/three/four/five"))
    start_watching().signal(:kill)
    save("a.txt.brf", lines("ONE/2/THREE/FOUR/SIX"))
    save("a.txt", lines("one/two/three/four/six"))
    wait(1s)
    watcher = start_watching()
    expect heard_at_start(watcher) == [with_corrections, "1 chapter, none out of date."]
    expect heard_saving(watcher, "a.txt", "One/two/three/four/six") == [with_corrections]
    expect heard_from(watcher, 5m, () => {}) == []
    expect braille() == lines("ONE/2/THREE/FOUR/SIX") and is_tidy()
  })
}

test "with too many corrections or a damaged copy, the plain conversion is offered" with scenarios {
  with_book(() => {
    is_damaged = each(true, false)
    watcher =
      start_corrected(if is_damaged { "ONE/2" } else { "ONE/TWO{"/MORE".repeat(2001)}" }, "one/two")
    if is_damaged { save(copies_of(lines("ONE/TWO"))[0], lines("ONE/TOO")) }
    expect heard_saving(watcher, "a.txt", "six/two") == offered("without your corrections")
    expect offer() == lines("SIX/TWO")
  })
}

test "a file with the offer's name is left if there's no record of it, unless it's the offer"
    with scenarios {
  with_book(() => {
    save("a.txt.brf", "MINE")
    text = each("ONE", "THEIRS")
    save(offer_name, text)
    watcher = start_watching()
    expect heard_at_start(watcher)[..3]
      == if text == "ONE" { offered("without your corrections") } else { lacking }
    _ = heard_from(watcher, () => save("a.txt", "two"))
    expect offer() == if text == "ONE" { "TWO" } else { text }
  })
}

test "where there can be no offer, I hear how to get new braille" with scenarios {
  with_book(() => {
    chapter = each("b.txt", "{"b".repeat(244)}.txt")
    make_folder("b.txt.to-check.brf")
    save("{chapter}.brf", "MINE")
    watcher = start_watching()
    expect heard_from(watcher, () => save(chapter, "bee")) == [
      "{chapter} is out of date. Its braille may hold hand corrections.",
      "To get new braille, rename or delete {chapter}.brf.",
    ]
    expect heard_from(watcher, () => remove("{chapter}.brf")) == ["{chapter} is ready."]
  })
}

test "once the chapter is up to date, an untouched offer goes and a changed one is kept"
    with scenarios {
  with_book(() => {
    use_disk(each(DiskKind.all))
    watcher = start_offered()
    is_changed = each(false, true)
    if is_changed { _ = heard_saving(watcher, offer_name, "MINE") }
    heard = heard_saving(watcher, "a.txt", "one/two/three/four/five")
    expect offer() is none and braille() == lines(first_mine)
    expect copies_of(lines("ZERO/ONE/TWO/THREE/FOUR/SIX")) == []
    if is_changed {
      expect heard == [kept_as_first, is_kept]
      expect files_holding(lines("MINE")) == ["a.txt.corrected-1.brf"]
    } else {
      expect heard == [is_kept] and is_tidy()
    }
  })
}

test "an offer that's open when its chapter becomes up to date is kept, as if changed"
    with scenarios {
  with_book(() => {
    watcher = start_corrected("fix/TWO/SIX/TEN/END", five_lines)
    expect heard_saving(watcher, "a.txt", "one/two/six/ten/fin")
      == offered("with 1 of 1 correction")
    var editor = some(open_by_hand(offer_name))
    expect heard_saving(watcher, "a.txt", five_lines) == [kept_as_first, is_kept]
    expect offer() is none and braille() == lines("fix/TWO/SIX/TEN/END")
    expect text_of("a.txt.corrected-1.brf") == lines("fix/TWO/SIX/TEN/FIN")
    expect heard_from(watcher, 2m, () => close(edit editor)) == []
  })
}

test "if I undo my corrections, the braille is replaced and the offer goes" with scenarios {
  with_book(() => {
    expect heard_saving(start_offered(), "a.txt.brf", "ONE/TWO/THREE/FOUR/FIVE")
      == ["a.txt is ready."]
    expect braille() == lines("ZERO/ONE/TWO/THREE/FOUR/SIX") and is_tidy()
  })
}

// These need the book that `start_offered` leaves.
const offer_work: List<Work> = [:remaking, :withdrawing, :moving_in]

test "a change to the offer survives, at whatever instant it's saved" with scenarios {
  set_time_limit(300s)
  with_book(() => {
    use_disk(each(DiskKind.local, :nfs))
    _ = start_offered()
    work = each(offer_work)
    meddled = meddle_in(work, () => save(offer_name, "by hand"))
    expect is_correction_shown() == meddled and has_nothing_hidden()
    if work is not :moving_in { expect braille() == lines(first_mine) }
  })
}

test "braille that's saved at any instant of an offer's turn is kept, and the offer follows it"
    with scenarios {
  set_time_limit(300s)
  with_book(() => {
    _ = start_offered()
    work = each(Work.remaking, :moving_in)
    mine = lines("ONE/2/3/FOUR/FIVE")
    if not meddle_in(work, () => save("a.txt.brf", mine)) { return }
    expect braille() == mine and has_nothing_hidden()
    if work is :remaking { expect offer() == lines("ZERO/ONE/2/3/FOUR/TEN") }
  })
}

test "an offer follows an edit, at whatever instant it's saved" with scenarios {
  set_time_limit(300s)
  with_book(() => {
    _ = start_offered()
    meddled = meddle_in(:remaking, () => save("a.txt", lines("two/last")))
    expect offer() == lines(if meddled { "2/LAST" } else { "ZERO/ONE/2/THREE/FOUR/TEN" })
  })
}

test "after a kill at any instant of an offer's turn, a restart finishes it" with scenarios {
  set_time_limit(300s)
  with_book(() => {
    use_disk(each(DiskKind.local, :nfs))
    watcher = start_offered()
    work = each(offer_work)
    is_changed = work is not :remaking and each(false, true)
    if is_changed { save(offer_name, "by hand") }
    _ = meddle_in(work, () => watcher.signal(:kill))
    tally = heard_at_start(restart(watcher)).last()
    expect has_nothing_hidden() and is_correction_shown() == is_changed
    if work is :remaking {
      expect offer() == lines("ZERO/ONE/2/THREE/FOUR/TEN") and tally == "1 chapter, 1 out of date."
    } else {
      expect offer() is none and tally == "1 chapter, none out of date."
    }

    accepted = if is_changed { "by hand" } else { lines(first_offer) }
    expect braille() == if work is :moving_in { accepted } else { lines(first_mine) }
  })
}

test "after any crash or disk fault the offer is whole, and can be accepted" with scenarios {
  with_book(() => {
    watcher = start_offered()
    save("a.txt", lines("two/ten"))
    simulate(() => wait(5s))
    expect offer() == lines(first_offer) or offer() == lines("2/TEN")
    expect braille() == lines(first_mine)

    watcher.signal(:kill)
    wait(1m)
    restarted = start_watching()
    expect heard_from(restarted, () => remove("a.txt.brf")) == [with_corrections]
    expect braille() == lines("2/TEN")
  })
}
