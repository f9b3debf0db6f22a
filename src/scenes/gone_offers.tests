// A gone chapter's offer is removed, unless it was changed or has the only copy of a correction.
import server/scenarios { read_file, start_command, wait }
import ../report
import ../main { with_book }
import ./helpers {
  Accepting, Fate, accept, braille, cleared, command, embossed, first_mine, first_offer,
  has_nothing_hidden, heard_at_start, heard_from, heard_saving, lines, lines_owed, meddle_in, meet,
  no_chapter, not_carried, offer, offer_name, offered, remove, rename, restart, save, start_offered,
  start_watching, stop, with_corrections,
}

test "a gone chapter's offer goes in silence, unless I changed it or my braille went too"
    with scenarios {
  with_book(() => {
    watcher = start_offered()
    (is_changed, has_braille) = (each(false, true), each(false, true))
    heard = heard_from(watcher, 5m, () => {
      if is_changed { save(offer_name, "by hand") }
      remove("a.txt")
      if not has_braille { remove("a.txt.brf") }
    })

    expect heard == ["a.txt is gone."] + lines_owed() and has_nothing_hidden()
    expect offer()
      == if is_changed {
        some("by hand")
      } else if has_braille {
        none
      } else {
        some(lines(first_offer))
      }

    expect braille() == if has_braille { some(lines(first_mine)) } else { none }
    if has_braille and not is_changed {
      expect heard_saving(watcher, "a.txt", "zero/one/two/three/four/six")
        == offered("with 1 of 1 correction")
      expect heard_from(watcher, () => accept(:delete_mine)) == [with_corrections]
    }
  })
}

test "an accepted offer only goes with its chapter if it has no corrections" with scenarios {
  with_book(() => {
    watcher = start_offered()
    is_plain = each(false, true)
    if is_plain { _ = heard_saving(watcher, "a.txt", "ten") }
    accept(each(Accepting.rename_offer, :copy_offer))
    wait(each(0s, 5s))
    heard = heard_from(watcher, () => remove("a.txt"))
    if is_plain {
      expect heard == [cleared("a.txt")] and embossed() == []
    } else {
      expect heard == ["a.txt is gone.", no_chapter("a.txt.brf")]
      expect braille() == lines(first_offer) and offer() is none
    }
  })
}

test "a start says nothing of an offer that it removes, and keeps braille that it never made"
    with scenarios {
  with_book(() => {
    watcher = start_offered()
    expect heard_saving(watcher, "a.txt", "ten") == offered("with 0 of 1 correction", "2")
    _ = stop(watcher)
    for name in ["a.txt", "a.txt.brf"] { remove(name) }
    save("z.txt.brf", "ONE")
    expect heard_at_start(start_watching()) == [no_chapter("z.txt.brf"), "No chapters found."]
    expect embossed() == ["z.txt.brf"]
  })
}

test "an offer that I accept as I rename its chapter is kept, and moved in when that's back"
    with scenarios {
  with_book(() => {
    var watcher = start_offered()
    is_stopped = each(false, true)
    if is_stopped { _ = stop(watcher) }
    remove("a.txt.brf")
    rename("a.txt", "c.txt")
    if is_stopped { watcher = start_command(command) }
    (gone, others): (List<Text>, List<Text>) = if is_stopped {
      ([], ["1 chapter, none out of date."])
    } else {
      (["a.txt is gone."], [])
    }

    heard = heard_from(watcher, 3m, () => {}).filter(line => not line.starts_with(report.greeting))
    expect heard == gone + [no_chapter(offer_name), "c.txt is ready."] + others
    expect offer() == lines(first_offer)
    expect read_file("book/c.txt.brf") == lines("ZERO/ONE/TWO/THREE/FOUR/SIX")
    expect heard_from(watcher, () => rename("c.txt", "a.txt")).sorted()
      == [with_corrections, cleared("c.txt")]
    expect embossed() == ["a.txt.brf"] and braille() == lines(first_offer)
  })
}

// Returns the files to be embossed that have the correction in `first_mine`.
fn holding_correction() -> List<Text> {
  embossed().filter(name => (read_file("book/{name}") else "").lines().has("2"))
}

test "whatever becomes of my braille, a gone chapter leaves one copy of my correction"
    with scenarios {
  with_book(() => {
    var watcher = start_watching()
    _ = heard_saving(watcher, "a.txt", "one/two/three/four/five")
    _ = heard_saving(watcher, "a.txt.brf", first_mine)
    is_plain = each(false, true)
    _ = heard_saving(watcher, "a.txt", if is_plain { "ten" } else { "two/six" })
    (fate, is_stopped) = (each(Fate.all), each(false, true))
    if is_stopped { _ = stop(watcher) }
    meet(fate)
    was_held = not holding_correction().is_empty()
    remove("a.txt")
    if is_stopped { watcher = start_command(command) }
    wait(3m)
    expect not watcher.stdout().contains(not_carried)
    _ = restart(watcher)
    if is_plain { expect offer() is none } else { expect holding_correction().size == 1 }
    expect holding_correction().is_empty() != was_held and has_nothing_hidden()
  })
}

test "a gone chapter's offer stays, at whatever instant I delete my braille to accept it"
    with scenarios {
  set_time_limit(300s)
  with_book(() => {
    _ = start_offered()
    _ = meddle_in(:clearing, () => if offer() is not none { remove("a.txt.brf") })
    expect holding_correction().size == 1 and has_nothing_hidden()
  })
}

test "after a kill at any instant, a gone chapter's offer still has my only correction"
    with scenarios {
  set_time_limit(300s)
  with_book(() => {
    watcher = start_offered()
    remove("a.txt.brf")
    _ = meddle_in(:clearing, () => watcher.signal(:kill))
    _ = restart(watcher)
    expect holding_correction() == [offer_name]
  })
}

test "after a kill at any instant, a gone chapter's offer is removed in silence" with scenarios {
  set_time_limit(300s)
  with_book(() => {
    watcher = start_offered()
    _ = meddle_in(:clearing, () => watcher.signal(:kill))
    expect heard_at_start(restart(watcher)) == [no_chapter("a.txt.brf"), "No chapters found."]
    expect embossed() == ["a.txt.brf"] and braille() == lines(first_mine) and has_nothing_hidden()
  })
}

test "a change to the offer survives, at whatever instant of its chapter's clearing it's saved"
    with scenarios {
  set_time_limit(300s)
  with_book(() => {
    _ = start_offered()
    meddled = meddle_in(:clearing, () => save(offer_name, "by hand"))
    expect offer() == (if meddled { some("by hand") } else { none }) and has_nothing_hidden()
  })
}
