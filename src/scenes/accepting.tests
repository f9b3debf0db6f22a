// Accepting an offer.
import server/scenarios { read_file, start_command, wait }
import ../main { with_book }
import ./helpers {
  Accepting, DiskKind, accept, braille, command, conversions, first_mine, first_offer,
  heard_at_start, heard_from, heard_saving, is_kept, is_tidy, kept_as_first, lacking, lines,
  lose_records, meddle_in, offer, offer_name, offered, remove, restart, save, start_corrected,
  start_offered, start_watching, stop, use_disk, with_corrections,
}

test "an accepted offer is my correction of its conversion, across restarts" with scenarios {
  with_book(() => {
    use_disk(each(DiskKind.all))
    var watcher = start_offered()
    (how, runs) = (each(Accepting.all), conversions())
    if each(true, false) {
      expect heard_from(watcher, 5m, () => accept(how)) == [with_corrections]
    } else {
      _ = stop(watcher)
      accept(how)
      watcher = start_watching()
      expect heard_at_start(watcher) == [with_corrections, "1 chapter, none out of date."]
    }

    expect braille() == lines(first_offer) and is_tidy() and conversions() == runs
    watcher = restart(watcher)
    expect heard_at_start(watcher) == [is_kept, "1 chapter, none out of date."]
    expect heard_saving(watcher, "a.txt", "zero/one/two/three/four/ten")
      == offered("with 1 of 1 correction")
    expect offer() == lines("ZERO/ONE/2/THREE/FOUR/TEN")
  })
}

test "an offer is accepted with my changes" with scenarios {
  with_book(() => {
    mine = "ONE/2/THREE/NOTE/FOUR"
    watcher = start_corrected(mine)
    expect heard_saving(watcher, "a.txt", "one/too/three/four/five/six")
      == offered("with 2 of 3 corrections", "2")
    expect offer() == lines("ONE/TOO/THREE/NOTE/FOUR/SIX")
    how = each(Accepting.all)
    changed = lines("ONE/2/THREE/NOTE/FOUR/SIX")
    save(offer_name, changed)
    if how is :rename_offer | :copy_offer or each(true, false) { wait(5s) }
    kept: List<Text> = if how is :copy_offer { [kept_as_first] } else { [] }
    expect heard_from(watcher, () => accept(how)) == kept + [with_corrections]
    expect braille() == changed and offer() is none
    if how is :rename_mine { expect read_file("old.brf") == lines(mine) }
  })
}

test "a stale offer is moved in, but is out of date and gets a new offer" with scenarios {
  with_book(() => {
    watcher = start_offered()
    changed = "ZERO/1/2/THREE/FOUR/SIX"
    expect heard_saving(watcher, offer_name, changed) == []
    expect heard_saving(watcher, "a.txt", "zero/one/two/three/four/ten") == lacking
    expect braille() == lines(first_mine) and offer() == lines(changed)
    how = each(Accepting.delete_mine, :rename_offer)
    expect heard_from(watcher, () => accept(how)) == offered("with 1 of 1 correction")
    expect braille() == lines(changed) and offer() == lines("ZERO/1/2/THREE/FOUR/TEN")
  })
}

test "an offer is stale for another command, or if the chapter went back" with scenarios {
  with_book(() => {
    start_offered().signal(:kill)
    wait(1s)
    accept(each(Accepting.all))
    is_reverted = each(true, false)
    if is_reverted { save("a.txt", lines("one/two/three/four/five")) }
    watcher = start_command(if is_reverted { command } else { `book other {in} {out}` })
    wait(each(500ms, 1500ms))  // No new conversion has been made yet.
    expect stop(watcher).last() == "Stopped. 1 chapter, 1 out of date."
  })
}

test "with no offer, deleted braille is made plain" with scenarios {
  with_book(() => {
    expect heard_from(start_offered(), () => for name in [offer_name, "a.txt.brf"] { remove(name) })
      == ["a.txt is ready."]
    expect braille() == lines("ZERO/ONE/TWO/THREE/FOUR/SIX") and is_tidy()
  })
}

test "copying my braille over the offer accepts nothing" with scenarios {
  with_book(() => {
    watcher = start_offered()
    expect heard_saving(watcher, offer_name, first_mine) == []
    expect heard_at_start(restart(watcher)).last() == "1 chapter, 1 out of date."
  })
}

test "an offer whose record is lost is moved in as out of date" with scenarios {
  with_book(() => {
    start_offered().signal(:kill)
    lose_records()
    remove("a.txt.brf")
    wait(1s)
    expect heard_at_start(start_watching())
      == offered("without your corrections") + ["1 chapter, 1 out of date."]
    expect braille() == lines(first_offer)
  })
}

test "braille that's deleted during a conversion gets the offer, and not plain braille"
    with scenarios {
  with_book(() => {
    watcher = start_offered()
    save("a.txt", lines("zero/one/two/three/four/ten"))
    wait(1500ms)
    expect heard_from(watcher, () => remove("a.txt.brf"))[1..] == offered("with 1 of 1 correction")
    expect braille() == lines(first_offer) and offer() == lines("ZERO/ONE/2/THREE/FOUR/TEN")
  })
}

test "an offer that's accepted at any instant keeps my correction, and is only ready if it's new"
    with scenarios {
  set_time_limit(300s)
  with_book(() => {
    watcher = start_offered()
    how = each(Accepting.delete_mine, :rename_offer, :copy_offer)
    if not meddle_in(:remaking, () => accept(how)) { return }
    newest = lines("ZERO/ONE/2/THREE/FOUR/TEN")
    tally = stop(watcher).last()
    if braille() == newest {
      expect tally == "Stopped. 1 chapter, none out of date." and is_tidy()
    } else {
      expect braille() == lines(first_offer) and offer() == newest
      expect tally == "Stopped. 1 chapter, 1 out of date." and is_tidy(has_offer: true)
    }
  })
}
