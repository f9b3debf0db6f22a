// Who may read first braille, the program's own copies, and offers.
import file_details
import io
import server/scenarios { becomes_true, main_host, read_file, start_command, wait }
import ../main { with_book }
import ./helpers {
  Accepting, DiskKind, Work, accept, braille, by_hand, command, conversions, copies_of,
  files_holding, first_mine, first_offer, heard_at_start, heard_from, heard_saving, in_book, lines,
  lose_records, meddle_at, meddle_in, mode_of, offer, offer_name, open_by_hand, remove, restart,
  save, save_and_convert, second_mine, set_converter, set_mode, start_corrected, start_offered,
  start_watching, stop, use_disk, with_corrections,
}

test "first braille is as private as its chapter, and later braille keeps its own mode"
    with scenarios {
  with_book(() => {
    (chapter_mode, braille_mode) =
      each((0o600, 0o600), (0o640, 0o640), (0o604, 0o604), (0o444, 0o644), (0o666, 0o644))
    set_mode("a.txt", chapter_mode)
    watcher = start_watching()
    expect mode_of("a.txt.brf") == braille_mode
    set_mode("a.txt.brf", 0o644)
    set_mode("a.txt", 0o600)
    save_and_convert(watcher, "two")
    expect mode_of("a.txt.brf") == 0o644
  })
}

test "first braille has the usual permissions for just those who may read its chapter"
    with scenarios {
  with_book(() => {
    (umask, usual) = each((0o022, (4, 4)), (0o002, (6, 4)), (0o000, (6, 6)), (0o077, (0, 0)))
    (group, others) = (each(0..8), each(0..8))
    main_host().edit_disk(disk => disk.default_umask = umask)
    set_mode("a.txt", 0o400 + 8 * group + others)
    _ = start_watching()
    expect mode_of("a.txt.brf")
      == 0o600 + 8 * (if group >= 4 { usual.0 } else { 0 }) + if others >= 4 { usual.1 } else { 0 }
  })
}

test "a chapter that's for one group gives no braille to another" with scenarios {
  with_book(() => {
    (is_shared_folder, chapter_group, mode) = (each(false, true), each(0, 7), each(0o640, 0o644))
    by_hand(() => {
      file_details.chown("book", none, 7)
      file_details.chmod("book", if is_shared_folder { 0o2755 } else { 0o755 })
      file_details.chown("book/a.txt", none, chapter_group)
    })

    set_mode("a.txt", mode)
    _ = start_watching()
    braille_group = if is_shared_folder { 7 } else { 0 }
    expect mode_of("a.txt.brf")
      == if mode == 0o640 and braille_group != chapter_group { 0o600 } else { mode }
  })
}

test "no file shows a private chapter's first braille, at any instant" with scenarios {
  set_time_limit(120s)
  with_book(() => {
    use_disk(each(DiskKind.local, :nfs))
    _ = start_watching()
    set_mode("a.txt", 0o600)
    remove("a.txt.brf")
    _ = meddle_in(:converting, () => {
      expect files_holding("TWO").all(name => mode_of(name) == 0o600)
    })

    expect braille() == "TWO" and mode_of("a.txt.brf") == 0o600
  })
}

test "public braille that's deleted at any instant passes on no permissions" with scenarios {
  set_time_limit(120s)
  with_book(() => {
    _ = start_watching()
    set_mode("a.txt", 0o600)
    save("a.txt", "two")
    deleted = meddle_at(Work.converting.operations, () => wait(2500ms), () => remove("a.txt.brf"))

    // Just after the exchange, an empty name gets the old braille back, as it does after a crash.
    has_predecessor = deleted is none or braille() == "ONE"
    wait(10s)
    expect braille() == "TWO"
      and mode_of("a.txt.brf") == if has_predecessor { 0o644 } else { 0o600 }
  })
}

test "a private copy is kept of the latest conversion, and of no other" with scenarios {
  with_book(() => {
    main_host().edit_disk(disk => disk.default_umask = 0)
    save_and_convert(start_watching(), "two")
    [kept] = copies_of("TWO") else panic("there isn't one copy")
    expect mode_of(kept) == 0o600 and mode_of(kept.cut_last('/').0) == 0o700
    expect copies_of("ONE") == []
  })
}

test "braille that's found as it was placed is copied, if its copy is lost or damaged"
    with scenarios {
  with_book(() => {
    watcher = start_watching()
    [kept] = copies_of("ONE") else panic("there isn't one copy")
    if each(true, false) {
      save(kept, "damaged")
    } else {
      by_hand(() => io.remove_tree(in_book(kept.cut_last('/').0)))
    }

    save("a.txt", each("one", "fail"))
    _ = restart(watcher)
    expect copies_of("ONE") == [kept] and mode_of(kept) == 0o600
  })
}

test "an offer gets my braille's permissions each time" with scenarios {
  with_book(() => {
    watcher = start_offered()
    for mode in [0o600, 0o664, 0o440] {
      set_mode("a.txt.brf", mode)
      _ = heard_saving(watcher, "a.txt", "two/{mode}")
      expect offer() == lines("2/{mode}") and mode_of(offer_name) == mode
    }
  })
}

test "braille from before the program gets a plain offer, which is just as private" with scenarios {
  with_book(() => {
    for (name, text) in [("b.txt", "one"), ("b.txt.brf", "MINE")] {
      save(name, lines(text))
      set_mode(name, 0o600)
    }

    watcher = start_watching()
    expect heard_at_start(watcher)[1..4] == [
      "b.txt is out of date. Its braille may hold hand corrections.",
      "New braille is in b.txt.to-check.brf, without your corrections.",
      "To accept it, rename or delete b.txt.brf.",
    ]
    expect read_file("book/b.txt.to-check.brf") == lines("ONE")
    expect (files_holding(lines("ONE")) + files_holding(lines("MINE"))).all(
      name => mode_of(name) == 0o600
    )
    expect heard_from(watcher, 5m, () => remove("b.txt.brf")) == ["b.txt is ready."]
    expect read_file("book/b.txt.brf") == lines("ONE") and mode_of("b.txt.brf") == 0o600
  })
}

test "a waiting offer becomes as private as my braille, with no line and no conversion"
    with scenarios {
  with_book(() => {
    var watcher = start_offered()
    expect mode_of("a.txt.brf") == 0o644 and mode_of(offer_name) == 0o644
    (mode, runs) = (each(0o600, 0o640), conversions())
    if each(true, false) {
      expect heard_from(watcher, 1100ms, () => set_mode("a.txt.brf", mode)) == []
    } else {
      _ = stop(watcher)
      set_mode("a.txt.brf", mode)
      watcher = start_command(command)
      expect becomes_true(5s, () => watcher.stdout().contains("1 chapter"))
    }

    expect mode_of(offer_name) == mode and offer() == lines(first_offer)
    expect heard_from(watcher, 3m, () => {}) == [] and conversions() == runs
    expect heard_from(watcher, () => accept(:delete_mine)) == [with_corrections]
    expect mode_of("a.txt.brf") == mode
  })
}

fn offer_conversions() -> Int { (read_file("runs") else "").count("zero") }

type Bits = Int where 0 <= it <= 0o77

// What else is going on while the offer waits.
type Circumstance =
  | all_well
  | offer_changed
  | offer_unknown
  | offer_open
  | converter_down
  | chapter_locked
  | chapter_gone

test "a waiting offer loses just what my braille lacks, whatever else is going on" (
  mine: Bits,
  offered_bits: Bits,
) with scenarios {
  set_time_limit(120s)
  with_book(() => {
    var watcher = start_offered(), editor: io.File? = none
    circumstance = each(Circumstance.all)
    match circumstance {
      :all_well => {}
      :offer_changed => save(offer_name, "by hand")
      :offer_unknown => lose_records()
      :offer_open => editor = open_by_hand(offer_name)
      :converter_down => set_converter(:broken)
      :chapter_locked => set_mode("a.txt", 0)
      :chapter_gone => {
        save(offer_name, "by hand")
        remove("a.txt")
      }
    }

    save("a.txt.brf", lines(second_mine))
    watcher = restart(watcher)
    wait(5s)
    (contents, runs) = (offer(), offer_conversions())
    heard = heard_from(watcher, () => {
      set_mode("a.txt.brf", 0o400 + mine)
      set_mode(offer_name, 0o700 + offered_bits)
    })

    expect mode_of(offer_name) == 0o700 + (mine & offered_bits) and offer() == contents
    expect mode_of("a.txt.brf") == 0o400 + mine and heard == []

    // Any change of mine tries again to remake an offer that's open, but the program's own doesn't.
    expect offer_conversions() == runs + if editor is none { 0 } else { 1 }
  })
}

test "accepting gives nobody more than my braille did, even if I've just opened the offer up" (
  mine: Bits,
) with scenarios {
  set_time_limit(120s)
  with_book(() => {
    var watcher = start_corrected(each(first_mine, "ONE/TWO/THREE/FOUR/5"))
    set_mode("a.txt.brf", 0o600 + mine)
    _ = heard_saving(watcher, "a.txt", "zero/one/two/three/four/six")
    match each("at rest", "converting", "stopped") {
      "converting" => {
        save("a.txt.brf", lines(second_mine))
        wait(1500ms)
      }
      "stopped" => _ = stop(watcher)
      else => {}
    }

    set_mode(offer_name, 0o666)
    accept(each(Accepting.delete_mine, :rename_offer))
    if watcher.exit_code() is not none { watcher = start_command(command) }
    wait(10s)
    expect mode_of("a.txt.brf") == 0o600 + (mine & 0o66) and offer() is none
  })
}

test "an offer gives nothing to its group if my braille is for another" with scenarios {
  with_book(() => {
    _ = start_offered()
    mode = each(0o640, 0o604, 0o644)
    by_hand(() => file_details.chown("book/a.txt.brf", none, 7))
    set_mode("a.txt.brf", mode)
    wait(2s)
    expect mode_of(offer_name) == if mode == 0o644 { mode } else { 0o600 }
  })
}
