// A gone chapter's braille is removed, unless it's a person's work. A chapter that's still there
// keeps its braille.
import io
import unix
import server/scenarios { HostProcess, becomes_true, main_host, read_file, start_command, wait }
import ../main { with_book }
import ./helpers {
  DiskKind, Saving, Work, aside_for, braille, by_hand, cleared, close, command, correct, embossed,
  has_nothing_hidden, heard_at_start, heard_from, heard_saving, hide_open_files, lines, link,
  make_folder, meddle_at, meddle_in, mode_of, no_chapter, open_by_hand, remove, rename, restart,
  save, save_and_convert, set_mode, start_watching, stop, use_disk,
}

fn start_with_two() -> HostProcess {
  save("a.txt", lines("one"))
  save("b.txt", lines("two"))
  start_watching()
}

test "a deleted chapter's braille goes once that has settled, and is made again if it comes back"
    with scenarios {
  with_book(() => {
    use_disk(each(DiskKind.all))
    watcher = start_with_two()
    expect heard_from(watcher, 900ms, () => remove("a.txt")) == [] and braille() == lines("ONE")
    expect heard_from(watcher, 200ms, () => {}) == [cleared("a.txt")]
    expect heard_from(watcher, 5m, () => {}) == [] and has_nothing_hidden()
    expect embossed() == ["b.txt.brf"] and read_file("book/b.txt.brf") == lines("TWO")
    expect read_file("runs") == "one\n\ntwo\n\n"
    expect heard_saving(watcher, "a.txt", "one") == ["a.txt is ready."]
    expect braille() == lines("ONE")
  })
}

test "a deleted chapter's braille is removed, even if nothing reported the deletion"
    with scenarios {
  with_book(() => {
    watcher = start_watching()
    heard = heard_from(watcher, 5m, () => if each(true, false) {
      remove("a.txt")
    } else {
      main_host().edit_disk(disk => { _ = disk.files.swap_remove("book/a.txt") })
    })

    expect heard == [cleared("a.txt")] and braille() is none
    expect heard_from(watcher, () => save("a.txt", "one")) == ["a.txt is ready."]
  })
}

test "a renamed chapter only has braille under its new name" with scenarios {
  with_book(() => {
    watcher = start_with_two()
    expect heard_from(watcher, () => rename("a.txt", "c.txt")).sorted()
      == [cleared("a.txt"), "c.txt is ready."]
    expect embossed() == ["b.txt.brf", "c.txt.brf"] and read_file("book/c.txt.brf") == lines("ONE")
    expect stop(watcher) == ["Stopped. 2 chapters, none out of date."]
  })
}

test "a chapter whose braille I deleted too is only gone" with scenarios {
  with_book(() => {
    heard = heard_from(start_with_two(), 5m, () => {
      remove("a.txt")
      wait(500ms)
      remove("a.txt.brf")
    })

    expect heard == ["a.txt is gone."] and embossed() == ["b.txt.brf"]
  })
}

test "braille that moved with its folder stays, and so does a folder that's left empty"
    with scenarios {
  with_book(() => {
    watcher = start_with_two()
    make_folder("v")
    expect heard_saving(watcher, "v/e.txt", "ten") == ["v/e.txt is ready."]
    expect heard_from(watcher, () => rename("v", "w")) == ["v/e.txt is gone.", "w/e.txt is ready."]
    expect read_file("book/w/e.txt.brf") == lines("TEN")
    expect heard_from(watcher, () => by_hand(() => io.rename("book/w/e.txt", "e.txt")))
      == [cleared("w/e.txt")]
    expect mode_of("w") is not none and embossed() == ["a.txt.brf", "b.txt.brf"]
  })
}

test "a gone chapter's corrected or restored braille stays" with scenarios {
  with_book(() => {
    watcher = start_watching()
    save_and_convert(watcher, "two")
    mine = each("by hand", "ONE")
    save("a.txt.brf", mine)
    wait(each(0s, 5s))
    expect heard_from(watcher, 5m, () => remove("a.txt"))
      == ["a.txt is gone.", no_chapter("a.txt.brf")]
    expect heard_at_start(restart(watcher)) == [no_chapter("a.txt.brf"), "No chapters found."]
      and braille() == mine
  })
}

test "a gone chapter's open braille is removed once it's closed unchanged" with scenarios {
  with_book(() => {
    watcher = start_watching()
    var editor = some(open_by_hand("a.txt.brf"))
    expect heard_from(watcher, 5m, () => remove("a.txt"))
      == ["a.txt is gone.", no_chapter("a.txt.brf")]
    expect braille() == "ONE"
    expect heard_from(watcher, () => close(edit editor)) == [cleared("a.txt")]
    expect embossed() == []
  })
}

test "a chapter that went while the program was stopped is cleared away before the first tally"
    with scenarios {
  with_book(() => {
    _ = stop(start_with_two())
    save("proof.brf", lines("ONE"))
    remove("a.txt")
    var watcher = start_watching()
    expect heard_at_start(watcher) == [cleared("a.txt"), "1 chapter, none out of date."]
    expect embossed() == ["b.txt.brf", "proof.brf"] and read_file("book/proof.brf") == lines("ONE")
    watcher = restart(watcher)
    expect heard_at_start(watcher) == ["1 chapter, none out of date."]
    _ = stop(watcher)
    remove("b.txt")
    expect heard_at_start(start_watching()) == [cleared("b.txt"), "No chapters found."]
  })
}

test "a file that --type leaves out keeps its braille until it goes" with scenarios {
  with_book(() => {
    var watcher = start_with_two()
    expect heard_saving(watcher, "d.md", "ten") == ["d.md is ready."]
    _ = stop(watcher)
    watcher = start_command("--type txt {command}")
    wait(3m)
    rename("d.md", "d.md~")
    wait(500ms)
    save("d.md", lines("six"))
    wait(5s)
    expect heard_at_start(watcher) == ["2 chapters, none out of date."]
    expect read_file("book/d.md.brf") == lines("TEN")
    if each(true, false) {
      expect heard_from(watcher, 2s, () => remove("d.md")) == [cleared("d.md")]
    } else {
      _ = stop(watcher)
      remove("d.md")
      watcher = start_watching("--type txt {command}")
      expect heard_at_start(watcher) == [cleared("d.md"), "2 chapters, none out of date."]
    }

    expect embossed() == ["a.txt.brf", "b.txt.brf"]
  })
}

test "braille that can't be removed or read yet is tried again each minute" with scenarios {
  with_book(() => {
    make_folder("v")
    save("v/e.txt", "ten")
    var watcher = start_watching()
    (name, mode) = each(("v", 0o500), ("v/e.txt.brf", 0), (".fresh-braille", 0))
    heard = heard_from(watcher, () => {
      remove("v/e.txt")
      set_mode(name, mode)
    })

    kept = no_chapter("v/e.txt.brf")
    expect heard == ["v/e.txt is gone.", kept]
    watcher = restart(watcher)
    wait(3m)
    expect heard_at_start(watcher).filter(line => line.contains("v/e.txt")) == [kept]
    expect watcher.stderr() == ""
    expect heard_from(watcher, 70s, () => set_mode(name, 0o700)).has(cleared("v/e.txt"))
    expect embossed() == ["a.txt.brf"]
  })
}

test "a full disk doesn't hold up a removal" with scenarios {
  with_book(() => {
    heard = heard_from(start_watching(), () => {
      remove("a.txt")
      main_host().edit_disk(disk => disk.free_bytes = 0)
    })

    expect heard == [cleared("a.txt")] and embossed() == []
  })
}

test "braille stays while its chapter is saved by renaming" with scenarios {
  with_book(() => {
    heard = heard_from(start_with_two(), () => {
      rename("a.txt", "a.txt~")
      for tenth in 0..50 {
        if tenth == 9 { save("a.txt", lines("six")) }
        expect braille() == lines("ONE") or braille() == lines("SIX")
        wait(100ms)
      }
    })

    expect heard == ["a.txt is ready."] and braille() == lines("SIX")
  })
}

test "a save by renaming loses no braille, at whatever instant of a turn it begins" with scenarios {
  set_time_limit(300s)
  with_book(() => {
    watcher = start_watching()
    save("a.txt", "two")
    _ = meddle_at(
      Work.converting.operations,
      () => { _ = becomes_true(5s, () => read_file("book/a.txt") is none) },
      () => rename("a.txt", "a.txt~"),
    )

    wait(500ms)
    save("a.txt", "fail")
    wait(5s)
    expect braille() is some("ONE" | "TWO") and not watcher.stdout().contains("gone")
  })
}

type Hiding = locked | locked_folder | dangling_link | linked_folder

test "a chapter that's only out of reach keeps its braille" with scenarios {
  with_book(() => {
    make_folder("v")
    save("v/e.txt", "ten")
    watcher = start_watching()
    how = each(Hiding.all)
    match how {
      :locked => set_mode("v/e.txt", 0)
      :locked_folder => set_mode("v", 0o300)
      :dangling_link => {
        remove("v/e.txt")
        link("v/e.txt", "nowhere")
      }
      :linked_folder => {
        rename("v", ".v")
        link("v", ".v")
      }
    }

    wait(3m)
    _ = restart(watcher)
    folder = if how is :linked_folder { ".v" } else { "v" }
    expect read_file("book/{folder}/e.txt.brf") == "TEN"
  })
}

test "on a disk that ignores case, a chapter whose capitals changed is neither gone nor two"
    with scenarios {
  with_book(() => {
    main_host().edit_disk(disk => disk.ignores_case = true)
    _ = stop(start_watching())
    rename("a.txt", "a.txt~")
    rename("a.txt~", "A.txt")
    expect heard_at_start(start_watching()) == ["A.txt is ready.", "1 chapter, none out of date."]
    expect embossed() == ["a.txt.brf"]
  })
}

fn times_cleared(watcher: HostProcess) -> Int { watcher.stdout().count(cleared("a.txt")) }

test "a chapter that comes back while its braille still has its name keeps it" with scenarios {
  set_time_limit(300s)
  with_book(() => {
    watcher = start_watching()
    text = each("six", "fail")
    meddled = meddle_in(:clearing, () => {
      if braille() is not none { save("in time", "") }
      save("a.txt", text)
    })

    if not meddled { return }
    was_cleared = times_cleared(watcher) == 1
    if read_file("book/in time") is not none { expect not was_cleared }
    expect braille()
      == if text == "six" { some("SIX") } else if was_cleared { none } else { some("ONE") }
    expect has_nothing_hidden()
  })
}

test "a correction survives, at whatever instant of its chapter's clearing it's saved"
    with scenarios {
  set_time_limit(300s)
  with_book(() => {
    use_disk(each(DiskKind.local, :nfs))
    how = each(Saving.all)
    _ = start_watching()
    meddled = meddle_in(:clearing, () => correct(how))
    expect braille() == (if meddled { some("by hand") } else { none }) and has_nothing_hidden()
    expect embossed().all(name => name == "a.txt.brf")
  })
}

test "after a stop or a kill at any instant, a gone chapter's braille is removed and I'm told"
    with scenarios {
  set_time_limit(300s)
  with_book(() => {
    if each(true, false) {
      use_disk(:nfs)
      hide_open_files()
    }

    watcher = start_watching()
    signal = each(unix.SignalKind.term, :kill)
    _ = meddle_in(:clearing, () => watcher.signal(signal))

    // Only a kill between the line and the renaming of its note makes it come again.
    has_note = read_file("book/.fresh-braille/removing") is not none
    if signal is :term { expect not has_note and has_nothing_hidden() }
    restarted = restart(watcher)
    expect times_cleared(watcher) <= 1
    told: List<Text> = if has_note or times_cleared(watcher) == 0 { [cleared("a.txt")] } else { [] }
    expect heard_at_start(restarted) == told + ["No chapters found."]
    expect embossed() == [] and has_nothing_hidden()
    expect heard_at_start(restart(restarted)) == ["No chapters found."]
  })
}

test "after any crash or disk fault, only the gone chapter's braille is removed" with scenarios {
  with_book(() => {
    watcher = start_with_two()
    remove("a.txt")
    simulate(() => wait(5s))
    watcher.signal(:kill)
    wait(1m)
    restarted = start_watching()
    expect embossed() == ["b.txt.brf"] and has_nothing_hidden()
    expect (times_cleared(watcher), times_cleared(restarted)) is (1, 0) | (0, 1) | (1, 1)
  })
}

test "braille that a start couldn't put back gets its own name at a sweep, and is then removed"
    with scenarios {
  with_book(() => {
    start_watching().signal(:kill)
    for name in ["a.txt", "a.txt.brf"] { remove(name) }
    wait(1s)
    heard = heard_from(start_watching(), 70s, () => {
      save(".fresh-braille/removing", "a.txt.brf")
      save(aside_for("a.txt.brf"), "ONE")
    })

    expect heard == [cleared("a.txt")] and embossed() == [] and has_nothing_hidden()
  })
}
