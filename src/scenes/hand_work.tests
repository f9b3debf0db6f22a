// Braille that was corrected by hand is never overwritten, and doesn't stay hidden after a crash.
import server/scenarios { HostProcess, read_file, start_command, wait }
import ../names
import ../main { with_book }
import ./helpers {
  DiskKind, Rearranging, Saving, Tenths, Work, aside_for, braille, cleared, close, command,
  conversions, correct, correct_through, files_holding, heard_at_start, heard_from, is_tidy,
  make_folder, meddle_at, meddle_in, offer, open_by_hand, rearrange, remove, rename, save, set_mode,
  start_watching, stop, use_disk,
}

test "a correction is kept until it's moved out of the way" with scenarios {
  with_book(() => {
    watcher = start_watching()
    expect heard_from(watcher, () => save("a.txt.brf", "by hand"))
      == ["a.txt has braille that was corrected by hand. It is kept."]
    expect heard_from(watcher, () => save("a.txt.brf", "by hand, again")) == []
    save("a.txt.brf", "by hand")
    expect heard_from(watcher, () => save("a.txt", "two")) == [
      "a.txt is out of date. Its braille may hold hand corrections.",
      "New braille is in a.txt.to-check.brf, with 0 of 1 correction.",
      "Not carried, by line of a.txt.brf: 1.",
      "To accept it, rename or delete a.txt.brf.",
    ]
    expect braille() == "by hand"
    expect heard_from(watcher, () => remove("a.txt.brf")) == ["a.txt is ready."]
    expect braille() == "TWO" and is_tidy()
  })
}

test "a correction that can't be read is kept, and its chapter is named" with scenarios {
  with_book(() => {
    heard = heard_from(start_watching(), 5m, () => {
      save("a.txt.brf", "by hand")
      set_mode("a.txt.brf", 0)
      save("a.txt", "two")
    })

    expect heard == ["a.txt is out of date. File problem: access is denied."]
    expect braille() == "by hand" and is_tidy()
  })
}

test "braille that's open for writing is replaced once it's closed unchanged" with scenarios {
  with_book(() => {
    watcher = start_watching()
    var editor = some(open_by_hand("a.txt.brf"))
    expect heard_from(watcher, 5m, () => save("a.txt", "two"))
      == ["a.txt is out of date. Its braille is open in another program."]
    expect braille() == "ONE"
    expect heard_from(watcher, () => close(edit editor)) == ["a.txt is ready."]
    expect braille() == "TWO"
  })
}

fn was_offered(watcher: HostProcess) -> Bool { watcher.stdout().contains("New braille is in ") }

test "a correction survives, at whatever instant it's saved" with scenarios {
  set_time_limit(120s)
  with_book(() => {
    use_disk(each(DiskKind.all))
    how = each(Saving.all)
    watcher = start_watching()
    meddled = meddle_in(:converting, () => correct(how))
    expect braille() == (if meddled { "by hand" } else { "TWO" }) and is_tidy(was_offered(watcher))
  })
}

test "a correction survives, at whatever instant its editor opens the file" with scenarios {
  set_time_limit(120s)
  with_book(() => {
    _ = start_watching()
    save("a.txt", "two")
    editor = meddle_at(Work.converting.operations, () => wait(5s), () => open_by_hand("a.txt.brf"))
    wait(10s)
    if editor is some(file) { correct_through(file) }
    expect braille() == (if editor is none { "TWO" } else { "by hand" }) and is_tidy()
  })
}

test "a stop at any instant leaves whole braille, or the correction saved with it" with scenarios {
  set_time_limit(120s)
  with_book(() => {
    use_disk(each(DiskKind.local, :nfs))
    is_corrected = each(true, false)
    watcher = start_watching()
    meddled = meddle_in(:converting, () => {
      if is_corrected { correct(:by_rename) }
      watcher.signal(:term)
    })

    // A turn that has begun to place its braille goes on to offer it.
    has_offer = meddled and is_corrected and offer() == "TWO"
    expect is_tidy(has_offer) and (watcher.exit_code() == 143) == meddled
    if meddled and is_corrected {
      expect braille() == "by hand"
    } else {
      expect braille()
        == if watcher.stdout().contains("a.txt is out of date.") { "ONE" } else { "TWO" }
    }
  })
}

type Step = edit_chapter(Wording) | correct_braille | delete_braille | restart | pause(Tenths)

type Wording = first | second | fail_here

type Session = List<Step> where it.size <= 12

test "after any day's work, the braille is the correction or else matches the chapter" (
  steps: Session,
) with scenarios {
  set_time_limit(120s)
  with_book(() => {
    var watcher = start_watching(), text = "one", is_corrected = false
    for step in steps {
      match step {
        :edit_chapter(wording) => {
          text = wording.name
          save("a.txt", text)
        }
        :correct_braille => {
          is_corrected = true
          save("a.txt.brf", "by hand")
        }
        :delete_braille => {
          is_corrected = false
          remove("a.txt.brf")
        }
        :restart => {
          watcher.signal(:kill)
          _ = watcher.wait_for_exit(1s)
          watcher = start_command(command)
        }
        :pause(tenths) => wait(100ms * tenths)
      }

      expect braille() is none | some("ONE" | "FIRST" | "SECOND" | "by hand")
    }

    wait(10s)
    expect read_file("book/a.txt") == text
    if is_corrected {
      expect braille() == "by hand"
    } else if text == "fail_here" {
      expect watcher.stdout().contains("a.txt is out of date.")
    } else {
      expect braille() == text.upper_ascii()
    }

    settled = conversions()
    wait(3m)
    expect conversions() == settled
  })
}

test "a correction that a crash left hidden is shown, even if its chapter has gone" with scenarios {
  with_book(() => {
    start_watching().signal(:kill)
    save(aside_for("a.txt.brf"), "by hand")
    rename("a.txt", "b.txt")
    expect heard_at_start(start_watching()) == [
      "Braille that may hold hand corrections was found, and is kept as recovered-1.brf.",
      cleared("a.txt"),
      "b.txt is ready.",
      "1 chapter, none out of date.",
    ]
    expect files_holding("by hand") == ["recovered-1.brf"] and braille() is none
  })
}

test "a hidden correction that can't be moved is named once" with scenarios {
  with_book(() => {
    stray = "v1/{aside_for("v1/b.txt.brf")}"
    make_folder("v1")
    save(stray, "by hand")
    set_mode("v1", 0o500)
    watcher = start_watching()
    wait(5m)
    expect heard_at_start(watcher) == [
      "Braille that may hold hand corrections can't be moved from the hidden file {stray}.",
      "a.txt is ready.",
      "1 chapter, none out of date.",
    ]
  })
}

test "a hidden correction is put back if its chapter is there, and else shown by the stop"
    with scenarios {
  with_book(() => {
    start_watching().signal(:kill)
    save(aside_for("a.txt.brf"), "by hand")
    watcher = start_watching()
    expect files_holding("by hand") == ["a.txt.brf"]
    save("recovered-1.brf", "earlier")
    save(aside_for("b.txt.brf"), "stray")
    expect stop(watcher) == [
      "Braille that may hold hand corrections was found, and is kept as recovered-2.brf.",
      "Stopped. 1 chapter, none out of date.",
    ]
    expect files_holding("stray") == ["recovered-2.brf"]
  })
}

// The same, without the private copies that are kept with the records.
fn braille_holding(text: Str) -> List<Text> {
  files_holding(text).filter(name => not name.starts_with(".fresh-braille/"))
}

test "a correction can be seen after any crash, however the book has changed" with scenarios {
  set_time_limit(120s)
  with_book(() => {
    use_disk(each(DiskKind.local, :nfs))
    watcher = start_watching()
    _ = meddle_in(:converting, () => watcher.signal(:kill))

    // Wherever the old braille is now, it could have been corrected just before it went there.
    [displaced, ..] = braille_holding("ONE") else return
    save(displaced, "by hand")
    _ = start_watching(rearrange(each(Rearranging.all)))
    kept = files_holding("by hand")
    expect kept.size == 1 and not names.is_hidden(kept[0])
  })
}

test "no braille is left hidden, at whatever instant its folder is renamed" with scenarios {
  set_time_limit(120s)
  with_book(() => {
    make_folder("v1")
    save("v1/b.txt", "bee")
    _ = start_watching()
    save("v1/b.txt", "wasp")
    limit = 2 * Work.converting.operations  // A subfolder's files take more operations to reach.
    _ = meddle_at(limit, () => wait(5s), () => rename("v1", "v2"))
    wait(70s)
    expect braille_holding("BEE").all(name => name is "v2/b.txt.brf" | "v2/recovered-1.brf")
  })
}
