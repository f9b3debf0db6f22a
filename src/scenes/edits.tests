// Every edit is converted once it has settled, a result that went stale is thrown away, and the
// program's own writes start nothing.
import file_changes
import server/scenarios { read_file, start_command, wait }
import ../main { with_book }
import ./helpers {
  braille, by_hand, conversions, edit_unseen, heard_from, is_tidy, make_folder, meddle_in,
  open_by_hand, rename, save, start_watching,
}

test "a chapter is converted once, and the program's own writes start nothing" with scenarios {
  with_book(() => {
    watcher = start_watching()
    wait(10m)
    expect watcher.stdout()
      == "fresh-braille is watching book.\na.txt is ready.\n1 chapter, none out of date.\n"
    expect braille() == "ONE" and conversions() == 1
  })
}

test "a burst of saves is converted once it has settled" with scenarios {
  with_book(() => {
    watcher = start_watching()
    heard = heard_from(
      watcher,
      () => for text in ["t", "tw", "two"] {
        save("a.txt", text)
        wait(900ms)
      },
    )
    expect heard == ["a.txt is ready."] and braille() == "TWO" and conversions() == 2
    expect heard_from(watcher, () => save("a.txt", "two")) == [] and conversions() == 2
  })
}

test "a slow save isn't converted until it's finished, though its file stays open" with scenarios {
  with_book(() => {
    name = each("a.txt", "new.txt")
    watcher = start_watching()
    editor = open_by_hand(name)
    for (at, part) in [(0, "two "), (4, "slow "), (9, "parts")] {
      wait(4s)
      by_hand(() => editor.write_at(at, part))
    }

    expect heard_from(watcher, 4900ms, () => {}) == [] and conversions() == 1
    expect heard_from(watcher, 1500ms, () => {}) == ["{name} is ready."]
    expect read_file("book/{name}.brf") == "TWO SLOW PARTS"
  })
}

test "a save that's been closed only waits the usual time" with scenarios {
  with_book(() => {
    heard = heard_from(start_watching(), 2500ms, () => by_hand(() => {
      editor = file_changes.create("book/a.txt")
      editor.add("two")
      editor.close()
    }))

    expect heard == ["a.txt is ready."] and braille() == "TWO"
  })
}

test "an editor may rename the chapter away before it writes the new one" with scenarios {
  with_book(() => {
    heard = heard_from(start_watching(), () => {
      rename("a.txt", "a.txt~")
      wait(500ms)
      save("a.txt", "two")
    })

    expect heard == ["a.txt is ready."] and braille() == "TWO"
  })
}

test "a result that went stale is thrown away, and so is a stale failure" with scenarios {
  with_book(() => {
    heard = heard_from(start_watching(), () => {
      save("a.txt", each("two", "fail"))
      wait(1500ms)
      save("a.txt", "three")
      wait(1s)
      expect braille() == "ONE"
    })

    expect heard == ["a.txt changed during conversion. Trying again.", "a.txt is ready."]
    expect braille() == "THREE"
  })
}

test "an edit is converted, at whatever instant it's saved" with scenarios {
  set_time_limit(120s)
  with_book(() => {
    _ = start_watching()
    meddled = meddle_in(:converting, () => save("a.txt", "three"))
    expect braille() == (if meddled { "THREE" } else { "TWO" }) and is_tidy()
    expect read_file("book/a.txt") == if meddled { "three" } else { "two" }
  })
}

test "a file that never stops changing doesn't hold up a chapter" with scenarios {
  with_book(() => {
    _ = start_watching()
    noisy = open_by_hand("noisy.txt")
    save("a.txt", "two")
    for _ in 0..3000 {
      by_hand(() => noisy.write_at(0, "noise"))
      wait(1ms)
    }

    expect braille() == "TWO"
  })
}

test "a new subfolder is watched, and its braille survives renaming it" with scenarios {
  with_book(() => {
    watcher = start_watching()
    make_folder("v1")
    expect heard_from(watcher, () => save("v1/b.md", "bee")) == ["v1/b.md is ready."]
    expect heard_from(watcher, () => rename("v1", "v2"))
      == ["v1/b.md is gone.", "v2/b.md is ready."]
    expect heard_from(watcher, () => save("v2/b.md", "wasp")) == ["v2/b.md is ready."]
    expect read_file("book/v2/b.md.brf") == "WASP"
  })
}

test "a restart converts only what changed, or everything for another command" with scenarios {
  with_book(() => {
    save("b.txt", "bee")
    start_watching().signal(:kill)
    save("b.txt", "wasp")
    start_watching().signal(:kill)
    expect conversions() == 3 and read_file("book/b.txt.brf") == "WASP"
    wait(1s)
    _ = start_command(`book other {in} {out}`)
    wait(10s)
    expect conversions() == 5
  })
}

test "an edit that raises no event and keeps its timestamp is found within a minute"
    with scenarios {
  with_book(() => {
    heard = heard_from(start_watching(), 70s, () => edit_unseen("two"))
    expect heard == ["a.txt is ready."] and braille() == "TWO"
  })
}
