// When a converter fails or there's a file problem, the good braille stays and the chapter is
// named.
import file_details
import io
import system
import server/scenarios { main_host, read_file, wait }
import ../main { with_book }
import ./helpers {
  braille, by_hand, conversions, edit_unseen, heard_at_start, heard_from, make_folder, save,
  set_mode, start_watching,
}

test "a converter that fails or hangs leaves the good braille, and the chapter is named"
    with scenarios {
  with_book(() => {
    watcher = start_watching()
    expect heard_from(watcher, () => save("a.txt", "fail")) == [
      "a.txt is out of date. The converter failed with code 3.",
      "The converter said: unknown symbol",
    ]
    expect heard_from(watcher, 2m, () => save("a.txt", "hang"))
      == ["a.txt is out of date. The converter ran out of time."]
    expect braille() == "ONE"
    expect heard_from(watcher, () => save("a.txt", "one")) == ["a.txt is ready."]
      and conversions() == 3
  })
}

test "a failure is tried and told once, until the chapter is saved again" with scenarios {
  with_book(() => {
    watcher = start_watching()
    for round in 1..=2 {
      expect heard_from(watcher, 10m, () => save("a.txt", "fail")).size == 2
      expect conversions() == 1 + round
    }
  })
}

test "the same failure is told again after an edit that raised no event" with scenarios {
  with_book(() => {
    watcher = start_watching()
    for text in ["fail", "fail again"] {
      heard = heard_from(watcher, 5m, () => edit_unseen(text))
      expect heard.size == 2 and heard[0].starts_with("a.txt is out of date.")
    }
  })
}

const in_temp_folder = "The problem is in the temporary folder."

test "a full disk is told once, and tried again until there's room" with scenarios {
  with_book(() => {
    watcher = start_watching()
    heard = heard_from(watcher, 5m, () => {
      save("a.txt", "two")
      main_host().edit_disk(disk => disk.free_bytes = 0)
    })

    expect heard.size == 2 and heard[0].starts_with("a.txt is out of date. File problem:")
    expect heard[1] == in_temp_folder  // The snapshot is the first thing that's written.
    expect braille() == "ONE"
    later = heard_from(watcher, 70s, () => main_host().edit_disk(disk => disk.free_bytes = 1 << 20))
    expect later == ["a.txt is ready."] and braille() == "TWO"
  })
}

test "a folder that can't be written is told once, and a save tries again" with scenarios {
  with_book(() => {
    watcher = start_watching()
    heard = heard_from(watcher, 5m, () => {
      save("a.txt", "two")
      set_mode(".fresh-braille", 0o500)
    })

    expect heard == ["a.txt is out of date. File problem: access is denied."]
    expect braille() == "ONE" and conversions() == 2
    set_mode(".fresh-braille", 0o700)
    expect heard_from(watcher, () => save("a.txt", "two")) == ["a.txt is ready."]
  })
}

test "a folder that can't be read is named once, and is watched when it can be" with scenarios {
  with_book(() => {
    make_folder("v1")
    save("v1/b.txt", "bee")
    set_mode("v1", 0)
    watcher = start_watching()
    wait(5m)
    expect heard_at_start(watcher)
      == ["The folder v1 can't be read.", "a.txt is ready.", "1 chapter, none out of date."]
    expect heard_from(watcher, () => set_mode("v1", 0o700)) == ["v1/b.txt is ready."]
    wait(1m)  // The folder is only named again once a sweep has been able to read it.
    expect heard_from(watcher, 5m, () => set_mode("v1", 0)) == [
      "v1/b.txt is out of date. File problem: access is denied.",
      "The folder v1 can't be read.",
    ]
  })
}

test "a missing temporary folder is told apart from a missing chapter" with scenarios {
  with_book(["TMPDIR=/here/scratch"], () => {
    watcher = start_watching()
    expect heard_at_start(watcher) == [
      "a.txt is out of date. File problem: no such file or folder.",
      in_temp_folder,
      "1 chapter, 1 out of date.",
    ]
    expect heard_from(watcher, 3m, () => {}) == []
    expect heard_from(watcher, 61s, () => by_hand(() => io.make_folders("scratch")))
      == ["a.txt is ready."]
  })
}

test "the temporary folder is blamed for its own troubles, and not for the book's" with scenarios {
  with_book(["TMPDIR=/here/scratch"], () => {
    by_hand(() => io.make_folders("scratch"))
    watcher = start_watching()
    folder = each("scratch", "book/.fresh-braille")
    cause = each(system.FsError.denied, :not_folder)
    by_hand(() => if cause is :denied {
      file_details.chmod(system.any_path(folder), 0o500)
    } else {
      io.remove_tree(system.any_path(folder))
      io.save(system.any_path(folder), "a file")
    })

    heard = heard_from(watcher, 5m, () => save("a.txt", "two"))
    expect heard[0] == "a.txt is out of date. File problem: {cause}." and braille() == "ONE"
    expect heard[1..].join("\n") == if folder == "scratch" { in_temp_folder } else { "" }
  })
}

test "after any crash or disk fault the braille is whole, and a restart catches up" with scenarios {
  with_book(() => {
    watcher = start_watching()
    save("a.txt", "two")
    simulate(() => wait(5s))
    expect braille() is some("ONE" | "TWO") and read_file("book/a.txt") == "two"

    watcher.signal(:kill)
    wait(1m)
    save("a.txt", "three")
    _ = start_watching()
    expect braille() == "THREE"
  })
}
