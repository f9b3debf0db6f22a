// The tallies, and what's named at a start and at a stop.
import unix
import server/scenarios { becomes_true, read_file, start_command, wait }
import ../report
import ../main { with_book }
import ./helpers {
  Work, braille, command, edit_unseen, heard_at_start, heard_from, make_folder, meddle_at, remove,
  restart, save, set_mode, start_watching, stop,
}

test "a restart names only the chapters that need attention, and counts them all" with scenarios {
  with_book(() => {
    save("b.txt", "bee")
    save("b.txt.brf", "from before the program")
    expect heard_at_start(restart(start_watching())) == [
      "b.txt is out of date. Its braille may hold hand corrections.",
      "New braille is in b.txt.to-check.brf, without your corrections.",
      "To accept it, rename or delete b.txt.brf.",
      "2 chapters, 1 out of date.",
    ]
  })
}

test "the first tally counts a chapter that was edited after its own turn" with scenarios {
  with_book(() => {
    save("b.txt", "bee")
    watcher = start_command(command)
    wait(2500ms)
    expect heard_from(watcher, () => save("a.txt", "two")) == [
      "b.txt is ready.",
      "a.txt is out of date.",
      "2 chapters, 1 out of date.",
      "a.txt is ready.",
    ]
  })
}

type Meanwhile = plain_edit | unseen_edit | add_chapter | delete_chapter | delete_braille

test "the first tally is true when it's said, whatever happened since the start" with scenarios {
  with_book(() => {
    save("b.txt", "bee")
    watcher = start_command(command)
    wait(450ms + 500ms * each(0..6))
    match each(Meanwhile.all) {
      :plain_edit => save("a.txt", "two")
      :unseen_edit => edit_unseen("two")
      :add_chapter => save("c.txt", "sea")
      :delete_chapter => remove("a.txt")
      :delete_braille => remove("a.txt.brf")
    }

    expect becomes_true(10s, () => watcher.stdout().contains(" chapter"))
    chapters = ["a.txt", "b.txt", "c.txt"].filter(name => read_file("book/{name}") is not none)
    behind = chapters.count(
      name => read_file("book/{name}.brf") != read_file("book/{name}")?.upper_ascii()
    )
    expect watcher.stdout().lines().last() == report.tally(chapters.size, behind)
  })
}

test "stopping names a chapter whose last save wasn't converted" with scenarios {
  with_book(() => {
    save("b.txt", "bee")
    watcher = start_watching()
    save("a.txt", "two")
    wait(each(0s, 1500ms))
    (signal, exit_code) = each((unix.SignalKind.int, 130), (:term, 143), (:hup, 129))
    expect heard_from(watcher, () => watcher.signal(signal))
      == ["a.txt is out of date.", "Stopped. 2 chapters, 1 out of date."]
    expect watcher.exit_code() == exit_code and braille() == "ONE"
  })
}

test "stopping names what can't be read, but not a chapter that has just gone" with scenarios {
  with_book(() => {
    make_folder("v1")
    save("v1/b.txt", "bee")
    watcher = start_watching()
    set_mode("v1", 0)
    remove("a.txt")
    expect stop(watcher) == [
      "The folder v1 can't be read.",
      "v1/b.txt is out of date.",
      "Stopped. 1 chapter, 1 out of date.",
    ]
  })
}

test "a stop at any instant of a restart calls no fresh braille out of date" with scenarios {
  with_book(() => {
    start_watching().signal(:kill)
    wait(1s)
    watcher = start_command(command)
    wait(500ms)
    _ = meddle_at(Work.converting.operations, () => wait(5s), () => watcher.signal(:term))
    expect heard_at_start(watcher).all(line => line.ends_with("1 chapter, none out of date."))
  })
}
