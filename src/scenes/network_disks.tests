// Where Linux can't say whether a file is open, what's displaced is kept for a day.
import file_details
import io
import unix
import server/scenarios { HostProcess, becomes_true, move_clock, read_file, wait }
import ../names
import ../main { with_book }
import ./helpers {
  DiskKind, Rearranging, braille, by_hand, cleared, close, correct_through, embossed, files_holding,
  heard_at_start, heard_from, heard_saving, hide_open_files, is_correction_shown, is_tidy,
  kept_as_first, lines, make_folder, meddle_in, offer_name, open_by_hand, rearrange, remove, rename,
  restart, save, start_offered, start_watching, stop, use_disk,
}

// Opens the first braille for writing, and has it replaced twice.
fn open_and_displace(watcher: HostProcess) -> io.File {
  editor = open_by_hand("a.txt.brf")
  for text in ["two", "six"] {
    expect heard_from(watcher, () => save("a.txt", text)) == ["a.txt is ready."]
  }

  editor
}

test "a correction through a file that was open unseen is shown within a minute" with scenarios {
  with_book(() => {
    hide_open_files()
    watcher = start_watching()
    editor = open_and_displace(watcher)
    expect heard_from(watcher, 1m, () => correct_through(editor)) == [kept_as_first]
    expect files_holding("by hand") == ["a.txt.corrected-1.brf"] and braille() == "SIX"
  })
}

test "a correction through a file that was open unseen is shown at the next start" with scenarios {
  with_book(() => {
    hide_open_files()
    watcher = start_watching()
    editor = open_and_displace(watcher)
    watcher.signal(:kill)
    wait(1s)
    correct_through(editor)
    expect heard_at_start(start_watching()) == [kept_as_first, "1 chapter, none out of date."]
    expect files_holding("by hand") == ["a.txt.corrected-1.brf"] and braille() == "SIX"
  })
}

test "displaced braille that stays unchanged is kept for a day, and then goes in silence"
    with scenarios {
  with_book(() => {
    hide_open_files()
    watcher = start_watching()
    for text in ["two", "six"] {
      var editor = some(open_by_hand("a.txt.brf"))
      expect heard_from(watcher, () => save("a.txt", text)) == ["a.txt is ready."]
      close(edit editor)
    }

    expect heard_from(watcher, 23h + 58m, () => {}) == []
    kept = files_holding("ONE") + files_holding("TWO")
    expect kept.size == 2 and kept.all(name => names.is_hidden(name))
    expect heard_from(watcher, 4m, () => {}) == [] and is_tidy()
    expect files_holding("ONE") + files_holding("TWO") == []
  })
}

test "where Linux can say that displaced braille isn't open, none is kept" with scenarios {
  with_book(() => {
    watcher = start_watching()
    save("a.txt", "two")
    expect becomes_true(10s, () => watcher.stdout().ends_with("a.txt is ready.\n"))
    expect files_holding("ONE") == [] and is_tidy()
  })
}

test "a correction through a file that was open unseen survives a crash at any instant"
    with scenarios {
  set_time_limit(120s)
  with_book(() => {
    use_disk(each(DiskKind.all))
    hide_open_files()
    watcher = start_watching()
    editor = open_by_hand("a.txt.brf")
    _ = meddle_in(:converting, () => watcher.signal(:kill))
    restarted = restart(watcher)
    correct_through(editor)
    _ = stop(restarted)
    expect is_correction_shown() and braille() == "TWO"
  })
}

test "a correction through a file that was open unseen is shown, however late in its day it comes"
    with scenarios {
  set_time_limit(120s)
  with_book(() => {
    use_disk(each(DiskKind.local, :nfs))
    hide_open_files()
    var watcher = start_watching()
    editor = open_and_displace(watcher)
    move_clock(each(0h, 23h + 55m, -48h))
    wait(2m)
    watcher.signal(each(unix.SignalKind.kill, :int))
    wait(1s)
    correct_through(editor)
    move_clock(each(0h, 72h))  // Its day may be long over when it's next looked at.
    watcher = start_watching(rearrange(each(Rearranging.all)))
    expect is_correction_shown()
    expect watcher.stdout().contains(" is kept as {files_holding("by hand")[0]}.\n")
  })
}

test "a retained correction in a subfolder is named after its chapter, or else is recovered"
    with scenarios {
  with_book(() => {
    hide_open_files()
    make_folder("v1")
    save("v1/a.txt", "bee")
    watcher = start_watching()
    editor = open_by_hand("v1/a.txt.brf")
    _ = heard_from(watcher, () => save("v1/a.txt", "wasp"))
    is_renamed = each(false, true)
    if is_renamed { _ = heard_from(watcher, () => rename("v1", "v2")) }

    expect heard_from(watcher, 5m, () => correct_through(editor)) == [
      if is_renamed {
        "Braille that may hold hand corrections was found, and is kept as v2/recovered-1.brf."
      } else {
        "A hand correction of v1/a.txt.brf is kept as v1/a.txt.corrected-1.brf."
      },
    ]
  })
}

test "a retained correction that can't be moved is named once, and outlasts its day"
    with scenarios {
  with_book(() => {
    hide_open_files()
    watcher = start_watching()
    editor = open_and_displace(watcher)
    correct_through(editor)
    by_hand(() => file_details.chmod("book", 0o500))
    [hidden] = files_holding("by hand") else panic("the correction is lost")
    expect heard_from(watcher, 5m, () => {})
      == ["Braille that may hold hand corrections can't be moved from the hidden file {hidden}."]
    by_hand(() => file_details.chmod("book", 0o700))
    expect heard_from(watcher, 5m, () => move_clock(48h)) == []
    expect files_holding("by hand") == [hidden]
  })
}

test "a change through an offer that was open unseen is kept, after it's remade or removed"
    with scenarios {
  with_book(() => {
    hide_open_files()
    watcher = start_offered()
    editor = open_by_hand(offer_name)
    _ = heard_saving(watcher, "a.txt", each("two/ten", "one/two/three/four/five"))
    expect heard_from(watcher, 1m, () => by_hand(() => editor.write_at(0, "HERO")))
      == [kept_as_first]
    expect read_file("book/a.txt.corrected-1.brf") == lines("HERO/ONE/2/THREE/FOUR/SIX")
  })
}

test "a correction through removed braille that was open unseen is shown" with scenarios {
  with_book(() => {
    hide_open_files()
    watcher = start_watching()
    editor = open_by_hand("a.txt.brf")
    expect heard_from(watcher, () => remove("a.txt")) == [cleared("a.txt")] and embossed() == []
    expect heard_from(watcher, 1m, () => correct_through(editor))
      == ["Braille that may hold hand corrections was found, and is kept as recovered-1.brf."]
    expect is_correction_shown()
  })
}
