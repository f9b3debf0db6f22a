// The program's own report, when it's kept in the book, isn't a chapter.
import io
import server/scenarios { HostProcess, read_file, start_command, wait }
import ../main { with_book }
import ./helpers {
  by_hand, command, heard_at_start, heard_from, heard_saving, save, start_watching, stop,
}

// Adds what the program prints to book/log.txt for this many seconds, as `| tee -a` would.
fn log_report(watcher: HostProcess, seconds: Int, stamp: Str = "") {
  var logged = watcher.stdout().size
  for _ in 0..seconds {
    wait(1s)
    printed = watcher.stdout()
    for line in printed[logged..].lines() {
      by_hand(() => io.append_lines("book/log.txt", "{stamp}{line}\n"))
    }

    logged = printed.size
  }
}

test "a report that's added to a file in the folder doesn't set off conversions" with scenarios {
  with_book(() => {
    save("log.txt", "Monday\n")
    watcher = start_command(command)
    log_report(watcher, 90)
    expect heard_at_start(watcher) == [
      "a.txt is ready.",
      "log.txt is ready.",
      "2 chapters, none out of date.",
      "log.txt is skipped. It seems to hold this program's report.",
    ]
  })
}

type Trouble = no_trouble | converter_fails | braille_by_hand | records_blocked

test "the program falls quiet, however its report is kept in the folder" with scenarios {
  with_book(() => {
    trouble = each(Trouble.all)
    heading = if trouble is :converter_fails { "fail\n" } else { each("", "Monday\n") }
    save("log.txt", heading)
    if trouble is :braille_by_hand { save("log.txt.brf", "by hand") }
    if trouble is :records_blocked { save(".fresh-braille", "not a folder") }
    stamp = each("", "[09:30] ")
    watcher = start_command(command)
    log_report(watcher, 20, stamp)
    if each(true, false) {
      save("log.txt", heading)  // Someone clears the log.
      log_report(watcher, 20, stamp)
    }

    (said, converted) = (watcher.stdout(), read_file("runs"))
    by_hand(() => io.append_lines("book/log.txt", "{stamp}a.txt is ready.\n"))
    log_report(watcher, 130, stamp)
    expect watcher.stdout() == said and read_file("runs") == converted
  })
}

test "a log whose stamps run into its lines doesn't set off conversions" with scenarios {
  with_book(() => {
    watcher = start_command(command)
    log_report(watcher, 90, "09:30-")
    expect watcher.stdout().count("log.txt is ready.") == 1
    expect watcher.stdout()
      .ends_with("log.txt is skipped. It seems to hold this program's report.\n")
  })
}

test "a chapter that's taken for the report is named, and isn't called gone" with scenarios {
  with_book(() => {
    watcher = start_watching()
    skipped = "a.txt is skipped. It seems to hold this program's report."
    expect heard_from(watcher, 5m, () => save("a.txt", "fresh-braille is watching as you work."))
      == [skipped]
    expect stop(watcher) == [skipped, "Stopped. No chapters found."]
  })
}

test "a chapter that mentions a longer name is converted, and a log is still skipped"
    with scenarios {
  with_book(() => {
    watcher = start_watching()
    for (name, text) in [
      ("notes.txt", "Tell Ann that footnotes.txt is ready.\n"),
      ("1.txt", "The file 11.txt is ready.\n"),
      ("b.txt", "v/b.txt is ready.\n"),
    ] {
      expect heard_from(watcher, () => save(name, text)) == ["{name} is ready."]
      expect read_file("book/{name}.brf") == text.upper_ascii()
    }

    skipped = "log.txt is skipped. It seems to hold this program's report."
    expect heard_saving(watcher, "log.txt", "Monday/[09:30] log.txt is ready.") == [skipped]
    expect stop(watcher) == [skipped, "Stopped. 4 chapters, none out of date."]
  })
}
