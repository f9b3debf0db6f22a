// Sets up the simulated machine that runs the real main, and tests the command line. The other
// tests on that machine are in scenes/, a subject to a file. The scripts in test/ use a real one.
import tasks
import server/scenarios { CommandResult, read_file, run_command }
import ./scenes/helpers {
  by_hand, command, conversions, five_lines, heard_at_start, heard_from, heard_saving, lines,
  make_folder, names_in, no_chapter, remove, save, start_watching, stop, text_of,
}

// Stands in for a converter that's run as `upper {in} {out}`. It takes a second between writing
// half of its braille and writing all of it, and fails or hangs there if the chapter says so. It
// also spoils the file that it was given, as a careless converter might. See `set_converter` too.
fn fake_converter(_name: Str) -> u8 {
  [from, to] = Env.args() else return 2
  {
    text = io.read_text("{from}")
    io.save("{from}", "spoiled")
    io.append_lines("runs", "{text}\n")
    io.save("{to}", text.first_bytes(text.size / 2).upper_ascii())
    state = io.read_text("converter") catch io.Error { reason: :missing, .. } { "" }
    _ = tasks.sleep(if text.contains("hang") { 1h } else if state == "slow" { 5s } else { 1s })
    if text.contains("fail") or state == "broken" { return io.report(3, "unknown symbol") }
    io.save("{to}", text.upper_ascii())
  } catch _ {
    return 1
  }

  0
}

// Runs the scene on a machine that has a book with one chapter, a.txt.
pub fn with_book(settings: [Str] = [], scene: fn()) {
  files: List<(Str, [u8])> = [("book/a.txt", "one"), ("book/cover.png", "picture")]
  scenarios.run(
    main,
    autostart: false,
    settings: settings,
    files: files,
    other_programs: fake_converter,
    scene,
  )
}

test "the types can be chosen, and -- may come before the converter" with scenarios {
  with_book(() => {
    _ = start_watching(`--type png --braille-type pef book -- upper {in} {out}`)
    expect read_file("book/cover.png.pef") == "PICTURE" and conversions() == 1
  })
}

test "braille of another type is corrected, offered and kept under its own names" with scenarios {
  with_book(() => {
    make_folder("v")
    remove("a.txt")
    save("v/a.txt", lines(five_lines))
    _ = stop(start_watching())
    watcher = start_watching("--braille-type pef {command}")
    expect watcher.stdout().lines()
      == ["fresh-braille is watching book.", "v/a.txt is ready.", "1 chapter, none out of date."]
    expect heard_saving(watcher, "v/a.txt.pef", "fix/TWO/SIX/TEN/END")
      == ["v/a.txt has braille that was corrected by hand. It is kept."]
    expect heard_saving(watcher, "v/a.txt", "one/two/six/ten/fin") == [
      "v/a.txt is out of date. Its braille may hold hand corrections.",
      "New braille is in v/a.txt.to-check.pef, with 1 of 1 correction.",
      "To accept it, rename or delete v/a.txt.pef.",
    ]
    expect heard_from(watcher, () => remove("v/a.txt"))
      == ["v/a.txt is gone.", no_chapter("v/a.txt.pef")]
    expect names_in("book/v") == ["a.txt.brf", "a.txt.pef"]
    expect text_of("v/a.txt.brf") == lines("ONE/TWO/SIX/TEN/END")
    expect text_of("v/a.txt.pef") == lines("fix/TWO/SIX/TEN/END")
  })
}

test "the program ends if another folder takes its folder's name" with scenarios {
  with_book(() => {
    by_hand(() => io.make_folders("shelf/book"))
    watcher = start_watching(`shelf/book upper {in} {out}`)
    expect heard_at_start(watcher) == ["No chapters found."]
    by_hand(() => {
      io.rename("shelf", "old shelf")
      io.make_folders("shelf/book")
    })

    expect watcher.wait_for_exit(70s) == 1
    expect watcher.stderr() == "Can't watch shelf/book: no such file or folder.\n"
  })
}

test "a second copy refuses to start" with scenarios {
  with_book(() => {
    _ = start_watching()
    expect run_command(command) == CommandResult {
      exit_code: 1,
      stderr: "Another fresh-braille is already watching this folder.\n",
    }
  })
}

test "a mistake on the command line is explained" with scenarios {
  with_book(() => {
    expect run_command("--type brf {command}")
      == CommandResult { exit_code: 2, stderr: "The braille type can't also be a chapter type.\n" }
    expect run_command("book --")
      == CommandResult { exit_code: 2, stderr: "Name a converter after the folder.\n" }
    expect run_command("nowhere upper")
      == CommandResult { exit_code: 1, stderr: "Can't watch nowhere: no such file or folder.\n" }
    expect run_command(each("book", "--timeout 0s book upper", "--type .txt book upper")).exit_code
      == 2
  })
}
