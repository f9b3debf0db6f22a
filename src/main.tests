// These tests run the real main on a simulated machine. The scripts in test/ use a real one.
import file_changes
import file_details
import sim
import system
import tasks
import unix
import ./book
import ./names
import ./report
import server/scenarios {
  CommandResult, HostProcess, becomes_true, main_host, move_clock, read_file, run_command,
  start_command, wait,
}

// Stands in for a converter that's run as `upper {in} {out}`. It takes a second between writing
// half of its braille and writing all of it, and fails or hangs there if the chapter says so. It
// also spoils the file that it was given, as a careless converter might. See `set_converter` too.
fn fake_converter(_name: Str) -> u8 {
  [from, to] = Env.args() else return 2
  {
    text = io.read_text("{from}")
    io.save("{from}", "spoiled")
    io.append_lines("runs", "{text}\n")
    io.save("{to}", text.first_bytes(text.size / 2).upper_ascii())
    state = io.read_text("converter") catch io.Error { reason: :missing, .. } { "" }
    _ = tasks.sleep(if text.contains("hang") { 1h } else if state == "slow" { 5s } else { 1s })
    if text.contains("fail") or state == "broken" { return io.report(3, "unknown symbol") }
    io.save("{to}", text.upper_ascii())
  } catch _ {
    return 1
  }

  0
}

type ConverterState = sound | slow | broken

// Changes what the converter does, under the same command line.
fn set_converter(state: ConverterState) { by_hand(() => io.save("converter", state.name)) }

const command = `book upper {in} {out}`

fn with_book(settings: [Str] = [], scene: fn()) {
  files: List<(Str, [u8])> = [("book/a.txt", "one"), ("book/cover.png", "picture")]
  scenarios.run(
    main,
    autostart: false,
    settings: settings,
    files: files,
    other_programs: fake_converter,
    scene,
  )
}

fn braille() -> Text? { read_file("book/a.txt.brf") }

// Does what a person's editor or shell would do on the machine.
fn by_hand<T>(action: fn() -> T fails io.Error) -> T {
  main_host().run_function(() => action() catch e { panic("the edit failed: {e}") })
}

fn save(name: Str, text: Str) { by_hand(() => io.save(in_book(name), text)) }

fn in_book(name: Str) -> Path { system.any_path("book/{name}") }

fn make_folder(name: Str) { by_hand(() => io.make_folders(in_book(name))) }

fn lose_records() { by_hand(() => io.remove_tree("book/.fresh-braille")) }

fn correct_through(editor: io.File) { by_hand(() => editor.write_at(0, "by hand")) }

fn close(edit editor: io.File?) {
  by_hand(() => if editor.take() is some(file) { file.close() })
}

fn names_in(folder: Str) -> List<Text> { by_hand(() => io.list_names(system.any_path(folder))) }

// Returns every name in the book, including hidden ones and those in its folders.
fn all_files() -> List<Text> {
  by_hand(() => io.walk("book", _ => true)).map(entry => entry.name)
}

// The hidden name that this file has while it's displaced.
fn aside_for(file: Str) -> Text { ".fresh-braille-{book.key_of(file)}.aside" }

fn conversions() -> Int { (read_file("runs") else "").lines().size }

// Starts the program, and waits for its first conversion.
fn start_watching(arguments: Str = command) -> HostProcess {
  watcher = start_command(arguments)
  wait(5s)
  watcher
}

// Returns what the program prints during `action` and the time after it.
fn heard_from(watcher: HostProcess, time: Duration = 10s, action: fn()) -> List<Text> {
  before = watcher.stdout().size
  action()
  wait(time)
  watcher.stdout()[before..].lines().map(line => copy line)
}

test "a chapter is converted once, and the program's own writes start nothing" with scenarios {
  with_book(() => {
    watcher = start_watching()
    wait(10m)
    expect watcher.stdout()
      == "fresh-braille is watching book.\na.txt is ready.\n1 chapter, none out of date.\n"
    expect braille() == "ONE" and conversions() == 1
  })
}

test "a burst of saves is converted once it has settled" with scenarios {
  with_book(() => {
    watcher = start_watching()
    heard = heard_from(
      watcher,
      () => for text in ["t", "tw", "two"] {
        save("a.txt", text)
        wait(900ms)
      },
    )
    expect heard == ["a.txt is ready."] and braille() == "TWO" and conversions() == 2
    expect heard_from(watcher, () => save("a.txt", "two")) == [] and conversions() == 2
  })
}

fn open_by_hand(name: Str) -> io.File { by_hand(() => io.open_to_write(in_book(name))) }

test "a slow save isn't converted until it's finished, though its file stays open" with scenarios {
  with_book(() => {
    name = each("a.txt", "new.txt")
    watcher = start_watching()
    editor = open_by_hand(name)
    for (at, part) in [(0, "two "), (4, "slow "), (9, "parts")] {
      wait(4s)
      by_hand(() => editor.write_at(at, part))
    }

    expect heard_from(watcher, 4900ms, () => {}) == [] and conversions() == 1
    expect heard_from(watcher, 1500ms, () => {}) == ["{name} is ready."]
    expect read_file("book/{name}.brf") == "TWO SLOW PARTS"
  })
}

test "a save that's been closed only waits the usual time" with scenarios {
  with_book(() => {
    heard = heard_from(start_watching(), 2500ms, () => by_hand(() => {
      editor = file_changes.create("book/a.txt")
      editor.add("two")
      editor.close()
    }))

    expect heard == ["a.txt is ready."] and braille() == "TWO"
  })
}

test "an editor may rename the chapter away before it writes the new one" with scenarios {
  with_book(() => {
    heard = heard_from(start_watching(), () => {
      rename("a.txt", "a.txt~")
      wait(500ms)
      save("a.txt", "two")
    })

    expect heard == ["a.txt is ready."] and braille() == "TWO"
  })
}

test "a result that went stale is thrown away, and so is a stale failure" with scenarios {
  with_book(() => {
    heard = heard_from(start_watching(), () => {
      save("a.txt", each("two", "fail"))
      wait(1500ms)
      save("a.txt", "three")
      wait(1s)
      expect braille() == "ONE"
    })

    expect heard == ["a.txt changed during conversion. Trying again.", "a.txt is ready."]
    expect braille() == "THREE"
  })
}

test "a converter that fails or hangs leaves the good braille, and the chapter is named"
    with scenarios {
  with_book(() => {
    watcher = start_watching()
    expect heard_from(watcher, () => save("a.txt", "fail")) == [
      "a.txt is out of date. The converter failed with code 3.",
      "The converter said: unknown symbol",
    ]
    expect heard_from(watcher, 2m, () => save("a.txt", "hang"))
      == ["a.txt is out of date. The converter ran out of time."]
    expect braille() == "ONE"
    expect heard_from(watcher, () => save("a.txt", "one")) == ["a.txt is ready."]
      and conversions() == 3
  })
}

test "a correction is kept until it's moved out of the way" with scenarios {
  with_book(() => {
    watcher = start_watching()
    expect heard_from(watcher, () => save("a.txt.brf", "by hand"))
      == ["a.txt has braille that was corrected by hand. It is kept."]
    expect heard_from(watcher, () => save("a.txt.brf", "by hand, again")) == []
    save("a.txt.brf", "by hand")
    expect heard_from(watcher, () => save("a.txt", "two")) == [
      "a.txt is out of date. Its braille may hold hand corrections.",
      "New braille is in a.txt.to-check.brf, with 0 of 1 correction.",
      "Not carried, by line of a.txt.brf: 1.",
      "To accept it, rename or delete a.txt.brf.",
    ]
    expect braille() == "by hand"
    expect heard_from(watcher, () => remove("a.txt.brf")) == ["a.txt is ready."]
    expect braille() == "TWO" and is_tidy()
  })
}

test "a correction that can't be read is kept, and its chapter is named" with scenarios {
  with_book(() => {
    heard = heard_from(start_watching(), 5m, () => {
      save("a.txt.brf", "by hand")
      set_mode("a.txt.brf", 0)
      save("a.txt", "two")
    })

    expect heard == ["a.txt is out of date. File problem: access is denied."]
    expect braille() == "by hand" and is_tidy()
  })
}

test "braille that's open for writing is replaced once it's closed unchanged" with scenarios {
  with_book(() => {
    watcher = start_watching()
    var editor = some(open_by_hand("a.txt.brf"))
    expect heard_from(watcher, 5m, () => save("a.txt", "two"))
      == ["a.txt is out of date. Its braille is open in another program."]
    expect braille() == "ONE"
    expect heard_from(watcher, () => close(edit editor)) == ["a.txt is ready."]
    expect braille() == "TWO"
  })
}

test "a deleted chapter's braille is removed, even if nothing reported the deletion"
    with scenarios {
  with_book(() => {
    watcher = start_watching()
    heard = heard_from(watcher, 5m, () => if each(true, false) {
      remove("a.txt")
    } else {
      main_host().edit_disk(disk => { _ = disk.files.swap_remove("book/a.txt") })
    })

    expect heard == [cleared("a.txt")] and braille() is none
    expect heard_from(watcher, () => save("a.txt", "one")) == ["a.txt is ready."]
  })
}

test "a file that never stops changing doesn't hold up a chapter" with scenarios {
  with_book(() => {
    _ = start_watching()
    noisy = open_by_hand("noisy.txt")
    save("a.txt", "two")
    for _ in 0..3000 {
      by_hand(() => noisy.write_at(0, "noise"))
      wait(1ms)
    }

    expect braille() == "TWO"
  })
}

test "a new subfolder is watched, and its braille survives renaming it" with scenarios {
  with_book(() => {
    watcher = start_watching()
    make_folder("v1")
    expect heard_from(watcher, () => save("v1/b.md", "bee")) == ["v1/b.md is ready."]
    expect heard_from(watcher, () => rename("v1", "v2"))
      == ["v1/b.md is gone.", "v2/b.md is ready."]
    expect heard_from(watcher, () => save("v2/b.md", "wasp")) == ["v2/b.md is ready."]
    expect read_file("book/v2/b.md.brf") == "WASP"
  })
}

test "a restart converts only what changed, or everything for another command" with scenarios {
  with_book(() => {
    save("b.txt", "bee")
    start_watching().signal(:kill)
    save("b.txt", "wasp")
    start_watching().signal(:kill)
    expect conversions() == 3 and read_file("book/b.txt.brf") == "WASP"
    wait(1s)
    _ = start_command(`book other {in} {out}`)
    wait(10s)
    expect conversions() == 5
  })
}

fn edit_unseen(text: Str) {
  main_host().edit_disk(disk => { disk.files["book/a.txt"] = text.bytes })
}

test "an edit that raises no event and keeps its timestamp is found within a minute"
    with scenarios {
  with_book(() => {
    heard = heard_from(start_watching(), 70s, () => edit_unseen("two"))
    expect heard == ["a.txt is ready."] and braille() == "TWO"
  })
}

test "a failure is tried and told once, until the chapter is saved again" with scenarios {
  with_book(() => {
    watcher = start_watching()
    for round in 1..=2 {
      expect heard_from(watcher, 10m, () => save("a.txt", "fail")).size == 2
      expect conversions() == 1 + round
    }
  })
}

test "the same failure is told again after an edit that raised no event" with scenarios {
  with_book(() => {
    watcher = start_watching()
    for text in ["fail", "fail again"] {
      heard = heard_from(watcher, 5m, () => edit_unseen(text))
      expect heard.size == 2 and heard[0].starts_with("a.txt is out of date.")
    }
  })
}

test "a full disk is told once, and tried again until there's room" with scenarios {
  with_book(() => {
    watcher = start_watching()
    heard = heard_from(watcher, 5m, () => {
      save("a.txt", "two")
      main_host().edit_disk(disk => disk.free_bytes = 0)
    })

    expect heard.size == 2 and heard[0].starts_with("a.txt is out of date. File problem:")
    expect heard[1] == in_temp_folder  // The snapshot is the first thing that's written.
    expect braille() == "ONE"
    later = heard_from(watcher, 70s, () => main_host().edit_disk(disk => disk.free_bytes = 1 << 20))
    expect later == ["a.txt is ready."] and braille() == "TWO"
  })
}

test "a folder that can't be written is told once, and a save tries again" with scenarios {
  with_book(() => {
    watcher = start_watching()
    heard = heard_from(watcher, 5m, () => {
      save("a.txt", "two")
      set_mode(".fresh-braille", 0o500)
    })

    expect heard == ["a.txt is out of date. File problem: access is denied."]
    expect braille() == "ONE" and conversions() == 2
    set_mode(".fresh-braille", 0o700)
    expect heard_from(watcher, () => save("a.txt", "two")) == ["a.txt is ready."]
  })
}

fn set_mode(name: Str, mode: Int) { by_hand(() => file_details.chmod(in_book(name), mode)) }

test "a folder that can't be read is named once, and is watched when it can be" with scenarios {
  with_book(() => {
    make_folder("v1")
    save("v1/b.txt", "bee")
    set_mode("v1", 0)
    watcher = start_watching()
    wait(5m)
    expect heard_at_start(watcher)
      == ["The folder v1 can't be read.", "a.txt is ready.", "1 chapter, none out of date."]
    expect heard_from(watcher, () => set_mode("v1", 0o700)) == ["v1/b.txt is ready."]
    wait(1m)  // The folder is only named again once a sweep has been able to read it.
    expect heard_from(watcher, 5m, () => set_mode("v1", 0)) == [
      "v1/b.txt is out of date. File problem: access is denied.",
      "The folder v1 can't be read.",
    ]
  })
}

test "a link is named, and not followed" with scenarios {
  with_book(() => {
    heard = heard_from(
      start_watching(),
      5m,
      () => by_hand(() => file_details.make_symlink("a.txt", "book/b.txt")),
    )
    expect heard == ["b.txt is out of date. Links are not followed."]
  })
}

test "a restart names only the chapters that need attention, and counts them all" with scenarios {
  with_book(() => {
    save("b.txt", "bee")
    save("b.txt.brf", "from before the program")
    expect heard_at_start(restart(start_watching())) == [
      "b.txt is out of date. Its braille may hold hand corrections.",
      "New braille is in b.txt.to-check.brf, without your corrections.",
      "To accept it, rename or delete b.txt.brf.",
      "2 chapters, 1 out of date.",
    ]
  })
}

test "the first tally counts a chapter that was edited after its own turn" with scenarios {
  with_book(() => {
    save("b.txt", "bee")
    watcher = start_command(command)
    wait(2500ms)
    expect heard_from(watcher, () => save("a.txt", "two")) == [
      "b.txt is ready.",
      "a.txt is out of date.",
      "2 chapters, 1 out of date.",
      "a.txt is ready.",
    ]
  })
}

type Meanwhile = plain_edit | unseen_edit | add_chapter | delete_chapter | delete_braille

test "the first tally is true when it's said, whatever happened since the start" with scenarios {
  with_book(() => {
    save("b.txt", "bee")
    watcher = start_command(command)
    wait(450ms + 500ms * each(0..6))
    match each(Meanwhile.all) {
      :plain_edit => save("a.txt", "two")
      :unseen_edit => edit_unseen("two")
      :add_chapter => save("c.txt", "sea")
      :delete_chapter => remove("a.txt")
      :delete_braille => remove("a.txt.brf")
    }

    expect becomes_true(10s, () => watcher.stdout().contains(" chapter"))
    chapters = ["a.txt", "b.txt", "c.txt"].filter(name => read_file("book/{name}") is not none)
    behind = chapters.count(
      name => read_file("book/{name}.brf") != read_file("book/{name}")?.upper_ascii()
    )
    expect watcher.stdout().lines().last() == report.tally(chapters.size, behind)
  })
}

test "stopping names a chapter whose last save wasn't converted" with scenarios {
  with_book(() => {
    save("b.txt", "bee")
    watcher = start_watching()
    save("a.txt", "two")
    wait(each(0s, 1500ms))
    (signal, exit_code) = each((unix.SignalKind.int, 130), (:term, 143), (:hup, 129))
    expect heard_from(watcher, () => watcher.signal(signal))
      == ["a.txt is out of date.", "Stopped. 2 chapters, 1 out of date."]
    expect watcher.exit_code() == exit_code and braille() == "ONE"
  })
}

test "stopping names what can't be read, but not a chapter that has just gone" with scenarios {
  with_book(() => {
    make_folder("v1")
    save("v1/b.txt", "bee")
    watcher = start_watching()
    set_mode("v1", 0)
    remove("a.txt")
    expect stop(watcher) == [
      "The folder v1 can't be read.",
      "v1/b.txt is out of date.",
      "Stopped. 1 chapter, 1 out of date.",
    ]
  })
}

// Adds what the program prints to book/log.txt for this many seconds, as `| tee -a` would.
fn log_report(watcher: HostProcess, seconds: Int, stamp: Str = "") {
  var logged = watcher.stdout().size
  for _ in 0..seconds {
    wait(1s)
    printed = watcher.stdout()
    for line in printed[logged..].lines() {
      by_hand(() => io.append_lines("book/log.txt", "{stamp}{line}\n"))
    }

    logged = printed.size
  }
}

test "a report that's added to a file in the folder doesn't set off conversions" with scenarios {
  with_book(() => {
    save("log.txt", "Monday\n")
    watcher = start_command(command)
    log_report(watcher, 90)
    expect heard_at_start(watcher) == [
      "a.txt is ready.",
      "log.txt is ready.",
      "2 chapters, none out of date.",
      "log.txt is skipped. It seems to hold this program's report.",
    ]
  })
}

type Trouble = no_trouble | converter_fails | braille_by_hand | records_blocked

test "the program falls quiet, however its report is kept in the folder" with scenarios {
  with_book(() => {
    trouble = each(Trouble.all)
    heading = if trouble is :converter_fails { "fail\n" } else { each("", "Monday\n") }
    save("log.txt", heading)
    if trouble is :braille_by_hand { save("log.txt.brf", "by hand") }
    if trouble is :records_blocked { save(".fresh-braille", "not a folder") }
    stamp = each("", "[09:30] ")
    watcher = start_command(command)
    log_report(watcher, 20, stamp)
    if each(true, false) {
      save("log.txt", heading)  // Someone clears the log.
      log_report(watcher, 20, stamp)
    }

    (said, converted) = (watcher.stdout(), read_file("runs"))
    by_hand(() => io.append_lines("book/log.txt", "{stamp}a.txt is ready.\n"))
    log_report(watcher, 130, stamp)
    expect watcher.stdout() == said and read_file("runs") == converted
  })
}

test "a chapter that's taken for the report is named, and isn't called gone" with scenarios {
  with_book(() => {
    watcher = start_watching()
    skipped = "a.txt is skipped. It seems to hold this program's report."
    expect heard_from(watcher, 5m, () => save("a.txt", "fresh-braille is watching as you work."))
      == [skipped]
    expect stop(watcher) == [skipped, "Stopped. No chapters found."]
  })
}

test "the types can be chosen, and -- may come before the converter" with scenarios {
  with_book(() => {
    _ = start_watching(`--type png --braille-type pef book -- upper {in} {out}`)
    expect read_file("book/cover.png.pef") == "PICTURE" and conversions() == 1
  })
}

test "the program ends if another folder takes its folder's name" with scenarios {
  with_book(() => {
    by_hand(() => io.make_folders("shelf/book"))
    watcher = start_watching(`shelf/book upper {in} {out}`)
    expect heard_at_start(watcher) == ["No chapters found."]
    by_hand(() => {
      io.rename("shelf", "old shelf")
      io.make_folders("shelf/book")
    })

    expect watcher.wait_for_exit(70s) == 1
    expect watcher.stderr() == "Can't watch shelf/book: no such file or folder.\n"
  })
}

test "a second copy refuses to start" with scenarios {
  with_book(() => {
    _ = start_watching()
    expect run_command(command) == CommandResult {
      exit_code: 1,
      stderr: "Another fresh-braille is already watching this folder.\n",
    }
  })
}

test "a mistake on the command line is explained" with scenarios {
  with_book(() => {
    expect run_command("--type brf {command}")
      == CommandResult { exit_code: 2, stderr: "The braille type can't also be a chapter type.\n" }
    expect run_command("book --")
      == CommandResult { exit_code: 2, stderr: "Name a converter after the folder.\n" }
    expect run_command("nowhere upper")
      == CommandResult { exit_code: 1, stderr: "Can't watch nowhere: no such file or folder.\n" }
    expect run_command(each("book", "--timeout 0s book upper", "--type .txt book upper")).exit_code
      == 2
  })
}

// Stops the program just before one of its next `limit` file operations, to do `meddle`, and the
// test is run for each. Returns none if `meanwhile` ended first, as it has to for the last.
fn meddle_at<T>(limit: Int, meanwhile: concurrent fn(), meddle: concurrent fn() -> T) -> T? {
  operation = each(1..=limit)
  (_, meddled) = sim.pause_at_file_operation(operation, 1m, () => meanwhile(), _ => meddle())
  if operation == 1 { expect meddled is not none }
  if operation == limit { expect meddled is none }
  meddled
}

// What the program does in a turn, and limits on the file operations and the time that it takes.
table Work    | operations: Int | time: Duration {
  converting  | 360             | 5s
  remaking    | 400             | 5s
  withdrawing | 400             | 5s
  moving_in   | 400             | 5s
  clearing    | 200             | 1500ms
}

// These need the book that `start_offered` leaves.
const offer_work: List<Work> = [:remaking, :withdrawing, :moving_in]

// Sets off this work, meddles at each instant of it, and lets things settle. Returns whether it
// meddled.
fn meddle_in(work: Work, meddle: concurrent fn()) -> Bool {
  match work {
    :converting => save("a.txt", "two")
    :remaking => save("a.txt", lines("zero/one/two/three/four/ten"))
    :withdrawing => save("a.txt", lines("one/two/three/four/five"))
    :moving_in => remove("a.txt.brf")
    :clearing => remove("a.txt")
  }

  meddled = meddle_at(work.operations, () => wait(work.time), () => meddle())
  wait(10s)
  meddled is not none
}

fn is_tidy(has_offer: Bool = false) -> Bool {
  offers: List<Text> = if has_offer { ["a.txt.to-check.brf"] } else { [] }
  names_in("book") == [".fresh-braille", "a.txt", "a.txt.brf"] + offers + ["cover.png"]
}

fn was_offered(watcher: HostProcess) -> Bool { watcher.stdout().contains("New braille is in ") }

// What a disk can do in one step. NFS can't exchange two files, or rename only to a free name.
table DiskKind | can_swap: Bool | can_rename_new: Bool {
  local        | true           | true
  no_exchange  | false          | true
  nfs          | false          | false
}

fn use_disk(kind: DiskKind) {
  main_host().edit_disk(disk => {
    disk.supports_swaps = kind.can_swap
    disk.supports_new_renames = kind.can_rename_new
  })
}

type Saving = by_rename | in_place | unreadably

fn correct(how: Saving) {
  match how {
    :by_rename => save("a.txt.brf", "by hand")
    :in_place => by_hand(() => file_changes.create("book/a.txt.brf").add("by hand"))
    :unreadably => {
      save("a.txt.brf", "by hand")
      set_mode("a.txt.brf", 0)
    }
  }
}

test "a correction survives, at whatever instant it's saved" with scenarios {
  set_time_limit(120s)
  with_book(() => {
    use_disk(each(DiskKind.all))
    how = each(Saving.all)
    watcher = start_watching()
    meddled = meddle_in(:converting, () => correct(how))
    expect braille() == (if meddled { "by hand" } else { "TWO" }) and is_tidy(was_offered(watcher))
  })
}

test "a correction survives, at whatever instant its editor opens the file" with scenarios {
  set_time_limit(120s)
  with_book(() => {
    _ = start_watching()
    save("a.txt", "two")
    editor = meddle_at(Work.converting.operations, () => wait(5s), () => open_by_hand("a.txt.brf"))
    wait(10s)
    if editor is some(file) { correct_through(file) }
    expect braille() == (if editor is none { "TWO" } else { "by hand" }) and is_tidy()
  })
}

test "a stop at any instant leaves whole braille, or the correction saved with it" with scenarios {
  set_time_limit(120s)
  with_book(() => {
    use_disk(each(DiskKind.local, :nfs))
    is_corrected = each(true, false)
    watcher = start_watching()
    meddled = meddle_in(:converting, () => {
      if is_corrected { correct(:by_rename) }
      watcher.signal(:term)
    })

    // A turn that has begun to place its braille goes on to offer it.
    has_offer = meddled and is_corrected and offer() == "TWO"
    expect is_tidy(has_offer) and (watcher.exit_code() == 143) == meddled
    if meddled and is_corrected {
      expect braille() == "by hand"
    } else {
      expect braille()
        == if watcher.stdout().contains("a.txt is out of date.") { "ONE" } else { "TWO" }
    }
  })
}

test "a stop at any instant of a restart calls no fresh braille out of date" with scenarios {
  with_book(() => {
    start_watching().signal(:kill)
    wait(1s)
    watcher = start_command(command)
    wait(500ms)
    _ = meddle_at(Work.converting.operations, () => wait(5s), () => watcher.signal(:term))
    expect heard_at_start(watcher).all(line => line.ends_with("1 chapter, none out of date."))
  })
}

test "an edit is converted, at whatever instant it's saved" with scenarios {
  set_time_limit(120s)
  with_book(() => {
    _ = start_watching()
    meddled = meddle_in(:converting, () => save("a.txt", "three"))
    expect braille() == (if meddled { "THREE" } else { "TWO" }) and is_tidy()
    expect read_file("book/a.txt") == if meddled { "three" } else { "two" }
  })
}

// Returns the names of the book's files that hold this text, including hidden ones.
fn files_holding(text: Str) -> List<Text> {
  all_files().filter(name => read_file("book/{name}") == text)
}

// The same, without the private copies that are kept with the records.
fn braille_holding(text: Str) -> List<Text> {
  files_holding(text).filter(name => not name.starts_with(".fresh-braille/"))
}

test "a correction that a crash left hidden is shown, even if its chapter has gone" with scenarios {
  with_book(() => {
    start_watching().signal(:kill)
    save(aside_for("a.txt.brf"), "by hand")
    rename("a.txt", "b.txt")
    expect heard_at_start(start_watching()) == [
      "Braille that may hold hand corrections was found, and is kept as recovered-1.brf.",
      cleared("a.txt"),
      "b.txt is ready.",
      "1 chapter, none out of date.",
    ]
    expect files_holding("by hand") == ["recovered-1.brf"] and braille() is none
  })
}

test "a hidden correction that can't be moved is named once" with scenarios {
  with_book(() => {
    stray = "v1/{aside_for("v1/b.txt.brf")}"
    make_folder("v1")
    save(stray, "by hand")
    set_mode("v1", 0o500)
    watcher = start_watching()
    wait(5m)
    expect heard_at_start(watcher) == [
      "Braille that may hold hand corrections can't be moved from the hidden file {stray}.",
      "a.txt is ready.",
      "1 chapter, none out of date.",
    ]
  })
}

test "a hidden correction is put back if its chapter is there, and else shown by the stop"
    with scenarios {
  with_book(() => {
    start_watching().signal(:kill)
    save(aside_for("a.txt.brf"), "by hand")
    watcher = start_watching()
    expect files_holding("by hand") == ["a.txt.brf"]
    save("recovered-1.brf", "earlier")
    save(aside_for("b.txt.brf"), "stray")
    expect stop(watcher) == [
      "Braille that may hold hand corrections was found, and is kept as recovered-2.brf.",
      "Stopped. 1 chapter, none out of date.",
    ]
    expect files_holding("stray") == ["recovered-2.brf"]
  })
}

type Rearranging =
  | nothing
  | delete_chapter
  | rename_chapter
  | lose_records
  | watch_from_above
  | choose_other_types

// Changes the book while the program isn't running, and returns the command to start it with.
fn rearrange(how: Rearranging) -> Text {
  match how {
    :nothing => {}
    :delete_chapter => remove("a.txt")
    :rename_chapter => rename("a.txt", "b.txt")
    :lose_records => lose_records()
    :watch_from_above => by_hand(() => {
      io.rename("book", "v1")
      io.make_folders("book")
      io.rename("v1", "book/v1")
    })
    :choose_other_types => return "--type png --braille-type pef {command}"
  }

  command
}

test "a correction can be seen after any crash, however the book has changed" with scenarios {
  set_time_limit(120s)
  with_book(() => {
    use_disk(each(DiskKind.local, :nfs))
    watcher = start_watching()
    _ = meddle_in(:converting, () => watcher.signal(:kill))

    // Wherever the old braille is now, it could have been corrected just before it went there.
    [displaced, ..] = braille_holding("ONE") else return
    save(displaced, "by hand")
    _ = start_watching(rearrange(each(Rearranging.all)))
    kept = files_holding("by hand")
    expect kept.size == 1 and not names.is_hidden(kept[0])
  })
}

test "no braille is left hidden, at whatever instant its folder is renamed" with scenarios {
  set_time_limit(120s)
  with_book(() => {
    make_folder("v1")
    save("v1/b.txt", "bee")
    _ = start_watching()
    save("v1/b.txt", "wasp")
    limit = 2 * Work.converting.operations  // A subfolder's files take more operations to reach.
    _ = meddle_at(limit, () => wait(5s), () => rename("v1", "v2"))
    wait(70s)
    expect braille_holding("BEE").all(name => name is "v2/b.txt.brf" | "v2/recovered-1.brf")
  })
}

test "after any crash or disk fault the braille is whole, and a restart catches up" with scenarios {
  with_book(() => {
    watcher = start_watching()
    save("a.txt", "two")
    simulate(() => wait(5s))
    expect braille() is some("ONE" | "TWO") and read_file("book/a.txt") == "two"

    watcher.signal(:kill)
    wait(1m)
    save("a.txt", "three")
    _ = start_watching()
    expect braille() == "THREE"
  })
}

type Step = edit_chapter(Wording) | correct_braille | delete_braille | restart | pause(Tenths)
type Wording = first | second | fail_here
type Tenths = Int where 0 <= it <= 30
type Session = List<Step> where it.size <= 12

test "after any day's work, the braille is the correction or else matches the chapter" (
  steps: Session,
) with scenarios {
  set_time_limit(120s)
  with_book(() => {
    var watcher = start_watching(), text = "one", is_corrected = false
    for step in steps {
      match step {
        :edit_chapter(wording) => {
          text = wording.name
          save("a.txt", text)
        }
        :correct_braille => {
          is_corrected = true
          save("a.txt.brf", "by hand")
        }
        :delete_braille => {
          is_corrected = false
          remove("a.txt.brf")
        }
        :restart => {
          watcher.signal(:kill)
          _ = watcher.wait_for_exit(1s)
          watcher = start_command(command)
        }
        :pause(tenths) => wait(100ms * tenths)
      }

      expect braille() is none | some("ONE" | "FIRST" | "SECOND" | "by hand")
    }

    wait(10s)
    expect read_file("book/a.txt") == text
    if is_corrected {
      expect braille() == "by hand"
    } else if text == "fail_here" {
      expect watcher.stdout().contains("a.txt is out of date.")
    } else {
      expect braille() == text.upper_ascii()
    }

    settled = conversions()
    wait(3m)
    expect conversions() == settled
  })
}

// Makes the disk a network disk, where Linux can't say that a file is open. This one does still say
// when a file isn't.
fn hide_open_files() { main_host().edit_disk(disk => disk.file_system = 0x6969) }

// Opens the first braille for writing, and has it replaced twice.
fn open_and_displace(watcher: HostProcess) -> io.File {
  editor = open_by_hand("a.txt.brf")
  for text in ["two", "six"] {
    expect heard_from(watcher, () => save("a.txt", text)) == ["a.txt is ready."]
  }

  editor
}

const kept_as_first = "A hand correction of a.txt.brf is kept as a.txt.corrected-1.brf."

test "a correction through a file that was open unseen is shown within a minute" with scenarios {
  with_book(() => {
    hide_open_files()
    watcher = start_watching()
    editor = open_and_displace(watcher)
    expect heard_from(watcher, 1m, () => correct_through(editor)) == [kept_as_first]
    expect files_holding("by hand") == ["a.txt.corrected-1.brf"] and braille() == "SIX"
  })
}

test "a correction through a file that was open unseen is shown at the next start" with scenarios {
  with_book(() => {
    hide_open_files()
    watcher = start_watching()
    editor = open_and_displace(watcher)
    watcher.signal(:kill)
    wait(1s)
    correct_through(editor)
    expect heard_at_start(start_watching()) == [kept_as_first, "1 chapter, none out of date."]
    expect files_holding("by hand") == ["a.txt.corrected-1.brf"] and braille() == "SIX"
  })
}

test "displaced braille that stays unchanged is kept for a day, and then goes in silence"
    with scenarios {
  with_book(() => {
    hide_open_files()
    watcher = start_watching()
    for text in ["two", "six"] {
      var editor = some(open_by_hand("a.txt.brf"))
      expect heard_from(watcher, () => save("a.txt", text)) == ["a.txt is ready."]
      close(edit editor)
    }

    expect heard_from(watcher, 23h + 58m, () => {}) == []
    kept = files_holding("ONE") + files_holding("TWO")
    expect kept.size == 2 and kept.all(name => names.is_hidden(name))
    expect heard_from(watcher, 4m, () => {}) == [] and is_tidy()
    expect files_holding("ONE") + files_holding("TWO") == []
  })
}

test "where Linux can say that displaced braille isn't open, none is kept" with scenarios {
  with_book(() => {
    watcher = start_watching()
    save("a.txt", "two")
    expect becomes_true(10s, () => watcher.stdout().ends_with("a.txt is ready.\n"))
    expect files_holding("ONE") == [] and is_tidy()
  })
}

// Whether the correction is in the book, and only under names that can be seen.
fn is_correction_shown() -> Bool {
  kept = files_holding("by hand")
  not kept.is_empty() and kept.all(name => not names.is_hidden(name))
}

test "a correction through a file that was open unseen survives a crash at any instant"
    with scenarios {
  set_time_limit(120s)
  with_book(() => {
    use_disk(each(DiskKind.all))
    hide_open_files()
    watcher = start_watching()
    editor = open_by_hand("a.txt.brf")
    _ = meddle_in(:converting, () => watcher.signal(:kill))
    restarted = restart(watcher)
    correct_through(editor)
    _ = stop(restarted)
    expect is_correction_shown() and braille() == "TWO"
  })
}

test "a correction through a file that was open unseen is shown, however late in its day it comes"
    with scenarios {
  set_time_limit(120s)
  with_book(() => {
    use_disk(each(DiskKind.local, :nfs))
    hide_open_files()
    var watcher = start_watching()
    editor = open_and_displace(watcher)
    move_clock(each(0h, 23h + 55m, -48h))
    wait(2m)
    watcher.signal(each(unix.SignalKind.kill, :int))
    wait(1s)
    correct_through(editor)
    move_clock(each(0h, 72h))  // Its day may be long over when it's next looked at.
    watcher = start_watching(rearrange(each(Rearranging.all)))
    expect is_correction_shown()
    expect watcher.stdout().contains(" is kept as {files_holding("by hand")[0]}.\n")
  })
}

test "a retained correction in a subfolder is named after its chapter, or else is recovered"
    with scenarios {
  with_book(() => {
    hide_open_files()
    make_folder("v1")
    save("v1/a.txt", "bee")
    watcher = start_watching()
    editor = open_by_hand("v1/a.txt.brf")
    _ = heard_from(watcher, () => save("v1/a.txt", "wasp"))
    is_renamed = each(false, true)
    if is_renamed { _ = heard_from(watcher, () => rename("v1", "v2")) }

    expect heard_from(watcher, 5m, () => correct_through(editor)) == [
      if is_renamed {
        "Braille that may hold hand corrections was found, and is kept as v2/recovered-1.brf."
      } else {
        "A hand correction of v1/a.txt.brf is kept as v1/a.txt.corrected-1.brf."
      },
    ]
  })
}

test "a retained correction that can't be moved is named once, and outlasts its day"
    with scenarios {
  with_book(() => {
    hide_open_files()
    watcher = start_watching()
    editor = open_and_displace(watcher)
    correct_through(editor)
    by_hand(() => file_details.chmod("book", 0o500))
    [hidden] = files_holding("by hand") else panic("the correction is lost")
    expect heard_from(watcher, 5m, () => {})
      == ["Braille that may hold hand corrections can't be moved from the hidden file {hidden}."]
    by_hand(() => file_details.chmod("book", 0o700))
    expect heard_from(watcher, 5m, () => move_clock(48h)) == []
    expect files_holding("by hand") == [hidden]
  })
}

const from_earlier: List<Text> = [
  "a.txt is out of date. Its braille is from an earlier version.",
  "To get new braille, rename or delete a.txt.brf.",
]

fn save_and_convert(watcher: HostProcess, text: Str) {
  expect heard_from(watcher, 3s, () => save("a.txt", text)) == ["a.txt is ready."]
}

fn restart(watcher: HostProcess) -> HostProcess {
  watcher.signal(:kill)
  wait(1s)
  start_watching()
}

test "earlier braille is out of date, until it's just what the converter makes" with scenarios {
  with_book(() => {
    var watcher = start_watching()
    for text in ["two", "six"] { save_and_convert(watcher, text) }
    watcher = restart(watcher)
    expect heard_from(watcher, 5m, () => save("a.txt.brf", "ONE")) == from_earlier
    expect braille() == "ONE"
    expect stop(watcher) == ["a.txt is out of date.", "Stopped. 1 chapter, 1 out of date."]
    watcher = start_watching()
    expect heard_at_start(watcher)
      == [from_earlier[0], from_earlier[1], "1 chapter, 1 out of date."]
    save_and_convert(watcher, "one")
  })
}

test "earlier braille is protected, and is a correction if it has any other change" with scenarios {
  with_book(() => {
    watcher = start_watching()
    save_and_convert(watcher, "two")
    expect heard_from(watcher, () => save("a.txt.brf", "ONE")) == from_earlier
    expect heard_from(watcher, () => save("a.txt", "ten")) == from_earlier and braille() == "ONE"
    expect heard_from(watcher, () => remove("a.txt.brf")) == ["a.txt is ready."]
    expect braille() == "TEN"
    expect heard_from(watcher, () => save("a.txt.brf", "ONE!"))
      == ["a.txt has braille that was corrected by hand. It is kept."]
  })
}

type Move = write | restore | fix_by_hand | remove_braille | start_again

test "whatever its history, braille that was placed for other text is never up to date"
    with scenarios {
  set_time_limit(120s)
  with_book(() => {
    var watcher = start_watching(), text = "two", latest = "TWO"
    var placed: List<Text> = ["ONE", "TWO"]
    save_and_convert(watcher, text)
    for _ in 0..3 {
      var expected = braille()
      match each(Move.all) {
        :write => {
          text = each("one", "two", "six")
          if expected == latest { expected = text.upper_ascii() }
          save("a.txt", text)
        }
        :restore => {
          backup = placed[each(0..placed.size)]
          expected = if backup == latest { text.upper_ascii() } else { backup }
          save("a.txt.brf", backup)
        }
        :fix_by_hand => {
          expected = "by hand"
          save("a.txt.brf", "by hand")
        }
        :remove_braille => {
          expected = text.upper_ascii()
          remove("a.txt.brf")
        }
        :start_again => watcher = restart(watcher)
      }

      wait(5s)
      expect braille() == expected
      if expected == text.upper_ascii() {
        latest = text.upper_ascii()
        placed.push_unique(latest)
      }
    }

    tally = stop(watcher).last()
    if braille() == text.upper_ascii() {
      expect tally == "Stopped. 1 chapter, none out of date."
    } else if braille() != "by hand" {
      expect tally == "Stopped. 1 chapter, 1 out of date."
    }
  })
}

test "each of the last hundred results is known after a restart" with scenarios {
  with_book(() => {
    var watcher = start_watching()
    for number in 1..=250 { save_and_convert(watcher, "draft {number}") }
    save_and_convert(watcher, "Draft 250")  // This makes the latest braille again.
    watcher = restart(watcher)
    for number in 150..250 {
      expect heard_from(watcher, 3s, () => save("a.txt.brf", "DRAFT {number}")) == from_earlier
      expect heard_from(watcher, 3s, () => save("a.txt.brf", "DRAFT 250")) == ["a.txt is ready."]
    }
  })
}

test "braille that was ever in place is known, at whatever instant a crash came" with scenarios {
  set_time_limit(120s)
  with_book(() => {
    watcher = start_watching()
    _ = meddle_in(:converting, () => watcher.signal(:kill))
    watcher.signal(:kill)
    backup = braille() else panic("the braille is missing")
    if each(true, false) { remove("a.txt.brf") }
    save("a.txt", "six")
    wait(1s)
    restarted = start_watching()
    expect heard_from(restarted, () => save("a.txt.brf", backup)) == from_earlier
  })
}

// Makes a link in the book. Beside the book is a folder, outside, that holds b.txt.
fn link(name: Str, target: Str) {
  by_hand(() => {
    io.make_folders("outside")
    io.save("outside/b.txt", "bee")
    file_details.make_symlink(system.any_path(target), in_book(name))
  })
}

fn linked_line(folder: Str) -> Text { "The folder {folder} is a link. Links are not followed." }

test "a linked folder is named at the start and at the stop, and isn't followed" with scenarios {
  with_book(() => {
    for name in ["vol2", ".old"] { link(name, "../outside") }
    watcher = start_watching()
    wait(3m)
    expect heard_at_start(watcher)
      == [linked_line("vol2"), "a.txt is ready.", "1 chapter, none out of date."]
    expect stop(watcher) == [linked_line("vol2"), "Stopped. 1 chapter, none out of date."]
    expect read_file("outside/b.txt.brf") is none and conversions() == 1
  })
}

table Target     | path: Str         | may_be_folder: Bool {
  folder         | "outside"         | true
  the_book       | "book"            | true
  hidden_folder  | "book/.drafts"    | true
  another_link   | "book/.shortcut"  | true
  out_of_reach   | "locked/volume"   | true
  file           | "outside/b.txt"   | false
  absent         | "nowhere"         | false
  through_a_file | "outside/b.txt/c" | false
  circle         | "book/.circle"    | false
}

type Timing = before_start | before_tally | later | before_stop

test "a link that may hide chapters is named before each tally, and no other link is"
    with scenarios {
  with_book(() => {
    by_hand(() => {
      for folder in ["book/v1", "book/.drafts", "locked/volume"] {
        io.make_folders(system.any_path(folder))
      }

      file_details.chmod("locked", 0)
    })

    link(".shortcut", "../outside")
    link(".circle", ".circle")
    (name, is_visible) = each(("vol2", true), ("v1/part 2", true), ("v1/.old", false))
    (target, timing) = (each(Target.all), each(Timing.all))
    if timing is :before_start { link(name, "/here/{target.path}") }
    watcher = start_command(command)
    for (pause, moment) in [
      (1500ms, Timing.before_tally),
      (5s, Timing.later),
      (3m, Timing.before_stop),
    ] {
      wait(pause)
      if timing == moment { link(name, "/here/{target.path}") }
    }

    wait(100ms)
    named: List<Text> = if is_visible and target.may_be_folder { [linked_line(name)] } else { [] }
    tally = "1 chapter, none out of date."
    heard = heard_at_start(watcher)
    expect heard.filter(line => line != "a.txt is ready.") == match timing {
      :before_start | :before_tally => named + [tally]
      :later | :before_stop => [tally] + named
    }

    expect stop(watcher) == named + ["Stopped. {tally}"]
    expect conversions() == 1 and watcher.stderr() == ""
  })
}

test "a linked folder is named as soon as it arrives, like one that can't be read" with scenarios {
  with_book(() => {
    watcher = start_watching()
    expect heard_from(watcher, 1s, () => by_hand(() => file_details.make_folder("book/v1", 0)))
      == ["The folder v1 can't be read."]
    for _ in 0..2 {
      expect heard_from(watcher, 1s, () => link("vol2", "../outside")) == [linked_line("vol2")]
      expect heard_from(watcher, 70s, () => remove("vol2")) == []
    }
  })
}

test "a link to nothing is named once its folder is there, and before the tally" with scenarios {
  with_book(() => {
    for name in ["vol2", "vol3", "vol4"] { link(name, "../{name}") }
    watcher = start_command(command)
    wait(1500ms)
    expect heard_from(watcher, () => by_hand(() => io.make_folders("vol2")))
      == ["a.txt is ready.", linked_line("vol2"), "1 chapter, none out of date."]
    expect heard_from(watcher, 1m, () => by_hand(() => io.make_folders("vol3")))
      == [linked_line("vol3")]
    by_hand(() => io.make_folders("vol4"))
    expect stop(watcher)[2..] == [linked_line("vol4"), "Stopped. 1 chapter, none out of date."]
  })
}

test "a link that has a chapter's name counts as a chapter, wherever it leads" with scenarios {
  with_book(() => {
    target = each(Target.folder, :file, :absent)
    link("c.txt", "/here/{target.path}")
    named: List<Text> = if target.may_be_folder { [linked_line("c.txt")] } else { [] }
    expect heard_at_start(start_watching())
      == named + [
        "a.txt is ready.",
        "c.txt is out of date. Links are not followed.",
        "2 chapters, 1 out of date.",
      ]
  })
}

fn mode_of(name: Str) -> Int? {
  by_hand(() => file_details.metadata(in_book(name), follow: false)?.mode)
}

test "first braille is as private as its chapter, and later braille keeps its own mode"
    with scenarios {
  with_book(() => {
    (chapter_mode, braille_mode) =
      each((0o600, 0o600), (0o640, 0o640), (0o604, 0o604), (0o444, 0o644), (0o666, 0o644))
    set_mode("a.txt", chapter_mode)
    watcher = start_watching()
    expect mode_of("a.txt.brf") == braille_mode
    set_mode("a.txt.brf", 0o644)
    set_mode("a.txt", 0o600)
    save_and_convert(watcher, "two")
    expect mode_of("a.txt.brf") == 0o644
  })
}

test "first braille has the usual permissions for just those who may read its chapter"
    with scenarios {
  with_book(() => {
    (umask, usual) = each((0o022, (4, 4)), (0o002, (6, 4)), (0o000, (6, 6)), (0o077, (0, 0)))
    (group, others) = (each(0..8), each(0..8))
    main_host().edit_disk(disk => disk.default_umask = umask)
    set_mode("a.txt", 0o400 + 8 * group + others)
    _ = start_watching()
    expect mode_of("a.txt.brf")
      == 0o600 + 8 * (if group >= 4 { usual.0 } else { 0 }) + if others >= 4 { usual.1 } else { 0 }
  })
}

test "a chapter that's for one group gives no braille to another" with scenarios {
  with_book(() => {
    (is_shared_folder, chapter_group, mode) = (each(false, true), each(0, 7), each(0o640, 0o644))
    by_hand(() => {
      file_details.chown("book", none, 7)
      file_details.chmod("book", if is_shared_folder { 0o2755 } else { 0o755 })
      file_details.chown("book/a.txt", none, chapter_group)
    })

    set_mode("a.txt", mode)
    _ = start_watching()
    braille_group = if is_shared_folder { 7 } else { 0 }
    expect mode_of("a.txt.brf")
      == if mode == 0o640 and braille_group != chapter_group { 0o600 } else { mode }
  })
}

test "no file shows a private chapter's first braille, at any instant" with scenarios {
  set_time_limit(120s)
  with_book(() => {
    use_disk(each(DiskKind.local, :nfs))
    _ = start_watching()
    set_mode("a.txt", 0o600)
    remove("a.txt.brf")
    _ = meddle_in(:converting, () => {
      expect files_holding("TWO").all(name => mode_of(name) == 0o600)
    })

    expect braille() == "TWO" and mode_of("a.txt.brf") == 0o600
  })
}

test "public braille that's deleted at any instant passes on no permissions" with scenarios {
  set_time_limit(120s)
  with_book(() => {
    _ = start_watching()
    set_mode("a.txt", 0o600)
    save("a.txt", "two")
    deleted = meddle_at(Work.converting.operations, () => wait(2500ms), () => remove("a.txt.brf"))

    // Just after the exchange, an empty name gets the old braille back, as it does after a crash.
    has_predecessor = deleted is none or braille() == "ONE"
    wait(10s)
    expect braille() == "TWO"
      and mode_of("a.txt.brf") == if has_predecessor { 0o644 } else { 0o600 }
  })
}

const in_temp_folder = "The problem is in the temporary folder."

test "a missing temporary folder is told apart from a missing chapter" with scenarios {
  with_book(["TMPDIR=/here/scratch"], () => {
    watcher = start_watching()
    expect heard_at_start(watcher) == [
      "a.txt is out of date. File problem: no such file or folder.",
      in_temp_folder,
      "1 chapter, 1 out of date.",
    ]
    expect heard_from(watcher, 3m, () => {}) == []
    expect heard_from(watcher, 61s, () => by_hand(() => io.make_folders("scratch")))
      == ["a.txt is ready."]
  })
}

test "the temporary folder is blamed for its own troubles, and not for the book's" with scenarios {
  with_book(["TMPDIR=/here/scratch"], () => {
    by_hand(() => io.make_folders("scratch"))
    watcher = start_watching()
    folder = each("scratch", "book/.fresh-braille")
    cause = each(system.FsError.denied, :not_folder)
    by_hand(() => if cause is :denied {
      file_details.chmod(system.any_path(folder), 0o500)
    } else {
      io.remove_tree(system.any_path(folder))
      io.save(system.any_path(folder), "a file")
    })

    heard = heard_from(watcher, 5m, () => save("a.txt", "two"))
    expect heard[0] == "a.txt is out of date. File problem: {cause}." and braille() == "ONE"
    expect heard[1..].join("\n") == if folder == "scratch" { in_temp_folder } else { "" }
  })
}

fn copies_of(text: Str) -> List<Text> {
  files_holding(text).filter(name => name.starts_with(".fresh-braille/"))
}

test "a private copy is kept of the latest conversion, and of no other" with scenarios {
  with_book(() => {
    main_host().edit_disk(disk => disk.default_umask = 0)
    save_and_convert(start_watching(), "two")
    [kept] = copies_of("TWO") else panic("there isn't one copy")
    expect mode_of(kept) == 0o600 and mode_of(kept.cut_last('/').0) == 0o700
    expect copies_of("ONE") == []
  })
}

test "braille that's found as it was placed is copied, if its copy is lost or damaged"
    with scenarios {
  with_book(() => {
    watcher = start_watching()
    [kept] = copies_of("ONE") else panic("there isn't one copy")
    if each(true, false) {
      save(kept, "damaged")
    } else {
      by_hand(() => io.remove_tree(in_book(kept.cut_last('/').0)))
    }

    save("a.txt", each("one", "fail"))
    _ = restart(watcher)
    expect copies_of("ONE") == [kept] and mode_of(kept) == 0o600
  })
}

// Offers. A slash stands between lines, and each text ends in a line feed.
fn lines(text: Str) -> Text { "{text.replace("/", "\n")}\n" }

const offer_name = "a.txt.to-check.brf"
const held_back = "a.txt is out of date. Its braille may hold hand corrections."
const to_accept = "To accept it, rename or delete a.txt.brf."
const with_corrections = "a.txt is ready, with hand corrections."

const lacking: List<Text> = [
  held_back,
  "a.txt.to-check.brf was changed by hand, and lacks later changes.",
  to_accept,
]

fn offer() -> Text? { read_file("book/{offer_name}") }

fn offered(words: Str, missed: Str = "") -> List<Text> {
  middle: List<Text> = if missed == "" {
    []
  } else {
    ["Not carried, by line of a.txt.brf: {missed}."]
  }

  [held_back, "New braille is in {offer_name}, {words}."] + middle + [to_accept]
}

fn heard_saving(watcher: HostProcess, name: Str, text: Str) -> List<Text> {
  heard_from(watcher, () => save(name, lines(text)))
}

// Converts a chapter, and corrects its braille.
fn start_corrected(mine: Str, chapter: Str = "one/two/three/four/five") -> HostProcess {
  save("a.txt", lines(chapter))
  watcher = start_watching()
  _ = heard_saving(watcher, "a.txt.brf", mine)
  watcher
}

const first_mine = "ONE/2/THREE/FOUR/FIVE"
const first_offer = "ZERO/ONE/2/THREE/FOUR/SIX"

fn start_offered() -> HostProcess {
  watcher = start_corrected(first_mine)
  expect heard_saving(watcher, "a.txt", "zero/one/two/three/four/six")
    == offered("with 1 of 1 correction")
  watcher
}

test "new braille is offered with my correction, once, and the chapter stays out of date"
    with scenarios {
  with_book(() => {
    watcher = start_offered()
    expect offer() == lines(first_offer) and braille() == lines(first_mine)
    runs = conversions()
    expect heard_from(watcher, 10m, () => {}) == []
    expect stop(watcher) == ["a.txt is out of date.", "Stopped. 1 chapter, 1 out of date."]
    expect heard_at_start(start_watching())
      == offered("with 1 of 1 correction") + ["1 chapter, 1 out of date."]
    expect conversions() == runs and is_tidy(has_offer: true)
  })
}

test "an offer is remade when the chapter or my braille changes" with scenarios {
  with_book(() => {
    watcher = start_corrected("A/X/B/Y/C", "a/x/b/x/c")
    expect heard_saving(watcher, "a.txt", "x/a/x/b/x/c") == offered("with 1 of 1 correction")
    expect offer() == lines("X/A/X/B/Y/C")
    expect heard_saving(watcher, "a.txt", "a/x/b/x/d") == offered("with 0 of 1 correction", "4")
    expect offer() == lines("A/X/B/X/D")
    expect heard_saving(watcher, "a.txt.brf", "Z/X/B/Y/C")
      == offered("with 1 of 2 corrections", "4")
    expect offer() == lines("Z/X/B/X/D")
  })
}

test "an offer is remade when it's deleted, changed or not, and for another command"
    with scenarios {
  with_book(() => {
    watcher = start_offered()
    if each(true, false) { expect heard_saving(watcher, offer_name, "MINE") == [] }
    expect heard_from(watcher, () => remove("a.txt.to-check.brf"))
      == offered("with 1 of 1 correction")
    expect offer() == lines(first_offer)
    watcher.signal(:kill)
    wait(1s)
    runs = conversions()
    _ = start_command(`book other {in} {out}`)
    wait(10s)
    expect conversions() > runs and offer() == lines(first_offer)
  })
}

test "an offer that I changed is left, and I hear of each later change that it lacks"
    with scenarios {
  with_book(() => {
    watcher = start_offered()
    expect heard_saving(watcher, offer_name, "MINE") == []
    for text in ["1/2/THREE/FOUR/FIVE", "1/2/3/FOUR/FIVE"] {
      expect heard_saving(watcher, "a.txt.brf", text) == lacking
    }

    expect heard_saving(watcher, "a.txt", "ten") == lacking
    runs = conversions()
    expect heard_from(watcher, 5m, () => {}) == [] and conversions() == runs
    expect offer() == lines("MINE")
  })
}

test "my braille is accepted if the offer would equal it, or the conversions are equal"
    with scenarios {
  with_book(() => {
    save("a.txt", lines("one/two/three/four/five"))
    start_watching().signal(:kill)
    save("a.txt.brf", lines("ONE/2/THREE/FOUR/SIX"))
    save("a.txt", lines("one/two/three/four/six"))
    wait(1s)
    watcher = start_watching()
    expect heard_at_start(watcher) == [with_corrections, "1 chapter, none out of date."]
    expect heard_saving(watcher, "a.txt", "One/two/three/four/six") == [with_corrections]
    expect heard_from(watcher, 5m, () => {}) == []
    expect braille() == lines("ONE/2/THREE/FOUR/SIX") and is_tidy()
  })
}

test "with too many corrections or a damaged copy, the plain conversion is offered" with scenarios {
  with_book(() => {
    is_damaged = each(true, false)
    watcher =
      start_corrected(if is_damaged { "ONE/2" } else { "ONE/TWO{"/MORE".repeat(2001)}" }, "one/two")
    if is_damaged { save(copies_of(lines("ONE/TWO"))[0], lines("ONE/TOO")) }
    expect heard_saving(watcher, "a.txt", "six/two") == offered("without your corrections")
    expect offer() == lines("SIX/TWO")
  })
}

test "an offer gets my braille's permissions each time" with scenarios {
  with_book(() => {
    watcher = start_offered()
    for mode in [0o600, 0o664, 0o440] {
      set_mode("a.txt.brf", mode)
      _ = heard_saving(watcher, "a.txt", "two/{mode}")
      expect offer() == lines("2/{mode}") and mode_of(offer_name) == mode
    }
  })
}

test "a file with the offer's name is left if there's no record of it, unless it's the offer"
    with scenarios {
  with_book(() => {
    save("a.txt.brf", "MINE")
    text = each("ONE", "THEIRS")
    save(offer_name, text)
    watcher = start_watching()
    expect heard_at_start(watcher)[..3]
      == if text == "ONE" { offered("without your corrections") } else { lacking }
    _ = heard_from(watcher, () => save("a.txt", "two"))
    expect offer() == if text == "ONE" { "TWO" } else { text }
  })
}

test "where there can be no offer, I hear how to get new braille" with scenarios {
  with_book(() => {
    chapter = each("b.txt", "{"b".repeat(244)}.txt")
    make_folder("b.txt.to-check.brf")
    save("{chapter}.brf", "MINE")
    watcher = start_watching()
    expect heard_from(watcher, () => save(chapter, "bee")) == [
      "{chapter} is out of date. Its braille may hold hand corrections.",
      "To get new braille, rename or delete {chapter}.brf.",
    ]
    expect heard_from(watcher, () => remove("{chapter}.brf")) == ["{chapter} is ready."]
  })
}

const is_kept = "a.txt has braille that was corrected by hand. It is kept."

test "once the chapter is up to date, an untouched offer goes and a changed one is kept"
    with scenarios {
  with_book(() => {
    use_disk(each(DiskKind.all))
    watcher = start_offered()
    is_changed = each(false, true)
    if is_changed { _ = heard_saving(watcher, offer_name, "MINE") }
    heard = heard_saving(watcher, "a.txt", "one/two/three/four/five")
    expect offer() is none and braille() == lines(first_mine)
    expect copies_of(lines("ZERO/ONE/TWO/THREE/FOUR/SIX")) == []
    if is_changed {
      expect heard == [kept_as_first, is_kept]
      expect files_holding(lines("MINE")) == ["a.txt.corrected-1.brf"]
    } else {
      expect heard == [is_kept] and is_tidy()
    }
  })
}

test "if I undo my corrections, the braille is replaced and the offer goes" with scenarios {
  with_book(() => {
    expect heard_saving(start_offered(), "a.txt.brf", "ONE/TWO/THREE/FOUR/FIVE")
      == ["a.txt is ready."]
    expect braille() == lines("ZERO/ONE/TWO/THREE/FOUR/SIX") and is_tidy()
  })
}

test "a change through an offer that was open unseen is kept, after it's remade or removed"
    with scenarios {
  with_book(() => {
    hide_open_files()
    watcher = start_offered()
    editor = open_by_hand(offer_name)
    _ = heard_saving(watcher, "a.txt", each("two/ten", "one/two/three/four/five"))
    expect heard_from(watcher, 1m, () => by_hand(() => editor.write_at(0, "HERO")))
      == [kept_as_first]
    expect read_file("book/a.txt.corrected-1.brf") == lines("HERO/ONE/2/THREE/FOUR/SIX")
  })
}

fn remove(name: Str) { by_hand(() => io.remove(in_book(name))) }

fn rename(from: Str, to: Str) { by_hand(() => io.rename(in_book(from), in_book(to))) }

type Accepting = delete_mine | rename_mine | rename_offer | copy_offer

fn accept(how: Accepting) {
  match how {
    :delete_mine => remove("a.txt.brf")
    :rename_mine => by_hand(() => io.rename("book/a.txt.brf", "old.brf"))
    :rename_offer => rename(offer_name, "a.txt.brf")
    :copy_offer => save("a.txt.brf", offer() else panic("there's no offer"))
  }
}

fn heard_at_start(watcher: HostProcess) -> List<Text> {
  watcher.stdout().lines()[1..].map(line => copy line)
}

test "an accepted offer is my correction of its conversion, across restarts" with scenarios {
  with_book(() => {
    use_disk(each(DiskKind.all))
    var watcher = start_offered()
    (how, runs) = (each(Accepting.all), conversions())
    if each(true, false) {
      expect heard_from(watcher, 5m, () => accept(how)) == [with_corrections]
    } else {
      _ = stop(watcher)
      accept(how)
      watcher = start_watching()
      expect heard_at_start(watcher) == [with_corrections, "1 chapter, none out of date."]
    }

    expect braille() == lines(first_offer) and is_tidy() and conversions() == runs
    watcher = restart(watcher)
    expect heard_at_start(watcher) == [is_kept, "1 chapter, none out of date."]
    expect heard_saving(watcher, "a.txt", "zero/one/two/three/four/ten")
      == offered("with 1 of 1 correction")
    expect offer() == lines("ZERO/ONE/2/THREE/FOUR/TEN")
  })
}

test "an offer is accepted with my changes" with scenarios {
  with_book(() => {
    mine = "ONE/2/THREE/NOTE/FOUR"
    watcher = start_corrected(mine)
    expect heard_saving(watcher, "a.txt", "one/too/three/four/five/six")
      == offered("with 2 of 3 corrections", "2")
    expect offer() == lines("ONE/TOO/THREE/NOTE/FOUR/SIX")
    how = each(Accepting.all)
    changed = lines("ONE/2/THREE/NOTE/FOUR/SIX")
    save(offer_name, changed)
    if how is :rename_offer | :copy_offer or each(true, false) { wait(5s) }
    kept: List<Text> = if how is :copy_offer { [kept_as_first] } else { [] }
    expect heard_from(watcher, () => accept(how)) == kept + [with_corrections]
    expect braille() == changed and offer() is none
    if how is :rename_mine { expect read_file("old.brf") == lines(mine) }
  })
}

test "a stale offer is moved in, but is out of date and gets a new offer" with scenarios {
  with_book(() => {
    watcher = start_offered()
    changed = "ZERO/1/2/THREE/FOUR/SIX"
    expect heard_saving(watcher, offer_name, changed) == []
    expect heard_saving(watcher, "a.txt", "zero/one/two/three/four/ten") == lacking
    expect braille() == lines(first_mine) and offer() == lines(changed)
    how = each(Accepting.delete_mine, :rename_offer)
    expect heard_from(watcher, () => accept(how)) == offered("with 1 of 1 correction")
    expect braille() == lines(changed) and offer() == lines("ZERO/1/2/THREE/FOUR/TEN")
  })
}

test "an offer is stale for another command, or if the chapter went back" with scenarios {
  with_book(() => {
    start_offered().signal(:kill)
    wait(1s)
    accept(each(Accepting.all))
    is_reverted = each(true, false)
    if is_reverted { save("a.txt", lines("one/two/three/four/five")) }
    watcher = start_command(if is_reverted { command } else { `book other {in} {out}` })
    wait(each(500ms, 1500ms))  // No new conversion has been made yet.
    expect stop(watcher).last() == "Stopped. 1 chapter, 1 out of date."
  })
}

test "braille from before the program gets a plain offer, which is just as private" with scenarios {
  with_book(() => {
    for (name, text) in [("b.txt", "one"), ("b.txt.brf", "MINE")] {
      save(name, lines(text))
      set_mode(name, 0o600)
    }

    watcher = start_watching()
    expect heard_at_start(watcher)[1..4] == [
      "b.txt is out of date. Its braille may hold hand corrections.",
      "New braille is in b.txt.to-check.brf, without your corrections.",
      "To accept it, rename or delete b.txt.brf.",
    ]
    expect read_file("book/b.txt.to-check.brf") == lines("ONE")
    expect (files_holding(lines("ONE")) + files_holding(lines("MINE"))).all(
      name => mode_of(name) == 0o600
    )
    expect heard_from(watcher, 5m, () => remove("b.txt.brf")) == ["b.txt is ready."]
    expect read_file("book/b.txt.brf") == lines("ONE") and mode_of("b.txt.brf") == 0o600
  })
}

test "with no offer, deleted braille is made plain" with scenarios {
  with_book(() => {
    expect heard_from(start_offered(), () => for name in [offer_name, "a.txt.brf"] { remove(name) })
      == ["a.txt is ready."]
    expect braille() == lines("ZERO/ONE/TWO/THREE/FOUR/SIX") and is_tidy()
  })
}

test "copying my braille over the offer accepts nothing" with scenarios {
  with_book(() => {
    watcher = start_offered()
    expect heard_saving(watcher, offer_name, first_mine) == []
    expect heard_at_start(restart(watcher)).last() == "1 chapter, 1 out of date."
  })
}

test "an offer whose record is lost is moved in as out of date" with scenarios {
  with_book(() => {
    start_offered().signal(:kill)
    lose_records()
    remove("a.txt.brf")
    wait(1s)
    expect heard_at_start(start_watching())
      == offered("without your corrections") + ["1 chapter, 1 out of date."]
    expect braille() == lines(first_offer)
  })
}

test "braille that's deleted during a conversion gets the offer, and not plain braille"
    with scenarios {
  with_book(() => {
    watcher = start_offered()
    save("a.txt", lines("zero/one/two/three/four/ten"))
    wait(1500ms)
    expect heard_from(watcher, () => remove("a.txt.brf"))[1..] == offered("with 1 of 1 correction")
    expect braille() == lines(first_offer) and offer() == lines("ZERO/ONE/2/THREE/FOUR/TEN")
  })
}

test "braille that an accepted offer replaced is earlier braille, and gets no offer"
    with scenarios {
  with_book(() => {
    var watcher = start_offered()
    expect heard_from(watcher, () => accept(each(Accepting.all))) == [with_corrections]
    watcher = restart(watcher)
    expect heard_saving(watcher, "a.txt.brf", each(first_mine, "ONE/TWO/THREE/FOUR/FIVE"))
      == from_earlier
    expect is_tidy()
    expect heard_from(watcher, () => remove("a.txt.brf")) == ["a.txt is ready."]
    expect braille() == lines("ZERO/ONE/TWO/THREE/FOUR/SIX")
  })
}

test "a superseded offer is earlier braille, under either name" with scenarios {
  with_book(() => {
    var watcher = start_offered()
    is_changed = each(false, true)
    if is_changed {
      _ = heard_saving(watcher, offer_name, "MINE")
      remove(offer_name)
    }

    _ = heard_saving(watcher, "a.txt", "zero/one/two/three/four/ten")
    watcher = restart(watcher)
    superseded = if is_changed { "MINE" } else { first_offer }
    if each(true, false) {
      expect heard_saving(watcher, "a.txt.brf", superseded) == from_earlier
      expect heard_from(watcher, () => remove("a.txt.brf")) == [with_corrections, not_carried]
      expect braille() == lines("ZERO/ONE/2/THREE/FOUR/TEN")
    } else {
      _ = heard_saving(watcher, offer_name, superseded)
      expect heard_from(watcher, () => remove("a.txt.brf")) == from_earlier
    }
  })
}

test "an offer that's the current one again isn't earlier braille" with scenarios {
  with_book(() => {
    watcher = start_offered()
    text = each(first_offer, "MINE")
    _ = heard_saving(watcher, offer_name, text)
    remove(offer_name)
    for chapter in ["two/ten", "zero/one/two/three/four/six"] {
      _ = heard_saving(watcher, "a.txt", chapter)
    }

    _ = heard_saving(watcher, offer_name, text)
    expect heard_from(watcher, () => accept(each(Accepting.all))).last() == with_corrections
    expect heard_at_start(restart(watcher)).last() == "1 chapter, none out of date."
  })
}

test "an accepted offer may come back until there's braille from another conversion"
    with scenarios {
  with_book(() => {
    watcher = start_offered()
    for _ in 0..2 { _ = heard_from(watcher, () => remove("a.txt.brf")) }
    expect heard_saving(watcher, "a.txt.brf", first_offer) == [is_kept]
    remove("a.txt.brf")
    expect heard_saving(watcher, "a.txt", "ten") == ["a.txt is ready."]
    expect heard_saving(watcher, "a.txt.brf", first_offer) == from_earlier
  })
}

fn has_nothing_hidden() -> Bool {
  names_in("book").filter(name => names.is_hidden(name)) == [".fresh-braille"]
}

test "a change to the offer survives, at whatever instant it's saved" with scenarios {
  set_time_limit(300s)
  with_book(() => {
    use_disk(each(DiskKind.local, :nfs))
    _ = start_offered()
    work = each(offer_work)
    meddled = meddle_in(work, () => save(offer_name, "by hand"))
    expect is_correction_shown() == meddled and has_nothing_hidden()
    if work is not :moving_in { expect braille() == lines(first_mine) }
  })
}

test "braille that's saved at any instant of an offer's turn is kept, and the offer follows it"
    with scenarios {
  set_time_limit(300s)
  with_book(() => {
    _ = start_offered()
    work = each(Work.remaking, :moving_in)
    mine = lines("ONE/2/3/FOUR/FIVE")
    if not meddle_in(work, () => save("a.txt.brf", mine)) { return }
    expect braille() == mine and has_nothing_hidden()
    if work is :remaking { expect offer() == lines("ZERO/ONE/2/3/FOUR/TEN") }
  })
}

test "an offer that's accepted at any instant keeps my correction, and is only ready if it's new"
    with scenarios {
  set_time_limit(300s)
  with_book(() => {
    watcher = start_offered()
    how = each(Accepting.delete_mine, :rename_offer, :copy_offer)
    if not meddle_in(:remaking, () => accept(how)) { return }
    newest = lines("ZERO/ONE/2/THREE/FOUR/TEN")
    tally = stop(watcher).last()
    if braille() == newest {
      expect tally == "Stopped. 1 chapter, none out of date." and is_tidy()
    } else {
      expect braille() == lines(first_offer) and offer() == newest
      expect tally == "Stopped. 1 chapter, 1 out of date." and is_tidy(has_offer: true)
    }
  })
}

test "an offer follows an edit, at whatever instant it's saved" with scenarios {
  set_time_limit(300s)
  with_book(() => {
    _ = start_offered()
    meddled = meddle_in(:remaking, () => save("a.txt", lines("two/last")))
    expect offer() == lines(if meddled { "2/LAST" } else { "ZERO/ONE/2/THREE/FOUR/TEN" })
  })
}

test "after a kill at any instant of an offer's turn, a restart finishes it" with scenarios {
  set_time_limit(300s)
  with_book(() => {
    use_disk(each(DiskKind.local, :nfs))
    watcher = start_offered()
    work = each(offer_work)
    is_changed = work is not :remaking and each(false, true)
    if is_changed { save(offer_name, "by hand") }
    _ = meddle_in(work, () => watcher.signal(:kill))
    tally = heard_at_start(restart(watcher)).last()
    expect has_nothing_hidden() and is_correction_shown() == is_changed
    if work is :remaking {
      expect offer() == lines("ZERO/ONE/2/THREE/FOUR/TEN") and tally == "1 chapter, 1 out of date."
    } else {
      expect offer() is none and tally == "1 chapter, none out of date."
    }

    accepted = if is_changed { "by hand" } else { lines(first_offer) }
    expect braille() == if work is :moving_in { accepted } else { lines(first_mine) }
  })
}

test "after any crash or disk fault the offer is whole, and can be accepted" with scenarios {
  with_book(() => {
    watcher = start_offered()
    save("a.txt", lines("two/ten"))
    simulate(() => wait(5s))
    expect offer() == lines(first_offer) or offer() == lines("2/TEN")
    expect braille() == lines(first_mine)

    watcher.signal(:kill)
    wait(1m)
    restarted = start_watching()
    expect heard_from(restarted, () => remove("a.txt.brf")) == [with_corrections]
    expect braille() == lines("2/TEN")
  })
}

// Chapters that have gone.
fn cleared(chapter: Str) -> Text { "{chapter} is gone. Its braille was removed." }

// Returns the names of the files that would be embossed.
fn embossed() -> List<Text> { all_files().filter(name => name.ends_with(".brf")).sorted() }

fn start_with_two() -> HostProcess {
  save("a.txt", lines("one"))
  save("b.txt", lines("two"))
  start_watching()
}

fn stop(watcher: HostProcess) -> List<Text> { heard_from(watcher, () => watcher.signal(:int)) }

test "a deleted chapter's braille goes once that has settled, and is made again if it comes back"
    with scenarios {
  with_book(() => {
    use_disk(each(DiskKind.all))
    watcher = start_with_two()
    expect heard_from(watcher, 900ms, () => remove("a.txt")) == [] and braille() == lines("ONE")
    expect heard_from(watcher, 200ms, () => {}) == [cleared("a.txt")]
    expect heard_from(watcher, 5m, () => {}) == [] and has_nothing_hidden()
    expect embossed() == ["b.txt.brf"] and read_file("book/b.txt.brf") == lines("TWO")
    expect read_file("runs") == "one\n\ntwo\n\n"
    expect heard_saving(watcher, "a.txt", "one") == ["a.txt is ready."]
    expect braille() == lines("ONE")
  })
}

test "a renamed chapter only has braille under its new name" with scenarios {
  with_book(() => {
    watcher = start_with_two()
    expect heard_from(watcher, () => rename("a.txt", "c.txt")).sorted()
      == [cleared("a.txt"), "c.txt is ready."]
    expect embossed() == ["b.txt.brf", "c.txt.brf"] and read_file("book/c.txt.brf") == lines("ONE")
    expect stop(watcher) == ["Stopped. 2 chapters, none out of date."]
  })
}

test "a chapter whose braille I deleted too is only gone" with scenarios {
  with_book(() => {
    heard = heard_from(start_with_two(), 5m, () => {
      remove("a.txt")
      wait(500ms)
      remove("a.txt.brf")
    })

    expect heard == ["a.txt is gone."] and embossed() == ["b.txt.brf"]
  })
}

test "braille stays while its chapter is saved by renaming" with scenarios {
  with_book(() => {
    heard = heard_from(start_with_two(), () => {
      rename("a.txt", "a.txt~")
      for tenth in 0..50 {
        if tenth == 9 { save("a.txt", lines("six")) }
        expect braille() == lines("ONE") or braille() == lines("SIX")
        wait(100ms)
      }
    })

    expect heard == ["a.txt is ready."] and braille() == lines("SIX")
  })
}

test "braille that moved with its folder stays, and so does a folder that's left empty"
    with scenarios {
  with_book(() => {
    watcher = start_with_two()
    make_folder("v")
    expect heard_saving(watcher, "v/e.txt", "ten") == ["v/e.txt is ready."]
    expect heard_from(watcher, () => rename("v", "w")) == ["v/e.txt is gone.", "w/e.txt is ready."]
    expect read_file("book/w/e.txt.brf") == lines("TEN")
    expect heard_from(watcher, () => by_hand(() => io.rename("book/w/e.txt", "e.txt")))
      == [cleared("w/e.txt")]
    expect mode_of("w") is not none and embossed() == ["a.txt.brf", "b.txt.brf"]
  })
}

test "a gone chapter's corrected or restored braille stays" with scenarios {
  with_book(() => {
    watcher = start_watching()
    save_and_convert(watcher, "two")
    mine = each("by hand", "ONE")
    save("a.txt.brf", mine)
    wait(each(0s, 5s))
    expect heard_from(watcher, 5m, () => remove("a.txt"))
      == ["a.txt is gone.", no_chapter("a.txt.brf")]
    expect heard_at_start(restart(watcher)) == [no_chapter("a.txt.brf"), "No chapters found."]
      and braille() == mine
  })
}

test "a gone chapter's offer goes in silence, unless I changed it or my braille went too"
    with scenarios {
  with_book(() => {
    watcher = start_offered()
    (is_changed, has_braille) = (each(false, true), each(false, true))
    heard = heard_from(watcher, 5m, () => {
      if is_changed { save(offer_name, "by hand") }
      remove("a.txt")
      if not has_braille { remove("a.txt.brf") }
    })

    expect heard == ["a.txt is gone."] + lines_owed() and has_nothing_hidden()
    expect offer()
      == if is_changed {
        some("by hand")
      } else if has_braille {
        none
      } else {
        some(lines(first_offer))
      }

    expect braille() == if has_braille { some(lines(first_mine)) } else { none }
    if has_braille and not is_changed {
      expect heard_saving(watcher, "a.txt", "zero/one/two/three/four/six")
        == offered("with 1 of 1 correction")
      expect heard_from(watcher, () => accept(:delete_mine)) == [with_corrections]
    }
  })
}

test "an accepted offer only goes with its chapter if it has no corrections" with scenarios {
  with_book(() => {
    watcher = start_offered()
    is_plain = each(false, true)
    if is_plain { _ = heard_saving(watcher, "a.txt", "ten") }
    accept(each(Accepting.rename_offer, :copy_offer))
    wait(each(0s, 5s))
    heard = heard_from(watcher, () => remove("a.txt"))
    if is_plain {
      expect heard == [cleared("a.txt")] and embossed() == []
    } else {
      expect heard == ["a.txt is gone.", no_chapter("a.txt.brf")]
      expect braille() == lines(first_offer) and offer() is none
    }
  })
}

test "a gone chapter's open braille is removed once it's closed unchanged" with scenarios {
  with_book(() => {
    watcher = start_watching()
    var editor = some(open_by_hand("a.txt.brf"))
    expect heard_from(watcher, 5m, () => remove("a.txt"))
      == ["a.txt is gone.", no_chapter("a.txt.brf")]
    expect braille() == "ONE"
    expect heard_from(watcher, () => close(edit editor)) == [cleared("a.txt")]
    expect embossed() == []
  })
}

test "a correction through removed braille that was open unseen is shown" with scenarios {
  with_book(() => {
    hide_open_files()
    watcher = start_watching()
    editor = open_by_hand("a.txt.brf")
    expect heard_from(watcher, () => remove("a.txt")) == [cleared("a.txt")] and embossed() == []
    expect heard_from(watcher, 1m, () => correct_through(editor))
      == ["Braille that may hold hand corrections was found, and is kept as recovered-1.brf."]
    expect is_correction_shown()
  })
}

test "a chapter that went while the program was stopped is cleared away before the first tally"
    with scenarios {
  with_book(() => {
    _ = stop(start_with_two())
    save("proof.brf", lines("ONE"))
    remove("a.txt")
    var watcher = start_watching()
    expect heard_at_start(watcher) == [cleared("a.txt"), "1 chapter, none out of date."]
    expect embossed() == ["b.txt.brf", "proof.brf"] and read_file("book/proof.brf") == lines("ONE")
    watcher = restart(watcher)
    expect heard_at_start(watcher) == ["1 chapter, none out of date."]
    _ = stop(watcher)
    remove("b.txt")
    expect heard_at_start(start_watching()) == [cleared("b.txt"), "No chapters found."]
  })
}

test "a start says nothing of an offer that it removes, and keeps braille that it never made"
    with scenarios {
  with_book(() => {
    watcher = start_offered()
    expect heard_saving(watcher, "a.txt", "ten") == offered("with 0 of 1 correction", "2")
    _ = stop(watcher)
    for name in ["a.txt", "a.txt.brf"] { remove(name) }
    save("z.txt.brf", "ONE")
    expect heard_at_start(start_watching()) == [no_chapter("z.txt.brf"), "No chapters found."]
    expect embossed() == ["z.txt.brf"]
  })
}

test "a file that --type leaves out keeps its braille until it goes" with scenarios {
  with_book(() => {
    var watcher = start_with_two()
    expect heard_saving(watcher, "d.md", "ten") == ["d.md is ready."]
    _ = stop(watcher)
    watcher = start_command("--type txt {command}")
    wait(3m)
    rename("d.md", "d.md~")
    wait(500ms)
    save("d.md", lines("six"))
    wait(5s)
    expect heard_at_start(watcher) == ["2 chapters, none out of date."]
    expect read_file("book/d.md.brf") == lines("TEN")
    if each(true, false) {
      expect heard_from(watcher, 2s, () => remove("d.md")) == [cleared("d.md")]
    } else {
      _ = stop(watcher)
      remove("d.md")
      watcher = start_watching("--type txt {command}")
      expect heard_at_start(watcher) == [cleared("d.md"), "2 chapters, none out of date."]
    }

    expect embossed() == ["a.txt.brf", "b.txt.brf"]
  })
}

type Hiding = locked | locked_folder | dangling_link | linked_folder

test "a chapter that's only out of reach keeps its braille" with scenarios {
  with_book(() => {
    make_folder("v")
    save("v/e.txt", "ten")
    watcher = start_watching()
    how = each(Hiding.all)
    match how {
      :locked => set_mode("v/e.txt", 0)
      :locked_folder => set_mode("v", 0o300)
      :dangling_link => {
        remove("v/e.txt")
        link("v/e.txt", "nowhere")
      }
      :linked_folder => {
        rename("v", ".v")
        link("v", ".v")
      }
    }

    wait(3m)
    _ = restart(watcher)
    folder = if how is :linked_folder { ".v" } else { "v" }
    expect read_file("book/{folder}/e.txt.brf") == "TEN"
  })
}

test "braille that can't be removed or read yet is tried again each minute" with scenarios {
  with_book(() => {
    make_folder("v")
    save("v/e.txt", "ten")
    var watcher = start_watching()
    (name, mode) = each(("v", 0o500), ("v/e.txt.brf", 0), (".fresh-braille", 0))
    heard = heard_from(watcher, () => {
      remove("v/e.txt")
      set_mode(name, mode)
    })

    kept = no_chapter("v/e.txt.brf")
    expect heard == ["v/e.txt is gone.", kept]
    watcher = restart(watcher)
    wait(3m)
    expect heard_at_start(watcher).filter(line => line.contains("v/e.txt")) == [kept]
    expect watcher.stderr() == ""
    expect heard_from(watcher, 70s, () => set_mode(name, 0o700)).has(cleared("v/e.txt"))
    expect embossed() == ["a.txt.brf"]
  })
}

fn times_cleared(watcher: HostProcess) -> Int { watcher.stdout().count(cleared("a.txt")) }

test "after a stop or a kill at any instant, a gone chapter's braille is removed and I'm told"
    with scenarios {
  set_time_limit(300s)
  with_book(() => {
    if each(true, false) {
      use_disk(:nfs)
      hide_open_files()
    }

    watcher = start_watching()
    signal = each(unix.SignalKind.term, :kill)
    _ = meddle_in(:clearing, () => watcher.signal(signal))

    // Only a kill between the line and the renaming of its note makes it come again.
    has_note = read_file("book/.fresh-braille/removing") is not none
    if signal is :term { expect not has_note and has_nothing_hidden() }
    restarted = restart(watcher)
    expect times_cleared(watcher) <= 1
    told: List<Text> = if has_note or times_cleared(watcher) == 0 { [cleared("a.txt")] } else { [] }
    expect heard_at_start(restarted) == told + ["No chapters found."]
    expect embossed() == [] and has_nothing_hidden()
    expect heard_at_start(restart(restarted)) == ["No chapters found."]
  })
}

test "after a kill at any instant, a gone chapter's offer is removed in silence" with scenarios {
  set_time_limit(300s)
  with_book(() => {
    watcher = start_offered()
    _ = meddle_in(:clearing, () => watcher.signal(:kill))
    expect heard_at_start(restart(watcher)) == [no_chapter("a.txt.brf"), "No chapters found."]
    expect embossed() == ["a.txt.brf"] and braille() == lines(first_mine) and has_nothing_hidden()
  })
}

test "a correction survives, at whatever instant of its chapter's clearing it's saved"
    with scenarios {
  set_time_limit(300s)
  with_book(() => {
    use_disk(each(DiskKind.local, :nfs))
    how = each(Saving.all)
    _ = start_watching()
    meddled = meddle_in(:clearing, () => correct(how))
    expect braille() == (if meddled { some("by hand") } else { none }) and has_nothing_hidden()
    expect embossed().all(name => name == "a.txt.brf")
  })
}

test "a change to the offer survives, at whatever instant of its chapter's clearing it's saved"
    with scenarios {
  set_time_limit(300s)
  with_book(() => {
    _ = start_offered()
    meddled = meddle_in(:clearing, () => save(offer_name, "by hand"))
    expect offer() == (if meddled { some("by hand") } else { none }) and has_nothing_hidden()
  })
}

test "a chapter that comes back while its braille still has its name keeps it" with scenarios {
  set_time_limit(300s)
  with_book(() => {
    watcher = start_watching()
    text = each("six", "fail")
    meddled = meddle_in(:clearing, () => {
      if braille() is not none { save("in time", "") }
      save("a.txt", text)
    })

    if not meddled { return }
    was_cleared = times_cleared(watcher) == 1
    if read_file("book/in time") is not none { expect not was_cleared }
    expect braille()
      == if text == "six" { some("SIX") } else if was_cleared { none } else { some("ONE") }
    expect has_nothing_hidden()
  })
}

test "a save by renaming loses no braille, at whatever instant of a turn it begins" with scenarios {
  set_time_limit(300s)
  with_book(() => {
    watcher = start_watching()
    save("a.txt", "two")
    _ = meddle_at(
      Work.converting.operations,
      () => { _ = becomes_true(5s, () => read_file("book/a.txt") is none) },
      () => rename("a.txt", "a.txt~"),
    )

    wait(500ms)
    save("a.txt", "fail")
    wait(5s)
    expect braille() is some("ONE" | "TWO") and not watcher.stdout().contains("gone")
  })
}

test "a full disk doesn't hold up a removal" with scenarios {
  with_book(() => {
    heard = heard_from(start_watching(), () => {
      remove("a.txt")
      main_host().edit_disk(disk => disk.free_bytes = 0)
    })

    expect heard == [cleared("a.txt")] and embossed() == []
  })
}

test "after any crash or disk fault, only the gone chapter's braille is removed" with scenarios {
  with_book(() => {
    watcher = start_with_two()
    remove("a.txt")
    simulate(() => wait(5s))
    watcher.signal(:kill)
    wait(1m)
    restarted = start_watching()
    expect embossed() == ["b.txt.brf"] and has_nothing_hidden()
    expect (times_cleared(watcher), times_cleared(restarted)) is (1, 0) | (0, 1) | (1, 1)
  })
}

test "braille that a start couldn't put back gets its own name at a sweep, and is then removed"
    with scenarios {
  with_book(() => {
    start_watching().signal(:kill)
    for name in ["a.txt", "a.txt.brf"] { remove(name) }
    wait(1s)
    heard = heard_from(start_watching(), 70s, () => {
      save(".fresh-braille/removing", "a.txt.brf")
      save(aside_for("a.txt.brf"), "ONE")
    })

    expect heard == [cleared("a.txt")] and embossed() == [] and has_nothing_hidden()
  })
}

test "on a disk that ignores case, a chapter whose capitals changed is neither gone nor two"
    with scenarios {
  with_book(() => {
    main_host().edit_disk(disk => disk.ignores_case = true)
    _ = stop(start_watching())
    rename("a.txt", "a.txt~")
    rename("a.txt~", "A.txt")
    expect heard_at_start(start_watching()) == ["A.txt is ready.", "1 chapter, none out of date."]
    expect embossed() == ["a.txt.brf"]
  })
}

// Accepting an offer that lacks my latest changes.
const not_carried = "Your latest changes to a.txt.brf were not carried."
const second_mine = "ONE/2/THREE/FOUR/FIVE/NOTE"

test "I'm told once that an accepted offer lacks a correction that the converter failed on"
    with scenarios {
  with_book(() => {
    var watcher = start_offered()
    set_converter(:broken)
    expect heard_saving(watcher, "a.txt.brf", second_mine)[0]
      == "a.txt is out of date. The converter failed with code 3."
    how = each(Accepting.all)
    if each(true, false) {
      expect heard_from(watcher, 5m, () => accept(how)) == [with_corrections, not_carried]
    } else {
      _ = stop(watcher)
      accept(how)
      watcher = start_watching()
      expect heard_at_start(watcher)
        == [with_corrections, not_carried, "1 chapter, none out of date."]
    }

    expect braille() == lines(first_offer)
    expect heard_at_start(restart(watcher)) == [is_kept, "1 chapter, none out of date."]
  })
}

test "I'm told if I accept an offer while it's being remade, and not if I wait" with scenarios {
  with_book(() => {
    watcher = start_offered()
    set_converter(:slow)
    save("a.txt.brf", lines("ONE/2/THREE/4/FIVE"))
    if each(true, false) {
      wait(3s)
      expect heard_from(watcher, () => accept(:delete_mine))
        == ["a.txt changed during conversion. Trying again.", with_corrections, not_carried]
      expect braille() == lines(first_offer)
    } else {
      expect heard_from(watcher, () => {}) == offered("with 2 of 2 corrections")
      expect heard_from(watcher, () => accept(:delete_mine)) == [with_corrections]
      expect braille() == lines("ZERO/ONE/2/THREE/4/SIX")
    }
  })
}

type WhileWaiting = correct_again | change_chapter | change_offer | open_offer | set(ConverterState)
type Meantime = List<WhileWaiting> where it.size <= 4
data Round { meantime: Meantime, pause: Tenths, how: Accepting, stopped_by: Stopping? }
type Stopping = interrupt | kill
type Rounds = List<Round> where it.size <= 3

fn text_of(name: Str) -> Text { read_file("book/{name}") else panic("{name} is missing") }

// Makes a correction that can always be carried, in a chapter of `spaced_lines`.
fn correct_next_line() {
  save("a.txt.brf", first_replaced(text_of("a.txt.brf"), "WRONG", "fixed"))
}

fn first_replaced(text: Str, word: Str, by: Str) -> Text {
  (before, some(after)) = text.cut_text(word) else panic("there's no {word} left")
  "{before}{by}{after}"
}

fn spaced_lines() -> Text {
  List.filled_by(20, at => "right {at}\nwrong {at}\n").join("")
}

test "whatever came before, I'm told just when accepting loses a correction, and once" (
  rounds: Rounds,
) with scenarios {
  set_time_limit(120s)
  with_book(() => {
    save("a.txt", spaced_lines())
    var watcher = start_watching()
    for round in rounds {
      var editor: io.File? = none
      for step in [WhileWaiting.correct_again, :change_chapter] + round.meantime {
        wait(15s)
        match step {
          :correct_again => correct_next_line()
          :change_chapter => save("a.txt", "more\n{text_of("a.txt")}")
          :change_offer => if offer() is some(text) { save(offer_name, "{text}NOTE\n") }
          :open_offer => if offer() is not none { editor = open_by_hand(offer_name) }
          :set(state) => set_converter(state)
        }
      }

      // The last step has to be seen. An open offer keeps the converter busy at each sweep.
      wait(1100ms + 100ms * round.pause + if editor is none { 0s } else { 15s })
      if offer() is none { continue }
      corrections = text_of("a.txt.brf").lines().filter(line => line.starts_with("fixed"))
      if round.stopped_by is some(signal) {
        watcher.signal(if signal is :kill { :kill } else { :int })
        wait(1s)
      }

      accept(round.how)
      if round.stopped_by is not none { watcher = start_command(command) }
      heard = heard_from(watcher, 70s, () => close(edit editor))
      is_lost = corrections.any(line => not text_of("a.txt.brf").lines().has(line))
      expect heard.count(line => line == not_carried) == if is_lost { 1 } else { 0 }
      watcher = restart(watcher)
      expect not watcher.stdout().contains(not_carried)
    }
  })
}

// The latest correction can't be carried, so the offer is remade just as it was, plain or not.
test "a correction that was seen is carried or told of, at whatever instant I accept or it's cut off"
    with scenarios {
  set_time_limit(300s)
  with_book(() => {
    (before, latest) =
      each((first_mine, "ONE/2/THREE/FOUR/5"), ("ONE/TWO/THREE/FOUR/5", "ONE/TWO/THREE/FOUR/55"))
    watcher = start_corrected(before)
    _ = heard_saving(watcher, "a.txt", "zero/one/two/three/four/six")
    signal = each<unix.SignalKind?>(none, :term, :kill)
    how: Accepting = if signal is none {
      each(Accepting.delete_mine, :rename_offer)
    } else {
      :delete_mine
    }

    said = watcher.stdout().size
    save("a.txt.brf", lines(latest))
    wait(1500ms)
    meddled = meddle_at(
      Work.remaking.operations,
      () => wait(5s),
      () => {
        if signal is some(kind) { watcher.signal(kind) } else { accept(how) }
      },
    )

    if meddled is none { return }
    wait(10s)
    if signal is not none { accept(how) }
    heard = "{watcher.stdout()[said..]}{restart(watcher).stdout()}"
    expect heard.count(not_carried) == 1 or heard.contains("Not carried, by line of a.txt.brf: 5.")
  })
}

test "I'm told if I accept a file with the offer's name, which wasn't made from my braille"
    with scenarios {
  with_book(() => {
    save("a.txt.brf", "MINE")
    save(offer_name, "THEIRS")
    expect heard_from(start_watching(), 5m, () => accept(:delete_mine))
      == offered("without your corrections") + [not_carried]
  })
}

test "an offer that I accept as I rename its chapter is kept, and moved in when that's back"
    with scenarios {
  with_book(() => {
    var watcher = start_offered()
    is_stopped = each(false, true)
    if is_stopped { _ = stop(watcher) }
    remove("a.txt.brf")
    rename("a.txt", "c.txt")
    if is_stopped { watcher = start_command(command) }
    (gone, others): (List<Text>, List<Text>) = if is_stopped {
      ([], ["1 chapter, none out of date."])
    } else {
      (["a.txt is gone."], [])
    }

    heard = heard_from(watcher, 3m, () => {}).filter(line => not line.starts_with(report.greeting))
    expect heard == gone + [no_chapter(offer_name), "c.txt is ready."] + others
    expect offer() == lines(first_offer)
    expect read_file("book/c.txt.brf") == lines("ZERO/ONE/TWO/THREE/FOUR/SIX")
    expect heard_from(watcher, () => rename("c.txt", "a.txt")).sorted()
      == [with_corrections, cleared("c.txt")]
    expect embossed() == ["a.txt.brf"] and braille() == lines(first_offer)
  })
}

// What becomes of my corrected braille as its chapter goes.
type Fate =
  | stays
  | deleted
  | offer_renamed
  | offer_copied
  | undone
  | earlier_restored
  | made_a_link
  | made_a_folder

fn meet(fate: Fate) {
  match fate {
    :stays => {}
    :deleted => accept(:delete_mine)
    :offer_renamed => accept(:rename_offer)
    :offer_copied => accept(:copy_offer)
    :undone => save("a.txt.brf", lines("ONE/TWO/THREE/FOUR/FIVE"))
    :earlier_restored => save("a.txt.brf", "ONE")
    :made_a_link => {
      remove("a.txt.brf")
      link("a.txt.brf", "nowhere")
    }
    :made_a_folder => {
      remove("a.txt.brf")
      make_folder("a.txt.brf")
    }
  }
}

// Returns the files to be embossed that have the correction in `first_mine`.
fn holding_correction() -> List<Text> {
  embossed().filter(name => (read_file("book/{name}") else "").lines().has("2"))
}

test "whatever becomes of my braille, a gone chapter leaves one copy of my correction"
    with scenarios {
  with_book(() => {
    var watcher = start_watching()
    _ = heard_saving(watcher, "a.txt", "one/two/three/four/five")
    _ = heard_saving(watcher, "a.txt.brf", first_mine)
    is_plain = each(false, true)
    _ = heard_saving(watcher, "a.txt", if is_plain { "ten" } else { "two/six" })
    (fate, is_stopped) = (each(Fate.all), each(false, true))
    if is_stopped { _ = stop(watcher) }
    meet(fate)
    was_held = not holding_correction().is_empty()
    remove("a.txt")
    if is_stopped { watcher = start_command(command) }
    wait(3m)
    expect not watcher.stdout().contains(not_carried)
    _ = restart(watcher)
    if is_plain { expect offer() is none } else { expect holding_correction().size == 1 }
    expect holding_correction().is_empty() != was_held and has_nothing_hidden()
  })
}

test "a gone chapter's offer stays, at whatever instant I delete my braille to accept it"
    with scenarios {
  set_time_limit(300s)
  with_book(() => {
    _ = start_offered()
    _ = meddle_in(:clearing, () => if offer() is not none { remove("a.txt.brf") })
    expect holding_correction().size == 1 and has_nothing_hidden()
  })
}

test "after a kill at any instant, a gone chapter's offer still has my only correction"
    with scenarios {
  set_time_limit(300s)
  with_book(() => {
    watcher = start_offered()
    remove("a.txt.brf")
    _ = meddle_in(:clearing, () => watcher.signal(:kill))
    _ = restart(watcher)
    expect holding_correction() == [offer_name]
  })
}

test "I'm told once of a lost correction, if the chapter goes as I accept" with scenarios {
  with_book(() => {
    watcher = start_corrected(each(first_mine, "ONE/TWO/THREE/FOUR/5"))
    _ = heard_saving(watcher, "a.txt", "zero/one/two/three/four/six")
    set_converter(:broken)
    _ = heard_saving(watcher, "a.txt.brf", second_mine)
    set_converter(:sound)
    has_corrections = offer() == lines(first_offer)
    accept(each(Accepting.all))
    expect heard_from(watcher, 3m, () => rename("a.txt", "a.txt~"))
        .count(line => line == not_carried)
      == 1
    expect heard_from(watcher, () => rename("a.txt~", "a.txt"))
      == [if has_corrections { with_corrections } else { "a.txt is ready." }]
  })
}

// Braille that's kept without its chapter.
fn no_chapter(file: Str) -> Text {
  "{file} has no chapter. It is kept, as it may hold hand corrections."
}

test "a renamed chapter's corrected braille is named once, and at each stop and start"
    with scenarios {
  with_book(() => {
    var watcher = start_corrected(first_mine)
    (kept, tally) = (no_chapter("a.txt.brf"), "1 chapter, none out of date.")
    expect heard_from(watcher, 2m, () => rename("a.txt", "c.txt"))
      == ["a.txt is gone.", kept, "c.txt is ready."]
    expect stop(watcher) == [kept, "Stopped. {tally}"]
    watcher = start_watching()
    expect heard_at_start(watcher) == [kept, tally]
    remove("a.txt.brf")
    expect stop(watcher) == ["Stopped. {tally}"]
  })
}

test "a start names braille that has no chapter, with or without a record" with scenarios {
  with_book(() => {
    _ = stop(start_offered())
    remove("a.txt")
    others = ["z.txt.brf", "proof.brf", "z.png.brf", "z.txt.corrected-1.brf", ".z.txt.brf"]
    for name in others { save(name, "OLD") }
    watcher = start_watching()
    wait(3m)
    expect heard_at_start(watcher)
      == [no_chapter("a.txt.brf"), no_chapter("z.txt.brf"), "No chapters found."]
    expect offer() is none and braille() == lines(first_mine)
    expect others.all(name => read_file("book/{name}") == "OLD")
  })
}

table Title | file: Str {
  near      | "a.txt"
  nested    | "v/e.txt"
}

type Chore = write | correct | change_offer | open_braille | delete_braille | delete | lose_records
data Errand { title: Title, chore: Chore }
type Errands = List<Errand> where it.size <= 12

// Returns the line for each file that would be embossed as a chapter that isn't there.
fn lines_owed() -> List<Text> {
  gone = Title.all.map(title => title.file).filter(chapter => read_file("book/{chapter}") is none)
  files = embossed().filter(
    name => gone.any(chapter => name == "{chapter}.brf" or name == "{chapter}.to-check.brf")
  )
  files.map(name => no_chapter(name))
}

fn about_no_chapter(heard: [Text]) -> List<Text> {
  heard.filter(line => line.contains("has no chapter")).sorted()
}

test "whatever a gone chapter leaves to be embossed is named as it goes, at a stop and at a start" (
  errands: Errands,
) with scenarios {
  set_time_limit(120s)
  with_book(() => {
    make_folder("v")
    save("v/e.txt", "ten")
    watcher = start_watching()
    var editors = List<io.File>()
    last_errands = Title.all.map(title => Errand { title, chore: :delete })
    for number, errand in errands + last_errands {
      (chapter, owed) = (errand.title.file, lines_owed())
      is_there = read_file("book/{chapter}") is not none
      heard = heard_from(watcher, 70s, () => match errand.chore {
        :write => save(chapter, "same\ntext {number}\n")
        :correct => if is_there {
          save("{chapter}.brf", "fixed {number}\n{read_file("book/{chapter}.brf") else ""}")
        }
        :change_offer => if is_there { save("{chapter}.to-check.brf", "by hand") }
        :open_braille => if is_there { editors.push(open_by_hand("{chapter}.brf")) }
        :delete_braille => remove("{chapter}.brf")
        :delete => remove(chapter)
        :lose_records => lose_records()
      })

      expect about_no_chapter(heard) == lines_owed().filter(line => not owed.has(line))
    }

    expect stop(watcher).last_items(lines_owed().size + 1).sorted()
      == (lines_owed() + ["Stopped. No chapters found."]).sorted()
    heard = heard_at_start(start_watching())
    expect about_no_chapter(heard) == lines_owed() and heard.last() == "No chapters found."
  })
}

test "a stop names what will be kept of a chapter that has only just gone" with scenarios {
  with_book(() => {
    watcher = start_offered()
    (fate, is_changed) = (each(Fate.stays, :deleted, :undone), each(false, true))
    meet(fate)
    if is_changed { save(offer_name, "by hand") }
    remove("a.txt")
    heard = about_no_chapter(stop(watcher))
    _ = start_watching()
    expect heard == lines_owed()
  })
}

test "the corrected braille of a file that --type leaves out is named once that has gone"
    with scenarios {
  with_book(() => {
    _ = stop(start_corrected(first_mine))
    watcher = start_watching("--type md {command}")
    expect heard_at_start(watcher) == ["No chapters found."]
    expect heard_from(watcher, 3m, () => remove("a.txt")) == [no_chapter("a.txt.brf")]
    expect stop(watcher) == [no_chapter("a.txt.brf"), "Stopped. No chapters found."]
  })
}

// Braille that's made private while an offer waits.
test "a waiting offer becomes as private as my braille, with no line and no conversion"
    with scenarios {
  with_book(() => {
    var watcher = start_offered()
    expect mode_of("a.txt.brf") == 0o644 and mode_of(offer_name) == 0o644
    (mode, runs) = (each(0o600, 0o640), conversions())
    if each(true, false) {
      expect heard_from(watcher, 1100ms, () => set_mode("a.txt.brf", mode)) == []
    } else {
      _ = stop(watcher)
      set_mode("a.txt.brf", mode)
      watcher = start_command(command)
      expect becomes_true(5s, () => watcher.stdout().contains("1 chapter"))
    }

    expect mode_of(offer_name) == mode and offer() == lines(first_offer)
    expect heard_from(watcher, 3m, () => {}) == [] and conversions() == runs
    expect heard_from(watcher, () => accept(:delete_mine)) == [with_corrections]
    expect mode_of("a.txt.brf") == mode
  })
}

fn offer_conversions() -> Int { (read_file("runs") else "").count("zero") }

type Bits = Int where 0 <= it <= 0o77

// What else is going on while the offer waits.
type Circumstance =
  | all_well
  | offer_changed
  | offer_unknown
  | offer_open
  | converter_down
  | chapter_locked
  | chapter_gone

test "a waiting offer loses just what my braille lacks, whatever else is going on" (
  mine: Bits,
  offered_bits: Bits,
) with scenarios {
  set_time_limit(120s)
  with_book(() => {
    var watcher = start_offered(), editor: io.File? = none
    circumstance = each(Circumstance.all)
    match circumstance {
      :all_well => {}
      :offer_changed => save(offer_name, "by hand")
      :offer_unknown => lose_records()
      :offer_open => editor = open_by_hand(offer_name)
      :converter_down => set_converter(:broken)
      :chapter_locked => set_mode("a.txt", 0)
      :chapter_gone => {
        save(offer_name, "by hand")
        remove("a.txt")
      }
    }

    save("a.txt.brf", lines(second_mine))
    watcher = restart(watcher)
    wait(5s)
    (contents, runs) = (offer(), offer_conversions())
    heard = heard_from(watcher, () => {
      set_mode("a.txt.brf", 0o400 + mine)
      set_mode(offer_name, 0o700 + offered_bits)
    })

    expect mode_of(offer_name) == 0o700 + (mine & offered_bits) and offer() == contents
    expect mode_of("a.txt.brf") == 0o400 + mine and heard == []

    // Any change of mine tries again to remake an offer that's open, but the program's own doesn't.
    expect offer_conversions() == runs + if editor is none { 0 } else { 1 }
  })
}

test "accepting gives nobody more than my braille did, even if I've just opened the offer up" (
  mine: Bits,
) with scenarios {
  set_time_limit(120s)
  with_book(() => {
    var watcher = start_corrected(each(first_mine, "ONE/TWO/THREE/FOUR/5"))
    set_mode("a.txt.brf", 0o600 + mine)
    _ = heard_saving(watcher, "a.txt", "zero/one/two/three/four/six")
    match each("at rest", "converting", "stopped") {
      "converting" => {
        save("a.txt.brf", lines(second_mine))
        wait(1500ms)
      }
      "stopped" => _ = stop(watcher)
      else => {}
    }

    set_mode(offer_name, 0o666)
    accept(each(Accepting.delete_mine, :rename_offer))
    if watcher.exit_code() is not none { watcher = start_command(command) }
    wait(10s)
    expect mode_of("a.txt.brf") == 0o600 + (mine & 0o66) and offer() is none
  })
}

test "an offer gives nothing to its group if my braille is for another" with scenarios {
  with_book(() => {
    _ = start_offered()
    mode = each(0o640, 0o604, 0o644)
    by_hand(() => file_details.chown("book/a.txt.brf", none, 7))
    set_mode("a.txt.brf", mode)
    wait(2s)
    expect mode_of(offer_name) == if mode == 0o644 { mode } else { 0o600 }
  })
}

test "a chapter that mentions a longer name is converted, and a log is still skipped"
    with scenarios {
  with_book(() => {
    watcher = start_watching()
    for (name, text) in [
      ("notes.txt", "Tell Ann that footnotes.txt is ready.\n"),
      ("1.txt", "The file 11.txt is ready.\n"),
      ("b.txt", "v/b.txt is ready.\n"),
    ] {
      expect heard_from(watcher, () => save(name, text)) == ["{name} is ready."]
      expect read_file("book/{name}.brf") == text.upper_ascii()
    }

    skipped = "log.txt is skipped. It seems to hold this program's report."
    expect heard_saving(watcher, "log.txt", "Monday/[09:30] log.txt is ready.") == [skipped]
    expect stop(watcher) == [skipped, "Stopped. 4 chapters, none out of date."]
  })
}

test "a log whose stamps run into its lines doesn't set off conversions" with scenarios {
  with_book(() => {
    watcher = start_command(command)
    log_report(watcher, 90, "09:30-")
    expect watcher.stdout().count("log.txt is ready.") == 1
    expect watcher.stdout()
      .ends_with("log.txt is skipped. It seems to hold this program's report.\n")
  })
}

const five_lines = "one/two/six/ten/end"

test "braille of another type is corrected, offered and kept under its own names" with scenarios {
  with_book(() => {
    make_folder("v")
    remove("a.txt")
    save("v/a.txt", lines(five_lines))
    _ = stop(start_watching())
    watcher = start_watching("--braille-type pef {command}")
    expect watcher.stdout().lines()
      == ["fresh-braille is watching book.", "v/a.txt is ready.", "1 chapter, none out of date."]
    expect heard_saving(watcher, "v/a.txt.pef", "fix/TWO/SIX/TEN/END")
      == ["v/a.txt has braille that was corrected by hand. It is kept."]
    expect heard_saving(watcher, "v/a.txt", "one/two/six/ten/fin") == [
      "v/a.txt is out of date. Its braille may hold hand corrections.",
      "New braille is in v/a.txt.to-check.pef, with 1 of 1 correction.",
      "To accept it, rename or delete v/a.txt.pef.",
    ]
    expect heard_from(watcher, () => remove("v/a.txt"))
      == ["v/a.txt is gone.", no_chapter("v/a.txt.pef")]
    expect names_in("book/v") == ["a.txt.brf", "a.txt.pef"]
    expect text_of("v/a.txt.brf") == lines("ONE/TWO/SIX/TEN/END")
    expect text_of("v/a.txt.pef") == lines("fix/TWO/SIX/TEN/END")
  })
}

test "an offer that's open when its chapter becomes up to date is kept, as if changed"
    with scenarios {
  with_book(() => {
    watcher = start_corrected("fix/TWO/SIX/TEN/END", five_lines)
    expect heard_saving(watcher, "a.txt", "one/two/six/ten/fin")
      == offered("with 1 of 1 correction")
    var editor = some(open_by_hand(offer_name))
    expect heard_saving(watcher, "a.txt", five_lines) == [kept_as_first, is_kept]
    expect offer() is none and braille() == lines("fix/TWO/SIX/TEN/END")
    expect text_of("a.txt.corrected-1.brf") == lines("fix/TWO/SIX/TEN/FIN")
    expect heard_from(watcher, 2m, () => close(edit editor)) == []
  })
}

test "braille that's a link gets no offer, and is made again once the link goes" with scenarios {
  with_book(() => {
    save("a.txt", lines(five_lines))
    watcher = start_watching()
    heard = heard_from(watcher, () => {
      by_hand(() => io.rename("book/a.txt.brf", "moved.brf"))
      link("a.txt.brf", "../moved.brf")
    })

    expect heard == [held_back, "To get new braille, rename or delete a.txt.brf."]
    expect offer() is none
    expect heard_from(watcher, () => remove("a.txt.brf")) == ["a.txt is ready."]
  })
}

// An earlier version wrote this record. Don't bring it up to date.
const record_with_offer = `{"placed":{"origin":{"chapter":"a8661117a1065a8210c4daaf7f77d8f88e2e2fddb8be1006c8543b68c457f8af","command":"84345cfb0d1af8b05c268577593679e0ee13db3d85ce522c6683ea474fd389c5"},"braille":"5ed3b62ed1be6de9f89eb768518728a73a40a8bf5d75270e3dee07ea6c597434"},"earlier":[],"unconfirmed":[],"offer":{"made":{"origin":{"chapter":"aef5d1c2a226b6813eadc925acf51ce8bf92c1be37e6f13ec671900cea2c2492","command":"84345cfb0d1af8b05c268577593679e0ee13db3d85ce522c6683ea474fd389c5"},"braille":"e0b9bdbd241c616fa7c988e1aaa7fcfae72c844e4ff3ed9efb376b170955094d"},"tally":{"total":1,"missed":[]},"written":"615b44f1edf0092b46dc9a01271f183b4c65e4dd849c60c319d0be719cb82ad8","basis":"e1e9912d31501ba3f4e7e468347f4c58967d071a565c404ad4e9577234329f07","seen":"615b44f1edf0092b46dc9a01271f183b4c65e4dd849c60c319d0be719cb82ad8","mine":"81a83c4770e42e7a3d9dfe0e55077cbfd201d5ab96f8ac588cb895681d37eb3a"},"accepted":[],"superseded":[],"loss":"nothing","access":{"mode":384,"group":0}}`

// Leaves the book as that version did: it made an offer, and then saw a second correction that the
// converter failed on, and that the braille was made private.
fn leave_book_with_offer() {
  records = ".fresh-braille/50fae440501bb3db685d3391b3f99a9587ebda9f8f37a2b04b8dc45287f508c8"
  make_folder(records)
  save("{records}.json", record_with_offer)
  save("a.txt", lines("one/two/six/ten/fin"))
  for (name, text) in [
    ("a.txt.brf", "fix/TWO/fix2/TEN/END"),
    (offer_name, "fix/TWO/SIX/TEN/FIN"),
    (
      "{records}/5ed3b62ed1be6de9f89eb768518728a73a40a8bf5d75270e3dee07ea6c597434",
      "ONE/TWO/SIX/TEN/END",
    ),
    (
      "{records}/e0b9bdbd241c616fa7c988e1aaa7fcfae72c844e4ff3ed9efb376b170955094d",
      "ONE/TWO/SIX/TEN/FIN",
    ),
  ] {
    save(name, lines(text))
    set_mode(name, 0o600)
  }
}

test "an offer that an earlier version left is accepted as private, and its loss is told"
    with scenarios {
  with_book(() => {
    leave_book_with_offer()
    set_mode(offer_name, 0o644)
    remove("a.txt.brf")
    watcher = start_watching()
    expect watcher.stdout().lines() == [
      "fresh-braille is watching book.",
      with_corrections,
      not_carried,
      "1 chapter, none out of date.",
    ]
    expect braille() == lines("fix/TWO/SIX/TEN/FIN") and mode_of("a.txt.brf") == 0o600
    expect heard_saving(watcher, "a.txt", "one/two/six/ten/last")
      == offered("with 1 of 1 correction")
    expect offer() == lines("fix/TWO/SIX/TEN/LAST") and mode_of(offer_name) == 0o600
  })
}

test "an offer that an earlier version left is announced with its count" with scenarios {
  with_book(() => {
    leave_book_with_offer()
    save("a.txt.brf", lines("fix/TWO/SIX/TEN/END"))
    expect heard_at_start(start_watching())
      == offered("with 1 of 1 correction") + ["1 chapter, 1 out of date."]
    expect conversions() == 0
  })
}
