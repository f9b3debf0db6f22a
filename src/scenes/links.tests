// Links are named, and never followed.
import file_details
import io
import system
import server/scenarios { read_file, start_command, wait }
import ../main { with_book }
import ./helpers {
  by_hand, command, conversions, five_lines, heard_at_start, heard_from, held_back, lines, link,
  offer, remove, save, start_watching, stop,
}

test "a link is named, and not followed" with scenarios {
  with_book(() => {
    heard = heard_from(
      start_watching(),
      5m,
      () => by_hand(() => file_details.make_symlink("a.txt", "book/b.txt")),
    )
    expect heard == ["b.txt is out of date. Links are not followed."]
  })
}

fn linked_line(folder: Str) -> Text { "The folder {folder} is a link. Links are not followed." }

table Target     | path: Str         | may_be_folder: Bool {
  folder         | "outside"         | true
  the_book       | "book"            | true
  hidden_folder  | "book/.drafts"    | true
  another_link   | "book/.shortcut"  | true
  out_of_reach   | "locked/volume"   | true
  file           | "outside/b.txt"   | false
  absent         | "nowhere"         | false
  through_a_file | "outside/b.txt/c" | false
  circle         | "book/.circle"    | false
}

test "a link that has a chapter's name counts as a chapter, wherever it leads" with scenarios {
  with_book(() => {
    target = each(Target.folder, :file, :absent)
    link("c.txt", "/here/{target.path}")
    named: List<Text> = if target.may_be_folder { [linked_line("c.txt")] } else { [] }
    expect heard_at_start(start_watching())
      == named + [
        "a.txt is ready.",
        "c.txt is out of date. Links are not followed.",
        "2 chapters, 1 out of date.",
      ]
  })
}

test "a linked folder is named at the start and at the stop, and isn't followed" with scenarios {
  with_book(() => {
    for name in ["vol2", ".old"] { link(name, "../outside") }
    watcher = start_watching()
    wait(3m)
    expect heard_at_start(watcher)
      == [linked_line("vol2"), "a.txt is ready.", "1 chapter, none out of date."]
    expect stop(watcher) == [linked_line("vol2"), "Stopped. 1 chapter, none out of date."]
    expect read_file("outside/b.txt.brf") is none and conversions() == 1
  })
}

type Timing = before_start | before_tally | later | before_stop

test "a link that may hide chapters is named before each tally, and no other link is"
    with scenarios {
  with_book(() => {
    by_hand(() => {
      for folder in ["book/v1", "book/.drafts", "locked/volume"] {
        io.make_folders(system.any_path(folder))
      }

      file_details.chmod("locked", 0)
    })

    link(".shortcut", "../outside")
    link(".circle", ".circle")
    (name, is_visible) = each(("vol2", true), ("v1/part 2", true), ("v1/.old", false))
    (target, timing) = (each(Target.all), each(Timing.all))
    if timing is :before_start { link(name, "/here/{target.path}") }
    watcher = start_command(command)
    for (pause, moment) in [
      (1500ms, Timing.before_tally),
      (5s, Timing.later),
      (3m, Timing.before_stop),
    ] {
      wait(pause)
      if timing == moment { link(name, "/here/{target.path}") }
    }

    wait(100ms)
    named: List<Text> = if is_visible and target.may_be_folder { [linked_line(name)] } else { [] }
    tally = "1 chapter, none out of date."
    heard = heard_at_start(watcher)
    expect heard.filter(line => line != "a.txt is ready.") == match timing {
      :before_start | :before_tally => named + [tally]
      :later | :before_stop => [tally] + named
    }

    expect stop(watcher) == named + ["Stopped. {tally}"]
    expect conversions() == 1 and watcher.stderr() == ""
  })
}

test "a linked folder is named as soon as it arrives, like one that can't be read" with scenarios {
  with_book(() => {
    watcher = start_watching()
    expect heard_from(watcher, 1s, () => by_hand(() => file_details.make_folder("book/v1", 0)))
      == ["The folder v1 can't be read."]
    for _ in 0..2 {
      expect heard_from(watcher, 1s, () => link("vol2", "../outside")) == [linked_line("vol2")]
      expect heard_from(watcher, 70s, () => remove("vol2")) == []
    }
  })
}

test "a link to nothing is named once its folder is there, and before the tally" with scenarios {
  with_book(() => {
    for name in ["vol2", "vol3", "vol4"] { link(name, "../{name}") }
    watcher = start_command(command)
    wait(1500ms)
    expect heard_from(watcher, () => by_hand(() => io.make_folders("vol2")))
      == ["a.txt is ready.", linked_line("vol2"), "1 chapter, none out of date."]
    expect heard_from(watcher, 1m, () => by_hand(() => io.make_folders("vol3")))
      == [linked_line("vol3")]
    by_hand(() => io.make_folders("vol4"))
    expect stop(watcher)[2..] == [linked_line("vol4"), "Stopped. 1 chapter, none out of date."]
  })
}

test "braille that's a link gets no offer, and is made again once the link goes" with scenarios {
  with_book(() => {
    save("a.txt", lines(five_lines))
    watcher = start_watching()
    heard = heard_from(watcher, () => {
      by_hand(() => io.rename("book/a.txt.brf", "moved.brf"))
      link("a.txt.brf", "../moved.brf")
    })

    expect heard == [held_back, "To get new braille, rename or delete a.txt.brf."]
    expect offer() is none
    expect heard_from(watcher, () => remove("a.txt.brf")) == ["a.txt is ready."]
  })
}
