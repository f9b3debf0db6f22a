// Whatever a gone chapter leaves to be embossed is named.
import io
import server/scenarios { read_file, wait }
import ../main { with_book }
import ./helpers {
  Fate, Title, braille, command, first_mine, heard_at_start, heard_from, lines, lines_owed,
  lose_records, make_folder, meet, no_chapter, offer, offer_name, open_by_hand, remove, rename,
  save, start_corrected, start_offered, start_watching, stop,
}

test "a renamed chapter's corrected braille is named once, and at each stop and start"
    with scenarios {
  with_book(() => {
    var watcher = start_corrected(first_mine)
    (kept, tally) = (no_chapter("a.txt.brf"), "1 chapter, none out of date.")
    expect heard_from(watcher, 2m, () => rename("a.txt", "c.txt"))
      == ["a.txt is gone.", kept, "c.txt is ready."]
    expect stop(watcher) == [kept, "Stopped. {tally}"]
    watcher = start_watching()
    expect heard_at_start(watcher) == [kept, tally]
    remove("a.txt.brf")
    expect stop(watcher) == ["Stopped. {tally}"]
  })
}

test "a start names braille that has no chapter, with or without a record" with scenarios {
  with_book(() => {
    _ = stop(start_offered())
    remove("a.txt")
    others = ["z.txt.brf", "proof.brf", "z.png.brf", "z.txt.corrected-1.brf", ".z.txt.brf"]
    for name in others { save(name, "OLD") }
    watcher = start_watching()
    wait(3m)
    expect heard_at_start(watcher)
      == [no_chapter("a.txt.brf"), no_chapter("z.txt.brf"), "No chapters found."]
    expect offer() is none and braille() == lines(first_mine)
    expect others.all(name => read_file("book/{name}") == "OLD")
  })
}

type Chore = write | correct | change_offer | open_braille | delete_braille | delete | lose_records

data Errand { title: Title, chore: Chore }

type Errands = List<Errand> where it.size <= 12

fn about_no_chapter(heard: [Text]) -> List<Text> {
  heard.filter(line => line.contains("has no chapter")).sorted()
}

test "whatever a gone chapter leaves to be embossed is named as it goes, at a stop and at a start" (
  errands: Errands,
) with scenarios {
  set_time_limit(120s)
  with_book(() => {
    make_folder("v")
    save("v/e.txt", "ten")
    watcher = start_watching()
    var editors = List<io.File>()
    last_errands = Title.all.map(title => Errand { title, chore: :delete })
    for number, errand in errands + last_errands {
      (chapter, owed) = (errand.title.file, lines_owed())
      is_there = read_file("book/{chapter}") is not none
      heard = heard_from(watcher, 70s, () => match errand.chore {
        :write => save(chapter, "same\ntext {number}\n")
        :correct => if is_there {
          save("{chapter}.brf", "fixed {number}\n{read_file("book/{chapter}.brf") else ""}")
        }
        :change_offer => if is_there { save("{chapter}.to-check.brf", "by hand") }
        :open_braille => if is_there { editors.push(open_by_hand("{chapter}.brf")) }
        :delete_braille => remove("{chapter}.brf")
        :delete => remove(chapter)
        :lose_records => lose_records()
      })

      expect about_no_chapter(heard) == lines_owed().filter(line => not owed.has(line))
    }

    expect stop(watcher).last_items(lines_owed().size + 1).sorted()
      == (lines_owed() + ["Stopped. No chapters found."]).sorted()
    heard = heard_at_start(start_watching())
    expect about_no_chapter(heard) == lines_owed() and heard.last() == "No chapters found."
  })
}

test "a stop names what will be kept of a chapter that has only just gone" with scenarios {
  with_book(() => {
    watcher = start_offered()
    (fate, is_changed) = (each(Fate.stays, :deleted, :undone), each(false, true))
    meet(fate)
    if is_changed { save(offer_name, "by hand") }
    remove("a.txt")
    heard = about_no_chapter(stop(watcher))
    _ = start_watching()
    expect heard == lines_owed()
  })
}

test "the corrected braille of a file that --type leaves out is named once that has gone"
    with scenarios {
  with_book(() => {
    _ = stop(start_corrected(first_mine))
    watcher = start_watching("--type md {command}")
    expect heard_at_start(watcher) == ["No chapters found."]
    expect heard_from(watcher, 3m, () => remove("a.txt")) == [no_chapter("a.txt.brf")]
    expect stop(watcher) == [no_chapter("a.txt.brf"), "Stopped. No chapters found."]
  })
}
