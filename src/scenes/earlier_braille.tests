// Braille or an offer from an earlier version that comes back isn't up to date.
import server/scenarios { wait }
import ../main { with_book }
import ./helpers {
  Accepting, accept, braille, first_mine, first_offer, heard_at_start, heard_from, heard_saving,
  is_kept, is_tidy, lines, meddle_in, not_carried, offer_name, remove, restart, save,
  save_and_convert, start_offered, start_watching, stop, with_corrections,
}

const from_earlier: List<Text> = [
  "a.txt is out of date. Its braille is from an earlier version.",
  "To get new braille, rename or delete a.txt.brf.",
]

test "earlier braille is out of date, until it's just what the converter makes" with scenarios {
  with_book(() => {
    var watcher = start_watching()
    for text in ["two", "six"] { save_and_convert(watcher, text) }
    watcher = restart(watcher)
    expect heard_from(watcher, 5m, () => save("a.txt.brf", "ONE")) == from_earlier
    expect braille() == "ONE"
    expect stop(watcher) == ["a.txt is out of date.", "Stopped. 1 chapter, 1 out of date."]
    watcher = start_watching()
    expect heard_at_start(watcher)
      == [from_earlier[0], from_earlier[1], "1 chapter, 1 out of date."]
    save_and_convert(watcher, "one")
  })
}

test "earlier braille is protected, and is a correction if it has any other change" with scenarios {
  with_book(() => {
    watcher = start_watching()
    save_and_convert(watcher, "two")
    expect heard_from(watcher, () => save("a.txt.brf", "ONE")) == from_earlier
    expect heard_from(watcher, () => save("a.txt", "ten")) == from_earlier and braille() == "ONE"
    expect heard_from(watcher, () => remove("a.txt.brf")) == ["a.txt is ready."]
    expect braille() == "TEN"
    expect heard_from(watcher, () => save("a.txt.brf", "ONE!"))
      == ["a.txt has braille that was corrected by hand. It is kept."]
  })
}

type Move = write | restore | fix_by_hand | remove_braille | start_again

test "whatever its history, braille that was placed for other text is never up to date"
    with scenarios {
  set_time_limit(120s)
  with_book(() => {
    var watcher = start_watching(), text = "two", latest = "TWO"
    var placed: List<Text> = ["ONE", "TWO"]
    save_and_convert(watcher, text)
    for _ in 0..3 {
      var expected = braille()
      match each(Move.all) {
        :write => {
          text = each("one", "two", "six")
          if expected == latest { expected = text.upper_ascii() }
          save("a.txt", text)
        }
        :restore => {
          backup = placed[each(0..placed.size)]
          expected = if backup == latest { text.upper_ascii() } else { backup }
          save("a.txt.brf", backup)
        }
        :fix_by_hand => {
          expected = "by hand"
          save("a.txt.brf", "by hand")
        }
        :remove_braille => {
          expected = text.upper_ascii()
          remove("a.txt.brf")
        }
        :start_again => watcher = restart(watcher)
      }

      wait(5s)
      expect braille() == expected
      if expected == text.upper_ascii() {
        latest = text.upper_ascii()
        placed.push_unique(latest)
      }
    }

    tally = stop(watcher).last()
    if braille() == text.upper_ascii() {
      expect tally == "Stopped. 1 chapter, none out of date."
    } else if braille() != "by hand" {
      expect tally == "Stopped. 1 chapter, 1 out of date."
    }
  })
}

test "each of the last hundred results is known after a restart" with scenarios {
  with_book(() => {
    var watcher = start_watching()
    for number in 1..=250 { save_and_convert(watcher, "draft {number}") }
    save_and_convert(watcher, "Draft 250")  // This makes the latest braille again.
    watcher = restart(watcher)
    for number in 150..250 {
      expect heard_from(watcher, 3s, () => save("a.txt.brf", "DRAFT {number}")) == from_earlier
      expect heard_from(watcher, 3s, () => save("a.txt.brf", "DRAFT 250")) == ["a.txt is ready."]
    }
  })
}

test "braille that was ever in place is known, at whatever instant a crash came" with scenarios {
  set_time_limit(120s)
  with_book(() => {
    watcher = start_watching()
    _ = meddle_in(:converting, () => watcher.signal(:kill))
    watcher.signal(:kill)
    backup = braille() else panic("the braille is missing")
    if each(true, false) { remove("a.txt.brf") }
    save("a.txt", "six")
    wait(1s)
    restarted = start_watching()
    expect heard_from(restarted, () => save("a.txt.brf", backup)) == from_earlier
  })
}

test "braille that an accepted offer replaced is earlier braille, and gets no offer"
    with scenarios {
  with_book(() => {
    var watcher = start_offered()
    expect heard_from(watcher, () => accept(each(Accepting.all))) == [with_corrections]
    watcher = restart(watcher)
    expect heard_saving(watcher, "a.txt.brf", each(first_mine, "ONE/TWO/THREE/FOUR/FIVE"))
      == from_earlier
    expect is_tidy()
    expect heard_from(watcher, () => remove("a.txt.brf")) == ["a.txt is ready."]
    expect braille() == lines("ZERO/ONE/TWO/THREE/FOUR/SIX")
  })
}

test "a superseded offer is earlier braille, under either name" with scenarios {
  with_book(() => {
    var watcher = start_offered()
    is_changed = each(false, true)
    if is_changed {
      _ = heard_saving(watcher, offer_name, "MINE")
      remove(offer_name)
    }

    _ = heard_saving(watcher, "a.txt", "zero/one/two/three/four/ten")
    watcher = restart(watcher)
    superseded = if is_changed { "MINE" } else { first_offer }
    if each(true, false) {
      expect heard_saving(watcher, "a.txt.brf", superseded) == from_earlier
      expect heard_from(watcher, () => remove("a.txt.brf")) == [with_corrections, not_carried]
      expect braille() == lines("ZERO/ONE/2/THREE/FOUR/TEN")
    } else {
      _ = heard_saving(watcher, offer_name, superseded)
      expect heard_from(watcher, () => remove("a.txt.brf")) == from_earlier
    }
  })
}

test "an offer that's the current one again isn't earlier braille" with scenarios {
  with_book(() => {
    watcher = start_offered()
    text = each(first_offer, "MINE")
    _ = heard_saving(watcher, offer_name, text)
    remove(offer_name)
    for chapter in ["two/ten", "zero/one/two/three/four/six"] {
      _ = heard_saving(watcher, "a.txt", chapter)
    }

    _ = heard_saving(watcher, offer_name, text)
    expect heard_from(watcher, () => accept(each(Accepting.all))).last() == with_corrections
    expect heard_at_start(restart(watcher)).last() == "1 chapter, none out of date."
  })
}

test "an accepted offer may come back until there's braille from another conversion"
    with scenarios {
  with_book(() => {
    watcher = start_offered()
    for _ in 0..2 { _ = heard_from(watcher, () => remove("a.txt.brf")) }
    expect heard_saving(watcher, "a.txt.brf", first_offer) == [is_kept]
    remove("a.txt.brf")
    expect heard_saving(watcher, "a.txt", "ten") == ["a.txt is ready."]
    expect heard_saving(watcher, "a.txt.brf", first_offer) == from_earlier
  })
}
