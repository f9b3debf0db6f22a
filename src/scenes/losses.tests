// Being told that an accepted offer lacks a correction.
import io
import unix
import server/scenarios { start_command, wait }
import ../main { with_book }
import ./helpers {
  Accepting, ConverterState, Tenths, Work, accept, braille, close, command, first_mine, first_offer,
  heard_at_start, heard_from, heard_saving, is_kept, lines, meddle_at, not_carried, offer,
  offer_name, offered, open_by_hand, rename, restart, save, second_mine, set_converter,
  start_corrected, start_offered, start_watching, stop, text_of, with_corrections,
}

test "I'm told once that an accepted offer lacks a correction that the converter failed on"
    with scenarios {
  with_book(() => {
    var watcher = start_offered()
    set_converter(:broken)
    expect heard_saving(watcher, "a.txt.brf", second_mine)[0]
      == "a.txt is out of date. The converter failed with code 3."
    how = each(Accepting.all)
    if each(true, false) {
      expect heard_from(watcher, 5m, () => accept(how)) == [with_corrections, not_carried]
    } else {
      _ = stop(watcher)
      accept(how)
      watcher = start_watching()
      expect heard_at_start(watcher)
        == [with_corrections, not_carried, "1 chapter, none out of date."]
    }

    expect braille() == lines(first_offer)
    expect heard_at_start(restart(watcher)) == [is_kept, "1 chapter, none out of date."]
  })
}

test "I'm told if I accept an offer while it's being remade, and not if I wait" with scenarios {
  with_book(() => {
    watcher = start_offered()
    set_converter(:slow)
    save("a.txt.brf", lines("ONE/2/THREE/4/FIVE"))
    if each(true, false) {
      wait(3s)
      expect heard_from(watcher, () => accept(:delete_mine))
        == ["a.txt changed during conversion. Trying again.", with_corrections, not_carried]
      expect braille() == lines(first_offer)
    } else {
      expect heard_from(watcher, () => {}) == offered("with 2 of 2 corrections")
      expect heard_from(watcher, () => accept(:delete_mine)) == [with_corrections]
      expect braille() == lines("ZERO/ONE/2/THREE/4/SIX")
    }
  })
}

type WhileWaiting = correct_again | change_chapter | change_offer | open_offer | set(ConverterState)

type Meantime = List<WhileWaiting> where it.size <= 4

data Round { meantime: Meantime, pause: Tenths, how: Accepting, stopped_by: Stopping? }

type Stopping = interrupt | kill

type Rounds = List<Round> where it.size <= 3

// Makes a correction that can always be carried, in a chapter of `spaced_lines`.
fn correct_next_line() {
  save("a.txt.brf", first_replaced(text_of("a.txt.brf"), "WRONG", "fixed"))
}

fn first_replaced(text: Str, word: Str, by: Str) -> Text {
  (before, some(after)) = text.cut_text(word) else panic("there's no {word} left")
  "{before}{by}{after}"
}

fn spaced_lines() -> Text {
  List.filled_by(20, at => "right {at}\nwrong {at}\n").join("")
}

test "whatever came before, I'm told just when accepting loses a correction, and once" (
  rounds: Rounds,
) with scenarios {
  set_time_limit(120s)
  with_book(() => {
    save("a.txt", spaced_lines())
    var watcher = start_watching()
    for round in rounds {
      var editor: io.File? = none
      for step in [WhileWaiting.correct_again, :change_chapter] + round.meantime {
        wait(15s)
        match step {
          :correct_again => correct_next_line()
          :change_chapter => save("a.txt", "more\n{text_of("a.txt")}")
          :change_offer => if offer() is some(text) { save(offer_name, "{text}NOTE\n") }
          :open_offer => if offer() is not none { editor = open_by_hand(offer_name) }
          :set(state) => set_converter(state)
        }
      }

      // The last step has to be seen. An open offer keeps the converter busy at each sweep.
      wait(1100ms + 100ms * round.pause + if editor is none { 0s } else { 15s })
      if offer() is none { continue }
      corrections = text_of("a.txt.brf").lines().filter(line => line.starts_with("fixed"))
      if round.stopped_by is some(signal) {
        watcher.signal(if signal is :kill { :kill } else { :int })
        wait(1s)
      }

      accept(round.how)
      if round.stopped_by is not none { watcher = start_command(command) }
      heard = heard_from(watcher, 70s, () => close(edit editor))
      is_lost = corrections.any(line => not text_of("a.txt.brf").lines().has(line))
      expect heard.count(line => line == not_carried) == if is_lost { 1 } else { 0 }
      watcher = restart(watcher)
      expect not watcher.stdout().contains(not_carried)
    }
  })
}

// The latest correction can't be carried, so the offer is remade just as it was, plain or not.
test "a correction that was seen is carried or told of, at whatever instant I accept or it's cut off"
    with scenarios {
  set_time_limit(300s)
  with_book(() => {
    (before, latest) =
      each((first_mine, "ONE/2/THREE/FOUR/5"), ("ONE/TWO/THREE/FOUR/5", "ONE/TWO/THREE/FOUR/55"))
    watcher = start_corrected(before)
    _ = heard_saving(watcher, "a.txt", "zero/one/two/three/four/six")
    signal = each<unix.SignalKind?>(none, :term, :kill)
    how: Accepting = if signal is none {
      each(Accepting.delete_mine, :rename_offer)
    } else {
      :delete_mine
    }

    said = watcher.stdout().size
    save("a.txt.brf", lines(latest))
    wait(1500ms)
    meddled = meddle_at(
      Work.remaking.operations,
      () => wait(5s),
      () => {
        if signal is some(kind) { watcher.signal(kind) } else { accept(how) }
      },
    )

    if meddled is none { return }
    wait(10s)
    if signal is not none { accept(how) }
    heard = "{watcher.stdout()[said..]}{restart(watcher).stdout()}"
    expect heard.count(not_carried) == 1 or heard.contains("Not carried, by line of a.txt.brf: 5.")
  })
}

test "I'm told if I accept a file with the offer's name, which wasn't made from my braille"
    with scenarios {
  with_book(() => {
    save("a.txt.brf", "MINE")
    save(offer_name, "THEIRS")
    expect heard_from(start_watching(), 5m, () => accept(:delete_mine))
      == offered("without your corrections") + [not_carried]
  })
}

test "I'm told once of a lost correction, if the chapter goes as I accept" with scenarios {
  with_book(() => {
    watcher = start_corrected(each(first_mine, "ONE/TWO/THREE/FOUR/5"))
    _ = heard_saving(watcher, "a.txt", "zero/one/two/three/four/six")
    set_converter(:broken)
    _ = heard_saving(watcher, "a.txt.brf", second_mine)
    set_converter(:sound)
    has_corrections = offer() == lines(first_offer)
    accept(each(Accepting.all))
    expect heard_from(watcher, 3m, () => rename("a.txt", "a.txt~"))
        .count(line => line == not_carried)
      == 1
    expect heard_from(watcher, () => rename("a.txt~", "a.txt"))
      == [if has_corrections { with_corrections } else { "a.txt is ready." }]
  })
}
