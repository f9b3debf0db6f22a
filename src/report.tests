import system { FakeStdout }

pub fn naming() -> Naming { Naming.of(["txt"], "brf") else panic("the types differ") }

fn lines_for(errors: Str) -> List<Text> {
  failed = converter.Failed { fault: :exited(3), errors }
  lines_about("a.txt", naming(), :out_of_date(:converter_failed(failed)))
}

test "only the converter's last words are passed on, without their colors" {
  expect lines_for("10%\r20%\r\u{1b}[1;31mbad\ttable\u{1b}[0m\n\u{1b}[0m\n")
    == ["a.txt is out of date. The converter failed with code 3.", "The converter said: bad table"]
  expect lines_for(" \n").size == 1
}

test "whatever the converter says, the chapter is named and the lines are short" (errors: Text) {
  lines = lines_for(errors.repeat(9))
  expect lines[0].starts_with("a.txt is out of date.") and lines.size <= 2
  expect lines.all(line => line.size <= 140)
}

test "a file's name can't add a line" with Console = FakeStdout.new() {
  say("a\nb\u{1b}.txt is ready.")
  expect Console.out == "a\u{fffd}b\u{fffd}.txt is ready.\n".bytes
}

test "each correction that wasn't carried is numbered" {
  count = CorrectionCount { total: 3, missed: [4, 1700] }
  expect lines_about("a.txt", naming(), :out_of_date(:offer_made(count)))[1..] == [
    "New braille is in a.txt.to-check.brf, with 1 of 3 corrections.",
    "Not carried, by line of a.txt.brf: 4, 1700.",
    "To accept it, rename or delete a.txt.brf.",
  ]
}
