import system { FakeStdout }

fn naming() -> Naming { Naming.of(["txt"], "brf") else panic("the types differ") }

fn lines_for(errors: Str) -> List<Text> {
  failed = converter.Failed { fault: :exited(3), errors }
  lines_about("a.txt", naming(), :out_of_date(:converter_failed(failed)))
}

test "only the converter's last words are passed on, without their colors" {
  expect lines_for("10%\r20%\r\u{1b}[1;31mbad\ttable\u{1b}[0m\n\u{1b}[0m\n")
    == ["a.txt is out of date. The converter failed with code 3.", "The converter said: bad table"]
  expect lines_for(" \n").size == 1
}

test "whatever the converter says, the chapter is named and the lines are short" (errors: Text) {
  lines = lines_for(errors.repeat(9))
  expect lines[0].starts_with("a.txt is out of date.") and lines.size <= 2
  expect lines.all(line => line.size <= 140)
}

test "a file's name can't add a line" with Console = FakeStdout.new() {
  say("a\nb\u{1b}.txt is ready.")
  expect Console.out == "a\u{fffd}b\u{fffd}.txt is ready.\n".bytes
}

test "a log is known by whatever was said after converting it" (
  chapter: Text,
  outcome: Outcome,
  earlier: Text,
  later: Text,
) with Console = FakeStdout.new() {
  // These are only said of a file that wasn't converted.
  if outcome is :corrected | :gone | :own_report | :out_of_date(:file_trouble(:link)) { return }
  say_outcome(chapter, naming(), outcome)
  before = each("", "{earlier}\n", "{earlier} ", "09:30-{greeting}book.\n{earlier}")
  expect is_report(chapter, concat([before, Console.out, later]))
}

test "nothing that's said of a chapter with a longer name makes a file a report" (
  outcome: Outcome,
  times: u8,
) with Console = FakeStdout.new() {
  start = each("foot", "Z", "1", "v/", "1.", "old-", "old_", "é", "e\u{301}", "序", "\u{663}")
  for _ in 0..=times % 3 { say_outcome("{start}a.txt", naming(), outcome) }
  expect not is_report("a.txt", Console.out)

  // Nor does it hide a line about the file itself.
  say_outcome("a.txt", naming(), :converted)
  expect is_report("a.txt", Console.out)
}

test "after any byte that isn't part of a name, a file's name is its own" {
  byte = u8(each(0..256))
  in_names = "abcdefghijklmnopqrstuvwxyzABCDEFGHIJKLMNOPQRSTUVWXYZ0123456789/.-_"
  expect is_report("a.txt", concat([[byte], "a.txt is ready.\n"])) != in_names.bytes.has(byte)
}

expect is_report("a.txt", "{each("“", "→", "\u{feff}")}a.txt is ready.\n")

// A terminal's transcript ends its lines this way.
expect is_report("log.txt", "Script started\r\nlog.txt is ready.\r\n")

test "a chapter that quotes the program or has a note about itself isn't its report" {
  expect not is_report(
    "a.txt",
    each(
      "You hear:\nfresh-braille is watching book.\none.txt is ready.\n",
      "a.txt is ready. Please proofread it.\n",
      "a.txt is out of date. See the second edition.\n",
      "",
    ),
  )
}

test "each correction that wasn't carried is numbered" {
  count = CorrectionCount { total: 3, missed: [4, 1700] }
  expect lines_about("a.txt", naming(), :out_of_date(:offer_made(count)))[1..] == [
    "New braille is in a.txt.to-check.brf, with 1 of 3 corrections.",
    "Not carried, by line of a.txt.brf: 4, 1700.",
    "To accept it, rename or delete a.txt.brf.",
  ]
}
