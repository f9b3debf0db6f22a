import system { FakeStdout }
import ./refresh { Outcome }
import ./report { naming, say_outcome }

test "a log is known by whatever was said after converting it" (
  chapter: Text,
  outcome: Outcome,
  earlier: Text,
  later: Text,
) with Console = FakeStdout.new() {
  // These are only said of a file that wasn't converted.
  if outcome is :corrected | :gone | :own_report | :out_of_date(:file_trouble(:link)) { return }
  say_outcome(chapter, naming(), outcome)
  before = each("", "{earlier}\n", "{earlier} ", "09:30-{greeting}book.\n{earlier}")
  expect is_report(chapter, concat([before, Console.out, later]))
}

test "nothing that's said of a chapter with a longer name makes a file a report" (
  outcome: Outcome,
  times: u8,
) with Console = FakeStdout.new() {
  start = each("foot", "Z", "1", "v/", "1.", "old-", "old_", "é", "e\u{301}", "序", "\u{663}")
  for _ in 0..=times % 3 { say_outcome("{start}a.txt", naming(), outcome) }
  expect not is_report("a.txt", Console.out)

  // Nor does it hide a line about the file itself.
  say_outcome("a.txt", naming(), :converted)
  expect is_report("a.txt", Console.out)
}

test "after any byte that isn't part of a name, a file's name is its own" {
  byte = u8(each(0..256))
  in_names = "abcdefghijklmnopqrstuvwxyzABCDEFGHIJKLMNOPQRSTUVWXYZ0123456789/.-_"
  expect is_report("a.txt", concat([[byte], "a.txt is ready.\n"])) != in_names.bytes.has(byte)
}

expect is_report("a.txt", "{each("“", "→", "\u{feff}")}a.txt is ready.\n")

// A terminal's transcript ends its lines this way.
expect is_report("log.txt", "Script started\r\nlog.txt is ready.\r\n")

test "a chapter that quotes the program or has a note about itself isn't its report" {
  expect not is_report(
    "a.txt",
    each(
      "You hear:\nfresh-braille is watching book.\none.txt is ready.\n",
      "a.txt is ready. Please proofread it.\n",
      "a.txt is out of date. See the second edition.\n",
      "",
    ),
  )
}
