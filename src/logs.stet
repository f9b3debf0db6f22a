// Recognizes a log of the program's own report, by the lines that report.stet words.
import printf
import unicode
import ./report { greeting }

// What can follow a chapter's name in the line that's said after converting it. They're long enough
// that a person's own note is unlikely to match.
const after_conversion: List<Text> = [
  "is ready.\n",
  "is ready.\r",
  "is ready, with hand corrections.",
  "is out of date. The converter ",
  "is out of date. Its braille ",
  "is out of date. File problem: ",
  "changed during conversion. Trying again.",
]

// The report may be redirected into the folder. If it counted as a chapter, each line would set off
// a conversion, and each conversion another line. A log that doesn't begin with the greeting is
// known once it has been converted, because it then holds a line about itself.
pub fn is_report(chapter: Str, contents: [u8]) -> Bool {
  name = printf.replace_control_chars(chapter)
  if contents.starts_with(greeting) { return true }

  // A log's stamps may run into its lines, as in "09:30-log.txt". Then one runs into the greeting
  // too.
  is_stamped = has_after(contents, greeting, ends_in_name)
  after_conversion.any(
    words => has_after(contents, "{name} {words}", before => is_stamped or not ends_in_name(before))
  )
}

// Whether `words` stand anywhere in `contents` after text that passes the test.
fn has_after(contents: [u8], words: Str, is_wanted: fn([u8]) -> Bool) -> Bool {
  var from = 0
  while contents[from..].find_bytes(words) is some(distance) {
    if is_wanted(contents[..from + distance]) { return true }
    from += distance + 1
  }

  false
}

const max_char_bytes = 4

// Whether a name that came next would only be the end of a longer one. An accent is part of its
// letter.
fn ends_in_name(text: [u8]) -> Bool {
  last = text.last_items(max_char_bytes).utf8_lossy().chars.last() else return false
  last is '/' | '.' | '-' | '_'
    or unicode.is_letter(last)
    or unicode.category(last) is :decimal_number | :nonspacing_mark | :spacing_mark
}
