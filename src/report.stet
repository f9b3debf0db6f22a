// Everything that the transcriber hears, apart from the help and errors for the options: short
// sentences, with no color, symbols or redrawing. A line about a chapter begins with its name.
// logs.stet knows a log by some of these words, so change them together.
import cli
import io
import printf
import system
import ./converter { Fault }
import ./names { Naming }
import ./records { CorrectionCount }
import ./refresh { Obstacle, Outcome }

const max_quoted_bytes = 120

// A file's name or a converter's message can't start a new line or move the cursor.
pub fn say(line: Str) {
  claim Console.print(printf.replace_control_chars(line)) called

  Console.print(printf.replace_control_chars(line))
}

// The first line that the program prints begins with this.
pub const greeting = "fresh-braille is watching "

pub fn say_greeting(top: Path) { say("{greeting}{top.display()}.") }

pub fn say_unreadable(folder: Str) {
  claim say called

  say("The folder {folder} can't be read.")
}

pub fn say_linked(folder: Str) {
  claim say called

  say("The folder {folder} is a link. Links are not followed.")
}

pub fn say_behind(chapter: Str) { say("{chapter} is out of date.") }

pub fn say_cleared(chapter: Str) {
  claim say called

  say("{chapter} is gone. Its braille was removed.")
}

pub fn say_leftover(file: Str) {
  claim say called

  say("{file} has no chapter. It is kept, as it may hold hand corrections.")
}

pub fn say_not_carried(braille: Str) {
  claim say called

  say("Your latest changes to {braille} were not carried.")
}

pub fn say_kept_as(braille: Str, name: Str) {
  say("A hand correction of {braille} is kept as {name}.")
}

pub fn say_recovered(name: Str) {
  say("Braille that may hold hand corrections was found, and is kept as {name}.")
}

pub fn say_stuck(stray: Str) {
  say("Braille that may hold hand corrections can't be moved from the hidden file {stray}.")
}

pub fn say_tally(chapters: Int, out_of_date: Int) { say(tally(chapters, out_of_date)) }

pub fn say_stopped(chapters: Int, out_of_date: Int) {
  say("Stopped. {tally(chapters, out_of_date)}")
}

pub fn tally(chapters: Int, out_of_date: Int) -> Text {
  if chapters == 0 { return "No chapters found." }
  counted = chapters.with_noun("chapter", "chapters")
  if out_of_date == 0 {
    "{counted}, none out of date."
  } else {
    "{counted}, {out_of_date} out of date."
  }
}

// Whether an outcome is worth interrupting the transcriber for. `before` is the chapter's last one.
pub fn is_news(outcome: Outcome, before: Outcome?, was_edited: Bool) -> Bool {
  // Braille never falls behind in silence.
  claim if outcome is :out_of_date(_) and (was_edited or before is not some(:out_of_date(_))) {
    result
  }

  match outcome {
    :converted | :accepted(_) | :overtaken | :out_of_date(:offer_made(_)) => true
    :already_fresh => before is not some(:converted | :already_fresh | :accepted(false))
    :corrected => before is not some(:corrected | :accepted(true))
    :own_report => before != outcome
    :gone => before is not none
    :out_of_date(:offer_waiting(_)) =>
      was_edited or before is not some(:out_of_date(:offer_made(_) | :offer_waiting(_)))
    :out_of_date(_) => was_edited or before != outcome
  }
}

pub fn say_outcome(chapter: Str, naming: Naming, outcome: Outcome) {
  claim last lines_about(name, _, told) returned lines
    and name == chapter
    and told == outcome
    and every line in lines { say(line) called }

  for line in lines_about(chapter, naming, outcome) { say(line) }
}

fn lines_about(chapter: Str, naming: Naming, outcome: Outcome) -> List<Text> {
  claim if outcome is :out_of_date(_) {
    result.first() is some(line) and line.starts_with("{chapter} is out of date.")
  }

  claim if result.first() == "{chapter} is ready." {
    outcome is :converted | :already_fresh | :accepted(false)
  }

  match outcome {
    :converted | :already_fresh | :accepted(false) => ["{chapter} is ready."]
    :accepted(true) => ["{chapter} is ready, with hand corrections."]
    :corrected => ["{chapter} has braille that was corrected by hand. It is kept."]
    :gone => ["{chapter} is gone."]
    :own_report => ["{chapter} is skipped. It seems to hold this program's report."]
    :overtaken => ["{chapter} changed during conversion. Trying again."]
    :out_of_date(obstacle) => ["{chapter} is out of date. {reason(obstacle)}"]
      + advice(naming.braille_of(chapter), naming.offer_of(chapter), obstacle)
  }
}

fn reason(obstacle: Obstacle) -> Text {
  match obstacle {
    :converter_failed(failed) => "The converter {fault_words(failed.fault)}."
    :hand_work | :offer_made(_) | :offer_waiting(_) | :offer_lacking(_) =>
      "Its braille may hold hand corrections."
    :earlier_braille => "Its braille is from an earlier version."
    :braille_in_use => "Its braille is open in another program."
    :file_trouble(:link) => "Links are not followed."
    :file_trouble(cause) | :temp_trouble(cause) => "File problem: {cause}."
  }
}

fn fault_words(fault: Fault) -> Text {
  match fault {
    :not_started => "could not be started"
    :exited(code) => "failed with code {code}"
    :killed(signal) => "was ended by signal {signal}"
    :timed_out => "ran out of time"
    :needed_terminal => "asked for the keyboard"
    :left_work_running => "left work unfinished"
    :wrote_nothing => "made no braille"
    :interrupted => "was stopped"
  }
}

fn advice(braille: Str, offer: Str, obstacle: Obstacle) -> List<Text> {
  to_accept = "To accept it, rename or delete {braille}."
  match obstacle {
    :converter_failed(failed) => if last_words(failed.errors) is some(words) {
      ["The converter said: {words}"]
    } else {
      []
    }
    :hand_work | :earlier_braille => ["To get new braille, rename or delete {braille}."]
    :offer_made(carried) | :offer_waiting(carried) =>
      offer_lines(braille, offer, carried) + [to_accept]
    :offer_lacking(_) => ["{offer} was changed by hand, and lacks later changes.", to_accept]
    :temp_trouble(_) => ["The problem is in the temporary folder."]
    :braille_in_use | :file_trouble(_) => []
  }
}

fn offer_lines(braille: Str, offer: Str, carried: CorrectionCount?) -> List<Text> {
  CorrectionCount { total, missed } =
    carried else return ["New braille is in {offer}, without your corrections."]
  share = "{(total - missed.size).with_commas()} of {total.with_noun("correction")}"
  summary = "New braille is in {offer}, with {share}."
  if missed.is_empty() { return [summary] }
  [summary, "Not carried, by line of {braille}: {missed.map(line => "{line}").join(", ")}."]
}

// Returns the last line that has anything in it, cut short if it would take long to hear.
fn last_words(errors: Str) -> Text? {
  lines = errors.replace("\r", "\n").replace("\t", " ").lines().map(line => without_colors(line))
  line = try lines.last_where(each_line => not each_line.is_blank())
  line.trim().first_bytes(max_quoted_bytes)
}

// A terminal's escape sequence runs from the escape character to the next letter.
fn without_colors(line: Str) -> Text {
  var plain = "", is_in_escape = false
  for character in line.chars {
    if Int(character) == 0x1b {
      is_in_escape = true
    } else if is_in_escape {
      is_in_escape = character is not 'a'..='z' | 'A'..='Z'
    } else {
      plain.push_char(character)
    }
  }

  plain
}

// Why the program can't start, or can't go on.
pub type Refusal =
  | types_clash
  | no_converter
  | converter_missing(Text)
  | already_watched
  | cannot_watch(folder: cli.File, cause: system.FsError)

// Says why on standard error, and returns the exit code.
pub fn refuse(why: Refusal) -> u8 {
  match why {
    :types_clash => io.report(2, "The braille type can't also be a chapter type.")
    :no_converter => io.report(2, "Name a converter after the folder.")
    :converter_missing(program) => io.report(2, "Can't run the converter {program}.")
    :already_watched => io.report(1, "Another fresh-braille is already watching this folder.")
    :cannot_watch(folder, cause) => io.report(1, "Can't watch {folder}: {cause}.")
  }
}
