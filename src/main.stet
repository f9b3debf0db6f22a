// fresh-braille [OPTIONS] FOLDER CONVERTER [ARGUMENT...]
import cli
import io
import ./book { Book }
import ./converter { Converter }
import ./names { Extension, Naming }
import ./refresh
import ./report

// Keeps the braille beside each chapter in a folder up to date. Options come before the folder.
// In the converter's arguments, {in} stands for the chapter and {out} for the braille to write.
// Without them, it reads standard input and writes standard output.
data Options {
  // an extension that chapters have, in place of the usual ones
  types: List<Extension>,
  // the extension that's added to a chapter's name for its braille
  braille_type: Extension = "brf",
  timeout: Timeout = 1m,  // the converter's time limit for one chapter
  folder: cli.File,
  command: cli.Rest,
}

Options is cli.Cli {
  types as "--type EXTENSION"
  braille_type as "--braille-type EXTENSION"
  timeout as "--timeout DURATION"
  folder as "FOLDER"
  command as "CONVERTER"
}

type Timeout = Duration where it > 0s, "has to be more than zero"

fn serve(top: Path, naming: Naming, using: Converter) -> u8 {
  book = Book { folder: io.Folder.open_to_edit(top), naming }

  // The system releases the lock however this process ends, so it's never left stale.
  _lock = book.folder.lock(0s) catch io.Error { reason: :busy, .. } {
    return io.report(1, "Another fresh-braille is already watching this folder.")
  }

  for chapter in book.list().chapters {
    outcome = refresh.refresh(book, using, chapter)
    for line in report.lines_about(chapter, naming.braille_of(chapter), outcome) {
      report.say(line)
    }
  }

  0
}

fn main() -> u8 {
  options = cli.read<Options>("fresh-braille") catch e { return cli.report(e) }
  types = if options.types.is_empty() { names.usual_types } else { options.types }
  naming = Naming.of(types, options.braille_type)
    else return io.report(2, "The braille type can't also be a chapter type.")
  words = options.command.texts()
  using = Converter {
    program: words.first() else return io.report(2, "Name a converter after the folder."),
    arguments: words[1..],
    braille_type: naming.braille_type,
    time_limit: options.timeout,
  }

  if not using.can_start() {
    return io.report(2, "Can't run the converter {using.program}.")
  }

  serve(options.folder.path(), naming, using) catch e {
    io.report(1, "Can't watch {options.folder}: {e.reason}.")
  }
}
