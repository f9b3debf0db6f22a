// fresh-braille [OPTIONS] FOLDER CONVERTER [ARGUMENT...]
import cli
import io
import sockets
import ./book { Book }
import ./converter { Converter }
import ./names { Extension, Naming }
import ./placing
import ./refresh
import ./report
import ./retention
import ./watcher

// Only the functions that are listed here change any file, and they say which.
claim never uses files except [
  files.read,
  io.Folder.open_to_edit,
  io.Folder.lock,
  refresh.refresh,
  placing.clear_away,
  placing.put_back,
  placing.restrict_offer,
  placing.resume_clearing,
  placing.show,
  placing.tell_loss,
  retention.review,
]

// Keeps the braille beside each chapter in a folder up to date. Options come before the folder.
// In the converter's arguments, {in} stands for the chapter and {out} for the braille to write.
// Without them, it reads standard input and writes standard output.
data Options {
  // an extension that chapters have, in place of the usual ones
  types: List<Extension>,
  // the extension that's added to a chapter's name for its braille
  braille_type: Extension = "brf",
  settle: Period = 1s,   // how long a chapter has to be left alone before it's converted
  timeout: Period = 1m,  // the converter's time limit for one chapter
  folder: cli.File,
  command: cli.Rest,
}

Options is cli.Cli {
  types as "--type EXTENSION"
  braille_type as "--braille-type EXTENSION"
  settle as "--settle DURATION"
  timeout as "--timeout DURATION"
  folder as "FOLDER"
  command as "CONVERTER"
}

type Period = Duration where it > 0s, "has to be more than zero"

// How long there is after a signal to stop the converter and finish a swap.
const stop_grace = 30s

fn serve(top: Path, naming: Naming, using: Converter, settle: Duration) -> u8 {
  book = Book { top, folder: io.Folder.open_to_edit(top), naming }

  // The system releases the lock however this process ends, so it's never left stale.
  _lock = book.folder.lock(0s) catch io.Error { reason: :busy, .. } {
    return report.refuse(:already_watched)
  }

  watcher.run(book, using, settle)
  0
}

fn main() -> u8 {
  options = cli.read<Options>("fresh-braille") catch e { return cli.report(e) }
  types = if options.types.is_empty() { names.usual_types } else { options.types }
  naming = Naming.of(types, options.braille_type) else return report.refuse(:types_clash)
  given = options.command.texts()
  words = if given.first() == "--" { given[1..] } else { given[..] }
  using = Converter {
    program: words.first() else return report.refuse(:no_converter),
    arguments: words[1..],
    braille_type: naming.braille_type,
    time_limit: options.timeout,
  }

  if not using.can_start() { return report.refuse(:converter_missing(using.program)) }

  (exit_code, received) = sockets.until_signal([:int, :term, :hup], stop_grace, () => {
    serve(options.folder.path(), naming, using, options.settle) catch e {
      report.refuse(:cannot_watch(options.folder, e.reason))
    }
  })

  if received is some(signal) { Signals.exit_with_signal(signal) }
  exit_code
}
