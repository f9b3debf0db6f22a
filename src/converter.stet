// Runs the transcriber's converter on a private copy of a chapter. It's never told where the
// chapter or its braille is, so whatever it does, it can't damage them by accident.
import exec
import io
import json
import system
import ./names { Extension }
import ./records { Digest, digest_of }

pub data Converter {
  program: Text,
  arguments: List<Text>,
  braille_type: Extension,
  time_limit: Duration,
}

// Why a run gave no braille.
pub type Fault =
  | not_started
  | exited(Int)
  | killed(Int)
  | timed_out
  | needed_terminal
  | left_work_running
  | wrote_nothing
  | interrupted

// `errors` is the end of what the converter wrote to standard error.
pub data Failed { fault: Fault, errors: Text = "" }

const input_mark = `{in}`
const output_mark = `{out}`

// How long the converter's own helpers may outlive it. After that they're killed and the run fails,
// since one of them may have been writing the braille.
const helper_grace = 2s

pub fn Converter.can_start(self) -> Bool {
  exec.check_exists(exec.any_program(@program, @arguments)) catch _ { return false }
  true
}

// Changes with the command line, since another command may make other braille.
pub fn Converter.digest(self) -> Digest { digest_of(json.encode([@program] + @arguments)) }

// Returns the braille for a chapter that has these contents and this extension.
pub fn Converter.convert(self, contents: [u8], extension: Str) -> List<u8> {
  // Braille only ever comes from a run that finished, and said that it went well.
  claim if succeeds {
    last Converter.run returned run and run.status is :exited(0) and run.complete
  }

  // It's given a file that holds just `contents`, and the result is the file that it was to write.
  claim before Converter.run(_, input, _) {
    last io.save(path, saved, _) returned _ and path == input and saved == contents
  }

  claim before io.read(path, _) {
    last Converter.run(_, _, output) returned _ and path == output
  }

  claim if succeeds { last io.read returned written and result == written }

  claim never uses files except [files.read, io.with_temp_folder, io.save, Converter.run]

  io.with_temp_folder(scratch => {
    // All that's written, and all that the converter is told of, is in this new folder.
    claim before io.save(path, _, _) { path == scratch_file(scratch, extension) }
    claim before Converter.run(_, _, path) { path == scratch_file(scratch, @braille_type) }

    snapshot = scratch_file(scratch, extension)
    output = scratch_file(scratch, @braille_type)
    io.save(snapshot, contents, durable: false)
    run = @run(snapshot, output)
    errors = run.error.utf8_lossy()
    if fault_of(run) is some(fault) { fail Failed { fault, errors } }

    braille = io.read(output) catch io.Error { reason: :missing, .. } {
      fail Failed { fault: :wrote_nothing, errors }
    }

    // Some converters give up and still exit with 0.
    if braille.trim().is_empty() and not contents.trim().is_empty() {
      fail Failed { fault: :wrote_nothing, errors }
    }

    braille
  })
}

// The chapter's own name is left out, since a mark may stand inside a line for a shell.
fn scratch_file(scratch: Path, extension: Str) -> Path { "{scratch}/chapter.{extension}" }

fn Converter.has_mark(self, mark: Str) -> Bool { @arguments.any(word => word.contains(mark)) }

fn Converter.command_for(self, snapshot: Path, output: Path) -> exec.Command {
  (snapshot_text, output_text) = (exec.path_argument(snapshot), exec.path_argument(output))
  words = @arguments.map(
    word => word.replace(input_mark, snapshot_text).replace(output_mark, output_text)
  )
  exec.any_program(@program, words)
}

// Without a mark, the snapshot is the converter's standard input, or `output` its standard output.
fn Converter.run(self, snapshot: Path, output: Path) -> exec.RunResult {
  // It's the transcriber's command for these two files, under their time limit.
  claim before exec.run_streaming(command, _, limit) {
    limit == @time_limit
      and last Converter.command_for(_, from, to) returned built
      and from == snapshot
      and to == output
      and identical(built, command)
  }

  claim before exec.run_streaming(_, start) {
    @arguments.any(word => word.contains(input_mark))
      or (start.input is :file(path, :read) and path == snapshot)
  }

  claim before io.create_new(path, _) { path == output }

  // It only says that a run went well if that's how it ended.
  claim if succeeds {
    (last exec.run_streaming returned ended and identical(result, ended))
      or not (result.status is :exited(0) and result.complete)
  }

  claim never uses files except [files.read, io.create_new, io.File.add, exec.run_streaming]

  command = @command_for(snapshot, output)
  start = exec.Start {
    input: if @has_mark(input_mark) { :discard } else { :file(snapshot, :read) },
    group: :tree(helper_grace),
  }

  // What's printed passes through this program, so that a full disk is noticed even if the
  // converter wouldn't check.
  printed = if @has_mark(output_mark) { none } else { some(io.create_new(output, replacing: none)) }
  exec.run_streaming(command, start, @time_limit, on_output: chunk => {
    claim if succeeds and printed is not none { io.File.add(_, chunk) returned _ }

    if printed is some(file) { file.add(chunk) }
  }) catch exec.RunError(e) {
    e.result
  }
}

fn fault_of(run: exec.RunResult) -> Fault? {
  claim (result is none) == (run.status is :exited(0) and run.complete)

  match run.status {
    :exited(0) => if run.complete { none } else { :left_work_running }
    :exited(code) => :exited(code)
    :killed(signal) => :killed(signal)
    :timed_out => :timed_out
    :needs_terminal => :needed_terminal
    :not_runnable | :failed(_) => :not_started
    :canceled => :interrupted
    :too_large => panic("no limit was set on the output")
  }
}
