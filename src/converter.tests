import clock { FakeRandom }
import exec { FakeExec, FakeStreams, Script, Scripts }
import system { Disks, FakeDisk, FakeEnv }
import unix { FakeProcess }

with Env = FakeEnv { vars: Map(), arguments: [] },
  Fs, Disk, Disks, FileInfo, FileControl = FakeDisk.new(),
  Exec, Scripts = FakeExec.new(),
  Net = FakeStreams.new(),
  Process = FakeProcess.new(),
  Random = FakeRandom.new()

fn convert_by(script: Script, arguments: List<Text> = [], contents: Str = "cells") -> List<u8> {
  Exec.register("emboss", script)
  Converter { program: "emboss", arguments, braille_type: "brf", time_limit: 1m }.convert(
    contents,
    "txt",
  )
}

test "what the converter prints is the braille, and no scratch file is left" {
  expect convert_by(Script { steps: [:stdout("CE"), :sleep(59s), :stdout("LLS")] }) == "CELLS"
  expect Fs.files.size == 0
}

test "the marks are replaced, even inside an argument" {
  expect convert_by(Script {}, ["-q", `{in}`, `--to={out}`]) fails Failed {
    fault: :wrote_nothing,
    ..,
  }

  [_, "-q", snapshot, output] = Exec.calls[0] else panic("wrong arguments")
  expect snapshot.starts_with("/tmp/") and snapshot.ends_with("/chapter.txt")
  expect output.starts_with("--to=/tmp/") and output.ends_with("/chapter.brf")
}

test "what's printed isn't the braille if the converter was given a file to write" {
  expect convert_by(Script { steps: [:stdout("version 1")] }, [`{out}`]) fails Failed {
    fault: :wrote_nothing,
    ..,
  }
}

test "half of the braille and then a failure gives no braille" {
  expect convert_by(Script { steps: [:stdout("CE"), :stderr("no table")], code: 3 }) fails Failed {
    fault: :exited(3),
    errors: "no table",
  }
}

test "a converter that hangs is killed" {
  expect convert_by(Script {
    steps: [:stdout("CE"), :sleep(1h)],
    ignores_signals: true,
  }) fails Failed { fault: :timed_out, .. }

  expect Exec.signals.has(:kill) and Fs.files.size == 0
}

test "a converter that can't be started fails" {
  expect convert_by(Script { runnable: false }) fails Failed { fault: :not_started, .. }
}

test "only a blank chapter may have blank braille" {
  expect convert_by(Script { steps: [:stdout("\n")] }) fails Failed { fault: :wrote_nothing, .. }
  expect convert_by(Script {}, contents: " \n") == ""
}

test "a full disk isn't taken for the end of the braille" {
  Fs.free_bytes = 7
  expect convert_by(Script { steps: [:stdout("CELLS")] }) fails io.Error { reason: :full, .. }
}

fn digest_for(program: Str, arguments: List<Text>, time_limit: Duration = 1m) -> Digest {
  Converter { program, arguments, braille_type: "brf", time_limit }.digest()
}

test "each word of the command counts, and the time limit doesn't" {
  usual = digest_for("emboss", ["-g", "2"])
  expect digest_for("emboss", ["-g", "2"], 5m) == usual
  expect digest_for("other", ["-g", "2"]) != usual
  expect digest_for("emboss", each(["-g", "1"], ["-g 2"], ["-g2"], ["2", "-g"], [])) != usual
}
