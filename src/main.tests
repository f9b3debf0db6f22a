// These tests run the real main on a simulated machine. The scripts in test/ use a real one.
import tasks
import server/scenarios { CommandResult, read_file, run_command, write_file }

// Stands in for a converter that's run as `upper {in} {out}`. It takes a second between writing
// half of its braille and writing all of it, and fails or hangs there if the chapter says so.
fn fake_converter(_name: Str) -> u8 {
  [from, to] = Env.args() else return 2
  {
    text = io.read_text("{from}")
    io.save("{to}", text.first_bytes(text.size / 2).upper_ascii())
    _ = tasks.sleep(if text.contains("hang") { 1h } else { 1s })
    if text.contains("fail") { return io.report(3, "unknown symbol") }
    io.save("{to}", text.upper_ascii())
  } catch _ {
    return 1
  }

  0
}

const command = `book upper {in} {out}`

fn with_book(scene: fn()) {
  files: List<(Str, [u8])> = [("book/a.txt", "one"), ("book/cover.png", "picture")]
  scenarios.run(main, autostart: false, files: files, other_programs: fake_converter, scene)
}

fn braille() -> Text? { read_file("book/a.txt.brf") }

test "a chapter is converted, and a failure leaves its braille" with scenarios {
  with_book(() => {
    expect run_command(command) == CommandResult { stdout: "a.txt is ready.\n" }
    write_file("book/a.txt", "fail")
    expect run_command(command).stdout
      == "a.txt is out of date. The converter failed with code 3.\nThe converter said: unknown symbol\n"
    expect braille() == "ONE"
  })
}

test "a mistake on the command line is explained" with scenarios {
  with_book(() => {
    expect run_command("--type brf {command}")
      == CommandResult { exit_code: 2, stderr: "The braille type can't also be a chapter type.\n" }
    expect run_command("nowhere upper")
      == CommandResult { exit_code: 1, stderr: "Can't watch nowhere: no such file or folder.\n" }
    expect run_command(each("book", "--timeout 0s book upper", "--type .txt book upper")).exit_code
      == 2
  })
}
