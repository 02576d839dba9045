// thread-stories [FILE]
import cli
import io
import system
import ./findings
import ./report
import ./story

// Checks a crash story that has a column for each thread, and prints it with its impossible steps
// and unprotected accesses numbered. Exits with 1 if any step is numbered.
data Options {
  file: cli.FileOrDash?,  // the story, which is otherwise read from standard input
}

Options is cli.Cli { file as "FILE" }

fn read_input(file: cli.FileOrDash?) -> List<u8> {
  var reader = io.reader_or_stdin(file?.path())
  reader.read_all()
}

fn complain(exit_code: u8, message: Str) -> u8 {
  io.report(exit_code, "thread-stories: {system.unquoted_line(message)}")
}

fn main() -> u8 {
  options = cli.read<Options>("thread-stories") catch e { return cli.report(e) }
  input = read_input(options.file) catch e { return complain(2, "{e}") }
  text = input.utf8() else return complain(2, "the story isn't UTF-8 text")
  parsed = story.parse(text) catch e { return complain(2, e.message()) }
  verdict = findings.check(parsed)
  io.with_stdout(add => add(report.text(parsed, verdict))) catch e {
    return complain(3, "the output is incomplete: {e.text()}")
  }

  if verdict.findings.is_empty() { 0 } else { 1 }
}
