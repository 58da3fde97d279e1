// The command line. Only this module reads or writes anything.
import cli
import io
import system
import ./misprint { Misprint, Place }
import ./report
import ./timetable { Timetable }

// Reads printed bus timetable pages. FILE is UTF-8 text, or - for standard input.
data Options { command: Command }

type Command =
  | journeys(file: cli.FileOrDash)  // write every journey as CSV

Options is cli.Cli { command as "COMMAND" }

table Failure  | exit_code: u8 {
  refused      | 1
  read_failed  | 2
  write_failed | 3
}

data Stopped { failure: Failure, message: Text }

fn decode(bytes: [u8]) -> Str {
  if bytes.utf8() is some(text) { return text }
  index = bytes.split('\n').list().find_where(line => line.utf8() is none)
    else panic("a line break is never inside a character")
  fail Place { line: index + 1, column: 1 }.misprint("this line isn't UTF-8")
}

fn load(file: cli.FileOrDash) -> Timetable {
  bytes = io.reader_or_stdin(file.path()).read_all() catch e {
    fail Stopped { failure: :read_failed, message: "{e}" }
  }

  timetable.read(decode(bytes)) catch Misprint { place, message } {
    fail Stopped {
      failure: :refused,
      message: "{file.text()}:{place.line}:{place.column}: {message}",
    }
  }
}

fn run(command: Command) {
  match command {
    :journeys(file) => {
      found = load(file)
      io.with_stdout(write => report.write_journeys(found, write))
    }
  }
}

fn main() -> u8 {
  options = cli.read<Options>("timetable") catch e { return cli.report(e) }
  run(options.command) catch e {
    stopped = match e {
      Stopped(known) => known
      io.Error(lost) => Stopped {
        failure: :write_failed,
        message: "the output is incomplete: {lost}",
      }
    }

    return io.report(
      stopped.failure.exit_code,
      "timetable: {system.unquoted_line(stopped.message)}",
    )
  }

  0
}
