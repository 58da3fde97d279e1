// The command line. Only this module reads or writes anything.
import cli
import io
import system
import ./calendar { Calendar, one_week, parse_date }
import ./calendar_file
import ./dates { Date }
import ./days { Weekday }
import ./journey { Stop }
import ./misprint { Misprint, Place }
import ./report
import ./timetable { Timetable }

// Apart from the help, nothing is written unless all of the pages have been understood.
claim before io.with_stdout(_) { timetable.read returned _ }
claim never uses Stdout except [io.with_stdout, cli.read, cli.report]

// Reads printed bus timetable pages. FILE is UTF-8 text, or - for standard input.
data Options {
  calendar: cli.File?,  // the book's span, holidays, and names such as "koulupäivinä"
  command: Command,
}

type Command =
  | journeys(file: cli.FileOrDash)                              // write every journey as CSV
  | dates(file: cli.FileOrDash)                                 // write each journey's dates as CSV
  | departures(file: cli.FileOrDash, stop: Text, SheetOptions)  // write a stop's departure sheet

data SheetOptions {
  day: Text?,   // only this service day, such as fri or perjantai
  date: Text?,  // only this service date, such as 6.12.1990
}

Options is cli.Cli { calendar as "--calendar FILE", command as "COMMAND" }
SheetOptions is cli.Cli { day as "--day DAY", date as "--date DATE" }

table Failure  | exit_code: u8 {
  refused      | 1
  bad_argument | 2
  read_failed  | 2
  write_failed | 3
}

data Stopped { failure: Failure, message: Text }

fn decode(bytes: [u8]) -> Str {
  if bytes.utf8() is some(text) { return text }
  index = bytes.split('\n').list().find_where(line => line.utf8() is none)
    else panic("a line break is never inside a character")
  fail Place { line: index + 1, column: 1 }.misprint("this line isn't UTF-8")
}

// `name` is how the user wrote the path. There's no path for standard input.
fn load<T: Owned>(path: Path?, name: Str, parse: fn(Str) -> T fails Misprint) -> T {
  bytes = io.reader_or_stdin(path).read_all() catch e {
    fail Stopped { failure: :read_failed, message: "{e}" }
  }

  parse(decode(bytes)) catch Misprint { place, message } {
    fail Stopped { failure: :refused, message: "{name}:{place.line}:{place.column}: {message}" }
  }
}

fn load_calendar(file: cli.File?) -> Calendar {
  given = file else return one_week
  load(given.path(), given.text(), calendar_file.read)
}

fn load_pages(file: cli.FileOrDash, calendar: Calendar) -> Timetable {
  load(file.path(), file.text(), text => timetable.read(text, calendar))
}

fn find_day(name: Str) -> Weekday {
  days.weekday(name)
    else fail Stopped { failure: :bad_argument, message: "'{name}' isn't a day of the week" }
}

fn needs_calendar(calendar: Calendar, what: Str) {
  if not calendar.is_given {
    fail Stopped { failure: :bad_argument, message: "{what} needs --calendar FILE" }
  }
}

fn find_date(text: Str, calendar: Calendar) -> Date {
  needs_calendar(calendar, "--date")
  date = parse_date(text)
    else fail Stopped { failure: :bad_argument, message: "'{text}' isn't a date" }
  calendar.position_of(date)
    else fail Stopped { failure: :bad_argument, message: "'{text}' is outside the calendar's span" }
}

fn choose(options: SheetOptions, calendar: Calendar) -> report.Choice {
  match (options.day, options.date) {
    (none, none) => :every_day
    (some(name), none) => :day(find_day(name))
    (none, some(text)) => :date(find_date(text, calendar))
    else => fail Stopped { failure: :bad_argument, message: "give --day or --date, but not both" }
  }
}

fn find_stop(found: Timetable, name: Str) -> Stop {
  if found.stops.find(name) is some(stop) { return stop }
  similar = found.stops.containing(name)
  hint = if similar.is_empty() { "" } else { ". Try one of: {similar.join(", ")}" }
  fail Stopped { failure: :bad_argument, message: "no stop is named '{name}'{hint}" }
}

fn run(command: Command, calendar: Calendar) {
  match command {
    :journeys(file) => {
      found = load_pages(file, calendar)
      io.with_stdout(write => report.write_journeys(found, write))
    }
    :dates(file) => {
      needs_calendar(calendar, "dates")
      found = load_pages(file, calendar)
      io.with_stdout(write => report.write_dates(found, write))
    }
    :departures(file, stop, options) => {
      choice = choose(options, calendar)
      found = load_pages(file, calendar)
      text = report.departure_sheet(found, find_stop(found, stop), choice)
      io.with_stdout(write => write(text))
    }
  }
}

fn main() -> u8 {
  options = cli.read<Options>("timetable") catch e { return cli.report(e) }
  run(options.command, load_calendar(options.calendar)) catch e {
    stopped = match e {
      Stopped(known) => known
      io.Error(lost) => Stopped {
        failure: :write_failed,
        message: "the output is incomplete: {lost}",
      }
    }

    return io.report(
      stopped.failure.exit_code,
      "timetable: {system.unquoted_line(stopped.message)}",
    )
  }

  0
}
