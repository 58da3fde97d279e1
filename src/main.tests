// Runs the real main on a simulated machine. This file is about the commands themselves, and each
// main_*.tests about one subject of the pages.
import server/scenarios { CommandResult, run_command, start_command }

pub const page = """
  Linja 12
  Vuoro             1      3
  Päivät          M-P    L+S
  Turku          5.30  23.40
  Lieto          5.45    |
  Pöytyä  tulo   5.55  23.58
          lähtö  6.00   0.02
  Oripää         6.30   0.30
  """

// Runs the scene on a machine that has the pages in p.txt, and the calendar in c.txt.
pub fn with_files(pages: Str = "", calendar: Str = "", scene: fn()) {
  scenarios.run(main, autostart: false, files: [("p.txt", pages), ("c.txt", calendar)], scene)
}

test "journeys are written as CSV, from a file or from standard input" with scenarios {
  stdout = """
    journey,line,trip,days,page,source,stop,arrival,departure
    1,12,1,Mon-Fri,1,printed,Turku,05:30,05:30
    1,12,1,Mon-Fri,1,printed,Lieto,05:45,05:45
    1,12,1,Mon-Fri,1,printed,Pöytyä,05:55,06:00
    1,12,1,Mon-Fri,1,printed,Oripää,06:30,
    2,12,3,"Sat,Sun",1,printed,Turku,23:40,23:40
    2,12,3,"Sat,Sun",1,printed,Pöytyä,23:58,24:02
    2,12,3,"Sat,Sun",1,printed,Oripää,24:30,

    """

  with_files(page, () => {
    expect run_command("journeys p.txt") == CommandResult { stdout }
    expect run_command("journeys -", input: "\u{feff}" + page.replace("\n", "\r\n"))
      == CommandResult { stdout }
  })
}

test "a departure sheet lists a stop's buses, for the week or for one service day" with scenarios {
  with_files(page, () => {
    expect run_command("departures p.txt PÖYTYÄ") == CommandResult {
      stdout: """
        Departures from Pöytyä

        Time   Days     Line  Trip  To      Arrives
        06:00  Mon-Fri  12    1     Oripää  06:30
        24:02  Sat,Sun  12    3     Oripää  24:30

        Times from 24:00 on are in the night that follows the days shown.

        """,
    }

    // Sunday's bus leaves in the first minutes of Monday, but isn't on Monday's sheet.
    expect run_command("departures p.txt Pöytyä --day ma") == CommandResult {
      stdout: """
        Departures from Pöytyä on Mon

        Time   Days     Line  Trip  To      Arrives
        06:00  Mon-Fri  12    1     Oripää  06:30

        """,
    }
  })
}

test "no bus departs from a stop that it passes, or from its last" with scenarios {
  with_files(page, () => {
    expect run_command("departures p.txt Lieto --day saturday")
      == CommandResult { stdout: "No departures from Lieto on Sat\n" }
    expect run_command("departures p.txt Oripää")
      == CommandResult { stdout: "No departures from Oripää\n" }
  })
}

test "an unknown stop or day is refused" with scenarios {
  with_files(page, () => {
    expect run_command("departures p.txt ori") == CommandResult {
      exit_code: 2,
      stderr: "timetable: no stop is named 'ori'. Try one of: Oripää\n",
    }

    expect run_command("departures p.txt Oulu")
      == CommandResult { exit_code: 2, stderr: "timetable: no stop is named 'Oulu'\n" }
    expect run_command("departures p.txt Turku --day x")
      == CommandResult { exit_code: 2, stderr: "timetable: 'x' isn't a day of the week\n" }
  })
}

test "a stop is suggested for a part of its name, even if a leader has taken the final dot"
    with scenarios {
  pages = """
    Linja 4
    Tori........ 6.00
    Lieto as.... 6.10
    Satama...... 6.20
    """

  with_files(pages, () => {
    expect run_command("departures p.txt as.") == CommandResult {
      exit_code: 2,
      stderr: "timetable: no stop is named 'as.'. Try one of: Lieto as\n",
    }
  })
}

test "a fault is reported with its place, and nothing is written" with scenarios {
  with_files(page, () => {
    expect run_command("journeys -", input: page.replace(" 0.30", "23.30")) == CommandResult {
      exit_code: 1,
      stderr: "timetable: -:8:22: time runs backward, from 24:02 to 23:30\n",
    }

    expect run_command("journeys -", input: concat(["Aura  6.00\nKyr", [u8(0xf6)], "  6.20"]))
      == CommandResult { exit_code: 1, stderr: "timetable: -:2:1: this line isn't UTF-8\n" }
    expect run_command("journeys x")
      == CommandResult { exit_code: 2, stderr: "timetable: \"x\": no such file or folder\n" }
  })
}

test "a reader that goes away ends the tool with 141" with scenarios {
  with_files(page, () => {
    process = start_command("journeys p.txt")
    process.close_output()
    expect process.wait_for_exit(1m) == 141
  })
}

const example: Str = embed "../examples/linja12.txt"

// A thorough run also damages this input, which has every part of the format.
test "the README's example" with scenarios {
  with_files(() => {
    expect run_command("departures - Lieto --day fri", input: example).stdout == """
      Departures from Lieto on Fri

      Time   Days     Line  Trip  To      Arrives
      05:45  Mon-Fri  12    1     Säkylä  07:10
      07:15  Mon-Fri  12    5     Oripää  07:55
      24:55  Fri      12    9     Aura    25:05

      Times from 24:00 on are in the night that follows the days shown.

      """
  })
}

test "the README's list of journeys" with scenarios {
  with_files(example, () => {
    expect run_command("journeys p.txt").stdout.starts_with("""
      journey,line,trip,days,page,source,stop,arrival,departure
      1,12,1,Mon-Fri,1,printed,Turku,05:30,05:30
      1,12,1,Mon-Fri,1,printed,Lieto,05:45,05:45
      1,12,1,Mon-Fri,1,printed,Aura,05:55,06:00

      """)
  })
}

const seasonal_example: Str = embed "../examples/linja4.txt"
const example_calendar: Str = embed "../examples/calendar.txt"

test "the README's examples with a calendar" with scenarios {
  with_files(seasonal_example, example_calendar, () => {
    expect run_command("departures p.txt Tori --date 6.12.1990 --calendar c.txt").stdout == """
      Departures from Tori on Thu 6.12.1990 (Sun service)

      Time   Days              Line  Trip  To      Arrives
      10:00  Sun; 1.10.-30.4.  4           Satama  10:20
      11:00  Sun; 1.10.-30.4.  4           Satama  11:20
      12:00  Sun; 1.10.-30.4.  4           Satama  12:20

      """

    dates = run_command("dates p.txt --calendar c.txt").stdout
    expect dates.starts_with("journey,date\n1,1990-06-01\n1,1990-06-02\n")
  })
}
