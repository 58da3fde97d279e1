// These tests run the real main on a simulated machine.
import server/scenarios { CommandResult, run_command, start_command, write_file }
import ./helpers { school_calendar }

const page = """
  Linja 12
  Vuoro             1      3
  Päivät          M-P    L+S
  Turku          5.30  23.40
  Lieto          5.45    |
  Pöytyä  tulo   5.55  23.58
          lähtö  6.00   0.02
  Oripää         6.30   0.30
  """

// Runs the scene on a machine that has the pages in p.txt, and the calendar in c.txt.
pub fn with_files(pages: Str = "", calendar: Str = "", scene: fn()) {
  scenarios.run(main, autostart: false, files: [("p.txt", pages), ("c.txt", calendar)], scene)
}

test "journeys are written as CSV, from a file or from standard input" with scenarios {
  stdout = """
    journey,line,trip,days,page,source,stop,arrival,departure
    1,12,1,Mon-Fri,1,printed,Turku,05:30,05:30
    1,12,1,Mon-Fri,1,printed,Lieto,05:45,05:45
    1,12,1,Mon-Fri,1,printed,Pöytyä,05:55,06:00
    1,12,1,Mon-Fri,1,printed,Oripää,06:30,
    2,12,3,"Sat,Sun",1,printed,Turku,23:40,23:40
    2,12,3,"Sat,Sun",1,printed,Pöytyä,23:58,24:02
    2,12,3,"Sat,Sun",1,printed,Oripää,24:30,

    """

  with_files(page, () => {
    expect run_command("journeys p.txt") == CommandResult { stdout }
    expect run_command("journeys -", input: "\u{feff}" + page.replace("\n", "\r\n"))
      == CommandResult { stdout }
  })
}

test "a departure sheet lists a stop's buses, for the week or for one service day" with scenarios {
  with_files(page, () => {
    expect run_command("departures p.txt PÖYTYÄ") == CommandResult {
      stdout: """
        Departures from Pöytyä

        Time   Days     Line  Trip  To      Arrives
        06:00  Mon-Fri  12    1     Oripää  06:30
        24:02  Sat,Sun  12    3     Oripää  24:30

        Times from 24:00 on are in the night that follows the days shown.

        """,
    }

    // Sunday's bus leaves in the first minutes of Monday, but isn't on Monday's sheet.
    expect run_command("departures p.txt Pöytyä --day ma") == CommandResult {
      stdout: """
        Departures from Pöytyä on Mon

        Time   Days     Line  Trip  To      Arrives
        06:00  Mon-Fri  12    1     Oripää  06:30

        """,
    }
  })
}

test "no bus departs from a stop that it passes, or from its last" with scenarios {
  with_files(page, () => {
    expect run_command("departures p.txt Lieto --day saturday")
      == CommandResult { stdout: "No departures from Lieto on Sat\n" }
    expect run_command("departures p.txt Oripää")
      == CommandResult { stdout: "No departures from Oripää\n" }
  })
}

test "an unknown stop or day is refused" with scenarios {
  with_files(page, () => {
    expect run_command("departures p.txt ori") == CommandResult {
      exit_code: 2,
      stderr: "timetable: no stop is named 'ori'. Try one of: Oripää\n",
    }

    expect run_command("departures p.txt Oulu")
      == CommandResult { exit_code: 2, stderr: "timetable: no stop is named 'Oulu'\n" }
    expect run_command("departures p.txt Turku --day x")
      == CommandResult { exit_code: 2, stderr: "timetable: 'x' isn't a day of the week\n" }
  })
}

test "a fault is reported with its place, and nothing is written" with scenarios {
  with_files(page, () => {
    expect run_command("journeys -", input: page.replace(" 0.30", "23.30")) == CommandResult {
      exit_code: 1,
      stderr: "timetable: -:8:22: time runs backward, from 24:02 to 23:30\n",
    }

    expect run_command("journeys -", input: concat(["Aura  6.00\nKyr", [u8(0xf6)], "  6.20"]))
      == CommandResult { exit_code: 1, stderr: "timetable: -:2:1: this line isn't UTF-8\n" }
    expect run_command("journeys x")
      == CommandResult { exit_code: 2, stderr: "timetable: \"x\": no such file or folder\n" }
  })
}

test "Sunday's buses aren't taken for the weekday buses of the page before" with scenarios {
  input = """
    Linja 12  Maanantaista perjantaihin  Sivu 1
    Turku  6.00
    Aura   6.30

    Linja 12  Sunnuntai- ja pyhäpäivinä  Sivu 2
    Turku  10.00
    Aura   10.30
    """

  with_files(() => {
    expect run_command("departures - Turku --day mon", input: input) == CommandResult {
      exit_code: 1,
      stderr: "timetable: -:5:11: 'Sunnuntai- ja pyhäpäivinä' isn't a line, a page, a route or days\n",
    }
  })
}

test "a panel beside a continuation runs on into the night" with scenarios {
  input = """
    Linja 12  Sivu 1
    Vuoro       1
    Päivät      P
    Turku   23.30
    Aura    23.55
    Jatkuu      2

    Linja 12  Sivu 2
    Vuoro       1             3     5
    Päivät      P             P     L
    Kyrö     0.10  joka    0.50  0.55
    Loimaa   0.30  20 min  1.10  1.15
    """

  stdout = """
    journey,line,trip,days,page,source,stop,arrival,departure
    1,12,1,Fri,1,printed,Turku,23:30,23:30
    1,12,1,Fri,1,printed,Aura,23:55,23:55
    1,12,1,Fri,1,printed,Kyrö,24:10,24:10
    1,12,1,Fri,1,printed,Loimaa,24:30,
    2,12,,Fri,1,repeat,Turku,23:50,23:50
    2,12,,Fri,1,repeat,Aura,24:15,24:15
    2,12,,Fri,1,repeat,Kyrö,24:30,24:30
    2,12,,Fri,1,repeat,Loimaa,24:50,
    3,12,3,Fri,2,printed,Kyrö,24:50,24:50
    3,12,3,Fri,2,printed,Loimaa,25:10,
    4,12,5,Sat,2,printed,Kyrö,00:55,00:55
    4,12,5,Sat,2,printed,Loimaa,01:15,

    """

  with_files(() => {
    expect run_command("journeys -", input: input) == CommandResult { stdout }
  })
}

test "stops with no times, breaks, remarks and days above a line are read if they're clear"
    with scenarios {
  input = """
    Lauantaisin

    Linja 12  Turku - Kyrö
       # painettu 1987
    Turku ...  6.00  7.00
    Koulu         -     -
    Lieto .....

    Aura ....  6.30  7.30
    Kyrö ....  6.45  7.45

    Sunnuntaisin
    # ei liikennettä
    # ==========

    Linja 14  M-P
    Lieto  8.00
    Turku  8.20
    """

  stdout = """
    journey,line,trip,days,page,source,stop,arrival,departure
    1,12,,Sat,1,printed,Turku,06:00,06:00
    1,12,,Sat,1,printed,Aura,06:30,06:30
    1,12,,Sat,1,printed,Kyrö,06:45,
    2,12,,Sat,1,printed,Turku,07:00,07:00
    2,12,,Sat,1,printed,Aura,07:30,07:30
    2,12,,Sat,1,printed,Kyrö,07:45,
    3,14,,Mon-Fri,1,printed,Lieto,08:00,08:00
    3,14,,Mon-Fri,1,printed,Turku,08:20,

    """

  with_files(() => {
    expect run_command("journeys -", input: input) == CommandResult { stdout }
  })
}

test "a subheading that would join two tables is reported, and nothing is written" with scenarios {
  input = "Linja 12  M-P\nTurku  6.00\nAura   6.30\nPaluu ......\nAura   7.00\nTurku  7.30\n"
  with_files(() => {
    result = run_command("journeys -", input: input)
    expect result.exit_code == 1 and result.stdout.is_empty()
    expect result.stderr.starts_with("timetable: -:4:1: 'Paluu' has no time or bar anywhere.")
  })
}

test "a holiday has the buses of the weekday that it counts as" with scenarios {
  with_files(page, "\u{feff}voimassa = 5.12.1990-6.12.1990\r\n6.12.1990 = su\r\n", () => {
    expect run_command("departures p.txt Turku --calendar c.txt").stdout.lines()[3..5]
      == ["05:30  Wed   12    1     Oripää  06:30", "23:40  Sun   12    3     Oripää  24:30"]

    expect run_command("--calendar c.txt departures p.txt Turku --day thu")
      == CommandResult { stdout: "No departures from Turku on Thu\n" }
  })
}

test "a calendar that's faulty or missing is reported, and nothing is written" with scenarios {
  with_files(page, "voimassa = 1.6.1990-31.5.1991\n\n6.12.1991 = su\n", () => {
    expect run_command("journeys p.txt --calendar c.txt") == CommandResult {
      exit_code: 1,
      stderr: "timetable: c.txt:3:1: '6.12.1991' is outside the calendar's span\n",
    }

    expect run_command("journeys p.txt --calendar x")
      == CommandResult { exit_code: 2, stderr: "timetable: \"x\": no such file or folder\n" }
  })
}

const holidays = "voimassa = 5.12.1990-9.12.1990\n6.12.1990 = su\n7.12.1990 = pe\n8.12.1990 = -\n"

test "dates lists each journey's service dates, even for a night bus" with scenarios {
  with_files(page, holidays, () => {
    expect run_command("dates p.txt --calendar c.txt") == CommandResult {
      stdout: "journey,date\n1,1990-12-05\n1,1990-12-07\n2,1990-12-06\n2,1990-12-09\n",
    }
  })
}

test "a date's sheet names the weekday that the calendar gives it, if any" with scenarios {
  with_files(page, holidays, () => {
    for (date, title, times) in [
      ("05.12.1990", "Departures from Pöytyä on Wed 5.12.1990", "06:00"),
      ("6.12.1990", "Departures from Pöytyä on Thu 6.12.1990 (Sun service)", "24:02"),
      ("7.12.1990", "Departures from Pöytyä on Fri 7.12.1990 (Fri service)", "06:00"),
      ("8.12.1990", "No departures from Pöytyä on Sat 8.12.1990", ""),
    ] {
      lines = run_command("departures p.txt Pöytyä --date {date} --calendar c.txt").stdout.lines()
      expect lines[0] == title
      expect lines.filter(line => line.get(2) == ':').map(line => line[..5]).join(" ") == times
    }
  })
}

test "a date has to be real, in a calendar's span, and not given with a day" with scenarios {
  sheet = "departures p.txt Turku"
  with_files(page, holidays, () => {
    for (command, message) in [
      ("dates p.txt", "dates needs --calendar FILE"),
      ("{sheet} --date 6.12.1990", "--date needs --calendar FILE"),
      ("{sheet} --calendar c.txt --date 6.12.1990 --day su", "give --day or --date, but not both"),
      ("{sheet} --calendar c.txt --date 31.11.1990", "'31.11.1990' isn't a date"),
      ("{sheet} --calendar c.txt --date 4.12.1990", "'4.12.1990' is outside the calendar's span"),
      ("{sheet} --calendar c.txt --date 10.12.1990", "'10.12.1990' is outside the calendar's span"),
    ] {
      expect run_command(command)
        == CommandResult { exit_code: 2, stderr: "timetable: {message}\n" }
    }
  })
}

test "a journey's periods follow its days" with scenarios {
  pages = """
    Linja 12  Turku - Aura  Arkisin
                    x     y     z
    Turku  6.00  7.00  7.10  9.00
    Aura   6.30  7.30  7.40  9.30

    x = Koulupäivinä
    y = ei koulupäivinä
    z = perjantaisin 1.10.-30.4.
    """

  stdout = """
    journey,line,trip,days,page,source,stop,arrival,departure
    1,12,,Mon-Sat,1,printed,Turku,06:00,06:00
    1,12,,Mon-Sat,1,printed,Aura,06:30,
    2,12,,Mon-Fri; koulupäivinä,1,printed,Turku,07:00,07:00
    2,12,,Mon-Fri; koulupäivinä,1,printed,Aura,07:30,
    3,12,,Mon-Sat; not koulupäivinä,1,printed,Turku,07:10,07:10
    3,12,,Mon-Sat; not koulupäivinä,1,printed,Aura,07:40,
    4,12,,Fri; 1.10.-30.4.,1,printed,Turku,09:00,09:00
    4,12,,Fri; 1.10.-30.4.,1,printed,Aura,09:30,

    """

  with_files(pages, school_calendar, () => {
    expect run_command("journeys p.txt --calendar c.txt") == CommandResult { stdout }
  })
}

test "a holiday moves buses, and a night bus keeps its service date" with scenarios {
  pages = """
    Linja 12
    Päivät    x    L+S    M-P      P
    Turku  7.00  10.00  23.00   0.30
    Aura   7.30  10.30  23.30   1.00

    x = koulupäivinä
    """

  calendar_text = """
    voimassa = 3.12.1990-10.12.1990
    koulupäivinä = ma-pe 4.12.1990-9.12.1990
    6.12.1990 = su
    8.12.1990 = -
    """

  stdout = """
    journey,date
    1,1990-12-04
    1,1990-12-05
    1,1990-12-07
    2,1990-12-06
    2,1990-12-09
    3,1990-12-03
    3,1990-12-04
    3,1990-12-05
    3,1990-12-07
    3,1990-12-10
    4,1990-12-07

    """

  with_files(pages, calendar_text, () => {
    expect run_command("dates p.txt --calendar c.txt") == CommandResult { stdout }
  })
}

test "a holiday's sheet has Sunday's buses that are in season" with scenarios {
  pages = """
    Linja 12  Arkisin
    Turku  6.00
    Aura   6.30

    Sunnuntai- ja pyhäpäivinä
                      k
    Turku  10.00  14.00  23.00  0.30
    Aura   10.30  14.30  23.30  1.00

    k = 1.6.-15.8.
    """

  stdout = """
    Departures from Turku on Thu 6.12.1990 (Sun service)

    Time   Days  Line  Trip  To    Arrives
    10:00  Sun   12          Aura  10:30
    23:00  Sun   12          Aura  23:30
    24:30  Sun   12          Aura  25:00

    Times from 24:00 on are in the night that follows the days shown.

    """

  with_files(pages, school_calendar, () => {
    expect run_command("departures p.txt Turku --date 6.12.1990 --calendar c.txt")
      == CommandResult { stdout }
  })
}

test "a repeat gives way to school buses, and says so" with scenarios {
  pages = """
    Linja 12  M-P
                                x     y
    Turku  6.00  joka    7.00  6.20  6.40
    Aura   6.30  20 min  7.30  6.50  7.10

    x = koulupäivinä
    y = tiistaisin
    """

  stdout = """
    Departures from Turku

    Time   Days                      Line  Trip  To    Arrives
    06:00  Mon-Fri                   12          Aura  06:30
    06:20  Mon-Fri; with exceptions  12          Aura  06:50
    06:20  Mon-Fri; koulupäivinä     12          Aura  06:50
    06:40  Mon,Wed-Fri               12          Aura  07:10
    06:40  Tue                       12          Aura  07:10
    07:00  Mon-Fri                   12          Aura  07:30

    """

  with_files(pages, school_calendar, () => {
    expect run_command("departures p.txt Turku --calendar c.txt") == CommandResult { stdout }
  })
}

test "a heading's period outlasts its weekdays" with scenarios {
  pages = """
    Linja 12  1.10.-30.4.
    Maanantaista perjantaihin
    Turku  22.00
    Aura   22.30

    Lauantaisin
    Turku  9.00
    Aura   9.30

    Ma-pe ei 1.10.-30.4.
    Turku  3.30
    Aura   4.00

    Sunnuntaisin  Ympäri vuoden
    Turku  12.00
    Aura   12.30
    """

  stdout = """
    journey,line,trip,days,page,source,stop,arrival,departure
    1,12,,Mon-Fri; 1.10.-30.4.,1,printed,Turku,22:00,22:00
    1,12,,Mon-Fri; 1.10.-30.4.,1,printed,Aura,22:30,
    2,12,,Sat; 1.10.-30.4.,1,printed,Turku,09:00,09:00
    2,12,,Sat; 1.10.-30.4.,1,printed,Aura,09:30,
    3,12,,Mon-Fri; not 1.10.-30.4.,1,printed,Turku,03:30,03:30
    3,12,,Mon-Fri; not 1.10.-30.4.,1,printed,Aura,04:00,
    4,12,,Sun,1,printed,Turku,12:00,12:00
    4,12,,Sun,1,printed,Aura,12:30,

    """

  with_files(pages, school_calendar, () => {
    expect run_command("journeys p.txt --calendar c.txt") == CommandResult { stdout }
  })
}

test "a continuation that adds a period is reported" with scenarios {
  pages = """
    Linja 12  M-P  Sivu 1
    Turku  6.00
    Aura   6.30
    Jatkuu    2

    Linja 12  M-P  Sivu 2
    Aura   6.35x
    Kyrö   6.50

    x = koulupäivinä
    """

  with_files(pages, school_calendar, () => {
    expect run_command("journeys p.txt --calendar c.txt") == CommandResult {
      exit_code: 1,
      stderr: "timetable: p.txt:7:8: this column is for 'koulupäivinä', but it continues a journey that isn't\n",
    }
  })
}

test "an impossible date in the calendar is a fault, and a --date after its span a wrong argument"
    with scenarios {
  pages = "Linja 12\nTurku  6.00\nAura   6.30\n"
  with_files(pages, school_calendar, () => {
    expect run_command("departures p.txt Turku --date 1.6.1991 --calendar c.txt") == CommandResult {
      exit_code: 2,
      stderr: "timetable: '1.6.1991' is outside the calendar's span\n",
    }

    write_file("c.txt", "voimassa = 1.6.1990-31.5.1991\n\nlomalla = 22.2.1991-29.2.1991\n")
    expect run_command("dates p.txt --calendar c.txt")
      == CommandResult { exit_code: 1, stderr: "timetable: c.txt:3:11: '29.2.1991' isn't a date\n" }
  })
}

test "a panel with a last time needs no journey on its right" with scenarios {
  pages = """
    Linja 4
    Tori     6.00  joka tunti
    Satama   6.20  klo 9.00 asti
    """

  stdout = """
    journey,line,trip,days,page,source,stop,arrival,departure
    1,4,,Mon-Sun,1,printed,Tori,06:00,06:00
    1,4,,Mon-Sun,1,printed,Satama,06:20,
    2,4,,Mon-Sun,1,repeat,Tori,07:00,07:00
    2,4,,Mon-Sun,1,repeat,Satama,07:20,
    3,4,,Mon-Sun,1,repeat,Tori,08:00,08:00
    3,4,,Mon-Sun,1,repeat,Satama,08:20,
    4,4,,Mon-Sun,1,repeat,Tori,09:00,09:00
    4,4,,Mon-Sun,1,repeat,Satama,09:20,

    """

  with_files(pages, () => {
    expect run_command("journeys p.txt") == CommandResult { stdout }
  })
}

test "a last time ends a panel before the next column" with scenarios {
  pages = """
    Linja 4  Ma-pe
    Vuoro       1                     3
    Tori     6.00  ja sitten       9.00
    Koulu    6.12  20 min välein      |
    Satama   6.25  klo 7.10 asti   9.20
    """

  stdout = """
    Departures from Tori

    Time   Days     Line  Trip  To      Arrives
    06:00  Mon-Fri  4     1     Satama  06:25
    06:20  Mon-Fri  4           Satama  06:45
    06:40  Mon-Fri  4           Satama  07:05
    07:00  Mon-Fri  4           Satama  07:25
    09:00  Mon-Fri  4     3     Satama  09:20

    """

  with_files(pages, () => {
    expect run_command("departures p.txt Tori") == CommandResult { stdout }
  })
}

test "a last time after midnight makes the next column a night bus" with scenarios {
  pages = """
    Linja 4  Perjantaisin
    Tori    12.30  joka 3. tunti   1.45
    Satama  12.50  klo 0.30 asti   2.05
    """

  stdout = """
    Departures from Tori on Fri

    Time   Days  Line  Trip  To      Arrives
    12:30  Fri   4           Satama  12:50
    15:30  Fri   4           Satama  15:50
    18:30  Fri   4           Satama  18:50
    21:30  Fri   4           Satama  21:50
    24:30  Fri   4           Satama  24:50
    25:45  Fri   4           Satama  26:05

    Times from 24:00 on are in the night that follows the days shown.

    """

  with_files(pages, () => {
    expect run_command("departures p.txt Tori --day fri") == CommandResult { stdout }
  })
}

test "a last time's repeats keep their own heading's days" with scenarios {
  pages = """
    Linja 4  Ma-pe
    Tori    20.00  joka tunti
    Satama  20.20  klo 22 asti

    Lauantaisin
    Tori     6.00
    Satama   6.20
    """

  stdout = """
    Departures from Tori

    Time   Days     Line  Trip  To      Arrives
    06:00  Sat      4           Satama  06:20
    20:00  Mon-Fri  4           Satama  20:20
    21:00  Mon-Fri  4           Satama  21:20
    22:00  Mon-Fri  4           Satama  22:20

    """

  with_files(pages, () => {
    expect run_command("departures p.txt Tori") == CommandResult { stdout }
  })
}

test "a last time beside a continuation repeats the whole journey" with scenarios {
  pages = """
    Linja 4  Sivu 1
    Tori     6.00
    Koulu    6.30
    Jatkuu      2

    Linja 4  Sivu 2
    Koulu    6.35  joka tunti
    Satama   7.00  klo 8.30 asti
    """

  stdout = """
    journey,line,trip,days,page,source,stop,arrival,departure
    1,4,,Mon-Sun,1,printed,Tori,06:00,06:00
    1,4,,Mon-Sun,1,printed,Koulu,06:30,06:35
    1,4,,Mon-Sun,1,printed,Satama,07:00,
    2,4,,Mon-Sun,1,repeat,Tori,07:00,07:00
    2,4,,Mon-Sun,1,repeat,Koulu,07:30,07:35
    2,4,,Mon-Sun,1,repeat,Satama,08:00,

    """

  with_files(pages, () => {
    expect run_command("journeys p.txt") == CommandResult { stdout }
  })
}

test "a last time that leaves no room, or a second one, is reported" with scenarios {
  (rows, message) = each(
    ("Satama   6.20  klo 6.30 asti", "this panel's last time leaves no room for a repeat"),
    (
      "Koulu    6.10  klo 9 asti\nSatama   6.20  klo 11 asti",
      "this panel has more than one last time",
    ),
  )

  with_files("Linja 4\nTori     6.00  joka tunti\n{rows}\n", () => {
    expect run_command("journeys p.txt")
      == CommandResult { exit_code: 1, stderr: "timetable: p.txt:2:16: {message}\n" }
  })
}

test "a period that stands over one column is reported" with scenarios {
  pages = """
    Linja 4  Ma-pe
                        1.6.-15.8.
    Tori     6.00  7.00    8.00
    Satama   6.20  7.20    8.20
    """

  with_files(pages, "voimassa = 1.6.1990-31.5.1991\n", () => {
    expect run_command("journeys p.txt --calendar c.txt") == CommandResult {
      exit_code: 1,
      stderr: "timetable: p.txt:2:21: this period may be meant for one column. Give that column a "
        + "letter, or begin the heading at the margin\n",
    }
  })
}

test "a repeat gives way to a slower bus on its right that leaves at the same minute"
    with scenarios {
  pages = """
    Linja 4
    Tori     6.00  joka tunti     9.00
    Satama   6.20  klo 9.00 asti  9.25
    """

  stdout = """
    journey,line,trip,days,page,source,stop,arrival,departure
    1,4,,Mon-Sun,1,printed,Tori,06:00,06:00
    1,4,,Mon-Sun,1,printed,Satama,06:20,
    2,4,,Mon-Sun,1,repeat,Tori,07:00,07:00
    2,4,,Mon-Sun,1,repeat,Satama,07:20,
    3,4,,Mon-Sun,1,repeat,Tori,08:00,08:00
    3,4,,Mon-Sun,1,repeat,Satama,08:20,
    4,4,,Mon-Sun,1,printed,Tori,09:00,09:00
    4,4,,Mon-Sun,1,printed,Satama,09:25,

    """

  with_files(pages, () => {
    expect run_command("journeys p.txt") == CommandResult { stdout }
  })
}

test "a repeat gives way on just the days of the bus on its right, and later ones stay"
    with scenarios {
  pages = """
    Linja 4
    Päivät                       M-P
    Tori     6.00  joka tunti   8.00
    Koulu    6.10  klo 9 asti      |
    Satama   6.20               8.15
    """

  stdout = """
    Departures from Tori

    Time   Days     Line  Trip  To      Arrives
    06:00  Mon-Sun  4           Satama  06:20
    07:00  Mon-Sun  4           Satama  07:20
    08:00  Sat,Sun  4           Satama  08:20
    08:00  Mon-Fri  4           Satama  08:15
    09:00  Mon-Sun  4           Satama  09:20

    """

  with_files(pages, () => {
    expect run_command("departures p.txt Tori") == CommandResult { stdout }
  })
}

test "a bus that two panels give is listed once on the days that they share" with scenarios {
  pages = """
    Linja 4
    Päivät    M-P
    Tori     6.00  joka tunti  7.30  joka 30 min
    Satama   6.20  klo 9 asti  7.50  klo 8.30 asti
    """

  stdout = """
    Departures from Tori

    Time   Days     Line  Trip  To      Arrives
    06:00  Mon-Fri  4           Satama  06:20
    07:00  Mon-Fri  4           Satama  07:20
    07:30  Mon-Sun  4           Satama  07:50
    08:00  Mon-Fri  4           Satama  08:20
    08:00  Sat,Sun  4           Satama  08:20
    08:30  Mon-Sun  4           Satama  08:50
    09:00  Mon-Fri  4           Satama  09:20

    """

  with_files(pages, () => {
    expect run_command("departures p.txt Tori") == CommandResult { stdout }
  })
}

test "a stop's sheet has its buses whether or not a leader takes its final dot" with scenarios {
  pages = """
    Linja 4  Ma-pe
    Tori............ 6.00
    Lieto as........ 6.10
    Satama.......... 6.20

    Linja 5  Ma-pe
    Koulu      7.00
    Lieto as.  7.10
    Aura       7.20
    """

  stdout = """
    Departures from Lieto as

    Time   Days     Line  Trip  To      Arrives
    06:10  Mon-Fri  4           Satama  06:20
    07:10  Mon-Fri  5           Aura    07:20

    """

  with_files(pages, () => {
    expect run_command("departures p.txt '{each("Lieto as.", "Lieto as")}'")
      == CommandResult { stdout }
  })
}

test "days that are printed under their table are reported" with scenarios {
  pages = """
    Linja 4
    Tori     6.00
    Satama   6.20
    Päivät      L

    Linja 5
    Koulu    8.00
    Aura     8.20
    """

  with_files(pages, () => {
    expect run_command("journeys p.txt") == CommandResult {
      exit_code: 1,
      stderr: "timetable: p.txt:4:1: this row may not belong to the table below it. Put it right above "
        + "its table's first stop\n",
    }
  })
}

test "a panel doesn't repeat a bus of the table for other days before it" with scenarios {
  pages = """
    Linja 4  Ma-pe  Sivu 1
    Tori     6.00
    Satama   6.20

    Lauantaisin
    Tori     8.00
    Satama   8.20

    Linja 4  Ma-pe  Sivu 2
    Tori     joka tunti   12.00
    Satama   klo 10 asti  12.20
    """

  with_files(pages, () => {
    expect run_command("journeys p.txt") == CommandResult {
      exit_code: 1,
      stderr: "timetable: p.txt:10:10: the column before this panel is under a heading with other "
        + "days or periods\n",
    }
  })
}

test "a panel isn't closed by the table for other days after it" with scenarios {
  pages = """
    Linja 4  Ma-pe
    Tori     20.00  joka tunti
    Satama   20.20

    Päivittäin
    Tori     6.00
    Satama   6.20
    """

  with_files(pages, () => {
    expect run_command("journeys p.txt") == CommandResult {
      exit_code: 1,
      stderr: "timetable: p.txt:2:17: the column after this panel is under a heading with other "
        + "days or periods\n",
    }
  })
}

test "a night bus is found by the evening on its later page" with scenarios {
  pages = """
    Linja 4  Perjantaisin  Sivu 1
    Tori     6.00  0.30
    Koulu    6.30  1.00
    Jatkuu      2     2

    Linja 4  Perjantaisin  Sivu 2
    Koulu    6.35  joka 6. tunti   1.05
    Satama   7.00  klo 18.35 asti  1.30
    """

  stdout = """
    Departures from Tori on Fri

    Time   Days  Line  Trip  To      Arrives
    06:00  Fri   4           Satama  07:00
    12:00  Fri   4           Satama  13:00
    18:00  Fri   4           Satama  19:00
    24:30  Fri   4           Satama  25:30

    Times from 24:00 on are in the night that follows the days shown.

    """

  with_files(pages, () => {
    expect run_command("departures p.txt Tori --day fri") == CommandResult { stdout }
  })
}

test "a reader that goes away ends the tool with 141" with scenarios {
  with_files(page, () => {
    process = start_command("journeys p.txt")
    process.close_output()
    expect process.wait_for_exit(1m) == 141
  })
}

const example: Str = embed "../examples/linja12.txt"

// A thorough run also damages this input, which has every part of the format.
test "the README's example" with scenarios {
  with_files(() => {
    expect run_command("departures - Lieto --day fri", input: example).stdout == """
      Departures from Lieto on Fri

      Time   Days     Line  Trip  To      Arrives
      05:45  Mon-Fri  12    1     Säkylä  07:10
      07:15  Mon-Fri  12    5     Oripää  07:55
      24:55  Fri      12    9     Aura    25:05

      Times from 24:00 on are in the night that follows the days shown.

      """
  })
}
