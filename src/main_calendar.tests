// Runs main with a calendar: first its holidays and dates, and then its periods.
import server/scenarios { CommandResult, run_command, write_file }
import ./helpers { school_calendar }
import ./main { page, with_files }

const holidays = "voimassa = 5.12.1990-9.12.1990\n6.12.1990 = su\n7.12.1990 = pe\n8.12.1990 = -\n"

test "a holiday has the buses of the weekday that it counts as" with scenarios {
  with_files(page, "\u{feff}voimassa = 5.12.1990-6.12.1990\r\n6.12.1990 = su\r\n", () => {
    expect run_command("departures p.txt Turku --calendar c.txt").stdout.lines()[3..5]
      == ["05:30  Wed   12    1     Oripää  06:30", "23:40  Sun   12    3     Oripää  24:30"]

    expect run_command("--calendar c.txt departures p.txt Turku --day thu")
      == CommandResult { stdout: "No departures from Turku on Thu\n" }
  })
}

test "dates lists each journey's service dates, even for a night bus" with scenarios {
  with_files(page, holidays, () => {
    expect run_command("dates p.txt --calendar c.txt") == CommandResult {
      stdout: "journey,date\n1,1990-12-05\n1,1990-12-07\n2,1990-12-06\n2,1990-12-09\n",
    }
  })
}

test "a date's sheet names the weekday that the calendar gives it, if any" with scenarios {
  with_files(page, holidays, () => {
    for (date, title, times) in [
      ("05.12.1990", "Departures from Pöytyä on Wed 5.12.1990", "06:00"),
      ("6.12.1990", "Departures from Pöytyä on Thu 6.12.1990 (Sun service)", "24:02"),
      ("7.12.1990", "Departures from Pöytyä on Fri 7.12.1990 (Fri service)", "06:00"),
      ("8.12.1990", "No departures from Pöytyä on Sat 8.12.1990", ""),
    ] {
      lines = run_command("departures p.txt Pöytyä --date {date} --calendar c.txt").stdout.lines()
      expect lines[0] == title
      expect lines.filter(line => line.get(2) == ':').map(line => line[..5]).join(" ") == times
    }
  })
}

test "a holiday moves buses, and a night bus keeps its service date" with scenarios {
  pages = """
    Linja 12
    Päivät    x    L+S    M-P      P
    Turku  7.00  10.00  23.00   0.30
    Aura   7.30  10.30  23.30   1.00

    x = koulupäivinä
    """

  calendar_text = """
    voimassa = 3.12.1990-10.12.1990
    koulupäivinä = ma-pe 4.12.1990-9.12.1990
    6.12.1990 = su
    8.12.1990 = -
    """

  stdout = """
    journey,date
    1,1990-12-04
    1,1990-12-05
    1,1990-12-07
    2,1990-12-06
    2,1990-12-09
    3,1990-12-03
    3,1990-12-04
    3,1990-12-05
    3,1990-12-07
    3,1990-12-10
    4,1990-12-07

    """

  with_files(pages, calendar_text, () => {
    expect run_command("dates p.txt --calendar c.txt") == CommandResult { stdout }
  })
}

test "a holiday's sheet has Sunday's buses that are in season" with scenarios {
  pages = """
    Linja 12  Arkisin
    Turku  6.00
    Aura   6.30

    Sunnuntai- ja pyhäpäivinä
                      k
    Turku  10.00  14.00  23.00  0.30
    Aura   10.30  14.30  23.30  1.00

    k = 1.6.-15.8.
    """

  stdout = """
    Departures from Turku on Thu 6.12.1990 (Sun service)

    Time   Days  Line  Trip  To    Arrives
    10:00  Sun   12          Aura  10:30
    23:00  Sun   12          Aura  23:30
    24:30  Sun   12          Aura  25:00

    Times from 24:00 on are in the night that follows the days shown.

    """

  with_files(pages, school_calendar, () => {
    expect run_command("departures p.txt Turku --date 6.12.1990 --calendar c.txt")
      == CommandResult { stdout }
  })
}

test "a calendar that's faulty or missing is reported, and nothing is written" with scenarios {
  with_files(page, "voimassa = 1.6.1990-31.5.1991\n\n6.12.1991 = su\n", () => {
    expect run_command("journeys p.txt --calendar c.txt") == CommandResult {
      exit_code: 1,
      stderr: "timetable: c.txt:3:1: '6.12.1991' is outside the calendar's span\n",
    }

    expect run_command("journeys p.txt --calendar x")
      == CommandResult { exit_code: 2, stderr: "timetable: \"x\": no such file or folder\n" }
  })
}

test "a date has to be real, in a calendar's span, and not given with a day" with scenarios {
  sheet = "departures p.txt Turku"
  with_files(page, holidays, () => {
    for (command, message) in [
      ("dates p.txt", "dates needs --calendar FILE"),
      ("{sheet} --date 6.12.1990", "--date needs --calendar FILE"),
      ("{sheet} --calendar c.txt --date 6.12.1990 --day su", "give --day or --date, but not both"),
      ("{sheet} --calendar c.txt --date 31.11.1990", "'31.11.1990' isn't a date"),
      ("{sheet} --calendar c.txt --date 4.12.1990", "'4.12.1990' is outside the calendar's span"),
      ("{sheet} --calendar c.txt --date 10.12.1990", "'10.12.1990' is outside the calendar's span"),
    ] {
      expect run_command(command)
        == CommandResult { exit_code: 2, stderr: "timetable: {message}\n" }
    }
  })
}

test "an impossible date in the calendar is a fault, and a --date after its span a wrong argument"
    with scenarios {
  pages = "Linja 12\nTurku  6.00\nAura   6.30\n"
  with_files(pages, school_calendar, () => {
    expect run_command("departures p.txt Turku --date 1.6.1991 --calendar c.txt") == CommandResult {
      exit_code: 2,
      stderr: "timetable: '1.6.1991' is outside the calendar's span\n",
    }

    write_file("c.txt", "voimassa = 1.6.1990-31.5.1991\n\nlomalla = 22.2.1991-29.2.1991\n")
    expect run_command("dates p.txt --calendar c.txt")
      == CommandResult { exit_code: 1, stderr: "timetable: c.txt:3:11: '29.2.1991' isn't a date\n" }
  })
}

test "a journey's periods follow its days" with scenarios {
  pages = """
    Linja 12  Turku - Aura  Arkisin
                    x     y     z
    Turku  6.00  7.00  7.10  9.00
    Aura   6.30  7.30  7.40  9.30

    x = Koulupäivinä
    y = ei koulupäivinä
    z = perjantaisin 1.10.-30.4.
    """

  stdout = """
    journey,line,trip,days,page,source,stop,arrival,departure
    1,12,,Mon-Sat,1,printed,Turku,06:00,06:00
    1,12,,Mon-Sat,1,printed,Aura,06:30,
    2,12,,Mon-Fri; koulupäivinä,1,printed,Turku,07:00,07:00
    2,12,,Mon-Fri; koulupäivinä,1,printed,Aura,07:30,
    3,12,,Mon-Sat; not koulupäivinä,1,printed,Turku,07:10,07:10
    3,12,,Mon-Sat; not koulupäivinä,1,printed,Aura,07:40,
    4,12,,Fri; 1.10.-30.4.,1,printed,Turku,09:00,09:00
    4,12,,Fri; 1.10.-30.4.,1,printed,Aura,09:30,

    """

  with_files(pages, school_calendar, () => {
    expect run_command("journeys p.txt --calendar c.txt") == CommandResult { stdout }
  })
}

test "a heading's period outlasts its weekdays" with scenarios {
  pages = """
    Linja 12  1.10.-30.4.
    Maanantaista perjantaihin
    Turku  22.00
    Aura   22.30

    Lauantaisin
    Turku  9.00
    Aura   9.30

    Ma-pe ei 1.10.-30.4.
    Turku  3.30
    Aura   4.00

    Sunnuntaisin  Ympäri vuoden
    Turku  12.00
    Aura   12.30
    """

  stdout = """
    journey,line,trip,days,page,source,stop,arrival,departure
    1,12,,Mon-Fri; 1.10.-30.4.,1,printed,Turku,22:00,22:00
    1,12,,Mon-Fri; 1.10.-30.4.,1,printed,Aura,22:30,
    2,12,,Sat; 1.10.-30.4.,1,printed,Turku,09:00,09:00
    2,12,,Sat; 1.10.-30.4.,1,printed,Aura,09:30,
    3,12,,Mon-Fri; not 1.10.-30.4.,1,printed,Turku,03:30,03:30
    3,12,,Mon-Fri; not 1.10.-30.4.,1,printed,Aura,04:00,
    4,12,,Sun,1,printed,Turku,12:00,12:00
    4,12,,Sun,1,printed,Aura,12:30,

    """

  with_files(pages, school_calendar, () => {
    expect run_command("journeys p.txt --calendar c.txt") == CommandResult { stdout }
  })
}

test "a repeat gives way to school buses, and says so" with scenarios {
  pages = """
    Linja 12  M-P
                                x     y
    Turku  6.00  joka    7.00  6.20  6.40
    Aura   6.30  20 min  7.30  6.50  7.10

    x = koulupäivinä
    y = tiistaisin
    """

  stdout = """
    Departures from Turku

    Time   Days                      Line  Trip  To    Arrives
    06:00  Mon-Fri                   12          Aura  06:30
    06:20  Mon-Fri; with exceptions  12          Aura  06:50
    06:20  Mon-Fri; koulupäivinä     12          Aura  06:50
    06:40  Mon,Wed-Fri               12          Aura  07:10
    06:40  Tue                       12          Aura  07:10
    07:00  Mon-Fri                   12          Aura  07:30

    """

  with_files(pages, school_calendar, () => {
    expect run_command("departures p.txt Turku --calendar c.txt") == CommandResult { stdout }
  })
}

test "a continuation that adds a period is reported" with scenarios {
  pages = """
    Linja 12  M-P  Sivu 1
    Turku  6.00
    Aura   6.30
    Jatkuu    2

    Linja 12  M-P  Sivu 2
    Aura   6.35x
    Kyrö   6.50

    x = koulupäivinä
    """

  with_files(pages, school_calendar, () => {
    expect run_command("journeys p.txt --calendar c.txt") == CommandResult {
      exit_code: 1,
      stderr: "timetable: p.txt:7:8: this column is for 'koulupäivinä', but it continues a journey that isn't\n",
    }
  })
}

test "a period that stands over one column is reported" with scenarios {
  pages = """
    Linja 4  Ma-pe
                        1.6.-15.8.
    Tori     6.00  7.00    8.00
    Satama   6.20  7.20    8.20
    """

  with_files(pages, "voimassa = 1.6.1990-31.5.1991\n", () => {
    expect run_command("journeys p.txt --calendar c.txt") == CommandResult {
      exit_code: 1,
      stderr: "timetable: p.txt:2:21: this period may be meant for one column. Give that column a "
        + "letter, or begin the heading at the margin\n",
    }
  })
}
