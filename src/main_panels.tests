// Runs main on pages that have repeat panels.
import server/scenarios { CommandResult, run_command }
import ./main { with_files }

test "a panel with a last time needs no journey on its right" with scenarios {
  pages = """
    Linja 4
    Tori     6.00  joka tunti
    Satama   6.20  klo 9.00 asti
    """

  stdout = """
    journey,line,trip,days,page,source,stop,arrival,departure
    1,4,,Mon-Sun,1,printed,Tori,06:00,06:00
    1,4,,Mon-Sun,1,printed,Satama,06:20,
    2,4,,Mon-Sun,1,repeat,Tori,07:00,07:00
    2,4,,Mon-Sun,1,repeat,Satama,07:20,
    3,4,,Mon-Sun,1,repeat,Tori,08:00,08:00
    3,4,,Mon-Sun,1,repeat,Satama,08:20,
    4,4,,Mon-Sun,1,repeat,Tori,09:00,09:00
    4,4,,Mon-Sun,1,repeat,Satama,09:20,

    """

  with_files(pages, () => {
    expect run_command("journeys p.txt") == CommandResult { stdout }
  })
}

test "a last time ends a panel before the next column" with scenarios {
  pages = """
    Linja 4  Ma-pe
    Vuoro       1                     3
    Tori     6.00  ja sitten       9.00
    Koulu    6.12  20 min välein      |
    Satama   6.25  klo 7.10 asti   9.20
    """

  stdout = """
    Departures from Tori

    Time   Days     Line  Trip  To      Arrives
    06:00  Mon-Fri  4     1     Satama  06:25
    06:20  Mon-Fri  4           Satama  06:45
    06:40  Mon-Fri  4           Satama  07:05
    07:00  Mon-Fri  4           Satama  07:25
    09:00  Mon-Fri  4     3     Satama  09:20

    """

  with_files(pages, () => {
    expect run_command("departures p.txt Tori") == CommandResult { stdout }
  })
}

test "a last time's repeats keep their own heading's days" with scenarios {
  pages = """
    Linja 4  Ma-pe
    Tori    20.00  joka tunti
    Satama  20.20  klo 22 asti

    Lauantaisin
    Tori     6.00
    Satama   6.20
    """

  stdout = """
    Departures from Tori

    Time   Days     Line  Trip  To      Arrives
    06:00  Sat      4           Satama  06:20
    20:00  Mon-Fri  4           Satama  20:20
    21:00  Mon-Fri  4           Satama  21:20
    22:00  Mon-Fri  4           Satama  22:20

    """

  with_files(pages, () => {
    expect run_command("departures p.txt Tori") == CommandResult { stdout }
  })
}

test "a last time beside a continuation repeats the whole journey" with scenarios {
  pages = """
    Linja 4  Sivu 1
    Tori     6.00
    Koulu    6.30
    Jatkuu      2

    Linja 4  Sivu 2
    Koulu    6.35  joka tunti
    Satama   7.00  klo 8.30 asti
    """

  stdout = """
    journey,line,trip,days,page,source,stop,arrival,departure
    1,4,,Mon-Sun,1,printed,Tori,06:00,06:00
    1,4,,Mon-Sun,1,printed,Koulu,06:30,06:35
    1,4,,Mon-Sun,1,printed,Satama,07:00,
    2,4,,Mon-Sun,1,repeat,Tori,07:00,07:00
    2,4,,Mon-Sun,1,repeat,Koulu,07:30,07:35
    2,4,,Mon-Sun,1,repeat,Satama,08:00,

    """

  with_files(pages, () => {
    expect run_command("journeys p.txt") == CommandResult { stdout }
  })
}

test "a last time that leaves no room, or a second one, is reported" with scenarios {
  (rows, message) = each(
    ("Satama   6.20  klo 6.30 asti", "this panel's last time leaves no room for a repeat"),
    (
      "Koulu    6.10  klo 9 asti\nSatama   6.20  klo 11 asti",
      "this panel has more than one last time",
    ),
  )

  with_files("Linja 4\nTori     6.00  joka tunti\n{rows}\n", () => {
    expect run_command("journeys p.txt")
      == CommandResult { exit_code: 1, stderr: "timetable: p.txt:2:16: {message}\n" }
  })
}

test "a repeat gives way to a slower bus on its right that leaves at the same minute"
    with scenarios {
  pages = """
    Linja 4
    Tori     6.00  joka tunti     9.00
    Satama   6.20  klo 9.00 asti  9.25
    """

  stdout = """
    journey,line,trip,days,page,source,stop,arrival,departure
    1,4,,Mon-Sun,1,printed,Tori,06:00,06:00
    1,4,,Mon-Sun,1,printed,Satama,06:20,
    2,4,,Mon-Sun,1,repeat,Tori,07:00,07:00
    2,4,,Mon-Sun,1,repeat,Satama,07:20,
    3,4,,Mon-Sun,1,repeat,Tori,08:00,08:00
    3,4,,Mon-Sun,1,repeat,Satama,08:20,
    4,4,,Mon-Sun,1,printed,Tori,09:00,09:00
    4,4,,Mon-Sun,1,printed,Satama,09:25,

    """

  with_files(pages, () => {
    expect run_command("journeys p.txt") == CommandResult { stdout }
  })
}

test "a repeat gives way on just the days of the bus on its right, and later ones stay"
    with scenarios {
  pages = """
    Linja 4
    Päivät                       M-P
    Tori     6.00  joka tunti   8.00
    Koulu    6.10  klo 9 asti      |
    Satama   6.20               8.15
    """

  stdout = """
    Departures from Tori

    Time   Days     Line  Trip  To      Arrives
    06:00  Mon-Sun  4           Satama  06:20
    07:00  Mon-Sun  4           Satama  07:20
    08:00  Sat,Sun  4           Satama  08:20
    08:00  Mon-Fri  4           Satama  08:15
    09:00  Mon-Sun  4           Satama  09:20

    """

  with_files(pages, () => {
    expect run_command("departures p.txt Tori") == CommandResult { stdout }
  })
}

test "a bus that two panels give is listed once on the days that they share" with scenarios {
  pages = """
    Linja 4
    Päivät    M-P
    Tori     6.00  joka tunti  7.30  joka 30 min
    Satama   6.20  klo 9 asti  7.50  klo 8.30 asti
    """

  stdout = """
    Departures from Tori

    Time   Days     Line  Trip  To      Arrives
    06:00  Mon-Fri  4           Satama  06:20
    07:00  Mon-Fri  4           Satama  07:20
    07:30  Mon-Sun  4           Satama  07:50
    08:00  Mon-Fri  4           Satama  08:20
    08:00  Sat,Sun  4           Satama  08:20
    08:30  Mon-Sun  4           Satama  08:50
    09:00  Mon-Fri  4           Satama  09:20

    """

  with_files(pages, () => {
    expect run_command("departures p.txt Tori") == CommandResult { stdout }
  })
}

test "a panel doesn't repeat a bus of the table for other days before it" with scenarios {
  pages = """
    Linja 4  Ma-pe  Sivu 1
    Tori     6.00
    Satama   6.20

    Lauantaisin
    Tori     8.00
    Satama   8.20

    Linja 4  Ma-pe  Sivu 2
    Tori     joka tunti   12.00
    Satama   klo 10 asti  12.20
    """

  with_files(pages, () => {
    expect run_command("journeys p.txt") == CommandResult {
      exit_code: 1,
      stderr: "timetable: p.txt:10:10: the column before this panel is under a heading with other "
        + "days or periods\n",
    }
  })
}

test "a panel isn't closed by the table for other days after it" with scenarios {
  pages = """
    Linja 4  Ma-pe
    Tori     20.00  joka tunti
    Satama   20.20

    Päivittäin
    Tori     6.00
    Satama   6.20
    """

  with_files(pages, () => {
    expect run_command("journeys p.txt") == CommandResult {
      exit_code: 1,
      stderr: "timetable: p.txt:2:17: the column after this panel is under a heading with other "
        + "days or periods\n",
    }
  })
}

test "a panel at a page's edge is closed by a bus that begins further down the route"
    with scenarios {
  pages = """
    Line 4  Saturdays and Sundays  Page 1
    Tori     6:00  then every
    Koulu    6:10  20 minutes
    Satama   6:25

    Line 4  Page 2
    Tori        -
    Koulu    7:10
    Satama   7:25
    """

  stdout = """
    journey,line,trip,days,page,source,stop,arrival,departure
    1,4,,"Sat,Sun",1,printed,Tori,06:00,06:00
    1,4,,"Sat,Sun",1,printed,Koulu,06:10,06:10
    1,4,,"Sat,Sun",1,printed,Satama,06:25,
    2,4,,"Sat,Sun",1,repeat,Tori,06:20,06:20
    2,4,,"Sat,Sun",1,repeat,Koulu,06:30,06:30
    2,4,,"Sat,Sun",1,repeat,Satama,06:45,
    3,4,,"Sat,Sun",1,repeat,Tori,06:40,06:40
    3,4,,"Sat,Sun",1,repeat,Koulu,06:50,06:50
    3,4,,"Sat,Sun",1,repeat,Satama,07:05,
    4,4,,"Sat,Sun",2,printed,Koulu,07:10,07:10
    4,4,,"Sat,Sun",2,printed,Satama,07:25,

    """

  with_files(pages, () => {
    expect run_command("journeys p.txt") == CommandResult { stdout }
  })
}

test "a continued journey's repeats give way to the bus beside each of its last times"
    with scenarios {
  pages = """
    Linja 4  Sivu 1
    Vuoro       1                    3
    Tori     6.00  joka tunti     7.00
    Koulu    6.10  klo 9 asti     7.15
    Jatkuu      2

    Linja 4  Sivu 2
    Vuoro       1                    5
    Koulu    6.10  joka tunti     8.10
    Satama   6.30  klo 9.10 asti  8.35
    """

  stdout = """
    Departures from Koulu

    Time   Days     Line  Trip  To      Arrives
    06:10  Mon-Sun  4     1     Satama  06:30
    08:10  Mon-Sun  4     5     Satama  08:35
    09:10  Mon-Sun  4           Satama  09:30

    """

  with_files(pages, () => {
    expect run_command("departures p.txt Koulu") == CommandResult { stdout }
  })
}
