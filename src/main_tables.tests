// Runs main on pages, to see how it reads their headings, rows and stops.
import server/scenarios { CommandResult, run_command }
import ./main { with_files }

test "Sunday's buses aren't taken for the weekday buses of the page before" with scenarios {
  input = """
    Linja 12  Maanantaista perjantaihin  Sivu 1
    Turku  6.00
    Aura   6.30

    Linja 12  Sunnuntai- ja pyhäpäivinä  Sivu 2
    Turku  10.00
    Aura   10.30
    """

  with_files(() => {
    expect run_command("departures - Turku --day mon", input: input) == CommandResult {
      exit_code: 1,
      stderr: "timetable: -:5:11: 'Sunnuntai- ja pyhäpäivinä' isn't a line, a page, a route or days\n",
    }
  })
}

test "stops with no times, breaks, remarks and days above a line are read if they're clear"
    with scenarios {
  input = """
    Lauantaisin

    Linja 12  Turku - Kyrö
       # painettu 1987
    Turku ...  6.00  7.00
    Koulu         -     -
    Lieto .....

    Aura ....  6.30  7.30
    Kyrö ....  6.45  7.45

    Sunnuntaisin
    # ei liikennettä
    # ==========

    Linja 14  M-P
    Lieto  8.00
    Turku  8.20
    """

  stdout = """
    journey,line,trip,days,page,source,stop,arrival,departure
    1,12,,Sat,1,printed,Turku,06:00,06:00
    1,12,,Sat,1,printed,Aura,06:30,06:30
    1,12,,Sat,1,printed,Kyrö,06:45,
    2,12,,Sat,1,printed,Turku,07:00,07:00
    2,12,,Sat,1,printed,Aura,07:30,07:30
    2,12,,Sat,1,printed,Kyrö,07:45,
    3,14,,Mon-Fri,1,printed,Lieto,08:00,08:00
    3,14,,Mon-Fri,1,printed,Turku,08:20,

    """

  with_files(() => {
    expect run_command("journeys -", input: input) == CommandResult { stdout }
  })
}

test "a subheading that would join two tables is reported, and nothing is written" with scenarios {
  input = "Linja 12  M-P\nTurku  6.00\nAura   6.30\nPaluu ......\nAura   7.00\nTurku  7.30\n"
  with_files(() => {
    result = run_command("journeys -", input: input)
    expect result.exit_code == 1 and result.stdout.is_empty()
    expect result.stderr.starts_with("timetable: -:4:1: 'Paluu' has no time or bar anywhere.")
  })
}

test "days that are printed under their table are reported" with scenarios {
  pages = """
    Linja 4
    Tori     6.00
    Satama   6.20
    Päivät      L

    Linja 5
    Koulu    8.00
    Aura     8.20
    """

  with_files(pages, () => {
    expect run_command("journeys p.txt") == CommandResult {
      exit_code: 1,
      stderr: "timetable: p.txt:4:1: this row may not belong to the table below it. Put it right above "
        + "its table's first stop\n",
    }
  })
}

test "a stop's sheet has its buses whether or not a leader takes its final dot" with scenarios {
  pages = """
    Linja 4  Ma-pe
    Tori............ 6.00
    Lieto as........ 6.10
    Satama.......... 6.20

    Linja 5  Ma-pe
    Koulu      7.00
    Lieto as.  7.10
    Aura       7.20
    """

  stdout = """
    Departures from Lieto as

    Time   Days     Line  Trip  To      Arrives
    06:10  Mon-Fri  4           Satama  06:20
    07:10  Mon-Fri  5           Aura    07:20

    """

  with_files(pages, () => {
    expect run_command("departures p.txt '{each("Lieto as.", "Lieto as")}'")
      == CommandResult { stdout }
  })
}

test "a single dot after a lone L makes a departure, and a leader doesn't" with scenarios {
  pages = """
    Linja 4
    Laituri L.  6.00
    Tori        6.10

    Linja 5
    Laituri L.... 7.15
    Tori......... 7.30
    """

  stdout = """
    journey,line,trip,days,page,source,stop,arrival,departure
    1,4,,Mon-Sun,1,printed,Laituri,06:00,06:00
    1,4,,Mon-Sun,1,printed,Tori,06:10,
    2,5,,Mon-Sun,1,printed,Laituri L,07:15,07:15
    2,5,,Mon-Sun,1,printed,Tori,07:30,

    """

  with_files(pages, () => {
    expect run_command("journeys p.txt") == CommandResult { stdout }
  })
}

test "a heading's days hold over breaks, and a form feed begins another page" with scenarios {
  pages = """
    Linja 4  Keskiviikosta perjantaihin
    Vuoro            1

    Tori          6.00
    Koulu  tulo   6.10
    ------------------
           lähtö  6.15
    Satama        6.30

    Satama        7.00
    Tori          7.30
    \u{c}Tiistaista keskiviikkoon
    Tori          8.00
    Satama        8.30
    """

  stdout = """
    journey,line,trip,days,page,source,stop,arrival,departure
    1,4,1,Wed-Fri,1,printed,Tori,06:00,06:00
    1,4,1,Wed-Fri,1,printed,Koulu,06:10,06:15
    1,4,1,Wed-Fri,1,printed,Satama,06:30,
    2,4,,Wed-Fri,1,printed,Satama,07:00,07:00
    2,4,,Wed-Fri,1,printed,Tori,07:30,
    3,4,,"Tue,Wed",2,printed,Tori,08:00,08:00
    3,4,,"Tue,Wed",2,printed,Satama,08:30,

    """

  with_files(pages, () => {
    expect run_command("journeys p.txt") == CommandResult { stdout }
  })
}
