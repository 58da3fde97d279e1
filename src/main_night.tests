// Runs main on pages that have night buses.
import server/scenarios { CommandResult, run_command }
import ./main { with_files }

test "a panel beside a continuation runs on into the night" with scenarios {
  input = """
    Linja 12  Sivu 1
    Vuoro       1
    Päivät      P
    Turku   23.30
    Aura    23.55
    Jatkuu      2

    Linja 12  Sivu 2
    Vuoro       1             3     5
    Päivät      P             P     L
    Kyrö     0.10  joka    0.50  0.55
    Loimaa   0.30  20 min  1.10  1.15
    """

  stdout = """
    journey,line,trip,days,page,source,stop,arrival,departure
    1,12,1,Fri,1,printed,Turku,23:30,23:30
    1,12,1,Fri,1,printed,Aura,23:55,23:55
    1,12,1,Fri,1,printed,Kyrö,24:10,24:10
    1,12,1,Fri,1,printed,Loimaa,24:30,
    2,12,,Fri,1,repeat,Turku,23:50,23:50
    2,12,,Fri,1,repeat,Aura,24:15,24:15
    2,12,,Fri,1,repeat,Kyrö,24:30,24:30
    2,12,,Fri,1,repeat,Loimaa,24:50,
    3,12,3,Fri,2,printed,Kyrö,24:50,24:50
    3,12,3,Fri,2,printed,Loimaa,25:10,
    4,12,5,Sat,2,printed,Kyrö,00:55,00:55
    4,12,5,Sat,2,printed,Loimaa,01:15,

    """

  with_files(() => {
    expect run_command("journeys -", input: input) == CommandResult { stdout }
  })
}

test "a last time after midnight makes the next column a night bus" with scenarios {
  pages = """
    Linja 4  Perjantaisin
    Tori    12.30  joka 3. tunti   1.45
    Satama  12.50  klo 0.30 asti   2.05
    """

  stdout = """
    Departures from Tori on Fri

    Time   Days  Line  Trip  To      Arrives
    12:30  Fri   4           Satama  12:50
    15:30  Fri   4           Satama  15:50
    18:30  Fri   4           Satama  18:50
    21:30  Fri   4           Satama  21:50
    24:30  Fri   4           Satama  24:50
    25:45  Fri   4           Satama  26:05

    Times from 24:00 on are in the night that follows the days shown.

    """

  with_files(pages, () => {
    expect run_command("departures p.txt Tori --day fri") == CommandResult { stdout }
  })
}

test "a night bus is found by the evening on its later page" with scenarios {
  pages = """
    Linja 4  Perjantaisin  Sivu 1
    Tori     6.00  0.30
    Koulu    6.30  1.00
    Jatkuu      2     2

    Linja 4  Perjantaisin  Sivu 2
    Koulu    6.35  joka 6. tunti   1.05
    Satama   7.00  klo 18.35 asti  1.30
    """

  stdout = """
    Departures from Tori on Fri

    Time   Days  Line  Trip  To      Arrives
    06:00  Fri   4           Satama  07:00
    12:00  Fri   4           Satama  13:00
    18:00  Fri   4           Satama  19:00
    24:30  Fri   4           Satama  25:30

    Times from 24:00 on are in the night that follows the days shown.

    """

  with_files(pages, () => {
    expect run_command("departures p.txt Tori --day fri") == CommandResult { stdout }
  })
}

test "a night bus's later page may have the next day's letters" with scenarios {
  pages = """
    Linja 4  Sivu 1
    Vuoro       1
    Päivät      P
    Tori     0.30
    Koulu    1.00
    Jatkuu      2

    Linja 4  Sivu 2
    Vuoro       3     1
    Päivät      P     L
    Koulu   23.35  1.05
    Satama  23.55  1.30
    """

  stdout = """
    journey,line,trip,days,page,source,stop,arrival,departure
    1,4,1,Fri,1,printed,Tori,24:30,24:30
    1,4,1,Fri,1,printed,Koulu,25:00,25:05
    1,4,1,Fri,1,printed,Satama,25:30,
    2,4,3,Fri,2,printed,Koulu,23:35,23:35
    2,4,3,Fri,2,printed,Satama,23:55,

    """

  with_files(pages, () => {
    expect run_command("journeys p.txt") == CommandResult { stdout }
  })
}

test "the next day's letters are reported if no page shows an early bus to be a night bus"
    with scenarios {
  pages = """
    Linja 4  Sivu 1
    Vuoro       1
    Päivät      P
    Tori     0.30
    Koulu    1.00
    Jatkuu      2

    Linja 4  Sivu 2
    Vuoro       3     1
    Päivät      P     L
    Koulu   13.05  1.05
    Satama  13.25  1.30
    """

  with_files(pages, () => {
    expect run_command("journeys p.txt") == CommandResult {
      exit_code: 1,
      stderr: "timetable: p.txt:9:19: this column is for Sat, but it continues a journey for Fri\n",
    }
  })
}

test "a journey that continues in its own route is moved by an evening on its right"
    with scenarios {
  pages = """
    Linja 4  Sivu 1
    Tori    3.00  18.00
    Koulu   3.10  18.10
    Tori    3.20  18.20
    Jatkuu     2

    Linja 4  Sivu 2
    Tori    3.30
    Aura    3.40
    Tori    3.50
    """

  stdout = """
    Departures from Aura

    Time   Days     Line  Trip  To    Arrives
    27:40  Mon-Sun  4           Tori  27:50

    Times from 24:00 on are in the night that follows the days shown.

    """

  with_files(pages, () => {
    expect run_command("departures p.txt Aura") == CommandResult { stdout }
  })
}
