# Printed bus timetable reader

This command is for a Finnish transit office that holds its older bus timetables as text. Those pages
have stops down the side and a journey in each column, and leave a lot for the reader to work out. The
command turns them into a CSV list of every journey, or into a departure sheet for any stop. It writes
out the buses behind words such as "every 20 minutes", and follows each column past skipped stops, past
midnight and onto later pages.

## Running it
Build the program, and then give it a file of pages. Run these commands from the top of this folder.

    stet build -o tmp/timetable
    tmp/timetable journeys examples/linja12.txt

That writes a row for each stop at which a journey calls. The output begins like this:

    journey,line,trip,days,page,source,stop,arrival,departure
    1,12,1,Mon-Fri,1,printed,Turku,05:30,05:30
    1,12,1,Mon-Fri,1,printed,Lieto,05:45,05:45
    1,12,1,Mon-Fri,1,printed,Aura,05:55,06:00

`journey` counts the journeys from 1, and `trip` is the number that the page gives one, if any. `source`
is `printed` for a journey that has a column of its own, and otherwise `repeat`. `departure` is empty
where nobody can board.

`departures` writes one stop's sheet, for the whole week or for one day:

    tmp/timetable departures examples/linja12.txt Lieto --day fri

It prints:

    Departures from Lieto on Fri

    Time   Days     Line  Trip  To      Arrives
    05:45  Mon-Fri  12    1     Säkylä  07:10
    07:15  Mon-Fri  12    5     Oripää  07:55
    24:55  Fri      12    9     Aura    25:05

    Times from 24:00 on are in the night that follows the days shown.

Pages that mention school days, seasons or `Arkisin` also need a [calendar](#the-calendar), which can
give holidays too. With one, you can ask for a single date's sheet:

    tmp/timetable departures examples/linja4.txt Tori --date 6.12.1990 --calendar examples/calendar.txt

That Thursday is a holiday, so it prints Sunday's buses:

    Departures from Tori on Thu 6.12.1990 (Sun service)

    Time   Days              Line  Trip  To      Arrives
    10:00  Sun; 1.10.-30.4.  4           Satama  10:20
    11:00  Sun; 1.10.-30.4.  4           Satama  11:20
    12:00  Sun; 1.10.-30.4.  4           Satama  12:20

`dates` writes a CSV row for each date of each journey, numbered as in `journeys`:

    tmp/timetable dates examples/linja4.txt --calendar examples/calendar.txt

Its output begins like this:

    journey,date
    1,1990-06-01
    1,1990-06-02

`dates` and `--date` both need a calendar. The date has to be in the calendar's span, and can't be given
together with `--day`. The file of pages may be `-`, for standard input.

If the program can't understand a page or a calendar, it reports the line and column of the fault, writes
nothing, and exits with 1. It exits with 2 for a wrong argument or a file that can't be read, and with 3
if output was lost. Some text is misread with no warning, so read [Limits](#limits) before you trust the
output.

## Words used here
- A *journey* is one run of a bus, and a *call* is its visit to one stop.
- A journey's *service day* is the day that it belongs to. That runs on past midnight, so Friday's last
  bus may leave at 24:55. All days and dates here, including `--day` and `--date`, are service days.
- A *night bus* begins after midnight, but belongs to the service day before.
- A *route* is all of a line's tables that have the same first and last stop. They're read as one wide
  table, from left to right.
- A *continuation* is a column that carries on a journey from an earlier page.
- A *panel* is words between the columns that say how often a bus repeats, and a *repeat* is one of the
  journeys that it stands for.
- A *legend* is a line such as `x = ti ja to`, which says what a letter means.
- A *leader* is the dots or dashes that lead from a stop's name to its times.

## The pages
Pages are UTF-8 text, laid out for a fixed-width font. This is from examples/linja12.txt:

    Linja 12  Turku - Oripää - Säkylä                        Sivu 1

    Vuoro                1     3               5      7      9
    Päivät             M-P   M-P             M-P      x      P
    Turku ........... 5.30  6.00  ja sitten 7.00  23.30   0.40
    Lieto ........... 5.45    |   20 min    7.15    |     0.55
    Aura        tulo  5.55  6.20  välein    7.25  23.50   1.05
                lähtö 6.00  6.20            7.25  23.55     -
    Oripää .......... 6.30  6.50            7.55   0.25     -
    Jatkuu sivulla       2                            2

    x = perjantaisin ja lauantaisin

Only the stops' rows are required. Whatever belongs to a column has to overlap its times by at least one
character. The sections below give the main rules, and NOTES.md has the finer ones.

| To say | Write |
|-|-|
| A time | `5.30` or `5:30`. After midnight, write `0.25` or `24.25` |
| The bus passes without stopping | A bar, `\|` |
| The bus doesn't come this way | A blank, a dash or dots. A row with no time or bar needs a dash or dots |
| Arrival and departure | `tulo`, `t.` or `arr`, and `lähtö`, `l.` or `dep`, after the stop's name |
| The line and the page | `Linja 12` or `Line 12`, and `Sivu 1`, `Page 1` or a form feed, above the table |
| The route's name | A phrase with a dash, such as `Turku - Oripää`, in a heading that begins with the line, the page or days |
| A table's days | A heading such as `Maanantaista perjantaihin`, `Saturdays`, or `M-P` at the margin |
| A journey's days | `M Ti K To P L S`, `ma` to `su` or `Mon` to `Sun`, or a range or list such as `M-P` or `L+S`. Put them in a `Päivät` or `Days` row, above the first time, or touching it, as in `6.00L` |
| Letters of your own | A legend for each, such as `x = ti ja to` |
| A journey's number | A `Vuoro` or `Trip` row |
| A continuation | The later page's number under the column, in a `Jatkuu` or `Continues` row. The journey goes on in that page's column with the same number, or in order if there are no numbers |
| A panel | Words between two columns, over any number of rows, such as `joka 20. minuutti`, `puolen tunnin välein`, `then every 15 minutes until` or `hourly` |
| A panel's last time | `klo 9 asti` or `klo 9.30 asti` among its words, on one row, with single spaces |
| A remark | A line that begins with `#`, indented or not. So `#` can't be a day letter, and `# =` before a word is refused |

### Headings
Two spaces or more divide a heading into phrases. Each has to be the line, the page, days or the route's
name. The route's name is ignored, so the program takes care that no restriction passes for one. It has
to have a dash, and each of its words has to be either:
- a word of some stop's name anywhere in the file, ignoring case; or
- one capital letter followed only by small letters, and not a day's name or letters, `Arkisin`, or a
  word that any page's legend defines.

A word here is a run of letters and digits. Days or `arkisin` that stand between spaces are never part
of a route's name, even if a stop has that name. Any other phrase, such as `Sunnuntai- ja pyhäpäivinä` or
`Turku - Aura (M-P)`, is refused at its first character.

Day letters in a heading are refused if a legend gives them other days.

Days that stand above a line's heading, with no table or other line in between, are that line's. But if
a remark or a form feed stands between them, as with `Sunnuntaisin` and `# ei liikennettä`, the line has
to give days of its own before its first table. Otherwise the days above it are refused.

### Tables
A blank or ruled line ends a table if the next stop is one that the table already has. If it doesn't
end the table, the first later row that names a stop from above the line is refused. So a return table
that begins at a new stop needs a heading, and a circular route can't have such a line inside its loop.
A line between a stop's arrival and departure doesn't count for this refusal.

A `Päivät` or `Vuoro` row belongs above its table. It's refused if a line's heading stands between it and
the next stop. It's also refused if a blank line or heading parts it from the next stop, and none parts it
from a table above it on its page.

### Stops
Names that differ only in case or a final dot, as `Lieto as.` and `Lieto as......` do, are one stop. It
keeps its first spelling, and any of them finds its sheet.

A row with no time or bar is a stop only if that stop has a time or a bar somewhere in the file, or the
row has a single dash under one of its table's columns. Any other, such as `Paluu ......`, is refused.
But a row that reads as a heading is one, as Limits shows for `Linja autoasema  -` and `Sunnuntaisin  -`.

### Panels
A panel repeats the journey on its left. The journey on its right *closes* it, and the repeats stop short
of that one. A panel with a last time needs no journey on its right, and a column that stands there
doesn't close it:

    Tori     6.00  joka tunti
    Satama   6.20  klo 9.00 asti

These repeats leave Tori at 7.00, 8.00 and 9.00. They go up to and including the last time, measured from
the first time in the column on the left, even if that's a continuation. A last time that's before 4.00,
and earlier than that first time, is in the night that follows, and `klo 24.30 asti` works too. A panel
is refused if it has two last times, any other time of day, or no room for a repeat.

The journey on a panel's right is that of the route's next column. A repeat gives way to it if both leave
at the same minute where the two are compared. That's their first stop if it's the same, and otherwise the
first where each calls just once. The repeat gives way on just the dates that they share, however else they
differ, and the other repeats stay.

A repeat is also left out on the dates when its line has a printed journey with the very same calls. If two
panels of a line give such a bus, the one that's listed first keeps the dates that they share. A repeat that
has no date left isn't listed.

A panel at a table's edge goes with the route's previous or next table. It's refused if the column that
would open or close it there is under a heading with other days or periods.

### Night buses
A column that begins before 4.00 is a night bus if an earlier column or last time of its route, with a date
in common, is over 12 hours later. That holds on each of a journey's pages, and moves the whole journey on
by a day, so its 0.30 becomes 24:30. A bus that closes a panel is also moved if the panel has to run past
midnight to reach it. Write any other night bus with hours from 24 on, as in `28.30`.

## The calendar
With no calendar, only weekdays are known, and each of them counts as one date. School days, seasons,
holidays and `Arkisin` are then refused. Every command takes `--calendar FILE`, with a file such as
examples/calendar.txt:

    voimassa = 1.6.1990-31.5.1991
    arkisin = ma-la
    koulupäivinä = ma-pe 15.8.1990-21.12.1990, 7.1.1991-31.5.1991
    6.12.1990 = su
    25.12.1990 = -

| Entry | Meaning |
|-|-|
| `voimassa = RANGE` | The pages are valid for this *span*, of 1,000 days at most. It comes first. Ranges include both ends |
| `DATE = weekday` | The date counts as that weekday throughout |
| `DATE = -` | No journey has the date |
| `NAME = weekdays` | The name, of one or more words in any case, stands for those weekdays |
| `NAME = weekdays DATES` | The name is a *period*. It has those of the dates and ranges that count as one of the weekdays, which may be left out |

Blank lines and lines that begin with `#` are skipped. An entry that's unreadable or given twice is
refused. So are a name that already means days, a backward range, and a date that's impossible or outside
the span.

### Periods
With a calendar, the pages can say more:
- A season such as `1.10.-30.4.` is also a period, in every year. `ei` before a period means all the
  other dates.
- Where a heading or a legend may give weekdays, it may give a period, or weekdays and then a period, as
  in `x = perjantaisin ei koulupäivinä`. A heading may have several periods, as separate phrases.
- A heading that has a period, but no line or page, has to begin at the margin. Further in, it may be
  meant for one column, so it's refused at its first character. Give that column a letter instead.
- A heading's periods hold until another heading with a period, `Ympäri vuoden`, or another line.
  **New weekdays don't end them.**
- A journey's dates are those of the span that its weekdays, its heading's periods and its letters'
  periods all allow. A printed journey that has none is refused.
- A continuation needs the same periods in its heading. Its letters may omit the journey's periods, but
  can't add one.
- A calendar's one-word name, or a season, can't be part of a route's name, just as `arkisin` can't.

In the output, a journey's days are then the weekdays on which it has a date, and `--day` goes by those.
Its periods follow, as in `Mon-Fri; 1.10.-30.4.; not koulupäivinä`. If a repeat has given way on only some
of a weekday's dates, its days end in `; with exceptions`.

## Limits
The program misreads the text below, or may read it otherwise than you meant, and gives no warning. Check
your pages and calendar for these. The first of each group matter most.

### Tables and continuations
| If the pages have | Then | Write instead |
|-|-|-|
| `Jatkuu sivulla 2` for a whole table | Only the column that the 2 touches continues. With `Vuoro` numbers, the others' second halves become journeys of their own | A 2 under each column that continues |
| Two tables with no stop in common, and only a blank line between them | They become one table, and their columns are joined | A heading such as `Linja 12` between them |
| A table that ends at `Satama tulo`, a blank line, and a return table that begins at `Satama lähtö` and goes on to a new stop | They become one table too | A heading between them |
| A `Jatkuu` row in the middle of a table | The other columns are cut in two, and their lower halves lose their letters and numbers | The row under the table's last stop |
| A blank or ruled line in a circular route, just above the first stop that comes again | The columns are cut in two there | No such line |
| A `Päivät` or `Vuoro` row under its table, with a blank line above it, or with no blank line or heading below it | It goes to the next table. A ruled line doesn't count as a blank one | The row right above its own table |
| Journey numbers such as `4.01` | The `Vuoro` row becomes a stop, with a call at 04:01 | `401` |
| A page with no table between two form feeds | It isn't counted, so the later pages' numbers are one too low | `Sivu` and its number on each page |

### Stops
| If the pages have | Then | Write instead |
|-|-|-|
| `Aura (tulo)`, `Aura, tulo`, `Aura (lähtö)`, or a ditto mark before `lähtö` | It's a stop of its own, so Aura's sheet may lack the bus | `Aura tulo` and `Aura lähtö` |
| A stop whose name begins with `Linja` or `Line` and a space, in a row with no time or bar, as in `Linja autoasema  -` | The row is a heading, and the rest of the table is a line named `autoasema` | `Linja-autoasema`, or a bar in place of the dash |
| A name that has a soft hyphen, or `–` for `-`, on only some pages | The two spellings are two stops | One spelling throughout |
| `Laituri L.` | It's a departure from `Laituri`, since `L.` means `lähtö`, just as `T.` means `tulo`. But `Laituri L....` is the stop `Laituri L` | `Laituri L`, with no dot or with several |
| `Tori 6.10`, `Koulu -` and `Tori 6.30` in one column | The bus waits at Tori, and Tori's sheet has only 6.30 | A time or a bar at a stop in between |

### Days and headings
| If the pages or the calendar have | Then | Write instead |
|-|-|-|
| The holiday `6. joulukuuta 1990 = su` | It's taken for a name, so that date keeps its usual buses | `6.12.1990 = su` |
| Two lines of days, or two of periods, over one table | Only the second counts | One line, such as `Lauantaisin ja sunnuntaisin` or `Koulupäivinä  1.10.-30.4.` |
| Days, two spaces or more, and a dash for "no buses", as in `Sunnuntaisin  -` | The row is a heading, so the next table runs on Sundays | A remark, such as `# Sunnuntaisin ei liikennettä` |
| A legend for `·`, or for another sign that can fill a blank, such as `_` | The legend and the sign are ignored, so the column has no restriction | A letter, or `•` |
| `Lauantaisin` below `Ma-pe 1.10.-30.4.` | The period still holds, so the table runs on winter Saturdays only | `Lauantaisin  Ympäri vuoden` |
| `Lauantaisin` above several lines' headings | Only the first line gets those days, and the others run daily | The days in each line's heading |
| `Lauantaisin`, a calendar's name for weekdays, or `Ympäri vuoden`, alone on a line over one column | It's a heading for the whole table | A letter over that column |
| An indented `Ma - Pe` over two columns | One is a Monday bus, and the other a Friday bus | `Ma-pe` at the margin |
| `Turku - Aura Koulupäivinä`, or `Turku - Aura*` with a legend for `*` | The restriction passes for part of a place's name, and is ignored. The first is refused if a calendar has that word as a name | The restriction in words, after two spaces |
| A legend such as `P = su` on one line's page | It also holds on other lines' pages that don't define `P` | A letter that isn't a weekday's |
| `Linja 12 K`, or `Linja 12 A Turku - Raisio` | Both are line 12, and the first runs on Wednesdays | `Linja 12K` and `Linja 12A` |
| `Linja 12: Turku - Aura`, or `Linja Turku - Aura` | The line is the one word after `Linja`, so it's `12:` or `Turku` | `Linja 12  Turku - Aura` |

### Night buses and panels
| If the pages have | Then | Write instead |
|-|-|-|
| A 4.30 after 23.30, 0.30 and 3.30 | It's that morning's bus, and not the night's last | `28.30` |
| A 0.40 `L` after a 23.00 `M-P` | They have no day in common, so it stays on Saturday morning | `24.40`, under the days of its evening |
| An early 3.45 in a `Ma-pe` table, below a daily table that runs to 16.00 | It becomes a night bus, at 27:45 | The table with the early bus first |
| A 3.50 whose evening is only on a later page, which it reaches at 4.00 or later | It isn't moved into the night | `27.50` |
| A 3.00 that continues at 3.30 in a table of the same route | Every column of its earlier table counts as being before it, so an 18.00 there makes it a night bus, even from its right | The whole journey in one table |
| A page that adds a stop, such as a depot, at either end of its route | It's another route. Its 0.30 isn't moved by the 23.00 on the page before, and a panel at that page's edge repeats right through its hours | The same first and last stop on each page, with dashes where no bus comes |
| A repeat that differs at all from a printed bus beyond the route's next column, or from another panel's repeat | Both are listed, even if they differ only in a departure from the last stop, which the output doesn't show | A last time that ends the panel before that bus |
| A daily `0.00` with `joka 6. tunti klo 24 asti` | Both 00:00 and 24:00 are listed, since buses of different service days are never taken for one | `klo 18 asti` |
| A panel at a table's left edge, whose own columns have other letters than the column before it | It repeats that earlier column, on that column's days. Only the headings are compared | The panel right after the column that it repeats |
| A panel's word one space from a stop's name, as in `Kansakoulu 20` | It joins the name, so `joka` and `min` above and below it repeat the bus every minute | Two spaces or more before the word |

## What's proved, and what's only tested
`stet prove --thorough` checks the proofs, and `stet test --thorough --scripts` runs the tests.

### Proved
The proofs begin once the text has been read into columns, and end at the lists of journeys and
departures. Between those two points, the following hold for every input.

**Dates**
- A column's dates are just those of the span that count as one of its weekdays, by the calendar's
  holidays, and are in all of its periods. Whatever its letters say, it has none outside its heading's
  weekdays and periods, and none that the calendar takes from every journey.
- Every printed journey has a date. With no calendar, the dates here and below are those of one week.

**Times and calls**
- Times never run backward within a journey, printed or repeated.
- A journey keeps the weekdays, periods and dates of its first column, whether or not it crosses midnight.
- Its calls are the column's stops that have times, in order. Consecutive rows of one stop make one
  call, and a bar gives neither a call nor a departure.
- Every printed departure is a departure, unless the bus ends there. Where consecutive rows of one stop
  have several, the bus departs at the last. There are no other departures.
- Each time is the printed one, moved on by the fewest whole days that keep it from running backward.
  The first is moved only for a night bus, and then by one day.
- A column's times are refused just if they run backward, make fewer than two calls, or have the bus both
  pass a stop and depart from it.

**Night buses**
- A journey is made a night bus just when the rules above and in NOTES.md say so, on any of its pages.
  Unless it closes a panel, it's never moved if it begins at 4.00 or later, or is the first of its route on
  each of its pages.
- No continuation is left before 4.00 behind another journey's column or last time, on its route and with
  a date in common, that's over 12 hours later.
- A continuation is compared with the columns beside it by the time that its journey has reached, so a
  0.10 below a 23.55 counts as 24:10.

**Continuations**
- A column continues just if it has a page's number in a `Jatkuu` row. It then goes on further down in the
  text, on that page, under the same line, heading's days and periods, and journey number. Columns that
  can't be told apart keep their order, no two go on in the same one, and none that could be meant is left
  over.
- Such a page number isn't refused if all the columns that it could mean are on a later page, and there
  are as many of them as are sent there.
- Every column is part of exactly one printed journey, however many pages that takes.

**Panels**
- The final list has each printed journey once, unchanged and in order.
- Every other journey in it is a panel's repeat, which is the journey on the left, moved by whole intervals.
- A panel's repeats fill the time up to the journey on its right, even if one of the two covers only part
  of the route. With a last time, they fill the time up to and including that.
- No repeat is later than a last time allows, on whichever of its journey's pages that's printed. The
  last time is measured, and placed in the night, as described above.
- On no date does a repeat leave at the same minute as the journey on the right of any of its journey's
  panels, where the two are compared. Nor does it have exactly the same stops and times as another journey
  of its line, printed or repeated.
- A repeat is left out on a date only if such a journey on the right, a printed journey or an earlier
  repeat stands for it.
- Once it has been read, a panel is refused just if:
  - it has no last time, and its two journeys have no date in common, or no stop at which to compare
    them, or the right one isn't later;
  - its last time leaves no room for a repeat, or the column on its left has no time; or
  - another panel repeats the same journey differently.

**Output**
- A sheet's list has each departure that the journeys make from the stop on any of the chosen dates,
  once and in order, and nothing else. No bus departs from its last call.
- Apart from the help, nothing goes to standard output unless all of the pages were accepted.

### Only tested
- Reading the text is only tested. That covers headings, stops, columns, times, days, periods, `Jatkuu`
  rows, panels and last times, as well as refusing what can't be understood and saying where it is.
- So are reading the calendar, which dates a name or a season stands for, and turning `--day` or `--date`
  into dates.
- So are which names are one stop, which table a `Päivät` or `Vuoro` row belongs to, and which route a
  table belongs to.
- So are which journeys a panel stands beside, and refusing it if one that it needs is under a heading for
  other days.
- That a continuation's letters and their periods get checked is only tested. So is getting the same
  journeys whether it's printed with 0.10 or 24.10.
- The program goes over the columns again until it finds no more night buses. That this ends, and that no
  two buses are moved only for each other's sake, is only tested.
- The few lines of `timetable.list_journeys` that pass each proved step's answer to the next are only
  tested, apart from the number of printed journeys.
- Writing the CSV and the sheet, with each journey's days, is only tested, and so are the exit codes.

The program isn't proved never to crash. Indexes and arithmetic that aren't proved safe are checked as it
runs.

The tests use examples, damaged pages, and made-up headings, rows, leaders, legends and panels. They also
print made-up services as pages and read them back, and compare made-up night buses and calendars with
simple models. The times of circular routes, those that a panel gives for a whole evening, and continuations
with periods are tested only by examples.

The built program is also run on 2,000 pages, with last times, night buses and a calendar of 1,000 days.
Each night bus that's only found through another one's continuation takes one more pass over the pages, so
a made-up chain of 3,000 of them takes seconds.

## Finding your way in the code
`timetable.read` takes the text through these steps. The tests of x.stet are in x.tests, and
main_*.tests run the whole command.

| Step | Where it is in src/ |
|-|-|
| Divide the text into tables, under their headings | pages.stet, with cutter.stet, in_force.stet and late_checks.stet |
| Read each table's columns, which the code calls *legs*, and its panels | columns.stet, with grid.stet and leg.stet |
| Link each leg to its continuation, which makes *chains* | continuation.stet and chains.stet |
| Decide on night buses, and join each chain into a journey | night.stet, with joining.stet, column_times.stet and journey.stet |
| Add the panels' repeats | panel.stet, with repeat.stet |

main.stet is the command line, and report.stet writes the output.
