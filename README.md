# Printed bus timetable reader

Turns timetable pages, with stops down the side and a journey in each column, into explicit journeys
and departure sheets. It expands repeat panels, and follows columns past skipped stops, past midnight
and onto later pages.

    stet build -o tmp/timetable
    tmp/timetable journeys examples/linja12.txt
    tmp/timetable departures examples/linja12.txt Aura
    tmp/timetable departures examples/linja12.txt Lieto --day fri

`journeys` writes CSV, with a row for each call. `source` is `printed` or `repeat`, and `departure`
is empty where nobody can board. The last command prints:

    Departures from Lieto on Fri

    Time   Days     Line  Trip  To      Arrives
    05:45  Mon-Fri  12    1     Säkylä  07:10
    07:15  Mon-Fri  12    5     Oripää  07:55
    24:55  Fri      12    9     Aura    25:05

    Times from 24:00 on are in the night that follows the days shown.

The file may be `-`, for standard input. A page or a calendar that can't be understood is refused with
its line and column, and nothing is written. The exit code is then 1. It's 2 for a wrong argument or a
file that can't be read, and 3 if output was lost.

## The pages
Pages are UTF-8 text, laid out for a fixed-width font. This is from examples/linja12.txt:

    Linja 12  Turku - Oripää - Säkylä                        Sivu 1

    Vuoro                1     3               5      7      9
    Päivät             M-P   M-P             M-P      x      P
    Turku ........... 5.30  6.00  ja sitten 7.00  23.30   0.40
    Lieto ........... 5.45    |   20 min    7.15    |     0.55
    Aura        tulo  5.55  6.20  välein    7.25  23.50   1.05
                lähtö 6.00  6.20            7.25  23.55     -
    Oripää .......... 6.30  6.50            7.55   0.25     -
    Jatkuu sivulla       2                            2

    x = perjantaisin ja lauantaisin

Only the stops' rows are required. What belongs to a column has to overlap its times by a character.

| To say | Write |
|-|-|
| A time | `5.30` or `5:30`. After midnight, `0.25` or `24.25` |
| Passes without stopping | `\|` |
| Doesn't come this way | A blank, a dash or dots. A row with no time or bar needs a dash or dots |
| Arrival and departure | `tulo`, `t.` or `arr`, and `lähtö`, `l.` or `dep`, after the stop's name |
| The line and the page | `Linja 12` or `Line 12`, and `Sivu 1`, `Page 1` or a form feed, above the table |
| A route | A phrase with a dash, such as `Turku - Oripää`, in a heading that begins with the line, the page or days |
| A table's days | A heading such as `Maanantaista perjantaihin`, `Saturdays`, or `M-P` at the margin. Letters are refused there if a legend gives them other days |
| A journey's days | `M Ti K To P L S`, `ma` to `su` or `Mon` to `Sun`, or a range or list such as `M-P` or `L+S`. Put them in a `Päivät` or `Days` row, above the first time, or touching it, as in `6.00L` |
| Letters of your own | A line for each, such as `x = ti ja to` |
| A journey's number | A `Vuoro` or `Trip` row |
| A continuation | The page's number in a `Jatkuu` or `Continues` row under the column. It goes on in that page's column with the same number, or in order if there are no numbers |
| A repeat panel | Words between two columns, over any number of rows: `joka 20. minuutti`, `puolen tunnin välein`, `then every 15 minutes until`, `hourly`. The journey on the left repeats, up to the one on the right |
| A panel's last time | `klo 9 asti` or `klo 9.30 asti` among its words, on one row, with single spaces |
| A remark | A line that begins with `#`, indented or not. So `#` can't be a day letter, and `# =` before a word is refused |

A panel with a last time needs no journey on its right, and a column that stands there doesn't close it:

    Tori     6.00  joka tunti
    Satama   6.20  klo 9.00 asti

The repeats leave Tori at 7.00, 8.00 and 9.00. They go up to and including the last time, measured from
the first time in the column on the left, even if that's a continuation. A last time that's before 4.00,
and earlier than that first time, is in the night that follows, and `klo 24.30 asti` works too. A panel
is refused if it has two last times, any other time of day, or no room for a repeat.

A repeat gives way to the journey on its panel's right, which is the route's next column, if both leave
at the same minute where the two are compared. That's their first stop if it's the same, and otherwise the
first where each calls just once. It gives way on just the dates that they share, however else they differ,
and the other repeats stay. If two panels of a line give a bus with the very same calls, the one that's
listed first keeps the dates that they share.

A panel at a table's edge goes with the route's previous or next table. It's refused if the column that
would open or close it there is under a heading with other days or periods.

A column that begins before 4.00 is a night bus if an earlier column or last time of its route, with a date
in common, is over 12 hours later. That holds on each of a journey's pages, and moves the whole journey.

Names that differ only in case or a final dot, as `Lieto as.` and `Lieto as......` do, are one stop. It
keeps its first spelling, and any of them finds its sheet.

A `Päivät` or `Vuoro` row belongs above its table. It's refused if a line's heading stands between it and
the next stop. It's also refused if a blank line or heading parts it from the next stop, and none parts it
from a table above it on its page.

A row with no time or bar is a stop only if that stop has a time or a bar somewhere in the file, or the
row has a single dash under one of its table's columns. Any other, such as `Paluu ......`, is refused.
But a row that reads as a heading is one, as Limits shows for `Linja autoasema  -` and `Sunnuntaisin  -`.

A blank or ruled line ends a table if the next stop is one that the table already has. If it doesn't
end the table, the first later row that names a stop from above the line is refused. So a return table
that begins at a new stop needs a heading, and a circular route can't have such a line inside its loop.
A line between a stop's arrival and departure doesn't count for this refusal.

Days that stand above a line's heading, with no table or other line in between, are that line's. But if
a remark or a form feed stands between them, as with `Sunnuntaisin` and `# ei liikennettä`, the line has
to give days of its own before its first table. Otherwise the days above it are refused.

Two spaces or more divide a heading into phrases. A phrase that isn't the line, the page or days is
passed over as a route only if it has a dash, and each of its words is either:
- a word of some stop's name anywhere in the file, ignoring case; or
- one capital letter followed only by small letters, and not a day's name or letters, `Arkisin`, or a
  word that any page's legend defines.

A word here is a run of letters and digits. Days or `arkisin` that stand between spaces are never part
of a route, even if a stop has that name. Any other phrase, such as `Sunnuntai- ja pyhäpäivinä` or
`Turku - Aura (M-P)`, is refused at its first character.

## The calendar
School days, seasons, holidays and `Arkisin` need a calendar. Every command takes `--calendar FILE`:

    voimassa = 1.6.1990-31.5.1991
    arkisin = ma-la
    koulupäivinä = ma-pe 15.8.1990-21.12.1990, 7.1.1991-31.5.1991
    6.12.1990 = su
    25.12.1990 = -

| Entry | Meaning |
|-|-|
| `voimassa = RANGE` | The book's span, of 1,000 days at most. It comes first. Ranges include both ends |
| `DATE = weekday` | The date counts as that weekday throughout |
| `DATE = -` | No journey has the date |
| `NAME = weekdays` | The name, of one or more words in any case, stands for those weekdays |
| `NAME = weekdays DATES` | The name is a *period*: those of the dates and ranges that count as one of the weekdays, which may be left out |

Blank lines and lines that begin with `#` are skipped. An entry that's unreadable or given twice is
refused. So are a name that already means days, a backward range, and a date that's impossible or outside
the span.

With a calendar, the pages can say more:
- A season such as `1.10.-30.4.` is also a period, in every year. `ei` before a period means all the
  other dates.
- Where a heading or a legend may give weekdays, it may give a period, or weekdays and then a period, as
  in `x = perjantaisin ei koulupäivinä`. A heading may have several periods, as separate phrases.
- A heading that has a period, but no line or page, has to begin at the margin. Further in, it may be
  meant for one column, so it's refused. Give that column a letter instead.
- A heading's periods hold until another heading with a period, `Ympäri vuoden`, or another line.
- A journey's dates are those of the span that its weekdays, its heading's periods and its letters'
  periods all allow. A printed journey that has none is refused.
- A continuation needs the same periods in its heading. Its letters may omit the journey's periods, but
  can't add one.
- A repeat has the dates of the journey on its left, less those on which it gives way to the journey on
  its right, or its line has a printed journey or an earlier repeat with the same calls. With none left,
  it goes.
- A one-word name rules out a route as `arkisin` does, and so does a season.

**Warning: new weekdays don't end a heading's periods.** Below `Ma-pe 1.10.-30.4.`, a table that's headed
`Lauantaisin` runs on winter Saturdays only. Head it `Lauantaisin  Ympäri vuoden` if it runs all year.

A journey's days are then the weekdays on which it has a date, and `--day` goes by those. Its periods
follow, as in `Mon-Fri; 1.10.-30.4.; not koulupäivinä`. A repeat that has lost only some of a weekday's
dates ends in `; with exceptions`.

    tmp/timetable dates pages.txt --calendar calendar.txt
    tmp/timetable departures pages.txt Turku --date 6.12.1990 --calendar calendar.txt

`dates` writes CSV with a row for each date of each journey, such as `3,1990-12-06`, numbered as in
`journeys`. `--date` gives one date's sheet, here `on Thu 6.12.1990 (Sun service)`. Both go by service
dates, so a bus after midnight has the date before. Both need a calendar, and `--date` has to be in its
span and can't be given with `--day`.

NOTES.md has the finer rules for pages and calendars.

## Limits
The program misreads the text below, or may read it otherwise than you meant, and gives no warning. Check
your pages and calendar for these. The first of each group matter most.

### Tables and continuations
| If the pages have | Then | Write instead |
|-|-|-|
| `Jatkuu sivulla 2` for a whole table | Only the column that the 2 touches continues. With `Vuoro` numbers, the others' second halves become journeys of their own | A 2 under each column that continues |
| Two tables with no stop in common, and only a blank line between them | They become one table, and their columns are joined | A heading such as `Linja 12` between them |
| A table that ends at `Satama tulo`, a blank line, and a return table that begins at `Satama lähtö` and goes on to a new stop | They become one table too | A heading between them |
| A `Jatkuu` row in the middle of a table | The other columns are cut in two, and their lower halves lose their letters and numbers | The row under the table's last stop |
| A blank or ruled line in a circular route, just above the first stop that comes again | The columns are cut in two there | No such line |
| A `Päivät` or `Vuoro` row under its table, with a blank line above it, or with no blank line or heading below it | It goes to the next table. A ruled line doesn't count as a blank one | The row right above its own table |
| Journey numbers such as `4.01` | The `Vuoro` row becomes a stop, with a call at 04:01 | `401` |
| A page with no table between two form feeds | It isn't counted, so the later pages' numbers are one too low | `Sivu` and its number on each page |

### Stops
| If the pages have | Then | Write instead |
|-|-|-|
| `Aura (tulo)`, `Aura, tulo`, `Aura (lähtö)`, or a ditto mark before `lähtö` | It's a stop of its own, so Aura's sheet may lack the bus | `Aura tulo` and `Aura lähtö` |
| A stop whose name begins with `Linja` or `Line` and a space, in a row with no time or bar, as in `Linja autoasema  -` | The row is a heading, and the rest of the table is a line named `autoasema` | `Linja-autoasema`, or a bar in place of the dash |
| A name that has a soft hyphen, or `–` for `-`, on only some pages | The two spellings are two stops | One spelling throughout |
| `Laituri L.` | It's a departure from `Laituri`, since `L.` means `lähtö`, just as `T.` means `tulo`. But `Laituri L....` is the stop `Laituri L` | `Laituri L`, with no dot or with several |
| `Tori 6.10`, `Koulu -` and `Tori 6.30` in one column | The bus waits at Tori, and Tori's sheet has only 6.30 | A time or a bar at a stop in between |

### Days and headings
| If the pages or the calendar have | Then | Write instead |
|-|-|-|
| The holiday `6. joulukuuta 1990 = su` | It's taken for a name, so that date keeps its usual buses | `6.12.1990 = su` |
| Two lines of days, or two of periods, over one table | Only the second counts | One line, such as `Lauantaisin ja sunnuntaisin` or `Koulupäivinä  1.10.-30.4.` |
| Days, two spaces or more, and a dash for "no buses", as in `Sunnuntaisin  -` | The row is a heading, so the next table runs on Sundays | A remark, such as `# Sunnuntaisin ei liikennettä` |
| A legend for `·`, or for another sign that can fill a blank, such as `_` | The legend and the sign are ignored, so the column has no restriction | A letter, or `•` |
| `Lauantaisin` below `Ma-pe 1.10.-30.4.` | The period still holds, so the table runs on winter Saturdays only | `Lauantaisin  Ympäri vuoden` |
| `Lauantaisin` above several lines' headings | Only the first line gets those days, and the others run daily | The days in each line's heading |
| `Lauantaisin`, a calendar's name for weekdays, or `Ympäri vuoden`, alone on a line over one column | It's a heading for the whole table | A letter over that column |
| An indented `Ma - Pe` over two columns | One is a Monday bus, and the other a Friday bus | `Ma-pe` at the margin |
| `Turku - Aura Koulupäivinä`, or `Turku - Aura*` with a legend for `*` | The restriction passes for part of a place's name, and is ignored. The first is refused if a calendar has that word as a name | The restriction in words, after two spaces |
| A legend such as `P = su` on one line's page | It also holds on other lines' pages that don't define `P` | A letter that isn't a weekday's |
| `Linja 12 K`, or `Linja 12 A Turku - Raisio` | Both are line 12, and the first runs on Wednesdays | `Linja 12K` and `Linja 12A` |
| `Linja 12: Turku - Aura`, or `Linja Turku - Aura` | The line is the one word after `Linja`, so it's `12:` or `Turku` | `Linja 12  Turku - Aura` |

### Night buses and panels
| If the pages have | Then | Write instead |
|-|-|-|
| A 4.30 after 23.30, 0.30 and 3.30 | It's that morning's bus, and not the night's last | `28.30` |
| A 0.40 `L` after a 23.00 `M-P` | They have no day in common, so it stays on Saturday morning | `24.40`, under the days of its evening |
| An early 3.45 in a `Ma-pe` table, below a daily table that runs to 16.00 | It becomes a night bus, at 27:45 | The table with the early bus first |
| A 3.50 whose evening is only on a later page, which it reaches at 4.00 or later | It isn't moved into the night | `27.50` |
| A 3.00 that continues at 3.30 in a table of the same route | Every column of its earlier table counts as being before it, so an 18.00 there makes it a night bus, even from its right | The whole journey in one table |
| A page that adds a stop, such as a depot, at either end of its route | It's another route. Its 0.30 isn't moved by the 23.00 on the page before, and a panel at that page's edge repeats right through its hours | The same first and last stop on each page, with dashes where no bus comes |
| A repeat that differs at all from a printed bus beyond the route's next column, or from another panel's repeat | Both are listed, even if they differ only in a departure from the last stop, which the output doesn't show | A last time that ends the panel before that bus |
| A daily `0.00` with `joka 6. tunti klo 24 asti` | Both 00:00 and 24:00 are listed, since buses of different service days are never taken for one | `klo 18 asti` |
| A panel at a table's left edge, whose own columns have other letters than the column before it | It repeats that earlier column, on that column's days. Only the headings are compared | The panel right after the column that it repeats |
| A panel's word one space from a stop's name, as in `Kansakoulu 20` | It joins the name, so `joka` and `min` above and below it repeat the bus every minute | Two spaces or more before the word |

## What's proved, and what's only tested
The proofs begin once the text has been read into columns, and end at the lists of journeys and
departures. These hold for every input:

Dates
- A column's dates are just those of the span that count as one of its weekdays, by the calendar's
  holidays, and are in all of its periods. Whatever its letters say, it has none outside its heading's
  weekdays and periods, and none that the calendar takes from every journey. Reading the calendar, and
  which dates a name or a season stands for, are only tested.
- Every printed journey has a date. With no calendar, the dates here and below are those of one week.

Following a column
- Times never run backward within a journey, printed or repeated.
- A journey keeps the weekdays, periods and dates of its first column, across midnight or not.
- Its calls are the column's stops that have times, in order. Consecutive rows of one stop make one
  call, and a bar gives neither a call nor a departure.
- A printed departure departs, unless the bus ends there. Where consecutive rows of one stop have
  several, it departs at the last. Nothing else departs.
- Each time is the printed one, moved on by the fewest whole days that keep it from running backward.
  The first is moved only if the column begins after midnight, and then by one day.
- Its times are refused just if they run backward, make fewer than two calls, or have the bus both
  pass a stop and depart from it.

Midnight
- A journey is moved past midnight just when NOTES.md's rules say so, on any of its pages, counting the
  last times before it. One that closes no panel is never moved if it begins at 4.00 or later, or is the
  first of its route on each of its pages.
- No continuation is left before 4.00 behind another journey's column or last time, on its route and with
  a date in common, that's over 12 hours later.
- The columns are followed again until no more buses move. That this ends, and that no two buses are moved
  only for each other's sake, is only tested.
- For the columns beside it, a continuation counts by the time that its journey has reached at its first
  time. That printing 0.10 or 24.10 there gives the same journeys in the end is only tested.

Continuations
- A column goes on just if it has a foot, and then further on in the text, on the page that the foot
  names, under the same line, heading's days and periods, and number. Columns that can't be told apart
  keep their order, no two go on in the same one, and none that a foot could mean is left over.
- A foot isn't refused if all the columns that it could mean are on a later page, and as many as are
  sent there. That the later columns' letters and their periods get checked is only tested.
- Every column is part of exactly one printed journey, however many pages that takes.

Panels
- The final list has each printed journey once, unchanged and in order.
- Every other journey in it is a panel's repeat: the journey on the left, moved by whole intervals.
- A panel's repeats fill the time up to the journey on its right, even if one of the two is a short
  working. With a last time, they fill the time up to and including that.
- No repeat is later than a last time allows, on whichever of its journey's pages that's printed. The
  last time is measured, and placed in the night, as "The pages" says.
- On no date does a repeat leave at the same minute as the journey on the right of any of its journey's
  panels, where the two are compared. Nor does it have exactly the same stops and times as another journey
  of its line, printed or repeated.
- A repeat is left out on a date only if such a journey on the right, a printed journey or an earlier
  repeat stands for it.
- Once it has been read, a panel is refused just if:
  - it has no last time, and its two journeys have no date in common, or no stop at which to compare
    them, or the right one isn't later;
  - its last time leaves no room for a repeat, or the column on its left has no time; or
  - another panel repeats the same journey differently.

Output
- A sheet's list has each departure that the journeys make from the stop on any of the chosen dates,
  once and in order, and nothing else. No bus departs from its last call.
- Apart from the help, nothing goes to standard output unless all of the pages were accepted.

Only tested:
- Reading the text into headings, routes, stops, columns, times, days, periods, feet, panels and last
  times. That includes refusing what can't be understood, and saying where it is.
- Which names are one stop, and which table a `Päivät` or `Vuoro` row belongs to.
- Which route a table belongs to, which journeys a panel stands beside, and that it's refused if one that
  it needs is under a heading for other days.
- The few lines of `timetable.list_journeys` that pass each proved step's answer to the next. Of them,
  only the number of printed journeys is proved.
- Turning `--day` or `--date` into dates.
- Writing the CSV of journeys or of dates and the sheet, with each journey's days, and the exit codes.

Checked at run time: indexes and arithmetic that aren't proved safe. The program isn't proved never to
crash.

The tests use examples, damaged pages, rows out of place or with no times, blank and ruled lines among
stops, made-up headings, leaders, legends, lists of days and panels, evenings that are printed with 0.10
and with 24.10, a book of 2,000 pages, and made-up services that are printed as pages and read back. Those
have two lines in both directions, day headings, short workings, arrival rows, night buses, last times, and
columns that are spread over up to four pages. Buses that stand in any order on up to three pages are
compared with a model of the night. The times of circular routes, and those that a panel gives for a whole
evening, are only in examples.

Made-up calendars, with holidays, periods, seasons and panels around midnight, are compared with a model
that goes a date at a time. Continuations with periods are only in examples. The book of 2,000 pages is
also read with last times, with night buses that only its later pages show, and with a calendar of 1,000
days. Each night bus that's only found through another one's continuation takes one more pass over the
book, so a made-up chain of 3,000 of them takes seconds.
