# Printed bus timetable reader

Turns timetable pages, with stops down the side and a journey in each column, into explicit journeys
and departure sheets. It expands repeat panels, and follows columns past skipped stops, past midnight
and onto later pages.

    stet build -o tmp/timetable
    tmp/timetable journeys examples/linja12.txt
    tmp/timetable departures examples/linja12.txt Aura
    tmp/timetable departures examples/linja12.txt Lieto --day fri

`journeys` writes CSV, with a row for each call. `source` is `printed` or `repeat`, and `departure`
is empty where nobody can board. The last command prints:

    Departures from Lieto on Fri

    Time   Days     Line  Trip  To      Arrives
    05:45  Mon-Fri  12    1     Säkylä  07:10
    07:15  Mon-Fri  12    5     Oripää  07:55
    24:55  Fri      12    9     Aura    25:05

    Times from 24:00 on are in the night that follows the days shown.

The file may be `-`, for standard input. A page that can't be understood is refused with its line and
column, and nothing is written. The exit code is then 1. It's 2 for a wrong argument or a file that
can't be read, and 3 if output was lost.

## The pages
Pages are UTF-8 text, laid out for a fixed-width font. This is from examples/linja12.txt:

    Linja 12  Turku - Oripää - Säkylä                        Sivu 1

    Vuoro                1     3               5      7      9
    Päivät             M-P   M-P             M-P      x      P
    Turku ........... 5.30  6.00  ja sitten 7.00  23.30   0.40
    Lieto ........... 5.45    |   20 min    7.15    |     0.55
    Aura        tulo  5.55  6.20  välein    7.25  23.50   1.05
                lähtö 6.00  6.20            7.25  23.55     -
    Oripää .......... 6.30  6.50            7.55   0.25     -
    Jatkuu sivulla       2                            2

    x = perjantaisin ja lauantaisin

Only the stops' rows are required. What belongs to a column has to overlap its times by a character.

| To say | Write |
|-|-|
| A time | `5.30` or `5:30`. After midnight, `0.25` or `24.25` |
| Passes without stopping | `\|` |
| Doesn't come this way | A blank, a dash or dots. A stop with no times at all needs a dash or dots |
| Arrival and departure | `tulo`, `t.` or `arr`, and `lähtö`, `l.` or `dep`, after the stop's name |
| The line and the page | `Linja 12` or `Line 12`, and `Sivu 1`, `Page 1` or a form feed, above the table |
| A route | A phrase with a dash, such as `Turku - Oripää`, in a heading that begins with the line, the page or days |
| A table's days | A heading such as `Maanantaista perjantaihin`, `Saturdays`, or `M-P` at the margin |
| A journey's days | `M Ti K To P L S`, `ma` to `su` or `Mon` to `Sun`, or a range or list such as `M-P` or `L+S`. Put them in a `Päivät` or `Days` row, above the first time, or touching it, as in `6.00L` |
| Letters of your own | A line such as `x = ti ja to` |
| A journey's number | A `Vuoro` or `Trip` row |
| A continuation | The page's number in a `Jatkuu` or `Continues` row under the column. It goes on in that page's column with the same number, or in order if there are no numbers |
| A repeat panel | Words between two columns, over any number of rows: `joka 20. minuutti`, `puolen tunnin välein`, `then every 15 minutes until`, `hourly`. The journey on the left repeats, up to the one on the right |
| A remark | A line that begins with `#` |

Two spaces or more divide a heading into phrases. A phrase that isn't the line, the page or days is
passed over as a route only if it has a dash, and each of its words is either:
- a word of some stop's name anywhere in the file, ignoring case; or
- one capital letter followed only by small letters, and not a day's name or letters.

A word here is a run of letters and digits. Days or `arkisin` that stand between spaces are never part
of a route, even if a stop has that name. Any other phrase, such as `Sunnuntai- ja pyhäpäivinä` or
`Turku - Aura (M-P)`, is refused at its first character.

Text alone can't always tell a place from a restriction. One that's spelled like a place name, as in
`Turku - Aura Koulupäivinä`, still passes for one, and is ignored.

NOTES.md has the finer rules, and the questions that are still open.

## What's proved, and what's only tested
Proved for every input:
- Times never run backward within a journey, printed or repeated.
- Following a column, across midnight or not, keeps the days at its head, and doesn't move its start
  to another day. Deciding whether it begins after midnight is only tested, and so is that a sound
  column isn't refused.
- Each call and each departure of a followed column is a time that the column has at that stop, so a
  bar gives neither. No stop that has a time is left out.
- A panel's repeats are the journey on its left, moved by whole intervals, and none has the same calls
  as the printed journey on either side. Where those two begin at one stop, the repeats fill the time
  between them exactly. Where they don't, that's only tested, as is leaving out a repeat that's
  printed elsewhere.
- A sheet's list has each departure that the journeys make from the stop on the chosen day, once and
  in order, and nothing else. No bus departs from its last call.

Only tested: reading the text into headings, routes, columns, days, continuations and panels, and
writing the CSV and the sheet. The tests use examples, damaged pages, made-up headings, a book of
2,000 pages, and made-up services that are printed as pages and read back.
