# Reviews

## 2027-01-07, at c9554d2
I read all of the code, and tried last times at their limits, at a page's edge, beside continuations and
around midnight. I also tried indented periods, calendars at their limits, odd text, and the gaps that
README.md and NOTES.md name. 5,000 made-up one-page services with last times agreed with a model of my
own. 26,000 damaged pages, most of them refused, gave no crash and no output with a refusal. A 12 MB book
of 3,000 pages took under 2 seconds for each command.

### Bugs, worst first
Each exits with 0, and gives no warning.

**1. A panel at a table's edge goes with a table for other days.** `departures p.txt Tori`:

    Linja 4  Ma-pe  Sivu 1
    Tori     6.00
    Satama   6.20

    Lauantaisin
    Tori     8.00
    Satama   8.20

    Linja 4  Ma-pe  Sivu 2
    Tori     joka tunti   12.00
    Satama   klo 10 asti  12.20

- Right: Mon-Fri repeats at 7.00, 8.00, 9.00 and 10.00, as there are without the Saturday table, or else
  a refusal, as there is without the last time. The panel is printed under `Ma-pe`, so it can't add buses
  to a table that runs only on Saturdays.
- Got: Saturday buses at 09:00 and 10:00 that never ran, and no weekday repeats.

At the right edge, the next table's first bus is moved by a day. `journeys p.txt`:

    Linja 4  Ma-pe
    Tori     20.00  joka tunti
    Satama   20.20

    Päivittäin
    Tori     6.00
    Satama   6.20

- Right: a refusal, as there is without the second table, or with `Lauantaisin` over it. The panel has no
  last time, nothing on its right, and no next page.
- Got: Mon-Fri repeats all night, up to 29:00, and the daily 6.00 at 30:00.

**2. A night bus that continues past a last time comes out a day early.**
`departures p.txt Tori --day fri`:

    Linja 4  Perjantaisin  Sivu 1
    Tori     6.00  0.30
    Koulu    6.30  1.00
    Jatkuu      2     2

    Linja 4  Perjantaisin  Sivu 2
    Koulu    6.35  joka 6. tunti   1.05
    Satama   7.00  klo 18.35 asti  1.30

- Right: 06:00, 12:00, 18:00 and 24:30. By NOTES.md, a last time counts as a column, and a column that
  begins before 4.00 is in the night if an earlier one begins over 12 hours later. The program gives
  24:30 if the same buses are printed on one page, or if `klo 18.35 asti` is blanked out.
- Got: 00:30, 06:00, 12:00 and 18:00, so Friday night's last bus is Friday morning's first. The same
  happens with a printed 23.35 column on page 2 in place of the panel.

**3. A panel's last repeat doubles the printed bus on its right.** `departures p.txt Tori`:

    Tori           6.00  joka tunti  8.00
    Satama  tulo   6.20  klo 8 asti  8.20
            lähtö  6.25                 -

- Right: one 08:00. SPEC.md says that a panel never duplicates the journeys on either side of it.
- Got: `08:00  Mon-Sun  Satama  08:20` twice. In `journeys`, the repeat and the printed bus have the same
  stops, arrivals and departures.

**4. A stop with no times can pass for a line's heading.** This needs a rare name. `journeys p.txt`:

    Linja 12  Ma-pe
    Tori             6.00
    Koulu            6.10
    Linja autoasema     -
    Aura             6.15
    Satama           6.20

- Right: one Mon-Fri journey from Tori to Satama. README.md makes a row with a single dash under a
  column a stop.
- Got: line 12 ends at Koulu, and a daily bus of a line named `autoasema` runs from Aura to Satama.

### For the owner to decide
I saw each of these. They follow README.md or NOTES.md, but could hurt a user. All but the last are silent.
- If a last time reaches the column on its right, and that bus differs at all, both are listed. With
  `6.00`, `joka tunti klo 8 asti` and `8.00`, Tori has two buses at 08:00 if the printed one takes five
  minutes longer, continues on another page, or lacks the left one's arrival at Tori. Should a repeat
  give way to a neighbor that leaves at the same minute?
- `6.00`, `joka tunti klo 9 asti`, `7.30`, `joka 30 min klo 9 asti` lists 08:00 and 09:00 twice.
- After a daily table that runs to `klo 16 asti`, a `Ma-pe` table's early 3.45 becomes 27:45. But a
  0.40 `L` after a 23.00 `M-P` stays on Saturday morning.
- `Lauantaisin` above `Linja 4` doesn't reach the `Linja 5` below it, whose buses then run daily.
- `Lauantaisin` below `Ma-pe 1.10.-30.4.` runs only in winter.
- An indented `Lauantaisin`, `arkisin` or `Ympäri vuoden` over one column heads the whole table.
- `Turku - Aura Koulupäivinä`, and `Turku - Aura*` with `* = la`, give daily buses.
- `Linja 12 K`, with one space, is line 12 on Wednesdays, and not line 12 K.
- Two tables with no stop in common, and only a blank line between them, become one journey.
- In a column with `Aura 6.10`, `Koulu -` and `Aura 6.30`, Aura's sheet lacks the 6.10.
- A page after a blank one is numbered one too low, unless it says `Sivu`.
- Beside a night bus's or a continuation's 0.10, `klo 4.10 asti` is refused as leaving "no room for a
  repeat". The message doesn't say to write `klo 28.10 asti`.

## 2027-01-07, second review, at 48f0c81
The code is as it was above, so those bugs still stand. I looked elsewhere: at stop names and their leaders,
rows in unusual places, legends' signs, the spelling of headings and holidays, encodings and line endings,
a file cut short or given twice, a link and a full disk. 2,381 made-up services on up to six pages, with
continuations, periods, holidays, circular routes, night buses and panels at a page's edge, agreed date by
date with a model of my own. 12,000 pages with lines moved, dropped or added, 38% of them accepted, gave no
crash and no output with a refusal. Books of 3,000 pages with 1,000 periods or 1,500 legends, and
journeys that run over 3,000 pages, took about a second or less.

### Bugs, worst first
Each exits with 0, and gives no warning. The numbers go on from those above.

**5. A dot of the leader makes two stops of one, and its sheet loses buses.**
`departures p.txt "Lieto as."`:

    Linja 4  Ma-pe
    Tori............ 6.00
    Lieto as........ 6.10
    Satama.......... 6.20

    Linja 5  Ma-pe
    Koulu      7.00
    Lieto as.  7.10
    Aura       7.20

- Right: 06:10 and 07:10, as there are with `Lieto as. ......`. Leaders may touch a name, and by NOTES.md's
  rule 6 a sheet has every departure from its stop.
- Got: only 07:10. The 06:10 is at another stop, `Lieto as`.
- The reverse happens to a long name with room for one dot: `Linja-autoasema.  6.00` is missing from the
  sheet of `Linja-autoasema....  7.00`. And if such a stop ends the route, its pages count as two routes,
  so a 0.30 on the page after 23.00 comes out as 00:30, a day early.

**6. A `Päivät` row under its table gives its days to the next line's buses.** `journeys p.txt`:

    Linja 4
    Tori     6.00  7.00
    Satama   6.20  7.20
    Päivät    M-P     L

    Linja 5
    Koulu    8.00  9.00
    Aura     8.20  9.20

- Right: a refusal, as there is without line 5, or else line 4's buses on Mon-Fri and Sat. The row is
  printed under `Linja 4`, and above another line's heading, so it can't be line 5's.
- Got: both of line 4's buses run daily. Line 5's 8.00 runs only on Mon-Fri, and its 9.00 only on Sat.

**7. A row of days with a dash for "no buses" heads the next table.** `journeys p.txt`:

    Linja 4  Ma-pe
    Tori          6.00
    Satama        6.20
    Sunnuntaisin     -

    Satama        8.00
    Tori          8.20

- Right: a refusal. NOTES.md refuses a stop with no times whose name is days. The program does refuse
  `Sunnuntaisin ....`, saying "A heading has no dots or dashes after it", and a calendar's `Arkisin  -`.
- Got: the 8.00 return bus runs on Sundays only, and not on Mon-Fri.

**8. A legend's `·` is accepted, and then ignored.** `journeys p.txt`:

    Linja 4
    Päivät            ·
    Tori     6.00  7.00
    Satama   6.20  7.20

    · = lauantaisin

- Right: the 7.00 runs on Saturdays, as it does with `•`, or else a refusal, as there is for `7.00·`.
  NOTES.md ignores what a legend says of a bar or a dash, and this is neither.
- Got: the 7.00 runs daily.

### For the owner to decide
I saw each of these. They follow README.md or NOTES.md, but could hurt a user. All are silent.
- The holiday `6. joulukuuta 1990 = su` is taken for a name, so that date keeps its Thursday buses.
- If a route's next page adds a last stop, such as a depot, it's another route. Its 0.30 after the 23.00
  is then a day early. A panel at the first page's edge skips that page, and repeats right through its
  hours up to the third page's first bus, so a printed 8.00 is listed twice.
- `Jatkuu sivulla 2`, meant for the whole table, continues just the column that the 2 happens to touch.
  With `Vuoro` numbers, the other columns' second halves become journeys of their own, which run daily.
- A `Jatkuu` row in mid-table, where one bus branches off, cuts the other columns in two. Their lower
  halves lose their letters and numbers. A ruled line in a circular route, just above the first stop that
  comes again, does the same.
- An outward table that ends at `Satama tulo 6.20`, a blank line, and a return table that begins at
  `Satama lähtö 16.00` and goes on by a new stop, become one journey with the outward bus's days.
- Of `Lauantaisin` and `Sunnuntaisin` on two lines over one table, only the second counts. The same goes
  for `Koulupäivinä` above `1.10.-30.4.`.
- An indented `Ma - Pe` over two columns makes one a Monday bus and the other a Friday bus.
- `Linja 12: Turku - Aura` is line `12:`, so its days end at the next page's `Linja 12`. But
  `Linja 12 A Turku - Raisio` is line 12, and keeps line 12's days. So `Linja Turku - Aura` and
  `Linja Turku - Raisio` are one line too.
- At a table's left edge, a panel's word that's one space from a stop's name joins the name. With `joka`,
  `Kansakoulu 20` and `min` on three rows, the bus repeats every minute.
- `Aura, tulo`, `Aura (tulo)`, `Aura (lähtö)` and a ditto mark before `lähtö` are each a new stop, so
  Aura's sheet lacks that bus. A soft hyphen in a name, or `–` for its `-`, makes another stop too.
- Journey numbers such as `4.01` turn the `Vuoro` row into a stop named Vuoro, with a call at 04:01.
- One line's `P = su` turns another line's `P` buses from Friday to Sunday, on any page that doesn't
  define `P` itself.
- A daily `0.00` with `joka 6. tunti klo 24 asti` has both 00:00 and 24:00, which are the same bus.
