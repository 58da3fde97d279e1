# Notes

## Open questions
There are none.

## Rules that must always hold
1. Times never run backward within a journey.
2. A trip that crosses midnight keeps the service day on which it began.
3. A stop that a bus passes without stopping never gets a departure.
4. On no date does a repeat duplicate the printed journey on either side of its panel, or have the very
   same calls as another journey of its line.
5. A panel gives every bus up to the journey that closes it, or up to its last time, and none later. A
   repeat goes missing only where another bus stands for it.
6. A column that continues on a later page is one journey, and not two. Once that journey has crossed
   midnight, printing the continuation's first time as 0.10 or as 24.10 gives the same journeys.
7. A stop's sheet has every departure from that stop, in order, and no others, whatever leaders follow
   its name. The exception is a single dot after a lone T or L, which means "tulo" or "lähtö". So
   "Laituri L." is a departure from "Laituri", while "Laituri L...." is the stop "Laituri L".
8. What can't be understood is refused, with the place of the fault, and nothing is written. That goes
   for each phrase of a heading, unless it's a route's name by README.md's rule, and for each row that
   isn't a stop, so no such row joins two tables. README.md's Limits list the text that's misread instead.
9. A printed journey is in `dates`, and on a date's sheets, just when the calendar, its weekdays and
   all its periods allow that service date, even if it runs after midnight.

## Other rules
These add to README.md, which explains the words that they use.

Tables
- A table ends at a heading, a form feed, a new Vuoro or Päivät row, or after its Jatkuu row.
- A blank or ruled line between a stop's arrival and departure ends the table only if the route turns
  back there, or if something stands between the line and a departure's row that names its stop.
- A Jatkuu row needs a stop above it, and a Vuoro or Päivät row needs one below it, on the same page.
- A ruled line, a remark or a legend doesn't part a Vuoro or Päivät row from the table above it or the
  stop below it. A table's Jatkuu row counts as part of it.
- A row that says only "lähtö" belongs to the stop above it. One that says only "tulo" is refused.
- Tabs stop every 8 columns. Times go up to 47.59. Only the first fault is reported.

Headings
- A day's name is any that a heading may use, including "Maanantaista" and "Perjantaihin".
- A legend's word is compared as it's printed, so "x = la" doesn't rule out a route's name with "X". A
  legend's sign, such as "*", rules one out only if it stands between spaces there, and in no stop's name.
- A route's name is checked once every line has been read, and before the columns become journeys.

Stops
- Raised dots, dashes and underscores that touch a name's end don't tell stops apart, but are spelled
  out with it.
- Consecutive times at one stop are one call, even across pages. It arrives at the first of them, and
  leaves at the last that's a departure, even if an arrival follows. An arrival alone is no departure.
- A stop with no times is refused if its name is days, or has a word that is, as in "Sunnuntaisin ....".
  One day's letters, as in "Laituri L", don't count as such a word. A calendar's names and seasons do.
  But if two spaces part the days from dashes, the row is a heading, unless they're a calendar's name.
- A single dash is one of "-", "–", "—" and "─", with no other under the same column. So a rule
  that's typed as "- - - -" doesn't make a stop of a subheading.
- A bar and a departure in consecutive rows of one stop are refused, even across pages.

Days
- A journey with no letters and no heading runs daily. Letters restrict the heading's days.
- A list needs commas, "+", "ja" or "and", so "ti to la" is refused. "to" makes a range only in English.
- A heading's days hold, over later pages too, until other days or another line.
- README.md's rule for days above a line's heading also holds if the heading repeats the same line. A
  column's letters aren't the line's own days. If the line has no table, nothing is refused.
- A letter means what its own page's legend says, or else what the other pages' legends agree on, or
  else the usual day. Letters below a column's first time are refused.
- A column's list or range is refused if a legend gives one of its letters other days, unless the
  legend defines the whole of it too. But at a range's end, a letter for several days is the usual day.
- A heading's letters are refused if, over a column on its page, they would mean other days or be
  refused. "L ja S" counts as "L,S" there. Days in full, such as "Lauantaisin", never use the legend.
  Days that stand above a "Sivu", with no table or form feed in between, are on that page.
- A small l that touches the front of a time, as in "l0.40", is refused, whatever the legend says.
- A legend has one entry on a line, and nothing beside it. What it says of a bar is ignored, and so is
  what it says of dashes, dots, raised dots, underscores or equals signs, which all count as blanks.

The calendar
- A date has a four-digit year. A range may have any dash, with or without spaces, and a period's ranges
  may overlap. A remark takes a whole line, as in the pages.
- A name has a letter, and no dot right before a digit, so "6.12.90" is refused as a date. But
  "6. joulukuuta 1990" is a name.
- A name already means days if a heading could use it, given the entries above it. But a list that has
  a name, as in "la ja pyhinä", may be defined as the weekdays that it means anyway.
- A name for weekdays may stand in a list, and in the entries below its own, but not over a column.
- A period's weekdays are those that its dates count as, even by an entry further down.

Periods
- Weekdays and their period have only a space between them, so "la, koulupäivinä" is refused. Where
  a phrase could be read in two ways, the longer name wins.
- A season has both its final dots, and may begin or end on 29.2.
- Two periods are the same if they have the same name, or are seasons with the same ends, and both or
  neither have "ei". The first spelling is the one that's written.
- "Ympäri vuoden" may follow weekdays, and doesn't cancel a period in its own heading. A legend can't
  have it, since letters only restrict.
- README.md's rule for days above a line's heading holds for periods by themselves. A parted period is
  refused unless the line gives a period or "Ympäri vuoden", whatever weekdays it gives.
- An indented heading that begins with a calendar's name is refused if a legend defines that word too.
- A letter with a period never means the usual day.
- A journey with no date is refused at its last letters, or else at the top of its column.

Midnight and night buses
- A time that's earlier than the one above it is past midnight if that puts less than 12 hours between
  them, and is otherwise refused. After a longer wait or ride, write the time as 33.00.
- A continuation makes a night bus only if its journey is still before 4.00 at that column's first time.
  Right below a 0.30, a 25.05 counts as 1.05 does. The journey's own earlier columns and last times don't
  count as its evening.
- For the columns beside it, a continuation counts by the time that its journey has reached, so a 0.10 below
  a 23.55 is 24.10. A night bus counts by its new times on all its pages, so it may move those on its right.
- For the route's later columns, a panel's last time counts as a column that begins then, on the dates
  of the journey on its left.
- A column that closes a panel, and reads as earlier than the one that opens it, is past midnight if
  it's before 4.00 or less than 12 hours on. But it isn't if, as printed, it's already the later bus at
  the stop where the two are compared. A continued journey has to be later there with 0.50 in place
  of 24.50 too.
- If that column is a continuation, the starts of the two journeys are compared, and its whole journey
  is moved. That's only done if the journey on the left begins earlier in the text.

Continuations
- A Jatkuu row that has no digit names no page, and is refused at its first character.
- The later column has to be under the same line, and the same heading's days and periods, in any
  order. There have to be as many columns with its number, or with none, on both pages.
- If the later column has day letters, they have to be the journey's, or the next days' if it crosses
  midnight. Either the weekdays as printed or those with a date may agree, so "M-P" can continue a
  school bus. Letters that give its period and omit its weekdays, as "x" after "P" and "x", are refused.

Panels
- Apart from a last time, a panel's only number is its interval, which stands right before its unit. A
  count or another time of day, as in "4 buses every hour" or "klo 18 jälkeen", is refused.
- In a panel that's spelled downward, a lone dash between two digits is read, and so is a dot in line
  with them. So "5-7 MIN" and "1.5 TUNNIN" are refused, as they are across.
- Repeats have the dates, stops and running times of the journey on the left, and no number. The one on
  the right, if it closes the panel, needs a date and a stop in common with it, and needn't be on the
  beat.
- A panel with nothing on its left is refused, as is one with neither a last time nor a journey on its
  right. At a table's edge, it doesn't look past a column that's under other days or periods.
- Two panels that repeat one journey differently are refused. If either has a last time, they agree just
  if they give the same repeats.
- A panel that's on only one page of a continued journey repeats the whole journey.
- A repeat that has given way on a date doesn't stand for a later panel's bus on that date.

Last times
- A last time has an hour, or a time with no letters. Case doesn't matter, nor does a panel's usual
  punctuation around "klo" and "asti". Other wordings, such as "kello 9 saakka" or "until 9.00", are refused.
- It's in the panel where it begins, even if it runs on under a column. If it begins under a column,
  it's in the panel on that column's right. It can't be in a Vuoro, Päivät or Jatkuu row.
- The time that it's measured from may be an arrival, and counts as the journey has reached it, so a night
  bus's 0.30 is 24.30. A column with only bars has no such time, and the panel is refused.
- In the night, a last time from 4.00 on is written as "klo 29 asti", even beside a night bus.
- The repeats may run past the journey on the right, which may be on any page and under any heading. If a
  continued journey has a last time on several pages, its repeats give way to the one beside each.
- A refusal for two last times, or for no room for a repeat, points at the panel's first word.
