#!/usr/bin/env python3
# Runs the built program on a book of 2,000 pages, on single pages that are very wide or tall, and on
# one very long journey. The book is also read with last times, with night buses that only its later
# pages show to be so, and with a calendar of 1,000 days.
import datetime
import os
import re
import subprocess


def run(text, command, *rest):
    done = subprocess.run(
        [os.environ["PROGRAM"], command, "-", *rest],
        input=text.encode(), stdout=subprocess.PIPE, check=True, timeout=50)
    return done.stdout.decode().splitlines()


def time(minutes):
    return f"{minutes // 60 % 24}.{minutes % 60:02}".rjust(6)


# Each line has 40 stops on two pages, and a bus every 20 minutes from 5.00 to 0.40.
book = []
for line in range(1000):
    for half in range(2):
        page = 2 * line + half + 1
        book.append(f"Linja {line}    TIE {line}/0 - KESKUSTA - Tie {line}/39    Sivu {page}")
        for stop in range(20 * half, 20 * half + 20):
            name = "Keskusta" if stop == 25 else f"Tie {line}/{stop}"
            words = "20 min välein" if stop % 20 == 0 else ""
            book.append(f"{name:14}{time(300 + stop)}  {words:14}{time(1480 + stop)}")
        if half == 0:
            book.append(f"{'Jatkuu':14}{page + 1:6}{'':16}{page + 1:6}")

book = "\n".join(book)
rows = run(book, "journeys")
assert len(rows) == 1 + 1000 * 60 * 40, len(rows)
assert rows[-1] == "60000,999,,Mon-Sun,1999,printed,Tie 999/39,25:19,", rows[-1]
times = [row[:5] for row in run(book, "departures", "Keskusta")[3:-2]]
assert times == [f"{t // 60:02}:{t % 60:02}" for t in range(325, 1506, 20) for _ in range(1000)]

# A last time in place of each line's second column gives the same buses.
timed = re.sub(r"(20 min välein) +(\S+)$", r"\1 klo \2 asti", book, flags=re.M)
timed = re.sub(r"(\d) {16,}\S+$", r"\1", timed, flags=re.M)
assert run(timed, "journeys") == rows[:1] + [
    row if (int(row.split(",")[0]) - 1) % 60 == 0 else row.replace("printed", "repeat")
    for row in rows[1:]]

# With a last time on the later page alone, only that shows each line's 0.40 to be a night bus. The
# last repeat gives way to it.
late = re.sub(r"(Tie \d+/0 +\S+  )20 min välein", r"\1" + " " * 13, book)
late = re.sub(r"(Tie \d+/21 +\S+  ) {13}", r"\1klo 1.00 asti", late)
assert late.count("välein") == late.count("asti") == 1000
assert run(late, "journeys") == rows

# Each date has an entry of its own, and every tenth has no buses.
span = [datetime.date(1990, 1, 1) + datetime.timedelta(at) for at in range(1000)]
printed = [f"{date.day}.{date.month}.{date.year}" for date in span]
with open("calendar", "w", encoding="utf-8") as calendar:
    print(f"voimassa = {printed[0]}-{printed[-1]}", file=calendar)
    print(f"koulupäivinä = ma-pe {', '.join(printed[::2])}", file=calendar)
    for at, date in enumerate(printed):
        print(f"{date} = {'ti' if at % 10 else '-'}", file=calendar)

seasonal = book.replace("    Sivu", "    ei koulupäivinä    20.9.-30.9.    Sivu")
running = [date for date in span[1::2] if date.month == 9 and date.day >= 20]
rows = run(seasonal, "dates", "--calendar", "calendar")
assert rows[1:] == [f"{number}," + date for number in range(1, 60_001) for date in map(str, running)]
rows = run(seasonal, "departures", "Keskusta", "--date", printed[-1], "--calendar", "calendar")
assert [row[:5] for row in rows[3:-2]] == times
assert "  Tue; not koulupäivinä; 20.9.-30.9.  " in rows[3], rows[3]

wide = f"Aura {time(360) * 100_000}\nKyrö {time(380) * 100_000}"
assert len(run(wide, "journeys")) == 1 + 200_000

# Panels that all give the same bus list it once. With running times of their own, each lists one.
wide = f"Aura {'6.00  joka tunti     ' * 100_000}\nKyrö {'6.20  klo 7.00 asti  ' * 100_000}"
assert len(run(wide, "journeys")) == 1 + 200_000 + 2
wide = "\n".join([
    "Aura " + f"{time(360)}  hourly klo 7 asti" * 100_000,
    "Kyrö " + "".join(f"{time(360 + at % 250):25}" for at in range(100_000)),
    "Salo " + "".join(f"{time(610 + at // 250):25}" for at in range(100_000))])
assert len(run(wide, "journeys")) == 1 + 600_000

tall = "\n".join(f"Tie {stop:<8}{time(300 + stop // 100)}" for stop in range(100_000))
assert len(run(tall, "journeys")) == 1 + 100_000

# One journey runs over 50,000 pages and past midnight, so the bus beside its end is a night bus.
pages = [f"Sivu {page}\nTie {page:<8}{time(1000 + page // 100)}\nJatkuu      {page + 1:6}\n"
         for page in range(1, 50_000)]
last = "Sivu 50000\nVuoro           9\nAura   1.10  1.30\nKyrö   1.20  1.40\n"
rows = run("".join(pages) + last, "journeys")
assert len(rows) == 1 + 50_001 + 2, len(rows)
assert rows[-1] == "2,,9,Mon-Sun,50000,printed,Kyrö,25:40,", rows[-1]

# The same journey has a panel on every page, each with its own last time.
pages = [page.replace("\nJatkuu", f"  hourly klo {time(1060 + at // 100).strip()} asti\nJatkuu")
         for at, page in enumerate(pages, 1)]
assert len(run("".join(pages) + last, "journeys")) == 1 + 2 * 50_001 + 2
