# Notes

## Open questions
SPEC.md gives no sample page, so the page format in README.md is this program's own. It should be
tried on the office's real pages. Anything that it doesn't understand is refused, and not guessed at.

## Rules that must always hold
1. Times never run backward within a journey.
2. A trip that crosses midnight keeps the service day on which it began.
3. A stop that a bus passes without stopping never gets a departure.
4. A repeat panel never duplicates the printed journeys on either side of it, and leaves out none
   of the buses between them.
5. A column that continues on a later page is one journey, and not two.
6. A stop's sheet has every departure from that stop, in order, and no others.
7. A page that can't be understood is refused, with the place of the fault, and nothing is written.
