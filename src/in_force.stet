// Keeps the page, the line, the days and the periods that the headings so far give to a table.
import ./days { Days }
import ./heading { Heading }
import ./misprint { Place }
import ./period { Periods }

// Whose a heading's days are, or its periods. A place is where they're printed.
type Owner =
  | this_line  // a table or a line's heading has taken them
  | whatever_follows(Place)
  | parted(Place)   // the same, but a remark or a form feed has come since
  | unknown(Place)  // a line's heading has come after that, so they may be its or the last line's

// Days and periods each hold until a heading gives others, or another line begins. `usual` is what
// a line has if no heading says.
type Held<T: Copy> { usual: T, given: T? = none, owner: Owner = :this_line }

fn Held.set(edit self, take given: T, place: Place) {
  @given = some(given)
  @owner = :whatever_follows(place)
}

fn Held.part(edit self) {
  if @owner is :whatever_follows(place) { @owner = :parted(place) }
}

// Moves on past a line's heading.
fn Held.begin_line(edit self, is_another_line: Bool) {
  has_ended = is_another_line and @owner is :this_line | :unknown(_)
  if has_ended { @given = none }
  @owner = match @owner {
    :parted(place) => :unknown(place)
    :unknown(place) if not has_ended => :unknown(place)
    else => :this_line
  }
}

fn Held.give_to_table(edit self) -> T {
  if @owner is :unknown(place) {
    fail place.misprint(
      "these days are parted from the line's heading below them. If they're that line's, put them "
        + "in its heading. If they aren't, begin them with #"
    )
  }

  @owner = :this_line
  @given else @usual
}

pub type InForce {
  pub readonly page: Int = 1,
  pub readonly line: Text = "",
  days: Held<Days> = Held { usual: days.daily },
  periods: Held<Periods> = Held { usual: Frozen.of([]) },
}

pub fn InForce.new() -> InForce { InForce {} }

pub fn InForce.add(edit self, found: Heading) {
  if found.page is some(page) { @page = page }
  if found.days is some(named) { @days.set(named.days, named.phrase.place) }
  if found.periods is some(named) { @periods.set(named.periods, named.place) }
  if found.line is some(line) {
    @days.begin_line(is_another_line: line != @line)
    @periods.begin_line(is_another_line: line != @line)
    @line = line
  }
}

// Moves on past a remark or a form feed. A remark such as "# ei liikennettä" may be all that there
// is for the days above it, so they needn't be meant for the next line.
pub fn InForce.part(edit self) {
  @days.part()
  @periods.part()
}

// `place` is that of the form feed.
pub fn InForce.count_page(edit self, place: Place) {
  @page = @page.checked_add(1) else fail place.misprint("there's no next page number")
}

pub fn InForce.give_to_table(edit self) -> (Days, Periods) {
  (@days.give_to_table(), @periods.give_to_table())
}
