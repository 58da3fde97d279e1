// Turns the text of the pages into journeys.
import ./calendar { Calendar, one_week }
import ./chains { Chains }
import ./column_times { Followed }
import ./columns { Columns, PrintedPanel }
import ./continuation
import ./joining
import ./journey { Journey }
import ./misprint { Place }
import ./night
import ./pages
import ./panel { Panel }
import ./stops { Stops }

pub data Timetable { stops: Stops, journeys: List<Journey>, calendar: Calendar }

// Restates a panel beside legs as one beside their journeys. A last time is measured from the
// column on the left, which may be well into its journey.
fn beside_journeys(
  beside_legs: PrintedPanel,
  found: Columns,
  linked: Chains,
  followed: Followed,
) -> Panel {
  proved require column_times.are_starts(followed.starts, found.legs, linked, followed.journeys)

  // A repeat may start as much later than its original as the last time is after the first time in
  // the column. Only a column that has none gets the panel refused.
  claim if column_times.journey_of(linked, followed.journeys, beside_legs.opening) is some(trip)
      and beside_legs.end is :last_time(_) {
    if column_times.first_time_of(found.legs, linked, trip, beside_legs.opening) is some(first) {
      succeeds
        and result.end is :last_time(time, _)
        and column_times.last_time_of(found.legs, linked, trip, beside_legs)
          == first + time - trip.start()
    } else {
      fails
    }
  }

  opening = linked.of_leg[beside_legs.opening]
  end: panel.End = match beside_legs.end {
    :closing(at) => :closing(linked.of_leg[at])
    :last_time(printed) => {
      first = column_times.first_time_in(
        found.legs, linked, followed.journeys, followed.starts, beside_legs.opening,
      )
        else fail beside_legs.place.misprint(
          "the column before this panel has no time to measure from"
        )
      time =
        followed.journeys[opening].start() + column_times.place_last_time(printed, first) - first
      :last_time(time, found.next_on_route[beside_legs.opening].map(at => linked.of_leg[at]))
    }
  }

  Panel { place: beside_legs.place, interval: beside_legs.interval, opening, end }
}

// Journeys come in the order in which they begin in the pages, and repeats follow their original.
fn list_journeys(found: Columns) -> List<Journey> {
  // A column that continues is one journey, however many pages it takes.
  claim if succeeds {
    result.count(trip => not trip.is_repeat) == found.legs.count(column => column.continues is none)
  }

  next = continuation.link(found.legs)
  linked = chains.gather(next)
  prove linked.legs.size == found.legs.count(column => column.continues is none)
  followed = night.follow_all_pages(found, linked)
  joining.check_settled_days(found.legs, linked, followed.journeys)
  panels = found.panels.map(each_panel => beside_journeys(each_panel, found, linked, followed))
  panel.expand(followed.journeys, panels)
}

pub fn read(text: Str, calendar: Calendar = one_week) -> Timetable {
  found = columns.gather(pages.read(text, calendar))
  if found.legs.is_empty() {
    fail Place { line: 1, column: 1 }.misprint("there's no timetable here")
  }

  Timetable { journeys: list_journeys(found), stops: found.stops, calendar }
}
