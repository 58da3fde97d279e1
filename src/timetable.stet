// Turns the text of the pages into journeys.
import ./calendar { Calendar, one_week }
import ./chains { Chains }
import ./column_times { Followed }
import ./columns { Columns, PrintedPanel }
import ./continuation
import ./journey { Journey }
import ./misprint { Place }
import ./night
import ./pages
import ./panel { Panel }
import ./stops { Stops }

pub data Timetable { stops: Stops, journeys: List<Journey>, calendar: Calendar }

// Restates a panel among the columns as one among their journeys. A last time is measured from the
// top of the column on the left, which may be well into its journey.
fn beside_journeys(
  printed: PrintedPanel,
  found: Columns,
  linked: Chains,
  followed: Followed,
) -> Panel {
  proved require followed.is_timed(found.legs, linked)

  // A repeat may start as much later than its original as the last time is after the column's top
  // time. Only a column that has none gets the panel refused.
  claim if column_times.journey_of(linked, followed.journeys, printed.opening) is some(trip)
      and printed.end is :last_time(_) {
    if column_times.top_time(trip, found.legs, linked, printed.opening) is some(top) {
      succeeds
        and result.end is :last_time(latest_start, _)
        and column_times.panel_last_time(trip, found.legs, linked, printed)
          == top + latest_start - trip.start()
    } else {
      fails
    }
  }

  opening = linked.of_leg[printed.opening]
  end: panel.End = match printed.end {
    :closing(at) => :closing(linked.of_leg[at])
    :last_time(time) => {
      top = followed.top_times[printed.opening]
        else fail printed.place.misprint("the column before this panel has no time to measure from")
      latest_start =
        followed.journeys[opening].start() + column_times.place_last_time(time, top) - top
      :last_time(latest_start, found.next_on_route[printed.opening].map(at => linked.of_leg[at]))
    }
  }

  Panel { place: printed.place, interval: printed.interval, opening, end }
}

// Journeys come in the order in which they begin in the pages, and repeats follow their original.
fn list_journeys(found: Columns) -> List<Journey> {
  // A column that continues is one journey, however many pages it takes.
  claim if succeeds {
    result.count(trip => not trip.is_repeat) == found.legs.count(column => column.continues is none)
  }

  next = continuation.link(found.legs)
  linked = chains.gather(next)
  prove linked.legs.size == found.legs.count(column => column.continues is none)
  followed = night.follow_all_pages(found, linked)
  panels = found.panels.map(each_panel => beside_journeys(each_panel, found, linked, followed))
  panel.expand(followed.journeys, panels)
}

pub fn read(text: Str, calendar: Calendar = one_week) -> Timetable {
  found = columns.gather(pages.read(text, calendar))
  if found.legs.is_empty() {
    fail Place { line: 1, column: 1 }.misprint("there's no timetable here")
  }

  Timetable { journeys: list_journeys(found), stops: found.stops, calendar }
}
