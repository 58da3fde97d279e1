// Notes the dates on which each bus is listed, so that no repeat lists one again.
import ./dates { Dates }
import ./journey { Call, Journey }

// What a journey has in common with its repeats: its line, and its calls as timed from its start.
data Shape { line: Text, calls: List<Call> }

spec fn is_shape_of(shape: Shape, trip: Journey) -> Bool {
  shape.line == trip.service.line
    and shape.calls.size == trip.calls.size
    and every at, call in shape.calls {
      call.stop == trip.calls[at].stop
        and call.departs == trip.calls[at].departs
        and call.arrives == trip.calls[at].arrives - trip.start()
        and call.leaves == trip.calls[at].leaves - trip.start()
    }
}

fn shape_of(trip: Journey) -> Shape {
  claim is_shape_of(result, trip)

  Shape {
    line: trip.service.line,
    calls: trip.calls.map(call => Call {
      ..call,
      arrives: call.arrives - trip.start(),
      leaves: call.leaves - trip.start(),
    }),
  }
}

// Holds if two journeys have the same number just when one is the other at another time, or the
// same time.
spec fn numbers_shapes(shapes: [Size], printed: [Journey]) -> Bool {
  shapes.size == printed.size and every one in 0..printed.size {
    every other in 0..printed.size {
      (shapes[one] == shapes[other]) == journey.is_moved(
        printed[one],
        printed[other],
        printed[one].start() - printed[other].start(),
      )
    }
  }
}

fn number_shapes(printed: [Journey]) -> List<Size> {
  claim numbers_shapes(result, printed)

  var firsts = Map<Shape, Size>(), shapes = List<Size>()
  for at, trip in printed {
    invariant numbers_shapes(shapes, printed[..at])
    invariant every shape, first in firsts {
      first < at and is_shape_of(shape, printed[first]) and shapes[first] == first
    }

    invariant every done, number in shapes {
      any shape, first in firsts { first == number and is_shape_of(shape, printed[done]) }
    }

    shapes.push(firsts.get_or_insert(shape_of(trip), at))
  }

  shapes
}

// Holds if the original runs on this date, that many minutes later, in one of the journeys.
pub spec fn runs_later(journeys: [Journey], original: Journey, minutes: Int, date: Int) -> Bool {
  any trip in journeys {
    journey.is_moved(trip, original, minutes) and trip.service.dates.holds(date)
  }
}

// A bus is known by the number of its shape and by its start, which saves copying each repeat's
// calls. shapes[n] is that of printed[n].
pub type Listed {
  shapes: List<Size>,
  by_bus: Map<(Size, Int), Dates> = Map(),
  pub readonly printed: ProofOnly<List<Journey>>,
  pub readonly seen: ProofOnly<List<Journey>> = proof_only([]),
}
  claim numbers_shapes(@shapes, @printed)
  claim every at, original in @printed {
    every start: Int {
      every date: Int {
        runs_later(@seen, original, start - original.start(), date)
          == (@by_bus.get((@shapes[at], start)) is some(running) and running.holds(date))
      }
    }
  }

pub fn Listed.new(printed: [Journey]) -> Listed {
  claim result.printed == printed and result.seen == printed

  var listed = Listed { shapes: number_shapes(printed), printed: proof_only(printed) }
  for at, trip in printed {
    invariant listed.printed == printed and listed.seen == printed[..at]

    listed.add(trip, at)
  }

  listed
}

spec fn Listed.is_like(self, trip: Journey, original: Size) -> Bool {
  @printed.get(original) is some(first)
    and journey.is_moved(trip, first, trip.start() - first.start())
}

// `original` is the position of the printed journey that this one is, or repeats.
pub fn Listed.add(edit self, trip: Journey, original: Size) {
  proved require @is_like(trip, original)
  claim @printed == old @printed and @seen == old @seen + [trip]

  prove every at, other in @printed {
    every start: Int {
      journey.is_moved(trip, other, start - other.start())
        == (@shapes[at] == @shapes[original] and start == trip.start())
    }
  }

  @seen = proof_only(@seen + [trip])
  edit running = @by_bus.get_or_insert((@shapes[original], trip.start()), dates.no_dates)
  running = running.joined_with(trip.service.dates)
}

// The dates on which a printed journey's calls are listed with this start.
pub fn Listed.dates_of(self, original: Size, start: Int) -> Dates {
  proved require original < @printed.size
  claim every date: Int {
    result.holds(date)
      == runs_later(@seen, @printed[original], start - @printed[original].start(), date)
  }

  @by_bus.get((@shapes[original], start)) else dates.no_dates
}
