// Lays the timetable over the signal map, to say what the rest of a trip can deliver, and when.
import /share/units { Meters }
import ./coverage { SignalMap, cell_length }
import ./plan { Stretch }
import ./trip { Trip }

pub data Forecast {
  ahead: List<Stretch>,
  before_stop: List<Size>,  // for each stop, how many of the stretches come before it
  places: ProofOnly<List<Place>> = proof_only([]),  // where each stretch is
}

// A piece of the way to the stop numbered `leg`. Its ends are multiplied by the trip's direction.
pub data Place { leg: Int, from: Int, to: Int, cell: Size }

// The train is taken to run at the timetable's pace, and to leave each stop as soon as it may, so a
// late one skips its halts. Nothing is expected of the time spent standing, and nothing at all if
// the position is unknown.
pub fn of_trip(trip: Trip, map: SignalMap, position: Meters?, now: Moment) -> Forecast {
  claim result.before_stop.size == trip.stops.size
  claim if position is none { result.ahead.is_empty() }
  claim are_counted(result.before_stop, result.places)
  claim are_sized(trip, map, result.ahead, result.places)
  claim if position is some(known) and trip.is_in_order() {
    covers(trip, known * trip.direction(), trip.along(trip.stops.size - 1), result.places)
      and are_timed(trip, now, result.ahead, result.places)
  }

  known = position else return Forecast { ahead: [], before_stop: List.filled(trip.stops.size, 0) }

  // Distances are multiplied by the direction, so that they always rise.
  direction = trip.direction()
  here = known * direction
  var ahead = List<Stretch>(), before_stop: List<Size> = [0], time = now
  spec var places = List<Place>()
  for i in 1..trip.stops.size {
    invariant if trip.is_in_order() {
      covers(trip, here, trip.along(i - 1), places)
        and are_timed(trip, now, ahead, places)
        and time == reached(trip, now, ahead, places, places.size)
    }

    from = trip.stops[i - 1]
    to = trip.stops[i]
    start = from.position() * direction
    end = to.position() * direction
    if here < end and not trip.is_left_behind(i - 1, known) { time = max(time, from.departure()) }

    var at = max(here, start)
    while at < end {
      invariant max(here, start) <= at and are_counted(before_stop, places)
      invariant are_sized(trip, map, ahead, places) and places.all(place => place.leg <= i)
      invariant if trip.is_in_order() {
        at <= max(end, here)
          and covers(trip, here, at, places)
          and are_timed(trip, now, ahead, places)
      }

      invariant if trip.is_in_order() {
        arrival = reached(trip, now, ahead, places, places.size)
        time == if at < end { entry_time(trip, i, at, arrival) } else { arrival }
      }

      step = at.floor_div(cell_length)
      next = min((step + 1) * cell_length, end)
      duration = (to.arrives - from.departure()) * (next - at) / (end - start)
      cell: Size = if direction > 0 { step } else { -step - 1 }
      ahead.push(stretch(map, cell, time, duration))
      spec places = places + [Place { leg: i, from: at, to: next, cell }]
      time += duration
      at = next
    }

    before_stop.push(ahead.size)
  }

  Forecast { ahead, before_stop, places: proof_only(places) }
}

fn stretch(map: SignalMap, cell: Size, entered: Moment, duration: Duration) -> Stretch {
  claim if result.bytes > 0 { map.rate(cell) > 0 }

  Stretch { entered, bytes: map.dependable_rate(cell) * duration.ms() / 1_000 }
}

// ## What's proved

// A station's stretches are those of the legs that lead up to it.
pub spec fn are_counted(before_stop: [Size], places: [Place]) -> Bool {
  every stop, count in before_stop {
    count <= places.size and every k, place in places { (k < count) == (place.leg <= stop) }
  }
}

// Each stretch delivers its cell's dependable rate, for as long as it takes to run through.
pub spec fn are_sized(trip: Trip, map: SignalMap, ahead: [Stretch], places: [Place]) -> Bool {
  ahead.size == places.size and every k, place in places {
    is_on_route(trip, place)
      and ahead[k].bytes == map.dependable_rate(place.cell) * running_time(trip, place).ms() / 1_000
  }
}

// The places lead from the train, or from the origin if that's further on, to the end. They have
// no gap and no overlap.
pub spec fn covers(trip: Trip, here: Int, end: Int, places: [Place]) -> Bool {
  start = max(here, trip.along(0))
  if places.is_empty() { return end <= start }
  places[0].from == start
    and places[places.size - 1].to == end
    and places.all(place => place.from >= start)
    and every k in 1..places.size { places[k].from == places[k - 1].to }
}

// Each stretch is entered as soon as the train may, once it's through the one before.
pub spec fn are_timed(trip: Trip, now: Moment, ahead: [Stretch], places: [Place]) -> Bool {
  every k, place in places {
    ahead[k].entered
      == entry_time(trip, place.leg, place.from, reached(trip, now, ahead, places, k))
  }
}

// Whether the place lies within its leg of the trip, and within its cell of the map.
pub spec fn is_on_route(trip: Trip, place: Place) -> Bool {
  1 <= place.leg < trip.stops.size
    and trip.along(place.leg - 1) <= place.from < place.to <= trip.along(place.leg)
    and place.cell * cell_length <= place.from.abs() <= (place.cell + 1) * cell_length
    and place.cell * cell_length <= place.to.abs() <= (place.cell + 1) * cell_length
}

// The place's share of the time that the timetable gives its leg.
pub spec fn running_time(trip: Trip, place: Place) -> Duration {
  if not is_on_route(trip, place) { return 0s }
  leg_time = trip.stops[place.leg].arrives - trip.stops[place.leg - 1].departure()
  leg_time * (place.to - place.from) / (trip.along(place.leg) - trip.along(place.leg - 1))
}

// When the train is through the first `count` stretches.
pub spec fn reached(
  trip: Trip,
  now: Moment,
  ahead: [Stretch],
  places: [Place],
  count: Int,
) -> Moment {
  if count == 0 {
    now
  } else {
    ahead[count - 1].entered + running_time(trip, places[count - 1])
  }
}

// A train goes straight on from a point, unless that's up to 1 km past a stop and it's early.
pub spec fn entry_time(trip: Trip, leg: Int, point: Int, arrival: Moment) -> Moment {
  is_at_stop = point <= trip.along(leg - 1) + 1_000
  if is_at_stop { max(arrival, trip.stops[leg - 1].departure()) } else { arrival }
}

// A station's chart never counts on track that's behind the train or beyond the station, or on a
// cell that has no signal.
pub proof fn only_signal_on_the_way_counts(
  trip: Trip,
  map: SignalMap,
  position: Meters,
  now: Moment,
  stop: Size,
) {
  require trip.is_in_order(), stop < trip.stops.size

  claim if of_trip(trip, map, position, now) returns way {
    every k in 0..way.before_stop[stop] {
      position * trip.direction() <= way.places[k].from
        and way.places[k].to <= trip.along(stop)
        and (way.ahead[k].bytes == 0 or map.rate(way.places[k].cell) > 0)
    }
  }

  stops_are_passed_in_turn(trip, stop)
}

proof fn stops_are_passed_in_turn(trip: Trip, stop: Size) {
  require trip.is_in_order(), stop < trip.stops.size

  claim every earlier in 0..=stop { trip.along(earlier) <= trip.along(stop) }

  if stop > 0 { stops_are_passed_in_turn(trip, stop - 1) }
}

// The train enters the stretches in their order, so the time tells how far along them it is.
pub proof fn stretches_are_in_turn(trip: Trip, map: SignalMap, position: Meters, now: Moment) {
  require trip.is_in_order()

  claim if of_trip(trip, map, position, now) returns way { plan.are_in_turn(way.ahead) }

  if of_trip(trip, map, position, now) returns way {
    prove every k in 1..way.ahead.size { way.ahead[k - 1].entered <= way.ahead[k].entered }
  }
}
