// Lays the timetable over the signal map, to say what the rest of a trip can deliver, and when.
import /share/units { Meters }
import ./coverage { SignalMap, cell_length }
import ./plan { Stretch }
import ./trip { Trip }

pub data Forecast {
  ahead: List<Stretch>,
  before_stop: List<Size>,  // for each stop, how many of the stretches come before it
}

// The train is taken to run at the timetable's pace, and to leave each stop as soon as it may, so a
// late one skips its halts. Nothing is expected of the time spent standing, and nothing at all if
// the position is unknown.
pub fn of_trip(trip: Trip, map: SignalMap, position: Meters?, now: Moment) -> Forecast {
  claim result.before_stop.size == trip.stops.size

  known = position else return Forecast { ahead: [], before_stop: List.filled(trip.stops.size, 0) }

  // Distances are multiplied by the direction, so that they always rise.
  direction = trip.direction()
  here = known * direction
  var ahead = List<Stretch>(), before_stop: List<Size> = [0], time = now
  for i in 1..trip.stops.size {
    from = trip.stops[i - 1]
    to = trip.stops[i]
    start = from.position() * direction
    end = to.position() * direction
    if here <= start { time = max(time, from.departure()) }

    var at = max(here, start)
    while at < end {
      step = at.floor_div(cell_length)
      next = min((step + 1) * cell_length, end)
      duration = (to.arrives - from.departure()) * (next - at) / (end - start)
      ahead.push(stretch(map, if direction > 0 { step } else { -step - 1 }, time, duration))
      time += duration
      at = next
    }

    before_stop.push(ahead.size)
  }

  Forecast { ahead, before_stop }
}

fn stretch(map: SignalMap, cell: Size, entered: Moment, duration: Duration) -> Stretch {
  claim if result.bytes > 0 { map.rate(cell) > 0 }

  Stretch { entered, bytes: map.dependable_rate(cell) * duration.ms() / 1_000 }
}
