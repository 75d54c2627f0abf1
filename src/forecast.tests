import /share/units { Kilometers, Name }
import ./trip { Conductor, Stop }

fn second(n: Int) -> Moment { Moment.epoch() + 1s * n }

fn stop(station: Name, km: Kilometers, arrives: Int, departs: Int) -> Stop {
  Stop { station, km, arrives: second(arrives), departs: second(departs) }
}

// It covers 10 m a second, and halts for 100 s in the middle.
fn trip_between(first: Kilometers, last: Kilometers) -> Trip {
  Trip {
    name: "T1",
    stops: [stop("ASH", first, 0, 0), stop("BIRCH", 1.5, 100, 200), stop("CEDAR", last, 300, 300)],
    conductors: [Conductor { name: "ann", coaches: ["A"] }],
  }
}

// The dependable rates of cells 1 to 4 are 10, 20, 30 and 0.
const map = SignalMap { rates: [20, 40, 60, 80, 80, 0] }

fn Forecast.pairs(self) -> List<(Int, Int)> {
  @ahead.map(it => (it.entered.seconds(), Int(it.bytes)))
}

test "a train that hasn't left yet keeps to its timetable" {
  forecast = of_trip(trip_between(0.5, 2.5), map, 500, second(-60))
  expect forecast.pairs() == [(0, 500), (50, 1_000), (200, 1_500), (250, 0)]
  expect forecast.before_stop == [0, 2, 4]
}

test "a train that runs down the line meets the same cells in reverse" {
  forecast = of_trip(trip_between(2.5, 0.5), map, 2_500, second(0))
  expect forecast.pairs() == [(0, 0), (50, 1_500), (200, 1_000), (250, 500)]
}

test "a late train skips its halt, and only the rest of its cell counts" {
  forecast = of_trip(trip_between(0.5, 2.5), map, 1_400, second(1_000))
  expect forecast.pairs() == [(1_000, 200), (1_010, 1_500), (1_060, 0)]
  expect forecast.before_stop == [0, 1, 3]
}

test "nothing is expected past the last stop, or from an unknown position" {
  forecast = of_trip(trip_between(0.5, 2.5), map, each(some(Meters(2_600)), none), second(0))
  expect forecast.ahead.is_empty() and forecast.before_stop == [0, 0, 0]
}

// Stops may be less than 1 km apart, so a train can be at several.
data Leg { length: Length, halt: Seconds, running: Seconds }
type Length = Int where 1 <= it <= 2_500
type Seconds = Int where 0 <= it <= 600
type Traveled = Int where -500 <= it <= 7_500

test "a train is held for each stop that it hasn't left behind, and for no other" (
  legs: [Leg; 3],
  traveled: Traveled,
  now: Seconds,
  runs_down: Bool,
) {
  direction = if runs_down { -1 } else { 1 }
  var stops = List<Stop>(), distance = 0, time = 0
  for i, leg in legs[..] + [legs[0]] {
    km = Kilometers.units(10_000 + distance * direction)
    stops.push(stop("S{i}", km, time, time + leg.halt))
    distance += leg.length
    time += leg.halt + leg.running + 1
  }

  trip = Trip { ..trip_between(0.5, 2.5), stops }
  forecast = of_trip(trip, map, Meters(10_000 + traveled * direction), second(now))
  var sets_off = second(now)
  for i, each_stop in stops {
    past = traveled - (each_stop.position() - 10_000) * direction
    if past > 1_000 { continue }

    expect forecast.ahead[forecast.before_stop[i]..].all(it => it.entered >= each_stop.departure())
    if past >= 0 or i == 0 { sets_off = max(sets_off, each_stop.departure()) }
  }

  if forecast.ahead.first() is some(first) { expect first.entered == sets_off }
}
