// Generated trips, which join the dispatcher to a handheld's inbox with no network between them.
// A scout maps a line with patchy signal, and then a train with three charts to fetch runs on it.
import /share/chart { Chart, Edition, Label, Passenger, Seat, Status }
import /share/samples { crowded_chart }
import /share/transfer { round_time }
import /share/units { Kilometers, Meters, Name }
import ./outlook { Fix, News }
import ./railway { ann, bo, minute }
import ./rider { Rider, Zone, clear, dead, zone_at }
import ./state { State }
import ./trip { Stop, Trip }

// The way to one station, and that station's chart.
data Leg {
  planned_speed: Speed,
  pace: Pace,  // how fast the train really goes
  halt: Halt,  // before it sets off
  passengers: Passengers,
  promised: Minute,    // when the final chart is due
  published: Minute?,  // when it really comes
}

table Speed | meters_per_round: Int {
  local     | 30
  express   | 60
  branch    | 20
}

table Pace | percent: Int {
  on_time  | 100
  slow     | 60
  fast     | 150
  racing   | 200
}

table Passengers | count: u16 {
  few            | 10
  nobody         | 0
  many           | 150
  crowd          | 500
}

type Halt = Int where 0 <= it <= 3  // in minutes
type Minute = Int where 0 <= it <= 12

data Journey { runs_down: Bool, scout_ran_down: Bool, delay: Minute, legs: [Leg; 3] }

const stations: List<Name> = ["ASH", "BIRCH", "CEDAR", "DEAN"]
const positions: List<Meters> = [200, 4_900, 7_750, 12_900]

fn Journey.timetable(self) -> Trip {
  route = if @runs_down { positions.reversed() } else { copy positions }
  var stops = List<Stop>(), arrives = minute(0)
  for i, station in stations {
    departs = arrives + if 1 <= i < @legs.size { 1m * @legs[i].halt } else { 0s }
    stops.push(Stop { station, km: Kilometers.units(route[i]), arrives, departs })
    if @legs.get(i) is some(leg) {
      length = (route[i + 1] - route[i]).abs()
      arrives = departs + round_time * length / leg.planned_speed.meters_per_round
    }
  }

  Trip { name: "T1", stops, conductors: [ann, bo] }
}

// Ann's part of the chart at the end of a leg. Edition 2 is the final one.
fn Journey.own_chart(self, leg: Int, edition: Edition) -> Chart {
  status: Status = if edition == 2 { :final } else { :provisional(minute(@legs[leg].promised)) }
  Chart {
    ..crowded_chart(edition, status, @legs[leg].passengers.count),
    label: Label { trip: "T1", station: stations[leg + 1], edition, status },
  }
}

fn Journey.publish(self, edit state: State, leg: Int, edition: Edition) {
  var whole = @own_chart(leg, edition)
  whole.seats.put(Seat { coach: "B", number: edition }, Passenger { name: "Zed", to: "ELM" })
  state.publish(whole)
}

// One handheld on one journey. Each list has an item for each leg's chart.
type Ride {
  journey: Journey,
  now: Moment,
  rider: Rider,
  heeds_outlook: Bool = false,  // whether the office publishes each final as late as it's told to
  news: News = News {},
  was_awaited: [Bool; 3] = [false; 3],
  was_promised: [Bool; 3] = [false; 3],
  has_begun: [Bool; 3] = [false; 3],
  has_doubled_up: Bool = false,  // whether a final was published while its provisional was arriving
  at_station: [Edition?; 3] = [none; 3],
}

fn Ride.chart(self, leg: Int) -> Chart? { copy (try @rider.inbox.trays.get(leg + 1)).ready }

fn Ride.publish_as_planned(self, edit state: State) {
  for i, leg in @journey.legs {
    is_provisional = state.newest("T1", i + 1)?.label.edition == 1
    if is_provisional and leg.published is some(time) and minute(time) <= @now {
      @journey.publish(edit state, i, 2)
    }
  }
}

// The office asks in every round. A fast train brings the times forward, so it publishes when one
// might be gone by the next round. Bo never reports, and is left out.
fn Ride.publish_at_last_chance(edit self, edit state: State) {
  trip = Trip { ..@journey.timetable(), conductors: [ann] }
  for i, entry in outlook.of_trip(state, trip, [@news], @now) {
    if entry.prospect is :open(publish_by) and publish_by <= @now + round_time * 2 {
      @journey.publish(edit state, i, 2)
      @was_promised[i] = true
      if @has_begun[i] and @chart(i) is none { @has_doubled_up = true }
    }
  }
}

fn Ride.round(edit self, edit state: State, position: Meters, zone: Zone) {
  @now += round_time
  if @heeds_outlook { @publish_at_last_chance(edit state) } else { @publish_as_planned(edit state) }

  round = @rider.round(edit state, position, @now, zone) else return
  @news = News { report: round.report, fix: Fix { position, at: @now } }
  for stop, standing in round.standings {
    if standing is :waiting { @was_awaited[stop - 1] = true }
  }

  for block in round.arrived { @has_begun[block.transfer.stop - 1] = true }
  for shown in round.completed {
    leg = (stations.find(shown.label.station) else panic("no such station")) - 1
    expect shown == @journey.own_chart(leg, shown.label.edition)
  }
}

// The train never leaves a stop early, and otherwise pays no heed to the timetable.
fn Ride.travel(edit self, edit state: State, zones: [Zone]) {
  stops = @journey.timetable().stops
  for i, leg in copy @journey.legs {
    (from, to) = (stops[i].position(), stops[i + 1].position())
    while @now < stops[i].departure() { @round(edit state, from, zone_at(zones, from)) }

    step = leg.planned_speed.meters_per_round * leg.pace.percent / 100
    for n in 0..(to - from).abs().ceil_div(step) {
      position = from + n * step * (to - from).sign()
      @round(edit state, position, zone_at(zones, position))
    }

    @at_station[i] = @chart(i)?.label.edition
  }
}

fn run(journey: Journey, zones: [Zone], heeds_outlook: Bool = false) -> (State, Ride) {
  var state = State.new()
  state.add_trip(journey.timetable())
  var scout = Ride {
    journey: Journey { ..journey, runs_down: journey.scout_ran_down },
    now: minute(0),
    rider: Rider(1),
  }

  scout.travel(edit state, zones)

  for leg in 0..journey.legs.size { journey.publish(edit state, leg, 1) }
  var ride = Ride { journey, now: minute(journey.delay), rider: Rider(2), heeds_outlook }
  ride.travel(edit state, zones)
  (state, ride)
}

test "waiting for one chart makes neither it nor a later one late, and all are right in the end" (
  journey: Journey,
  zones: [Zone; 10],
) {
  var (state, ride) = run(journey, zones)
  for leg in 0..journey.legs.size {
    if ride.was_awaited[..leg + 1].has(true) { expect ride.at_station[leg] is not none }
  }

  // At the terminus there's signal, and time for the last final chart to come.
  ride.now = max(ride.now, minute(12))
  terminus = journey.timetable().terminus()
  for _ in 0..30 { ride.round(edit state, terminus, clear) }
  for i, leg in journey.legs {
    expect ride.chart(i) == journey.own_chart(i, if leg.published is none { 1 } else { 2 })
  }
}

// The test above says little unless its trains do wait, so these are made to.
test "charts that are awaited to the last chance all beat the dead zone, either way, at any pace" {
  leg = Leg {
    planned_speed: :local,
    pace: each(Pace.all),
    halt: 0,
    passengers: each(Passengers.few, Passengers.crowd),
    promised: 1,
    published: none,
  }

  runs_down = each(false, true)
  zones = List.filled(3, clear) + List.filled(7, dead)
  journey = Journey { runs_down, scout_ran_down: not runs_down, delay: 0, legs: [leg; 3] }
  (_, ride) = run(journey, if runs_down { zones.reversed() } else { zones })
  expect ride.was_awaited == [true; 3] and ride.at_station.all(edition => edition is not none)
}

test "a final that's published as late as the outlook allows is there by its station" (
  journey: Journey,
  zones: [Zone; 10],
) {
  (_, ride) = run(journey, zones, heeds_outlook: true)

  // The outlook doesn't count a provisional chart that has to be finished first. The signal that
  // plans hold back covers either that or a fast train, but not both.
  is_overdrawn = ride.has_doubled_up and journey.legs.any(leg => leg.pace.percent > 100)
  for leg in 0..journey.legs.size {
    if ride.was_promised[leg] and not is_overdrawn { expect ride.at_station[leg] == 2 }
  }
}

// The test above says little unless times are given, so here they all are.
test "the office can use all of the outlook's times at once, just before a dead zone" {
  leg = Leg {
    planned_speed: :local,
    pace: each(Pace.all),
    halt: 0,
    passengers: each(Passengers.few, Passengers.crowd),
    promised: each(1, 12),
    published: none,
  }

  runs_down = each(false, true)
  zones = List.filled(3, clear) + List.filled(7, dead)
  journey = Journey { runs_down, scout_ran_down: not runs_down, delay: 0, legs: [leg; 3] }
  (_, ride) = run(journey, if runs_down { zones.reversed() } else { zones }, heeds_outlook: true)
  expect ride.was_promised == [true; 3] and ride.at_station.all(edition => edition == 2)
}
