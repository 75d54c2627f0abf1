// What the map learns when a trip is ended, and doesn't when it's canceled.
import tasks
import server/scenarios { set_disk_fault, wait }
import /share/units { Meters }
import /src/handheld/inbox { Inbox }
import ./commands { Conductor, Stop, ann, ash, birch, bo, chart_command, sample_trip, trip_command }
import ./phone { Break, OnRoute, Phone, greeted_phone, run_good_trips }
import ./scene { cell_rates, new_key, office, on_second_trip, restart_server, ride, with_server }

with scenarios

test "signal that's lost all the way to the terminus leaves the map when the trip ends" {
  on_second_trip(handheld => {
    ride(handheld, 1, 3, has_signal: true)
    ride(handheld, 3, 10, has_signal: false)
    expect office("end T1") == "OK"
    expect office("map").contains(`{"from_km":3.000,"to_km":10.500,"bytes_per_second":0}`)
  })
}

test "a dead zone to the terminus is learned even if the last report had no position" {
  on_second_trip(handheld => {
    ride(handheld, 1, 3, has_signal: true)
    wait(20s)  // The position is lost first.
    ride(handheld, 3, 10, has_signal: false)
    expect office("end T1") == "OK"
    expect office("map").contains(`{"from_km":3.000,"to_km":10.500,"bytes_per_second":0}`)
  })
}

// One report, made a kilometer further on than the one before.
data Call { is_from_ann: Bool, has_position: Bool }

test "an ended trip's route is dead beyond the last position that anyone gave" (calls: [Call; 6]) {
  with_server(() => {
    expect office(sample_trip) == "OK"
    var phones = [greeted_phone("ann"), greeted_phone("bo")]
    for km, call in calls {
      position = if call.has_position { Meters(km * 1_000) } else { none }
      _ = phones[if call.is_from_ann { 0 } else { 1 }].round(position)
    }

    expect office("end T1") == "OK"
    if calls.find_last_where(call => call.has_position) is some(km) {
      expect office("map")
        .ends_with("\"from_km\":{km}.500,\"to_km\":10.500,\"bytes_per_second\":0}]")
    } else {
      expect office("map") == "OK []"
    }
  })
}

test "a canceled trip is gone for good, and leaves the map as it was" {
  with_server(() => {
    run_good_trips(3)
    map = office("map")
    expect map == `OK [{"from_km":0.000,"to_km":10.000,"bytes_per_second":2048}]`
    for command in [trip_command("T4"), chart_command(1, none, ["Asha"], trip: "T4")] {
      expect office(command) == "OK"
    }

    var phone = Phone { name: "ann", key: new_key("ann", trip: "T4") }
    for _ in 0..4 { expect not phone.round(0).is_empty() }

    expect office("cancel T4") == "OK"
    if each(false, true) { restart_server() }
    expect office("map") == map and phone.round(0).is_empty()
    for command in ["status T4", "cancel T4", "cancel ../T4"] {
      expect office(command) == "ERR there's no such trip"
    }

    namesake = trip_command("T4", conductors: [ann, Conductor { ..bo, name: "cy" }])
    for command in [namesake, chart_command(1, "09:05", [], trip: "T4")] {
      expect office(command) == "OK"
    }

    expect phone.round(0).is_empty()
  })
}

// One report, from anywhere on the route.
data Sighting { is_from_ann: Bool, position: OnRoute? }
type Sightings = List<Sighting> where it.size <= 8

test "wherever a trip got to, canceling it keeps what it measured and adds nothing" (
  sightings: Sightings,
  has_restarted: Bool,
) {
  with_server(() => {
    expect office(sample_trip) == "OK"
    var phones = [greeted_phone("ann"), greeted_phone("bo")]
    for seen in sightings {
      _ = phones[if seen.is_from_ann { 0 } else { 1 }].round(seen.position)
    }

    map = office("map")
    if has_restarted { restart_server() }
    expect office("cancel T1") == "OK" and office("map") == map
  })
}

test "when one clerk ends a trip as another cancels it, the map goes by the one who succeeds" {
  with_server(() => {
    expect office(sample_trip) == "OK"
    var phone = greeted_phone("ann")
    phone.travel(0, 1_000)
    map = office("map")
    replies = simulate(only: [], () => {
      tasks.map_index(2, i => office(if i == 0 { "cancel T1" } else { "end T1" }, "clerk-{i}"))
    })

    expect replies.sorted() == ["ERR there's no such trip", "OK"]
    expect (office("map") == map) == (replies[0] == "OK")
  })
}

test "a dead zone at the terminus is learned despite a restart or a new key" {
  interruption = each(Break.all)
  with_server(() => {
    run_good_trips(8)
    for _ in 0..8 {
      expect office(sample_trip) == "OK"
      var phone = greeted_phone("ann")
      phone.travel(150, 5_900)
      match interruption {
        :server_restart => restart_server()
        :new_key => _ = new_key("ann")
        :handheld_restart => {
          phone.inbox = Inbox(2)
          expect phone.round() == ["challenge"] and phone.round() == ["idle"]
        }
      }

      expect office("end T1") == "OK"
    }

    expect office("map")
      == `OK [{"from_km":0.000,"to_km":6.000,"bytes_per_second":2048},`
        + `{"from_km":6.000,"to_km":10.500,"bytes_per_second":0}]`
  })
}

type Step =
  | reported(Sighting)
  | interrupted(Break, is_for_ann: Bool)
  | replaced  // The trip is canceled, and another takes its name.

type Steps = List<Step> where it.size <= 10

test "whatever restarts, ending a trip kills just the cells beyond its crew's last positions" (
  steps: Steps,
  runs_down: Bool,
) {
  with_server(() => {
    reversed = trip_command(stops: [Stop { ..ash, km: 10 }, Stop { ..birch, km: 0 }])
    trip = if runs_down { reversed } else { copy sample_trip }
    expect office(trip) == "OK"
    var phones = [greeted_phone("ann"), greeted_phone("bo")], last_cells = Map<Int, Int>()
    for n, step in steps {
      match step {
        :reported(seen) => {
          who = if seen.is_from_ann { 0 } else { 1 }
          while phones[who].round(seen.position) == ["challenge"] {}
          if seen.position is some(position) { last_cells[who] = position / 500 }
        }
        :interrupted(interruption, is_for_ann) => {
          edit phone = phones[if is_for_ann { 0 } else { 1 }]
          match interruption {
            :server_restart => restart_server()
            :new_key => phone = greeted_phone(copy phone.name)
            :handheld_restart => phone.inbox = Inbox(u32(n + 2))
          }
        }
        :replaced => {
          for command in ["cancel T1", trip] { expect office(command) == "OK" }
          phones = [greeted_phone("ann"), greeted_phone("bo")]
          last_cells.clear()
        }
      }
    }

    before = cell_rates()
    expect office("end T1") == "OK"
    for cell, rate in cell_rates() {
      is_beyond = not last_cells.is_empty()
        and last_cells.all((_, last) => if runs_down { cell < last } else { cell > last })
      if is_beyond {
        expect rate == 0 or (rate is some(now) and before[cell] is some(was) and now < was)
      } else {
        expect rate == before[cell]
      }
    }
  })
}

test "a position that couldn't be saved still counts, and is saved at the next report" {
  with_server(() => {
    expect office(sample_trip) == "OK"
    var phone = greeted_phone("ann")
    _ = phone.round(1_000)
    set_disk_fault(:full)
    _ = phone.round(5_900)
    set_disk_fault(:ok)
    wait(1m)
    if each(false, true) {
      _ = phone.round(5_900)
      restart_server()
    }

    expect office("end T1") == "OK"
    expect office("map").ends_with(`{"from_km":6.000,"to_km":10.500,"bytes_per_second":0}]`)
  })
}

// ## Trips that are ended late

// Runs two trips through these places, and doesn't end them.
fn run_stragglers(places: [Meters]) -> ignorable List<Phone> {
  ["L1", "L2"].map(name => {
    expect office(trip_command(name)) == "OK"
    var phone = Phone { name, key: new_key("ann", trip: name) }
    for i in 1..places.size { phone.travel(places[i - 1], places[i]) }
    phone
  })
}

fn end_stragglers() {
  for name in ["L1", "L2"] { expect office("end {name}") == "OK" }
}

fn has_rate_beyond(km: Int, rate: Int) -> Bool { cell_rates()[km * 2..20].all(it => it == rate) }

test "trips that are ended late don't outvote the newer ones" {
  with_server(() => {
    run_good_trips(8)
    places: List<Meters> = each([230, 1_980], [0, 10_000, 0])
    run_stragglers(places)
    run_good_trips(8)
    end_stragglers()
    expect has_rate_beyond(0, 2_048)
  })
}

test "trips that are ended late count for as long as they're among the last eight" {
  with_server(() => {
    run_good_trips(8)
    run_stragglers([230, 1_980])
    run_good_trips(3)
    restart_server()
    end_stragglers()
    expect has_rate_beyond(2, 0)
    run_good_trips(3)
    expect has_rate_beyond(2, 0)
    run_good_trips(1)
    expect has_rate_beyond(2, 2_048)
  })
}

test "a report that couldn't be saved still says when its trip was last heard" {
  with_server(() => {
    var phones = run_stragglers([0, 1_000])
    run_good_trips(8)
    set_disk_fault(:full)
    for edit phone in phones { _ = phone.round(1_000) }
    set_disk_fault(:ok)
    wait(1m)
    end_stragglers()
    expect has_rate_beyond(2, 0)
  })
}

// What happens on a line of 2 km, where three trips are under way.
type Happening =
  | heard(Straggler, from: ShortRoute, to: ShortRoute)
  | heard_unplaced(Straggler)
  | good_trips(TripCount)
  | silent_trips(TripCount)  // These are heard only at the origin.
  | server_restart

type Straggler = Int where 0 <= it <= 2
type ShortRoute = Int where 0 <= it <= 4  // in cells
type TripCount = Int where 1 <= it <= 7

fn Happening.straggler(self) -> Straggler? {
  match self {
    :heard(who, _, _) | :heard_unplaced(who) => who
    else => none
  }
}

// Adds a trip over the 2 km from that cell, and returns its handheld.
fn begin_short_trip(name: Text, origin: Int) -> Phone {
  stops: List<Stop> = [Stop { ..ash, km: origin / 2 }, Stop { ..birch, km: origin / 2 + 2 }]
  expect office(trip_command(name, stops)) == "OK"
  Phone { name, key: new_key("ann", trip: name) }
}

fn Phone.cross(edit self, from_cell: Int, to_cell: Int) {
  for n in 0..=(to_cell - from_cell).abs() {
    position = Meters((from_cell + n * (to_cell - from_cell).sign()) * 500)
    while @round(position) == ["challenge"] {}
  }
}

fn run_short_trip(origin: Int, cells_heard: Int) {
  var phone = begin_short_trip("T1", origin)
  phone.cross(origin, origin + cells_heard)
  expect office("end T1") == "OK"
}

// Plays them on the track from that cell. Each of the three trips is ended when it's last heard, or
// else after all the rest.
fn play(happenings: [Happening], origin: Int, ends_late: Bool) {
  var phones = List.filled_by(3, who => begin_short_trip("L{origin}-{who}", origin))
  for n, happening in happenings {
    match happening {
      :heard(who, from, to) => phones[who].cross(origin + from, origin + to)
      :heard_unplaced(who) => while phones[who].round() == ["challenge"] {}
      :good_trips(count) => for _ in 0..count { run_short_trip(origin, cells_heard: 4) }
      :silent_trips(count) => for _ in 0..count { run_short_trip(origin, cells_heard: 0) }
      :server_restart => restart_server()
    }

    who = happening.straggler() else continue
    if not ends_late and happenings[n + 1..].all(later => later.straggler() != who) {
      expect office("end {phones[who].name}") == "OK"
    }
  }

  if ends_late {
    for phone in phones { expect office("end {phone.name}") == "OK" }
  }
}

// Both ways of ending are played on one server, each on track of its own.
fn expect_lateness_to_make_no_difference(happenings: [Happening]) {
  with_server(() => {
    play(happenings, origin: 0, ends_late: false)
    play(happenings, origin: 10, ends_late: true)

    // A difference may show only as older trips are forgotten.
    for _ in 0..8 {
      rates = cell_rates()
      expect rates[..5] == rates[10..15]
      for origin in [0, 10] { run_short_trip(origin, cells_heard: 4) }
    }
  })
}

test "how late its trips are ended makes no difference to the map" (happenings: [Happening; 8]) {
  expect_lateness_to_make_no_difference(happenings)
}

// Drawn histories seldom get to these.
test "nor does it for a trip that stood still, lost its position or turned back" {
  happenings: List<Happening> = each(
    [:heard(0, 0, 0), :good_trips(7), :heard(0, 0, 0), :good_trips(1), :server_restart],
    [:heard(0, 0, 0), :good_trips(7), :heard_unplaced(0), :good_trips(1), :server_restart],
    [:heard(0, 0, 4), :good_trips(5), :heard(0, 4, 0), :good_trips(5)],
    [:heard(0, 0, 4), :heard(1, 0, 0), :good_trips(7), :heard(0, 4, 2), :good_trips(1)],
  )

  expect_lateness_to_make_no_difference(happenings + [:silent_trips(1)])
}
