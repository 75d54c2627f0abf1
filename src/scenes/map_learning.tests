// What the map learns from a trip's reports. map_ending.tests has what `end` adds to that.
import server/scenarios {
  HostProcess, heal_network, host, kill, partition, set_disk_fault, start, wait,
}
import /share/transfer { round_time }
import /share/units { Kilometers, Meters }
import ./commands { chart_command, sample_trip, stop, trip_command }
import ./phone { greeted_phone }
import ./scene {
  cell_rates, new_key, office, on_second_trip, ride, switch_on, with_chart, with_server,
}

with scenarios

test "each cell is probed once, and a full disk doesn't hold up a chart" {
  with_chart(() => {
    var phone = greeted_phone("ann")
    expect phone.round(100).join(" ") == "block" + " probe".repeat(7)
    expect phone.round(200) == ["idle"]
    expect office(chart_command(2, none, ["Ben"])) == "OK"
    set_disk_fault(:full)
    expect phone.round(600).size == 8 and phone.passengers() == ["Ben"]
  })
}

test "the map shows the dead zone that the first trip found" {
  on_second_trip(_ => {
    map = office("map")
    expect map.contains(`"to_km":4.500,"bytes_per_second":2048}`)
    expect map.contains(`{"from_km":5.000,"to_km":10.000,"bytes_per_second":0}`)
  })
}

test "a dead zone is learned even if the signal comes back before the position does" {
  on_second_trip(handheld => {
    ride(handheld, 1, 2, has_signal: true)
    ride(handheld, 2, 3, has_signal: false)
    wait(1m)  // A tunnel, with neither signal nor position.
    heal_network()
    wait(4s)
    ride(handheld, 4, 5, has_signal: true)
    expect office("map").contains(`{"from_km":2.000,"to_km":4.000,"bytes_per_second":0}`)
  })
}

// ## Before a handheld is first heard

const step = 100  // meters in each round

fn spend_round(handheld: HostProcess, position: Meters, has_signal: Bool) {
  if has_signal { heal_network() } else { partition([host("train")]) }
  handheld.type_text("{Kilometers.units(position)}\n")
  wait(round_time)
}

// Runs trips to km 10, whose handhelds are started at `from`, and have signal from `signal_from`.
fn run_trips(count: Int, from: Meters, signal_from: Meters, is_server_restarted: Bool = false) {
  for _ in 0..count {
    expect office(sample_trip) == "OK"
    key = new_key("ann")
    if from < signal_from { partition([host("train")]) }
    handheld = switch_on(key)
    for position in from..10_000 + step by step {
      is_first_heard = 0 < signal_from - position < step
      spend_round(
        handheld,
        if is_first_heard { signal_from } else { position },
        is_first_heard or position >= signal_from,
      )
      if is_server_restarted and position == 6_000 {
        kill()
        start([])
      }
    }

    handheld.signal(:kill)
    expect office("end T1") == "OK"
  }
}

fn expect_rate(from: Meters, to: Meters, rate: Int) {
  expect cell_rates()[from / 500..to / 500].all(it => it == rate)
}

test "a dead zone at the origin is learned, and puts its station at risk" {
  with_server(() => {
    run_trips(8, from: 0, signal_from: 0)
    expect_rate(0, 10_000, 2_048)
    run_trips(8, from: 0, signal_from: 5_020)
    expect_rate(0, 5_000, 0)
    expect_rate(5_500, 10_000, 2_048)

    trip = trip_command(stops: [stop("ASH", 0, "12:00"), stop("BIRCH", 4, "12:04")])
    for command in [trip, chart_command(1, "12:02", List.filled(150, "Asha"))] {
      expect office(command) == "OK"
    }

    expect office("outlook T1").contains(`{"station":"BIRCH","state":"at_risk"`)
  })
}

test "the track before a handheld's first position counts for nothing" {
  with_server(() => {
    run_trips(8, from: 0, signal_from: 0)
    (from, good_until): (Meters, Meters) = each((3_000, 3_000), (5_020, 5_000))
    run_trips(8, from, signal_from: 5_020)
    expect_rate(0, good_until, 2_048)
    expect_rate(good_until, 5_000, 0)
  })
}

test "a restart of the server doesn't make the track behind the train dead" {
  with_server(() => {
    run_trips(8, from: 0, signal_from: 0)
    run_trips(8, from: 0, signal_from: 0, is_server_restarted: true)
    expect_rate(0, 10_000, 2_048)
  })
}

test "the silence before a handheld is first heard is dead, unless the server restarted in it" {
  is_restarted = each(false, true)
  with_server(() => {
    expect office(sample_trip) == "OK"
    key = new_key("ann")
    wait(1m)
    partition([host("train")])
    handheld = switch_on(key)
    for position in 0..=3_000 by step {
      if is_restarted and position == 1_000 {
        kill()
        start([])
      }

      spend_round(handheld, position, has_signal: position >= 2_000)
    }

    expect office("cancel T1") == "OK"
    expect cell_rates()[..4].all(rate => rate == if is_restarted { none } else { 0 })
  })
}

test "the silence begins at the first position, though the next comes before any report" {
  with_server(() => {
    expect office(sample_trip) == "OK"
    key = new_key("ann")
    partition([host("train")])
    handheld = switch_on(key)
    wait(1s)
    handheld.type_text("0\n")
    for position in 1_000..3_000 by step { spend_round(handheld, position, position > 2_500) }
    expect_rate(0, 2_500, 0)
  })
}

test "a trip teaches nothing if it's never heard, or never heard with a position" {
  with_server(() => {
    expect office(sample_trip) == "OK"
    key = new_key("ann")
    partition([host("train")])
    handheld = switch_on(key)
    for position in 0..2_000 by step { spend_round(handheld, position, has_signal: false) }
    wait(20s)
    if each(false, true) { heal_network() }
    wait(20s)
    expect office("end T1") == "OK" and office("map") == "OK []"
  })
}

// ## Any departure

// Places are counted in rounds from the origin, which the train leaves at round 0.
data Departure {
  runs_down: Bool,
  position_from: Round,  // The handheld is on from the origin, but has no position until then.
  dead_until: Round,
  mishap: Mishap?,
}

type Round = Int where 0 <= it <= 30

type Mishap =
  | handheld_restarted(Round)
  | server_down(from: Round, rounds: Round)
  | heard_at_platform  // Its first report gets through, but only to be challenged.

test "the map has silence as dead, unless the server was down in it, and no other track" (
  departure: Departure,
) {
  with_server(() => {
    run_trips(1, from: 0, signal_from: 0)
    expect office(sample_trip) == "OK"
    key = new_key("ann")
    if departure.dead_until > 0 and departure.mishap != :heard_at_platform {
      partition([host("train")])
    }

    var handheld = switch_on(key), first_placed = departure.position_from, was_server_up = true
    wait(round_time / 2)
    for round in 0..70 {
      if round < departure.dead_until { partition([host("train")]) } else { heal_network() }
      match departure.mishap {
        some(:handheld_restarted(at)) if at == round => {
          handheld.signal(:kill)
          handheld = switch_on(key)
          if round <= departure.dead_until + 2 { first_placed = max(first_placed, round) }
        }
        some(:server_down(from, rounds)) => {
          if round == from { kill() }
          if round == from + rounds { start([]) }
          was_server_up = from > departure.dead_until + 2
        }
        else => {}
      }

      if round >= departure.position_from {
        position = if departure.runs_down { 9_950 - round * step } else { 50 + round * step }
        handheld.type_text("{Kilometers.units(position)}\n")
      }

      wait(round_time)
    }

    expect office("cancel T1") == "OK"
    rates = cell_rates()
    for n in 0..20 {
      rate = rates[if departure.runs_down { 19 - n } else { n }]
      (entered, left) = (n * 5, n * 5 + 5)
      if left <= departure.position_from or entered > departure.dead_until + 2 {
        expect rate == 2_048
      } else if first_placed <= entered and left < departure.dead_until and was_server_up {
        expect rate == 0
      }
    }
  })
}
