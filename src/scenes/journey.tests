// Whole journeys, with the real server and the real handheld on two simulated machines. The train
// leaves ASH at 09:00 and reaches BIRCH, 10 km on, at 09:10.
import io
import server/scenarios { HostProcess, heal_network, host, partition, power_loss, start, wait }
import ./commands { chart_command, sample_trip, stop, trip_command, trip_with_halts }
import ./scene { expected_heading, expected_page, new_key, office, page_of, switch_on, with_server }

with scenarios

// Runs at a kilometer a minute, with or without signal.
fn ride(handheld: HostProcess, from_km: Int, to_km: Int, has_signal: Bool) {
  if has_signal { heal_network() } else { partition([host("train")]) }
  for tenth in from_km * 10..to_km * 10 {
    handheld.type_text("{tenth / 10}.{tenth % 10}\n")
    wait(6s)
  }
}

// A first trip finds no signal from 5 km to 10 km. After a power failure, a second one leaves at
// 09:11, and the scene gets its handheld.
fn on_second_trip(scene: fn(HostProcess)) {
  with_server(() => {
    expect office(sample_trip) == "OK"
    first = switch_on(new_key("ann"))
    ride(first, 0, 5, has_signal: true)
    ride(first, 5, 10, has_signal: false)
    ride(first, 10, 11, has_signal: true)
    first.signal(:kill)
    expect office("end T1") == "OK"

    power_loss()
    start([])
    expect office(trip_command(stops: [stop("ASH", 0, "09:11"), stop("BIRCH", 10, "09:21")]))
      == "OK"
    second = switch_on(new_key("ann"))
    ride(second, 0, 1, has_signal: true)
    scene(second)
  })
}

const provisional_heading = expected_heading("BIRCH", 1, is_final: false)
const final_heading = expected_heading("BIRCH", 2, is_final: true)

test "on a line it doesn't know, the server sends the provisional chart at once" {
  with_server(() => {
    for command in [sample_trip, chart_command(1, "09:02", ["Asha"])] {
      expect office(command) == "OK"
    }

    handheld = switch_on(new_key("ann"))
    ride(handheld, 0, 1, has_signal: true)
    expect page_of("BIRCH") == expected_page("BIRCH", 1, false, ["Asha"])
  })
}

test "a final chart that's due before the dead zone is waited for" {
  on_second_trip(handheld => {
    expect office(chart_command(1, "09:14", ["Asha"])) == "OK"
    ride(handheld, 1, 3, has_signal: true)
    expect office(chart_command(2, none, ["Ben"])) == "OK"
    ride(handheld, 3, 4, has_signal: true)
    expect handheld.stdout() == final_heading
  })
}

test "if the final is due in the dead zone, the provisional goes now and is corrected afterward" {
  on_second_trip(handheld => {
    expect office(chart_command(1, "09:18", ["Asha", "Chen"])) == "OK"
    ride(handheld, 1, 2, has_signal: true)
    expect handheld.stdout() == provisional_heading

    ride(handheld, 2, 5, has_signal: true)
    ride(handheld, 5, 7, has_signal: false)
    expect office(chart_command(2, none, ["Ben"])) == "OK"
    ride(handheld, 7, 10, has_signal: false)
    expect page_of("BIRCH") == expected_page("BIRCH", 1, false, ["Asha", "Chen"])

    ride(handheld, 10, 11, has_signal: true)
    expect page_of("BIRCH") == expected_page("BIRCH", 2, true, ["Ben"])
  })
}

test "if the final never comes, a large provisional chart still beats the dead zone" {
  on_second_trip(handheld => {
    expect office(chart_command(1, "09:13", List.filled(500, "A passenger's name"))) == "OK"
    ride(handheld, 1, 2, has_signal: true)
    expect page_of("BIRCH") is none
    ride(handheld, 2, 5, has_signal: true)
    expect page_of("BIRCH")?.lines().size == 501
  })
}

test "the waiting ends if the handheld loses its position" {
  on_second_trip(handheld => {
    expect office(chart_command(1, "09:14", ["Asha"])) == "OK"
    handheld.close_input()
    wait(10s)
    expect handheld.stdout() == provisional_heading
  })
}

test "the map shows the dead zone that the first trip found" {
  on_second_trip(_ => {
    map = office("map")
    expect map.contains(`"to_km":4.500,"bytes_per_second":2048}`)
    expect map.contains(`{"from_km":5.000,"to_km":10.000,"bytes_per_second":0}`)
  })
}

test "signal that's lost all the way to the terminus leaves the map when the trip ends" {
  on_second_trip(handheld => {
    ride(handheld, 1, 3, has_signal: true)
    ride(handheld, 3, 10, has_signal: false)
    expect office("end T1") == "OK"
    expect office("map").contains(`{"from_km":3.000,"to_km":10.500,"bytes_per_second":0}`)
  })
}

test "a restart doesn't spend the last of the signal on stations that are behind the train" {
  with_server(() => {
    expect office(trip_with_halts(5)) == "OK"
    crowd: List<Text> = List.filled(1_000, "A passenger's name")
    for i in 1..=5 { expect office(chart_command(1, none, crowd, "H{i}")) == "OK" }

    key = new_key("ann")
    first = switch_on(key)
    ride(first, 0, 7, has_signal: true)
    expect first.stdout().lines().size == 5
    first.signal(:kill)
    host("train").run_function(() => io.remove_tree("charts"))  // So all five are missing again.

    expect office(chart_command(2, none, ["Ben"])) == "OK"
    second = switch_on(key)
    ride(second, 7, 8, has_signal: true)
    ride(second, 8, 10, has_signal: false)
    expect page_of("BIRCH") == expected_page("BIRCH", 2, true, ["Ben"])
  })
}

test "a dead zone is learned even if the signal comes back before the position does" {
  on_second_trip(handheld => {
    ride(handheld, 1, 2, has_signal: true)
    ride(handheld, 2, 3, has_signal: false)
    wait(1m)  // A tunnel, with neither signal nor position.
    heal_network()
    wait(4s)
    ride(handheld, 4, 5, has_signal: true)
    expect office("map").contains(`{"from_km":2.000,"to_km":4.000,"bytes_per_second":0}`)
  })
}

test "a dead zone to the terminus is learned even if the last report had no position" {
  on_second_trip(handheld => {
    ride(handheld, 1, 3, has_signal: true)
    wait(20s)  // The position is lost first.
    ride(handheld, 3, 10, has_signal: false)
    expect office("end T1") == "OK"
    expect office("map").contains(`{"from_km":3.000,"to_km":10.500,"bytes_per_second":0}`)
  })
}
