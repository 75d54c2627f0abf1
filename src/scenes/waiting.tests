// Which chart is sent and when, on whole journeys with the real handheld. The train does a
// kilometer a minute from ASH to BIRCH, which is 10 km on.
import io
import server/scenarios { host, wait }
import ./commands { chart_command, sample_trip, trip_with_halts }
import ./scene {
  expected_heading, expected_page, new_key, office, on_second_trip, page_of, ride, switch_on,
  with_server,
}

with scenarios

const provisional_heading = expected_heading("BIRCH", 1, is_final: false)
const final_heading = expected_heading("BIRCH", 2, is_final: true)

test "on a line it doesn't know, the server sends the provisional chart at once" {
  with_server(() => {
    for command in [sample_trip, chart_command(1, "09:02", ["Asha"])] {
      expect office(command) == "OK"
    }

    handheld = switch_on(new_key("ann"))
    ride(handheld, 0, 1, has_signal: true)
    expect page_of("BIRCH") == expected_page("BIRCH", 1, false, ["Asha"])
  })
}

test "a final chart that's due before the dead zone is waited for" {
  on_second_trip(handheld => {
    expect office(chart_command(1, "09:14", ["Asha"])) == "OK"
    ride(handheld, 1, 3, has_signal: true)
    expect office(chart_command(2, none, ["Ben"])) == "OK"
    ride(handheld, 3, 4, has_signal: true)
    expect handheld.stdout() == final_heading
  })
}

test "if the final is due in the dead zone, the provisional goes now and is corrected afterward" {
  on_second_trip(handheld => {
    expect office(chart_command(1, "09:18", ["Asha", "Chen"])) == "OK"
    ride(handheld, 1, 2, has_signal: true)
    expect handheld.stdout() == provisional_heading

    ride(handheld, 2, 5, has_signal: true)
    ride(handheld, 5, 7, has_signal: false)
    expect office(chart_command(2, none, ["Ben"])) == "OK"
    ride(handheld, 7, 10, has_signal: false)
    expect page_of("BIRCH") == expected_page("BIRCH", 1, false, ["Asha", "Chen"])

    ride(handheld, 10, 11, has_signal: true)
    expect page_of("BIRCH") == expected_page("BIRCH", 2, true, ["Ben"])
  })
}

test "if the final never comes, a large provisional chart still beats the dead zone" {
  on_second_trip(handheld => {
    expect office(chart_command(1, "09:13", List.filled(500, "A passenger's name"))) == "OK"
    ride(handheld, 1, 2, has_signal: true)
    expect page_of("BIRCH") is none
    ride(handheld, 2, 5, has_signal: true)
    expect page_of("BIRCH")?.lines().size == 501
  })
}

test "the waiting ends if the handheld loses its position" {
  on_second_trip(handheld => {
    expect office(chart_command(1, "09:14", ["Asha"])) == "OK"
    handheld.close_input()
    wait(10s)
    expect handheld.stdout() == provisional_heading
  })
}

test "a restart doesn't spend the last of the signal on stations that are behind the train" {
  with_server(() => {
    expect office(trip_with_halts(5)) == "OK"
    crowd: List<Text> = List.filled(1_000, "A passenger's name")
    for i in 1..=5 { expect office(chart_command(1, none, crowd, "H{i}")) == "OK" }

    key = new_key("ann")
    first = switch_on(key)
    ride(first, 0, 7, has_signal: true)
    expect first.stdout().lines().size == 5
    first.signal(:kill)
    host("train").run_function(() => io.remove_tree("charts"))  // So all five are missing again.

    expect office(chart_command(2, none, ["Ben"])) == "OK"
    second = switch_on(key)
    ride(second, 7, 8, has_signal: true)
    ride(second, 8, 10, has_signal: false)
    expect page_of("BIRCH") == expected_page("BIRCH", 2, true, ["Ben"])
  })
}
