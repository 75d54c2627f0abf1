// Helpers for the tests that run the real main on a simulated network, disk and clock. A scene
// begins on 2027-03-01, just after 09:00 UTC.
import json { Json }
import server/scenarios {
  HostProcess, close, heal_network, host, kill, partition, power_loss, start, wait, write_bytes,
}
import /share/transfer { round_time }
import /share/wire { Credential }
import /src/handheld/main as handheld
import /src/main
import ./commands { chart_command, sample_trip, stop, trip_command, vacant }

pub const token = "0123456789abcdef0123456789abcdef"

// ## The server and the office

pub fn with_server(scene: fn()) {
  scenarios.run(
    main.main,
    settings: ["OFFICE_TOKENS=office:{token}", "--listen", "0.0.0.0:8090"],
    other_programs: _ => handheld.main(),
    scene,
  )
}

// The scene begins with the sample trip, and a provisional chart for BIRCH.
pub fn with_chart(scene: fn()) {
  with_server(() => {
    for command in [sample_trip, chart_command(1, "09:05", ["Asha"])] {
      expect office(command) == "OK"
    }

    scene()
  })
}

pub fn restart_server() {
  kill()
  start([])
}

// Signs in on a new connection, sends one command and returns its reply.
pub fn office(command: Str, connection: Str = "office") -> Text {
  reply = write_bytes(connection, "auth {token}\n{command}\n", 10s).bytes().utf8_lossy()
  close(connection)
  reply.trim_prefix("OK\n").trim_end()
}

data Span is Json { from_km: F64, to_km: F64, bytes_per_second: Int }

// Returns the rate of each cell up to km 10, or none if it hasn't been measured.
pub fn cell_rates() -> List<Int?> {
  spans = json.decode<List<Span>>(office("map").trim_prefix("OK "))
  List.filled_by(21, cell => {
    spans.first_where(span => span.from_km <= F64(cell) / 2.0 < span.to_km)?.bytes_per_second
  })
}

pub fn new_key(conductor: Str, trip: Str = "T1") -> Credential {
  Credential.from_hex(office("key {trip} {conductor}").trim_prefix("OK "))
    else panic("no key was issued")
}

// ## The real handheld

// Starts the real handheld on the machine "train", with its charts in the folder "charts".
pub fn switch_on(key: Credential) -> HostProcess {
  host("train").start_command(
    "HANDHELD_KEY={key.hex()} --server server:8090 --charts charts",
    program: "handheld",
  )
}

// Returns each file that the conductor sees in the folder or below it, by its path from there.
pub fn visible_files() -> Map<Text, Text> {
  host("train").edit_disk(disk => {
    var files = Map<Text, Text>()
    for path, contents in disk.files {
      if path.strip_prefix("charts/") is some(name) and not path.contains("/.") {
        files.put(name, contents.utf8_lossy())
      }
    }

    files
  })
}

pub fn expect_files(pairs: [(Text, Text)]) { expect visible_files() == Map.of_pairs(pairs) }

// Runs the handheld for long enough to fetch what there is, and then kills it.
pub fn run_with(key: Credential) {
  handheld = switch_on(key)
  wait(10s)
  expect handheld.exit_code() is none
  handheld.signal(:kill)
}

// Starts a handheld, and waits until it has answered its challenge and had that many bursts.
pub fn fetch(key: Credential, bursts: Int) -> HostProcess {
  handheld = switch_on(key)
  wait(round_time * bursts + 1s)
  handheld
}

pub fn page_file(station: Str) -> Text { "charts/T1.{station}.txt" }
pub fn page_of(station: Str) -> Text? { host("train").read_file(page_file(station)) }

// The handheld prints this when it saves a chart. It's spelled out here, and not taken from the
// program, as is the rest of the page.
pub fn expected_heading(station: Str, edition: Int, is_final: Bool, trip: Str = "T1") -> Text {
  subject = "chart for {station}, trip {trip}, edition {edition}"
  if is_final { "FINAL {subject}\n" } else { "PROVISIONAL {subject} (corrections to follow)\n" }
}

// Ann's page, for the chart that `chart_command` makes of these passengers.
pub fn expected_page(
  station: Str,
  edition: Int,
  is_final: Bool,
  passengers: [Text],
  trip: Str = "T1",
) -> Text {
  var page = expected_heading(station, edition, is_final, trip)
  for i, name in passengers {
    if name != vacant { page.add("A {i + 1}\t{name}\tto ELM\n") }
  }

  page
}

// ## Whole journeys

// Runs at a kilometer a minute, with or without signal.
pub fn ride(handheld: HostProcess, from_km: Int, to_km: Int, has_signal: Bool) {
  if has_signal { heal_network() } else { partition([host("train")]) }
  for tenth in from_km * 10..to_km * 10 {
    handheld.type_text("{tenth / 10}.{tenth % 10}\n")
    wait(6s)
  }
}

// A first trip finds no signal from 5 km to 10 km. After a power failure, a second one leaves at
// 09:11, and the scene gets its handheld.
pub fn on_second_trip(scene: fn(HostProcess)) {
  with_server(() => {
    expect office(sample_trip) == "OK"
    first = switch_on(new_key("ann"))
    ride(first, 0, 5, has_signal: true)
    ride(first, 5, 10, has_signal: false)
    ride(first, 10, 11, has_signal: true)
    first.signal(:kill)
    expect office("end T1") == "OK"

    power_loss()
    start([])
    expect office(trip_command(stops: [stop("ASH", 0, "09:11"), stop("BIRCH", 10, "09:21")]))
      == "OK"
    second = switch_on(new_key("ann"))
    ride(second, 0, 1, has_signal: true)
    scene(second)
  })
}
