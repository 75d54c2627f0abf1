// The real handheld, started with a mistyped or old key and then with the right one.
import io
import sim
import server/scenarios { count_files_containing, heal_network, host, partition, wait }
import /share/transfer { round_time }
import /share/wire { Credential }
import ./commands { chart_command, stop, trip_command, trip_to_cedar }
import ./scene {
  expect_files, expected_heading, expected_page, new_key, office, run_with, switch_on,
  visible_files, with_server,
}

with scenarios

// A whole chart of these takes two bursts, and a correction of one seat takes one.
const crowd: List<Text> = List.filled_by(150, i => "Passenger {i + 1} of the morning train")

const birch_heading = expected_heading("BIRCH", 1, is_final: true)
const cedar_heading = expected_heading("CEDAR", 1, is_final: false)
const birch = expected_page("BIRCH", 1, true, crowd)
const cedar = expected_page("CEDAR", 1, false, crowd)

const both_shown: List<(Text, Text)> = [("T1.BIRCH.txt", birch), ("T1.CEDAR.txt", cedar)]

const both_away: List<(Text, Text)> = [
  ("earlier/T1.BIRCH.txt", birch),
  ("earlier/T1.CEDAR.txt", cedar),
]

fn publish_cedar(edition: Int, final_due: Str?, passengers: [Text]) {
  expect office(chart_command(edition, final_due, passengers, "CEDAR")) == "OK"
}

// The scene gets the right key, once the handheld has saved both charts, stopped and lost signal.
fn in_dead_zone(scene: fn(Credential)) {
  with_server(() => {
    expect office(trip_to_cedar) == "OK"
    expect office(chart_command(1, none, crowd)) == "OK"
    publish_cedar(1, "09:15", crowd)
    key = new_key("ann")
    run_with(key)
    expect_files(both_shown)
    partition([host("train")])
    scene(key)
  })
}

// Changes one of the key's 80 digits. The first 16 are its id, and the rest are its secret.
fn mistyped(key: Credential, at: Size = 40) -> Credential {
  digits = key.hex()
  wrong = if digits[at] == '0' { "1" } else { "0" }
  Credential.from_hex("{digits[..at]}{wrong}{digits[at + 1..]}") else panic("it's still hex")
}

// Runs the handheld with signal, and returns the headings of the charts that it fetched.
fn fetched_with(key: Credential) -> Text {
  heal_network()
  handheld = switch_on(key)
  wait(20s)
  handheld.signal(:kill)
  handheld.stdout()
}

test "the right key brings the charts back, with no signal" {
  in_dead_zone(key => {
    run_with(mistyped(key, at: each(0, 79)))
    expect_files(both_away)
    run_with(key)
    expect_files(both_shown)
  })
}

test "a key that's missing or malformed is refused, and the folder isn't touched" {
  in_dead_zone(key => {
    before = host("train").edit_disk(disk => copy disk.files)
    digits = key.hex()
    for setting in ["HANDHELD_KEY={digits[..79]} ", "HANDHELD_KEY=g{digits[1..]} ", ""] {
      handheld = host("train")
        .start_command("{setting}--server server:8090 --charts charts", program: "handheld")
      expect handheld.wait_for_exit(10s) == 2
      expect handheld.stderr().contains("HANDHELD_KEY has to be a key from the office")
      expect host("train").edit_disk(disk => copy disk.files) == before
    }
  })
}

test "charts that come back are ready from the first report, and get their corrections" {
  in_dead_zone(key => {
    run_with(mistyped(key))
    handheld = switch_on(key)
    wait(9s)
    heal_network()
    wait(round_time * 2)
    status = office("status T1")
    expect status.contains(`{"station":"BIRCH","state":"ready","has":{"final":1}}`)
    expect status.contains(`{"station":"CEDAR","state":"ready","has":{"provisional":1}}`)
    wait(20s)
    expect handheld.stdout() == ""

    passengers: List<Text> = ["Ben"] + crowd[1..]
    publish_cedar(2, none, passengers)
    wait(round_time)  // That's too short for a whole chart.
    corrected = expected_page("CEDAR", 2, true, passengers)
    expect_files([("T1.BIRCH.txt", birch), ("T1.CEDAR.txt", corrected)])
  })
}

test "the charts come back after two wrong keys, in a row or not" {
  in_dead_zone(key => {
    run_with(mistyped(key))
    if each(false, true) { run_with(key) }
    run_with(mistyped(key, at: 41))
    expect_files(both_away)
    run_with(key)
    expect_files(both_shown)
  })
}

test "a page that was altered or deleted in earlier is fetched whole, and no other is" {
  in_dead_zone(key => {
    run_with(mistyped(key))
    var left = List<(Text, Text)>()
    if each(true, false) {
      altered = birch.replace("Passenger 7 ", "Passengar 7 ")
      host("train").write_file("charts/earlier/T1.BIRCH.txt", altered)
      left.push(("earlier/T1.BIRCH.txt", altered))
    } else {
      host("train").run_function(() => io.remove("charts/earlier/T1.BIRCH.txt"))
    }

    run_with(key)
    expect_files(left + [("T1.CEDAR.txt", cedar)])
    expect fetched_with(key) == birch_heading
    expect_files(left + both_shown)
  })
}

test "the conductor's own files stay put when the charts come back" {
  in_dead_zone(key => {
    run_with(mistyped(key))
    own: List<(Text, Text)> = [("shopping.txt", "milk"), ("earlier/notes.txt", "tea")]
    for (name, text) in own { host("train").write_file("charts/{name}", text) }
    run_with(key)
    expect_files(own + both_shown)
  })
}

test "a handheld that can't move a chart back says why, and the next start finishes the job" {
  in_dead_zone(key => {
    run_with(mistyped(key))
    in_the_way: Path = "charts/T1.{each("BIRCH", "CEDAR")}.txt"
    host("train").run_function(() => io.make_folders(in_the_way))
    heal_network()
    status = office("status T1")
    for _ in 0..2 {
      handheld = switch_on(key)
      expect handheld.wait_for_exit(10s) == 1
      expect handheld.stderr()
        == "handheld: can't get the folder ready for this key: \"{in_the_way.display()}\": it already exists\n"
    }

    expect office("status T1") == status

    host("train").run_function(() => io.remove(in_the_way))
    partition([host("train")])
    run_with(key)
    expect_files(both_shown)
    expect fetched_with(key).is_empty()
  })
}

test "wherever either start is killed, one more start with the right key has both charts" {
  in_dead_zone(key => {
    is_second_start = each(false, true)
    if is_second_start { run_with(mistyped(key)) }

    operation = each(1..=250)
    (_, killed) = sim.pause_at_file_operation(
      operation,
      1m,
      () => {
        handheld = switch_on(if is_second_start { key } else { mistyped(key) })
        wait(1s)
        handheld.signal(:kill)
      },
      caller => sim.kill(caller),
    )

    if operation == 250 { expect killed is none }  // So no operation was left out.
    run_with(key)
    expect_files(both_shown)
    expect fetched_with(key).is_empty()
  })
}

test "deleting earlier leaves no passenger's name, and the charts are then fetched whole" {
  in_dead_zone(key => {
    run_with(mistyped(key))
    host("train").run_function(() => io.remove_tree("charts/earlier"))
    expect count_files_containing("Passenger", on: host("train")) == 0
    run_with(key)
    expect_files([])
    expect fetched_with(key) == birch_heading + cedar_heading
    expect_files(both_shown)
  })
}

// ## Yesterday's key as well

// Runs T1 for a day, and returns its key once the handheld has saved all twelve of its charts.
fn run_daily_trip(day: Str) -> Credential {
  stops = List.filled_by(12, i => stop("S{i}", i, "09:{10 + i}"))
  expect office(trip_command(stops: stops)) == "OK"
  for i in 0..12 {
    expect office(chart_command(1, none, ["{day} Guest {i}"], "S{i}")) == "OK"
  }

  key = new_key("ann")
  for _ in 0..3 { run_with(key) }
  expect pages_in_view().size == 12
  key
}

fn pages_in_view() -> Map<Text, Text> {
  var pages = visible_files()
  pages.retain((name, _) => not name.starts_with("earlier/"))
  pages
}

test "today's charts all come back after yesterday's key and a mistyped one" {
  with_server(() => {
    monday = run_daily_trip("Monday")
    mondays_pages = pages_in_view()
    expect office("end T1") == "OK"
    tuesday = run_daily_trip("Tuesday")
    tuesdays_pages = pages_in_view()

    partition([host("train")])
    for _ in 0..each(1, 2) {
      run_with(monday)
      expect pages_in_view() == mondays_pages
      run_with(mistyped(tuesday))
      expect pages_in_view().is_empty()
    }

    run_with(tuesday)
    expect pages_in_view() == tuesdays_pages
    expect fetched_with(tuesday).is_empty()

    host("train").run_function(() => io.remove_tree("charts/earlier"))
    expect count_files_containing("Monday", on: host("train")) == 0
  })
}
