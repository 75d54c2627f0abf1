// One folder of charts, as the real handheld is started with one key after another.
import server/scenarios { host, partition, wait }
import /share/wire { Credential }
import ./scene { chart_command, new_key, office, sample_trip, switch_on, with_server }

with scenarios

// Returns each file that the conductor sees in the folder or below it, by its path from there.
fn visible_files() -> Map<Text, Text> {
  host("train").edit_disk(disk => {
    var files = Map<Text, Text>()
    for path, contents in disk.files {
      if path.strip_prefix("charts/") is some(name) and not name.starts_with(".") {
        files.put(name, contents.utf8_lossy())
      }
    }

    files
  })
}

fn expect_files(pairs: [(Text, Text)]) { expect visible_files() == Map.of_pairs(pairs) }

// Runs the handheld for long enough to fetch what there is, and then kills it.
fn run_with(key: Credential) {
  handheld = switch_on(key)
  wait(10s)
  expect handheld.exit_code() is none
  handheld.signal(:kill)
}

fn publish_final(passenger: Str) { expect office(chart_command(1, none, [passenger])) == "OK" }

fn final_page(passenger: Str) -> Text {
  "FINAL chart for BIRCH, trip T1, edition 1\nA 1\t{passenger}\tto ELM\n"
}

// Ends T1, adds it again and returns its new key.
fn next_day() -> Credential {
  for command in ["end T1", sample_trip] { expect office(command) == "OK" }
  new_key("ann")
}

const monday = final_page("Monday Passenger")
const tuesday = final_page("Tuesday Passenger")

// The scene gets Monday's key, once the handheld has saved Monday's page and stopped.
fn after_monday(scene: fn(Credential)) {
  with_server(() => {
    expect office(sample_trip) == "OK"
    publish_final("Monday Passenger")
    key = new_key("ann")
    run_with(key)
    expect_files([("T1.BIRCH.txt", monday)])
    scene(key)
  })
}

test "a daily train's folder has only the day's chart, with or without signal" {
  after_monday(_ => {
    key = next_day()
    handheld = switch_on(key)
    wait(10s)
    expect_files([("earlier/T1.BIRCH.txt", monday)])

    publish_final("Tuesday Passenger")
    wait(10s)
    both_days: List<(Text, Text)> = [("T1.BIRCH.txt", tuesday), ("earlier/T1.BIRCH.txt", monday)]
    expect_files(both_days)

    handheld.signal(:kill)
    partition([host("train")])
    run_with(key)
    expect_files(both_days)

    run_with(next_day())
    expect_files([("earlier/T1.BIRCH.txt", tuesday)])
  })
}
