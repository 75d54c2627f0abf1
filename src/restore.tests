// The real handheld, with a server that's restored from a backup and so has forgotten some
// editions.
import server/scenarios { becomes_true, kill, main_host, start, wait }
import /share/transfer { round_time }
import ./scene {
  chart_command, expected_page, fetch, new_key, office, page_of, sample_trip, switch_on, vacant,
  with_server,
}

with scenarios

type Backup { files: Map<Text, List<u8>> }

fn back_up() -> Backup {
  kill()
  files = main_host().edit_disk(disk => copy disk.files)
  start([])
  Backup { files }
}

fn Backup.restore(self) {
  kill()
  main_host().edit_disk(disk => disk.files = @files)
  start([])
}

// Publishes BIRCH's chart, and returns the page that it should make.
fn publish(edition: Int, final_due: Str?, passengers: [Text]) -> Text {
  expect office(chart_command(edition, final_due, passengers)) == "OK"
  expected_page("BIRCH", edition, final_due is none, passengers)
}

// Until then, the page has to stay as it is.
fn expect_page_to_become(wanted: Str) {
  before = page_of("BIRCH")
  expect becomes_true(30s, () => page_of("BIRCH") != before)
  expect page_of("BIRCH") == wanted
}

// A whole chart of these takes two bursts, and a correction of a few seats takes one.
const regulars: List<Text> =
  List.filled_by(100, i => "Passenger {i + 1} of the early morning train")

test "a final has its own passengers, though the edition before it was published twice" {
  with_server(() => {
    expect office(sample_trip) == "OK"
    key = new_key("ann")
    _ = publish(1, "09:05", regulars)
    backup = back_up()
    second = publish(2, "09:05", regulars + ["Asha Rao"])
    handheld = fetch(key, bursts: 2)
    expect page_of("BIRCH") == second

    backup.restore()
    if each(false, true) {
      handheld.signal(:kill)
      _ = switch_on(key)
    }

    _ = publish(2, "09:05", regulars + [vacant, "Bo Lind"])
    expect_page_to_become(publish(3, none, regulars + [vacant, "Bo Lind", "Cy Moss"]))
    wait(round_time)
    expect office("status T1").contains(`"state":"ready","has":{"final":3}`)
  })
}

test "an edition that was half fetched before a restore doesn't keep out a lower one" {
  with_server(() => {
    expect office(sample_trip) == "OK"
    key = new_key("ann")
    backup = back_up()
    _ = publish(5, "09:05", regulars)
    _ = fetch(key, bursts: 1)
    backup.restore()
    expect_page_to_become(publish(1, none, regulars))
  })
}

test "with no restore, each change of one seat comes as a correction" {
  with_server(() => {
    expect office(sample_trip) == "OK"
    _ = publish(1, "09:05", [vacant] + regulars)
    _ = fetch(new_key("ann"), bursts: 2)

    // The handheld learns of seat 1 last, though the office lists it first.
    for edition, passenger in ["Asha Rao", "Bo Lind"] {
      page = publish(edition + 2, "09:05", [passenger] + regulars)
      wait(round_time)
      expect page_of("BIRCH") == page
    }
  })
}
