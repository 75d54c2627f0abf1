// The real handheld, with a server that's restored from a backup and so has forgotten some
// editions.
import server/scenarios { becomes_true, kill, main_host, start, wait }
import /share/transfer { round_time }
import ./commands { chart_command, sample_trip, vacant }
import ./scene { expected_page, fetch, new_key, office, page_of, switch_on, with_server }

with scenarios

type Backup { files: Map<Text, List<u8>> }

fn back_up() -> Backup {
  kill()
  files = main_host().edit_disk(disk => copy disk.files)
  start([])
  Backup { files }
}

fn Backup.restore(self) {
  kill()
  main_host().edit_disk(disk => disk.files = @files)
  start([])
}

// Publishes BIRCH's chart, and returns the page that it should make.
fn publish(edition: Int, final_due: Str?, passengers: [Text]) -> Text {
  expect office(chart_command(edition, final_due, passengers)) == "OK"
  expected_page("BIRCH", edition, final_due is none, passengers)
}

// Until then, the page has to stay as it is.
fn expect_page_to_become(wanted: Str) {
  before = page_of("BIRCH")
  expect becomes_true(30s, () => page_of("BIRCH") != before)
  expect page_of("BIRCH") == wanted
}

// A whole chart of these takes two bursts, and a correction of a few seats takes one.
const regulars: List<Text> =
  List.filled_by(100, i => "Passenger {i + 1} of the early morning train")

test "a final has its own passengers, though the edition before it was published twice" {
  with_server(() => {
    expect office(sample_trip) == "OK"
    key = new_key("ann")
    _ = publish(1, "09:05", regulars)
    backup = back_up()
    second = publish(2, "09:05", regulars + ["Asha Rao"])
    handheld = fetch(key, bursts: 2)
    expect page_of("BIRCH") == second

    backup.restore()
    if each(false, true) {
      handheld.signal(:kill)
      _ = switch_on(key)
    }

    _ = publish(2, "09:05", regulars + [vacant, "Bo Lind"])
    expect_page_to_become(publish(3, none, regulars + [vacant, "Bo Lind", "Cy Moss"]))
    wait(round_time)
    expect office("status T1").contains(`"state":"ready","has":{"final":3}`)
  })
}

test "an edition that was half fetched before a restore doesn't keep out a lower one" {
  with_server(() => {
    expect office(sample_trip) == "OK"
    key = new_key("ann")
    backup = back_up()
    _ = publish(5, "09:05", regulars)
    _ = fetch(key, bursts: 1)
    backup.restore()
    expect_page_to_become(publish(1, none, regulars))
  })
}

test "a final whose number is too low reaches the handheld only with a new key" {
  with_server(() => {
    expect office(sample_trip) == "OK"
    key = new_key("ann")
    _ = publish(1, "09:05", [])
    backup = back_up()
    empty_seats = List.filled(6, copy vacant)
    fifth = publish(5, "09:05", empty_seats + ["Bo Lind"])
    handheld = fetch(key, bursts: 1)
    expect page_of("BIRCH") == fifth

    backup.restore()
    final = publish(2, none, empty_seats + ["Cy Moss"])
    wait(8s)
    expect page_of("BIRCH") == fifth
    expect office("status T1").contains(`"state":"ready","has":{"provisional":5}`)

    handheld.signal(:kill)
    _ = fetch(new_key("ann"), bursts: 1)
    expect page_of("BIRCH") == final
  })
}

test "with no restore, each change of one seat comes as a correction" {
  with_server(() => {
    expect office(sample_trip) == "OK"
    _ = publish(1, "09:05", [vacant] + regulars)
    _ = fetch(new_key("ann"), bursts: 2)

    // The handheld learns of seat 1 last, though the office lists it first.
    for edition, passenger in ["Asha Rao", "Bo Lind"] {
      page = publish(edition + 2, "09:05", [passenger] + regulars)
      wait(round_time)
      expect page_of("BIRCH") == page
    }
  })
}

// ## Any history of restores

// A draft changes two of the regulars' seats. A large one can't come in one burst.
data Draft { skipped: Skip, guest: Guest, is_due_late: Bool, is_large: Bool }
type Skip = Int where 0 <= it <= 1
type Guest = Int where 0 <= it <= 2

fn Draft.passengers(self) -> List<Text> {
  var passengers = if @is_large { regulars + regulars + regulars } else { copy regulars }
  passengers[@guest] = "Guest"
  passengers[@guest + 3] = vacant
  passengers
}

// One edition that a restore undoes, and how long the handheld has to fetch it.
data Lost { draft: Draft, is_final: Bool, rounds: Rounds }
type Rounds = Int where 0 <= it <= 3

// After the restore, the office may use a number again before it publishes a higher one.
data Incident { lost: Lost, is_handheld_restarted: Bool, reused: Draft?, higher: Draft }
type Incidents = List<Incident> where 1 <= it.size <= 2

// Every page that the office has published, with its edition.
type Archive { editions: Map<Text, Int> = Map(), newest: Int = 0 }

fn Archive.publish(edit self, edition: Int, draft: Draft, is_final: Bool = false) -> Text {
  due = if draft.is_due_late { "09:06" } else { "09:05" }
  page = publish(edition, if is_final { none } else { due }, draft.passengers())
  @editions[page] = edition
  @newest = edition
  page
}

fn Archive.shown(self) -> Int {
  page = page_of("BIRCH") else panic("the page is missing")
  @editions.get(page) else panic("the office never published that page")
}

test "whatever a restore undoes, a higher edition makes exactly its own page" (
  incidents: Incidents,
) {
  with_server(() => {
    expect office(sample_trip) == "OK"
    key = new_key("ann")
    var archive = Archive {}
    _ = archive.publish(1, Draft { skipped: 0, guest: 0, is_due_late: false, is_large: false })
    var handheld = fetch(key, bursts: 2)
    for incident in incidents {
      backup = back_up()
      kept = archive.newest
      wait(round_time)  // The handheld answers a new challenge.
      lost = incident.lost
      _ = archive.publish(kept + 1 + lost.draft.skipped, lost.draft, lost.is_final)
      wait(round_time * lost.rounds)

      backup.restore()
      if incident.is_handheld_restarted {
        handheld.signal(:kill)
        handheld = switch_on(key)
      }

      held = archive.shown()
      if incident.reused is some(draft) and held > kept { _ = archive.publish(held, draft) }
      expect_page_to_become(archive.publish(held + 1 + incident.higher.skipped, incident.higher))
    }
  })
}
