// One folder of charts, as the real handheld is started with one key after another.
import codec
import io
import server/scenarios { count_writes_containing, heal_network, host, partition, wait }
import /share/wire { Credential }
import ./commands { ash, birch, chart_command, sample_trip, trip_command }
import ./scene {
  expect_files, expected_heading, expected_page, new_key, office, run_with, switch_on, with_server,
}

with scenarios

fn cut_power() {
  host("train").power_loss()
  host("train").start()
}

fn publish_final(passenger: Str) { expect office(chart_command(1, none, [passenger])) == "OK" }

// Ends T1, adds it again and returns its new key.
fn next_day() -> Credential {
  for command in ["end T1", sample_trip] { expect office(command) == "OK" }
  new_key("ann")
}

const monday = expected_page("BIRCH", 1, true, ["Monday Passenger"])
const tuesday = expected_page("BIRCH", 1, true, ["Tuesday Passenger"])

// The scene gets Monday's key, once the handheld has saved Monday's page and stopped.
fn after_monday(scene: fn(Credential)) {
  with_server(() => {
    expect office(sample_trip) == "OK"
    publish_final("Monday Passenger")
    key = new_key("ann")
    run_with(key)
    expect_files([("T1.BIRCH.txt", monday)])
    scene(key)
  })
}

test "a daily train's folder has only the day's chart, with or without signal" {
  after_monday(_ => {
    key = next_day()
    handheld = switch_on(key)
    wait(10s)
    expect_files([("earlier/T1.BIRCH.txt", monday)])

    publish_final("Tuesday Passenger")
    wait(10s)
    both_days: List<(Text, Text)> = [("T1.BIRCH.txt", tuesday), ("earlier/T1.BIRCH.txt", monday)]
    expect_files(both_days)

    handheld.signal(:kill)
    partition([host("train")])
    run_with(key)
    expect_files(both_days)

    run_with(next_day())
    expect_files([("earlier/T1.BIRCH.txt", tuesday)])
  })
}

test "a replaced key's chart is moved, and then fetched again" {
  after_monday(_ => {
    key = new_key("ann")
    partition([host("train")])
    _ = switch_on(key)
    wait(10s)
    expect_files([("earlier/T1.BIRCH.txt", monday)])

    heal_network()
    wait(10s)
    expect_files([("T1.BIRCH.txt", monday), ("earlier/T1.BIRCH.txt", monday)])
  })
}

test "yesterday's key, used by mistake, changes places with today's and back again" {
  after_monday(old_key => {
    key = next_day()
    publish_final("Tuesday Passenger")
    run_with(key)
    partition([host("train")])
    for _ in 0..2 {
      run_with(old_key)
      expect_files([("T1.BIRCH.txt", monday), ("earlier/T1.BIRCH.txt", tuesday)])
      run_with(key)
      expect_files([("T1.BIRCH.txt", tuesday), ("earlier/T1.BIRCH.txt", monday)])
    }
  })
}

test "pages with no record of their key are moved, and the conductor's own files stay" {
  with_server(() => {
    cedar = expected_heading("CEDAR", 3, is_final: false, trip: "T2")
    own: List<(Text, Text)> = [
      ("shopping.txt", "milk"),
      ("my.notes.txt", "milk"),
      ("T1.ASH.txt", ""),
      ("T1.copy.txt", monday),
      ("T1.BIRCH.txt.bak", monday),
      ("T1.ELM.txt/T1.BIRCH.txt", monday),
      ("earlier/notes.txt", "tea"),
    ]
    for (name, text) in own + [("T1.BIRCH.txt", monday), ("T2.CEDAR.txt", cedar)] {
      host("train").write_file("charts/{name}", text)
    }

    run_with(Credential.random())
    expect_files(own + [("earlier/T1.BIRCH.txt", monday), ("earlier/T2.CEDAR.txt", cedar)])
  })
}

test "the key's secret is never written" {
  with_server(() => {
    secret = "thirty-two bytes that are secret"
    host("train").write_file("charts/T1.BIRCH.txt", monday)
    run_with(Credential { id: Random.bytes(8), secret: copy secret.bytes })
    for spelling in [secret, codec.hex(secret), codec.hex(secret).upper_ascii()] {
      expect count_writes_containing(spelling, on: host("train")) == 0
    }
  })
}

test "a handheld that can't move a chart says why, and the next start finishes the job" {
  after_monday(_ => {
    key = next_day()
    status = office("status T1")
    host("train").write_file("charts/earlier", "in the way")
    handheld = switch_on(key)
    expect handheld.wait_for_exit(10s) == 1
    expect handheld.stderr()
      == "handheld: can't get the folder ready for this key: \"charts/earlier\": it isn't a folder\n"
    expect office("status T1") == status
    expect_files([("T1.BIRCH.txt", monday), ("earlier", "in the way")])

    host("train").run_function(() => io.remove("charts/earlier"))
    run_with(key)
    expect_files([("earlier/T1.BIRCH.txt", monday)])
    expect office("status T1") != status
  })
}

// ## Any history of starts

type TripName = t1 | t2
type Station = ash | birch

type KeyChoice =
  | same
  | replaced            // a new key for the same trip
  | new_trip(TripName)  // The trip is ended, and this one is added.
  | previous            // the last key but one, which may have been revoked

// One run of the handheld, and what the office does before it.
data Shift {
  key: KeyChoice,
  published: (Station, Bool)?,  // the station that gets a chart, and whether it's final
  has_signal: Bool,
  ends_in_power_loss: Bool,
}

type Shifts = List<Shift> where it.size <= 6

// What the server has to give. No two of the charts that it ever has are alike.
type Depot {
  trip: Text = "T1",
  valid_key: Credential,
  pages: Map<Text, Text> = Map(),
  charts_published: Int = 0,
}

fn Depot.issue_key(edit self) -> Credential {
  @valid_key = new_key("ann", trip: @trip)
  @valid_key
}

fn Depot.begin_trip(edit self, name: TripName) -> Credential {
  expect office("end {@trip}") == "OK"
  @trip = name.name.upper_ascii()
  @pages.clear()
  expect office(trip_command(@trip)) == "OK"
  @issue_key()
}

fn Depot.publish(edit self, at: Station, is_final: Bool) {
  station = at.name.upper_ascii()
  name = "{@trip}.{station}.txt"
  if @pages.get(name) is some(page) and page.starts_with("FINAL") { return }

  @charts_published += 1
  edition = @charts_published
  command = chart_command(edition, if is_final { none } else { "09:05" }, ["Guest"], station, @trip)
  expect office(command) == "OK"
  @pages.put(name, expected_page(station, edition, is_final, ["Guest"], @trip))
}

test "a folder shows just what its last key fetched, and the rest is in earlier" (shifts: Shifts) {
  with_server(() => {
    expect office(sample_trip) == "OK"
    var depot = Depot { valid_key: new_key("ann") }
    var key = copy depot.valid_key, previous_key = copy key
    var shown = Map<Text, Text>(), earlier = Map<Text, (Credential, Text)>()
    var put_away = Map<Text, Map<Text, Text>>()  // each key's pages, whether or not they're in view
    for shift in shifts {
      next_key = match shift.key {
        :same => copy key
        :replaced => depot.issue_key()
        :new_trip(name) => depot.begin_trip(name)
        :previous => copy previous_key
      }

      if shift.published is some((station, is_final)) { depot.publish(station, is_final) }
      if next_key != key {
        previous_key = replace(edit key, next_key)
        put_away[previous_key.hex()] = shown
        earlier.retain((_, (by, _)) => by != key)
        for name, page in shown { earlier.put(name, (previous_key, page)) }
        shown = put_away.swap_remove(key.hex()) else Map()
      }

      if shift.has_signal and key == depot.valid_key { shown = copy depot.pages }

      if shift.has_signal { heal_network() } else { partition([host("train")]) }
      run_with(key)
      if shift.ends_in_power_loss { cut_power() }
      expect_files(
        shown.map((name, page) => (name, page))
          + earlier.map((name, (_, page)) => ("earlier/{name}", page))
      )
    }
  })
}
