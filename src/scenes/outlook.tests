// What `outlook` tells the office, as conductors report and the clock moves on.
import tasks
import server/scenarios { move_clock, write_bytes }
import /share/samples { at_time, names_filling }
import /share/units { Meters }
import /src/handheld/inbox { Inbox }
import ./commands { Conductor, Stop, ann, ash, chart_command, stop, trip_command }
import ./phone { Phone, greeted_phone }
import ./scene { new_key, office, restart_server, with_server }

with scenarios

const long_route: List<Stop> = [ash, stop("BIRCH", 20), stop("CEDAR", 30)]
const long_trip = trip_command(stops: long_route)
const trip_for_ann = trip_command("T1", long_route, [Conductor { ..ann, coaches: ["A", "B"] }])

// The clock moves by whole milliseconds, and mustn't stop short of the second.
fn set_clock(clock: Str) { move_clock(at_time(clock) - Clock.now().round_down(1ms)) }

// The scene begins at 08:40, on a line whose signal ends at km 6. BIRCH has a provisional chart of
// two bursts.
fn before_departure(trip: Str, scene: fn()) {
  with_server(() => {
    expect office(trip) == "OK"
    var scout = greeted_phone("ann")
    scout.travel(0, 6_000)
    set_clock("08:40:00")
    for command in ["end T1", trip, chart_command(1, "09:15", names_filling(2))] {
      expect office(command) == "OK"
    }

    scene()
  })
}

// The whole reply, given the end of BIRCH's entry, when CEDAR has no chart.
fn birch_is(state: Str) -> Text {
  `OK [{"station":"BIRCH","state":` + state + `},{"station":"CEDAR","state":"unpublished"}]`
}

const ann_at_risk = birch_is(`"at_risk","conductors":["ann"]`)

fn open_until(clock: Str) -> Text { birch_is("\"open\",\"publish_by\":\"2027-03-01T{clock}Z\"") }

// The train is ten minutes late. Ann has the provisional chart, and reports from km 2 at 09:12.
fn running_late(scene: fn(edit Phone)) {
  before_departure(trip_for_ann, () => {
    var phone = greeted_phone("ann")
    while phone.round() != ["idle"] {}
    set_clock("09:12:00")
    _ = phone.round(2_000)
    scene(edit phone)
  })
}

test "the office is told when a final is needed, whether or not the conductor has reported" {
  before_departure(trip_for_ann, () => {
    reply = `OK [{"station":"BIRCH","state":"open","publish_by":"2027-03-01T09:04:30Z"},`
      + `{"station":"CEDAR","state":"unpublished"}]`
    expect office("outlook T1") == reply
    var phone = greeted_phone("ann")
    expect office("outlook T1") == reply
    _ = phone.round(0)
    expect office("outlook T1") == reply
  })
}

test "the outlook names the conductors at risk, and needs a sign-in and a known trip" {
  with_server(() => {
    for command in [long_trip, chart_command(1, "09:15", ["Asha"])] {
      expect office(command) == "OK"
    }

    expect office("outlook T1") == birch_is(`"at_risk","conductors":["ann","bo"]`)
    for name in ["T9", "../T1", ""] {
      expect office("outlook {name}") == "ERR there's no such trip"
      expect office("status {name}") == "ERR there's no such trip"
    }

    expect write_bytes("stranger", "outlook T1\n", 5s).bytes() == "ERR not signed in\n"
  })
}

type Sequel = silence | no_position | handheld_restart

test "the outlook goes by the last position, however long ago it was given" {
  running_late(phone => {
    set_clock("09:13:00")
    match each(Sequel.all) {
      :silence => {}
      :no_position => expect phone.round() == ["idle"]
      :handheld_restart => {
        phone.inbox = Inbox(2)
        expect phone.round() == ["challenge"] and phone.round().has("block")
      }
    }

    set_clock("09:14:00")
    expect office("outlook T1") == open_until("09:14:30")
    set_clock("09:14:40")
    expect office("outlook T1") == ann_at_risk
  })
}

test "the outlook forgets what was heard before a restart of the server, or with an old key" {
  running_late(phone => {
    if each(false, true) {
      expect office(chart_command(2, none, names_filling(2))) == "OK"
      while phone.round() != ["idle"] {}
      expect office("outlook T1") == birch_is(`"delivered"`)
    }

    set_clock("09:13:00")
    if each(false, true) { restart_server() } else { _ = new_key("ann") }
    expect office("outlook T1") == ann_at_risk
  })
}

test "a published final is coming until its room is gone, and delivered once it's reported" {
  running_late(phone => {
    set_clock("09:14:00")
    expect office(chart_command(2, none, names_filling(2))) == "OK"
    expect office("outlook T1") == birch_is(`"coming"`)
    set_clock("09:14:45")
    expect office("outlook T1") == birch_is(`"coming"`)
    set_clock("09:15:10")
    expect office("outlook T1") == ann_at_risk

    (position, reply): (Meters, Text) = each((21_000, ann_at_risk), (21_001, birch_is(`"passed"`)))
    expect phone.fetch(position, _ => true).size == 1
    expect office("outlook T1") == reply
    _ = phone.round(position)
    expect office("outlook T1") == birch_is(`"delivered"`)
  })
}

test "clerks may ask for the outlook as conductors report, and asking changes nothing" {
  before_departure(long_trip, () => {
    var phones = [greeted_phone("ann"), greeted_phone("bo")]
    simulate(only: [], () => {
      _ = tasks.all(
        () => tasks.each(edit phones, (_, phone) => { _ = phone.round(0) }),
        () => tasks.map_index(2, i => {
          expect office("outlook T1", "clerk-{i}") == open_until("09:04:30")
        }),
      )
    })

    before = (office("status T1"), office("map"))
    expect office("outlook T1") == open_until("09:04:30")
    expect (office("status T1"), office("map")) == before
  })
}
