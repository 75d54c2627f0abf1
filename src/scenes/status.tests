// What the office is shown of each conductor's handheld.
import server/scenarios { becomes_true, kill, start, wait }
import ./commands { Booking, Conductor, Publication, ann, bo, chart_command, trip_command }
import ./phone { greeted_phone }
import ./scene { fetch, new_key, office, page_of, run_with, switch_on, with_chart, with_server }

with scenarios

test "each conductor's page has their own coaches in order, and then the final is delivered" {
  with_server(() => {
    cy = Conductor { name: "cy", coaches: ["C"] }
    expect office(trip_command(conductors: [Conductor { ..ann, coaches: ["B", "A"] }, bo, cy]))
      == "OK"
    seats: List<Booking> = [
      Booking { coach: "B", seat: 2, name: "Bo Lind" },
      Booking { coach: "A", seat: 10, name: "Cy Moss" },
      Booking { coach: "A", seat: 9, name: "Asha Rao" },
    ]
    expect office(Publication { seats }.command()) == "OK"

    for (conductor, lines) in [
      ("ann", "A 9\tAsha Rao\tto ELM\nA 10\tCy Moss\tto ELM\nB 2\tBo Lind\tto ELM\n"),
      ("bo", "B 2\tBo Lind\tto ELM\n"),
      ("cy", ""),
    ] {
      run_with(new_key(conductor))
      expect page_of("BIRCH") == "FINAL chart for BIRCH, trip T1, edition 1\n{lines}"
    }

    expect office("outlook T1") == `OK [{"station":"BIRCH","state":"delivered"}]`
  })
}

test "a position is shown to the meter until it's old, and a line that isn't one is ignored" {
  with_server(() => {
    expect office(trip_command(conductors: [ann])) == "OK"
    handheld = fetch(new_key("ann"), bursts: 1)
    handheld.type_text("12.3456\nsoon\n-1\n10001\n")
    wait(4s)
    expect handheld.stderr().count("ignoring a position that isn't 0 to 10000 km") == 3
    expect office("status T1").contains(`"km":12.346`)

    wait(9s)
    status = office("status T1")
    expect status.contains(`"heard"`) and not status.contains(`"km"`)
    expect handheld.exit_code() is none
  })
}

test "after the server restarts, nothing is shown of a conductor until their next report" {
  with_server(() => {
    for command in [trip_command(conductors: [ann]), Publication {}.command()] {
      expect office(command) == "OK"
    }

    key = new_key("ann")
    ready = `{"station":"BIRCH","state":"ready","has":{"final":1}}`
    run_with(key)
    expect office("status T1").contains(ready)

    kill()
    start([])
    expect office("status T1") == `OK [{"conductor":"ann","charts":[]}]`
    _ = switch_on(key)
    expect becomes_true(5s, () => office("status T1").contains(ready))
  })
}

test "the office sees a chart as ready only once the handheld has acknowledged all of it" {
  with_chart(() => {
    var phone = greeted_phone("ann")
    expect office("status T1")
      == `OK [{"conductor":"ann","charts":[]},{"conductor":"bo","charts":[]}]`
    expect office(chart_command(2, "09:05", List.filled(200, "Asha"))) == "OK"
    for _ in 0..2 {
      expect phone.round().has("block")
      expect office("status T1").contains(`{"station":"BIRCH","state":"sending"}`)
    }

    expect phone.round() == ["idle"]
    expect office("status T1").contains(`"state":"ready","has":{"provisional":2}}`)
    expect office(chart_command(3, none, ["Ben"])) == "OK"
    expect phone.round() == ["block"]
    expect office("status T1").contains(`"state":"correcting","has":{"provisional":2}}`)
    expect phone.round() == ["idle"]
    expect office("status T1").contains(`"state":"ready","has":{"final":3}}`)
  })
}
