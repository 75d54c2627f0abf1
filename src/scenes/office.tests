// The office's connection, and the trips, charts and keys that it takes or refuses.
import tasks
import server/scenarios { power_loss, start, write_bytes }
import /share/samples { at_time }
import ./commands {
  Booking, Conductor, Publication, Stop, ann, ash, birch, bo, chart_command, sample_trip, stop,
  trip_command,
}
import ./scene { new_key, office, token, with_server }

with scenarios

const other_crews_trip = trip_command(conductors: [Conductor { ..ann, name: "cy" }, bo])

test "a trip is kept through a power failure, and can be sent twice" {
  with_server(() => {
    expect office(sample_trip) == "OK"
    power_loss()
    start([])
    expect office(other_crews_trip) == "ERR a different trip has that name"
    expect office(sample_trip) == "OK"
  })
}

test "a trip that makes no sense is refused" {
  with_server(() => {
    expect office(trip_command(stops: [ash, stop("ASH", 10)])) == "ERR a station is listed twice"
    expect office(trip_command(conductors: [ann, Conductor { ..bo, name: "ann" }]))
      == "ERR a conductor is listed twice"
    expect office(trip_command(stops: [ash, Stop { ..birch, km: 0 }]))
      == "ERR the stops must run one way along the line"
    expect office(trip_command(stops: [ash, stop("BIRCH", 10, "09:00")]))
      == "ERR each stop must be reached after the one before it is left"
    expect office(trip_command(stops: [ash, Stop { ..birch, km: -1 }]))
      .starts_with(`ERR "stops[1].km"`)
  })
}

test "a stop's halt counts when the timetable is checked" {
  with_server(() => {
    (departs, reply) = each(
      ("09:09", "OK"),
      ("09:10", "ERR each stop must be reached after the one before it is left"),
      ("08:59", "can't depart before it arrives"),
    )

    halt = Stop { ..ash, departs: at_time(departs) }
    expect office(trip_command(stops: [halt, birch])).ends_with(reply)
  })
}

test "nothing runs without the office's token" {
  with_server(() => {
    first_line = each("auth wrong", "auth ", sample_trip)
    reply = write_bytes("stranger", "{first_line}\n{sample_trip}\n", 5s)
    expect reply.bytes() == "ERR not signed in\n" and reply.is_closed()
    expect office(other_crews_trip) == "OK"
  })
}

test "a line that isn't a command closes the connection" {
  with_server(() => {
    reply = write_bytes("office", "auth {token}\nhello\n{sample_trip}\n", 5s)
    expect reply.bytes() == "OK\nERR unknown command\n" and reply.is_closed()
  })
}

test "a command with the wrong number of words closes the connection too" {
  with_server(() => {
    expect office(sample_trip) == "OK"
    expect write_bytes("clerk", "auth {token}\n", 5s).bytes() == "OK\n"
    reply = write_bytes("clerk", "{each("key T1", "map T1")}\ncancel T1\n", 5s)
    expect reply.bytes() == "ERR unknown command\n" and reply.is_closed()
    expect office("status T1").starts_with("OK")
  })
}

test "a trip may be as large as the limits, and no larger" {
  with_server(() => {
    stops = List.filled_by(201, i => stop("S{i}", i))
    expect office(trip_command("T1", stops: stops[..200])) == "OK"
    expect office(trip_command("T2", stops)) == "ERR must have 1 to 200 stops"

    crew = List.filled_by(33, i => Conductor { name: "c{i}", coaches: ["A"] })
    expect office(trip_command("T3", conductors: crew[..32])) == "OK"
    expect office(trip_command("T4", conductors: crew)) == "ERR must have 1 to 32 conductors"

    expect office(trip_command("T".repeat(24))) == "OK"
    expect office(trip_command("T".repeat(25))).starts_with(`ERR "name"`)
  })
}

test "a chart may be as large as the limits, and no larger" {
  with_server(() => {
    expect office(sample_trip) == "OK"
    seats = List.filled_by(2_001, i => Booking { coach: "A", seat: i + 1, name: "Asha" })
    expect office(Publication { seats }.command()) == "ERR must have at most 2000 seats"
    expect office(Publication { seats: seats[..2_000] }.command()) == "OK"

    for edition in [0, 65_536] {
      expect office(Publication { station: "ASH", edition }.command()).starts_with(`ERR "edition"`)
    }

    expect office(Publication { station: "ASH", edition: 65_535 }.command()) == "OK"
  })
}

test "a line that's over the limit is refused, and what follows it doesn't run" {
  with_server(() => {
    padded = sample_trip + " ".repeat((1 << 20) + 1 - sample_trip.size)
    reply = write_bytes("office", "auth {token}\n{padded}\n{sample_trip}\n", 5s)
    expect reply.bytes() == "OK\nERR the line is too long\n" and reply.is_closed()
    expect office("end T1") == "ERR there's no such trip"
  })
}

test "editions only move forward, and stop at the final one" {
  with_server(() => {
    expect office(sample_trip) == "OK"
    for _ in 0..2 { expect office(chart_command(2, "09:05", ["Asha"])) == "OK" }
    expect office(chart_command(2, "09:05", ["Ben"]))
      == "ERR that edition was published with different contents"
    expect office(chart_command(1, "09:05", [])) == "ERR a later edition has been published"
    expect office(chart_command(3, none, ["Ben"])) == "OK"
    expect office(chart_command(4, none, [])) == "ERR the final chart has been published"
  })
}

test "a chart that makes no sense is refused" {
  with_server(() => {
    asha = Booking { coach: "A", seat: 1, name: "Asha" }
    chart = Publication { seats: [asha] }
    expect office(chart.command()) == "ERR there's no such trip"
    expect office(sample_trip) == "OK"
    for (mistaken, reply) in [
      (Publication { ..chart, station: "OAK" }, "ERR the trip doesn't stop there"),
      (
        Publication { seats: [Booking { ..asha, name: "Zed" }, asha] },
        "ERR a seat is listed twice",
      ),
      (
        Publication { seats: [Booking { ..asha, coach: "C" }, asha] },
        "ERR a seat is in a coach that has no conductor",
      ),
      (Publication { ..chart, status: "provisional" }, "ERR a provisional chart needs a final_due"),
      (Publication { ..chart, final_due: at_time("09:05") }, "ERR a final chart has no final_due"),
    ] {
      expect office(mistaken.command()) == reply
    }

    no_status = `chart {"trip":"T1","station":"BIRCH","edition":1,"seats":[]}`
    expect office(no_status).starts_with(`ERR "status"`)
  })
}

test "a trip that has ended leaves no charts for the next one of its name" {
  with_server(() => {
    for command in [sample_trip, chart_command(1, none, ["Asha"]), "end T1"] {
      expect office(command) == "OK"
    }

    expect office("end T1") == "ERR there's no such trip"
    for command in [sample_trip, chart_command(1, "09:05", ["Ben"])] {
      expect office(command) == "OK"
    }
  })
}

test "when two clerks publish the same edition at once, only one succeeds" {
  with_server(() => {
    expect office(sample_trip) == "OK"
    replies = simulate(only: [], () => {
      tasks.map_index(2, i => office(chart_command(1, "09:05", ["Guest {i}"]), "clerk-{i}"))
    })

    expect replies.sorted() == ["ERR that edition was published with different contents", "OK"]
  })
}

test "whatever fails, a confirmed chart is kept, and an unconfirmed one can be sent again" {
  with_server(() => {
    expect office(sample_trip) == "OK"
    command = chart_command(1, none, ["Asha"])
    if simulate(() => office(command)) != "OK" { expect office(command) == "OK" }
    expect office(chart_command(2, none, [])) == "ERR the final chart has been published"
  })
}

test "keys are issued only for a trip's own conductors, and each is new" {
  with_server(() => {
    expect office("key T1 ann") == "ERR there's no such trip"
    expect office(sample_trip) == "OK"
    expect office("key T1 cy") == "ERR the trip has no such conductor"
    expect new_key("ann").secret != new_key("ann").secret
  })
}
