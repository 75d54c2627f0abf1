import server/scenarios { power_loss, start, write_bytes }
import ./scene { office, sample_trip, token, with_server }

with scenarios

test "a trip is kept through a power failure, and can be sent twice" {
  with_server(() => {
    expect office(sample_trip) == "OK"
    power_loss()
    start([])
    expect office(sample_trip.replace("ann", "cy")) == "ERR a different trip has that name"
    expect office(sample_trip) == "OK"
  })
}

test "a trip that makes no sense is refused" {
  with_server(() => {
    expect office(sample_trip.replace("BIRCH", "ASH")) == "ERR a station is listed twice"
    expect office(sample_trip.replace("bo", "ann")) == "ERR a conductor is listed twice"
    expect office(sample_trip.replace(`"km":10`, `"km":0`))
      == "ERR the stops must run one way along the line"
    expect office(sample_trip.replace("09:10", "09:00"))
      == "ERR each stop must be reached after the one before it is left"
    expect office(sample_trip.replace(`"km":10`, `"km":-1`)).starts_with(`ERR "stops[1].km"`)
  })
}

test "nothing runs without the office's token" {
  with_server(() => {
    first_line = each("auth wrong", "auth ", sample_trip)
    reply = write_bytes("stranger", "{first_line}\n{sample_trip}\n", 5s)
    expect reply.bytes() == "ERR not signed in\n" and reply.is_closed()
    expect office(sample_trip.replace("ann", "cy")) == "OK"
  })
}

test "a line that isn't a command closes the connection" {
  with_server(() => {
    reply = write_bytes("office", "auth {token}\nhello\n{sample_trip}\n", 5s)
    expect reply.bytes() == "OK\nERR unknown command\n" and reply.is_closed()
  })
}
