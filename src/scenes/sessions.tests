// Whose reports are answered: keys, challenges, replays, and changes of address.
import tasks
import server/scenarios { checkpoint, kill, send_sigterm, start }
import /share/samples { first_report }
import /share/wire { Credential }
import /src/handheld/inbox { Inbox }
import ./commands { chart_command, sample_trip }
import ./phone { greeted_phone, transmit }
import ./scene { new_key, office, with_chart }

with scenarios

test "conductors who report at once each get their own coach, as the office publishes" {
  with_chart(() => {
    var phones = [greeted_phone("ann"), greeted_phone("bo")]
    simulate(only: [], () => {
      _ = tasks.all(
        () => tasks.each(edit phones, (_, phone) => { _ = phone.round() }),
        () => { expect office(chart_command(2, none, ["Ben"])) == "OK" },
      )
    })

    for edit phone in phones { _ = phone.round() }
    expect phones[0].passengers() == ["Ben"] and phones[1].passengers() == ["Zed"]
  })
}

test "a stranger, a forger and the holder of a revoked key get no reply" {
  with_chart(() => {
    revoked = new_key("ann")
    key = new_key("ann")
    forged = Credential { ..key, secret: revoked.secret }
    expect transmit("x", "hello").is_empty()
    expect transmit("x", revoked.seal(:report(first_report))).is_empty()
    expect transmit("x", forged.seal(:report(first_report))).is_empty()

    [challenge] = transmit("x", key.seal(:report(first_report))) else panic("no challenge")
    expect transmit("x", challenge).is_empty()
    expect office("end T1") == "OK"
    expect transmit("x", key.seal(:report(first_report))).is_empty()
  })
}

test "a key that was in use gets nothing once it's replaced, or its trip's name is used again" {
  with_chart(() => {
    var phone = greeted_phone("ann")
    expect phone.round() == ["block"]
    if each(true, false) {
      _ = new_key("ann")
    } else {
      for command in ["end T1", sample_trip] { expect office(command) == "OK" }
    }

    expect office(chart_command(2, none, ["Ben"])) == "OK"
    expect phone.round().is_empty()
    kill()
    start([])
    expect phone.round().is_empty()
  })
}

test "a replayed report gets at most one datagram, which is smaller than itself" {
  with_chart(() => {
    var phone = greeted_phone("ann")
    expect phone.round() == ["block"]
    recorded = copy phone.last_sent
    for name in ["ann", "spy"] { expect transmit(name, recorded).is_empty() }

    phone.inbox = Inbox(2)  // The handheld restarts, and so do its round numbers.
    expect phone.round() == ["challenge"] and phone.round() == ["block"]
    for name in ["ann", "spy"] {
      expect transmit(name, recorded) is [reply] and reply.size < recorded.size
    }

    expect phone.round() == ["idle"]
  })
}

test "a handheld carries on after its address changes or the server restarts" {
  with_chart(() => {
    var phone = greeted_phone("ann")
    expect phone.round() == ["block"]
    expect office(chart_command(2, none, ["Ben"])) == "OK"
    if each(true, false) {
      phone.name = "elsewhere"
    } else {
      kill()
      start([])
    }

    expect phone.round() == ["challenge"] and phone.round() == ["block"]
    expect phone.passengers() == ["Ben"]
  })
}

test "a shutdown doesn't wait for the handhelds" {
  with_chart(() => {
    _ = greeted_phone("ann")
    since = checkpoint()
    send_sigterm()
    expect since.exit_codes() == [0] and checkpoint().at - since.at < 1_000
  })
}
