// Runs the built server at its limits: the longest line, the most stops, the largest crew and the
// largest chart. These handhelds report as fast as they're answered.
import exec
import net
import settings
import tasks
import /share/chart { Chart }
import /share/transfer { burst_blocks }
import /share/units { Meters }
import /share/wire { Credential, max_datagram_size }
import /src/handheld/folder
import /src/handheld/inbox { Inbox }

const token = "0123456789abcdef0123456789abcdef"
const stops = 200
const crew = 32
const seats = 2_000

fn ask(office: net.Conn, command: Str) -> Text {
  office.add("{command}\n".bytes)
  var reply = List<u8>()
  while not reply.ends_with("\n") { reply.extend(office.next() else panic("the server hung up")) }
  (reply.utf8_lossy().strip_prefix("OK") else panic("a command was refused")).trim()
}

fn json_list(count: Int, item: fn(Int) -> Text) -> Text {
  "[{List.filled_by(count, i => item(i)).join(",")}]"
}

// The JSON below is written with single quotes, to save escaping.
fn trip_command(start: Moment) -> Text {
  stop_list = json_list(
    stops,
    i => "\{'station':'S{i}','km':{i * 10_000 / (stops - 1)},'arrives':'{start + 1h * i}'}",
  )
  crew_list =
    json_list(crew, i => "\{'name':'c{i}','coaches':{json_list(32, j => "'{coach(i, j)}'")}}")
  "trip \{'name':'T','stops':{stop_list},'conductors':{crew_list}}".replace("'", "\"")
}

fn coach(conductor: Int, number: Int) -> Text { "{conductor}-{number}".pad_start(24, 'C') }

fn chart_command(stop: Int, edition: Int, final_due: Moment?, passengers: Int) -> Text {
  status = if final_due is some(due) { "'provisional','final_due':'{due}'" } else { "'final'" }
  name = "{edition}".repeat(100)
  seat_list = json_list(
    passengers,
    i => "\{'coach':'{coach(0, 0)}','seat':{i},'name':'{name}','to':'{"S".repeat(24)}'}",
  )
  "chart \{'trip':'T','station':'S{stop}','edition':{edition},'status':{status},'seats':{seat_list}}".replace(
    "'",
    "\"",
  )
}

type Phone { socket: net.Socket, key: Credential, inbox: Inbox = Inbox(1) }

// Plays one round, and returns the chart that it completed, if any.
fn Phone.round(edit self, position: Meters) -> Chart? {
  _ = Udp.write(@socket, @key.seal(:report(@inbox.report(position))))
  loop {
    var datagram = List<u8>()
    received = tasks.limit_waits(30s, () => Udp.receive(@socket, edit datagram, max_datagram_size))
    if received is not :ok(_, _) { panic("a report wasn't answered") }
    some(:reply(reply)) = @key.open(datagram) else panic("that isn't a reply")
    if @inbox.receive(reply) is some(ready) { return ready }
    if reply.content is :idle | :challenge(_) or reply.slot == burst_blocks - 1 { return none }
  }
}

fn Phone.next_chart(edit self, position: Meters) -> Chart {
  for _ in 0..200 { return @round(position) else continue }
  panic("no chart came")
}

fn timed<E>(what: Str, work: fn() fails E) fails E {
  began = Clock.monotonic()
  work()
  Console.print("{what}: {Clock.monotonic() - began}")
}

fn main() {
  program = Env.get("PROGRAM") else panic("PROGRAM isn't set")
  port = settings.port("PORT") else panic("PORT isn't set")
  command = exec.any_program("env", [
    "OFFICE_TOKENS=office:{token}",
    copy Str(program),
    "--listen",
    "127.0.0.1:{port}",
  ])
  :started(server) = exec.start(command, exec.Start { output: :pipe, error: :inherit })
    else panic("the server didn't start")
  if Exec.stream(server, :output)?.next() is none { panic("the server didn't start") }

  office = net.connect("127.0.0.1", port)
  start = Clock.now()
  for line in ["auth {token}", trip_command(start)] { _ = ask(office, line) }
  var phones = List<Phone>()
  for i in 0..crew {
    :ok(socket) = Udp.connect("127.0.0.1", port) else panic("no socket")
    key = Credential.from_hex(ask(office, "key T c{i}")) else panic("no key")
    phones.push(Phone { socket, key })
  }

  timed("mapping 20,000 cells", () => {
    for cell in reverse 0..20_001 { _ = phones[1].round(Meters(cell * 500)) }
  })

  timed("publishing 199 full charts", () => {
    for stop in 1..stops {
      _ = ask(office, chart_command(stop, 1, start + 1h * stop - 30m, seats))
    }
  })

  timed("640 reports, each planning 199 charts", () => {
    tasks.each(edit phones, (_, phone) => {
      for _ in 0..20 {
        if phone.round(0) is not none { panic("the server should have waited") }
      }
    })
  })

  timed("the status and the map", () => {
    if ask(office, "status T").count("waiting") != crew * (stops - 1) { panic("wrong status") }
    if not ask(office, "map").contains(`"bytes_per_second":2048`) { panic("wrong map") }
  })

  timed("two editions of the largest chart", () => {
    for (edition, final_due) in [(2, some(start + 2h)), (3, none)] {
      _ = ask(office, chart_command(1, edition, final_due, seats))
      ready = phones[0].next_chart(0)
      if ready.seats.size != seats or ready.label.edition != edition { panic("wrong chart") }
    }
  })

  timed("the outlook", () => {
    if ask(office, "outlook T").count("publish_by") != stops - 2 { panic("wrong outlook") }
  })

  timed("the largest correction, ahead of the last stop's missing chart", () => {
    _ = ask(office, chart_command(2, 2, start + 3h, seats))
    _ = phones[0].next_chart(0)
    for stop in [stops - 1, 2] { _ = ask(office, chart_command(stop, 3, none, seats)) }
    if phones[0].next_chart(0).label.station != "S2" { panic("wrong order") }
  })

  var largest = copy phones[0].inbox.trays[1].ready else panic("it was just fetched")
  charts = folder.open("charts", phones[0].key)
  timed("saving 200 of the largest chart", () => {
    for stop in 0..stops {
      largest.label.station = "S{stop}"
      charts.save(u8(stop), largest)
    }
  })

  timed("finding them after a restart", () => {
    if charts.saved_charts().size != stops { panic("a saved chart is missing") }
  })

  timed("putting them away for another key", () => { _ = folder.open("charts", phones[1].key) })
  other = folder.open("charts", phones[1].key)
  for stop in 0..stops {
    largest.label.station = "S{stop}"
    other.save(u8(stop), largest)
  }

  timed("putting that key's away too", () => { _ = folder.open("charts", phones[2].key) })
  timed("bringing the first key's back", () => { _ = folder.open("charts", phones[0].key) })
  if charts.saved_charts().size != stops { panic("a chart didn't come back") }

  timed("ending the trip", () => { _ = ask(office, "end T") })

  if exec.stop(server, :term, 10s) is not :exited(0) { panic("the server didn't stop cleanly") }
}
