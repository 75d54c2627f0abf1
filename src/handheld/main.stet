// handheld --server HOST:PORT --charts DIR
//
// The conductor's end of the protocol. It reads the train's position from standard input, in
// kilometers with one on each line, and saves each chart once it's ready. Its key is HANDHELD_KEY.
import cli
import io
import net
import settings
import system
import tasks
import /share/chart { Chart }
import /share/transfer { round_time }
import /share/units { Meters }
import /share/wire { Credential, max_datagram_size }
import ./folder { Folder }
import ./inbox { Inbox }

// An old position would have the server counting on signal that's already behind the train.
const max_fix_age = 10s

data Options is cli.Cli {
  server: settings.Peer,  // the chart server
  charts: cli.File,       // the folder to save charts in
}

type Receiver { first: Meters? = none, latest: (Meters, MonotonicTime)? = none }

shared port Gps = Receiver { set_position, position, first_position }

fn Receiver.set_position(edit self, position: Meters, now: MonotonicTime) {
  if @first is none { @first = position }
  @latest = (position, now)
}

fn Receiver.first_position(self) -> Meters? { @first }

fn Receiver.position(self, now: MonotonicTime) -> Meters? {
  (position, taken) = try @latest
  if now - taken <= max_fix_age { position } else { none }
}

// If the input ends, the handheld goes on without a position.
fn read_positions() {
  io.each_stdin_line(line => {
    position =
      units.read_position(line) else return Log.line("ignoring a position that isn't 0 to 10000 km")
    Gps.set_position(position, Clock.monotonic())
  }) catch e {
    // It's canceled when the program is ending for some other reason.
    if not tasks.is_canceled() { Log.line("can't read positions: {e}") }
  }

  _ = tasks.sleep(forever)
}

fn save(charts: Folder, stop: u8, ready: Chart) {
  if charts.save(stop, ready) { Console.print(ready.label.heading()) }
}

// Reports once a round. Returns if the socket stops working, as it may when the network changes.
fn report_on(socket: net.Socket, key: Credential, edit inbox: Inbox, charts: Folder) {
  // Only what the inbox makes of a signed reply is saved.
  claim before Inbox.receive(_, reply) {
    last Credential.open returned some(:reply(opened)) and opened == reply
  }

  claim before Folder.save(_, stop, page) {
    last Inbox.receive(_, reply) returned some(ready)
      and identical(ready, page)
      and reply.content is :block(block)
      and block.transfer.stop == stop
  }

  // No chart is passed over, since the next reply waits until it's saved.
  claim before Inbox.receive(_, _) { is_last_chart_saved() }

  // Only the inbox's own reports are sent.
  claim before Credential.seal(_, message) {
    last Inbox.report returned report and message == :report(report)
  }

  claim before Udp.write(_, datagram) {
    last Credential.seal returned sealed and sealed == datagram
  }

  loop {
    invariant is_last_chart_saved()

    round_end = Clock.monotonic() + round_time
    report = inbox.report(Gps.position(Clock.monotonic()), Gps.first_position())
    if Udp.write(socket, key.seal(:report(report))) is not :sent { return }

    while Clock.monotonic() < round_end {
      invariant is_last_chart_saved()

      var datagram = List<u8>()
      match tasks.limit_waits(
        round_end - Clock.monotonic(),
        () => Udp.receive(socket, edit datagram, max_datagram_size),
      ) {
        :ok(_, _) => {}
        :refused | :timed_out => continue
        :closed | :canceled | :malformed => return
      }

      some(:reply(reply)) = key.open(datagram) else continue

      // If this fails, the program ends before it can report the chart as ready.
      if inbox.receive(reply) is some(ready) { save(charts, inbox.current_stop, ready) }
    }
  }
}

spec fn is_last_chart_saved() -> Bool {
  if last Inbox.receive returned some(ready) {
    last Folder.save(_, _, page) returned _ and identical(page, ready)
  }
}

fn stay_in_touch(server: settings.Peer, key: Credential, charts: Folder) {
  // Each chart, or a higher edition of it, is on disk before any report names it.
  claim before Inbox.report(_, _, _) { is_last_chart_saved() }

  // It begins with the charts that this folder still has, and no others.
  claim before Inbox.new(_, held) {
    last Folder.saved_charts(from) returned saved
      and identical(from, charts)
      and identical(saved, held)
  }

  var inbox = Inbox(u32(Random.below(1 << 32)), charts.saved_charts())
  loop {
    if Udp.connect(server.host, server.port) is :ok(socket) {
      report_on(socket, key, edit inbox, charts)
    } else {
      // The round still counts, since the gap is what shows a dead zone.
      _ = inbox.report(none, Gps.first_position())
    }

    if tasks.sleep(round_time) is not :woke { return }
  }
}

// No report is signed or sent while the folder may still have the charts of any key but the signer.
claim before Credential.seal(signer, _) { folder.open(_, signer) returned _ }
claim before Udp.write(_, _) { folder.open returned _ }

// One folder is opened, for the key that checks every reply, and charts are kept nowhere else.
claim before folder.open(_, _) { not folder.open called }
claim before Credential.open(checker, _) { folder.open(_, checker) returned _ }

claim before Folder.save(into, _, _) {
  any folder.open(_, _) returned opened { identical(opened, into) }
}

claim before Folder.saved_charts(from) {
  any folder.open(_, _) returned opened { identical(opened, from) }
}

claim never uses files except [folder.open, Folder.saved_charts, Folder.save]

fn main() -> u8 {
  system.private_file_modes()  // The charts have passengers' names.
  options = cli.read<Options>("handheld")
  key = Credential.from_hex(settings.secret("HANDHELD_KEY")?.expose() else "")
    else fail cli.invalid("handheld", "HANDHELD_KEY has to be a key from the office")
  charts = folder.open(options.charts.path(), key) catch e {
    return io.report(1, "handheld: can't get the folder ready for this key: {e}")
  }

  with Gps = Receiver {} {
    tasks.cancel_when(() => stay_in_touch(options.server, key, charts), read_positions)
  }

  0
}
