// The charting office's connection: a line of text for each command, over TCP. A command that
// changes something is answered only once the change is on disk.
import error
import json
import net
import shared_state
import server/auth_throttle
import server/config
import server/listener
import server/rules
import /share/chart { Chart }
import /share/units { Name }
import /share/wire { Credential }
import ./last_heard
import ./overview
import ./publication { Mistake }
import ./session { Sessions }
import ./state { Refusal, State, database }
import ./trip { Flaw, Trip }

const max_sign_in_size = 1_024
const max_line_size = 1 << 20

pub const options: listener.Options = listener.Options {
  idle_timeout: 5m,
  request_read_timeout: 30s,
  shutdown_timeout: 4s,
}

data UnknownCommand {}

pub fn handle_connection(edit connection: listener.Connection, tokens: config.Tokens) {
  claim before run_command(_) { auth_throttle.verify_token_text returned :valid(_) }

  connection.mark_idle()
  if not sign_in(edit connection, tokens) { return connection.send("ERR not signed in\n") }
  connection.send("OK\n")
  loop {
    connection.mark_idle()
    line = connection.read_line(max_line_size)
    reply = run_command(line) catch e {
      match e {
        // The client may be speaking another protocol, so its later lines mustn't run.
        UnknownCommand(_) => return connection.send("ERR unknown command\n")
        json.Error(problem) => "ERR {problem}"
        Flaw(flaw) => "ERR {flaw.message}"
        Mistake(mistake) => "ERR {mistake.message}"
        Refusal(refusal) => "ERR {refusal.message}"
        error.Error(failure) => {
          Log.line("can't save a change: {failure}")
          "ERR that may not have been saved, so send it again"
        }
      }
    }

    connection.send("{reply}\n")
  }
}

// The protocol has no message for most ways that a connection ends.
pub fn send_goodbye(socket: net.Conn, reason: listener.EndReason) {
  if reason is :too_long { _ = Net.write(socket, "ERR the line is too long\n") }
}

fn sign_in(edit connection: listener.Connection, tokens: config.Tokens) -> Bool {
  line = connection.read_line(max_sign_in_size)
  token = line.strip_prefix("auth ")?.utf8() else return false
  auth_throttle.verify_token_text(connection.socket, token, tokens) is :valid(_)
}

fn run_command(line: [u8]) -> Text {
  text = line.utf8() else fail UnknownCommand {}
  match text.cut(' ') {
    ("trip", some(body)) => add_trip(json.decode_strict<Trip>(body))
    ("chart", some(body)) => publish(publication.read_chart(body))
    ("key", some(words)) => {
      [trip, conductor] = words.words().list() else fail UnknownCommand {}
      issue_key(trip_name(trip), conductor)
    }
    ("status", some(name)) => "OK {overview.trip_status(database.state(), trip_name(name))}"
    ("outlook", some(name)) =>
      "OK {overview.trip_outlook(database.state(), trip_name(name), Clock.now())}"
    ("map", none) => "OK {overview.signal_map(database.state())}"
    ("end", some(name)) => end_trip(trip_name(name))
    ("cancel", some(name)) => cancel_trip(trip_name(name))
    else => fail UnknownCommand {}
  }
}

fn trip_name(text: Str) -> Name { Name.of(text) else fail Refusal.no_such_trip }

fn add_trip(trip: Trip) -> Text {
  if trip.flaw() is some(flaw) { fail flaw }
  database.change(rules.no_caller(), (state, _) => state.add_trip(trip))
  "OK"
}

fn end_trip(name: Name) -> Text {
  saved = database.state()
  run = saved.run(name)
  silence = last_heard.final_silence(saved, run.trip)
  database.change(rules.no_caller(), (state, _) => {
    if silence is some(unheard) and state.has_run(run) { state.learn_silence(run.serial, unheard) }
    state.remove_trip(name)
  })

  forget_revoked_sessions()
  "OK"
}

// The train didn't run the rest of its route, so its silence says nothing of the signal there.
fn cancel_trip(name: Name) -> Text {
  claim State.learn never called and State.learn_silence never called

  database.change(rules.no_caller(), (state, _) => state.remove_trip(name))
  forget_revoked_sessions()
  "OK"
}

fn publish(whole: Chart) -> Text {
  database.change(rules.no_caller(), (state, _) => state.publish(whole))
  "OK"
}

fn issue_key(trip: Name, conductor: Str) -> Text {
  credential = Credential.random()
  database.change(rules.no_caller(), (state, _) => state.issue_key(trip, conductor, credential))
  forget_revoked_sessions()
  "OK {credential.hex()}"
}

// This only frees memory. A report's key is looked up before its session is.
fn forget_revoked_sessions() {
  saved = database.state()
  shared_state.change(
    Sessions,
    (registry, _) => registry.sessions.retain((id, _) => saved.handheld(id) is not none),
  )
}
