// The stored data, and the rules that every change to it has to follow.
import server/saved_state
import server/store
import /share/units { Name }
import ./trip { Trip }

const max_trips = 10_000

pub table Refusal | message: Str {
  trip_exists     | "a different trip has that name"
  too_many_trips  | "there are too many trips, so end some"
}

// A name can be used again once its trip has ended, but a serial number never is.
pub data Run { serial: Int, trip: Trip }

pub type State {
  runs: store.Table<Name, Run> = store.Table(max_rows: max_trips),
  last_serial: Int = 0,
}

pub State is store.Tables

pub const database = saved_state.Database<State>.new()

pub State is saved_state.Stored {
  fn rules(_before: State, _after: State, edit _tx: saved_state.Tx) {}
}

// Adding the same trip again changes nothing, so the office can repeat an unanswered request.
pub fn State.add_trip(edit self, trip: Trip) fails Refusal {
  if @runs.get(trip.name) is some(run) {
    if run.trip != trip { fail :trip_exists }
    return
  }

  if @runs.size() >= max_trips { fail :too_many_trips }
  @last_serial += 1
  @runs.insert(trip.name, Run { serial: @last_serial, trip })
}
