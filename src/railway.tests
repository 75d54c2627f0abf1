// A line and its trip, for the tests that call the server's modules with no network. The train
// leaves km 0 at 09:00, and does a kilometer a minute.
import /share/samples { at_time }
import /share/units { Kilometers, Name }
import /share/wire { Credential }
import ./coverage { Sample, Tally }
import ./state { Handheld, State }
import ./trip { Conductor, Stop, Trip }

pub const ann = Conductor { name: "ann", coaches: ["A"] }
pub const bo = Conductor { name: "bo", coaches: ["B"] }

pub const anns_handheld = Handheld {
  trip: "T1",
  conductor: ann,
  credential: Credential { id: List.filled(8, 0), secret: List.filled(32, 0) },
}

const departure = at_time("09:00")

pub fn minute(n: Int) -> Moment { departure + 1m * n }

pub fn stop_at(station: Name, km: Int) -> Stop {
  Stop { station, km: Kilometers.units(km * 1_000), arrives: minute(km), departs: none }
}

// Teaches the map that an earlier trip had full signal in these cells.
pub fn give_signal(edit state: State, cells: [Int]) {
  tally = Tally { rounds: 15, answered: 15, bursts: 1, blocks: 8 }
  state.learn(0, cells.map(cell => Sample { cell, tally }))
}

// T1 runs from ASH to BIRCH (km 20) and CEDAR (km 30). The signal lasts for the first `signal_km`.
pub fn sample_line(signal_km: Size = 6, crew: List<Conductor> = [ann, bo]) -> State {
  var state = State.new()
  stops: List<Stop> = [stop_at("ASH", 0), stop_at("BIRCH", 20), stop_at("CEDAR", 30)]
  state.add_trip(Trip { name: "T1", stops, conductors: crew })
  give_signal(edit state, List.filled_by(signal_km * 2, cell => cell))
  state
}
