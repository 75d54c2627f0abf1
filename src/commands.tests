// Builds the office's commands. These types are the tests' own and have no limits, so they can also
// spell a command that the server has to refuse.
import json { Json }
import /share/samples { at_time }

// ## Trips

pub data Stop { station: Text, km: Int, arrives: Moment, departs: Moment? = none }
pub data Conductor { name: Text, coaches: List<Text> }
data Trip is Json { name: Text, stops: List<Stop>, conductors: List<Conductor> }

// Unless a time is given, the train leaves km 0 at 09:00 and does a kilometer a minute.
pub fn stop(station: Str, km: Int, arrives: Str? = none) -> Stop {
  Stop {
    station,
    km,
    arrives: if arrives is some(clock) { at_time(clock) } else { at_time("09:00") + 1m * km },
  }
}

pub const ash = stop("ASH", 0)
pub const birch = stop("BIRCH", 10)
pub const ann = Conductor { name: "ann", coaches: ["A"] }
pub const bo = Conductor { name: "bo", coaches: ["B"] }

pub fn trip_command(
  name: Str = "T1",
  stops: List<Stop> = [ash, birch],
  conductors: List<Conductor> = [ann, bo],
) -> Text {
  "trip {json.encode(Trip { name, stops, conductors })}"
}

// ## Charts

pub data Booking { coach: Text, seat: Int, name: Text, to: Text = "ELM" }

pub data Publication is Json {
  trip: Text = "T1",
  station: Text = "BIRCH",
  edition: Int = 1,
  status: Text? = "final",
  final_due: Moment? = none,
  seats: List<Booking> = [],
}

pub fn Publication.command(self) -> Text { "chart {json.encode(self)}" }
