// Builds the office's commands. These types are the tests' own and have no limits, so they can also
// spell a command that the server has to refuse.
import json { Json }
import /share/samples { at_time }

// ## Trips

pub data Stop { station: Text, km: Int, arrives: Moment, departs: Moment? = none }
pub data Conductor { name: Text, coaches: List<Text> }
data Trip is Json { name: Text, stops: List<Stop>, conductors: List<Conductor> }

// Unless a time is given, the train leaves km 0 at 09:00 and does a kilometer a minute.
pub fn stop(station: Str, km: Int, arrives: Str? = none) -> Stop {
  Stop {
    station,
    km,
    arrives: if arrives is some(clock) { at_time(clock) } else { at_time("09:00") + 1m * km },
  }
}

pub const ash = stop("ASH", 0)
pub const birch = stop("BIRCH", 10)
pub const cedar = stop("CEDAR", 20)
pub const ann = Conductor { name: "ann", coaches: ["A"] }
pub const bo = Conductor { name: "bo", coaches: ["B"] }

pub fn trip_command(
  name: Str = "T1",
  stops: List<Stop> = [ash, birch],
  conductors: List<Conductor> = [ann, bo],
) -> Text {
  "trip {json.encode(Trip { name, stops, conductors })}"
}

pub const sample_trip = trip_command()
pub const trip_to_cedar = trip_command(stops: [ash, birch, cedar])

// The sample trip, with up to nine halts on the way. H1 is at km 1, H2 at km 2, and so on.
pub fn trip_with_halts(count: Size) -> Text {
  trip_command(stops: [ash] + List.filled_by(count, i => stop("H{i + 1}", i + 1)) + [birch])
}

// ## Charts

pub data Booking { coach: Text, seat: Int, name: Text, to: Text = "ELM" }

pub data Publication is Json {
  trip: Text = "T1",
  station: Text = "BIRCH",
  edition: Int = 1,
  status: Text = "final",
  final_due: Moment? = none,
  seats: List<Booking> = [],
}

pub fn Publication.command(self) -> Text { "chart {json.encode(self)}" }

// In a list of passengers, this leaves a seat empty.
pub const vacant = ""

// Publishes a chart with these passengers in coach A, and Zed in coach B. It's final unless it has
// a time, such as "09:05", when the final one is due.
pub fn chart_command(
  edition: Int,
  final_due: Str?,
  passengers: [Text],
  station: Str = "BIRCH",
  trip: Str = "T1",
) -> Text {
  var seats: List<Booking> = [Booking { coach: "B", seat: 1, name: "Zed" }]
  for i, name in passengers {
    if name != vacant { seats.push(Booking { coach: "A", seat: i + 1, name }) }
  }

  status = if final_due is none { "final" } else { "provisional" }
  due = final_due.map(clock => at_time(clock))
  Publication { trip, station, edition, status, final_due: due, seats }.command()
}
