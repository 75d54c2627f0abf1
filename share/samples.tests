// Charts for tests.
import ./chart { Chart, Edition, Label, Passenger, Seat, Status }
import ./units { Name }

pub const provisional: Status = :provisional(Moment.epoch())

// Each pair is a seat in coach A, and its passenger.
pub fn chart_of(
  edition: Edition,
  status: Status,
  seats: [(u16, Text)],
  station: Name = "BIRCH",
) -> Chart {
  Chart {
    label: Label { trip: "T1", station, edition, status },
    seats: Map.of(
      seats,
      ((number, name)) => (Seat { coach: "A", number }, Passenger { name, to: "ELM" }),
    ),
  }
}
