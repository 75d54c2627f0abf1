// Charts and messages for tests.
import ./chart { Chart, Edition, Label, Passenger, Seat, Status }
import ./units { Name }
import ./wire { Heard, Report }

pub const provisional: Status = :provisional(Moment.epoch())

// Each pair is a seat in coach A, and its passenger.
pub fn chart_of(
  edition: Edition,
  status: Status,
  seats: [(u16, Text)],
  station: Name = "BIRCH",
) -> Chart {
  Chart {
    label: Label { trip: "T1", station, edition, status },
    seats: Map.of(
      seats,
      ((number, name)) => (Seat { coach: "A", number }, Passenger { name, to: "ELM" }),
    ),
  }
}

// A chart whose passengers have names that no other edition's have.
pub fn crowded_chart(edition: Edition, status: Status, passengers: u16) -> Chart {
  chart_of(
    edition,
    status,
    List.filled_by(passengers, i => (u16(i), "Passenger {i} of edition {edition}")),
  )
}

pub const first_report = Report {
  boot: 1,
  round: 1,
  token: 0,
  position: none,
  heard: Heard {},
  ready: [],
  progress: none,
}
