// Charts and messages for tests.
import time
import ./chart { Chart, Edition, Label, Passenger, Seat, Status }
import ./transfer { Parcel, burst_blocks }
import ./units { Name }
import ./wire { Heard, Report }

// Returns a time such as "09:05" or "09:04:30", on the day that a test's clock begins.
pub fn at_time(clock: Str) -> Moment {
  seconds = if clock.count(":") == 1 { ":00" } else { "" }
  time.parse("2027-03-01T{clock}{seconds}Z") else panic("not a time")
}

pub const provisional: Status = :provisional(Moment.epoch())

// Each pair is a seat in coach A, and its passenger.
pub fn chart_of(
  edition: Edition,
  status: Status,
  seats: [(u16, Text)],
  station: Name = "BIRCH",
) -> Chart {
  Chart {
    label: Label { trip: "T1", station, edition, status },
    seats: Map.of(
      seats,
      ((number, name)) => (Seat { coach: "A", number }, Passenger { name, to: "ELM" }),
    ),
  }
}

// A chart whose passengers have names that no other edition's have.
pub fn crowded_chart(edition: Edition, status: Status, passengers: u16) -> Chart {
  chart_of(
    edition,
    status,
    List.filled_by(passengers, i => (u16(i), "Passenger {i} of edition {edition}")),
  )
}

// Returns passengers whose chart nearly fills that many bursts, for up to ten.
pub fn names_filling(bursts: Size) -> List<Text> { List.filled(bursts * 33, "x".repeat(100)) }

pub fn chart_filling(bursts: Size, edition: Edition, status: Status, station: Name) -> Chart {
  names = names_filling(bursts)
  chart_of(edition, status, List.filled_by(names.size, i => (u16(i), names[i])), station)
}

pub const first_report = Report {
  boot: 1,
  round: 1,
  token: 0,
  position: none,
  heard: Heard {},
  ready: [],
  progress: none,
}

test "a chart fills as many bursts as it says" {
  bursts = each(1..=10)
  whole = chart_filling(bursts, 1, provisional, "BIRCH")
  expect Int(Parcel(1, :whole(whole)).transfer.block_count).ceil_div(burst_blocks) == bursts
}
