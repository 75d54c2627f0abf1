// An edition of a chart, as the office writes it.
import json { Json }
import /share/chart { Chart, Edition, Label, Passenger, PassengerName, Seat, Status }
import /share/units { Name }

const max_seats = 2_000

data Booking { coach: Name, seat: u16, name: PassengerName, to: Name }
type Kind = provisional | final

data Publication is Json {
  trip: Name,
  station: Name,
  edition: Edition,
  status: Kind,  // This has no default, so a chart can't be made final by an omission.
  final_due: Moment?,
  seats: List<Booking>,
} where seats.size <= max_seats, "must have at most 2000 seats"

pub table Mistake | message: Str {
  seat_taken      | "a seat is listed twice"
  no_due_time     | "a provisional chart needs a final_due"
  needless_time   | "a final chart has no final_due"
}

pub fn read_chart(body: Str) -> Chart {
  given = json.decode_strict<Publication>(body)
  status: Status = match (given.status, given.final_due) {
    (:provisional, some(due)) => :provisional(due)
    (:provisional, none) => fail Mistake.no_due_time
    (:final, some(_)) => fail Mistake.needless_time
    (:final, none) => :final
  }

  var seats = Map<Seat, Passenger>()
  for booking in given.seats {
    seat = Seat { coach: booking.coach, number: booking.seat }
    if seats.has(seat) { fail Mistake.seat_taken }
    seats.put(seat, Passenger { name: booking.name, to: booking.to })
  }

  label = Label { trip: given.trip, station: given.station, edition: given.edition, status }
  Chart { label, seats }
}
