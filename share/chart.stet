// The chart of who boards at one station, and the corrections from one edition of it to another.
import bytes { Bytes }
import sha256
import ./units { Name }

pub type Edition = u16 where it >= 1
pub type Status = provisional(final_due: Moment) | final

// Every chart has a label, which has no default and travels with it.
pub data Label { trip: Name, station: Name, edition: Edition, status: Status }

pub data Seat { coach: Name, number: u16 }
pub data Passenger { name: PassengerName, to: Name }

// With a line break or an escape code, a name could pass for a chart's heading.
pub type PassengerName = Text
  where 1 <= it.size <= 100 and not it.chars.any(c => c.is_unsafe_to_print() or c < ' '),
    "must be 1 to 100 bytes, with no control characters"

pub data Chart { label: Label, seats: Map<Seat, Passenger> }
pub Chart is Bytes

// Returns the part of the chart that a conductor of these coaches gets.
pub fn Chart.for_coaches(self, coaches: [Name]) -> Chart {
  claim result.label == @label
  claim every seat: Seat {
    result.seats.get(seat) == if coaches.has(seat.coach) { @seats.get(seat) } else { none }
  }

  var seats = copy @seats
  seats.retain((seat, _) => coaches.has(seat.coach))
  Chart { label: @label, seats }
}

// ## Corrections

// A server that's restored from a backup may use a label again, for other seats. So a correction
// has its base's digest too.
pub data Correction {
  base: Label,  // the edition that this was made for
  base_digest: [u8; 32],
  label: Label,  // the edition that it makes
  freed: Set<Seat>,
  booked: Map<Seat, Passenger>,
}

// This is of the page, since that doesn't depend on the order in which the seats were booked.
pub fn Chart.digest(self) -> [u8; 32] { sha256.sha256(@page()) }

pub fn correction(from: Chart, to: Chart) -> Correction {
  claim result.base == from.label and result.base_digest == from.digest()
  claim result.label == to.label
  claim every seat: Seat { occupant_after(result, from, seat) == to.seats.get(seat) }

  // It names no seat but those that changed.
  claim every seat: Seat {
    (result.freed.has(seat) or result.booked.has(seat))
      == (from.seats.get(seat) != to.seats.get(seat))
  }

  var freed = Set<Seat>(), booked = copy to.seats
  for seat, _ in from.seats {
    invariant every other: Seat {
      freed.has(other)
        == (from.seats.has(other) and not _rest.has(other) and not to.seats.has(other))
    }

    if not to.seats.has(seat) { freed.add(seat) }
  }

  booked.retain((seat, passenger) => from.seats.get(seat) != passenger)
  Correction { base: from.label, base_digest: from.digest(), label: to.label, freed, booked }
}

// Returns none if the correction was made for any other edition, station, trip or seats.
pub fn Chart.corrected(self, by: Correction) -> Chart? {
  claim (result is not none) == (by.base == @label and by.base_digest == @digest())
  claim if result is some(chart) {
    chart.label == by.label
      and every seat: Seat { chart.seats.get(seat) == occupant_after(by, self, seat) }
  }

  if by.base != @label or by.base_digest != @digest() { return none }
  var seats = copy @seats
  seats.retain((seat, _) => not by.freed.has(seat))
  for seat, passenger in by.booked { seats.put(seat, passenger) }
  Chart { label: by.label, seats }
}

pub spec fn occupant_after(change: Correction, chart: Chart, seat: Seat) -> Passenger? {
  if change.booked.has(seat) { return change.booked.get(seat) }
  if change.freed.has(seat) { none } else { chart.seats.get(seat) }
}

// A conductor who gets corrections ends up with the same chart as one who gets it whole.
pub proof fn correcting_gives_the_newer_edition(from: Chart, to: Chart) {
  claim from.corrected(correction(from, to)) == to
}

// ## What the conductor reads

pub fn Label.heading(self) -> Text {
  claim if @status is :final {
    result.starts_with("FINAL")
  } else {
    result.starts_with("PROVISIONAL")
  }

  subject = "chart for {@station}, trip {@trip}, edition {@edition}"
  match @status {
    :provisional(_) => "PROVISIONAL {subject} (corrections to follow)"
    :final => "FINAL {subject}"
  }
}

pub fn Chart.page(self) -> Text {
  claim result.starts_with(if @label.status is :final { "FINAL" } else { "PROVISIONAL" })

  // Every passenger is on the page, and it has room for nobody else.
  claim every seat, passenger in @seats { result.contains(seat_line(seat, passenger)) }
  claim result.size == @label.heading().size + 1 + @lines().sum(line => line.size)

  heading = @label.heading() + "\n"
  lines = @lines()
  heading + lines.join("")
}

fn Chart.lines(self) -> List<Text> {
  claim result.size == @seats.size
  claim every seat, passenger in @seats { result.has(seat_line(seat, passenger)) }

  @seats.entry_list()
    .sorted_by(entry => (entry.key.coach[..], entry.key.number))
    .map(entry => seat_line(entry.key, entry.value))
}

fn seat_line(seat: Seat, passenger: Passenger) -> Text {
  "{seat.coach} {seat.number}\t{passenger.name}\tto {passenger.to}\n"
}
