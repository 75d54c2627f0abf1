// The train leaves ASH at 09:00, and does a kilometer a minute to BIRCH (km 20) and CEDAR (km 30).
// The signal ends at km 6, so there's room for seven and a half bursts in each cell up to km 5.5.
import /share/chart { Edition, Passenger, Seat }
import /share/samples { at_time, chart_filling, first_report, provisional }
import ./railway { ann, sample_line, stop_at }
import ./trip { Stop }

fn reported(position: Meters, clock: Str, ready: List<Edition?>) -> News {
  News { report: Report { ..first_report, ready }, fix: Fix { position, at: at_time(clock) } }
}

fn entries(state: State, news: [News], clock: Str) -> List<Entry> {
  of_trip(state, state.run("T1").trip, news, at_time(clock))
}

// Returns BIRCH's prospect and CEDAR's, when Ann is the only conductor.
fn for_ann(state: State, news: News, clock: Str) -> List<Prospect> {
  entries(state, [news], clock).map(entry => entry.prospect)
}

fn open(clock: Str) -> Prospect { :open(at_time(clock)) }

test "a final is needed 30 s before the last cell that its bursts can start in" {
  (bursts, clock) = each((2, "09:04:30"), (7, "09:04:30"), (8, "09:04:00"))
  final_due = at_time(each("00:00:00", "09:02:00", "23:00:00"))
  news = each(News {}, reported(0, "08:40:00", []))
  var state = sample_line(crew: [ann])
  state.publish(chart_filling(bursts, 1, :provisional(final_due), "BIRCH"))
  expect for_ann(state, news, "08:40:00") == [open(clock), :unpublished]
}

test "on a line that the map doesn't know, every chart is at risk" {
  var state = sample_line(signal_km: 0, crew: [ann])
  state.publish(chart_filling(2, 1, provisional, "BIRCH"))
  expect entries(state, [News {}], "08:40:00")[0]
    == Entry { station: "BIRCH", prospect: :at_risk, at_risk: ["ann"] }
}

test "each final that a conductor lacks takes up room, even if she has its provisional chart" {
  var state = sample_line(crew: [ann])
  for station in ["BIRCH", "CEDAR"] { state.publish(chart_filling(4, 1, provisional, station)) }
  for news in [News {}, reported(0, "08:40:00", [none, 1, 1])] {
    expect for_ann(state, news, "08:40:00") == [open("09:04:00"), open("09:04:30")]
  }

  state.publish(chart_filling(4, 2, :final, "CEDAR"))
  expect for_ann(state, reported(0, "08:40:00", [none, 1, 1]), "08:40:00")
    == [open("09:04:00"), :coming]
  expect for_ann(state, reported(0, "08:40:00", [none, 1, 2]), "08:40:00")
    == [open("09:04:30"), :delivered]
}

test "the origin's chart has no entry, but takes up room until it's left behind" {
  var state = sample_line(signal_km: 2, crew: [ann])
  state.publish(chart_filling(2, 1, provisional, "ASH"))
  state.publish(chart_filling(6, 1, :final, "BIRCH"))
  expect for_ann(state, reported(1_000, "09:01:00", []), "09:01:00") == [:at_risk, :unpublished]
  expect for_ann(state, reported(1_001, "09:01:00", []), "09:01:00") == [:coming, :unpublished]
}

test "the time suits every conductor, and those who have no room are named" {
  var state = sample_line(), whole = chart_filling(2, 1, provisional, "BIRCH")
  for seat, passenger in chart_filling(8, 1, provisional, "BIRCH").seats {
    whole.seats.put(Seat { ..seat, coach: "B" }, passenger)
  }

  state.publish(whole)
  (clock, prospect, at_risk): (Str, Prospect, List<Name>) = each(
    ("08:40:00", open("09:04:00"), []),
    ("09:04:00", open("09:04:00"), []),
    ("09:04:10", :at_risk, ["bo"]),
    ("09:04:40", :at_risk, ["ann", "bo"]),
  )

  expect entries(state, [News {}, News {}], clock)[0]
    == Entry { station: "BIRCH", prospect, at_risk }
}

test "a conductor doesn't count once they have the final, or have left its station behind" {
  var state = sample_line()
  gone = reported(21_001, "09:01:00", [])
  expect entries(state, [gone, gone], "09:01:00")[0].prospect == :passed
  expect entries(state, [gone, News {}], "09:01:00")[0].prospect == :unpublished

  state.publish(chart_filling(2, 1, :final, "BIRCH"))
  served = reported(19_000, "09:01:00", [none, 1])
  expect entries(state, [served, gone], "09:01:00")[0].prospect == :passed
  expect entries(state, [each(served, gone), News {}], "09:01:00")[0].prospect == :coming
}

test "a late train's forecast runs from its last position, and a published final needs no notice" {
  var state = sample_line(crew: [ann])
  state.publish(chart_filling(2, 1, provisional, "BIRCH"))
  late = reported(2_000, "09:12:00", [none, 1])
  expect for_ann(state, late, "09:14:00")[0] == open("09:14:30")
  expect for_ann(state, late, "09:14:40")[0] == :at_risk

  state.publish(chart_filling(2, 2, :final, "BIRCH"))
  for clock in ["09:14:00", "09:14:45", "09:15:00"] {
    expect for_ann(state, late, clock)[0] == :coming
  }

  expect for_ann(state, late, "09:15:10")[0] == :at_risk
  expect for_ann(state, reported(2_000, "09:12:00", [none, 2]), "09:15:10")[0] == :delivered
  expect for_ann(state, reported(21_000, "09:31:00", [none, 1]), "09:31:00")[0] == :at_risk
  expect for_ann(state, reported(21_001, "09:31:00", [none, 1]), "09:31:00")[0] == :passed
}

test "a time is a whole second, and is never in the past" {
  var state = sample_line(crew: [ann])
  state.publish(chart_filling(2, 1, provisional, "BIRCH"))
  late = reported(2_000, "09:12:00.700", [])
  expect for_ann(state, late, "09:14:30")[0] == open("09:14:30")
  expect for_ann(state, late, "09:14:30.001")[0] == :at_risk
}

test "a trip with one stop has no entries" {
  trip = Trip { name: "T1", stops: [stop_at("ASH", 0)], conductors: [ann] }
  expect of_trip(sample_line(crew: [ann]), trip, [News {}], at_time("08:40:00")).is_empty()
}

test "a station that's reached far in the future has a time, which is before then" {
  var state = sample_line(signal_km: 30, crew: [ann])
  state.publish(chart_filling(2, 1, provisional, "BIRCH"))
  length = 24h * each(20_000, 2_000_000)
  birch = Stop { ..stop_at("BIRCH", 20), arrives: at_time("09:00:00") + length }
  trip = Trip { name: "T1", stops: [stop_at("ASH", 0), birch], conductors: [ann] }
  :open(publish_by) =
    of_trip(state, trip, [News {}], at_time("08:40:00"))[0].prospect else panic("it has no time")

  // The forecast cuts a leg of over 70 years short, which errs on the early side.
  last_cell = birch.arrives - length / 40
  expect if length < 24h * 365 * 70 {
    publish_by == last_cell - 30s
  } else {
    publish_by < last_cell
  }
}
