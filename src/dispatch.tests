// These join the dispatcher to a handheld's inbox, with no network between them.
import /share/chart { Chart, Label, Passenger, Seat, Status }
import /share/samples { chart_filling, chart_of, crowded_chart }
import /share/units { Kilometers, Meters, Name }
import /share/wire { Reply }
import ./handheld/inbox { Inbox }
import ./railway { ann, anns_handheld, give_signal, minute, sample_line, stop_at }
import ./rider { Rider, Zone, zone_at }
import ./trip { Stop, Trip }

fn due(n: Int) -> Status { :provisional(minute(n)) }

// No transfer is interrupted here, so each report names all that have begun.
fn begun_in(report: Report) -> Unfinished {
  var begun = Unfinished()
  begun.observe(report)
  begun
}

fn blocks_for(state: State, report: Report, now: Moment) -> List<Block> {
  next_blocks(state, anns_handheld, report, begun_in(report), now)
}

fn standings_for(state: State, report: Report, now: Moment) -> List<Standing> {
  standings(state, anns_handheld, report, begun_in(report), now)
}

// Plays one round at that kilometer and minute. Returns the charts that it made ready.
fn exchange(state: State, edit inbox: Inbox, km: Int) -> List<Chart> {
  report = inbox.report(Meters(km * 1_000))
  var charts = List<Chart>()
  for block in blocks_for(state, report, minute(km)) {
    reply = Reply { boot: 1, round: report.round, slot: 0, content: :block(block) }
    if inbox.receive(reply) is some(ready) { charts.push(ready) }
  }

  charts
}

fn relabeled(whole: Chart, edition: Edition, status: Status, station: Name = "BIRCH") -> Chart {
  Chart { ..whole, label: Label { trip: "T1", station, edition, status } }
}

test "it waits for a final chart that's due while there's signal, and then sends only that" {
  var state = sample_line(signal_km: 10), inbox = Inbox(1)
  state.publish(crowded_chart(1, due(5), 10))
  expect exchange(state, edit inbox, 1).is_empty()
  state.publish(crowded_chart(2, :final, 10))
  expect exchange(state, edit inbox, 5) == [crowded_chart(2, :final, 10)]
}

test "it sends the provisional chart at once if the final is due in a dead or unknown stretch" {
  var state = sample_line(signal_km: each(0, 10)), inbox = Inbox(1)
  state.publish(crowded_chart(1, due(12), 10))
  expect exchange(state, edit inbox, 1) == [crowded_chart(1, due(12), 10)]
}

test "it stops waiting for an overdue final chart before the signal ends" {
  var state = sample_line(signal_km: 10), inbox = Inbox(1)
  state.publish(crowded_chart(1, due(5), 10))
  expect exchange(state, edit inbox, 8).is_empty()
  expect exchange(state, edit inbox, 9).size == 1
}

test "it doesn't wait when it doesn't know where the train is" {
  var state = sample_line(signal_km: 30), inbox = Inbox(1)
  state.publish(crowded_chart(1, due(5), 10))
  expect standings_for(state, inbox.report(none), minute(1))
    == [:unpublished, :sending, :unpublished]
}

test "a chart is still sent after its station" {
  var state = sample_line(signal_km: 30), inbox = Inbox(1)
  state.publish(crowded_chart(1, due(25), 10))
  expect exchange(state, edit inbox, 21).size == 1
}

test "a small change to a large chart takes one block, unless its base has been dropped" {
  var state = sample_line(signal_km: 0), inbox = Inbox(1)
  first = crowded_chart(1, due(12), 80)
  state.publish(first)
  expect exchange(state, edit inbox, 1) == [first]

  whole_size = Int(Parcel(1, :whole(first)).transfer.block_count)
  (newest, blocks) = each((32, 1), (33, whole_size))
  for number in 2..=newest { state.publish(relabeled(first, Edition(number), due(12))) }
  expect blocks_for(state, inbox.report(2_000), minute(2)).size == blocks
  expect exchange(state, edit inbox, 2) == [relabeled(first, Edition(newest), due(12))]
}

test "a transfer finishes even though a new edition comes out in every round" {
  var state = sample_line(signal_km: 0), inbox = Inbox(1), charts = List<Chart>()
  for number in 1..=4 {
    state.publish(crowded_chart(Edition(number), due(12), 300))
    charts.append(exchange(state, edit inbox, 1))
  }

  expect charts == [crowded_chart(1, due(12), 300)]
}

test "a correction that has begun gives way to a whole chart once its base is dropped" {
  var state = sample_line(signal_km: 0), inbox = Inbox(1)
  state.publish(crowded_chart(1, due(12), 0))
  _ = exchange(state, edit inbox, 1)
  state.publish(crowded_chart(2, due(12), 200))
  _ = exchange(state, edit inbox, 1)
  expect inbox.report(none).progress?.transfer.base == 1

  for number in 3..=33 { state.publish(crowded_chart(Edition(number), due(12), 10)) }
  expect exchange(state, edit inbox, 1) == [crowded_chart(33, due(12), 10)]
}

test "on an unknown line, a later station's missing chart goes before a correction" {
  var state = sample_line(signal_km: 0), inbox = Inbox(1)
  first = crowded_chart(1, due(12), 10)
  state.publish(first)
  _ = exchange(state, edit inbox, 1)
  state.publish(relabeled(first, 2, :final))
  state.publish(relabeled(first, 1, due(25), "CEDAR"))
  expect exchange(state, edit inbox, 2) == [relabeled(first, 1, due(25), "CEDAR")]
  expect exchange(state, edit inbox, 2) == [relabeled(first, 2, :final)]
}

test "another coach's passengers are in neither a chart nor its correction" {
  var state = sample_line(signal_km: 0), inbox = Inbox(1)
  for number in 1..=2 {
    own = crowded_chart(Edition(number), due(12), 3)
    var whole = copy own
    whole.seats.put(Seat { coach: "B", number: u16(number) }, Passenger { name: "Zed", to: "ELM" })
    state.publish(whole)
    expect exchange(state, edit inbox, 1) == [own]
  }
}

test "a train that's up to 1 km past its platform still has time to wait for the final chart" {
  (origin, direction) = each((0, 1), (20, -1))
  var state = State.new(), inbox = Inbox(1)
  state.add_trip(Trip {
    name: "T1",
    stops: [
      Stop { ..stop_at("ASH", origin), arrives: minute(0), departs: minute(20) },
      Stop { ..stop_at("BIRCH", 20 - origin), arrives: minute(40) },
    ],
    conductors: [ann],
  })

  give_signal(edit state, List.filled_by(12, i => if origin == 0 { i } else { 39 - i }))
  state.publish(crowded_chart(1, due(15), 150))

  past = each(0, 1, 200, 1_000, 1_001)
  report = inbox.report(Meters(origin * 1_000 + past * direction))
  expect standings_for(state, report, minute(0))[1]
    == if past <= 1_000 { :waiting } else { :sending }
}

// ## What a conductor can tell of other coaches

// One edition. A crowd is too large to wait for, if it's counted as part of Ann's chart.
data Bookings { own: List<Booked>, others: List<Booked>, other_crowd: Bool }
data Booked { number: SeatNumber, renamed: Bool }
type SeatNumber = u16 where it <= 5

fn Bookings.chart(self, label: Label, has_others: Bool) -> Chart {
  var seats = Map<Seat, Passenger>()
  for i in 0..if has_others and @other_crowd { 1_000 } else { 0 } {
    seats.put(Seat { coach: "B", number: u16(i) }, Passenger { name: "x".repeat(100), to: "ELM" })
  }

  for (coach, booked) in [("B", if has_others { copy @others } else { [] }), ("A", copy @own)] {
    for seat in booked {
      passenger = Passenger { name: if seat.renamed { "Zed" } else { "Asha" }, to: "ELM" }
      seats.put(Seat { coach, number: seat.number }, passenger)
    }
  }

  Chart { label, seats }
}

// Publishes an edition at each kilometer up to the dead zone. Returns what Ann is sent there.
fn bursts_for_ann(editions: [Bookings], has_others: Bool) -> List<List<Block>> {
  var state = sample_line(signal_km: 10), inbox = Inbox(1), bursts = List<List<Block>>()
  for i, bookings in editions {
    km = 7 + i
    label = Label { trip: "T1", station: "BIRCH", edition: Edition(i + 1), status: due(5) }
    state.publish(bookings.chart(label, has_others))
    bursts.push(blocks_for(state, inbox.report(Meters(km * 1_000)), minute(km)))
    _ = exchange(state, edit inbox, km)
  }

  bursts
}

test "neither what's sent nor when depends on who is in another coach" (editions: [Bookings; 6]) {
  alone = bursts_for_ann(editions, has_others: false)
  expect alone.map(burst => burst.size) == [0, 0, 1, 1, 1, 1]
  expect bursts_for_ann(editions, has_others: true) == alone
}

// ## Corrections and missing charts

// Gives the handheld that station's provisional chart, and then publishes a final that changes one
// seat.
fn outdate(edit state: State, edit inbox: Inbox, station: Name) {
  state.publish(chart_of(1, due(12), [(1, "Asha"), (2, "Ben")], station))
  expect serve_all(state, edit inbox, none, minute(0)).size == 1
  state.publish(chart_of(2, :final, [(1, "Asha"), (2, "Chen")], station))
}

// There's room for seven and a half bursts from km 5.
test "a correction goes first only if a later station's missing chart can spare the burst" {
  (bursts, position, signal_km, first): (Size, Meters?, Size, Int) =
    each((6, 5_000, 6, 1), (7, 5_000, 6, 2), (6, none, 6, 2), (6, 5_000, 0, 2))

  var state = sample_line(signal_km), inbox = Inbox(1)
  outdate(edit state, edit inbox, "BIRCH")
  state.publish(chart_filling(bursts, 1, :final, "CEDAR"))
  served = serve_all(state, edit inbox, position, minute(5))
  expect served[0] == first and served.count(stop => stop == 2) == bursts
}

test "a long correction gives way as soon as the missing chart has nothing left to spare" {
  var state = sample_line(signal_km: 6), inbox = Inbox(1), served = List<Int>()
  state.publish(crowded_chart(1, due(12), 0))
  _ = exchange(state, edit inbox, 1)
  state.publish(chart_filling(5, 2, :final, "BIRCH"))
  state.publish(chart_filling(5, 1, :final, "CEDAR"))
  for round in 0..5 {
    position = Meters(5_000 + round * 67)
    served.push(serve(state, edit inbox, position, minute(5) + 4s * round) else panic("no burst"))
  }

  expect served == [1, 1, 2, 2, 2]
}

test "a missing chart goes before a later station's correction, however much room there is" {
  var state = sample_line(signal_km: 30), inbox = Inbox(1)
  outdate(edit state, edit inbox, "CEDAR")
  state.publish(crowded_chart(1, :final, 10))
  expect serve_all(state, edit inbox, 1_000, minute(1)) == [1, 2]
}

test "a correction isn't held back by a chart that's awaited, even with no burst to spare" {
  var state = sample_line(signal_km: 0), inbox = Inbox(1)
  give_signal(edit state, [50, 51, 52])
  outdate(edit state, edit inbox, "BIRCH")
  state.publish(chart_filling(7, 1, due(15), "CEDAR"))
  expect standings_for(state, inbox.report(5_000), minute(5))[2] is :waiting
  expect serve_all(state, edit inbox, 5_000, minute(5)) == [1]
}

test "the next station's correction goes before far stations' charts that have signal to come" {
  var state = State.new(), inbox = Inbox(1)
  stops = List.filled_by(25, i => stop_at("S{i}", i * 20))
  state.add_trip(Trip { name: "T1", stops, conductors: [ann] })
  give_signal(edit state, List.filled_by(120, cell => cell).filter(cell => not 12 <= cell < 40))

  state.publish(relabeled(crowded_chart(1, due(10), 150), 1, due(10), "S1"))
  _ = serve_all(state, edit inbox, none, minute(0))
  for i in 2..25 {
    state.publish(relabeled(crowded_chart(1, due(0), 150), 1, due(i * 20 - 10), "S{i}"))
  }

  state.publish(relabeled(crowded_chart(1, :final, 151), 2, :final, "S1"))
  report = inbox.report(5_000)
  expect standings_for(state, report, minute(5)).has(:sending)
  expect blocks_for(state, report, minute(5)) is [change]
    and change.transfer.stop == 1
    and change.transfer.base == 1
}

// ## Stations that are behind the train

// A handheld that's started partway along a line with a station every 10 km.
data Midway {
  runs_down: Bool,
  nearest: StopNumber,
  offset: Offset,
  signal: Cells,  // how far the signal lasts from here
  has_first_editions: Bool,
  charts: [Offer; 5],
}

type StopNumber = Int where 0 <= it <= 4
type Cells = Int where 0 <= it <= 8
data Offer { is_crowded: Bool, is_final: Bool }

table Offset  | meters: Int | has_left: Bool {
  at_it       | 0           | false
  approaching | -300        | false
  front_coach | 300         | false
  pulling_out | 1_000       | false
  just_gone   | 1_001       | true
  far_beyond  | 7_000       | true
}

fn Midway.place(self, traveled: Int) -> Meters {
  Meters(if @runs_down { 50_000 - traveled } else { 10_000 + traveled })
}

fn Midway.position(self) -> Meters { @place(@nearest * 10_000 + @offset.meters) }

fn Midway.first_ahead(self) -> Int {
  @nearest + if @offset.has_left { 1 } else { 0 }
}

fn Midway.line(self) -> State {
  var state = State.new()
  stops = List.filled_by(@charts.size, i => Stop {
    ..stop_at("S{i}", i * 10),
    km: Kilometers.units(@place(i * 10_000)),
  })

  state.add_trip(Trip { name: "T1", stops, conductors: [ann] })

  cell = @position() / 500 - if @runs_down { @signal - 2 } else { 1 }
  give_signal(edit state, List.filled_by(@signal, i => cell + i))
  state
}

// Publishes the charts from stop `first` on. Returns the stop that each burst is then for, until
// there's nothing more to send.
fn Midway.stops_served(self, first: Int) -> List<Int> {
  var state = @line(), inbox = Inbox(1)
  now = minute(@nearest * 10) + 1s * max(@offset.meters, 0) * 60 / 1_000
  for stop in first..@charts.size {
    if @has_first_editions {
      state.publish(relabeled(crowded_chart(1, due(0), 1), 1, due(0), "S{stop}"))
    }
  }

  _ = serve_all(state, edit inbox, none, now)
  for stop in first..@charts.size {
    offer = @charts[stop]
    status: Status = if offer.is_final { :final } else { due(0) }
    whole = crowded_chart(2, status, if offer.is_crowded { 400 } else { 10 })
    state.publish(relabeled(whole, 2, status, "S{stop}"))
  }

  serve_all(state, edit inbox, @position(), now)
}

// Plays one round, and returns the stop that its burst was for.
fn serve(state: State, edit inbox: Inbox, position: Meters?, now: Moment) -> Int? {
  report = inbox.report(position)
  blocks = blocks_for(state, report, now)
  for block in blocks {
    _ = inbox.receive(Reply { boot: 1, round: report.round, slot: 0, content: :block(block) })
  }

  Int((try blocks.first()).transfer.stop)
}

fn serve_all(state: State, edit inbox: Inbox, position: Meters?, now: Moment) -> List<Int> {
  var served = List<Int>()
  loop {
    served.push(serve(state, edit inbox, position, now) else return served)
  }
}

test "stations that the train has left get their charts, at no cost to those ahead" (case: Midway) {
  ahead = case.stops_served(first: case.first_ahead())
  all = case.stops_served(first: 0)
  expect all.first_items(ahead.size) == ahead and ahead.is_sorted()
  expect Set.of(all[ahead.size..]) == Set.of(List.filled_by(case.first_ahead(), stop => stop))
}

test "a missing chart goes after a later correction once its station is left behind" {
  var state = sample_line(signal_km: 6), inbox = Inbox(1)
  first = crowded_chart(1, due(25), 10)
  state.publish(relabeled(first, 1, due(25), "CEDAR"))
  expect serve_all(state, edit inbox, none, minute(0)) == [2]

  state.publish(relabeled(first, 2, :final, "CEDAR"))
  state.publish(relabeled(first, 1, :final))
  (position, order): (Meters, List<Int>) = each((21_000, [1, 2]), (21_001, [2, 1]))
  expect serve_all(state, edit inbox, position, minute(21)) == order
}

test "among the stations that are left behind, missing charts go first" {
  var state = sample_line(signal_km: 6), inbox = Inbox(1)
  first = crowded_chart(1, due(12), 10)
  state.publish(relabeled(first, 1, due(0), "ASH"))
  expect serve_all(state, edit inbox, none, minute(0)) == [0]

  for station in ["ASH", "BIRCH", "CEDAR"] { state.publish(relabeled(first, 2, :final, station)) }
  expect serve_all(state, edit inbox, 25_000, minute(25)) == [2, 1, 0]
}

// ## Patchy signal

type Minute = Int where 0 <= it <= 25

// Rides to BIRCH, adding to the signal map. Returns whether the server ever chose to wait.
fn ride(
  edit state: State,
  edit rider: Rider,
  zones: [Zone],
  delay: Duration,
  final_at: Moment?,
) -> Bool {
  var has_waited = false, unpublished = final_at
  for n in 0..600 {
    position = n * 20_000 / 600
    now = minute(0) + delay + 2s * n
    if unpublished is some(time) and time <= now {
      state.publish(crowded_chart(2, :final, 200))
      unpublished = none
    }

    round = rider.round(edit state, position, now, zone_at(zones, position)) else continue
    if round.standings[1] is :waiting { has_waited = true }
  }

  has_waited
}

test "on a line that's as it was, a chart that was waited for is there by its station" (
  zones: [Zone; 16],
  promised: Minute,
  published: Minute?,
  delay: Minute,
) {
  var state = sample_line(signal_km: 0), scout = Rider(1), rider = Rider(2)
  _ = ride(edit state, edit scout, zones, 0s, none)
  state.publish(crowded_chart(1, due(promised), 200))
  if ride(edit state, edit rider, zones, 1m * delay, published.map(n => minute(n))) {
    expect rider.inbox.report(none).edition_for(1) is not none
  }
}

test "weak signal that's enough for a small chart isn't waited on for a large one" {
  var state = sample_line(signal_km: 0), rider = Rider(1)
  _ = ride(edit state, edit rider, [Zone { lost_slots: 7, period: 3 }; 16], 0s, none)
  (passengers, expected) = each((10, Standing.waiting), (500, Standing.sending))
  state.publish(crowded_chart(1, due(15), u16(passengers)))
  expect standings_for(state, rider.inbox.report(1_000), minute(1))[1] == expected
}
