// The stored data, and the rules that every change to it has to follow.
import codec
import server/saved_state
import server/store
import /share/chart { Chart, Edition, Label }
import /share/transfer { Parcel, block_size, burst_blocks }
import /share/units { Meters, Name }
import /share/wire { Credential }
import ./coverage { History, Sample, SignalMap, Silence, Stamp, cell_length }
import ./trip { Conductor, Trip, max_stops }

const max_trips = 10_000

// A handheld whose edition is older than these gets a whole chart in place of a correction.
const editions_kept = 32

pub table Refusal   | message: Str {
  trip_exists       | "a different trip has that name"
  too_many_trips    | "there are too many trips, so end some"
  no_such_trip      | "there's no such trip"
  no_such_station   | "the trip doesn't stop there"
  no_such_conductor | "the trip has no such conductor"
  unstaffed_coach   | "a seat is in a coach that has no conductor"
  edition_exists    | "that edition was published with different contents"
  old_edition       | "a later edition has been published"
  already_final     | "the final chart has been published"
}

// A name can be used again once its trip has ended, but a serial number never is.
pub data Run { serial: Int, trip: Trip }

// What planning needs to know of a station's newest chart, without reading its seats.
pub data Latest {
  label: Label,
  block_counts: Map<Name, u16>,  // the size of each conductor's part
}

// The room that a conductor's part of that stop's chart takes on the way ahead. A burst carries
// only one chart, so a short one uses up a whole round. A chart for a station that's left behind
// goes after the others, so it takes none of their room.
pub fn Latest.room_for(self, conductor: Name, trip: Trip, stop: Int, position: Meters?) -> Size {
  if trip.is_left_behind(stop, position) { return 0 }
  Int(@block_counts[conductor]).round_up(burst_blocks) * block_size
}

pub data Handheld { trip: Name, conductor: Conductor, credential: Credential }

data HandheldIndexes { trip: store.Index<Name> }

HandheldIndexes is store.Indexes<Text, Handheld> {
  fn add_keys(edit self, _id: Text, handheld: Handheld) { @trip.add(handheld.trip) }
}

// Where a conductor last gave a position. It outlasts their key, so it isn't part of Handheld.
data LastCell { cell: Size }

// When any of a trip's conductors was last heard, with or without a position.
data LastStamp { stamp: Stamp }

// A cell's likely rate is saved beside its history, since every report reads a whole line of them.
data LikelyRate { bytes_per_second: Size }

// A stop is known by its place in its trip's list.
pub type State {
  runs: store.Table<Name, Run> = store.Table(max_rows: max_trips),
  last_serial: Int = 0,
  editions: store.Table<(Name, Int, Edition), Chart> = store.Table(),
  latest: store.Table<(Name, Int), Latest> = store.Table(),
  handhelds: store.Table<Text, Handheld, store.InMemory, HandheldIndexes> = store.Table(),
  last_cells: store.Table<(Name, Name), LastCell> = store.Table(),  // by trip and conductor
  last_stamps: store.Table<Name, LastStamp> = store.Table(),
  pub readonly stamp: Stamp = 0,  // of the latest samples
  histories: store.Table<Int, History> = store.Table(),
  rates: store.Table<Int, LikelyRate> = store.Table(),
}

pub State is store.Tables { last_cells as "last_heard", last_stamps as "last_reports" }

pub fn State.new() -> State { State {} }

pub const database = saved_state.Database<State>.new()

pub State is saved_state.Stored {
  fn rules(before: State, after: State, edit tx: saved_state.Tx) {
    // A report names a chart by its edition, so that has to mean one set of seats.
    editions_are_fixed =
      after.editions.all_changes(before.editions, (_, was, now) => was is none or now is none)
    kept_editions_are_fixed =
      tx.keeps_rule("a published edition is never edited", editions_are_fixed)
    proved require kept_editions_are_fixed

    editions_advance = after.latest.all_changes(before.latest, (_, was, now) => {
      (some(earlier), some(later)) = (was, now) else return true
      later.label.edition > earlier.label.edition and earlier.label.status is not :final
    })

    kept_editions_advance =
      tx.keeps_rule("edition numbers rise until the final one", editions_advance)
    proved require kept_editions_advance

    // The planner goes by a chart's key, and the conductor by its label.
    editions_are_filed = after.editions.all_changes(before.editions, (key, _, now) => {
      whole = now else return true
      after.is_label_of(whole.label, key.0, key.1) and whole.label.edition == key.2
    })

    kept_editions_are_filed =
      tx.keeps_rule("an edition is filed under its own label", editions_are_filed)
    proved require kept_editions_are_filed

    // Keys and charts refer to a trip's conductors and stops, and the forecast needs those in
    // order.
    trips_are_sound = after.runs.all_changes(before.runs, (name, was, now) => {
      run = now else return true
      was is none and run.trip.name == name and run.trip.flaw() is none
    })

    kept_trips_are_sound = tx.keeps_rule("a trip has no flaw, and is never edited", trips_are_sound)
    proved require kept_trips_are_sound

    keys_are_for_crew = after.handhelds.all_changes(before.handhelds, (_, _, now) => {
      handheld = now else return true
      after.runs.get(handheld.trip) is some(run) and run.trip.conductors.has(handheld.conductor)
    })

    kept_keys_are_for_crew =
      tx.keeps_rule("a key is for one of its trip's conductors", keys_are_for_crew)
    proved require kept_keys_are_for_crew

    rates_are_current = after.rates.all_changes(
      before.rates,
      (cell, _, _) => after.is_rate_current(cell),
    ) and after.histories.all_changes(before.histories, (cell, _, _) => after.is_rate_current(cell))
    kept_rates_are_current =
      tx.keeps_rule("a cell's rate is the one that its history gives", rates_are_current)
    proved require kept_rates_are_current
  }
}

fn State.is_label_of(self, label: Label, trip: Name, stop: Int) -> Bool {
  label.trip == trip
    and @runs.get(trip) is some(run)
    and run.trip.stops.get(stop)?.station == label.station
}

fn State.is_rate_current(self, cell: Int) -> Bool {
  @rates.get(cell)?.bytes_per_second == @histories.get(cell).map(history => history.likely_rate())
}

// ## Trips

pub fn State.run(self, trip: Name) -> Run fails Refusal { @runs.get(trip) else fail :no_such_trip }

// Whether the trip is still on. Another may have taken its name since it was looked up.
pub fn State.has_run(self, run: Run) -> Bool { @runs.get(run.trip.name)?.serial == run.serial }

// Adding the same trip again changes nothing, so the office can repeat an unanswered request.
pub fn State.add_trip(edit self, trip: Trip) fails Refusal {
  require trip.flaw() is none

  if @runs.get(trip.name) is some(run) {
    if run.trip != trip { fail :trip_exists }
    return
  }

  if @runs.size() >= max_trips { fail :too_many_trips }
  @last_serial += 1
  @runs.insert(trip.name, Run { serial: @last_serial, trip })
}

// Forgets the trip, its passengers, its keys, and where and when it was heard.
pub fn State.remove_trip(edit self, trip: Name) fails Refusal {
  // Nothing of this trip is left for the next one of its name, and no other trip loses anything.
  claim succeeds == (old @runs).has(trip)
  claim if succeeds {
    @runs.row(trip) is none and @runs.differs_only_at(old @runs, trip)
  }

  claim if succeeds {
    @last_stamps.row(trip) is none and @last_stamps.differs_only_at(old @last_stamps, trip)
  }

  claim if succeeds {
    every key: (Name, Int, Edition) {
      identical(@editions.row(key), if key.0 == trip { none } else { (old @editions).row(key) })
    }
  }

  claim if succeeds {
    every key: (Name, Int) {
      identical(@latest.row(key), if key.0 == trip { none } else { (old @latest).row(key) })
    }
  }

  claim if succeeds {
    every key: (Name, Name) {
      @last_cells.row(key) == if key.0 == trip { none } else { (old @last_cells).row(key) }
    }
  }

  claim if succeeds {
    every id: Text {
      @handhelds.row(id)
        == if (old @handhelds).row(id)?.trip == trip { none } else { (old @handhelds).row(id) }
    }
  }

  // The map neither gains nor loses anything.
  claim identical(@histories, old @histories) and identical(@rates, old @rates)

  if not @runs.has(trip) { fail :no_such_trip }
  @runs.remove(trip)
  @last_stamps.remove(trip)
  _ = @editions.remove_range(:under(trip))
  _ = @latest.remove_range(:under(trip))
  _ = @last_cells.remove_range(:under(trip))

  ids = @handhelds.all_with_key(it => it.trip, trip).keys()
  prove every id: Text { ids.has(id) == (@handhelds.row(id)?.trip == trip) }
  for done, id in ids {
    invariant every other: Text {
      @handhelds.row(other)
        == if ids[..done].has(other) { none } else { (old @handhelds).row(other) }
    }

    @handhelds.remove(id)
  }
}

// ## Charts

pub fn State.newest(self, trip: Name, stop: Int) -> Latest? {
  claim identical(result, @latest.row((trip, stop)))

  @latest.get((trip, stop))
}

pub fn State.edition(self, trip: Name, stop: Int, number: Edition) -> Chart? {
  claim identical(result, @editions.row((trip, stop, number)))

  @editions.get((trip, stop, number))
}

// Publishing the same edition again changes nothing.
pub fn State.publish(edit self, whole: Chart) fails Refusal {
  claim if fails { identical(self, old self) }

  // The planner is told the new edition's label, and the true size of each conductor's part.
  claim if succeeds {
    any stop in 0..max_stops {
      (old @editions).row((whole.label.trip, stop, whole.label.edition)) == whole
        or (@latest.differs_only_at(old @latest, (whole.label.trip, stop))
          and @latest.row((whole.label.trip, stop)) is some(newest)
          and newest.label == whole.label
          and @runs.row(whole.label.trip) is some(run)
          and run.trip.stops.get(stop)?.station == whole.label.station
          and identical(newest.block_counts, block_counts(run.trip, u8(stop), whole)))
    }
  }

  label = whole.label
  trip = @run(label.trip).trip
  stop = trip.stops.find_where(it => it.station == label.station) else fail :no_such_station
  if @edition(label.trip, stop, label.edition) is some(published) {
    if published != whole { fail :edition_exists }
    return
  }

  if @newest(label.trip, stop) is some(newest) {
    if newest.label.edition >= label.edition { fail :old_edition }
    if newest.label.status is :final { fail :already_final }
  }

  staffed = Set.of(trip.conductors.flat_map(conductor => conductor.coaches))
  if whole.seats.any((seat, _) => not staffed.has(seat.coach)) { fail :unstaffed_coach }

  @latest.put((label.trip, stop), Latest {
    label,
    block_counts: block_counts(trip, u8(stop), whole),
  })

  @editions.insert((label.trip, stop, label.edition), whole)

  kept = @editions.all().under((label.trip, stop)).keys()
  if kept.size > editions_kept { @editions.remove(kept[0]) }
}

fn block_counts(trip: Trip, stop: u8, whole: Chart) -> Map<Name, u16> {
  claim if trip.conductors.all_distinct(it => it.name) {
    every conductor in trip.conductors {
      result.get(conductor.name)
        == Parcel(stop, :whole(whole.for_coaches(conductor.coaches))).transfer.block_count
    }
  }

  Map.of(trip.conductors, conductor => {
    parcel = Parcel(stop, :whole(whole.for_coaches(conductor.coaches)))
    (conductor.name, parcel.transfer.block_count)
  })
}

// ## Handhelds

pub fn State.handheld(self, id: [u8]) -> Handheld? { @handhelds.get(codec.hex(id)) }

pub fn State.run_of(self, handheld: Handheld) -> Run {
  claim @runs.row(handheld.trip) == result

  @runs.get(handheld.trip) else panic("a key ends with its trip")
}

pub fn State.handheld_of(self, trip: Name, conductor: Str) -> Handheld? {
  @handhelds
    .all_with_key(it => it.trip, trip)
    .values()
    .first_where(it => it.conductor.name == conductor)
}

// This revokes the conductor's earlier key, as is needed when a handheld is lost.
pub fn State.issue_key(edit self, trip: Name, name: Str, credential: Credential) fails Refusal {
  crew = @run(trip).trip.conductors
  conductor = crew.first_where(it => it.name == name) else fail :no_such_conductor
  if @handheld_of(trip, name) is some(earlier) {
    @handhelds.remove(codec.hex(earlier.credential.id))
  }

  @handhelds.insert(codec.hex(credential.id), Handheld { trip, conductor, credential })
}

// ## Where and when a trip was last heard

pub fn State.last_cell(self, trip: Name, conductor: Name) -> Size? {
  @last_cells.get((trip, conductor))?.cell
}

pub fn State.set_last_cell(edit self, run: Run, conductor: Name, cell: Size) {
  if @has_run(run) {
    @last_cells.put((run.trip.name, conductor), LastCell { cell })
  }
}

pub fn State.last_stamp(self, trip: Name) -> Stamp { @last_stamps.get(trip)?.stamp else 0 }

pub fn State.set_last_stamp(edit self, run: Run, stamp: Stamp) {
  if @has_run(run) { @last_stamps.put(run.trip.name, LastStamp { stamp }) }
}

// ## The signal map

pub fn State.learn(edit self, trip_serial: Int, samples: [Sample]) {
  claim every cell: Int {
    if @has_answers(cell) {
      (old self).has_answers(cell) or samples.any(it => it.cell == cell and it.tally.answered > 0)
    }
  }

  if not samples.is_empty() { @stamp += 1 }
  for sample in samples {
    var history = @histories.get(sample.cell) else History {}
    history.record(trip_serial, sample.tally, @stamp)
    @put_history(sample.cell, history)
  }
}

pub fn State.learn_silence(edit self, trip_serial: Int, silence: Silence) {
  claim every cell: Int {
    if @has_answers(cell) { (old self).has_answers(cell) }
  }

  claim every cell: Int { @is_current_or_unchanged(old self, cell) }

  for cell in silence.cells {
    var history = @histories.get(cell) else History {}
    history.record_silence(trip_serial, silence.since)
    @put_history(cell, history)
  }
}

inline fn State.put_history(edit self, cell: Size, take history: History) {
  @rates.put(cell, LikelyRate { bytes_per_second: history.likely_rate() })
  @histories.put(cell, history)
}

spec fn State.is_current_or_unchanged(self, before: State, cell: Int) -> Bool {
  @is_rate_current(cell)
    or (@rates.row(cell) == before.rates.row(cell)
      and identical(@histories.row(cell), before.histories.row(cell)))
}

spec fn State.has_answers(self, cell: Int) -> Bool {
  @histories.row(cell) is some(history) and history.has_answers()
}

// Returns the map of the cells that the trip runs through, and of their neighbors.
pub fn State.signal_along(self, trip: Trip) -> SignalMap {
  claim every cell, rate in result.rates { rate == 0 or rate == @rates.row(cell)?.bytes_per_second }

  origin = trip.origin() / cell_length
  terminus = trip.terminus() / cell_length
  var rates = List<Size>()
  first = max(min(origin, terminus) - 1, 0)
  for row in @rates.all().from(first).through(max(origin, terminus) + 1) {
    invariant every cell, rate in rates { rate == 0 or rate == @rates.row(cell)?.bytes_per_second }
    invariant every cell, _ in _rest.rows_left() { rates.size <= cell }

    rates.grow_to(row.key(), 0)
    rates.push(row.value().bytes_per_second)
  }

  SignalMap { rates }
}

// Returns each measured cell and its rate, in order along the line.
pub fn State.likely_rates(self) -> List<(Int, Size)> {
  @rates.all().map(row => (row.key(), row.value().bytes_per_second))
}
