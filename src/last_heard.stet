// Where and when a trip was last heard, which is what `end` needs to know. Where is a cell for each
// conductor, and when is a stamp for the whole trip. Both are saved as reports come in, so they
// outlast a restart and a new key.
import /share/units { Name }
import /share/wire { Report }
import ./coverage { Silence, cell_length }
import ./session
import ./state { Handheld, Run, State }
import ./trip { Trip }

// ## As reports come in

// Whether the conductor is in the same cell, and the map has learned nothing since the trip's last
// report. Then there's no need to note this one.
pub fn is_up_to_date(saved: State, handheld: Handheld, report: Report) -> Bool {
  has_moved = cell_of(report) is some(cell)
    and saved.last_cell(handheld.trip, handheld.conductor.name) != cell
  not has_moved and saved.last_stamp(handheld.trip) >= saved.stamp
}

// This has to follow the report's samples, since they advance the stamp.
pub fn note(edit state: State, run: Run, conductor: Name, report: Report) {
  state.set_last_stamp(run, state.stamp)
  if cell_of(report) is some(cell) { state.set_last_cell(run, conductor, cell) }
}

fn cell_of(report: Report) -> Size? { (try report.position) / cell_length }

// ## When the trip is ended

// No report ever comes from beyond a dead zone that lasts to the terminus. So the rest of the
// route, beyond the furthest conductor's last cell, counts as silent. Returns none if no report had
// a position.
pub fn final_silence(saved: State, trip: Trip) -> Silence? {
  var last_cells = List<Size>(), last_stamp = saved.last_stamp(trip.name)
  for conductor in trip.conductors {
    var cell = saved.last_cell(trip.name, conductor.name)

    // A session may know of a later report than the store does, since saving one can fail.
    if saved.handheld_of(trip.name, conductor.name) is some(handheld)
        and session.latest(handheld.credential.id) is some(latest) {
      if latest.fix is some(fix) { cell = fix.position / cell_length }
      last_stamp = max(last_stamp, latest.contact.stamp)
    }

    if cell is some(known) { last_cells.push(known) }
  }

  furthest = try last_cells.max_by(cell => cell * trip.direction())
  Silence { cells: cells_beyond(trip, furthest), since: last_stamp }
}

fn cells_beyond(trip: Trip, last_cell: Size) -> List<Size> {
  origin = trip.origin() / cell_length
  terminus = trip.terminus() / cell_length
  var cells = List<Size>()
  for cell in min(origin, terminus)..=max(origin, terminus) {
    if (cell - last_cell).sign() == trip.direction() { cells.push(cell) }
  }

  cells
}
