// Chooses the blocks that answer a report. The choice is made afresh for each report, from the
// saved state and the report alone.
import /share/chart { Edition }
import /share/transfer { Block, Parcel, block_size, burst_blocks }
import /share/wire { Report }
import ./forecast
import ./plan { Need }
import ./state { Handheld, State }

// Where one station's chart stands, for one handheld.
pub type Standing =
  | unpublished
  | waiting     // It has no chart, and the final one should come in time.
  | sending     // It has no chart, and gets the newest one now.
  | correcting  // It has an older edition.
  | ready       // It has the newest edition.

pub fn standings(state: State, handheld: Handheld, report: Report, now: Moment) -> List<Standing> {
  trip = state.run_of(handheld).trip
  outlook = forecast.of_trip(trip, state.signal_along(trip), report.position, now)
  var all = List<Standing>(), lacking = List<Size>(), needs = List<Need>()
  for stop in 0..trip.stops.size {
    match (state.newest(trip.name, stop), report.edition_for(stop)) {
      (none, _) => all.push(:unpublished)
      (some(newest), some(held)) =>
        all.push(if held < newest.label.edition { :correcting } else { :ready })
      (some(newest), none) => {
        all.push(:sending)
        lacking.push(stop)
        has_begun = report.progress_for(stop) is not none
        needs.push(Need {
          stretches: outlook.before_stop[stop],
          // A burst carries only one chart, so a short one uses up a whole round.
          bytes: Int(newest.block_counts[handheld.conductor.name]).round_up(burst_blocks)
            * block_size,
          final_due: if newest.label.status is :provisional(due) and not has_begun {
            due
          } else {
            none
          },
        })
      }
    }
  }

  for i, decision in plan.decide(outlook.ahead, needs, now) {
    if decision is :wait { all[lacking[i]] = :waiting }
  }

  all
}

// Missing charts go before any corrections. The plan relies on that, and leaves no room for them.
pub fn next_blocks(state: State, handheld: Handheld, report: Report, now: Moment) -> List<Block> {
  all = standings(state, handheld, report, now)
  stop = all.find(:sending) else all.find(:correcting) else return []
  held = report.edition_for(stop)

  // A transfer is finished even if it's out of date, or frequent editions would restart it forever.
  if report.progress_for(stop) is some(progress)
      and parcel(state, handheld, stop, held, progress.transfer.edition) is some(begun)
      and begun.transfer == progress.transfer {
    return progress.wanted.filter_map(index => begun.block(index))
  }

  newest = state.newest(handheld.trip, stop) else panic("only a published chart is sent")
  fresh = parcel(state, handheld, stop, held, newest.label.edition)
    else panic("the newest edition is always kept")
  List.filled_by(burst_blocks, i => u16(i)).filter_map(index => fresh.block(index))
}

// Returns a correction from the held edition, or the whole chart if that's shorter or there's
// nothing to correct. Returns none if the edition is no longer kept.
fn parcel(
  state: State,
  handheld: Handheld,
  stop: Int,
  held: Edition?,
  edition: Edition,
) -> Parcel? {
  coaches = handheld.conductor.coaches
  target = (try state.edition(handheld.trip, stop, edition)).for_coaches(coaches)
  whole = Parcel(u8(stop), :whole(target))
  base = state.edition(handheld.trip, stop, held else return whole) else return whole
  change = Parcel(u8(stop), :correction(chart.correction(base.for_coaches(coaches), target)))
  if change.transfer.block_count <= whole.transfer.block_count { change } else { whole }
}
