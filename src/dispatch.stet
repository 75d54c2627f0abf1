// Chooses the blocks that answer a report. The choice is made afresh for each report, from the
// saved state, the report and the transfers that the handheld has begun.
//
// proofs/dispatch.stet defines the terms that the claims here use.
part proofs/dispatch

import bytes
import /share/chart { Chart, Edition, Seat }
import /share/transfer { Block, Parcel, Update, block_size, burst_blocks }
import /share/units { Meters, Name }
import /share/wire { Report }
import ./forecast { Forecast }
import ./plan { Need, Stretch }
import ./state { Handheld, State }
import ./trip { Trip }
import ./unfinished { Unfinished }

// Where one station's chart stands, for one handheld.
pub type Standing =
  | unpublished
  | waiting     // It has no chart, and the final one should come in time.
  | sending     // It has no chart, and gets the newest one now.
  | correcting  // It has an older edition.
  | ready       // It has the newest edition.

pub fn standings(
  state: State,
  handheld: Handheld,
  report: Report,
  begun: Unfinished,
  now: Moment,
) -> List<Standing> {
  claim result.size == state.run_of(handheld).trip.stops.size

  claim every stop, standing in result {
    if state.newest(handheld.trip, stop) is some(newest)
        and report.edition_for(stop) is some(held) {
      standing == if held >= newest.label.edition { :ready } else { :correcting }
    } else {
      standing is not (:ready | :correcting)
    }
  }

  // It waits whenever there's room to, and at no other time.
  claim every stop, standing in result {
    standing == standing_at(
      stations(state, handheld, report, begun),
      forecast_for(state, handheld, report, now),
      now,
      stop,
    )
  }

  trip = state.run_of(handheld).trip
  way = forecast_for(state, handheld, report, now)
  spec route = stations(state, handheld, report, begun)
  var all = List<Standing>(), lacking = List<Size>(), needs = List<Need>()
  for stop in 0..trip.stops.size {
    invariant all.size == stop and every done in 0..stop { all[done] == route[done].standing }
    invariant are_needs(route, way, stop, lacking, needs)

    match (state.newest(handheld.trip, stop), report.edition_for(stop)) {
      (none, _) => all.push(:unpublished)
      (some(newest), some(held)) =>
        all.push(if held < newest.label.edition { :correcting } else { :ready })
      (some(newest), none) => {
        all.push(:sending)
        lacking.push(stop)
        has_begun = begun.at(stop) is not none
        is_ahead = not trip.is_left_behind(stop, report.position)
        needs.push(Need {
          stretches: way.before_stop[stop],
          bytes: newest.room_for(handheld.conductor.name, trip, stop, report.position),
          final_due: if newest.label.status is :provisional(due) and is_ahead and not has_begun {
            due
          } else {
            none
          },
        })
      }
    }
  }

  prove every i in 0..needs.size {
    plan.has_room_to_wait(way.ahead, needs, i, now) == has_room_to_wait(route, way, now, lacking[i])
  } by {
    needs_have_the_same_room(route, way, now, lacking, needs, i)
  }

  for i, decision in plan.decide(way.ahead, needs, now) {
    invariant every stop, standing in all {
      standing
        == if rank(route, stop) < i {
          standing_at(route, way, now, stop)
        } else {
          route[stop].standing
        }
    }

    if decision is :wait { all[lacking[i]] = :waiting }
  }

  all
}

fn forecast_for(state: State, handheld: Handheld, report: Report, now: Moment) -> Forecast {
  // The claims on `standings` call this too, so they wouldn't notice a slip here.
  spec own = state.run_of(handheld).trip
  claim identical(result, forecast.of_trip(own, state.signal_along(own), report.position, now))

  trip = state.run_of(handheld).trip
  forecast.of_trip(trip, state.signal_along(trip), report.position, now)
}

// The plan leaves no room for corrections, so they get only what the missing charts can spare.
pub fn next_blocks(
  state: State,
  handheld: Handheld,
  report: Report,
  begun: Unfinished,
  now: Moment,
) -> List<Block> {
  claim every block in result { is_for(state, handheld, report, begun, block) }

  // Nothing is sent of a chart that's awaited or ready, or out of its turn.
  spec standing = standings(state, handheld, report, begun, now)
  spec own = state.run_of(handheld).trip
  spec route = stations(state, handheld, report, begun)
  spec way = forecast_for(state, handheld, report, now)
  claim every block in result {
    is_next(own, report.position, standing, route, way, block.transfer.stop)
  }

  // No signal goes to a station that's behind the train while one ahead has a use for it.
  claim every block in result {
    if own.is_left_behind(block.transfer.stop, report.position) {
      every stop in 0..standing.size {
        own.is_left_behind(stop, report.position) or standing[stop] is not (:sending | :correcting)
      }
    }
  }

  // A correction takes no burst that a missing chart ahead needs. An awaited one needs none yet, as
  // `waiting_is_never_late` shows.
  claim every block in result {
    if report.edition_for(block.transfer.stop) is not none {
      every stop in 0..standing.size {
        if standing[stop] is :sending and not own.is_left_behind(stop, report.position) {
          burst_blocks * block_size + bytes_before(route, stop + 1)
            <= way_to(way, stop).sum(it => it.bytes)
        }
      }
    }
  }

  // A chart that's to be sent isn't held back, unless the handheld itself asks for no blocks.
  claim if result.is_empty() {
    standing.all(it => it is not (:sending | :correcting)) or any stop in 0..standing.size {
      begun.at(stop) is some(progress)
        and progress.wanted.all(index => index >= progress.transfer.block_count)
    }
  }

  // A transfer that has begun goes on with the blocks that it lacks, if it can still be made.
  claim every block in result {
    stop = block.transfer.stop
    if begun.at(stop) is some(progress)
        and parcel(state, handheld, stop, report.base_for(stop), progress.transfer.edition)
          is some(remade)
        and remade.transfer == progress.transfer {
      block.transfer == progress.transfer and progress.wanted.has(block.index)
    }
  }

  stop = next_stop(state, handheld, report, begun, now) else return []
  held = report.base_for(stop)

  // A transfer is finished even if it's out of date, or frequent editions would restart it forever.
  if begun.at(stop) is some(progress)
      and parcel(state, handheld, stop, held, progress.transfer.edition) is some(remade)
      and remade.transfer == progress.transfer {
    return progress.wanted.filter_map(index => remade.block(index))
  }

  newest = state.newest(handheld.trip, stop) else panic("only a published chart is sent")
  fresh = parcel(state, handheld, stop, held, newest.label.edition)
    else panic("the newest edition is always kept")
  List.filled_by(burst_blocks, i => u16(i)).filter_map(index => fresh.block(index))
}

// Stations go in their order, except that a missing chart is worse than an old one. Those that are
// left behind go last, since a chart that's already late mustn't use up another one's signal.
fn next_stop(
  state: State,
  handheld: Handheld,
  report: Report,
  begun: Unfinished,
  now: Moment,
) -> Size? {
  spec standing = standings(state, handheld, report, begun, now)
  claim (result is none) == standing.all(it => it is not (:sending | :correcting))
  claim if result is some(stop) {
    is_next(
      state.run_of(handheld).trip,
      report.position,
      standing,
      stations(state, handheld, report, begun),
      forecast_for(state, handheld, report, now),
      stop,
    )
  }

  all = standings(state, handheld, report, begun, now)
  trip = state.run_of(handheld).trip
  missing = first_ahead(trip, report.position, all, :sending)
  outdated = first_ahead(trip, report.position, all, :correcting)
  if (outdated, missing) is (some(stop), some(later))
      and stop < later
      and has_burst_to_spare(state, handheld, report, proof_only(begun), now, stop) {
    return stop
  }

  missing else outdated else all.find(:sending) else all.find(:correcting)
}

// Whether each missing chart beyond that stop, awaited or not, would be in time after one burst.
fn has_burst_to_spare(
  state: State,
  handheld: Handheld,
  report: Report,
  begun: ProofOnly<Unfinished>,
  now: Moment,
  stop: Size,
) -> Bool {
  spec route = stations(state, handheld, report, begun)
  claim result == spares_a_burst(route, forecast_for(state, handheld, report, now), stop)

  trip = state.run_of(handheld).trip
  way = forecast_for(state, handheld, report, now)
  var needed = burst_blocks * block_size
  for other in 0..trip.stops.size {
    invariant needed == burst_blocks * block_size + bytes_before(route, other)
    invariant every later in stop + 1..other { can_spare_a_burst(route, way, later) }

    if report.edition_for(other) is not none { continue }
    newest = state.newest(handheld.trip, other) else continue
    needed += newest.room_for(handheld.conductor.name, trip, other, report.position)
    at_station = way.ahead.first_items(way.before_stop[other]).sum(it => it.bytes)
    if other > stop and needed > at_station { return false }
  }

  true
}

// Of the stops with that standing, returns the first that the train hasn't left behind.
fn first_ahead(trip: Trip, position: Meters?, all: [Standing], wanted: Standing) -> Size? {
  require all.size == trip.stops.size

  claim if result is some(chosen) {
    chosen < all.size and all[chosen] == wanted and not trip.is_left_behind(chosen, position)
  }

  claim every other in 0..all.size {
    if all[other] == wanted and not trip.is_left_behind(other, position) {
      result is some(chosen) and chosen <= other
    }
  }

  for stop, standing in all {
    if standing == wanted and not trip.is_left_behind(stop, position) { return stop }
  }

  none
}

// Returns a correction from the held edition, or the whole chart if that's shorter or there's
// nothing to correct. Returns none if the edition is no longer kept.
fn parcel(
  state: State,
  handheld: Handheld,
  stop: Int,
  held: Edition?,
  edition: Edition,
) -> Parcel? {
  claim (result is not none) == (state.edition(handheld.trip, stop, edition) is not none)
  claim if result is some(sent) {
    sent.transfer.stop == stop
      and sent.transfer.block_count > 0
      and holds_own_update(sent, state, handheld, stop, held, edition)
  }

  coaches = handheld.conductor.coaches
  target = (try state.edition(handheld.trip, stop, edition)).for_coaches(coaches)
  whole = Parcel(u8(stop), :whole(target))
  base = state.edition(handheld.trip, stop, held else return whole) else return whole
  change = Parcel(u8(stop), :correction(chart.correction(base.for_coaches(coaches), target)))
  if change.transfer.block_count <= whole.transfer.block_count { change } else { whole }
}
