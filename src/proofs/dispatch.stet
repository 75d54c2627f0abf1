// The terms that dispatch.stet's claims use, and its proofs. The terms are written apart from the
// code that they judge, so don't have them call its helpers.
part of dispatch

// ## Waiting is never late

// Waiting never makes a chart late, whether that's the awaited one or a missing one that has to
// follow it. They all fit between the final chart's publication and their own station.
pub proof fn waiting_is_never_late(
  state: State,
  handheld: Handheld,
  report: Report,
  begun: Unfinished,
  now: Moment,
  awaited: Size,
  later: Size,
) {
  require forecast_for(state, handheld, report, now) returns _
  require awaited <= later < standings(state, handheld, report, begun, now).size
  require standings(state, handheld, report, begun, now)[awaited] is :waiting
  require standings(state, handheld, report, begun, now)[later] is :waiting | :sending

  claim if stations(state, handheld, report, begun)[awaited].bytes > 0 {
    report.position is not none
  }

  claim state.newest(handheld.trip, awaited)?.label.status is some(:provisional(due))
    and stations(state, handheld, report, begun)[awaited..later + 1].sum(it => it.bytes)
      <= plan.delivered_from(
        way_to(forecast_for(state, handheld, report, now), later),
        max(due, now),
      )

  route = stations(state, handheld, report, begun)
  way = forecast_for(state, handheld, report, now)
  prove has_room_to_wait(route, way, now, awaited)
  prove route[later].standing is :sending
  awaited_charts_fit(route, way, now, awaited, later)
  awaited_charts_fit(route, way, now, awaited, awaited)
}

// ## The terms

// Whether the block is a piece of this handheld's own update. That has to be to the newest edition,
// unless it's the transfer that the handheld has begun.
pub spec fn is_for(
  state: State,
  handheld: Handheld,
  report: Report,
  begun: Unfinished,
  block: Block,
) -> Bool {
  stop = block.transfer.stop
  any sent: Parcel {
    sent.has_block(block) and any edition: Edition {
      holds_own_update(sent, state, handheld, stop, report.base_for(stop), edition)
        and (edition == state.newest(handheld.trip, stop)?.label.edition
          or begun.at(stop)?.transfer == sent.transfer)
    }
  }
}

spec fn holds_own_update(
  sent: Parcel,
  state: State,
  handheld: Handheld,
  stop: Int,
  held: Edition?,
  edition: Edition,
) -> Bool {
  target = state.edition(handheld.trip, stop, edition) else return false
  base = if held is some(number) { state.edition(handheld.trip, stop, number) } else { none }
  any update: Update {
    bytes.spells(sent.payload, update) and is_own(update, handheld.conductor.coaches, base, target)
  }
}

// Whether the update gives these coaches their seats in `target`, under its label, and names no
// seat in any other coach. A correction has to be for `base`.
spec fn is_own(update: Update, coaches: [Name], base: Chart?, target: Chart) -> Bool {
  match update {
    :whole(own) => own.label == target.label and every seat: Seat {
      own.seats.get(seat) == if coaches.has(seat.coach) { target.seats.get(seat) } else { none }
    }
    :correction(change) => base is some(held)
      and change.base == held.label
      and change.label == target.label
      and every seat: Seat {
        if coaches.has(seat.coach) {
          chart.occupant_after(change, held, seat) == target.seats.get(seat)
        } else {
          not change.freed.has(seat) and not change.booked.has(seat)
        }
      }
  }
}

// Whether that stop has a chart to send, and goes before every other that has one.
spec fn is_next(
  trip: Trip,
  position: Meters?,
  all: [Standing],
  route: [Station],
  way: Forecast,
  stop: Size,
) -> Bool {
  stop < all.size and all[stop] is :sending | :correcting and every other in 0..all.size {
    if all[other] is :sending | :correcting {
      if trip.is_left_behind(stop, position) != trip.is_left_behind(other, position) {
        trip.is_left_behind(other, position)
      } else if all[stop] == all[other] {
        stop <= other
      } else if trip.is_left_behind(stop, position) {
        all[stop] is :sending
      } else if all[stop] is :correcting {
        stop < other and spares_a_burst(route, way, stop)
      } else {
        stop < other or any first in 0..=other {
          all[first] is :correcting
            and not trip.is_left_behind(first, position)
            and not spares_a_burst(route, way, first)
        }
      }
    }
  }
}

spec fn spares_a_burst(route: [Station], way: Forecast, stop: Int) -> Bool {
  every later in stop + 1..route.size { can_spare_a_burst(route, way, later) }
}

// A missing chart has to fit before its station, after one burst and the missing charts before it.
spec fn can_spare_a_burst(route: [Station], way: Forecast, stop: Int) -> Bool {
  route[stop].standing is not :sending
    or burst_blocks * block_size + bytes_before(route, stop + 1)
      <= way_to(way, stop).sum(it => it.bytes)
}

// One station's chart, as it would stand for a handheld if nothing were ever waited for.
spec data Station {
  standing: Standing,
  bytes: Int = 0,             // the room that it needs, if it's missing and not left behind
  final_due: Moment? = none,  // none if there's nothing to wait for
}

spec fn stations(state: State, handheld: Handheld, report: Report, begun: Unfinished) -> [Station] {
  trip = state.run_of(handheld).trip
  range_list(0, trip.stops.size).map(stop => station(state, handheld, trip, report, begun, stop))
}

spec fn station(
  state: State,
  handheld: Handheld,
  trip: Trip,
  report: Report,
  begun: Unfinished,
  stop: Int,
) -> Station {
  newest = state.newest(handheld.trip, stop) else return Station { standing: :unpublished }
  if report.edition_for(stop) is some(held) {
    return Station { standing: if held >= newest.label.edition { :ready } else { :correcting } }
  }

  if trip.is_left_behind(stop, report.position) { return Station { standing: :sending } }

  blocks = Int(newest.block_counts.get(handheld.conductor.name) else 0)
  has_begun = begun.at(stop) is not none
  Station {
    standing: :sending,
    bytes: blocks.ceil_div(burst_blocks) * burst_blocks * block_size,
    final_due: if not has_begun and newest.label.status is :provisional(due) { due } else { none },
  }
}

spec fn standing_at(route: [Station], way: Forecast, now: Moment, stop: Int) -> Standing {
  if has_room_to_wait(route, way, now, stop) { :waiting } else { route[stop].standing }
}

spec fn has_room_to_wait(route: [Station], way: Forecast, now: Moment, stop: Int) -> Bool {
  if route[stop].standing is not :sending { return false }
  due = route[stop].final_due else return false
  earlier = bytes_before(route, stop)
  start = max(plan.gone_by(way.ahead, max(due, now) + plan.reaction_time), earlier)
  every later in stop..route.size {
    if route[later].standing is :sending {
      start + bytes_before(route, later + 1) - earlier <= way_to(way, later).sum(it => it.bytes)
    }
  }
}

spec fn way_to(way: Forecast, stop: Int) -> [Stretch] {
  way.ahead.first_items(way.before_stop[stop])
}

spec fn bytes_before(route: [Station], stop: Int) -> Int { route[..stop].sum(it => it.bytes) }

// ## Steps, which carry the planner's proof over from its list of needs to the trip's stations

// How many of the earlier stations' charts are missing.
spec fn rank(route: [Station], stop: Int) -> Int {
  route[..stop].count(it => it.standing is :sending)
}

// Whether there's a need for each missing chart before the stop `end`, in order, and no other.
spec fn are_needs(
  route: [Station],
  way: Forecast,
  end: Int,
  lacking: [Size],
  needs: [Need],
) -> Bool {
  lacking.size == needs.size == rank(route, end)
    and needs.sum(it => it.bytes) == bytes_before(route, end)
    and (every stop in 0..end {
      if route[stop].standing is :sending {
        rank(route, stop) < lacking.size and lacking[rank(route, stop)] == stop
      }
    })
    and every i, stop in lacking {
      stop < end
        and route[stop].standing is :sending
        and rank(route, stop) == i
        and needs[i].stretches == way.before_stop[stop]
        and needs[i].bytes == route[stop].bytes
        and needs[i].final_due == route[stop].final_due
        and needs[..i].sum(it => it.bytes) == bytes_before(route, stop)
    }
}

proof fn needs_have_the_same_room(
  route: [Station],
  way: Forecast,
  now: Moment,
  lacking: [Size],
  needs: [Need],
  i: Int,
) {
  require way.before_stop.size == route.size, are_needs(route, way, route.size, lacking, needs)
  require 0 <= i < needs.size

  claim plan.has_room_to_wait(way.ahead, needs, i, now)
    == has_room_to_wait(route, way, now, lacking[i])

  prove every j in 0..needs.size { (i <= j) == (lacking[i] <= lacking[j]) }
  prove every j in i..needs.size {
    plan.spare(way.ahead, needs, i, j)
      == way_to(way, lacking[j]).sum(it => it.bytes)
        - bytes_before(route, lacking[j] + 1)
        + bytes_before(route, lacking[i])
  }
}

proof fn awaited_charts_fit(
  route: [Station],
  way: Forecast,
  now: Moment,
  awaited: Size,
  later: Size,
) {
  require awaited <= later < route.size == way.before_stop.size
  require has_room_to_wait(route, way, now, awaited), route[later].standing is :sending

  claim route[awaited].final_due is some(due)
    and route[awaited..later + 1].sum(it => it.bytes)
      <= plan.delivered_from(way_to(way, later), max(due, now))

  if route[awaited].final_due is some(due) {
    published = max(due, now)
    plan.gone_or_usable(
      way.ahead,
      way.before_stop[later],
      published,
      published + plan.reaction_time,
    )
  }
}
