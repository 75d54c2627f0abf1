// The steps that carry the planner's proof over from its list of needs to the trip's stations.
part of dispatch

// How many of the earlier stations' charts are missing.
spec fn rank(route: [Station], stop: Int) -> Int {
  route[..stop].count(it => it.standing is :sending)
}

// Whether there's a need for each missing chart before the stop `end`, in order, and no other.
spec fn are_needs(
  route: [Station],
  way: Forecast,
  end: Int,
  lacking: [Size],
  needs: [Need],
) -> Bool {
  lacking.size == needs.size == rank(route, end)
    and needs.sum(it => it.bytes) == bytes_before(route, end)
    and (every stop in 0..end {
      if route[stop].standing is :sending {
        rank(route, stop) < lacking.size and lacking[rank(route, stop)] == stop
      }
    })
    and every i, stop in lacking {
      stop < end
        and route[stop].standing is :sending
        and rank(route, stop) == i
        and needs[i].stretches == way.before_stop[stop]
        and needs[i].bytes == route[stop].bytes
        and needs[i].final_due == route[stop].final_due
        and needs[..i].sum(it => it.bytes) == bytes_before(route, stop)
    }
}

proof fn needs_have_the_same_room(
  route: [Station],
  way: Forecast,
  now: Moment,
  lacking: [Size],
  needs: [Need],
  i: Int,
) {
  require way.before_stop.size == route.size, are_needs(route, way, route.size, lacking, needs)
  require 0 <= i < needs.size

  claim plan.has_room_to_wait(way.ahead, needs, i, now)
    == has_room_to_wait(route, way, now, lacking[i])

  prove every j in 0..needs.size { (i <= j) == (lacking[i] <= lacking[j]) }
  prove every j in i..needs.size {
    plan.spare(way.ahead, needs, i, j)
      == way_to(way, lacking[j]).sum(it => it.bytes)
        - bytes_before(route, lacking[j] + 1)
        + bytes_before(route, lacking[i])
  }
}

proof fn room_is_enough(route: [Station], way: Forecast, now: Moment, awaited: Size, later: Size) {
  require awaited <= later < route.size == way.before_stop.size
  require has_room_to_wait(route, way, now, awaited), route[later].standing is :sending

  claim route[awaited].final_due is some(due)
    and route[awaited..later + 1].sum(it => it.bytes)
      <= plan.delivered_from(way_to(way, later), max(due, now))

  if route[awaited].final_due is some(due) {
    published = max(due, now)
    plan.gone_or_usable(
      way.ahead,
      way.before_stop[later],
      published,
      published + plan.reaction_time,
    )
  }
}
