// Works out how late the office may publish each final chart, and which ones won't be in time.
import /share/chart { Status }
import /share/units { Meters, Name }
import /share/wire { Report }
import ./forecast { Forecast }
import ./plan { Need, reaction_time }
import ./state { Latest, State }
import ./trip { Trip }

// A position, and when it was reported.
pub data Fix { position: Meters, at: Moment }

// What's been heard of one conductor. The fix may be from an earlier report than the last.
pub data News { report: Report? = none, fix: Fix? = none }

// Where one station's final chart stands, for one conductor or for all of them.
pub type Prospect =
  | delivered
  | passed                    // It didn't come, and the station is left behind.
  | unpublished               // The station has no chart of any kind.
  | at_risk                   // There's no room for it, even if it's published now.
  | coming                    // It's published, and there's room for it.
  | open(publish_by: Moment)  // There's room for it, if it's published by then.

pub data Entry { station: Name, prospect: Prospect, at_risk: List<Name> }

// Returns an entry for each stop after the origin. `news` has an item for each conductor.
pub fn of_trip(state: State, trip: Trip, news: [News], now: Moment) -> List<Entry> {
  require news.size == trip.conductors.size

  crew =
    List.filled_by(news.size, i => prospects(state, trip, trip.conductors[i].name, news[i], now))
  var entries = List<Entry>()
  for stop in 1..trip.stops.size {
    var at_risk = List<Name>()
    for i, conductor in trip.conductors {
      if crew[i][stop] is :at_risk { at_risk.push(conductor.name) }
    }

    prospect = overall(crew.map(own => own[stop]))
    entries.push(Entry { station: trip.stops[stop].station, prospect, at_risk })
  }

  entries
}

// A station's prospect is the worst of its conductors'.
fn overall(crew: [Prospect]) -> Prospect {
  if crew.has(:unpublished) { return :unpublished }
  if crew.has(:at_risk) { return :at_risk }
  if crew.has(:coming) { return :coming }

  times = crew.filter_map(own => if own is :open(time) { time } else { none })
  if times.min() is some(first) { return :open(first) }
  if crew.has(:passed) { :passed } else { :delivered }
}

// Returns one conductor's prospect at each stop.
fn prospects(state: State, trip: Trip, conductor: Name, news: News, now: Moment) -> List<Prospect> {
  fix = news.fix else Fix { position: trip.origin(), at: trip.stops[0].departure() }
  way = forecast.of_trip(trip, state.signal_along(trip), fix.position, fix.at)

  // A chart is at risk until it's found to have room. Only those charts take up any.
  var all = List<Prospect>(), needs = List<Need>()
  for stop in 0..trip.stops.size {
    var bytes: Size = 0
    newest = state.newest(trip.name, stop)
    if has_final(news, stop, newest) {
      all.push(:delivered)
    } else if trip.is_left_behind(stop, fix.position) {
      all.push(:passed)
    } else if newest is some(chart) {
      all.push(:at_risk)
      bytes = chart.bytes_for(conductor)
    } else {
      all.push(:unpublished)
    }

    needs.push(Need { stretches: way.before_stop[stop], bytes, final_due: none })
  }

  for stop, chance in plan.last_chances(way.ahead, needs, now) {
    if chance is some(last) and state.newest(trip.name, stop) is some(newest) {
      all[stop] = with_room_until(last, newest.label.status, now)
    }
  }

  all
}

fn has_final(news: News, stop: Int, newest: Latest?) -> Bool {
  label = newest?.label else return false
  label.status is :final
    and news.report is some(report)
    and report.edition_for(stop) == label.edition
}

// A final that's already published needs no time to react.
fn with_room_until(last_chance: Moment, status: Status, now: Moment) -> Prospect {
  if status is :final { return :coming }
  publish_by = (last_chance - reaction_time).round_down(1s)
  if publish_by >= now { :open(publish_by) } else { :at_risk }
}
