// Works out how late the office may publish each final chart, and which ones won't be in time.
import /share/chart { Status }
import /share/transfer { block_size, burst_blocks }
import /share/units { Meters, Name }
import /share/wire { Report }
import ./forecast { Forecast }
import ./plan { Need, reaction_time }
import ./state { Latest, State }
import ./trip { Trip }

// A position, and when it was reported.
pub data Fix { position: Meters, at: Moment }

// What's been heard of one conductor. The fix may be from an earlier report than the last.
pub data News { report: Report? = none, fix: Fix? = none }

// Where one station's final chart stands, for one conductor or for all of them.
pub type Prospect =
  | delivered
  | passed                    // It didn't come, and the station is left behind.
  | unpublished               // The station has no chart of any kind.
  | at_risk                   // There's no room for it, even if it's published now.
  | coming                    // It's published, and there's room for it.
  | open(publish_by: Moment)  // There's room for it, if it's published by then.

pub data Entry { station: Name, prospect: Prospect, at_risk: List<Name> }

// Returns an entry for each stop after the origin. `news` has an item for each conductor.
pub fn of_trip(state: State, trip: Trip, news: [News], now: Moment) -> List<Entry> {
  require news.size == trip.conductors.size

  claim result.size == trip.stops.size - 1
  claim every entry in result { is_not_past(entry.prospect, now) }

  // Each entry has the worst of its conductors' prospects.
  claim every i, entry in result {
    entry.station == trip.stops[i + 1].station
      and (every who, conductor in trip.conductors {
        is_no_worse(prospects(state, trip, conductor.name, news[who], now)[i + 1], entry.prospect)
      })
      and any who, conductor in trip.conductors {
        prospects(state, trip, conductor.name, news[who], now)[i + 1] == entry.prospect
      }
  }

  crew =
    List.filled_by(news.size, i => prospects(state, trip, trip.conductors[i].name, news[i], now))
  var entries = List<Entry>()
  for stop in 1..trip.stops.size {
    var at_risk = List<Name>()
    for i, conductor in trip.conductors {
      if crew[i][stop] is :at_risk { at_risk.push(conductor.name) }
    }

    prospect = overall(crew.map(own => own[stop]))
    entries.push(Entry { station: trip.stops[stop].station, prospect, at_risk })
  }

  entries
}

// A station's prospect is the worst of its conductors'.
fn overall(crew: [Prospect]) -> Prospect {
  claim crew.all(own => is_no_worse(own, result))
  claim crew.is_empty() or crew.has(result)

  if crew.has(:unpublished) { return :unpublished }
  if crew.has(:at_risk) { return :at_risk }
  if crew.has(:coming) { return :coming }

  times = crew.filter_map(own => if own is :open(time) { time } else { none })
  if times.min() is some(first) { return :open(first) }
  if crew.has(:passed) { :passed } else { :delivered }
}

// Returns one conductor's prospect at each stop.
fn prospects(state: State, trip: Trip, conductor: Name, news: News, now: Moment) -> List<Prospect> {
  spec expected = way_ahead(state, trip, news)
  spec needs = needs_of(state, trip, conductor, news, expected)
  claim result.size == trip.stops.size
  claim every prospect in result { is_not_past(prospect, now) }
  claim every stop, chance in plan.last_chances(expected.ahead, needs, now) {
    if is_needed(state, trip, news, stop) and state.newest(trip.name, stop) is some(newest) {
      result[stop] == by_last_chance(chance, newest.label.status, now)
    } else {
      result[stop] is :delivered | :passed | :unpublished
    }
  }

  way = way_ahead(state, trip, news)
  chances = plan.last_chances(way.ahead, needs_of(state, trip, conductor, news, way), now)
  List.filled_by(chances.size, stop => prospect_at(state, trip, news, stop, chances[stop], now))
}

fn prospect_at(
  state: State,
  trip: Trip,
  news: News,
  stop: Int,
  chance: Moment?,
  now: Moment,
) -> Prospect {
  claim is_not_past(result, now)
  claim if is_needed(state, trip, news, stop) and state.newest(trip.name, stop) is some(chart) {
    result == by_last_chance(chance, chart.label.status, now)
  } else {
    result is :delivered | :passed | :unpublished
  }

  newest = state.newest(trip.name, stop)
  if has_final(news, stop, newest) { return :delivered }
  if trip.is_left_behind(stop, last_fix(trip, news).position) { return :passed }
  status = newest?.label.status else return :unpublished
  by_last_chance(chance, status, now)
}

// A final that's already published needs no time to react.
fn by_last_chance(chance: Moment?, status: Status, now: Moment) -> Prospect {
  claim is_not_past(result, now)
  claim (result is :coming) == (chance is not none and status is :final)

  // The time is the last whole second that leaves 30 s, and is given unless it's in the past.
  claim if result is :open(time) and now >= Moment.epoch() {
    time == time.round_down(1s) and chance is some(last) and 30s <= last - time < 31s
  }

  claim if result is not (:coming | :open(_)) and now >= Moment.epoch() {
    result is :at_risk and if chance is some(last) { last.round_down(1s) - now < 30s } else { true }
  }

  last_chance = chance else return :at_risk
  if status is :final { return :coming }
  publish_by = (last_chance - reaction_time).round_down(1s)
  if publish_by >= now { :open(publish_by) } else { :at_risk }
}

fn last_fix(trip: Trip, news: News) -> Fix {
  news.fix else Fix { position: trip.origin(), at: trip.stops[0].departure() }
}

fn way_ahead(state: State, trip: Trip, news: News) -> Forecast {
  // The claims on `prospects` call this too, so they wouldn't notice a slip here.
  spec position = news.fix?.position else trip.stops[0].position()
  spec since = news.fix?.at else trip.stops[0].departure()
  claim identical(result, forecast.of_trip(trip, state.signal_along(trip), position, since))
  claim if trip.is_in_order() { plan.are_in_turn(result.ahead) }

  fix = last_fix(trip, news)
  map = state.signal_along(trip)
  proof if trip.is_in_order() {
    forecast.stretches_are_in_turn(trip, map, fix.position, fix.at)
  }

  forecast.of_trip(trip, map, fix.position, fix.at)
}

// Returns a need for each stop. A final is counted whole, since it may change every seat.
fn needs_of(state: State, trip: Trip, conductor: Name, news: News, way: Forecast) -> List<Need> {
  require way.before_stop.size == trip.stops.size

  claim result.size == trip.stops.size
  claim every stop, need in result {
    blocks = Int(state.newest(trip.name, stop)?.block_counts.get(conductor) else 0)
    need.stretches == way.before_stop[stop]
      and need.bytes
        == if is_needed(state, trip, news, stop) {
          blocks.ceil_div(burst_blocks) * burst_blocks * block_size
        } else {
          0
        }
  }

  position = last_fix(trip, news).position
  List.filled_by(trip.stops.size, stop => {
    bytes: Size = if state.newest(trip.name, stop) is some(newest)
        and not has_final(news, stop, newest) {
      newest.room_for(conductor, trip, stop, position)
    } else {
      0
    }

    Need { stretches: way.before_stop[stop], bytes, final_due: none }
  })
}

fn has_final(news: News, stop: Int, newest: Latest?) -> Bool {
  label = newest?.label else return false
  label.status is :final
    and news.report is some(report)
    and report.edition_for(stop) == label.edition
}

// ## What's proved

// Whether the station has a chart and isn't left behind, and the conductor lacks its final.
spec fn is_needed(state: State, trip: Trip, news: News, stop: Int) -> Bool {
  label = state.newest(trip.name, stop)?.label else return false
  held = if news.report is some(report) { report.edition_for(stop) } else { none }
  position = news.fix?.position else trip.stops[0].position()
  (label.status is not :final or held != label.edition) and not trip.is_left_behind(stop, position)
}

spec fn is_not_past(prospect: Prospect, now: Moment) -> Bool {
  if prospect is :open(time) { now <= time } else { true }
}

spec fn is_no_worse(own: Prospect, other: Prospect) -> Bool {
  match own {
    :delivered => true
    :passed => other is not :delivered
    :open(last) =>
      other is :coming | :at_risk | :unpublished or (other is :open(first) and first <= last)
    :coming => other is :coming | :at_risk | :unpublished
    :at_risk => other is :at_risk | :unpublished
    :unpublished => other is :unpublished
  }
}

// A time, or `coming`, can be relied on by each conductor who still needs that final. It fits
// between its publication and its station, and so does each later one with those that it follows.
// They also fit after the earlier stations' finals, so the office can use all of the times at once.
pub proof fn promised_finals_are_in_time(
  state: State,
  trip: Trip,
  news: [News],
  now: Moment,
  who: Size,
  stop: Size,
  later: Size,
) {
  require trip.is_in_order(), now >= Moment.epoch()
  require who < news.size == trip.conductors.size, 1 <= stop <= later < trip.stops.size
  require of_trip(state, trip, news, now)[stop - 1].prospect is :coming | :open(_)
  require prospects(state, trip, trip.conductors[who].name, news[who], now) returns _
  require is_needed(state, trip, news[who], stop)

  spec conductor = trip.conductors[who].name
  spec promise = of_trip(state, trip, news, now)[stop - 1].prospect
  spec start = if promise is :open(time) { time + reaction_time } else { now }
  spec way = way_ahead(state, trip, news[who])
  spec needs = needs_of(state, trip, conductor, news[who], way)
  spec to_station = way.ahead.first_items(way.before_stop[later])
  claim needs[stop..later + 1].sum(it => it.bytes) <= plan.delivered_from(to_station, start)
  claim needs[..later + 1].sum(it => it.bytes) <= plan.delivered_from(to_station, now)

  own = prospects(state, trip, conductor, news[who], now)[stop]
  prove is_no_worse(own, promise)
  plan.room_is_enough(way.ahead, needs, now, stop, later, start)
}
