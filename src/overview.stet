// What the office can see: the signal map, the charts that each conductor has, and the outlook for
// the final ones.
import json { Json }
import time { Timestamp }
import /share/chart { Edition, Label }
import /share/units { Kilometers, Name }
import ./coverage { cell_length }
import ./dispatch { Standing }
import ./outlook { News }
import ./session { Contact }
import ./state { Handheld, State }
import ./unfinished { Unfinished }

// The last cell ends just past the limit on Kilometers.
type Edge = Decimal(3)

data Span is Json { from_km: Edge, to_km: Edge, bytes_per_second: Size }

// Lists the measured cells, with neighbors of the same rate joined.
pub fn signal_map(state: State) -> Text {
  var spans = List<Span>()
  for (cell, bytes_per_second) in state.likely_rates() {
    from_km = Edge.units(cell * cell_length)
    to_km = Edge.units((cell + 1) * cell_length)
    if edit spans.last() is some(span)
        and span.to_km == from_km
        and span.bytes_per_second == bytes_per_second {
      span.to_km = to_km
    } else {
      spans.push(Span { from_km, to_km, bytes_per_second })
    }
  }

  json.encode(spans)
}

type Held = provisional(Edition) | final(Edition)
data ChartStatus { station: Name, state: Standing, has: Held? }

data ConductorStatus is Json {
  conductor: Name,
  heard: Moment? = none,
  km: Kilometers? = none,
  charts: List<ChartStatus> = [],
}

// A chart counts as delivered only when the handheld has said so, and not when it has been sent.
pub fn trip_status(state: State, trip: Name) -> Text {
  claim before conductor_status(_, handheld, contact, _) {
    last session.latest(id) returned some(latest)
      and id == handheld.credential.id
      and latest.contact == contact
  }

  json.encode(state.run(trip).trip.conductors.map(conductor => {
    unheard = ConductorStatus { conductor: conductor.name }
    handheld = state.handheld_of(trip, conductor.name) else return unheard
    latest = session.latest(handheld.credential.id) else return unheard
    conductor_status(state, handheld, latest.contact, latest.begun)
  }))
}

fn conductor_status(
  state: State,
  handheld: Handheld,
  contact: Contact,
  begun: Unfinished,
) -> ConductorStatus {
  spec stops = state.run_of(handheld).trip.stops
  claim result.conductor == handheld.conductor.name and result.charts.size == stops.size
  claim every i, shown in result.charts {
    shown.station == stops[i].station
      and is_true_of(shown, contact.report.edition_for(i), state.newest(handheld.trip, i)?.label)
  }

  report = contact.report
  standings = dispatch.standings(state, handheld, report, begun, contact.at)
  var charts = List<ChartStatus>()
  for i, stop in state.run_of(handheld).trip.stops {
    newest = state.newest(handheld.trip, i)?.label
    has = report.edition_for(i).map(edition => {
      is_final = newest is some(label) and label.edition == edition and label.status is :final
      if is_final { Held.final(edition) } else { Held.provisional(edition) }
    })

    charts.push(ChartStatus { station: stop.station, state: standings[i], has })
  }

  km = report.position.map(meters => Kilometers.units(meters))
  ConductorStatus { conductor: handheld.conductor.name, heard: contact.at, km, charts }
}

// A chart is ready only if the handheld reported a complete edition, and none is newer. It's called
// final only if that very edition is.
spec fn is_true_of(shown: ChartStatus, reported: Edition?, newest: Label?) -> Bool {
  held = reported else return shown.has is none and shown.state is not (:ready | :correcting)
  is_final = newest is some(label) and label.edition == held and label.status is :final
  (shown.state is :ready) == (newest is some(label) and label.edition <= held)
    and shown.has == if is_final { Held.final(held) } else { Held.provisional(held) }
}

data StationOutlook is Json {
  station: Name,
  state: Text,
  publish_by: Timestamp?,
  conductors: List<Name>?,
}

pub fn trip_outlook(state: State, name: Name, now: Moment) -> Text {
  trip = state.run(name).trip
  news = trip.conductors.map(conductor => {
    handheld = state.handheld_of(name, conductor.name) else return News {}
    latest = session.latest(handheld.credential.id) else return News {}
    News { report: latest.contact.report, fix: latest.fix }
  })

  json.encode(outlook.of_trip(state, trip, news, now).map(entry => StationOutlook {
    station: entry.station,
    state: entry.prospect.name,
    publish_by: if entry.prospect is :open(last) { Timestamp.of(last) } else { none },
    conductors: if entry.prospect is :at_risk { entry.at_risk } else { none },
  }))
}
