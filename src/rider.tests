// Joins the dispatcher and the map to Ann's inbox, with patchy signal in place of a network.
import /share/chart { Chart }
import /share/transfer { Block, burst_blocks }
import /share/units { Meters }
import /share/wire { Content, Reply, Report }
import ./dispatch { Standing }
import ./handheld/inbox { Inbox }
import ./meter { Meter }
import ./railway { anns_handheld }
import ./state { State }
import ./unfinished { Unfinished }

// A zone passes one report in `period`, and loses the last `lost_slots` datagrams of a full burst.
pub data Zone { lost_slots: Slots, period: Period }
pub type Slots = Int where 0 <= it <= 8
pub type Period = Int where 1 <= it <= 3

pub const clear = Zone { lost_slots: 0, period: 1 }
pub const dead = Zone { lost_slots: 8, period: 1 }

// Zones are 1.3 km long, so their edges fall inside cells.
pub fn zone_at(zones: [Zone], position: Meters) -> Zone { zones[position / 1_300] }

// One handheld on one trip, and what the server remembers of it.
pub type Rider {
  pub inbox: Inbox = Inbox(1),
  trip_serial: Int,
  meter: Meter = Meter(),
  begun: Unfinished = Unfinished(),
}

pub fn Rider.new(trip_serial: Int) -> Rider { Rider { trip_serial } }

pub data Round {
  report: Report,
  standings: List<Standing>,
  arrived: List<Block> = [],
  completed: List<Chart> = [],
}

// Plays one round, which adds to the signal map. Returns none if its report was lost.
pub fn Rider.round(
  edit self,
  edit state: State,
  position: Meters,
  now: Moment,
  zone: Zone,
) -> Round? {
  report = @inbox.report(position)
  if zone.lost_slots == burst_blocks or Int(report.round) % zone.period != 0 { return none }
  state.learn(@trip_serial, @meter.observe(report))
  @begun.observe(report)

  standings = dispatch.standings(state, anns_handheld, report, @begun, now)
  blocks = dispatch.next_blocks(state, anns_handheld, report, @begun, now)
  var burst = blocks.map(block => Content.block(block))
  burst.grow_to(if @meter.needs_probe() { burst_blocks } else { 1 }, :idle)
  @meter.note_sent(burst.size)

  var round = Round { report, standings }
  for slot, content in burst.first_items(burst_blocks - zone.lost_slots) {
    reply = Reply { boot: 1, round: report.round, slot: u8(slot), content }
    if content is :block(block) { round.arrived.push(block) }
    if @inbox.receive(reply) is some(ready) { round.completed.push(ready) }
  }

  round
}
