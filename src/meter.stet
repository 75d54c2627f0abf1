// Turns one handheld's reports into samples for the signal map.
//
// Nothing is heard from inside a dead zone. It shows afterward, as a gap in the round numbers
// between two positions. A handheld that's switched off counts no rounds, and so leaves no gap.
import /share/transfer { burst_blocks, round_time }
import /share/units { Meters }
import /share/wire { Heard, Report }
import ./coverage { Sample, Tally, cell_length }

data Round {
  number: Int,
  position: Meters,
  was_full_burst: Bool = false,
  reports_since: Size = 0,  // those that have come since, with no position
}

// `last` is the latest round that had a position, and `tally` is for its cell.
pub type Meter { last: Round? = none, tally: Tally = Tally {} }

pub fn Meter.new() -> Meter { Meter {} }

// Returns a meter for a handheld's first accepted report, which will count the rounds that were
// lost before it. If the server has started since the first of those, they may be no fault of the
// track.
pub fn Meter.from_outset(report: Report, uptime: Duration) -> Meter {
  // It has no signal to credit.
  claim result.tally == Tally {} and every heard: Heard { not result.was_answered(heard) }

  outset = report.outset else return Meter()
  rounds = Int(report.round) - outset.round - 1
  if rounds <= outset.answered or round_time * rounds > uptime { return Meter() }

  // The outset's own round and those that were challenged count for nothing, like reports that have
  // no position.
  Meter {
    last: Round {
      number: Int(outset.round) - 1,
      position: outset.position,
      reports_since: Int(outset.answered) + 1,
    },
  }
}

// Returns a sample for each cell that the train has left since the last position.
pub fn Meter.observe(edit self, report: Report) -> List<Sample> {
  // Signal is credited only to the cell of the last position, and only if a reply was heard there.
  spec answers = old @tally.answered + if (old self).was_answered(report.heard) { 1 } else { 0 }
  claim every sample in result {
    sample.tally.answered <= if sample.cell == (old self).cell() { answers } else { 0 }
  }

  claim if (old self).cell() is some(left) {
    @tally.answered == if report.position is not none and @cell() == left { answers } else { 0 }
  } else {
    @tally == old @tally
  }

  claim @last_position()
    == if report.position is none { (old self).last_position() } else { report.position }

  previous = copy @last
  @last = match (report.position, previous) {
    (some(position), _) => Round { number: report.round, position }
    (none, some(last)) => Round { ..last, reports_since: last.reports_since + 1 }
    (none, none) => none
  }

  last = previous else return []
  if last.reports_since == 0 { @count_round(last, report.heard) }

  var samples = List<Sample>(), cell = last.position / cell_length
  position = report.position else {
    @leave(cell, edit samples)
    return samples
  }

  // The lost rounds are spread evenly over the way between the two positions.
  lost = Int(report.round) - last.number - 1 - last.reports_since
  traveled = position - last.position
  var placed = 0
  while cell != position / cell_length {
    invariant min(last.position, position) / cell_length
      <= cell
      <= max(last.position, position) / cell_length
    invariant @tally.answered == if cell == last.position / cell_length { answers } else { 0 }

    edge = cell_length * if traveled > 0 { cell + 1 } else { cell }
    lost_before_edge = lost * (edge - last.position) / traveled
    @tally.rounds += lost_before_edge - placed
    placed = lost_before_edge
    @leave(cell, edit samples)
    cell += traveled.sign()
  }

  @tally.rounds += lost - placed
  samples
}

spec fn Meter.last_position(self) -> Meters? { @last?.position }

spec fn Meter.cell(self) -> Int? { (try @last).position / cell_length }

spec fn Meter.was_answered(self, heard: Heard) -> Bool {
  @last?.reports_since == 0 and @last?.number == heard.round and heard.slots != 0
}

fn Meter.count_round(edit self, round: Round, heard: Heard) {
  @tally.rounds += 1
  if heard.round != round.number or heard.slots == 0 { return }
  @tally.answered += 1
  if round.was_full_burst {
    @tally.bursts += 1
    @tally.blocks += heard.slots.count_ones()
  }
}

fn Meter.leave(edit self, cell: Size, edit samples: List<Sample>) {
  tally = replace(edit @tally, Tally {})
  if tally.rounds > 0 { samples.push(Sample { cell, tally }) }
}

// One small reply doesn't show how much the signal can carry, so each cell gets a full burst.
pub fn Meter.needs_probe(self) -> Bool { @last?.reports_since == 0 and @tally.bursts == 0 }

pub fn Meter.note_sent(edit self, datagrams: Size) {
  if edit @last is some(round) { round.was_full_burst = datagrams == burst_blocks }
}
