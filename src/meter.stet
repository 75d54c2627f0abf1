// Turns one handheld's reports into samples for the signal map.
//
// Nothing is heard from inside a dead zone. It shows afterward, as a gap in the round numbers
// between two positions. A handheld that's switched off counts no rounds, and so leaves no gap.
import /share/transfer { burst_blocks, round_time }
import /share/units { Meters }
import /share/wire { Heard, Report }
import ./coverage { Sample, Tally, cell_length }

// The last position that's known, and the last round that had begun by then.
data Mark {
  position: Meters,
  round: u32,
  unplaced: Size = 0,  // the rounds since then that got through, but gave the meter no position
}

// The answer to a report that had a position. The next report says how much of it was heard.
data Burst { round: u32, is_full: Bool = false }

pub type Meter {
  mark: Mark? = none,
  burst: Burst? = none,     // none unless the latest report had a position
  tally: Tally = Tally {},  // for the mark's cell
}

pub fn Meter.new() -> Meter { Meter {} }

// Returns a meter for a handheld's first accepted report, which will count the rounds that were
// lost before it. If the server has started since the first of those, they may be no fault of the
// track.
pub fn Meter.from_outset(report: Report, uptime: Duration) -> Meter {
  // It has no signal to credit.
  claim result.tally == Tally {} and every heard: Heard { not result.was_answered(heard) }

  outset = report.outset else return Meter()
  rounds = Int(report.round) - outset.round - 1
  if rounds <= outset.answered or round_time * rounds > uptime { return Meter() }

  // The rounds that were answered were only challenged.
  Meter { mark: Mark { position: outset.position, round: outset.round, unplaced: outset.answered } }
}

// Returns a sample for each cell that the train has left since the last position.
pub fn Meter.observe(edit self, report: Report) -> List<Sample> {
  // Signal is credited only to the cell of the last position, and only if a reply was heard there.
  spec answers = old @tally.answered + if (old self).was_answered(report.heard) { 1 } else { 0 }
  claim every sample in result {
    sample.tally.answered <= if sample.cell == (old self).cell() { answers } else { 0 }
  }

  claim if (old self).cell() is some(left) {
    @tally.answered == if report.position is not none and @cell() == left { answers } else { 0 }
  } else {
    @tally == old @tally
  }

  claim @last_position()
    == if report.position is none { (old self).last_position() } else { report.position }

  // Only the reply to this very report can count at the next one, and only if it had a position.
  claim @burst == if report.position is none { none } else { Burst { round: report.round } }

  previous = copy @mark
  @mark = match (report.position, previous) {
    (some(position), _) => Mark { position, round: report.round }
    (none, some(last)) => Mark { ..last, unplaced: last.unplaced + 1 }
    (none, none) => none
  }

  sent = replace(edit @burst, report.position.map(_ => Burst { round: report.round }))
  last = previous else return []
  if sent is some(burst) { @count_round(burst, report.heard) }

  var samples = List<Sample>(), cell = last.position / cell_length
  position = report.position else {
    @leave(cell, edit samples)
    return samples
  }

  // The lost rounds are spread evenly over the way between the two positions.
  lost = Int(report.round) - last.round - 1 - last.unplaced
  traveled = position - last.position
  var placed = 0
  while cell != position / cell_length {
    invariant min(last.position, position) / cell_length
      <= cell
      <= max(last.position, position) / cell_length
    invariant @tally.answered == if cell == last.position / cell_length { answers } else { 0 }

    edge = cell_length * if traveled > 0 { cell + 1 } else { cell }
    lost_before_edge = lost * (edge - last.position) / traveled
    @tally.rounds += lost_before_edge - placed
    placed = lost_before_edge
    @leave(cell, edit samples)
    cell += traveled.sign()
  }

  @tally.rounds += lost - placed
  samples
}

spec fn Meter.last_position(self) -> Meters? { @mark?.position }

spec fn Meter.cell(self) -> Int? { (try @mark).position / cell_length }

spec fn Meter.was_answered(self, heard: Heard) -> Bool {
  @burst?.round == heard.round and heard.slots != 0
}

fn Meter.count_round(edit self, burst: Burst, heard: Heard) {
  @tally.rounds += 1
  if heard.round != burst.round or heard.slots == 0 { return }
  @tally.answered += 1
  if burst.is_full {
    @tally.bursts += 1
    @tally.blocks += heard.slots.count_ones()
  }
}

fn Meter.leave(edit self, cell: Size, edit samples: List<Sample>) {
  tally = replace(edit @tally, Tally {})
  if tally.rounds > 0 { samples.push(Sample { cell, tally }) }
}

// One small reply doesn't show how much the signal can carry, so each cell gets a full burst.
pub fn Meter.needs_probe(self) -> Bool { @burst is not none and @tally.bursts == 0 }

pub fn Meter.note_sent(edit self, datagrams: Size) {
  if edit @burst is some(burst) { burst.is_full = datagrams == burst_blocks }
}
