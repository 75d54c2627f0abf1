import /share/samples { first_report }
import /share/wire { Outset }

// `slots` says which datagrams of the round before this one arrived.
fn Meter.at(edit self, round: u32, position: Meters?, slots: u8 = 1) -> List<Sample> {
  @observe(Report { ..first_report, round, position, heard: Heard { round: round - 1, slots } })
}

test "a cell is probed until a burst is answered, and sampled when the train leaves it" {
  var meter = Meter()
  expect meter.at(1, 100).is_empty() and meter.needs_probe()
  meter.note_sent(8)
  expect meter.at(2, 200, slots: 0).is_empty() and meter.needs_probe()
  meter.note_sent(8)
  expect meter.at(3, 300, slots: 0b1011).is_empty() and not meter.needs_probe()
  meter.note_sent(1)
  expect meter.at(4, 500)
    == [Sample { cell: 0, tally: Tally { rounds: 3, answered: 2, bursts: 1, blocks: 3 } }]
  expect meter.needs_probe()
}

test "a gap in the rounds marks the cells between as dead, in either direction" {
  var up = Meter(), down = Meter()
  _ = up.at(1, 250)
  _ = down.at(1, 1_750)
  expect up.at(32, 1_750).map(it => (it.cell, it.tally))
    == [(0, Tally { rounds: 6 }), (1, Tally { rounds: 10 }), (2, Tally { rounds: 10 })]
  expect down.at(32, 250).map(it => (it.cell, it.tally))
    == [(3, Tally { rounds: 6 }), (2, Tally { rounds: 10 }), (1, Tally { rounds: 10 })]
}

test "the rounds that were lost since the outset count, but only if the server was up for them all" {
  outset = Outset { position: 0, round: 0, answered: 1 }
  report = Report { ..first_report, round: 22, position: 1_000, outset }
  var meter = Meter.from_outset(report, uptime: 42s)
  expect meter.observe(report).map(it => (it.cell, it.tally))
    == [(0, Tally { rounds: 10 }), (1, Tally { rounds: 10 })]

  meter = Meter.from_outset(report, uptime: 41s)
  expect meter.observe(report).is_empty()
}

test "no outset that a handheld could send gives any track signal" (report: Report) {
  var meter = Meter.from_outset(report, uptime: forever)
  expect meter.observe(report).all(it => it.tally.answered == 0)
}

test "a jump in position, or a ride with no fix, says nothing of the cells between" {
  var meter = Meter()
  _ = meter.at(1, 0)
  expect meter.at(2, 50_000).map(it => it.cell) == [0]
  expect meter.at(3, none).map(it => it.cell) == [100] and not meter.needs_probe()
  for round in 4..90 { expect meter.at(u32(round), none).is_empty() }
  expect meter.at(90, 60_000).is_empty()
}

test "every round is counted once, wherever the train goes" (steps: List<(u8, u16)>) {
  var meter = Meter(), round = u32(1)
  var samples = meter.at(round, 0)
  for (lost, position) in steps {
    round += u32(lost) + 1
    samples.append(meter.at(round, position))
  }

  samples.append(meter.at(round + 1, none))
  expect samples.sum(it => it.tally.rounds) == round
}

// Lengths in rounds. The train does 35 m in each, so it takes 15 to be sure of crossing a cell.
data Outage { before: Unplaced, silence: Silence, after: Unplaced }
type Unplaced = Int where 0 <= it <= 100
type Silence = Int where 0 <= it <= 300

test "a cell that's crossed in silence is dead, even with no position on either side" (
  outages: [Outage; 3],
  runs_down: Bool,
) {
  var meter = Meter(), round = 1, silent_cells = List<Int>()
  var samples = meter.at(1, steady_position(1, runs_down))
  for outage in outages {
    lost_from = round + outage.before + 1
    lost_until = lost_from + outage.silence
    for n in round + 1..lost_until + outage.after {
      if not (lost_from <= n < lost_until) { samples.append(meter.at(u32(n), none)) }
    }

    round = lost_until + outage.after
    samples.append(meter.at(u32(round), steady_position(round, runs_down)))
    entered = steady_position(lost_from, runs_down) / cell_length
    left = steady_position(lost_until - 1, runs_down) / cell_length
    for cell in min(entered, left) + 1..max(entered, left) { silent_cells.push(cell) }
  }

  samples.append(meter.at(u32(round + 1), none))
  for cell in silent_cells {
    expect samples.any(it => it.cell == cell)
    expect samples.all(it => it.cell != cell or it.tally.answered == 0)
  }

  // Each lost round counts once, as does each that had a position, and no other does.
  expect samples.sum(it => it.tally.rounds) == outages.sum(it => it.silence) + outages.size + 1
}

fn steady_position(round: Int, runs_down: Bool) -> Meters {
  Meters(if runs_down { 100_000 - 35 * round } else { 35 * round })
}
