import /share/samples { first_report }

// `slots` says which datagrams of the round before this one arrived.
fn Meter.at(edit self, round: u32, position: Meters?, slots: u8 = 1) -> List<Sample> {
  @observe(Report { ..first_report, round, position, heard: Heard { round: round - 1, slots } })
}

test "a cell is probed until a burst is answered, and sampled when the train leaves it" {
  var meter = Meter()
  expect meter.at(1, 100).is_empty() and meter.needs_probe()
  meter.note_sent(8)
  expect meter.at(2, 200, slots: 0).is_empty() and meter.needs_probe()
  meter.note_sent(8)
  expect meter.at(3, 300, slots: 0b1011).is_empty() and not meter.needs_probe()
  meter.note_sent(1)
  expect meter.at(4, 500)
    == [Sample { cell: 0, tally: Tally { rounds: 3, answered: 2, bursts: 1, blocks: 3 } }]
  expect meter.needs_probe()
}

test "a gap in the rounds marks the cells between as dead, in either direction" {
  var up = Meter(), down = Meter()
  _ = up.at(1, 250)
  _ = down.at(1, 1_750)
  expect up.at(32, 1_750).map(it => (it.cell, it.tally))
    == [(0, Tally { rounds: 6 }), (1, Tally { rounds: 10 }), (2, Tally { rounds: 10 })]
  expect down.at(32, 250).map(it => (it.cell, it.tally))
    == [(3, Tally { rounds: 6 }), (2, Tally { rounds: 10 }), (1, Tally { rounds: 10 })]
}

test "a jump in position, or a ride with no fix, says nothing of the cells between" {
  var meter = Meter()
  _ = meter.at(1, 0)
  expect meter.at(2, 50_000).map(it => it.cell) == [0]
  expect meter.at(3, none).map(it => it.cell) == [100] and not meter.needs_probe()
  expect meter.at(90, 60_000).is_empty()
}

test "every round is counted once, wherever the train goes" (steps: List<(u8, u16)>) {
  var meter = Meter(), round = u32(1)
  var samples = meter.at(round, 0)
  for (lost, position) in steps {
    round += u32(lost) + 1
    samples.append(meter.at(round, position))
  }

  samples.append(meter.at(round + 1, none))
  expect samples.sum(it => it.tally.rounds) == round
}
