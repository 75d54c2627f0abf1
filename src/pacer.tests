import /share/samples { first_report }

fn Pacer.at(
  edit self,
  round: u32,
  heard: Heard,
  blocks: Size = 8,
  needs_probe: Bool = false,
) -> Int {
  @burst_size(Report { ..first_report, round, heard }, blocks, needs_probe)
}

test "once a reply has come late, a burst waits for the one before it, and isn't padded" {
  var pacer = Pacer()
  expect pacer.at(1, Heard {}) == 8
  expect pacer.at(2, Heard { round: 1, slots: 0b1 }) == 8
  expect pacer.at(3, Heard { round: 1, slots: 0b111 }) == 0
  expect pacer.at(4, Heard { round: 2, slots: 0b111_1111 }) == 0

  // The burst's last datagram came, or else it was lost and the next reply came.
  through = each(Heard { round: 2, slots: 0b1111_1111 }, Heard { round: 3, slots: 1 })
  expect pacer.at(5, through, blocks: 2, needs_probe: true) == 2
  expect pacer.at(6, Heard { round: 5, slots: 0b11 }, blocks: 0, needs_probe: true) == 8
}

// `arrived` has a bit for each datagram of the reply that isn't lost.
data Exchange { reports_lost: u8, blocks: Blocks, needs_probe: Bool, arrived: u8 }
type Blocks = Int where 0 <= it <= 8

test "losses alone never hold a burst back" (exchanges: List<Exchange>) {
  var pacer = Pacer(), round = u32(0), heard = Heard {}
  for exchange in exchanges {
    round += u32(exchange.reports_lost) + 1
    size = pacer.at(round, heard, exchange.blocks, exchange.needs_probe)
    expect size == if exchange.needs_probe { 8 } else { exchange.blocks }

    slots = u8(Int(exchange.arrived) % (1 << max(size, 1)))
    if slots != 0 { heard = Heard { round, slots } }
  }
}

test "whatever came before, one reply that's in time restores full bursts" (past: List<Heard>) {
  var pacer = Pacer(), round = u32(1)
  for heard in past {
    _ = pacer.at(round, Heard { ..heard, round: heard.round % round })
    round += 1
  }

  expect pacer.at(round, Heard { round: round - 1, slots: 0xff }, blocks: 0, needs_probe: true) == 8
}
