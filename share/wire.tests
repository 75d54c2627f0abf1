import ./samples { crowded_chart, first_report }
import ./transfer { Parcel }

fn key(byte: u8) -> Credential {
  Credential { id: List.filled(id_size, 7), secret: List.filled(secret_size, byte) }
}

test "a message opens with its own key and no other" (message: Message) {
  datagram = key(1).seal(message)
  expect key(1).open(datagram) == message
  expect key(2).open(datagram) is none
}

test "a datagram that's altered or cut short doesn't open" {
  var datagram = key(1).seal(:report(first_report))
  at = each(0..datagram.size)
  expect key(1).open(datagram[..at]) is none
  datagram[at] ^= 1
  expect key(1).open(datagram) is none
}

test "the largest messages fit in a datagram" {
  block = Parcel(199, :whole(crowded_chart(65_535, :final, 100))).block(0) else panic("it has one")
  most = u32.max_value()
  report = Report {
    boot: most,
    round: most,
    token: u64.max_value(),
    position: 10_000_000,
    outset: Outset { position: 10_000_000, round: most, answered: most },
    heard: Heard { round: most, slots: 255 },
    ready: List.filled(256, 65_535),
    misfits: List.filled(200, 199),  // Each takes a correction, and a trip has at most 200 stops.
    progress: Progress { transfer: block.transfer, wanted: List.filled(burst_blocks, 65_535) },
  }

  reply = Reply { boot: most, round: most, slot: 7, content: :block(block) }
  expect key(1).seal(:report(report)).size <= max_datagram_size
  expect key(1).seal(:reply(reply)).size <= max_datagram_size
}

expect Credential.from_hex(key(1).hex()) == key(1)
expect Credential.from_hex("abcd") is none
