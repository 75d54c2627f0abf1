import /share/samples { crowded_chart, provisional }
import /share/transfer { Parcel }
import /share/wire { Content }

fn edition(number: Edition) -> Chart {
  crowded_chart(number, if number == 3 { :final } else { provisional }, 20)
}

fn blocks_of(update: Update) -> List<Block> {
  parcel = Parcel(1, update)
  List.filled_by(parcel.transfer.block_count, i => parcel.block(u16(i)) else panic("it's in range"))
}

fn whole(number: Edition) -> List<Block> { blocks_of(:whole(edition(number))) }

fn corrections(from: Edition, to: Edition) -> List<Block> {
  blocks_of(:correction(chart.correction(edition(from), edition(to))))
}

fn reply(content: Content) -> Reply { Reply { boot: 1, round: 1, slot: 0, content } }

fn Inbox.feed(edit self, blocks: [Block]) -> List<Chart> {
  var charts = List<Chart>()
  for block in blocks {
    if @receive(reply(:block(block))) is some(ready) { charts.push(ready) }
  }

  charts
}

test "a chart is neither shown nor reported until its last block" {
  var inbox = Inbox(1), blocks = whole(1)
  missing = blocks.remove(each(0..blocks.size))
  expect inbox.feed(blocks + blocks).is_empty()
  report = inbox.report(none)
  expect report.ready == [none, none] and report.progress?.wanted == [missing.index]
  expect inbox.feed([missing]) == [edition(1)]
  expect inbox.report(none).ready == [none, 1]
}

test "the provisional chart stays ready until all of its correction has come" {
  var inbox = Inbox(1)
  expect inbox.feed(whole(1) + corrections(1, 3)[1..]) == [edition(1)]
  expect inbox.trays[1].ready == edition(1)
  expect inbox.feed(corrections(1, 3)[..1]) == [edition(3)]
}

test "a correction for an edition that the handheld doesn't have is ignored" {
  var inbox = Inbox(1)
  expect inbox.feed(corrections(2, 3) + whole(1) + corrections(2, 3)) == [edition(1)]
}

test "after a correction that doesn't fit, the chart stays, and the next one is asked for whole" {
  var inbox = Inbox(1, Map.of_pairs([(u8(1), crowded_chart(2, provisional, 21))]))
  expect inbox.feed(corrections(2, 3)).is_empty()
  report = inbox.report(none)
  expect report.edition_for(1) == 2 and report.base_for(1) is none

  // A late copy of the correction costs the whole chart no progress.
  expect inbox.feed(whole(3)[..1] + corrections(2, 3) + whole(3)[1..]) == [edition(3)]
  expect inbox.report(none).base_for(1) == 3
}

test "a chart that's damaged on the way isn't shown, and can be sent again" {
  var inbox = Inbox(1), damaged = whole(1)
  damaged[each(0..damaged.size)].bytes[0] ^= 1
  expect inbox.feed(damaged).is_empty()
  report = inbox.report(none)
  expect report.edition_for(1) is none and report.progress is none
  expect inbox.feed(whole(1)) == [edition(1)]
}

test "a late block of an older edition doesn't cost a newer one its progress" {
  var inbox = Inbox(1)
  expect inbox.feed(whole(2)[..1] + whole(1)[..1] + whole(2)[1..]) == [edition(2)]
}

test "a withdrawn transfer makes way for a lower edition, and a late notice drops no other" {
  var inbox = Inbox(1)
  notice = reply(:withdrawn(whole(2)[0].transfer))
  expect inbox.feed(whole(2)[..1]).is_empty() and inbox.receive(notice) is none
  expect inbox.feed(whole(1)[..1]).is_empty() and inbox.receive(notice) is none
  expect inbox.feed(whole(1)[1..]) == [edition(1)]
}

test "a report says which datagrams of the newest round were heard" {
  var inbox = Inbox(1)
  _ = inbox.receive(Reply { ..reply(:idle), round: 2, slot: 3 })
  _ = inbox.receive(Reply { ..reply(:challenge(5)), round: 2 })
  _ = inbox.receive(Reply { ..reply(:challenge(6)), round: 1, slot: 1 })
  _ = inbox.receive(Reply { ..reply(:challenge(7)), round: 9, boot: 2 })
  report = inbox.report(none)
  expect report.heard == Heard { round: 2, slots: 0b1001 } and report.token == 5
}

test "in any order of blocks, only real editions are shown, and each is newer" (picks: List<u8>) {
  pool = whole(1) + whole(2) + corrections(1, 2) + corrections(1, 3) + corrections(2, 3)
  var inbox = Inbox(1), newest = 0
  for shown in inbox.feed(picks.map(n => pool[Int(n) % pool.size]) + whole(3)) {
    expect shown == edition(shown.label.edition) and shown.label.edition > newest
    newest = shown.label.edition
  }

  expect newest == 3
}
