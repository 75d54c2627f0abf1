// Transfers that another chart or a restart interrupts.
import server/scenarios
import /share/chart { Edition }
import /share/transfer { Block, Transfer }
import /share/units { Meters }
import /src/handheld/inbox { Inbox }
import ./commands { chart_command, trip_to_cedar, trip_with_halts }
import ./phone { Break, Bursts, OnRoute, Phone, greeted_phone, run_good_trips }
import ./scene { office, restart_server, with_server }

with scenarios

fn publish(station: Str, edition: Int, final_due: Str?, seats: Size) {
  command = chart_command(edition, final_due, List.filled(seats, "A passenger's name"), station)
  expect office(command) == "OK"
}

test "an interrupted transfer goes on from where it stopped, and is then corrected" {
  with_server(() => {
    expect office(trip_to_cedar) == "OK"
    publish("CEDAR", 1, "09:05", 1_000)
    var phone = greeted_phone("ann"), last = List<Block>()
    for _ in 0..12 {
      last = phone.fetch(0, it => it.index < it.transfer.block_count - 6)
    }

    expect last.size == 6

    publish("CEDAR", 2, "09:05", 1_001)
    publish("BIRCH", 1, "09:05", 10)
    expect phone.fetch(0, _ => true) is [other] and other.transfer.stop == 1
    expect phone.fetch(0, _ => true).map(it => (it.transfer, it.index))
      == last.map(it => (it.transfer, it.index))
    expect phone.fetch(0, _ => true) is [change] and change.transfer.base == 1
    expect phone.inbox.report(none).ready == [none, 1, 2]
  })
}

test "an interrupted transfer starts over after a restart, or once its edition is dropped" {
  with_server(() => {
    expect office(trip_to_cedar) == "OK"
    publish("CEDAR", 1, "09:05", 200)
    var phone = greeted_phone("ann")
    _ = phone.round()
    publish("BIRCH", 1, "09:05", 10)
    _ = phone.round()

    (newest, restarted, first_block): (Int, Break?, (Int, Int)) = each(
      (32, none, (1, 8)),
      (33, none, (33, 0)),
      (2, :server_restart, (2, 0)),
      (2, :handheld_restart, (2, 0)),
    )

    for edition in 2..=newest { publish("CEDAR", edition, "09:05", 200) }
    if restarted == :server_restart { restart_server() }
    if restarted == :handheld_restart { phone.inbox = Inbox(2) }
    var sent = List<Block>()
    for _ in 0..6 { sent.append(phone.fetch(none, _ => true)) }
    expect sent.first_where(it => it.transfer.stop == 2) is some(block)
      and (Int(block.transfer.edition), Int(block.index)) == first_block
    expect phone.inbox.report(none).edition_for(2) == Edition(newest)
  })
}

// One round, and what's published just before it. A position lets the server wait for a final
// chart, or leaves stations behind, which changes their order.
data Turn { published: (Halt, Bursts)?, position: OnRoute?, lost_slots: u8, changes_address: Bool }
type Halt = Int where 1 <= it <= 3
type Turns = List<Turn> where it.size <= 12

// The blocks that have come of each stop's unfinished transfer.
type Ledger { begun: Map<u8, (Transfer, Set<u16>)> = Map() }

fn Ledger.note(edit self, block: Block, has_arrived: Bool) {
  stop = block.transfer.stop
  if @begun.get(stop) is some((transfer, arrived)) {
    expect block.transfer == transfer and not arrived.has(block.index)
  }

  if not has_arrived { return }
  edit entry = @begun.get_or_insert(stop, (block.transfer, Set()))
  entry.1.add(block.index)
  if entry.1.size == block.transfer.block_count { _ = @begun.swap_remove(stop) }
}

test "whatever comes in between, a transfer that has begun is finished, and no block comes twice" (
  turns: Turns,
) {
  with_server(() => {
    run_good_trips(1)
    expect office(trip_with_halts(3)) == "OK"
    publish("H3", 1, "09:00", 300)
    var phone = greeted_phone("ann"), ledger = Ledger {}
    for block in phone.fetch(none, _ => true) { ledger.note(block, has_arrived: true) }

    for n, turn in turns {
      if turn.published is some((halt, bursts)) { publish("H{halt}", n + 2, "09:00", bursts * 60) }
      if turn.changes_address {
        phone.name = "mast-{n}"
        expect phone.round() == ["challenge"]
      }

      for block in phone.fetch(turn.position, it => not turn.loses(it)) {
        ledger.note(block, has_arrived: not turn.loses(block))
      }
    }

    // Here there's room to wait for a chart, but not for one that has begun.
    ledger.fetch_all(edit phone, 0)
    expect ledger.begun.is_empty()
    ledger.fetch_all(edit phone, none)
    status = office("status T1")
    expect ["waiting", "sending", "correcting"].all(state => not status.contains(state))
  })
}

fn Turn.loses(self, block: Block) -> Bool { ((@lost_slots >> (block.index % 8)) & 1) == 1 }

fn Ledger.fetch_all(edit self, edit phone: Phone, position: Meters?) {
  loop {
    blocks = phone.fetch(position, _ => true)
    if blocks.is_empty() { return }
    for block in blocks { @note(block, has_arrived: true) }
  }
}
