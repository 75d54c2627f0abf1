// What a handheld has received, and what it says in its reports.
import bytes
import /share/chart { Chart, Edition, Seat }
import /share/transfer { Assembly, Block, Parcel, Transfer, Update }
import /share/units { Meters }
import /share/wire { Heard, Outset, Progress, Reply, Report }

// One station's chart. The conductor keeps the ready edition while a newer one is arriving.
pub type Tray {
  pub readonly ready: Chart? = none,
  is_misfit: Bool = false,  // A correction didn't fit it, so the next edition has to come whole.
  arriving: Assembly? = none,
}

// Returns true if the block completed a new edition.
fn Tray.accept(edit self, block: Block) -> Bool {
  claim if not result { identical(@ready, old @ready) }

  claim if result { @ready is not none and (old self).is_completed_by(block) }

  // A late datagram never brings back an older edition.
  claim if result and old @ready is some(before) {
    @ready is some(after) and after.label.edition > before.label.edition
  }

  // A block counts as having arrived only if it did.
  claim every sent: Block {
    if @has(sent) { sent == block or (old self).has(sent) }
  }

  // A block that's of use is kept, and so are the others of its transfer, until the last one comes.
  claim if (old self).has_use_for(block.transfer) and not (old self).is_completed_by(block) {
    every sent: Block {
      if sent.transfer == block.transfer and sent.index < block.transfer.block_count {
        @has(sent) == if sent.index == block.index { sent == block } else { (old self).has(sent) }
      }
    }
  }

  // The last block of a parcel does give the chart that the server put in it.
  claim every parcel: Parcel {
    every update: Update {
      if (old self).is_last_block(block, parcel) and bytes.spells(parcel.payload, update) {
        is_outcome(if result { @ready } else { none }, old @ready, update)
      }
    }
  }

  if not @wants(block) { return false }
  var assembly = match take @arriving.take() {
    some(begun) if begun.transfer == block.transfer => begun
    else => Assembly(block.transfer)
  }

  assembly.add(block)
  prove every parcel: Parcel {
    if (old self).is_last_block(block, parcel) { transfer.joined(assembly.parts) == parcel.payload }
  } by {
    transfer.blocks_add_up(parcel, assembly)
  }

  payload = assembly.payload() else {
    // One that's complete but damaged is dropped, so it will be sent again.
    if not assembly.wanted().is_empty() { @arriving = assembly }
    return false
  }

  update = bytes.try_decode<Update>(payload) else return false
  newer = updated(@ready, update)
  @is_misfit = newer is none
  @ready = newer else return false
  true
}

fn Tray.give_up(edit self, lost: Transfer) {
  if @arriving?.transfer == lost { @arriving = none }
}

fn Tray.edition(self) -> Edition? { @ready?.label.edition }

// A block that was delayed mustn't displace a transfer that's still of use.
fn Tray.wants(self, block: Block) -> Bool {
  claim result == @has_use_for(block.transfer)

  offered = block.transfer
  if @edition() is some(held) and held >= offered.edition { return false }
  if @arriving is some(begun) and begun.transfer.edition > offered.edition { return false }
  offered.base is none or (offered.base == @edition() and not @is_misfit)
}

fn updated(held: Chart?, update: Update) -> Chart? {
  claim is_outcome(result, held, update)
  claim if result is some(newer) and held is some(older) {
    newer.label.edition > older.label.edition
  }

  next = match update {
    :whole(sent) => sent
    :correction(change) => try (try held).corrected(change)
  }

  if held is some(older) and older.label.edition >= next.label.edition { none } else { next }
}

pub type Inbox {
  boot: u32,
  round: u32 = 0,
  token: u64 = 0,
  heard: Heard = Heard {},
  outset: Outset? = none,
  is_admitted: Bool = false,            // whether it has had any reply but a challenge
  pub readonly trays: List<Tray> = [],  // by stop
  pub readonly current_stop: u8 = 0,    // the stop that the latest block was for
}

// `saved` has the charts that it had before a restart, by stop.
pub fn Inbox.new(boot: u32, saved: Map<u8, Chart> = Map()) -> Inbox {
  claim every stop: u8 {
    identical(result.tray(stop), Tray { ready: saved.get(stop) })
  }

  claim result.trays.size <= 256

  count = if saved.keys().max() is some(last) { Int(last) + 1 } else { 0 }
  Inbox { boot, trays: List.filled_by(count, stop => Tray { ready: saved.get(u8(stop)) }) }
}

// Begins the next round. The first position that the handheld was given may be one that no report
// has had.
pub fn Inbox.report(edit self, position: Meters?, first_position: Meters? = none) -> Report {
  claim identical(@trays, old @trays) and result.position == position

  // It names every complete chart, and no other.
  claim every stop: Size { result.edition_for(stop) == @tray(stop).ready?.label.edition }

  // It asks only for blocks that are missing.
  claim if result.progress is some(progress) {
    every index in progress.wanted {
      index < progress.transfer.block_count
        and @tray(@current_stop).arrived(progress.transfer, index) is none
    }
  }

  if @outset is none and first_position is some(first) {
    @outset = Outset { position: first, round: @round }
  }

  @round += 1
  Report {
    boot: @boot,
    round: @round,
    token: @token,
    position,
    outset: if @is_admitted { none } else { @outset },
    heard: @heard,
    ready: @trays.map(tray => tray.edition()),
    misfits: @misfits(),
    progress: @progress(),
  }
}

fn Inbox.misfits(self) -> List<u8> {
  var stops = List<u8>()
  for stop, tray in @trays {
    if tray.is_misfit { stops.push(u8(stop)) }
  }

  stops
}

fn Inbox.progress(self) -> Progress? {
  assembly = try (try @trays.get(@current_stop)).arriving
  Progress { transfer: assembly.transfer, wanted: assembly.wanted() }
}

// Returns the chart that this reply made ready, if any.
pub fn Inbox.receive(edit self, reply: Reply) -> Chart? {
  // No chart changes unless it's returned, and so can be saved.
  claim every stop: Size {
    if result is not none and reply.content is :block(block) and block.transfer.stop == stop {
      @tray(stop).ready == result
    } else {
      identical(@tray(stop).ready, (old self).tray(stop).ready)
    }
  }

  // A chart is returned only for the last block of its transfer, and is newer than the one before.
  claim if result is some(newer) {
    reply.content is :block(block)
      and @current_stop == block.transfer.stop
      and (old self).tray(block.transfer.stop).is_completed_by(block)
      and if (old self).tray(block.transfer.stop).ready is some(older) {
        older.label.edition < newer.label.edition
      }
  }

  // A block counts as having arrived only if it did.
  claim every stop: Size {
    every sent: Block {
      if @tray(stop).has(sent) {
        reply.content == :block(sent) or (old self).tray(stop).has(sent)
      }
    }
  }

  // The last block of a parcel does give the chart that the server put in it.
  claim if reply.boot == @boot and reply.content is :block(block) {
    every parcel: Parcel {
      every update: Update {
        if (old self).tray(block.transfer.stop).is_last_block(block, parcel)
            and bytes.spells(parcel.payload, update) {
          is_outcome(result, (old self).tray(block.transfer.stop).ready, update)
        }
      }
    }
  }

  if reply.boot != @boot { return none }
  if reply.content is not :challenge(_) { @is_admitted = true }
  if reply.round > @heard.round {
    @heard = Heard { round: reply.round }
    if edit @outset is some(outset) and reply.round > outset.round { outset.answered += 1 }
  }

  is_newest = reply.round == @heard.round
  if is_newest { @heard.slots |= 1 << reply.slot }

  match reply.content {
    :challenge(token) => if is_newest { @token = token }
    :idle | :probe(_) => {}
    :withdrawn(lost) => if edit @trays.get(lost.stop) is some(tray) { tray.give_up(lost) }
    :block(block) => {
      @current_stop = block.transfer.stop
      while @trays.size <= @current_stop { @trays.push(Tray {}) }
      edit tray = @trays[@current_stop]
      if tray.accept(block) { return tray.ready }
    }
  }

  none
}

// ## Terms for the claims

pub spec fn Inbox.tray(self, stop: Int) -> Tray { @trays.get(stop) else Tray {} }

// The bytes that have arrived for one block of a transfer.
spec fn Tray.arrived(self, of: Transfer, index: Int) -> List<u8>? {
  begun = try @arriving
  if begun.transfer == of { try begun.parts.get(index) } else { none }
}

spec fn Tray.has(self, block: Block) -> Bool {
  @arrived(block.transfer, block.index) == block.bytes
}

// Whether it would make a newer edition, and no still newer one is on its way.
spec fn Tray.has_use_for(self, offered: Transfer) -> Bool {
  held = @ready?.label.edition
  (held is none or (held is some(edition) and edition < offered.edition))
    and (@arriving?.transfer.edition else offered.edition) <= offered.edition
    and (offered.base is none or (offered.base == held and not @is_misfit))
}

// Whether every other block of the same transfer has arrived.
spec fn Tray.is_completed_by(self, block: Block) -> Bool {
  every i in 0..block.transfer.block_count {
    i == block.index or @arrived(block.transfer, i) is not none
  }
}

// Whether the block is of use, and is all that the tray lacks of this parcel.
spec fn Tray.is_last_block(self, block: Block, parcel: Parcel) -> Bool {
  @has_use_for(block.transfer)
    and parcel.has_block(block)
    and every i in 0..block.transfer.block_count {
      i == block.index
        or (@arrived(block.transfer, i) is some(got) and got == transfer.piece(parcel.payload, i))
    }
}

// Whether `made` is what the update makes of the held chart. It's none if the update doesn't fit.
spec fn is_outcome(made: Chart?, held: Chart?, update: Update) -> Bool {
  match update {
    :whole(sent) => if held is some(older) and older.label.edition >= sent.label.edition {
      made is none
    } else {
      made == sent
    }
    :correction(change) => if held is some(base)
        and base.label == change.base
        and base.digest() == change.base_digest
        and base.label.edition < change.label.edition {
      made is some(newer) and newer.label == change.label and every seat: Seat {
        newer.seats.get(seat) == chart.occupant_after(change, base, seat)
      }
    } else {
      made is none
    }
  }
}
