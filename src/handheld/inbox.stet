// What a handheld has received, and what it says in its reports.
import bytes
import /share/chart { Chart, Edition }
import /share/transfer { Assembly, Block, Update }
import /share/units { Meters }
import /share/wire { Heard, Progress, Reply, Report }

// One station's chart. The conductor keeps the ready edition while a newer one is arriving.
pub type Tray { pub readonly ready: Chart? = none, arriving: Assembly? = none }

// Returns true if the block completed a new edition.
fn Tray.accept(edit self, block: Block) -> Bool {
  claim if not result { identical(@ready, old @ready) }

  // Every other block of the same transfer had already arrived.
  claim if result {
    every i in 0..block.transfer.block_count {
      i == block.index
        or (old @arriving is some(earlier)
          and earlier.transfer == block.transfer
          and earlier.parts[i] is not none)
    }
  }

  // A late datagram never brings back an older edition.
  claim if result and old @ready is some(before) {
    @ready is some(after) and after.label.edition > before.label.edition
  }

  if not @wants(block) { return false }
  var assembly = match take @arriving.take() {
    some(begun) if begun.transfer == block.transfer => begun
    else => Assembly(block.transfer)
  }

  assembly.add(block)
  payload = assembly.payload() else {
    // One that's complete but damaged is dropped, so it will be sent again.
    if not assembly.wanted().is_empty() { @arriving = assembly }
    return false
  }

  update = bytes.try_decode<Update>(payload) else return false
  @ready = updated(@ready, update) else return false
  true
}

fn Tray.edition(self) -> Edition? { @ready?.label.edition }

// A block that was delayed mustn't displace a transfer that's still of use.
fn Tray.wants(self, block: Block) -> Bool {
  offered = block.transfer
  if @edition() is some(held) and held >= offered.edition { return false }
  if @arriving is some(begun) and begun.transfer.edition > offered.edition { return false }
  offered.base is none or offered.base == @edition()
}

fn updated(held: Chart?, update: Update) -> Chart? {
  claim if result is some(newer) {
    match update {
      :whole(sent) => newer == sent
      :correction(change) =>
        held is some(base) and base.label == change.base and newer.label == change.label
    }
  }

  claim if result is some(newer) and held is some(older) {
    newer.label.edition > older.label.edition
  }

  next = match update {
    :whole(sent) => sent
    :correction(change) => try (try held).corrected(change)
  }

  if held is some(older) and older.label.edition >= next.label.edition { none } else { next }
}

pub type Inbox {
  boot: u32,
  round: u32 = 0,
  token: u64 = 0,
  heard: Heard = Heard {},
  pub readonly trays: List<Tray> = [],  // by stop
  current_stop: u8 = 0,                 // the stop that the latest block was for
}

pub fn Inbox.new(boot: u32) -> Inbox { Inbox { boot } }

// Begins the next round.
pub fn Inbox.report(edit self, position: Meters?) -> Report {
  claim every stop, edition in result.ready { edition == @trays[stop].ready?.label.edition }

  @round += 1
  Report {
    boot: @boot,
    round: @round,
    token: @token,
    position,
    heard: @heard,
    ready: @trays.map(tray => tray.edition()),
    progress: @progress(),
  }
}

fn Inbox.progress(self) -> Progress? {
  assembly = try (try @trays.get(@current_stop)).arriving
  Progress { transfer: assembly.transfer, wanted: assembly.wanted() }
}

// Returns the chart that this reply made ready, if any.
pub fn Inbox.receive(edit self, reply: Reply) -> Chart? {
  if reply.boot != @boot { return none }
  if reply.round > @heard.round { @heard = Heard { round: reply.round } }
  is_newest = reply.round == @heard.round
  if is_newest { @heard.slots |= 1 << reply.slot }

  match reply.content {
    :challenge(token) => if is_newest { @token = token }
    :idle | :probe(_) => {}
    :block(block) => {
      @current_stop = block.transfer.stop
      while @trays.size <= @current_stop { @trays.push(Tray {}) }
      edit tray = @trays[@current_stop]
      if tray.accept(block) { return tray.ready }
    }
  }

  none
}
