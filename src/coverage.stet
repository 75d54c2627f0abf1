// The map of likely delivery rates. The line is cut into cells, and each remembers how the latest
// trips fared in it.
import /share/transfer { block_size, round_time }

pub const cell_length = 500  // in meters
const trips_remembered = 8

// What happened to the rounds that were spent in one cell.
pub data Tally {
  rounds: Size = 0,    // all of them, including those whose report was lost
  answered: Size = 0,  // those in which the handheld heard anything back
  bursts: Size = 0,    // the answered rounds in which a full burst was sent
  blocks: Size = 0,    // the blocks of those bursts that arrived
}

pub data Sample { cell: Size, tally: Tally }

// In bytes a second. Until a full burst has been measured, an answer counts as one block.
pub fn Tally.rate(self) -> Size {
  claim if result > 0 { @answered > 0 }

  if @answered == 0 { return 0 }
  bytes_per_answer = if @bursts == 0 { block_size } else { @blocks * block_size / @bursts }
  bytes_per_answer * @answered / (@rounds * round_time.seconds())
}

fn Tally.add(edit self, other: Tally) {
  @rounds += other.rounds
  @answered += other.answered
  @bursts += other.bursts
  @blocks += other.blocks
}

// Puts what the map is taught in order. It's a count, since the clock can be set back.
pub type Stamp = Int

// The cells at the end of a route that a trip was never heard from, and when it fell silent.
pub data Silence { cells: List<Size>, since: Stamp }

// All of a trip's handhelds share one pass, so that a large crew can't outvote other trips.
pub data Pass { trip_serial: Int, tally: Tally, began: Stamp = 0 }

// A trip that's ended late adds its silence as of when it was last heard. That has to be the same
// as adding it then, so a silence displaces no pass, and twice as many passes are kept as count.
// Any that counted then are still here, unless so many have come since that the silence doesn't.
pub data History { passes: List<Pass> = [], silences: List<Stamp> = [] }

pub fn History.record(edit self, trip_serial: Int, tally: Tally, now: Stamp) {
  claim if @has_answers() { tally.answered > 0 or (old self).has_answers() }

  if @find_pass(trip_serial, now) is some(at) { return @passes[at].tally.add(tally) }
  @passes.push(Pass { trip_serial, tally, began: now })
  if @passes.size > 2 * trips_remembered { _ = @passes.remove(0) }
}

// Counts the cell as dead for that trip. If the trip had measured it, that's one more lost round.
pub fn History.record_silence(edit self, trip_serial: Int, since: Stamp) {
  claim if @has_answers() { (old self).has_answers() }

  if @find_pass(trip_serial, since) is some(at) {
    return @passes[at].tally.add(Tally { rounds: 1 })
  }

  @silences.push(since)
  @silences.sort()
  if @silences.size > trips_remembered { _ = @silences.remove(0) }
}

// Finds the trip's pass, if it was among the last eight as of that stamp.
fn History.find_pass(self, trip_serial: Int, as_of: Stamp) -> Size? {
  at = try @passes.find_last_where(it => it.trip_serial == trip_serial)
  newer = @passes[at + 1..].count(it => it.began <= as_of)
  if newer < trips_remembered { at } else { none }
}

pub spec fn History.has_answers(self) -> Bool { @passes.any(pass => pass.tally.answered > 0) }

// Returns the lower quartile of the last eight trips, which at least three in four have matched.
pub fn History.likely_rate(self) -> Size {
  claim if result > 0 { @has_answers() }

  // A silence comes after the passes that have its stamp.
  measured = @passes.map(pass => (pass.began, pass.tally.rate()))
  in_order = (measured + @silences.map(stamp => (stamp, Size(0)))).sorted_by(trip => trip.0)
  slowest_first = in_order.last_items(trips_remembered).sorted_by(trip => trip.1)
  if slowest_first.is_empty() { 0 } else { slowest_first[(slowest_first.size - 1) / 4].1 }
}

// The likely rate of each cell, from the start of the line. A cell that no trip has measured has 0,
// or is past the end of the list.
pub data SignalMap { rates: List<Size> = [] }

pub fn SignalMap.rate(self, cell: Int) -> Size { @rates.get(cell) else 0 }

// The rate to plan with. Signal may end anywhere inside a cell, so a cell is only as good as its
// neighbors, and half of that is held back for a bad day or a fast train.
pub fn SignalMap.dependable_rate(self, cell: Size) -> Size {
  claim every near in cell - 1..=cell + 1 { 2 * result <= @rate(near) }

  min(@rate(cell), min(@rate(cell - 1), @rate(cell + 1))) / 2
}
