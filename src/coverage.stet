// The map of likely delivery rates. The line is cut into cells, and each remembers how the latest
// trips fared in it.
import /share/transfer { block_size, round_time }

pub const cell_length = 500  // in meters
const trips_remembered = 8

// What happened to the rounds that were spent in one cell.
pub data Tally {
  rounds: Size = 0,    // all of them, including those whose report was lost
  answered: Size = 0,  // those in which the handheld heard anything back
  bursts: Size = 0,    // the answered rounds in which a full burst was sent
  blocks: Size = 0,    // the blocks of those bursts that arrived
}

pub data Sample { cell: Size, tally: Tally }

// In bytes a second. Until a full burst has been measured, an answer counts as one block.
pub fn Tally.rate(self) -> Size {
  claim if result > 0 { @answered > 0 }

  if @answered == 0 { return 0 }
  bytes_per_answer = if @bursts == 0 { block_size } else { @blocks * block_size / @bursts }
  bytes_per_answer * @answered / (@rounds * round_time.seconds())
}

fn Tally.add(edit self, other: Tally) {
  @rounds += other.rounds
  @answered += other.answered
  @bursts += other.bursts
  @blocks += other.blocks
}

// All of a trip's handhelds share one pass, so that a large crew can't outvote other trips.
pub data Pass { trip_serial: Int, tally: Tally }
pub data History { passes: List<Pass> = [] }

pub fn History.record(edit self, trip_serial: Int, tally: Tally) {
  claim if @has_answers() { tally.answered > 0 or (old self).has_answers() }

  if edit @passes.first_where(it => it.trip_serial == trip_serial) is some(pass) {
    pass.tally.add(tally)
    return
  }

  @passes.push(Pass { trip_serial, tally })
  if @passes.size > trips_remembered { _ = @passes.remove(0) }
}

pub spec fn History.has_answers(self) -> Bool { @passes.any(pass => pass.tally.answered > 0) }

// Returns the lower quartile, which at least three trips in four have matched.
pub fn History.likely_rate(self) -> Size {
  claim if result > 0 { @has_answers() }

  if @passes.is_empty() { return 0 }
  slowest_first = @passes.sorted_by(pass => pass.tally.rate())
  slowest_first[(@passes.size - 1) / 4].tally.rate()
}

// The likely rate of each cell, from the start of the line. A cell that no trip has measured has 0,
// or is past the end of the list.
pub data SignalMap { rates: List<Size> = [] }

pub fn SignalMap.rate(self, cell: Int) -> Size { @rates.get(cell) else 0 }

// The rate to plan with. Signal may end anywhere inside a cell, so a cell is only as good as its
// neighbors, and half of that is held back for a bad day or a fast train.
pub fn SignalMap.dependable_rate(self, cell: Size) -> Size {
  claim every near in cell - 1..=cell + 1 { 2 * result <= @rate(near) }

  min(@rate(cell), min(@rate(cell - 1), @rate(cell + 1))) / 2
}
