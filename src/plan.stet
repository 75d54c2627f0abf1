// Decides, for each chart that a handheld lacks, whether to wait for the final edition, and how
// late that could be sent.
//
// A point on the way ahead is measured in the bytes that could be delivered before it, so a dead
// zone has no length at all, and working backward from a station steps straight over it.

// The time allowed for noticing that a final chart has come, or that it hasn't.
pub const reaction_time = 30s

// A piece of the line ahead: when the train enters it, and what it's expected to deliver.
pub data Stretch { entered: Moment, bytes: Size }

pub data Need {
  stretches: Size,  // how many stretches lie wholly before the station
  bytes: Size,
  final_due: Moment?,  // none if there's nothing to wait for
}

pub type Decision = wait | send_now

// `needs` are in the order of their stations, which is the order that they take up room in.
pub fn decide(ahead: [Stretch], needs: [Need], now: Moment) -> List<Decision> {
  claim result.size == needs.size

  // It waits whenever there's room to, and at no other time.
  claim every i in 0..needs.size {
    (result[i] is :wait) == has_room_to_wait(ahead, needs, i, now)
  }

  var decisions = List<Decision>()
  for i, last_start in last_starts(ahead, needs) {
    // A final chart can't start until it's published, or until the earlier stations have theirs.
    can_wait = needs[i].final_due is some(due)
      and bytes_gone_by(ahead, max(due, now) + reaction_time) <= last_start
      and needs[..i].sum(it => it.bytes) <= last_start
    decisions.push(if can_wait { :wait } else { :send_now })
  }

  decisions
}

// Returns the last moment at which each chart can start, or none if it's too late already or
// there's nothing to send. `ahead` may be an old forecast, and what's gone by `now` is of no use to
// any chart.
pub fn last_chances(ahead: [Stretch], needs: [Need], now: Moment) -> List<Moment?> {
  claim result.size == needs.size
  claim if are_in_turn(ahead) {
    every i, chance in result { is_last_chance(ahead, needs, i, now, chance) }
  }

  gone = bytes_gone_by(ahead, now)
  var chances = List<Moment?>()
  for i, last_start in last_starts(ahead, needs) {
    invariant chances.size == i
    invariant if are_in_turn(ahead) {
      every k, chance in chances { is_last_chance(ahead, needs, k, now, chance) }
    }

    has_room = needs[i].bytes > 0 and gone + needs[..i].sum(it => it.bytes) <= last_start
    chances.push(if has_room { last_moment_at(ahead, last_start) } else { none })
  }

  chances
}

// Returns the last point at which each chart can start, if it and all the later ones are to be in
// time.
fn last_starts(ahead: [Stretch], needs: [Need]) -> List<Int> {
  claim result.size == needs.size
  claim every i, start in result { is_last_start(ahead, needs, i, start) }

  var starts = List.filled(needs.size, 0), last_start = Int.max_value()
  for i in reverse 0..needs.size {
    invariant starts.size == needs.size
    invariant every k in i..needs.size { is_last_start(ahead, needs, k, starts[k]) }
    invariant last_start == if i == needs.size { Int.max_value() } else { starts[i] }

    at_station = ahead.first_items(needs[i].stretches).sum(it => it.bytes)
    last_start = min(last_start, at_station) - needs[i].bytes
    starts[i] = last_start
  }

  starts
}

// Returns when the train enters the stretch that takes it past that point.
fn last_moment_at(ahead: [Stretch], point: Size) -> Moment {
  claim if are_in_turn(ahead) {
    every time: Moment { (gone_by(ahead, time) <= point) == (time <= result) }
  }

  var passed = 0
  for k, stretch in ahead {
    invariant passed == ahead[..k].sum(it => it.bytes) and passed <= point

    passed += stretch.bytes
    if passed > point { return stretch.entered }
  }

  panic("a chart starts before the end of the line")
}

// A stretch is gone as soon as the train has entered it.
fn bytes_gone_by(ahead: [Stretch], time: Moment) -> Int {
  claim result == gone_by(ahead, time)

  ahead.sum(it => if it.entered < time { it.bytes } else { 0 })
}

// ## What's proved

pub spec fn gone_by(ahead: [Stretch], time: Moment) -> Int {
  ahead.sum(it => if it.entered < time { it.bytes } else { 0 })
}

// What's left of the way to station `last`, once the charts from `first` through `last` are sent.
pub spec fn spare(ahead: [Stretch], needs: [Need], first: Int, last: Int) -> Int {
  ahead.first_items(needs[last].stretches).sum(it => it.bytes)
    - needs[first..last + 1].sum(it => it.bytes)
}

spec fn is_last_start(ahead: [Stretch], needs: [Need], i: Int, start: Int) -> Bool {
  (every j in i..needs.size { start <= spare(ahead, needs, i, j) })
    and any j in i..needs.size { start == spare(ahead, needs, i, j) }
}

pub spec fn has_room_to_wait(ahead: [Stretch], needs: [Need], i: Int, now: Moment) -> Bool {
  due = needs[i].final_due else return false
  start = max(gone_by(ahead, max(due, now) + reaction_time), needs[..i].sum(it => it.bytes))
  every j in i..needs.size { start <= spare(ahead, needs, i, j) }
}

// Whether chart `i` and all the later ones are in time if it starts at `time`, when the earlier
// ones can start no sooner than `now`.
pub spec fn has_room(ahead: [Stretch], needs: [Need], i: Int, now: Moment, time: Moment) -> Bool {
  start = max(gone_by(ahead, time), gone_by(ahead, now) + needs[..i].sum(it => it.bytes))
  every j in i..needs.size { start <= spare(ahead, needs, i, j) }
}

// Whether there's room at every time from now up to `chance`, and at no other.
pub spec fn is_last_chance(
  ahead: [Stretch],
  needs: [Need],
  i: Int,
  now: Moment,
  chance: Moment?,
) -> Bool {
  last = chance else return needs[i].bytes == 0 or not has_room(ahead, needs, i, now, now)
  now <= last and every time: Moment { has_room(ahead, needs, i, now, time) == (time <= last) }
}

pub spec fn are_in_turn(ahead: [Stretch]) -> Bool {
  every k in 0..ahead.size {
    every earlier in 0..k { ahead[earlier].entered <= ahead[k].entered }
  }
}

// What the stretches that begin at `time` or later can deliver.
pub spec fn delivered_from(stretches: [Stretch], time: Moment) -> Int {
  stretches.sum(it => if it.entered >= time { it.bytes } else { 0 })
}

// A chart that starts while there's room is in time, and so is each later one. They also fit after
// the earlier stations' charts.
pub proof fn room_is_enough(
  ahead: [Stretch],
  needs: [Need],
  now: Moment,
  i: Size,
  later: Size,
  start: Moment,
) {
  require i <= later < needs.size

  claim if has_room(ahead, needs, i, now, start) {
    to_station = ahead.first_items(needs[later].stretches)
    needs[i..later + 1].sum(it => it.bytes) <= delivered_from(to_station, start)
      and needs[..later + 1].sum(it => it.bytes) <= delivered_from(to_station, now)
  }

  gone_or_usable(ahead, needs[later].stretches, start, start)
  gone_or_usable(ahead, needs[later].stretches, now, now)
}

pub proof fn gone_or_usable(ahead: [Stretch], count: Size, published: Moment, noticed: Moment) {
  require published <= noticed

  claim ahead.first_items(count).sum(it => it.bytes)
    <= gone_by(ahead, noticed) + delivered_from(ahead.first_items(count), published)

  if ahead.size > 0 {
    gone_or_usable(ahead[..ahead.size - 1], count, published, noticed)
  }
}
