fn minute(n: Int) -> Moment { Moment.epoch() + 1m * n }

// Each stretch takes a minute, and the first begins at minute 0.
fn line(bytes: [Size]) -> List<Stretch> {
  List.filled_by(bytes.size, i => Stretch { entered: minute(i), bytes: bytes[i] })
}

fn need(station: Size, bytes: Size, due: Int?) -> Need {
  Need { stretches: station, bytes, final_due: due.map(n => minute(n)) }
}

const dead_ending: List<Stretch> = line([10, 10, 10, 10, 0, 0, 0])

test "it waits only for a final chart that's due before the last usable stretch" {
  expect decide(dead_ending, [need(7, 10, due: 2)], minute(0)) == [:wait]
  expect decide(dead_ending, [need(7, 11, due: 2)], minute(0)) == [:send_now]
  expect decide(dead_ending, [need(7, 10, due: 3)], minute(0)) == [:send_now]
  expect decide(dead_ending, [need(7, 10, due: 1_000_000_000)], minute(0)) == [:send_now]
}

test "signal beyond a dead zone counts, unless it's beyond the station too" {
  ahead = line([10, 0, 0, 0, 10])
  expect decide(ahead, [need(5, 10, due: 2)], minute(0)) == [:wait]
  expect decide(ahead, [need(4, 10, due: 2)], minute(0)) == [:send_now]
}

test "an overdue final chart is awaited until the last chance" {
  expect decide(dead_ending, [need(7, 10, due: -5)], minute(2)) == [:wait]
  expect decide(dead_ending, [need(7, 10, due: -5)], minute(2) + 31s) == [:send_now]
}

test "two stations in one dead zone don't count on the same stretch" {
  expect decide(dead_ending, [need(6, 10, due: 2), need(7, 10, due: 2)], minute(0))
    == [:send_now, :wait]
  expect decide(dead_ending, [need(6, 10, due: 1), need(7, 10, due: 2)], minute(0))
    == [:wait, :wait]
}

test "a large chart for an earlier station leaves no room to wait" {
  expect decide(dead_ending, [need(0, 31, due: none), need(7, 10, due: 0)], minute(0))
    == [:send_now, :send_now]
}

test "with no line ahead, nothing waits" {
  expect decide([], [need(0, 1, due: 0)], minute(0)) == [:send_now]
  expect decide([], [], minute(0)).is_empty()
}

test "the last chance is when the train enters the first stretch that the chart needs" {
  expect last_chances(dead_ending, [need(7, 10, due: none)], minute(0)) == [minute(3)]
  expect last_chances(dead_ending, [need(7, 11, due: none)], minute(0)) == [minute(2)]
  expect last_chances(dead_ending, [need(7, 10, due: none)], minute(3)) == [minute(3)]
  expect last_chances(dead_ending, [need(7, 10, due: none)], minute(3) + 1us) == [none]
  expect last_chances([], [need(0, 1, due: none), need(0, 0, due: none)], minute(0)) == [none, none]
}

test "an earlier station's chart needs room too, and can't use a stretch that's gone" {
  needs = [need(6, 15, due: none), need(7, 10, due: none)]
  expect last_chances(dead_ending, needs, minute(1)) == [minute(1), minute(3)]
  expect last_chances(dead_ending, needs, minute(2)) == [none, none]
}

type Small = Int where 0 <= it <= 8

// Rides the line a byte at a time. Each byte goes to the first chart that's unfinished and isn't
// being awaited. Returns whether each chart was complete by its station.
fn ride(ahead: [Stretch], needs: [Need], decisions: [Decision]) -> List<Bool> {
  var left = needs.map(it => Int(it.bytes)), in_time = List.filled(needs.size, false)
  for at, stretch in ahead {
    for _ in 0..stretch.bytes {
      for i, each_need in needs {
        is_held =
          decisions[i] is :wait and each_need.final_due is some(due) and due > stretch.entered
        if left[i] == 0 or is_held { continue }
        left[i] -= 1
        in_time[i] = left[i] == 0 and at < each_need.stretches
        break
      }
    }
  }

  in_time
}

test "every chart that would be in time with no waiting is in time under the plan" (
  signal: [Small; 12],
  stations: List<(Small, Small, Small?)>,
) {
  ahead = line(signal.map(bytes => Size(bytes)))
  needs =
    stations.map(((at, bytes, due)) => need(at + 4, bytes + 1, due)).sorted_by(it => it.stretches)
  eager = ride(ahead, needs, needs.map(_ => Decision.send_now))
  planned = ride(ahead, needs, decide(ahead, needs, minute(0)))
  for i in 0..needs.size { expect planned[i] or not eager[i] }
}

test "a final chart is waited for just if there's time to react before its last chance" (
  signal: [Small; 12],
  stations: List<(Small, Small, Small)>,
) {
  ahead = line(signal.map(bytes => Size(bytes)))
  needs =
    stations.map(((at, bytes, due)) => need(at + 4, bytes + 1, due)).sorted_by(it => it.stretches)
  decisions = decide(ahead, needs, minute(0))
  for i, chance in last_chances(ahead, needs, minute(0)) {
    expect (decisions[i] is :wait)
      == (chance is some(last) and needs[i].final_due is some(due) and due + 30s <= last)
  }
}
