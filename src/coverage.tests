const clear = Tally { rounds: 10, answered: 10, bursts: 1, blocks: 8 }
const dead = Tally { rounds: 10 }

fn rate_after(trips: [Tally]) -> Int {
  var history = History {}
  for serial, tally in trips { history.record(serial, tally, now: serial) }
  history.likely_rate()
}

test "a rate allows for lost rounds and for lost blocks" {
  expect clear.rate() == 2_048 and dead.rate() == 0
  expect Tally { rounds: 10, answered: 5, bursts: 2, blocks: 8 }.rate() == 512
  expect Tally { rounds: 10, answered: 10 }.rate() == 256
}

test "one lucky trip doesn't make a cell usable, and one unlucky trip in five doesn't kill it" {
  expect rate_after([]) == 0
  expect rate_after([dead, clear]) == 0
  expect rate_after([clear, clear, clear, clear, dead]) == 2_048
  expect rate_after(List.filled(8, clear) + [dead, dead]) == 0
}

test "a new mast shows once the older trips are forgotten" {
  expect rate_after(List.filled(20, dead) + List.filled(6, clear)) == 0
  expect rate_after(List.filled(20, dead) + List.filled(7, clear)) == 2_048
}

test "the handhelds of one trip count once" {
  var history = History {}
  history.record(1, dead, now: 1)
  for now in 2..22 { history.record(2, clear, now) }
  expect history.likely_rate() == 0
}

// What one cell is told. A few trips measure it again and again, and are ended at the last.
type Lesson = measured(Regular, Blocks) | heard_elsewhere(Regular) | others(Others, Blocks)
type Regular = Int where 0 <= it <= 9
type Blocks = Int where 0 <= it <= 8
type Others = Int where 1 <= it <= 9

fn Lesson.regular(self) -> Regular? {
  match self {
    :measured(trip, _) | :heard_elsewhere(trip) => trip
    :others(_, _) => none
  }
}

fn tally_of(blocks: Blocks) -> Tally { Tally { rounds: 2, answered: 2, bursts: 1, blocks } }

test "a silence that's recorded late gives the rates that it would have at once" (
  lessons: [Lesson; 16],
) {
  var prompt = History {}, late = History {}, now = 0, last_stamps = Map<Regular, Stamp>()
  for n, lesson in lessons {
    passes: List<(Int, Tally)> = match lesson {
      :measured(trip, blocks) => [(trip, tally_of(blocks))]
      :heard_elsewhere(_) => []
      :others(count, blocks) => List.filled_by(count, i => (100 + now + i, tally_of(blocks)))
    }

    for (trip, tally) in passes {
      now += 1
      prompt.record(trip, tally, now)
      late.record(trip, tally, now)
    }

    if lesson.regular() is some(trip) and lessons[n + 1..].all(it => it.regular() != trip) {
      prompt.record_silence(trip, now)
      last_stamps[trip] = now
    }
  }

  for (trip, stamp) in last_stamps.map((trip, stamp) => (trip, stamp)).sorted() {
    late.record_silence(trip, stamp)
  }

  for later in now + 1..=now + 8 {
    expect late.likely_rate() == prompt.likely_rate()
    prompt.record(100 + later, clear, later)
    late.record(100 + later, clear, later)
  }
}

test "a silence follows the passes that were saved before there were stamps" {
  var history = History { passes: List.filled_by(8, i => Pass { trip_serial: i, tally: clear }) }
  for trip in [8, 9] { history.record_silence(trip, since: 0) }
  for now in 1..=7 {
    expect history.likely_rate() == 0
    history.record(9 + now, clear, now)
  }

  expect history.likely_rate() == 2_048
}

test "the edges of a dead zone and of the known line aren't counted on" {
  map = SignalMap { rates: [800, 800, 800, 0, 800, 600, 800] }
  expect List.filled_by(8, cell => map.dependable_rate(cell)) == [0, 400, 0, 0, 0, 300, 0, 0]
}
