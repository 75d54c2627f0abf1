const clear = Tally { rounds: 10, answered: 10, bursts: 1, blocks: 8 }
const dead = Tally { rounds: 10 }

fn rate_after(trips: [Tally]) -> Int {
  var history = History {}
  for serial, tally in trips { history.record(serial, tally) }
  history.likely_rate()
}

test "a rate allows for lost rounds and for lost blocks" {
  expect clear.rate() == 2_048 and dead.rate() == 0
  expect Tally { rounds: 10, answered: 5, bursts: 2, blocks: 8 }.rate() == 512
  expect Tally { rounds: 10, answered: 10 }.rate() == 256
}

test "one lucky trip doesn't make a cell usable, and one unlucky trip in five doesn't kill it" {
  expect rate_after([]) == 0
  expect rate_after([dead, clear]) == 0
  expect rate_after([clear, clear, clear, clear, dead]) == 2_048
  expect rate_after(List.filled(8, clear) + [dead, dead]) == 0
}

test "a new mast shows once the older trips are forgotten" {
  expect rate_after(List.filled(20, dead) + List.filled(6, clear)) == 0
  expect rate_after(List.filled(20, dead) + List.filled(7, clear)) == 2_048
}

test "the handhelds of one trip count once" {
  var history = History {}
  history.record(1, dead)
  for _ in 0..20 { history.record(2, clear) }
  expect history.likely_rate() == 0
}

test "the edges of a dead zone and of the known line aren't counted on" {
  map = SignalMap { rates: [800, 800, 800, 0, 800, 600, 800] }
  expect List.filled_by(8, cell => map.dependable_rate(cell)) == [0, 400, 0, 0, 0, 300, 0, 0]
}
