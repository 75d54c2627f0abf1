// These break each rule in `State.rules` on purpose, which the commands never do.
import /share/samples { chart_of, provisional }
import ./coverage { Tally }
import ./railway { ann, stop_at }

const sample = Trip {
  name: "T1",
  stops: [stop_at("ASH", 0), stop_at("BIRCH", 9)],
  conductors: [ann],
}

fn with_trip() -> State {
  var state = State.new()
  state.add_trip(sample)
  state
}

// Returns the name of the first rule that the change breaks.
fn broken_rule(before: State, change: fn(edit State)) -> Text? {
  var after = copy before, tx = saved_state.fake_tx("", Moment.epoch())
  change(edit after)
  saved_state.run_rules(before, after, edit tx)
  tx.broken_rule.map(name => "{name}")
}

fn State.force(edit self, whole: Chart) {
  @editions.put(("T1", 1, whole.label.edition), whole)
  @latest.put(("T1", 1), Latest { label: whole.label, block_counts: Map() })
}

fn may_follow(first: Chart, second: Chart) -> Bool {
  var before = with_trip()
  before.force(first)
  broken_rule(before, state => state.force(second)) is none
}

test "the store refuses an edited edition, an older one, and one after the final" {
  second = chart_of(2, provisional, [])
  expect may_follow(second, chart_of(3, :final, []))
  expect not may_follow(second, chart_of(2, provisional, [(1, "Asha")]))
  expect not may_follow(second, chart_of(1, provisional, []))
  expect not may_follow(chart_of(1, :final, []), second)
}

test "the store refuses a chart that's filed under another trip, stop or number" {
  var before = with_trip()
  before.add_trip(Trip { ..sample, name: "T2" })
  key: (Name, Int, Edition) =
    each(("T2", 1, 1), ("T3", 1, 1), ("T1", 0, 1), ("T1", 2, 1), ("T1", 1, 2))
  expect broken_rule(before, state => state.editions.put(key, chart_of(1, :final, [])))
    == "an edition is filed under its own label"
}

test "the store refuses a trip that's edited, misfiled or out of order" {
  (name, trip): (Name, Trip) = each(
    ("T1", Trip { ..sample, conductors: [Conductor { ..ann, coaches: ["B"] }] }),
    ("T2", sample),
    ("T2", Trip { ..sample, name: "T2", stops: sample.stops.reversed() }),
  )

  expect broken_rule(with_trip(), state => state.runs.put(name, Run { serial: 1, trip }))
    == "a trip has no flaw, and is never edited"
}

test "the store refuses a key for another trip or for other coaches" {
  credential = Credential.random()
  handheld = each(
    Handheld { trip: "T2", conductor: ann, credential },
    Handheld { trip: "T1", conductor: Conductor { ..ann, coaches: ["A", "B"] }, credential },
  )

  expect broken_rule(with_trip(), state => state.handhelds.put("id", handheld))
    == "a key is for one of its trip's conductors"
}

test "the store refuses a rate with no history behind it, and a history that the rate ignores" {
  var before = State.new()
  before.learn(1, [Sample { cell: 3, tally: Tally { rounds: 1, answered: 1 } }])
  rule = "a cell's rate is the one that its history gives"
  rate = LikelyRate { bytes_per_second: 9 }
  expect broken_rule(before, state => state.rates.put(each(3, 4), rate)) == rule
  expect broken_rule(before, state => state.histories.put(3, History {})) == rule
}

test "a position that's saved after its trip has gone isn't taken for the next trip's" {
  var state = with_trip()
  run = copy state.run("T1")
  state.remove_trip("T1")
  if each(false, true) { state.add_trip(sample) }
  state.set_last_cell(run, "ann", 3)
  state.learn(run.serial, [Sample { cell: 2, tally: Tally { rounds: 1 } }])
  state.set_last_stamp(run, state.stamp)
  expect state.last_cell("T1", "ann") is none and state.last_stamp("T1") == 0
}
