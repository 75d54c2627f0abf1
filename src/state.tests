// These break each rule in `State.rules` on purpose, which the commands never do.
import /share/samples { chart_of, provisional }

fn State.force(edit self, whole: Chart) {
  @editions.put(("T1", 1, whole.label.edition), whole)
  @latest.put(("T1", 1), Latest { label: whole.label, block_counts: Map() })
}

fn may_follow(first: Chart, second: Chart) -> Bool {
  var before = State.new()
  before.force(first)
  var after = copy before, tx = saved_state.fake_tx("", Moment.epoch())
  after.force(second)
  saved_state.run_rules(before, after, edit tx)
  tx.broken_rule is none
}

test "the store refuses an edited edition, an older one, and one after the final" {
  second = chart_of(2, provisional, [])
  expect may_follow(second, chart_of(3, :final, []))
  expect not may_follow(second, chart_of(2, provisional, [(1, "Asha")]))
  expect not may_follow(second, chart_of(1, provisional, []))
  expect not may_follow(chart_of(1, :final, []), second)
}
