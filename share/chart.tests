import ./samples { chart_of, provisional }

test "a correction has only the seats that changed" {
  first = chart_of(1, provisional, [(1, "Asha"), (2, "Ben"), (3, "Chen")])
  last = chart_of(2, :final, [(4, "Dara"), (1, "Asha"), (2, "Bea")])
  change = correction(first, last)
  expect change.freed.keys().map(seat => seat.number) == [3]
  expect change.booked.keys().map(seat => seat.number) == [4, 2]
  expect first.corrected(change) == last
}

test "a correction is refused by another edition, and by another station's chart" {
  change = correction(chart_of(2, provisional, []), chart_of(3, :final, [(1, "Asha")]))
  expect chart_of(1, provisional, []).corrected(change) is none
  expect chart_of(3, :final, [(1, "Asha")]).corrected(change) is none
  expect chart_of(2, provisional, [], "CEDAR").corrected(change) is none
}

test "a correction fits its base's seats in any order, and no other seats under that label" {
  seats: List<(u16, Text)> = [(1, "Asha"), (2, "Ben")]
  last = chart_of(3, :final, seats + [(3, "Chen")])
  change = correction(chart_of(2, provisional, seats), last)
  expect chart_of(2, provisional, seats.reversed()).corrected(change) == last

  others: List<(u16, Text)> = each([(1, "Asha")], [(1, "Asha"), (2, "Bea")], seats + [(4, "Dara")])
  expect chart_of(2, provisional, others).corrected(change) is none
}

test "a page begins with its label, and lists the seats in order" {
  expect chart_of(2, provisional, [(10, "Ben"), (9, "Asha")]).page().lines() == [
    "PROVISIONAL chart for BIRCH, trip T1, edition 2 (corrections to follow)",
    "A 9\tAsha\tto ELM",
    "A 10\tBen\tto ELM",
  ]
  expect chart_of(3, :final, []).page() == "FINAL chart for BIRCH, trip T1, edition 3\n"
}

test "a passenger's name can't start a line of its own" {
  expect PassengerName.of(each("x\nFINAL", "x\rFINAL", "\u{1b}[HFINAL", "x\ty", "")) is none
  expect PassengerName.of("आशा राव") is not none
}
