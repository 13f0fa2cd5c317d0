fn turn_of(seed: Int, number: Int) -> TurnId {
  TurnId { deal: Deal { rival: :fox, level: :small, seed }, number }
}

test "in one turn, only each fact's first try stands" {
  var chart = Chart()
  chart.add_try(turn_of(0, 0), Fact(9, 2), false)
  chart.add_try(turn_of(0, 0), Fact(3, 6), true)
  chart.add_try(turn_of(0, 0), Fact(2, 9), true)
  expect chart.tally(Fact(2, 9)) == Tally { wrong: 1 }
  expect chart.tally(Fact(3, 6)) == Tally { right: 1, streak: 1 }
}

test "after a hint, nothing counts until the next turn or game" {
  var chart = Chart()
  chart.add_hint(turn_of(0, 2))
  chart.add_try(turn_of(0, 2), Fact(7, 8), true)
  chart.add_try(each(turn_of(0, 4), turn_of(1, 0), turn_of(1, 2)), Fact(7, 8), false)
  expect chart.tally(Fact(7, 8)) == Tally { wrong: 1 }
}

test "going back to an earlier turn or game makes neither turn new" {
  (earlier, current) = (each(turn_of(0, 0), turn_of(1, 6)), turn_of(0, 2))
  var chart = Chart()
  for turn in [earlier, current, earlier, current] { chart.add_try(turn, Fact(7, 8), false) }
  chart.add_hint(earlier)
  chart.add_try(current, Fact(7, 8), false)
  chart.add_try(current, Fact(6, 6), false)
  expect chart.tally(Fact(7, 8)).wrong == 2 and chart.tally(Fact(6, 6)).wrong == 1
}

test "a saved chart comes back as it was" (chart: Chart) {
  expect json.decode<Chart>(json.encode(chart)) == chart
}
