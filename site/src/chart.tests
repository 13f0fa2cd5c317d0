import ./helpers { chart_with, turn_of }

// Bunny has captured 2 × 9 in the first turn, and 4 × 6 in the next.
const chart_before_take_back: [u8] = embed "saves/chart.json"

test "in one turn, only each fact's first try stands" {
  var chart = Chart()
  chart.add_try(turn_of(0, 0), Fact(9, 2), false)
  chart.add_try(turn_of(0, 0), Fact(3, 6), true)
  chart.add_try(turn_of(0, 0), Fact(2, 9), true)
  expect chart.tally(Fact(2, 9)) == Tally { wrong: 1 }
  expect chart.tally(Fact(3, 6)) == Tally { right: 1, streak: 1 }
}

test "after a hint, nothing counts until the next turn or game" {
  var chart = Chart()
  chart.add_hint(turn_of(0, 2))
  chart.add_try(turn_of(0, 2), Fact(7, 8), true)
  chart.add_try(each(turn_of(0, 4), turn_of(1, 0), turn_of(1, 2)), Fact(7, 8), false)
  expect chart.tally(Fact(7, 8)) == Tally { wrong: 1 }
}

test "going back to an earlier turn or game makes neither turn new" {
  (earlier, current) = (each(turn_of(0, 0), turn_of(1, 6)), turn_of(0, 2))
  var chart = Chart()
  for turn in [earlier, current, earlier, current] { chart.add_try(turn, Fact(7, 8), false) }
  chart.add_hint(earlier)
  chart.add_try(current, Fact(7, 8), false)
  chart.add_try(current, Fact(6, 6), false)
  expect chart.tally(Fact(7, 8)).wrong == 2 and chart.tally(Fact(6, 6)).wrong == 1
}

test "a turn that's taken again keeps its tries and its hint, and other facts count" {
  var chart = Chart()
  chart.add_try(turn_of(0, 0), Fact(2, 9), true)
  chart.add_hint(turn_of(0, 2))
  chart.add_try(turn_of(0, 4), Fact(7, 8), false)
  for number in [0, 2, 4] {
    for fact in [Fact(2, 9), Fact(7, 8)] { chart.add_try(turn_of(0, number), fact, true) }
  }

  expect chart.tally(Fact(2, 9)) == Tally { right: 2, streak: 2 }
  expect chart.tally(Fact(7, 8)) == Tally { right: 1, wrong: 1, streak: 1 }
}

test "a turn that another move leads to is new" {
  var chart = Chart()
  chart.add_hint(turn_of(0, 2, eggs: [7, 8]))
  chart.add_try(turn_of(0, 2, eggs: [3, 7, 8]), Fact(7, 8), true)
  expect chart.tally(Fact(7, 8)).right == 1
}

test "a tab that's behind counts nothing in an earlier turn, and leaves the newest game open" {
  var chart = Chart()
  chart.add_hint(turn_of(1, 2))
  chart.add_try(turn_of(1, 0), Fact(7, 8), false, tab: :behind)
  chart.add_hint(turn_of(0, 6), tab: :behind)
  chart.add_try(turn_of(1, 0), Fact(6, 6), true)
  expect chart.tally(Fact(7, 8)) == Tally {} and chart.tally(Fact(6, 6)).right == 1
}

test "a chart from before Take back keeps its tries, and counts none of them again" {
  var chart = json.decode<Chart>(chart_before_take_back)
  for number in [2, 0] { chart.add_try(turn_of(0, number), Fact(2, 9), true) }
  for number in [2, 0] { chart.add_try(turn_of(0, number), Fact(4, 6), true) }
  expect chart.tally(Fact(2, 9)).right == 2 and chart.tally(Fact(4, 6)).right == 1
}

test "only the newest game has a diary" {
  expect chart_with(all_facts.map(fact => (fact, true))).diaries.size == 1
}

fn to_practise(tricky: [Fact]) -> Factor? {
  chart_with(tricky.map(fact => (fact, false))).table_to_practise()
}

expect to_practise([Fact(6, 7), Fact(7, 7), Fact(7, 8), Fact(8, 9)]) == 7
expect to_practise([Fact(7, 7), Fact(8, 9)]) == 9
expect to_practise([Fact(2, 2)]) == 2
expect to_practise(all_facts) == 12
expect to_practise([]) is none
expect chart_with([(Fact(7, 8), false), (Fact(7, 8), true)]).table_to_practise() is none

test "a saved chart comes back as it was" (chart: Chart) {
  expect json.decode<Chart>(json.encode(chart)) == chart
}
