import ./helpers { nest_of }

expect fact_on(nest_of([9, 3]).eggs) == Fact(3, 9)
expect fact_on(nest_of([12, 12]).eggs) == Fact(12, 12)
expect fact_on(nest_of([2, 13]).eggs) is none
expect fact_on(nest_of([9]).eggs) is none
expect fact_on(nest_of([2, 3, 5]).eggs) is none

test "three right tries in a row learn a fact, and a wrong one makes it tricky" {
  var tally = Tally {}, standings: List<Standing> = [tally.standing()]
  for is_right in [true, true, true, false, true, true, true] {
    tally = tally.after(is_right)
    standings.push(tally.standing())
  }

  expect standings
    == [:not_tried, :learning, :learning, :learned, :tricky, :learning, :learning, :learned]
  expect tally.right == 6 and tally.wrong == 1
}
