import ./helpers { nest_of }

expect report("Dot", :captured(9, nest_of([9]).eggs))
  == "Dot captured the 9, but only primes hatch."

expect wrong_product([6], 12) == "That egg is 6, and your card is 12. Try again!"
expect wrong_product([20, 15, 12], 12) == "20 × 15 × 12 makes 3,600, not 12. Try again!"
expect wrong_product([20; 20], 12) == "Those eggs make more than a million! Try fewer."
expect [0.0, 0.2, 0.999, 1.0].map(risk_label) == ["No risk", "20% risk", "99% risk", "100% risk"]
expect musing("Dot", 0, 9) == "Dot: “This crack helps none of the 9 cards I haven't seen.”"
expect musing("Dot", 1, 9) == "Dot: “This crack helps 1 of the 9 cards I haven't seen.”"

test "a player's facts are their own, in order, without repeats or single eggs" {
  [four, three, two, five] = nest_of([4, 3, 2, 5]).eggs else panic("there are four eggs")
  turns = [
    Turn { seat: :first, deed: :captured(12, [four, three]) },
    Turn { seat: :second, deed: :captured(6, [three, two]) },
    Turn { seat: :first, deed: :cracked(three, four) },
    Turn { seat: :first, deed: :cracked(two, five) },
    Turn { seat: :first, deed: :captured(4, [four]) },
    Turn { seat: :first, deed: :laid(9) },
  ]
  expect facts_found(turns, :first) == ["2 × 5 = 10", "3 × 4 = 12"]
  expect facts_found(turns, :second) == ["2 × 3 = 6"]
}
