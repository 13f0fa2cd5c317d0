import test_tabs
import ./pages { click_all, equation, open_game, open_saved, prompt, right_9_2, take_covered_turn }
import ./record { Record }

with test_tabs

test "in each turn, a hint gives the card and a second one gives the eggs" {
  tab = open_game(:person)
  take_covered_turn(tab, ["Hint", "Card 24"] + right_9_2)
  click_all(tab, ["Show my cards", "Egg 4", "Hint"])
  expect prompt(tab) == "Can you make 15 with 2 eggs? Press Hint again to see."
  expect equation(tab) == "? × ? = 15"
  tab.click("Hint")
  expect prompt(tab) == "Try 3 × 5. Press Capture!" and equation(tab) == "3 × 5 = 15"
}

// The nest is 6, 3, 12, 12, 4 and 4, and the hand is 30, 20, 20 and 9. A second 3 would make the 9.
test "a hint suggests a crack when nothing can be captured" {
  tab = open_saved(Record { rival: :fox, level: :small, seed: 11 })
  tab.click("Hint")
  expect prompt(tab) == "Try cracking 12 into 3 × 4." and equation(tab) == "12 = ?"
}
