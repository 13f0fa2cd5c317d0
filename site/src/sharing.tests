import test_tabs { css, wait }
import ./pages { cards, equation, news, open_game, prompt, take_turn }

with test_tabs

test "two people take turns, and each sees only their own cards" {
  tab = open_game(:person)
  expect prompt(tab) == "Bunny's turn. No peeking, Bear!" and cards(tab) == ""
  take_turn(tab, ["Show my cards", "Card 18", "Egg 9", "Prime egg 2", "Capture"])
  wait(1m)
  tab.click("Egg 15")
  expect prompt(tab) == "Bear's turn. No peeking, Bunny!" and cards(tab) == ""
  tab.click("Show my cards")
  expect cards(tab) == "15 6 12 8" and equation(tab) == "? × ? = ?"
  take_turn(tab, ["Card 12", "Egg 4", "Prime egg 3", "Capture"])
  expect news(tab) == "Bear captured 3 × 4 = 12 and hatched 1 chick!"
  expect tab.texts(css(".coop.second .chick")) == ["3"]
  tab.click("Show my cards")
  expect cards(tab) == "24 25 12 9"
  tab.reload()
  expect cards(tab) == ""
}
