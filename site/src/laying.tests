import test_tabs { css, wait }
import ./pages { cards, click_all, eggs, news, open_stuck, prompt, take_turn }

with test_tabs

test "a hint picks a card to lay" {
  tab = open_stuck(:fox, :first)
  tab.click("Hint")
  expect prompt(tab) == "Try laying this card as an egg."
  take_turn(tab, ["Lay an egg"])
  expect news(tab) == "You laid the 60 card as a new egg."
}

test "the page lays when it's stuck, and doesn't ask the player to" {
  tab = open_stuck(:fox, :second)
  expect tab.texts(css(".actions button")) == ["Capture", "Crack", "Hint"]
  wait(5s)
  expect news(tab) == "Fennel laid the 33 card as a new egg."
  expect eggs(tab) == "5 5 3 3 7 3 2 3 5 33" and cards(tab) == "77 28 132 30"
}

test "a second press while a card is being laid lays nothing more" {
  tab = open_stuck(:person, :first)
  click_all(tab, ["Show my cards", "Card 28", "Lay an egg"])
  wait(450ms)
  take_turn(tab, ["Lay an egg"])
  expect eggs(tab) == "3 5 5 2 3 3 3 3 7 3 28" and tab.texts(css(".pile")) == ["8 cards left"]
}
