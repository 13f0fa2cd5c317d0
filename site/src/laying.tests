import test_tabs { becomes_true, css, wait }
import ./cast { Rival }
import ./pages { cards, click_all, eggs, equation, news, open_stuck, pile, prompt, take_turn }

with test_tabs

test "a player who is stuck lays a card as an egg" {
  tab = open_stuck(:fox, :first)
  expect eggs(tab) == "3 5 5 2 3 3 3 3 7 3" and cards(tab) == "60 28 132 108"
  expect prompt(tab) == "Nothing to capture or crack! Pick a card to lay as an egg."
  tab.click("Lay an egg")
  expect prompt(tab) == "First pick a card from your hand."
  take_turn(tab, ["Card 132", "Lay an egg"])
  expect eggs(tab) == "3 5 5 2 3 3 3 3 7 3 132"
  expect news(tab) == "You laid the 132 card as a new egg."
}

test "a hint picks a card to lay" {
  tab = open_stuck(:fox, :first)
  tab.click("Hint")
  expect prompt(tab) == "Try laying this card as an egg."
  take_turn(tab, ["Lay an egg"])
  expect news(tab) == "You laid the 60 card as a new egg."
}

test "the page lays when it's stuck, and doesn't ask the player to" {
  tab = open_stuck(:fox, :second)
  expect tab.texts(css(".actions button")) == ["Capture", "Crack", "Hint"]
  wait(5s)
  expect news(tab) == "Fennel laid the 33 card as a new egg."
  expect eggs(tab) == "5 5 3 3 7 3 2 3 5 33" and cards(tab) == "77 28 132 30"
}

test "a second press while a card is being laid lays nothing more" {
  tab = open_stuck(:person, :first)
  click_all(tab, ["Show my cards", "Card 28", "Lay an egg"])
  wait(450ms)
  take_turn(tab, ["Lay an egg"])
  expect eggs(tab) == "3 5 5 2 3 3 3 3 7 3 28" and tab.texts(css(".pile")) == ["8 cards left"]
}

test "a player who has to lay can pick no egg, and the strip shows just the card" {
  tab = open_stuck(:person, :first)
  tab.click("Show my cards")
  expect cards(tab) == "60 28 132 108" and eggs(tab) == "3 5 5 2 3 3 3 3 7 3"
  click_all(tab, [css(".egg:nth-child(2)"), "Prime egg 7"])
  expect tab.count(css(`[aria-pressed="true"]`)) == 0 and equation(tab) == "?"
  expect tab.is_disabled("Prime egg 7") and pile(tab) == "9 cards left"
  tab.click("Card 60")
  expect equation(tab) == "60"
  tab.click("Lay an egg")
  expect prompt(tab) == "Plop!" and equation(tab) == "60"
  wait(1s)
  expect eggs(tab) == "3 5 5 2 3 3 3 3 7 3 60" and pile(tab) == "8 cards left"
  tab.click("Show my cards")
  expect equation(tab) == "? × ? = ?"
  tab.click("Prime egg 7")
  expect equation(tab) == "7 = ?"
}

test "a lay by Dot or Fennel shows just its card" {
  tab = open_stuck(each(Rival.duck, Rival.fox), :second)
  expect equation(tab) == "?"
  wait(2s)
  card = equation(tab)
  expect becomes_true(1s, () => prompt(tab) == "Plop!") and equation(tab) == card
  wait(1s)
  expect news(tab).ends_with(" laid the {card} card as a new egg.")
}
