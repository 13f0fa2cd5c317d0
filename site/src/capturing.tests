import random
import test_tabs { css }
import ./pages {
  cards, click_all, eggs, equation, news, open_game, prompt, read_and_click, take_turn, tries,
  wrong_9_3,
}

with test_tabs

test "a capture takes the eggs, and the nest and the hand are filled again" {
  tab = open_game(:fox)
  click_all(tab, ["Card 18", "Egg 9", "Prime egg 2"])
  expect equation(tab) == "9 × 2 = 18"
  take_turn(tab, ["Capture"])
  expect news(tab) == "You captured 2 × 9 = 18 and hatched 1 chick!"
  expect eggs(tab) == "3 5 15 6 4 6" and equation(tab) == "? × ? = ?"
  expect tab.texts(css(".pile")) == ["15 cards left"]
}

test "a wrong product is explained, costs nothing and can be put right" {
  tab = open_game(:fox)
  click_all(tab, wrong_9_3)
  expect prompt(tab) == "9 × 3 makes 27, not 12. Multiply, don't add!"
  click_all(tab, ["Egg 9", "Egg 6", "Capture"])
  expect prompt(tab) == "3 × 6 makes 18, not 12. Try again!"
  expect eggs(tab) == "2 9 3 5 15 6" and cards(tab) == "24 18 12 9"
  take_turn(tab, ["Card 18", "Capture"])
  expect news(tab) == "You captured 3 × 6 = 18 and hatched 1 chick!"
}

test "once a capture is refused, the strip says that the two sides differ" {
  tab = open_game(:fox)
  click_all(tab, ["Card 12", "Egg 9", "Prime egg 3"])
  expect equation(tab) == "9 × 3 = 12"
  tab.click("Capture")
  expect equation(tab) == "9 × 3 ≠ 12"
  expect prompt(tab) == "9 × 3 makes 27, not 12. Multiply, don't add!"
  tab.click("Prime egg 3")
  expect equation(tab) == "9 = 12"
}

test "a wrong capture of one egg or of all six is explained, and isn't a try at any fact" {
  tab = open_game(:fox)
  click_all(tab, ["Card 12", "Egg 9", "Capture"])
  expect equation(tab) == "9 ≠ 12"
  expect prompt(tab) == "That egg is 9, and your card is 12. Try again!"
  click_all(tab, ["Egg 9", "Card 24"])
  for place in 1..=6 { tab.click(css(".egg:nth-child({place})")) }
  tab.click("Capture")
  expect prompt(tab) == "2 × 9 × 3 × 5 × 15 × 6 makes 24,300, not 24. Try again!"
  expect tries(tab, "bunny").is_empty()
}

test "a capture that's half made says what's missing" {
  tab = open_game(:fox)
  click_all(tab, ["Card 12", "Capture"])
  expect prompt(tab) == "Now pick eggs that multiply to make 12."
  click_all(tab, ["Card 12", "Egg 6", "Capture"])
  expect prompt(tab) == "First pick a card from your hand."
}

test "only the primes hatch, and they join their captor's brood" {
  tab = open_game(:fox)
  expect tab.texts(css(".score")) == ["0 chicks", "0 chicks"]
  expect tab.texts(css(".has-turn h2")) == ["You"]
  take_turn(tab, ["Card 18", "Egg 6", "Prime egg 3", "Capture"])
  expect tab.texts(css(".score")) == ["1 chick", "0 chicks"]
  expect tab.texts(css(".coop.first .chick")) == ["3"]
  expect tab.texts(css(".has-turn h2")) == ["Fennel"]
}

test "presses are ignored while eggs hatch" {
  tab = open_game(:fox)
  click_all(tab, ["Card 18", "Egg 6", "Prime egg 3", "Capture", "Egg 9", "Card 9"])
  expect equation(tab) == "6 × 3 = 18" and tab.count(css(".hatchling")) == 1
  take_turn(tab, ["Capture", "Crack"])
  expect eggs(tab) == "2 9 5 15 4 6" and tab.texts(css(".score")) == ["1 chick", "0 chicks"]
}

test "the strip has ≠ exactly from a refusal until the picks change" {
  set_time_limit(120s)
  presses = [
    "Card 12", "Card 24", "Egg 9", "Prime egg 3", "Capture", "Capture", "Crack", "Hint", "Menu",
  ]
  tab = open_game(:fox)
  var rng = random.new(each(0..4)), is_refused = false
  for _ in 0..40 {
    pressed = presses[rng.below(presses.size)]
    picks = equation(tab).replace("≠", "=")
    tab.click(pressed)
    for way_back in ["Back", "Carry on"] {
      if tab.is_visible(way_back) { read_and_click(tab, way_back) }
    }

    if equation(tab).replace("≠", "=") != picks { is_refused = false }
    if pressed == "Capture" {
      is_refused = not picks.contains("?") and prompt(tab) != "It's a match!"
    }

    expect equation(tab).contains("≠") == is_refused
  }
}
