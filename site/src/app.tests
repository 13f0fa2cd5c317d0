import test_tabs { css, open_tab }
import ./pages { cards, eggs, open_game, right_9_2, take_turn }

with test_tabs

test "the page shows the nest, the hand and the pile" {
  tab = open_game(:fox)
  expect eggs(tab) == "2 9 3 5 15 6" and cards(tab) == "24 18 12 9"
  expect tab.texts(css(".egg .prime")) == ["2", "3", "5"]
  expect tab.texts(css(".pile")) == ["16 cards left"]
}

test "moves are made with the sound on, and it stays off once it's turned off" {
  tab = open_game(:fox)
  take_turn(tab, ["Turn sound on"] + right_9_2)
  expect eggs(tab) == "3 5 15 6 4 6"
  tab.click("Turn sound off")
  tab.reload()
  expect tab.is_visible("Turn sound on")
}

test "nothing that's pressed at random breaks the page" {
  set_time_limit(120s)
  tab = if each(true, false) { open_game(:fox) } else { open_tab("/") }
  tab.run_random_steps(150)
  expect tab.count(css("h1")) == 1
}
