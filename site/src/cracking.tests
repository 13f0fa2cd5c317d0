import test_tabs { css, wait }
import ./moves { Move }
import ./pages {
  click_all, crack, eggs, equation, news, open_game, open_saved, prompt, read_and_click,
  start_cracking, take_turn, wait_out_double_press,
}
import ./record { Record }

with test_tabs

test "a crack puts two factors in the egg's place, and uses no card" {
  tab = open_game(:fox)
  crack(tab, "Egg 15")
  expect eggs(tab) == "2 9 3 5 3 5 6" and news(tab) == "You cracked 15 into 3 × 5."
  expect tab.texts(css(".pile")) == ["16 cards left"]
}

// The nest is 10, 18, 6, 4, 2 and 20, and the hand is 9, 30, 15 and 16, so 20 cards are unseen.
// 2 × 9 helps the 4, both 18s and both 24s, and 1 - C(15, 4) / C(20, 4) is 72%.
// 3 × 6 helps three 6s, both 18s, both 24s and one 30, and 1 - C(12, 4) / C(20, 4) is 90%.
test "each way to crack an egg has its dots and its risk" {
  tab = open_saved(Record { rival: :fox, level: :small, seed: 2 })
  click_all(tab, ["Egg 18", "Crack"])
  expect tab.texts(css(".way")) == ["2 × 9 72% risk", "3 × 6 90% risk"]
  expect tab.count(css(".high-risk")) == 2
  expect tab.count(css(".way:nth-child(2) circle")) == 18
  expect tab.count(css(`.way:nth-child(2) circle[cy="2"]`)) == 6
  wait_out_double_press()
  take_turn(tab, [css(".way:nth-child(2)")])
  expect eggs(tab) == "10 3 6 6 4 2 20"
}

test "only the chosen egg is seen to crack" {
  tab = open_game(:fox)
  start_cracking(tab, "Egg 15")
  expect tab.count(css(".shaking")) == 1 and tab.count(css(`[aria-label="Egg 15"] .shaking`)) == 1
}

test "an egg can be cracked from the keyboard" {
  tab = open_game(:fox)
  tab.press_in("Egg 6", "space")
  tab.press_in("Crack", "enter")
  wait_out_double_press()
  tab.press("enter")
  wait(1s)
  expect news(tab) == "You cracked 6 into 2 × 3."
}

test "a prime won't crack, and nor will no egg or two" {
  tab = open_game(:fox)
  tab.click("Crack")
  expect prompt(tab) == "Pick just one egg to crack."
  click_all(tab, ["Prime egg 5", "Crack"])
  expect prompt(tab) == "5 is prime: only 1 × 5 makes it. It won't crack, but it can hatch!"
  click_all(tab, ["Egg 6", "Crack"])
  expect prompt(tab) == "Pick just one egg to crack."
  expect eggs(tab) == "2 9 3 5 15 6" and tab.count(css(".way")) == 0
}

test "a player can think better of a crack" {
  tab = open_game(:fox)
  click_all(tab, ["Egg 6", "Crack"])
  read_and_click(tab, "Back")
  tab.click("Crack")
  tab.press("escape")
  click_all(tab, ["Crack", "Prime egg 2"])
  expect equation(tab) == "6 × 2 = ?" and eggs(tab) == "2 9 3 5 15 6"
}

// A 15 has been played, so Bear hasn't seen 19 cards. A 2 helps one 10, three 12s, two 18s and two
// 20s, and 1 - C(11, 4) / C(19, 4) is 91%.
test "the risk leaves out cards that have been played" {
  tab = open_saved(Record { rival: :person, level: :small, seed: 7, moves: [:capture(1, [1])] })
  click_all(tab, ["Show my cards", "Egg 20", "Crack"])
  expect tab.texts(css(".way:first-child")) == ["2 × 10 91% risk"]
}

// Fennel is two chicks ahead, and holds four of 4, 6, 8, 16 and 20, none of which can capture yet.
// An egg of 6 would hatch nothing, but taking it would draw the last card.
test "a crack that could lose the game at once is a risk" {
  played: List<Move> = [
    :capture(2, [3, 5]), :capture(3, [6, 0]), :capture(0, [8, 1]), :crack(10, 3), :capture(3, [2]),
    :capture(0, [12, 13]), :crack(9, 3), :capture(1, [15, 17]), :crack(11, 4),
    :capture(2, [16, 19]), :capture(3, [14, 20]), :capture(0, [4]), :capture(0, [21]),
    :capture(1, [22]), :crack(25, 3), :capture(1, [27, 18]), :crack(26, 2), :capture(0, [28, 23]),
    :capture(2, [30, 7]), :capture(3, [33, 24]),
  ]
  tab = open_saved(Record { rival: :fox, level: :small, seed: 271, moves: played })
  expect eggs(tab) == "5 12 10 18 5 3" and tab.texts(css(".pile")) == ["1 card left"]
  click_all(tab, ["Egg 18", "Crack"])
  expect tab.texts(css(".way")) == ["2 × 9 100% risk", "3 × 6 80% risk"]
}
