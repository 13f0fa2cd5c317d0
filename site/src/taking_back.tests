import test_tabs { BrowserTab, becomes_true, css, wait }
import ./cast { Rival }
import ./pages {
  bunnys_turn, cards, click_all, eggs, equation, news, open_after_three_moves, open_game,
  open_saved, pile, prompt, read_and_click, saved_game, saved_in, scores, start_cracking, take_back,
  take_turn,
}
import ./record { Record }
import ./saves { first_record, stuck_save }

with test_tabs

fn expect_as_dealt(tab: BrowserTab) {
  if tab.is_visible("Show my cards") { tab.click("Show my cards") }
  expect eggs(tab) == "2 9 3 5 15 6" and cards(tab) == "24 18 12 9"
  expect saved_game(tab).hand(:second) == [15, 6, 12, 8]
  expect pile(tab) == "16 cards left" and scores(tab) == "0 to 0" and news(tab) == ""
  expect equation(tab) == "? × ? = ?" and tab.is_enabled("Hint") and tab.is_disabled("Take back")
}

test "a crack is taken back along with Fennel's reply" {
  tab = open_game(:fox)
  expect tab.is_disabled("Take back")
  start_cracking(tab, "Egg 15")
  expect tab.is_disabled("Take back")
  wait(10s)
  expect news(tab) == "Fennel captured 2 × 3 = 6 and hatched 2 chicks!" and scores(tab) == "0 to 2"
  click_all(tab, ["Card 18", "Take back"])
  expect_as_dealt(tab)
  tab.reload()
  expect_as_dealt(tab)
}

test "Take back stops Fennel thinking, and the same move draws the same card and egg" {
  tab = open_game(:fox)
  take_turn(tab, ["Card 9", "Egg 9", "Capture"])
  expect eggs(tab) == "2 3 5 15 6 4" and cards(tab) == "24 18 12 25"

  // After a second, Fennel has picked the eggs.
  wait(each(0s, 2s))
  expect prompt(tab) == "Fennel is thinking…"
  tab.click("Take back")
  expect_as_dealt(tab)
  wait(1m)
  expect_as_dealt(tab)
  take_turn(tab, ["Card 9", "Egg 9", "Capture"])
  expect eggs(tab) == "2 3 5 15 6 4" and cards(tab) == "24 18 12 25"
  wait(10s)
  expect news(tab) == "Fennel captured 3 × 5 = 15 and hatched 2 chicks!"
}

test "nothing is taken back while either player's move is playing out" {
  tab = open_game(each(Rival.duck, Rival.fox))
  take_turn(tab, ["Card 9", "Egg 9", "Capture"])
  expect becomes_true(5s, () => prompt(tab) == "It's a match!")
  expect tab.is_disabled("Take back")
  take_turn(tab, ["Take back"])
  click_all(tab, ["Egg 4", "Crack"])
  expect tab.is_enabled("Take back")
  read_and_click(tab, css(".way"))
  expect tab.is_disabled("Take back")
  take_turn(tab, ["Take back"])
  expect saved_in(tab).moves.size == 3
}

test "two players take back one move at a time, with the cards covered" {
  tab = open_after_three_moves()
  expect eggs(tab) == "3 5 6 4 6 15" and scores(tab) == "3 to 0" and pile(tab) == "14 cards left"
  tab.click("Take back")
  expect eggs(tab) == "2 3 3 3 5 6" and scores(tab) == "0 to 0" and pile(tab) == "15 cards left"
  expect news(tab) == "Bear captured the 15, but only primes hatch."
  expect prompt(tab) == bunnys_turn and cards(tab) == ""
  tab.click("Show my cards")
  expect cards(tab) == "24 18 12 9"
  tab.click("Take back")
  expect eggs(tab) == "2 3 3 3 5 15 6" and cards(tab) == ""
  expect prompt(tab) == "Bear's turn. No peeking, Bunny!"
  tab.click("Show my cards")
  expect cards(tab) == "15 6 12 8"
  tab.click("Take back")
  expect prompt(tab) == bunnys_turn
  expect_as_dealt(tab)
}

test "a lay that an earlier version saved is taken back" {
  tab = open_game(:person)
  until_the_lay = stuck_save.cut_text(`{"lay":0}`).0.replace("fox", "person")
  tab.store(:local, "game", until_the_lay + `{"lay":0}]}`)
  tab.reload()
  expect eggs(tab) == "3 5 5 2 3 3 3 3 7 3 60" and pile(tab) == "8 cards left"
  click_all(tab, ["Take back", "Show my cards"])
  expect eggs(tab) == "3 5 5 2 3 3 3 3 7 3" and pile(tab) == "9 cards left"
  expect cards(tab) == "60 28 132 108" and tab.is_visible("Lay an egg")
}

test "a long game goes back as far as the deal, and is then replaced without asking" {
  set_time_limit(120s)
  saved = first_record(:duck, :one_table(12), game => game.cards_left() == 1)
  tab = open_saved(saved)
  for _ in 0..saved.moves.size.ceil_div(2) {
    expect tab.is_enabled("Take back")
    take_back(tab)
  }

  expect tab.is_disabled("Take back")
  expect saved_game(tab) == Record { ..saved, moves: [] }.replay()
  click_all(tab, ["Menu", "New game"])
  expect saved_in(tab).seed != saved.seed
}
