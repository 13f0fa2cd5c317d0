import json
import test_tabs { css, open_tab, wait }
import ./game { Game }
import ./pages {
  bunnys_turn, cards, click_all, crack, eggs, equation, miss_a_move, news, open_after_three_moves,
  open_game, open_saved, prompt, saved_in, scores, take_back, take_covered_turn, take_turn,
}
import ./saves { first_record }
import ./strategy { choose_move }

with test_tabs

test "another tab follows Take back, with its cards covered and nothing picked, and can play on" {
  (one, other) = (open_after_three_moves(), open_tab("/"))
  click_all(other, ["Show my cards", "Egg 4"])
  one.click("Take back")
  for tab in [one, other] {
    expect eggs(tab) == "2 3 3 3 5 6" and prompt(tab) == bunnys_turn
    expect cards(tab) == "" and tab.count(css(`[aria-pressed="true"]`)) == 0
  }

  other.click("Show my cards")
  crack(other, "Egg 6")
  for tab in [one, other] {
    expect eggs(tab) == "2 3 3 3 5 2 3"
    tab.reload()
    expect eggs(tab) == "2 3 3 3 5 2 3"
  }
}

test "Take back drops a move that's playing out in another tab" {
  (one, other) = (open_after_three_moves(), open_tab("/"))
  click_all(other, ["Show my cards", "Card 12", "Prime egg 3", "Egg 4", "Capture"])
  expect prompt(other) == "It's a match!"
  one.click("Take back")
  wait(10s)
  for tab in [one, other] {
    expect eggs(tab) == "2 3 3 3 5 6" and scores(tab) == "0 to 0"
  }
}

test "Take back stops Fennel in every tab" {
  (one, other) = (open_game(:fox), open_tab("/"))
  take_turn(one, ["Card 9", "Egg 9", "Capture"])
  click_all(one, ["Menu"])
  wait(3s)
  expect prompt(other) == "It's a match!"
  click_all(one, ["Carry on", "Take back"])
  wait(1m)
  for tab in [one, other] { expect eggs(tab) == "2 9 3 5 15 6" and news(tab) == "" }
}

test "a tab that has fallen behind takes nothing back, and catches up" {
  tab = open_after_three_moves()
  miss_a_move(tab)
  saved = saved_in(tab)
  take_back(tab)
  expect saved_in(tab) == saved and news(tab).starts_with("Bear")
  take_back(tab)
  expect eggs(tab) == "3 5 6 4 6 15"
}

fn is_about_to_end(game: Game) -> Bool {
  game.cards_left() == 1 and choose_move(game.sight(game.to_move), :sly) is :capture(_, _)
}

test "a finished game stays finished, even for a tab that missed its end" {
  tab = open_saved(first_record(:person, :small, is_about_to_end))
  miss_a_move(tab)
  saved = saved_in(tab)
  tab.click("Take back")
  expect saved_in(tab) == saved and tab.texts(css("button")) == ["Play again", "Chart", "Menu"]
}

test "a tab that slept through a move and its undoing takes the turn afresh" {
  (asleep, awake) = (open_game(:person), open_tab("/", browser: "other"))
  awake.store(:local, "game", json.encode(saved_in(asleep)))
  awake.store(:local, "muted", "true")
  awake.reload()
  click_all(asleep, ["Show my cards", "Card 18", "Egg 9"])
  asleep.hide()
  take_covered_turn(awake, ["Card 9", "Egg 9", "Capture"])
  awake.click("Take back")
  asleep.store(:local, "game", json.encode(saved_in(awake)), is_heard: false)
  asleep.show()
  expect cards(asleep) == ""
  asleep.click("Show my cards")
  expect equation(asleep) == "? × ? = ?"
}

test "a move is taken back even if the save has gone, is damaged or can't be written" {
  tab = open_after_three_moves()
  trouble = each("gone", "junk", "full")
  match trouble {
    "gone" => tab.store(:local, "game", none)
    "junk" => tab.store(:local, "game", "junk")
    else => tab.set_storage_full(true)
  }

  take_back(tab)
  expect eggs(tab) == "2 3 3 3 5 6"
  take_back(tab)
  if trouble != "full" { tab.reload() }
  expect eggs(tab) == "2 3 3 3 5 15 6"
}
