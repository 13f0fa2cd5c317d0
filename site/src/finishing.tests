import test_tabs { becomes_true, css, wait }
import ./game { Game, Seat }
import ./pages { click_all, follow_hint, open_game, open_saved, prompt }
import ./record { Record }
import ./saves { first_record }
import ./strategy { choose_move }
import ./words { facts_found }

with test_tabs

test "a whole game can be played by its hints, and then another begun" {
  set_time_limit(120s)
  tab = open_game(:duck)
  for _ in 0..40 {
    if tab.is_visible("Play again") { break }
    follow_hint(tab)
    wait(10s)
  }

  expect tab.texts(css("h1")) == ["You won!"]
  expect tab.count(css(".coop.first .chick")) > tab.count(css(".coop.second .chick"))
  tab.click("Play again")
  expect tab.texts(css(".score")) == ["0 chicks", "0 chicks"]
  expect tab.texts(css(".coop h2")) == ["You", "Dot"]
}

test "the pile shows when one card is left" {
  tab = open_saved(first_record(:person, :small, game => game.cards_left() == 1))
  expect tab.texts(css(".pile")) == ["1 card left"]
}

test "Play again keeps the level" {
  tab = open_saved(first_record(:fox, :jumbo, game => game.is_over()))
  click_all(tab, ["Play again", "Menu"])
  expect tab.is_checked("Jumbo")
}

test "the results name the larger brood, and list each player's own multiplications" {
  (lead, headline) = each((1, "Bunny won!"), (0, "It's a tie!"), (-1, "Bear won!"))
  saved = first_record(:person, :small, game => game.is_over() and game.lead(:first) == lead)
  ended = saved.replay() else panic("the record is of a real game")
  tab = open_saved(saved)
  expect tab.texts(css("h1")) == [headline]
  expect tab.count(css(".winner .coop.first")) == Int(lead > 0)
  expect tab.count(css(".winner .coop.second")) == Int(lead < 0)
  expect tab.count(css(".coop.first .chick")) - tab.count(css(".coop.second .chick")) == lead
  expect tab.texts(css(".facts.second li")) == facts_found(ended.turns, :second)
  tab.click("Menu")
  expect tab.texts(css(".start button")) == ["Let's play!", "Chart"]
}

test "a game that ends behind the menu still shows who won" {
  var saved = first_record(
    :duck,
    :small,
    game => game.winner() == :first
      and game.to_move == :first
      and game.turns.last()?.deed is some(:captured(_, _)),
  )
  _ = saved.moves.pop()
  tab = open_saved(saved)
  expect becomes_true(5s, () => prompt(tab) == "It's a match!")
  tab.click("Menu")
  wait(5s)
  expect tab.texts(css(".start button")) == ["Carry on", "New game", "Chart"]
  tab.click("Carry on")
  expect tab.texts(css("h1")) == ["You won!"]
}

fn captures_last_card(game: Game) -> Bool {
  game.cards_left() == 1 and choose_move(game.sight(game.to_move), :sly) is :capture(_, _)
}

fn results_of(saved: Record, last_mover: Seat, menu_after: Duration?) -> Text {
  tab = open_saved(saved)
  if last_mover == :first { follow_hint(tab) }
  if menu_after is some(delay) {
    wait(delay)
    tab.click("Menu")
    wait(10s)
    tab.click(css(".start .go"))
  }

  wait(10s)
  expect tab.is_visible("Play again")
  tab.screen()
}

test "whenever the menu is opened in either player's last move, the results are the same" {
  set_time_limit(120s)
  (seat, move_time) = each((Seat.first, 1400ms), (Seat.second, 3900ms))
  saved = first_record(:fox, :small, game => game.to_move == seat and captures_last_card(game))
  left_alone = results_of(saved, seat, none)
  for eighths in 0..8 {
    expect results_of(saved, seat, move_time * eighths / 8) == left_alone
  }
}
