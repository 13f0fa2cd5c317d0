import random
import test_tabs { BrowserTab, css, open_tab, wait }
import ./cast { Rival }
import ./game { Game }
import ./pages {
  cards, click_all, crack, eggs, equation, follow_hint, miss_a_move, news, open_game, prompt,
  read_and_click, right_3_5, right_9_2, saved_game, saved_in, scores, take_covered_turn, take_turn,
}
import ./strategy { choose_move }

with test_tabs

test "a move in a forgotten tab doesn't wipe out the game" {
  (one, other) = (open_game(:person), open_tab("/"))
  take_covered_turn(one, right_9_2)
  take_covered_turn(one, right_3_5)
  expect eggs(other) == "15 6 4 6 15 10" and scores(other) == "1 to 2" and cards(other) == ""
  other.click("Show my cards")
  crack(other, "Egg 10")
  for tab in [one, other] {
    expect eggs(tab) == "15 6 4 6 15 2 5" and scores(tab) == "1 to 2"
    tab.reload()
    expect eggs(tab) == "15 6 4 6 15 2 5" and scores(tab) == "1 to 2"
  }
}

test "a move that's still playing out is dropped when another lands" {
  (one, other) = (open_game(:person), open_tab("/"))
  click_all(other, ["Show my cards", "Egg 15", "Crack"])
  click_all(one, ["Show my cards"] + right_9_2)
  wait(1s)
  take_turn(other, [css(".way")])
  for tab in [one, other] {
    expect eggs(tab) == "3 5 15 6 4 6" and scores(tab) == "1 to 0"
    expect prompt(tab) == "Bear's turn. No peeking, Bunny!"
  }
}

test "of two moves that land at once, one stands in both tabs" {
  (one, other) = (open_game(:fox), open_tab("/"))
  click_all(one, ["Egg 6", "Crack"])
  click_all(other, ["Egg 15", "Crack"])
  read_and_click(one, css(".way"))
  take_turn(other, [css(".way")])
  expect eggs(one) is "2 9 3 5 15 2 3" | "2 9 3 5 3 5 6"
  expect shows_saved_game(one) and shows_saved_game(other)
}

test "the page takes its turn once, however many tabs are open" {
  tabs = [open_game(:fox)] + List.filled_by(each(1, 3), _ => open_tab("/"))
  click_all(tabs[0], right_9_2)
  wait(10s)
  for tab in tabs {
    expect news(tab) == "Fennel captured 3 × 5 = 15 and hatched 2 chicks!"
    expect eggs(tab) == "15 6 4 6 15 10" and scores(tab) == "1 to 2"
    expect tab.texts(css(".has-turn h2, .pile")) == ["You", "14 cards left"]
  }
}

test "a new game appears in another tab, which drops its picks and covers the cards" {
  (one, other) = (open_game(:fox), open_tab("/"))
  click_all(other, ["Card 18", "Egg 9"])
  click_all(one, ["Menu", "Two players", "New game"])
  expect eggs(other) == eggs(one) and cards(other) == ""
  other.click("Show my cards")
  expect equation(other) == "? × ? = ?"
}

test "a tab that shows the menu stays there, and offers the shared game" {
  (one, other) = (open_tab("/"), open_tab("/"))
  click_all(one, ["Two players", "Let's play!", "Turn sound off"])
  read_and_click(one, "Show my cards")
  follow_hint(one)
  wait(2s)
  expect other.texts(css(".start button")) == ["Carry on", "New game", "Chart"]
  other.click("Carry on")
  expect saved_in(one).moves.size == 1 and other.screen() == one.screen()
  click_all(other, ["Menu", "New game"])
  expect other.is_visible("Start over") and saved_in(one).moves.size == 1
}

test "a tab that missed a move drops its own, and catches up" {
  tab = open_game(:person)
  miss_a_move(tab)
  saved = saved_in(tab)
  tab.click("Show my cards")
  crack(tab, "Egg 15")
  expect saved_in(tab) == saved and shows_saved_game(tab)
}

test "a tab that's shown again catches up, and the page thinks afresh" {
  tab = open_game(:fox)
  take_turn(tab, right_9_2)
  wait(1500ms)
  tab.hide()
  miss_a_move(tab)
  miss_a_move(tab)
  tab.show()
  expect shows_saved_game(tab) and equation(tab) == "? × ? = ?"
  reply = choose_move(saved_game(tab).sight(:second), :sly)
  wait(10s)
  expect saved_in(tab).moves[3..] == [reply]
}

fn shows_saved_game(tab: BrowserTab) -> Bool {
  game = saved_game(tab)

  // An egg that's breaking has its number on each piece.
  numbers = tab.texts(css(".egg")).map(pieces => "{pieces.cut(' ').0}")
  numbers == game.nest.eggs.map(egg => "{egg.number}")
    and scores(tab) == "{game.brood(:first).size} to {game.brood(:second).size}"
}

type Step = move | pause | long_pause | reload | miss

test "whatever two tabs do, no saved move is undone, and they show the saved game" {
  set_time_limit(120s)
  tabs = [open_game(each(Rival.duck, Rival.fox, Rival.person)), open_tab("/")]
  var rng = random.new(each(0..5)), may_be_behind = false
  for _ in 0..20 {
    (tab, step) = (tabs[rng.below(2)], Step.all[rng.below(Step.all.size)])
    before = saved_in(tab)
    match step {
      :move => {
        if tab.is_visible("Show my cards") { tab.click("Show my cards") }
        follow_hint(tab)
      }
      :pause => wait(800ms)
      :long_pause => wait(4s)
      :reload => tab.reload()
      :miss => miss_a_move(tab)
    }

    after = saved_in(tab)
    expect after.seed == before.seed and after.moves.starts_with(before.moves)
    if after != before { may_be_behind = step == :miss }
    expect may_be_behind or tabs.all(shows_saved_game)
  }
}

test "whatever two tabs play and take back, each game is one that a person has moved in" {
  set_time_limit(120s)
  (rival, seed) = each((Rival.duck, 0), (Rival.fox, 1), (Rival.person, 2), (Rival.person, 3))
  tabs = [open_game(rival), open_tab("/")]
  var rng = random.new(seed), moved_in = List<Game>(), taken_back = 0
  for _ in 0..40 {
    (tab, before) = (tabs[rng.below(2)], saved_game(tabs[0]))
    roll = rng.below(8)
    is_taking_back = roll < 2 and tab.is_enabled("Take back")
    match roll {
      0 | 1 => tab.click("Take back")
      2 => tab.reload()
      3 | 4 => wait(500ms)
      else => {
        if tab.is_visible("Show my cards") { tab.click("Show my cards") }
        follow_hint(tab)
      }
    }

    // No two moves by a person can land in one step.
    wait(700ms)
    after = saved_game(tab)
    if is_taking_back {
      expect after == moved_in.pop()
      taken_back += 1
    } else if after != before {
      expect after.turns.starts_with(before.turns)
      if rival == :person or before.to_move == :first { moved_in.push(before) }
    }

    expect tabs.all(shows_saved_game)
  }

  expect taken_back > 0
}
