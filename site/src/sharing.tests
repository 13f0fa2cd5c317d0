import random
import test_tabs { css, open_tab, wait }
import ./pages {
  bunnys_turn, cards, click_all, equation, follow_hint, news, open_game, prompt, read_and_click,
  right_9_2, saved_game, saved_in, take_covered_turn, take_turn, wait_out_double_press,
}

with test_tabs

test "two people take turns, and each sees only their own cards" {
  tab = open_game(:person)
  expect prompt(tab) == bunnys_turn and cards(tab) == ""
  take_covered_turn(tab, right_9_2)
  wait(1m)
  tab.click("Egg 15")
  expect prompt(tab) == "Bear's turn. No peeking, Bunny!" and cards(tab) == ""
  tab.click("Show my cards")
  expect cards(tab) == "15 6 12 8" and equation(tab) == "? × ? = ?"
  take_turn(tab, ["Card 12", "Egg 4", "Prime egg 3", "Capture"])
  expect news(tab) == "Bear captured 3 × 4 = 12 and hatched 1 chick!"
  expect tab.texts(css(".coop.second .chick")) == ["3"]
  tab.click("Show my cards")
  expect cards(tab) == "24 25 12 9"
  tab.reload()
  expect cards(tab) == ""
}

test "the menu covers the cards, and whatever was said about them" {
  tab = open_game(:person)
  covered = tab.screen()
  tab.click("Show my cards")
  match each("nothing", "hint", "wrong try", "crack") {
    "hint" => click_all(tab, ["Hint", "Hint"])
    "wrong try" => click_all(tab, ["Card 12", "Egg 9", "Capture"])
    "crack" => click_all(tab, ["Egg 15", "Crack"])
    else => {}
  }

  click_all(tab, ["Menu", "Carry on"])
  expect tab.screen() == covered and cards(tab) == ""
  read_and_click(tab, "Show my cards")
  expect cards(tab) == "24 18 12 9"
}

test "the menu covers the cards while eggs hatch, and the move still lands" {
  tab = open_game(:person)
  click_all(tab, ["Show my cards"] + right_9_2 + ["Menu", "Carry on"])
  expect cards(tab) == "" and not tab.is_visible("Show my cards")
  wait(2s)
  tab.click("Show my cards")
  expect cards(tab) == "15 6 12 8"
}

test "against the page, the menu leaves the cards and the picks alone" {
  tab = open_game(:fox)
  click_all(tab, ["Card 18", "Egg 9", "Menu", "Carry on"])
  expect cards(tab) == "24 18 12 9" and equation(tab) == "9 = 18"
}

type Step = show | move | pause | menu

test "a tab shows a hand exactly when it was asked to, in this turn and since its menu" {
  set_time_limit(120s)
  tabs = [open_game(:person), open_tab("/")]
  var rng = random.new(each(0..4)), was_asked = [false, false]
  for _ in 0..40 {
    at = rng.below(2)
    before = saved_in(tabs[at])
    match Step.all[rng.below(Step.all.size)] {
      :show => if tabs[at].is_visible("Show my cards") {
        tabs[at].click("Show my cards")
        was_asked[at] = true
      }
      :move => if was_asked[at] { follow_hint(tabs[at]) }
      :pause => wait(1s)
      :menu => {
        click_all(tabs[at], ["Menu", "Carry on"])
        was_asked[at] = false
        wait_out_double_press()
      }
    }

    if saved_in(tabs[at]) != before { was_asked = [false, false] }
    game = saved_game(tabs[at])
    hand = game.hand(game.to_move).map(card => "{card}").join(" ")
    for index, tab in tabs {
      expect cards(tab) == if was_asked[index] { hand } else { "" }
    }
  }
}
